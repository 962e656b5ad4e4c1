// What a market is, and the rules that every layout of it has to obey.

pub type Number = Decimal(2)

// A width along the aisle, in whatever unit the manager uses.
pub type Frontage = Number where it > 0

// Years at the market, or any other score in which more is senior.
pub type Seniority = Number where it >= 0

// Stalls and vendors are identified by their positions in the Market's lists.
pub type StallId = Size
pub type VendorId = Size

// The stalls that one vendor gets, in the stall file's order.
pub type Pitch = List<StallId>

pub data Stall {
  name: Text,
  frontage: Frontage,
  has_power: Bool,
  has_water: Bool,
  neighbors: List<StallId>,
  joins: List<StallId> = [],
  is_closed: Bool = false,
}

// A product's key is the same however it's spelled. It leads to the label that's printed, which
// comes from the first spelling.
pub type Products = Map<Text, Text>

pub data Vendor {
  name: Text,
  products: Products,
  frontage: Frontage,
  needs_power: Bool,
  needs_water: Bool,
  seniority: Seniority,
  choices: List<StallId>,  // The first choice comes first.
}

// How many of their choices come before the best one that the pitch includes.
pub fn Vendor.choices_missed(self, pitch: [StallId]) -> Size {
  @choices.find_where(choice => pitch.has(choice)) else @choices.size
}

pub type Market {
  pub readonly stalls: List<Stall>,
  pub readonly vendors: List<Vendor>,
  pub readonly competing: List<List<Text>>,  // Keys of products. Those in a group all compete.
}
  // The most senior vendor comes first, so a lower VendorId means a better rank.
  claim every i in 1..@vendors.size { @vendors[i - 1].seniority >= @vendors[i].seniority }

// Vendors of equal seniority stay in the order that they're given in.
pub fn Market.new(stalls: [Stall], vendors: [Vendor], competing: [List<Text>]) -> Market {
  claim result.stalls == stalls and result.competing == competing
  claim is_permutation(result.vendors, vendors)
  claim keeps_ties(result.vendors, vendors, (a, b) => a.seniority.units > b.seniority.units)

  Market { stalls, vendors: vendors.sorted_by(vendor => -vendor.seniority.units), competing }
}

pub table Shortfall | phrase: Str {
  frontage          | "is too narrow"
  power             | "has no power"
  water             | "has no water"
}

pub fn Stall.lacks(self, need: Shortfall, vendor: Vendor) -> Bool {
  match need {
    :frontage => @frontage < vendor.frontage
    :power => vendor.needs_power and not @has_power
    :water => vendor.needs_water and not @has_water
  }
}

// It's enough for one of the two stalls to list the other.
pub fn Market.are_joined(self, a: StallId, b: StallId) -> Bool {
  @stalls[a].joins.has(b) or @stalls[b].joins.has(a)
}

// The same goes for neighbors, and joined stalls needn't be listed again.
pub fn Market.are_neighbors(self, a: StallId, b: StallId) -> Bool {
  @stalls[a].neighbors.has(b) or @stalls[b].neighbors.has(a) or @are_joined(a, b)
}

pub fn Market.are_side_by_side(self, first: [StallId], second: [StallId]) -> Bool {
  claim result == (lists_beside(self, first, second) or lists_beside(self, second, first))

  first.any(a => second.any(b => @are_neighbors(a, b)))
}

// The stalls that each stall is joined to, whichever of the two lists the other.
pub fn joins_by_stall(stalls: [Stall]) -> List<List<StallId>> {
  var joins = stalls.map(stall => stall.joins)
  for id, stall in stalls {
    for other in stall.joins { _ = joins[other].push_unique(id) }
  }

  joins
}

// Adds up in a wider type, since the files put no limit on a frontage.
fn Market.is_wide_enough(self, stalls: [StallId], vendor: Vendor) -> Bool {
  stalls.sum(stall => i128(@stalls[stall].frontage.units)) >= vendor.frontage.units
}

// Whether the stalls are in one row, and no shorter stretch of it is wide enough.
fn Market.is_shortest_row(self, pitch: [StallId], vendor: Vendor) -> Bool {
  if pitch.size > 1 and pitch.any(stall => @is_wide_enough([stall], vendor)) { return false }
  match pitch {
    [_] => true
    [a, b] => a < b and @are_joined(a, b)
    [a, b, c] => {
      pairs = [[a, b], [a, c], [b, c]].filter(pair => @are_joined(pair[0], pair[1]))
      a < b < c and pairs.size >= 2 and not pairs.any(pair => @is_wide_enough(pair, vendor))
    }
    else => false
  }
}

// Whether the stalls are a pitch for this vendor, and meet their needs. They may still be closed.
pub fn Market.suits(self, pitch: [StallId], vendor: Vendor) -> Bool {
  claim result == (is_pitch_for(self, pitch, vendor) and has_enough(self, pitch, vendor))

  pitch.all(stall => stall < @stalls.size)
    and @is_shortest_row(pitch, vendor)
    and @is_wide_enough(pitch, vendor)
    and (not vendor.needs_power or pitch.any(stall => @stalls[stall].has_power))
    and (not vendor.needs_water or pitch.any(stall => @stalls[stall].has_water))
}

pub fn Market.open_stall_count(self) -> Size { @stalls.count(stall => not stall.is_closed) }

// A pitch is closed if any of its stalls is.
pub fn Market.is_closed(self, pitch: [StallId]) -> Bool {
  pitch.any(stall => @stalls[stall].is_closed)
}

// Each stall, and each two or three that are joined in a row, by first stall and then by the next.
pub fn Market.pitches(self) -> List<Pitch> {
  var pitches = Set<Pitch>()
  for id, joins in joins_by_stall(@stalls) {
    stall = StallId(id)
    _ = pitches.add([stall])
    for other in joins { _ = pitches.add([stall, other].sorted()) }
    if joins is [left, right] { _ = pitches.add([left, stall, right].sorted()) }
  }

  pitches.keys().sorted()
}

pub fn Market.products_compete(self, a: Str, b: Str) -> Bool {
  a == b or @competing.any(group => group.has(a) and group.has(b))
}

pub fn Market.are_competitors(self, a: VendorId, b: VendorId) -> Bool {
  claim if a < @vendors.size and b < @vendors.size {
    result == not sell_nothing_competing(self, @vendors[a], @vendors[b])
  }

  @vendors[a].products.any((mine, _) => {
    @vendors[b].products.any((theirs, _) => @products_compete(mine, theirs))
  })
}

// The products that are said to compete, but that no vendor sells.
pub fn Market.unsold_products(self) -> List<Text> {
  claim every product: Text {
    result.has(product)
      == (@competing.any(group => group.has(product))
        and not @vendors.any(vendor => vendor.products.has(product)))
  }

  sold = Set.of(@vendors.flat_map(vendor => vendor.products.keys()))
  Set.of(@competing.flat_map(group => group)).keys().filter(product => not sold.has(product))
}

// The spec functions below are the rules in the spec's words. They share no code with the
// functions above, so that a slip in one of those fails the proof.

spec fn has_join(market: Market, a: StallId, b: StallId) -> Bool {
  a < market.stalls.size
    and b < market.stalls.size
    and (market.stalls[a].joins.has(b) or market.stalls[b].joins.has(a))
}

spec fn width_of(market: Market, s: StallId) -> Int {
  if s < market.stalls.size { market.stalls[s].frontage.units } else { 0 }
}

// A pitch is one stall, or two or three joined in a row. They aren't a pitch for a vendor if a
// single stall or a joined pair among them is wide enough.
pub spec fn is_pitch_for(market: Market, pitch: [StallId], vendor: Vendor) -> Bool {
  need = vendor.frontage.units
  match pitch {
    [a] => a < market.stalls.size
    [a, b] => {
      a < b and has_join(market, a, b) and width_of(market, a) < need and width_of(market, b) < need
    }
    [a, b, c] => {
      (ab, ac, bc) = (has_join(market, a, b), has_join(market, a, c), has_join(market, b, c))
      a < b < c
        and ((ab and bc) or (ab and ac) or (ac and bc))
        and (every s in pitch { width_of(market, s) < need })
        and (not ab or width_of(market, a) + width_of(market, b) < need)
        and (not ac or width_of(market, a) + width_of(market, c) < need)
        and (not bc or width_of(market, b) + width_of(market, c) < need)
    }
    else => false
  }
}

// A pitch's frontage is the sum, and it has a hookup if any of its stalls does.
pub spec fn has_enough(market: Market, pitch: [StallId], vendor: Vendor) -> Bool {
  (every s in pitch { s < market.stalls.size })
    and pitch.sum(s => width_of(market, s)) >= vendor.frontage.units
    and (not vendor.needs_power or any s in pitch { market.stalls[s].has_power })
    and (not vendor.needs_water or any s in pitch { market.stalls[s].has_water })
}

// Every placed vendor gets a pitch, with enough frontage and the utilities that they need.
pub spec fn meets_needs(market: Market, layout: [Pitch?]) -> Bool {
  every v in 0..layout.size {
    if layout[v] is some(pitch) {
      v < market.vendors.size
        and is_pitch_for(market, pitch, market.vendors[v])
        and has_enough(market, pitch, market.vendors[v])
    }
  }
}

pub spec fn gives_no_closed_stall(market: Market, layout: [Pitch?]) -> Bool {
  every v in 0..layout.size {
    if layout[v] is some(pitch) {
      every s in pitch { s < market.stalls.size and not market.stalls[s].is_closed }
    }
  }
}

pub spec fn shares_no_stall(layout: [Pitch?]) -> Bool {
  every v in 0..layout.size {
    every w in 0..layout.size {
      if v != w and layout[v] is some(mine) and layout[w] is some(theirs) {
        every s in mine { not theirs.has(s) }
      }
    }
  }
}

// Some stall of the first pitch lists one of the second's, as a neighbor or as a join.
spec fn lists_beside(market: Market, first: [StallId], second: [StallId]) -> Bool {
  any s in first {
    s < market.stalls.size and any t in second {
      market.stalls[s].neighbors.has(t) or market.stalls[s].joins.has(t)
    }
  }
}

spec fn sell_nothing_competing(market: Market, a: Vendor, b: Vendor) -> Bool {
  every mine, _ in a.products {
    every theirs, _ in b.products {
      mine != theirs
        and every group in market.competing { not (group.has(mine) and group.has(theirs)) }
    }
  }
}

pub spec fn keeps_competitors_apart(market: Market, layout: [Pitch?]) -> Bool {
  every v in 0..min(layout.size, market.vendors.size) {
    every w in 0..min(layout.size, market.vendors.size) {
      if v != w and layout[v] is some(p) and layout[w] is some(q) and lists_beside(market, p, q) {
        sell_nothing_competing(market, market.vendors[v], market.vendors[w])
      }
    }
  }
}

// A layout has each vendor's pitch, or none for a vendor who has to wait.
pub fn Market.allows(self, layout: [Pitch?]) -> Bool {
  claim result
    == (layout.size == @vendors.size
      and meets_needs(self, layout)
      and gives_no_closed_stall(self, layout)
      and shares_no_stall(layout)
      and keeps_competitors_apart(self, layout))

  if layout.size != @vendors.size { return false }
  for vendor, place in layout {
    pitch = place else continue
    if not @suits(pitch, @vendors[vendor]) or @is_closed(pitch) { return false }
  }

  for vendor, place in layout {
    pitch = place else continue
    for other, other_place in layout {
      other_pitch = other_place else continue
      if other == vendor { continue }
      if pitch.any(stall => other_pitch.has(stall)) { return false }
      if @are_side_by_side(pitch, other_pitch) and @are_competitors(vendor, other) { return false }
    }
  }

  true
}

pub fn holder_of(layout: [Pitch?], stall: StallId) -> VendorId? {
  layout.find_where(place => place is some(pitch) and pitch.has(stall))
}
