// A Market's rules worked out in advance, as tables that the search can look things up in.
import ./market { Market, Pitch, StallId, VendorId }

pub type ProductId = Size

// A position in the Site's pitches. Single stalls come first, so a StallId is also a PitchId.
pub type PitchId = Size

// Something that only one vendor can have: a stall, or one family's right to be on either side of a
// border between neighbors. Two vendors break a rule exactly if they use the same resource.
pub type ResourceId = Size

type BorderId = Size

// How many powered stalls a pitch has, and then how many stalls. A smaller one is better.
pub type Footprint = (Int, Int)

pub type Site {
  // Unpowered stalls come first, then dry ones, then narrow ones, and then the file's order.
  pub readonly plainest_first: List<StallId>,
  pub readonly pitches: List<Pitch>,
  pub readonly plainest_pitches: List<PitchId>,
  pub readonly pitches_at: List<List<PitchId>>,  // By stall, those that include it, plainest first.
  pub readonly wide_vendors: List<VendorId>,     // Those whom some pitch of several stalls suits.
  pub readonly footprints: List<Footprint>,      // By pitch.
  pub readonly neighbors: List<List<StallId>>,   // In both directions, between open stalls.
  pub readonly products: List<List<ProductId>>,  // By vendor.
  pub readonly families: List<List<VendorId>>,   // The vendors in a family all compete.
  suitable: List<List<Bool>>,                    // By vendor and pitch. A closed one suits nobody.
  opposed: List<List<Bool>>,                     // By vendor and product.
  memberships: List<List<Size>>,                 // By vendor, the positions of their families.
  borders: List<List<BorderId>>,                 // By pitch.
  border_count: Size,
}

pub fn Site.new(market: Market) -> Site {
  stalls = market.stalls
  names = Set.of(market.vendors.flat_map(vendor => vendor.products.keys())).keys()
  products = market.vendors.map(vendor => {
    vendor.products.map(
      (name, _) => ProductId(names.find(name) else panic("every product has an id"))
    )
  })

  var neighbors = stalls.map(stall => stall.neighbors)
  for id, stall in stalls {
    for other in stall.neighbors { _ = neighbors[other].push_unique(id) }
    for other in stall.joins {
      _ = neighbors[id].push_unique(other)
      _ = neighbors[other].push_unique(id)
    }
  }

  // A closed stall leaves a gap. A border with it would keep nobody apart, but would sway the
  // search.
  for id, edit beside in neighbors {
    beside.retain(other => not stalls[id].is_closed and not stalls[other].is_closed)
  }

  compete = names.map(a => names.map(b => market.products_compete(a, b)))
  families = families_of(market, names)
  var memberships = List.filled(market.vendors.size, List<Size>())
  for position, family in families {
    for vendor in family { memberships[vendor].push(position) }
  }

  pitches = market.pitches().sorted_by(pitch => pitch.size)
  footprints: List<Footprint> = pitches.map(pitch => {
    (Int(pitch.count(stall => stalls[stall].has_power)), Int(pitch.size))
  })

  plainest_pitches = List.filled_by(pitches.size, id => PitchId(id)).sorted_by(id => {
    (
      footprints[id],
      pitches[id].count(stall => stalls[stall].has_water),
      pitches[id].sum(stall => i128(stalls[stall].frontage.units)),
    )
  })

  var pitches_at = List.filled(stalls.size, List<PitchId>())
  for id in plainest_pitches {
    for stall in pitches[id] { pitches_at[stall].push(id) }
  }

  suitable = market.vendors.map(vendor => {
    pitches.map(pitch => market.suits(pitch, vendor) and not market.is_closed(pitch))
  })

  (borders, border_count) = number_borders(neighbors, pitches)
  Site {
    plainest_first: plainest_pitches.filter(id => id < stalls.size),
    pitches,
    plainest_pitches,
    pitches_at,
    wide_vendors: List
      .filled_by(suitable.size, id => VendorId(id))
      .filter(id => { suitable[id][stalls.size..].has(true) }),
    footprints,
    neighbors,
    products,
    families,
    suitable,
    opposed: products.map(sold => compete.map(rivals => sold.any(product => rivals[product]))),
    memberships,
    borders,
    border_count,
  }
}

// Returns the borders that each pitch is on one or both sides of, and how many there are in all.
fn number_borders(neighbors: [List<StallId>], pitches: [Pitch]) -> (List<List<BorderId>>, Size) {
  var ids = Map<(StallId, StallId), BorderId>()
  var borders = List.filled(pitches.size, List<BorderId>())
  for id, pitch in pitches {
    for stall in pitch {
      for other in neighbors[stall] {
        next = ids.size
        _ = borders[id].push_unique(ids.get_or_insert((min(stall, other), max(stall, other)), next))
      }
    }
  }

  (borders, ids.size)
}

// The sellers of each group of competing products, and of each product that's in no group.
fn families_of(market: Market, products: [Text]) -> List<List<VendorId>> {
  var groups = copy market.competing
  for product in products {
    if not market.competing.any(group => group.has(product)) { groups.push([product]) }
  }

  vendors = List.filled_by(market.vendors.size, id => VendorId(id))
  families = groups
    .map(
      group => vendors.filter(id => market.vendors[id].products.any((sold, _) => group.has(sold)))
    )
    .filter(family => family.size > 1)
  Set.of(families).keys()
}

pub fn Site.stall_count(self) -> Size { @neighbors.size }
pub fn Site.vendor_count(self) -> Size { @products.size }
pub fn Site.suits(self, vendor: VendorId, pitch: PitchId) -> Bool { @suitable[vendor][pitch] }
pub fn Site.resource_count(self) -> Size { @stall_count() + @families.size * @border_count }

pub fn Site.includes(self, pitch: PitchId, stall: StallId) -> Bool {
  if pitch < @stall_count() { pitch == stall } else { @pitches[pitch].has(stall) }
}

// Whether the holder of a pitch would have the stall, or compete with the vendor from next to it.
pub fn Site.shuts_out(
  self,
  holder: VendorId,
  pitch: PitchId,
  vendor: VendorId,
  stall: StallId,
) -> Bool {
  @includes(pitch, stall)
    or (@are_rivals(vendor, holder) and @neighbors[stall].any(other => @includes(pitch, other)))
}

// Visits each resource that the vendor would use in this pitch.
pub fn Site.each_resource(self, vendor: VendorId, pitch: PitchId, visit: fn(ResourceId)) {
  for stall in @pitches[pitch] { visit(stall) }
  for family in @memberships[vendor] {
    first = @stall_count() + family * @border_count
    for border in @borders[pitch] { visit(first + border) }
  }
}

// Visits each pitch that shares a stall or a border with this one, maybe more than once.
pub fn Site.each_pitch_near(self, pitch: PitchId, visit: fn(PitchId)) {
  for stall in @pitches[pitch] {
    for other in @pitches_at[stall] { visit(other) }
    for neighbor in @neighbors[stall] {
      for other in @pitches_at[neighbor] { visit(other) }
    }
  }
}

// Whether the vendor competes with anyone who sells the product.
pub fn Site.opposes(self, vendor: VendorId, product: ProductId) -> Bool {
  @opposed[vendor][product]
}

// Returns a product of the vendor's that the other one competes with, if there is one.
pub fn Site.contested_product(self, vendor: VendorId, other: VendorId) -> ProductId? {
  if vendor == other { return none }
  @products[vendor].first_where(product => @opposes(other, product))
}

pub fn Site.are_rivals(self, a: VendorId, b: VendorId) -> Bool {
  @contested_product(a, b) is not none
}
