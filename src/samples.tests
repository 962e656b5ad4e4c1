// Markets for the tests, and a slow, obvious way to tell what fits in one.
import random
import ./market {
  Frontage, Market, Number, Pitch, Products, Seniority, Stall, StallId, Vendor, VendorId,
}

fn whole(n: Int) -> Number { Number.units(100 * n) }

// Products whose names are plain enough to be both their keys and their labels.
pub fn selling(names: [Text]) -> Products { Map.of(names, name => (name, name)) }

// Up to 7 stalls and 8 vendors, with needs, competitors and ties that often collide.
pub fn small_market(seed: Int) -> Market {
  var rng = random.new(seed)
  stall_count = 1 + rng.below(7)
  stalls = List.filled_by(stall_count, id => Stall {
    name: "S{id}",
    frontage: Frontage(whole(if rng.below(3) == 0 { 2 } else { 3 })),
    has_power: rng.below(2) == 0,
    has_water: rng.below(2) == 0,
    neighbors: List.filled_by(id, other => StallId(other)).filter(other => {
      rng.below(6) < if other + 1 == id { 5 } else { 1 }
    }),
  })

  vendors = List.filled_by(1 + rng.below(8), id => Vendor {
    name: "V{id}",
    products: selling(
      List.filled_by(if rng.below(4) == 0 { 2 } else { 1 }, _ => "p{rng.below(7)}")
    ),
    frontage: Frontage(whole(if rng.below(3) == 0 { 3 } else { 2 })),
    needs_power: rng.below(3) == 0,
    needs_water: rng.below(4) == 0,
    seniority: Seniority(whole(rng.below(5))),
    choices: Set.of(List.filled_by(rng.below(4), _ => StallId(rng.below(stall_count)))).keys(),
  })

  Market(stalls, vendors, List.filled_by(rng.below(3), _ => {
    List.filled_by(2, _ => "p{rng.below(7)}")
  }))
}

// Four or five stalls, for more vendors than that. The seniors have the preferences and the juniors
// need the power, so that the exception for power comes up far more often than in `small_market`.
pub fn tight_market(seed: Int) -> Market {
  var rng = random.new(seed)
  stall_count = 4 + rng.below(2)
  stalls = List.filled_by(stall_count, id => Stall {
    name: "S{id}",
    frontage: Frontage(whole(2 + rng.below(2))),
    has_power: rng.below(2) == 0,
    has_water: rng.below(2) == 0,
    neighbors: List.filled_by(id, other => StallId(other)).filter(_ => rng.below(5) < 2),
  })

  vendors = List.filled_by(stall_count + 1 + rng.below(2), id => Vendor {
    name: "V{id}",
    products: selling(["p{rng.below(if id < 3 { 2 } else { 4 })}"]),
    frontage: Frontage(whole(if rng.below(4) == 0 { 3 } else { 2 })),
    needs_power: id >= 2 and rng.below(3) > 0,
    needs_water: rng.below(4) == 0,
    seniority: 1,
    choices: Set.of(List.filled_by(if id < 2 { 2 } else { rng.below(2) }, _ => {
      StallId(rng.below(stall_count))
    })).keys(),
  })

  Market(stalls, vendors, [])
}

// Up to 8 stalls, most of them joined, for vendors of whom about half are too wide for one. The
// aisle needn't be in the file's order, and may close into a ring.
pub fn joined_market(seed: Int) -> Market {
  var rng = random.new(seed)
  stall_count = 3 + rng.below(6)
  var stalls = List.filled_by(stall_count, id => Stall {
    name: "S{id}",
    frontage: Frontage(whole([2, 3, 3, 3, 3, 6][rng.below(6)])),
    has_power: rng.below(5) < 2,
    has_water: rng.below(2) == 0,
    neighbors: List.filled_by(id, other => StallId(other)).filter(_ => rng.below(10) == 0),
  })

  var aisle = List.filled_by(stall_count, id => StallId(id))
  if rng.below(3) == 0 { rng.shuffle(edit aisle) }
  for at, stall in aisle {
    next = aisle[(at + 1) % stall_count]
    if rng.below(6) >= if next == aisle[0] { 1 } else { 5 } { continue }
    listers = rng.below(3)
    if listers != 0 { stalls[stall].joins.push(next) }
    if listers != 1 { stalls[next].joins.push(stall) }
  }

  vendors = List.filled_by(2 + rng.below(5), id => Vendor {
    name: "V{id}",
    products: selling(
      List.filled_by(if rng.below(4) == 0 { 2 } else { 1 }, _ => "p{rng.below(6)}")
    ),
    frontage: Frontage(whole([2, 2, 3, 3, 4, 5, 6, 8][rng.below(8)])),
    needs_power: rng.below(3) == 0,
    needs_water: rng.below(5) == 0,
    seniority: Seniority(whole(rng.below(5))),
    choices: Set.of(List.filled_by(rng.below(4), _ => StallId(rng.below(stall_count)))).keys(),
  })

  Market(stalls, vendors, List.filled_by(rng.below(3), _ => {
    List.filled_by(2, _ => "p{rng.below(6)}")
  }))
}

// One of those three kinds of market, with one or two of its stalls closed.
pub fn partly_closed_market(seed: Int) -> Market {
  var rng = random.new(-1 - seed)
  market = match seed % 4 {
    0 => small_market(seed)
    1 => tight_market(seed)
    else => joined_market(seed)
  }

  var stalls = copy market.stalls
  for _ in 0..=rng.below(2) { stalls[rng.below(stalls.size)].is_closed = true }
  Market(stalls, market.vendors, market.competing)
}

// Rows of ten stalls, and a vendor made to fit each, so that there's room for everyone at once. Any
// choice that a vendor has is their own stall. They sell just three products, so many compete.
pub fn full_market(seed: Int, stall_count: Size) -> Market {
  var rng = random.new(seed)
  stalls = List.filled_by(stall_count, id => Stall {
    name: "S{id}",
    frontage: Frontage(whole(2 + rng.below(3))),
    has_power: id % 10 < 3,
    has_water: rng.below(3) == 0,
    neighbors: if id % 10 == 0 { [] } else { [id - 1] },
  })

  var vendors = List<Vendor>(), product = 0
  for id, stall in stalls {
    product = if product > 0 and rng.below(4) > 0 { 0 } else { (product + 1 + rng.below(2)) % 3 }
    vendors.push(Vendor {
      name: "V{id}",
      products: selling(["p{product}"]),
      frontage: if rng.below(2) == 0 { stall.frontage } else { 2 },
      needs_power: stall.has_power and rng.below(3) > 0,
      needs_water: stall.has_water and rng.below(2) == 0,
      seniority: Seniority(whole(rng.below(30))),
      choices: if rng.below(4) == 0 { [id] } else { [] },
    })
  }

  Market(stalls, vendors, [])
}

pub fn sample_markets(count_of_each: Size = 10_000) -> List<Market> {
  List.filled_by(count_of_each, seed => small_market(seed))
    + List.filled_by(count_of_each, seed => tight_market(seed))
    + List.filled_by(count_of_each, seed => joined_market(seed))
    + List.filled_by(count_of_each, seed => partly_closed_market(seed))
}

// A vendor who has to be placed, and the stall that their pitch has to include, if any.
pub type Demand = (VendorId, StallId?)

pub fn any_stall_for(vendors: [VendorId]) -> List<Demand> { vendors.map(vendor => (vendor, none)) }

// What a placed vendor is owed: the best choice that they got, or else any pitch.
pub fn owed(market: Market, layout: [Pitch?], vendors: [VendorId]) -> List<Demand> {
  vendors.filter_map(vendor => {
    pitch = try layout[vendor]
    (vendor, market.vendors[vendor].choices.first_where(stall => pitch.has(stall)))
  })
}

pub fn placed(layout: [Pitch?]) -> List<VendorId> {
  List.filled_by(layout.size, id => VendorId(id)).filter(vendor => layout[vendor] is not none)
}

// Tries every one, two or three open stalls, in the file's order.
pub fn every_pitch_for(market: Market, vendor: VendorId) -> List<Pitch> {
  details = market.vendors[vendor]
  var pitches = List<Pitch>()
  for a in 0..market.stalls.size {
    if market.suits([a], details) { pitches.push([a]) }
    for b in a + 1..market.stalls.size {
      if market.suits([a, b], details) { pitches.push([a, b]) }
      for c in b + 1..market.stalls.size {
        if market.suits([a, b, c], details) { pitches.push([a, b, c]) }
      }
    }
  }

  pitches.filter(pitch => pitch.all(stall => not market.stalls[stall].is_closed))
}

pub fn pitches_meeting(market: Market, demand: Demand) -> List<Pitch> {
  (vendor, wanted) = demand
  every_pitch_for(market, vendor).filter(pitch => wanted.map(stall => pitch.has(stall)) else true)
}

// Tries every arrangement. It relies only on `suits` and `allows`, which are proved to match the
// rules.
pub fn can_fit(market: Market, demands: [Demand]) -> Bool {
  can_pick(market, demands.map(demand => (demand.0, pitches_meeting(market, demand))))
}

// Whether each of these vendors can have one of the pitches that's listed with them.
pub fn can_pick(market: Market, options: [(VendorId, List<Pitch>)]) -> Bool {
  var layout = List<Pitch?>.filled(market.vendors.size, none)
  can_extend(market, edit layout, options)
}

fn can_extend(
  market: Market,
  edit layout: List<Pitch?>,
  options: [(VendorId, List<Pitch>)],
) -> Bool {
  (vendor, pitches) = options.first() else return true
  for pitch in pitches {
    layout[vendor] = pitch
    if market.allows(layout) and can_extend(market, edit layout, options[1..]) { return true }
  }

  layout[vendor] = none
  false
}
