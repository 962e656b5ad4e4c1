import ./input
import ./samples { Demand, can_fit, small_market }

// Stalls are "name,frontage,power,water,neighbors", and vendors, with the most senior first, are
// "name,sells,frontage,power,water,prefers". Returns each vendor's stall, or "-" if they wait.
fn stalls_given(stalls: [Str], vendors: [Str], competing: Str = "") -> Text {
  market = input.read_market(
    "stall,frontage,power,water,neighbors\n{stalls.join("\n")}",
    "seniority,vendor,sells,frontage,power,water,prefers\n{vendors.map(v => "1,{v}\n").join("")}",
    competing,
  )

  layout_of(allocate(market))
    .map(place => if place is some(stall) { market.stalls[stall].name } else { "-" })
    .join(" ")
}

test "the senior vendor gets a contested stall, and the junior one their next choice" {
  expect stalls_given(["A,3,,,", "B,3,,,", "C,3,,,"], ["Al,jam,3,,,B", "Bo,tea,3,,,B;C;A"]) == "B C"
}

test "a senior vendor with no preference moves over for a junior one" {
  expect stalls_given(["A,3,,,", "B,3,,,"], ["Al,jam,3,,,", "Bo,tea,3,,,A"]) == "B A"
}

test "a junior vendor's preference never costs a senior one their place" {
  expect stalls_given(["A,4,,,", "B,3,,,"], ["Al,jam,4,,,", "Bo,tea,3,,,A"]) == "A B"
}

test "a senior vendor keeps their preference though a junior one needs its water" {
  expect stalls_given(["A,3,,yes,", "B,3,,,"], ["Al,jam,3,,,A", "Bo,fish,3,,yes,"]) == "A -"
}

test "competitors take the ends of a row, with someone else between them" {
  expect stalls_given(
    ["B,3,,,A;C", "A,3,,,", "C,3,,,"],
    ["Al,tea,3,,,", "Bo,coffee,3,,,C", "Cy,tea,3,,,", "Di,jam,3,,,"],
    "tea,coffee",
  ) == "A C - B"
}

// What a placed vendor is owed: their stall if they chose it, and otherwise any stall.
fn owed(market: Market, layout: [StallId?], vendors: [VendorId]) -> List<Demand> {
  vendors.filter_map(vendor => {
    stall = try layout[vendor]
    (vendor, if market.vendors[vendor].choices.has(stall) { some(stall) } else { none })
  })
}

fn check_obstacle(market: Market, layout: [StallId?], wish: Demand, obstacle: Obstacle) {
  (vendor, wanted) = wish
  match obstacle {
    :unsuitable => expect not can_fit(market, [wish])
    :taken(holder) =>
      expect holder < vendor and owed(market, layout, [holder]) == [(holder, wanted)]
    :beside(rival) => {
      expect rival < vendor and market.are_competitors(vendor, rival)
      expect layout[rival] is some(a) and wanted is some(b) and market.are_neighbors(a, b)
      expect not can_fit(market, owed(market, layout, [rival]) + [wish])
    }
    :seniors(others) => {
      expect others.size > 0 and others.all(other => other < vendor and layout[other] is not none)
      expect not can_fit(market, owed(market, layout, others) + [wish])
    }
  }
}

test "every missed choice and every wait has a reason, which is true of the final layout" {
  for seed in 0..3000 {
    market = small_market(seed)
    outcomes = allocate(market)
    layout = layout_of(outcomes)
    for vendor, outcome in outcomes {
      choices = market.vendors[vendor].choices
      match outcome {
        :waiting(obstacle) => check_obstacle(market, layout, (vendor, none), obstacle)
        :placed(stall, missed) => {
          expect missed.size == (choices.find(stall) else choices.size)
          for rank, obstacle in missed {
            check_obstacle(market, layout, (vendor, choices[rank]), obstacle)
          }
        }
      }
    }
  }
}
