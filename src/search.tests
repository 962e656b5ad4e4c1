import ./samples { Demand, can_fit, small_market }

fn demand(vendor: VendorId, promise: Promise) -> Demand {
  (vendor, if promise is :only(stall) { stall } else { none })
}

// Each vendor asks for any stall, and then for each of their choices.
fn check_against_every_arrangement(seed: Int, max_branches: Size) {
  market = small_market(seed)
  site = Site(market)
  var plan = Plan(site), demands = List<Demand>()
  for vendor, details in market.vendors {
    for promise in [Promise.anywhere] + details.choices.map(stall => Promise.only(stall)) {
      others = demands.filter(((other, _)) => other != vendor)
      asked = others + [demand(vendor, promise)]
      match plan.with_promise(site, vendor, promise, max_branches) {
        :undecided => expect max_branches <= 1
        :fits(next) => {
          expect market.allows(
            next.stall_of.map(place => place.map(stall => List.filled(1, stall)))
          )
          expect next.stall_of.count(stall => stall is not none) == asked.size
          expect asked.all(((v, stall)) => {
            next.stall_of[v] is not none and (stall is none or stall == next.stall_of[v])
          })

          plan = next
          demands = asked
        }
        :blocked(blamed) => {
          expect not can_fit(market, asked.filter(((v, _)) => v == vendor or blamed.has(v)))
        }
      }
    }
  }
}

test "a plan obeys the rules, and the vendors who are blamed really leave no room" {
  for seed in 0..3000 { check_against_every_arrangement(seed, 1000) }
}

test "the same holds when counting has to do the work of branching" {
  for seed in 0..3000 { check_against_every_arrangement(seed, 0) }
}

test "the same holds when swapping has to do it" {
  for seed in 0..10_000 { check_against_every_arrangement(seed, 1) }
}
