import ./market { Market }
import ./samples { Demand, can_fit, joined_market, small_market }

fn demand(vendor: VendorId, promise: Promise) -> Demand {
  (vendor, if promise is :including(stall) { stall } else { none })
}

// Each vendor asks for any pitch, and then for each of their choices.
fn check_against_every_arrangement(market: Market, max_branches: Size) {
  site = Site(market)
  var plan = Plan(site), demands = List<Demand>()
  for vendor, details in market.vendors {
    for promise in [Promise.anywhere] + details.choices.map(stall => Promise.including(stall)) {
      others = demands.filter(((other, _)) => other != vendor)
      asked = others + [demand(vendor, promise)]
      match plan.with_promise(site, vendor, promise, max_branches) {
        :undecided => expect max_branches <= 1
        :fits(next) => {
          layout = next.pitch_of.map(place => place.map(id => site.pitches[id]))
          expect market.allows(layout)
          expect layout.count(place => place is not none) == asked.size
          expect asked.all(((v, wanted)) => {
            layout[v] is some(pitch) and (wanted.map(stall => pitch.has(stall)) else true)
          })

          plan = next
          demands = asked
        }
        :blocked(blamed) => {
          expect not can_fit(market, asked.filter(((v, _)) => v == vendor or blamed.has(v)))
        }
      }
    }
  }
}

test "a plan obeys the rules, and the vendors who are blamed really leave no room" {
  for seed in 0..3000 { check_against_every_arrangement(small_market(seed), 1000) }
}

test "the same holds when counting has to do the work of branching" {
  for seed in 0..3000 { check_against_every_arrangement(small_market(seed), 0) }
}

test "the same holds when swapping has to do it" {
  for seed in 0..10_000 { check_against_every_arrangement(small_market(seed), 1) }
}

test "the same holds where stalls are joined" {
  max_branches = Size(each(0, 1, 1000))
  for seed in 0..3000 {
    check_against_every_arrangement(joined_market(seed), max_branches)
  }
}
