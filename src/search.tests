import ./market { Market, Vendor }
import ./samples { Demand, can_fit, joined_market, small_market }

// Limits that make searches give up soon, with no exhaustive search to back them up.
pub fn low_limits(branches: Size = 0) -> Limits { Limits { branches, exhaustive_steps: 0 } }

fn demand(vendor: VendorId, promise: Promise) -> Demand {
  (vendor, if promise is :including(stall) { stall } else { none })
}

// Each vendor asks for any pitch, and then for each of their choices. Returns whether every
// question was settled.
fn check_answers(market: Market, answer: fn(Plan, Site, VendorId, Promise) -> Attempt) -> Bool {
  site = Site(market)
  var plan = Plan(site), demands = List<Demand>(), is_settled = true
  for vendor, details in market.vendors {
    for promise in [Promise.anywhere] + details.choices.map(stall => Promise.including(stall)) {
      others = demands.filter(((other, _)) => other != vendor)
      asked = others + [demand(vendor, promise)]
      match answer(plan, site, vendor, promise) {
        :undecided => is_settled = false
        :fits(next) => {
          layout = next.pitch_of.map(place => place.map(id => site.pitches[id]))
          expect market.allows(layout)
          expect layout.count(place => place is not none) == asked.size
          expect asked.all(((v, wanted)) => {
            layout[v] is some(pitch) and (wanted.map(stall => pitch.has(stall)) else true)
          })

          plan = next
          demands = asked
        }
        :blocked(blamed) => {
          expect not can_fit(market, asked.filter(((v, _)) => v == vendor or blamed.has(v)))
        }
      }
    }
  }

  is_settled
}

fn check_against_every_arrangement(market: Market, max_branches: Size) {
  is_settled = check_answers(market, (plan, site, vendor, promise) => {
    usual_search(site, plan, vendor, promise, max_branches)
  })

  expect is_settled or max_branches <= 1
}

test "a plan obeys the rules, and the vendors who are blamed really leave no room" {
  for seed in 0..3000 { check_against_every_arrangement(small_market(seed), 1000) }
}

test "plans and blame are right when counting has to do the work of branching" {
  for seed in 0..3000 { check_against_every_arrangement(small_market(seed), 0) }
}

test "plans and blame are right when swapping has to do the work of branching" {
  for seed in 0..10_000 { check_against_every_arrangement(small_market(seed), 1) }
}

test "plans and blame are right where stalls are joined" {
  max_branches = Size(each(0, 1, 1000))
  for seed in 0..3000 {
    check_against_every_arrangement(joined_market(seed), max_branches)
  }
}

test "an exhaustive search's plans and blame are right, unless its steps have run out" {
  max_steps = Size(each(3, 100_000))
  for market in samples.sample_markets(1500) {
    is_settled = check_answers(market, (plan, site, vendor, promise) => {
      var steps_left = max_steps
      attempt = exhaustive_search(site, plan, vendor, promise, edit steps_left)
      expect attempt is not :undecided or steps_left == 0
      attempt
    })

    expect is_settled or max_steps == 3
  }
}

test "an exhaustive search fills as many stalls as it may have, however many others are closed" {
  full = samples.full_market(0, 40)
  var stalls = copy full.stalls
  for edit stall in stalls[..40 - exhaustive.max_stalls] { stall.is_closed = true }
  vendors = List.filled_by(40, id => Vendor {
    ..full.vendors[id],
    products: samples.selling(["p{id}"]),
    frontage: 2,
    needs_power: false,
    needs_water: false,
  })

  site = Site(Market(stalls, vendors, []))
  var plan = Plan(site), steps_left: Size = 10_000
  for vendor in 0..exhaustive.max_stalls {
    :fits(next) = exhaustive_search(site, plan, vendor, :anywhere, edit steps_left)
      else panic("there's a stall for each")
    plan = next
  }

  expect exhaustive_search(site, plan, 39, :anywhere, edit steps_left) is :blocked(_)
}
