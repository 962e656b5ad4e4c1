// README.md's "How it decides", written out slowly. It shares no code with the allocator or the
// search, and has to stay that way.
import ./market { Market, VendorId }
import ./samples { Demand, any_stall_for, can_fit }

// Those who'd get a place if nobody had a preference, once `admitted` are in.
fn admitted_by_rank(market: Market, take admitted: List<VendorId>, from: Size) -> List<VendorId> {
  for vendor in from..market.vendors.size {
    if can_fit(market, any_stall_for(admitted + [vendor])) { admitted.push(vendor) }
  }

  admitted
}

fn needing_power(market: Market, vendors: [VendorId]) -> List<VendorId> {
  vendors.filter(vendor => market.vendors[vendor].needs_power)
}

type Turns = finished(List<Demand>) | owed(guaranteed: List<VendorId>)

fn take_turns(market: Market, guaranteed: [VendorId]) -> Turns {
  var granted = List<Demand>()
  for vendor, details in market.vendors {
    juniors = any_stall_for(guaranteed.filter(other => other > vendor))
    place = any_stall_for([vendor])
    if can_fit(market, granted + place + juniors) {
      choice = details.choices.first_where(stall => {
        can_fit(market, granted + [(vendor, some(stall))] + juniors)
      })

      granted.push((vendor, choice))
      continue
    }

    seniors = granted.map(((senior, _)) => senior)
    waits_for_juniors = can_fit(market, granted + place)
    if can_fit(market, any_stall_for(seniors) + place + juniors) {
      if details.needs_power or waits_for_juniors { return :owed(guaranteed + [vendor]) }
    } else if details.needs_power and can_fit(market, any_stall_for(seniors) + place) {
      afresh = admitted_by_rank(market, seniors + [vendor], vendor + 1)
      kept = guaranteed.filter(other => other < vendor) + afresh.filter(other => other >= vendor)
      return :owed(needing_power(market, kept))
    }
  }

  :finished(granted)
}

pub fn expected_guarantees(market: Market) -> List<VendorId> {
  var guaranteed = needing_power(market, admitted_by_rank(market, [], 0))
  while take_turns(market, guaranteed) is :owed(more) { guaranteed = more }
  guaranteed
}

// Returns the placed vendors by rank, each with the choice that they get, if any.
pub fn expected_grants(market: Market) -> List<Demand> {
  :finished(granted) =
    take_turns(market, expected_guarantees(market)) else panic("nobody else is owed a guarantee")
  granted
}
