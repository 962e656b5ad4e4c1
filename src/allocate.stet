// Decides who gets which stall. Vendors take turns by seniority, and each gets a place and then the
// best choice that breaks no promise to anyone else.
import ./market { Market, StallId, VendorId }
import ./search { Plan, Promise }
import ./site { Site }

// Why a vendor couldn't have a choice, or any stall at all.
pub type Obstacle =
  | unsuitable               // Too narrow, or without a utility.
  | taken(VendorId)          // A senior vendor chose it.
  | beside(VendorId)         // A senior competitor chose the stall next to it.
  | seniors(List<VendorId>)  // One of these would lose their place or their choice.

pub type Outcome =
  | placed(stall: StallId, missed: List<Obstacle>)  // An obstacle for each better choice.
  | waiting(Obstacle)

pub fn layout_of(outcomes: [Outcome]) -> List<StallId?> {
  outcomes.map(outcome => if outcome is :placed(stall, _) { some(stall) } else { none })
}

// What a vendor was told at their turn. Their stall isn't settled until everyone has had one.
type Turn = admitted(missed: List<Obstacle>) | refused(Obstacle)

// The obstacles that no rearranging could get around.
fn plain_obstacle(site: Site, plan: Plan, vendor: VendorId, promise: Promise) -> Obstacle? {
  :only(stall) = promise else {
    return if site.plainest_first.any(stall => site.suits(vendor, stall)) {
      none
    } else {
      :unsuitable
    }
  }

  if not site.suits(vendor, stall) { return :unsuitable }
  if plan.vendor_at[stall] is some(holder) and plan.is_fixed(holder) { return :taken(holder) }
  if plan.rival_beside(site, vendor, stall) is some(rival) and plan.is_fixed(rival) {
    return :beside(rival)
  }

  none
}

// Adds the promise to the plan, or else returns what's in the way.
fn ask(site: Site, edit plan: Plan, vendor: VendorId, promise: Promise) -> Obstacle? {
  if plain_obstacle(site, plan, vendor, promise) is some(obstacle) { return obstacle }
  match take plan.with_promise(site, vendor, promise) {
    :fits(next) => {
      plan = next
      none
    }
    :blocked(others) => :seniors(others)
  }
}

fn take_turn(site: Site, edit plan: Plan, vendor: VendorId, choices: [StallId]) -> Turn {
  if ask(site, edit plan, vendor, :anywhere) is some(obstacle) { return :refused(obstacle) }
  var missed = List<Obstacle>()
  for stall in choices {
    missed.push(ask(site, edit plan, vendor, :only(stall)) else break)
  }

  :admitted(missed)
}

fn outcome_of(turn: Turn, stall: StallId?) -> Outcome {
  match turn {
    :admitted(missed) => :placed(stall else panic("an admitted vendor has a stall"), missed)
    :refused(obstacle) => :waiting(obstacle)
  }
}

// Returns an outcome for each of the market's vendors.
pub fn allocate(market: Market) -> List<Outcome> {
  claim market.allows(layout_of(result))

  outcomes = propose(market)
  if not market.allows(layout_of(outcomes)) { panic("the search broke one of the market's rules") }
  outcomes
}

fn propose(market: Market) -> List<Outcome> {
  site = Site(market)
  var plan = Plan(site), turns = List<Turn>()
  for vendor, details in market.vendors {
    turns.push(take_turn(site, edit plan, vendor, details.choices))
  }

  List.filled_by(turns.size, vendor => outcome_of(turns[vendor], plan.stall_of[vendor]))
}
