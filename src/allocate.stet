// Decides who gets which stall. Vendors take turns by seniority, and each gets a place and then the
// best choice that breaks no promise to anyone else.
//
// The exception for power works by guarantees: some vendors are promised a place before the first
// turn, so that nobody's choice can strand them. If a round of turns shows that one more vendor is
// owed a guarantee, it starts again with that too. Guarantees are only added, so the rounds end.
import ./market { Market, StallId, Vendor, VendorId }
import ./search { Plan, Promise }
import ./site { Site }

// Why a vendor couldn't have a choice, or any stall at all.
pub type Obstacle =
  | unsuitable               // Too narrow, or without a utility.
  | taken(VendorId)          // A senior vendor chose it.
  | beside(VendorId)         // A senior competitor chose the stall next to it.
  | seniors(List<VendorId>)  // One of these would lose their place or their choice.
  // The seniors leave room, but one of these guaranteed juniors needs it.
  | reserved(List<VendorId>)

pub type Outcome =
  | placed(stall: StallId, missed: List<Obstacle>)  // An obstacle for each better choice.
  | waiting(Obstacle)

pub fn layout_of(outcomes: [Outcome]) -> List<StallId?> {
  outcomes.map(outcome => if outcome is :placed(stall, _) { some(stall) } else { none })
}

// What a vendor was told at their turn. Their stall isn't settled until everyone has had one.
type Turn = admitted(missed: List<Obstacle>) | refused(Obstacle)

// The obstacles that no rearranging could get around.
fn plain_obstacle(site: Site, plan: Plan, vendor: VendorId, promise: Promise) -> Obstacle? {
  :only(stall) = promise else {
    return if site.plainest_first.any(stall => site.suits(vendor, stall)) {
      none
    } else {
      :unsuitable
    }
  }

  if not site.suits(vendor, stall) { return :unsuitable }
  if plan.vendor_at[stall] is some(holder) and plan.is_fixed(holder) { return :taken(holder) }
  if plan.rival_beside(site, vendor, stall) is some(rival) and plan.is_fixed(rival) {
    return :beside(rival)
  }

  none
}

// Adds the promise to the plan, or else returns what's in the way.
fn ask(site: Site, edit plan: Plan, vendor: VendorId, promise: Promise) -> Obstacle? {
  if plain_obstacle(site, plan, vendor, promise) is some(obstacle) { return obstacle }
  match take plan.with_promise(site, vendor, promise) {
    :fits(next) => {
      plan = next
      none
    }
    :blocked(others) => blame(site, plan, vendor, promise, others)
  }
}

// Guaranteed juniors are only blamed if the promise could have been made without them.
fn blame(
  site: Site,
  plan: Plan,
  vendor: VendorId,
  promise: Promise,
  others: [VendorId],
) -> Obstacle {
  juniors = others.filter(other => other > vendor)
  if juniors.is_empty() { return :seniors(others) }
  match plan.keeping(other => other <= vendor).with_promise(site, vendor, promise) {
    :fits(_) => :reserved(juniors)
    :blocked(seniors) => :seniors(seniors)
  }
}

fn take_turn(site: Site, edit plan: Plan, vendor: VendorId, choices: [StallId]) -> Turn {
  if not plan.has(vendor) and ask(site, edit plan, vendor, :anywhere) is some(obstacle) {
    return :refused(obstacle)
  }

  var missed = List<Obstacle>()
  for stall in choices {
    missed.push(ask(site, edit plan, vendor, :only(stall)) else break)
  }

  :admitted(missed)
}

fn outcome_of(turn: Turn, stall: StallId?) -> Outcome {
  match turn {
    :admitted(missed) => :placed(stall else panic("an admitted vendor has a stall"), missed)
    :refused(obstacle) => :waiting(obstacle)
  }
}

// Returns an outcome for each of the market's vendors.
pub fn allocate(market: Market) -> List<Outcome> {
  claim market.allows(layout_of(result))

  outcomes = propose(market)
  if not market.allows(layout_of(outcomes)) { panic("the search broke one of the market's rules") }
  outcomes
}

fn propose(market: Market) -> List<Outcome> {
  site = Site(market)
  var guarantees = first_guarantees(market, site)
  loop {
    match take run_round(market, site, guarantees) {
      :finished(outcomes) => return outcomes
      :start_again(more) => guarantees = more
    }
  }
}

// Guarantees a place to each vendor who needs power, and would get one if nobody had a preference.
fn first_guarantees(market: Market, site: Site) -> Plan {
  var plan = Plan(site)
  for vendor in 0..market.vendors.size {
    if plan.with_promise(site, vendor, :anywhere) is :fits(next) { plan = next }
  }

  plan.keeping(vendor => market.vendors[vendor].needs_power)
}

// Whether choices have to give way for a refused vendor, if that would fit them in. That's so for
// one who needs power. It's also so for one whose place went to a guaranteed junior, since
// otherwise the exception for power would only have stranded someone more senior instead.
fn outranks_choices(vendor: Vendor, obstacle: Obstacle) -> Bool {
  vendor.needs_power or obstacle is :reserved(_)
}

type Round = finished(List<Outcome>) | start_again(guarantees: Plan)

fn run_round(market: Market, site: Site, guarantees: Plan) -> Round {
  var plan = guarantees, turns = List<Turn>()
  for vendor, details in market.vendors {
    turn = take_turn(site, edit plan, vendor, details.choices)
    if turn is :refused(obstacle)
        and outranks_choices(details, obstacle)
        and plan.loosened().with_promise(site, vendor, :anywhere) is :fits(rearranged) {
      return :start_again(rearranged.keeping(other => other == vendor or guarantees.has(other)))
    }

    turns.push(turn)
  }

  vacate_powered_stalls(market, site, edit plan)
  :finished(List.filled_by(turns.size, vendor => outcome_of(turns[vendor], plan.stall_of[vendor])))
}

// Keeps vendors out of powered stalls that they neither need nor chose, wherever that costs nobody
// anything. It leaves those stalls free for late arrivals.
fn vacate_powered_stalls(market: Market, site: Site, edit plan: Plan) {
  for vendor, details in market.vendors {
    if details.needs_power or plan.promises[vendor] is not some(:anywhere) { continue }
    if plan.with_promise(site, vendor, :unpowered) is :fits(next) { plan = next }
  }
}
