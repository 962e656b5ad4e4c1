// Decides who gets which stall. Vendors take turns by seniority, and each gets a place and then the
// best choice that breaks no promise to anyone else.
//
// The exception for power works by guarantees: some vendors are promised a place before the first
// turn, so that nobody's choice can strand them. If a round of turns shows that one more vendor is
// owed a guarantee, it starts again with that too. A guarantee is only withdrawn to make room for a
// new one for power, which outranks every one for power that's withdrawn, so the rounds end.
import ./market { Market, StallId, Vendor, VendorId }
import ./search { Attempt, Plan, Promise }
import ./site { Site }

// Why a vendor couldn't have a choice, or any stall at all.
pub type Obstacle =
  | unsuitable               // Too narrow, or without a utility.
  | taken(VendorId)          // A senior vendor chose it.
  | beside(VendorId)         // A senior competitor chose the stall next to it.
  | seniors(List<VendorId>)  // One of these would lose their place or their choice.
  // The seniors leave room, but one of these guaranteed juniors needs it.
  | reserved(List<VendorId>)
  | undecided  // The search reached its limit.
  // This is in the way as things stand, but it rests on another search that reached its limit.
  | unconfirmed(Obstacle)

pub type Outcome =
  | placed(stall: StallId, missed: List<Obstacle>)  // An obstacle for each better choice.
  | waiting(Obstacle)

pub fn layout_of(outcomes: [Outcome]) -> List<StallId?> {
  claim result.size == outcomes.size
  claim every vendor, outcome in outcomes {
    if outcome is :placed(stall, _) { result[vendor] == stall } else { result[vendor] is none }
  }

  outcomes.map(outcome => if outcome is :placed(stall, _) { some(stall) } else { none })
}

// A placed vendor has an obstacle for each choice above the stall that they got, and no others.
pub spec fn explains_each_miss(vendor: Vendor, outcome: Outcome) -> Bool {
  if outcome is :placed(stall, missed) {
    missed.size <= vendor.choices.size
      and not vendor.choices[..missed.size].has(stall)
      and (missed.size == vendor.choices.size or vendor.choices[missed.size] == stall)
  }
}

pub spec fn explains_all_misses(vendors: [Vendor], outcomes: [Outcome]) -> Bool {
  outcomes.size <= vendors.size
    and every v in 0..outcomes.size { explains_each_miss(vendors[v], outcomes[v]) }
}

// Returns an outcome for each of the market's vendors.
pub fn allocate(market: Market, max_branches: Size? = none) -> List<Outcome> uses nothing {
  claim market.allows(layout_of(result))
  claim explains_all_misses(market.vendors, result)

  var allocator = Allocator {
    vendors: market.vendors,
    site: Site(market),
    max_branches: List.filled(market.vendors.size, max_branches else branch_limit(market)),
  }

  outcomes = allocator.run()
  if not market.allows(layout_of(outcomes)) { panic("the search broke one of the market's rules") }
  outcomes
}

// How far one search may go. Those that succeed seldom need more than a few branches. A branch may
// compare every vendor with every stall, so a larger market gets fewer.
fn branch_limit(market: Market) -> Size {
  cost = max(1, market.vendors.size * market.stalls.size)
  (10_000_000 / cost).clamp(search.quick_branches, 5000)
}

type Allocator {
  vendors: [Vendor],
  site: Site,
  max_branches: List<Size>,    // By vendor.
  has_given_up: Bool = false,  // Whether any search so far has reached its limit.
}

// What a vendor was told at their turn. Their stall isn't settled until everyone has had one.
type Turn = admitted(missed: List<Obstacle>) | refused(Obstacle)

type Round = finished(Plan, List<Turn>) | start_again(guarantees: Plan)

fn Allocator.run(edit self) -> List<Outcome> {
  claim explains_all_misses(old @vendors, result)

  var guarantees = @guarantee_power(Plan(@site), from: 0)
  loop {
    match take @run_round(guarantees) {
      :start_again(more) => guarantees = more
      :finished(plan, turns) => {
        // Any search so far, even in this round, could have changed who is guaranteed a place.
        if not @has_given_up { return @settle(plan, turns) }
        return @settle(plan, List.filled_by(turns.size, id => doubted(@vendors[id], turns[id])))
      }
    }
  }
}

// Marks the reasons that rest on the guarantees. One that was wrongly given is named in a refusal,
// and one that was wrongly left out can leave a vendor who needs power waiting for a senior.
fn doubted(vendor: Vendor, turn: Turn) -> Turn {
  match turn {
    :admitted(missed) => :admitted(missed.map(obstacle => {
      if obstacle is :reserved(_) { Obstacle.unconfirmed(obstacle) } else { obstacle }
    }))
    :refused(:reserved(juniors)) => :refused(:unconfirmed(:reserved(juniors)))
    :refused(:seniors(others)) if vendor.needs_power => :refused(:unconfirmed(:seniors(others)))
    :refused(_) => turn
  }
}

// A vendor's limit halves whenever a search for them reaches it, since each round asks much the
// same questions again.
fn Allocator.attempt(edit self, plan: Plan, vendor: VendorId, promise: Promise) -> Attempt {
  attempt = plan.with_promise(@site, vendor, promise, @max_branches[vendor])
  if attempt is :undecided {
    @has_given_up = true
    if @max_branches[vendor] >= 2 * search.quick_branches { @max_branches[vendor] /= 2 }
  }

  attempt
}

// Adds the vendors from this rank on to the plan, as if nobody had a preference. Returns the places
// of those in it who need power.
fn Allocator.guarantee_power(edit self, take plan: Plan, from: VendorId) -> Plan {
  // A search for anyone later can't change the answer, but could put it in doubt by giving up.
  end = @vendors.find_last_where(vendor => vendor.needs_power).map(last => last + 1) else 0
  for vendor in from..end {
    if @attempt(plan, vendor, :anywhere) is :fits(next) { plan = next }
  }

  plan.keeping(vendor => @vendors[vendor].needs_power)
}

// Whether choices have to give way for a refused vendor, if that would fit them in. That's so for
// one who needs power. It's also so for one whose place went to a guaranteed junior, since
// otherwise the exception for power would only have stranded someone more senior instead.
fn outranks_choices(vendor: Vendor, obstacle: Obstacle) -> Bool {
  vendor.needs_power or obstacle is :reserved(_)
}

fn Allocator.run_round(edit self, guarantees: Plan) -> Round {
  var plan = guarantees, turns = List<Turn>()
  for vendor in 0..@vendors.size {
    var turn = @take_turn(edit plan, vendor)
    if turn is :refused(obstacle) and outranks_choices(@vendors[vendor], obstacle) {
      match take @add_guarantee(guarantees, plan.loosened(), vendor) {
        :fits(more) => return :start_again(more)
        :undecided => turn = :refused(:undecided)
        :blocked(_) => {}
      }
    }

    turns.push(turn)
  }

  :finished(plan, turns)
}

// Returns the guarantees with one for this vendor, if they can be fitted in among the places that
// have been given so far. Only seniors can keep out a vendor who needs power.
fn Allocator.add_guarantee(edit self, guarantees: Plan, places: Plan, vendor: VendorId) -> Attempt {
  is_guaranteed = List.filled_by(@vendors.size, other => other == vendor or guarantees.has(other))
  attempt = @attempt(places, vendor, :anywhere)
  if attempt is :fits(rearranged) {
    return :fits(rearranged.keeping(other => is_guaranteed[other]))
  }

  is_blocked_by_junior = attempt is :blocked(others) and others.any(other => other > vendor)
  if not (is_blocked_by_junior and @vendors[vendor].needs_power) { return attempt }

  // The juniors' guarantees are worked out afresh. Those of vendors who don't need power were made
  // for their sake, so they lapse, and a later round gives back any that are still owed.
  among_seniors = @attempt(places.keeping(other => other < vendor), vendor, :anywhere)
  :fits(seniors) = among_seniors else return among_seniors
  powered = @guarantee_power(seniors, from: vendor + 1)
  :fits(powered.keeping(other => other > vendor or is_guaranteed[other]))
}

fn Allocator.take_turn(edit self, edit plan: Plan, vendor: VendorId) -> Turn {
  if not plan.has(vendor) and @ask(edit plan, vendor, :anywhere) is some(obstacle) {
    return :refused(obstacle)
  }

  var missed = List<Obstacle>()
  for stall in copy @vendors[vendor].choices {
    missed.push(@ask(edit plan, vendor, :only(stall)) else break)
  }

  :admitted(missed)
}

// Adds the promise to the plan, or else returns what's in the way.
fn Allocator.ask(edit self, edit plan: Plan, vendor: VendorId, promise: Promise) -> Obstacle? {
  if plain_obstacle(@site, plan, vendor, promise) is some(obstacle) { return obstacle }
  match take @attempt(plan, vendor, promise) {
    :fits(next) => {
      plan = next
      none
    }
    :blocked(others) => @blame(plan, vendor, promise, others)
    :undecided => :undecided
  }
}

// The obstacles that no rearranging could get around.
fn plain_obstacle(site: Site, plan: Plan, vendor: VendorId, promise: Promise) -> Obstacle? {
  :only(stall) = promise else {
    if site.plainest_first.any(stall => site.suits(vendor, stall)) { return none }
    return :unsuitable
  }

  if not site.suits(vendor, stall) { return :unsuitable }
  other = try plan.fixed_obstacle(site, vendor, stall)
  if plan.stall_of[other] == stall { :taken(other) } else { :beside(other) }
}

// Guaranteed juniors aren't blamed if the seniors alone are found to leave no room.
fn Allocator.blame(
  edit self,
  plan: Plan,
  vendor: VendorId,
  promise: Promise,
  others: [VendorId],
) -> Obstacle {
  juniors = others.filter(other => other > vendor)
  if juniors.is_empty() { return :seniors(others) }
  match @attempt(plan.keeping(other => other <= vendor), vendor, promise) {
    :fits(_) | :undecided => :reserved(juniors)
    :blocked(seniors) => :seniors(seniors)
  }
}

// Picks the final stalls of those who didn't get a choice.
fn Allocator.settle(edit self, take plan: Plan, take turns: List<Turn>) -> List<Outcome> {
  claim explains_all_misses(old @vendors, result)

  @vacate_powered_stalls(edit plan)

  // Later moves may have stumbled on room that an undecided search didn't find.
  for vendor, details in @vendors {
    if turns[vendor] is not :refused(:undecided) or not plan.has_opening(@site, vendor) { continue }
    :fits(next) = plan.with_promise(@site, vendor, :anywhere, 0) else panic("an opening fits")
    plan = next
    seniors = plan.keeping(other => other < vendor)
    turns[vendor] = :admitted(details.choices.map(stall => {
      plain_obstacle(@site, seniors, vendor, :only(stall)) else :undecided
    }))
  }

  List.filled_by(turns.size, id => outcome_of(@vendors[id], turns[id], plan.stall_of[id]))
}

fn outcome_of(vendor: Vendor, turn: Turn, place: StallId?) -> Outcome {
  claim explains_each_miss(vendor, result)

  match turn {
    :refused(obstacle) => :waiting(obstacle)
    :admitted(missed) => {
      stall = place else panic("an admitted vendor has a stall")

      // They may have ended up in a choice that was undecided at their turn.
      :placed(stall, missed[..vendor.choices.find(stall) else vendor.choices.size])
    }
  }
}

// Keeps vendors out of powered stalls that they neither need nor chose, wherever that costs nobody
// anything. It leaves those stalls free for late arrivals.
fn Allocator.vacate_powered_stalls(edit self, edit plan: Plan) {
  for vendor in 0..@vendors.size {
    if @vendors[vendor].needs_power or plan.promises[vendor] is not some(:anywhere) { continue }
    if @attempt(plan, vendor, :unpowered) is :fits(next) { plan = next }
  }
}
