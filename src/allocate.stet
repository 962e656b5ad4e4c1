// Decides who gets which pitch. Vendors take turns by seniority, and each gets a place and then the
// best choice that breaks no promise to anyone else.
//
// The exception for power works by guarantees: some vendors are promised a place before the first
// turn, so that nobody's choice can strand them. If a round of turns shows that one more vendor is
// owed a guarantee, it starts again with that too. A guarantee is only withdrawn to make room for a
// new one for power, which outranks every one for power that's withdrawn, so the rounds end.
//
// A search that gave up gets a second try from the finished layout. If that helps, the juniors take
// their turns again. Each time, someone gains and no senior of theirs loses, so that ends too.
import ./market { Market, Pitch, StallId, Vendor, VendorId }
import ./plan { Attempt, Plan, Promise }
import ./search { Limits, Searcher }
import ./site { Site }

// Why a vendor couldn't have a choice, or any pitch at all.
pub type Obstacle =
  | unsuitable               // Too narrow, without a utility, or closed.
  | taken(VendorId)          // It's in the pitch that met a senior vendor's choice.
  | beside(VendorId)         // It's next to the pitch that met a senior competitor's choice.
  | seniors(List<VendorId>)  // One of these would lose their place or their choice.
  // The seniors leave room, but one of these guaranteed juniors needs it.
  | reserved(List<VendorId>)
  | undecided  // The search reached its limit.
  // This is in the way as things stand, but it rests on another search that reached its limit.
  | unconfirmed(Obstacle)

pub type Outcome =
  | placed(pitch: Pitch, missed: List<Obstacle>)  // An obstacle for each better choice.
  | waiting(Obstacle)

pub fn layout_of(outcomes: [Outcome]) -> List<Pitch?> {
  claim result.size == outcomes.size
  claim every vendor, outcome in outcomes {
    if outcome is :placed(pitch, _) { result[vendor] == pitch } else { result[vendor] is none }
  }

  outcomes.map(outcome => if outcome is :placed(pitch, _) { some(pitch) } else { none })
}

// A placed vendor has an obstacle for each choice above the best that they got, and no others.
pub spec fn explains_each_miss(vendor: Vendor, outcome: Outcome) -> Bool {
  if outcome is :placed(pitch, missed) {
    missed.size <= vendor.choices.size
      and (every rank in 0..missed.size { not pitch.has(vendor.choices[rank]) })
      and (missed.size == vendor.choices.size or pitch.has(vendor.choices[missed.size]))
  }
}

pub spec fn explains_all_misses(vendors: [Vendor], outcomes: [Outcome]) -> Bool {
  outcomes.size <= vendors.size
    and every v in 0..outcomes.size { explains_each_miss(vendors[v], outcomes[v]) }
}

// Returns an outcome for each of the market's vendors. A test can pass limits of its own.
pub fn allocate(market: Market, limits: Limits? = none) -> List<Outcome> uses nothing {
  claim market.allows(layout_of(result))
  claim explains_all_misses(market.vendors, result)

  site = Site(market)
  searcher = Searcher(site, limits else Limits(market))
  var allocator = Allocator { vendors: market.vendors, site, searcher }
  outcomes = allocator.run()
  if not market.allows(layout_of(outcomes)) { panic("the search broke one of the market's rules") }
  outcomes
}

type Allocator { vendors: [Vendor], site: read Site, searcher: Searcher }

// What a vendor was told at their turn. Their pitch isn't settled until everyone has had one.
type Turn = admitted(missed: List<Obstacle>) | refused(Obstacle)

fn Turn.is_undecided(self) -> Bool {
  match self {
    :admitted(missed) => missed.any(obstacle => obstacle is :undecided)
    :refused(obstacle) => obstacle is :undecided
  }
}

// Whether it gives a place that the other turn didn't, or a better choice.
fn Turn.beats(self, other: Turn) -> Bool {
  :admitted(missed) = self else return false
  :admitted(missed_before) = other else return true
  missed.size < missed_before.size
}

// The plan has the guaranteed vendors, and those who were admitted in the turns so far.
type Round { guarantees: Plan, plan: Plan, turns: List<Turn> }

fn Round.new(guarantees: Plan) -> Round { Round { guarantees, plan: guarantees, turns: [] } }

// The round as it was just before this vendor's turn, but with everyone where they are now.
fn Round.rewound(self, site: Site, vendor: VendorId) -> Round {
  kept = @plan.keeping(site, other => other < vendor or @guarantees.has(other))
  Round {
    guarantees: copy @guarantees,
    plan: kept.with_any_footprints().loosened(other => other >= vendor),
    turns: copy @turns[..vendor],
  }
}

fn Allocator.run(edit self) -> List<Outcome> {
  claim explains_all_misses(old @vendors, result)

  var round = Round(@guarantee_power(Plan(@site), from: 0))
  loop {
    while round.turns.size < @vendors.size { @advance(edit round) }
    for vendor in 0..@vendors.size { @shrink_footprint(edit round.plan, vendor) }
    round = @second_try(round) else break
  }

  // Any search so far, even in this round, could have changed who is guaranteed a place.
  List.filled_by(@vendors.size, id => {
    told = @restated(round.plan, id, round.turns[id])
    turn = if @searcher.has_given_up { doubted(@vendors[id], told) } else { told }
    outcome_of(@vendors[id], turn, round.plan.pitch_of[id].map(pitch => @site.pitches[pitch]))
  })
}

// A pitch can shift around its chosen stall until the end. Only then is it known whether a senior
// who was in the way of a choice has that very stall, or is next to it.
fn Allocator.restated(self, finished: Plan, vendor: VendorId, turn: Turn) -> Turn {
  :admitted(missed) = turn else return turn
  :admitted(List.filled_by(missed.size, rank => {
    blamed: Set<VendorId> = match missed[rank] {
      :taken(senior) | :beside(senior) => Set.of([senior])
      :seniors(seniors) => Set.of(seniors)
      else => return missed[rank]
    }

    stall = @vendors[vendor].choices[rank]
    in_the_way = finished.keeping(@site, other => blamed.has(other))
    senior = in_the_way.fixed_obstacle(@site, vendor, stall) else return missed[rank]
    taken_or_beside(finished, senior, stall)
  }))
}

fn taken_or_beside(plan: Plan, senior: VendorId, stall: StallId) -> Obstacle {
  if plan.vendor_at[stall] == senior { :taken(senior) } else { :beside(senior) }
}

// Later moves may have stumbled on room that a search didn't find, or even given it to a junior.
// Returns the round to go on from, if so.
fn Allocator.second_try(edit self, finished: Round) -> Round? {
  for vendor, turn in finished.turns {
    if not turn.is_undecided() { continue }
    var round = finished.rewound(@site, vendor)
    @advance(edit round, is_second_try: true)
    has_started_again = round.turns.is_empty()
    if has_started_again or round.turns[vendor].beats(turn) { return round }
  }

  none
}

// Marks the reasons that rest on the guarantees. One that was wrongly given is named in a refusal,
// and one that was wrongly left out can leave a vendor who needs power waiting for a senior.
fn doubted(vendor: Vendor, turn: Turn) -> Turn {
  match turn {
    :admitted(missed) => :admitted(missed.map(obstacle => {
      if obstacle is :reserved(_) { Obstacle.unconfirmed(obstacle) } else { obstacle }
    }))
    :refused(:reserved(juniors)) => :refused(:unconfirmed(:reserved(juniors)))
    :refused(:seniors(others)) if vendor.needs_power => :refused(:unconfirmed(:seniors(others)))
    :refused(_) => turn
  }
}

// Adds the vendors from this rank on to the plan, as if nobody had a preference. Returns the places
// of those in it who need power.
fn Allocator.guarantee_power(edit self, take plan: Plan, from: VendorId) -> Plan {
  // A search for anyone later can't change the answer, but could put it in doubt by giving up.
  end = @vendors.find_last_where(vendor => vendor.needs_power).map(last => last + 1) else 0
  for vendor in from..end {
    if @searcher.make_room(plan, vendor, :anywhere) is :fits(next) { plan = next }
  }

  plan.keeping(@site, vendor => @vendors[vendor].needs_power)
}

// Whether choices have to give way for a refused vendor, if that would fit them in. That's so for
// one who needs power. It's also so for one whose place went to a guaranteed junior, since
// otherwise the exception for power would only have stranded someone more senior instead.
fn outranks_choices(vendor: Vendor, obstacle: Obstacle) -> Bool {
  vendor.needs_power or obstacle is :reserved(_)
}

// Gives the next vendor their turn, or starts the round again if they're owed a guarantee.
fn Allocator.advance(edit self, edit round: Round, is_second_try: Bool = false) {
  vendor = round.turns.size
  var turn = @take_turn(edit round.plan, vendor)
  if turn is :refused(obstacle) and outranks_choices(@vendors[vendor], obstacle) {
    match take @add_guarantee(round, vendor, is_second_try) {
      :fits(more) => {
        round = Round(more)
        return
      }
      :undecided => turn = :refused(:undecided)
      :blocked(_) => {}
    }
  }

  round.turns.push(turn)
}

// Returns the guarantees with one for this vendor, if they can be fitted in among the places that
// have been given so far. Only seniors can keep out a vendor who needs power.
fn Allocator.add_guarantee(
  edit self,
  round: Round,
  vendor: VendorId,
  is_second_try: Bool,
) -> Attempt {
  guarantees = round.guarantees
  places = round.plan.loosened(_ => true)
  is_guaranteed = List.filled_by(@vendors.size, other => other == vendor or guarantees.has(other))
  attempt = @searcher.make_room(places, vendor, :anywhere)
  may_wait_for_junior = match attempt {
    :fits(rearranged) => return :fits(rearranged.keeping(@site, other => is_guaranteed[other]))
    :blocked(others) => others.any(other => other > vendor)

    // Not sooner, or they could take the room that a senior's second try would have found.
    :undecided => is_second_try
  }

  if not (may_wait_for_junior and @vendors[vendor].needs_power) { return attempt }

  // The juniors' guarantees are worked out afresh. Those of vendors who don't need power were made
  // for their sake, so they lapse, and a later round gives back any that are still owed.
  among_seniors =
    @searcher.make_room(places.keeping(@site, other => other < vendor), vendor, :anywhere)
  :fits(seniors) = among_seniors else return among_seniors
  powered = @guarantee_power(seniors, from: vendor + 1)
  :fits(powered.keeping(@site, other => other > vendor or is_guaranteed[other]))
}

fn Allocator.take_turn(edit self, edit plan: Plan, vendor: VendorId) -> Turn {
  if not plan.has(vendor) and @grant(edit plan, vendor, :anywhere) is some(obstacle) {
    return :refused(obstacle)
  }

  var missed = List<Obstacle>()
  for stall in copy @vendors[vendor].choices {
    missed.push(@grant(edit plan, vendor, :including(stall)) else break)
  }

  :admitted(missed)
}

// Adds the promise to the plan, or else returns what's in the way.
fn Allocator.grant(edit self, edit plan: Plan, vendor: VendorId, promise: Promise) -> Obstacle? {
  if plain_obstacle(@site, plan, vendor, promise) is some(obstacle) { return obstacle }
  match take @searcher.make_room(plan, vendor, promise) {
    :fits(next) => {
      plan = next
      none
    }
    :blocked(others) => @blame(plan, vendor, promise, others)
    :undecided => :undecided
  }
}

// The obstacles that no rearranging could get around.
fn plain_obstacle(site: Site, plan: Plan, vendor: VendorId, promise: Promise) -> Obstacle? {
  :including(stall) = promise else {
    if site.plainest_pitches.any(pitch => site.suits(vendor, pitch)) { return none }
    return :unsuitable
  }

  if not site.pitches_at[stall].any(pitch => site.suits(vendor, pitch)) { return :unsuitable }
  other = try plan.fixed_obstacle(site, vendor, stall)
  may_shift =
    plan.options(site, other).any(pitch => not site.shuts_out(other, pitch, vendor, stall))
  if may_shift { none } else { taken_or_beside(plan, other, stall) }
}

// Guaranteed juniors aren't blamed if the seniors alone are found to leave no room.
fn Allocator.blame(
  edit self,
  plan: Plan,
  vendor: VendorId,
  promise: Promise,
  others: [VendorId],
) -> Obstacle {
  juniors = others.filter(other => other > vendor)
  if juniors.is_empty() { return :seniors(others) }
  match @searcher.make_room(plan.keeping(@site, other => other <= vendor), vendor, promise) {
    :fits(_) | :undecided => :reserved(juniors)
    :blocked(seniors) => :seniors(seniors)
  }
}

fn outcome_of(vendor: Vendor, turn: Turn, place: Pitch?) -> Outcome {
  claim explains_each_miss(vendor, result)

  match turn {
    :refused(obstacle) => :waiting(obstacle)
    :admitted(missed) => {
      pitch = place else panic("an admitted vendor has a pitch")
      missed_count = vendor.choices_missed(pitch)
      if missed.size != missed_count { panic("a vendor only has a choice that they were granted") }
      :placed(pitch, missed)
    }
  }
}

// Gives the vendor as few powered stalls as possible, and then as few stalls, wherever that breaks
// no promise. It leaves those stalls free for late arrivals.
fn Allocator.shrink_footprint(edit self, edit plan: Plan, vendor: VendorId) {
  (some(promise), some(pitch)) = (plan.promises[vendor], plan.pitch_of[vendor]) else return
  current = @site.footprints[pitch]

  // One who already has no power asks again all the same, to move to the plainest pitch that's
  // free.
  worth_asking = plan.options(@site, vendor)
    .map(option => @site.footprints[option])
    .filter(footprint => footprint < current or (footprint == current and current.0 == 0))
  for footprint in Set.of(worth_asking) {
    smaller = Promise.at_most(footprint, promise.choice())
    if @searcher.break_tie(plan, vendor, smaller) is :fits(next) {
      plan = next
      break
    }
  }

  plan.keep_footprint(@site, vendor)
}
