// Answers one question: can this vendor be fitted in, if the others may be rearranged?
//
// Without competitors that's a bipartite matching, which a chain of moves solves. If the moves put
// two competitors side by side, the search branches on which of them has to go. A dead end says
// which branches caused it, so the search skips those that had nothing to do with it.
//
// One wrong branch near the top can use up the whole limit, even where there's plenty of room. So
// before a long search, vendors are swapped about, which usually finds room if there is any.
//
// All that is for vendors who take one stall each. If any may take more, src/packing.stet answers.
// In a small market, src/exhaustive.stet can settle what either gives up on.
import random
import ./crowding
import ./exhaustive
import ./market { StallId, VendorId }
import ./packing { Packing }
import ./site { Footprint, PitchId, ProductId, Site }

// Most questions are settled within this many branches, which costs less than counting crowds.
pub const quick_branches = 25

// Where a vendor may be put. Within that, the search is free to move them.
pub type Promise = anywhere | including(StallId) | at_most(Footprint, choice: StallId?)

pub fn Promise.choice(self) -> StallId? {
  match self {
    :anywhere => none
    :including(stall) => stall
    :at_most(_, choice) => choice
  }
}

// Between searches, every vendor with a promise has a pitch that keeps it, and obeys the rules.
pub type Plan {
  pub readonly promises: List<Promise?>,
  pub readonly pitch_of: List<PitchId?>,
  pub readonly vendor_at: List<VendorId?>,
}

pub type Attempt =
  | fits(Plan)
  | blocked(List<VendorId>)  // These others, by rank, are enough to leave no room.
  | undecided                // The search ran out of branches.

pub fn Plan.new(site: Site) -> Plan {
  Plan {
    promises: List<Promise?>.filled(site.vendor_count(), none),
    pitch_of: List<PitchId?>.filled(site.vendor_count(), none),
    vendor_at: List<VendorId?>.filled(site.stall_count(), none),
  }
}

pub fn Plan.has(self, vendor: VendorId) -> Bool { @promises[vendor] is not none }

// Whether they were granted a choice, which leaves a vendor with one stall nowhere to move.
pub fn Plan.is_fixed(self, vendor: VendorId) -> Bool {
  @promises[vendor] is some(promise) and promise.choice() is not none
}

fn Plan.unseat(edit self, site: Site, vendor: VendorId) {
  pitch = @pitch_of[vendor].take() else return
  for stall in site.pitches[pitch] { @vendor_at[stall] = none }
}

fn Plan.put(edit self, site: Site, vendor: VendorId, pitch: PitchId) {
  @pitch_of[vendor] = pitch
  for stall in site.pitches[pitch] { @vendor_at[stall] = vendor }
}

// The same plan, with only some of its vendors.
pub fn Plan.keeping(self, site: Site, should_keep: fn(VendorId) -> Bool) -> Plan {
  var plan = copy self
  for vendor in 0..@promises.size {
    if should_keep(vendor) { continue }
    plan.unseat(site, vendor)
    plan.promises[vendor] = none
  }

  plan
}

// The same plan, with some of its vendors free to move.
pub fn Plan.loosened(self, should_free: fn(VendorId) -> Bool) -> Plan {
  var plan = copy self
  for vendor in 0..@promises.size {
    if @has(vendor) and should_free(vendor) { plan.promises[vendor] = :anywhere }
  }

  plan
}

// The same plan, with only places and choices promised.
pub fn Plan.with_any_footprints(self) -> Plan {
  var plan = copy self
  for edit promise in plan.promises {
    some(:at_most(_, choice)) = promise else continue
    promise = if choice is some(stall) { :including(stall) } else { :anywhere }
  }

  plan
}

// Promises a placed vendor no larger a footprint than they have now.
pub fn Plan.keep_footprint(edit self, site: Site, vendor: VendorId) {
  (some(promise), some(pitch)) =
    (@promises[vendor], @pitch_of[vendor]) else panic("the vendor is placed")
  @promises[vendor] = :at_most(site.footprints[pitch], promise.choice())
}

// Whether the pitch suits the vendor and keeps their promise, whoever else is around.
// This and `Search.access` are the innermost loop, and are much faster when they're inlined.
inline fn Plan.may_use(self, site: Site, vendor: VendorId, pitch: PitchId) -> Bool {
  site.suits(vendor, pitch) and match @promises[vendor] else panic("only promised vendors move") {
    :anywhere => true
    :including(stall) => site.includes(pitch, stall)
    :at_most(footprint, choice) => {
      site.footprints[pitch] <= footprint
        and (choice.map(stall => site.includes(pitch, stall)) else true)
    }
  }
}

// The pitches that the vendor may use, with the plainest first.
pub fn Plan.options(self, site: Site, vendor: VendorId) -> List<PitchId> {
  promise = @promises[vendor] else return []
  pitches = if promise.choice() is some(stall) {
    site.pitches_at[stall][..]
  } else {
    site.plainest_pitches[..]
  }

  pitches.filter(pitch => @may_use(site, vendor, pitch))
}

// Returns a competitor next to the stall, and one who can't move if there is such a one.
fn Plan.rival_beside(self, site: Site, vendor: VendorId, stall: StallId) -> VendorId? {
  var found: VendorId? = none
  for neighbor in site.neighbors[stall] {
    other = @vendor_at[neighbor] else continue
    if not site.are_rivals(vendor, other) { continue }
    if @is_fixed(other) { return other }
    found = other
  }

  found
}

// Returns a vendor who was granted a choice, and either has the stall or competes from next to it.
pub fn Plan.fixed_obstacle(self, site: Site, vendor: VendorId, stall: StallId) -> VendorId? {
  if @vendor_at[stall] is some(holder) and @is_fixed(holder) { return holder }
  rival = try @rival_beside(site, vendor, stall)
  if @is_fixed(rival) { rival } else { none }
}

// A stall either has no seller of a product, or has none of that product's rivals beside it. A
// branch assumes one or the other. Banning by product saves trying each of its sellers in turn.
type Banned = sellers(ProductId) | rivals(ProductId)
type Ban { banned: Banned, depth: Size }

fn Banned.covers(self, site: Site, vendor: VendorId) -> Bool {
  match self {
    :sellers(product) => site.products[vendor].has(product)
    :rivals(product) => site.opposes(vendor, product)
  }
}

// These vendors can't all be placed under the bans that were made at these depths.
type DeadEnd { vendors: Set<VendorId> = Set(), depths: Set<Size> = Set() }

type OutOfBranches {}

type Search {
  site: read Site,
  plan: Plan,
  bans: List<List<Ban>>,  // By stall, with the shallowest first.
  branches_left: Size,
  moved: List<VendorId> = [],  // Only these can have ended up beside a competitor.
}

// Tries to make the vendor this promise, while keeping the promises to everyone else. The problem
// is NP-hard, so the work is limited, by a count and not a clock so that every run gives the same
// answer.
pub fn Plan.with_promise(
  self,
  site: Site,
  vendor: VendorId,
  promise: Promise,
  max_branches: Size,
) -> Attempt {
  plan = @promising(site, vendor, promise)
  if site.wide_vendors.any(other => plan.has(other)) {
    return plan.pack(site, vendor, max_branches)
  }

  quick = plan.search(site, vendor, min(max_branches, quick_branches))
  if quick is not :undecided { return quick }
  if plan.find_crowd(site, vendor) is some(crowd) { return blocked_by(crowd, vendor) }
  if plan.swap_apart(site, vendor, max_branches) is some(apart) { return :fits(apart) }
  if max_branches <= quick_branches { :undecided } else { plan.search(site, vendor, max_branches) }
}

// The same question, for a small market. It uses up some of the steps, or all if it gives up.
pub fn Plan.with_promise_exhaustively(
  self,
  site: Site,
  vendor: VendorId,
  promise: Promise,
  edit steps_left: Size,
) -> Attempt {
  plan = @promising(site, vendor, promise)
  if plan.options(site, vendor).is_empty() { return :blocked([]) }
  plan.repacked(site, vendor, exhaustive.try_all(site, plan.all_options(site), edit steps_left))
}

// The plan that a search starts from, in which the vendor has this promise but no pitch.
fn Plan.promising(self, site: Site, vendor: VendorId, promise: Promise) -> Plan {
  var plan = self
  plan.promises[vendor] = promise
  plan.unseat(site, vendor)
  plan
}

fn blocked_by(vendors: Set<VendorId>, newcomer: VendorId) -> Attempt {
  :blocked(vendors.keys().filter(other => other != newcomer).sorted())
}

fn Plan.pack(self, site: Site, newcomer: VendorId, max_branches: Size) -> Attempt {
  var plan = copy self
  wanted = @options(site, newcomer)
  if wanted.is_empty() { return :blocked([]) }

  // However low the limit, nobody misses a pitch that they could simply walk into.
  if wanted.first_where(pitch => @is_open(site, newcomer, pitch)) is some(pitch) {
    plan.put(site, newcomer, pitch)
    return :fits(plan)
  }

  @repacked(site, newcomer, packing.pack(site, @all_options(site), @pitch_of, max_branches))
}

fn Plan.all_options(self, site: Site) -> List<List<PitchId>> {
  List.filled_by(site.vendor_count(), vendor => @options(site, vendor))
}

fn Plan.repacked(self, site: Site, newcomer: VendorId, found: Packing) -> Attempt {
  match found {
    :undecided => :undecided
    :blocked(vendors) => blocked_by(vendors, newcomer)
    :packed(pitch_of) => {
      var plan = copy self
      for vendor in 0..pitch_of.size { plan.unseat(site, vendor) }
      for vendor, place in pitch_of {
        if place is some(pitch) { plan.put(site, vendor, pitch) }
      }

      :fits(plan)
    }
  }
}

// Whether the pitch is empty, with no competitor beside it.
fn Plan.is_open(self, site: Site, vendor: VendorId, pitch: PitchId) -> Bool {
  site.pitches[pitch].all(stall => {
    @vendor_at[stall] is none and @rival_beside(site, vendor, stall) is none
  })
}

// Returns competitors who have too little room, along with the fixed vendors who hem them in.
fn Plan.find_crowd(self, site: Site, newcomer: VendorId) -> Set<VendorId>? {
  var plan = copy self
  if @promises[newcomer] is some(:including(stall)) { plan.vendor_at[stall] = newcomer }

  for family in site.families {
    members = family
      .filter(vendor => plan.has(vendor) and not plan.is_fixed(vendor))
      .map(vendor => crowding.Member {
        vendor,
        usable: List.filled_by(site.stall_count(), stall => {
          plan.may_use(site, vendor, stall) and plan.fixed_obstacle(site, vendor, stall) is none
        }),
      })

    crowd = crowding.find_crowd(site, members) else continue
    return Set.of(
      crowd + crowd.flat_map(vendor => {
        site.plainest_first
          .filter(stall => plan.may_use(site, vendor, stall))
          .filter_map(stall => plan.fixed_obstacle(site, vendor, stall))
      })
    )
  }

  none
}

// How many competitors are next to whoever has this stall.
fn Plan.clashes_at(self, site: Site, stall: StallId) -> Int {
  vendor = @vendor_at[stall] else return 0
  site.neighbors[stall].count(neighbor => {
    @vendor_at[neighbor] is some(other) and site.are_rivals(vendor, other)
  })
}

fn Plan.swap_stalls(edit self, a: StallId, b: StallId) {
  @vendor_at.swap(a, b)
  for stall in [a, b] {
    if @vendor_at[stall] is some(vendor) { @pitch_of[vendor] = stall }
  }
}

// Seats the newcomer, and then swaps vendors until no competitors are side by side. It tries swaps
// in an order that looks random, but is the same on every run. Failing shows nothing.
fn Plan.swap_apart(self, site: Site, newcomer: VendorId, max_branches: Size) -> Plan? {
  var search = Search(site, self, 0)
  if search.seat(newcomer) is not none { panic("the quick search seated the newcomer") }
  var plan = take search.plan

  var moves = List<(VendorId, StallId)>()
  for vendor in 0..site.vendor_count() {
    if not plan.has(vendor) or plan.is_fixed(vendor) { continue }
    for stall in site.plainest_first {
      if plan.may_use(site, vendor, stall) { moves.push((vendor, stall)) }
    }
  }

  // This takes about as long as the branches would, each of which may look at every move.
  max_swaps = max_branches * moves.size / 4
  var rng = random.new(0)
  var clashes = site.plainest_first.sum(stall => plan.clashes_at(site, stall)) / 2
  for _ in 0..max_swaps {
    (vendor, to) = moves[rng.below(moves.size)]
    from = plan.pitch_of[vendor] else panic("everyone is seated before swapping")
    if plan.vendor_at[to] is some(other) and not plan.may_use(site, other, from) { continue }

    before = plan.clashes_at(site, from) + plan.clashes_at(site, to)
    plan.swap_stalls(from, to)
    added = plan.clashes_at(site, from) + plan.clashes_at(site, to) - before

    // Now and then a swap for the worse is kept, since it may be the way out of a corner.
    if added <= 0 or (added == 1 and rng.below(250) == 0) {
      clashes += added
      if clashes == 0 { return plan }
    } else {
      plan.swap_stalls(from, to)
    }
  }

  none
}

fn Search.new(site: Site, plan: Plan, max_branches: Size) -> Search {
  bans = List.filled(site.stall_count(), List<Ban>())
  Search { site, plan, bans, branches_left: max_branches }
}

fn Plan.search(self, site: Site, newcomer: VendorId, max_branches: Size) -> Attempt {
  var search = Search(site, self, max_branches)
  dead_end = (search.solve([newcomer], 0) catch OutOfBranches(_) { return :undecided })
    else return :fits(take search.plan)
  blocked_by(dead_end.vendors, newcomer)
}

// Seats these vendors and separates all competitors. Returns none if that worked.
fn Search.solve(edit self, unseated: [VendorId], depth: Size) -> DeadEnd? {
  for vendor in unseated {
    if @seat(vendor) is some(dead_end) { return dead_end }
  }

  (stall, product) = try @find_clash()
  if @branches_left == 0 { fail OutOfBranches {} }
  @branches_left -= 1

  plan = copy @plan
  moved_count = @moved.size
  beside = copy @site.neighbors[stall]

  var first = try @solve_with_ban(:rivals(product), beside, depth)
  if not first.depths.has(depth) { return first }

  @plan = plan
  @moved.truncate(moved_count)
  second = try @solve_with_ban(:sellers(product), [stall], depth)
  if not second.depths.has(depth) { return second }

  first.vendors.add_all(second.vendors)
  first.depths.add_all(second.depths)
  _ = first.depths.swap_remove(depth)
  first
}

fn Search.solve_with_ban(edit self, banned: Banned, stalls: [StallId], depth: Size) -> DeadEnd? {
  var unseated = List<VendorId>()
  for stall in stalls {
    @bans[stall].push(Ban { banned, depth })
    if @plan.vendor_at[stall] is some(vendor) and banned.covers(@site, vendor) {
      @plan.unseat(@site, vendor)
      unseated.push(vendor)
    }
  }

  dead_end = @solve(unseated, depth + 1)
  for stall in stalls { _ = @bans[stall].pop() }
  dead_end
}

// Finds a stall that's beside a competitor, and the product that they compete over.
fn Search.find_clash(self) -> (StallId, ProductId)? {
  for _, vendor in reverse @moved {
    stall = @plan.pitch_of[vendor] else panic("everyone is seated before clashes are settled")
    rival = @plan.rival_beside(@site, vendor, stall) else continue
    return (stall, @site.contested_product(vendor, rival) else panic("rivals share a product"))
  }

  none
}

type Access = clear | beside_rival | beside_fixed(VendorId) | banned(depth: Size) | unsuitable

inline fn Search.access(self, vendor: VendorId, stall: StallId) -> Access {
  if not @plan.may_use(@site, vendor, stall) { return :unsuitable }
  rival = @plan.rival_beside(@site, vendor, stall)
  if rival is some(other) and @plan.is_fixed(other) { return :beside_fixed(other) }
  if @bans[stall].first_where(ban => ban.banned.covers(@site, vendor)) is some(ban) {
    return :banned(ban.depth)
  }

  if rival is none { :clear } else { :beside_rival }
}

// Seats the vendor by a chain of moves that ends at an empty stall, found breadth first. A move
// next to a competitor is only considered once the other moves have run out.
fn Search.seat(edit self, newcomer: VendorId) -> DeadEnd? {
  var taker = List<VendorId?>.filled(@site.stall_count(), none)
  var last_resorts = Map<StallId, VendorId>()
  var unreached = copy @site.plainest_first
  var movers: List<VendorId> = [newcomer], next = 0

  loop {
    if movers.get(next) is some(mover) {
      next += 1
      for stall in unreached {
        access = @access(mover, stall)
        if access is :beside_rival { _ = last_resorts.get_or_insert(stall, mover) }
        if access is not :clear { continue }
        taker[stall] = mover
        occupant = @plan.vendor_at[stall] else {
          @move_along(taker, stall)
          return none
        }

        movers.push(occupant)
      }
    } else {
      last_resorts.retain((stall, _) => taker[stall] is none)
      stall = last_resorts.keys().min_by(stall => @plan.vendor_at[stall] is not none)
        else return @explain(movers, unreached)
      taker[stall] = last_resorts.get(stall)
      occupant = @plan.vendor_at[stall] else {
        @move_along(taker, stall)
        return none
      }

      movers.push(occupant)
    }

    unreached.retain(stall => taker[stall] is none)
  }
}

// Fills the empty stall with its taker, and then the stall that they left, back to the newcomer.
fn Search.move_along(edit self, taker: [VendorId?], empty: StallId) {
  var vacancy: StallId? = empty
  while vacancy is some(stall) {
    vendor = taker[stall] else panic("every stall in a chain has a taker")
    @plan.vendor_at[stall] = vendor
    @moved.push(vendor)
    vacancy = replace(edit @plan.pitch_of[vendor], stall)
  }
}

// The movers outnumber the stalls that they reached. Blames them, and what kept them from the rest.
fn Search.explain(self, movers: [VendorId], unreached: [StallId]) -> DeadEnd {
  var dead_end = DeadEnd { vendors: Set.of(movers) }
  for mover in movers {
    for stall in unreached {
      match @access(mover, stall) {
        :beside_fixed(rival) => _ = dead_end.vendors.add(rival)
        :banned(depth) => _ = dead_end.depths.add(depth)
        :unsuitable => {}
        :clear | :beside_rival => panic("a stall that a mover may take has been reached")
      }
    }
  }

  dead_end
}
