// The search for a plan in which nobody is wide. Everything here passes a StallId for a PitchId,
// which only works because every pitch is then a single stall.
//
// Without competitors it's a bipartite matching, which a chain of moves solves. If the moves put
// two competitors side by side, the search branches on which of them has to go. A dead end says
// which branches caused it, so the search skips those that had nothing to do with it.
//
// One wrong branch near the top can use up the whole limit, even where there's plenty of room. So
// before a long search, vendors are swapped about, which usually finds room if there is any.
import random
import ./market { StallId, VendorId }
import ./plan { Attempt, Plan, blocked_by }
import ./site { ProductId, Site }
import ./spacing

// Most questions are settled within this many branches, which costs less than seeking a shortage.
pub const quick_branches = 25

// A branch may look at every possible move, and trying a swap takes about as long as looking at
// this many. So swapping is given about as much time as the branches would take.
const looks_per_swap = 4

// One in this many of the swaps that add a clash is kept, since it may be the way out of a corner.
// They have to be rare, or the clashes would never get down to none.
const worse_swap_odds = 250

// Finds a stall for the newcomer, who is the only one in the plan with a promise but no pitch.
pub fn find_room(site: Site, plan: Plan, newcomer: VendorId, max_branches: Size) -> Attempt {
  require not plan.has_wide_vendor(site)

  quick = branch(site, plan, newcomer, min(max_branches, quick_branches))
  if quick is not :undecided { return quick }
  if find_shortage(site, plan, newcomer) is some(vendors) { return blocked_by(vendors, newcomer) }
  if swap_apart(site, plan, newcomer, max_branches) is some(apart) { return :fits(apart) }
  if max_branches <= quick_branches { return :undecided }
  branch(site, plan, newcomer, max_branches)
}

// A stall either has no seller of a product, or has none of that product's rivals beside it. A
// branch assumes one or the other. Banning by product saves trying each of its sellers in turn.
type Banned = sellers(ProductId) | rivals(ProductId)
type Ban { banned: Banned, depth: Size }

fn Banned.covers(self, site: Site, vendor: VendorId) -> Bool {
  match self {
    :sellers(product) => site.products[vendor].has(product)
    :rivals(product) => site.opposes(vendor, product)
  }
}

// These vendors can't all be placed under the bans that were made at these depths.
type DeadEnd { vendors: Set<VendorId> = Set(), depths: Set<Size> = Set() }

type OutOfBranches {}

type Search {
  site: read Site,
  plan: Plan,
  bans: List<List<Ban>>,  // By stall, with the shallowest first.
  branches_left: Size,
  moved: List<VendorId> = [],  // Only these can have ended up beside a competitor.
}

fn Search.new(site: Site, plan: Plan, max_branches: Size) -> Search {
  bans = List.filled(site.stall_count(), List<Ban>())
  Search { site, plan, bans, branches_left: max_branches }
}

fn branch(site: Site, plan: Plan, newcomer: VendorId, max_branches: Size) -> Attempt {
  var search = Search(site, plan, max_branches)
  dead_end = (search.solve([newcomer], 0) catch OutOfBranches(_) { return :undecided })
    else return :fits(take search.plan)
  blocked_by(dead_end.vendors, newcomer)
}

// Seats these vendors and separates all competitors. Returns none if that worked.
fn Search.solve(edit self, unseated: [VendorId], depth: Size) -> DeadEnd? {
  for vendor in unseated {
    if @seat(vendor) is some(dead_end) { return dead_end }
  }

  (stall, product) = try @find_clash()
  if @branches_left == 0 { fail OutOfBranches {} }
  @branches_left -= 1

  plan = copy @plan
  moved_count = @moved.size
  beside = copy @site.neighbors[stall]

  var first = try @solve_with_ban(:rivals(product), beside, depth)
  if not first.depths.has(depth) { return first }

  @plan = plan
  @moved.truncate(moved_count)
  second = try @solve_with_ban(:sellers(product), [stall], depth)
  if not second.depths.has(depth) { return second }

  first.vendors.add_all(second.vendors)
  first.depths.add_all(second.depths)
  _ = first.depths.swap_remove(depth)
  first
}

fn Search.solve_with_ban(edit self, banned: Banned, stalls: [StallId], depth: Size) -> DeadEnd? {
  var unseated = List<VendorId>()
  for stall in stalls {
    @bans[stall].push(Ban { banned, depth })
    if @plan.vendor_at[stall] is some(vendor) and banned.covers(@site, vendor) {
      @plan.unseat(@site, vendor)
      unseated.push(vendor)
    }
  }

  dead_end = @solve(unseated, depth + 1)
  for stall in stalls { _ = @bans[stall].pop() }
  dead_end
}

// Finds a stall that's beside a competitor, and the product that they compete over.
fn Search.find_clash(self) -> (StallId, ProductId)? {
  for _, vendor in reverse @moved {
    stall = @plan.pitch_of[vendor] else panic("everyone is seated before clashes are settled")
    rival = @plan.rival_beside(@site, vendor, stall) else continue
    return (stall, @site.contested_product(vendor, rival) else panic("rivals share a product"))
  }

  none
}

type Access = clear | beside_rival | beside_fixed(VendorId) | banned(depth: Size) | unsuitable

// This is the innermost loop, and is much faster when it's inlined.
inline fn Search.access(self, vendor: VendorId, stall: StallId) -> Access {
  if not @plan.may_use(@site, vendor, stall) { return :unsuitable }
  rival = @plan.rival_beside(@site, vendor, stall)
  if rival is some(other) and @plan.is_fixed(other) { return :beside_fixed(other) }
  if @bans[stall].first_where(ban => ban.banned.covers(@site, vendor)) is some(ban) {
    return :banned(ban.depth)
  }

  if rival is none { :clear } else { :beside_rival }
}

// The chains of moves that lead away from a newcomer.
type Chains {
  takers: List<VendorId?>,     // By stall, who would move into it.
  movers: List<VendorId>,      // The newcomer, and then each vendor whom a taker would displace.
  stuck: List<VendorId> = [],  // Those who'd be displaced from their choice, and so can't move.
}

// Adds a move to a chain, and returns whether that ends it, because the stall is empty.
inline fn Chains.extend(edit self, plan: Plan, mover: VendorId, stall: StallId) -> Bool {
  @takers[stall] = mover
  occupant = plan.vendor_at[stall] else return true
  if plan.is_fixed(occupant) { @stuck.push(occupant) } else { @movers.push(occupant) }
  false
}

// Seats the vendor by a chain of moves that ends at an empty stall.
fn Search.seat(edit self, newcomer: VendorId) -> DeadEnd? {
  var chains = Chains {
    takers: List<VendorId?>.filled(@site.stall_count(), none),
    movers: [newcomer],
  }

  empty = @reach_empty_stall(edit chains) else return @explain(chains)
  @move_along(chains.takers, empty)
  none
}

// Extends the chains breadth first. A move next to a competitor is only considered once the other
// moves have run out.
fn Search.reach_empty_stall(self, edit chains: Chains) -> StallId? {
  var last_resorts = Map<StallId, VendorId>(), next = 0
  var unreached = copy @site.plainest_first
  loop {
    if chains.movers.get(next) is some(mover) {
      next += 1
      for stall in unreached {
        access = @access(mover, stall)
        if access is :beside_rival { _ = last_resorts.get_or_insert(stall, mover) }
        if access is :clear and chains.extend(@plan, mover, stall) { return stall }
      }
    } else {
      last_resorts.retain((stall, _) => chains.takers[stall] is none)
      stall = try last_resorts.keys().min_by(stall => @plan.vendor_at[stall] is not none)
      if chains.extend(@plan, last_resorts[stall], stall) { return stall }
    }

    unreached.retain(stall => chains.takers[stall] is none)
  }
}

// Fills the empty stall with its taker, and then the stall that they left, back to the newcomer.
fn Search.move_along(edit self, takers: [VendorId?], empty: StallId) {
  var vacancy: StallId? = empty
  while vacancy is some(stall) {
    vendor = takers[stall] else panic("every stall in a chain has a taker")
    vacancy = @plan.pitch_of[vendor]
    @plan.unseat(@site, vendor)
    @plan.put(@site, vendor, stall)
    @moved.push(vendor)
  }
}

// The chains have more vendors than stalls. Blames them, and what kept them from the other stalls.
fn Search.explain(self, chains: Chains) -> DeadEnd {
  unreached = @site.plainest_first.filter(stall => chains.takers[stall] is none)
  var dead_end = DeadEnd { vendors: Set.of(chains.movers + chains.stuck) }
  for mover in chains.movers {
    for stall in unreached {
      match @access(mover, stall) {
        :beside_fixed(rival) => _ = dead_end.vendors.add(rival)
        :banned(depth) => _ = dead_end.depths.add(depth)
        :unsuitable => {}
        :clear | :beside_rival => panic("a stall that a mover may take has been reached")
      }
    }
  }

  dead_end
}

// Returns competitors who have too little room, along with the fixed vendors who hem them in.
fn find_shortage(site: Site, take plan: Plan, newcomer: VendorId) -> Set<VendorId>? {
  // A newcomer who asks for a choice hems others in from there, whoever has that stall now.
  if plan.promises[newcomer] is some(:including(stall)) { plan.put(site, newcomer, stall) }

  for family in site.families {
    members = family
      .filter(vendor => plan.has(vendor) and not plan.is_fixed(vendor))
      .map(vendor => spacing.Member {
        vendor,
        usable: List.filled_by(site.stall_count(), stall => {
          plan.may_use(site, vendor, stall) and plan.fixed_obstacle(site, vendor, stall) is none
        }),
      })

    too_many = spacing.find_shortage(site, members) else continue
    return Set.of(
      too_many + too_many.flat_map(vendor => {
        site.plainest_first
          .filter(stall => plan.may_use(site, vendor, stall))
          .filter_map(stall => plan.fixed_obstacle(site, vendor, stall))
      })
    )
  }

  none
}

// Where everyone is while they're being swapped, with competitors maybe side by side.
type Seating { site: read Site, stall_of: List<StallId?>, vendor_at: List<VendorId?> }

// How many competitors are next to whoever has this stall.
fn Seating.clashes_at(self, stall: StallId) -> Int {
  vendor = @vendor_at[stall] else return 0
  @site.neighbors[stall].count(neighbor => {
    @vendor_at[neighbor] is some(other) and @site.are_rivals(vendor, other)
  })
}

fn Seating.swap(edit self, a: StallId, b: StallId) {
  @vendor_at.swap(a, b)
  for stall in [a, b] {
    if @vendor_at[stall] is some(vendor) { @stall_of[vendor] = stall }
  }
}

// Seats the newcomer, and then swaps vendors until no competitors are side by side. It tries swaps
// in an order that looks random, but is the same on every run. Failing shows nothing.
fn swap_apart(site: Site, plan: Plan, newcomer: VendorId, max_branches: Size) -> Plan? {
  var search = Search(site, plan, 0)
  if search.seat(newcomer) is not none { panic("the quick search seated the newcomer") }
  var seating = Seating { site, stall_of: search.plan.pitch_of, vendor_at: search.plan.vendor_at }

  var moves = List<(VendorId, StallId)>()
  for vendor in 0..site.vendor_count() {
    if not plan.has(vendor) or plan.is_fixed(vendor) { continue }
    for stall in site.plainest_first {
      if plan.may_use(site, vendor, stall) { moves.push((vendor, stall)) }
    }
  }

  max_swaps = max_branches * moves.size / looks_per_swap
  var rng = random.new(0)
  var clashes = site.plainest_first.sum(stall => seating.clashes_at(stall)) / 2
  for _ in 0..max_swaps {
    (vendor, to) = moves[rng.below(moves.size)]
    from = seating.stall_of[vendor] else panic("everyone is seated before swapping")
    if seating.vendor_at[to] is some(other) and not plan.may_use(site, other, from) { continue }

    before = seating.clashes_at(from) + seating.clashes_at(to)
    seating.swap(from, to)
    added = seating.clashes_at(from) + seating.clashes_at(to) - before
    if added <= 0 or (added == 1 and rng.below(worse_swap_odds) == 0) {
      clashes += added
      if clashes == 0 { return plan.rearranged(site, seating.stall_of) }
    } else {
      seating.swap(from, to)
    }
  }

  none
}
