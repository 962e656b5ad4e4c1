// Answers one question: can this vendor be fitted in, if the others may be rearranged? This module
// decides which search answers it, and how hard that tries.
//
// Branching is slow to show a shortage, which is a group of vendors with too little room for them
// all. So three modules find one by counting: src/matching.stet counts stalls, src/spacing.stet the
// gaps between competitors, and src/pricing.stet both at once, more slowly.
//
// The usual search tries these in order, until one settles the question:
// - If nobody in the plan is wide (src/single_stalls.stet): a few branches, spacing, swapping
//   vendors about, and the full number of branches.
// - Otherwise: a pitch that's open. Then (src/packing.stet) ruling out options, matching and
//   spacing if many options are left, and at each branch, pushing vendors about and pricing.
//
// In a small market, src/exhaustive.stet then settles what the usual search gives up on.
//
// The problem is NP-hard, so the work is limited, by counts and not a clock so that every run gives
// the same answer. Changing any of these numbers can change who gets which stall.
import ./exhaustive
import ./market { Market, VendorId }
import ./options { Packing }
import ./packing
import ./plan { Attempt, Plan, Promise, blocked_by }
import ./single_stalls { quick_branches }
import ./site { Site }

// A branch may compare every vendor with every open stall. The usual search may make about this
// many comparisons, so a larger market gets fewer branches.
const comparisons_per_search = 10_000_000

// Even the smallest market gets no more. Searches that succeed seldom need more than a few
// branches, so the rest would be spent on those that fail.
const most_branches = 5000

// A market's exhaustive searches share this many steps, which take a few seconds.
const steps_per_market = 4_000_000

// At most this many of them are left for the last tie-break, which isn't worth a wait.
const tie_break_steps = 200_000

pub data Limits {
  branches: Size,          // For each run of the usual search.
  exhaustive_steps: Size,  // For all of a market's exhaustive searches together.
}

pub fn Limits.new(market: Market) -> Limits {
  stall_count = market.open_stall_count()
  affordable = comparisons_per_search / max(1, market.vendors.size * stall_count)
  Limits {
    branches: affordable.clamp(quick_branches, most_branches),
    exhaustive_steps: if stall_count <= exhaustive.max_stalls { steps_per_market } else { 0 },
  }
}

// Answers all of one market's questions, and keeps track of what's left of its limits.
pub type Searcher {
  site: read Site,
  max_branches: List<Size>,                 // By vendor.
  steps_left: Size,                         // For exhaustive searches.
  is_hard: Bool = false,                    // Whether one of those has been needed.
  pub readonly has_given_up: Bool = false,  // On any place or choice so far.
}

pub fn Searcher.new(site: Site, limits: Limits) -> Searcher {
  Searcher {
    site,
    max_branches: List.filled(site.vendor_count(), limits.branches),
    steps_left: limits.exhaustive_steps,
  }
}

// Tries to promise the vendor a place or a choice, while keeping the promises to everyone else.
// Their limit halves whenever it's reached, since each round asks much the same questions again.
pub fn Searcher.make_room(edit self, plan: Plan, vendor: VendorId, promise: Promise) -> Attempt {
  attempt = @escalate(plan, vendor, promise)
  if attempt is :undecided {
    @has_given_up = true
    if @max_branches[vendor] >= 2 * quick_branches { @max_branches[vendor] /= 2 }
  }

  attempt
}

// Tries to promise the vendor a smaller footprint. Giving up costs nobody a place or a choice, so
// it isn't recorded.
pub fn Searcher.break_tie(edit self, plan: Plan, vendor: VendorId, promise: Promise) -> Attempt {
  @steps_left = min(@steps_left, tie_break_steps)
  @escalate(plan, vendor, promise)
}

// While there are steps left, the exhaustive search backs up the usual one. It tends to be far
// quicker than a long search that fails, so once it has been needed, the usual one is cut short.
// When the steps have run out, or if there never were any, the usual one gets its full limit.
fn Searcher.escalate(edit self, plan: Plan, vendor: VendorId, promise: Promise) -> Attempt {
  full_limit = @max_branches[vendor]
  if @steps_left > 0 {
    first_limit = if @is_hard { min(full_limit, quick_branches) } else { full_limit }
    usual = usual_search(@site, plan, vendor, promise, first_limit)
    if usual is not :undecided { return usual }

    @is_hard = true
    thorough = exhaustive_search(@site, plan, vendor, promise, edit @steps_left)
    if thorough is not :undecided { return thorough }
  }

  usual_search(@site, plan, vendor, promise, full_limit)
}

fn usual_search(
  site: Site,
  plan: Plan,
  vendor: VendorId,
  promise: Promise,
  max_branches: Size,
) -> Attempt {
  start = plan.promising(site, vendor, promise)
  if start.has_wide_vendor(site) { return pack(site, start, vendor, max_branches) }
  single_stalls.find_room(site, start, vendor, max_branches)
}

// Uses up some of the steps, or all if it gives up.
fn exhaustive_search(
  site: Site,
  plan: Plan,
  vendor: VendorId,
  promise: Promise,
  edit steps_left: Size,
) -> Attempt {
  start = plan.promising(site, vendor, promise)
  if start.options(site, vendor).is_empty() { return :blocked([]) }
  found = exhaustive.try_all(site, start.all_options(site), edit steps_left)
  attempt_of(site, start, vendor, found)
}

fn pack(site: Site, take plan: Plan, newcomer: VendorId, max_branches: Size) -> Attempt {
  wanted = plan.options(site, newcomer)
  if wanted.is_empty() { return :blocked([]) }

  // However low the limit, nobody misses a pitch that they could simply walk into.
  if wanted.first_where(pitch => plan.is_open(site, newcomer, pitch)) is some(pitch) {
    plan.put(site, newcomer, pitch)
    return :fits(plan)
  }

  found = packing.pack(site, plan.all_options(site), plan.pitch_of, max_branches)
  attempt_of(site, plan, newcomer, found)
}

fn attempt_of(site: Site, plan: Plan, newcomer: VendorId, found: Packing) -> Attempt {
  match found {
    :packed(pitch_of) => :fits(plan.rearranged(site, pitch_of))
    :blocked(vendors) => blocked_by(vendors, newcomer)
    :undecided => :undecided
  }
}
