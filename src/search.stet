// Answers one question: can this vendor be fitted in, if the others may be rearranged?
//
// If nobody in the plan is wide, src/single_stalls.stet answers, and otherwise src/packing.stet. In
// a small market, src/exhaustive.stet can settle what either gives up on.
import ./exhaustive
import ./market { VendorId }
import ./packing { Packing }
import ./plan { Attempt, Plan, Promise, blocked_by }
import ./single_stalls
import ./site { Site }

// Tries to make the vendor this promise, while keeping the promises to everyone else. The problem
// is NP-hard, so the work is limited, by a count and not a clock so that every run gives the same
// answer.
pub fn usual_search(
  site: Site,
  plan: Plan,
  vendor: VendorId,
  promise: Promise,
  max_branches: Size,
) -> Attempt {
  start = plan.promising(site, vendor, promise)
  if start.has_wide_vendor(site) { return pack(site, start, vendor, max_branches) }
  single_stalls.find_room(site, start, vendor, max_branches)
}

// The same question, for a small market. It uses up some of the steps, or all if it gives up.
pub fn exhaustive_search(
  site: Site,
  plan: Plan,
  vendor: VendorId,
  promise: Promise,
  edit steps_left: Size,
) -> Attempt {
  start = plan.promising(site, vendor, promise)
  if start.options(site, vendor).is_empty() { return :blocked([]) }
  attempt_of(
    site,
    start,
    vendor,
    exhaustive.try_all(site, start.all_options(site), edit steps_left),
  )
}

fn pack(site: Site, take plan: Plan, newcomer: VendorId, max_branches: Size) -> Attempt {
  wanted = plan.options(site, newcomer)
  if wanted.is_empty() { return :blocked([]) }

  // However low the limit, nobody misses a pitch that they could simply walk into.
  if wanted.first_where(pitch => plan.is_open(site, newcomer, pitch)) is some(pitch) {
    plan.put(site, newcomer, pitch)
    return :fits(plan)
  }

  found = packing.pack(site, plan.all_options(site), plan.pitch_of, max_branches)
  attempt_of(site, plan, newcomer, found)
}

fn attempt_of(site: Site, plan: Plan, newcomer: VendorId, found: Packing) -> Attempt {
  match found {
    :packed(pitch_of) => :fits(plan.rearranged(site, pitch_of))
    :blocked(vendors) => blocked_by(vendors, newcomer)
    :undecided => :undecided
  }
}
