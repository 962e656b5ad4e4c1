// What has been promised to whom, and an arrangement that keeps those promises. It holds for
// pitches of any size. The searches that rearrange a plan start from src/search.stet.
import ./market { StallId, VendorId }
import ./options { Options }
import ./site { Footprint, PitchId, Site }

// Where a vendor may be put. Within that, the search is free to move them.
pub type Promise = anywhere | including(StallId) | at_most(Footprint, choice: StallId?)

pub fn Promise.choice(self) -> StallId? {
  match self {
    :anywhere => none
    :including(stall) => stall
    :at_most(_, choice) => choice
  }
}

// Between searches, every vendor with a promise has a pitch that keeps it, and obeys the rules.
pub type Plan {
  pub readonly promises: List<Promise?>,
  pub readonly pitch_of: List<PitchId?>,
  pub readonly vendor_at: List<VendorId?>,
}

pub type Attempt =
  | fits(Plan)
  | blocked(List<VendorId>)  // These others, by rank, are enough to leave no room.
  | undecided                // The search ran out of branches.

pub fn blocked_by(vendors: Set<VendorId>, newcomer: VendorId) -> Attempt {
  :blocked(vendors.keys().filter(other => other != newcomer).sorted())
}

pub fn Plan.new(site: Site) -> Plan {
  Plan {
    promises: List<Promise?>.filled(site.vendor_count(), none),
    pitch_of: List<PitchId?>.filled(site.vendor_count(), none),
    vendor_at: List<VendorId?>.filled(site.stall_count(), none),
  }
}

pub fn Plan.has(self, vendor: VendorId) -> Bool { @promises[vendor] is not none }

// Whether anyone in it could take more than one stall.
pub fn Plan.has_wide_vendor(self, site: Site) -> Bool {
  site.wide_vendors.any(vendor => @has(vendor))
}

// Whether they were granted a choice, which leaves a vendor with one stall nowhere to move.
pub fn Plan.is_fixed(self, vendor: VendorId) -> Bool {
  @promises[vendor] is some(promise) and promise.choice() is not none
}

// Only a search uses this and `put`, since they don't check any promise or rule.
pub fn Plan.unseat(edit self, site: Site, vendor: VendorId) {
  pitch = @pitch_of[vendor].take() else return
  for stall in site.pitches[pitch] { @vendor_at[stall] = none }
}

pub fn Plan.put(edit self, site: Site, vendor: VendorId, pitch: PitchId) {
  @pitch_of[vendor] = pitch
  for stall in site.pitches[pitch] { @vendor_at[stall] = vendor }
}

// The plan that a search starts from, in which the vendor has this promise but no pitch.
pub fn Plan.promising(self, site: Site, vendor: VendorId, promise: Promise) -> Plan {
  var plan = self
  plan.promises[vendor] = promise
  plan.unseat(site, vendor)
  plan
}

// The same plan, with everyone in these pitches.
pub fn Plan.rearranged(self, site: Site, pitch_of: [PitchId?]) -> Plan {
  var plan = copy self
  for vendor in 0..pitch_of.size { plan.unseat(site, vendor) }
  for vendor, place in pitch_of {
    if place is some(pitch) { plan.put(site, vendor, pitch) }
  }

  plan
}

// The same plan, with only some of its vendors.
pub fn Plan.keeping(self, site: Site, should_keep: fn(VendorId) -> Bool) -> Plan {
  var plan = copy self
  for vendor in 0..@promises.size {
    if should_keep(vendor) { continue }
    plan.unseat(site, vendor)
    plan.promises[vendor] = none
  }

  plan
}

// The same plan, with some of its vendors free to move.
pub fn Plan.loosened(self, should_free: fn(VendorId) -> Bool) -> Plan {
  var plan = copy self
  for vendor in 0..@promises.size {
    if @has(vendor) and should_free(vendor) { plan.promises[vendor] = :anywhere }
  }

  plan
}

// The same plan, with only places and choices promised.
pub fn Plan.with_any_footprints(self) -> Plan {
  var plan = copy self
  for edit promise in plan.promises {
    some(:at_most(_, choice)) = promise else continue
    promise = if choice is some(stall) { :including(stall) } else { :anywhere }
  }

  plan
}

// Promises a placed vendor no larger a footprint than they have now.
pub fn Plan.keep_footprint(edit self, site: Site, vendor: VendorId) {
  (some(promise), some(pitch)) =
    (@promises[vendor], @pitch_of[vendor]) else panic("the vendor is placed")
  @promises[vendor] = :at_most(site.footprints[pitch], promise.choice())
}

// Whether the pitch suits the vendor and keeps their promise, whoever else is around.
// It's in the innermost loop of a search, and is much faster when it's inlined.
pub inline fn Plan.may_use(self, site: Site, vendor: VendorId, pitch: PitchId) -> Bool {
  site.suits(vendor, pitch) and match @promises[vendor] else panic("only promised vendors move") {
    :anywhere => true
    :including(stall) => site.includes(pitch, stall)
    :at_most(footprint, choice) => {
      site.footprints[pitch] <= footprint
        and (choice.map(stall => site.includes(pitch, stall)) else true)
    }
  }
}

// The pitches that the vendor may use, with the plainest first.
pub fn Plan.options(self, site: Site, vendor: VendorId) -> List<PitchId> {
  promise = @promises[vendor] else return []
  pitches = if promise.choice() is some(stall) {
    site.pitches_at[stall][..]
  } else {
    site.plainest_pitches[..]
  }

  pitches.filter(pitch => @may_use(site, vendor, pitch))
}

pub fn Plan.all_options(self, site: Site) -> Options {
  Options(List.filled_by(site.vendor_count(), vendor => @options(site, vendor)))
}

// Returns a competitor next to the stall, and one who can't move if there is such a one.
pub fn Plan.rival_beside(self, site: Site, vendor: VendorId, stall: StallId) -> VendorId? {
  var found: VendorId? = none
  for neighbor in site.neighbors[stall] {
    other = @vendor_at[neighbor] else continue
    if not site.are_rivals(vendor, other) { continue }
    if @is_fixed(other) { return other }
    found = other
  }

  found
}

// Returns a vendor who was granted a choice, and either has the stall or competes from next to it.
pub fn Plan.fixed_obstacle(self, site: Site, vendor: VendorId, stall: StallId) -> VendorId? {
  if @vendor_at[stall] is some(holder) and @is_fixed(holder) { return holder }
  rival = try @rival_beside(site, vendor, stall)
  if @is_fixed(rival) { rival } else { none }
}

// Whether the pitch is empty, with no competitor beside it.
pub fn Plan.is_open(self, site: Site, vendor: VendorId, pitch: PitchId) -> Bool {
  site.pitches[pitch].all(stall => {
    @vendor_at[stall] is none and @rival_beside(site, vendor, stall) is none
  })
}
