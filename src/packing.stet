// Finds each vendor a pitch from their options, where some pitches have several stalls.
//
// That isn't a matching, since one vendor can displace several. So each step rules out the options
// that plainly can't work, then lets vendors push each other out in the hope of finding room, and
// then looks for a shortage. If nothing is settled, it branches on one vendor having one pitch.
//
// A step is slow in a large market, where most who wait are plainly one too many. So there, the
// vendors are counted first.
import random { Rng }
import ./market { VendorId }
import ./matching
import ./options { Options, Packing }
import ./pricing
import ./site { PitchId, ResourceId, Site }
import ./spacing { Member }

// A pass looks at everyone's options, so it costs about as much as a branch in
// src/single_stalls.stet.
const passes_per_step = 25

// For each of its passes, a step may make one push for every this many vendors. A push looks at
// just one vendor's options, so pushing in vain stays a small part of the step's cost.
const vendors_per_push = 4

// What it costs to push out a vendor, and how much more for each time that they've been pushed out
// before. A random part that's below this breaks ties.
const eviction_cost = 100

// With more options than this in all, a step is slow enough that it's worth counting heads first.
const many_options = 2000

// The options that are left, and for each vendor, the others who ruled out the rest.
type Narrowed { options: Options, causes: List<Set<VendorId>> }

type Packer {
  site: read Site,
  pitch_of: List<PitchId?>,  // Where each vendor starts from in the next step.
  evictions: List<Int>,      // How often each vendor has been pushed out.
  passes_left: Size,
  rng: Rng,  // It breaks ties, in the same way on every run.
}

// Starts from the pitches that vendors have now.
pub fn pack(site: Site, take options: Options, pitch_of: [PitchId?], max_passes: Size) -> Packing {
  var packer = Packer {
    site,
    pitch_of,
    evictions: List.filled(site.vendor_count(), 0),
    passes_left: max_passes,
    rng: random.new(0),
  }

  causes = List.filled(site.vendor_count(), Set<VendorId>())
  var narrowed = Narrowed { options, causes }
  if narrowed.rule_out(site) is some(vendor) { return narrowed.blame([vendor]) }
  if narrowed.options.pitches.sum(pitches => pitches.size) > many_options
      and counted_out(site, narrowed.options, pitch_of) is some(vendors) {
    return narrowed.blame(vendors)
  }

  packer.step(narrowed)
}

// Returns vendors who are too many for their stalls, or competitors who are too many to keep apart.
fn counted_out(site: Site, options: Options, pitch_of: [PitchId?]) -> List<VendorId>? {
  if matching.find_shortage(site, options, pitch_of) is some(vendors) { return vendors }
  for family in site.families {
    members = family.filter(vendor => options.pitches[vendor].size > 0)
    if members.all(vendor => pitch_of[vendor] is not none) { continue }
    shortage = spacing.find_shortage(site, members.map(vendor => {
      var usable = List.filled(site.stall_count(), false)
      for pitch in options.pitches[vendor] {
        for stall in site.pitches[pitch] { usable[stall] = true }
      }

      Member { vendor, usable }
    }))

    if shortage is not none { return shortage }
  }

  none
}

fn Packer.solve(edit self, take narrowed: Narrowed) -> Packing {
  if narrowed.rule_out(@site) is some(vendor) { return narrowed.blame([vendor]) }
  @step(narrowed)
}

// Goes on from options that nothing more can be ruled out of.
fn Packer.step(edit self, take narrowed: Narrowed) -> Packing {
  passes = min(@passes_left, passes_per_step)
  @passes_left -= passes
  max_pushes = passes * narrowed.options.vendors.size / vendors_per_push
  if @push_in(narrowed.options, max_pushes) { return :packed(@pitch_of) }

  match pricing.find_shortage(@site, narrowed.options, @pitch_of, passes) {
    :shortage(vendors) => return narrowed.blame(vendors)
    :favorites(favorites) => @pitch_of = favorites
  }

  if @passes_left == 0 { :undecided } else { @branch(narrowed) }
}

// Settles first the vendor who has been the most trouble for the options that they have.
fn Packer.branch(edit self, take narrowed: Narrowed) -> Packing {
  pitches = narrowed.options.pitches
  movable = narrowed.options.vendors.filter(vendor => pitches[vendor].size > 1)
  vendor = movable.max_by(each => F64(@evictions[each]) / F64(pitches[each].size))
    else panic("vendors who each have one option left have been seated")

  favorite = @pitch_of[vendor] else panic("everyone has a favorite")
  var settled = copy narrowed
  settled.options.pitches[vendor] = [favorite]
  first = @solve(settled)
  :blocked(blamed) = first else return first
  if not blamed.has(vendor) { return first }

  narrowed.options.pitches[vendor].retain(pitch => pitch != favorite)
  second = @solve(narrowed)
  if second is :blocked(more) and more.has(vendor) { :blocked(blamed.union(more)) } else { second }
}

// A resource that a vendor needs in every option is nobody else's to use. Drops the options that
// use one, and returns any vendor who is left with none.
fn Narrowed.rule_out(edit self, site: Site) -> VendorId? {
  var owners = List<VendorId?>.filled(site.resource_count(), none), has_changed = true

  // Only a pitch on or beside an owner's can use their resource, and that's far quicker to look up.
  var is_near_owner = List.filled(site.pitches.size, false)
  while has_changed {
    has_changed = false
    for vendor in @options.vendors {
      @options.pitches[vendor].retain(pitch => {
        if not is_near_owner[pitch] { return true }
        owner = other_user(site, owners, vendor, pitch) else return true
        _ = @causes[vendor].add(owner)
        false
      })

      if @options.pitches[vendor].is_empty() { return vendor }
      var has_gained = false
      for resource in always_used(site, vendor, @options.pitches[vendor]) {
        if replace(edit owners[resource], vendor) is none { has_gained = true }
      }

      if has_gained {
        has_changed = true
        site.each_pitch_near(@options.pitches[vendor][0], pitch => { is_near_owner[pitch] = true })
      }
    }
  }

  none
}

// Returns someone else who has a resource that the vendor would use in this pitch.
fn other_user(site: Site, users: [VendorId?], vendor: VendorId, pitch: PitchId) -> VendorId? {
  var found: VendorId? = none
  site.each_resource(vendor, pitch, resource => {
    if found is none and users[resource] != vendor { found = users[resource] }
  })

  found
}

fn resources(site: Site, vendor: VendorId, pitch: PitchId) -> List<ResourceId> {
  var used = List<ResourceId>()
  site.each_resource(vendor, pitch, resource => used.push(resource))
  used
}

fn always_used(site: Site, vendor: VendorId, pitches: [PitchId]) -> List<ResourceId> {
  var common = resources(site, vendor, pitches[0])
  for pitch in pitches[1..] {
    used = resources(site, vendor, pitch)
    common.retain(resource => used.has(resource))
    if common.is_empty() { break }
  }

  common
}

// Blames vendors who can't all have one of the options that are left, and whoever took the rest.
fn Narrowed.blame(self, vendors: [VendorId]) -> Packing {
  var blamed = Set<VendorId>(), pending = copy vendors
  while pending.pop() is some(vendor) {
    if blamed.add(vendor) { pending.append(@causes[vendor].keys()) }
  }

  :blocked(blamed)
}

// Seats each vendor who has no pitch, pushing out whoever is in the way, until everyone has one.
// Those who have often been pushed out are spared, so that it doesn't go round in circles.
fn Packer.push_in(edit self, options: Options, max_pushes: Int) -> Bool {
  site = @site
  var users = List<VendorId?>.filled(site.resource_count(), none), unseated = List<VendorId>()
  for vendor in options.vendors {
    if @pitch_of[vendor] is some(pitch)
        and options.pitches[vendor].has(pitch)
        and other_user(site, users, vendor, pitch) is none {
      site.each_resource(vendor, pitch, resource => { users[resource] = vendor })
    } else {
      @pitch_of[vendor] = none
      unseated.push(vendor)
    }
  }

  for _ in 0..max_pushes {
    vendor = unseated.pop() else break
    pitch = @least_upsetting(users, vendor, options.pitches[vendor])
    while other_user(site, users, vendor, pitch) is some(other) {
      left = @pitch_of[other].take() else panic("a resource's user has a pitch")
      site.each_resource(other, left, resource => { users[resource] = none })
      @evictions[other] += 1
      unseated.push(other)
    }

    @pitch_of[vendor] = pitch
    site.each_resource(vendor, pitch, resource => { users[resource] = vendor })
  }

  unseated.is_empty()
}

fn Packer.least_upsetting(
  edit self,
  users: [VendorId?],
  vendor: VendorId,
  pitches: [PitchId],
) -> PitchId {
  var in_the_way = List<VendorId>()
  costs = pitches.map(pitch => {
    in_the_way.clear()
    @site.each_resource(vendor, pitch, resource => {
      if users[resource] is some(other) { _ = in_the_way.push_unique(other) }
    })

    in_the_way.sum(other => eviction_cost * (1 + @evictions[other]) + @rng.below(eviction_cost))
  })

  pitches[costs.find_min_by(cost => cost) else panic("the vendor has an option")]
}
