// Tries every arrangement of a small market, to settle what the other searches gave up on.
//
// They do a lot of work at each branch, so that they need few. This one keeps each set of stalls in
// the bits of a number, and can afford millions. It remembers its dead ends, since many
// arrangements leave the other vendors the very same room.
import ./market { StallId, VendorId }
import ./options { Options, Packing }
import ./site { PitchId, Site }

pub const max_stalls = 32

// A bit for each stall that's among someone's options.
type StallBits = u32

type Spot { pitch: PitchId, stalls: StallBits, beside: StallBits }

// A vendor who is to be placed.
type Entrant {
  vendor: VendorId,
  spots: List<Spot>,
  is_rival: List<Bool>,  // By entrant.
  dead_ends: Int = 1,    // How often they've been left with no room.
}

// By entrant, the stalls that are empty and clear of their competitors, or none once they're
// placed.
type Room = List<StallBits?>

type OutOfSteps {}

type Trial {
  entrants: List<Entrant>,
  pitch_of: List<PitchId?>,  // By vendor.
  tried: Set<Room> = Set(),
  steps_left: Size,
}

// The options can cover at most `max_stalls` stalls. A step places one vendor.
pub fn try_all(site: Site, options: Options, edit steps_left: Size) -> Packing {
  vendors = options.vendors
  stalls =
    Set.of(options.pitches.flat_map(pitches => pitches.flat_map(pitch => site.pitches[pitch])))
  entrants = vendors.map(vendor => Entrant {
    vendor,
    spots: options.pitches[vendor].map(pitch => Spot {
      pitch,
      stalls: bits_of(site.pitches[pitch], stalls),
      beside: bits_of(site.pitches[pitch].flat_map(stall => site.neighbors[stall]), stalls),
    }),
    is_rival: vendors.map(other => site.are_rivals(vendor, other)),
  })

  var trial = Trial {
    entrants,
    pitch_of: List<PitchId?>.filled(site.vendor_count(), none),
    steps_left,
  }

  fits = trial.fill(
    List<StallBits?>.filled(vendors.size, StallBits.max_value())
  ) catch OutOfSteps(_) {
    steps_left = 0
    return :undecided
  }

  steps_left = trial.steps_left
  if fits { :packed(take trial.pitch_of) } else { :blocked(Set.of(vendors)) }
}

fn bits_of(stalls: [StallId], all_stalls: Set<StallId>) -> StallBits {
  var area: StallBits = 0
  for stall in stalls {
    if all_stalls.position(stall) is some(bit) { area |= StallBits(1) << bit }
  }

  area
}

fn Spot.is_within(self, area: StallBits) -> Bool { (@stalls & ~area) == 0 }

// What's open to a vendor in some room.
type Prospects { spot_count: Int = 0, stalls: StallBits = 0, fewest_stalls: Int = max_stalls }

fn Entrant.prospects(self, area: StallBits) -> Prospects {
  var prospects = Prospects {}
  for spot in @spots {
    if not spot.is_within(area) { continue }
    prospects.spot_count += 1
    prospects.stalls |= spot.stalls
    prospects.fewest_stalls = min(prospects.fewest_stalls, spot.stalls.count_ones())
  }

  prospects
}

// Places everyone who has no place yet, and returns whether that worked. It starts with the vendor
// who has the fewest spots for the trouble that they've been.
fn Trial.fill(edit self, take room: Room) -> Bool {
  if @steps_left == 0 { fail OutOfSteps {} }
  @steps_left -= 1

  var next: Int? = none, lowest_score = F64.infinity(), usable: StallBits = 0, needed = 0
  for at, edit area in room {
    prospects = @entrants[at].prospects(area else continue)
    if prospects.spot_count == 0 {
      @entrants[at].dead_ends += 1
      return false
    }

    area = prospects.stalls
    usable |= prospects.stalls
    needed += prospects.fewest_stalls
    score = F64(prospects.spot_count) / F64(@entrants[at].dead_ends)
    if score < lowest_score {
      lowest_score = score
      next = at
    }
  }

  chosen = next else return true
  if needed > usable.count_ones() or not @tried.add(room) { return false }

  area = room[chosen].take() else panic("they have no place yet")
  for id in 0..@entrants[chosen].spots.size {
    spot = @entrants[chosen].spots[id]
    if not spot.is_within(area) { continue }
    @pitch_of[@entrants[chosen].vendor] = spot.pitch
    left = List.filled_by(room.size, other => {
      lost = if @entrants[chosen].is_rival[other] { spot.stalls | spot.beside } else { spot.stalls }
      room[other].map(theirs => theirs & ~lost)
    })

    if @fill(left) { return true }
  }

  false
}
