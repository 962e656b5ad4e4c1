// Finds a shortage of stalls, which is what keeps out most who come to a full market.
//
// Each vendor is split into as many parts as their smallest pitch has stalls, and the parts needn't
// stay together or avoid competitors. That leaves a bipartite matching, which takes one look at the
// options. src/pricing.stet finds more, but takes dozens.
import ./market { StallId, VendorId }
import ./options { Options }
import ./site { PitchId, Site }

// It needs the stall at this position in one of the vendor's options.
type Part { vendor: VendorId, position: Size }
type PartId = Size

type Matching {
  options: read Options,
  parts: List<Part>,
  holders: List<PartId?>,  // By stall.

  // By pitch, with the plainest last. So one part of a wide vendor who needs power needs it too.
  stalls: List<List<StallId>>,
}

// Returns vendors who can't all be placed. It starts from the pitches that they have now.
pub fn find_shortage(site: Site, options: Options, pitch_of: [PitchId?]) -> List<VendorId>? {
  var plainness = List.filled(site.stall_count(), 0)
  for rank, stall in site.plainest_first { plainness[stall] = -rank }

  var matching = Matching {
    options,
    parts: [],
    holders: List<PartId?>.filled(site.stall_count(), none),
    stalls: site.pitches.map(pitch => pitch.sorted_by(stall => plainness[stall])),
  }

  var unseated = List<PartId>()
  for vendor, pitches in options.pitches {
    smallest = pitches.min_by(pitch => site.pitches[pitch].size) else continue
    for position in 0..site.pitches[smallest].size {
      part = matching.parts.size
      matching.parts.push(Part { vendor, position })
      if pitch_of[vendor] is some(pitch) and pitches.has(pitch) {
        matching.holders[matching.stalls[pitch][position]] = part
      } else {
        unseated.push(part)
      }
    }
  }

  for part in unseated {
    if matching.seat(part) is some(vendors) { return vendors }
  }

  none
}

// Seats the part by a chain of moves, or returns the vendors whose parts have run out of stalls.
fn Matching.seat(edit self, newcomer: PartId) -> List<VendorId>? {
  // Each mover has the stall that they'd leave, and each stall the position of its mover.
  var movers: List<(PartId, StallId?)> = [(newcomer, none)], next = 0
  var takers = List<Size?>.filled(@holders.size, none)
  while movers.get(next) is some((mover, _)) {
    part = @parts[mover]
    for pitch in @options.pitches[part.vendor] {
      stall = @stalls[pitch][part.position]
      if takers[stall] is not none { continue }
      takers[stall] = next
      if @holders[stall] is some(holder) {
        movers.push((holder, stall))
        continue
      }

      var vacancy: StallId? = stall
      while vacancy is some(empty) {
        (taker, left) = movers[takers[empty] else panic("every stall in a chain has a taker")]
        @holders[empty] = taker
        vacancy = left
      }

      return none
    }

    next += 1
  }

  movers.map(((mover, _)) => @parts[mover].vendor)
}
