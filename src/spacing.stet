// Finds a shortage among a family of competitors, by the gaps that they have to leave. Two
// neighboring stalls hold at most one of the family, so ten stalls in a row hold at most five.
import ./market { VendorId }
import ./site { Site }

// By stall, whether it's in some area.
pub type StallFlags = List<Bool>

pub data Member { vendor: VendorId, usable: StallFlags }

// Returns members who outnumber the room in the stalls that they can use. It may miss a
// shortage, but one that it finds is real.
pub fn find_shortage(site: Site, family: [Member]) -> List<VendorId>? {
  anywhere = List.filled_by(site.stall_count(), stall => family.any(member => member.usable[stall]))
  for area in Set.of(family.map(member => member.usable) + [anywhere]) {
    confined = family.filter(member => {
      site.plainest_first.all(stall => area[stall] or not member.usable[stall])
    })

    // `room_in` is slow, and never gives less than half the area.
    if 2 * confined.size <= area.count(is_in => is_in) { continue }
    if confined.size > room_in(site, area) { return confined.map(member => member.vendor) }
  }

  none
}

// Splits the area into pairs of neighbors and single stalls, and counts those. Any split gives a
// true upper limit, and working in from the ends gives the exact one for a row.
fn room_in(site: Site, area: StallFlags) -> Int {
  var is_left = copy area, room = 0
  var left = site.plainest_first.filter(stall => area[stall])
  while left.min_by(stall => site.neighbors[stall].count(other => is_left[other])) is some(stall) {
    room += 1
    is_left[stall] = false
    if site.neighbors[stall].first_where(other => is_left[other]) is some(partner) {
      is_left[partner] = false
    }

    left.retain(other => is_left[other])
  }

  room
}
