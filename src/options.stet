// The question that the searches over pitches are asked, and their answer.
import ./market { VendorId }
import ./site { PitchId }

pub type Options {
  pub readonly vendors: List<VendorId>,  // Those who are to be placed, by rank.
  pub pitches: List<List<PitchId>>,      // By vendor, the pitches that they may have.
}

// A vendor with no pitches isn't to be placed.
pub fn Options.new(take pitches: List<List<PitchId>>) -> Options {
  vendors = List.filled_by(pitches.size, id => VendorId(id)).filter(id => pitches[id].size > 0)
  Options { vendors, pitches }
}

pub type Packing =
  | packed(pitch_of: List<PitchId?>)
  | blocked(Set<VendorId>)  // These can't all be placed.
  | undecided
