import ./samples { can_pick, joined_market }

// Each vendor has a drawn part of the pitches that suit them. Returns whether it was settled.
fn check_against_every_arrangement(seed: Int, max_passes: Size) -> Bool {
  market = joined_market(seed)
  site = Site(market)
  var rng = random.new(seed)
  options = List.filled_by(site.vendor_count(), vendor => {
    site.plainest_pitches.filter(pitch => site.suits(vendor, pitch) and rng.below(5) > 0)
  })

  match pack(site, options, List<PitchId?>.filled(options.size, none), max_passes) {
    :undecided => return false
    :packed(pitch_of) => {
      expect market.allows(pitch_of.map(place => place.map(id => site.pitches[id])))
      for vendor, place in pitch_of {
        expect place.map(pitch => options[vendor].has(pitch)) else options[vendor].is_empty()
      }
    }
    :blocked(blamed) => {
      expect not can_pick(market, blamed.map(vendor => {
        (vendor, options[vendor].map(id => site.pitches[id]))
      }))
    }
  }

  true
}

test "a packing obeys the rules, and the vendors who are blamed really can't all be placed" {
  for seed in 0..20_000 { expect check_against_every_arrangement(seed, 5000) }
}

test "the same holds of what's settled with hardly any work" {
  max_passes = Size(each(0, 1, 26))
  for seed in 0..5000 { _ = check_against_every_arrangement(seed, max_passes) }
}
