import ./samples { can_pick, joined_market }
import ./site { nobody_placed, suitable_options }

// Each vendor has a drawn part of the pitches that suit them.
fn drawn_options(site: Site, seed: Int) -> Options {
  var rng = random.new(seed)
  Options(suitable_options(site).pitches.map(pitches => pitches.filter(_ => rng.below(5) > 0)))
}

// Returns whether it was settled.
fn check_against_every_arrangement(seed: Int, max_passes: Size) -> Bool {
  market = joined_market(seed)
  site = Site(market)
  options = drawn_options(site, seed)
  match pack(site, options, nobody_placed(site), max_passes) {
    :undecided => return false
    :packed(pitch_of) => {
      expect market.allows(pitch_of.map(place => place.map(id => site.pitches[id])))
      for vendor, place in pitch_of {
        expect place.map(pitch => options.pitches[vendor].has(pitch))
          else options.pitches[vendor].is_empty()
      }
    }
    :blocked(blamed) => {
      expect not can_pick(market, blamed.map(vendor => {
        (vendor, options.pitches[vendor].map(id => site.pitches[id]))
      }))
    }
  }

  true
}

test "a packing obeys the rules, and the vendors who are blamed really can't all be placed" {
  for seed in 0..20_000 { expect check_against_every_arrangement(seed, 5000) }
}

test "packings and blame are right when they're settled with hardly any work" {
  max_passes = Size(each(0, 1, 26))
  for seed in 0..5000 { _ = check_against_every_arrangement(seed, max_passes) }
}

// `pack` only counts in markets that are too large to try every arrangement of.
test "vendors who are counted out really can't all be placed, wherever their seniors are now" {
  var by_matching = 0, by_spacing = 0
  for seed in 0..20_000 {
    market = joined_market(seed)
    site = Site(market)
    options = drawn_options(site, seed)
    var seniors = copy options.pitches
    for id, edit pitches in seniors {
      if id >= seed % 5 { pitches.clear() }
    }

    :packed(pitch_of) = pack(site, Options(seniors), nobody_placed(site), 100) else continue

    vendors = counted_out(site, options, pitch_of) else continue
    if matching.find_shortage(site, options, pitch_of) is none {
      by_spacing += 1
    } else {
      by_matching += 1
    }

    expect not can_pick(market, Set.of(vendors).map(vendor => {
      (vendor, options.pitches[vendor].map(id => site.pitches[id]))
    }))
  }

  expect by_matching > 1000 and by_spacing > 100
}
