import ./options { Options }
import ./samples { can_pick, every_pitch_for, joined_market }

pub fn suitable_pitches(site: Site, vendor: VendorId) -> List<PitchId> {
  site.plainest_pitches.filter(pitch => site.suits(vendor, pitch))
}

// Every vendor is to be placed, in any pitch that suits them.
pub fn suitable_options(site: Site) -> Options {
  Options(List.filled_by(site.vendor_count(), vendor => suitable_pitches(site, vendor)))
}

// The pitch of each vendor, when none has been placed.
pub fn nobody_placed(site: Site) -> List<PitchId?> {
  List<PitchId?>.filled(site.vendor_count(), none)
}

test "a site has each pitch that suits a vendor, once" {
  for seed in 0..2000 {
    market = joined_market(seed)
    site = Site(market)
    expect suitable_pitches(site, 0).map(id => site.pitches[id]).sorted()
      == every_pitch_for(market, 0)
  }
}

test "two vendors use the same resource exactly if they'd break a rule" {
  for seed in 0..2000 {
    market = joined_market(seed)
    site = Site(market)
    for first in suitable_pitches(site, 0) {
      for second in suitable_pitches(site, 1) {
        var used = List<ResourceId>()
        site.each_resource(0, first, resource => used.push(resource))
        site.each_resource(1, second, resource => used.push(resource))
        expect (Set.of(used).size == used.size)
          == can_pick(market, [(0, [site.pitches[first]]), (1, [site.pitches[second]])])
      }
    }
  }
}

test "only the pitches that are near one can share a resource with it" {
  for seed in 0..2000 {
    site = Site(joined_market(seed))
    for first in suitable_pitches(site, 0) {
      var near = List<PitchId>(), used = List<ResourceId>()
      site.each_pitch_near(first, pitch => near.push(pitch))
      site.each_resource(0, first, resource => used.push(resource))
      for second in suitable_pitches(site, 1).filter(pitch => not near.has(pitch)) {
        site.each_resource(1, second, resource => { expect not used.has(resource) })
      }
    }
  }
}
