import ./samples { can_pick, every_pitch_for, joined_market }

fn Site.suitable_pitches(self, vendor: VendorId) -> List<PitchId> {
  @plainest_pitches.filter(pitch => @suits(vendor, pitch))
}

test "a site has each pitch that suits a vendor, once" {
  for seed in 0..2000 {
    market = joined_market(seed)
    site = Site(market)
    expect site.suitable_pitches(0).map(id => site.pitches[id]).sorted()
      == every_pitch_for(market, 0)
  }
}

test "two vendors use the same resource exactly if they'd break a rule" {
  for seed in 0..2000 {
    market = joined_market(seed)
    site = Site(market)
    for first in site.suitable_pitches(0) {
      for second in site.suitable_pitches(1) {
        var used = List<ResourceId>()
        site.each_resource(0, first, resource => used.push(resource))
        site.each_resource(1, second, resource => used.push(resource))
        expect (Set.of(used).size == used.size)
          == can_pick(market, [(0, [site.pitches[first]]), (1, [site.pitches[second]])])
      }
    }
  }
}

test "only the pitches that are near one can share a resource with it" {
  for seed in 0..2000 {
    site = Site(joined_market(seed))
    for first in site.suitable_pitches(0) {
      var near = List<PitchId>(), used = List<ResourceId>()
      site.each_pitch_near(first, pitch => near.push(pitch))
      site.each_resource(0, first, resource => used.push(resource))
      for second in site.suitable_pitches(1).filter(pitch => not near.has(pitch)) {
        site.each_resource(1, second, resource => { expect not used.has(resource) })
      }
    }
  }
}
