import ./csv_files { market_of, stall_file, vendor_file }
import ./market { Market }
import ./samples { any_stall_for, can_fit, joined_market }
import ./site { nobody_placed, suitable_options }

fn shortage_in(market: Market) -> List<VendorId>? {
  site = Site(market)
  find_shortage(site, suitable_options(site), nobody_placed(site))
}

test "a wide vendor uses up a powered stall, and a vendor who needs none isn't blamed" {
  stalls = stall_file(["A1,3,,,,", "A2,3,yes,,,A1;A3", "A3,3,,,,", "B1,3,,,,"], ["joins"])
  vendors = vendor_file(["Al,jam,3,,,1,", "Bo,pies,6,yes,,1,", "Cy,tea,3,yes,,1,"])
  expect shortage_in(market_of(stalls, vendors))?.sorted() == [1, 2]
}

test "a shortage that matching finds is real" {
  var found = 0
  for seed in 0..5000 {
    market = joined_market(seed)
    vendors = shortage_in(market) else continue
    found += 1
    expect not can_fit(market, any_stall_for(Set.of(vendors).keys()))
  }

  expect found > 1500
}
