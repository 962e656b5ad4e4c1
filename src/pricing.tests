import ./csv_files { market_of, stall_file, vendor_file }
import ./market { Market }
import ./samples { any_stall_for, can_fit, joined_market }
import ./site { nobody_placed, suitable_options }

fn shortage_in(market: Market) -> List<VendorId>? {
  site = Site(market)
  finding = find_shortage(site, suitable_options(site), nobody_placed(site), 50)
  if finding is :shortage(vendors) { vendors } else { none }
}

test "two rows of three stalls hold only two pairs, and a vendor elsewhere isn't blamed" {
  stalls = stall_file(
    [
      "A1,3,,,,", "A2,3,,,,A1;A3", "A3,3,,,,", "B1,3,,,,", "B2,3,,,,B1;B3", "B3,3,,,,",
      "C1,3,,yes,,",
    ],
    ["joins"],
  )
  vendors = vendor_file(["Al,fish,3,,yes,1,", "Bo,rugs,6,,,1,", "Cy,toys,6,,,1,", "Di,hats,6,,,1,"])
  expect shortage_in(market_of(stalls, vendors)) == [1, 2, 3]
}

test "a shortage that pricing finds is real" {
  var found = 0
  for seed in 0..5000 {
    market = joined_market(seed)
    vendors = shortage_in(market) else continue
    found += 1
    expect not can_fit(market, any_stall_for(vendors))
  }

  expect found > 1500
}
