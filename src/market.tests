const plain = Stall { name: "S", frontage: 3, has_power: false, has_water: false, neighbors: [] }

fn seller(product: Str, seniority: Seniority = 1) -> Vendor {
  Vendor {
    name: product,
    products: [product],
    frontage: 3,
    needs_power: false,
    needs_water: false,
    seniority,
    choices: [],
  }
}

test "vendors are ranked by seniority, and ties keep their order" {
  market = Market([], [seller("b", 1), seller("c", 2.5), seller("a", 1)], [])
  expect market.vendors.map(vendor => vendor.name).join(" ") == "c b a"
}

test "a stall has to meet each need" {
  jam = seller("jam")
  expect plain.suits(jam)
  expect not plain.suits(Vendor { ..jam, frontage: 3.01 })
  expect not plain.suits(Vendor { ..jam, needs_power: true })
  expect not plain.suits(Vendor { ..jam, needs_water: true })
}

test "a layout can't share a stall, invent one or leave a vendor unaccounted for" {
  market = Market([plain, plain], [seller("jam"), seller("eggs")], [])
  expect market.allows([0, 1]) and market.allows([none, 0])
  expect not market.allows([1, 1])
  expect not market.allows([0, 2])
  expect not market.allows([0])
}

test "competitors can't be neighbors, even if only one stall lists the other" {
  stalls = [Stall { ..plain, neighbors: [1] }, plain, plain]
  market = Market(stalls, [seller("tea"), seller(each("tea", "coffee"))], [["coffee", "tea"]])
  expect not market.allows([0, 1]) and not market.allows([1, 0])
  expect market.allows([0, 2])
}

test "a competitor's competitor needn't be a competitor" {
  market = Market([], [], [["coffee", "tea"], ["tea", "juice"]])
  expect market.products_compete("juice", "tea")
  expect not market.products_compete("juice", "coffee")
}

test "competitors can't have joined stalls, though neither lists the other as a neighbor" {
  market = Market([Stall { ..plain, joins: [1] }, plain], [seller("tea"), seller("tea")], [])
  expect not market.allows([0, 1]) and not market.allows([1, 0])
}
