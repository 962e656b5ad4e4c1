import ./samples { selling }

const plain = Stall { name: "S", frontage: 3, has_power: false, has_water: false, neighbors: [] }

fn seller(product: Str, seniority: Seniority = 1) -> Vendor {
  Vendor {
    name: product,
    products: selling([product]),
    frontage: 3,
    needs_power: false,
    needs_water: false,
    seniority,
    choices: [],
  }
}

test "vendors are ranked by seniority, and ties keep their order" {
  market = Market([], [seller("b", 1), seller("c", 2.5), seller("a", 1)], [])
  expect market.vendors.map(vendor => vendor.name).join(" ") == "c b a"
}

test "a stall has to meet each need" {
  jam = seller("jam")
  market = Market([plain], [], [])
  expect market.suits([0], jam)
  expect not market.suits([0], Vendor { ..jam, frontage: 3.01 })
  expect not market.suits([0], Vendor { ..jam, needs_power: true })
  expect not market.suits([0], Vendor { ..jam, needs_water: true })
}

test "a layout can't share a stall, invent one or leave a vendor unaccounted for" {
  market = Market([plain, plain], [seller("jam"), seller("eggs")], [])
  expect market.allows([[0], [1]]) and market.allows([none, [0]])
  expect not market.allows([[1], [1]])
  expect not market.allows([[0], [2]])
  expect not market.allows([[0]])
}

test "competitors can't be neighbors, even if only one stall lists the other" {
  stalls = [Stall { ..plain, neighbors: [1] }, plain, plain]
  market = Market(stalls, [seller("tea"), seller(each("tea", "coffee"))], [["coffee", "tea"]])
  expect not market.allows([[0], [1]]) and not market.allows([[1], [0]])
  expect market.allows([[0], [2]])
}

test "a competitor's competitor needn't be a competitor" {
  market = Market([], [], [["coffee", "tea"], ["tea", "juice"]])
  expect market.products_compete("juice", "tea")
  expect not market.products_compete("juice", "coffee")
}

test "competitors can't have joined stalls, though neither lists the other as a neighbor" {
  market = Market([Stall { ..plain, joins: [1] }, plain], [seller("tea"), seller("tea")], [])
  expect not market.allows([[0], [1]]) and not market.allows([[1], [0]])
}

// Stalls of these widths, each joined to the one before.
fn row_of(widths: [Frontage]) -> List<Stall> {
  List.filled_by(widths.size, id => {
    Stall { ..plain, frontage: widths[id], joins: if id == 0 { [] } else { [id - 1] } }
  })
}

fn wide(frontage: Frontage) -> Vendor { Vendor { ..seller("rugs"), frontage } }

fn pitches_for(stalls: [Stall], vendor: Vendor) -> List<Pitch> {
  market = Market(stalls, [], [])
  market.pitches().filter(pitch => market.suits(pitch, vendor))
}

test "a pitch has just the stalls that the vendor's width calls for, and at most three" {
  stalls = row_of([3, 1, 3, 3, 6])
  expect pitches_for(stalls, wide(6)) == [[0, 1, 2], [2, 3], [4]]
  expect pitches_for(stalls, wide(12)) == [[2, 3, 4]]
  expect pitches_for(stalls, wide(12.01)).is_empty()
}

test "a pitch has the hookups of all its stalls, but none is joined just to reach one" {
  stalls = [Stall { ..plain, has_power: true }, Stall { ..plain, has_water: true, joins: [0] }]
  cook = Vendor { ..wide(3), needs_power: true, needs_water: true }
  expect pitches_for(stalls, cook).is_empty()
  expect pitches_for(stalls, Vendor { ..cook, frontage: 3.01 }) == [[0, 1]]
}

test "in a ring of three, every two stalls are a joined pair" {
  var stalls = row_of([3, 1, 3])
  stalls[0].joins = [2]
  expect pitches_for(stalls, wide(6)) == [[0, 2]]
  expect pitches_for(stalls, wide(7)) == [[0, 1, 2]]
}

test "the largest frontages can be added up" {
  huge = Frontage(Number.units(Int.max_value() - 1))
  expect pitches_for(row_of([huge, huge, huge]), wide(Frontage(Number.units(Int.max_value()))))
    == [[0, 1], [1, 2]]
}

test "pitches are in the file's order, even if the aisle isn't" {
  market = Market([plain, plain, Stall { ..plain, joins: [1, 0] }], [], [])
  expect market.pitches() == [[0], [0, 1, 2], [0, 2], [1], [1, 2], [2]]
}

test "each rule holds for every stall of a pitch" {
  market = Market(row_of([3, 3, 3, 3]), [wide(6), seller("rugs"), seller("jam")], [])
  expect market.allows([[0, 1], [3], [2]])
  expect not market.allows([[0, 1], [2], none])
  expect not market.allows([[0, 1], none, [1]])
  expect not market.allows([[0, 2], none, none])
  expect not market.allows([[1, 1], none, none])
  expect not market.allows([[0, 1, 2], none, none])
  expect not market.allows([[], none, none])
}

test "a layout can't use a closed stall, alone or in a pitch" {
  var stalls = row_of([3, 3, 3, 3])
  stalls[1].is_closed = true
  market = Market(stalls, [wide(6), seller("rugs")], [])
  expect market.allows([[2, 3], [0]])
  expect not market.allows([none, [1]])
  expect not market.allows([[0, 1], none]) and not market.allows([[1, 2], none])
  expect not market.allows([[0, 2], none])
}
