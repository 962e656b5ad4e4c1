import random
import ./samples { sample_markets, selling }
import ./spelling

const stall_heading = "stall,frontage,power,water,neighbors\n"
const vendor_heading = "vendor,sells,frontage,power,water,seniority,prefers\n"

fn complaint_of_files(stalls: Str, vendors: Str = vendor_heading, competing: Str = "") -> Text {
  _ = read_market(stalls, vendors, competing) catch e {
    return "{e.source.name} {e.line}: {e.message}"
  }

  "none"
}

fn complaint(stalls: Str, vendors: Str = "", competing: Str = "") -> Text {
  complaint_of_files(stall_heading + stalls, vendor_heading + vendors, competing)
}

// Comparing two vendors ignores the order of their products.
fn products_in_order(market: Market) -> List<List<Text>> {
  market.vendors.map(vendor => vendor.products.keys())
}

test "reads a spreadsheet's export, whatever its case, spacing and order of columns" {
  site = read_market(
    "\u{feff}Neighbors, Stall ,Notes,Frontage,Power,Water\r\na2,A1,corner,3.5,Yes,\r\n,,,,,\r\n,A2,,2,no,y\r\n",
    vendor_heading + "\"Bo, Ltd\",\"Tea, CAFÉ; tea\", 2.25 ,n,TRUE,7.5,a2; A1;A2\n",
    "Tea, café,,\n\njam;honey\n",
  ).market

  expect site.stalls == [
    Stall { name: "A1", frontage: 3.5, has_power: true, has_water: false, neighbors: [1] },
    Stall { name: "A2", frontage: 2, has_power: false, has_water: true, neighbors: [] },
  ]
  expect site.vendors == [
    Vendor {
      name: "Bo, Ltd",
      products: selling(["tea", "café"]),
      frontage: 2.25,
      needs_power: false,
      needs_water: true,
      seniority: 7.5,
      choices: [1, 0],
    },
  ]
  expect products_in_order(site) == [["tea", "café"]]
  expect site.competing.map(group => group.join("+")).join(" ") == "tea+café jam+honey"
}

fn awkward_products(products: [Text]) -> List<Text> {
  Set.of(products).keys().map(product => "fresh {product}")
}

// Gives a sample awkward names and fractions, and drops the repeats that reading would drop.
fn awkward(sample: Market) -> Market {
  stalls = sample.stalls.map(stall => Stall {
    ..stall,
    name: "Allée \"{stall.name}\"",
    frontage: Frontage(Number.units(stall.frontage.units + 5)),
  })

  vendors = sample.vendors.map(vendor => Vendor {
    ..vendor,
    name: "{vendor.name}{spelling.list_marks} Ltd",
    products: selling(awkward_products(vendor.products.keys())),
    frontage: Frontage(Number.units(vendor.frontage.units + 50)),
    seniority: Seniority(Number.units(vendor.seniority.units / 4)),
  })

  Market(stalls, vendors, sample.competing.map(group => awkward_products(group)))
}

test "the market that's read is the one that the files describe, however they spell it" {
  for seed, sample in sample_markets(1500) {
    described = awkward(sample)
    files = spelling.files_of(described, seed)
    as_read = read_market(files.stalls, files.vendors, files.competing).market
    expect as_read == described and products_in_order(as_read) == products_in_order(described)
  }
}

// Text that's pasted into a spreadsheet brings such characters with it.
test "two vendors compete if their products only differ in ways that can't be seen" {
  typed = each("ice  cream", "ice\u{a0}cream", "ice cream\u{200b}", "jam\rice cream")
  market = read_market(
    stall_heading,
    vendor_heading + "Al,ice cream,3,,,1,\nBo,\"{typed}\",3,,,1,\n",
    "",
  ).market

  expect market.are_competitors(0, 1)
}

test "just the README's separators split a list, in every file, and no stall's name has one" {
  separators = (spelling.list_marks + spelling.line_breaks).char_list()
  for c in spelling.chars_where(
    c => c != '"' and (c.is_space() or unicode.is_punctuation_or_symbol(c))
  ) {
    cell = "\"a{c}b\""
    market = read_market(stall_heading, "{vendor_heading}Al,{cell},3,,,1,", cell).market
    is_separator = separators.has(c)
    expect (market.vendors[0].products.keys() == ["a", "b"]) == is_separator
    expect (market.competing == [["a", "b"]]) == is_separator
    expect (complaint("a,3,,,\nb,3,,,\nc,3,,,{cell}", "Al,jam,3,,,1,{cell}") == "none")
      == is_separator
    expect (complaint("{cell},3,,,") != "none") == is_separator
  }
}

// Whether the two are taken for one name. Every place where names are compared has to agree.
fn are_one_name(a: Str, b: Str) -> Bool {
  vendors = "{vendor_heading}Al,{a},3,,,1,\nBo,{b},3,,,1,\nCy,jam,3,,,1,"
  market = read_market(stall_heading, vendors, "jam,{a}").market
  are_one = market.are_competitors(0, 1)
  expect market.are_competitors(1, 2) == are_one
  expect (complaint("{a},3,,,\n{b},3,,,") != "none") == are_one
  expect (complaint("", "{a},jam,3,,,1,\n{b},jam,3,,,1,") != "none") == are_one
  expect (complaint("{a},3,,,\nZZ,3,,,{b}", "Al,jam,3,,,1,{b}") == "none") == are_one
  are_one
}

test "every letter makes the same name as its capital and its lower case" {
  for c in spelling.chars_where(c => unicode.is_upper(c) or unicode.is_lower(c)) {
    expect are_one_name("{c}", unicode.upper("{c}")) and are_one_name("{c}", unicode.lower("{c}"))
  }
}

// The last two are İ and its usual lower case, with the dot as a character of its own.
const kinds_of_i: List<Text> = ["I", "İ", "i", "ı", "I\u{307}", "i\u{307}"]

test "the kinds of i are one letter, with or without an accent, but other accents count" {
  (first, second) = (kinds_of_i[each(0..6)], kinds_of_i[each(0..6)])
  accents = ["", "\u{300}", "\u{301}", "\u{302}", "\u{308}", "\u{323}", "\u{328}"]
  for a in accents {
    for b in accents {
      expect are_one_name(unicode.nfc("p{first}{a}z"), "p{second}{b}z") == (a == b)
    }
  }

  expect not are_one_name("p{first}ż", "p{second}z")
}

test "any kind of i will do in a heading" {
  i = kinds_of_i[each(0..6)]
  stalls = "stall,frontage,power,water,ne{i}ghbors,jo{i}ns\nA,3,,,,B\nB,3,,,,"
  expect read_market(stalls, vendor_heading.replace("i", i), "").market.are_joined(0, 1)
}

test "a market may have no stalls and no vendors" { expect complaint("") == "none" }

test "a blank row is ignored, whatever its width, and even above the heading" {
  blank = each(" ", ",,", ",,,,", ",,,,,,,")
  expect complaint("A,3,,,\n{blank}\n") == "none"
  expect read_market("{blank}\n{stall_heading}A,3,,,\n", vendor_heading, "").market.stalls.size == 1
}

test "other columns are ignored, even if two have the same heading" {
  stalls = "stall,notes,frontage,power,water,neighbors,notes\nA,corner,3,,,,shady\n"
  expect read_market(stalls, vendor_heading, "").market.stalls.size == 1
}

// Adds a word to each cell in turn, and after the end of each row.
test "whatever is typed changes the market or is refused, unless it's under the manager's heading" {
  source = each(Source.stalls, Source.vendors)
  for seed, sample in sample_markets(30) {
    var rng = random.new(seed)
    files = spelling.files_of(sample, seed)
    before = read_market(files.stalls, files.vendors, "").market
    rows = csv.rows(if source is :stalls { files.stalls } else { files.vendors }, ',')
    top = rows.find_where(row => row.any(cell => not cell.is_blank()))
      else panic("it has a heading")
    for at, row in rows {
      if at == top { continue }
      for column in 0..=row.size {
        if rows[top].get(column) is some(name) and spelling.own_headings.has(name.trim()) {
          continue
        }

        var typed = copy rows
        if column == row.size { typed[at].push("new") } else { typed[at][column].add(" new") }
        text = spelling.file(edit rng, typed)
        after = read_market(
          if source is :stalls { text } else { files.stalls },
          if source is :vendors { text } else { files.vendors },
          "",
        ) catch _ {
          continue
        }

        expect after.market != before
      }
    }
  }
}

test "of the cells under no heading, the leftmost in the first row is named" (filled: [Bool; 9]) {
  blank = spelling.blanks[each(0..spelling.blanks.size)]
  cell = List.filled_by(9, at => if filled[at] { " x{at} " } else { blank })
  stalls = """
    {blank},stall,frontage,{blank},power,water,neighbors,notes,{blank}
    {cell[0]},A,3,{cell[1]},,,,corner,{cell[2]}
    {cell[3]},B,3,{cell[4]},,,,shady,{cell[5]}
    {cell[6]},C,3,{cell[7]},,,,,{cell[8]}
    """

  expected = if filled.find(true) is some(first) {
    column = [1, 4, 9][first % 3]
    "stalls {2 + first / 3}: column {column} has no heading, but holds \"x{first}\""
  } else {
    "none"
  }

  expect complaint_of_files(stalls) == expected
}

test "a row with the wrong number of cells says so, even if one of them is under no heading" {
  row = each("x,A,3,,", "x,A,3,,,,y")
  expect complaint_of_files(",{stall_heading}{row}")
    == "stalls 2: a row has a different number of cells than the header"
}

test "a needed column that's there twice is a mistake" {
  expect read_market(
    "stall,frontage,power,water,neighbors,Power\n",
    vendor_heading,
    "",
  ) fails Mistake { message: `two columns are named "power"`, .. }
}

test "a mistake in the heading names the heading's own line" {
  expect read_market("\n\nstall,frontage\n", vendor_heading, "") fails Mistake { line: 3, .. }
}

test "a repeat gives the earlier row's line from the top of the file too" {
  expect complaint_of_files("\n,\n{stall_heading}\nA,3,,,\n\na,3,,,")
    == `stalls 7: stall "a" is already on line 5`
}

test "a missing column is a mistake" {
  expect read_market(
    each("", "stall,frontage,power,water,nieghbors\n"),
    vendor_heading,
    "",
  ) fails Mistake { source: :stalls, line: 1, .. }
}

test "mistakes in the stalls" {
  expect complaint(",3,,,") == "stalls 2: the stall has no name"
  expect complaint("A,3,,,\na,3,,,") == `stalls 3: stall "a" is already on line 2`
  expect complaint("A;B,3,,,")
    == `stalls 2: stall should be one name, with no comma or semicolon, not "A;B"`
  expect complaint("A,3,,,B") == `stalls 2: neighbors lists "B", but there's no such stall`
  expect complaint("A,3,,,a") == `stalls 2: stall "A" can't be its own neighbor`
  expect complaint("A,0,,,") == `stalls 2: frontage should be above 0, not "0"`
  expect complaint("A,3,maybe,,") == `stalls 2: power should be yes or no, not "maybe"`
  expect complaint(each("A,3,,", "A,3,5,,,"))
    == "stalls 2: a row has a different number of cells than the header"
}

test "a frontage is never rounded or guessed" {
  width = each("", "3m", "2.999", "99999999999999999999")
  expect complaint("A,{width},,,")
    == "stalls 2: frontage should be a number with at most two decimals, not \"{width}\""
}

test "mistakes in the vendors and the competing products" {
  expect complaint("", "Al,jam,3,,,1,\nAL,tea,3,,,1,")
    == `vendors 3: vendor "AL" is already on line 2`
  expect complaint("", "Al,;,3,,,1,") == `vendors 2: sells should be at least one product, not ";"`
  expect complaint("", "Al,jam,3,,,-1,") == `vendors 2: seniority should be 0 or more, not "-1"`
  expect complaint("", "Al,jam,3,,,1,Z")
    == `vendors 2: prefers lists "Z", but there's no such stall`
  expect complaint("", "", "tea\n\"jam") == "competing 2: a quote isn't closed"
}

const joins_heading = "stall,frontage,power,water,neighbors,joins\n"

test "either stall may list a join, which makes them neighbors, but neighbors aren't joined" {
  stalls = "{joins_heading}A,3,,,,\nB,3,,,,a; C\nC,3,,,D,B\nD,3,,,,"
  market = read_market(stalls, vendor_heading, "").market
  expect joins_by_stall(market.stalls) == [[1], [0, 2], [1], []]
  expect market.are_joined(0, 1) and market.are_neighbors(0, 1)
  expect market.are_neighbors(2, 3) and not market.are_joined(2, 3)
}

test "mistakes in the joins" {
  expect complaint_of_files("Joins,{joins_heading}") == `stalls 1: two columns are named "joins"`
  expect complaint_of_files("{joins_heading}A,3,,,,B")
    == `stalls 2: joins lists "B", but there's no such stall`
  expect complaint_of_files("{joins_heading}A,3,,,,a")
    == `stalls 2: stall "A" can't be joined to itself`
  expect complaint_of_files("stall,frontage,power,water,joins")
    == `stalls 1: there's no column "neighbors" (expected stall,frontage,power,water,neighbors)`
}

test "the first stall with more than two joins is named, whoever lists them" (lists: [Bool; 25]) {
  ids = [0, 1, 2, 3, 4]
  rows = ids.map(a => {
    "S{a},3,,,,{ids.filter(b => a != b and lists[5 * a + b]).map(b => "S{b}").join(";")}"
  })

  first = ids.find_where(a => ids.count(b => a != b and (lists[5 * a + b] or lists[5 * b + a])) > 2)
  expected = first.map(a => "stalls {a + 2}: stall \"S{a}\" is joined to more than two others")
  expect complaint_of_files(joins_heading + rows.join("\n")) == (expected else "none")
}

const closed_heading = "stall,frontage,power,water,neighbors,joins,closed\n"

test "a stall is open if its closed cell looks blank" {
  blank = spelling.blanks[each(0..spelling.blanks.size)]
  market = read_market("{closed_heading}A,3,,,,,{blank}\nB,3,,,,,1", vendor_heading, "").market
  expect market.stalls.map(stall => stall.is_closed) == [false, true]
}

test "closing a stall hides no mistake" {
  expect complaint_of_files("{closed_heading}A,0,,,,,yes")
    == `stalls 2: frontage should be above 0, not "0"`
  expect complaint_of_files("{closed_heading}A,3,,,,,yes\nA,3,,,,,")
    == `stalls 3: stall "A" is already on line 2`

  rows = "A,3,,,,B;C;D,{each("yes", "no")}\nB,3,,,,,yes\nC,3,,,,,\nD,3,,,,,"
  expect complaint_of_files(closed_heading + rows)
    == `stalls 2: stall "A" is joined to more than two others`
}

// Fills in the eight cells that hold a yes, a no or a number.
fn market_or_complaint(cells: [Text]) -> Text {
  stalls = "stall,neighbors,frontage,power,water,closed\nA,,{cells[..4].join(",")}"
  vendors = "vendor,sells,prefers,frontage,power,water,seniority\nAl,jam,,{cells[4..].join(",")}"
  market = read_market(stalls, vendors, "").market catch e { return e.message }
  "{market.stalls} {market.vendors}"
}

test "a yes, a no or a number means what it looks like, and so does a blank or a slip there" {
  word = each("yes", "No", "", "2.5", "0", "1 0", "maybe")
  column = each(0..8)
  var cells = List<Text>.filled(8, "1")
  cells[column] = word
  expected = market_or_complaint(cells)
  for at, c in spelling.chars_where(c => unicode.is_default_ignorable(c)) {
    middle = at % (word.size + 1)
    cells[column] = "{c} {word[..middle]}{c}{word[middle..]} {c}"
    expect market_or_complaint(cells) == expected
  }
}
