// Reads the manager's three files, which are CSV, into a Market.
import csv
import unicode
import ./market {
  Frontage, Market, Number, Products, Seniority, Stall, StallId, Vendor, joins_by_stall,
}

pub type Source = stalls | vendors | competing
pub data Mistake { source: Source, line: Int, message: Text }

// A line of competing products that names only one, and so keeps nobody apart.
pub data LoneProduct { line: Size, product: Text }

// The warnings name products by their labels, as the file of competing products spells them.
pub data Reading { market: Market, lone_products: List<LoneProduct>, unsold_products: List<Text> }

// A line of a file, with its cells in the order that the columns were asked for.
type Row { source: Source, line: Int, columns: List<Text>, cells: List<Text> }

const stall_columns: List<Text> = ["stall", "frontage", "power", "water", "neighbors"]

const vendor_columns: List<Text> = [
  "vendor", "sells", "frontage", "power", "water", "seniority", "prefers",
]

const dot_above = '\u{307}'

// The text without its invisible characters, or any spaces at its ends.
fn visible(text: Str) -> Text {
  unicode.trim(unicode.split_where(text, c => unicode.is_default_ignorable(c)).join(""))
}

fn looks_blank(text: Str) -> Bool { visible(text).is_empty() }

fn tidied(name: Str) -> Text { unicode.words(visible(name)).join(" ") }

// Names that differ only in case, in spacing or in invisible characters have the same key. Which i
// goes with which capital depends on the language, so I, İ, i and ı are all one letter.
fn name_key(name: Str) -> Text {
  var key = "", is_on_i = false
  for c in unicode.nfd(unicode.name_key(tidied(name))).chars {
    if unicode.category(c) is not :nonspacing_mark { is_on_i = c is 'i' | 'ı' }
    if not (is_on_i and c == dot_above) {
      key.push_char(if c == 'ı' { 'i' } else { c })
    }
  }

  unicode.nfc(key)
}

// How a product is printed. Its key won't do, since that respells letters such as ß and ς.
fn product_label(name: Str) -> Text {
  unicode.nfc(unicode.lower(tidied(name).replace("İ", "i").replace("I{dot_above}", "i")))
}

fn is_list_separator(c: Char) -> Bool {
  c is ';' | ','
    or c is '\u{ff1b}' | '\u{ff0c}' | '\u{3001}'  // The Chinese semicolon, comma and list comma.
    or c is '\u{61b}' | '\u{60c}'                 // The Arabic semicolon and comma.
    or c is '\n' | '\r' | '\u{b}' | '\u{c}' | '\u{85}' | '\u{2028}' | '\u{2029}'
}

fn csv_mistake(source: Source, problem: csv.ParseError) -> Mistake {
  Mistake { source, line: problem.line, message: "{problem.kind.message()}" }
}

// The rows that aren't blank, each with the line that it starts on.
fn filled_rows(source: Source, text: Str) -> List<(Size, List<Text>)> {
  var reader = csv.reader(text, ',')
  var rows = List<(Size, List<Text>)>()
  while reader.next() catch problem { fail csv_mistake(source, problem) } {
    if not reader.row.all(cell => looks_blank(cell)) { rows.push((reader.line, reader.row)) }
  }

  rows
}

// Most columns are required, since a misspelled heading would otherwise drop a need unnoticed. An
// optional one that's left out is read as blank.
fn read_rows(source: Source, text: Str, required: [Text], optional: [Text]) -> List<Row> {
  columns = required + optional
  var rows = filled_rows(source, text)
  (heading_line, heading) = if rows.is_empty() { (1, []) } else { rows.remove(0) }
  names = heading.map(name => name_key(name))
  positions = columns.map(column => {
    if names.count(name => name == column) > 1 {
      fail Mistake { source, line: heading_line, message: "two columns are named \"{column}\"" }
    }

    if required.has(column) and not names.has(column) {
      message = "there's no column \"{column}\" (expected {required.join(",")})"
      fail Mistake { source, line: heading_line, message }
    }

    names.find(column)
  })

  rows.map(((line, cells)) => {
    // A stray comma would otherwise move each later cell into the wrong column.
    if cells.size != heading.size {
      fail csv_mistake(source, csv.ParseError { line, kind: :wrong_cell_count })
    }

    // Such a cell is probably the rest of a list, which would otherwise be dropped unnoticed.
    for at, cell in cells {
      if names[at].is_empty() and not looks_blank(cell) {
        message = "column {at + 1} has no heading, but holds \"{unicode.trim(cell)}\""
        fail Mistake { source, line, message }
      }
    }

    in_order = positions.map(position => position.map(at => copy unicode.trim(cells[at])) else "")
    Row { source, line, columns, cells: in_order }
  })
}

// The items of a cell such as "A1; A2".
fn split_list(cell: Str) -> List<Text> {
  var items = List<Text>()
  for item in unicode.split_where(cell, c => is_list_separator(c)) {
    if not looks_blank(item) { items.push(unicode.trim(item)) }
  }

  items
}

fn Row.cell(self, column: Str) -> Str {
  @cells[@columns.find(column) else panic("a row has each of its file's columns")]
}

fn Row.mistake(self, message: Str) -> Mistake { Mistake { source: @source, line: @line, message } }

fn Row.bad_cell(self, column: Str, expected: Str) -> Mistake {
  @mistake("{column} should be {expected}, not \"{visible(@cell(column))}\"")
}

spec fn says_yes(word: Str) -> Bool {
  word == "yes" or word == "y" or word == "true" or word == "1"
}

spec fn says_no(word: Str) -> Bool {
  word == "no" or word == "n" or word == "false" or word == "0" or word == ""
}

// A word that isn't understood says neither.
spec fn says(cell: Str, answer: Bool) -> Bool {
  word = visible(cell).lower_ascii()
  if answer { says_yes(word) } else { says_no(word) }
}

fn Row.yes_or_no(self, column: Str) -> Bool {
  // A word that isn't understood is never taken for a no.
  spec word = visible(@cell(column)).lower_ascii()
  claim if says_yes(word) or says_no(word) { succeeds and result == says_yes(word) } else { fails }

  match visible(@cell(column)).lower_ascii() {
    "yes" | "y" | "true" | "1" => true
    "no" | "n" | "false" | "0" | "" => false
    else => fail @bad_cell(column, "yes or no")
  }
}

fn Row.number(self, column: Str) -> Number {
  Number.read(visible(@cell(column)))
    else fail @bad_cell(column, "a number with at most two decimals")
}

fn Row.frontage(self) -> Frontage {
  Frontage.of(@number("frontage")) else fail @bad_cell("frontage", "above 0")
}

fn Row.seniority(self) -> Seniority {
  Seniority.of(@number("seniority")) else fail @bad_cell("seniority", "0 or more")
}

// No name is dropped, and no stall is made up.
spec fn names_just(names: [Text], stalls: [StallId], stall_ids: Map<Text, Size>) -> Bool {
  (every name in names { stall_ids.get(name_key(name)) is some(s) and stalls.has(s) })
    and every s in stalls {
      any name in names { stall_ids.get(name_key(name)) == s }
    }
}

// A stall that's listed again is counted once.
fn Row.stall_list(self, column: Str, stall_ids: Map<Text, Size>) -> List<StallId> {
  claim if succeeds { names_just(split_list(@cell(column)), result, stall_ids) }

  var stalls = Set<StallId>()
  for name in split_list(@cell(column)) {
    stall = stall_ids.get(name_key(name))
      else fail @mistake("{column} lists \"{name}\", but there's no such stall")
    _ = stalls.add(stall)
  }

  stalls.keys()
}

// Finds each row's position by the key of its name, which has to be present and unique.
fn index_names(rows: [Row], column: Str) -> Map<Text, Size> {
  // A name always leads to its own row, and every entry is some row's.
  claim if succeeds {
    every position, row in rows { result.get(name_key(row.cell(column))) == position }
  }

  claim if succeeds {
    every key, position in result {
      position < rows.size and key == name_key(rows[position].cell(column))
    }
  }

  var positions = Map<Text, Size>()
  for position, row in rows {
    name = row.cell(column)
    if looks_blank(name) { fail row.mistake("the {column} has no name") }
    key = name_key(name)
    if positions.get(key) is some(earlier) {
      fail row.mistake("{column} \"{name}\" is already on line {rows[earlier].line}")
    }

    positions[key] = position
  }

  positions
}

fn read_stall(row: Row, stall_ids: Map<Text, Size>) -> Stall {
  // The stall has what its row says, column for column.
  claim if succeeds {
    result.name == row.cell("stall")
      and Number.read(visible(row.cell("frontage"))) == result.frontage
      and says(row.cell("power"), result.has_power)
      and says(row.cell("water"), result.has_water)
      and names_just(split_list(row.cell("neighbors")), result.neighbors, stall_ids)
      and names_just(split_list(row.cell("joins")), result.joins, stall_ids)
      and says(row.cell("closed"), result.is_closed)
  }

  name = row.cell("stall")
  if split_list(name) != [name] {
    fail row.bad_cell("stall", "one name, with no comma or semicolon")
  }

  neighbors = row.stall_list("neighbors", stall_ids)
  if neighbors.any(other => stall_ids.get(name_key(name)) == other) {
    fail row.mistake("stall \"{name}\" can't be its own neighbor")
  }

  joins = row.stall_list("joins", stall_ids)
  if joins.any(other => stall_ids.get(name_key(name)) == other) {
    fail row.mistake("stall \"{name}\" can't be joined to itself")
  }

  Stall {
    name,
    frontage: row.frontage(),
    has_power: row.yes_or_no("power"),
    has_water: row.yes_or_no("water"),
    neighbors,
    joins,
    is_closed: row.yes_or_no("closed"),
  }
}

// A stall has only two sides along the aisle.
fn check_joins(rows: [Row], stalls: [Stall]) {
  for id, joins in joins_by_stall(stalls) {
    if joins.size > 2 {
      fail rows[id].mistake("stall \"{stalls[id].name}\" is joined to more than two others")
    }
  }
}

fn read_products(cell: Str) -> Products {
  // No product is dropped, since that could put competitors side by side.
  claim every product in split_list(cell) { result.has(name_key(product)) }

  var products = Products()
  for name in split_list(cell) {
    _ = products.get_or_insert(name_key(name), product_label(name))
  }

  products
}

fn read_vendor(row: Row, stall_ids: Map<Text, Size>) -> Vendor {
  // The vendor has what their row says, column for column.
  claim if succeeds {
    result.name == row.cell("vendor")
      and identical(result.products, read_products(row.cell("sells")))
      and Number.read(visible(row.cell("frontage"))) == result.frontage
      and says(row.cell("power"), result.needs_power)
      and says(row.cell("water"), result.needs_water)
      and Number.read(visible(row.cell("seniority"))) == result.seniority
      and names_just(split_list(row.cell("prefers")), result.choices, stall_ids)
  }

  products = read_products(row.cell("sells"))
  if products.is_empty() { fail row.bad_cell("sells", "at least one product") }
  Vendor {
    name: row.cell("vendor"),
    products,
    frontage: row.frontage(),
    needs_power: row.yes_or_no("power"),
    needs_water: row.yes_or_no("water"),
    seniority: row.seniority(),
    choices: row.stall_list("prefers", stall_ids),
  }
}

// Each line is a group of products, and there's no heading.
fn read_competing(text: Str) -> List<(Size, Products)> {
  filled_rows(:competing, text).map(((line, cells)) => (line, read_products(cells.join(","))))
}

fn lone_products(groups: [(Size, Products)]) -> List<LoneProduct> {
  groups.filter_map(((line, group)) => {
    if group.values() is [product] { LoneProduct { line, product } } else { none }
  })
}

fn first_label(groups: [(Size, Products)], product: Str) -> Text {
  for (_, group) in groups {
    if group.get(product) is some(label) { return label }
  }

  panic("an unsold product is in some group")
}

// Fails with the first Mistake that it finds.
pub fn read_market(stalls_text: Str, vendors_text: Str, competing_text: Str) -> Reading
    uses nothing {
  stall_rows = read_rows(:stalls, stalls_text, stall_columns, optional: ["joins", "closed"])
  stall_ids = index_names(stall_rows, "stall")
  stalls = stall_rows.map(row => read_stall(row, stall_ids))
  check_joins(stall_rows, stalls)

  vendor_rows = read_rows(:vendors, vendors_text, vendor_columns, optional: [])
  _ = index_names(vendor_rows, "vendor")
  vendors = vendor_rows.map(row => read_vendor(row, stall_ids))

  groups = read_competing(competing_text)
  market = Market(stalls, vendors, groups.map(((_, group)) => group.keys()))
  unsold_products = market.unsold_products().map(product => first_label(groups, product))
  Reading { market, lone_products: lone_products(groups), unsold_products }
}
