// Writes a market out as the three files, in any of the ways that the README and the notes allow.
import random { Rng }
import ./market { Market, Number, StallId, Vendor }

pub data Files { stalls: Text, vendors: Text, competing: Text }

// Headings that the manager may add, and cells that look empty.
pub const own_headings: List<Text> = ["notes", "Notes", "phone"]
pub const blanks: List<Text> = ["", " ", "\u{a0}", "\u{200b}", "\u{200e}"]

// What may stand between the items of a list.
pub const list_marks = ";,，；、،؛"
pub const line_breaks = "\n\r\u{b}\u{c}\u{85}\u{2028}\u{2029}"

pub fn chars_where(is_wanted: fn(Char) -> Bool) -> List<Char> {
  var chars = List<Char>()
  for code in 0..0x110000 {
    if Char.of(u32(code)) is some(c) and is_wanted(c) { chars.push(c) }
  }

  chars
}

fn pick(edit rng: Rng, options: [Str]) -> Text { copy options[rng.below(options.size)] }

fn pick_char(edit rng: Rng, options: Str) -> Char {
  options.char_list()[rng.below(options.char_count())]
}

fn blank(edit rng: Rng) -> Text { blanks[rng.below(blanks.size)] }

fn any_case(edit rng: Rng, word: Str) -> Text {
  pick(edit rng, [word, word.upper_ascii(), word.lower_ascii()])
}

// The name, in any of the ways that look the same to a reader apart from case.
fn lookalike(edit rng: Rng, name: Str) -> Text {
  unseen = ["", "", "\u{ad}", "\u{200b}", "\u{200e}", "\u{2060}"]
  space = pick(edit rng, [" ", "  ", "\t", "\u{a0}", "\u{202f}", "\u{3000}", " \u{200b} "])
  respelled = any_case(edit rng, name).replace(" ", space)
  pick(edit rng, unseen) + respelled + pick(edit rng, unseen)
}

// The word, with invisible characters anywhere in it, and any that look blank on either side.
fn pasted(edit rng: Rng, word: Str) -> Text {
  unseen = ["", "", "", "\u{ad}", "\u{200b}", "\u{2060}", "\u{feff}"]
  inside = word.char_list().map(c => "{c}{pick(edit rng, unseen)}").join("")
  blank(edit rng) + blank(edit rng) + inside + blank(edit rng) + blank(edit rng)
}

fn flag(edit rng: Rng, is_set: Bool) -> Text {
  word = pick(
    edit rng,
    if is_set { ["yes", "y", "true", "1", "Yes"] } else { ["no", "n", "false", "0", ""] },
  )
  typed = any_case(edit rng, word)
  pasted(edit rng, typed)
}

fn number(edit rng: Rng, value: Number) -> Text {
  typed = pick(edit rng, [value.text(), value.text().without_trailing_zeros()])
  pasted(edit rng, typed)
}

// A list in one cell, which may repeat its first item.
fn list(edit rng: Rng, items: [Text]) -> Text {
  repeated = items + items.first_items(rng.below(2))
  words = repeated.map(item => lookalike(edit rng, item))
  mark = pick_char(edit rng, list_marks)
  line_break = pick(edit rng, ["\r\n", "{pick_char(edit rng, line_breaks)}"])
  words.join(pick(edit rng, ["{mark}", " {mark} ", "{mark}\u{200b}{mark}", line_break]))
}

fn cell(edit rng: Rng, content: Str) -> Text {
  padded = pick(edit rng, [content, " {content} "])
  is_plain = not [",", "\"", "\n", "\r"].any(special => content.contains(special))
  if is_plain and rng.below(2) == 0 { padded } else { "\"{padded.replace("\"", "\"\"")}\"" }
}

pub fn file(edit rng: Rng, rows: [List<Text>]) -> Text {
  line_end = pick(edit rng, ["\n", "\r\n"])
  lines = rows.map(row => row.map(content => cell(edit rng, content)).join(","))
  pick(edit rng, ["", "\u{feff}"]) + lines.join(line_end) + line_end.repeat(rng.below(3))
}

// Adds other columns and blank rows, and shuffles the columns.
fn table_file(edit rng: Rng, heading: [Str], rows: [List<Text>]) -> Text {
  headings = own_headings + blanks
  others = List.filled_by(rng.below(4), _ => headings[rng.below(headings.size)])
  filling = others.map(other => if own_headings.has(other) { "yes" } else { blank(edit rng) })
  cells =
    [heading.map(column => lookalike(edit rng, column)) + others] + rows.map(row => row + filling)

  var order = List.filled_by(heading.size + others.size, column => column)
  rng.shuffle(edit order)
  var lines = cells.map(row => order.map(column => row[column]))
  for _ in 0..rng.below(3) {
    lines.insert(rng.below(lines.size + 1), List.filled(1 + rng.below(order.size + 2), ""))
  }

  file(edit rng, lines)
}

// A line of the competing file, with its ending. The products are spread over cells, which may be
// blank, hold a list or repeat a product.
pub fn competing_line(edit rng: Rng, products: [Text]) -> Text {
  var cells = List<Text>()
  for part in (products + products.first_items(rng.below(2))).chunks(1 + rng.below(3)) {
    cells.push(list(edit rng, part))
  }

  for _ in 0..rng.below(3) {
    cells.insert(rng.below(cells.size + 1), pick(edit rng, ["", "\u{a0}", "\u{200b}", ";"]))
  }

  cells.map(content => cell(edit rng, content)).join(",") + pick(edit rng, ["\n", "\r\n"])
}

// Any order in which vendors of equal seniority keep theirs.
fn out_of_rank(edit rng: Rng, ranked: [Vendor]) -> List<Vendor> {
  var seniorities = ranked.map(vendor => vendor.seniority), left = copy ranked
  rng.shuffle(edit seniorities)
  seniorities.map(seniority => {
    left.remove(left.find_where(vendor => vendor.seniority == seniority) else panic("one is left"))
  })
}

fn stall_names(market: Market, stalls: [StallId]) -> List<Text> {
  stalls.map(stall => market.stalls[stall].name)
}

pub fn files_of(market: Market, seed: Int) -> Files {
  var rng = random.new(seed)
  stalls: List<List<Text>> = market.stalls.map(stall => [
    stall.name,
    number(edit rng, stall.frontage),
    flag(edit rng, stall.has_power),
    flag(edit rng, stall.has_water),
    list(edit rng, stall_names(market, stall.neighbors)),
    list(edit rng, stall_names(market, stall.joins)),
    flag(edit rng, stall.is_closed),
  ])

  // Each of the last two columns may be left out if no stall uses it.
  columns = ["stall", "frontage", "power", "water", "neighbors", "joins", "closed"]
  var kept: List<Int> = [0, 1, 2, 3, 4]
  if market.stalls.any(stall => stall.joins.size > 0) or rng.below(2) == 1 { kept.push(5) }
  if market.stalls.any(stall => stall.is_closed) or rng.below(2) == 1 { kept.push(6) }

  vendors: List<List<Text>> = out_of_rank(edit rng, market.vendors).map(vendor => [
    vendor.name,
    list(edit rng, vendor.products.values()),
    number(edit rng, vendor.frontage),
    flag(edit rng, vendor.needs_power),
    flag(edit rng, vendor.needs_water),
    number(edit rng, vendor.seniority),
    list(edit rng, stall_names(market, vendor.choices)),
  ])

  competing = market.competing.map(group => group.map(product => lookalike(edit rng, product)))
  Files {
    stalls: table_file(
      edit rng,
      kept.map(at => columns[at]),
      stalls.map(row => kept.map(at => row[at])),
    ),
    vendors: table_file(
      edit rng,
      ["vendor", "sells", "frontage", "power", "water", "seniority", "prefers"],
      vendors,
    ),
    competing: file(edit rng, competing),
  }
}
