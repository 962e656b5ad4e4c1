// These go from the files' text to the report without running main, so that they can try many more
// markets, and make searches give up.
import tasks
import ./audit
import ./csv_files { five_stalls, market_of, six_vendors, stall_file, vendor_file }
import ./samples { sample_markets }
import ./search { Limits, low_limits }
import ./spelling

fn report_on(market: Market, limits: Limits? = none) -> Text {
  render(market, allocate.allocate(market, limits))
}

test "every printed sentence is true of the files, whether or not searches give up" {
  set_time_limit(120s)
  var reports = ""
  for seed, market in sample_markets(3000) {
    files = spelling.files_of(market, seed)
    as_read = market_of(files.stalls, files.vendors, files.competing)
    for limits in [none, some(low_limits())] {
      outcomes = allocate.allocate(as_read, limits)
      text = render(as_read, outcomes)
      expect audit.check_report(market, text) == allocate.layout_of(outcomes)
      reports.add(text)
    }
  }

  // Each way of wording a reason came up.
  for words in [
    "is too narrow, has no power and has no water",
    "went to",
    "is next to a competitor,",
    "(more senior)",
    "but listed earlier",
    "in a tie",
    "or one of 2 others",
    "and 2 others)",
    "(needs power) or",
    "(outranks a vendor",
    "No stall has",
    "No pitch has",
    "Every pitch with",
    "is in no pitch with",
    ") or next to a competitor",
    "is closed.",
    "is in no open pitch with",
    "is closed (",
    ") or closed (",
    "), next to a competitor",
    "Making room would cost",
    "Making room would strand",
    "might be possible",
    "but that rests on",
  ] {
    expect reports.contains(words)
  }
}

test "a sample market is printed just as its files are" {
  for seed, market in sample_markets(100) {
    files = spelling.files_of(market, seed)
    as_read = market_of(files.stalls, files.vendors, files.competing)
    expect report_on(market) == report_on(as_read)
  }
}

test "admits it when the search gave up" {
  market = market_of(
    stall_file(["A,3,,,B", "B,3,,,C", "C,3,,,D", "D,3,,,"]),
    vendor_file(["Al,tea,3,,,2,", "Bo,tea,3,,,1,B"]),
  )

  expect report_on(market, low_limits()).contains(
    "Choice 1: B might be possible, but the search reached its limit without finding a way."
  )
}

// The only search that gives up is the one for Cy, before the first turn. Had Cy fitted, Di
// wouldn't.
test "admits it when a search gave up while the first guarantees were worked out" {
  market = market_of(
    stall_file(["A,3,y,,B;C", "B,2,y,,C", "C,3,y,,"]),
    vendor_file(["Al,jam,2,,,4,C", "Bo,tea,2,,,3,A;B", "Cy,tea,2,,,2,", "Di,pies,3,y,,1,"]),
  )

  reason = "Choice 1: A would strand Di (needs power)"
  expect report_on(market).contains("{reason}.\n")
  expect report_on(market, low_limits())
    .contains("{reason}, but that rests on a search that reached its limit.\n")
}

// Five stalls of 3 are joined in a row, and one of 6 stands apart. Each vendor
// is "name,sells,frontage,prefers".
fn report_on_a_row(vendors: [Str]) -> Text {
  report_on(
    market_of(
      stall_file(["A,3,,,,B", "B,3,,,,C", "C,3,,,,D", "D,3,,,,E", "E,3,,,,", "F,6,,,,"], ["joins"]),
      "seniority,power,water,vendor,sells,frontage,prefers\n{vendors.map(v => "1,,,{v}\n").join("")}",
    )
  )
}

test "a reason covers the whole of a senior's pitch, wherever it ends up" {
  seniors: List<Str> = ["Al,rugs,6,B", "Bo,soap,3,A"]
  expect report_on_a_row(seniors + ["Cy,{each("jam", "rugs")},3,C"]).contains("C went to Al (")
  expect report_on_a_row(seniors + ["Cy,rugs,3,D"]).contains("D is next to a competitor, Al (")

  // Al only shifts into C after Cy's turn.
  expect report_on_a_row(["Al,rugs,6,B", "Cy,rugs,3,C", "Di,soap,3,A"]).contains("C went to Al (")
}

test "a stall isn't called taken or next to a competitor if only the rest of its pitch is" {
  expect report_on_a_row([each("Al,jam,3,B", "Al,rugs,3,C"), "Bo,rugs,6,A"])
    .contains("Choice 1: A would cost Al (")
}

test "every lower-case letter of a product is printed as it is, and every capital in lower case" {
  for c in spelling.chars_where(c => unicode.is_upper(c) or unicode.is_lower(c)) {
    market = market_of(stall_file(["A,3,,,"]), vendor_file(["Al,x{c}x,3,,,1,"]))
    small = if c is 'İ' { 'i' } else if unicode.is_lower(c) { c } else { unicode.lower_char(c) }
    expect report_on(market).contains(unicode.nfc(" x{small}x "))
  }
}

// Changes one byte of a valid file, or truncates the file there.
test "damaged input gives a layout or a mistake" (is_stalls: Bool, position: u16, new_byte: u8?) {
  var bytes = copy (if is_stalls { five_stalls } else { six_vendors }).bytes
  index = Int(position) % bytes.size
  if new_byte is some(byte) { bytes[index] = byte } else { bytes.truncate(index) }
  text = bytes.utf8_lossy()
  _ = tasks.isolated(limits: tasks.Limits { cpu: :total(1s), memory: 1 << 28 }, () => {
    market = market_of(
      if is_stalls { text } else { five_stalls },
      if is_stalls { six_vendors } else { text },
      "coffee,tea",
    ) catch _ {
      return 0
    }

    report_on(market).size
  })
}
