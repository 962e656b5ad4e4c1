// These tests run the real main on a simulated machine.
import tasks
import unicode
import server/scenarios { CommandResult, run_command, start_command, write_file }
import ./audit
import ./csv_files { stall_file, vendor_file }
import ./end_to_end/expected { unsold_warning }
import ./model
import ./samples { owed, placed, sample_markets }
import ./search { low_limits }
import ./spelling

const stalls_file = """
  stall,frontage,power,water,neighbors
  A,3,yes,no,B
  B,3,no,no,C
  C,3,no,no,
  D,4,no,no,
  E,2,no,no,
  """

const vendors_file = """
  vendor,sells,frontage,power,water,seniority,prefers
  Fay,fish,4.5,no,yes,1,
  Al,coffee,3,yes,no,9,E;A
  Bo,rugs,4,no,no,8,
  Cy,tea,3,no,no,8,A;B;D;C
  Di,tea,3,no,no,2,B
  Ed,jam,2,no,no,2,E
  """

fn with_tool(scene: fn()) {
  scenarios.run(
    main,
    autostart: false,
    files: [("s", stalls_file), ("v", vendors_file), ("c", "coffee,tea\n")],
    scene,
  )
}

// Runs the command once, on a machine that has just these three files.
pub fn run_on(stalls: Str, vendors: Str, competing: Str = "") -> CommandResult {
  var run = CommandResult {}
  files: List<(Str, [u8])> = [
    ("stalls.csv", stalls),
    ("vendors.csv", vendors),
    ("competing.csv", competing),
  ]
  scenarios.run(main, autostart: false, files: files, () => {
    run = run_command("stalls.csv vendors.csv competing.csv")
  })

  run
}

test "prints the assignment, the missed choices and the waiting list" with scenarios {
  layout = """
    STALL ASSIGNMENT (4 of 6 placed)
    Stall  Vendor   Sells   Got
    A      Al       coffee  choice 2
    B      (empty)
    C      Cy       tea     choice 4
    D      Bo       rugs    no preference
    E      Ed       jam     choice 1

    MISSED FIRST CHOICES
    Al has A
      Choice 1: E is too narrow and has no power.
    Cy has C
      Choice 1: A went to Al (more senior).
      Choice 2: B is next to a competitor, Al (more senior).
      Choice 3: D would cost Bo (equally senior, but listed earlier) a place or a choice.

    WAITING LIST
    1. Di
      Every stall with a frontage of 3 is taken (A, C and D) or next to a competitor (B).
      Making room would cost Al, Bo or Cy (more senior) a place or a choice.
    2. Fay
      No stall has a frontage of 4.5 and water.
    """
  with_tool(() => {
    expect run_command("s v c") == CommandResult { stdout: "{layout}\n" }
  })
}

test "the command prints the README's layout of what the files say, with true reasons"
    with scenarios {
  with_tool(() => {
    for seed, market in sample_markets(100) {
      files = spelling.files_of(market, seed)
      write_file("s", files.stalls)
      write_file("v", files.vendors)
      write_file("c", files.competing)
      run = run_command("s v c")
      expect run.exit_code == 0 and not run.stdout.contains("its limit")
      layout = audit.check_report(market, run.stdout)
      expect owed(market, layout, placed(layout)) == model.expected_grants(market)
    }
  })
}

// This leaves out the simulated machine, so that it can try many more markets.
test "every printed sentence is true of the files, whether or not searches give up" {
  set_time_limit(120s)
  var reports = ""
  for seed, market in sample_markets(3000) {
    files = spelling.files_of(market, seed)
    as_read = input.read_market(files.stalls, files.vendors, files.competing).market
    for limits in [none, some(low_limits())] {
      outcomes = allocate.allocate(as_read, limits)
      text = report.render(as_read, outcomes)
      expect audit.check_report(market, text) == allocate.layout_of(outcomes)
      reports.add(text)
    }
  }

  // Each way of wording a reason came up.
  for words in [
    "is too narrow, has no power and has no water",
    "went to",
    "is next to a competitor,",
    "(more senior)",
    "but listed earlier",
    "in a tie",
    "or one of 2 others",
    "and 2 others)",
    "(needs power) or",
    "(outranks a vendor",
    "No stall has",
    "No pitch has",
    "Every pitch with",
    "is in no pitch with",
    ") or next to a competitor",
    "is closed.",
    "is in no open pitch with",
    "is closed (",
    ") or closed (",
    "), next to a competitor",
    "Making room would cost",
    "Making room would strand",
    "might be possible",
    "but that rests on",
  ] {
    expect reports.contains(words)
  }
}

test "a sample market is printed just as its files are" {
  for seed, market in sample_markets(100) {
    files = spelling.files_of(market, seed)
    as_read = input.read_market(files.stalls, files.vendors, files.competing).market
    expect report.render(market, allocate.allocate(market))
      == report.render(as_read, allocate.allocate(as_read))
  }
}

test "says who a stall was saved for" with scenarios {
  with_tool(() => {
    write_file("s", "stall,frontage,power,water,neighbors\nA,3,y,,\nB,3,y,y,\nC,3,,,\n")
    write_file(
      "v",
      """
        vendor,sells,frontage,power,water,seniority,prefers
        Al,jam,3,,,3,A
        Bo,fish,3,,y,2,
        Cy,pies,3,y,,1,
        """,
    )
    expect run_command("s v c").stdout.contains(
      "Choice 1: A would strand Cy (needs power) or Bo (outranks a vendor who needs power).\n"
    )
  })
}

test "admits it when the search gave up" {
  market = input.read_market(
    "stall,frontage,power,water,neighbors\nA,3,,,B\nB,3,,,C\nC,3,,,D\nD,3,,,\n",
    "vendor,sells,frontage,power,water,seniority,prefers\nAl,tea,3,,,2,\nBo,tea,3,,,1,B\n",
    "",
  ).market

  expect report.render(market, allocate.allocate(market, low_limits())).contains(
    "Choice 1: B might be possible, but the search reached its limit without finding a way."
  )
}

// The only search that gives up is the one for Cy, before the first turn. Had Cy fitted, Di
// wouldn't.
test "admits it when a search gave up while the first guarantees were worked out" {
  market = input.read_market(
    "stall,frontage,power,water,neighbors\nA,3,y,,B;C\nB,2,y,,C\nC,3,y,,\n",
    """
      vendor,sells,frontage,power,water,seniority,prefers
      Al,jam,2,,,4,C
      Bo,tea,2,,,3,A;B
      Cy,tea,2,,,2,
      Di,pies,3,y,,1,
      """,
    "",
  ).market

  reason = "Choice 1: A would strand Di (needs power)"
  expect report.render(market, allocate.allocate(market)).contains("{reason}.\n")
  expect report.render(market, allocate.allocate(market, low_limits()))
    .contains("{reason}, but that rests on a search that reached its limit.\n")
}

test "a mistake names its file and line, and prints no layout" with scenarios {
  with_tool(() => {
    write_file("v", "{vendors_file}\nGus,pies,3,no,no,1,Z\n")
    expect run_command("s v c") == CommandResult {
      exit_code: 1,
      stderr: "stalls: v:8: prefers lists \"Z\", but there's no such stall\n",
    }
  })
}

test "warns of a competing product that nobody sells, and carries on" with scenarios {
  with_tool(() => {
    write_file("c", "Cofee,tea\ncofee,jam\n")
    run = run_command("s v c")
    expect run.stderr == unsold_warning("cofee", file: "c")
    expect run.exit_code == 0 and run.stdout.starts_with("STALL ASSIGNMENT")
  })
}

test "a missing file or operand exits with 2" with scenarios {
  with_tool(() => {
    expect run_command("s v x")
      == CommandResult { exit_code: 2, stderr: "stalls: \"x\": no such file or folder\n" }
    expect run_command("s v").exit_code == 2
    expect run_command("--help").stdout.contains("usage")
  })
}

test "a name can't add a line or control the terminal" with scenarios {
  with_tool(() => {
    write_file("v", "{vendors_file}\n\"G\u{1b}[2J\nus\",pies,9,no,no,0,\n")
    expect run_command("s v c").stdout.contains("\n3. G\u{fffd}[2J\u{fffd}us\n")

    // With a place, the name is in the table instead.
    write_file("v", "{vendors_file}\n\"G\u{1b}[2J\nus\",pies,2,no,no,0,\n")
    expect run_command("s v c").stdout.contains("\nB      G\u{fffd}[2J\u{fffd}us  pies")
  })
}

// Changes one byte of a valid file, or truncates the file there.
test "damaged input gives a layout or a mistake" (is_stalls: Bool, position: u16, new_byte: u8?) {
  var bytes = copy (if is_stalls { stalls_file } else { vendors_file }).bytes
  index = Int(position) % bytes.size
  if new_byte is some(byte) { bytes[index] = byte } else { bytes.truncate(index) }
  text = bytes.utf8_lossy()
  _ = tasks.isolated(limits: tasks.Limits { cpu: :total(1s), memory: 1 << 28 }, () => {
    reading = input.read_market(
      if is_stalls { text } else { stalls_file },
      if is_stalls { vendors_file } else { text },
      "coffee,tea",
    ) catch _ {
      return 0
    }

    report.render(reading.market, allocate.allocate(reading.market)).size
  })
}

test "a reader that goes away ends the tool with 141" with scenarios {
  with_tool(() => {
    process = start_command("s v c")
    process.close_output()
    expect process.wait_for_exit(1m) == 141
  })
}

// Five stalls of 3 are joined in a row, and one of 6 stands apart. Each vendor
// is "name,sells,frontage,prefers".
fn report_on_a_row(vendors: [Str]) -> Text {
  market = input.read_market(
    "stall,frontage,power,water,neighbors,joins\nA,3,,,,B\nB,3,,,,C\nC,3,,,,D\nD,3,,,,E\nE,3,,,,\n"
      + "F,6,,,,\n",
    "seniority,power,water,vendor,sells,frontage,prefers\n{vendors.map(v => "1,,,{v}\n").join("")}",
    "",
  ).market

  report.render(market, allocate.allocate(market))
}

test "a reason covers the whole of a senior's pitch, wherever it ends up" {
  seniors: List<Str> = ["Al,rugs,6,B", "Bo,soap,3,A"]
  expect report_on_a_row(seniors + ["Cy,{each("jam", "rugs")},3,C"]).contains("C went to Al (")
  expect report_on_a_row(seniors + ["Cy,rugs,3,D"]).contains("D is next to a competitor, Al (")

  // Al only shifts into C after Cy's turn.
  expect report_on_a_row(["Al,rugs,6,B", "Cy,rugs,3,C", "Di,soap,3,A"]).contains("C went to Al (")
}

test "a stall isn't called taken or next to a competitor if only the rest of its pitch is" {
  expect report_on_a_row([each("Al,jam,3,B", "Al,rugs,3,C"), "Bo,rugs,6,A"])
    .contains("Choice 1: A would cost Al (")
}

test "every lower-case letter of a product is printed as it is, and every capital in lower case" {
  for c in spelling.chars_where(c => unicode.is_upper(c) or unicode.is_lower(c)) {
    market = input.read_market(stall_file(["A,3,,,"]), vendor_file(["Al,x{c}x,3,,,1,"]), "").market
    small = if c is 'İ' { 'i' } else if unicode.is_lower(c) { c } else { unicode.lower_char(c) }
    expect report.render(market, allocate.allocate(market)).contains(unicode.nfc(" x{small}x "))
  }
}
