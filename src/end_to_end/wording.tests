// The report, and the reasons that it gives.
import server/scenarios
import /src/audit
import /src/csv_files { five_stalls, six_vendors, stall_file, vendor_file }
import /src/main { run_on }
import /src/model
import /src/samples { owed, placed, sample_markets }
import /src/spelling
import ./expected { printed }

with scenarios

test "prints the assignment, the missed choices and the waiting list" {
  rows = """
    Stall  Vendor   Sells   Got
    A      Al       coffee  choice 2
    B      (empty)
    C      Cy       tea     choice 4
    D      Bo       rugs    no preference
    E      Ed       jam     choice 1
    """
  missed = """
    Al has A
      Choice 1: E is too narrow and has no power.
    Cy has C
      Choice 1: A went to Al (more senior).
      Choice 2: B is next to a competitor, Al (more senior).
      Choice 3: D would cost Bo (equally senior, but listed earlier) a place or a choice.
    """
  waiting = """
    1. Di
      Every stall with a frontage of 3 is taken (A, C and D) or next to a competitor (B).
      Making room would cost Al, Bo or Cy (more senior) a place or a choice.
    2. Fay
      No stall has a frontage of 4.5 and water.
    """
  expect run_on(five_stalls, six_vendors, "coffee,tea\n")
    == printed("4 of 6", rows, missed, waiting)
}

test "says that a tie went to whoever is listed first, and all that a stall lacks" {
  stalls = stall_file(["A1,3,yes,no,", "A2,2.5,no,no,", "A3,3,yes,no,"])
  vendors = vendor_file(["Pie Cart,pies,3,yes,no,5,A1", "Bean There,coffee,3,yes,no,5,A1;A2;A3"])
  rows = """
    Stall  Vendor      Sells   Got
    A1     Pie Cart    pies    choice 1
    A2     (empty)
    A3     Bean There  coffee  choice 3
    """
  missed = """
    Bean There has A3
      Choice 1: A1 went to Pie Cart (equally senior, but listed earlier).
      Choice 2: A2 is too narrow and has no power.
    """
  expect run_on(stalls, vendors) == printed("2 of 2", rows, missed)
}

test "names the senior whom a waiting vendor would displace" {
  stalls = stall_file(["A1,4,yes,no,A2", "A2,3,no,no,"])
  vendors = vendor_file(["Bean There,coffee,3,yes,no,2,A1", "Hill Farm,vegetables,3.5,no,no,9,A1"])
  rows = """
    Stall  Vendor     Sells       Got
    A1     Hill Farm  vegetables  choice 1
    A2     (empty)
    """
  waiting = """
    1. Bean There
      Every stall with a frontage of 3 and power is taken (A1).
      Making room would cost Hill Farm (more senior) a place or a choice.
    """
  expect run_on(stalls, vendors) == printed("1 of 2", rows, waiting: waiting)
}

test "ends a long list of stalls or vendors with a count" {
  stalls = stall_file(["A1,3,no,no,", "A2,3,no,no,", "A3,3,no,no,", "A4,3,no,no,", "A5,3,no,no,"])
  vendors = vendor_file([
    "Al,jam,3,no,no,9,A1", "Bo,tea,3,no,no,8,A2", "Cy,eggs,3,no,no,7,A3", "Di,soap,3,no,no,6,A4",
    "Ed,hats,3,no,no,5,A5", "Fay,toys,3,no,no,5,",
  ])
  rows = """
    Stall  Vendor  Sells  Got
    A1     Al      jam    choice 1
    A2     Bo      tea    choice 1
    A3     Cy      eggs   choice 1
    A4     Di      soap   choice 1
    A5     Ed      hats   choice 1
    """
  waiting = """
    1. Fay
      Every stall with a frontage of 3 is taken (A1, A2, A3 and 2 others).
      Making room would cost Al, Bo, Cy or one of 2 others (more senior, or listed earlier in a tie) a place or a choice.
    """
  expect run_on(stalls, vendors) == printed("5 of 6", rows, waiting: waiting)
}

test "says who a stall was saved for" {
  stalls = stall_file(["A,3,y,,", "B,3,y,y,", "C,3,,,"])
  vendors = vendor_file(["Al,jam,3,,,3,A", "Bo,fish,3,,y,2,", "Cy,pies,3,y,,1,"])
  expect run_on(stalls, vendors).stdout.contains(
    "Choice 1: A would strand Cy (needs power) or Bo (outranks a vendor who needs power).\n"
  )
}

test "says whose guarantee holds against a lower choice" {
  stalls = stall_file(["A,3,yes,no,", "B,3,yes,yes,", "C,3,no,no,"])
  vendors = vendor_file(["Al,jam,3,no,no,3,A;B", "Bo,fish,3,no,yes,2,", "Cy,pies,3,yes,no,1,"])
  rows = """
    Stall  Vendor  Sells  Got
    A      Cy      pies   no preference
    B      Bo      fish   no preference
    C      Al      jam    none of their choices
    """
  missed = """
    Al has C
      Choice 1: A would strand Cy (needs power) or Bo (outranks a vendor who needs power).
      Choice 2: B would strand Bo (outranks a vendor who needs power).
    """
  expect run_on(stalls, vendors) == printed("3 of 3", rows, missed)
}

test "a name can't add a line or control the terminal" {
  name = "\"G\u{1b}[2J\nus\""
  waiting = run_on(five_stalls, "{six_vendors}\n{name},pies,9,no,no,0,\n", "coffee,tea\n")
  expect waiting.stdout.contains("\n3. G\u{fffd}[2J\u{fffd}us\n")

  // With a place, the name is in the table instead.
  with_place = run_on(five_stalls, "{six_vendors}\n{name},pies,2,no,no,0,\n", "coffee,tea\n")
  expect with_place.stdout.contains("\nB      G\u{fffd}[2J\u{fffd}us  pies")
}

test "the command prints the README's layout of what the files say, with true reasons" {
  for seed, market in sample_markets(100) {
    files = spelling.files_of(market, seed)
    run = run_on(files.stalls, files.vendors, files.competing)
    expect run.exit_code == 0 and not run.stdout.contains("its limit")
    layout = audit.check_report(market, run.stdout)
    expect owed(market, layout, placed(layout)) == model.expected_grants(market)
  }
}
