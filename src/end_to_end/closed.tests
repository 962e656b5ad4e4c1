// Stalls that can't be used today.
import server/scenarios
import /src/csv_files { stall_file, vendor_file }
import /src/main { run_on }
import ./expected { mistake, printed }

with scenarios

test "a closed stall keeps its row, and goes to nobody" {
  stalls = stall_file(["A1,3,no,no,A2,yes", "A2,3,yes,no,,"], ["closed"])
  vendors = vendor_file(["Al,soap,3,no,no,4,"])
  rows = """
    Stall  Vendor    Sells  Got
    A1     (closed)
    A2     Al        soap   no preference
    """
  expect run_on(stalls, vendors) == printed("1 of 1", rows)
}

test "competitors may have the stalls on either side of a closed one" {
  stalls = stall_file(["A1,3,no,no,A2,no", "A2,3,no,no,A3,Y", "A3,3,no,no,A2,0"], ["closed"])
  vendors =
    vendor_file(["Hill Farm,vegetables,3,no,no,9,A3;A2", "Green Acre,vegetables,3,no,no,4,A1"])
  rows = """
    Stall  Vendor      Sells       Got
    A1     Green Acre  vegetables  choice 1
    A2     (closed)
    A3     Hill Farm   vegetables  choice 1
    """
  expect run_on(stalls, vendors) == printed("2 of 2", rows)
}

test "a pitch shifts away from a closed stall" {
  stalls = stall_file(
    ["A1,3,no,no,,A2,", "A2,3,no,no,,A3,yes", "A3,3,no,no,,A4,", "A4,3,yes,no,,,"],
    ["joins", "closed"],
  )
  vendors = vendor_file(["Rug World,rugs,6,no,no,9,A3", "Soap Box,soap,3,no,no,2,"])
  rows = """
    Stall  Vendor     Sells  Got
    A1     Soap Box   soap   no preference
    A2     (closed)
    A3     Rug World  rugs   choice 1
    A4     Rug World  rugs   choice 1
    """
  expect run_on(stalls, vendors) == printed("2 of 2", rows)
}

test "the stalls on either side of a closed one aren't joined" {
  stalls = """
    Closed,stall,frontage,power,water,neighbors,joins
    ,A1,3,no,no,,A2
    true,A2,3,no,no,,A3
    ,A3,3,no,no,,
    ,B1,3,yes,no,,B2
    ,B2,3,yes,no,,
    """
  vendors = vendor_file(["Rug World,rugs,6,no,no,9,"])
  rows = """
    Stall  Vendor     Sells  Got
    A1     (empty)
    A2     (closed)
    A3     (empty)
    B1     Rug World  rugs   no preference
    B2     Rug World  rugs   no preference
    """
  expect run_on(stalls, vendors) == printed("1 of 1", rows)
}

test "a choice gives way for power when the other powered stall is closed" {
  stalls = stall_file(["A1,3,yes,no,A2,yes", "A2,3,yes,no,A3,", "A3,3,no,no,,"], ["closed"])
  vendors = vendor_file(["Hill Farm,vegetables,3,no,no,9,A2;A3", "Bean There,coffee,3,yes,no,4,"])
  rows = """
    Stall  Vendor      Sells       Got
    A1     (closed)
    A2     Bean There  coffee      no preference
    A3     Hill Farm   vegetables  choice 2
    """
  missed = """
    Hill Farm has A3
      Choice 1: A2 would strand Bean There (needs power).
    """
  expect run_on(stalls, vendors) == printed("2 of 2", rows, missed)
}

test "whoever loses a choice or a place to a closed stall is told so" {
  stalls =
    stall_file(["A1,3,no,no,,A2,", "A2,3,no,yes,,,yes", "B1,6,no,no,A1,,"], ["joins", "closed"])
  vendors = vendor_file([
    "Al,rugs,6,no,no,9,A2;A1;B1", "Bo,rugs,3,no,no,5,", "Cy,fish,3,no,yes,4,",
    "Di,plants,5,no,yes,3,", "Ed,pies,3,yes,no,2,",
  ])
  rows = """
    Stall  Vendor    Sells  Got
    A1     (empty)
    A2     (closed)
    B1     Al        rugs   choice 3
    """
  missed = """
    Al has B1
      Choice 1: A2 is closed.
      Choice 2: A1 is in no open pitch with a frontage of 6.
    """
  waiting = """
    1. Bo
      Every stall with a frontage of 3 is taken (B1), next to a competitor (A1) or closed (A2).
      Making room would cost Al (more senior) a place or a choice.
    2. Cy
      Every stall with a frontage of 3 and water is closed (A2).
    3. Di
      Every pitch with a frontage of 5 and water is closed (A1+A2).
    4. Ed
      No stall has a frontage of 3 and power.
    """
  expect run_on(stalls, vendors) == printed("1 of 5", rows, missed, waiting)
}

test "a reason counts a closed stall against each pitch that it's in" {
  stalls =
    stall_file(["A1,3,no,no,,A2,", "A2,3,no,yes,,,yes", "B1,6,no,no,A1,,"], ["joins", "closed"])
  vendors = vendor_file([
    "Rug World,rugs,6,no,no,9,A1;B1",
    "Mat Shop,mats,3,no,no,5,",
    "Fish Van,fish,5,no,yes,4,",
  ])
  rows = """
    Stall  Vendor     Sells  Got
    A1     (empty)
    A2     (closed)
    B1     Rug World  rugs   choice 2
    """
  missed = """
    Rug World has B1
      Choice 1: A1 is in no open pitch with a frontage of 6.
    """
  waiting = """
    1. Mat Shop
      Every stall with a frontage of 3 is taken (B1), next to a competitor (A1) or closed (A2).
      Making room would cost Rug World (more senior) a place or a choice.
    2. Fish Van
      Every pitch with a frontage of 5 and water is closed (A1+A2).
    """
  expect run_on(stalls, vendors, "rugs,mats\n") == printed("1 of 3", rows, missed, waiting)
}

test "a word under closed that's neither a yes nor a no is a mistake" {
  stalls = stall_file(["A1,3,no,no,A2,", "A2,3,no,no,,roadworks"], ["closed"])
  vendors = vendor_file(["Soap Box,soap,3,no,no,2,A1"])
  expect run_on(stalls, vendors)
    == mistake(`stalls.csv:3: closed should be yes or no, not "roadworks"`)
}

test "two closed columns are a mistake" {
  stalls = stall_file(["A1,3,no,no,,no,yes"], ["closed", "Closed"])
  vendors = vendor_file(["Soap Box,soap,3,no,no,2,"])
  expect run_on(stalls, vendors) == mistake(`stalls.csv:1: two columns are named "closed"`)
}

test "a closed stall's row is still checked" {
  stalls = stall_file(["A1,3,no,no,A9,yes", "A2,3,no,no,,"], ["closed"])
  vendors = vendor_file(["Soap Box,soap,3,no,no,2,"])
  expect run_on(stalls, vendors)
    == mistake(`stalls.csv:2: neighbors lists "A9", but there's no such stall`)
}
