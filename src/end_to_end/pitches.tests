// Vendors who are too wide for one stall.
import server/scenarios
import /src/csv_files { stall_file, vendor_file }
import /src/main { run_on }
import ./expected { printed }

with scenarios

test "a pitch shifts around its chosen stall to give a junior their choice" {
  stalls =
    stall_file(["A1,3,no,no,,A2", "A2,3,no,no,,A3", "A3,3,no,no,,A4", "A4,3,no,no,,"], ["joins"])
  vendors = vendor_file([
    "Big Top,toys,10,no,no,12,",
    "Rug World,rugs,6,no,no,9,A2",
    "Soap Box,soap,3,no,no,2,A1",
  ])
  rows = """
    Stall  Vendor     Sells  Got
    A1     Soap Box   soap   choice 1
    A2     Rug World  rugs   choice 1
    A3     Rug World  rugs   choice 1
    A4     (empty)
    """
  waiting = """
    1. Big Top
      No pitch has a frontage of 10.
    """
  expect run_on(stalls, vendors) == printed("2 of 3", rows, waiting: waiting)
}

test "a competitor is kept from every stall of a pitch of three" {
  stalls = stall_file(
    ["A1,3,no,no,,A2", "A2,3,no,no,,A3", "A3,3,no,no,,A4", "A4,3,no,no,,A5", "A5,3,no,no,,"],
    ["joins"],
  )
  vendors = vendor_file(["Rug World,rugs,8,no,no,9,A1", "Mat Shop,mats,3,no,no,2,"])
  rows = """
    Stall  Vendor     Sells  Got
    A1     Rug World  rugs   choice 1
    A2     Rug World  rugs   choice 1
    A3     Rug World  rugs   choice 1
    A4     (empty)
    A5     Mat Shop   mats   no preference
    """
  expect run_on(stalls, vendors, "rugs,mats\n") == printed("2 of 2", rows)
}

test "a wide vendor's choice gives way for power" {
  stalls =
    stall_file(["A1,3,no,no,,A2", "A2,3,yes,no,,A3", "A3,3,no,no,,A4", "A4,3,no,no,,"], ["joins"])
  vendors = vendor_file(["Rug World,rugs,6,no,no,9,A1;A4", "Bean There,coffee,3,yes,no,2,"])
  rows = """
    Stall  Vendor      Sells   Got
    A1     (empty)
    A2     Bean There  coffee  no preference
    A3     Rug World   rugs    choice 2
    A4     Rug World   rugs    choice 2
    """
  missed = """
    Rug World has A3+A4
      Choice 1: A1 would strand Bean There (needs power).
    """
  expect run_on(stalls, vendors) == printed("2 of 2", rows, missed)
}

test "stalls are joined for width, and never to reach a hookup" {
  stalls =
    stall_file(["A1,3,yes,no,,A2", "A2,3,no,yes,,", "B1,3,no,no,,", "B2,3,no,no,,B1"], ["joins"])
  vendors = vendor_file(["Bean There,coffee,3,yes,yes,9,", "Fish Van,fish,5,yes,yes,4,B1"])
  rows = """
    Stall  Vendor    Sells  Got
    A1     Fish Van  fish   none of their choices
    A2     Fish Van  fish   none of their choices
    B1     (empty)
    B2     (empty)
    """
  missed = """
    Fish Van has A1+A2
      Choice 1: B1 is in no pitch with a frontage of 5, power and water.
    """
  waiting = """
    1. Bean There
      No stall has a frontage of 3, power and water.
    """
  expect run_on(stalls, vendors) == printed("1 of 2", rows, missed, waiting)
}

test "a choice doesn't give way for width alone" {
  stalls =
    stall_file(["A1,3,no,no,,A2", "A2,3,no,no,,A3", "A3,3,no,no,A4,", "A4,3,no,no,,"], ["joins"])
  vendors = vendor_file(["Soap Box,soap,3,no,no,9,A2", "Rug World,rugs,6,no,no,2,"])
  rows = """
    Stall  Vendor    Sells  Got
    A1     (empty)
    A2     Soap Box  soap   choice 1
    A3     (empty)
    A4     (empty)
    """
  waiting = """
    1. Rug World
      Every pitch with a frontage of 6 is taken (A1+A2 and A2+A3).
      Making room would cost Soap Box (more senior) a place or a choice.
    """
  expect run_on(stalls, vendors) == printed("1 of 2", rows, waiting: waiting)
}

test "a choice gives way for a wide vendor who needs power" {
  stalls = stall_file(["A1,3,no,no,,A2", "A2,3,no,no,,A3", "A3,3,yes,no,,"], ["joins"])
  vendors = vendor_file(["Soap Box,soap,3,no,no,9,A2", "Big Grill,burgers,6,yes,no,2,"])
  rows = """
    Stall  Vendor     Sells    Got
    A1     Soap Box   soap     none of their choices
    A2     Big Grill  burgers  no preference
    A3     Big Grill  burgers  no preference
    """
  missed = """
    Soap Box has A1
      Choice 1: A2 would strand Big Grill (needs power).
    """
  expect run_on(stalls, vendors) == printed("2 of 2", rows, missed)
}

test "each vendor by rank gets the fewest powered stalls, and then stalls" {
  stalls =
    stall_file(["A1,6,yes,no,,", "B1,3,no,no,,B2", "B2,3,no,no,,", "C1,6,no,no,,"], ["joins"])
  vendors = vendor_file(["Rug World,rugs,6,no,no,9,", "Hill Farm,vegetables,5,no,no,4,"])
  rows = """
    Stall  Vendor     Sells       Got
    A1     (empty)
    B1     Hill Farm  vegetables  no preference
    B2     Hill Farm  vegetables  no preference
    C1     Rug World  rugs        no preference
    """
  expect run_on(stalls, vendors) == printed("2 of 2", rows)
}

test "in a ring of three, a stall that two others make needless is in no pitch" {
  stalls = stall_file(["A1,3,no,no,,A2", "A2,1,no,no,,A3", "A3,3,no,no,,A1"], ["joins"])
  vendors = vendor_file(["Rug World,rugs,6,no,no,9,A2", "Key Man,keys,1,no,no,2,"])
  rows = """
    Stall  Vendor     Sells  Got
    A1     Rug World  rugs   none of their choices
    A2     Key Man    keys   no preference
    A3     Rug World  rugs   none of their choices
    """
  missed = """
    Rug World has A1+A3
      Choice 1: A2 is in no pitch with a frontage of 6.
    """
  expect run_on(stalls, vendors) == printed("2 of 2", rows, missed)
}
