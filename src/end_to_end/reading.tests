// Mistakes in the files, and columns that are ignored.
import server/scenarios
import /src/csv_files { coffee_and_tea, stall_file, three_in_a_row, vendor_file }
import /src/input { Source }
import /src/main { run_on }
import ./expected { kept_apart, mistake }

with scenarios

test "a mistake's line counts the blank rows above the heading" {
  vendors = """

    ,,,,,,
    vendor,sells,frontage,power,water,seniority,prefers
    Bean There,coffee,3,maybe,no,8,A1
    """
  expect run_on(three_in_a_row, vendors)
    == mistake(`vendors.csv:4: power should be yes or no, not "maybe"`)
}

test "a mistake in the competing file names that file" {
  expect run_on(three_in_a_row, coffee_and_tea, "coffee,tea\nbread,\"cakes")
    == mistake(`competing.csv:2: a quote isn't closed`)
}

// Files whose last row has a mistake.
const faulty_files: List<(Source, List<Text>)> = [
  (:stalls, ["stall,frontage"]),
  (:stalls, ["stall,frontage,power,water,neighbors,power"]),
  (:stalls, [three_in_a_row, "B,3"]),
  (:stalls, [three_in_a_row, "B,3,\""]),
  (:stalls, [three_in_a_row, "A1,3,,,"]),
  (:stalls, [three_in_a_row, "B,wide,,,"]),
  (:stalls, ["stall,frontage,power,water,neighbors,", "A,3,,,,", "B,3,,,,A"]),
  (:vendors, ["vendor,sells"]),
  (:vendors, [coffee_and_tea, "Al,jam"]),
  (:vendors, [coffee_and_tea, "Al,j\"am,3,,,1,"]),
  (:vendors, [coffee_and_tea, ",jam,3,,,1,"]),
  (:vendors, [coffee_and_tea, "Al,\"jam\ntea\",3,,,1,", "Bo,\"jam\ntea\",3,,,1,Z"]),
  (:competing, ["\"coffee\ntea\"", "\"jam\"s"]),
]

test "a mistake names its own file, and the line from the top on which its row starts" {
  gap = each("", "\n", ",,\r\n \r\n", "\"\n\"\n")
  for (source, rows) in faulty_files {
    above = gap + rows[..rows.size - 1].map(row => "{row}\n{gap}").join("")
    text = above + rows[rows.size - 1]
    run = match source {
      :stalls => run_on(text, coffee_and_tea)
      :vendors => run_on(three_in_a_row, text)
      :competing => run_on(three_in_a_row, coffee_and_tea, text)
    }

    expect run.stderr.starts_with("stalls: {source.name}.csv:{1 + above.count("\n")}: ")
    expect run.exit_code == 1 and run.stdout == "" and run.stderr.lines().size == 1
  }
}

test "a list that runs into the next cell is a mistake" {
  stalls = stall_file(["A1,3,no,no,,", "A2,3,no,no,A3,A1", "A3,3,no,no,,"], [""])
  vendors = vendor_file(["Bean There,coffee,3,no,no,8,A1,", "Leaf Pot,soap,3,no,no,4,A1,A3"], [""])
  expect run_on(stalls, coffee_and_tea, "coffee,tea\n")
    == mistake(`stalls.csv:3: column 6 has no heading, but holds "A1"`)

  expect run_on(three_in_a_row, vendors)
    == mistake(`vendors.csv:3: column 8 has no heading, but holds "A3"`)
}

test "a wholly blank column is ignored, and so is one with another heading" {
  stalls =
    stall_file(["A1,3,no,no,A2,,corner", "A2,3,no,no,A3, ,A1", "A3,3,no,no,,,"], ["", "notes"])
  expect run_on(stalls, coffee_and_tea, "coffee,tea\n") == kept_apart()
}

test "a stall with three joins is a mistake on its own line" {
  stalls =
    stall_file(["A1,3,no,no,,A2", "A2,3,no,no,,A3", "A3,3,no,no,,", "B1,3,no,no,,A2"], ["joins"])
  vendors = vendor_file(["Rug World,rugs,6,no,no,9,"])
  expect run_on(stalls, vendors)
    == mistake(`stalls.csv:3: stall "A2" is joined to more than two others`)
}

test "a stall can't be joined to itself, however it's spelled" {
  stalls = stall_file(["A1,3,no,no,,", "A2,3,no,no,,A1;a2"], ["joins"])
  expect run_on(stalls, vendor_file(["Al,jam,3,no,no,1,"]))
    == mistake(`stalls.csv:3: stall "A2" can't be joined to itself`)
}
