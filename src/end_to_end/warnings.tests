// Slips in the file of competing products.
import random
import server/scenarios { CommandResult }
import /src/csv_files { coffee_and_tea, three_in_a_row, vendor_file }
import /src/main { run_on }
import /src/samples { sample_markets }
import /src/spelling
import ./expected { alone_warning, kept_apart, mistake, printed, unsold_warning, warned }

with scenarios

test "warns of products that are typed down a column, and carries on" {
  rows = """
    Stall  Vendor      Sells   Got
    A1     Bean There  coffee  choice 1
    A2     Leaf Pot    tea     choice 1
    A3     (empty)
    """
  expect run_on(three_in_a_row, coffee_and_tea, "coffee\ntea\n")
    == warned(printed("2 of 2", rows), [alone_warning(1, "coffee"), alone_warning(2, "tea")])
}

test "a product is still alone if it's repeated, or beside blank cells" {
  expect run_on(three_in_a_row, coffee_and_tea, "coffee,tea,\n,,\nTea,tea,\n")
    == warned(kept_apart(), [alone_warning(3, "tea")])
}

test "warns of each unsold product in any group, and of none that a vendor lists" {
  vendors = vendor_file(["Bean There,coffee;bread,3,no,no,8,A1", "Leaf Pot,tea;cakes,3,no,no,4,A2"])
  rows = """
    Stall  Vendor      Sells          Got
    A1     Bean There  coffee, bread  choice 1
    A2     Leaf Pot    tea, cakes     choice 1
    A3     (empty)
    """
  expect run_on(three_in_a_row, vendors, "cofee,tea\nbread,caeks\n")
    == warned(printed("2 of 2", rows), [unsold_warning("cofee"), unsold_warning("caeks")])
}

test "a vendor's misspelled product gets no warning" {
  run = run_on(three_in_a_row, "{coffee_and_tea}\nCup,cofee,3,no,no,1,", "coffee,tea\n")
  expect run.exit_code == 0 and run.stderr == ""
}

test "if a file has a mistake, only the mistake is printed" {
  expect run_on(three_in_a_row, coffee_and_tea, "cofee\ntea\n\"jam")
    == mistake(`competing.csv:3: a quote isn't closed`)
}

test "the warnings are each line with one product, and then each product that nobody sells" {
  for seed, sample in sample_markets(100) {
    var rng = random.new(seed), competing = "", warnings = ""
    groups = List.filled_by(rng.below(6), _ => {
      Set.of(List.filled_by(rng.below(4), _ => "p{rng.below(7)}")).keys()
    })

    for group in groups {
      if group is [product] {
        warnings.add(alone_warning(1 + competing.count("\n"), product))
      }

      competing.add(spelling.competing_line(edit rng, group))
    }

    for product in Set.of(groups.flat_map(group => group)) {
      if not sample.vendors.any(vendor => vendor.products.has(product)) {
        warnings.add(unsold_warning(product))
      }
    }

    // The layout is the one that the other lines give.
    files = spelling.files_of(sample, seed)
    other_lines = groups.filter(group => group.size > 1).map(group => group.join(",")).join("\n")
    layout = run_on(files.stalls, files.vendors, other_lines).stdout
    expect run_on(files.stalls, files.vendors, competing)
      == CommandResult { stdout: layout, stderr: warnings }
  }
}
