// Separators, capitals and invisible characters.
import random
import server/scenarios { CommandResult }
import /src/csv_files { stall_file, vendor_file }
import /src/main { run_on }
import ./expected { alone_warning, mistake, printed, unsold_warning, warned }

with scenarios

const b_beside_a: Text = stall_file(["A,3,,,B", "B,3,,,", "C,3,,,"])

// Al wants A, and Bo wants the stall next door.
fn al_and_bo(al_sells: Str, bo_sells: Str) -> Text {
  vendor_file(["Al,{al_sells},3,,,2,A", "Bo,{bo_sells},3,,,1,B"])
}

// The run that prints this table, and keeps Bo away from Al.
fn bo_kept_away(rows: Str) -> CommandResult {
  printed("2 of 2", rows, "Bo has C\n  Choice 1: B is next to a competitor, Al (more senior).")
}

test "a Chinese comma separates two products" {
  rows = """
    Stall  Vendor   Sells     Got
    A      Al       咖啡, 茶  choice 1
    B      (empty)
    C      Bo       咖啡      none of their choices
    """
  expect run_on(b_beside_a, al_and_bo("咖啡，茶", "咖啡")) == bo_kept_away(rows)
}

test "Chinese and Arabic separators work in every list, but don't separate cells" {
  stalls =
    stall_file(["A,3,,,B؛C,", "B,3,,,,", "C,3,,,,", "D,3,,,,", "E,3,,,,D،F", "F,3,,,,"], ["joins"])
  vendors = vendor_file(["Al,tea،jam,3,,,3,A", "Bo,coffee,3,,,2,B；C、D", "Cy，Sons,rugs,6,,,1,"])
  rows = """
    Stall  Vendor    Sells     Got
    A      Al        tea, jam  choice 1
    B      (empty)
    C      (empty)
    D      Bo        coffee    choice 3
    E      Cy，Sons  rugs      no preference
    F      Cy，Sons  rugs      no preference
    """
  missed = """
    Bo has D
      Choice 1: B is next to a competitor, Al (more senior).
      Choice 2: C is next to a competitor, Al (more senior).
    """
  expect run_on(stalls, vendors, "tea、coffee\n") == printed("3 of 3", rows, missed)
}

test "a stall's name can't contain a Chinese list comma" {
  stalls = stall_file(["A,3,,,", "B、1,3,,,"])
  expect run_on(stalls, vendor_file(["Al,tea,3,,,1,"]))
    == mistake(`stalls.csv:3: stall should be one name, with no comma or semicolon, not "B、1"`)
}

test "a Turkish capital doesn't make a product another one" {
  drinks = """
    Stall  Vendor   Sells   Got
    A      Al       içecek  choice 1
    B      (empty)
    C      Bo       içecek  none of their choices
    """
  fish = """
    Stall  Vendor   Sells  Got
    A      Al       balık  choice 1
    B      (empty)
    C      Bo       balik  none of their choices
    """
  expect run_on(b_beside_a, al_and_bo("İçecek", "içecek")) == bo_kept_away(drinks)
  expect run_on(b_beside_a, al_and_bo("balık", "BALIK")) == bo_kept_away(fish)
}

test "a Turkish capital doesn't make a vendor another one" {
  expect run_on(b_beside_a, vendor_file(["IŞIK,tea,3,,,2,", "ışık,jam,3,,,1,"]))
    == mistake(`vendors.csv:3: vendor "ışık" is already on line 2`)
}

test "a product keeps its sharp s or final sigma when it's printed" {
  rows = """
    Stall  Vendor   Sells            Got
    A      Al       süßwaren, καφές  choice 1
    B      (empty)
    C      Bo       süsswaren        none of their choices
    """
  vendors = al_and_bo("Süßwaren;καφές;SÜSSWAREN", "SÜSSWAREN")
  expect run_on(b_beside_a, vendors, "Klöße,süsswaren\nKLÖSSE,καφές\n")
    == warned(bo_kept_away(rows), [unsold_warning("klöße")])
}

// For each product, some ways to type it, and how each of those is printed.
const respellings: List<List<(Text, Text)>> = [
  [("Süßwaren", "süßwaren"), ("SÜSSWAREN", "süsswaren"), ("SU\u{308}ẞWAREN", "süßwaren")],
  [("καφές", "καφές"), ("ΚΑΦΈΣ", "καφές"), ("Καφέσ", "καφέσ")],
  [("Balık", "balık"), ("BALIK", "balik"), ("BALİK", "balik"), ("BALI\u{307}K", "balik")],
  [("ﬁg  Jam", "ﬁg jam"), ("\u{200b} FIG\u{a0}JAM", "fig jam")],
]

type Mention { product: Int, typed: Text, label: Text }

fn draw_mentions(edit rng: random.Rng) -> List<Mention> {
  List.filled_by(1 + rng.below(3), _ => {
    product = rng.below(respellings.size)
    (typed, label) = respellings[product][rng.below(respellings[product].size)]
    Mention { product, typed, label }
  })
}

fn as_typed(mentions: [Mention]) -> Text { mentions.map(mention => mention.typed).join(";") }

// How the first mention of each product is printed.
fn first_spellings(mentions: [Mention]) -> List<Text> {
  Set.of(mentions.map(mention => mention.product)).keys().filter_map(product => {
    mentions.first_where(mention => mention.product == product)?.label
  })
}

test "a product is printed as that vendor, that line or the third file first spelled it" {
  for seed in 0..300 {
    var rng = random.new(seed), warnings = ""
    (al, bo) = (draw_mentions(edit rng), draw_mentions(edit rng))
    lines = List.filled_by(3, _ => draw_mentions(edit rng))
    for at, line in lines {
      if first_spellings(line) is [lone] { warnings.add(alone_warning(at + 1, lone)) }
    }

    sold = (al + bo).map(mention => mention.product)
    unsold = lines.flat_map(line => line).filter(mention => not sold.has(mention.product))
    for product in first_spellings(unsold) { warnings.add(unsold_warning(product)) }

    competing = lines.map(line => as_typed(line)).join("\n")
    run = run_on(b_beside_a, al_and_bo(as_typed(al), as_typed(bo)), competing)
    expect run.stderr == warnings
    expect run.stdout.contains(" Al       {first_spellings(al).join(", ")}  ")
    expect run.stdout.contains(" Bo       {first_spellings(bo).join(", ")}  ")
  }
}

test "an invisible character doesn't spoil a yes, a no or a number" {
  stalls = stall_file(
    ["A,3\u{200b},\u{200b},no\u{200b},,", "B,3,yes\u{200b},\u{200b} ,,", "C,3,yes,,,yes\u{200b}"],
    ["closed"],
  )
  vendors =
    vendor_file(["Al,tea,3,\u{200b},\u{200b},\u{200e}2,A", "Bo,jam,\u{200b}3,\u{200b}yes,,1,C;B"])
  rows = """
    Stall  Vendor    Sells  Got
    A      Al        tea    choice 1
    B      Bo        jam    choice 2
    C      (closed)
    """
  missed = """
    Bo has B
      Choice 1: C is closed.
    """
  expect run_on(stalls, vendors) == printed("2 of 2", rows, missed)
}
