// Reads a printed report as the manager would, and holds each sentence against the market. It sees
// only the text, and shares no code with src/report.stet.
import ./market { Market, Pitch, Stall, StallId, Vendor, VendorId }
import ./samples { Demand, any_stall_for, can_fit, every_pitch_for, owed, placed }

const undecided = "might be possible, but the search reached its limit without finding a way"
const unconfirmed = ", but that rests on a search that reached its limit"

type Audit { market: read Market, layout: List<Pitch?> }

fn reopened(market: Market) -> Market {
  stalls = market.stalls.map(stall => Stall { ..stall, is_closed: false })
  Market(stalls, market.vendors, market.competing)
}

// Checks the whole report, and returns the layout that it shows.
pub fn check_report(market: Market, report: Str) -> List<Pitch?> {
  [assignment, missed, waiting] = report.split_text("\n\n").list() else panic("three sections")
  audit = Audit { market, layout: read_assignment(market, assignment.lines()) }
  audit.check_missed_choices(missed.lines())
  audit.check_waiting_list(waiting.lines())
  audit.layout
}

fn after(prefix: Str, text: Str) -> Str {
  text.strip_prefix(prefix) else panic("\"{text}\" should start with \"{prefix}\"")
}

fn between(prefix: Str, suffix: Str, text: Str) -> Str? {
  (try text.strip_prefix(prefix)).strip_suffix(suffix)
}

fn cells_of(line: Str) -> List<Text> {
  line.split_text("  ").filter(cell => not cell.is_blank()).map(cell => copy cell.trim())
}

fn read_assignment(market: Market, lines: [Str]) -> List<Pitch?> {
  expect lines.size == 2 + market.stalls.size
  expect cells_of(lines[1]) == ["Stall", "Vendor", "Sells", "Got"]
  var layout = List<Pitch?>.filled(market.vendors.size, none)
  rows = lines[2..].map(line => cells_of(line))
  for stall, cells in rows {
    expect cells[0] == market.stalls[stall].name
    expect (cells[1..] == ["(closed)"]) == market.stalls[stall].is_closed
    if cells[1..] == ["(empty)"] or cells[1..] == ["(closed)"] { continue }

    vendor = market.vendors.find_where(each => each.name == cells[1]) else panic("a real vendor")
    if edit layout[vendor] is some(pitch) { pitch.push(stall) } else { layout[vendor] = [stall] }
  }

  for vendor, details in market.vendors {
    pitch = layout[vendor] else continue
    got: Text = match details.choices.find_where(stall => pitch.has(stall)) {
      some(rank) => "choice {rank + 1}"
      none => if details.choices.is_empty() { "no preference" } else { "none of their choices" }
    }

    for stall in pitch {
      expect rows[stall][2..] == [details.products.values().join(", "), got]
    }
  }

  expect lines[0] == "STALL ASSIGNMENT ({placed(layout).size} of {layout.size} placed)"
  expect market.allows(layout)
  layout
}

// The lines below a section's title.
fn entries(title: Str, lines: [Str]) -> List<Text> {
  expect lines.size >= 2 and lines[0] == title
  if lines[1..] == ["(nobody)"] { [] } else { lines[1..].map(line => copy line) }
}

fn Audit.name_of(self, pitch: Pitch) -> Text {
  pitch.map(stall => @market.stalls[stall].name).join("+")
}

fn Audit.holds(self, vendor: VendorId, stall: StallId) -> Bool {
  @layout[vendor] is some(pitch) and pitch.has(stall)
}

fn Audit.check_missed_choices(self, section: [Str]) {
  var lines = entries("MISSED FIRST CHOICES", section)
  for vendor, details in @market.vendors {
    given = @layout[vendor] else continue
    for rank, choice in details.choices {
      if given.has(choice) { break }
      if rank == 0 {
        expect lines.remove(0) == "{details.name} has {@name_of(given)}"
      }

      line = lines.remove(0)
      reason = after("  Choice {rank + 1}: {@market.stalls[choice].name} ", line)
      faults = faults_of(@market.stalls[choice], details)
      if @market.stalls[choice].is_closed {
        expect reason == "is closed."
      } else if can_fit(@market, [(vendor, choice)]) {
        expect @is_true((vendor, choice), reason)
      } else if can_fit(reopened(@market), [(vendor, choice)]) {
        expect reason == "is in no open pitch with {needs_of(details)}."
      } else if @is_narrow_with_a_join(choice, details) {
        expect reason == "is in no pitch with {needs_of(details)}."
      } else {
        expect reason.ends_with(".") and items_of(reason.trim_suffix("."), "and") == faults
      }
    }
  }

  expect lines.is_empty()
}

fn Audit.is_narrow_with_a_join(self, stall: StallId, vendor: Vendor) -> Bool {
  @market.stalls[stall].frontage < vendor.frontage
    and (@market.stalls[stall].joins.size > 0
      or @market.stalls.any(other => other.joins.has(stall)))
}

fn needs_of(vendor: Vendor) -> Text {
  "a frontage of {vendor.frontage.text().without_trailing_zeros()}"
    + utilities(vendor.needs_power, vendor.needs_water)
}

fn faults_of(stall: Stall, vendor: Vendor) -> List<Text> {
  var faults = List<Text>()
  if stall.frontage < vendor.frontage { faults.push("is too narrow") }
  if vendor.needs_power and not stall.has_power { faults.push("has no power") }
  if vendor.needs_water and not stall.has_water { faults.push("has no water") }
  faults
}

fn Audit.check_waiting_list(self, section: [Str]) {
  var lines = entries("WAITING LIST", section), position = 0
  for vendor, details in @market.vendors {
    if @layout[vendor] is not none { continue }
    position += 1
    expect lines.remove(0) == "{position}. {details.name}"

    needs = needs_of(details)
    suitable = every_pitch_for(reopened(@market), vendor)
    narrow = List.filled_by(@market.stalls.size, stall => @is_narrow_with_a_join(stall, details))
    noun = if narrow.has(true) { "pitch" } else { "stall" }
    line = lines.remove(0)
    if suitable.is_empty() {
      expect line == "  No {noun} has {needs}."
      continue
    }

    @check_fates(vendor, suitable, after("  Every {noun} with {needs} is ", line))
    if not can_fit(@market, [(vendor, none)]) { continue }
    expect @is_true((vendor, none), after("  Making room ", lines.remove(0)))
  }

  expect lines.is_empty()
}

table utilities(needs_power: Bool, needs_water: Bool) -> Str {
  false | false => ""
  true  | false => " and power"
  false | true  => " and water"
  true  | true  => ", power and water"
}

// Checks a phrase such as "taken (A and C), next to a competitor (B) or closed (D)."
fn Audit.check_fates(self, vendor: VendorId, suitable: [Pitch], fates: Str) {
  var unexplained = copy suitable
  expect fates.ends_with(").")
  for fate in fates.trim_suffix(").").replace("), ", ") or ").split_text(") or ") {
    (what, some(names)) = fate.cut_text(" (") else panic("a fate names its stalls")
    var pitches = unexplained.filter(pitch => pitch.any(stall => match what {
      "taken" => placed(@layout).any(holder => @holds(holder, stall))
      "next to a competitor" => placed(@layout).any(rival => @is_beside(vendor, stall, rival))
      "closed" => @market.stalls[stall].is_closed
      else => false
    }))

    // A closed pitch isn't blamed on any vendor.
    pitches.retain(
      pitch => what == "closed" or pitch.all(stall => not @market.stalls[stall].is_closed)
    )
    expect lists(names, "and", pitches.map(pitch => @name_of(pitch)))
    unexplained.retain(pitch => not pitches.has(pitch))
  }

  expect unexplained.is_empty()
}

fn Audit.is_beside(self, vendor: VendorId, stall: StallId, rival: VendorId) -> Bool {
  @layout[rival] is some(theirs)
    and not theirs.has(stall)
    and theirs.any(other => @market.are_neighbors(stall, other))
    and @market.are_competitors(vendor, rival)
}

// The items of a phrase such as "a, b and c".
fn items_of(phrase: Str, conjunction: Str) -> List<Text> {
  (first, some(last)) = phrase.cut_text(" {conjunction} ") else return [phrase]
  first.split_text(", ").map(item => copy item) + [last]
}

// Whether the phrase names just these, though it may end with a count of the last of them.
fn lists(phrase: Str, conjunction: Str, names: [Text]) -> Bool {
  items = items_of(phrase, conjunction)
  shown = items.size - 1
  count = between(if conjunction == "or" { "one of " } else { "" }, " others", items[shown])
    else return items == names
  count.to_int() == names.size - shown and names.first_items(shown) == items[..shown]
}

// Every group of these vendors that a phrase such as "Al, Bo, Cy or one of 2 others" could mean.
fn Audit.groups_meant(self, phrase: Str, vendors: [VendorId]) -> List<List<VendorId>> {
  var groups: List<List<VendorId>> = [[]]
  for vendor in vendors { groups = groups + groups.map(group => group + [vendor]) }
  groups.filter(group => lists(phrase, "or", group.map(vendor => @market.vendors[vendor].name)))
}

// The same for placed seniors, as in "Al or Bo (more senior)", where the brackets have to be true.
fn Audit.seniors_meant(self, vendor: VendorId, phrase: Str) -> List<List<VendorId>> {
  (names, some(why)) = phrase.cut_text(" (") else return []
  own = @market.vendors[vendor].seniority
  @groups_meant(names, placed(@layout[..vendor])).filter(group => {
    has_senior = group.any(other => @market.vendors[other].seniority > own)
    has_tie = group.any(other => @market.vendors[other].seniority == own)
    match why {
      "more senior)" => not has_tie
      "equally senior, but listed earlier)" => not has_senior
      "more senior, or listed earlier in a tie)" => has_senior and has_tie
      else => false
    }
  })
}

// The same for placed juniors, as in "Cy (needs power) or Bo (outranks a vendor who needs power)".
fn Audit.juniors_meant(self, vendor: VendorId, phrase: Str) -> List<List<VendorId>> {
  juniors = placed(@layout).filter(other => other > vendor)
  powered = juniors.filter(other => @market.vendors[other].needs_power)
  var groups: List<List<VendorId>> = [[]]
  for part in (phrase.strip_suffix(")") else return []).split_text(") or ") {
    (names, some(why)) = part.cut_text(" (") else return []
    more = @groups_meant(names, juniors.filter(junior => match why {
      "needs power" => powered.has(junior)
      "outranks a vendor who needs power" => {
        not powered.has(junior) and powered.any(other => other > junior)
      }
      else => false
    }))

    groups = groups.flat_map(group => more.map(others => group + others))
  }

  groups
}

// Whether the end of a sentence, such as "went to Al (more senior).", is why the wish was refused.
fn Audit.is_true(self, wish: Demand, sentence: Str) -> Bool {
  (vendor, wanted) = wish
  reason = (sentence.strip_suffix(".") else return false).trim_suffix(unconfirmed)
  if reason.strip_prefix("went to ") is some(phrase) {
    return @seniors_meant(vendor, phrase).any(group => {
      group.size == 1 and wanted is some(stall) and @holds(group[0], stall)
    })
  }

  if reason.strip_prefix("is next to a competitor, ") is some(phrase) {
    return @seniors_meant(vendor, phrase).any(group => {
      group.size == 1 and wanted is some(stall) and @is_beside(vendor, stall, group[0])
    })
  }

  if between("would cost ", " a place or a choice", reason) is some(phrase) {
    return @seniors_meant(vendor, phrase)
      .any(group => { not can_fit(@market, [wish] + owed(@market, @layout, group)) })
  }

  if reason.strip_prefix("would strand ") is some(phrase) {
    granted = [wish] + owed(@market, @layout, placed(@layout[..vendor]))
    return (sentence.contains(unconfirmed) or can_fit(@market, granted))
      and @juniors_meant(vendor, phrase)
        .any(group => { not can_fit(@market, granted + any_stall_for(group)) })
  }

  reason == undecided
}
