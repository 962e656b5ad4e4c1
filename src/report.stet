// Words the outcomes for the manager: the assignment, the missed choices and the waiting list.
import printf
import unicode
import ./allocate { Obstacle, Outcome, layout_of }
import ./market { Market, Number, Shortfall, StallId, VendorId }

const max_names_listed = 4

// Joins items as in "a, b and c".
fn listed(items: [Text], conjunction: Str) -> Text {
  if items.size <= 1 { return items.join("") }
  "{items[..items.size - 1].join(", ")} {conjunction} {items[items.size - 1]}"
}

// Like `listed`, but ends a long list with a count.
fn shortlisted(names: [Text], conjunction: Str) -> Text {
  if names.size <= max_names_listed { return listed(names, conjunction) }
  shown = max_names_listed - 1
  rest = if conjunction == "or" { "one of " } else { "" }
  listed(names[..shown] + ["{rest}{names.size - shown} others"], conjunction)
}

fn width(frontage: Number) -> Text { frontage.text().without_trailing_zeros() }

// Names vendors who rank ahead of this one, and says why they do.
fn ranked_ahead(market: Market, vendor: VendorId, others: [VendorId]) -> Text {
  ties = others.count(other => market.vendors[other].seniority == market.vendors[vendor].seniority)
  why = if ties == 0 {
    "more senior"
  } else if ties == others.size {
    "equally senior, but listed earlier"
  } else {
    "more senior, or listed earlier in a tie"
  }

  "{shortlisted(others.map(other => market.vendors[other].name), "or")} ({why})"
}

// Names vendors with guaranteed places, and says why they have them.
fn guaranteed(market: Market, vendors: [VendorId]) -> Text {
  var groups = List<Text>()
  for needs_power in [true, false] {
    names = vendors
      .filter(vendor => market.vendors[vendor].needs_power == needs_power)
      .map(vendor => market.vendors[vendor].name)
    why = if needs_power { "needs power" } else { "outranks a vendor who needs power" }
    if not names.is_empty() { groups.push("{shortlisted(names, "or")} ({why})") }
  }

  listed(groups, "or")
}

fn needs(market: Market, vendor: VendorId) -> Text {
  details = market.vendors[vendor]
  var items: List<Text> = ["a frontage of {width(details.frontage)}"]
  if details.needs_power { items.push("power") }
  if details.needs_water { items.push("water") }
  listed(items, "and")
}

// Finishes a sentence that begins with the name of the stall that they wanted, or with "Making
// room".
fn consequence(market: Market, vendor: VendorId, obstacle: Obstacle) -> Text {
  match obstacle {
    :unsuitable => "doesn't meet their needs"
    :taken(holder) => "went to {ranked_ahead(market, vendor, [holder])}"
    :beside(rival) => "is next to a competitor, {ranked_ahead(market, vendor, [rival])}"
    :seniors(others) => "would cost {ranked_ahead(market, vendor, others)} a place or a choice"
    :reserved(others) => "would strand {guaranteed(market, others)}"
    :undecided => "might be possible, but the search reached its limit without finding a way"
    :unconfirmed(apparent) => {
      "{consequence(market, vendor, apparent)}, but that rests on a search that reached its limit"
    }
  }
}

fn missed_reason(market: Market, vendor: VendorId, choice: StallId, obstacle: Obstacle) -> Text {
  stall = market.stalls[choice]
  if obstacle is not :unsuitable {
    return "{stall.name} {consequence(market, vendor, obstacle)}."
  }

  faults = Shortfall.all.filter(need => stall.lacks(need, market.vendors[vendor]))
  "{stall.name} {listed(faults.map(need => copy need.phrase), "and")}."
}

// Says what became of the stalls that would have suited a waiting vendor.
fn lack_of_room(market: Market, layout: [StallId?], vendor: VendorId) -> Text {
  var taken = List<Text>(), empty = List<Text>()
  for id, stall in market.stalls {
    if not stall.suits(market.vendors[vendor]) { continue }
    if layout.has(id) { taken.push(stall.name) } else { empty.push(stall.name) }
  }

  var fates = List<Text>()
  if not taken.is_empty() { fates.push("taken ({shortlisted(taken, "and")})") }
  if not empty.is_empty() {
    fates.push("next to a competitor ({shortlisted(empty, "and")})")
  }

  "Every stall with {needs(market, vendor)} is {listed(fates, "or")}."
}

fn waiting_reason(
  market: Market,
  layout: [StallId?],
  vendor: VendorId,
  obstacle: Obstacle,
) -> List<Text> {
  if obstacle is :unsuitable { return ["No stall has {needs(market, vendor)}."] }
  [lack_of_room(market, layout, vendor), "Making room {consequence(market, vendor, obstacle)}."]
}

fn choice_label(market: Market, vendor: VendorId, stall: StallId) -> Text {
  choices = market.vendors[vendor].choices
  if choices.find(stall) is some(rank) { return "choice {rank + 1}" }
  if choices.is_empty() { "no preference" } else { "none of their choices" }
}

fn assignment_table(market: Market, layout: [StallId?]) -> Text {
  var rows: List<List<Text>> = [["Stall", "Vendor", "Sells", "Got"]]
  for id, stall in market.stalls {
    if layout.find(id) is some(vendor) {
      details = market.vendors[vendor]
      rows.push([
        stall.name,
        details.name,
        details.products.join(", "),
        choice_label(market, vendor, id),
      ])
    } else {
      rows.push([stall.name, "(empty)"])
    }
  }

  unicode.format_table(rows, [])
}

// Names come from the files, so they mustn't be able to add a line or control the terminal.
fn section(title: Str, lines: [Text]) -> Text {
  body = lines.map(line => "{printf.replace_control_chars(line)}\n").join("")
  "\n{title}\n{if lines.is_empty() { "(nobody)\n" } else { body }}"
}

pub fn render(market: Market, outcomes: [Outcome]) -> Text {
  layout = layout_of(outcomes)
  var missed_lines = List<Text>(), waiting_lines = List<Text>(), waiting = 0
  for vendor, outcome in outcomes {
    details = market.vendors[vendor]
    match outcome {
      :placed(stall, missed) => {
        if missed.is_empty() { continue }
        missed_lines.push("{details.name} has {market.stalls[stall].name}")
        for rank, obstacle in missed {
          reason = missed_reason(market, vendor, details.choices[rank], obstacle)
          missed_lines.push("  Choice {rank + 1}: {reason}")
        }
      }
      :waiting(obstacle) => {
        waiting += 1
        waiting_lines.push("{waiting}. {details.name}")
        for line in waiting_reason(market, layout, vendor, obstacle) {
          waiting_lines.push("  {line}")
        }
      }
    }
  }

  "STALL ASSIGNMENT ({outcomes.size - waiting} of {outcomes.size} placed)\n"
    + assignment_table(market, layout)
    + section("MISSED FIRST CHOICES", missed_lines)
    + section("WAITING LIST", waiting_lines)
}
