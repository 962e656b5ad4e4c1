// Words the outcomes for the manager: the assignment, the missed choices and the waiting list.
import printf
import unicode
import ./allocate { Obstacle, Outcome, explains_all_misses, explains_each_miss, layout_of }
import ./market { Market, Number, Pitch, Shortfall, StallId, VendorId, holder_of, joins_by_stall }

const max_names_listed = 4

// Joins items as in "a, b and c".
fn listed(items: [Text], conjunction: Str) -> Text {
  if items.size <= 1 { return items.join("") }
  "{items[..items.size - 1].join(", ")} {conjunction} {items[items.size - 1]}"
}

// Like `listed`, but ends a long list with a count.
fn shortlisted(names: [Text], conjunction: Str) -> Text {
  if names.size <= max_names_listed { return listed(names, conjunction) }
  shown = max_names_listed - 1
  rest = if conjunction == "or" { "one of " } else { "" }
  listed(names[..shown] + ["{rest}{names.size - shown} others"], conjunction)
}

fn width(frontage: Number) -> Text { frontage.text().without_trailing_zeros() }

fn pitch_name(market: Market, pitch: [StallId]) -> Text {
  pitch.map(stall => market.stalls[stall].name).join("+")
}

// Names vendors who rank ahead of this one, and says why they do.
fn ranked_ahead(market: Market, vendor: VendorId, others: [VendorId]) -> Text {
  ties = others.count(other => market.vendors[other].seniority == market.vendors[vendor].seniority)
  why = if ties == 0 {
    "more senior"
  } else if ties == others.size {
    "equally senior, but listed earlier"
  } else {
    "more senior, or listed earlier in a tie"
  }

  "{shortlisted(others.map(other => market.vendors[other].name), "or")} ({why})"
}

// Names vendors with guaranteed places, and says why they have them.
fn guaranteed(market: Market, vendors: [VendorId]) -> Text {
  var groups = List<Text>()
  for needs_power in [true, false] {
    names = vendors
      .filter(vendor => market.vendors[vendor].needs_power == needs_power)
      .map(vendor => market.vendors[vendor].name)
    why = if needs_power { "needs power" } else { "outranks a vendor who needs power" }
    if not names.is_empty() { groups.push("{shortlisted(names, "or")} ({why})") }
  }

  listed(groups, "or")
}

fn needs(market: Market, vendor: VendorId) -> Text {
  details = market.vendors[vendor]
  var items: List<Text> = ["a frontage of {width(details.frontage)}"]
  if details.needs_power { items.push("power") }
  if details.needs_water { items.push("water") }
  listed(items, "and")
}

// The stalls that are too narrow for the vendor, but have a join.
fn needing_joins(market: Market, vendor: VendorId) -> List<StallId> {
  joins = joins_by_stall(market.stalls)
  List.filled_by(joins.size, id => StallId(id)).filter(id => {
    joins[id].size > 0 and market.stalls[id].lacks(:frontage, market.vendors[vendor])
  })
}

// The pitches that meet the vendor's needs, whether they're open or closed.
fn suitable_pitches(market: Market, vendor: VendorId) -> List<Pitch> {
  market.pitches().filter(pitch => market.suits(pitch, market.vendors[vendor]))
}

// What a waiting vendor's reason calls a place.
fn place_noun(market: Market, vendor: VendorId) -> Str {
  if needing_joins(market, vendor).is_empty() { "stall" } else { "pitch" }
}

// Finishes a sentence that begins with the name of the stall that they wanted, or with "Making
// room".
fn consequence(market: Market, vendor: VendorId, obstacle: Obstacle) -> Text {
  match obstacle {
    :unsuitable => "doesn't meet their needs"
    :taken(holder) => "went to {ranked_ahead(market, vendor, [holder])}"
    :beside(rival) => "is next to a competitor, {ranked_ahead(market, vendor, [rival])}"
    :seniors(others) => "would cost {ranked_ahead(market, vendor, others)} a place or a choice"
    :reserved(others) => "would strand {guaranteed(market, others)}"
    :undecided => "might be possible, but the search reached its limit without finding a way"
    :unconfirmed(apparent) => {
      "{consequence(market, vendor, apparent)}, but that rests on a search that reached its limit"
    }
  }
}

fn missed_reason(market: Market, vendor: VendorId, choice: StallId, obstacle: Obstacle) -> Text {
  stall = market.stalls[choice]
  if obstacle is not :unsuitable {
    return "{stall.name} {consequence(market, vendor, obstacle)}."
  }

  if stall.is_closed { return "{stall.name} is closed." }
  if needing_joins(market, vendor).has(choice) {
    has_closed_pitch = suitable_pitches(market, vendor).any(pitch => pitch.has(choice))
    noun = if has_closed_pitch { "open pitch" } else { "pitch" }
    return "{stall.name} is in no {noun} with {needs(market, vendor)}."
  }

  faults = Shortfall.all.filter(need => stall.lacks(need, market.vendors[vendor]))
  "{stall.name} {listed(faults.map(need => copy need.phrase), "and")}."
}

// Says what became of the pitches that would have suited a waiting vendor.
fn lack_of_room(market: Market, layout: [Pitch?], vendor: VendorId) -> Text {
  var taken = List<Text>(), empty = List<Text>(), closed = List<Text>()
  for pitch in suitable_pitches(market, vendor) {
    name = pitch_name(market, pitch)
    if market.is_closed(pitch) {
      closed.push(name)
    } else if pitch.any(stall => holder_of(layout, stall) is not none) {
      taken.push(name)
    } else {
      empty.push(name)
    }
  }

  var fates = List<Text>()
  if not taken.is_empty() { fates.push("taken ({shortlisted(taken, "and")})") }
  if not empty.is_empty() {
    fates.push("next to a competitor ({shortlisted(empty, "and")})")
  }

  if not closed.is_empty() { fates.push("closed ({shortlisted(closed, "and")})") }
  "Every {place_noun(market, vendor)} with {needs(market, vendor)} is {listed(fates, "or")}."
}

fn waiting_reason(
  market: Market,
  layout: [Pitch?],
  vendor: VendorId,
  obstacle: Obstacle,
) -> List<Text> {
  claim result.size > 0

  if suitable_pitches(market, vendor).is_empty() {
    return ["No {place_noun(market, vendor)} has {needs(market, vendor)}."]
  }

  // Nobody is in their way if all those pitches are closed.
  if obstacle is :unsuitable { return [lack_of_room(market, layout, vendor)] }
  [lack_of_room(market, layout, vendor), "Making room {consequence(market, vendor, obstacle)}."]
}

fn choice_label(market: Market, vendor: VendorId, pitch: [StallId]) -> Text {
  choices = market.vendors[vendor].choices
  rank = market.vendors[vendor].choices_missed(pitch)
  if rank < choices.size { return "choice {rank + 1}" }
  if choices.is_empty() { "no preference" } else { "none of their choices" }
}

fn assignment_row(market: Market, layout: [Pitch?], stall: StallId) -> List<Text> {
  name = market.stalls[stall].name
  if market.stalls[stall].is_closed { return [name, "(closed)"] }
  vendor = holder_of(layout, stall) else return [name, "(empty)"]
  pitch = layout[vendor] else panic("a stall's holder has a pitch")
  details = market.vendors[vendor]
  [name, details.name, details.products.values().join(", "), choice_label(market, vendor, pitch)]
}

fn assignment_rows(market: Market, layout: [Pitch?]) -> List<List<Text>> {
  proved require market.allows(layout)

  // Each stall has a row, which names the vendor who was given it, or says it's closed or empty.
  claim result.size == market.stalls.size
  claim every s, row in result {
    row.size >= 2
      and row[0] == market.stalls[s].name
      and if market.stalls[s].is_closed {
        row[1] == "(closed)"
      } else {
        layout.any(place => place is some(pitch) and pitch.has(s)) or row[1] == "(empty)"
      }
  }

  claim every v, place in layout {
    if place is some(pitch) {
      every s in pitch { result[s][1] == market.vendors[v].name }
    }
  }

  List.filled_by(market.stalls.size, stall => assignment_row(market, layout, stall))
}

// Names come from the files, so they mustn't be able to add a line or control the terminal.
fn section(title: Str, lines: [Text]) -> Text {
  body = lines.map(line => "{printf.replace_control_chars(line)}\n").join("")
  "\n{title}\n{if lines.is_empty() { "(nobody)\n" } else { body }}"
}

// The lines about one vendor under "MISSED FIRST CHOICES".
fn missed_entry(market: Market, vendor: VendorId, outcome: Outcome) -> List<Text> {
  proved require vendor < market.vendors.size
  proved require explains_each_miss(market.vendors[vendor], outcome)

  // Whoever is placed but misses their first choice is named, with a line for each better choice.
  spec choices = market.vendors[vendor].choices
  claim if outcome is :placed(pitch, _) and choices.size > 0 and not pitch.has(choices[0]) {
    result.size == 1 + (choices.find_where(choice => pitch.has(choice)) else choices.size)
      and result[0] == "{market.vendors[vendor].name} has {pitch_name(market, pitch)}"
  } else {
    result.is_empty()
  }

  :placed(pitch, missed) = outcome else return []
  if missed.is_empty() { return [] }
  details = market.vendors[vendor]
  ["{details.name} has {pitch_name(market, pitch)}"] + List.filled_by(missed.size, rank => {
    "  Choice {rank + 1}: {missed_reason(market, vendor, details.choices[rank], missed[rank])}"
  })
}

// Those of the first `count` vendors who have to wait.
spec fn waiting_among(outcomes: [Outcome], count: Int) -> [Int] {
  range_list(0, count).filter(v => outcomes.get(v) is some(:waiting(_)))
}

// The lines about each waiting vendor.
fn waiting_entries(market: Market, outcomes: [Outcome]) -> List<List<Text>> {
  proved require outcomes.size == market.vendors.size

  // Just those who have no stall are listed, by rank, and each has a reason below their name.
  spec waiting = waiting_among(outcomes, outcomes.size)
  claim result.size == waiting.size
  claim every i, entry in result {
    entry.size >= 2 and entry[0] == "{i + 1}. {market.vendors[waiting[i]].name}"
  }

  layout = layout_of(outcomes)
  var entries = List<List<Text>>()
  for vendor, outcome in outcomes {
    invariant entries.size == waiting_among(outcomes, vendor).size
    invariant every i, entry in entries {
      entry.size >= 2
        and entry[0] == "{i + 1}. {market.vendors[waiting_among(outcomes, vendor)[i]].name}"
    }

    :waiting(obstacle) = outcome else continue
    reason = waiting_reason(market, layout, vendor, obstacle).map(line => "  {line}")
    entries.push(["{entries.size + 1}. {market.vendors[vendor].name}"] + reason)
  }

  entries
}

pub fn render(market: Market, outcomes: [Outcome]) -> Text uses nothing {
  proved require market.allows(layout_of(outcomes))
  proved require explains_all_misses(market.vendors, outcomes)

  heading: List<Text> = ["Stall", "Vendor", "Sells", "Got"]
  rows = assignment_rows(market, layout_of(outcomes))
  missed = List.filled_by(outcomes.size, vendor => missed_entry(market, vendor, outcomes[vendor]))
  waiting = waiting_entries(market, outcomes)

  "STALL ASSIGNMENT ({outcomes.size - waiting.size} of {outcomes.size} placed)\n"
    + unicode.format_table([heading] + rows, [])
    + section("MISSED FIRST CHOICES", missed.flat_map(entry => entry))
    + section("WAITING LIST", waiting.flat_map(entry => entry))
}
