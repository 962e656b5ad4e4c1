import ./csv_files { market_of, stall_file, vendor_file }
import ./market { Stall }
import ./model
import ./samples {
  Demand, any_stall_for, can_fit, can_pick, every_pitch_for, owed, placed, sample_markets,
  small_market,
}
import ./search { low_limits }

// Stalls are "name,frontage,power,water,neighbors", and vendors, with the most senior first, are
// "name,sells,frontage,power,water,prefers". Returns each vendor's pitch, or "-" if they wait.
fn stalls_given(
  stalls: [Str],
  vendors: [Str],
  competing: Str = "",
  limits: Limits? = none,
) -> Text {
  market = market_of(
    stall_file(stalls),
    "seniority,vendor,sells,frontage,power,water,prefers\n{vendors.map(v => "1,{v}\n").join("")}",
    competing,
  )

  pitch_names(market, limits)
}

fn pitch_names(market: Market, limits: Limits?) -> Text {
  layout_of(allocate(market, limits))
    .map(place => place.map(pitch => pitch.map(id => market.stalls[id].name).join("+")) else "-")
    .join(" ")
}

test "the senior vendor gets a contested stall, and the junior one their next choice" {
  expect stalls_given(["A,3,,,", "B,3,,,", "C,3,,,"], ["Al,jam,3,,,B", "Bo,tea,3,,,B;C;A"]) == "B C"
}

test "a senior vendor with no preference moves over for a junior one" {
  expect stalls_given(["A,3,,,", "B,3,,,"], ["Al,jam,3,,,", "Bo,tea,3,,,A"]) == "B A"
}

test "a junior vendor's preference never costs a senior one their place" {
  expect stalls_given(["A,4,,,", "B,3,,,"], ["Al,jam,4,,,", "Bo,tea,3,,,A"]) == "A B"
}

test "a senior vendor keeps their preference though a junior one needs its water" {
  expect stalls_given(["A,3,,yes,", "B,3,,,"], ["Al,jam,3,,,A", "Bo,fish,3,,yes,"]) == "A -"
}

test "competitors take the ends of a row, with someone else between them" {
  expect stalls_given(
    ["B,3,,,A;C", "A,3,,,", "C,3,,,"],
    ["Al,tea,3,,,", "Bo,coffee,3,,,C", "Cy,tea,3,,,", "Di,jam,3,,,"],
    "tea,coffee",
  ) == "A C - B"
}

test "a senior vendor gives up a powered stall if both can then be placed" {
  expect stalls_given(["A,3,yes,,", "B,3,,,"], ["Al,jam,3,,,A", "Bo,pies,3,yes,,"]) == "B A"
}

test "a senior vendor keeps a powered stall if no arrangement fits both, or nobody needs it" {
  expect stalls_given(["A,4,yes,,", "B,3,,,"], ["Al,jam,4,,,A", "Bo,pies,3,yes,,"]) == "A -"
  expect stalls_given(["A,3,yes,,", "B,3,yes,,"], ["Al,jam,3,,,A", "Bo,pies,3,yes,,A"]) == "A B"
}

test "a senior vendor can't strand a competitor by choosing the stall next to the power" {
  expect stalls_given(["A,3,yes,,B", "B,3,,,C", "C,3,,,"], ["Al,tea,3,,,B", "Bo,tea,3,yes,,"])
    == "C A"
}

test "it's the more junior of two vendors who gives way" {
  expect stalls_given(
    ["A,3,yes,,", "B,3,yes,,", "C,3,,,"],
    ["Al,jam,3,,,A", "Bo,tea,3,,,B", "Cy,pies,3,yes,,"],
  ) == "A C B"
}

test "a vendor who gave way for power still gets their next choice ahead of a junior" {
  expect stalls_given(
    ["A,3,yes,,", "B,3,,yes,", "C,3,,,"],
    ["Al,jam,3,,,A;B", "Bo,fish,3,,yes,B", "Cy,pies,3,yes,,"],
  ) == "B - A"
}

test "saving a stall for power doesn't strand someone else if all of them can fit" {
  expect stalls_given(
    ["A,3,yes,,", "B,3,yes,yes,", "C,3,,,"],
    ["Al,jam,3,,,A", "Bo,fish,3,,yes,", "Cy,pies,3,yes,,"],
  ) == "C B A"
}

test "a lower choice can't undo what a higher one was given up for" {
  stalls = ["A,3,yes,,", "B,3,yes,yes,", "C,3,,,"]
  juniors: List<Str> = ["Bo,fish,3,,yes,", "Cy,pies,3,yes,,"]
  expect stalls_given(stalls, ["Al,jam,3,,,A;B"] + juniors) == "C B A"

  // With nothing given up, Bo has no guarantee.
  expect stalls_given(stalls, ["Al,jam,3,,,{each("B", "B;A")}"] + juniors) == "B - A"
}

test "a stall that's given up for power goes to the vendor who needs power" {
  expect stalls_given(
    ["A,3,yes,yes,", "B,3,,,"],
    ["Al,jam,3,,,A", "Bo,fish,3,,yes,", "Cy,pies,3,yes,,"],
  ) == "B - A"
}

test "a place isn't held for a junior who needs power, against a senior who needs it too" {
  expect stalls_given(
    ["A,4,yes,,B;C", "B,3,,,", "C,3,yes,,", "D,3,,,"],
    ["Al,jam,3,,,B", "Bo,jam,4,,,", "Cy,pies,4,yes,,", "Di,pies,3,yes,,"],
  ) == "B - A -"
}

test "a choice gives way for a vendor who needs power, though a junior then has to wait" {
  expect stalls_given(
    ["A,3,yes,,B;C", "B,3,,,", "C,3,,,B;D", "D,3,,,"],
    ["Al,jam,3,,,C", "Bo,jam,3,,,", "Cy,jam,3,yes,,", "Di,pies,3,yes,,"],
  ) == "D - A -"
}

test "a choice that strands a vendor who needs power is refused, even if fewer are then placed" {
  stalls = ["A,2,yes,yes,B", "B,3,,yes,", "C,3,yes,,"]
  juniors: List<Str> = ["Bo,jam,2,,yes,", "Cy,jam,2,yes,yes,", "Di,pies,2,yes,,"]
  expect stalls_given(stalls, ["Al,jam,3,,,B"] + juniors) == "C - A -"
  expect stalls_given(stalls, ["Al,jam,3,,,"] + juniors) == "C B - A"
}

// The next three cases are too rare for the generated markets to be relied on to have them.
test "when a guarantee is withdrawn, so is one that was made for its sake" {
  expect stalls_given(
    ["A,3,,,", "B,4,yes,yes,", "C,4,,,", "D,3,yes,yes,C"],
    [
      "Al,jam,3,,,C;D", "Bo,jam,3,,,D;B", "Cy,tea,4,,,", "Di,jam,3,,yes,", "Ed,tea,3,yes,,",
      "Fay,tea,4,yes,,",
    ],
  ) == "C A - - D B"
}

test "when a guarantee is withdrawn, the other juniors who need power get theirs afresh" {
  expect stalls_given(
    ["A,3,yes,yes,", "B,4,yes,yes,A", "C,3,yes,yes,B", "D,3,yes,,A;B"],
    [
      "Al,jam,3,,yes,B", "Bo,jam,3,,,C;A", "Cy,tea,4,,,", "Di,pies,4,yes,,", "Ed,tea,3,yes,,",
      "Fay,pies,3,yes,,", "Gus,fish,3,yes,,",
    ],
  ) == "A - - B D - C"
}

test "when a guarantee is withdrawn, a senior who had none doesn't gain one" {
  expect stalls_given(
    ["A,3,yes,,", "B,4,,,", "C,3,yes,,A", "D,4,,yes,A;B;C"],
    [
      "Al,jam,3,,,D;A;C", "Bo,jam,3,,,A;C", "Cy,tea,3,,yes,", "Di,tea,3,yes,,",
      "Ed,jam,3,yes,,A;C", "Fay,pies,3,yes,,B;A",
    ],
  ) == "B - D - A C"
}

test "vendors shuffle along to leave a powered stall free" {
  expect stalls_given(["A,4,yes,,", "B,4,,,", "C,3,,yes,"], ["Al,jam,3,,,", "Bo,rugs,4,,,"])
    == "C B"
}

test "a long row takes a competitor in every other stall, and the rest get a firm reason" {
  var stalls = stall_file(["S0,3,,,"]), vendors = vendor_file([])
  for id in 1..61 { stalls.add("\nS{id},3,,,S{id - 1}") }
  for id in 0..40 { vendors.add("\nV{id},tea,3,,,1,") }

  outcomes = allocate(market_of(stalls, vendors))
  expect outcomes[..31].all(outcome => outcome is :placed(_, _))
  expect outcomes[31..].all(outcome => outcome is :waiting(:seniors(_)))
}

test "nobody waits in a market of 80 stalls that has room for everyone" {
  expect layout_of(allocate(samples.full_market(0, 80))).all(place => place is not none)
}

test "in a large market with room for every vendor and every choice, nobody is refused anything" {
  set_time_limit(120s)
  stall_count = each(40, 70, 100)
  for seed in 0..15 {
    outcomes = allocate(samples.full_market(seed, stall_count))
    expect outcomes.all(outcome => outcome is :placed(_, missed) and missed.is_empty())
  }
}

// Whether those of the vendors who have no demand yet could be placed as well.
fn leaves_room(market: Market, demands: [Demand], vendors: [VendorId]) -> Bool {
  others = Set.of(vendors).keys().filter(vendor => demands.all(((other, _)) => other != vendor))
  can_fit(market, demands + any_stall_for(others))
}

// The senior got a choice, and no shifting of anyone's pitch would make room for the wish. If they
// have just the stall that they chose, they're enough to rule it out.
fn check_stands_in_the_way(market: Market, layout: [Pitch?], wish: Demand, senior: VendorId) {
  [(_, some(choice))] = owed(market, layout, [senior]) else panic("they got a choice")
  others: List<VendorId> = if layout[senior] == [choice] {
    [senior]
  } else {
    placed(layout[..wish.0])
  }

  expect senior < wish.0 and not can_fit(market, owed(market, layout, others) + [wish])
}

fn check_obstacle(market: Market, layout: [Pitch?], wish: Demand, obstacle: Obstacle) {
  (vendor, wanted) = wish
  match obstacle {
    :undecided | :unconfirmed(_) => panic("only a firm reason can be checked")
    :unsuitable => expect not can_fit(market, [wish])
    :taken(holder) => {
      expect layout[holder] is some(pitch) and wanted is some(stall) and pitch.has(stall)
      check_stands_in_the_way(market, layout, wish, holder)
    }
    :beside(rival) => {
      expect market.are_competitors(vendor, rival)
      expect layout[rival] is some(a) and wanted is some(b) and market.are_side_by_side(a, [b])
      check_stands_in_the_way(market, layout, wish, rival)
    }
    :seniors(others) => {
      expect others.size > 0 and others.all(other => other < vendor and layout[other] is not none)
      expect not can_fit(market, owed(market, layout, others) + [wish])
    }
    :reserved(others) => {
      seniors = owed(market, layout, List.filled_by(vendor, senior => VendorId(senior)))
      expect others.all(other => other > vendor and layout[other] is not none)
      expect can_fit(market, seniors + [wish])
      expect not can_fit(market, seniors + [wish] + any_stall_for(others))

      // Each of them needs power, or outranks a placed vendor who does.
      last = others.max() else panic("someone is named")
      expect placed(layout).any(other => other >= last and market.vendors[other].needs_power)
    }
  }
}

// Each place or choice that was refused, with what was said to be in its way. It also checks that a
// placed vendor has an obstacle for just the choices above the one that they got.
fn refusals(market: Market, outcomes: [Outcome]) -> List<(Demand, Obstacle)> {
  var refused = List<(Demand, Obstacle)>()
  for vendor, outcome in outcomes {
    choices = market.vendors[vendor].choices
    match outcome {
      :waiting(obstacle) => refused.push(((vendor, none), obstacle))
      :placed(pitch, missed) => {
        expect missed.size == (choices.find_where(stall => pitch.has(stall)) else choices.size)
        for rank, obstacle in missed { refused.push(((vendor, choices[rank]), obstacle)) }
      }
    }
  }

  refused
}

fn admits_limit(obstacle: Obstacle) -> Bool { obstacle is :undecided | :unconfirmed(_) }

// Checks each reason that doesn't admit to a limit, and returns whether that was all of them.
fn check_reasons(market: Market, outcomes: [Outcome]) -> Bool {
  layout = layout_of(outcomes)
  var are_all_firm = true
  for (wish, obstacle) in refusals(market, outcomes) {
    if admits_limit(obstacle) {
      are_all_firm = false
    } else {
      check_obstacle(market, layout, wish, obstacle)
    }
  }

  are_all_firm
}

test "every missed choice and every wait has a reason, which is true of the final layout" {
  set_time_limit(120s)
  for market in sample_markets() { expect check_reasons(market, allocate(market)) }
}

test "who is placed, and which choice they get, is exactly what the README says" {
  set_time_limit(120s)
  for market in sample_markets() {
    layout = layout_of(allocate(market))
    expect owed(market, layout, placed(layout)) == model.expected_grants(market)
  }
}

// This judges the final layout alone, so it doesn't share a mistake in how guarantees are made.
test "a choice only gives way for power, or for someone whom a lost choice would have squeezed out" {
  set_time_limit(120s)
  var for_power = 0, for_squeezed = 0
  for market in sample_markets() {
    layout = layout_of(allocate(market))
    everyone = placed(layout)
    powered = everyone.filter(vendor => market.vendors[vendor].needs_power)
    var squeezed = List<VendorId>()
    for vendor in everyone {
      for choice in market.vendors[vendor].choices {
        if layout[vendor] is some(pitch) and pitch.has(choice) { break }
        wish = owed(market, layout, placed(layout[..vendor])) + [(vendor, some(choice))]
        if not can_fit(market, wish) { continue }
        if not leaves_room(market, wish, powered) { for_power += 1 } else { for_squeezed += 1 }

        // The choice leaves room for this junior, but not once those who need power are in too.
        for _, junior in reverse everyone {
          if junior > vendor
              and not powered.has(junior)
              and powered.any(other => other > junior)
              and leaves_room(market, wish, [junior])
              and not leaves_room(market, wish, placed(layout[..junior + 1]) + powered + squeezed) {
            squeezed.push(junior)
          }
        }

        expect not leaves_room(market, wish, powered + squeezed)
      }
    }
  }

  expect for_power > 1000 and for_squeezed > 100
}

test "nobody who needs power waits if their placed seniors could be rearranged to fit them" {
  for market in sample_markets() {
    layout = layout_of(allocate(market))
    for vendor, details in market.vendors {
      if not details.needs_power or layout[vendor] is not none { continue }
      expect not can_fit(market, any_stall_for([vendor] + placed(layout[..vendor])))
    }
  }
}

test "nobody waits for a junior's sake if the placed vendors could be rearranged to fit them too" {
  for market in sample_markets() {
    outcomes = allocate(market)
    for vendor, outcome in outcomes {
      if outcome is not :waiting(:reserved(_)) { continue }
      expect not can_fit(market, any_stall_for([vendor] + placed(layout_of(outcomes))))
    }
  }
}

// The one exception is that a senior who needs power, and who would have waited, got in instead.
test "whoever needs power, and would be placed if nobody had a preference, is placed" {
  for market in sample_markets() {
    layout = layout_of(allocate(market))
    var admitted = List<VendorId>(), newcomers = List<VendorId>()
    for vendor, details in market.vendors {
      if not can_fit(market, any_stall_for([vendor] + admitted)) {
        if details.needs_power and layout[vendor] is not none { newcomers.push(vendor) }
        continue
      }

      admitted.push(vendor)
      expect layout[vendor] is not none or not details.needs_power or newcomers.size > 0
    }
  }
}

test "nobody has a powered stall that they didn't need or choose, while a plain one would do" {
  for market in sample_markets() {
    layout = layout_of(allocate(market))
    for vendor, details in market.vendors {
      pitch = layout[vendor] else continue
      if details.needs_power or details.choices.any(stall => pitch.has(stall)) { continue }
      for other in every_pitch_for(market, vendor) {
        var moved = copy layout
        moved[vendor] = other
        expect not (pitch.any(stall => market.stalls[stall].has_power)
          and not other.any(stall => market.stalls[stall].has_power)
          and market.allows(moved))
      }
    }
  }
}

fn footprint_of(market: Market, pitch: Pitch) -> (Int, Int) {
  (pitch.count(stall => market.stalls[stall].has_power), pitch.size)
}

test "nobody could have fewer powered stalls, or then fewer stalls, but at a senior's expense" {
  set_time_limit(120s)
  var held_back = 0
  for seed in 0..10_000 {
    market = samples.joined_market(seed)
    layout = layout_of(allocate(market))
    var options = owed(market, layout, placed(layout))
      .map(((vendor, choice)) => { (vendor, samples.pitches_meeting(market, (vendor, choice))) })

    for at, vendor in placed(layout) {
      got = footprint_of(market, layout[vendor] else panic("they're placed"))
      pitches = copy options[at].1
      options[at].1 = pitches.filter(pitch => footprint_of(market, pitch) < got)
      if options[at].1.size > 0 { held_back += 1 }
      expect not can_pick(market, options)
      options[at].1 = pitches.filter(pitch => footprint_of(market, pitch) == got)
    }
  }

  expect held_back > 1000
}

test "a search that gives up says so, and leaves no stall empty that a waiting vendor could use" {
  var undecided = 0
  for seed in 0..20_000 {
    market = small_market(seed)
    outcomes = allocate(market, low_limits())
    layout = layout_of(outcomes)
    for ((vendor, wanted), obstacle) in refusals(market, outcomes) {
      if wanted is not none { continue }
      if obstacle is :undecided { undecided += 1 }
      for pitch in every_pitch_for(market, vendor) {
        var with_them = copy layout
        with_them[vendor] = pitch
        expect not market.allows(with_them)
      }
    }
  }

  expect undecided > 0
}

// The layout with only this vendor's seniors, and any junior whose guarantee could hold against
// them. None holds against a senior who needs power and has no place.
fn without_juniors(market: Market, layout: [Pitch?], vendor: VendorId) -> List<Pitch?> {
  beats_guarantees = layout[vendor] is none and market.vendors[vendor].needs_power
  last_powered = placed(layout).last_where(other => market.vendors[other].needs_power)
  List.filled_by(layout.size, other => {
    may_be_guaranteed = last_powered is some(last) and other <= last
    if other < vendor or (may_be_guaranteed and not beats_guarantees) {
      layout[other]
    } else {
      none
    }
  })
}

// This is what a vendor can see for themselves, by walking down the aisle.
test "even if searches give up, nobody goes without a stall that's empty or only a junior's" {
  for market in sample_markets() {
    layout = layout_of(allocate(market, low_limits()))
    for vendor, details in market.vendors {
      var wanted = every_pitch_for(market, vendor)
      if layout[vendor] is some(given) {
        got = details.choices.find_where(stall => given.has(stall)) else details.choices.size
        wanted.retain(pitch => details.choices[..got].any(stall => pitch.has(stall)))
      }

      var moved = without_juniors(market, layout, vendor)
      for pitch in wanted {
        moved[vendor] = pitch
        expect not market.allows(moved)
      }
    }
  }
}

test "a vendor whose search gave up isn't left waiting while a junior has a stall that suits them" {
  expect stalls_given(
    ["A,3,yes,yes,B", "B,3,,,C", "C,3,yes,yes,"],
    ["Al,tea,3,,,", "Bo,tea,3,yes,yes,", "Cy,jam,3,,,B", "Di,fish,3,,yes,"],
    limits: low_limits(),
  ) == "A C B -"
}

test "a choice whose search gave up doesn't go to a junior instead" {
  expect stalls_given(
    ["A,3,yes,,", "B,3,yes,yes,", "C,4,yes,yes,B", "D,3,yes,yes,A;C"],
    ["Al,tea,3,,,D;A", "Bo,jam,3,,,C;A", "Cy,tea,3,yes,,", "Di,jam,3,,,", "Ed,fish,3,,yes,D"],
    limits: low_limits(),
  ) == "D C B A -"
}

// The search for Bo gives up, and Bo is only placed at the second try, in a stall that came free.
test "a vendor who is placed late isn't told that an unsuitable choice might be possible" {
  market = market_of(
    stall_file(["A,2,y,,", "B,2,y,,", "C,2,y,,", "D,2,y,,B", "E,3,y,,A;D"]),
    vendor_file([
      "Al,jam,2,,,1,B", "Bo,tea,3,,,1,A", "Cy,tea,3,y,,1,C", "Di,tea,3,y,,1,", "Ed,tea,2,y,,1,C",
      "Fay,jam,2,y,,1,",
    ]),
  )

  expect allocate(market, low_limits())[1] == :placed([4], [:unsuitable])
}

test "a search that gave up never changes a place or a choice unless some reason says so" {
  set_time_limit(120s)
  var changed = 0
  for market in sample_markets() {
    outcomes = allocate(market, low_limits())
    layout = layout_of(outcomes)
    if owed(market, layout, placed(layout)) == model.expected_grants(market) { continue }
    changed += 1
    expect refusals(market, outcomes).any(((_, obstacle)) => admits_limit(obstacle))
  }

  expect changed > 10
}

test "a reason that doesn't admit to a limit is true, even if other searches gave up" {
  set_time_limit(120s)
  for market in sample_markets() { _ = check_reasons(market, allocate(market, low_limits())) }
}

test "a reason that doesn't admit to a limit doesn't rest on a guarantee that a limit changed" {
  set_time_limit(120s)
  var unconfirmed = 0
  for market in sample_markets() {
    outcomes = allocate(market, low_limits())
    guaranteed = model.expected_guarantees(market)
    for ((vendor, wanted), obstacle) in refusals(market, outcomes) {
      if wanted is none and market.vendors[vendor].needs_power {
        expect admits_limit(obstacle) or not guaranteed.has(vendor)
      }

      if obstacle is :unconfirmed(_) { unconfirmed += 1 }
      if obstacle is :reserved(juniors) { expect juniors.all(junior => guaranteed.has(junior)) }
    }
  }

  expect unconfirmed > 10
}

// The market with each closed stall's row deleted, along with every mention of it.
fn without_closed_stalls(market: Market) -> Market {
  open_ids =
    List.filled_by(market.stalls.size, id => id).filter(id => not market.stalls[id].is_closed)
  new_ids = List.filled_by(market.stalls.size, id => open_ids.find(id))
  stalls = market.stalls.filter(stall => not stall.is_closed).map(stall => Stall {
    ..stall,
    neighbors: stall.neighbors.filter_map(id => new_ids[id]),
    joins: stall.joins.filter_map(id => new_ids[id]),
  })

  vendors = market.vendors.map(vendor => {
    Vendor { ..vendor, choices: vendor.choices.filter_map(id => new_ids[id]) }
  })

  Market(stalls, vendors, market.competing)
}

test "closing a stall gives the same layout as deleting it, even if searches give up" {
  set_time_limit(120s)
  for seed in 0..10_000 {
    market = samples.partly_closed_market(seed)
    without = without_closed_stalls(market)
    for limits in [none, some(low_limits(0)), some(low_limits(1)), some(low_limits(3))] {
      expect pitch_names(market, limits) == pitch_names(without, limits)
    }
  }
}

test "a closed stall doesn't lower the search limit" {
  full = samples.full_market(0, 100)
  var stalls = copy full.stalls
  stalls[7].is_closed = true
  market = Market(stalls, full.vendors, [])
  expect Limits(market) == Limits(without_closed_stalls(market))
}

test "a vendor who needs power keeps their place against a junior in a crowded market of 15" {
  stalls = stall_file(
    [
      "S1,3,no,no,,", "S2,3,no,no,,S1", "S3,3,no,no,,S2", "S4,3,yes,no,,S3", "S5,3,yes,no,,S4",
      "S6,3,yes,no,,S5", "S7,3,yes,no,S1,", "S8,3,no,no,S2,S7", "S9,3,no,no,S3,S8",
      "S10,3,yes,no,S4,S9", "S11,3,no,no,S5,S10", "S12,3,yes,no,S6,S11", "S13,3,no,no,,",
      "S14,3,no,no,,S13", "S15,3,yes,no,,S14",
    ],
    ["joins"],
  )
  vendors = vendor_file([
    "V1,p8,3,no,no,14,", "V2,p8,3,no,no,13,", "V3,p6,3,no,no,12,", "V4,p4,3,yes,no,11,",
    "V5,p0,6,yes,no,10,", "V6,p9,3,yes,no,9,", "V7,p4,3,no,no,8,", "V8,p8,3,no,no,7,",
    "V9,p7,6,yes,no,6,", "V10,p2,6,no,no,5,", "V11,p3;p9,3,no,no,4,", "V12,p7;p9,3,yes,no,3,",
    "V13,p9,3,yes,no,2,",
  ])
  competing = "p6,p7\np4,p8\np8,p9\np7,p3\np0,p9\np8,p3\n"
  outcomes = allocate(market_of(stalls, vendors, competing))
  expect outcomes[..12].all(outcome => outcome is :placed(_, _))
  expect outcomes[12] is :waiting(:seniors(_))
}

// The usual search gets no branches here, so it gives up on all but the plainest questions.
test "exhaustive searches give the README's places and choices, or say that they gave up" {
  set_time_limit(120s)
  max_steps = Size(each(10, 1_000_000))
  var needed = 0
  for market in sample_markets(2000) {
    outcomes = allocate(market, Limits { branches: 0, exhaustive_steps: max_steps })
    if outcomes != allocate(market, low_limits()) { needed += 1 }
    layout = layout_of(outcomes)
    expect market.allows(layout)
    if check_reasons(market, outcomes) {
      expect owed(market, layout, placed(layout)) == model.expected_grants(market)
    } else {
      expect max_steps == 10
    }
  }

  expect needed > 500
}
