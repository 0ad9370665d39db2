// These tests check the rules on the printed report of a winding. Refusals are in refusals.tests,
// and tables of spans in span_tables.tests.
import ./figures { WiredCoil, factor_in_thousandths, harmonics_in_hundredths }
import ./path_counts { possible_paths }
import ./phasors { Phasor, coil_voltage }
import ./printed {
  PrintedCoil, group_coils, number, offered_paths, paragraph, printed_coils, printed_groups,
}
import ./samples { Draw, windable }
import ./stator { PoleCount, TurnCount }

// A coil's voltage and links grow with its turns. With none printed, all coils count alike.
fn PrintedCoil.weight(self) -> Int { @turns else 1 }

fn series_voltage(stator: Stator, coils: [PrintedCoil]) -> Phasor {
  var total = Phasor {}
  for coil in coils {
    total = total.plus(coil_voltage(stator, coil.slot_in, coil.slot_out).times(F64(coil.weight())))
  }

  total
}

fn expect_balanced(stator: Stator, coils: [PrintedCoil]) {
  first = series_voltage(stator, coils.filter(coil => coil.name.starts_with("A")))
  expect not first.is_zero()
  for thirds, letter in ["A", "B", "C"] {
    phase = coils.filter(coil => coil.name.starts_with(letter))
    expect 3 * phase.size == coils.size
    expect series_voltage(stator, phase).minus(first.turned(F64(thirds) / 3.0)).is_zero()
  }
}

// Checks each coil's span, and that the slot table shows its sides where the coil table puts them.
fn expect_slots_filled(stator: Stator, coils: [PrintedCoil], slot_rows: [Text]) {
  expect slot_rows.size == stator.slots and 2 * coils.size == stator.slots * stator.layers
  expect Set.of(coils.map(coil => coil.name)).size == coils.size

  sides = slot_rows.map(row => row.words().list()[2..].chunks(2).map(side => side.join(" ")))
  expect sides.all(in_slot => in_slot.size == stator.layers)
  for coil in coils {
    entry = (coil.slot_in, "{coil.name} in")
    exit = (coil.slot_out, "{coil.name} out")
    (top, bottom) = if coil.direction == "forward" { (entry, exit) } else { (exit, entry) }
    expect (bottom.0 - top.0).floor_mod(stator.slots) == stator.span
    expect sides[top.0 - 1].first() == top.1 and sides[bottom.0 - 1].last() == bottom.1
  }
}

fn expect_exact_angles(stator: Stator, slot_rows: [Text]) {
  for slot, row in slot_rows {
    [label, angle, ..] = row.words().list() else panic("expected a slot and its angle")
    (above, below) = angle.cut('/')
    (numerator, denominator) = (number(above), number(below else "1"))
    expect number(label) == slot + 1
    expect numerator.gcd(denominator) == 1
    expect numerator * stator.slots == i128(slot) * stator.poles / 2 % stator.slots * denominator
  }
}

// Stands for the inductance between two circuits. How strongly two coil sides are linked depends
// on the distance between their slots, in a way that's arbitrary here.
fn linkage(stator: Stator, these: [PrintedCoil], those: [PrintedCoil]) -> Int {
  these.sum(one => those.sum(other => {
    per_turn = side_linkage(stator, one.slot_in, other.slot_in)
      + side_linkage(stator, one.slot_out, other.slot_out)
      - side_linkage(stator, one.slot_in, other.slot_out)
      - side_linkage(stator, one.slot_out, other.slot_in)
    one.weight() * other.weight() * per_turn
  }))
}

fn side_linkage(stator: Stator, one: Int, other: Int) -> Int {
  apart = (one - other).abs()
  1_000_000 / (1 + min(apart, stator.slots - apart))
}

// No current circulates if the groups have one size, one voltage and one link to each phase.
fn expect_no_circulation(stator: Stator, coils: [PrintedCoil], parallel_rows: [Text]) {
  phases = ["A", "B", "C"].map(letter => coils.filter(coil => coil.name.starts_with(letter)))
  expect parallel_rows.size >= 3 and parallel_rows.size % 3 == 0
  for at, row in parallel_rows {
    words = row.words().filter(word => word != "|")
    groups = words[1..].map(group => group_coils(coils, group))
    expect groups.size == number(words[0])
    expect groups.flat_map(group => group) == phases[at % 3]

    voltage = series_voltage(stator, groups[0])
    links = phases.map(phase => linkage(stator, groups[0], phase))
    for group in groups[1..] {
      expect group.size == groups[0].size
      expect series_voltage(stator, group).minus(voltage).is_zero()
      expect phases.map(phase => linkage(stator, group, phase)) == links
    }
  }
}

// Each possible number of paths has a row for A, B and C, fewest first, and there's no other row.
fn expect_every_path_count(stator: Stator, parallel_rows: [Text]) {
  printed = parallel_rows.map(row => {
    [paths, group, ..] = row.words().list() else panic("expected paths and groups")
    "{paths} {group[..1]}"
  })

  expected =
    possible_paths(stator).flat_map(paths => ["A", "B", "C"].map(letter => "{paths} {letter}"))
  expect (stator, printed) == (stator, expected)
}

// Each number of paths in the report without turns is offered or named as ruled out, and not both.
fn expect_no_path_unmentioned(stator: Stator, report: Str) {
  var expected = List<Text>()
  if stator.turns is some(turns) {
    offered = offered_paths(report)
    without_turns = offered_paths(layout(Winding(Stator { ..stator, turns: none })))
    lost = without_turns.filter(paths => not offered.has(paths)).map(paths => "{paths}").join(", ")
    reason = "the number of paths has to divide {turns}"
    if lost != "" {
      expected.push("Ruled out by the turns of wire: {lost} ({reason})")
    }
  }

  below_groups = paragraph(report, "Parallel")[1 + printed_groups(report).size..]
  expect (stator, copy below_groups) == (stator, expected)
}

// Returns the fewest slots that the coils can be moved by, so that each lands on one of the same
// phase and direction.
fn shortest_repeat(stator: Stator, coils: [PrintedCoil]) -> Int {
  placed = Set.of(coils.map(coil => (coil.name[0], coil.slot_in - 1, coil.direction == "forward")))
  for distance in 1..stator.slots {
    repeats = placed.all(((letter, slot, is_forward)) => {
      placed.has((letter, (slot + distance) % stator.slots, is_forward))
    })

    if repeats { return distance }
  }

  stator.slots
}

// Whether winding the first section, and copying it around the core, gives each coil its own turns.
fn copies_have_right_turns(coils: [PrintedCoil], section: Int) -> Bool {
  var first_seen = Map<Int, Int>()
  for coil in coils {
    start = if coil.direction == "forward" { coil.slot_in } else { coil.slot_out }
    if first_seen.get_or_insert(start % section, coil.weight()) != coil.weight() { return false }
  }

  true
}

// A trip around the core is a turn for each pole pair, and a span covers its share of that trip.
fn turns_in_span(stator: Stator) -> Text {
  common = stator.span.gcd(stator.slots)
  (part, whole) = (stator.span / common, stator.slots / common)
  canceled = whole.gcd(stator.poles / 2)
  "{i128(part) * (stator.poles / 2 / canceled)}/{whole / canceled}"
}

// Returns the winding factor and the harmonics, as they should be printed for these coils.
fn expected_figures(stator: Stator, coils: [PrintedCoil]) -> (Text, Text) {
  wired = coils.map(coil => WiredCoil {
    phase: coil.name[0] - 'A',
    slot_in: coil.slot_in,
    slot_out: coil.slot_out,
  })

  factor = (F64(factor_in_thousandths(stator, wired, 0)) / 1000.0).to_fixed(3)
  hundredths = harmonics_in_hundredths(stator, wired) else return (factor, "over 999.99%")
  (factor, "{(F64(hundredths) / 100.0).to_fixed(2)}%")
}

// Checks the column of turns against the request. There's none unless turns were asked for.
fn expect_turns_shared(stator: Stator, coils: [PrintedCoil]) {
  turns = stator.turns else {
    expect coils.all(coil => coil.turns is none)
    return
  }

  for letter in ["A", "B", "C"] {
    phase = coils.filter(coil => coil.name.starts_with(letter))
    shares = phase.map(coil => coil.turns else panic("a coil's turns are missing"))
    expect shares.sum() == turns
    var so_far = 0
    for at, share in shares {
      expect share >= 1 and (share - shares[0]).abs() <= 1
      so_far += share
      expect (so_far - 1) * shares.size < (at + 1) * turns <= so_far * shares.size
    }
  }
}

fn expected_turns_line(stator: Stator, coils: [PrintedCoil]) -> Text {
  turns = stator.turns else return ""
  sizes = Set.of(coils.filter_map(coil => coil.turns)).keys().sorted()
  expect sizes.size == 1 or sizes == [sizes[0], sizes[0] + 1]
  in_coil = sizes.map(size => "{size}").join(" or ")
  "\nTurns of wire: {turns} in each phase, with {in_coil} in each coil"
}

// Works the summary out again from the request, and the tables below it.
fn expect_true_summary(stator: Stator, coils: [PrintedCoil], report: Str) {
  Stator { slots, poles, span, .. } = stator
  first = coils[0]
  expect first.name == "A1" and first.slot_in == 1 and first.direction == "forward"

  layers = if stator.layers == 1 { "1 layer" } else { "2 layers" }
  in_phase = coils.count(coil => coil.name.starts_with("A"))
  pitch = turns_in_span(stator)
  (factor, harmonics) = expected_figures(stator, coils)
  section = shortest_repeat(stator, coils)
  section_poles = i128(poles) * section / slots
  repeats = if section == slots { "once" } else { "{slots / section} times" }
  is_copied = copies_have_right_turns(coils, section)
  caveat = if is_copied { "" } else { ", but not with the same turns of wire" }
  expect report.split_text("\n\n").first() == """
    Balanced three-phase winding: {slots} slots, {poles} poles, span {span}, {layers}
    Coils: {coils.size}, with {in_phase} in each phase{expected_turns_line(stator, coils)}
    Span: slot 1 to slot {first.slot_out}, or {pitch} of an electrical turn (full pitch is 1/2)
    Winding factor: {factor}, with harmonics of {harmonics}
    Repeating section: {section} slots and {section_poles} poles, {repeats} around the core{caveat}
    """
}

// Each phase's coils are numbered in one trip around the core, from its first.
fn expect_numbered_in_order(stator: Stator, coils: [PrintedCoil]) {
  for letter in ["A", "B", "C"] {
    phase = coils.filter(coil => coil.name.starts_with(letter))
    starts =
      phase.map(coil => if coil.direction == "forward" { coil.slot_in } else { coil.slot_out })
    expect starts.map(start => (start - starts[0]).floor_mod(stator.slots)).is_sorted()
    expect every at, coil in phase { coil.name == "{letter}{at + 1}" }
  }
}

fn expect_report_keeps_rules(stator: Stator) {
  report = layout(Winding(stator))
  coils = printed_coils(report)
  groups = printed_groups(report)
  slots = paragraph(report, "Slots")
  expect_true_summary(stator, coils, report)
  expect_turns_shared(stator, coils)
  expect_balanced(stator, coils)
  expect_numbered_in_order(stator, coils)
  expect_slots_filled(stator, coils, slots[1..])
  expect_exact_angles(stator, slots[1..])
  expect_no_circulation(stator, coils, groups)
  expect_every_path_count(stator, groups)
  expect_no_path_unmentioned(stator, report)
}

test "a report keeps the rules, for every request of up to 48 slots" {
  set_time_limit(120s)
  for stator in windable(each(1..=16) * 3) { expect_report_keeps_rules(stator) }
}

// The spans are from two thirds of full pitch to one slot over.
test "a report keeps the rules, for large motors with the usual spans" {
  set_time_limit(120s)
  for stator in windable(each(54, 60, 72, 84, 90, 96, 108, 120, 144, 168, 180, 216)) {
    Stator { slots, poles, span, .. } = stator
    if poles <= 24 and 2 * slots / (3 * poles) <= span <= slots / poles + 1 {
      expect_report_keeps_rules(stator)
    }
  }
}

// The coils lie as they do for fewer poles, but the summary's counts are new.
test "a report keeps the rules, for more than two poles a slot" {
  laps = each(1, 7)
  for stator in windable(each(1..=6) * 3) {
    expect_report_keeps_rules(Stator { ..stator, poles: stator.poles + 2 * laps * stator.slots })
  }
}

test "a report keeps the rules, for any pole count" (draw: Draw, poles: PoleCount) {
  stator = draw.windable(draw.slots_up_to(72), poles) else return
  expect_report_keeps_rules(stator)
}

test "a report keeps the rules, where span x pole pairs doesn't fit in 64 bits" {
  expect_report_keeps_rules(Stator { slots: 9, poles: Int.max_value() - 3, span: 8, layers: 2 })
}

test "a report with turns of wire keeps the rules, for every remainder up to 18 slots" {
  set_time_limit(120s)
  for stator in windable(each(1..=6) * 3) {
    coil_count = stator.slots * stator.layers / 6
    for turns in coil_count..2 * coil_count {
      expect_report_keeps_rules(Stator { ..stator, turns })
    }
  }
}

test "a large motor's report keeps the rules, whether its turns divide evenly, partly or not at all" {
  (slots, poles, span) = each((36, 4, 7), (72, 12, 5), (96, 8, 11), (144, 40, 3))
  turns = each(288, 290, 291, 292, 294, 295)
  expect_report_keeps_rules(Stator { slots, poles, span, layers: each(1, 2), turns })
}

test "a core of any size has its turns shared, and only the paths that they allow" (
  draw: Draw,
  turns: TurnCount,
) {
  // The core has no more coils in a phase than there are turns.
  slots = draw.slots_up_to(min(1998, 6 * turns / draw.layers))
  stator = draw.windable(slots, draw.poles(), turns) else return
  report = layout(Winding(stator))
  coils = printed_coils(report)
  expect_turns_shared(stator, coils)
  expect_true_summary(stator, coils, report)
  expect_every_path_count(stator, printed_groups(report))
  expect_no_path_unmentioned(stator, report)
}

// A phase has at most 666 coils, or 333 in one layer. In these cores, each can be a path by itself.
test "every number of paths that any allowed core can have is printed" {
  layers = each(1, 2)
  coils = each(1..=2000 * layers / 6)
  stator = Stator { slots: 6 * coils / layers, poles: 2 * coils, span: 1, layers }
  expect possible_paths(stator).last() == coils
  expect_every_path_count(stator, printed_groups(layout(Winding(stator))))
}

test "every number of paths is printed, for a core of any size, span and pole count" (draw: Draw) {
  stator = draw.windable(draw.many_slots(), draw.poles()) else return
  expect_every_path_count(stator, printed_groups(layout(Winding(stator))))
}
