// These tests check the rules on the printed report of a winding. Refusals are in refusals.tests,
// and tables of spans in span_tables.tests.
import ./figures { WiredCoil, factor_in_thousandths, harmonics_in_hundredths }
import ./path_counts { possible_paths }
import ./phasors { Phasor, coil_voltage }
import ./printed {
  PrintedCoil, group_coils, number, offered_paths, paragraph, printed_coils, printed_groups,
}
import ./request { Core, PoleCount, SpannedCore, TurnCount }
import ./samples { Draw, windable, with_turns }

// A coil's voltage and links grow with its turns. With none printed, all coils count alike.
fn PrintedCoil.weight(self) -> Int { @turns else 1 }

fn series_voltage(core: Core, coils: [PrintedCoil]) -> Phasor {
  var total = Phasor {}
  for coil in coils {
    total = total.plus(coil_voltage(core, coil.slot_in, coil.slot_out).times(F64(coil.weight())))
  }

  total
}

fn expect_balanced(core: Core, coils: [PrintedCoil]) {
  first = series_voltage(core, coils.filter(coil => coil.name.starts_with("A")))
  expect not first.is_zero()
  for thirds, letter in ["A", "B", "C"] {
    phase = coils.filter(coil => coil.name.starts_with(letter))
    expect 3 * phase.size == coils.size
    expect series_voltage(core, phase).minus(first.turned(F64(thirds) / 3.0)).is_zero()
  }
}

// Checks each coil's span, and that the slot table shows its sides where the coil table puts them.
fn expect_slots_filled(spanned: SpannedCore, coils: [PrintedCoil], slot_rows: [Text]) {
  expect slot_rows.size == spanned.core.slots
    and 2 * coils.size == spanned.core.slots * spanned.core.layers
  expect Set.of(coils.map(coil => coil.name)).size == coils.size

  sides = slot_rows.map(row => row.words().list()[2..].chunks(2).map(side => side.join(" ")))
  expect sides.all(in_slot => in_slot.size == spanned.core.layers)
  for coil in coils {
    entry = (coil.slot_in, "{coil.name} in")
    exit = (coil.slot_out, "{coil.name} out")
    (top, bottom) = if coil.direction == "forward" { (entry, exit) } else { (exit, entry) }
    expect (bottom.0 - top.0).floor_mod(spanned.core.slots) == spanned.span
    expect sides[top.0 - 1].first() == top.1 and sides[bottom.0 - 1].last() == bottom.1
  }
}

fn expect_exact_angles(core: Core, slot_rows: [Text]) {
  for slot, row in slot_rows {
    [label, angle, ..] = row.words().list() else panic("expected a slot and its angle")
    (above, below) = angle.cut('/')
    (numerator, denominator) = (number(above), number(below else "1"))
    expect number(label) == slot + 1
    expect numerator.gcd(denominator) == 1
    expect numerator * core.slots == i128(slot) * core.poles / 2 % core.slots * denominator
  }
}

// Stands for the inductance between two circuits. How strongly two coil sides are linked depends
// on the distance between their slots, in a way that's arbitrary here.
fn linkage(core: Core, these: [PrintedCoil], those: [PrintedCoil]) -> Int {
  these.sum(one => those.sum(other => {
    per_turn = side_linkage(core, one.slot_in, other.slot_in)
      + side_linkage(core, one.slot_out, other.slot_out)
      - side_linkage(core, one.slot_in, other.slot_out)
      - side_linkage(core, one.slot_out, other.slot_in)
    one.weight() * other.weight() * per_turn
  }))
}

fn side_linkage(core: Core, one: Int, other: Int) -> Int {
  apart = (one - other).abs()
  1_000_000 / (1 + min(apart, core.slots - apart))
}

// No current circulates if the groups have one size, one voltage and one link to each phase.
fn expect_no_circulation(core: Core, coils: [PrintedCoil], parallel_rows: [Text]) {
  phases = ["A", "B", "C"].map(letter => coils.filter(coil => coil.name.starts_with(letter)))
  expect parallel_rows.size >= 3 and parallel_rows.size % 3 == 0
  for at, row in parallel_rows {
    words = row.words().filter(word => word != "|")
    groups = words[1..].map(group => group_coils(coils, group))
    expect groups.size == number(words[0])
    expect groups.flat_map(group => group) == phases[at % 3]

    voltage = series_voltage(core, groups[0])
    links = phases.map(phase => linkage(core, groups[0], phase))
    for group in groups[1..] {
      expect group.size == groups[0].size
      expect series_voltage(core, group).minus(voltage).is_zero()
      expect phases.map(phase => linkage(core, group, phase)) == links
    }
  }
}

// Each possible number of paths has a row for A, B and C, fewest first, and there's no other row.
fn expect_every_path_count(spanned: SpannedCore, parallel_rows: [Text]) {
  printed = parallel_rows.map(row => {
    [paths, group, ..] = row.words().list() else panic("expected paths and groups")
    "{paths} {group[..1]}"
  })

  expected =
    possible_paths(spanned).flat_map(paths => ["A", "B", "C"].map(letter => "{paths} {letter}"))
  expect (spanned, printed) == (spanned, expected)
}

// Each number of paths in the report without turns is offered or named as ruled out, and not both.
fn expect_no_path_unmentioned(spanned: SpannedCore, report: Str) {
  var expected = List<Text>()
  if spanned.core.turns is some(turns) {
    offered = offered_paths(report)
    without_turns = offered_paths(for_winding(layout.choose(with_turns(spanned, none))))
    lost = without_turns.filter(paths => not offered.has(paths)).map(paths => "{paths}").join(", ")
    reason = "the number of paths has to divide {turns}"
    if lost != "" {
      expected.push("Ruled out by the turns of wire: {lost} ({reason})")
    }
  }

  below_groups = paragraph(report, "Parallel")[1 + printed_groups(report).size..]
  expect (spanned, copy below_groups) == (spanned, expected)
}

// Returns the fewest slots that the coils can be moved by, so that each lands on one of the same
// phase and direction.
fn shortest_repeat(core: Core, coils: [PrintedCoil]) -> Int {
  placed = Set.of(coils.map(coil => (coil.name[0], coil.slot_in - 1, coil.direction == "forward")))
  for distance in 1..core.slots {
    repeats = placed.all(((letter, slot, is_forward)) => {
      placed.has((letter, (slot + distance) % core.slots, is_forward))
    })

    if repeats { return distance }
  }

  core.slots
}

// Whether winding the first section, and copying it around the core, gives each coil its own turns.
fn copies_have_right_turns(coils: [PrintedCoil], section: Int) -> Bool {
  var first_seen = Map<Int, Int>()
  for coil in coils {
    start = if coil.direction == "forward" { coil.slot_in } else { coil.slot_out }
    if first_seen.get_or_insert(start % section, coil.weight()) != coil.weight() { return false }
  }

  true
}

// A trip around the core is a turn for each pole pair, and a span covers its share of that trip.
fn turns_in_span(spanned: SpannedCore) -> Text {
  common = spanned.span.gcd(spanned.core.slots)
  (part, whole) = (spanned.span / common, spanned.core.slots / common)
  canceled = whole.gcd(spanned.core.poles / 2)
  "{i128(part) * (spanned.core.poles / 2 / canceled)}/{whole / canceled}"
}

// Returns the winding factor and the harmonics, as they should be printed for these coils.
fn expected_figures(core: Core, coils: [PrintedCoil]) -> (Text, Text) {
  wired = coils.map(coil => WiredCoil {
    phase: coil.name[0] - 'A',
    slot_in: coil.slot_in,
    slot_out: coil.slot_out,
  })

  factor = (F64(factor_in_thousandths(core, wired, 0)) / 1000.0).to_fixed(3)
  hundredths = harmonics_in_hundredths(core, wired) else return (factor, "over 999.99%")
  (factor, "{(F64(hundredths) / 100.0).to_fixed(2)}%")
}

// Checks the column of turns against the request. There's none unless turns were asked for.
fn expect_turns_shared(core: Core, coils: [PrintedCoil]) {
  turns = core.turns else {
    expect coils.all(coil => coil.turns is none)
    return
  }

  for letter in ["A", "B", "C"] {
    phase = coils.filter(coil => coil.name.starts_with(letter))
    shares = phase.map(coil => coil.turns else panic("a coil's turns are missing"))
    expect shares.sum() == turns
    var so_far = 0
    for at, share in shares {
      expect share >= 1 and (share - shares[0]).abs() <= 1
      so_far += share
      expect (so_far - 1) * shares.size < (at + 1) * turns <= so_far * shares.size
    }
  }
}

fn expected_turns_line(core: Core, coils: [PrintedCoil]) -> Text {
  turns = core.turns else return ""
  sizes = Set.of(coils.filter_map(coil => coil.turns)).keys().sorted()
  expect sizes.size == 1 or sizes == [sizes[0], sizes[0] + 1]
  in_coil = sizes.map(size => "{size}").join(" or ")
  "\nTurns of wire: {turns} in each phase, with {in_coil} in each coil"
}

// Works the summary out again from the request, and the tables below it.
fn expect_true_summary(spanned: SpannedCore, coils: [PrintedCoil], report: Str) {
  SpannedCore { core: Core { slots, poles, .. }, span } = spanned
  first = coils[0]
  expect first.name == "A1" and first.slot_in == 1 and first.direction == "forward"

  layers = if spanned.core.layers == 1 { "1 layer" } else { "2 layers" }
  in_phase = coils.count(coil => coil.name.starts_with("A"))
  pitch = turns_in_span(spanned)
  (factor, harmonics) = expected_figures(spanned.core, coils)
  section = shortest_repeat(spanned.core, coils)
  section_poles = i128(poles) * section / slots
  repeats = if section == slots { "once" } else { "{slots / section} times" }
  is_copied = copies_have_right_turns(coils, section)
  caveat = if is_copied { "" } else { ", but not with the same turns of wire" }
  expect report.split_text("\n\n").first() == """
    Balanced three-phase winding: {slots} slots, {poles} poles, span {span}, {layers}
    Coils: {coils.size}, with {in_phase} in each phase{expected_turns_line(spanned.core, coils)}
    Span: slot 1 to slot {first.slot_out}, or {pitch} of an electrical turn (full pitch is 1/2)
    Winding factor: {factor}, with harmonics of {harmonics}
    Repeating section: {section} slots and {section_poles} poles, {repeats} around the core{caveat}
    """
}

// Each phase's coils are numbered in one trip around the core, from its first.
fn expect_numbered_in_order(core: Core, coils: [PrintedCoil]) {
  for letter in ["A", "B", "C"] {
    phase = coils.filter(coil => coil.name.starts_with(letter))
    starts =
      phase.map(coil => if coil.direction == "forward" { coil.slot_in } else { coil.slot_out })
    expect starts.map(start => (start - starts[0]).floor_mod(core.slots)).is_sorted()
    expect every at, coil in phase { coil.name == "{letter}{at + 1}" }
  }
}

fn expect_report_keeps_rules(spanned: SpannedCore) {
  report = for_winding(layout.choose(spanned))
  coils = printed_coils(report)
  groups = printed_groups(report)
  slots = paragraph(report, "Slots")
  expect_true_summary(spanned, coils, report)
  expect_turns_shared(spanned.core, coils)
  expect_balanced(spanned.core, coils)
  expect_numbered_in_order(spanned.core, coils)
  expect_slots_filled(spanned, coils, slots[1..])
  expect_exact_angles(spanned.core, slots[1..])
  expect_no_circulation(spanned.core, coils, groups)
  expect_every_path_count(spanned, groups)
  expect_no_path_unmentioned(spanned, report)
}

test "a report keeps the rules, for every request of up to 48 slots" {
  set_time_limit(120s)
  for spanned in windable(each(1..=16) * 3) { expect_report_keeps_rules(spanned) }
}

// The spans are from two thirds of full pitch to one slot over.
test "a report keeps the rules, for large motors with the usual spans" {
  set_time_limit(120s)
  for spanned in windable(each(54, 60, 72, 84, 90, 96, 108, 120, 144, 168, 180, 216)) {
    SpannedCore { core: Core { slots, poles, .. }, span } = spanned
    if poles <= 24 and 2 * slots / (3 * poles) <= span <= slots / poles + 1 {
      expect_report_keeps_rules(spanned)
    }
  }
}

// The coils lie as they do for fewer poles, but the summary's counts are new.
test "a report keeps the rules, for more than two poles a slot" {
  laps = each(1, 7)
  for spanned in windable(each(1..=6) * 3) {
    poles = spanned.core.poles + 2 * laps * spanned.core.slots
    expect_report_keeps_rules(Core { ..spanned.core, poles }.with_span(spanned.span))
  }
}

test "a report keeps the rules, for any pole count" (draw: Draw, poles: PoleCount) {
  spanned = draw.windable(draw.slots_up_to(72), poles) else return
  expect_report_keeps_rules(spanned)
}

test "a report keeps the rules, where span x pole pairs doesn't fit in 64 bits" {
  expect_report_keeps_rules(Core { slots: 9, poles: Int.max_value() - 3, layers: 2 }.with_span(8))
}

test "a report with turns of wire keeps the rules, for every remainder up to 18 slots" {
  set_time_limit(120s)
  for spanned in windable(each(1..=6) * 3) {
    coil_count = spanned.core.slots * spanned.core.layers / 6
    for turns in coil_count..2 * coil_count {
      expect_report_keeps_rules(with_turns(spanned, turns))
    }
  }
}

test "a large motor's report keeps the rules, whether its turns divide evenly, partly or not at all" {
  (slots, poles, span) = each((36, 4, 7), (72, 12, 5), (96, 8, 11), (144, 40, 3))
  turns = each(288, 290, 291, 292, 294, 295)
  expect_report_keeps_rules(Core { slots, poles, layers: each(1, 2), turns }.with_span(span))
}

test "a core of any size has its turns shared, and only the paths that they allow" (
  draw: Draw,
  turns: TurnCount,
) {
  // The core has no more coils in a phase than there are turns.
  slots = draw.slots_up_to(min(1998, 6 * turns / draw.layers))
  spanned = draw.windable(slots, draw.poles(), turns) else return
  report = for_winding(layout.choose(spanned))
  coils = printed_coils(report)
  expect_turns_shared(spanned.core, coils)
  expect_true_summary(spanned, coils, report)
  expect_every_path_count(spanned, printed_groups(report))
  expect_no_path_unmentioned(spanned, report)
}

// A phase has at most 666 coils, or 333 in one layer. In these cores, each can be a path by itself.
test "every number of paths that any allowed core can have is printed" {
  layers = each(1, 2)
  coils = each(1..=2000 * layers / 6)
  spanned = Core { slots: 6 * coils / layers, poles: 2 * coils, layers }.with_span(1)
  expect possible_paths(spanned).last() == coils
  expect_every_path_count(spanned, printed_groups(for_winding(layout.choose(spanned))))
}

test "every number of paths is printed, for a core of any size, span and pole count" (draw: Draw) {
  spanned = draw.windable(draw.many_slots(), draw.poles()) else return
  expect_every_path_count(spanned, printed_groups(for_winding(layout.choose(spanned))))
}
