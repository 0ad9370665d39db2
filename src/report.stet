// The text that the technician reads. Slots are numbered from 1 here.
import unicode
import ./conditions { Refusal }
import ./layout
import ./parallel { Split }
import ./rating { Harmonics, Rating }
import ./request { Core, Span, SpannedCore }
import ./spans { Row }
import ./winding { Phase, Winding }

// Writes a fraction in its lowest terms.
fn fraction(numerator: i128, denominator: Size) -> Text {
  require denominator > 0

  if numerator == 0 { return "0" }
  divisor = denominator.gcd(Int(numerator % denominator))
  "{numerator / divisor}/{denominator / divisor}"
}

expect fraction(0, 12) == "0"
expect fraction(5, 12) == "5/12"
expect fraction(8, 12) == "2/3"
expect fraction(18, 12) == "3/2"

fn factor_text(thousandths: u16) -> Text {
  "{thousandths / 1000}.{(thousandths % 1000).zero_pad(3)}"
}

fn harmonics_text(harmonics: Harmonics) -> Text {
  match harmonics {
    :hundredths(hundredths) => "{hundredths / 100}.{(hundredths % 100).zero_pad(2)}%"
    :over_limit => "over 999.99%"
  }
}

fn heading(core: Core, span: Span?) -> Text {
  // with_noun would put a comma in 1998.
  slots = if core.slots == 1 { "1 slot" } else { "{core.slots} slots" }
  span_part = if span is some(given) { "span {given}, " } else { "" }
  "{slots}, {core.poles} poles, {span_part}" + core.layers.with_noun("layer", "layers")
}

// Gives the condition, the numbers that fail it, and what can be done about that.
fn explanation(core: Core, refusal: Refusal) -> Text {
  (slots, pairs) = (core.slots, core.pole_pairs())
  match refusal {
    :no_third_turn => """
      The slot count has to be divisible by 3 x gcd(slots, pole pairs).
      {slots} is not divisible by 3 x gcd({slots}, {pairs}) = {3 * slots.gcd(pairs)}.
      The phases can't be a third of a turn apart, whatever the span or layers.
      """
    :odd_slot_count => """
      For one layer, the slot count has to be divisible by 2.
      {slots} is not divisible by 2.
      A slot would be left empty, whatever the span. Try two layers.
      """
    :unpaired_slots(span) => """
      For one layer, the slot count has to be divisible by 2 x gcd(slots, span).
      {slots} is not divisible by 2 x gcd({slots}, {span}) = {2 * slots.gcd(span)}.
      Coils of this span can't fill each slot just once. Try an odd span.
      """
    :no_voltage(span) => """
      Span x pole pairs must not be divisible by the slot count.
      {span} x {pairs} is divisible by {slots}.
      The two sides of each coil would cancel each other. Try another span.
      """
  }
}

// `span` is the one that was typed, if any.
pub fn refused(core: Core, span: Span?, refusal: Refusal) -> Text {
  "No balanced three-phase winding: {heading(core, span)}\n{explanation(core, refusal)}\n"
}

fn turns_line(shares: [Int]) -> Text {
  (some(fewest), some(most)) = (shares.min(), shares.max()) else panic("a phase has a coil")
  in_coil = if fewest == most { "{most}" } else { "{fewest} or {most}" }
  "Turns of wire: {shares.sum()} in each phase, with {in_coil} in each coil"
}

fn span_line(spanned: SpannedCore) -> Text {
  SpannedCore { core, span } = spanned
  pitch = fraction(i128(span) * core.pole_pairs(), core.slots)
  "Span: slot 1 to slot {span + 1}, or {pitch} of an electrical turn (full pitch is 1/2)"
}

fn figures_line(winding: Winding) -> Text {
  Rating { factor, harmonics } = rating.rate(winding)
  "Winding factor: {factor_text(factor)}, with harmonics of {harmonics_text(harmonics)}"
}

fn section_line(winding: Winding) -> Text {
  (core, count) = (winding.core(), winding.section_count)
  section = "{core.slots / count} slots and {core.poles / count} poles"
  repeats = if count == 1 { "once" } else { "{count} times" }
  caveat = if winding.turns_repeat(count) { "" } else { ", but not with the same turns of wire" }
  "Repeating section: {section}, {repeats} around the core{caveat}"
}

fn summary(winding: Winding) -> Text {
  coils = winding.coils(:a).size
  var lines: List<Text> = [
    "Balanced three-phase winding: {heading(winding.core(), winding.spanned.span)}",
    "Coils: {3 * coils}, with {coils} in each phase",
  ]
  if winding.coil_turns is some(shares) { lines.push(turns_line(shares)) }
  lines.append([span_line(winding.spanned), figures_line(winding), section_line(winding)])
  lines.join("\n") + "\n"
}

fn coil_name(phase: Phase, position: Int) -> Text { "{phase.letter}{position + 1}" }

fn coil_table(winding: Winding) -> Text {
  var rows: List<List<Text>> = [["Coil", "In slot", "Out slot", "Direction"]]
  if winding.coil_turns is not none { rows[0].push("Turns") }
  for phase in Phase.all {
    for position, coil in winding.coils(phase) {
      (start, end) = (coil.start + 1, coil.end(winding.spanned) + 1)
      (slot_in, slot_out) = match coil.direction {
        :forward => (start, end)
        :reverse => (end, start)
      }

      var row: List<Text> = [
        coil_name(phase, position),
        "{slot_in}",
        "{slot_out}",
        coil.direction.name,
      ]
      if winding.coil_turns is some(shares) { row.push("{shares[position]}") }
      rows.push(row)
    }
  }

  "Coils (current enters at the in slot, and leaves at the out slot)\n"
    + unicode.format_table(rows, [:left, :right, :right, :left, :right])
}

fn slot_table(winding: Winding) -> Text {
  core = winding.core()
  var rows: List<List<Text>> = [["Slot", "Angle"]]
  rows[0].append(if core.layers == 1 { ["Coil"] } else { ["Top", "Bottom"] })
  for slot in 0..core.slots {
    rows.push(["{slot + 1}", fraction(core.angle(slot), core.slots)])
  }

  // A coil starts in the top of one slot, and ends in the bottom of another.
  for is_top in [true, false] {
    for phase in Phase.all {
      for position, coil in winding.coils(phase) {
        slot = if is_top { coil.start } else { coil.end(winding.spanned) }
        way = if is_top == (coil.direction is :forward) { "in" } else { "out" }
        rows[slot + 1].push("{coil_name(phase, position)} {way}")
      }
    }
  }

  "Slots (angles are in electrical turns)\n" + unicode.format_table(rows, [:right, :right])
}

fn group_names(phase: Phase, split: Split) -> List<Text> {
  List.filled_by(split.groups, group => {
    first = coil_name(phase, group * split.coils_per_group)
    last = coil_name(phase, (group + 1) * split.coils_per_group - 1)
    if split.coils_per_group == 1 { first } else { "{first}-{last}" }
  })
}

fn parallel_row(phase: Phase, split: Split) -> List<Text> {
  claim result.size == 2 and result[0] == "{split.groups}"

  ["{split.groups}", group_names(phase, split).join(" | ")]
}

// Each split in turn has a row for A, one for B and one for C, and there's no other row.
spec fn rows_for(splits: [Split]) -> [List<Text>] {
  splits.flat_map(split => [
    parallel_row(:a, split),
    parallel_row(:b, split),
    parallel_row(:c, split),
  ])
}

fn parallel_table(splits: [Split]) -> Text {
  // Below its heading, the table has every split.
  claim any unicode.format_table(rows, _) returned text {
    rows.size > 0 and rows[1..] == rows_for(splits) and result.ends_with(text)
  }

  var rows: List<List<Text>> = [["Paths", "Groups"]]
  for at, split in splits {
    invariant rows.size > 0 and rows[1..] == rows_for(splits[..at])

    spec before = rows
    for done, phase in Phase.all {
      invariant rows == before + Phase.all[..done].map(each => parallel_row(each, split))

      rows.push(parallel_row(phase, split))
    }
  }

  "Parallel groups (a group's coils are in series, each one's out to the next one's in)\n"
    + unicode.format_table(rows, [:right, :left])
}

// Returns the line that follows the parallel groups, or nothing if the turns take no paths away.
fn ruled_out_line(core: Core, ruled_out: [Split]) -> Text {
  proved require core.turns is not none or ruled_out.is_empty()
  claim result.is_empty() == ruled_out.is_empty()

  if ruled_out.is_empty() { return "" }
  turns = core.turns else panic("only turns of wire rule a split out")
  paths = ruled_out.map(split => "{split.groups}").join(", ")
  "Ruled out by the turns of wire: {paths} (the number of paths has to divide {turns})\n"
}

pub fn for_winding(winding: Winding) -> Text {
  // The report has every split that was found.
  spec found = parallel.splits(winding)
  claim result.contains(
    parallel_table(found.offered) + ruled_out_line(winding.core(), found.ruled_out)
  )

  claim never panics
  claim terminates

  splits = parallel.splits(winding)
  groups = parallel_table(splits.offered) + ruled_out_line(winding.core(), splits.ruled_out)
  [summary(winding), coil_table(winding), groups, slot_table(winding)].join("\n")
}

fn span_cells(row: Row) -> List<Text> {
  [
    "{row.span}",
    factor_text(row.rating.factor),
    harmonics_text(row.rating.harmonics),
    row.paths.map(paths => "{paths}").join(", "),
  ]
}

fn span_table(core: Core, rows: [Row], chosen: Span) -> Text {
  // Below its heading, the table has every row, in order, and then the choice.
  claim any unicode.format_table(cells, _) returned text {
    cells.size > 0
      and cells[1..] == rows.map(span_cells)
      and result == "Spans for {heading(core, none)}\n" + text + "Chosen: span {chosen}\n"
  }

  var cells: List<List<Text>> = [["Span", "Factor", "Harmonics", "Paths"]]
  cells.append(rows.map(span_cells))
  "Spans for {heading(core, none)}\n"
    + unicode.format_table(cells, [:right, :right, :right, :left])
    + "Chosen: span {chosen}\n"
}

// Returns the table of spans, and the report for the one that's chosen.
pub fn comparison(core: Core) -> Text {
  require conditions.core_refusal(core) is none

  // The report under the table is exactly the one for typing the chosen span.
  spec compared = spans.compare(core)
  spec best = spans.choose(compared)
  claim result
    == span_table(core, compared, best) + "\n" + for_winding(layout.choose(core.with_span(best)))

  claim never panics
  claim terminates

  rows = spans.compare(core)
  chosen = spans.choose(rows)
  span_table(core, rows, chosen) + "\n" + for_winding(layout.choose(core.with_span(chosen)))
}
