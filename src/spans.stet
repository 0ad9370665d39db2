// Compares a core's spans, and chooses one.
import ./conditions
import ./layout
import ./parallel
import ./rating { Rating, are_lower }
import ./request { Core, Span }
import ./winding { Winding }

// `paths` has the safe numbers of paths, fewest first.
pub data Row { span: Span, rating: Rating, paths: List<Int> }

pub fn row_for(winding: Winding) -> Row {
  claim result.span == winding.spanned.span and result.rating == rating.rate(winding)
  claim result.paths == parallel.splits(winding).offered.map(split => split.groups)
  claim never panics
  claim terminates

  Row {
    span: winding.spanned.span,
    rating: rating.rate(winding),
    paths: parallel.splits(winding).offered.map(split => split.groups),
  }
}

// A table goes on to longer spans until a row has this factor, in thousandths.
const good_factor = 850

spec fn is_windable(core: Core, span: Int) -> Bool {
  1 <= span < core.slots and conditions.refusal(core.with_span(span)) is none
}

// The span wouldn't be refused. It's at most slots / poles, rounded up, or else no shorter span in
// the table has a factor of at least 0.850.
spec fn is_compared(core: Core, rows: [Row], span: Int) -> Bool {
  is_windable(core, span)
    and ((span - 1) * core.poles < core.slots
      or every row in rows { row.span >= span or row.rating.factor < 850 })
}

// Returns a row for each span that's compared, shortest first.
pub fn compare(core: Core) -> List<Row> {
  require conditions.core_refusal(core) is none

  // A core that isn't refused always has a span to choose.
  claim not result.is_empty()

  // Each span that's compared has one row, and there's no other row.
  claim every span in 1..core.slots {
    result.any(row => row.span == span) == is_compared(core, result, span)
  }

  claim every at in 1..result.size { result[at - 1].span < result[at].span }

  // Each row is for the winding that its span would get if it were typed.
  claim every row in result {
    is_windable(core, row.span) and row == row_for(layout.choose(core.with_span(row.span)))
  }

  claim never panics
  claim terminates

  pitch_rounded_up = core.slots.ceil_div(core.poles)
  var rows = List<Row>()
  for span in 1..core.slots {
    invariant every row in rows { row.span < span and is_compared(core, rows, row.span) }
    invariant every shorter in 1..span {
      if is_windable(core, shorter) { rows.any(row => row.span == shorter) }
    }

    if span > pitch_rounded_up and rows.any(row => row.rating.factor >= good_factor) { break }
    spanned = core.with_span(span)
    if conditions.refusal(spanned) is none {
      prove is_compared(core, rows, span)
      rows.push(row_for(layout.choose(spanned)))
    }
  }

  rows
}

// The row's factor is at least nine tenths of the table's highest.
spec fn may_be_chosen(rows: [Row], row: Row) -> Bool {
  every other in rows { 10 * row.rating.factor >= 9 * other.rating.factor }
}

spec fn beats(row: Row, other: Row) -> Bool {
  if row.rating.harmonics != other.rating.harmonics {
    return are_lower(row.rating.harmonics, other.rating.harmonics)
  }

  if row.rating.factor != other.rating.factor { return row.rating.factor > other.rating.factor }
  row.span < other.span
}

// The row with the least of these is the best.
fn rank(row: Row) -> (Int, Int, Int) {
  (row.rating.harmonics.rank(), -Int(row.rating.factor), row.span)
}

pub fn choose(rows: [Row]) -> Span {
  require not rows.is_empty()

  // The chosen span is in the table, and no other row beats it.
  claim any chosen in rows {
    chosen.span == result and may_be_chosen(rows, chosen) and every row in rows {
      if may_be_chosen(rows, row) { not beats(row, chosen) }
    }
  }

  claim never panics
  claim terminates

  highest = rows.max_by(row => row.rating.factor) else panic("the table has a row")
  strong = rows.filter(row => 10 * Int(row.rating.factor) >= 9 * Int(highest.rating.factor))
  best = strong.min_by(rank) else panic("the highest factor may be chosen")
  best.span
}
