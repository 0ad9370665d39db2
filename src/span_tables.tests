// These tests check the printed table of spans against each span's own report.
import ./conditions
import ./layout
import ./printed { digits, number, offered_paths, paragraph }
import ./report { comparison, for_winding }
import ./request { Core }

// Returns the cells that a span's row should have, taken from the text of its own report.
fn cells_from_report(span: Int, report: Str) -> List<Text> {
  summary = paragraph(report, "Balanced")
  (factor, some(harmonics)) = summary[summary.size - 2].trim_prefix("Winding factor: ")
      .cut_text(", with harmonics of ")
    else panic("expected both figures")
  paths = offered_paths(report).map(count => "{count}")
  ["{span}", "{factor}", "{harmonics}", paths.join(", ")]
}

// Makes the choice by eye, crossing rows off by one rule after another.
fn choice_by_eye(rows: [List<Text>]) -> Int {
  highest = rows.map(row => digits(row[1])).max() else panic("the table is empty")
  var left = rows.filter(row => 10 * digits(row[1]) >= 9 * highest)
  if left.any(row => row[2] != "over 999.99%") {
    left.retain(row => row[2] != "over 999.99%")
    lowest = left.map(row => digits(row[2])).min()
    left.retain(row => digits(row[2]) == lowest)
  }

  strongest = left.map(row => digits(row[1])).max()
  left.retain(row => digits(row[1]) == strongest)
  left.map(row => number(row[0])).min() else panic("no row is left")
}

fn expect_true_comparison(core: Core) {
  Core { slots, poles, layers, turns } = core
  var expected = List<List<Text>>()
  for span in 1..slots {
    is_longer = i128(span - 1) * poles >= slots
    if is_longer and expected.any(row => digits(row[1]) >= 850) { break }
    spanned = Core { slots, poles, layers, turns }.with_span(span)
    if conditions.refusal(spanned) is none {
      expected.push(cells_from_report(span, for_winding(layout.choose(spanned))))
    }
  }

  span = choice_by_eye(expected)
  output = comparison(core)
  (above, report) = output.cut_text("\n\n")
  lines = above.lines()
  rows = lines[2..lines.size - 1].map(line => {
    line.split_text("  ").filter(cell => not cell.is_blank()).map(cell => "{cell.trim()}")
  })

  expect (core, rows) == (core, expected)
  expect (core, "{lines[lines.size - 1]}") == (core, "Chosen: span {span}")
  expect report == for_winding(layout.choose(Core { slots, poles, layers, turns }.with_span(span)))
}

test "each row matches its span's report, and the choice follows the rules, up to 72 slots" {
  set_time_limit(120s)
  slots = each(1..=24) * 3
  for poles in 2..=4 * slots by 2 {
    for layers in 1..=2 {
      core = Core { slots, poles, layers }
      if conditions.core_refusal(core) is none { expect_true_comparison(core) }
    }
  }
}

// In a large core, neighboring spans often print the same harmonics, and may print the same factor.
test "each row matches its span's report, and the choice follows the rules, for large cores" {
  set_time_limit(120s)
  expect_true_comparison(Core { slots: each(216, 360), poles: each(2, 4, 10), layers: each(1, 2) })
}

// Returns the table of spans and the choice, without the numbers of paths.
fn figures_and_choice(core: Core) -> List<Text> {
  paragraph(comparison(core), "Spans").map(line => "{line.cut('%').0}")
}

test "with turns of wire, each row matches its span's report, and only its paths change" {
  set_time_limit(120s)
  slots = each(1..=12) * 3
  for poles in 2..=2 * slots by 2 {
    for layers in 1..=2 {
      core = Core { slots, poles, layers }
      if conditions.core_refusal(core) is not none { continue }
      for turns in 120..=124 {
        expect_true_comparison(Core { ..core, turns })
        expect figures_and_choice(Core { ..core, turns }) == figures_and_choice(core)
      }
    }
  }
}
