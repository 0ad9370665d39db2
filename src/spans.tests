import ./rating { Harmonics }
import ./request { Core, PoleCount }
import ./samples { Draw }

fn compared(slots: Int, poles: Int, layers: Int) -> List<Int> {
  compare(Core { slots, poles, layers }).map(row => row.span)
}

expect compared(12, 4, 2) == [1, 2, 3]
expect compared(15, 8, 2) == [1, 2]
expect compared(18, 4, 1) == [1, 3, 5]
expect compared(3, 2, 2) == [1, 2]
expect compared(3, Int.max_value() - 5, 2) == [1]

expect compare(Core { slots: 24, poles: 4, layers: 1 }).map(row => row.paths)
  == [[1, 2, 4], [1, 2], [1, 2, 4], [1], [1, 2, 4], [1, 2]]

fn expect_a_good_row(core: Core) {
  if conditions.core_refusal(core) is not none { return }
  expect (core, compare(core).any(row => row.rating.factor >= 850)) == (core, true)
}

test "every table has a factor of at least 0.850, up to 144 slots" {
  set_time_limit(120s)
  (slots, layers) = (each(1..=48) * 3, each(1, 2))
  for poles in 2..=2 * slots by 2 { expect_a_good_row(Core { slots, poles, layers }) }
}

test "every table has a factor of at least 0.850, for a core of any size" (
  draw: Draw,
  poles: PoleCount,
) {
  set_time_limit(120s)
  expect_a_good_row(Core { slots: draw.slots_up_to(1998), poles, layers: draw.layers })
}

// Each row is a factor and its harmonics, for the spans from 1 up.
fn chosen(figures: [(u16, Harmonics)]) -> Int {
  choose(List.filled_by(figures.size, at => {
    (factor, harmonics) = figures[at]
    Row { span: at + 1, rating: Rating { factor, harmonics }, paths: [1] }
  }))
}

test "a span needs nine tenths of the highest factor, however low its harmonics" {
  expect chosen([(900, :hundredths(1)), (1000, :hundredths(500))]) == 1
  expect chosen([(899, :hundredths(1)), (1000, :hundredths(500))]) == 2
  expect chosen([(951, :over_limit), (855, :hundredths(1))]) == 1
}

test "harmonics that are over the limit lose to any others, and equal each other" {
  expect chosen([(1000, :over_limit), (950, :hundredths(99_999))]) == 2
  expect chosen([(950, :over_limit), (1000, :over_limit)]) == 2
}

test "a tie goes to the higher factor, and then to the shorter span" {
  expect chosen([(950, :hundredths(7)), (960, :hundredths(7)), (960, :hundredths(7))]) == 2
}
