// These tests check the text of a refusal.
import ./conditions
import ./printed { numbers_in }
import ./report { refused }
import ./request { Core, SpannedCore }
import ./samples { requests, with_turns }

// Checks that the line's numbers are the request's, and that its arithmetic is right.
fn expect_failed_condition(spanned: SpannedCore, line: Str) {
  SpannedCore { core: Core { slots, poles, layers, .. }, span } = spanned
  expect match numbers_in(line) {
    [count, 3, again, pairs, divisor] => [count, again, pairs] == [slots, slots, poles / 2]
      and divisor == 3 * slots.gcd(pairs)
      and slots % divisor != 0
    [count, 2] => layers == 1 and count == slots and slots % 2 != 0
    [count, 2, again, reach, divisor] => layers == 1
      and [count, again, reach] == [slots, slots, span]
      and divisor == 2 * slots.gcd(span)
      and slots % divisor != 0
    [reach, pairs, count] =>
      [reach, pairs, count] == [span, poles / 2, slots] and span * pairs % slots == 0
    else => false
  }
}

test "the arithmetic that a refusal shows is right, for every request of up to 72 slots" {
  slots = each(2..=72)
  for spanned in requests(slots) {
    refusal = conditions.refusal(spanned) else continue
    expect_failed_condition(spanned, refused(spanned.core, spanned.span, refusal).lines()[2])
  }
}

test "a core's refusal is the one for each of its spans, with no span in the heading" {
  for spanned in requests(each(2..=24)) {
    reason = conditions.core_refusal(spanned.core) else continue
    refusal = conditions.refusal(spanned) else panic("a span mends a refused core")
    expect refused(spanned.core, none, reason)
      == refused(spanned.core, spanned.span, refusal).replace(" span {spanned.span},", "")
  }
}

test "a refusal is the same with turns of wire as without" {
  for spanned in requests(each(2..=24)) {
    refusal = conditions.refusal(spanned) else continue
    wound = with_turns(spanned, 101)
    expect conditions.refusal(wound) == refusal
    expect refused(wound.core, wound.span, refusal) == refused(spanned.core, spanned.span, refusal)
    reason = conditions.core_refusal(wound.core) else continue
    expect refused(wound.core, none, reason) == refused(spanned.core, none, reason)
  }
}
