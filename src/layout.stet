// Chooses between the two layouts: the usual one, and the one with a coil in every odd slot.
import ./conditions
import ./pattern { Pattern }
import ./rating { Rating, are_lower, rate }
import ./request { SpannedCore }
import ./winding { Winding }

spec fn improves_on(one: Rating, other: Rating) -> Bool {
  one.factor == other.factor and are_lower(one.harmonics, other.harmonics)
}

// The claims judge this by `improves_on`, so the two are kept apart.
fn is_better(one: Rating, other: Rating) -> Bool {
  one.factor == other.factor and one.harmonics.rank() < other.harmonics.rank()
}

// Returns the winding that a request gets.
pub fn choose(spanned: SpannedCore) -> Winding {
  require conditions.refusal(spanned) is none
  claim result.spanned == spanned

  // With one layer and an odd span, the odd slots wouldn't be an improvement.
  claim if spanned.core.layers == 1 and spanned.span % 2 == 1 {
    not improves_on(rate(Winding(Pattern.odd_slots(spanned))), rate(result))
  }

  // The usual layout is only given up for a winding that improves on it.
  claim result == Winding(Pattern.usual(spanned))
    or improves_on(rate(result), rate(Winding(Pattern.usual(spanned))))

  // Every request that meets the conditions gets a winding.
  claim never panics
  claim terminates

  usual = Winding(Pattern.usual(spanned))
  if spanned.core.layers == 2 or spanned.span % 2 == 0 { return usual }

  // The usual layout has the highest voltage, but this one may match it with lower harmonics.
  odd_slots = Winding(Pattern.odd_slots(spanned))
  if is_better(rate(odd_slots), rate(usual)) { odd_slots } else { usual }
}
