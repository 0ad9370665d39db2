// The text that the technician reads. Slots are numbered from 1 here.
import unicode
import ./conditions { Refusal }
import ./stator { Stator }

// Writes a fraction in its lowest terms.
fn fraction(numerator: Size, denominator: Size) -> Text {
  require denominator > 0

  if numerator == 0 { return "0" }
  divisor = numerator.gcd(denominator)
  "{numerator / divisor}/{denominator / divisor}"
}

expect fraction(0, 12) == "0"
expect fraction(5, 12) == "5/12"
expect fraction(8, 12) == "2/3"

pub fn slot_table(stator: Stator) -> Text {
  var rows: List<List<Text>> = [["Slot", "Angle"]]
  for slot in 0..stator.slots {
    rows.push(["{slot + 1}", fraction(stator.angle(slot), stator.slots)])
  }

  "Slots (angles are in electrical turns)\n" + unicode.format_table(rows, [:right, :right])
}

fn heading(stator: Stator) -> Text {
  "{stator.slots.with_noun("slot", "slots")}, {stator.poles} poles, span {stator.span}, "
    + stator.layers.with_noun("layer", "layers")
}

// Gives the condition, the numbers that fail it, and what can be done about that.
fn explanation(stator: Stator, refusal: Refusal) -> Text {
  Stator { slots, span, .. } = stator
  pairs = stator.pole_pairs()
  match refusal {
    :no_third_turn => """
      The slot count has to be divisible by 3 x gcd(slots, pole pairs).
      {slots} is not divisible by 3 x gcd({slots}, {pairs}) = {3 * slots.gcd(pairs)}.
      The phases can't be a third of a turn apart, whatever the span or layers.
      """
    :odd_slots => """
      For one layer, the slot count has to be divisible by 2.
      {slots} is not divisible by 2.
      A slot would be left empty, whatever the span. Try two layers.
      """
    :unpaired_slots => """
      For one layer, the slot count has to be divisible by 2 x gcd(slots, span).
      {slots} is not divisible by 2 x gcd({slots}, {span}) = {2 * slots.gcd(span)}.
      Coils of this span can't fill each slot just once. Try an odd span.
      """
    :no_voltage => """
      Span x pole pairs must not be divisible by the slot count.
      {span} x {pairs} is divisible by {slots}.
      The two sides of each coil would cancel each other. Try another span.
      """
  }
}

pub fn refused(stator: Stator, refusal: Refusal) -> Text {
  "No balanced three-phase winding: {heading(stator)}\n{explanation(stator, refusal)}\n"
}
