// The text that the technician reads. Slots are numbered from 1 here.
import unicode
import ./stator { Stator }

// Writes a fraction in its lowest terms.
fn fraction(numerator: Size, denominator: Size) -> Text {
  require denominator > 0

  if numerator == 0 { return "0" }
  divisor = numerator.gcd(denominator)
  "{numerator / divisor}/{denominator / divisor}"
}

expect fraction(0, 12) == "0"
expect fraction(5, 12) == "5/12"
expect fraction(8, 12) == "2/3"

pub fn slot_table(stator: Stator) -> Text {
  var rows: List<List<Text>> = [["Slot", "Angle"]]
  for slot in 0..stator.slots {
    rows.push(["{slot + 1}", fraction(stator.angle(slot), stator.slots)])
  }

  "Slots (angles are in electrical turns)\n" + unicode.format_table(rows, [:right, :right])
}
