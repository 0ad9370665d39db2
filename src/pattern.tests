import ./samples { windable }

fn pattern(slots: Int, poles: Int, span: Int, layers: Int) -> Pattern {
  Pattern.usual(Core { slots, poles, layers }.with_span(span))
}

// Draws a slot as x if a coil starts in it.
fn Pattern.drawn(self) -> Text {
  List.filled_by(@core().slots, slot => if @starts_coil(slot) { "x" } else { "." }).join("")
}

expect pattern(12, 10, 1, 2).drawn() == "xxxxxxxxxxxx"
expect pattern(12, 10, 1, 1).drawn() == "x.x.x.x.x.x."
expect pattern(24, 4, 6, 1).drawn() == "xx..xx..xx..xx..xx..xx.."
expect pattern(18, 2, 9, 1).drawn() == "xxx...xxx...xxx..."

expect Pattern.odd_slots(Core { slots: 18, poles: 2, layers: 1 }.with_span(9)).drawn()
  == "x.x.x.x.x.x.x.x.x."

expect pattern(36, 4, 7, 2).section_slots() == 18
expect pattern(12, 10, 1, 2).section_slots() == 12
expect pattern(12, 8, 1, 2).section_slots() == 3
expect pattern(12, 8, 1, 1).section_slots() == 6

expect pattern(36, 4, 7, 2).phase_shift() == 6
expect pattern(12, 10, 1, 2).phase_shift() == 8

test "the coils fill each slot, and the pattern repeats by sections and by phases" {
  slots = each(1..=24) * 3
  for spanned in windable(slots) {
    found = Pattern.usual(spanned)
    (section, shift) = (found.section_slots(), found.phase_shift())
    expect section * found.section_count() == slots and spanned.core.angle(section) == 0
    for slot in 0..slots {
      starts = found.starts_coil(slot)
      ends = found.starts_coil((slot + slots - spanned.span) % slots)
      expect Int(starts) + Int(ends) == spanned.core.layers
      expect found.starts_coil((slot + section) % slots) == starts
      expect found.starts_coil((slot + shift) % slots) == starts
    }
  }
}
