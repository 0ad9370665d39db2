import ./layout
import ./path_counts { possible_paths }
import ./request { SpannedCore }
import ./samples { windable, with_turns }

fn offered_paths(spanned: SpannedCore) -> List<Int> {
  splits(layout.choose(spanned)).offered.map(split => split.groups)
}

fn group_counts(slots: Int, poles: Int, span: Int, layers: Int) -> List<Int> {
  offered_paths(Core { slots, poles, layers }.with_span(span))
}

expect group_counts(36, 4, 7, 2) == [1, 2, 4]
expect group_counts(36, 6, 5, 2) == [1, 2, 3, 6]
expect group_counts(12, 10, 1, 2) == [1, 2]
expect group_counts(36, 4, 9, 1) == [1, 2]
expect group_counts(24, 4, 5, 1) == [1, 2, 4]

// Three coils divide by three, but their voltages are 20 degrees apart.
expect group_counts(9, 8, 1, 2) == [1]

// All four coils of a phase have one voltage, but they aren't evenly spaced around the core.
expect group_counts(24, 8, 2, 1) == [1, 2]

test "two layers split by the textbook rule" {
  for spanned in windable(each(1..=16) * 3).filter(spanned => spanned.core.layers == 2) {
    sections = spanned.core.slots.gcd(spanned.core.poles / 2)
    most = if spanned.core.slots / sections % 2 == 0 { 2 * sections } else { sections }
    divisors = List.filled_by(most, below => below + 1).filter(count => most % count == 0)
    expect offered_paths(spanned) == divisors
  }
}

test "no other way to wind one layer has a number of paths that isn't offered" {
  for spanned in windable(each(1..=12) * 6).filter(spanned => spanned.core.layers == 1) {
    expect (spanned, offered_paths(spanned)) == (spanned, possible_paths(spanned))
  }
}

test "groups with unequal turns of wire aren't offered" {
  (turns, paths) = each((200, "[1, 2, 4]"), (202, "[1, 2]"), (201, "[1]"), (5, "[1]"))
  spanned = Core { slots: 12, poles: 4, layers: 2, turns }.with_span(3)
  expect "{offered_paths(spanned)}" == paths
}

test "a number of paths is kept just if it divides the turns, for every remainder up to 24 slots" {
  for plain in windable(each(1..=8) * 3) {
    coil_count = plain.core.slots * plain.core.layers / 6
    for turns in coil_count..2 * coil_count {
      spanned = with_turns(plain, turns)
      expect (spanned, offered_paths(spanned)) == (spanned, possible_paths(spanned))
    }
  }
}
