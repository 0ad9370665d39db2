test "the slots of a 12-slot, 10-pole core are five twelfths of a turn apart" {
  stator = Stator { slots: 12, poles: 10, span: 1, layers: 2 }
  expect List.filled_by(12, slot => Int(stator.angle(slot)))
    == [0, 5, 10, 3, 8, 1, 6, 11, 4, 9, 2, 7]
}

test "an angle is exact where its product doesn't fit in 64 bits" {
  // There's one pole pair fewer than there are slots, so each slot is a step behind the last.
  stator = Stator { slots: 1 << 40, poles: (1 << 41) - 2, span: 1, layers: 2 }
  expect stator.angle((1 << 40) - 3) == 3
}
