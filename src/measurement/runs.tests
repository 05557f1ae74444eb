fn along_x(x: F64) -> Raw { Vector { x, y: 0.0, z: 0.0 } }

fn reading(step: Name, slot: Slot, x: F64) -> Reading { Reading { step, slot, moment: along_x(x) } }

test "a position that the holder doesn't have is refused" {
  var run = Run(4)
  expect run.is_new(reading("NRM", :position(4), 1.0))
  expect run.is_new(reading("NRM", :position(5), 1.0)) fails :no_such_position(4)
  expect run.add(reading("NRM", :position(5), 1.0)) fails :no_such_position(4)
  expect run.readings.is_empty()
}

test "a slot takes one reading in each step" {
  slot = each(Slot.position(1), Slot.background)
  var run = Run(2)
  run.add(reading("NRM", slot, 1.0))
  expect not run.is_new(reading("NRM", slot, 1.0))
  expect run.is_new(reading("NRM", slot, 2.0)) fails :already_read(_)
  expect run.is_new(reading("NRM", :position(2), 1.0))
  expect run.is_new(reading("AF10", slot, 1.0))
}

test "a name is one printable word" {
  expect is_one_word(each("NRM", "BX-12.3a", "350°C", "a,\"b\""))
  expect not is_one_word(each("", "AF 10", "NRM ", "a\nb", "a\u{a0}b", "\u{1b}[2J"))
}

test "a step is complete only with every position and its background" {
  slots: List<Slot> = [:position(1), :position(2), :position(3), :background]
  left_out = each(0..4)
  var run = Run(3)
  for at, slot in slots {
    if at != left_out { run.add(reading("NRM", slot, F64(at))) }
  }

  // Another step's reading doesn't fill the gap.
  run.add(reading("AF10", slots[left_out], 9.0))
  expect run.completed_steps().is_empty()

  run.add(reading("NRM", slots[left_out], F64(left_out)))
  expect run.completed_steps() == [CompletedStep { name: "NRM", moment: along_x(-2.0) }]
}

test "the path is in the order that steps were begun, and skips an unfinished one" {
  var run = Run(1)
  run.add(reading("NRM", :position(1), 9.0))
  run.add(reading("AF5", :position(1), 7.0))
  run.add(reading("AF10", :background, 2.0))
  run.add(reading("AF10", :position(1), 5.0))
  run.add(reading("NRM", :background, 1.0))
  expect run.completed_steps() == [
    CompletedStep { name: "NRM", moment: along_x(8.0) },
    CompletedStep { name: "AF10", moment: along_x(3.0) },
  ]
}

test "a holder with a huge number of positions costs nothing" {
  var run = Run(Int.max_value())
  run.add(reading("NRM", :background, 1.0))
  run.add(reading("NRM", :position(Int.max_value()), 1.0))
  expect run.completed_steps().is_empty()
}

test "next is the lowest position that the step needs, and never the background" {
  var run = Run(3)
  run.add(reading("AF10", :position(1), 1.0))
  expect run.next_position("NRM", along_x(9.0)) == 1
  run.add(reading("NRM", :position(3), 3.0))
  expect run.next_position("NRM", along_x(9.0)) == 1
  run.add(reading("NRM", :position(1), 1.0))
  expect run.next_position("NRM", along_x(9.0)) == 2
  run.add(reading("NRM", :position(2), 2.0))
  expect run.next_position("NRM", along_x(9.0)) fails :no_position_needed
}

test "next goes by the readings that a name has now" {
  var run = Run(Int.max_value())
  run.add(reading("X", :position(1), 1.0))
  run.correct(:rename("X", "Y"))
  expect run.next_position("X", along_x(9.0)) == 1
  expect run.next_position("Y", along_x(9.0)) == 2
  run.correct(:withdraw("Y"))
  expect run.next_position("Y", along_x(9.0)) == 1
  run.correct(:restore("Y"))
  expect run.next_position("Y", along_x(9.0)) == 2
}

test "next stays in the position that it has just filled with the same values" {
  var run = Run(2)
  for position in 1..=2 {
    run.add(reading("NRM", :position(position), F64(position)))
    expect run.next_position("NRM", along_x(F64(position))) == position
  }
}

test "next refuses values that count in a position, if it can't just have logged them" {
  same = along_x(1.0)
  var run = Run(4)

  // They're in a position that wasn't due.
  run.add(reading("NRM", :position(4), 1.0))
  expect run.next_position("NRM", same) fails :already_counted(4)

  // They replaced a reading.
  run.add(reading("NRM", :position(1), 2.0))
  run.add(reading("NRM", :position(1), 1.0))
  expect run.next_position("NRM", same) fails :already_counted(1)

  // They were just logged in turn, until something else is recorded.
  run.add(reading("NRM", :position(2), 1.0))
  expect run.next_position("NRM", same) == 2
  if each(false, true) {
    run.add(reading("AF10", :background, 5.0))
  } else {
    run.correct(:rename("NRM", "X"))
    run.correct(:rename("X", "NRM"))
  }

  expect run.next_position("NRM", same) fails :already_counted(1)

  run.add(reading("NRM", :position(3), 3.0))
  expect run.next_position("NRM", same) fails :no_position_needed
}

test "next doesn't compare a background, another step, or a replaced or withdrawn reading" {
  var run = Run(4)
  run.add(reading("NRM", :position(4), 1.0))
  run.correct(:withdraw("NRM"))
  run.add(reading("NRM", :position(1), 1.0))
  run.add(reading("NRM", :position(1), 2.0))
  for earlier in [reading("NRM", :background, 1.0), reading("AF10", :position(1), 1.0)] {
    run.add(earlier)
    expect run.next_position("NRM", along_x(1.0)) == 2
  }
}

test "next compares all three values, as numbers" {
  var run = Run(4)
  run.add(reading("NRM", :position(3), 0.0))
  expect run.next_position("NRM", along_x(-0.0)) fails :already_counted(3)
  expect run.next_position("NRM", Vector { x: 0.0, y: 0.0, z: 5e-324 }) == 1
}
