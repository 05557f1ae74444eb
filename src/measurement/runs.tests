import ./moments { Vector }

fn along_x(x: F64) -> Raw { Vector { x, y: 0.0, z: 0.0 } }

fn reading(step: Name, slot: Slot, x: F64) -> Reading { Reading { step, slot, moment: along_x(x) } }

test "a position that the holder doesn't have is refused" {
  var run = Run(4)
  expect run.is_new(reading("NRM", :position(4), 1.0))
  expect run.is_new(reading("NRM", :position(5), 1.0)) fails :no_such_position(4)
  expect run.add(reading("NRM", :position(5), 1.0)) fails :no_such_position(4)
  expect run.readings.is_empty()
}

test "a slot takes one reading in each step" {
  slot = each(Slot.position(1), Slot.background)
  var run = Run(2)
  run.add(reading("NRM", slot, 1.0))
  expect not run.is_new(reading("NRM", slot, 1.0))
  expect run.is_new(reading("NRM", slot, 2.0)) fails :already_read(_)
  expect run.is_new(reading("NRM", :position(2), 1.0))
  expect run.is_new(reading("AF10", slot, 1.0))
}

test "a name is one printable word" {
  expect is_one_word(each("NRM", "BX-12.3a", "350°C", "a,\"b\""))
  expect not is_one_word(each("", "AF 10", "NRM ", "a\nb", "a\u{a0}b", "\u{1b}[2J"))
}
