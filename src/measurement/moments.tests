fn raw(x: F64, y: F64, z: F64) -> Raw { Vector { x, y, z } }

test "the background is subtracted from the mean, component by component" {
  readings = [raw(1.0, 10.0, -100.0), raw(2.0, 20.0, -200.0), raw(6.0, 60.0, -600.0)]
  expect corrected(readings, raw(0.5, -1.0, 2.0)) == Vector { x: 2.5, y: 31.0, z: -302.0 }
}

test "a specimen that reads like the empty holder has no moment" (x: i32, y: i32, z: i32) {
  holder = raw(F64(x), F64(y), F64(z))
  expect corrected([holder; 6], holder) == Vector { x: 0.0, y: 0.0, z: 0.0 }
}

// The power of ten that an instrument's last digit stands for.
type Unit = Int where -300 <= it <= 20

fn typed(digits: Int, unit: Unit) -> F64 {
  "{digits}e{unit}".to_float() else panic("it's a number")
}

// Returns the reading with its components moved this many axes along.
fn turned(parts: [F64; 3], turns: Int) -> Raw {
  raw(parts[turns % 3], parts[(turns + 1) % 3], parts[(turns + 2) % 3])
}

test "a component is zero exactly if it is on paper, in any unit" (
  others: List<i16>,
  holder: i16,
  unit: Unit,
) {
  // The last position brings the sum to what cancels the background, or one digit away.
  excess = each(-1, 0, 1)
  turns = each(0..3)
  last = Int(holder) * (others.size + 1) - others.sum(digits => Int(digits)) + excess
  values = (others.map(digits => Int(digits)) + [last]).map(digits => typed(digits, unit))
  background = typed(holder, unit)

  var sum = 0.0
  for value in values { sum += value }
  expected = if excess == 0 { 0.0 } else { sum / F64(values.size) - background }

  // The other components are far larger and far smaller, and neither has any bearing on this one.
  (large, small) = ((2.0).powi(90), (2.0).powi(-1020))
  readings = values.map(value => turned([value, large, small], turns))
  expect corrected(readings, turned([background, 0.0, 0.0], turns))
    == turned([expected, large, small], turns)
}

test "a component is noise only if it's under 1e-12 of the largest, of either sign" {
  unit = each(1.0, -1.0, 5e-324)
  zero = raw(0.0, 0.0, 0.0)
  for (largest, x) in [(1e12, unit), (1e12 + 1.0, 0.0)] {
    large = raw(largest * unit, 0.0, 0.0)
    less = raw((largest - 1.0) * unit, 0.0, 0.0)
    expect corrected([large], less).x.bits() == x.bits()
    expect corrected([less], large).x.bits() == (0.0 - x).bits()
    expect corrected([less, -large, raw(4.0 * unit, 0.0, 0.0)], zero).x.bits() == x.bits()
  }
}

test "the largest readings don't overflow" {
  largest = raw(max_component, max_component, max_component)
  expect corrected([largest; 4], -largest) == largest * 2.0
}

test "a reading that isn't a number, or is out of range, is refused" {
  bad = each(F64.nan(), F64.infinity(), -F64.infinity(), 1.1e30, -1.1e30)
  expect Raw.of(Vector { x: bad, y: 0.0, z: 0.0 }) is none
  expect Raw.of(Vector { x: 0.0, y: bad, z: 0.0 }) is none
  expect Raw.of(Vector { x: 0.0, y: 0.0, z: bad }) is none
}

test "a magnitude is right even where its square would underflow" {
  expect raw(3.0, -4.0, 12.0).magnitude() == 13.0
  expect raw(0.0, -1e-200, 0.0).magnitude() == 1e-200
}

test "directions follow the paleomagnetic convention" {
  expect raw(1.0, 0.0, 0.0).declination() == 0.0
  expect raw(0.0, 1.0, 0.0).declination() == 90.0
  expect raw(-1.0, each(0.0, -0.0), 0.0).declination() == 180.0
  expect raw(0.0, -1.0, 0.0).declination() == 270.0
  expect raw(1.0, -1e-30, 0.0).declination() == 0.0
  expect raw(0.0, 0.0, 1.0).declination() is none

  expect raw(0.0, 0.0, 1.0).inclination() == 90.0
  expect raw(3.0, 4.0, -5.0).inclination() == -45.0
  expect raw(0.0, 0.0, 0.0).inclination() is none
}

test "the magnitude and direction lead back to the moment" (x: i16, y: i16, z: i16) {
  moment = raw(F64(x), F64(y), F64(z))
  declination = (moment.declination() else 0.0).to_radians()
  inclination = (moment.inclination() else 0.0).to_radians()
  direction = Vector {
    x: inclination.cos() * declination.cos(),
    y: inclination.cos() * declination.sin(),
    z: inclination.sin(),
  }

  expect (direction * moment.magnitude() - moment).magnitude() < 1e-9
}

test "scatter is measured from the mean, as a part of the corrected moment" {
  readings = [raw(4.0, 5.0, 0.0), raw(-2.0, -3.0, 0.0), raw(1.0, 1.0, 0.0)]
  expect scatter(readings, raw(1.0, 1.0, -20.0)) == [25.0, 25.0, 0.0]
  expect scatter(readings, raw(1.0, 1.0, 0.0)).is_empty()
}

test "scatter doesn't depend on the unit, however small" {
  unit = (2.0).powi(each(-1000, -30, 0, 90))
  expect scatter([raw(3.0 * unit, 0.0, 0.0), raw(5.0 * unit, 0.0, 0.0)], raw(0.0, 0.0, 0.0))
    == [25.0, 25.0]
}
