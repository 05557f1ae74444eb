// Magnetic moments, and the arithmetic that turns a step's readings into its result.
pub module

// No magnet comes near this in any unit: the Earth is 8e25 emu. Without a limit, a sum of readings
// could overflow to infinity.
const max_component = 1e30

// A corrected component is only rounding noise if a reading's is more than this many times its
// size. Multiplying the reading's by 1e-12 instead would underflow in a tiny unit.
const noise_ratio = 1e12

// A magnetic moment in the specimen's axes, in whatever unit the instrument gives.
pub data Vector { x: F64, y: F64, z: F64 }
pub Vector is vector

pub type Component = F64 where it.abs() <= max_component, "has to be from -1e30 to 1e30"

// A moment as it came off the instrument.
pub type Raw = Vector
  where it.x.abs() <= max_component and it.y.abs() <= max_component and it.z.abs() <= max_component

spec fn total(values: [F64]) -> F64 {
  last = values.last() else return 0.0
  total(values[..values.size - 1]) + last
}

// The rule for one component, in floating point.
spec fn component(values: [F64], background: F64) -> F64 {
  difference = total(values) / F64(values.size) - background
  is_noise = (values + [background]).any(value => difference.abs() * 1e12 < value.abs())
  if is_noise { 0.0 } else { difference }
}

fn mean(readings: [Raw]) -> Vector {
  require readings.size > 0

  claim identical(result.x, total(readings.map(reading => reading.x)) / F64(readings.size))
  claim identical(result.y, total(readings.map(reading => reading.y)) / F64(readings.size))
  claim identical(result.z, total(readings.map(reading => reading.z)) / F64(readings.size))

  var sum = Vector { x: 0.0, y: 0.0, z: 0.0 }
  for at, reading in readings {
    invariant identical(sum.x, total(readings[..at].map(each => each.x)))
    invariant identical(sum.y, total(readings[..at].map(each => each.y)))
    invariant identical(sum.z, total(readings[..at].map(each => each.z)))

    sum += reading
  }

  sum / F64(readings.size)
}

// Returns 0 if the difference is only noise beside the values that it came from.
fn without_noise(difference: F64, values: [F64], background: F64) -> F64 {
  limit = difference.abs() * noise_ratio
  if background.abs() > limit or values.any(value => value.abs() > limit) {
    0.0
  } else {
    difference
  }
}

// Returns the mean of the readings, with the background subtracted.
pub fn corrected(readings: [Raw], background: Raw) -> Vector {
  require readings.size > 0

  claim identical(result.x, component(readings.map(reading => reading.x), background.x))
  claim identical(result.y, component(readings.map(reading => reading.y), background.y))
  claim identical(result.z, component(readings.map(reading => reading.z), background.z))

  difference = mean(readings) - background
  Vector {
    x: without_noise(difference.x, readings.map(reading => reading.x), background.x),
    y: without_noise(difference.y, readings.map(reading => reading.y), background.y),
    z: without_noise(difference.z, readings.map(reading => reading.z), background.z),
  }
}

// Returns each reading's distance from their mean, as a percentage of the corrected moment's
// magnitude. There are no figures if that's zero, and they may be infinite if it's tiny.
pub fn scatter(readings: [Raw], background: Raw) -> List<F64> {
  require readings.size > 0

  magnitude = corrected(readings, background).magnitude()
  if magnitude == 0.0 { return [] }
  center = mean(readings)
  readings.map(reading => 100.0 * (reading - center).magnitude() / magnitude)
}

pub fn Vector.magnitude(self) -> F64 { @x.hypot(@y).hypot(@z) }

// Returns the degrees from +x toward +y, at least 0 and under 360, or none if the moment has no
// part in that plane.
pub fn Vector.declination(self) -> F64? {
  if @x == 0.0 and @y == 0.0 { return none }
  signed = @y.atan2(@x).to_degrees()
  degrees = if signed < 0.0 { signed + 360.0 } else { signed }

  // A tiny negative angle rounds up to a full turn.
  if degrees == 360.0 { 0.0 } else { degrees }
}

// Returns the degrees from the x-y plane toward +z, from -90 to 90, or none for a zero moment.
pub fn Vector.inclination(self) -> F64? {
  if @magnitude() == 0.0 { return none }
  @z.atan2(@x.hypot(@y)).to_degrees()
}
