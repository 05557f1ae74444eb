// One specimen's run: the raw readings that it has, and which new ones it accepts.
pub module

import ./moments { Raw }

// The name of a specimen or a step. With no spaces or control characters, a name can't look like
// another by its padding, or break a line of output.
pub type Name = Text where is_one_word(it), "has to be one word, with no control characters"

// A holder position, counted from 1, or the number of positions that a holder has.
pub type Position = Int where it >= 1, "has to be 1 or more"

// What was read: the specimen in one position, or the empty holder.
pub type Slot = position(Position) | background

pub data Reading { step: Name, slot: Slot, moment: Raw }

pub type Refusal = no_such_position(positions: Position) | already_read(Raw)

pub type Run {
  pub readonly positions: Position,
  pub readonly readings: List<Reading> = [],  // in the order that they were logged
  counted: Map<(Name, Slot), Raw> = Map(),
}
  claim every step: Name {
    every slot: Slot {
      identical(@counted.get((step, slot)), latest(@readings, step, slot))
    }
  }

pub fn is_one_word(text: Str) -> Bool {
  not text.is_empty() and not text.chars.any(c => c.is_space() or c.is_unsafe_to_print())
}

spec fn was_read(readings: [Reading], step: Name, slot: Slot) -> Bool {
  readings.any(reading => reading.step == step and reading.slot == slot)
}

// The moment that counts for a slot is the last one that was logged for it.
spec fn latest(readings: [Reading], step: Name, slot: Slot) -> Raw? {
  claim (result is not none) == was_read(readings, step, slot)

  last = try readings.last()
  if last.step == step and last.slot == slot { return last.moment }
  latest(readings[..readings.size - 1], step, slot)
}

pub fn Run.new(positions: Position) -> Run {
  claim result.positions == positions and result.readings.is_empty()

  Run { positions }
}

fn Run.check_slot(self, slot: Slot) {
  claim fails == (slot is :position(position) and position > @positions)

  if slot is :position(position) and position > @positions {
    fail Refusal.no_such_position(@positions)
  }
}

// Decides whether a technician's reading should be logged. Returns false if it's there already, so
// that a command can safely be repeated after a crash.
pub fn Run.is_new(self, reading: Reading) -> Bool fails Refusal {
  spec earlier = latest(@readings, reading.step, reading.slot)
  claim fails
    == ((reading.slot is :position(position) and position > @positions)
      or (earlier is some(moment) and moment != reading.moment))
  claim if succeeds {
    result == not was_read(@readings, reading.step, reading.slot)
  }

  @check_slot(reading.slot)
  counted = @counted.get((reading.step, reading.slot)) else return true
  if counted != reading.moment { fail Refusal.already_read(counted) }
  false
}

// Adds a reading that has been logged.
pub fn Run.add(edit self, reading: Reading) fails Refusal {
  claim fails == (reading.slot is :position(position) and position > @positions)
  claim identical(@readings, if succeeds { old @readings + [reading] } else { old @readings })
  claim @positions == old @positions

  @check_slot(reading.slot)
  @counted[(reading.step, reading.slot)] = reading.moment
  @readings.push(reading)
}
