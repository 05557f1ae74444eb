// One specimen's run: its raw readings, which new ones it accepts, and the steps that they
// complete.
pub module

part corrections, next_position, standings, theorems

import ./filing { Filing, Label, Place }
import ./moments { Raw, Vector }

// The name of a specimen or a step. With no spaces or control characters, a name can't break a
// line of output or its columns. Two names can still look alike.
pub type Name = Text where is_one_word(it), "has to be one word, with no control characters"

// A holder position, counted from 1, or the number of positions that a holder has.
pub type Position = Int where it >= 1, "has to be 1 or more"

// What was read: the specimen in one position, or the empty holder.
pub type Slot = position(Position) | background

pub data Reading { step: Name, slot: Slot, moment: Raw }

pub data CompletedStep { name: Name, moment: Vector }

pub type Refusal =
  | not_started
  | already_started(positions: Position)
  | no_such_position(positions: Position)
  | already_read(Raw)
  | nothing_to_replace
  | no_position_needed
  | already_counted(Position)
  | no_readings
  | same_name
  | both_read(Slot)
  | nothing_to_restore
  | name_in_use

pub type Run {
  pub readonly positions: Position,
  pub readonly readings: List<Reading> = [],  // in the order that they were logged
  pub readonly filing: Filing = Filing(),
  pub readonly last_correction: Correction? = none,  // unless a reading has been logged since
  withdrawals: Map<Name, Size> = Map(),
}
  claim every reading in @readings { @has_slot(reading.slot) }
  claim @filing.labels.size == @readings.size
    and every at, reading in @readings { @filing.labels[at].slot == reading.slot }

  // A name's count is of the withdrawals that still hold readings.
  claim every label in @filing.labels {
    if label.place is :withdrawn(step, number) { 1 <= number <= @withdrawals_of(step) }
  }

  claim every step: Name {
    every number in 1..=@withdrawals_of(step) {
      @filing.labels.any(label => label.place == :withdrawn(step, number))
    }
  }

  // So a correction that could be made is never taken for a repeat.
  claim if @last_correction is some(correction) { not @allows(correction) }

pub fn is_one_word(text: Str) -> Bool {
  not text.is_empty() and not text.chars.any(c => c.is_space() or c.is_unsafe_to_print())
}

pub spec fn Run.has_readings(self, step: Name) -> Bool {
  @filing.labels.any(label => label.place == :under(step))
}

pub spec fn Run.was_read(self, step: Name, slot: Slot) -> Bool {
  @filing.labels.has(Label { place: :under(step), slot })
}

// The moment that counts for a slot is the last one logged of those that the step has for it.
pub spec fn Run.latest(self, step: Name, slot: Slot) -> Raw? {
  claim (result is not none) == @was_read(step, slot)

  at = try @filing.labels.find_last_where(label => label == Label { place: :under(step), slot })
  @readings[at].moment
}

// Each step that has a reading, once, in the order of their earliest readings.
spec fn steps_begun(labels: [Label]) -> [Name] {
  claim every step: Name {
    result.has(step) == labels.any(label => label.place == :under(step))
  }

  claim every i in 0..result.size {
    every j in 0..i { result[i] != result[j] }
  }

  last = labels.last() else return []
  earlier = steps_begun(labels[..labels.size - 1])
  if last.place is :under(step) and not earlier.has(step) { earlier + [step] } else { earlier }
}

pub spec fn Run.has_slot(self, slot: Slot) -> Bool {
  if slot is :position(position) { position <= @positions } else { true }
}

pub spec fn Run.is_complete(self, step: Name) -> Bool {
  @was_read(step, :background) and every position: Position {
    if position <= @positions { @was_read(step, :position(position)) }
  }
}

pub fn Run.new(positions: Position) -> Run {
  claim result.positions == positions and result.readings.is_empty()

  Run { positions }
}

// This spells out `has_slot` on purpose, so that one slip can't change both the code and its
// claims.
fn Run.check_slot(self, slot: Slot) {
  claim succeeds == @has_slot(slot)

  if slot is :position(position) and position > @positions {
    fail Refusal.no_such_position(@positions)
  }
}

fn Run.counted(self, step: Name, slot: Slot) -> Raw? {
  claim identical(result, @latest(step, slot))

  @readings[try @filing.newest(:under(step), slot)].moment
}

// Returns the positions in which the step has a reading, in no particular order.
fn Run.positions_read(self, step: Name) -> List<Position> {
  claim every position: Position { result.has(position) == @was_read(step, :position(position)) }

  @filing.slots_in(:under(step))
    .filter_map(slot => if slot is :position(position) { position } else { none })
}

// Decides whether a technician's reading should be logged. Returns false if it's there already, so
// that a command can safely be repeated after a crash.
pub fn Run.is_new(self, reading: Reading) -> Bool fails Refusal {
  spec earlier = @latest(reading.step, reading.slot)
  claim fails
    == (not @has_slot(reading.slot) or (earlier is some(moment) and moment != reading.moment))
  claim if succeeds { result == not @was_read(reading.step, reading.slot) }

  @check_slot(reading.slot)
  counted = @counted(reading.step, reading.slot) else return true
  if counted != reading.moment { fail Refusal.already_read(counted) }
  false
}

// Like `is_new`, for a reading that's meant to take the place of an earlier one.
pub fn Run.is_new_replacement(self, reading: Reading) -> Bool fails Refusal {
  spec earlier = @latest(reading.step, reading.slot)
  claim fails == (not @has_slot(reading.slot) or earlier is none)
  claim if succeeds { result == (earlier != reading.moment) }

  @check_slot(reading.slot)
  counted = @counted(reading.step, reading.slot) else fail Refusal.nothing_to_replace
  counted != reading.moment
}

// Adds a reading that has been logged. One that it replaces stays among the raw readings.
pub fn Run.add(edit self, reading: Reading) fails Refusal {
  claim succeeds == @has_slot(reading.slot)
  claim identical(@readings, if succeeds { old @readings + [reading] } else { old @readings })
  claim @positions == old @positions
  claim if succeeds { @last_correction is none }
  claim @filing.labels
    == old @filing.labels
      + if succeeds { [Label { place: :under(reading.step), slot: reading.slot }] } else { [] }

  @check_slot(reading.slot)
  @filing.add(Label { place: :under(reading.step), slot: reading.slot })
  @readings.push(reading)
  @last_correction = none
}

// Returns the step's moment in each position, or none if one is missing. They're in the holder's
// order, so that rounding doesn't depend on the order of logging.
fn Run.position_moments(self, step: Name) -> List<Raw>? {
  claim (result is not none) == every position: Position {
    if position <= @positions { @was_read(step, :position(position)) }
  }

  claim if result is some(found) {
    found.size == @positions
      and every at in 0..@positions { identical(some(found[at]), @latest(step, :position(at + 1))) }
  }

  var found = List<Raw>()
  for at in 0..@positions {
    invariant found.size == at
    invariant every done in 0..at {
      identical(some(found[done]), @latest(step, :position(done + 1)))
    }

    found.push(try @counted(step, :position(at + 1)))
  }

  found
}

// Returns the step's corrected moment, or none if the step isn't complete.
pub fn Run.moment_at(self, step: Name) -> Vector? {
  claim (result is not none) == @is_complete(step)
  claim if result is some(moment) {
    @position_moments(step) is some(found)
      and @latest(step, :background) is some(background)
      and identical(moment, moments.corrected(found, background))
  }

  background = try @counted(step, :background)
  moments.corrected(try @position_moments(step), background)
}

// Returns every step, complete or not, in the path's order.
pub fn Run.steps(self) -> List<Name> {
  claim result == steps_begun(@filing.labels)

  var begun = Set<Name>()
  for at, label in @filing.labels {
    invariant begun.keys() == steps_begun(@filing.labels[..at])

    if label.place is :under(step) { begun.add(step) }
  }

  begun.into_list()
}

// Returns the demagnetization path, which is the complete steps in the order that they were begun.
pub fn Run.completed_steps(self) -> List<CompletedStep> {
  claim result.map(step => step.name)
    == steps_begun(@filing.labels).filter(name => @is_complete(name))
  claim every step in result { identical(some(step.moment), @moment_at(step.name)) }

  // Nothing that's half measured is reported, and no finished work is lost or counted twice.
  claim every name: Name {
    result.count(step => step.name == name) == if @is_complete(name) { 1 } else { 0 }
  }

  var completed = List<CompletedStep>()
  names = @steps()
  for at, name in names {
    invariant every other: Name {
      completed.count(step => step.name == other)
        == if names[..at].has(other) and @is_complete(other) { 1 } else { 0 }
    }

    if @moment_at(name) is some(moment) { completed.push(CompletedStep { name, moment }) }
  }

  completed
}
