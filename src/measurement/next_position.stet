// Which position a technician means by `next`.
part of runs

spec fn Run.has_all_below(self, step: Name, position: Position) -> Bool {
  every lower: Position {
    if lower < position { @was_read(step, :position(lower)) }
  }
}

// Whether this is the lowest position that the step needs.
pub spec fn Run.is_due(self, step: Name, position: Position) -> Bool {
  position <= @positions
    and not @was_read(step, :position(position))
    and @has_all_below(step, position)
}

// Whether the last thing that happened to the run was that this moment was logged in this position,
// when that was the one due. `next` leaves a run so, and so does typing that number.
pub spec fn Run.just_filled(self, step: Name, position: Position, moment: Raw) -> Bool {
  label = Label { place: :under(step), slot: :position(position) }
  @last_correction is none
    and @readings.last()?.moment == moment
    and @filing.labels.last() == label
    and not @filing.labels[..@readings.size - 1].has(label)
    and @has_all_below(step, position)
}

// Whether this moment is the one that counts in this position of the step.
pub spec fn Run.counts_in(self, step: Name, position: Position, moment: Raw) -> Bool {
  @latest(step, :position(position)) == moment
}

// Whether `next` with this moment stands for this position.
pub spec fn Run.is_next(self, step: Name, position: Position, moment: Raw) -> Bool {
  is_rerun = any filled: Position { @just_filled(step, filled, moment) }
  is_counted = any other: Position { @counts_in(step, other, moment) }
  if is_rerun {
    @just_filled(step, position, moment)
  } else {
    @is_due(step, position) and not is_counted
  }
}

// This stops at the first gap, so it visits no more positions than the step has readings, plus one.
fn Run.due_position(self, step: Name) -> Position? {
  claim every position: Position { (result == position) == @is_due(step, position) }
  claim every position: Position {
    if result is none and position <= @positions { @was_read(step, :position(position)) }
  }

  for at in 0..@positions {
    if @counted(step, :position(at + 1)) is none { return at + 1 }
  }

  none
}

fn Run.position_just_filled(self, step: Name, moment: Raw) -> Position? {
  claim every position: Position { (result == position) == @just_filled(step, position, moment) }

  if @last_correction is not none or @readings.last()?.moment != moment { return none }
  last = @readings.size - 1
  label = @filing.labels[last]
  :position(position) = label.slot else return none
  if label.place != :under(step) or @filing.labels[..last].has(label) { return none }
  if @due_position(step) is some(due) and due < position { return none }
  position
}

// Returns the lowest of the step's positions in which this moment counts.
fn Run.position_with(self, step: Name, moment: Raw) -> Position? {
  claim if result is some(found) { @counts_in(step, found, moment) }
  claim every position: Position {
    if @counts_in(step, position, moment) { result is some(found) and found <= position }
  }

  @positions_read(step).filter(position => @counted(step, :position(position)) == moment).min()
}

// Returns the position that `next` stands for. That's the one that's due, unless the command is
// being run again, as it is after a crash. Moving on would then log one reading in two positions.
// A later rerun can't be told from a new reading with the same values, so both are refused.
pub fn Run.next_position(self, step: Name, moment: Raw) -> Position fails Refusal {
  claim every position: Position {
    @is_next(step, position, moment) == (succeeds and result == position)
  }

  // The holder has that position, and no other reading is in it.
  claim if succeeds {
    result <= @positions
      and (not @was_read(step, :position(result)) or @latest(step, :position(result)) == moment)
  }

  // Equal values are only the reason if the step needs a position, and the lowest one is named.
  claim if fails Refusal.already_counted(named) {
    @counts_in(step, named, moment)
      and (every lower: Position {
        if lower < named { not @counts_in(step, lower, moment) }
      })
      and any position: Position { @is_due(step, position) }
  }

  claim if fails Refusal.no_position_needed {
    every position: Position { not @is_due(step, position) }
  }

  if @position_just_filled(step, moment) is some(position) { return position }
  due = @due_position(step) else fail Refusal.no_position_needed
  if @position_with(step, moment) is some(position) { fail Refusal.already_counted(position) }
  due
}
