// Corrections to a run's steps. Each moves all the readings in one place to another, and leaves the
// raw readings as they are.
part of runs

pub type Correction = rename(from: Name, to: Name) | withdraw(step: Name) | restore(step: Name)

spec fn Correction.names(self, step: Name) -> Bool {
  match self {
    :rename(from, to) => step == from or step == to
    :withdraw(named) | :restore(named) => step == named
  }
}

// Returns how many of this name's withdrawals haven't been undone.
fn Run.withdrawals_of(self, step: Name) -> Size { @withdrawals.get(step) else 0 }

// Whether the rules let a technician make this correction.
pub spec fn Run.allows(self, correction: Correction) -> Bool {
  match correction {
    :rename(from, to) => @has_readings(from)
      and from != to
      and every slot: Slot { not (@was_read(from, slot) and @was_read(to, slot)) }
    :withdraw(step) => @has_readings(step)
    :restore(step) => not @has_readings(step)
      and @filing.labels.any(label => label.place is :withdrawn(name, _) and name == step)
  }
}

// Where a correction leaves a reading that was in this place.
spec fn Run.place_after(self, correction: Correction, place: Place) -> Place {
  match correction {
    :rename(from, to) => if place == :under(from) { :under(to) } else { place }
    :withdraw(step) => if place == :under(step) {
      :withdrawn(step, @withdrawals_of(step) + 1)
    } else {
      place
    }
    :restore(step) => if place == :withdrawn(step, @withdrawals_of(step)) {
      :under(step)
    } else {
      place
    }
  }
}

// Whether this run is the earlier one with just that correction made.
pub spec fn Run.is_corrected(self, earlier: Run, correction: Correction) -> Bool {
  identical(@readings, earlier.readings)
    and @positions == earlier.positions
    and @last_correction == correction
    and @filing.labels.size == earlier.filing.labels.size
    and every at, label in earlier.filing.labels {
      @filing.labels[at] == Label { ..label, place: earlier.place_after(correction, label.place) }
    }
}

fn Run.check_correction(self, correction: Correction) fails Refusal {
  claim succeeds == @allows(correction)

  match correction {
    :rename(from, to) => {
      if @filing.is_empty(:under(from)) { fail Refusal.no_readings }
      if from == to { fail Refusal.same_name }
      if @filing.shared_slot(:under(from), :under(to)) is some(slot) {
        fail Refusal.both_read(slot)
      }
    }
    :withdraw(step) => if @filing.is_empty(:under(step)) { fail Refusal.no_readings }
    :restore(step) => {
      if @withdrawals_of(step) == 0 { fail Refusal.nothing_to_restore }
      if not @filing.is_empty(:under(step)) { fail Refusal.name_in_use }
    }
  }
}

// Like `is_new`, for a correction. It's only there already if nothing has been logged since.
pub fn Run.is_new_correction(self, correction: Correction) -> Bool fails Refusal {
  claim succeeds == (@allows(correction) or @last_correction == correction)
  claim if succeeds {
    result == @allows(correction) and result == (@last_correction != correction)
  }

  if @last_correction == correction { return false }
  @check_correction(correction)
  true
}

// Makes a correction that has been logged.
pub fn Run.correct(edit self, correction: Correction) fails Refusal {
  claim succeeds == (old self).allows(correction)
  claim if succeeds { @is_corrected(old self, correction) } else { identical(self, old self) }

  // No reading takes another's place, and one that was replaced never counts again.
  claim every i in 0..@readings.size {
    every j in 0..@readings.size {
      (@filing.labels[i] == @filing.labels[j]) == (old @filing.labels[i] == old @filing.labels[j])
    }
  }

  // A step that the correction doesn't name is left as it was, and a withdrawn one has nothing.
  claim every step: Name {
    correction.names(step) or every slot: Slot {
      identical(@latest(step, slot), (old self).latest(step, slot))
    }
  }

  claim if succeeds and correction is :rename(step, _) | :withdraw(step) { not @has_readings(step) }

  @check_correction(correction)
  match correction {
    :rename(from, to) => @filing.move(:under(from), :under(to))
    :withdraw(step) => {
      number = @withdrawals_of(step) + 1
      @filing.move(:under(step), :withdrawn(step, number))
      @withdrawals[step] = number
    }
    :restore(step) => {
      number = @withdrawals_of(step)
      @filing.move(:withdrawn(step, number), :under(step))
      @withdrawals[step] = number - 1
    }
  }

  @last_correction = correction
}
