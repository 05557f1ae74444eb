// What can happen to a specimen. Its run is none until it's started, and is rebuilt by applying its
// events in order.
pub module

import ./filing { Label }
import ./moments { Raw }
import ./runs { Correction, Name, Position, Reading, Refusal, Run }

pub type Event =
  | started(positions: Position)
  | measured(Reading)
  | remeasured(Reading)
  | corrected(Correction)

// What a technician asks to have logged. With `next`, the event depends on the run.
pub type Request = exactly(Event) | next(step: Name, moment: Raw)

// Returns the event that a request stands for. `next` becomes an ordinary reading, so nothing that
// comes later can tell it from one whose number was typed.
pub fn resolve(run: read Run?, request: Request) -> Event fails Refusal {
  claim if request is :exactly(event) { succeeds and identical(result, event) }
  claim if request is :next(step, moment) {
    if succeeds {
      run is some(begun)
        and result is :measured(reading)
        and reading.step == step
        and identical(reading.moment, moment)
        and reading.slot is :position(position)
        and begun.is_next(step, position, moment)
    } else {
      not (run is some(begun) and any position: Position { begun.is_next(step, position, moment) })
    }
  }

  // `next` fills an empty position that the holder has, or else changes nothing.
  claim if succeeds and request is :next(_, _) {
    result is :measured(_) and (may_follow(run, result) or is_in_effect(run, result))
  }

  // However late it's rerun, `next` can't make one reading count in two positions.
  claim if succeeds and request is :next(step, moment) and may_follow(run, result) {
    run is some(begun)
      and every position: Position { begun.latest(step, :position(position)) != moment }
  }

  match (run, request) {
    (_, :exactly(event)) => event
    (none, :next(_, _)) => fail Refusal.not_started
    (some(begun), :next(step, moment)) =>
      :measured(Reading { step, slot: :position(begun.next_position(step, moment)), moment })
  }
}

// Whether the event would change the run, in a way that a technician may.
pub spec fn may_follow(run: read Run?, event: Event) -> Bool {
  match event {
    :started(_) => run is none
    :measured(reading) => run is some(begun)
      and begun.has_slot(reading.slot)
      and not begun.was_read(reading.step, reading.slot)
    :remeasured(reading) => run is some(begun)
      and begun.latest(reading.step, reading.slot) is some(earlier)
      and earlier != reading.moment
    :corrected(correction) => run is some(begun) and begun.allows(correction)
  }
}

// Whether the run is as the event says: it has that many positions, that reading is the one that
// counts for its slot, or that correction is the last thing that happened to it.
pub spec fn is_in_effect(run: read Run?, event: Event) -> Bool {
  run is some(begun) and match event {
    :started(positions) => begun.positions == positions
    :measured(reading) | :remeasured(reading) =>
      begun.latest(reading.step, reading.slot) == reading.moment
    :corrected(correction) => begun.last_correction == correction
  }
}

pub spec fn readings_of(run: read Run?) -> [Reading] {
  if run is some(begun) { begun.readings } else { [] }
}

pub spec fn readings_in(event: Event) -> [Reading] {
  if event is :measured(reading) | :remeasured(reading) { [reading] } else { [] }
}

// Whether the event has left each reading filed where it should. Only a correction moves one.
pub spec fn is_filed(earlier: read Run?, event: Event, run: Run) -> Bool {
  match event {
    :started(_) => run.filing.labels.is_empty() and run.last_correction is none
    :measured(reading) | :remeasured(reading) => earlier is some(begun)
      and run.filing.labels
        == begun.filing.labels + [Label { place: :under(reading.step), slot: reading.slot }]
      and run.last_correction is none
    :corrected(correction) => earlier is some(begun) and run.is_corrected(begun, correction)
  }
}

// Decides whether a technician's event should be logged. Returns false if it's there already.
pub fn is_new(run: read Run?, event: Event) -> Bool fails Refusal {
  claim succeeds == (may_follow(run, event) or is_in_effect(run, event))
  claim if succeeds {
    result == may_follow(run, event) and result != is_in_effect(run, event)
  }

  // Only a technician who asks for it can overwrite a reading.
  claim if succeeds and result and event is :measured(reading) {
    run is some(begun) and not begun.was_read(reading.step, reading.slot)
  }

  match (run, event) {
    (none, :started(_)) => true
    (none, :measured(_) | :remeasured(_) | :corrected(_)) => fail Refusal.not_started
    (some(begun), :started(positions)) => {
      if positions != begun.positions { fail Refusal.already_started(begun.positions) }
      false
    }
    (some(begun), :measured(reading)) => begun.is_new(reading)
    (some(begun), :remeasured(reading)) => begun.is_new_replacement(reading)
    (some(begun), :corrected(correction)) => begun.is_new_correction(correction)
  }
}

// Applies an event that has been logged.
pub fn apply(edit run: Run?, event: Event) fails Refusal {
  // An event adds its own reading at the end, and leaves the earlier ones as they were.
  claim identical(
    readings_of(run),
    if succeeds { readings_of(old run) + readings_in(event) } else { readings_of(old run) },
  )
  claim if old run is some(before) { run is some(now) and now.positions == before.positions }
  claim if may_follow(old run, event) { succeeds }
  claim if succeeds { is_in_effect(run, event) }
  claim if succeeds { run is some(now) and is_filed(old run, event, now) }

  if edit run is some(begun) { return apply_to(edit begun, event) }
  :started(positions) = event else fail Refusal.not_started
  run = Run(positions)
}

// Like `apply`, for a run that has been started. Replay calls this to edit a run where it's kept.
pub fn apply_to(edit run: Run, event: Event) fails Refusal {
  match event {
    :started(_) => fail Refusal.already_started(run.positions)
    :measured(reading) | :remeasured(reading) => run.add(reading)
    :corrected(correction) => run.correct(correction)
  }
}
