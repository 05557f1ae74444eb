// What can happen to a specimen. Its run is none until it's started, and is rebuilt by applying its
// events in order.
pub module

import ./runs { Position, Reading, Refusal, Run }

pub type Event = started(positions: Position) | measured(Reading) | remeasured(Reading)

// Decides whether a technician's event should be logged. Returns false if it's there already.
pub fn is_new(run: Run?, event: Event) -> Bool fails Refusal {
  // Only a technician who asks for it can overwrite a reading.
  claim if succeeds and result and event is :measured(reading) {
    not readings_of(run)
      .any(earlier => earlier.step == reading.step and earlier.slot == reading.slot)
  }

  match (run, event) {
    (none, :started(_)) => true
    (none, :measured(_) | :remeasured(_)) => fail Refusal.not_started
    (some(begun), :started(positions)) => {
      if positions != begun.positions { fail Refusal.already_started(begun.positions) }
      false
    }
    (some(begun), :measured(reading)) => begun.is_new(reading)
    (some(begun), :remeasured(reading)) => begun.is_new_replacement(reading)
  }
}

spec fn readings_of(run: Run?) -> [Reading] {
  if run is some(begun) { begun.readings } else { [] }
}

// Applies an event that has been logged.
pub fn apply(edit run: Run?, event: Event) fails Refusal {
  // An event adds its own reading at the end, and leaves the earlier ones as they were.
  claim identical(
    readings_of(run),
    if succeeds and event is :measured(reading) | :remeasured(reading) {
      readings_of(old run) + [reading]
    } else {
      readings_of(old run)
    },
  )
  claim if old run is some(before) { run is some(now) and now.positions == before.positions }

  match event {
    :started(positions) => {
      if run is some(begun) { fail Refusal.already_started(begun.positions) }
      run = Run(positions)
    }
    :measured(reading) | :remeasured(reading) => {
      edit begun = run else fail Refusal.not_started
      begun.add(reading)
    }
  }
}

// Whatever is logged can be replayed, so no command can leave a journal that won't open.
pub fn new_event_replays(take run: Run?, event: Event) -> Bool {
  claim result

  if not (is_new(run, event) catch _ { false }) { return true }
  apply(edit run, event) catch _ { return false }
  true
}
