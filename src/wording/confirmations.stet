// What a command prints once its start, reading or correction is in the journal.
pub module

import journal { Confirmation }
import measurement/runs { Name, Run }
import ./reports { slot_name }

// Says whether a step is complete, or else how far it has got.
fn progress(run: Run, step: Name) -> Text {
  claim (result == "step complete") == run.is_complete(step)

  if run.moment_at(step) is not none { return "step complete" }
  slots = run.filing.slots_in(:under(step))
  positions_read = slots.count(slot => slot is :position(_))
  background = if slots.has(:background) { "background read" } else { "no background" }
  "step incomplete: {positions_read} of {run.positions} positions, {background}"
}

pub fn line(specimen: Name, confirmation: Confirmation) -> Text {
  // The progress that's shown is that of the step that has the readings now.
  claim before progress(shown, step) {
    identical(shown, confirmation.run) and match confirmation.event {
      :measured(reading) | :remeasured(reading) => step == reading.step
      :corrected(:rename(_, name) | :restore(name)) => step == name
      :started(_) | :corrected(:withdraw(_)) => false
    }
  }

  run = confirmation.run
  done = match confirmation.event {
    :started(positions) => "started {specimen} with {positions.with_noun("position", "positions")}"
    :measured(reading) | :remeasured(reading) =>
      "logged {specimen} {reading.step} {slot_name(reading.slot)} ({progress(run, reading.step)})"
    :corrected(:rename(from, to)) => "renamed {specimen} {from} to {to} ({progress(run, to)})"
    :corrected(:withdraw(step)) => "withdrawn {specimen} {step}"
    :corrected(:restore(step)) => "restored {specimen} {step} ({progress(run, step)})"
  }

  if confirmation.was_repeat { "already {done}\n" } else { "{done}\n" }
}
