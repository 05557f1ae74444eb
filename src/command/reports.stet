// The text that commands print.
import unicode
import measurement/runs { Name, Reading, Run, Slot }

pub fn slot_name(slot: Slot) -> Text {
  match slot {
    :position(position) => "position {position}"
    :background => "background"
  }
}

// Says whether a step is complete, or else how far it has got.
pub fn progress(run: Run, step: Name) -> Text {
  if run.moment_at(step) is not none { return "step complete" }
  slots = Set.of(run.readings.filter(reading => reading.step == step).map(reading => reading.slot))
  positions_read = slots.count(slot => slot is :position(_))
  background = if slots.has(:background) { "background read" } else { "no background" }
  "step incomplete: {positions_read} of {run.positions} positions, {background}"
}

// Each number is printed in full, so it's exactly the one that was logged.
pub fn readings(logged: [Reading]) -> Text {
  var rows: List<List<Text>> = [["step", "reading", "x", "y", "z"]]
  for reading in logged {
    moment = reading.moment
    rows.push([reading.step, slot_name(reading.slot), "{moment.x}", "{moment.y}", "{moment.z}"])
  }

  unicode.format_table(rows, [:left, :left, :right, :right, :right])
}
