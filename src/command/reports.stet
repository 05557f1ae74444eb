// The text that commands print.
import csv
import printf
import unicode
import measurement/runs { CompletedStep, Name, Reading, Run, Slot }

pub fn slot_name(slot: Slot) -> Text {
  match slot {
    :position(position) => "position {position}"
    :background => "background"
  }
}

// Says whether a step is complete, or else how far it has got.
pub fn progress(run: Run, step: Name) -> Text {
  if run.moment_at(step) is not none { return "step complete" }
  slots = Set.of(run.readings.filter(reading => reading.step == step).map(reading => reading.slot))
  positions_read = slots.count(slot => slot is :position(_))
  background = if slots.has(:background) { "background read" } else { "no background" }
  "step incomplete: {positions_read} of {run.positions} positions, {background}"
}

// Each number is printed in full, so it's exactly the one that was logged.
pub fn readings(logged: [Reading]) -> Text {
  var rows: List<List<Text>> = [["step", "reading", "x", "y", "z"]]
  var last_for_slot = Map<(Name, Slot), Int>()
  for at, reading in logged { last_for_slot[(reading.step, reading.slot)] = at }
  for at, reading in logged {
    moment = reading.moment
    var row: List<Text> = [
      reading.step,
      slot_name(reading.slot),
      "{moment.x}",
      "{moment.y}",
      "{moment.z}",
    ]
    if last_for_slot.get((reading.step, reading.slot)) != at { row.push("replaced") }
    rows.push(row)
  }

  unicode.format_table(rows, [:left, :left, :right, :right, :right])
}

// This is for reading at the bench, so it's rounded to five digits.
pub fn steps(path: [CompletedStep]) -> Text {
  var rows: List<List<Text>> = [["step", "x", "y", "z", "magnitude"]]
  for step in path {
    moment = step.moment
    numbers = [moment.x, moment.y, moment.z, moment.magnitude()]
    rows.push([step.name] + numbers.map(number => printf.format_double(number, 'e', 4)))
  }

  unicode.format_table(rows, [:left, :right, :right, :right, :right])
}

// This is for analysis, so nothing is rounded. An angle that's undefined is an empty cell.
pub fn path_csv(path: [CompletedStep]) -> Text {
  var writer = csv.Writer.for_programs(',', :lf)
  writer.write_row(["step", "x", "y", "z", "magnitude", "declination", "inclination"])
  for step in path {
    moment = step.moment
    writer.write_cell(step.name)
    for number in [moment.x, moment.y, moment.z, moment.magnitude()] {
      writer.write_cell("{number}")
    }

    for angle in [moment.declination(), moment.inclination()] {
      writer.write_cell(if angle is some(degrees) { "{degrees}" } else { "" })
    }

    writer.end_row()
  }

  writer.take_text()
}
