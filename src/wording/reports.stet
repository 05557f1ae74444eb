// What `status`, `specimens`, `readings`, `steps` and `export` print.
pub module

import csv
import printf
import unicode
import measurement/filing { Label, Place }
import measurement/runs { CompletedStep, Gap, Name, Reading, Run, Slot, Standing }

internal fn slot_name(slot: Slot) -> Text {
  match slot {
    :position(position) => "position {position}"
    :background => "background"
  }
}

// A percentage that's this large would be rounded to more than 999.9.
const off_scale = 999.95

fn scatter_figure(percent: F64) -> Text {
  if percent >= off_scale { ">999.9%" } else { "{percent.to_fixed(1)}%" }
}

fn gap_text(gap: Gap) -> Text {
  if gap.first == gap.last { "{gap.first}" } else { "{gap.first}-{gap.last}" }
}

fn standing_text(standing: Standing) -> Text {
  claim result.starts_with("complete") == (standing is :complete(_))

  match standing {
    :complete(scatter) if scatter.is_empty() => "complete"
    :complete(scatter) => "complete, scatter {scatter.map(scatter_figure).join(" ")}"
    :incomplete(gaps, needs_background) => {
      var missing = gaps.map(gap_text)
      if needs_background { missing.push("background") }
      "needs {missing.join(" ")}"
    }
  }
}

fn status_line(run: Run, step: Name) -> Text { "{step} {standing_text(run.standing(step))}\n" }

pub fn status(run: Run) -> Text {
  claim result.bytes == run.steps().flat_map(step => status_line(run, step).bytes)

  var text = ""
  for step in run.steps() { text.add(status_line(run, step)) }
  text
}

fn specimen_line(specimen: Name, run: Run) -> Text {
  complete = run.completed_steps().size
  "{specimen} {complete} complete, {run.steps().size - complete} incomplete\n"
}

pub fn specimens(found: Map<Name, Run>) -> Text {
  claim result.bytes
    == found.entry_list().flat_map(entry => specimen_line(entry.key, entry.value).bytes)

  var text = ""
  for specimen, run in found { text.add(specimen_line(specimen, run)) }
  text
}

// Says what has become of a reading since it was logged.
fn marks(reading: Reading, place: Place, is_replaced: Bool) -> List<Text> {
  var found = List<Text>()
  if is_replaced { found.push("replaced") }
  if place is :withdrawn(_, _) { found.push("withdrawn") }
  if place.name() != reading.step { found.push("now {place.name()}") }
  found
}

// Each number is printed in full, so it's exactly the one that was logged.
fn reading_row(reading: Reading, place: Place, is_replaced: Bool) -> List<Text> {
  moment = reading.moment
  var row: List<Text> = [
    reading.step,
    slot_name(reading.slot),
    "{moment.x}",
    "{moment.y}",
    "{moment.z}",
  ]
  notes = marks(reading, place, is_replaced)
  if not notes.is_empty() { row.push(notes.join(", ")) }
  row
}

spec fn is_replaced(labels: [Label], at: Int) -> Bool {
  any later in at + 1..labels.size { labels[later] == labels[at] }
}

pub fn readings(run: Run) -> Text {
  spec labels = run.filing.labels
  claim last unicode.format_table(rows, _) returned text
    and result == text
    and rows.size == 1 + run.readings.size
    and every at in 0..run.readings.size {
      rows[1 + at] == reading_row(run.readings[at], labels[at].place, is_replaced(labels, at))
    }

  var rows: List<List<Text>> = [["step", "reading", "x", "y", "z"]]
  for at, reading in run.readings {
    invariant rows.size == 1 + at
    invariant every done in 0..at {
      rows[1 + done]
        == reading_row(run.readings[done], labels[done].place, is_replaced(labels, done))
    }

    label = run.filing.labels[at]
    rows.push(reading_row(reading, label.place, run.filing.newest(label.place, label.slot) != at))
  }

  unicode.format_table(rows, [:left, :left, :right, :right, :right])
}

// This is for reading at the bench, so it's rounded to five digits.
fn step_row(step: CompletedStep) -> List<Text> {
  moment = step.moment
  numbers = [moment.x, moment.y, moment.z, moment.magnitude()]
  [step.name] + numbers.map(number => printf.format_double(number, 'e', 4))
}

pub fn steps(path: [CompletedStep]) -> Text {
  claim last unicode.format_table(rows, _) returned text
    and result == text
    and rows.size == 1 + path.size
    and every at in 0..path.size { rows[1 + at] == step_row(path[at]) }

  var rows: List<List<Text>> = [["step", "x", "y", "z", "magnitude"]]
  for step in path { rows.push(step_row(step)) }
  unicode.format_table(rows, [:left, :right, :right, :right, :right])
}

// An angle that's undefined is an empty cell.
fn angle_cell(angle: F64?) -> Text {
  if angle is some(degrees) { "{degrees}" } else { "" }
}

// This is for analysis, so nothing is rounded.
fn csv_row(step: CompletedStep) -> [Text; 7] {
  moment = step.moment
  [
    step.name,
    "{moment.x}",
    "{moment.y}",
    "{moment.z}",
    "{moment.magnitude()}",
    angle_cell(moment.declination()),
    angle_cell(moment.inclination()),
  ]
}

const csv_header: List<Text> = ["step", "x", "y", "z", "magnitude", "declination", "inclination"]

spec fn csv_line(cells: [Text]) -> [u8] { csv.format_row(cells, cells.size, ',') + ['\n'] }

pub fn path_csv(path: [CompletedStep]) -> Text {
  claim result.bytes == csv_line(csv_header) + path.flat_map(step => csv_line(csv_row(step)))

  var writer = csv.Writer.for_programs(',', :lf)
  writer.write_row(csv_header)
  for at, step in path {
    invariant writer.pending_text()
      == csv_line(csv_header) + path[..at].flat_map(done => csv_line(csv_row(done)))

    writer.write_row(csv_row(step))
  }

  writer.take_text()
}
