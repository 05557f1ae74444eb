import file_details
import system { FakeDisk }
import measurement/moments { Vector }
import measurement/runs { Correction, Reading, Slot }
import server/wal { ended }

with Fs, Disk, FileInfo, FileControl = FakeDisk.new()

fn reading(slot: Slot, x: F64) -> Reading {
  Reading { step: "NRM", slot, moment: Vector { x, y: -1.25e-9, z: 0.1 } }
}

fn record_event(folder: Path, specimen: Name, event: Event) -> Confirmation {
  record(folder, specimen, :exactly(event))
}

// Adds a record to the log in lab, without checking it or sealing it.
pub fn append_raw(saved: [u8]) {
  var log = wal.open_blocking("lab", log_name, _ => true)
  log.append(saved)
  ended(log)
}

test "replay gives each specimen its own readings, in order" {
  first = reading(:position(2), 1.0)
  second = reading(:background, 2.0)
  other = reading(:position(2), 3.0)
  _ = record_event("lab", "A", :started(2))
  _ = record_event("lab", "B", :started(6))
  _ = record_event("lab", "A", :measured(first))
  _ = record_event("lab", "B", :measured(other))
  _ = record_event("lab", "A", :measured(second))

  expect load("lab", "A").readings == [first, second]
  expect load("lab", "B").readings == [other]
  expect load("lab", "B").positions == 6
  expect load("lab", "C") fails :not_started
}

test "specimens whose names are alike are kept apart" {
  names: List<Name> = ["BX-1", "BX-10", "bx-1", "X-1", "BX-01", "BX-2"]
  for at, name in names { _ = record_event("lab", name, :started(at + 1)) }
  for slot in [Slot.background, Slot.position(1)] {
    for at, name in names {
      _ = record_event("lab", name, :measured(reading(slot, F64(at))))
    }
  }

  for at, name in names {
    run = load("lab", name)
    expect run.positions == at + 1
    expect run.readings == [reading(:background, F64(at)), reading(:position(1), F64(at))]
  }

  expect load("lab", each("BX", "BX-100")) fails :not_started
}

test "neither a repeat nor a refused reading is logged" {
  first = reading(:position(1), 1.0)
  _ = record_event("lab", "A", :started(2))
  expect not record_event("lab", "A", :measured(first)).was_repeat
  expect record_event("lab", "A", :measured(first)).was_repeat
  expect record_event("lab", "A", :measured(reading(:position(1), 2.0))) fails :already_read(_)
  expect record_event("lab", "A", :measured(reading(:position(3), 2.0))) fails :no_such_position(2)
  expect load("lab", "A").readings == [first]
}

test "next leaves just the journal that typing the number does" {
  for folder in ["by_next", "by_number"] { _ = record_event("./{folder}", "A", :started(2)) }
  for position in 1..=2 {
    wanted = reading(:position(position), F64(position))
    for is_rerun in [false, true] {
      confirmation = record("by_next", "A", :next(wanted.step, wanted.moment))
      expect confirmation.event == :measured(wanted) and confirmation.was_repeat == is_rerun
    }

    _ = record_event("by_number", "A", :measured(wanted))
  }

  another = Request.next("NRM", Vector { x: 9.0, y: 9.0, z: 9.0 })
  expect record("by_next", "A", another) fails :no_position_needed
  expect record("by_next", "B", another) fails :not_started
  expect record("lab", "A", another) fails :no_journal
  expect seals.read("by_next") == seals.read("by_number")
}

test "only starting a run creates a journal" {
  expect load("lab", "A") fails :no_journal
  expect load_all("lab") fails :no_journal
  expect record_event("lab", "A", :measured(reading(:background, 1.0))) fails :no_journal
  expect not io.exists("lab")
}

fn saved_for_a(event: Event) -> List<u8> { bytes.encode(Entry { specimen: "A", event }) }

test "a record that makes no sense is damage, and isn't skipped" {
  first = reading(:position(1), 1.0)
  saved = each(
    copy "nonsense".bytes,
    saved_for_a(:measured(reading(:position(3), 1.0))),
    saved_for_a(:started(2)),
    saved_for_a(:measured(first)),
    saved_for_a(:remeasured(first)),
    saved_for_a(:measured(reading(:position(1), 2.0))),
    saved_for_a(:remeasured(reading(:position(2), 2.0))),
    saved_for_a(:corrected(:rename("AF10", "AF20"))),
    saved_for_a(:corrected(:rename("NRM", "NRM"))),
    saved_for_a(:corrected(:withdraw("AF10"))),
    saved_for_a(:corrected(:restore("NRM"))),
  )
  _ = record_event("lab", "A", :started(2))
  _ = record_event("lab", "A", :measured(first))
  append_raw(saved)

  expect load("lab", "A") fails :damaged(:bad_record)
  expect load_all("lab") fails :damaged(:bad_record)
  expect record_event("lab", "A", :started(2)) fails :damaged(:bad_record)
}

test "loading every run finds damage that other specimens' commands don't" {
  event = each(Event.started(2), Event.corrected(:withdraw("NRM")))
  specimen = each("B", "never-started")
  _ = record_event("lab", "A", :started(2))
  _ = record_event("lab", "B", :started(2))
  append_raw(bytes.encode(Entry { specimen, event }))
  append_raw(bytes.encode(Entry { specimen, event }))

  // The first of these checks records that aren't sealed yet, and A's load then seals them.
  expect load_all("lab") fails :damaged(:bad_record)
  expect load("lab", "A").positions == 2
  expect load_all("lab") fails :damaged(:bad_record)
}

test "a correction that's doubled is damage, and isn't taken for a repeat" {
  corrections: List<Correction> = [:rename("NRM", "AF10"), :withdraw("AF10"), :restore("AF10")]
  last = each(0..3)
  _ = record_event("lab", "A", :started(2))
  _ = record_event("lab", "A", :measured(reading(:position(1), 1.0)))
  for correction in corrections[..last + 1] { _ = record_event("lab", "A", :corrected(correction)) }
  append_raw(saved_for_a(:corrected(corrections[last])))

  expect load("lab", "A") fails :damaged(:bad_record)
}

// The first release wrote these files. Never make them again, since labs have journals like it.
const first_release = embed "first_release/"

test "a journal from the first release can be read and added to" {
  for (name, contents) in first_release { Fs.files["lab/{name}"] = copy contents }
  old_readings: List<Reading> = [
    reading(:position(2), 1.0),
    reading(:background, 3.0),
    reading(:position(2), 4.0),
  ]
  expect load("lab", "A").readings == old_readings
  expect load("lab", "B").readings == [reading(:background, 2.0)]
  expect load("lab", "B").positions == 6

  added = reading(:position(1), 5.0)
  _ = record_event("lab", "A", :measured(added))
  expect load("lab", "A").readings == old_readings + [added]

  _ = record_event("lab", "A", :corrected(:rename("NRM", "AF0")))
  expect load("lab", "A").completed_steps().map(step => step.name) == ["AF0"]
  expect load_all("lab").keys() == ["A", "B"]
}

fn make_read_only() {
  for name in io.list_names("lab") { file_details.chmod("lab/{name}", 0o400) }
  file_details.chmod("lab", 0o500)
}

test "a read-only journal can be read, with or without a seal" {
  for (name, contents) in first_release { Fs.files["lab/{name}"] = copy contents }
  if each(false, true) { _ = record_event("lab", "B", :started(6)) }
  make_read_only()
  expect load("lab", "B").readings == [reading(:background, 2.0)]
  expect record_event("lab", "C", :started(2)) fails :unavailable(_)
}

test "a record that isn't sealed yet is only shown once it can be" {
  first = reading(:position(1), 1.0)
  _ = record_event("lab", "A", :started(2))
  append_raw(saved_for_a(:measured(first)))

  if each(false, true) {
    make_read_only()
    expect load("lab", "A") fails :unavailable(_)
  } else {
    expect load("lab", "A").readings == [first]
    expect seals.read("lab").records == 2
  }
}

test "reading a sealed journal writes nothing" {
  _ = record_event("lab", "A", :started(2))
  changes = Fs.changes_tried
  _ = load("lab", "A")
  expect Fs.changes_tried == changes
}

test "a journal only needs the file that its log is in" {
  _ = record_event("lab", "A", :started(2))
  io.remove("lab/readings.1")
  expect load("lab", "A").positions == 2
}

test "a journal's folder can be spelled in any way" {
  io.make_folders("lab/x")
  folder = system.any_path(each("lab/", "./lab//", "lab/.", "lab/./", "lab/x/..", "/here/lab"))
  _ = record_event(folder, "A", :started(2))
  expect load(folder, "A").positions == 2 and load("lab", "A").positions == 2
}

test "a journal's file can be a link, unless it leads out of the folder" {
  name = each("readings.0", "readings.1", "readings.end", "readings.seal")
  first = reading(:position(1), 1.0)
  _ = record_event("lab", "A", :started(2))
  io.rename("lab/{name}", "lab/real")
  file_details.make_symlink("./real", "lab/{name}")
  _ = record_event("lab", "A", :measured(first))
  expect load("lab", "A").readings == [first]

  // The log does without a note of its length that it can't read.
  if name == "readings.end" { return }
  io.rename("lab/real", "outside")
  file_details.make_symlink("../outside", "lab/real")
  expect load("lab", "A") fails :unavailable(_)
}
