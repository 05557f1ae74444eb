// A damaged journal never passes for a sound one. It's refused, with advice, and left as it was.
import journal { append_raw }
import server/scenarios {
  CommandResult, main_host, power_loss, remove_file, run_command, write_file,
}
import ./files {
  Files, Harm, contents_of, emptied, file_with_log, files_in, log_files, spoil, sync_files,
  written_part,
}
import ./scenes {
  Action, Remedy, failure, kill_before_sync, measure, nearly_done_readings, spinner, tear_write,
  try_spinner, with_log_moved, with_no_journal, with_slips, with_specimen, with_step_nearly_done,
}

// Harms that leave none of a file's records. A log's first line is 15 bytes long.
const wipeouts: List<Harm> = [:lost, emptied, :cut_to(1), :cut_to(15), :zeroed(16)]

// This ends a log partway through its last record.
const lost_end = Harm.cut_by(40)

// Expects a command to have found the journal unusable, and to have shown none of it.
fn expect_unusable(outcome: CommandResult) { expect (outcome.exit_code, outcome.stdout) == (3, "") }

fn expect_shown_or_unusable(readings: Str) {
  shown = try_spinner("readings A")
  if (shown.exit_code, shown.stdout) != (0, readings) { expect_unusable(shown) }
}

// Expects that the journal either still shows what it did, or is reported as unusable and left
// alone.
fn expect_intact_or_refused(readings: Str) {
  expect_shown_or_unusable(readings)

  // A simulation may cut the power after the next command, and that mustn't count as its change.
  sync_files()
  files = files_in("lab")
  logged = try_spinner(Action.finish_step.command)
  if logged.exit_code == 0 {
    expect spinner("readings A") == "{readings}NRM   position 2  4  6  8\n"
  } else {
    expect logged.exit_code == 3
    expect files_in("lab") == files
    expect try_spinner("start A --positions 2").exit_code == 3
  }
}

test "a changed byte or a lost end never passes for a shorter journal" with scenarios {
  moves = each(0..=2)
  at = each(0..340)
  harm = each(Harm.cut_to(at), Harm.changed(at))
  with_log_moved(moves, file => {
    expect contents_of(file)[330..].all(byte => byte == 0)  // The rest of the file is padding.
    spoil(file, harm)
    expect_intact_or_refused(nearly_done_readings)
  })
}

test "a whole record that's doubled or lost never changes the readings" with scenarios {
  moves = each(0..=2)
  copies = each(0, 2)
  with_log_moved(moves, file => {
    lines = written_part(file).split('\n').map(line => copy line)

    // A record is a line and the blank one before it.
    at = each(0..lines.size - 1)
    var edited = copy lines[..at]
    for _ in 0..copies { edited.extend(lines[at..at + 2]) }
    edited.extend(lines[at + 2..])
    write_file("lab/{file}", edited.join("\n"))
    expect_intact_or_refused(nearly_done_readings)
  })
}

test "a lost end is still noticed after a power cut" with scenarios {
  moves = each(0..=2)
  with_log_moved(moves, file => {
    power_loss()
    spoil(file, lost_end)
    outcome = try_spinner("readings A")
    expect_unusable(outcome)
    expect outcome.stderr.contains("remove readings.end and readings.seal to go on")
  })
}

test "a lost end is noticed even if the note of the log's length is gone" with scenarios {
  with_step_nearly_done(() => {
    spoil("readings.0", lost_end)
    spoil("readings.end", :lost)
    outcome = try_spinner("readings A")
    expect_unusable(outcome)

    expect outcome.stderr.contains("remove readings.seal to go on")
    remove_file("lab/readings.seal")
    _ = spinner("log A NRM 1 2 4 6")
    expect spinner("readings A") == nearly_done_readings
  })
}

test "a step that's exported after a kill is missed if the log then loses its end" with scenarios {
  with_step_nearly_done(() => {
    kill_before_sync()
    expect spinner("export A").contains("\nNRM,2,4,6,")
    spoil(file_with_log(), lost_end)
    expect_unusable(try_spinner("export A"))
  })
}

test "a lost or emptied file never passes for a shorter journal" with scenarios {
  moves = each(0..=2)
  file = each("readings.0", "readings.1", "readings.end", "readings.seal")
  harm = each(wipeouts)
  with_log_moved(moves, _ => {
    spoil(file, harm)
    expect_intact_or_refused(nearly_done_readings)
  })
}

test "the copy that an interrupted move leaves is never taken for the journal" with scenarios {
  harm = each(Harm.lost, emptied)
  with_step_nearly_done(() => {
    tear_write()
    simulate(() => { _ = try_spinner(Action.begin_step.command) })
    expect spinner("readings A").starts_with(nearly_done_readings)
    _ = spinner("background A AF10 1 2 3")
    _ = spinner("background A AF20 1 2 3")
    readings = spinner("readings A")
    file = log_files.first_where(name => written_part(name).contains("AF20"))
      else panic("the reading was written")
    spoil(file, harm)
    expect_intact_or_refused(readings)
  })
}

test "a journal that has lost all its records doesn't pass for a new one" with scenarios {
  first = each(wipeouts)
  second = each(wipeouts)
  is_note_empty = each(false, true)
  moves = each(0, 1)
  with_log_moved(moves, _ => {
    spoil("readings.0", first)
    spoil("readings.1", second)
    if is_note_empty { spoil("readings.end", emptied) }
    files = files_in("lab")

    for command in ["steps A", Action.finish_step.command, "start A --positions 2"] {
      expect try_spinner(command) == failure(
        3,
        "the journal is damaged: readings.0 and readings.1 have lost their records, "
          + "so keep its files and restore a backup",
      )
      expect files_in("lab") == files
    }
  })
}

test "a journal's first record is missed, even after a power cut" with scenarios {
  with_specimen(() => {
    power_loss()
    for file in log_files { spoil(file, emptied) }
    expect try_spinner("start A --positions 4").exit_code == 3
  })
}

test "a copy that stopped partway is left alone, so that it can be finished" with scenarios {
  with_specimen(() => {
    measure("NRM", 1)
    measure("AF10", 2)
    log = written_part("readings.0")
    write_file("copy/readings.seal", contents_of("readings.seal"))
    write_file("copy/readings.0", log[..300])
    before = files_in("copy")
    expect run_command("copy steps A").exit_code == 3
    expect files_in("copy") == before

    write_file("copy/readings.0", log)
    expect run_command("copy steps A") == CommandResult { stdout: spinner("steps A") }
  })
}

test "a log from before it moved isn't taken for the journal" with scenarios {
  with_specimen(() => {
    older = files_in("lab")
    tear_write()
    _ = spinner("background A NRM 1 1 1")
    for file in log_files { spoil(file, :older(older)) }
    files = files_in("lab")
    expect_unusable(try_spinner("readings A"))
    expect try_spinner(Action.finish_step.command).exit_code == 3
    expect files_in("lab") == files
  })
}

test "a correction that the log has lost is damage" with scenarios {
  correction = each(Remedy.all).command
  with_slips(() => {
    older = files_in("lab")
    _ = spinner(correction)
    for file in log_files { spoil(file, :older(older)) }
    spoil("readings.end", :lost)
    for command in ["status A", "specimens", "export A", correction] {
      expect_unusable(try_spinner(command))
    }
  })
}

test "readings that have changed places in a moved log are damage" with scenarios {
  with_step_nearly_done(() => {
    tear_write()
    _ = spinner("start B --positions 1")
    spoil(file_with_log(), :swapped(0, 1))
    expect_unusable(try_spinner("readings A"))
  })
}

// A journal's history is this many replacements of one reading, and any of them can follow a torn
// write. `Time` counts those that had been logged.
const history_size = 4
type Time = Int where 0 <= it < history_size

table LogFile | file: Str {
  first       | "readings.0"
  second      | "readings.1"
  length_note | "readings.end"
}

fn LogFile.exists(self) -> Bool { files_in("lab").has(@file) }

// Stet generates these, and each stands for the `Harm` of the same name.
type Mishap =
  | older(LogFile, Time)
  | both_older(Time)
  | lost(LogFile)
  | cut_by(LogFile, bytes: u8)
  | swapped(LogFile, Time, Time)

// A file that has been lost can only be put back.
fn Mishap.happen(self, history: [Files]) {
  match self {
    :older(log, time) => spoil(log.file, :older(history[time]))
    :both_older(time) => for file in log_files { spoil(file, :older(history[time])) }
    :lost(log) => spoil(log.file, :lost)
    :cut_by(log, bytes) => if log.exists() { spoil(log.file, :cut_by(bytes)) }
    :swapped(log, one, other) => if log.exists() { spoil(log.file, :swapped(one, other)) }
  }
}

test "whatever becomes of the log's files, the journal is whole or is refused" (
  torn_writes: [Bool; history_size],
  mishaps: List<Mishap>,
) with scenarios {
  with_step_nearly_done(() => {
    var history = List<Files>()
    for time, is_torn in torn_writes {
      history.push(Map.of(LogFile.all, log => (log.file, written_part(log.file))))
      if is_torn { tear_write() }
      _ = spinner("log A NRM 1 {time} 0 0 --replace")
    }

    readings = spinner("readings A")
    power_loss()
    for mishap in mishaps { mishap.happen(history) }

    files = files_in("lab")
    expect_shown_or_unusable(readings)

    // A write mustn't build on part of a journal either.
    if try_spinner("start A --positions 2").exit_code == 3 {
      expect files_in("lab") == files
    } else {
      expect spinner("readings A") == readings
    }
  })
}

// Runs a scene once for each mix of harms to a journal's four files, short of losing them all.
fn with_any_damage(scene: fn()) {
  moves = each(0, 1)
  with_log_moved(moves, file => {
    older = Harm.older(files_in("lab"))
    _ = spinner("log A NRM 2 4 6 8")
    expect file_with_log() == file

    size = written_part(file).size
    (early, late) = (size / 4, size * 3 / 4)
    harms_to_log: List<Harm> = [
      :unharmed,
      :lost,
      emptied,
      older,
      :cut_to(late),
      :changed(early),
      :changed(late),
      :zeroed(4096),
    ]
    harms: List<(Text, Harm)> = [
      (file, each(harms_to_log)),
      (log_files[1 - moves], each(Harm.unharmed, Harm.lost, emptied, Harm.zeroed(4096))),
      ("readings.end", each(Harm.unharmed, Harm.lost, older)),
      ("readings.seal", each(Harm.unharmed, Harm.lost, older)),
    ]
    if harms.all(((_, harm)) => harm is :lost) { return }

    // A test above changes each byte of a log that has its padding, so this one has none.
    if harms[0].1 is :changed(_) { spoil(file, :cut_by(0)) }
    for (name, harm) in harms { spoil(name, harm) }
    scene()
  })
}

test "whichever files are missing or damaged, a refusal changes none" with scenarios {
  command = each("steps A", "specimens", "log A AF10 next 1 2 3", "start B --positions 1")
  with_any_damage(() => {
    before = files_in("lab")
    if try_spinner(command).exit_code == 3 { expect files_in("lab") == before }
  })
}

// Expects a refusal that leaves the technician knowing what to do.
fn expect_damage_advice(outcome: CommandResult) {
  message = outcome.stderr
  expect_unusable(outcome)
  expect message.contains("journal is damaged") or message.contains("journal may be damaged")
  expect message.contains("keep its files") and message.contains("restore a backup")
  if message.lower_ascii().cut_text("remov") is (before, some(_)) {
    expect before.contains("copy the folder")
  }
}

test "a changed byte, a zeroed spare or a stray record is reported with advice" with scenarios {
  with_step_nearly_done(() => {
    match each(0..3) {
      0 => {
        spoil("readings.0", :cut_by(0))
        spoil("readings.0", :changed(contents_of("readings.0").size / 4))
      }
      1 => spoil("readings.1", :zeroed(4096))
      else => main_host().run_function(() => append_raw("nonsense"))
    }

    outcome = try_spinner("specimens")
    expect_damage_advice(outcome)
    expect not outcome.stderr.contains("remove")
  })
}

test "every refusal for damage gives advice, and any way out that it offers works" with scenarios {
  command = each("steps A", "start B --positions 1")
  with_any_damage(() => {
    outcome = try_spinner(command)
    if outcome.exit_code != 3 { return }
    expect_damage_advice(outcome)

    (_, some(offered)) = outcome.stderr.cut_text("remove ") else return
    for name, _ in files_in("lab") {
      if offered.contains(name) { remove_file("lab/{name}") }
    }

    expect try_spinner(command).exit_code == 0
  })
}

test "files that aren't a journal's are reported with advice" with scenarios {
  with_no_journal(() => {
    text = "This is not a journal, and it is long enough not to be taken for an empty one.\n"
    for file in log_files { write_file("lab/{file}", text) }
    expect_damage_advice(try_spinner("specimens"))
  })
}
