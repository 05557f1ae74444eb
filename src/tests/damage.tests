// A damaged journal never passes for a sound one. It's refused, with advice, and left as it was.
import server/scenarios {
  CommandResult, main_host, power_loss, read_file_bytes, remove_file, run_command, write_file,
}
import server/wal { ended }
import ./files { contents_of, file_with_log, files_in, log_paths, sync_files, written_part }
import ./scenes {
  Action, Remedy, failure, kill_before_sync, measure, nearly_done_readings, spinner, tear_write,
  try_spinner, with_log_moved, with_no_journal, with_slips, with_specimen, with_step_nearly_done,
}

// What may be left of a file.
type Remains = nothing | no_bytes | first_byte | first_line | zeros

fn reduce_file(path: Str, remains: Remains) {
  contents = contents_of(path)
  match remains {
    :nothing => remove_file(path)
    :no_bytes => write_file(path, "")
    :first_byte => write_file(path, contents[..1])
    :first_line => write_file(path, contents[..15])
    :zeros => write_file(path, [0; 16])
  }
}

// Exchanges two of a log's readings, counted from 0. Each is a line, and has its step's name in it.
fn swap_readings(file: Str, first: Int, second: Int) {
  var lines = written_part(file).split('\n').map(line => copy line), places = List<Int>()
  for at, line in lines {
    if line.contains("NRM") { places.push(at) }
  }

  if max(first, second) >= places.size { return }
  lines.swap(places[first], places[second])
  write_file(file, lines.join("\n"))
}

// Expects that the journal either still shows what it did, or is reported as unusable and left
// alone.
fn expect_intact_or_refused(readings: Str) {
  shown = try_spinner("readings A")
  expect (shown.exit_code, shown.stdout) == (0, readings)
    or (shown.exit_code, shown.stdout) == (3, "")

  // A simulation may cut the power after the next command, and that mustn't count as its change.
  sync_files()
  files = files_in("lab")
  logged = try_spinner(Action.finish_step.command)
  if logged.exit_code == 0 {
    expect spinner("readings A") == "{readings}NRM   position 2  4  6  8\n"
  } else {
    expect logged.exit_code == 3
    expect files_in("lab") == files
    expect try_spinner("start A --positions 2").exit_code == 3
  }
}

test "a changed byte or a lost end never passes for a shorter journal" with scenarios {
  moves = each(0..=2)
  at = each(0..340)
  is_cut = each(true, false)
  with_log_moved(moves, file => {
    var contents = contents_of(file)
    expect contents[330..].all(byte => byte == 0)  // The rest of the file is padding.
    if is_cut { contents.truncate(at) } else { contents[at] ^= 1 }
    write_file(file, contents)
    expect_intact_or_refused(nearly_done_readings)
  })
}

test "a whole record that's doubled or lost never changes the readings" with scenarios {
  moves = each(0..=2)
  copies = each(0, 2)
  with_log_moved(moves, file => {
    lines = written_part(file).split('\n').map(line => copy line)

    // A record is a line and the blank one before it.
    at = each(0..lines.size - 1)
    var edited = copy lines[..at]
    for _ in 0..copies { edited.extend(lines[at..at + 2]) }
    edited.extend(lines[at + 2..])
    write_file(file, edited.join("\n"))
    expect_intact_or_refused(nearly_done_readings)
  })
}

test "a lost end is still noticed after a power cut" with scenarios {
  moves = each(0..=2)
  with_log_moved(moves, file => {
    power_loss()
    contents = written_part(file)
    within_last_record = contents.size - 40
    write_file(file, contents[..within_last_record])
    outcome = try_spinner("readings A")
    expect (outcome.exit_code, outcome.stdout) == (3, "")
    expect outcome.stderr.contains("remove readings.end and readings.seal to go on")
  })
}

test "a lost end is noticed even if the note of the log's length is gone" with scenarios {
  with_step_nearly_done(() => {
    contents = written_part("lab/readings.0")
    write_file("lab/readings.0", contents[..contents.size - 40])
    remove_file("lab/readings.end")
    outcome = try_spinner("readings A")
    expect (outcome.exit_code, outcome.stdout) == (3, "")

    expect outcome.stderr.contains("remove readings.seal to go on")
    remove_file("lab/readings.seal")
    _ = spinner("log A NRM 1 2 4 6")
    expect spinner("readings A") == nearly_done_readings
  })
}

test "a step that's exported after a kill is missed if the log then loses its end" with scenarios {
  with_step_nearly_done(() => {
    kill_before_sync()
    expect spinner("export A").contains("\nNRM,2,4,6,")
    file = file_with_log()
    contents = written_part(file)
    write_file(file, contents[..contents.size - 40])
    outcome = try_spinner("export A")
    expect (outcome.exit_code, outcome.stdout) == (3, "")
  })
}

test "a lost or emptied file never passes for a shorter journal" with scenarios {
  moves = each(0..=2)
  file = each("readings.0", "readings.1", "readings.end", "readings.seal")
  remains = each(Remains.all)
  with_log_moved(moves, _ => {
    reduce_file("lab/{file}", remains)
    expect_intact_or_refused(nearly_done_readings)
  })
}

test "the copy that an interrupted move leaves is never taken for the journal" with scenarios {
  remains = each(Remains.nothing, Remains.no_bytes)
  with_step_nearly_done(() => {
    tear_write()
    simulate(() => { _ = try_spinner(Action.begin_step.command) })
    expect spinner("readings A").starts_with(nearly_done_readings)
    _ = spinner("background A AF10 1 2 3")
    _ = spinner("background A AF20 1 2 3")
    readings = spinner("readings A")
    file = log_paths.first_where(path => written_part(path).contains("AF20"))
      else panic("the reading was written")
    reduce_file(file, remains)
    expect_intact_or_refused(readings)
  })
}

test "a journal that has lost all its records doesn't pass for a new one" with scenarios {
  first = each(Remains.all)
  second = each(Remains.all)
  is_note_empty = each(false, true)
  moves = each(0, 1)
  with_log_moved(moves, _ => {
    reduce_file("lab/readings.0", first)
    reduce_file("lab/readings.1", second)
    if is_note_empty { reduce_file("lab/readings.end", :no_bytes) }
    files = files_in("lab")

    for command in ["steps A", Action.finish_step.command, "start A --positions 2"] {
      expect try_spinner(command) == failure(
        3,
        "the journal is damaged: readings.0 and readings.1 have lost their records, "
          + "so keep its files and restore a backup",
      )
      expect files_in("lab") == files
    }
  })
}

test "a journal's first record is missed, even after a power cut" with scenarios {
  with_specimen(() => {
    power_loss()
    for file in log_paths { write_file(file, "") }
    expect try_spinner("start A --positions 4").exit_code == 3
  })
}

test "a copy that stopped partway is left alone, so that it can be finished" with scenarios {
  with_specimen(() => {
    measure("NRM", 1)
    measure("AF10", 2)
    log = written_part("lab/readings.0")
    write_file("copy/readings.seal", contents_of("lab/readings.seal"))
    write_file("copy/readings.0", log[..300])
    before = files_in("copy")
    expect run_command("copy steps A").exit_code == 3
    expect files_in("copy") == before

    write_file("copy/readings.0", log)
    expect run_command("copy steps A") == CommandResult { stdout: spinner("steps A") }
  })
}

test "a log from before it moved isn't taken for the journal" with scenarios {
  with_specimen(() => {
    older = log_paths.map(contents_of)
    tear_write()
    _ = spinner("background A NRM 1 1 1")
    for at, file in log_paths { write_file(file, older[at]) }
    files = files_in("lab")
    outcome = try_spinner("readings A")
    expect (outcome.exit_code, outcome.stdout) == (3, "")
    expect try_spinner(Action.finish_step.command).exit_code == 3
    expect files_in("lab") == files
  })
}

test "a correction that the log has lost is damage" with scenarios {
  correction = each(Remedy.all).command
  with_slips(() => {
    older = log_paths.map(contents_of)
    _ = spinner(correction)
    for at, file in log_paths { write_file(file, older[at]) }
    remove_file("lab/readings.end")
    for command in ["status A", "specimens", "export A", correction] {
      outcome = try_spinner(command)
      expect (outcome.exit_code, outcome.stdout) == (3, "")
    }
  })
}

test "readings that have changed places in a moved log are damage" with scenarios {
  with_step_nearly_done(() => {
    tear_write()
    _ = spinner("start B --positions 1")
    swap_readings(file_with_log(), 0, 1)
    outcome = try_spinner("readings A")
    expect (outcome.exit_code, outcome.stdout) == (3, "")
  })
}

// A journal's history is this many replacements of one reading, and any of them can follow a torn
// write. `Time` counts those that had been logged.
const history_size = 4
type Time = Int where 0 <= it < history_size

type Mishap =
  | older_file(LogFile, Time)
  | older_log(Time)
  | lost_file(LogFile)
  | lost_end(LogFile, bytes: u8)
  | swapped(LogFile, Time, Time)

table LogFile | path: Str {
  first       | "lab/readings.0"
  second      | "lab/readings.1"
  length_note | "lab/readings.end"
}

test "whatever becomes of the log's files, the journal is whole or is refused" (
  torn_writes: [Bool; history_size],
  mishaps: List<Mishap>,
) with scenarios {
  with_step_nearly_done(() => {
    var versions = List<List<List<u8>>>()
    for time, is_torn in torn_writes {
      versions.push(LogFile.all.map(file => written_part(file.path)))
      if is_torn { tear_write() }
      _ = spinner("log A NRM 1 {time} 0 0 --replace")
    }

    readings = spinner("readings A")
    power_loss()
    for mishap in mishaps {
      match mishap {
        :older_file(file, time) => write_file(file.path, versions[time][Int(file)])
        :older_log(time) => for at, file in log_paths { write_file(file, versions[time][at]) }
        :lost_file(file) => remove_file(file.path)
        :lost_end(file, bytes) => if read_file_bytes(file.path) is not none {
          contents = written_part(file.path)
          write_file(file.path, contents[..max(contents.size - Int(bytes), 0)])
        }
        :swapped(file, one, other) => if read_file_bytes(file.path) is not none {
          swap_readings(file.path, one, other)
        }
      }
    }

    files = files_in("lab")
    shown = try_spinner("readings A")
    expect (shown.exit_code, shown.stdout) == (0, readings)
      or (shown.exit_code, shown.stdout) == (3, "")

    // A write mustn't build on part of a journal either.
    if try_spinner("start A --positions 2").exit_code == 3 {
      expect files_in("lab") == files
    } else {
      expect spinner("readings A") == readings
    }
  })
}

// What may have become of one of a journal's files.
type Fate = kept | lost | emptied | older | cut | changed_early | changed_late | zeroed

fn Fate.befall(self, path: Str, older: [u8]) {
  var contents = written_part(path)
  match self {
    :kept => return
    :lost => return remove_file(path)
    :emptied => contents.clear()
    :older => contents = copy older
    :cut => contents.truncate(contents.size * 3 / 4)
    :changed_early => contents[contents.size / 4] ^= 1
    :changed_late => contents[contents.size * 3 / 4] ^= 1
    :zeroed => contents = List.filled(4096, u8(0))
  }

  write_file(path, contents)
}

// Runs a scene once for each mix of fates of a journal's four files, short of losing them all.
fn with_any_damage(scene: fn()) {
  moves = each(0, 1)
  fates = [
    each(Fate.all),
    each(Fate.kept, Fate.lost, Fate.emptied, Fate.zeroed),
    each(Fate.kept, Fate.lost, Fate.older),
    each(Fate.kept, Fate.lost, Fate.older),
  ]
  if fates.all(fate => fate is :lost) { return }
  with_log_moved(moves, file => {
    paths: List<Text> = [file, log_paths[1 - moves], "lab/readings.end", "lab/readings.seal"]
    older = paths.map(contents_of)
    _ = spinner("log A NRM 2 4 6 8")
    expect file_with_log() == file
    for at, fate in fates { fate.befall(paths[at], older[at]) }
    scene()
  })
}

test "whichever files are missing or damaged, a refusal changes none" with scenarios {
  command = each("steps A", "specimens", "log A AF10 next 1 2 3", "start B --positions 1")
  with_any_damage(() => {
    before = files_in("lab")
    if try_spinner(command).exit_code == 3 { expect files_in("lab") == before }
  })
}

// Expects a refusal that leaves the technician knowing what to do.
fn expect_damage_advice(outcome: CommandResult) {
  message = outcome.stderr
  expect (outcome.exit_code, outcome.stdout) == (3, "")
  expect message.contains("journal is damaged") or message.contains("journal may be damaged")
  expect message.contains("keep its files") and message.contains("restore a backup")
  if message.lower_ascii().cut_text("remov") is (before, some(_)) {
    expect before.contains("copy the folder")
  }
}

test "a changed byte, a zeroed spare or a stray record is reported with advice" with scenarios {
  with_step_nearly_done(() => {
    match each(0..3) {
      0 => Fate.changed_early.befall("lab/readings.0", [])
      1 => Fate.zeroed.befall("lab/readings.1", [])
      else => main_host().run_function(() => {
        var log = wal.open_blocking("lab", "readings", _ => true) catch e { panic("{e}") }
        log.append("nonsense") catch e { panic("{e}") }
        ended(log)
      })
    }

    outcome = try_spinner("specimens")
    expect_damage_advice(outcome)
    expect not outcome.stderr.contains("remove")
  })
}

test "every refusal for damage gives advice, and any way out that it offers works" with scenarios {
  command = each("steps A", "start B --positions 1")
  with_any_damage(() => {
    outcome = try_spinner(command)
    if outcome.exit_code != 3 { return }
    expect_damage_advice(outcome)

    (_, some(offered)) = outcome.stderr.cut_text("remove ") else return
    for (name, _) in files_in("lab") {
      if offered.contains(name) { remove_file("lab/{name}") }
    }

    expect try_spinner(command).exit_code == 0
  })
}

test "files that aren't a journal's are reported with advice" with scenarios {
  with_no_journal(() => {
    text = "This is not a journal, and it is long enough not to be taken for an empty one.\n"
    for file in log_paths { write_file(file, text) }
    expect_damage_advice(try_spinner("specimens"))
  })
}
