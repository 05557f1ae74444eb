// The storage engine. A journal is a folder with one write-ahead log, which holds every specimen's
// events in the order that they were confirmed, and a seal to check it by.
//
// Nothing is kept in memory between calls. Each locks the folder and replays the whole log: `load`
// and `record` rebuild one specimen's run, and `load_all` rebuilds them all.
pub module

import bytes
import error
import io
import system
import unix { FileInfo }
import measurement/events { Event, Request }
import measurement/runs { Name, Refusal, Run }
import server/wal
import ./blanks { Blanks }
import ./checks { check_exists, check_intact, check_not_emptied, hold, missing_log_files }
import ./failures { Failure, access, failure_of_log }
import ./layout { length_note, log_name }
import ./replays { Entry, Replay, Scope, own_readings, started }
import ./seals { Audit, Tally }
import ./writing { is_synced, open_log, run_and_close, wait_for_disk }

// An event, the run that includes it, and whether it was in the journal already.
pub data Confirmation { event: Event, run: Run, was_repeat: Bool }

// Whether the log has just the records that a seal vouches for, so that none can quietly be lost.
// Only an archive goes without a seal.
spec fn is_safe(audit: Audit) -> Bool {
  audit.is_intact()
    and (audit.seen == audit.sealed
      or seals.write(tally: audit.seen) returned _
      or is_archive returned true)
}

// Whether this failure to open a log means that it's a read-only journal from before there were
// seals, which can only be read as it is.
fn is_archive(sealed: Tally, failure: error.Error) -> Bool {
  sealed.records == 0 and system.fs_error_of(failure) is some(:denied | :read_only)
}

// Call this once the log has been closed, with all of these records on disk.
fn seal(folder: Path, tally: Tally) {
  // The log doesn't sync its own note, which is the next best thing if the seal is ever lost.
  io.sync("{folder}/{length_note}") catch _ {}
  seals.write(folder, tally)
}

// Replays the log without changing it. A missing file is read as the empty one that opening the log
// would put there.
fn read_log(folder: Path, missing: [Path], edit replay: Replay) {
  claim replay.scope == old replay.scope

  if missing.is_empty() {
    return wal.read(folder, log_name, saved => replay.add(saved))
  }

  with Disk = Blanks { folder, missing } { wal.read(folder, log_name, saved => replay.add(saved)) }
}

// Replays the journal, for a caller that holds its folder. It's only changed if it has records that
// aren't sealed, or lacks a file.
fn replay_safely(folder: Path, scope: Scope) -> Replay fails Failure {
  claim if succeeds { result.scope == scope and is_safe(result.audit) }
  claim if succeeds { wal.read never failed _ }

  // Opening the log can rewrite it, so it has to have been read and found intact first.
  claim before wal.open_existing(_, _, _) { wal.read returned _ and check_intact returned _ }
  claim before seals.write(_, _) { is_synced() }

  check_not_emptied(folder)
  sealed = access(() => seals.read(folder))
  missing = missing_log_files(folder)
  has_both_files = missing.is_empty()

  var found = Replay(scope, sealed)
  access(() => read_log(folder, missing, edit found))
  check_intact(found.audit)
  if has_both_files and found.audit.seen == sealed { return found }

  // An interrupted command has left a record that may not be on disk, and the technician will rely
  // on it once it's been shown. Another sync wouldn't do: if one has failed, later ones succeed
  // without saving what it lost. Opening the log copies it if need be.
  var recovered = Replay(scope, sealed)
  var log = open_log(folder, saved => recovered.add(saved)) catch e {
    if has_both_files and is_archive(sealed, e) { return found }
    fail failure_of_log(e)
  }

  check_intact(recovered.audit)
  with wal.Wal = edit log { run_and_close(() => wait_for_disk()) }
  if recovered.audit.seen != sealed { access(() => seal(folder, recovered.audit.seen)) }
  recovered
}

// Replays the journal, and returns the specimen's run.
pub fn load(folder: Path, specimen: Name) -> Run fails Failure | Refusal {
  claim before Replay.into_runs(replayed) { is_safe(replayed.audit) }
  claim if succeeds {
    wal.read returned _
      and last Replay.into_runs(replayed) returned _
      and replayed.scope == :only(specimen)
      and identical(some(result), replayed.runs.get(specimen))
      and identical(result.readings, own_readings(replayed.entries, specimen))
  }

  claim if fails Refusal(_) {
    last Replay.into_runs(replayed) returned _
      and not replayed.entries.any(entry => entry.specimen == specimen)
  }

  with Fs, Disk, FileInfo = hold(folder) {
    check_exists(folder)
    var found = replay_safely(folder, :only(specimen)).into_runs()
    found.swap_remove(specimen) else fail Refusal.not_started
  }
}

// Replays the journal, and returns every specimen's run, in the order that they were started.
pub fn load_all(folder: Path) -> Map<Name, Run> fails Failure {
  claim before Replay.into_runs(replayed) { is_safe(replayed.audit) }
  claim if succeeds {
    wal.read returned _
      and last Replay.into_runs(replayed) returned _
      and identical(result, replayed.runs)
      and result.keys() == started(replayed.entries, :all)
      and every specimen, run in result {
        identical(run.readings, own_readings(replayed.entries, specimen))
      }
  }

  with Fs, Disk, FileInfo = hold(folder) {
    check_exists(folder)
    replay_safely(folder, :all).into_runs()
  }
}

// Logs what's requested, and returns once it's on disk. Starting a run creates the journal if need
// be. The journal stays locked from finding the position for `next` until it's filled.
pub fn record(folder: Path, specimen: Name, request: Request) -> Confirmation
    fails Failure | Refusal {
  claim before Replay.into_runs(replayed) { is_safe(replayed.audit) }
  claim before wal.open_existing(_, _, _) { wal.read returned _ and check_intact returned _ }

  // The event is found and judged by the specimen's own replayed run, and is saved under its name.
  claim before events.resolve(run, asked) {
    identical(asked, request)
      and last Replay.into_runs(replayed) returned _
      and replayed.scope == :only(specimen)
      and identical(run, replayed.runs.get(specimen))
  }

  claim before append(run, entry) {
    last events.resolve returned event
      and identical(entry, Entry { specimen, event })
      and last Replay.into_runs(replayed) returned _
      and replayed.scope == :only(specimen)
      and identical(run, replayed.runs.get(specimen))
  }

  claim if succeeds {
    last append returned confirmation and identical(result, confirmation)
  }

  claim if succeeds and request is :exactly(event) { identical(result.event, event) }
  claim if fails Refusal(_) { events.resolve failed _ or append failed _ }

  // It's sealed once it's on disk, and only confirmed after that.
  claim before seals.write(_, _) { is_synced() }
  claim if succeeds {
    last Replay.into_runs(replayed) returned _
      and last seals.write(_, sealed) returned _
      and sealed.records == replayed.audit.seen.records + if result.was_repeat { 0 } else { 1 }
  }

  claim append.calls.size <= 1
  claim never uses wal.write except [append]

  is_start = request is :exactly(:started(_))
  if is_start { access(() => io.make_folders(folder)) }

  with Fs, Disk, FileInfo = hold(folder) {
    if not is_start { check_exists(folder) }
    replay = replay_safely(folder, :only(specimen))
    earlier = replay.audit.seen
    var found = replay.into_runs()
    entry = Entry { specimen, event: events.resolve(found.get(specimen), request) }

    // The records have just been replayed, so this accepts each without looking at it.
    var log = access(() => open_log(folder, _ => true))
    confirmation = with wal.Wal = edit log {
      run_and_close(() => append(found.swap_remove(specimen), entry))
    }

    tally = if confirmation.was_repeat { earlier } else { earlier.followed_by(bytes.encode(entry)) }
    seal(folder, tally) catch _ { fail Failure.unconfirmed }
    confirmation
  }
}

fn append(take run: Run?, entry: Entry) -> Confirmation fails Failure | Refusal {
  claim before wal.write(saved) {
    events.may_follow(run, entry.event) and bytes.spells(saved, entry) and not wal.write called
  }

  // An event that's confirmed has been written now or was there before, and one that's refused is
  // never written.
  claim if succeeds {
    result.was_repeat == events.is_in_effect(run, entry.event)
      and (result.was_repeat or wal.write returned _)
  }

  claim if fails Refusal or fails Failure.unavailable(_) { wal.write never returned _ }
  claim (fails Refusal)
    == not (events.may_follow(run, entry.event) or events.is_in_effect(run, entry.event))

  // It's only confirmed once everything that has been written is on disk.
  claim before wal.write(_) { not wal.last_seq called }
  claim if succeeds { is_synced() }

  claim if succeeds {
    events.is_in_effect(result.run, entry.event)
      and identical(
        result.run.readings,
        events.readings_of(run)
          + if result.was_repeat { [] } else { events.readings_in(entry.event) },
      )
  }

  claim if succeeds { identical(result.event, entry.event) }
  claim if succeeds and run is some(before) { result.run.positions == before.positions }
  claim if succeeds {
    if result.was_repeat {
      identical(some(result.run), run)
    } else {
      events.is_filed(run, entry.event, result.run)
    }
  }

  is_new = events.is_new(run, entry.event)
  if is_new {
    events.apply(edit run, entry.event)
    _ = wal.write(bytes.encode(entry)) catch e { fail Failure.unavailable("{e}") }
  }

  wait_for_disk()
  Confirmation {
    event: entry.event,
    run: run else panic("any accepted event leaves a run"),
    was_repeat: not is_new,
  }
}
