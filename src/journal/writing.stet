// Opens the log for writing, and gets what's in it onto the disk.
import tasks
import server/wal
import ./failures { Failure }
import ./layout { log_name }

// This passes each record to `replay`, and may move the log to its other file.
internal fn open_log(folder: Path, replay: fn([u8]) -> Bool) -> wal.Writer {
  var log = wal.open_existing(folder, log_name, replay)

  // A checkpoint puts a snapshot in place of the records, but here the records are the data.
  log.disable_checkpoints()
  log
}

// Does the work while the log's writer syncs, and then closes the log. The caller provides
// `wal.Wal`, since a `with` in here wouldn't reach the calls in `work`.
//
// A `BlockingLog` would be simpler, but only `run_writer` notes the log's length as it closes.
internal fn run_and_close<T, E>(work: fn() -> T fails E) -> T fails E {
  // These two would write a checkpoint and check it, so they're never called.
  tasks.cancel_when(work, () => wal.run_writer(dump: _ => false, can_replay: _ => true))
}

// Whether the log has said that everything written to it is on disk.
internal spec fn is_synced() -> Bool {
  last wal.last_seq returned newest and wal.wait_synced(newest) returned true
}

internal fn wait_for_disk() {
  claim succeeds == is_synced()

  if not wal.wait_synced(wal.last_seq()) { fail Failure.unconfirmed }
}
