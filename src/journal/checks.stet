// What a command makes sure of before it trusts a journal's files. None of it changes them.
import io
import ./failures { Failure, access }
import ./folders { HeldFolder }
import ./layout { length_note, log_files }
import ./seals { Audit }

// These files are only created once the log has a record.
const signs_of_records: List<Text> = [length_note, seals.file_name]

// A log with even one record is longer than this, and a file that the log would take for a new one
// is shorter.
const min_log_bytes = 32

// Locks the journal's folder. A command does all of its work with the result as its file ports, so
// that it can't stray into another journal that takes this one's place.
internal fn hold(folder: Path) -> HeldFolder fails Failure {
  HeldFolder(folder, log_files + signs_of_records) catch e {
    fail if e.reason is :missing | :not_folder {
      Failure.no_journal
    } else {
      Failure.unavailable("{e}")
    }
  }
}

fn has_any(folder: Path, files: [Text]) -> Bool {
  for file in files {
    if access(() => io.exists("{folder}/{file}")) { return true }
  }

  false
}

// Opening a log would create it, which a mistyped folder shouldn't do.
internal fn check_exists(folder: Path) {
  if not has_any(folder, log_files + signs_of_records) { fail Failure.no_journal }
}

// If both of its files are missing or all but empty, the log takes that for a creation that was
// interrupted. It then begins afresh, and removes the note that shows that there were records.
internal fn check_not_emptied(folder: Path) {
  if not has_any(folder, signs_of_records) { return }
  for file in log_files {
    if access(() => io.stat("{folder}/{file}")) is some(stat) and stat.size >= min_log_bytes {
      return
    }
  }

  fail Failure.damaged(:emptied)
}

internal fn missing_log_files(folder: Path) -> List<Path> {
  var missing = List<Path>()
  for file in log_files {
    if not has_any(folder, [file]) { missing.push("{folder}/{file}") }
  }

  missing
}

internal fn check_intact(audit: Audit) {
  claim succeeds == audit.is_intact()

  if not audit.is_intact() { fail Failure.damaged(:unlike_seal) }
}
