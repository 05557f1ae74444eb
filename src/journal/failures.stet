// The ways in which a journal can fail a command, and the kinds of damage that it can have.
pub module

import error
import io
import ./layout { length_note }
import ./seals

// Why a journal can't be trusted.
pub type Damage =
  | emptied
  | unreadable  // It fails the log's own checks.
  | cut_short   // It's shorter than the log noted.
  | bad_record  // A later release could have written it.
  | unlike_seal

// Returns the files that only stand in the way of going on with what's left of the journal.
pub fn Damage.obstacles(self) -> List<Text> {
  match self {
    :cut_short => [length_note, seals.file_name]
    :unlike_seal => [seals.file_name]
    :emptied | :unreadable | :bad_record => []
  }
}

pub type Failure =
  | no_journal
  | damaged(Damage)
  | unavailable(reason: Text)  // Nothing was logged.
  | unconfirmed                // The event may or may not be in the journal.

// The log gives all damage the same cause, so only its words tell the kinds apart.
internal fn failure_of_log(failure: error.Error) -> Failure {
  claim (result is :damaged(_)) == (failure.cause is :damaged)

  words = failure.operator_message()
  if failure.cause is not :damaged { return :unavailable(words) }
  if words.contains("is cut short") { return :damaged(:cut_short) }
  :damaged(if words.contains("can't replay") { :bad_record } else { :unreadable })
}

// Runs file operations that log nothing, and reports their failures as the journal's.
internal fn access<T>(work: fn() -> T fails io.Error | error.Error) -> T fails Failure {
  work() catch e {
    fail match e {
      io.Error(cause) => Failure.unavailable("{cause}")
      error.Error(cause) => failure_of_log(cause)
    }
  }
}
