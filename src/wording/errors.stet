// What a command says when it's refused or fails. Mistakes in the command line are the exception:
// Stet takes their words, like those of --help, from the types that declare it.
pub module

import io
import journal/failures { Damage, Failure }
import journal/layout { log_files }
import measurement/runs { Refusal }

pub fn explain_refusal(refusal: Refusal) -> Text {
  match refusal {
    :not_started => "no specimen of that name has been started"
    :already_started(positions) => "that specimen was started with --positions {positions}"
    :no_such_position(positions) => "that specimen's last holder position is {positions}"
    :already_read(moment) =>
      "that was already read as {moment.x} {moment.y} {moment.z} (to change it, add --replace)"
    :nothing_to_replace => "there's no such reading to replace"
    :no_position_needed => "that step has a reading in every position"
    :already_counted(position) =>
      "those values are already in position {position} (a new reading needs its number typed)"
    :no_readings => "that step has no readings"
    :same_name => "the old and new names are the same"
    :both_read(:background) => "both steps have a background"
    :both_read(:position(position)) => "both steps have a reading in position {position}"
    :nothing_to_restore => "that step has no withdrawal to undo"
    :name_in_use => "that name has readings now (rename or withdraw them first)"
  }
}

fn describe(damage: Damage) -> Text {
  match damage {
    :emptied => "is damaged: {log_files.join(" and ")} have lost their records"
    :unreadable => "is damaged: {log_files.join(" or ")} has something that can't be read"
    :cut_short => "is damaged: it has lost its end"
    :bad_record => "may be damaged: it has a record that makes no sense to this release"
    :unlike_seal => "is damaged: it doesn't have the records that were confirmed"
  }
}

fn explain_damage(damage: Damage) -> Text {
  advice = "the journal {describe(damage)}, so keep its files and restore a backup"
  if damage is :bad_record {
    return "{advice}. If a later release has used it, try that one first"
  }

  obstacles = damage.obstacles().join(" and ")
  if obstacles.is_empty() { return advice }
  "{advice}. Or copy the folder, and then remove {obstacles} to go on with what's left"
}

pub fn explain_failure(failure: Failure) -> Text {
  match failure {
    :no_journal => "there's no journal in that folder"
    :damaged(damage) => explain_damage(damage)
    :unavailable(reason) => reason
    :unconfirmed => "the disk didn't confirm the write, so run the same command again"
  }
}

pub fn explain_lost_output(cause: io.Error) -> Text {
  "the command was carried out, but its output was lost: {cause}"
}
