// Reads the command line, runs the command, and turns its outcome into output and an exit code.
import cli
import io
import system
import command/commands { Command }
import journal/failures { Damage, Failure }
import measurement/runs { Refusal }

// Keeps a journal of spinner magnetometer readings, in the folder JOURNAL.
data Options { journal: cli.File, command: Command }
  where not (command is :log(_, _, :next, _, _, _, logging) and logging.replace),
    "--replace needs a position's number, not next"

Options is cli.Cli { journal as "JOURNAL", command as "COMMAND" }

// 2 is for a mistake in the command line.
table Exit       | code: u8 {
  refused        | 1
  journal_failed | 3
  output_lost    | 4
}

fn stop(exit: Exit, message: Str) -> u8 {
  io.report(exit.code, "spinner: {system.unquoted_line(message)}")
}

fn explain_refusal(refusal: Refusal) -> Text {
  match refusal {
    :not_started => "no specimen of that name has been started"
    :already_started(positions) => "that specimen was started with --positions {positions}"
    :no_such_position(positions) => "that specimen's last holder position is {positions}"
    :already_read(moment) =>
      "that was already read as {moment.x} {moment.y} {moment.z} (to change it, add --replace)"
    :nothing_to_replace => "there's no such reading to replace"
    :no_position_needed => "that step has a reading in every position"
    :already_counted(position) =>
      "those values are already in position {position} (a new reading needs its number typed)"
    :no_readings => "that step has no readings"
    :same_name => "the old and new names are the same"
    :both_read(:background) => "both steps have a background"
    :both_read(:position(position)) => "both steps have a reading in position {position}"
    :nothing_to_restore => "that step has no withdrawal to undo"
    :name_in_use => "that name has readings now (rename or withdraw them first)"
  }
}

table describe(damage: Damage) -> Str {
  :emptied     => "is damaged: readings.0 and readings.1 have lost their records"
  :unreadable  => "is damaged: readings.0 or readings.1 has something that can't be read"
  :cut_short   => "is damaged: it has lost its end"
  :bad_record  => "may be damaged: it has a record that makes no sense to this release"
  :unlike_seal => "is damaged: it doesn't have the records that were confirmed"
}

fn explain_damage(damage: Damage) -> Text {
  advice = "the journal {describe(damage)}, so keep its files and restore a backup"
  if damage is :bad_record {
    return "{advice}. If a later release has used it, try that one first"
  }

  obstacles = damage.obstacles().join(" and ")
  if obstacles.is_empty() { return advice }
  "{advice}. Or copy the folder, and then remove {obstacles} to go on with what's left"
}

fn explain_failure(failure: Failure) -> Text {
  match failure {
    :no_journal => "there's no journal in that folder"
    :damaged(damage) => explain_damage(damage)
    :unavailable(reason) => reason
    :unconfirmed => "the disk didn't confirm the write, so run the same command again"
  }
}

fn main() -> u8 {
  claim after cli.read<Options>(_, _, _, _, _) returned _ { commands.run called }
  claim before commands.run(_, command) {
    last cli.read<Options>(_, _, _, _, _) returned given and identical(command, given.command)
  }

  // Nothing is confirmed or shown unless the command worked, and a failure never exits with 0.
  claim before io.write_stdout(printed) {
    last commands.run returned text and printed == text.bytes
  }

  claim if commands.run failed _ or io.write_stdout failed _ { result != 0 }
  claim after commands.run(_, _) returned _ { io.write_stdout called }

  options = cli.read<Options>("spinner") catch e { return cli.report(e) }
  output = commands.run(options.journal.path(), options.command) catch e {
    return match e {
      Refusal(refusal) => stop(:refused, explain_refusal(refusal))
      Failure(failure) => stop(:journal_failed, explain_failure(failure))
    }
  }

  io.write_stdout(output) catch e {
    return stop(:output_lost, "the command was carried out, but its output was lost: {e}")
  }

  0
}
