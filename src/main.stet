// Reads the command line, runs the command, and turns its outcome into output and an exit code.
import cli
import io
import system
import command/commands { Command }
import journal/failures { Failure }
import measurement/runs { Refusal }
import wording/errors

// Keeps a journal of spinner magnetometer readings, in the folder JOURNAL.
data Options { journal: cli.File, command: Command }
  where not (command is :log(_, _, :next, _, _, _, logging) and logging.replace),
    "--replace needs a position's number, not next"

Options is cli.Cli { journal as "JOURNAL", command as "COMMAND" }

// 2 is for a mistake in the command line.
table Exit       | code: u8 {
  refused        | 1
  journal_failed | 3
  output_lost    | 4
}

fn stop(exit: Exit, message: Str) -> u8 {
  io.report(exit.code, "spinner: {system.unquoted_line(message)}")
}

fn main() -> u8 {
  claim after cli.read<Options>(_, _, _, _, _) returned _ { commands.run called }
  claim before commands.run(_, command) {
    last cli.read<Options>(_, _, _, _, _) returned given and identical(command, given.command)
  }

  // Nothing is confirmed or shown unless the command worked, and a failure never exits with 0.
  claim before io.write_stdout(printed) {
    last commands.run returned text and printed == text.bytes
  }

  claim if commands.run failed _ or io.write_stdout failed _ { result != 0 }
  claim after commands.run(_, _) returned _ { io.write_stdout called }

  options = cli.read<Options>("spinner") catch e { return cli.report(e) }
  output = commands.run(options.journal.path(), options.command) catch e {
    return match e {
      Refusal(refusal) => stop(:refused, errors.explain_refusal(refusal))
      Failure(failure) => stop(:journal_failed, errors.explain_failure(failure))
    }
  }

  io.write_stdout(output) catch e { return stop(:output_lost, errors.explain_lost_output(e)) }

  0
}
