// Another journal takes a journal's place while a command is running.
import file_details
import io
import sim
import server/scenarios { CommandResult, main_host, run_command, write_file }
import ./files { Files, files_in, spoil }
import ./scenes { tear_write, try_spinner, with_step_nearly_done }

// Puts these files in the folder `copy`, and runs the command there.
fn run_on_copy(files: Files, command: Str) -> CommandResult {
  main_host().run_function(() => io.remove_tree("copy"))
  for name, contents in files { write_file("copy/{name}", contents) }
  run_command("copy {command}")
}

// What can become of the name lab, which at first leads to the journal `one`.
type Swap = link_switched | folders_swapped | folder_moved

fn Swap.prepare(self) {
  if self is not :link_switched { return }
  io.rename("lab", "one")
  file_details.make_symlink("one", "lab")
}

// Afterward the first journal is called `one`, and lab is the other unless nothing took its place.
fn Swap.make(self) {
  if self is :link_switched {
    io.remove("lab")
    file_details.make_symlink("two", "lab")
  } else {
    io.rename("lab", "one")
    if self is :folders_swapped { io.rename("two", "lab") }
  }
}

// A command, and what it has to mend in the journal before it goes on.
data Trial { command: Text, follows_torn_write: Bool = false, lost_file: Text? = none }

const max_file_operations = 130

// The other journal has A too, so it would accept each of these commands, with another answer.
test "whenever a journal is swapped, a command works on just one of the two" with scenarios {
  swap = each(Swap.all)
  trial = each(
    Trial { command: "log A NRM next 4 6 8" },
    Trial { command: "log A NRM next 4 6 8", follows_torn_write: true },
    Trial { command: "withdraw A NRM", lost_file: "readings.1" },
    Trial { command: "readings A", lost_file: "readings.seal" },
    Trial { command: "specimens", follows_torn_write: true },
  )
  operation = each(1..=max_file_operations)
  with_step_nearly_done(() => {
    if trial.follows_torn_write { tear_write() }
    if trial.lost_file is some(file) { spoil(file, :lost) }
    expect run_command("two start A --positions 3").exit_code == 0
    expect run_command("two log A NRM 3 7 7 7").exit_code == 0
    before = [files_in("lab"), files_in("two")]
    main_host().run_function(() => swap.prepare())

    (outcome, swapped) = sim.pause_at_file_operation(
      operation,
      1m,
      () => try_spinner(trial.command),
      _ => main_host().run_function(() => swap.make()),
    )

    if operation == max_file_operations { expect swapped is none }  // So none was left out.
    if swapped is none { return }
    folders: List<Text> = ["one", if swap is :folders_swapped { "lab" } else { "two" }]
    after = folders.map(folder => files_in(folder))
    if outcome.exit_code == 3 {
      expect after == before
      return
    }

    // One journal is untouched. The other is as if the command had been given a copy of it.
    used = if after[0] == before[0] { 1 } else { 0 }
    expect after[1 - used] == before[1 - used]
    expected = run_on_copy(before[used], trial.command)
    expect (outcome.exit_code, outcome.stdout) == (0, expected.stdout)
    expect run_command("{folders[used]} readings A") == run_command("copy readings A")
  })
}
