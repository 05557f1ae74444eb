// Helpers that run commands, and the scenes that tests begin in. The tests in this folder run the
// real main on a simulated machine.
import server/scenarios { CommandResult, run_command }
import ../main
import ./files { contents_of, file_with_log, files_in, log_files, spoil, sync_files }

// Runs a command on the journal lab. The tests write each command without that first argument.
pub fn try_spinner(command: Str) -> CommandResult { run_command("lab {command}") }

// Expects the command to succeed, and returns what it printed.
pub fn spinner(command: Str) -> Text {
  outcome = try_spinner(command)
  expect outcome.exit_code == 0
  outcome.stdout
}

pub fn run_all(commands: [Text]) {
  for command in commands { _ = spinner(command) }
}

pub fn failure(exit_code: Int, message: Str) -> CommandResult {
  CommandResult { exit_code, stderr: "spinner: {message}\n" }
}

// Expects the command to be refused for this reason, and to record nothing.
pub fn expect_refusal(command: Str, reason: Str) {
  seal = contents_of("readings.seal")
  readings = spinner("readings A")
  expect try_spinner(command) == failure(1, reason)
  expect spinner("readings A") == readings and contents_of("readings.seal") == seal
}

pub fn already_counted(position: Int) -> Text {
  "those values are already in position {position} (a new reading needs its number typed)"
}

pub fn with_no_journal(scene: fn()) { scenarios.run(main.main, autostart: false, scene) }

// Runs a scene in which specimen A has been started, with two holder positions.
pub fn with_specimen(scene: fn()) {
  with_no_journal(() => {
    expect spinner("start A --positions 2") == "started A with 2 positions\n"
    scene()
  })
}

// Completes a step of A, with this moment along x.
pub fn measure(step: Str, x: Int) {
  run_all(["background A {step} 0 0 0", "log A {step} 1 {x} 0 0", "log A {step} 2 {x} 0 0"])
}

// Returns the name and x of each of A's exported steps.
pub fn exported() -> List<Text> {
  spinner("export A").lines()[1..].map(line => line.split(',').list()[..2].join(" "))
}

// Runs a scene in which A's first step lacks only its second position.
pub fn with_step_nearly_done(scene: fn()) {
  with_specimen(() => {
    _ = spinner("background A NRM 1 1 1")
    _ = spinner("log A NRM 1 2 4 6")
    scene()
  })
}

pub const nearly_done_readings = """
  step  reading     x  y  z
  NRM   background  1  1  1
  NRM   position 1  2  4  6

  """

// Commands to run in that scene.
pub table Action | command: Str {
  finish_step    | "log A NRM 2 4 6 8"
  finish_other   | "log A NRM 2 5 5 5"
  begin_step     | "background A AF10 1 2 3"
  replace_first  | "log A NRM 1 9 9 9 --replace"
  start_another  | "start B --positions 4"
  export         | "export A"
}

// Commands that show the state of that scene.
pub const nearly_done_reads: List<Text> = ["readings A", "export A", "readings B"]

// Runs a scene in which the last reading of NRM was logged under NRN, and AF10 has been withdrawn.
pub fn with_slips(scene: fn()) {
  with_step_nearly_done(() => {
    run_all(["background A AF10 1 2 3", "withdraw A AF10", "log A NRN 2 4 6 8"])
    scene()
  })
}

// Corrections to make in that scene.
pub table Remedy | command: Str {
  rename         | "rename A NRN NRM"
  withdraw       | "withdraw A NRM"
  restore        | "restore A AF10"
}

// Commands that show the state of that scene.
pub const slips_reads: List<Text> = ["readings A", "status A"]

// Logs the last reading of NRM, and kills that command after its write and before its sync.
pub fn kill_before_sync() {
  killed =
    simulate(replay: "crash(Disk.sync_yielding, 1)", () => try_spinner(Action.finish_step.command))
  expect killed.exit_code == 137
}

// Leaves the journal as a power cut would, halfway through writing a record for another specimen.
pub fn tear_write() {
  before = files_in("lab")
  _ = spinner("start torn-specimen --positions 1")
  file = file_with_log()  // That write may have moved it.
  at = contents_of(file).find_bytes("torn-specimen") else panic("the record was written")
  spoil(file, :cut_to(at))
  spoil("readings.end", :older(before))
  spoil("readings.seal", :older(before))

  // Otherwise a later power cut could undo those edits.
  sync_files()
}

// Like `with_step_nearly_done`, after this many torn writes. Each makes the next write move the log
// to its other file. The scene gets the file that the log is in.
pub fn with_log_moved(moves: Int, scene: fn(Str)) {
  with_specimen(() => {
    if moves == 2 { tear_write() }
    _ = spinner("background A NRM 1 1 1")
    if moves >= 1 { tear_write() }
    _ = spinner("log A NRM 1 2 4 6")
    expect file_with_log() == log_files[moves % 2]
    expect spinner("readings A") == nearly_done_readings
    scene(log_files[moves % 2])
  })
}
