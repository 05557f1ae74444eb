// Kills, power cuts and failing disks lose nothing that was confirmed or shown, and double nothing.
import server/scenarios { DiskFault, check_all_or_nothing, power_loss, read_file, set_disk_fault }
import ./scenes {
  Action, Remedy, kill_before_sync, nearly_done_readings, nearly_done_reads, slips_reads, spinner,
  tear_write, try_spinner, with_log_moved, with_no_journal, with_slips, with_step_nearly_done,
}

// Tries a kill, a power cut and a disk failure at each of the command's file operations.
fn expect_all_or_nothing(command: Str, reads: [Text], ignored_files: [Text] = []) {
  // The note of the log's length may lag behind the log, as a test below shows.
  check_all_or_nothing(
    "lab {command}",
    reads: reads.map(other => "lab {other}"),
    ignored_files: ignored_files + ["lab/readings.end"],
  )
}

test "whatever fails, a command is logged whole or not at all" with scenarios {
  action = each(Action.finish_step, Action.replace_first, Action.start_another)
  with_step_nearly_done(() => expect_all_or_nothing(action.command, nearly_done_reads))
}

test "a reading is kept even if the note of the log's length is lost" with scenarios {
  with_step_nearly_done(() => {
    old_note = read_file("lab/readings.end")
    outcome = simulate(
      replay: "error(Disk.sync, 2, failed(other)), error(Disk.sync_yielding, 2, failed(other))",
      () => try_spinner(Action.finish_step.command),
    )
    expect outcome.exit_code == 0
    power_loss()
    expect read_file("lab/readings.end") == old_note
    expect spinner("export A").contains("\nNRM,2,4,6,")
    expect spinner("log A NRM 2 4 6 8").starts_with("already logged")
  })
}

test "whatever fails while a journal is created, starting again works" with scenarios {
  with_no_journal(() => {
    simulate(() => { _ = try_spinner("start A --positions 1") })
    _ = spinner("start A --positions 1")
    _ = spinner("log A NRM 1 1 2 3")
    power_loss()
    expect spinner("readings A").lines()[1..] == ["NRM   position 1  1  2  3"]
  })
}

test "a disk that fails as a journal is created doesn't leave it looking damaged" with scenarios {
  fault = each(DiskFault.full, DiskFault.error_after(each(0..24)))
  with_no_journal(() => {
    set_disk_fault(fault, optional: true)
    _ = try_spinner("start A --positions 1")
    set_disk_fault(:ok)

    // This opens and closes the log, and adds no record to it.
    expect not try_spinner("log B NRM 1 1 2 3").stderr.contains("damaged")
    _ = spinner("start A --positions 1")
    expect spinner("readings A") == "step  reading  x  y  z\n"
  })
}

test "on a full disk, a reading is refused and the journal can still be read" with scenarios {
  with_step_nearly_done(() => {
    readings = spinner("readings A")
    set_disk_fault(:full)
    outcome = try_spinner(Action.finish_step.command)
    expect outcome.exit_code == 3 and outcome.stdout == ""
    expect outcome.stderr.contains("full")
    expect spinner("readings A") == readings

    set_disk_fault(:ok)
    expect spinner("log A NRM 2 4 6 8") == "logged A NRM position 2 (step complete)\n"
  })
}

test "after a crash, a step is reported only if its last reading was kept" with scenarios {
  with_step_nearly_done(() => {
    outcome = simulate(() => try_spinner(Action.finish_step.command))
    readings = spinner("readings A")
    was_kept = readings.contains("position 2")
    if outcome.exit_code == 0 { expect was_kept }

    // A failure leaves that in doubt only if it says so.
    if outcome.exit_code == 3 and not outcome.stderr.contains("run the same command again") {
      expect not was_kept
    }

    expect spinner("export A").contains("\nNRM,2,4,6,") == was_kept
    expect spinner("steps A").contains("NRM") == was_kept

    // The technician has now seen what was kept, and may go on to demagnetize the specimen.
    power_loss()
    expect spinner("readings A") == readings
  })
}

test "a reading that any command has shown or confirmed survives a power cut" with scenarios {
  next = each(Action.finish_step, Action.finish_other, Action.export)
  fault = each(DiskFault.full, DiskFault.error_after(each(0..24)))
  moves = each(0, 1)
  with_log_moved(moves, _ => {
    kill_before_sync()
    set_disk_fault(fault, optional: true)
    outcome = try_spinner(next.command)
    set_disk_fault(:ok)
    power_loss()

    // The refusal of `finish_other` shows the reading too.
    if outcome.exit_code != 3 { expect spinner("export A").contains("\nNRM,2,4,6,") }
    expect spinner("readings A").starts_with(nearly_done_readings)
  })
}

// A failed sync leaves bytes that can be read but won't last, until a writer copies the log.
test "after a failed sync and a kill, running the command again makes it safe" with scenarios {
  syncs_left = each(0..4)
  with_step_nearly_done(() => {
    set_disk_fault(:error_after(syncs_left), optional: true)
    simulate(only: [:crash], () => { _ = try_spinner(Action.finish_step.command) })
    set_disk_fault(:ok)
    expect try_spinner(Action.finish_step.command).exit_code == 0
    power_loss()
    expect spinner("readings A") == "{nearly_done_readings}NRM   position 2  4  6  8\n"
  })
}

test "a step that's exported after a failed sync and a kill survives a power cut" with scenarios {
  with_step_nearly_done(() => {
    kill_before_sync()
    set_disk_fault(:error)
    expect try_spinner("export A").exit_code == 3
    set_disk_fault(:ok)
    path = spinner("export A")
    power_loss()
    expect spinner("export A") == path
  })
}

test "what a listing or a refusal shows after any kill survives a power cut" with scenarios {
  syncs_left = each(0..8)
  look = each("readings A", Action.finish_other.command)
  fault = each(DiskFault.ok, DiskFault.full)
  with_step_nearly_done(() => {
    set_disk_fault(:error_after(syncs_left), optional: true)
    simulate(only: [:crash], () => { _ = try_spinner(Action.finish_step.command) })
    set_disk_fault(fault, optional: true)
    outcome = try_spinner(look)
    set_disk_fault(:ok)
    if fault is :ok { expect outcome.exit_code != 3 }

    power_loss()
    was_shown =
      outcome.stdout.contains("position 2  4  6  8") or outcome.stderr.contains("as 4 6 8")
    if was_shown { expect spinner("export A").contains("\nNRM,2,4,6,") }
    expect spinner("readings A").starts_with(nearly_done_readings)
  })
}

test "whatever fails while the log is moved, no reading is lost" with scenarios {
  moves = each(0, 1)
  with_log_moved(moves, old_file => {
    tear_write()

    // An interrupted move can leave a stale copy in the old file, which damage.tests covers.
    leftovers: List<Text> = ["lab/{old_file}", "lab/readings.torn"]
    expect_all_or_nothing(Action.finish_step.command, nearly_done_reads, leftovers)
  })
}

test "a reading with next that's rerun after any crash is logged once, and lasts" with scenarios {
  // The step is then either full, or has another position that a rerun could spill into.
  (command, line, row) = each(
    (
      "log A NRM next 4 6 8",
      "logged A NRM position 2 (step complete)\n",
      "NRM   position 2  4  6  8\n",
    ),
    (
      "log A AF10 next 4 6 8",
      "logged A AF10 position 1 (step incomplete: 1 of 2 positions, no background)\n",
      "AF10  position 1  4  6  8\n",
    ),
  )
  with_step_nearly_done(() => {
    outcome = simulate(() => try_spinner(command))
    rerun = spinner(command)
    expect rerun == "already {line}" or (rerun == line and outcome.exit_code != 0)
    power_loss()
    expect spinner("readings A") == "{nearly_done_readings}{row}"
  })
}

test "whatever fails, a correction is made wholly or not at all" with scenarios {
  remedy = each(Remedy.all)
  with_slips(() => expect_all_or_nothing(remedy.command, slips_reads))
}

test "a correction that's rerun after any crash is made once, and lasts" with scenarios {
  remedy = each(Remedy.all)
  line = match remedy {
    :rename => "renamed A NRN to NRM (step complete)\n"
    :withdraw => "withdrawn A NRM\n"
    :restore => "restored A AF10 (step incomplete: 0 of 2 positions, background read)\n"
  }

  with_slips(() => {
    before = spinner("status A")
    outcome = simulate(() => try_spinner(remedy.command))
    was_made = spinner("status A") != before
    if outcome.exit_code == 0 { expect was_made }

    power_loss()
    expect spinner(remedy.command) == if was_made { "already {line}" } else { line }
    power_loss()
    expect spinner(remedy.command) == "already {line}"
  })
}
