// Commands that run at the same time take turns.
import server/scenarios { check_concurrent, run_command }
import ./scenes {
  Action, corrected_state, kill_before_sync, next_commands, state_commands, with_slips,
  with_step_nearly_done,
}

test "two commands at once act as if one ran after the other" with scenarios {
  first = each(Action.all)
  second = each(Action.all)
  with_step_nearly_done(() => {
    check_concurrent(first.arguments, second.arguments, reads: state_commands)
  })
}

test "two commands that both find an interrupted one take turns" with scenarios {
  other = each(Action.export, Action.begin_step)
  with_step_nearly_done(() => {
    _ = simulate(replay: kill_before_sync, () => run_command(Action.finish_step.arguments))
    check_concurrent(Action.export.arguments, other.arguments, reads: state_commands)
  })
}

test "next and another command at once take turns" with scenarios {
  (next, other) = each(
    (next_commands[0], "log A NRM next 5 5 5"),
    (next_commands[0], "withdraw A NRM"),
    (next_commands[1], "log A AF10 next 5 5 5"),
    (next_commands[1], "log A AF10 1 5 5 5"),
    (next_commands[1], next_commands[1]),
  )
  with_step_nearly_done(() => check_concurrent("lab {next}", "lab {other}", reads: state_commands))
}

test "a correction and another command at once take turns" with scenarios {
  (correction, other) = each(
    ("rename A NRN NRM", "log A NRM 2 5 5 5"),
    ("rename A NRN NRM", "withdraw A NRM"),
    ("withdraw A NRM", "withdraw A NRM"),
    ("withdraw A NRM", "specimens"),
    ("restore A AF10", "rename A NRN AF10"),
  )
  with_slips(() => check_concurrent("lab {correction}", "lab {other}", reads: corrected_state))
}
