// Commands that run at the same time take turns.
import server/scenarios { check_concurrent }
import ./scenes {
  Action, kill_before_sync, nearly_done_reads, slips_reads, with_slips, with_step_nearly_done,
}

// Runs both commands at once, in many orders, and expects what running them in turn would give.
fn expect_turns(first: Str, second: Str, reads: [Text]) {
  check_concurrent("lab {first}", "lab {second}", reads: reads.map(other => "lab {other}"))
}

test "two commands at once act as if one ran after the other" with scenarios {
  first = each(Action.all)
  second = each(Action.all)
  with_step_nearly_done(() => expect_turns(first.command, second.command, nearly_done_reads))
}

test "two commands that both find an interrupted one take turns" with scenarios {
  other = each(Action.export, Action.begin_step)
  with_step_nearly_done(() => {
    kill_before_sync()
    expect_turns(Action.export.command, other.command, nearly_done_reads)
  })
}

test "next and another command at once take turns" with scenarios {
  (next, other) = each(
    ("log A NRM next 4 6 8", "log A NRM next 5 5 5"),
    ("log A NRM next 4 6 8", "withdraw A NRM"),
    ("log A AF10 next 4 6 8", "log A AF10 next 5 5 5"),
    ("log A AF10 next 4 6 8", "log A AF10 1 5 5 5"),
    ("log A AF10 next 4 6 8", "log A AF10 next 4 6 8"),
  )
  with_step_nearly_done(() => expect_turns(next, other, nearly_done_reads))
}

test "a correction and another command at once take turns" with scenarios {
  (correction, other) = each(
    ("rename A NRN NRM", "log A NRM 2 5 5 5"),
    ("rename A NRN NRM", "withdraw A NRM"),
    ("withdraw A NRM", "withdraw A NRM"),
    ("withdraw A NRM", "specimens"),
    ("restore A AF10", "rename A NRN AF10"),
  )
  with_slips(() => expect_turns(correction, other, slips_reads))
}
