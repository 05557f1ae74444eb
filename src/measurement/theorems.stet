// Theorems about how the rules fit together. They exist only to be proved, and nothing calls them.
//
// A `proof fn` can't edit a run. So a theorem that has to is an ordinary function, which makes the
// edits and returns whether the theorem held, and whose claim says what it always returns.
part of runs

import ./events { Request }

// `status` shows the first of these lists, and `export` the second.
pub proof fn complete_exactly_if_exported(run: Run, name: Name) {
  claim (run.steps().has(name) and run.standing(name) is :complete(_))
    == run.completed_steps().any(step => step.name == name)
}

// The position that's due is the first that `status` lists, and there's none if it lists none.
pub proof fn due_position_is_listed_first(run: Run, step: Name) {
  claim run.due_position(step)
    == if run.standing(step) is :incomplete(gaps, _) { gaps.first()?.first } else { none }
}

// Any step can be withdrawn, and restoring it then puts every reading back where it was.
pub fn restoring_undoes_withdrawing(run: Run, step: Name) -> Bool {
  claim result == run.has_readings(step)

  var corrected = copy run
  corrected.correct(:withdraw(step)) catch _ { return false }
  corrected.correct(:restore(step)) catch _ { return false }
  corrected.filing.labels == run.filing.labels
}

// Whatever is logged can be replayed, so no command can leave a journal that won't open. And making
// the request again, as a technician does after a crash, confirms the same event and logs nothing
// more.
pub fn rerun_is_repeat(take run: Run?, request: Request) -> Bool {
  claim result

  event = events.resolve(run, request) catch _ { return true }
  if not (events.is_new(run, event) catch _ { false }) { return true }
  events.apply(edit run, event) catch _ { return false }
  again = events.resolve(run, request) catch _ { return false }
  again == event and not (events.is_new(run, again) catch _ { true })
}
