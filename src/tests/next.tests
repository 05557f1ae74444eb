// Logging with `next` in place of a position's number.
import server/scenarios
import ./scenes {
  already_counted, expect_refusal, exported, failure, run_all, spinner, try_spinner,
  with_no_journal, with_specimen,
}

test "next and numbers are mixed within a step, until it has every position" with scenarios {
  with_no_journal(() => {
    expect spinner("start BX-2 --positions 3") == "started BX-2 with 3 positions\n"
    expect spinner("log BX-2 NRM next 3 3 11")
      == "logged BX-2 NRM position 1 (step incomplete: 1 of 3 positions, no background)\n"
    expect spinner("log BX-2 NRM 3 4 5 12")
      == "logged BX-2 NRM position 3 (step incomplete: 2 of 3 positions, no background)\n"
    expect try_spinner("log BX-2 NRM next 6 6 6 --replace")
      == failure(2, "--replace needs a position's number, not next (see --help)")
    expect spinner("log BX-2 NRM next 2 4 13")
      == "logged BX-2 NRM position 2 (step incomplete: 3 of 3 positions, no background)\n"
    expect try_spinner("log BX-2 NRM next 7 8 9")
      == failure(1, "that step has a reading in every position")
    expect spinner("log BX-2 next next 1 0 -1")
      == "logged BX-2 next position 1 (step incomplete: 1 of 3 positions, no background)\n"
    expect spinner("readings BX-2") == """
      step  reading     x  y   z
      NRM   position 1  3  3  11
      NRM   position 3  4  5  12
      NRM   position 2  2  4  13
      next  position 1  1  0  -1

      """
  })
}

test "next completes a step, and is confirmed again if it's rerun" with scenarios {
  with_specimen(() => {
    _ = spinner("background A NRM 1 0 0")
    for command in ["log A NRM next 3 0 0", "log A NRM next 5 0 0"] {
      line = spinner(command)
      expect spinner(command) == "already {line}"
    }

    expect exported() == ["NRM 3"]
    expect_refusal("log A NRM next 3 0 0", "that step has a reading in every position")
    expect_refusal("log B NRM next 3 0 0", "no specimen of that name has been started")

    // A number still replaces that reading, or gives two positions the same values.
    run_all(["log A NRM 1 7 0 0 --replace", "log A X next 1 2 3"])
    expect exported() == ["NRM 5"]
    expect spinner("log A X 2 1 2 3").starts_with("logged A X position 2")
  })
}

test "next that's rerun too late doesn't complete the step" with scenarios {
  with_specimen(() => {
    run_all(["log A T next 1 2 3", "background A T 0 0 0"])
    expect_refusal("log A T next 1 2 3", already_counted(1))
    expect exported().is_empty()
    expect spinner("log A T 2 1 2 3") == "logged A T position 2 (step complete)\n"
  })
}

test "only a position is read as next, and the help says so" with scenarios {
  with_no_journal(() => {
    _ = spinner("start next --positions 2")
    expect spinner("log next next +02 1 2 3").starts_with("logged next next position 2")
    expect spinner("log next next next 4 5 6").starts_with("logged next next position 1")
    expect spinner("background next next 0 0 0") == "logged next next background (step complete)\n"
    expect spinner(each("--help", "log --help")).contains("by its number or as next")
  })
}
