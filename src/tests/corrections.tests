// Renaming, withdrawing and restoring steps.
import server/scenarios { run_command }
import ./scenes {
  expect_refusal, exported, failure, measure, run_all, spinner, try_spinner, with_no_journal,
  with_specimen,
}

test "a renamed step joins the other, at the place of their earliest reading" with scenarios {
  with_specimen(() => {
    run_all([
      "log A AF2O 1 9 0 0",
      "background A AF30 0 0 0",
      "log A AF30 1 1 0 0",
      "log A AF30 2 1 0 0",
      "log A AF2O 1 3 0 0 --replace",
      "background A AF20 1 0 0",
      "log A AF20 2 5 0 0",
    ])
    expect spinner("rename A AF2O AF20") == "renamed A AF2O to AF20 (step complete)\n"
    expect spinner("export A").lines()[1..] == ["AF20,3,0,0,3,0,0", "AF30,1,0,0,1,0,0"]
    expect spinner("readings A").lines() == [
      "step  reading     x  y  z",
      "AF2O  position 1  9  0  0  replaced, now AF20",
      "AF30  background  0  0  0",
      "AF30  position 1  1  0  0",
      "AF30  position 2  1  0  0",
      "AF2O  position 1  3  0  0  now AF20",
      "AF20  background  1  0  0",
      "AF20  position 2  5  0  0",
    ]
  })
}

test "a moved reading is under its new name like any other, and frees the old" with scenarios {
  with_specimen(() => {
    _ = spinner("log A X 1 1 2 3")
    expect spinner("rename A X Y")
      == "renamed A X to Y (step incomplete: 1 of 2 positions, no background)\n"
    expect spinner("log A Y 1 1 2 3").starts_with("already logged")
    expect_refusal(
      "log A Y 1 4 5 6",
      "that was already read as 1 2 3 (to change it, add --replace)",
    )
    expect_refusal("log A X 1 4 5 6 --replace", "there's no such reading to replace")
    run_all(["log A Y 1 4 5 6 --replace", "log A X 1 1 2 3", "rename A X Z", "rename A Y X"])
    expect spinner("readings A").lines()[1..] == [
      "X     position 1  1  2  3  replaced",
      "Y     position 1  4  5  6  now X",
      "X     position 1  1  2  3  now Z",
    ]
  })
}

test "a rename that's refused says why, and records nothing" with scenarios {
  with_specimen(() => {
    run_all(["log A X 2 1 2 3", "background A X 0 0 0", "log A Y 2 1 2 3", "background A Z 0 0 0"])
    expect_refusal("rename A W X", "that step has no readings")
    expect_refusal("rename A X X", "the old and new names are the same")
    expect_refusal("rename A X Y", "both steps have a reading in position 2")
    expect_refusal("rename A X Z", "both steps have a background")
    expect_refusal("rename B X W", "no specimen of that name has been started")
    expect try_spinner("rename A X 'AF 10'").exit_code == 2
    expect run_command("lob rename A X W") == failure(3, "there's no journal in that folder")
  })
}

test "a correction is a repeat only until more is recorded for its specimen" with scenarios {
  with_specimen(() => {
    _ = spinner("log A X 1 1 2 3")
    line = spinner("rename A X Y")

    // None of these records anything for A.
    run_all(["start B --positions 1", "start A --positions 2", "log A Y 1 1 2 3"])
    expect_refusal("rename A X Z", "that step has no readings")
    expect spinner("rename A X Y") == "already {line}"

    _ = spinner("log A Y 2 1 2 3")
    expect_refusal("rename A X Y", "that step has no readings")
  })
}

test "a restored step returns to its place, and one measured afresh comes last" with scenarios {
  with_specimen(() => {
    measure("NRM", 1)
    measure("AF10", 2)
    expect spinner("withdraw A NRM") == "withdrawn A NRM\n"
    expect spinner("withdraw A NRM") == "already withdrawn A NRM\n"
    expect exported() == ["AF10 2"]
    expect not spinner("steps A").contains("NRM")

    measure("NRM", 3)
    expect exported() == ["AF10 2", "NRM 3"]

    _ = spinner("withdraw A NRM")
    expect spinner("restore A NRM") == "restored A NRM (step complete)\n"
    expect spinner("restore A NRM") == "already restored A NRM (step complete)\n"
    expect exported() == ["AF10 2", "NRM 3"]

    // The earlier withdrawal stays with the name.
    _ = spinner("rename A NRM AF20")
    expect_refusal("restore A AF20", "that step has no withdrawal to undo")
    _ = spinner("restore A NRM")
    expect exported() == ["NRM 1", "AF10 2", "AF20 3"]
  })
}

test "a withdrawn reading is only shown, and neither counts nor is replaced" with scenarios {
  with_specimen(() => {
    run_all(["log A X 1 1 0 0", "log A X 1 2 0 0 --replace", "rename A X Y", "withdraw A Y"])
    expect_refusal("log A Y 1 3 0 0 --replace", "there's no such reading to replace")
    expect spinner("log A Y 2 3 0 0")
      == "logged A Y position 2 (step incomplete: 1 of 2 positions, no background)\n"
    expect spinner("log A Y 1 2 0 0").starts_with("logged")
    _ = spinner("withdraw A Y")
    expect spinner("readings A").lines()[1..] == [
      "X     position 1  1  0  0  replaced, withdrawn, now Y",
      "X     position 1  2  0  0  withdrawn, now Y",
      "Y     position 2  3  0  0  withdrawn",
      "Y     position 1  2  0  0  withdrawn",
    ]

    expect spinner("restore A Y")
      == "restored A Y (step incomplete: 2 of 2 positions, no background)\n"
    expect spinner("log A Y 2 3 0 0").starts_with("already logged")
  })
}

test "a withdrawal or a restoration that's refused says why, and records nothing" with scenarios {
  with_specimen(() => {
    _ = spinner("log A X 1 1 2 3")
    expect_refusal("withdraw A Y", "that step has no readings")
    expect_refusal("restore A X", "that step has no withdrawal to undo")
    _ = spinner("withdraw A X")
    expect_refusal("rename A X Y", "that step has no readings")
    _ = spinner("log A X 2 1 2 3")
    expect_refusal("restore A X", "that name has readings now (rename or withdraw them first)")
    run_all(["rename A X Y", "restore A X", "rename A X Y"])
    expect_refusal("withdraw A X", "that step has no readings")
    expect_refusal("restore A X", "that step has no withdrawal to undo")
  })
}

test "a mistyped step is renamed, checked and withdrawn" with scenarios {
  with_no_journal(() => {
    expect spinner("start BX-1 --positions 2") == "started BX-1 with 2 positions\n"
    expect spinner("background BX-1 AF20 0.5 0 -0.5")
      == "logged BX-1 AF20 background (step incomplete: 0 of 2 positions, background read)\n"
    expect spinner("log BX-1 AF2O 1 3 3 11")
      == "logged BX-1 AF2O position 1 (step incomplete: 1 of 2 positions, no background)\n"
    expect spinner("log BX-1 AF20 2 4 5 12")
      == "logged BX-1 AF20 position 2 (step incomplete: 1 of 2 positions, background read)\n"
    expect spinner("status BX-1") == "AF20 needs 1\nAF2O needs 2 background\n"
    expect spinner("rename BX-1 AF2O AF20") == "renamed BX-1 AF2O to AF20 (step complete)\n"
    expect spinner("status BX-1") == "AF20 complete, scatter 9.4% 9.4%\n"
    expect spinner("withdraw BX-1 AF20") == "withdrawn BX-1 AF20\n"
    expect spinner("status BX-1") == ""
    expect spinner("readings BX-1") == """
      step  reading       x  y     z
      AF20  background  0.5  0  -0.5  withdrawn
      AF2O  position 1    3  3    11  withdrawn, now AF20
      AF20  position 2    4  5    12  withdrawn

      """
  })
}
