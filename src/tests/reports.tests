// What `steps`, `export`, `status` and `specimens` show.
import server/scenarios
import ./scenes {
  already_counted, expect_refusal, failure, measure, run_all, spinner, try_spinner, with_no_journal,
  with_specimen,
}

test "a step is listed once its last reading is logged, and no sooner" with scenarios {
  commands = [
    "log A NRM 1 3e-6 -3e-6 11e-6",
    "log A NRM 2 4e-6 -5e-6 12e-6",
    "background A NRM 5e-7 0 -5e-7",
  ]
  last = each(0..3)
  with_specimen(() => {
    for at, command in commands {
      if at != last { _ = spinner(command) }
    }

    expect spinner("steps A") == "step  x  y  z  magnitude\n"

    _ = spinner(commands[last])
    expect spinner("steps A").lines() == [
      "step           x            y           z   magnitude",
      "NRM   3.0000e-06  -4.0000e-06  1.2000e-05  1.3000e-05",
    ]
  })
}

test "the list and the export have each completed step, and no other" with scenarios {
  with_specimen(() => {
    for command in [
      "background A NRM 1 1 1",
      "log A NRM 1 1 -1 1",
      "log A NRM 2 1 -3 1",
      "background A AF5 0 0 0",
      "log A AF5 1 9 9 9",
      "background A AF7,5 0 0 0",
      "log A AF7,5 1 0 0 0.1",
      "log A AF7,5 2 0 0 0.2",
      "background A AF90 1 2 3",
      "log A AF90 1 1 2 3",
      "log A AF90 2 1 2 3",
    ] {
      _ = spinner(command)
    }

    expect spinner("export A").lines() == [
      "step,x,y,z,magnitude,declination,inclination",
      "NRM,0,-3,0,3,270,0",
      `"AF7,5",0,0,0.15000000000000002,0.15000000000000002,,90`,
      "AF90,0,0,0,0,,",
    ]
    expect spinner("steps A").lines() == [
      "step            x            y           z   magnitude",
      "NRM    0.0000e+00  -3.0000e+00  0.0000e+00  3.0000e+00",
      "AF7,5  0.0000e+00   0.0000e+00  1.5000e-01  1.5000e-01",
      "AF90   0.0000e+00   0.0000e+00  0.0000e+00  0.0000e+00",
    ]
  })
}

test "a moment that's zero on paper has no direction" with scenarios {
  with_specimen(() => {
    expect spinner("log A T next 0.1 0.1 0.1")
      == "logged A T position 1 (step incomplete: 1 of 2 positions, no background)\n"
    expect spinner("background A T 0.15 0.15 0.15")
      == "logged A T background (step incomplete: 1 of 2 positions, background read)\n"
    expect_refusal("log A T next 0.1 0.1 0.1", already_counted(1))
    expect spinner("log A T next 0.2 0.2 0.2") == "logged A T position 2 (step complete)\n"
    expect spinner("export A") == "step,x,y,z,magnitude,declination,inclination\nT,0,0,0,0,,\n"
    expect spinner("status A") == "T complete\n"
    expect spinner("steps A").lines()[1..]
      == ["T     0.0000e+00  0.0000e+00  0.0000e+00  0.0000e+00"]
  })
}

test "a moment that's vertical on paper has no declination" with scenarios {
  with_specimen(() => {
    run_all(["log A T 1 0.1 0.1 5", "log A T 2 0.2 0.2 5", "background A T 0.15 0.15 0"])
    expect spinner("export A").lines()[1..] == ["T,0,0,5,5,,90"]
    expect spinner("status A") == "T complete, scatter 1.4% 1.4%\n"
  })
}

test "status shows what each step needs, or how its positions scatter" with scenarios {
  with_no_journal(() => {
    run_all([
      "start A --positions 4",
      "log A NRM 3 99 0 0",
      "log A AF10 2 1 2 3",
      "background A NRM 1 0 0",
      "log A NRM 4 7 0 0",
      "log A NRM 2 7 0 0",
      "log A NRM 1 7 0 0",
      "log A NRM 3 11 0 0 --replace",
      "background A AF20 0 0 0",
      "log A AF30 4 0 0 0",
      "log A AF30 1 0 0 0",
    ])
    expect spinner("status A").lines() == [
      "NRM complete, scatter 14.3% 14.3% 42.9% 14.3%",
      "AF10 needs 1 3-4 background",
      "AF20 needs 1-4",
      "AF30 needs 2-3 background",
    ]
    expect try_spinner("status B") == failure(1, "no specimen of that name has been started")
  })
}

test "status copes with a moment that's zero, or next to it" with scenarios {
  with_specimen(() => {
    run_all(["log A X 1 1e30 0 0", "log A X 2 -1e30 0 0"])
    expect spinner("status A") == "X needs background\n"
    _ = spinner("background A X 0 0 0")
    expect spinner("status A") == "X complete\n"
    _ = spinner("background A X 0 5e-324 0 --replace")
    expect spinner("status A") == "X complete, scatter >999.9% >999.9%\n"
  })
}

test "a scatter of 31.25% is rounded up" with scenarios {
  with_specimen(() => {
    run_all(["background A X 43 -42 129", "log A X 1 1 0 3", "log A X 2 21 -20 63"])
    expect spinner("status A") == "X complete, scatter 31.3% 31.3%\n"
  })
}

test "status is quick for a holder with a huge number of positions" with scenarios {
  most = Int.max_value()
  with_no_journal(() => {
    run_all(["start A --positions {most}", "log A X {most} 1 2 3", "log A Y 2 1 2 3"])
    expect spinner("status A").lines()
      == ["X needs 1-{most - 1} background", "Y needs 1 3-{most} background"]
  })
}

test "specimens are listed in the order started, with the steps that they have" with scenarios {
  with_no_journal(() => {
    expect try_spinner("specimens") == failure(3, "there's no journal in that folder")
    run_all(["start Z --positions 1", "start A --positions 2", "start M --positions 1"])
    for step in ["NRM", "AF10", "AF20"] { measure(step, 1) }
    run_all([
      "log A AF3O 1 1 2 3",
      "log A AF30 2 1 2 3",
      "rename A AF3O AF30",
      "withdraw A AF10",
      "background Z NRM 1 2 3",
    ])
    expect spinner("specimens").lines()
      == ["Z 0 complete, 1 incomplete", "A 2 complete, 1 incomplete", "M 0 complete, 0 incomplete"]
  })
}
