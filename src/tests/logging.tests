// Starting a run, and logging and replacing its readings.
import server/scenarios { run_command }
import ./scenes { failure, spinner, try_spinner, with_no_journal, with_specimen }

test "each reading is confirmed, and is replayed exactly" with scenarios {
  with_specimen(() => {
    expect spinner("log A NRM 2 1.2345678901234567e-9 -2e-7 0.1")
      == "logged A NRM position 2 (step incomplete: 1 of 2 positions, no background)\n"
    expect spinner("background A NRM -1 0 1e30")
      == "logged A NRM background (step incomplete: 1 of 2 positions, background read)\n"
    expect spinner("log A NRM 1 4 5 6") == "logged A NRM position 1 (step complete)\n"
    expect spinner("readings A").lines() == [
      "step  reading                         x      y      z",
      "NRM   position 2  1.2345678901234566e-9  -2e-7    0.1",
      "NRM   background                     -1      0  1e+30",
      "NRM   position 1                      4      5      6",
    ]
  })
}

test "a repeated command changes nothing" with scenarios {
  with_specimen(() => {
    _ = spinner("log A NRM 1 1 2 3")
    before = spinner("readings A")
    expect spinner("start A --positions 2") == "already started A with 2 positions\n"
    expect spinner("log A NRM 1 1.0 2 3e0")
      == "already logged A NRM position 1 (step incomplete: 1 of 2 positions, no background)\n"
    expect spinner("readings A") == before
  })
}

test "a refused command says why, and changes nothing" with scenarios {
  with_specimen(() => {
    _ = spinner("log A NRM 1 1 2 3")
    before = spinner("readings A")
    expect try_spinner("log A NRM 1 1 2 4")
      == failure(1, "that was already read as 1 2 3 (to change it, add --replace)")
    expect try_spinner("log A NRM 2 1 2 3 --replace")
      == failure(1, "there's no such reading to replace")
    expect try_spinner("log A NRM 3 1 2 3")
      == failure(1, "that specimen's last holder position is 2")
    expect try_spinner("start A --positions 4")
      == failure(1, "that specimen was started with --positions 2")
    expect try_spinner("log B NRM 1 1 2 3")
      == failure(1, "no specimen of that name has been started")
    expect try_spinner("readings B") == failure(1, "no specimen of that name has been started")
    expect run_command("lob log A NRM 2 1 2 3") == failure(3, "there's no journal in that folder")
    expect spinner("readings A") == before
  })
}

test "a replaced reading stays in the journal, but no longer counts" with scenarios {
  with_specimen(() => {
    _ = spinner("background A NRM 7 0 0")
    _ = spinner("log A NRM 1 40 0 0")
    _ = spinner("log A NRM 2 6 0 0")
    expect spinner("log A NRM 1 4 0 0 --replace") == "logged A NRM position 1 (step complete)\n"
    expect spinner("log A NRM 1 4 0 0 --replace").starts_with("already logged")
    _ = spinner("background A NRM 1 0 0 --replace")

    expect spinner("export A").lines()[1..] == ["NRM,4,0,0,4,0,0"]
    expect spinner("readings A").lines() == [
      "step  reading      x  y  z",
      "NRM   background   7  0  0  replaced",
      "NRM   position 1  40  0  0  replaced",
      "NRM   position 2   6  0  0",
      "NRM   position 1   4  0  0",
      "NRM   background   1  0  0",
    ]
  })
}

test "a holder with one position is measured, corrected and reported" with scenarios {
  with_no_journal(() => {
    expect spinner("start C-1 --positions 1") == "started C-1 with 1 position\n"
    expect spinner("background C-1 AF7,5 1 1 1")
      == "logged C-1 AF7,5 background (step incomplete: 0 of 1 positions, background read)\n"
    expect spinner("log C-1 AF7,5 1 9 9 9") == "logged C-1 AF7,5 position 1 (step complete)\n"
    expect try_spinner("log C-1 AF7,5 1 1 -2 1")
      == failure(1, "that was already read as 9 9 9 (to change it, add --replace)")
    expect spinner("log C-1 AF7,5 1 1 -2 1 --replace")
      == "logged C-1 AF7,5 position 1 (step complete)\n"
    expect spinner("steps C-1") == """
      step            x            y           z   magnitude
      AF7,5  0.0000e+00  -3.0000e+00  0.0000e+00  3.0000e+00

      """
    expect spinner("export C-1")
      == "step,x,y,z,magnitude,declination,inclination\n\"AF7,5\",0,-3,0,3,270,0\n"
    expect spinner("specimens") == "C-1 1 complete, 0 incomplete\n"
  })
}
