// What main does itself: reading the command line, and printing. src/tests has the other subjects.
import server/scenarios { start_command }
import ./tests/scenes { spinner, try_spinner, with_specimen }

test "a malformed command line logs nothing" with scenarios {
  with_specimen(() => {
    for command in [
      "log A NRM 0 1 2 3",
      "log A NRM -1 1 2 3",
      "log A NRM 1.0 1 2 3",
      "log A NRM 99999999999999999999 1 2 3",
      "log A NRM Next 1 2 3",
      "log A NRM 'next ' 1 2 3",
      "log A NRM background 1 2 3",
      "log A NRM next 1 2 3 --replace",
      "log --replace B NRM next 1 2 3",
      "log A NRM next 1 nan 3",
      "background A NRM next 1 2 3",
      "log A NRM 1 1 2",
      "log A NRM 1 nan 2 3",
      "log A NRM 1 1 inf 3",
      "log A NRM 1 1 2 1e999",
      "log A NRM 1 1,5 2 3",
      "log A 'AF 10' 1 1 2 3",
      "background A NRM 1 2 -2e30",
      "background A '' 1 2 3",
      "start B",
      "start B --positions 0",
    ] {
      expect try_spinner(command).exit_code == 2
    }

    expect spinner("readings A") == "step  reading  x  y  z\n"
    expect try_spinner("readings B").exit_code == 1
  })
}

test "lost output is reported" with scenarios {
  with_specimen(() => {
    process = start_command("lab readings A")
    process.close_output()
    expect process.wait_for_exit(1m) == 4
  })
}
