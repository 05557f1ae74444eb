#!/bin/sh
# Takes the built program, $PROGRAM, through a specimen's run. It starts in an empty folder.
set -eu

# Runs a command on the journal, and compares what it prints with standard input.
expect_output() {
  "$PROGRAM" lab "$@" > out < /dev/null
  diff - out
}

"$PROGRAM" lab start BX-1 --positions 2
"$PROGRAM" lab background BX-1 NRM 0.5 0 -0.5
"$PROGRAM" lab log BX-1 NRM 1 3 3 11
"$PROGRAM" lab log BX-1 NRM 2 4 5 12
"$PROGRAM" lab log BX-1 AF10 1 2 2 7

expect_output readings BX-1 <<END
step  reading       x  y     z
NRM   background  0.5  0  -0.5
NRM   position 1    3  3    11
NRM   position 2    4  5    12
AF10  position 1    2  2     7
END

expect_output steps BX-1 <<END
step           x           y           z   magnitude
NRM   3.0000e+00  4.0000e+00  1.2000e+01  1.3000e+01
END

expect_output export BX-1 <<END
step,x,y,z,magnitude,declination,inclination
NRM,3,4,12,13,53.13010235415598,67.38013505195957
END
