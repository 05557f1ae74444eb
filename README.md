# spinner

A crash-safe journal for a spinner magnetometer. It logs each raw reading, and reports a
demagnetization step only once every holder position and the empty holder have been read. The step's
moment is the mean of its position readings minus the background.

Build it with `stet release -o out/spinner`, and put out/ on your PATH.

## Using it
The first argument is the journal's folder, which `start` creates. One journal holds many specimens.

    $ spinner lab start BX-1 --positions 2
    started BX-1 with 2 positions
    $ spinner lab background BX-1 NRM 0.5 0 -0.5
    logged BX-1 NRM background (step incomplete: 0 of 2 positions, background read)
    $ spinner lab log BX-1 NRM 1 3 3 11
    logged BX-1 NRM position 1 (step incomplete: 1 of 2 positions, background read)
    $ spinner lab log BX-1 NRM 2 4 5 12
    logged BX-1 NRM position 2 (step complete)
    $ spinner lab steps BX-1
    step           x           y           z   magnitude
    NRM   3.0000e+00  4.0000e+00  1.2000e+01  1.3000e+01
    $ spinner lab export BX-1
    step,x,y,z,magnitude,declination,inclination
    NRM,3,4,12,13,53.13010235415598,67.38013505195957

| Command | What it does |
|-|-|
| `start SPECIMEN --positions N` | Begins a specimen's run |
| `log SPECIMEN STEP POSITION X Y Z` | Logs a reading in one holder position, from 1 to N |
| `background SPECIMEN STEP X Y Z` | Logs the step's reading of the empty holder |
| `readings SPECIMEN` | Lists the raw readings, in the order they were logged |
| `steps SPECIMEN` | Lists the completed steps with their corrected moments |
| `export SPECIMEN` | Prints the demagnetization path as unrounded CSV |

A reading is on disk by the time that it's confirmed. **After a crash,** run the last command again:
it's never logged twice. `readings` shows how far you got. **To correct a reading,** add `--replace`
to `log` or `background`. The old one stays in the journal, but no longer counts.

The exit code is 1 if a command is refused, 2 for a mistake in the command line, 3 if the journal is
missing, damaged or can't be written, and 4 if the command worked but its output was lost.

To back up a journal, copy its whole folder while no command is running. Its files are private to
the account that created them. Each command replays the whole journal, which takes about half a
second for a million readings.

## What's proved
For any raw readings that a specimen has:
- The completed steps are exactly those with a reading in every position and a background. Each
  appears once, in the order that they were begun.
- A step's moment is the mean of its own latest reading in each position, minus its own latest
  background, component by component, in 64-bit floating point.
- Applying a logged reading adds it at the end, and changes no earlier one.
- A reading that isn't marked as a replacement is never accepted over an earlier one.

A record also decodes to exactly what was encoded.

## What's only tested
- Confirmed readings survive kills, power cuts and disk failures, and are replayed in order to the
  right specimen. Commands that run at the same time take turns.
- A damaged or shortened journal is refused. But a lost end is only noticed by the length in
  readings.end. If that file is gone, or a crash has cleared it and nothing has been logged since, a
  lost end or a damaged last record looks like an interrupted write.
- Reading the command line, printing the tables and the CSV, and the magnitude and angles.

Names, positions and the range of each number are checked as they come in.

## The code
src/measurement has the rules, src/journal the storage engine, and src/command the commands and
their output. Only src/journal may use files.
