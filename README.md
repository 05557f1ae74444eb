# spinner

A crash-safe journal for a spinner magnetometer. It logs each raw reading, and reports a
demagnetization step only once every holder position and the empty holder have been read. The step's
moment is the mean of its position readings minus the background.

Build it with `stet release -o out/spinner`, and put out/ on your PATH.

## Using it
The first argument is the journal's folder, which `start` creates. One journal holds many specimens.

    $ spinner lab start BX-1 --positions 2
    started BX-1 with 2 positions
    $ spinner lab background BX-1 NRM 0.5 0 -0.5
    logged BX-1 NRM background (step incomplete: 0 of 2 positions, background read)
    $ spinner lab log BX-1 NRM 1 3 3 11
    logged BX-1 NRM position 1 (step incomplete: 1 of 2 positions, background read)
    $ spinner lab log BX-1 NRM 2 4 5 12
    logged BX-1 NRM position 2 (step complete)
    $ spinner lab steps BX-1
    step           x           y           z   magnitude
    NRM   3.0000e+00  4.0000e+00  1.2000e+01  1.3000e+01
    $ spinner lab export BX-1
    step,x,y,z,magnitude,declination,inclination
    NRM,3,4,12,13,53.13010235415598,67.38013505195957

| Command | What it does |
|-|-|
| `start SPECIMEN --positions N` | Begins a specimen's run |
| `log SPECIMEN STEP POSITION X Y Z` | Logs a reading in one holder position, from 1 to N |
| `background SPECIMEN STEP X Y Z` | Logs the step's reading of the empty holder |
| `readings SPECIMEN` | Lists the raw readings, in the order they were logged |
| `steps SPECIMEN` | Lists the completed steps with their corrected moments |
| `export SPECIMEN` | Prints the demagnetization path as unrounded CSV |

A reading is on disk by the time that it's confirmed. **After a crash,** run the last command again:
it's never logged twice. `readings` shows how far you got, and whatever it shows is on disk too. To
make sure of that, the first command after an interrupted one has to write to the journal, and may
need room for a copy of it.

**To correct a reading,** add `--replace` to `log` or `background`. The old one stays in the
journal, but no longer counts.

The exit code is 1 if a command is refused, 2 for a mistake in the command line, 3 if the journal is
missing, damaged or can't be written, and 4 if the command worked but its output was lost.

To back up a journal, copy its whole folder while no command is running, and restore it into an
empty one. Its readings are private to the account that created it. Each command replays the whole
journal, which takes about half a second for a million readings.

The file readings.seal has the number of records that are known to be on disk, and one checksum of
them all. A journal that doesn't begin with exactly those records is refused as damaged. If
that happens, keep its files as they are, and restore a backup.

## What's proved
**Steps.** For any raw readings that a specimen has:
- The completed steps are exactly those with a reading in every position and a background. Each
  appears once, in the order that they were begun.
- A step's moment is the mean of its own latest reading in each position, minus its own latest
  background, component by component, in 64-bit floating point.

**Logging.** Once the command line has been read, and the journal opened:
- Only the reading that you gave is written, at most once, and under the specimen that you named.
- It's accepted exactly when the specimen is started, the holder has that position, and either
  nothing has been read there yet or, with `--replace`, something different has. If it's already the
  reading that counts, it's confirmed and not written again. Anything else is refused, and not
  written. A failing disk can stop any command, though.
- It's confirmed only after the log has said that everything written is on disk, and the seal has
  been written with a count that includes it.

**Replay.** For any records that the log hands over:
- A specimen gets exactly the readings that bear its name, unchanged and in order, and its own
  number of positions. A record decodes to exactly what was encoded.
- Whatever a command could have logged is accepted. A record that can't be decoded is rejected, and
  so is one of this specimen's that no command could have logged at that point.
- If the log reports a failure as it's read, nothing is listed or exported. The exception is a
  missing file, if the log can be opened without it.
- Nothing is listed, exported or refused for what's in the journal until its records have passed the
  check against the seal, and any further ones have been synced and sealed. A read-only journal with
  no seal is read as it is.

**Reports.** `steps` and `export` have one row for each completed step, and `readings` one for each
raw reading, in order and with no others. A reading is taken to be replaced exactly when a later
one fills the same position or background of its step. The check behind a confirmation's "step
complete" passes exactly when the step is. A command that fails prints no report, and doesn't exit
with 0.

The proofs stop at the write-ahead log and its files on one side, and at the text of each row on the
other. They assume the claims of Stet's libraries.

## What's only tested
- The log keeps confirmed readings through kills, power cuts and disk failures, even while it's
  being copied to its other file. So it does for any reading that has been shown.
- Every record in the log reaches replay in order, and one that replay rejects is reported as
  damage. Journals from the first release can still be read.
- Commands that run at the same time take turns.
- A damaged, shortened or emptied journal is refused and left as it is, in whichever file its log
  is. The check against the seal also refuses an older copy of the log, or one in another order.
- Reading the command line, the words and numbers in each row and message, the layout of the tables,
  and the magnitude and angles.

Names, positions and the range of each number are checked at run time, as they come in from the
command line or the journal.

## What can go unnoticed
- If readings.seal is gone, damaged or out of date as well as the log, an older copy of the log or
  swapped records may pass. So may a lost end, unless the log's own readings.end shows it. A journal
  from the first release has no seal until it's next used, and gets none while it's read-only.
- An older copy of the whole folder is a valid journal, with nothing to show what came later.

## The code
src/measurement has the rules, src/journal the storage engine, and src/command the commands and
their output. Only src/journal may use files.
