# spinner

A crash-safe journal for a spinner magnetometer. It logs each raw reading, and reports a
demagnetization step only once every holder position and the empty holder have been read. The step's
moment is the mean of its position readings minus the background.

Build it with `stet release -o out/spinner`, and put out/ on your PATH.

## Using it
The first argument is the journal's folder, which `start` creates. One journal holds many specimens.

    $ spinner lab start BX-1 --positions 2
    started BX-1 with 2 positions
    $ spinner lab background BX-1 NRM 0.5 0 -0.5
    logged BX-1 NRM background (step incomplete: 0 of 2 positions, background read)
    $ spinner lab log BX-1 NRM 1 3 3 11
    logged BX-1 NRM position 1 (step incomplete: 1 of 2 positions, background read)
    $ spinner lab log BX-1 NRM next 4 5 12
    logged BX-1 NRM position 2 (step complete)
    $ spinner lab status BX-1
    NRM complete, scatter 9.4% 9.4%
    $ spinner lab steps BX-1
    step           x           y           z   magnitude
    NRM   3.0000e+00  4.0000e+00  1.2000e+01  1.3000e+01
    $ spinner lab export BX-1
    step,x,y,z,magnitude,declination,inclination
    NRM,3,4,12,13,53.13010235415598,67.38013505195957

| Command | What it does |
|-|-|
| `start SPECIMEN --positions N` | Begins a specimen's run |
| `log SPECIMEN STEP POSITION X Y Z` | Logs a reading in one holder position, from 1 to N |
| `log SPECIMEN STEP next X Y Z` | Logs it in the lowest position that the step still needs |
| `background SPECIMEN STEP X Y Z` | Logs the step's reading of the empty holder |
| `rename SPECIMEN OLD NEW` | Moves a step's readings to another name, joining any that it has |
| `withdraw SPECIMEN STEP` | Sets a step's readings aside, so that only `readings` shows them |
| `restore SPECIMEN STEP` | Undoes that name's latest withdrawal that hasn't been undone |
| `specimens` | Lists the specimens, and counts their complete and incomplete steps |
| `status SPECIMEN` | Shows what each step still needs, or how well its positions agree |
| `readings SPECIMEN` | Lists the raw readings, in the order they were logged |
| `steps SPECIMEN` | Lists the completed steps with their corrected moments |
| `export SPECIMEN` | Prints the demagnetization path as unrounded CSV |

**Before you demagnetize further,** run `status`. An incomplete step has a line such as
`AF10 needs 1 3-4 background`. A complete one has a figure for each position: that reading's
distance from the mean of the positions, as a percentage of the corrected moment's magnitude. One
that stands out may have been seated wrongly. Above 999.9 it prints as `>999.9%`, and a zero moment
has none.

A corrected component is reported as 0 if it's under 1e-12 times the largest size of that component
in the step's positions and background, so that rounding noise doesn't get a direction.

A reading or a correction is on disk by the time that it's confirmed. **After a crash,** run the
last command again: it's never logged twice. `readings` shows how far you got, and whatever it shows
is on disk too. To make sure of that, the first command after an interrupted one has to write to the
journal, and may need room for a copy of it.

**To save counting,** type `next` for the position. The confirmation gives its number, and you can
mix numbers and `next` within a step. It never stands for the background, and is refused once the
step has every position. If the last thing recorded for the specimen is what this same command would
have logged, it's taken for a rerun and confirmed as `already logged`. Otherwise it's refused if
its three values already count in one of the step's positions. So if a position really has the same
values as another, type its number. A late rerun is only caught while the first reading still counts
in that step. Once that has been replaced, withdrawn or renamed away, the rerun is logged as a new
reading. So after a crash, rerun a command before you record anything else for that specimen.

**To correct a reading,** add `--replace` to `log`, with the position's number, or to `background`.
The old one stays in the journal, but no longer counts.

**To correct a step,** use `rename`, `withdraw` or `restore`. `readings` still shows each reading as
it was logged, marked `replaced`, `withdrawn` or `now NAME` where those apply. A rename is refused
if both steps have a background or the same position, and a restoration if the name has readings
now. Once a journal has a correction, a build from before there were corrections can't open it.

The exit code is 1 if a command is refused, 2 for a mistake in the command line, 3 if the journal is
missing, damaged or can't be written, and 4 if the command worked but its output was lost.

To back up a journal, copy its whole folder while no command is running, and restore it into an
empty one. Its readings are private to the account that created it. Each command replays the whole
journal, which takes under a second for a million readings.

A command stays with the journal that it opened, even if that folder is then renamed or swapped, or
a link to it is switched. So a reading that's confirmed during a swap may be in the journal that was
moved away. Swapping two folders with `mv` takes two steps, and a `start` that comes between them
creates a new journal under the free name. Don't copy files into a journal while a command is
running, since nothing guards against that.

The file readings.seal has the number of records that are known to be on disk, and one checksum of
them all. A journal that doesn't begin with exactly those records is refused as damaged, and so is
one whose log fails its own checks.

**If a journal is refused as damaged,** the command has left it exactly as it was. Keep its files,
and restore a backup. If the log is sound, but has lost its end or differs from the seal, the
message also offers to go on with what's left. Copy the folder first, and then remove the files that
it names: readings.seal, and readings.end too if that shows the loss. Whatever is missing is then
gone for good. Removing them doesn't help with other damage, such as a changed byte in an early
record.

## What's proved
The proofs cover what happens between reading the command line and wording the output. They assume
the claims of Stet's libraries, and stop short of the journal's files. So the printed words and
numbers, and surviving a crash, are only tested. A damaged journal or a failing disk can stop any
command, even one that the rules below accept.

**Steps.** A step has the readings that are now under its name, and none that are withdrawn. For any
readings and corrections:
- The completed steps are exactly those with a reading in every position and a background. Each
  appears once, in the order of the earliest reading that it has.
- A step's moment is the mean of its own latest reading in each position, minus its own latest
  background, component by component, in 64-bit floating point. A component is 0 instead exactly
  when one of those readings has that component more than 1e12 times as large.
- `status` finds a step complete exactly when it's among those exported. For any other step, it
  finds exactly the missing positions, as the fewest ranges in rising order, and whether the
  background is missing.

**Corrections.**
- A rename is accepted exactly when the old name has readings, the new name differs, and the two
  share neither a position nor a background. A withdrawal is accepted exactly when the step has
  readings, and a restoration when the name has a withdrawal left to undo and no readings.
- Any other correction is refused, unless it's the last thing recorded for its specimen. Then it's
  confirmed as a repeat.
- A correction moves all the readings of that step, or of its latest withdrawal, and no others. The
  raw readings stay unchanged and in order. None takes another's place, and a replaced one never
  counts again.
- Restoring a step just after withdrawing it puts every reading back where it was.

**Logging.**
- Only the reading or correction that you gave is written, as at most one record, and under the
  specimen that you named. One that's refused or is a repeat isn't written.
- A reading is accepted exactly when the specimen is started, the holder has that position, and
  either the step has nothing there yet or, with `--replace`, has something different. If it's
  already the reading that counts, it's confirmed as a repeat. Anything else is refused.
- `next` stands for the first position that `status` finds missing. It's refused if there's none, or
  else if its values count in one of the step's positions, and then the lowest of those is given.
  The one exception is an immediate rerun, which is confirmed as a repeat.
- `next` never overwrites a reading, stands for the background, goes past the holder's last position
  or records values that already count in one of the step's positions.
- A reading with `next` becomes the very record that typing the number would make, so it counts in
  the same way. Giving it again straight afterward is a repeat, and logs nothing.
- A reading or a correction is confirmed only after the storage library has said that it's on disk,
  and the seal has been written with a count that includes it.

**Replay.** For the records that are read from the journal's files:
- A specimen gets exactly the readings that bear its name, unchanged and in order, and its own
  number of positions. Each correction is made to its own specimen, and no other. A record decodes
  to exactly what was encoded.
- Whatever a command could have logged is accepted. A record that can't be decoded is rejected, and
  so is one of the named specimen's that no command could have logged at that point.
- If reading the records fails, nothing is listed or exported.
- The log is only opened for writing once it has been read and checked against the seal.
- Before a command reports on the records, it checks them against the seal, and saves and seals any
  newer ones. A read-only journal with no seal is read as it is. Only the order of this work is
  proved. Reading the seal, the check itself and recognizing such a journal are only tested.

**Reports.**
- `steps` and `export` have one row for each completed step, `status` one for each step, and
  `readings` one for each raw reading, in order and with no others.
- `specimens` has one row for each specimen, in the order that they were started. That it leaves
  none out, and checks every one's records, is only tested.
- A reading counts as replaced exactly when its step has a later one for the same position or
  background. For a withdrawn reading, the later one has to have been withdrawn with it.
- A confirmation finds its step complete exactly when it is.
- A command that fails prints no report, and doesn't exit with 0.

## What's only tested
- The log keeps confirmed readings through kills, power cuts and disk failures, even while it's
  being copied to its other file. So it does for any reading that has been shown.
- A confirmed correction survives kills, power cuts and disk failures, and an interrupted one is
  made wholly or not at all.
- Every record in the log reaches replay in order, and one that replay rejects is reported as
  damage. Journals from the first release can still be read.
- Commands that run at the same time take turns, so two different readings with `next` never get the
  same position.
- Whenever a journal is swapped for another, a command works on just one, and leaves the other as it
  was.
- A reading with `next` that's rerun after a kill, a power cut or a disk failure is logged once.
- A damaged, shortened or emptied journal is refused, in whichever file its log is. No file is then
  changed, created or removed, whichever are missing. The check against the seal also refuses an
  older copy of the log, or one in another order.
- Each refusal for damage says what to do, and any removal that it offers lets the command work.
- A component that's zero on paper comes out as 0, in units as small as 1e-300.
- Reading the command line, which includes refusing `next` with `--replace`.
- The words and numbers in each row and message, the layout of the tables, the marks in `readings`,
  the counts in `specimens`, and the magnitude, angles and scatter figures.

Names, positions and the range of each number are checked at run time, as they come in from the
command line or the journal.

## What can go unnoticed
- If readings.seal is gone, damaged or out of date as well as the log, an older copy of the log or
  swapped records may pass. So may a lost end, unless the log's own readings.end shows it. A journal
  from the first release has no seal until it's next used, and gets none while it's read-only.
- An older copy of the whole folder is a valid journal, with nothing to show what came later.

## The code
src/measurement has the rules, src/journal the storage engine, and src/command the commands and
their output. Only src/journal may use files.
