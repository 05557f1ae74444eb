# spinner

`spinner` keeps a journal of the readings from a spinner magnetometer, for a paleomagnetism lab
whose PC may crash or lose power in the middle of a measurement. At each demagnetization step, you
read a specimen in every position of its holder, and read the empty holder for the background. You
log each reading as it comes off the instrument. Once a step has them all, the program reports its
moment, which is the mean of the positions minus the background. A step with a reading missing is
never listed or exported.

Build it with `stet release -o out/spinner`, and put out/ on your PATH.

**If something has gone wrong,** see [After a crash](#after-a-crash), [After a slip](#after-a-slip)
or [If the journal is damaged](#if-the-journal-is-damaged).

## Measuring a step
Every command begins with the journal's folder, which here is `lab`. One journal holds many
specimens. Start a specimen's run by saying how many positions its holder has.

    $ spinner lab start BX-1 --positions 2
    journal: readings wasn't in lab, so a new empty one was created there
    started BX-1 with 2 positions

The first line is printed on standard error, and only when `start` creates the journal. If you see
it when you expected an old journal, check the folder's name.

Now log the background and each position, in any order. Give the step's name, which here is NRM,
and the reading's x, y and z. For a position, type its number, or type `next` for the lowest one
that the step still needs.

    $ spinner lab background BX-1 NRM 0.5 0 -0.5
    logged BX-1 NRM background (step incomplete: 0 of 2 positions, background read)
    $ spinner lab log BX-1 NRM 1 3 3 11
    logged BX-1 NRM position 1 (step incomplete: 1 of 2 positions, background read)
    $ spinner lab log BX-1 NRM next 4 5 12
    logged BX-1 NRM position 2 (step complete)

**Before you demagnetize further,** run `status`.

    $ spinner lab status BX-1
    NRM complete, scatter 9.4% 9.4%

A complete step has a scatter figure for each position. That's the reading's distance from the mean
of the positions, as a percentage of the moment's magnitude, so a position that stands out may have
been seated wrongly. A figure above 999.9 prints as `>999.9%`, and a zero moment has no figures. An
incomplete step has a line that says what it needs, such as `AF10 needs 1 3-4 background`.

### More about `next`
You can mix numbers and `next` within a step. `next` never stands for the background, and is refused
once the step has every position.

It also guards against logging one reading in two positions. If the last thing recorded for the
specimen is what this same command would have logged, the command is taken for a rerun, and answers
`already logged`. Otherwise it's refused if its three values already count in one of the step's
positions. So if a position really has the same values as another, type its number.

## Exporting a path
`steps` lists the completed steps for reading at the bench, and `export` prints them as unrounded
CSV for analysis. Here AF10 has been begun, and both leave it out.

    $ spinner lab log BX-1 AF10 1 2 2 7
    logged BX-1 AF10 position 1 (step incomplete: 1 of 2 positions, no background)
    $ spinner lab steps BX-1
    step           x           y           z   magnitude
    NRM   3.0000e+00  4.0000e+00  1.2000e+01  1.3000e+01
    $ spinner lab export BX-1
    step,x,y,z,magnitude,declination,inclination
    NRM,3,4,12,13,53.13010235415598,67.38013505195957

To save the path, add `> BX-1.csv`. The steps come in the order of their earliest readings, whatever
they're called. So that rounding noise doesn't get a direction, every report gives a component as 0
if it's under 1e-12 times the largest size of that component in the step's positions and background.

## After a crash
A reading or a correction is on disk by the time that it's confirmed. **Run the last command again,
before you record anything else for that specimen.** If it had got through, it answers with
`already` in front, and isn't logged twice. Then run `readings` to see how far you got. Whatever it
shows is on disk too.

    $ spinner lab log BX-1 AF10 1 2 2 7
    already logged BX-1 AF10 position 1 (step incomplete: 1 of 2 positions, no background)
    $ spinner lab readings BX-1
    step  reading       x  y     z
    NRM   background  0.5  0  -0.5
    NRM   position 1    3  3    11
    NRM   position 2    4  5    12
    AF10  position 1    2  2     7

Don't leave the rerun until later. A correction only counts as a repeat while it's the last thing
recorded for its specimen. A late rerun of `next` is only caught while the first reading still
counts in that step. Once that has been replaced, withdrawn or renamed away, the rerun is logged as
a new reading.

The first command after an interrupted one has to write to the journal, and may need room for a
copy of it.

## After a slip
Logging the same values again for a position or a background does no harm, and adds nothing.
Different values are refused, so a slip can't overwrite a reading.

**If you typed the wrong values,** give the right ones to `log` or `background`, and add
`--replace`. That's refused if there's nothing to replace. Type the position's number, since `next`
with `--replace` is a mistake in the command line.

    $ spinner lab log BX-1 AF10 1 2 2 8 --replace
    logged BX-1 AF10 position 1 (step incomplete: 1 of 2 positions, no background)

**If you typed the wrong step's name,** use `rename`. The readings join any that the new name has.
It's refused if the old name has no readings, if the names are the same, or if both steps have a
background or the same position, even with equal values.

    $ spinner lab background BX-1 AF1O 0.5 0 -0.5
    logged BX-1 AF1O background (step incomplete: 0 of 2 positions, background read)
    $ spinner lab rename BX-1 AF1O AF10
    renamed BX-1 AF1O to AF10 (step incomplete: 1 of 2 positions, background read)

**If a whole step is bad,** use `withdraw` to set its readings aside, and measure it again. The step
has to have readings. `restore` brings back that name's latest withdrawal that hasn't been undone,
and is refused if there's none, or if the name has readings now.

No reading is ever erased. `readings` still shows each one as it was logged, marked `replaced`,
`withdrawn` or `now NAME` where those apply.

    $ spinner lab withdraw BX-1 AF10
    withdrawn BX-1 AF10
    $ spinner lab readings BX-1
    step  reading       x  y     z
    NRM   background  0.5  0  -0.5
    NRM   position 1    3  3    11
    NRM   position 2    4  5    12
    AF10  position 1    2  2     7  replaced, withdrawn
    AF10  position 1    2  2     8  withdrawn
    AF1O  background  0.5  0  -0.5  withdrawn, now AF10

Once a journal has a rename or a withdrawal, a build from before those commands can't open it.

## If the journal is damaged
The command says that the journal is or may be damaged, exits with 3, and leaves it exactly as it
was. **Keep its files, and restore a backup into an empty folder.**

If the log is sound, but has lost its end or differs from the seal, the message also offers to go on
with what's left. Copy the folder first, and then remove the files that it names: readings.seal, and
readings.end too if that shows the loss. Whatever is missing is then gone for good. Removing them
doesn't help with other damage, such as a changed byte in an early record, a spoiled spare file,
emptied log files or a record that makes no sense, so the message doesn't offer it then.

| File | What it holds |
|-|-|
| readings.0 and readings.1 | The log of records is in one of them, and the other is a spare |
| readings.end | The log's length |
| readings.seal | The number of records that are known to be on disk, and one checksum of them all |

A journal is refused if its log fails its own checks, or doesn't begin with exactly the sealed
records. Some damage can go unnoticed:
- If readings.seal is gone, damaged or out of date as well as the log, an older copy of the log or
  swapped records may pass. So may a lost end, unless readings.end shows it.
- A journal from the first release has no seal until it's next used. A read-only journal with no
  seal gets none, and is read as it is.
- An older copy of the whole folder is a valid journal, with nothing to show what came later.

## Looking after a journal
To back up a journal, copy its whole folder while no command is running. Don't copy files into a
journal while a command is running, since nothing guards against that. Its readings are private to
the account that created it.

Commands that use the same journal take turns. Each replays the whole journal, which takes under a
second for a million readings.

A command stays with the journal that it opened, even if that folder is then renamed or swapped, or
a link to it is switched. So a reading that's confirmed during a swap may be in the journal that was
moved away. Swapping two folders with `mv` takes two steps, and a `start` that comes between them
creates a new journal under the free name.

## The commands
| Command | What it does |
|-|-|
| `start SPECIMEN --positions N` | Begins a specimen's run |
| `log SPECIMEN STEP POSITION X Y Z` | Logs a reading in one holder position, from 1 to N |
| `log SPECIMEN STEP next X Y Z` | Logs it in the lowest position that the step still needs |
| `background SPECIMEN STEP X Y Z` | Logs the step's reading of the empty holder |
| `rename SPECIMEN OLD NEW` | Moves a step's readings to another name, joining any that it has |
| `withdraw SPECIMEN STEP` | Sets a step's readings aside, so that only `readings` shows them |
| `restore SPECIMEN STEP` | Undoes that name's latest withdrawal that hasn't been undone |
| `specimens` | Lists the specimens in the order started, and counts their complete and incomplete steps |
| `status SPECIMEN` | Shows what each step still needs, or how well its positions agree |
| `readings SPECIMEN` | Lists the raw readings, in the order they were logged |
| `steps SPECIMEN` | Lists the completed steps with their corrected moments |
| `export SPECIMEN` | Prints the demagnetization path as unrounded CSV |

The exit code is 1 if a command is refused, 2 for a mistake in the command line, 3 if the journal is
missing, damaged or can't be written, and 4 if the command worked but its output was lost. NOTES.md
has the finer rules, such as which names and numbers are allowed and how angles are measured.

## What's proved
The compiler proves these for any readings and corrections. The proofs begin once the command line
and the journal's records have been read, end before the output is worded, and assume that Stet's
libraries keep their promises. A damaged journal or a failing disk can stop any command.

- **Only finished steps are reported.** A step is listed and exported, once and in order, exactly
  when it has every position and a background. `status` and the confirmations agree on that, and
  `status` finds just the readings that are missing.
- **A step's moment comes from its own readings.** It's the mean of the latest one in each position,
  minus the latest background, in 64-bit floating point and with rounding noise made 0.
- **Only what you asked for is logged.** A reading or a correction is accepted or refused just as
  this page says. It's written once, under the specimen that you named, and a refusal or a repeat
  writes no record. A reading is only overwritten if you ask for that.
- **`next` is as good as typing the number.** It takes the first position that `status` finds
  missing, and never records values that already count in one of the step's positions. Running it
  again straight afterward logs nothing.
- **Corrections lose nothing.** Each moves all of one step's readings and no others, and leaves the
  raw readings as they were. A replaced reading never counts again, and restoring a step just after
  withdrawing it puts everything back.
- **Replay gives each specimen its own readings,** unchanged and in order, with its own corrections.
  It accepts whatever a command could have logged, and rejects any other record of that specimen's.
  `readings` has a row for each of them.
- **Nothing is confirmed or shown too soon.** A confirmation waits until the storage library says
  that the record is on disk, and the seal has been written. The log is checked against the seal
  before it's reported on or opened for writing. Only the order of that work is proved.
- **A command that fails prints no report,** and doesn't exit with 0.

`stet prove --list-claims` prints the exact claims.

## What's only tested
- Whatever was confirmed or shown survives kills, power cuts and disk failures. An interrupted
  command happens wholly or not at all, and running it again logs it once.
- Every record in the log reaches replay in order, and journals from the first release still open.
- Damage is noticed, the refusal changes no file, and any removal that it offers works. That covers
  reading the seal, the check against it, and recognizing a read-only journal that has none.
- Commands that run at the same time take turns, and a command works on just one journal if two are
  swapped.
- `specimens` leaves no specimen out, checks every one's records and counts their steps rightly.
- The command line is read rightly. Names, positions and the range of each number are checked as
  they come in, from there or from the journal.
- The printed words, numbers and tables are right, including the marks in `readings`, and the
  magnitudes, angles and scatter figures. A component that's zero on paper comes out as 0, in units
  as small as 1e-300.
- The examples on this page run as shown.

## The code
| Where | What's there |
|-|-|
| src/measurement | The rules of a specimen's run, which use no files |
| src/journal | The storage engine, which alone may use files. Begin with journal.stet |
| src/command | The commands, and what each does to the journal |
| src/wording | The words of every report, confirmation and error |
| src/main.stet | Reads the command line, prints, and chooses the exit code |
| src/tests | Tests of the whole program on a simulated machine, with a file for each subject |
| test | Scripts that run the built program |

A module's own tests are beside it. Spec functions and the tests' model look like copies of the code
on purpose, so that one slip can't change both, and shouldn't be merged with it. To check a change,
run `stet prove --thorough` and then `stet test --thorough --scripts`.
