# Reviews

## 2027-01-07, of f3eb5e2
I found one bug, in how a damaged journal is handled. I found no fault in step completion, the
moments, the corrections or recovery from a kill.

### Bug: a listing rewrites a damaged journal that lacks its spare log file and readings.end
**Input.** A copy of a journal that stopped partway, so it has only the seal and part of the log:

    spinner lab start A --positions 2
    for step in NRM AF10; do
      spinner lab background A $step 1 1 1
      spinner lab log A $step 1 3 4 5
      spinner lab log A $step 2 4 5 6
    done
    mkdir copy
    cp lab/readings.seal copy/
    head -c 300 lab/readings.0 > copy/readings.0
    spinner copy steps A

**The right answer** is exit code 3, with the files unchanged. README.md says that a damaged or
shortened journal "is refused and left as it is", and tells the user to keep its files as they are.
That's what happens if readings.1 is there too.

**What it did.** It exited with 3, but first it erased readings.0, moved the whole records to a new
readings.1, and put the rest in readings.torn. That spoils the obvious repair:
- After `cp lab/readings.0 copy/`, `steps` still refuses the journal as damaged. The same two files
  in a fresh folder list both steps.
- The message says to remove readings.seal. After that, `steps` lists only NRM, with exit code 0,
  and erases the complete readings.0. No file in that folder has AF10's readings any more.

With the same two files missing, it also rewrites a log that has a changed byte in its last record.
And with an older readings.0 and no readings.1, it removes readings.end before it refuses.

### For the owner to decide
README.md or NOTES.md names each of these, so I don't count them as bugs. I saw each happen.
1. **Rerunning `next` too late completes a step with a position that was never read.** With two
   positions, give `log A T next 1 2 3`, `background A T 0 0 0`, and the first command again. T is
   exported, with a scatter of `0.0% 0.0%`.
2. **`next` drops a real reading that equals the one before,** and the following one takes its
   position. `next 1 1 1`, `next 1 1 1` and `next 2 2 2` put the third reading in position 2. The
   second says `already logged`, but exits with 0, so a script wouldn't notice. The ticket's words
   make it position 2. This is NOTES.md's first open question.
3. **A moment that's zero on paper is exported with a direction.** Positions 0.1 0.1 0.1 and
   0.2 0.2 0.2, with a background of 0.15 0.15 0.15, give a magnitude of 4.8e-17, a declination of
   45 and an inclination of 35.26. That's all rounding noise, and nothing in the export marks it.
4. **Older files can pass without a word.** After `withdraw A AF10`, I put back the earlier log and
   seal, and kept the newer readings.end. AF10 was listed again, with exit code 0. So it was with an
   older copy of the whole folder. A log that's cut short passes once the seal and readings.end are
   both gone.
5. **Just after a crash, a full disk stops `export`** (exit code 3), until there's room again.
6. **Names.** N, and N with a zero-width space, are two steps that print alike. A step named `=1+1`
   is exported as it is, and a spreadsheet would run it.
7. **A halfway scatter can round down:** 81.25% prints as `81.2%`. This is the second open question.

NOTES.md says that removing readings.seal accepts what's left of a damaged log. If the log is cut
short, readings.end has to go too, as the program's message says.

### What I tried
- 10,000 random commands against a model of my own, with `next`, replacements, corrections and
  reruns. The steps, moments, angles, scatter figures, counts and marks all agreed.
- About 4,000 runs with a kill or a disk error injected at a file operation, on new, moved and
  unsealed journals. Each command happened wholly or not at all, and rerunning it logged it once.
  I didn't try power cuts or a read-only disk.
- 678 combinations of missing, emptied, cut, changed and older files. While the seal was intact,
  none gave a wrong listing.
- 200 `next` commands for one step, 40 at a time. Each got a position of its own.
- Odd names and numbers, the largest holder, closed and full output, a journal reached through a
  link, and one inside another.
- A million readings, as 7,000 specimens, as 143,000 steps, as one step, and as 143,000 withdrawals.
  Each command took 0.4 to 1.5 seconds, and at most 680 MB.

### What's called proved
Four slips, planted one at a time in a scratch copy, left every claim proved. Tests caught each.
README.md now calls these jobs only tested:
- `specimens` leaves a specimen out (`Scope.covers`, which the claims share with the code).
- The seal is ignored (`seals.read`), or a shortened log passes it (`Audit.is_intact`).
- A read-only journal that has a seal is taken for one that has none (`is_archive`), so a reading
  is shown before it's safe.

## 2027-01-07, of 459cc33
This review looked where the one above didn't. I found one more bug, which takes unlucky timing. I
found no fault in recovery from a power cut. No code has changed, so the bug above is still there.

### Bug: replacing a journal while `log` runs damages the one that takes its place
**Input.** Two sound journals, and a link that's switched between them while readings come in:

    spinner one start A --positions 1
    spinner two start B --positions 1
    spinner two background B NRM 0 0 0
    spinner two log B NRM 1 1 2 3
    ln -s one lab
    (for i in $(seq 50); do spinner lab log A T$i 1 1 2 3 || break; done) &
    sleep 0.1; ln -sfn two lab; wait
    spinner two export B

**The right answer** is that each reading goes into `one` or is refused, since `two` has no specimen
A, and that B is exported. A confirmed reading is never lost (NOTES.md's rule 1), and README.md says
that a reading is only accepted for a specimen that's started.

**What it did.** In 50 of 200 tries, `two` was left damaged, and refused the export with exit
code 3. In 19 of the 200, the reading had also been written into `two`. In the one that I followed:
- `log` printed `logged A T25 position 1`, but `one` ends at T24. No command can show T25.
- Removing readings.seal, as the message advises, brought B back. But `specimens`, `readings A` and
  `start A` still exit with 3, with a message that blames a later release.

It needs no link, and it's easier to hit in a large journal. With a million readings, I made a
backup and withdrew a step. Then I began to log that step afresh, and 0.2 seconds later ran
`mv lab lab.old; mv backup lab`. The reading was confirmed with exit code 0, and isn't in lab.old.
The restored backup was refused as damaged. Even with its seal removed, none of that specimen's 20
steps could be exported from it. README.md says to make a backup while no command is running, but
doesn't say so of restoring, moving or switching a journal.

### For the owner to decide
I saw each of these happen, and don't count them as bugs.
1. **One changed byte in an early record locks every specimen out,** even one that was started
   later. The message is only "the journal is damaged". Removing readings.seal and readings.end
   doesn't accept what's left, as NOTES.md suggests it would, so only a backup helps. The message is
   the same if just the spare log file is 4 KB of zeros, though removing that file mends it.
2. **`log` sometimes needs room for a copy of the whole journal, with no crash before it.** That was
   3 of 400 commands in a row. With no room for the copy, the reading is refused with exit code 3,
   and listings still work. README.md only mentions this need after an interrupted command.
3. **If only readings.seal is read-only, one `log` stops the listings too.** It keeps the reading
   and says to run it again, and then `specimens` exits with 3 until the seal can be written.

### What I tried
- About 45,000 power cuts, in 5,900 commands and 240 moves of the log. I replayed the built
  program's traced writes on a model disk that keeps any mix of unsynced sectors, with up to two
  more kills or cuts during recovery. Nothing confirmed or shown was lost, and a rerun logged once.
  An earlier model also let an unsynced truncation zero a file's start but keep its length. That
  left 3 of 27,000 journals refused as damaged. I took that for the model's fault.
- About 4,800 runs with Ctrl-C or another signal, a failed or empty read, a failed open or lock, or
  a disk error that persists. None lost or doubled a reading. The only wrong answer was "no specimen
  of that name", after an empty read of a journal that had neither its seal nor readings.end.
- Ten mixes of read-only files and folders, made by permissions. None gave a wrong listing.
- Two older builds, each taking turns with this one on a journal. The exports agreed, and both
  refused a corrected journal without changing it.
- 48 spellings of numbers and positions, names that look like options, odd folder paths, hard and
  symbolic links to the journal's files, and other files that have the log's names.

I didn't try a real power cut, or two PCs sharing a network folder.
