# Reviews

## 2027-01-07, of f3eb5e2
I found one bug, in how a damaged journal is handled. I found no fault in step completion, the
moments, the corrections or recovery from a kill.

### Bug: a listing rewrites a damaged journal that lacks its spare log file and readings.end
**Input.** A copy of a journal that stopped partway, so it has only the seal and part of the log:

    spinner lab start A --positions 2
    for step in NRM AF10; do
      spinner lab background A $step 1 1 1
      spinner lab log A $step 1 3 4 5
      spinner lab log A $step 2 4 5 6
    done
    mkdir copy
    cp lab/readings.seal copy/
    head -c 300 lab/readings.0 > copy/readings.0
    spinner copy steps A

**The right answer** is exit code 3, with the files unchanged. README.md says that a damaged or
shortened journal "is refused and left as it is", and tells the user to keep its files as they are.
That's what happens if readings.1 is there too.

**What it did.** It exited with 3, but first it erased readings.0, moved the whole records to a new
readings.1, and put the rest in readings.torn. That spoils the obvious repair:
- After `cp lab/readings.0 copy/`, `steps` still refuses the journal as damaged. The same two files
  in a fresh folder list both steps.
- The message says to remove readings.seal. After that, `steps` lists only NRM, with exit code 0,
  and erases the complete readings.0. No file in that folder has AF10's readings any more.

With the same two files missing, it also rewrites a log that has a changed byte in its last record.
And with an older readings.0 and no readings.1, it removes readings.end before it refuses.

### For the owner to decide
README.md or NOTES.md names each of these, so I don't count them as bugs. I saw each happen.
1. **Rerunning `next` too late completes a step with a position that was never read.** With two
   positions, give `log A T next 1 2 3`, `background A T 0 0 0`, and the first command again. T is
   exported, with a scatter of `0.0% 0.0%`.
2. **`next` drops a real reading that equals the one before,** and the following one takes its
   position. `next 1 1 1`, `next 1 1 1` and `next 2 2 2` put the third reading in position 2. The
   second says `already logged`, but exits with 0, so a script wouldn't notice. The ticket's words
   make it position 2. This is NOTES.md's first open question.
3. **A moment that's zero on paper is exported with a direction.** Positions 0.1 0.1 0.1 and
   0.2 0.2 0.2, with a background of 0.15 0.15 0.15, give a magnitude of 4.8e-17, a declination of
   45 and an inclination of 35.26. That's all rounding noise, and nothing in the export marks it.
4. **Older files can pass without a word.** After `withdraw A AF10`, I put back the earlier log and
   seal, and kept the newer readings.end. AF10 was listed again, with exit code 0. So it was with an
   older copy of the whole folder. A log that's cut short passes once the seal and readings.end are
   both gone.
5. **Just after a crash, a full disk stops `export`** (exit code 3), until there's room again.
6. **Names.** N, and N with a zero-width space, are two steps that print alike. A step named `=1+1`
   is exported as it is, and a spreadsheet would run it.
7. **A halfway scatter can round down:** 81.25% prints as `81.2%`. This is the second open question.

NOTES.md says that removing readings.seal accepts what's left of a damaged log. If the log is cut
short, readings.end has to go too, as the program's message says.

### What I tried
- 10,000 random commands against a model of my own, with `next`, replacements, corrections and
  reruns. The steps, moments, angles, scatter figures, counts and marks all agreed.
- About 4,000 runs with a kill or a disk error injected at a file operation, on new, moved and
  unsealed journals. Each command happened wholly or not at all, and rerunning it logged it once.
  I didn't try power cuts or a read-only disk.
- 678 combinations of missing, emptied, cut, changed and older files. While the seal was intact,
  none gave a wrong listing.
- 200 `next` commands for one step, 40 at a time. Each got a position of its own.
- Odd names and numbers, the largest holder, closed and full output, a journal reached through a
  link, and one inside another.
- A million readings, as 7,000 specimens, as 143,000 steps, as one step, and as 143,000 withdrawals.
  Each command took 0.4 to 1.5 seconds, and at most 680 MB.

### What's called proved
Four slips, planted one at a time in a scratch copy, left every claim proved. Tests caught each.
README.md now calls these jobs only tested:
- `specimens` leaves a specimen out (`Scope.covers`, which the claims share with the code).
- The seal is ignored (`seals.read`), or a shortened log passes it (`Audit.is_intact`).
- A read-only journal that has a seal is taken for one that has none (`is_archive`), so a reading
  is shown before it's safe.
