# Notes

## Open questions
None.

## Rules that must always hold
1. A reading that was confirmed or shown to me is never lost, changed, doubled or reordered, whatever crashes. One that was refused is never kept.
2. I never see a step listed or exported unless every holder position and its background were read.
3. Every step that I did finish is listed and exported, once, under its present name, unless I've withdrawn it.
4. A step's moment is the mean of its position readings minus its background, component by component, unless that's only rounding noise. No other step's or specimen's readings affect it.
5. A slip of mine can't silently overwrite a reading.
6. If the journal is damaged, I'm told, and not given part of it as if it were all.
7. No correction loses, changes or reorders a raw reading, or puts one in another's place. A withdrawn reading counts toward nothing.
8. A confirmed correction survives any crash, and an interrupted one happens wholly or not at all.
9. `status` calls a step complete exactly when it's exported.
10. `next` never overwrites a reading, and never goes past the holder's last position.
11. A reading logged with `next` counts toward its step exactly as one logged by number does.
12. A confirmed reading is in the journal that accepted it, and no other.
13. A journal that's refused as damaged is left exactly as it was.
14. `next` never records values that already count in one of that step's positions.

## Other rules
- A step that a crash interrupted stays incomplete until its missing readings are logged, and then it counts.
- A reading or a correction that reached the disk just before a crash is replayed, even if its confirmation was never shown.
- Each step needs a background of its own. One is never carried over from another step or specimen.
- Readings are already in the specimen's axes. Nothing is rotated by holder position, and no unit is assumed.
- The technician gives the holder's number of positions when starting a specimen's run, and it can't be changed afterward.
- Just after a crash, a listing on a full or read-only disk exits with 3, until the interrupted write can be made safe.
- Names are compared byte for byte, so two that only look alike are different names.
- The export is for programs, so names are written unchanged, even one that a spreadsheet would run as a formula.
- A specimen's or a step's name is any one word without control characters, and case matters. A step's name isn't interpreted, so a step's place in the path is that of the earliest logged reading that it has.
- A step's readings may come in any order, even between another step's.
- Logging the same values again for a position or a background succeeds and adds nothing. Different values are refused without `--replace`, and `--replace` is refused if there's nothing to replace.
- In `log`, `next` stands for the lowest position that the step needs, and never for the background. It's refused if the step needs no position. With `--replace` it's a mistake in the command line, as is any other word for a position.
- `next` is a repeat only if the last thing recorded for its specimen is what this same command would have logged: these values, in the position that the step then needed first. It then records nothing, and confirms that position as `already logged`, even if the step now has every position. The journal doesn't say whether a number or `next` was typed, so that makes no difference. So `next` with the same values twice in a row is one reading.
- Unless it's a repeat, `next` is refused if its three values equal those that count in any position of the step, and the message names the lowest. Values are compared as numbers, so 1.0 equals 1 and -0 equals 0. Backgrounds, and replaced or withdrawn readings, aren't compared. If the step has every position, that's the reason given. Positions whose numbers are typed may have equal values.
- A step has the readings that are now under its name, replaced ones included and withdrawn ones not.
- `rename` is refused if the old name has no readings, if the names are the same, or if both have a background or the same position, even with equal values. `withdraw` is refused if the step has no readings. `restore` is refused if the name has no withdrawal left to undo, or has readings now.
- A withdrawal stays with the name that it was made under, even if that name's later readings are renamed. `restore` undoes the latest one first.
- After a rename or a withdrawal the old name is free, so logging under it begins a new step and replaces nothing. A moved or restored reading is repeated, refused or replaced under its present name.
- A correction is a repeat only if it's the last thing recorded for its specimen. It then records nothing, and prints its line with `already ` in front.
- `readings` shows every raw reading under the name that it was logged with, and marks it with whichever apply of `replaced`, `withdrawn` and `now NAME`. NAME is the name that it's under, or was withdrawn under, if that differs.
- `status` and `specimens` cover the steps that have readings. A scatter figure is rounded to the nearest tenth, and one that's exactly halfway on paper may round either way. It's rounded before it's compared with 999.9, so 999.94 prints as `999.9%`, and `>999.9%` begins at 999.95. A moment is zero only if the export gives its magnitude as 0.
- A corrected component is 0 if its size is under 1e-12 times the largest size of that same component among the step's counted positions and background. The magnitude, angles and scatter follow from that in every report. Raw readings are never changed.
- Each component has to be from -1e30 to 1e30, so that no mean can overflow.
- Angles are in degrees, in the specimen's axes. Declination runs from +x toward +y, from 0 to under 360, and inclination is positive toward +z. An angle that's undefined is an empty cell.
- A command waits for any other that's using the same journal.
- A command's journal is the folder that its name leads to when the command opens it, which is before it waits for its turn. If the name leads nowhere at that instant, `start` creates a journal there, and any other command exits with 3.
- If the disk doesn't confirm a write or its seal, the command exits with 3 and says to run it again. The reading may or may not have been kept.
- A journal whose log files are both missing or emptied is damaged, and not new, while readings.end or readings.seal is there. Every command refuses it, `start` included.
- A record that no command could have logged at that point, such as a doubled one, is damage. Only `specimens` and its own specimen's commands notice it, unless it can't be decoded at all.
- A log that doesn't begin with the records that readings.seal vouches for is damaged. A seal that's missing or damaged is no error, and is written again.
- Every refusal for damage says that the journal is or may be damaged, and to keep its files and restore a backup. It only offers removing a file after saying to copy the folder.
- Removing readings.seal accepts what's left only if the log passes its own checks, and just differs from the seal. If it's shorter than readings.end says, that file has to go too. The message offers the removal in just those two cases. It doesn't help with a changed byte in an early record, a spoiled spare log file, emptied log files or a record that makes no sense.
- A listing or an export only writes to the journal if it has records that aren't sealed, or lacks one of its log files. If it then can't write, it exits with 3 and shows nothing. A read-only journal with no seal is read as it is.
