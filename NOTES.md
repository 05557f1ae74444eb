# Notes

## Open questions
None.

## Rules that must always hold
1. A reading or a correction that was confirmed or shown to me is in the journal that accepted it, and no other. It's never lost, changed, doubled or reordered, whatever crashes. An interrupted one is kept wholly or not at all, and a refused one is never kept.
2. A step is listed, exported and called complete by `status` exactly when every holder position and its background were read, and I haven't withdrawn it. It appears once, under its present name.
3. A step's moment is the mean of its position readings minus its own background, component by component, unless that's only rounding noise. No other step's or specimen's readings affect it, and a withdrawn reading counts toward nothing.
4. A slip of mine can't silently overwrite a reading. No correction loses, changes or reorders a raw reading, or puts one in another's place.
5. `next` never overwrites a reading, goes past the holder's last position or records values that already count in one of that step's positions. Its reading counts exactly as one logged by number does.
6. If the journal is damaged, I'm told, and not given part of it as if it were all. It's left exactly as it was.

## Other rules
**Names**
- A specimen's or a step's name is any one word without control characters. Names are compared byte for byte, so case matters, and two that only look alike are different names.
- The export is for programs, so names are written unchanged, even one that a spreadsheet would run as a formula.

**Readings**
- Readings are already in the specimen's axes. Nothing is rotated by holder position, and no unit is assumed.
- Each component has to be from -1e30 to 1e30, so that no mean can overflow. Values are compared as numbers, so 1.0 equals 1 and -0 equals 0.
- A specimen's number of positions can't be changed once its run is started.
- A step's readings may come between another step's. A step that a crash interrupted counts once its missing readings are logged.
- A position that's neither a number from 1 up nor `next` is a mistake in the command line.
- A rerun of `next` is recognized whether `next` or that number was typed the first time, and even if the step now has every position.
- When `next` is refused for equal values, the message names the lowest position that has them. If the step has every position, that's the reason given instead.

**Corrections**
- A step has the readings that are now under its name, replaced ones included and withdrawn ones not. A moved or restored reading is repeated, refused or replaced under its present name.
- After a rename or a withdrawal the old name is free, so logging under it begins a new step and replaces nothing.
- A withdrawal stays with the name that it was made under, even if that name's later readings are renamed.

**Reports**
- In `readings`, `now NAME` gives the name that a reading is under, or was withdrawn under, if that isn't the one that it was logged with.
- `status` and `specimens` cover the steps that have readings.
- A scatter figure is rounded to the nearest tenth, and one that's exactly halfway on paper may round either way. So 999.94 prints as `999.9%`, and `>999.9%` begins at 999.95. A moment is zero only if the export gives its magnitude as 0.
- Angles are in degrees, in the specimen's axes. Declination runs from +x toward +y, from 0 to under 360, and inclination is positive toward +z. An angle that's undefined is an empty cell.

**The journal**
- A command's journal is the folder that its name leads to when the command opens it, which is before it waits for its turn. If the name leads nowhere at that instant, `start` creates a journal there, and any other command exits with 3.
- If the disk doesn't confirm a write or its seal, the command exits with 3 and says to run it again. A reading or a correction that reached the disk is replayed, even if it was never confirmed.
- A listing or an export only writes to the journal if it has records that aren't sealed, as it may just after a crash, or lacks one of its log files. If the disk is then full or read-only, it exits with 3 and shows nothing.
- A seal that's missing or damaged is no error, and is written again.
- A journal whose log files are both missing or emptied is damaged, and not new, while readings.end or readings.seal is there. Every command refuses it, `start` included.
- A record that no command could have logged at that point, such as a doubled one, is damage. Only `specimens` and its own specimen's commands notice it, unless it can't be decoded at all.
