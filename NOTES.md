# Notes

## Open questions
- **May a step that a crash interrupted be finished afterward?** The spec says that it "stays incomplete". Here it stays so until its missing readings are logged, and then it counts. The specimen can't be taken back to that step once it's demagnetized further, so refusing would lose the step for good.
- **What of a reading that reached the disk just before a crash, but whose confirmation was never shown?** No program can tell it from a confirmed one, so it's replayed. Running the same command again is safe, and doesn't log it twice.
- **Does each step need a background of its own?** Here it does, since a holder's moment drifts over days. One is never carried over from another step or specimen.
- **Are readings already in the specimen's axes?** The spec asks for a plain mean, so nothing is rotated by holder position, and no unit is assumed.
- **How many positions has the holder?** The spec says "several", so the technician gives the number when starting a specimen's run.
- **Should a listing work on a full or read-only disk just after a crash?** Here it exits with 3 until the interrupted write can be made safe. It could show that reading with a warning instead, but a power cut might then take it away.
- **Are two names that look alike the same?** Here names are compared byte for byte. So `NRM` with an invisible character pasted into it, or an accent typed another way, is another step, and neither may ever be complete. Such names could be refused or merged, but a journal may have them already.
- **Is the export meant for a spreadsheet?** Here it's for programs, so names are written unchanged, and a spreadsheet would run a step called `=1+1` as a formula. Escaping it would change the name for every other reader.

## Rules that must always hold
1. A reading that was confirmed or shown to me is never lost, changed, doubled or reordered, whatever crashes. One that was refused is never kept.
2. I never see a step listed or exported unless every holder position and its background were read.
3. Every step that I did finish is listed and exported, once.
4. A step's moment is the mean of its position readings minus its background, component by component. No other step's or specimen's readings affect it.
5. A slip of mine can't silently overwrite a reading.
6. If the journal is damaged, I'm told, and not given part of it as if it were all.

## Other rules
- A specimen's or a step's name is any one word without control characters, and case matters. A step's name isn't interpreted, so the path is in the order of each step's first reading.
- A step's readings may come in any order, even between another step's.
- A specimen's number of positions can't be changed once it's started.
- Logging the same values again for a position or a background succeeds and adds nothing. Different values are refused without `--replace`, and `--replace` is refused if there's nothing to replace.
- `readings` includes the raw readings of incomplete steps, and marks those that were replaced.
- Each component has to be from -1e30 to 1e30, so that no mean can overflow.
- Angles are in degrees, in the specimen's axes. Declination runs from +x toward +y, from 0 to under 360, and inclination is positive toward +z. An angle that's undefined is an empty cell.
- A command waits for any other that's using the same journal.
- If the disk doesn't confirm a write or its seal, the command exits with 3 and says to run it again. The reading may or may not have been kept.
- A journal whose log files are both missing or emptied is damaged, and not new, while readings.end or readings.seal is there. Every command refuses it, `start` included, and changes nothing.
- A record that no command could have logged at that point, such as a doubled one, is damage. Only its own specimen's commands notice it, unless it can't be decoded at all.
- A log that doesn't begin with the records that readings.seal vouches for is damaged. Removing that file accepts what's left. A seal that's missing or damaged is no error, and is written again.
- A listing or an export only writes to the journal if it has records that aren't sealed, or lacks one of its log files. If it then can't write, it exits with 3 and shows nothing. A read-only journal with no seal is read as it is.
