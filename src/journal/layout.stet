// The names of the log's files, in a journal's folder.
//
// No record is ever changed or dropped, but they don't stay in one file. After an interrupted
// write, and now and then without one, opening the log copies it to its other file and erases the
// old one.
pub module

internal const log_name = "readings"

// The files that the log takes turns to use.
pub const log_files: List<Text> = ["{log_name}.0", "{log_name}.1"]

// The file in which the log notes its length.
internal const length_note = "{log_name}.end"
