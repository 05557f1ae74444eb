// Helpers that look at a journal's files, and edit them behind the program's back.
import io
import server/scenarios { main_host, read_file_bytes }

pub const log_paths: List<Text> = ["lab/readings.0", "lab/readings.1"]

pub fn contents_of(path: Str) -> List<u8> {
  read_file_bytes(path) else panic("the scene has that file")
}

// Returns the name and the contents of each file in a folder.
pub fn files_in(folder: Str) -> List<(Text, List<u8>)> {
  names = main_host().run_function(() => io.list_names("./{folder}") catch e { panic("{e}") })
  names.map(name => (name, contents_of("{folder}/{name}")))
}

// Expects that just one of the two files has the records, and returns its path.
pub fn file_with_log() -> Text {
  with_records = log_paths.filter(file => (read_file_bytes(file) else []).size > 64)
  expect with_records.size == 1
  with_records[0]
}

// Returns a log's contents without the zeros that pad it.
pub fn written_part(file: Str) -> List<u8> {
  var contents = contents_of(file)
  while contents.last() == 0 { _ = contents.pop() }
  contents
}

pub fn sync_files() {
  main_host().run_function(() => io.sync_tree("lab") catch e { panic("{e}") })
}
