// Helpers that look at the files of the journal lab, and spoil them behind the program's back.
import io
import server/scenarios { main_host, read_file_bytes, remove_file, write_file }

// The files that the log takes turns to use.
pub const log_files: List<Text> = ["readings.0", "readings.1"]

// The contents of each file in a folder, by name.
pub type Files = Map<Text, List<u8>>

// Compare this before and after a command to see that it changed, created and removed nothing.
pub fn files_in(folder: Str) -> Files {
  names = main_host().run_function(() => io.list_names("./{folder}"))
  Map.of(names, name => (name, read_file_bytes("{folder}/{name}") else panic("it was just listed")))
}

pub fn contents_of(file: Str) -> List<u8> {
  read_file_bytes("lab/{file}") else panic("the scene has that file")
}

// Returns a file's contents without the zeros that pad it.
pub fn written_part(file: Str) -> List<u8> {
  var contents = contents_of(file)
  while contents.last() == 0 { _ = contents.pop() }
  contents
}

// Expects that just one of the log's two files has the records, and returns its name.
pub fn file_with_log() -> Text {
  with_records = log_files.filter(file => (read_file_bytes("lab/{file}") else []).size > 64)
  expect with_records.size == 1
  with_records[0]
}

pub fn sync_files() { main_host().run_function(() => io.sync_tree("lab")) }

// What can become of a file.
pub type Harm =
  | unharmed
  | lost
  | cut_to(size: Size)
  | cut_by(bytes: Size)  // It loses its padding, and this much of what was written.
  | changed(at: Size)    // One bit of this byte is flipped.
  | zeroed(size: Size)   // It has this many zeros, and nothing else.
  | older(Files)         // It's put back as it was in this copy of the folder.
  | swapped(Size, Size)  // Two of NRM's readings, counted from 0, change places if it has both.

pub const emptied = Harm.cut_to(0)

fn swap_readings(file: Str, first: Size, second: Size) {
  // Each reading is a line, and has its step's name in it.
  var lines = written_part(file).split('\n').map(line => copy line), readings = List<Int>()
  for at, line in lines {
    if line.contains("NRM") { readings.push(at) }
  }

  if max(first, second) >= readings.size { return }
  lines.swap(readings[first], readings[second])
  write_file("lab/{file}", lines.join("\n"))
}

pub fn spoil(file: Str, harm: Harm) {
  path = "lab/{file}"
  match harm {
    :unharmed => {}
    :lost => remove_file(path)
    :cut_to(size) => write_file(path, contents_of(file)[..size])
    :cut_by(bytes) => {
      written = written_part(file)
      write_file(path, written[..max(written.size - bytes, 0)])
    }
    :changed(at) => {
      var contents = contents_of(file)
      contents[at] ^= 1
      write_file(path, contents)
    }
    :zeroed(size) => write_file(path, List.filled(size, u8(0)))
    :older(files) => write_file(path, files[file])
    :swapped(first, second) => swap_readings(file, first, second)
  }
}
