// Keeps a command in the folder that it has locked, whatever becomes of that folder's name.
//
// The log takes a path, and looks it up again for each file that it opens. Checking the path first
// would leave an instant in which another journal could take its place. So a `HeldFolder` provides
// the file ports, and turns each such path into a name below the open folder.
import file_details
import io
import system { At, FileAccess, OpenMode }
import unix { FileInfo }

pub type HeldFolder {
  path: Path,
  folder: io.Folder,
  turn: io.Lock,
  links: Map<Text, Text>,  // where each of the files that are links leads, inside the folder
}

// Waits for any other command that's using the folder. It stays locked until the result is dropped.
pub fn HeldFolder.new(path: Path, files: [Text]) -> HeldFolder {
  folder = io.Folder.open_to_edit(path)
  turn = folder.lock()

  // No link is followed below an open folder, so any that isn't resolved here is denied later.
  var links = Map<Text, Text>()
  for file in files {
    if folder.stat(file)?.kind != :link { continue }
    links[file] = file_details.resolve_inside_text(path, file, :follow) catch _ { continue }
  }

  HeldFolder { path, folder, turn, links }
}

// Returns what follows the folder's own path, which is "" for the folder itself.
fn HeldFolder.name_of(self, path: Path) -> Text {
  shown = path.display()
  if shown == @path.display() { return "" }

  // This is spelled as a file's path begins, which for a folder such as lab/. is just lab/.
  inside: Path = "{@path}/x"
  shown.strip_prefix(inside.display().trim_suffix("x")) else panic("it's a path in the journal")
}

fn HeldFolder.locate(self, at: At, follows_link: Bool) -> At {
  :path(path) = at else return at
  name = @name_of(path)
  @folder.handle.below(
    if follows_link and @links.get(name) is some(target) { target } else { name }
  )
}

// Of the operations that take a path, those that the journal never calls are just forwarded.
pub HeldFolder is Disk {
  fn open(self, at: At, mode: OpenMode, access: FileAccess) -> Disk.open {
    Disk.open(@locate(at, follows_link: true), mode, access)
  }

  // This is for syncing a file's name, and the journal's files are all in the folder itself.
  fn open_above(self, at: At, _end: Int) -> Disk.open_above {
    Disk.open_above(@locate(at, follows_link: false), 0)
  }

  forward open_like, open_to_change, save_target, draft, draft_in_turn, draft_like
  forward create_to_replace, publish, copy_range, read_at, read_at_yielding, write_at, sync
  forward sync_yielding, resize, reserve, truncate_and_reopen, size, stat_file, lock, is_locked
  forward sync_parent, unlink, keep_open, free_space, close, real_path
}

pub HeldFolder is Fs {
  fn read(self, at: At, max_bytes: Int) -> Fs.read {
    Fs.read(@locate(at, follows_link: true), max_bytes)
  }

  fn list(self, at: At) -> Fs.list { Fs.list(@locate(at, follows_link: true)) }
  fn stat_path(self, at: At) -> Fs.stat_path { Fs.stat_path(@locate(at, follows_link: false)) }
  fn remove(self, at: At) -> Fs.remove { Fs.remove(@locate(at, follows_link: false)) }

  forward begin, write, list_with_stat, prefetch, mkdir, mkdir_above, rename
}

pub HeldFolder is FileInfo {
  fn stat(self, at: At, follow: Bool) -> FileInfo.stat {
    FileInfo.stat(@locate(at, follows_link: follow), follow)
  }

  forward stat_of, id_of, open_parent, read_folder, read_names, read_link_in, disk_space
  forward get_attribute, read_attributes, check_access, has_writer_in, real_path_of, take_cause
  forward forget_causes, are_new_files_private
}
