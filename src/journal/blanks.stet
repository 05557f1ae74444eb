// The log can't be read while either of its files is missing. Opening it creates an empty one, but
// may also rewrite the other. With `Blanks` as its disk, it can be read as if that empty file were
// there, and nothing is changed.
import system { At, FileAccess, OpenFile, OpenMode }

// Each of the `missing` files reads as empty. The folder stands in for it, to give it a handle.
pub data Blanks { folder: Path, missing: List<Path> }

fn is_stand_in(file: OpenFile) -> Bool {
  Disk.stat_file(file) is :ok(stat) and stat.kind is :folder
}

pub Blanks is Disk {
  fn open(self, at: At, mode: OpenMode, access: FileAccess) -> Disk.open {
    is_blank = at is :path(path) and @missing.any(file => file.display() == path.display())
    Disk.open(if is_blank { :path(@folder) } else { at }, mode, access)
  }

  fn size(self, file: OpenFile) -> Disk.size {
    if is_stand_in(file) { :ok(0) } else { Disk.size(file) }
  }

  fn read_at(self, file: OpenFile, at: Int, edit into: [u8]) -> Disk.read_at {
    if is_stand_in(file) { :ok(0) } else { Disk.read_at(file, at, edit into) }
  }

  forward open_like, open_to_change, open_above, save_target, draft, draft_in_turn, draft_like
  forward create_to_replace, publish, copy_range, read_at_yielding, write_at, sync, sync_yielding
  forward resize, reserve, truncate_and_reopen, stat_file, lock, is_locked, sync_parent, unlink
  forward keep_open, free_space, close, real_path
}
