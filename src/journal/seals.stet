// A journal's seal says which records are known to be on disk. The log checks each record by
// itself, so it can take an older copy of itself, or its records in another order, for the real
// one.
import crc
import io

pub const file_name = "readings.seal"

// Stands for a list of records, in order.
pub data Tally { records: u64 = 0, checksum: u32 = 0 }

pub fn Tally.followed_by(self, record: [u8]) -> Tally {
  Tally { records: @records + 1, checksum: crc.crc32c(@checksum, record) }
}

// The size is fixed, so that a seal can be written over the last one even on a full disk. A power
// cut can tear that write, so a seal ends with a checksum of its own.
fn encode(tally: Tally) -> List<u8> {
  fields = concat([tally.records.le_bytes(), tally.checksum.le_bytes()])
  concat([fields, crc.crc32c(0, fields).le_bytes()])
}

fn decode(saved: [u8]) -> Tally? {
  tally = Tally { records: try saved.le64(0), checksum: try saved.le32(8) }
  if saved.starts_with(encode(tally)) { tally } else { none }
}

// A seal that's missing or torn vouches for no records.
pub fn read(folder: Path) -> Tally {
  saved = io.read("{folder}/{file_name}") catch io.Error { reason: :missing, .. } { [] }
  decode(saved) else Tally {}
}

// The records have to be on disk already.
pub fn write(folder: Path, tally: Tally) {
  claim if succeeds { io.File.sync returned _ }

  file = io.open_to_write("{folder}/{file_name}")
  file.write_at(0, encode(tally))
  file.sync()
}

// Compares a log with its seal, as it's replayed.
pub type Audit {
  pub readonly sealed: Tally,
  pub readonly seen: Tally = Tally {},
  has_passed_seal: Bool = false,
}

pub fn Audit.new(sealed: Tally) -> Audit { Audit { sealed } }

pub fn Audit.add(edit self, record: [u8]) {
  if @seen == @sealed { @has_passed_seal = true }
  @seen = @seen.followed_by(record)
}

// Whether the log begins with the sealed records. An interrupted command may have added to them.
pub fn Audit.is_intact(self) -> Bool { @has_passed_seal or @seen == @sealed }
