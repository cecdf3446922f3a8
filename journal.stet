// Keeps the log on the disk. The file is a header and then the entries, with nothing between them.
//
//   8 bytes   "chainlg1"
//   24 bytes  the settings: record_count, chain_limit and steps_per_byte
//   8 bytes   the size of the entries
//   4 bytes   the CRC-32C of the entries
//   4 bytes   the CRC-32C of the header up to here
//
// Numbers are little-endian. Entries count only once the header does, and it's rewritten only after
// they're safe. So whatever follows them is the debris of a crash, and a flaw in them is damage.

import crc { crc32c }

import ./buffers { Buffer }
import ./chains { Steps }
import ./disks { PowerLost, SimulatedDisk }
import ./policy { Settings, StepsPerByte }

const magic = "chainlg1"
internal const header_size = 48

pub type Damage = not_a_log | bad_header | truncated | bad_checksum | bad_entry(offset: Size)

pub Damage is Shown {
  fn text(self) -> Text {
    match self {
      :not_a_log => "the disk doesn't hold a log"
      :bad_header => "the log's header is damaged"
      :truncated => "the end of the log is missing"
      :bad_checksum => "the log's entries don't match their checksum"
      :bad_entry(offset) => "no store could have written the entry at byte {offset}"
    }
  }
}

data Header { settings: Settings, entries_size: Size = 0, entries_checksum: u32 = 0 }

fn Header.encoded(self) -> List<u8> {
  var out = copy magic.bytes
  out.put_le64(u64(@settings.record_count))
  out.put_le64(u64(@settings.chain_limit))
  out.put_le64(u64(@settings.steps_per_byte))
  out.put_le64(u64(@entries_size))
  out.put_le32(@entries_checksum)
  out.put_le32(crc32c(0, out))
  out
}

fn read_header(file: [u8]) -> Header fails Damage {
  if not file.starts_with(magic) { fail :not_a_log }
  if file.size < header_size { fail :truncated }
  if crc32c(0, file[..44]) != file.load_le32(44) { fail :bad_header }

  record_count = Size.of(file.load_le64(8)) else fail :bad_header
  chain_limit = Steps.of(file.load_le64(16)) else fail :bad_header
  steps_per_byte = StepsPerByte.of(file.load_le64(24)) else fail :bad_header
  entries_size = Size.of(file.load_le64(32)) else fail :bad_header
  settings = Settings { record_count, chain_limit, steps_per_byte }
  Header { settings, entries_size, entries_checksum: file.load_le32(40) }
}

pub fn settings_on(disk: SimulatedDisk) -> Settings fails Damage {
  read_header(disk.bytes).settings
}

pub type Journal {
  pub disk: SimulatedDisk,
  // The entries that the next sync will write.
  pub unsynced: Buffer = Buffer(),
  header: Header,
}

pub fn Journal.new(settings: Settings) -> Journal {
  header = Header { settings }
  Journal { disk: SimulatedDisk(header.encoded()), header }
}

// Its entries can't be trusted until `verify` has succeeded.
pub fn Journal.open(take disk: SimulatedDisk) -> Journal fails Damage {
  header = read_header(disk.bytes)
  end = header_size + header.entries_size
  if disk.bytes.size < end { fail :truncated }
  Journal { disk: disk.cut_to(end), header }
}

pub fn Journal.verify(self) fails Damage {
  if crc32c(0, @synced()) != @header.entries_checksum { fail :bad_checksum }
}

pub fn Journal.settings(self) -> Settings { @header.settings }

pub fn Journal.synced(self) -> [u8] { @disk.bytes[header_size..header_size + @header.entries_size] }

// A failure leaves the disk without power, so no later sync can append the same entries again.
pub fn Journal.sync(edit self) fails PowerLost {
  claim @settings() == (old self).settings()

  if @unsynced.size == 0 { return }
  header = Header {
    settings: @header.settings,
    entries_size: @header.entries_size + @unsynced.size,
    entries_checksum: crc32c(@header.entries_checksum, @unsynced.bytes()),
  }

  @disk.append(@unsynced.bytes())
  @disk.sync()
  @disk.overwrite(0, header.encoded())
  @disk.sync()
  @header = header
  @unsynced.truncate(0)
}
