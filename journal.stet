// Keeps the log on the disk. The file is a header and then the entries, with nothing between them.
//
//   8 bytes   "chainlg1"
//   24 bytes  the settings: record_count, chain_limit and steps_per_byte
//   8 bytes   the size of the entries
//   4 bytes   the CRC-32C of the entries
//   4 bytes   the CRC-32C of the header up to here
//
// Numbers are little-endian. Entries count only once the header does, and it's rewritten only after
// they're safe. So whatever follows them is the debris of a crash, and a flaw in them is damage.

import crc { Crc, crc32c, crc32c_of }

import ./buffers { Buffer }
import ./chains { Steps }
import ./disks { PowerLost, SimulatedDisk }
import ./policy { RecordCount, Settings, StepsPerByte }

const magic = "chainlg1"
internal const header_size = 48

pub type Damage = not_a_log | bad_header | truncated | bad_checksum | bad_entry(offset: Size)

pub Damage is Shown {
  fn text(self) -> Text {
    match self {
      :not_a_log => "the disk doesn't hold a log"
      :bad_header => "the log's header is damaged"
      :truncated => "the end of the log is missing"
      :bad_checksum => "the log's entries don't match their checksum"
      :bad_entry(offset) => "no store could have written the entry at byte {offset}"
    }
  }
}

// What the stages of recovery report. They count from the first entry, wherever that is on the
// disk.
pub data BadEntry { offset: Size }

data Header { settings: Settings, entries_size: Size = 0, entries_checksum: u32 = 0 }

spec fn has_header(file: [u8], header: Header) -> Bool {
  file.size >= header_size
    and file[..8] == magic.bytes
    and file.load_le64(8) == header.settings.record_count
    and file.load_le64(16) == header.settings.chain_limit
    and file.load_le64(24) == header.settings.steps_per_byte
    and file.load_le64(32) == header.entries_size
    and file.load_le32(40) == header.entries_checksum
    and file.load_le32(44) == crc32c_of(0, file[..44])
}

// Whether the file opens as a log of these entries, whatever debris follows them.
pub spec fn holds(file: [u8], settings: Settings, entries: [u8]) -> Bool {
  entries_size = Size.of(entries.size) else return false
  has_header(file, Header { settings, entries_size, entries_checksum: crc32c_of(0, entries) })
    and file.slice(header_size, header_size + entries.size) == entries
}

fn Header.encoded(self) -> List<u8> {
  claim result.size == header_size and has_header(result, self)

  var out = copy magic.bytes
  out.put_le64(u64(@settings.record_count))
  out.put_le64(u64(@settings.chain_limit))
  out.put_le64(u64(@settings.steps_per_byte))
  out.put_le64(u64(@entries_size))
  out.put_le32(@entries_checksum)
  out.put_le32(crc32c(0, out))
  out
}

fn read_header(file: [u8]) -> Header fails Damage {
  claim if succeeds { has_header(file, result) }
  claim every header: Header {
    if has_header(file, header) { succeeds and result == header }
  }

  claim never panics

  if not file.starts_with(magic) { fail :not_a_log }
  if file.size < header_size { fail :truncated }
  if crc32c(0, file[..44]) != file.load_le32(44) { fail :bad_header }

  record_count = RecordCount.of(file.load_le64(8)) else fail :bad_header
  chain_limit = Steps.of(file.load_le64(16)) else fail :bad_header
  steps_per_byte = StepsPerByte.of(file.load_le64(24)) else fail :bad_header
  entries_size = Size.of(file.load_le64(32)) else fail :bad_header
  settings = Settings { record_count, chain_limit, steps_per_byte }
  Header { settings, entries_size, entries_checksum: file.load_le32(40) }
}

pub fn settings_on(disk: SimulatedDisk) -> Settings fails Damage {
  claim never panics

  read_header(disk.bytes).settings
}

pub type Journal {
  pub disk: SimulatedDisk,
  // The entries that the next sync will write.
  pub unsynced: Buffer = Buffer(),
  header: Header,
}

// Every entry, whether or not it has been synced.
pub spec fn Journal.log(self) -> [u8] { @saved() + @unsynced.bytes() }

pub spec fn Journal.saved(self) -> [u8] {
  @disk.bytes.slice(header_size, header_size + @header.entries_size) else []
}

// Whether the disk safely holds just this header and its entries, and nothing waits to be synced.
pub spec fn Journal.is_open(self) -> Bool { @is_on_disk() and @unsynced.size == 0 }

pub spec fn Journal.is_on_disk(self) -> Bool {
  @disk.is_settled()
    and has_header(@disk.bytes, @header)
    and @disk.bytes.size == header_size + @header.entries_size
}

// Whether the checksum is right, and the disk is too, unless it lost its power during a sync.
pub spec fn Journal.is_sound(self) -> Bool {
  @disk.bytes.size >= header_size + @header.entries_size
    and crc32c_of(0, @saved()) == @header.entries_checksum
    and (@is_on_disk() or (@disk.is_off() and @unsynced.size > 0))
}

pub fn Journal.new(settings: Settings) -> Journal {
  claim result.settings() == settings and result.is_sound() and result.log() == []

  header = Header { settings }
  Journal { disk: SimulatedDisk(header.encoded()), header }
}

// Its entries can't be trusted until `verify` has succeeded.
pub fn Journal.open(take disk: SimulatedDisk) -> Journal fails Damage {
  claim if succeeds {
    result.is_open() and result.disk.bytes.is_prefix_of(disk.bytes)
  }

  claim never panics

  header = read_header(disk.bytes)
  end = header_size + header.entries_size
  if disk.bytes.size < end { fail :truncated }
  Journal { disk: disk.cut_to(end), header }
}

pub fn Journal.verify(self) fails Damage {
  claim if @is_open() { succeeds == @is_sound() }

  if crc32c(0, @synced()) != @header.entries_checksum { fail :bad_checksum }
}

pub fn Journal.damage_at(self, entry: BadEntry) -> Damage { :bad_entry(header_size + entry.offset) }

pub fn Journal.settings(self) -> Settings { @header.settings }

pub fn Journal.synced(self) -> [u8] { @disk.bytes[header_size..header_size + @header.entries_size] }

// Whether there's nothing to save, or the power will last for the four operations that save it.
pub spec fn Journal.can_sync(self) -> Bool { @unsynced.size == 0 or @disk.has_power_for(4) }

// A failure leaves the disk without power, so no later sync can append the same entries again.
pub fn Journal.sync(edit self) fails PowerLost {
  claim succeeds == (old self).can_sync()
  claim @settings() == (old self).settings()
  claim if (old self).is_sound() { @is_sound() and @log() == (old self).log() }
  claim if (old self).is_sound() and succeeds { @is_open() }

  // Wherever the power fails, a crash leaves all of the new entries or none.
  claim if (old self).is_sound() and (old self).is_on_disk() {
    @disk.outcomes() is some(both) and every file in both {
      holds(file, @settings(), @log()) or holds(file, @settings(), (old self).saved())
    }
  }

  if @unsynced.size == 0 { return }
  header = Header {
    settings: @header.settings,
    entries_size: @header.entries_size + @unsynced.size,
    entries_checksum: crc32c(@header.entries_checksum, @unsynced.bytes()),
  }

  proof checksums_join(@saved(), @unsynced.bytes())
  @disk.append(@unsynced.bytes())
  proof if (old self).is_on_disk() { header_is_kept((old @disk).bytes, @disk.bytes, @header) }
  prove @disk.bytes[..(old @disk).bytes.size] == (old @disk).bytes
  @disk.sync()
  spec appended = @disk.bytes
  encoded = header.encoded()
  @disk.overwrite(0, encoded)
  proof header_is_kept(encoded, @disk.bytes, header)
  prove @disk.outcomes() == [@disk.bytes, appended]
  @disk.sync()
  @header = header
  @unsynced.truncate(0)
}

proof fn header_is_kept(file: [u8], other: [u8], header: Header) {
  require has_header(file, header), file[..header_size].is_prefix_of(other)
  claim has_header(other, header)
}

const polynomial: u32 = 0x82f6_3b78

proof fn checksums_join(first: [u8], second: [u8]) {
  claim crc32c_of(crc32c_of(0, first), second) == crc32c_of(0, first + second)

  start = u32.max_value()
  prove every count in 0..=first.size {
    Crc.register_after(start, polynomial, first + second, count)
      == Crc.register_after(start, polynomial, first, count)
  }
}
