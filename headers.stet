// The header at the front of a disk. Its numbers are little-endian.
//
//   8 bytes   the magic, which says what kind of header it is
//   24 bytes  the settings: record_count, chain_limit and steps_per_byte
//   8 bytes   the size of the entries
//   4 bytes   the CRC-32C of the entries
//   4 bytes   the CRC-32C of the header up to here
//
// A store with a checkpoint or a limit on its log has a long header, with these before its last
// checksum:
//
//   8 bytes   where the entries start, which is straight after it unless a checkpoint was cut short
//   8 bytes   how many transactions the checkpoint covers
//   8 bytes   the size of the checkpoint, which is the first of the entries
//   8 bytes   the setting log_limit, or all ones if there's none

import crc { crc32c, crc32c_of }

import ./chains { Steps }
import ./damages { Damage }
import ./policy { LogLimit, RecordCount, Settings, StepsPerByte }

// Every kind of header. Writing, reading and reporting damage all go by this table. Any two magics
// differ in at least two bits, so that no flipped bit turns one into another.
table Kind      | magic: Str | is_long: Bool | was_lowered: Bool {
  short         | "chainlg1" | false         | false
  long          | "chainlg2" | true          | false
  short_lowered | "lowered1" | false         | true
  long_lowered  | "lowered2" | true          | true
}

pub const header_size = 48
pub const long_header_size = 80

fn Kind.size(self) -> Size {
  if @is_long { long_header_size } else { header_size }
}

// The kind whose magic the file starts with.
fn kind_named_by(file: [u8]) -> Kind? { Kind.all.first_where(kind => file.starts_with(kind.magic)) }

const no_log_limit = u64.max_value()

// How many transactions a checkpoint covers, and the size of its entry. Both are 0 if there's none.
pub data Checkpoint { transactions: Size = 0, size: Size = 0 }

pub data Header {
  settings: Settings,
  // Whether the chain limit has been lowered since the log's first entry. Such a log may have
  // chains that cost more than the limit, so long as they own no record by its end.
  was_lowered: Bool = false,
  start: Size = header_size,
  checkpoint: Checkpoint = Checkpoint {},
  entries_size: Size = 0,
  entries_checksum: u32 = 0,
} where checkpoint.size <= entries_size and is_possible(settings, start, checkpoint)

// Only a checkpoint moves the entries from where a new store puts them.
fn is_possible(settings: Settings, start: Size, checkpoint: Checkpoint) -> Bool {
  if checkpoint.size > 0 { return start >= long_header_size }
  start == first_start(settings) and checkpoint.transactions == 0
}

fn first_start(settings: Settings) -> Size {
  if settings.log_limit is none { header_size } else { long_header_size }
}

// The header of a new store.
pub fn Header.new(settings: Settings) -> Header {
  Header { settings, start: first_start(settings) }
}

fn Header.is_long(self) -> Bool { @start >= long_header_size }

fn Header.kind(self) -> Kind {
  claim result.is_long == @is_long() and result.was_lowered == @was_lowered
  claim never panics

  Kind.all.first_where(kind => kind.is_long == @is_long() and kind.was_lowered == @was_lowered)
    else panic("the table has every kind")
}

pub fn Header.size(self) -> Size {
  if @is_long() { long_header_size } else { header_size }
}

// Where its entries end.
pub fn Header.end(self) -> Int { @start + @entries_size }

// Whether the file starts with this header. It states the layout apart from the code, to check it.
pub spec fn has_header(file: [u8], header: Header) -> Bool {
  file.size >= header.size()
    and file[..8] == header.kind().magic.bytes
    and file.load_le64(8) == header.settings.record_count
    and file.load_le64(16) == header.settings.chain_limit
    and file.load_le64(24) == header.settings.steps_per_byte
    and file.load_le64(32) == header.entries_size
    and file.load_le32(40) == header.entries_checksum
    and (if header.is_long() {
      file.load_le64(44) == header.start
        and file.load_le64(52) == header.checkpoint.transactions
        and file.load_le64(60) == header.checkpoint.size
        and file.load_le64(68)
          == (header.settings.log_limit.map(limit => u64(limit)) else no_log_limit)
    })
    and file.load_le32(header.size() - 4) == crc32c_of(0, file[..header.size() - 4])
}

pub fn Header.encoded(self) -> List<u8> {
  claim result.size == @size() and has_header(result, self)

  var out = List<u8>()
  out.reserve(@size())
  out.extend(@kind().magic)
  out.put_le64(u64(@settings.record_count))
  out.put_le64(u64(@settings.chain_limit))
  out.put_le64(u64(@settings.steps_per_byte))
  out.put_le64(u64(@entries_size))
  out.put_le32(@entries_checksum)
  if @is_long() {
    out.put_le64(u64(@start))
    out.put_le64(u64(@checkpoint.transactions))
    out.put_le64(u64(@checkpoint.size))
    out.put_le64(if @settings.log_limit is some(limit) { u64(limit) } else { no_log_limit })
  }

  out.put_le32(crc32c(0, out))
  out
}

pub fn read_header(file: [u8]) -> Header fails Damage {
  claim if succeeds { has_header(file, result) }
  claim every header: Header {
    if has_header(file, header) { succeeds and result == header }
  }

  // A header that's sound after its first 8 bytes is a store's, whatever became of those.
  claim every intact: List<u8> {
    every header: Header {
      if has_header(intact, header) and file.slice(8, header.size()) == intact[8..header.size()] {
        succeeds or fails :bad_header
      }
    }
  }

  claim never panics

  sound_header(file) else fail why_unreadable(file)
}

// What's wrong with a file that doesn't start with a sound header.
fn why_unreadable(file: [u8]) -> Damage {
  if has_only_bad_magic(file) { return :bad_header }
  kind = kind_named_by(file) else return :not_a_log
  if file.size < kind.size() { :truncated } else { :bad_header }
}

// Whether the header would be sound with the right magic. The checksum covers the magic, so another
// version's header doesn't pass for a damaged one.
fn has_only_bad_magic(file: [u8]) -> Bool {
  rest = file.slice(8, min(file.size, long_header_size)) else return false
  Kind.all.any(kind => sound_header(concat([kind.magic, rest])) is not none)
}

// The file's header, if it's whole, matches its checksum and has numbers that a store could have.
fn sound_header(file: [u8]) -> Header? {
  claim if result is some(header) { has_header(file, header) }
  claim every header: Header {
    if has_header(file, header) { result == header }
  }

  kind = try kind_named_by(file)
  size = kind.size()
  if file.size < size or crc32c(0, file[..size - 4]) != file.load_le32(size - 4) { return none }

  var settings = Settings {
    record_count: try RecordCount.of(file.load_le64(8)),
    chain_limit: try Steps.of(file.load_le64(16)),
    steps_per_byte: try StepsPerByte.of(file.load_le64(24)),
  }

  was_lowered = kind.was_lowered
  entries_size = try Size.of(file.load_le64(32))
  entries_checksum = file.load_le32(40)
  if not kind.is_long {
    return Header { settings, was_lowered, entries_size, entries_checksum }
  }

  start = try Size.of(file.load_le64(44))
  checkpoint = Checkpoint {
    transactions: try Size.of(file.load_le64(52)),
    size: try Size.of(file.load_le64(60)),
  }

  if file.load_le64(68) != no_log_limit { settings.log_limit = try LogLimit.of(file.load_le64(68)) }

  if start < long_header_size or checkpoint.size > entries_size { return none }
  if not is_possible(settings, start, checkpoint) { return none }
  Header { settings, was_lowered, start, checkpoint, entries_size, entries_checksum }
}
