import ./journal { Journal, damage_in, sample_file, settings }

test "a header's number that's out of range is refused, even with a good checksum" {
  var file = sample_file()
  file.store_le64(each(8, 16, 24, 32), u64.max_value())
  file.store_le32(44, crc32c(0, file[..44]))
  expect damage_in(file) == :bad_header
}

test "a long header that contradicts itself is refused, even with a good checksum" {
  var journal = Journal(settings)
  journal.save_checkpoint("12345", transactions: 7)
  var file = copy journal.disk.bytes
  (at, number) = each(
    (44, header_size),
    (44, long_header_size - 1),
    (60, 6),
    (60, 0),
    (44, -1),
    (52, -1),
    (68, -2),
  )
  file.store_le64(at, u64.wrap(number))
  file.store_le32(long_header_size - 4, crc32c(0, file[..long_header_size - 4]))
  expect damage_in(file) == :bad_header
}

const known_magics = ["chainlg1", "chainlg2", "lowered1", "lowered2"]

// A file that starts with this magic, and has nothing after its header but one byte of log.
fn file_with(magic: Str) -> List<u8> {
  var journal =
    Journal(Settings { ..settings, log_limit: if magic.ends_with("2") { 99 } else { none } })
  journal.unsynced.extend("1")
  journal.sync()
  if magic.starts_with("lowered") { journal.set_chain_limit(5) }
  journal.sync()
  expect journal.disk.bytes.starts_with(magic)
  journal.disk.bytes
}

test "any other first 8 bytes make a bad header, even those of another kind of header" (
  noise: u64,
) {
  for real in known_magics {
    for first in known_magics.map(other => other.bytes.load_le64(0)) + [noise] {
      var file = file_with(real)
      file.store_le64(0, first)
      expect damage_in(file) == if file.starts_with(real) { none } else { :bad_header }
    }
  }
}

test "an unknown magic doesn't make a log, unless the rest of the header is sound" {
  var file = file_with(each(known_magics))
  size = file.size - 1
  file[7] = '3'
  for end in 0..size { expect damage_in(file[..end]) == :not_a_log }
  expect damage_in(file[..size]) == :bad_header
  for bit in 64..8 * size {
    var flipped = copy file
    flipped[bit / 8] ^= u8(1) << (bit % 8)
    expect damage_in(flipped) == :not_a_log
  }

  // A later version would have a checksum of its own magic.
  file.store_le32(size - 4, crc32c(0, file[..size - 4]))
  expect damage_in(file) == :not_a_log
}

test "a header with a number that's out of range isn't sound, whatever its checksum" {
  var file = sample_file()
  file.store_le64(8, u64.max_value())
  file.store_le32(44, crc32c(0, file[..44]))
  file[0] ^= 1
  expect damage_in(file) == :not_a_log
}

test "there are just the known magics, and no flipped bit turns one into another" {
  expect Kind.all.map(kind => Text(kind.magic)) == known_magics.map(magic => Text(magic))
  for kind in Kind.all {
    for bit in 0..64 {
      var flipped = copy kind.magic.bytes
      flipped[bit / 8] ^= u8(1) << (bit % 8)
      expect kind_named_by(flipped) is none
    }
  }
}
