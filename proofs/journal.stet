// Why a power cut leaves what the latest safe header points to.

part of journal

// Whether the header and its entries are on the disk, and no unfinished write has changed them.
spec fn is_safe_on(header: Header, disk: SimulatedDisk, contents: Contents) -> Bool {
  has_header(disk.bytes, header)
    and leads_to(header, disk.bytes, contents)
    and every at in 0..header.end() {
      if at < header.size() or at >= header.start { disk.is_safe(at) }
    }
}

// Whether the later disk still has each safe byte that's outside this range.
spec fn keeps_outside(later: SimulatedDisk, disk: SimulatedDisk, start: Int, end: Int) -> Bool {
  every at, byte in disk.bytes {
    if disk.is_safe(at) and not start <= at < end { later.is_safe(at) and later.bytes[at] == byte }
  }
}

proof fn safe_header_survives(
  disk: SimulatedDisk,
  header: Header,
  contents: Contents,
  other: Contents,
) {
  require is_safe_on(header, disk, contents)
  claim leaves_either(disk, contents, other) and leaves_either(disk, other, contents)

  prove every found: SimulatedDisk {
    if found.is_left_of(disk) { holds(found.bytes, contents) }
  }
}

proof fn header_stays_safe(
  later: SimulatedDisk,
  disk: SimulatedDisk,
  header: Header,
  contents: Contents,
  start: Int,
  end: Int,
) {
  require is_safe_on(header, disk, contents), keeps_outside(later, disk, start, end)
  require start >= end
    or (header.size() <= start and (end <= header.start or header.end() <= start))
  claim is_safe_on(header, later, contents)

  same_bytes_hold(disk.bytes, later.bytes, header, contents)
}

// Whether the disk safely holds one of these, and a switch to this header would give the later.
spec fn can_switch(
  disk: SimulatedDisk,
  header: Header,
  earlier: Contents,
  later: Contents,
) -> Bool {
  leads_to(header, disk.bytes, later) and any current: Header {
    is_safe_on(current, disk, earlier) or is_safe_on(current, disk, later)
  }
}

// Whether the disk is at some stage of a switch to this header.
spec fn is_switching(disk: SimulatedDisk, before: SimulatedDisk, header: Header) -> Bool {
  identical(disk, before)
    or (disk.outcomes() is some(both) and every file in both {
      file == before.bytes
        or (has_header(file, header)
          and file.size == before.bytes.size
          and every at in header.size()..file.size { file[at] == before.bytes[at] })
    })
}

proof fn switch_survives(
  disk: SimulatedDisk,
  before: SimulatedDisk,
  header: Header,
  earlier: Contents,
  later: Contents,
) {
  require can_switch(before, header, earlier, later), is_switching(disk, before, header)
  claim leaves_either(disk, earlier, later)

  prove every current: Header {
    if is_safe_on(current, before, earlier) or is_safe_on(current, before, later) {
      leaves_either(before, earlier, later)
    }
  } by {
    if is_safe_on(current, before, earlier) {
      safe_header_survives(before, current, earlier, later)
    } else {
      safe_header_survives(before, current, later, earlier)
    }
  }

  if not identical(disk, before) {
    both = disk.outcomes() else []
    prove every file in both { holds(file, earlier) or holds(file, later) }
    prove every found: SimulatedDisk {
      if found.is_left_of(disk) { holds(found.bytes, earlier) or holds(found.bytes, later) }
    } by {
      file = if both[0].is_prefix_of(found.bytes) { both[0] } else { both[1] }
      debris_is_harmless(file, found.bytes, if holds(file, earlier) { earlier } else { later })
    }
  }
}

proof fn debris_is_harmless(file: [u8], longer: [u8], contents: Contents) {
  require holds(file, contents), file.is_prefix_of(longer)
  claim holds(longer, contents)
}

proof fn same_bytes_hold(file: [u8], other: [u8], header: Header, contents: Contents) {
  require has_header(file, header), leads_to(header, file, contents)
  require every at in 0..header.end() {
    if at < header.size() or at >= header.start { other.get(at) == file[at] }
  }

  claim has_header(other, header) and leads_to(header, other, contents) and holds(other, contents)
}

proof fn header_is_kept(file: [u8], other: [u8], header: Header) {
  require has_header(file, header), file[..header.size()].is_prefix_of(other)
  claim has_header(other, header)
}

const polynomial: u32 = 0x82f6_3b78

proof fn checksums_join(first: [u8], second: [u8]) {
  claim crc32c_of(crc32c_of(0, first), second) == crc32c_of(0, first + second)

  start = u32.max_value()
  prove every count in 0..=first.size {
    Crc.register_after(start, polynomial, first + second, count)
      == Crc.register_after(start, polynomial, first, count)
  }
}
