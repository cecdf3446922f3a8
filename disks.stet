// A simulated disk, which holds one file in memory and can lose its power.
//
// What has been synced is safe. Of the bytes that were appended since, a power cut may lose any
// number from the end, and may garble those in any sector. Each sector that was overwritten since
// is either all old or all new, whatever became of the others. If the disk was shrunk since, any
// number of the bytes that it dropped may come back.

import random { Rng }

internal const sector_size = 512

pub type SimulatedDisk {
  // What a read would return now, whether or not it has been synced.
  pub readonly bytes: List<u8>,
  synced_size: Size,
  // The synced bytes of each sector that has been overwritten since, by the offset of the sector.
  overwritten: Map<Size, List<u8>> = Map(),
  // All the bytes that it had before it was shrunk, if that hasn't been synced.
  unshrunk: List<u8> = [],
  // How many more operations work before the power fails, if it's going to.
  operations_left: Size? = none,
} where synced_size <= bytes.size

// Whether everything that has been written has been synced.
internal spec fn SimulatedDisk.is_settled(self) -> Bool {
  @synced_size == @bytes.size and @overwritten.is_empty() and @unshrunk.is_empty()
}

// The two ways in which a power cut can leave the synced bytes, if no sector but the first has been
// overwritten.
internal spec fn SimulatedDisk.outcomes(self) -> List<List<u8>>? {
  newer = @bytes[..@synced_size]
  if @overwritten.is_empty() { return [newer, newer] }
  sector = try @overwritten.get(0)
  if @overwritten.size > 1 or sector.size > newer.size { return none }
  [newer, sector + newer[sector.size..]]
}

// Whether this byte has been synced, and has the same value as it did then.
internal spec fn SimulatedDisk.is_safe(self, at: Int) -> Bool {
  0 <= at < @synced_size and every sector, synced in @overwritten {
    if synced.get(at - sector) is some(byte) { byte == @bytes[at] }
  }
}

// Whether a power cut could leave this of the other disk.
internal spec fn SimulatedDisk.is_left_of(self, before: SimulatedDisk) -> Bool {
  (if before.is_settled() { @bytes == before.bytes })
    and (every at, byte in before.bytes {
      if before.is_safe(at) { @bytes.get(at) == byte }
    })
    and if before.outcomes() is some(both) {
      both[0].is_prefix_of(@bytes) or both[1].is_prefix_of(@bytes)
    }
}

internal spec fn SimulatedDisk.is_off(self) -> Bool { @operations_left == 0 }

internal spec fn SimulatedDisk.has_power_for(self, operations: Int) -> Bool {
  if @operations_left is some(left) { left >= operations } else { true }
}

// Whether just this many operations have been used since.
internal spec fn SimulatedDisk.has_used(self, operations: Int, since: SimulatedDisk) -> Bool {
  if since.operations_left is some(left) {
    @operations_left is some(now) and now == left - operations
  } else {
    @operations_left is none
  }
}

pub data PowerLost {}

pub PowerLost is Shown {
  fn text(self) -> Text { "the disk has lost its power" }
}

// Makes a disk that holds these bytes, as if they had been synced.
pub fn SimulatedDisk.new(take bytes: List<u8>) -> SimulatedDisk {
  claim result.bytes == bytes and result.is_settled()

  SimulatedDisk { synced_size: bytes.size, bytes }
}

// Lets this many more operations work, and fails every one after them.
internal fn SimulatedDisk.cut_power_after(edit self, operations: Size) {
  if @operations_left != 0 { @operations_left = operations }
}

internal fn SimulatedDisk.append(edit self, bytes: [u8]) fails PowerLost {
  @use_power()
  @bytes.extend(bytes)
}

// Replaces synced bytes, which must all be in one sector.
internal fn SimulatedDisk.overwrite(edit self, at: Size, bytes: [u8]) fails PowerLost {
  require at + bytes.size <= @synced_size, at % sector_size + bytes.size <= sector_size
  claim every other in 0..@bytes.size {
    if (old self).is_safe(other) and not at <= other < at + bytes.size { @is_safe(other) }
  }

  @use_power()
  sector = at - at % sector_size
  if not @overwritten.has(sector) {
    @overwritten[sector] = copy @bytes[sector..min(sector + sector_size, @synced_size)]
  }

  @bytes[at..at + bytes.size].copy_from(bytes)
}

// Drops all but the first bytes. Any earlier overwrite or shrinking must have been synced.
internal fn SimulatedDisk.shrink(edit self, size: Size) fails PowerLost {
  require size <= @synced_size, @overwritten.is_empty(), @unshrunk.is_empty()

  @use_power()

  // The bytes that stay are copied, so that the next sync frees the memory of the rest.
  @unshrunk = @bytes.take()
  @bytes = copy @unshrunk[..size]
  @synced_size = size
}

internal fn SimulatedDisk.sync(edit self) fails PowerLost {
  @use_power()
  @synced_size = @bytes.size
  @overwritten.clear()
  @unshrunk = []
}

// Fails if the power is off. It doesn't count as an operation.
internal fn SimulatedDisk.check_power(self) fails PowerLost {
  if @operations_left == 0 { fail PowerLost {} }
}

fn SimulatedDisk.use_power(edit self) fails PowerLost {
  left = @operations_left else return
  if left == 0 { fail PowerLost {} }
  @operations_left = left - 1
}

// Returns a disk that holds just the first bytes of this one.
internal fn SimulatedDisk.cut_to(take self, size: Size) -> SimulatedDisk {
  var bytes = take @bytes
  bytes.truncate(size)
  SimulatedDisk(bytes)
}

// Returns the disk as it's found after a power cut. The seed decides what becomes of each write
// that wasn't synced.
internal fn SimulatedDisk.after_power_cut(take self, seed: u64) -> SimulatedDisk {
  claim result.is_left_of(self)

  spec before = self
  var rng = random.new(seed), bytes = take @bytes
  for sector, synced in @overwritten {
    invariant bytes.size == before.bytes.size and every at, byte in before.bytes {
      if before.is_safe(at) { bytes[at] == byte }
    }

    if rng.chance(0.5) { bytes[sector..sector + synced.size].copy_from(synced) }
  }

  spec kept = bytes[..before.synced_size]
  prove if before.outcomes() is some(both) { kept == both[0] or kept == both[1] }
  tear_from(edit bytes, @synced_size, edit rng)
  if bytes.size < @unshrunk.size and rng.chance(0.5) {
    dropped = @unshrunk[bytes.size..]
    bytes.extend(if rng.chance(0.5) { dropped } else { dropped[..rng.below(dropped.size)] })
  }

  SimulatedDisk(bytes)
}

fn tear_from(edit bytes: List<u8>, start: Size, edit rng: Rng) {
  proved require start <= bytes.size
  claim start <= bytes.size <= old bytes.size and bytes[..start] == (old bytes)[..start]

  if rng.chance(0.5) { bytes.truncate(start + rng.below(bytes.size - start + 1)) }

  var at = start
  while at < bytes.size {
    end = min((at + 1).round_up(sector_size), bytes.size)
    if rng.chance(0.25) { bytes[at..end].copy_from(rng.bytes(end - at)) }
    at = end
  }
}
