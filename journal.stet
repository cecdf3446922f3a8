// Keeps a store's entries on its disk, in one file that has a header and then the entries.
//
// The *entries* are the latest checkpoint, if there is one, and then the *log*. So the log never
// includes the checkpoint, here or in README.md.
//
// Entries count only once the header does, and it's rewritten only after they're safe. So whatever
// follows them is the debris of a crash, and a flaw in them is damage.

import crc { Crc, crc32c, crc32c_of }

import ./buffers { Buffer }
import ./chains { Steps }
import ./damages { BadEntry, Damage }
import ./disks { PowerLost, SimulatedDisk, sector_size }
import ./headers { Checkpoint, Header, has_header, long_header_size, read_header }
import ./policy { Settings }

part proofs/journal

// All that a disk has to give back. The entries start with any checkpoint.
pub spec data Contents {
  settings: Settings,
  was_lowered: Bool,
  checkpoint: Checkpoint,
  entries: List<u8>,
}

// Whether the header leads to these contents, if it's put at the front of the file.
spec fn leads_to(header: Header, file: [u8], contents: Contents) -> Bool {
  header.settings == contents.settings
    and header.was_lowered == contents.was_lowered
    and header.checkpoint == contents.checkpoint
    and header.entries_checksum == crc32c_of(0, contents.entries)
    and file.slice(header.start, header.end()) == contents.entries
}

// Whether the file opens with these contents, whatever debris is around them.
pub spec fn holds(file: [u8], contents: Contents) -> Bool {
  any header: Header {
    has_header(file, header) and leads_to(header, file, contents)
  }
}

// Whether a power cut now would leave one of these, whatever became of the unfinished writes.
pub spec fn leaves_either(disk: SimulatedDisk, first: Contents, second: Contents) -> Bool {
  opaque

  every found: SimulatedDisk {
    if found.is_left_of(disk) { holds(found.bytes, first) or holds(found.bytes, second) }
  }
}

// What a change of the chain limit has to put in the header.
data LimitChange { chain_limit: Steps, was_lowered: Bool }

pub type Journal {
  pub disk: SimulatedDisk,
  // The entries that the next sync will write.
  pub unsynced: Buffer = Buffer(),
  // It stays even if the limit is changed back, since a sync that failed may have saved the other.
  change: LimitChange? = none,
  header: Header,
}

// Every entry, starting with any checkpoint, and whether or not it has been synced.
pub spec fn Journal.entries(self) -> [u8] { @saved_entries() + @unsynced.bytes() }

// Those that the header counts, as the disk has them now.
pub spec fn Journal.saved_entries(self) -> [u8] {
  @disk.bytes.slice(@header.start, @header.end()) else []
}

// What a crash has to leave now.
pub spec fn Journal.saved_contents(self) -> Contents {
  Contents {
    settings: @header.settings,
    was_lowered: @header.was_lowered,
    checkpoint: @checkpoint(),
    entries: @saved_entries(),
  }
}

// What it has to leave after a sync.
pub spec fn Journal.contents(self) -> Contents {
  Contents {
    settings: @settings(),
    was_lowered: @was_lowered(),
    checkpoint: @checkpoint(),
    entries: @entries(),
  }
}

// What it has to leave once this checkpoint has been saved.
pub spec fn Journal.replaced_by(self, entry: [u8], transactions: Size) -> Contents {
  Contents {
    settings: @settings(),
    was_lowered: false,
    checkpoint: Checkpoint { transactions, size: Size.of(entry.size) else 0 },
    entries: entry,
  }
}

// Whether the disk safely holds just this header, and as many bytes of entries as it counts. That's
// all that's known of a journal that has been opened but not verified.
pub spec fn Journal.matches_disk(self) -> Bool {
  @disk.is_settled() and has_header(@disk.bytes, @header) and @disk.bytes.size == @header.end()
}

spec fn Journal.matches_checksum(self) -> Bool {
  @disk.bytes.size >= @header.end() and crc32c_of(0, @saved_entries()) == @header.entries_checksum
}

// The next four say what state a store's journal is in. Each implies all those after it.
//
//   is_fully_saved   when it's new or verified, and after a sync or a checkpoint has succeeded
//   is_intact        also once it has been given entries or a chain limit to save
//   has_its_entries  also after a sync has lost its power
//   is_usable        also after a checkpoint has lost its power, and so always

pub spec fn Journal.is_fully_saved(self) -> Bool { @is_intact() and not @has_anything_to_save() }

pub spec fn Journal.is_intact(self) -> Bool { @matches_disk() and @matches_checksum() }

// A failed sync may have left debris or a newer header, but not harmed the saved entries.
pub spec fn Journal.has_its_entries(self) -> Bool {
  @is_intact() or (@matches_checksum() and @disk.is_off() and @has_anything_to_save())
}

// A failed checkpoint may have overwritten them, so only their size is still known. They were once
// in a List, which has no room for more.
pub spec fn Journal.is_usable(self) -> Bool {
  @has_its_entries() or (@disk.is_off() and @header.entries_size <= 1 << 48)
}

pub fn Journal.new(settings: Settings) -> Journal {
  claim result.settings() == settings and result.is_fully_saved() and result.entries() == []
  claim result.is_compact() and result.checkpoint() == Checkpoint {}

  header = Header(settings)
  Journal { disk: SimulatedDisk(header.encoded()), header }
}

// Its entries can't be trusted until `verify` has succeeded.
pub fn Journal.open(take disk: SimulatedDisk) -> Journal fails Damage {
  claim if succeeds {
    result.matches_disk()
      and not result.has_anything_to_save()
      and result.disk.bytes.is_prefix_of(disk.bytes)
  }

  claim every contents: Contents {
    if holds(disk.bytes, contents) {
      succeeds and result.is_fully_saved() and result.contents() == contents
    }
  }

  claim never panics

  header = read_header(disk.bytes)
  if disk.bytes.size < header.end() { fail :truncated }
  Journal { disk: disk.cut_to(header.end()), header }
}

pub fn Journal.verify(self) fails Damage {
  claim if @matches_disk() { succeeds == @is_intact() }

  if crc32c(0, @entries_on_disk()) != @header.entries_checksum { fail :bad_checksum }
}

pub fn Journal.damage_at(self, entry: BadEntry) -> Damage {
  :bad_entry(@header.start + entry.offset)
}

// The saved header, with any change of the chain limit since.
inline fn Journal.changed_header(self) -> Header {
  LimitChange { chain_limit, was_lowered } = @change else return @header
  Header { ..@header, settings: Settings { ..@header.settings, chain_limit }, was_lowered }
}

// The settings with the latest chain limit, whether or not it has been synced.
pub fn Journal.settings(self) -> Settings { @changed_header().settings }

// Whether any of the log may have been written under a higher chain limit than that.
pub fn Journal.was_lowered(self) -> Bool { @changed_header().was_lowered }

// The next sync or checkpoint saves it, in the same write that makes its entries count.
pub fn Journal.set_chain_limit(edit self, limit: Steps) {
  claim @settings() == Settings { ..(old self).settings(), chain_limit: limit }
    and @has_anything_to_save()
  claim @saved_contents() == (old self).saved_contents() and @entries() == (old self).entries()

  lowers = limit < @settings().chain_limit and @log_size() > 0
  @change = LimitChange { chain_limit: limit, was_lowered: lowers or @was_lowered() }
}

// Whether it has new entries or a new chain limit.
pub fn Journal.has_anything_to_save(self) -> Bool { @unsynced.size > 0 or @change is not none }

pub fn Journal.checkpoint(self) -> Checkpoint { @header.checkpoint }

// What `saved_entries` describes, for a journal that `has_its_entries` or has just been opened.
pub fn Journal.entries_on_disk(self) -> [u8] { @disk.bytes[@header.start..@header.end()] }

// The size of the log, whether or not it has been synced.
pub fn Journal.log_size(self) -> Size {
  claim if @has_its_entries() { result == @entries().size - @checkpoint().size }

  @header.entries_size - @header.checkpoint.size + @unsynced.size
}

// Whether there's nothing to save, or the power will last for the four operations that save it.
pub spec fn Journal.can_sync(self) -> Bool { not @has_anything_to_save() or @disk.has_power_for(4) }

// A failure leaves the disk without power, so no later sync can append the same entries again.
pub fn Journal.sync(edit self) fails PowerLost {
  claim succeeds == (old self).can_sync()
  claim @settings() == (old self).settings() and @checkpoint() == (old self).checkpoint()
  claim @log_size() == (old self).log_size() and @was_lowered() == (old self).was_lowered()
  claim if fails { @disk.is_off() }
  claim if (old @disk).is_off() or not (old self).has_anything_to_save() {
    identical(self, old self)
  }

  claim if (old self).has_its_entries() {
    @has_its_entries() and @entries() == (old self).entries()
  }

  claim if (old self).has_its_entries() and succeeds { @is_fully_saved() }

  // Wherever the power fails, a crash leaves any new limit and all of the new entries, or neither.
  claim if (old self).is_intact() {
    leaves_either(@disk, (old self).saved_contents(), (old self).contents())
  }

  if not @has_anything_to_save() { return }
  header = Header {
    ..@changed_header(),
    entries_size: @header.entries_size + @unsynced.size,
    entries_checksum: crc32c(@header.entries_checksum, @unsynced.bytes()),
  }

  spec earlier = @saved_contents()
  spec later = @contents()
  spec was_safe = @is_intact()
  proof checksums_join(@saved_entries(), @unsynced.bytes())
  @disk.append(@unsynced.bytes())
  proof if was_safe { header_stays_safe(@disk, old @disk, @header, earlier, 0, 0) }
  prove if was_safe { can_switch(@disk, header, earlier, later) }
  commit(edit @disk, header)
  @header = header
  @change = none
  @unsynced.truncate(0)
}

// Whether a checkpoint that was cut short has left a gap between the header and the entries.
pub fn Journal.has_unused_space(self) -> Bool {
  claim if @matches_disk() {
    result == (@disk.bytes.size > @header.size() + @saved_entries().size)
  }

  @header.start != @header.size()
}

// Whether a checkpoint would have no entries to replace, and no space to give back.
pub fn Journal.is_compact(self) -> Bool { @log_size() == 0 and not @has_unused_space() }

// The most disk operations that it takes to save a checkpoint of this size.
pub spec fn checkpoint_operations(size: Int) -> Int {
  9 + (long_header_size + size).ceil_div(sector_size)
}

// Replaces every entry, synced or not, with the entry of a checkpoint. Nothing is overwritten or
// dropped until a synced header points somewhere else.
pub fn Journal.save_checkpoint(edit self, entry: [u8], transactions: Size) fails PowerLost {
  require entry.size > 0

  spec earlier = (old self).saved_contents()
  spec later = (old self).replaced_by(entry, transactions)
  spec was_safe = (old self).is_intact()

  claim if (old @disk).has_power_for(checkpoint_operations(entry.size)) { succeeds }
  claim if (old @disk).is_off() { fails and identical(self, old self) }
  claim if fails {
    @disk.is_off() and identical(self, Journal { ..old self, disk: @disk })
  }

  claim if succeeds {
    @is_fully_saved()
      and @is_compact()
      and @contents() == later
      and @disk.bytes.size == long_header_size + entry.size
  }

  // Wherever the power fails, a crash leaves the entries that were saved or else the checkpoint.
  claim if was_safe { leaves_either(@disk, earlier, later) }

  // What follows relies on `@header`, and a checkpoint that lost its power may have left the disk
  // shorter than that says.
  @disk.check_power()

  header = Header {
    settings: @settings(),
    start: long_header_size,
    checkpoint: Checkpoint { transactions, size: entry.size },
    entries_size: entry.size,
    entries_checksum: crc32c(0, entry),
  }

  spec var current = @header
  spec var kept = earlier

  // The entries are in the way, unless a checkpoint that was cut short has left room before them.
  // Using that room stops one power cut after another from growing the disk without end.
  if @header.start < header.end() {
    parked = Header { ..header, start: max(@disk.bytes.size, header.end()) }
    @disk.append(concat([List.filled(parked.start - @disk.bytes.size, u8(0)), entry]))
    proof if was_safe { header_stays_safe(@disk, old @disk, @header, earlier, 0, 0) }
    commit(edit @disk, parked)
    spec current = parked
    spec kept = later
  }

  // Either way, the entries that count are now past the front, so overwriting it can't harm them.
  prove if was_safe {
    is_safe_on(current, @disk, kept) and current.start >= header.end()
  }

  spec cleared = @disk
  prove every next: SimulatedDisk {
    if was_safe and keeps_outside(next, cleared, header.start, header.end()) {
      is_safe_on(current, next, kept) and leaves_either(next, earlier, later)
    }
  } by {
    header_stays_safe(next, cleared, current, kept, header.start, header.end())
    safe_header_survives(next, current, kept, if kept == earlier { later } else { earlier })
  }

  overwrite_sectors(edit @disk, header.start, entry)
  prove leads_to(header, @disk.bytes, later)
  commit(edit @disk, header)

  spec moved = @disk
  @disk.shrink(header.end())
  proof header_stays_safe(@disk, moved, header, later, header.end(), moved.bytes.size)
  @disk.sync()
  proof safe_header_survives(@disk, header, later, earlier)
  @header = header
  @change = none
  @unsynced.truncate(0)
}

// Makes the entries that have just been written safe, and only then switches to their header.
fn commit(edit disk: SimulatedDisk, header: Header) fails PowerLost {
  claim succeeds == (old disk).has_power_for(3)
  claim if succeeds {
    disk.has_used(3, since: old disk) and disk.is_settled() and has_header(disk.bytes, header)
  } else {
    disk.is_off()
  }

  claim disk.bytes.size == old disk.bytes.size
    and every at in header.size()..disk.bytes.size { disk.bytes[at] == (old disk).bytes[at] }

  claim every earlier: Contents {
    every later: Contents {
      if can_switch(old disk, header, earlier, later) { leaves_either(disk, earlier, later) }
    }
  } by {
    switch_survives(disk, old disk, header, earlier, later)
  }

  disk.sync()
  encoded = header.encoded()
  disk.overwrite(0, encoded)
  proof header_is_kept(encoded, disk.bytes, header)
  disk.sync()
}

// This takes an operation for each sector.
fn overwrite_sectors(edit disk: SimulatedDisk, start: Size, bytes: [u8]) fails PowerLost {
  spec sectors = (start + bytes.size).ceil_div(sector_size) - start / sector_size
  claim if (old disk).has_power_for(sectors) { succeeds }
  claim every left: Size {
    if (old disk).has_power_for(sectors + left) { disk.has_power_for(left) }
  }

  claim if (old disk).is_off() { identical(disk, old disk) }
  claim if succeeds {
    every at, byte in bytes { disk.bytes.get(start + at) == byte }
  } else {
    disk.is_off()
  }

  claim disk.bytes.size == old disk.bytes.size
  claim keeps_outside(disk, old disk, start, start + bytes.size)

  var done: Size = 0
  while done < bytes.size {
    invariant done == 0 or done == bytes.size or (start + done) % sector_size == 0
    invariant if done == 0 {
      identical(disk, old disk)
    } else {
      not (old disk).is_off()
        and disk.has_used(
          (start + done).ceil_div(sector_size) - start / sector_size,
          since: old disk,
        )
    }

    size = min(sector_size - (start + done) % sector_size, bytes.size - done)
    disk.overwrite(start + done, bytes[done..done + size])
    done += size
  }
}
