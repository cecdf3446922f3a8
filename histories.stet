// What a survey keeps about the sections that it has been through.
//
// Chains get new ids each time that they're compacted, which ends an era. Once every chain of an
// era is dead, its commands will never be rerun, so most of what's known about them is forgotten.

must only panic explicitly

import ./chains { Chains, OldIds }
import ./owners { nobody }
import ./packing { Packed }
import ./spans { Span }

pub data Section {
  // Its bytes in the log.
  start: Size,
  end: Size,
  logged_values: Size,
  // How many different records have a value in this section or an earlier one.
  records_logged: Size,
  era: Size,
  // These two are empty if its era has been forgotten.
  entry_sizes: Packed,
  // The chain that each entry joined, by its id in that era, or nobody for results.
  chains: Packed,
  // Outside this range of its entries, a command touches only records that its chain already owns.
  reaching: Span,
}

pub type History {
  pub readonly sections: List<Section> = [],
  // The ids of each era that has ended, or none if it has been forgotten.
  pub readonly eras: List<OldIds?> = [],
  // The era in which each chain began, for the ids that came from the latest compaction.
  births: List<Size> = [],
  pub readonly entries_in_era: Size = 0,
  forgotten_eras: Size = 0,
  forgotten_sections: Size = 0,
  // What `eras` would have if nothing were forgotten.
  pub readonly all_eras: ProofOnly<List<OldIds>> = proof_only([]),
}
  claim @all_eras.size == @eras.size
    and @forgotten_eras <= @eras.size
    and @forgotten_sections <= @sections.size
  claim every era, ids in @eras {
    ids == if era < @forgotten_eras { none } else { some(@all_eras[era]) }
  }
  claim every era, ids in @all_eras {
    ids.leads_below(@all_eras.get(era + 1)?.count() else @births.size)
  }
  claim are_births(@births, @all_eras)
  // An era is forgotten only once every one of its chains has been dropped.
  claim every era in 0..@forgotten_eras { is_dead(@all_eras, era) }

// The id that an era's chain has after every compaction since, or nobody if one dropped it.
pub spec fn fate(eras: [OldIds], era: Int, id: Int) -> Int {
  decreases max(eras.size - era, 0)

  ids = eras.get(era) else return id
  fate(eras, era + 1, ids.now(id) else nobody)
}

pub spec fn is_dead(eras: [OldIds], era: Int) -> Bool {
  every id: Size { fate(eras, era, id) == nobody }
}

// Whether no chain that's left has anything from before the era of its birth.
spec fn are_births(births: [Size], eras: [OldIds]) -> Bool {
  every era in 0..eras.size {
    every id: Size {
      fate(eras, era, id) == nobody
        or (births.get(fate(eras, era, id)) is some(birth) and birth <= era)
    }
  }
}

// Whether these could be the chains of the current era.
pub spec fn History.leads_to(self, chains: Chains) -> Bool { @births.size <= chains.id_count() }

pub fn History.new() -> History { History {} }

pub fn History.take_sections(edit self) -> List<Section> {
  @forgotten_sections = 0
  @sections.take()
}

// Adds a section whose entries have just been added to the chains.
pub fn History.add(edit self, edit chains: Chains, entry_count: Size, take section: Section) {
  proved require @leads_to(chains) and @entries_in_era + entry_count <= 1 << 56
  claim @leads_to(chains) and @entries_in_era <= old @entries_in_era + entry_count
  claim never panics

  @sections.push(section)
  @entries_in_era += entry_count

  // A section takes about a word for every four entries.
  if chains.is_crowded(other_words: @entries_in_era / 4) { @end_era(edit chains) }
}

fn History.end_era(edit self, edit chains: Chains) {
  proved require @leads_to(chains)
  claim @leads_to(chains) and @entries_in_era == 0
  claim never panics

  old_ids = chains.compact()
  var births = List<Size>.filled(chains.id_count(), @eras.size)
  for id in 1..@births.size {
    invariant every birth in births { birth <= @eras.size }
    invariant every earlier in 1..id {
      if old_ids.now(earlier) is some(now) { births[now] <= @births[earlier] }
    }

    if old_ids.chain_now(id) is some(now) { births[now] = min(births[now], @births[id]) }
  }

  prove every era in 0..=@eras.size {
    every id: Size {
      fate(@all_eras + [old_ids], era, id) == (old_ids.now(fate(@all_eras, era, id)) else nobody)
    }
  } by {
    one_more_era(@all_eras, old_ids, era, id)
  }

  @all_eras = proof_only(@all_eras + [old_ids])
  @eras.push(old_ids)
  @births = births
  @entries_in_era = 0
  @forget_dead_eras()
}

fn History.forget_dead_eras(edit self) {
  proved require @births.size >= 1
  claim never panics

  first_live = min(@births[1..].min() else @eras.size, @eras.size)
  prove every id in 1..@births.size { first_live <= @births[id] }
  prove every era in 0..first_live { is_dead(@all_eras, era) }
  for era in @forgotten_eras..first_live { @eras[era] = none }
  @forgotten_eras = max(@forgotten_eras, first_live)

  while edit @sections.get(@forgotten_sections) is some(section) and section.era < @forgotten_eras {
    section.entry_sizes = Packed([])
    section.chains = Packed([])
    @forgotten_sections += 1
  }
}

proof fn one_more_era(eras: [OldIds], next: OldIds, era: Int, id: Int) {
  require 0 <= era <= eras.size
  decreases eras.size - era
  claim fate(eras + [next], era, id) == (next.now(fate(eras, era, id)) else nobody)

  if era < eras.size {
    one_more_era(eras, next, era + 1, eras[era].now(id) else nobody)
  }
}

pub proof fn nobody_stays(history: History, era: Int) {
  decreases max(history.all_eras.size - era, 0)
  claim fate(history.all_eras, era, nobody) == nobody

  if era < history.all_eras.size { nobody_stays(history, era + 1) }
}
