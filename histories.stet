// What a survey keeps about the sections that it has been through.
//
// Chains get new ids each time that they're compacted, which ends an era. Once every chain of an
// era is dead, its commands will never be rerun, so most of what's known about them is forgotten.

import ./chains { Chains, OldIds }
import ./packing { Packed }
import ./spans { Span }

pub data Section {
  // Its bytes in the log.
  start: Size,
  end: Size,
  logged_values: Size,
  // How many different records have a value in this section or an earlier one.
  records_logged: Size,
  era: Size,
  // These two are empty if its era has been forgotten.
  entry_sizes: Packed,
  // The chain that each entry joined, by its id in that era, or nobody for results.
  chains: Packed,
  // Outside this range of its entries, a command touches only records that its chain already owns.
  reaching: Span,
}

pub type History {
  pub sections: List<Section> = [],
  // The ids of each era that has ended, or none if it has been forgotten.
  pub readonly eras: List<OldIds?> = [],
  // The era in which each chain began, for the ids that came from the latest compaction.
  births: List<Size> = [],
  entries_in_era: Size = 0,
  forgotten_sections: Size = 0,
}

pub fn History.new() -> History { History {} }

// Adds a section whose entries have just been added to the chains.
pub fn History.add(edit self, edit chains: Chains, entry_count: Size, take section: Section) {
  @sections.push(section)
  @entries_in_era += entry_count

  // A section takes about a word for every four entries.
  if chains.is_crowded(other_words: @entries_in_era / 4) { @end_era(edit chains) }
}

fn History.end_era(edit self, edit chains: Chains) {
  old_ids = chains.compact()
  var births = List<Size>.filled(chains.id_count(), @eras.size)
  for id in 1..@births.size {
    if old_ids.chain_now(id) is some(now) { births[now] = min(births[now], @births[id]) }
  }

  @eras.push(old_ids)
  @forget_before(births[1..].min() else @eras.size)
  @births = births
  @entries_in_era = 0
}

fn History.forget_before(edit self, era: Size) {
  for edit section in @sections[@forgotten_sections..] {
    if section.era >= era { return }
    @eras[section.era] = none
    section.entry_sizes = Packed([])
    section.chains = Packed([])
    @forgotten_sections += 1
  }
}
