// The third stage of recovery, which drops what has been overwritten, and deals the chains that are
// left out to threads.

import ./chains { Chain, Chains, OldIds }
import ./histories { History, Section }
import ./outlines { Outline }
import ./owners { nobody }
import ./packing { Packed }
import ./record_sets { RecordSet }
import ./spans { Span }

pub type ThreadCount = Int where it >= 1

// The runtime never has more threads than this, and each share costs a pass over the log's results.
const max_shares = 256

// One thread's work, which is a number of whole chains.
pub data Share {
  // The records that those chains own at the end of the log, in ascending order.
  owned: List<Span> = [],
}

pub data Plan {
  record_count: Size,
  // The sections that have anything to replay.
  sections: List<Section>,
  // For each era, the share that reruns each of its chains.
  share_of: List<List<u16>>,
  // There's at least one. The first also recovers all the records that no chain owns.
  shares: List<Share>,
}

const no_share: u16 = max_shares

// Results are for every share.
const every_share: u16 = max_shares + 1

// The chains and the history come from a survey of this log.
pub fn Plan.new(log: [u8], chains: Chains, take history: History, threads: ThreadCount) -> Plan {
  require history.sections.all(section => section.end <= log.size)

  needed = chains.needed()
  alone = share_tables(chains, history.eras, [needed.map(chain => chain.id)])
  sections = live_sections(log, chains.all_records.end, history.take_sections(), alone)
  head_start = sections.sum(section => section.logged_values)

  // A thread for a lone chain would mostly repeat the first one's results, in records of its own.
  hands = deal(needed, if needed.size == 1 { 1 } else { min(threads, max_shares) }, head_start)
  share_of = share_tables(chains, history.eras, hands)

  var shares = List.filled(hands.size, Share {})
  chains.each_owned_span(chains.all_records, (span, chain) => {
    spans.push_joined(edit shares[share_of[history.eras.size][chain]].owned, span)
  })

  Plan { record_count: chains.all_records.end, sections, share_of, shares }
}

fn share_tables(chains: Chains, eras: [OldIds?], hands: [List<Size>]) -> List<List<u16>> {
  var share_of = List.filled(chains.id_count(), no_share)
  share_of[nobody] = every_share
  for index, hand in hands {
    for chain in hand { share_of[chain] = u16(index) }
  }

  for id in 0..share_of.size { share_of[id] = share_of[chains.current_id(id)] }

  var tables: List<List<u16>> = [share_of]
  for era in reverse eras {
    later = tables[tables.size - 1]
    table: List<u16> = if era is some(ids) {
      List.filled_by(ids.count(), id => ids.chain_now(id).map(now => later[now]) else no_share)
    } else {
      [every_share, no_share]
    }

    tables.push(table)
  }

  tables.reverse()
  tables
}

// In an era that has been forgotten, this id stands for every chain.
const dead_chain = 1

fn restored(section: Section, outline: Outline) -> Section {
  var chains = List<Int>()
  for item in outline.items {
    match item {
      :transfers(count) => chains.grow_by(count, dead_chain)
      :pairs(count) => chains.grow_by(count, nobody)
      :command => chains.push(dead_chain)
      :results(_) => chains.push(nobody)
    }
  }

  Section { ..section, entry_sizes: Packed(outline.entry_sizes), chains: Packed(chains) }
}

// Leaves out each section that has no command to rerun, if all its results are overwritten by
// others before the next such command.
fn live_sections(
  log: [u8],
  record_count: Size,
  take sections: List<Section>,
  share_of: [List<u16>],
) -> List<Section> {
  var live = List<Section>(), outline = Outline {}, chains = List<Int>()

  // These are the records that are logged from here up to that command, and how many there could
  // be.
  var overwritten = RecordSet(record_count), most = 0
  while sections.pop() is some(section) {
    section.chains.unpack_into(edit chains)
    if chains.any(chain => share_of[section.era][chain] < no_share) {
      overwritten.clear()
      most = 0
    } else {
      before = overwritten.size
      most = max(most, section.records_logged)
      if section.logged_values == 0 or before == most { continue }
      outline.read(log[..section.end], record_count, section.start)
      outline.add_logged_to(edit overwritten)
      if overwritten.size == before { continue }
    }

    live.push(if chains.is_empty() { restored(section, outline) } else { section })
  }

  live.reverse()
  live
}

// Every entry of a section, or just those in its `reaching`.
pub type Extent = all | reaching

// Visits each section with the offsets in the log of its results and of one share's commands.
pub inline fn Plan.each_section<E>(self, share: Size, extent: Extent, visit: fn([Int]) fails E)
    fails E {
  var sizes = List<Int>(), chains = List<Int>()
  for section in @sections {
    if extent == :reaching and section.reaching.size() == 0 { continue }
    section.entry_sizes.unpack_into(edit sizes)
    section.chains.unpack_into(edit chains)
    Span { start, end } = if extent == :all { Span(0, sizes.size) } else { section.reaching }
    offset = section.start + sizes[..start].sum()
    count = pick_entries(
      offset,
      edit sizes[start..end],
      chains[start..end],
      @share_of[section.era],
      share,
    )
    visit(sizes[start..start + count])
  }
}

// Overwrites the first of the entries' sizes with the offsets of the share's entries, and returns
// how many it has.
fn pick_entries(
  start: Size,
  edit sizes: [Int],
  chains: [Int],
  share_of: [u16],
  share: Size,
) -> Size {
  require sizes.size == chains.size

  var offset: Int = start, count = 0
  for at, chain in chains {
    size = sizes[at]
    sizes[count] = offset
    count += Int((share_of[chain] == share) | (share_of[chain] == every_share))
    offset += size
  }

  count
}

data Load { steps: i128, hand: Size }

// Gives each chain, costliest first, to the hand that has the least to do, and returns each hand's
// ids. The first hand already has `head_start` steps of work, and only it may get no chain.
fn deal(take needed: List<Chain>, max_hands: ThreadCount, head_start: Int) -> List<List<Size>> {
  var loads = Heap<Load>()
  loads.push(Load { steps: head_start, hand: 0 }, is_lighter)
  for hand in 1..max_hands { loads.push(Load { steps: 0, hand }, is_lighter) }

  var hands: List<List<Size>> = [[]]
  needed.sort_by_int(chain => chain.cost)
  for chain in reverse needed {
    Load { steps, hand } = loads.peek() else panic("there's at least one hand")
    hands.grow_to(hand + 1, [])
    hands[hand].push(chain.id)
    _ = loads.replace_first(Load { steps: steps + chain.cost, hand }, is_lighter)
  }

  hands
}

fn is_lighter(a: Load, b: Load) -> Bool { (a.steps, a.hand) < (b.steps, b.hand) }
