// The third stage of recovery, which drops what has been overwritten, and deals the chains that are
// left out to threads.

import ./chains { Chain, Chains, OldIds }
import ./histories { History, Section, fate }
import ./outlines { Outline }
import ./owners { nobody }
import ./packing { Packed }
import ./record_sets { RecordSet }
import ./spans { Span }

pub type ThreadCount = Int where it >= 1

// The runtime never has more threads than this, and each share costs a pass over the log's results.
const max_shares = 256

// One thread's work, which is a number of whole chains.
pub data Share {
  // The records that those chains own at the end of the log, in ascending order.
  owned: List<Span> = [],
}

pub data Plan {
  record_count: Size,
  // The sections that have anything to replay.
  sections: List<Section>,
  // For each era, the share that reruns each of its chains.
  share_of: List<List<u16>>,
  // There's at least one. The first also recovers all the records that no chain owns.
  shares: List<Share>,
}

const no_share: u16 = max_shares

// Results are for every share.
const every_share: u16 = max_shares + 1

// The chains and the history come from a survey of this log.
pub fn Plan.new(log: [u8], chains: Chains, take history: History, threads: ThreadCount) -> Plan {
  require history.sections.all(section => section.end <= log.size)
  proved require history.leads_to(chains)

  claim 1 <= result.shares.size <= threads

  // Each chain that's needed goes whole to one share, and no other chain goes to any.
  claim result.share_of.size == history.eras.size + 1
  claim every id in 1..chains.id_count() {
    share = result.share_of[history.eras.size].get(id) else every_share
    result.share_of[history.eras.size].get(chains.root_of(id)) == share
      and if chains.is_needed(chains.root_of(id)) {
        share < result.shares.size
      } else {
        share == no_share
      }
  }

  // No section with a command to rerun is left out.
  claim every section in history.sections {
    if reruns_any(section, result.share_of) { result.sections.has(section) }
  }

  // An id from an earlier era goes wherever the chain that it became does.
  claim every era in 0..history.eras.size {
    follows_fates(result.share_of[era], history, era, result.share_of[history.eras.size])
  }

  needed = chains.needed()
  alone = share_tables(chains, history, [needed.map(chain => chain.id)])
  sections = live_sections(log, chains.all_records.end, history.take_sections(), alone)
  head_start = sections.sum(section => section.logged_values)

  // A thread for a lone chain would mostly repeat the first one's results, in records of its own.
  hands = deal(needed, if needed.size == 1 { 1 } else { min(threads, max_shares) }, head_start)
  share_of = share_tables(chains, history, hands)

  prove every era, row in share_of {
    every id, share in row {
      if share < no_share { alone[era].get(id) == 0 }
    }
  }

  shares = shares_of(chains, share_of[history.eras.size], hands.size)
  Plan { record_count: chains.all_records.end, sections, share_of, shares }
}

fn shares_of(chains: Chains, share_of: [u16], count: Size) -> List<Share> {
  claim result.size == count

  var shares = List.filled(count, Share {})
  chains.each_owned_span(chains.all_records, (span, chain) => {
    spans.push_joined(edit shares[share_of[chain]].owned, span)
  })

  shares
}

// Whether each of the current ids has the share whose hand has its chain.
spec fn follows_hands(share_of: [u16], chains: Chains, hands: [List<Size>]) -> Bool {
  share_of.size == chains.id_count()
    and share_of[nobody] == every_share
    and every id in 1..share_of.size {
      share_of.get(chains.root_of(id)) == share_of[id]
        and if is_dealt(hands, chains.root_of(id)) {
          share_of[id] < hands.size
        } else {
          share_of[id] == no_share
        }
    }
}

fn current_table(chains: Chains, hands: [List<Size>]) -> List<u16> {
  proved require hands.size <= max_shares and every hand in hands {
    every id in hand { id < chains.id_count() }
  }

  claim follows_hands(result, chains, hands)
  claim never panics

  var by_root = List.filled(chains.id_count(), no_share)
  for index, hand in hands {
    invariant every id, share in by_root {
      if is_dealt(hands[..index], id) { share < index } else { share == no_share }
    }

    for at, chain in hand {
      invariant every id, share in by_root {
        if is_dealt(hands[..index], id) or hand[..at].has(id) {
          share <= index
        } else {
          share == no_share
        }
      }

      by_root[chain] = u16(index)
    }
  }

  by_root[nobody] = every_share
  List.filled_by(by_root.size, id => by_root[chains.current_id(id)])
}

spec fn follows_fates(share_of: [u16], history: History, era: Int, current: [u16]) -> Bool {
  if history.eras.get(era) is some(none) { return share_of == [every_share, no_share] }
  share_of.size == (history.all_eras.get(era)?.count() else current.size)
    and share_of.first() == every_share
    and every id in 1..share_of.size {
      now = fate(history.all_eras, era, id)
      if now == nobody { share_of[id] == no_share } else { current.get(now) == share_of[id] }
    }
}

fn share_tables(chains: Chains, history: History, hands: [List<Size>]) -> List<List<u16>> {
  proved require hands.size <= max_shares and every hand in hands {
    every id in hand { id < chains.id_count() }
  }

  proved require history.leads_to(chains)
  claim result.size == history.eras.size + 1
    and follows_hands(result[history.eras.size], chains, hands)
  claim every era, share_of in result {
    follows_fates(share_of, history, era, result[history.eras.size])
  }

  claim never panics

  var tables = List<List<u16>>.filled(history.eras.size, [every_share, no_share])
  tables.push(current_table(chains, hands))
  spec current = tables[history.eras.size]
  for era in reverse 0..history.eras.size {
    invariant tables.size == history.eras.size + 1 and tables[history.eras.size] == current
    invariant every k in 0..era { tables[k] == [every_share, no_share] }
    invariant every k in era..tables.size { follows_fates(tables[k], history, k, current) }

    ids = history.eras[era] else continue
    tables[era] = earlier_table(ids, tables[era + 1])
    prove follows_fates(tables[era + 1], history, era + 1, current)
      and history.eras.get(era + 1) is not some(none)
    proof histories.nobody_stays(history, era + 1)
  }

  tables
}

fn earlier_table(ids: OldIds, later: [u16]) -> List<u16> {
  proved require later.size > nobody and ids.leads_below(later.size)
  claim result.size == ids.count() and every id, share in result {
    if ids.now(id) is some(now) { later.get(now) == share } else { share == no_share }
  }

  claim never panics

  var share_of = List.filled(ids.count(), no_share)
  for id, edit share in share_of {
    if ids.chain_now(id) is some(now) { share = later[now] }
  }

  share_of
}

// In an era that has been forgotten, this id stands for every chain.
const dead_chain = 1

fn restored(section: Section, outline: Outline) -> Section {
  var chains = List<Int>()
  for item in outline.items {
    match item {
      :transfers(count) => chains.grow_by(count, dead_chain)
      :pairs(count) => chains.grow_by(count, nobody)
      :command => chains.push(dead_chain)
      :results(_) | :bare_cut(_) => chains.push(nobody)
    }
  }

  Section { ..section, entry_sizes: Packed(outline.entry_sizes), chains: Packed(chains) }
}

spec fn reruns_any(section: Section, share_of: [List<u16>]) -> Bool {
  any chain in section.chains.values {
    share_of.get(section.era)?.get(chain) is some(share) and share < no_share
  }
}

// Leaves out each section that has no command to rerun, if all its results are overwritten by
// others before the next such command.
fn live_sections(
  log: [u8],
  record_count: Size,
  take sections: List<Section>,
  share_of: [List<u16>],
) -> List<Section> {
  claim every section in sections {
    if reruns_any(section, share_of) { result.has(section) }
  }

  var live = List<Section>(), outline = Outline {}, chains = List<Int>()

  // These are the records that are logged from here up to that command, and how many there could
  // be.
  var overwritten = RecordSet(record_count), most = 0
  while sections.pop() is some(section) {
    invariant sections.is_prefix_of(old sections)

    section.chains.unpack_into(edit chains)
    if chains.any(chain => share_of[section.era][chain] < no_share) {
      overwritten.clear()
      most = 0
    } else {
      before = overwritten.size
      most = max(most, section.records_logged)
      if section.logged_values == 0 or before == most { continue }
      outline.read(log[..section.end], record_count, section.start)
      outline.add_logged_to(edit overwritten)
      if overwritten.size == before { continue }
    }

    live.push(if chains.is_empty() { restored(section, outline) } else { section })
  }

  live.reverse()
  live
}

// Every entry of a section, or just those in its `reaching`.
pub type Extent = all | reaching

// Visits each section with the offsets in the log of its results and of one share's commands.
pub inline fn Plan.each_section<E>(self, share: Size, extent: Extent, visit: fn([Int]) fails E)
    fails E {
  var sizes = List<Int>(), chains = List<Int>()
  for section in @sections {
    if extent == :reaching and section.reaching.size() == 0 { continue }
    section.entry_sizes.unpack_into(edit sizes)
    section.chains.unpack_into(edit chains)
    Span { start, end } = if extent == :all { Span(0, sizes.size) } else { section.reaching }
    offset = section.start + sizes[..start].sum()
    count = pick_entries(
      offset,
      edit sizes[start..end],
      chains[start..end],
      @share_of[section.era],
      share,
    )
    visit(sizes[start..start + count])
  }
}

// The offsets of the results and of the share's commands, among a section's first `count` entries.
spec fn picked(
  start: Int,
  sizes: [Int],
  chains: [Int],
  share_of: [u16],
  share: Int,
  count: Int,
) -> List<Int> {
  if not 1 <= count <= min(sizes.size, chains.size) { return [] }
  earlier = picked(start, sizes, chains, share_of, share, count - 1)
  is_picked = share_of.get(chains[count - 1]) is some(its) and (its == share or its == every_share)
  if is_picked { earlier + [start + sizes[..count - 1].sum()] } else { earlier }
}

// Overwrites the first of the entries' sizes with the offsets of the share's entries, and returns
// how many it has.
fn pick_entries(
  start: Size,
  edit sizes: [Int],
  chains: [Int],
  share_of: [u16],
  share: Size,
) -> Size {
  require sizes.size == chains.size
  claim result <= sizes.size
    and sizes[..result] == picked(start, old sizes, chains, share_of, share, chains.size)

  var offset: Int = start, count = 0
  for at, chain in chains {
    invariant 0 <= count <= at
      and offset == start + (old sizes)[..at].sum()
      and sizes[at..] == (old sizes)[at..]

    size = sizes[at]
    sizes[count] = offset
    count += Int((share_of[chain] == share) | (share_of[chain] == every_share))
    offset += size
  }

  count
}

data Load { steps: i128, hand: Size }

// Gives each chain, costliest first, to the hand that has the least to do, and returns each hand's
// ids. The first hand already has `head_start` steps of work, and only it may get no chain.
fn deal(take needed: List<Chain>, max_hands: ThreadCount, head_start: Int) -> List<List<Size>> {
  claim 1 <= result.size <= max_hands
  claim every id: Size {
    is_dealt(result, id) == any chain in needed { chain.id == id }
  }

  var loads = Heap<Load>()
  loads.push(Load { steps: head_start, hand: 0 }, is_lighter)
  for hand in 1..max_hands { loads.push(Load { steps: 0, hand }, is_lighter) }

  var hands: List<List<Size>> = [[]]
  needed.sort_by_int(chain => chain.cost)
  for at, chain in reverse needed {
    invariant 1 <= hands.size <= max_hands and every load in loads.items() { load.hand < max_hands }
    invariant every id: Size {
      is_dealt(hands, id) == any k in at..needed.size { needed[k].id == id }
    }

    Load { steps, hand } = loads.peek() else panic("there's at least one hand")
    add_to_hand(edit hands, hand, chain.id)
    _ = loads.replace_first(Load { steps: steps + chain.cost, hand }, is_lighter)
  }

  hands
}

fn add_to_hand(edit hands: List<List<Size>>, hand: Size, chain: Size) {
  claim hands.size == max(old hands.size, hand + 1)
  claim every id: Size {
    is_dealt(hands, id) == (is_dealt(old hands, id) or id == chain)
  }

  hands.grow_to(hand + 1, [])
  hands[hand].push(chain)
}

spec fn is_dealt(hands: [List<Size>], id: Int) -> Bool {
  any hand in hands {
    any each in hand { each == id }
  }
}

fn is_lighter(a: Load, b: Load) -> Bool { (a.steps, a.hand) < (b.steps, b.hand) }
