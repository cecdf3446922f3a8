// The second stage of recovery. It goes through the log a section at a time, without running
// anything, and finds its chains just as the store did.

must only panic explicitly

import ./chains { Chains }
import ./damages { BadEntry }
import ./histories { History, Section }
import ./outlines { Counts, Outline, Outliner, SoundOutline, counts_of }
import ./owners { nobody }
import ./packing { Packed }
import ./policy { Settings }
import ./skimming { Ends, split }
import ./spans { Span }

// A section's outline should stay in the processor's cache.
pub const usual_section_size = 4000

// The two threads wait for each other after half this many sections.
const pipeline_size = 16

pub type Survey {
  pub readonly chains: Chains,
  // How many entries it has been through, of any kind, and how many of them were bare cuts.
  pub readonly entry_count: Size = 0,
  pub readonly bare_cut_count: Size = 0,
  pub readonly history: History = History(),
  was_lowered: Bool,
  // How far through the log it has come.
  end: Size = 0,
}
  claim @history.entries_in_era <= @end and @history.leads_to(@chains)
  claim @bare_cut_count <= @entry_count <= @end

// If the chain limit `was_lowered`, the log doesn't say what it was before. So this then allows any
// chain, and the caller has to check those that are left.
pub fn Survey.new(
  log: [u8],
  settings: Settings,
  uses_two_threads: Bool = false,
  section_size: Size = usual_section_size,
  was_lowered: Bool = false,
) -> Survey fails BadEntry {
  claim if succeeds {
    result.chains.limit == (if was_lowered { Int.max_value() } else { settings.chain_limit })
      and result.chains.all_records.end == settings.record_count
  }

  limit = if was_lowered { Int.max_value() } else { settings.chain_limit }
  var survey = Survey { chains: Chains(settings.record_count, limit), was_lowered }
  var outliner = Outliner(settings.record_count, section_size), joined = List<Int>()
  if uses_two_threads {
    var ring = List.filled(pipeline_size, SoundOutline())
    _ = ring.pipeline(
      Int.max_value(),
      (_, edit outline) => outliner.next(log, edit outline),
      (_, edit outline) => survey.add(outline, edit joined),
    )
  } else {
    var outline = SoundOutline()
    while outliner.next(log, edit outline) { survey.add(outline, edit joined) }
  }

  survey
}

pub fn Survey.into_parts(take self) -> (Chains, History) { (take @chains, take @history) }

fn section_is_astray() -> never { panic("sections come in order, from the same log") }

// `scratch` is a parameter only so that its memory is reused.
simd fn Survey.add(edit self, next: SoundOutline, edit scratch: List<Int>) fails BadEntry {
  claim @chains.limit == old @chains.limit and @chains.all_records == old @chains.all_records

  // The count of logged values would have to pass 2^56.
  claim never panics except [section_is_astray, Outline.logged_values]

  outline = next.outline
  if outline.start != @end or next.record_count != @chains.all_records.end { section_is_astray() }
  proof sum_bounds(outline.entry_sizes, size => size, 1, Int.max_value())

  scratch.grow_to(outline.entry_sizes.size, nobody)
  edit joined = scratch[..outline.entry_sizes.size]
  var done: Size = 0, transfers: Size = 0, pairs: Size = 0, commands: Size = 0, cuts: Size = 0
  var reach_start = joined.size, reach_end = 0, bare_cuts: Size = 0
  for at, item in outline.items {
    invariant counts_of(outline.items[..at])
      == Counts { entries: done, transfers, pairs, commands, spans: cuts }

    proof outlines.first_items_take_less(outline.items, at + 1)
    match item {
      :transfers(count) => {
        ends = outline.transfers[transfers..transfers + count]
        (added, reaches) = add_transfers(edit @chains, ends, edit joined[done..done + count])
        if reaches {
          (reach_start, reach_end) = (min(reach_start, done), done + count)
        }

        transfers += count
        done += added
        if added < count { break }
      }
      :pairs(count) => {
        for ends in outline.pairs[pairs..pairs + count] {
          (first, second) = split(ends)
          @chains.cut(Span.single(first))
          @chains.cut(Span.single(second))
          joined[done] = nobody
          done += 1
        }

        pairs += count
      }
      :command => {
        (reach_start, reach_end) = (min(reach_start, done), done + 1)
        joined[done] = @chains.try_add(outline.commands[commands]) else break
        commands += 1
        done += 1
      }
      :results(count) | :bare_cut(count) => {
        if item is :bare_cut(_) {
          if not @was_lowered { break }
          bare_cuts += 1
        }

        for span in outline.spans[cuts..cuts + count] { @chains.cut(span) }
        joined[done] = nobody
        cuts += count
        done += 1
      }
    }
  }

  if done < joined.size or outline.is_cut_short { fail BadEntry { offset: next.offset_of(done) } }

  @entry_count += done
  @bare_cut_count += bare_cuts
  @end = outline.end
  @history.add(edit @chains, done, Section {
    era: @history.eras.size,
    start: outline.start,
    end: outline.end,
    logged_values: outline.logged_values(),
    records_logged: outline.records_logged,
    entry_sizes: Packed(outline.entry_sizes),
    chains: Packed(joined),
    reaching: Span(min(reach_start, reach_end), reach_end),
  })
}

// Notes the chain that each transfer joins. It returns how many there were room for, and whether
// any had a record with no owner. The two usual cases have loops of their own, which fit in
// registers.
inline fn add_transfers(
  edit chains: Chains,
  transfers: [Ends],
  edit joined: [Int],
) -> (Size, Bool) {
  claim result.0 <= transfers.size
  proved require every ends in transfers { skimming.are_within(ends, chains.all_records.end) }
  require joined.size == transfers.size
  claim never panics

  var done: Size = 0, reaches = false
  while done < transfers.size {
    invariant done <= transfers.size

    (from, to) = split(transfers[done])
    if chains.try_add_inner_transfer(from, to) is some(chain) {
      joined[done] = chain
      done += 1 + add_inner_transfers(edit chains, transfers[done + 1..], edit joined[done + 1..])
      continue
    }

    unowned = Int(not chains.is_owned(from)) + Int(not chains.is_owned(to))
    reaches |= unowned > 0
    joined[done] = chains.try_add_transfer(from, to) else break
    done += 1
    if unowned == 2 {
      done += add_lone_transfers(edit chains, transfers[done..], edit joined[done..])
    }
  }

  (done, reaches)
}

simd fn add_inner_transfers(edit chains: Chains, transfers: [Ends], edit joined: [Int]) -> Size {
  claim result <= transfers.size
  proved require every ends in transfers { skimming.are_within(ends, chains.all_records.end) }
  require joined.size == transfers.size
  claim never panics

  for at, ends in transfers {
    (from, to) = split(ends)
    joined[at] = chains.try_add_inner_transfer(from, to) else return at
  }

  transfers.size
}

simd fn add_lone_transfers(edit chains: Chains, transfers: [Ends], edit joined: [Int]) -> Size {
  claim result <= transfers.size
  proved require every ends in transfers { skimming.are_within(ends, chains.all_records.end) }
  require joined.size == transfers.size
  claim never panics

  for at, ends in transfers {
    (from, to) = split(ends)
    joined[at] = chains.try_add_lone_transfer(from, to) else return at
  }

  transfers.size
}
