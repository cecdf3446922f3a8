// The last stage of recovery, which runs each share of a plan on a thread of its own.
//
// A thread starts with its own records, all 0, and goes through the log in order. It applies the
// results, reruns its own commands and skips the rest. So its records go stale, but only while
// another chain owns them, and its commands never read those. That's why each command sees what it
// first saw, with no locks and no old versions kept.

import parallel

import ./damages { BadEntry }
import ./entries
import ./plans { Plan }
import ./skimming { Batch }
import ./spans { Span }
import ./workspaces { Workspace, page_size }

// A forged command, since the store logs one only once it has succeeded.
pub data Overflow { offset: Size }

// What a thread hands over.
data Outcome { values: List<Int> = [], overflow_offset: Size? = none }

pub fn recover_records(log: [u8], plan: Plan) -> List<Int> fails BadEntry {
  claim if succeeds { result.size == plan.record_count }

  var outcomes = parallel.filled_by(plan.shares.size, index => outcome_of(log, plan, index))

  // The earliest is reported, whichever share met it, since that's where one thread would stop.
  if outcomes.filter_map(outcome => outcome.overflow_offset).min() is some(offset) {
    fail BadEntry { offset }
  }

  var records = outcomes[0].values.take()
  if records.size != plan.record_count { panic("the first share has every page") }
  for index in 1..outcomes.size {
    scatter(outcomes[index].values, plan.shares[index].owned, edit records)
  }

  records
}

fn outcome_of(log: [u8], plan: Plan, index: Size) -> Outcome {
  workspace = replay_share(log, plan, index, (_, _) => {}) catch overflow {
    return Outcome { overflow_offset: overflow.offset }
  }

  // The other threads hand over only what they own, so that their records are freed as they finish.
  if index == 0 { return Outcome { values: workspace.into_values() } }
  Outcome { values: workspace.keep_only(plan.shares[index].owned) }
}

// Returns records that are right wherever the share owns them, and for the first share also
// wherever no chain does. `watch` gets each command's offset, and the records that it's to run on.
pub fn replay_share(log: [u8], plan: Plan, index: Size, watch: fn(Size, Workspace)) -> Workspace
    fails Overflow {
  var workspace = Workspace(plan.record_count, pages_used(log, plan, index)), batch = Batch {}
  plan.each_section(index, :all, all_offsets => {
    for offsets in all_offsets.chunks(skimming.batch_size) {
      batch.decode(log, offsets)
      var done: Size = 0
      while done < offsets.size {
        before = done
        done = replay_transfers(batch, offsets, done, edit workspace, watch)
        done += replay_pairs(log, offsets[done..], plan.record_count, edit workspace)
        if done == before {
          replay_entry(log, offsets[done], plan.record_count, edit workspace, watch)
          done += 1
        }
      }
    }
  })

  workspace
}

// Replays a batch's entries from `start` on, and returns the first that isn't a decoded transfer.
inline fn replay_transfers(
  batch: Batch,
  offsets: [Int],
  start: Size,
  edit workspace: Workspace,
  watch: fn(Size, Workspace),
) -> Size fails Overflow {
  for at in start..offsets.size {
    (from, to, amount) = batch.transfer(at) else return at
    watch(offsets[at], workspace)
    workspace.transfer(from, to, amount) catch _ { fail Overflow { offset: offsets[at] } }
  }

  offsets.size
}

// Applies entries for as long as they're results for two records, and returns how many were.
inline fn replay_pairs(
  log: [u8],
  offsets: [Int],
  record_count: Size,
  edit workspace: Workspace,
) -> Size {
  for at, offset in offsets {
    (first, second) = skimming.read_pair(log, offset, record_count) else return at
    workspace.set(first.record, first.value)
    workspace.set(second.record, second.value)
  }

  offsets.size
}

fn replay_entry(
  log: [u8],
  offset: Size,
  record_count: Size,
  edit workspace: Workspace,
  watch: fn(Size, Workspace),
) fails Overflow {
  command = entries.reread(log, offset, record_count, run => workspace.apply(run)) else return
  watch(offset, workspace)
  workspace.run(command) catch _ { fail Overflow { offset } }
}

fn pages_used(log: [u8], plan: Plan, index: Size) -> List<Bool> {
  var is_used = List.filled(plan.record_count.ceil_div(page_size), index == 0)
  if index == 0 { return is_used }

  plan.each_section(index, :reaching, offsets => {
    for offset in offsets {
      command = entries.reread(log, offset, plan.record_count, _ => {}) else continue
      for footprint in [command.reads(), command.writes()] {
        for span in footprint {
          for page in span.start / page_size..span.end.ceil_div(page_size) { is_used[page] = true }
        }
      }
    }
  })

  is_used
}

fn scatter(values: [Int], owned: [Span], edit records: [Int]) {
  var at = 0
  for span in owned {
    records[span.start..span.end].copy_from(values[at..at + span.size()])
    at += span.size()
  }
}
