// The last stage of recovery, which runs each share of a plan on a thread of its own.
//
// A thread starts with its own records, all 0, and goes through the log in order. It applies the
// results, reruns its own commands and skips the rest. So its records go stale, but only while
// another chain owns them, and its commands never read those. That's why each command sees what it
// first saw, with no locks and no old versions kept.

import hint
import parallel

import ./commands { Command }
import ./entries
import ./journal { Damage }
import ./plans { Plan, Share }
import ./skimming { Batch }
import ./spans { Span }

// A thread skips the results for each page of records that it never reads.
const page_size = 512

pub fn recover_records(log: [u8], plan: Plan) -> List<Int> fails Damage {
  // The other threads hand over only what they own, so that their records are freed as they finish.
  var outcomes = parallel.filled_by(plan.shares.size, index => {
    records = replay_share(log, plan, index, (_, _) => {})
    if index == 0 { records } else { gather(records, plan.shares[index].owned) }
  })

  var records = replace(edit outcomes[0], [])
  for index in 1..outcomes.size {
    scatter(outcomes[index], plan.shares[index].owned, edit records)
  }

  records
}

// Returns records that are right wherever the share owns them, and for the first share also
// wherever no chain does. `watch` gets each command's offset, and the records that it's to run on.
pub simd fn replay_share(log: [u8], plan: Plan, index: Size, watch: fn(Size, [Int])) -> List<Int>
    fails Damage {
  var records = List.filled(plan.record_count, 0)
  var is_wanted = List.filled(plan.record_count.ceil_div(page_size), index == 0)
  if index != 0 { mark_pages_read(log, plan, index, edit is_wanted) }

  var batch = Batch {}
  plan.each_section(
    index,
    all_offsets => for offsets in all_offsets.chunks(skimming.batch_size) {
      batch.decode(log, offsets)
      for at, offset in offsets {
        // The store logs a command only once it has succeeded.
        {
          if batch.transfer(at) is some((from, to, amount)) {
            watch(offset, records)
            commands.transfer(edit records, from, to, amount)
          } else {
            replay_entry(log, offset, is_wanted, edit records, watch)
          }
        } catch _ {
          fail Damage.bad_entry(journal.header_size + offset)
        }
      }
    },
  )

  records
}

fn replay_entry(
  log: [u8],
  offset: Size,
  is_wanted: [Bool],
  edit records: [Int],
  watch: fn(Size, [Int]),
) {
  hint.no_inline()
  entry = entries.reread(log, offset, records.size, run => {
    if is_wanted[run.span.start / page_size..run.span.end.ceil_div(page_size)].has(true) {
      run.apply(edit records)
    }
  })

  if entry is some(command) {
    watch(offset, records)
    command.run(edit records)
  }
}

fn mark_pages_read(log: [u8], plan: Plan, index: Size, edit is_read: [Bool]) {
  plan.each_section(index, offsets => {
    for offset in offsets {
      command = entries.reread(log, offset, plan.record_count, _ => {}) else continue
      for span in command.reads() {
        is_read[span.start / page_size..span.end.ceil_div(page_size)].fill(true)
      }
    }
  })
}

fn gather(records: [Int], owned: [Span]) -> List<Int> {
  var values = List<Int>()
  values.reserve(owned.sum(span => span.size()))
  for span in owned { values.extend(records[span.start..span.end]) }
  values
}

fn scatter(values: [Int], owned: [Span], edit records: [Int]) {
  var at = 0
  for span in owned {
    records[span.start..span.end].copy_from(values[at..at + span.size()])
    at += span.size()
  }
}
