// Runs the stages of recovery in order, and checks what no one stage can.
//
// A survey finds the chains in the entries, a plan deals them to threads, and a replay runs them.
// Those stages treat a checkpoint like any other results, so their `log` starts with it.

import parallel

import ./chains { Chains }
import ./damages { BadEntry, Damage }
import ./entries
import ./journal { Journal }
import ./plans { Plan, ThreadCount }
import ./replay
import ./surveys { Survey }

pub data Recovered { records: List<Int>, transactions: Size, chains: Chains }

// Fewer bytes of entries than this are read before other threads would get going.
pub const least_shared_size = 256 * 1024

// These affect only the speed. Tests change them, so that a short log takes a long one's paths.
pub data Tuning { section_size: Size = surveys.usual_section_size, shares_any_size: Bool = false }

// Rebuilds a store's contents from a journal that has just been opened.
pub fn recover(opened: Journal, threads: ThreadCount, tuning: Tuning = Tuning {}) -> Recovered
    fails Damage {
  claim if succeeds and opened.matches_disk() { opened.is_intact() }
  claim if succeeds {
    result.chains.limit == opened.settings().chain_limit
      and result.chains.all_records.end == result.records.size
  }

  claim never (fails :not_a_log)

  survey = verified_survey(opened, threads, tuning)
  check_checkpoint(opened)
  transactions = count_transactions(opened, survey)
  var (chains, history) = survey.into_parts()

  // If the limit was lowered, the survey allowed any chain, so those to be rerun are checked here.
  limit = opened.settings().chain_limit
  if not chains.are_within(limit) { fail :bad_header }

  plan = Plan(opened.entries_on_disk(), chains, history, threads)
  records = replay.recover_records(opened.entries_on_disk(), plan) catch bad {
    fail opened.damage_at(bad)
  }

  chains.set_limit(limit)
  Recovered { records, transactions, chains }
}

// Checks the entries' checksum and surveys them, at the same time if that's worth another thread.
fn verified_survey(opened: Journal, threads: ThreadCount, tuning: Tuning) -> Survey fails Damage {
  claim if succeeds and opened.matches_disk() { opened.is_intact() }

  // A survey takes memory for each record, so it starts early only if the entries are as large.
  is_large = opened.entries_on_disk().size >= max(least_shared_size, opened.settings().record_count)
  if threads == 1 or not (is_large or tuning.shares_any_size) {
    opened.verify()
    return survey_of(opened, tuning, uses_two_threads: false)
  }

  // The survey stays on this thread, so that later work can reuse the memory that it frees. Its
  // failure is held back, since a bad checksum is what explains a bad entry.
  var damage = Damage.bad_checksum
  (survey, _) = parallel.both_complete(
    () => some(survey_of(opened, tuning, uses_two_threads: threads > 2)) catch found {
      damage = found
      none
    },
    () => opened.verify(),
  )

  survey else fail damage
}

fn survey_of(opened: Journal, tuning: Tuning, uses_two_threads: Bool) -> Survey fails Damage {
  Survey(
    opened.entries_on_disk(),
    opened.settings(),
    uses_two_threads,
    tuning.section_size,
    opened.was_lowered(),
  ) catch bad {
    fail opened.damage_at(bad)
  }
}

// The bytes that the header calls the checkpoint have to be exactly one entry, of results.
fn check_checkpoint(opened: Journal) fails Damage {
  entry = opened.entries_on_disk()[..opened.checkpoint().size]
  if entry.size > 0 and not entries.is_results(entry, opened.settings().record_count) {
    fail opened.damage_at(BadEntry { offset: 0 })
  }
}

// Each entry is a transaction, apart from bare cuts and the checkpoint, which has its own count.
fn count_transactions(opened: Journal, survey: Survey) -> Size fails Damage {
  checkpoint = opened.checkpoint()
  in_log = survey.entry_count - survey.bare_cut_count - Int(checkpoint.size > 0)
  Size.of(checkpoint.transactions + in_log) else fail :bad_header
}
