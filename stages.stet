// Runs the stages of recovery as `Store.recover` does, but in sections of any size, for tests.
//
// It isn't in a .tests file, because `stet test` damages the bytes that a test passes to other
// code. They have to be damaged before the first stage, since the later ones rely on its checks.

import ./journal { BadEntry }
import ./plans { Plan, ThreadCount }
import ./policy { Settings }
import ./replay
import ./surveys { Survey }

// Returns the log's survey and its records.
pub fn recover(
  log: [u8],
  settings: Settings,
  threads: ThreadCount,
  section_size: Size,
  was_lowered: Bool,
) -> (Survey, List<Int>) fails BadEntry {
  survey = Survey(log, settings, uses_two_threads: threads > 2, section_size, was_lowered)
  records = replay.recover_records(log, Plan(log, survey.chains, survey.history, threads))
  (survey, records)
}
