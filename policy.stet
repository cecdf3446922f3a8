// A store's settings, and how they weigh the log's size against the time to replay it.

import ./chains { Steps }

// A List has no room for more.
pub type RecordCount = Int where 0 <= it <= 1 << 48

pub type StepsPerByte = Int where it >= 1

pub type LogLimit = Int where it >= 0

pub data Settings {
  record_count: RecordCount,
  // The most that any one chain may cost to rerun. With 0, everything is logged as results.
  chain_limit: Steps,
  // How many steps of replay it's worth to keep one byte out of the log.
  steps_per_byte: StepsPerByte = 32,
  // The most bytes of log to keep. A sync that would leave more takes a checkpoint instead.
  log_limit: LogLimit? = none,
}

// The size in bytes up to which a transaction's results are better to log than its command.
internal fn Settings.max_results_size(self, command_size: Size, cost: Steps) -> Int {
  // Results are better exactly if the bytes that the command would save aren't worth its cost.
  claim every results_size: Size {
    (results_size <= result) == ((results_size - command_size) * @steps_per_byte < cost)
  }

  command_size + cost.ceil_div(@steps_per_byte) - 1
}

// The fewest bytes that a command has to save, to be worth this cost.
internal fn Settings.least_saving(self, cost: Steps) -> Int { @max_results_size(0, cost) + 1 }
