// Checks that recovery really hands chains to other threads, which its records can't show. It
// compares this thread's CPU time, since a busy machine would upset the time on the clock.

import cores
import io
import tasks
import unix { Process }

import chainlog { Settings, SimulatedDisk, Span, Store, ThreadCount }

const chain_count = 4

// Each of these takes about half a second.
const rounds = 100_000_000

fn own_nanos_to_recover(disk: SimulatedDisk, threads: ThreadCount) -> Int {
  start = Process.read_clock(:thread)
  _ = Store.recover(disk, threads)
  Process.read_clock(:thread) - start
}

data NotSpread { nanos_alone: Int, nanos_with_help: Int }
data WrongRecords {}

fn main() {
  if cores.count() < chain_count {
    path = Env.get("SKIP_FILE") else return
    io.save("{path}", "it needs a core for each chain")
    return
  }

  var store = Store(Settings { record_count: chain_count, chain_limit: 2 * rounds })
  for record in 0..chain_count {
    _ = store.execute(:digest(Span.single(record), rounds, record), prefer: :command)
  }

  store.sync()
  nanos_alone = own_nanos_to_recover(store.disk(), 1)
  nanos_with_help = own_nanos_to_recover(store.disk(), chain_count)

  // It should be a quarter, but this thread takes a second chain if another is slow to start.
  if nanos_with_help > nanos_alone * 2 / 3 { fail NotSpread { nanos_alone, nanos_with_help } }

  // An isolated task gets no other threads, as README.md says, so this one replays every share.
  disk = store.disk()
  records = tasks.isolated(() => Store.recover(disk, chain_count).records)
  if records != store.records { fail WrongRecords {} }
}
