// Tampers with a log that's long enough for several threads to read, gives it good checksums, and
// recovers it on real threads. Any number of them has to refuse it alike, or recover it alike.

import crc { crc32c }
import random { Rng }

import chainlog { Command, Form, Settings, SimulatedDisk, Span, Store }

const header_size = 48
const branch_size = 700
const record_count = 30 * branch_size

// The forgery allows longer chains than the store did, or nearly every change would be refused.
const first_limit = 10_000
const forged_limit = 1_000_000

fn random_command(edit rng: Rng) -> Command {
  start = rng.below(record_count).round_down(branch_size)
  branch = Span(start, start + branch_size)
  record = start + rng.below(branch_size)
  match rng.below(1000) {
    0..=4 => :scale(branch, 101, 100)
    5 | 6 => :add(branch, 25)
    7 => :fill(branch, 1000)
    8 => :sort(branch)
    9 => :sum(Span(start, start + 5), rng.below(record_count))
    10 => :duplicate(Span(start, start + 50), rng.below(record_count - 50))
    else => :transfer(record, start + rng.below(branch_size), rng.below(10_000))
  }
}

// A disk's bytes, and where each of its entries starts.
fn honest_file(edit rng: Rng) -> (List<u8>, List<Int>) {
  var store = Store(Settings { record_count, chain_limit: first_limit }), starts = List<Int>()
  for done in 0..100_000 {
    starts.push(header_size + store.log_size())
    prefer = if done / 20_000 == 2 { some(Form.results) } else { none }
    _ = store.execute(random_command(edit rng), prefer)
  }

  store.sync()
  (store.disk().bytes, starts)
}

fn tampered(file: [u8], starts: [Int], edit rng: Rng) -> SimulatedDisk {
  // This drops or repeats a stretch of whole entries.
  var bytes =
    concat([file[..starts[rng.below(starts.size)]], file[starts[rng.below(starts.size)]..]])
  for _ in 0..rng.below(4) {
    bytes[header_size + rng.below(bytes.size - header_size)] ^= u8(1) << rng.below(8)
  }

  bytes.store_le64(16, forged_limit)
  bytes.store_le64(32, u64(bytes.size - header_size))
  bytes.store_le32(40, crc32c(0, bytes[header_size..]))
  bytes.store_le32(44, crc32c(0, bytes[..44]))
  SimulatedDisk(bytes)
}

type Outcome = recovered(records: List<Int>, transactions: Int, costs: List<Int>) | refused(Int)

fn outcome(disk: SimulatedDisk, threads: Int) -> Outcome {
  store = Store.recover(disk, threads) catch :bad_entry(at) { return :refused(at) }
  :recovered(store.records, store.transactions, store.chain_costs().map(cost => Int(cost)))
}

data ThreadsDisagree { forgery: Int, threads: Int }
data Lopsided { recovered: Int }

fn main() {
  var rng = random.new(1), recovered = 0
  (file, starts) = honest_file(edit rng)
  for forgery in 0..60 {
    disk = tampered(file, starts, edit rng)
    alone = outcome(disk, 1)
    for threads in [2, 3, 8] {
      if outcome(disk, threads) != alone { fail ThreadsDisagree { forgery, threads } }
    }

    recovered += Int(alone is not :refused(_))
  }

  if not 15 <= recovered <= 55 { fail Lopsided { recovered } }
}
