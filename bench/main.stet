// Times a store of a million records on several workloads, with each way of logging them.

import random { Rng }
import unicode

import chainlog { Command, Form, Settings, SimulatedDisk, Span, Steps, Store, ThreadCount }

const record_count = 1_000_000
const partition_size = 10_000

table Workload | transactions: Size {
  wide         | 20_000
  slow         | 2000
  small        | 3_000_000
  mixed        | 100_000
}

table Logging | prefer: Form? | chain_limit: Steps {
  results     | :results      | 0
  commands    | :command      | Int.max_value()
  adaptive    | none          | 1_000_000
}

fn next_command(workload: Workload, edit rng: Rng) -> Command {
  start = rng.below(record_count / partition_size) * partition_size
  partition = Span(start, start + partition_size)
  wide = Command.add(partition, 1 + rng.below(1000))
  slow = Command.digest(Span(start, start + 10), 200_000, start)
  from = start + rng.below(partition_size)
  match workload {
    :wide => wide
    :slow => slow
    :small => :transfer(from, rng.below(record_count), 1 + rng.below(1000))
    :mixed => match rng.below(100) {
      0 => slow
      1..=2 => :sort(Span(start + 1, partition.end))
      3..=5 => :scale(partition, 99, 100)
      6..=20 => wide
      21 => :transfer(from, rng.below(record_count), 50)
      else => :transfer(from, start + rng.below(partition_size), 50)
    }
  }
}

fn measure(workload: Workload, logging: Logging) -> List<Text> {
  var rng = random.new(1)
  commands = List.filled_by(workload.transactions, _ => next_command(workload, edit rng))

  var store = Store(Settings { record_count, chain_limit: logging.chain_limit })
  start = Clock.monotonic()
  for index, command in commands {
    _ = store.execute(command, logging.prefer)
    if index % 100 == 99 { store.sync() }
  }

  store.sync()
  running = time_since(start)
  [
    workload.name,
    logging.name,
    store.log_size().with_commas(),
    (store.chain_costs().max() else 0).with_commas(),
    running,
    time_recovery(store.disk(), 1, store.records),
    time_recovery(store.disk(), 4, store.records),
  ]
}

fn time_recovery(take disk: SimulatedDisk, threads: ThreadCount, expected: [Int]) -> Text {
  start = Clock.monotonic()
  recovered = Store.recover(disk, threads)
  time = time_since(start)
  if recovered.records != expected { panic("recovery changed the records") }
  time
}

fn time_since(start: MonotonicTime) -> Text { "{(Clock.monotonic() - start).ms()} ms" }

fn main() {
  var rows: List<List<Text>> = [
    ["workload", "logging", "log bytes", "longest chain", "running", "recovery", "on 4 threads"],
  ]

  for workload in Workload.all {
    for logging in Logging.all { rows.push(measure(workload, logging)) }
  }

  Console.print(unicode.format_table(rows, [:left, :left, :right, :right, :right, :right, :right]))
}
