// Times 360 days of a bank's business, with a crash and a recovery every 90 days.

import crc { crc32c }
import random { Rng }
import unicode

import chainlog { Command, LogLimit, Settings, Span, Store, ThreadCount }

const branches = 100
const branch_size = 10_000
const accounts = branches * branch_size

// The spare records hold each branch's total and its digest, and then a sorted copy of one branch.
const totals = accounts
const digests = totals + branches
const ranking = Span(digests + branches, digests + branches + branch_size)

const quarters = 4
const days_per_quarter = 90
const transfers_per_day = 20_000
const audits_per_day = 10
const transactions_per_sync = 100

// Either every transfer stays inside its branch, or one in 20 goes to any account in the bank.
type Transfers = local | bankwide

fn branch(number: Size) -> Span { Span(number * branch_size, (number + 1) * branch_size) }

fn random_transfer(transfers: Transfers, edit rng: Rng) -> Command {
  start = branch(rng.below(branches)).start
  may_leave = transfers == :bankwide and rng.below(20) == 0
  to = if may_leave { rng.below(accounts) } else { start + rng.below(branch_size) }
  :transfer(start + rng.below(branch_size), to, 1 + rng.below(9999))
}

fn business_of(day: Size, transfers: Transfers, edit rng: Rng) -> List<Command> {
  var commands = List<Command>()
  if day == 0 {
    for number in 0..branches { commands.push(:fill(branch(number), 1_000_000)) }
  }

  for _ in 0..transfers_per_day { commands.push(random_transfer(transfers, edit rng)) }
  for number in 0..branches {
    commands.push(:scale(branch(number), 10_001, 10_000))
    commands.push(:sum(branch(number), totals + number))
  }

  for audit in 0..audits_per_day {
    number = (day * audits_per_day + audit) % branches
    commands.push(:add(branch(number), -25))
    commands.push(:digest(branch(number), 20_000, digests + number))
  }

  commands.push(:duplicate(branch(day % branches), ranking.start))
  commands.push(:sort(ranking))
  commands
}

// It stands in for a copy of the records, which would add to the memory that's being measured.
fn fingerprint(store: Store) -> Int {
  var hash: Int = store.transactions
  for value in store.records { hash = hash *% 1_000_003 +% value }
  hash
}

fn run_year(transfers: Transfers, threads: ThreadCount, log_limit: LogLimit?) -> List<Text> {
  var store = Store(Settings { record_count: ranking.end, chain_limit: 2_000_000, log_limit })
  var rng = random.new(1), running = 0s, recovering = 0s
  for quarter in 0..quarters {
    for day in 0..days_per_quarter {
      commands = business_of(quarter * days_per_quarter + day, transfers, edit rng)
      start = Clock.monotonic()
      for command in commands {
        _ = store.execute(command)
        if store.transactions % transactions_per_sync == 0 { store.sync() }
      }

      running += Clock.monotonic() - start
    }

    store.sync()
    expected = fingerprint(store)
    start = Clock.monotonic()
    store = Store.recover(store.crash(seed: 1), threads)
    recovering += Clock.monotonic() - start
    if fingerprint(store) != expected { panic("recovery changed the records") }
  }

  [
    if log_limit is none { transfers.name } else { "{transfers.name}, limited" },
    "{threads}",
    "{running.ms()} ms",
    "{recovering.ms()} ms",
    store.log_size().with_commas(),
    store.disk().bytes.size.with_commas(),
    crc32c(0, store.disk().bytes).hex(8),
    store.chain_costs().size.with_commas(),
  ]
}

fn main() {
  var rows: List<List<Text>> = [
    [
      "transfers", "threads", "running", "recovering", "log bytes", "disk bytes", "checksum",
      "chains",
    ],
  ]

  // An argument such as local-4 or local-4-limited picks one row.
  picked = Env.args()
  for transfers in Transfers.all {
    for threads in [1, 4] {
      for (suffix, log_limit) in [("", none), ("-limited", some(LogLimit(16_000_000)))] {
        if picked.is_empty() or picked.any(name => name == "{transfers.name}-{threads}{suffix}") {
          rows.push(run_year(transfers, threads, log_limit))
        }
      }
    }
  }

  Console.print(unicode.format_table(rows, [
    :left,
    :right,
    :right,
    :right,
    :right,
    :right,
    :right,
    :right,
  ]))
}
