// A bank with four branches does a month's business, loses its power, and recovers.

import chainlog { Command, Settings, Span, Store }

const branches = 4
const accounts_per_branch = 25_000
const accounts = branches * accounts_per_branch

// The record after the accounts holds the auditor's seal.
const seal = accounts

fn branch(number: Size) -> Span {
  Span(number * accounts_per_branch, (number + 1) * accounts_per_branch)
}

fn transact(edit store: Store, title: Str, command: Command) {
  receipt = store.execute(command)
  size = receipt.size.with_commas().pad_start(7)
  reason = if receipt.hit_limit { ", to cut its chain" } else { "" }
  Console.print("{title.pad_end(26)} {receipt.form.name} {size} bytes{reason}")
}

fn main() {
  var store = Store(Settings { record_count: accounts + 1, chain_limit: 80_000 })
  for number in 0..branches {
    transact(edit store, "open branch {number}", :fill(branch(number), value: 10_000))
  }

  transact(edit store, "pay a neighbor", :transfer(from: 7, to: 8, amount: 2500))
  for _ in 0..4 {
    transact(edit store, "pay interest at branch 1", :scale(branch(1), 101, 100))
  }

  transact(edit store, "seal the books", :digest(Span(0, accounts), rounds: 1_000_000, to: seal))
  store.sync()
  saved = store.records

  transact(edit store, "charge a fee, with no sync", :add(branch(2), amount: -300))
  disk = store.crash(seed: 1)
  Console.print("\nThe power fails, with {disk.bytes.size.with_commas()} bytes on the disk.")

  recovered = Store.recover(disk, threads: 4)
  Console.print("Recovery reran chains of {recovered.chain_costs()} steps.")
  Console.print("Every synced record is back: {recovered.records == saved}")
}
