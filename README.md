# chainlog
A store of 64-bit integer records that logs each transaction either as its command or as its results. Adding 1 to a million records takes six bytes of log, and a long calculation that changes one record is never run twice. After a crash of its simulated disk, it reruns independent chains of commands on separate threads, and no chain costs more than your limit.

Add it with `stet add DIR my/chainlog`, where DIR is this folder.

```stet
import my/chainlog { Settings, Span, Store }

fn main() {
  var store = Store(Settings { record_count: 100_000, chain_limit: 1_000_000 })
  wide = store.execute(:add(Span(0, 100_000), amount: 25))
  slow = store.execute(:digest(Span(0, 10), rounds: 500_000, to: 0))
  store.sync()  // Only now do they survive a crash.

  store = Store.recover(store.crash(seed: 1), threads: 4)
  Console.print("{wide.form} {slow.form} {store.records[7]}")  // command results 25
}
```

demo/main.stet is a longer example, in which a chain is cut. Build it with `stet build demo/main.stet -o tmp/demo`, and run `tmp/demo`.

## Commands
Records start at 0. `Span(a, b)` is the records from a up to but not including b, and n below is its size. A command fails with `:no_such_record` or `:overflow` if it doesn't fit.

| Command | What it does | Cost in steps |
|-|-|-|
| `:fill(span, value)` | Sets each record | 1 + n |
| `:add(span, amount)` | Adds to each record | 1 + n |
| `:scale(span, numerator, denominator)` | Multiplies each, rounding half to even | 1 + n |
| `:duplicate(span, to)` | Copies the records to start at `to` | 1 + n |
| `:sort(span)` | Puts the records in ascending order | 1 + n × the bits in n |
| `:transfer(from, to, amount)` | Moves an amount between two records | 3 |
| `:sum(span, to)` | Stores their total in `to` | 1 + n |
| `:digest(span, rounds, to)` | Stores a slow hash of them in `to` | 1 + n + rounds |

## Command or results
A logged command that reads what another logged command wrote joins that one's *chain*, and merges chains if it reads from several. A chain costs the sum of its commands. A transaction is logged as a command if both of these hold, and otherwise as the new values of the records that it changed:
- Its cost is at most `steps_per_byte` (32 by default) for each byte that it saves. Raise that setting for a smaller log, or lower it for a quicker recovery.
- Its chain would cost at most `chain_limit`. If not, its results *cut* the chain, so that the next command on the records that it wrote starts a new one.

`execute` returns a `Receipt` that says what it chose. `prefer: :command` or `prefer: :results` overrides the first test, but never the second. `log_size()` and `chain_costs()` show where the balance stands.

## Crashes and recovery
| Call | What it does |
|-|-|
| `store.sync()` | Saves every transaction so far. A crash keeps all of a sync or none of it |
| `store.cut_power_after(n)` | Fails the disk after n more operations. A sync takes four |
| `store.crash(seed)` | Ends the store, and returns its disk with any unfinished writes torn |
| `Store.recover(disk, threads)` | Returns the store as of its last sync, or fails with a `Damage` |
| `store.disk().bytes`, `SimulatedDisk(bytes)` | Turn a disk into bytes and back |
| `settings_on(disk)` | Reads a disk's settings. Check them before you recover a stranger's |

Recovery goes through the log to find its chains, drops those whose records have all been overwritten, and deals the rest to threads. It skips stretches of results that later ones overwrite. Each thread works on its own copy of the pages of records that it uses, so chains never wait for each other, but a thread may take up to 8 bytes a record. The disk is in memory, and the log only grows.

## Speed
These are from a shared machine with four cores and AVX-512, where times vary by a fifth or more.

bench/bank.stet runs a bank of a million accounts for 360 days, which is 7.3 million transactions, and recovers it every 90 days.

| Transfers | Log | Running | Four recoveries | On 4 threads | Peak memory on 1 and 4 |
|-|-:|-:|-:|-:|-:|
| all inside their branch | 73 MB | 1.25 s | 0.57 s | 0.33 s | 97 and 106 MB |
| one in 20 to any account | 604 MB | 1.85 s | 1.06 s | 0.72 s | 630 and 634 MB |

The digests take 0.6 s of the running time, since each round waits for the one before. Transfers between branches merge everything into one chain, so that recovery is mostly finding chains, which one thread has to do.

bench/main.stet compares the ways of logging, on a million records.

| Workload | Logging | Log | Recovery | On 4 threads |
|-|-|-:|-:|-:|
| 100,000 mixed transactions | all results | 488 MB | 134 ms | 57 ms |
| | all commands | 0.8 MB | 1,489 ms | 1,481 ms |
| | the store's choice | 25 MB | 56 ms | 39 ms |
| 2,000 slow digests | all commands | 22 KB | 2,354 ms | 590 ms |
| | the store's choice | 28 KB | 1 ms | under 1 ms |
| 3,000,000 random transfers | all results | 41 MB | 254 ms | 232 ms |
| | the store's choice | 32 MB | 865 ms | 804 ms |

With no limit, the mixed commands merge into one chain that threads can't share. Tiny scattered commands are the weak case: finding their chains takes longer than rerunning them. Pass `prefer: :results` for those if recovery matters more than the log's size.

## What's proved
- No cost that `chain_costs()` reports is over the store's limit, and no method changes that limit. That those costs are added up rightly, and are what recovery reruns, is only tested. Recovery also checks the limit on every log that it reads.
- A refused transaction leaves the log and the count of transactions as they were. That it leaves the records and the chains alone is only tested, as is which ones are refused.
- A command changes no record outside those that it's tracked as writing, and costs at least one step.
- The size at which a command becomes the better form follows the `steps_per_byte` rule above. Measuring the two forms against it is only tested.

## What's only tested
Random histories are compared with a plain model (rules.tests), down to each receipt and each byte of the log. On real threads, test/threads.stet recovers a million records, and test/compatible.stet checks that long histories leave the same disk as the first version did.
- Each command's arithmetic is exact, including a scale's, which uses floats for small enough values.
- The same records come back for any mixture of forms and any number of threads.
- A command that's rerun sees exactly the values that it first read.
- A power cut at any stage keeps every sync that succeeded, and all or none of one that didn't.
- A log with a flipped bit or a missing end is refused.
