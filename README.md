# chainlog
chainlog is a Stet package that keeps a store of 64-bit integer records and brings it back after a crash, with both a small log and a short recovery. It does that by logging each transaction either as its command or as its results. Adding 1 to a million records takes six bytes of log, and a long calculation that changes one record is never run twice.

Recovery reruns independent chains of commands on separate threads, and no chain costs more than your limit. Checkpoints stop the disk and recovery from growing with the store's age. The disk is simulated in memory, so you can cut its power at any moment.

## Getting started
Add the package to your project with `stet add DIR my/chainlog`, where DIR is this folder. Then put this in src/main.stet, and run it with `stet run src/main.stet`.

```stet
import my/chainlog { Settings, Span, Store }

fn main() {
  var store = Store(Settings { record_count: 100_000, chain_limit: 1_000_000 })
  wide = store.execute(:add(Span(0, 100_000), amount: 25))
  slow = store.execute(:digest(Span(0, 10), rounds: 500_000, to: 0))
  store.sync()  // Only now do they survive a crash.

  store = Store.recover(store.crash(seed: 1), threads: 4)
  Console.print("{wide.form} {slow.form} {store.records[7]}")  // command results 25
}
```

demo/main.stet is a longer example, in which a chain is cut. Build it with `stet build demo/main.stet -o tmp/demo`, and run `tmp/demo`.

## Commands
A store has a fixed number of records, which are signed and start at 0, and each transaction is one command. `Span(a, b)` is the records from a up to but not including b, and n below is its size. A command fails with `:no_such_record` if it names a record that the store doesn't have, and with `:overflow` if a result doesn't fit in 64 bits.

| Command | What it does | Cost in steps |
|-|-|-|
| `:fill(span, value)` | Sets each record | 1 + n |
| `:add(span, amount)` | Adds to each record | 1 + n |
| `:scale(span, numerator, denominator)` | Multiplies each, rounding half to even | 1 + n |
| `:duplicate(span, to)` | Copies the records to start at `to` | 1 + n |
| `:sort(span)` | Puts the records in ascending order | 1 + n × the bits in n |
| `:transfer(from, to, amount)` | Moves an amount between two records | 3 |
| `:sum(span, to)` | Stores their total in `to` | 1 + n |
| `:digest(span, rounds, to)` | Stores a slow hash of them in `to` | 1 + n + rounds |

## Command or results
A logged command that reads what another logged command wrote joins that one's *chain*, and merges chains if it reads from several. A chain costs the sum of its commands. It *owns* each record that it wrote, until another chain writes that record or its value is logged.

A transaction is logged as a command if both of these hold, and otherwise as the new values of the records that it changed:
- Its cost is at most `steps_per_byte` (32 by default) for each byte that it saves. Raise that setting for a smaller log, or lower it for a quicker recovery.
- Its chain would cost at most `chain_limit`. If not, its results *cut* the chain, so that the next command on the records that it wrote starts a new one.

`execute` returns a `Receipt` that says what it chose. Passing `prefer: :command` or `prefer: :results` overrides the first test, but never the second. `log_size()` and `chain_costs()` show where the balance stands.

A cut frees only the records that its command wrote, and those that it only read stay in their chain. So if you keep copying from a nearly full chain, every copy hits the limit and is logged as results. A checkpoint before the copies avoids that.

**The chain limit bounds each chain, and not the whole recovery,** which reads the latest checkpoint and all of the log, and may have any number of chains to rerun. For example, 10,000 fills of nearly a million records, each starting one record after the last, take only 82 KB of log. But each is a chain that still owns a record, so recovery reruns 10 billion steps. A `log_limit` above that size doesn't help, and `settings_on` gives no warning.

## Changing the chain limit
A store's settings are saved on its disk. The chain limit is the only one that can be changed, on a new store or a recovered one.

```stet
store.set_chain_limit(5_000_000)  // It applies from the next transaction.
store.sync()                      // Only now does it survive a crash.
```

`settings()` shows the new limit at once. The next sync or checkpoint saves it, even with nothing else to save, and a power cut keeps both it and the transactions that were being saved, or neither. A change isn't a transaction, and setting the limit that the store already has does nothing.

Lowering the limit cuts each chain that already costs more, by adding the records that it owns to the log. Other chains carry on. That looks at the whole store, which takes about 10 ms for a million records. **It can make the log much larger, and raising the limit again doesn't undo that.** Cutting one addition of 2^60 to a million records turns 14 bytes of log into 8 MB.

## Crashes and recovery
| Call | What it does |
|-|-|
| `store.sync()` | Saves every transaction so far, and any new chain limit. A crash keeps all of a sync or none of it |
| `store.checkpoint()` | Saves them too, by replacing the log with the records as they stand |
| `store.cut_power_after(n)` | Fails the disk after n more operations. A sync takes four, unless it has nothing to save or takes a checkpoint |
| `store.crash(seed)` | Ends the store, and returns its disk with any unfinished writes torn |
| `Store.recover(disk, threads)` | Returns the store as it was last saved, or fails with a `Damage` |
| `store.disk().bytes`, `SimulatedDisk(bytes)` | Turn a disk into bytes and back |
| `settings_on(disk)` | Reads a disk's settings. Check them before you recover a stranger's, since they may ask for more memory or time than you have |

Recovery goes through the log to find its chains, drops those whose records have all been overwritten, and deals the rest to threads. It skips stretches of results that later ones overwrite. Each thread works on its own copy of the records that it uses, so chains never wait for each other, but a thread may take up to 8 bytes a record. Each also goes through all the results that aren't skipped, so ask for no more threads than you have cores: on four, 256 threads take about 8 times as long as one for 2 million scattered transfers.

### Kinds of damage
| `Damage` | What it means |
|-|-|
| `:not_a_log` | The disk doesn't start with a header that this version knows. |
| `:bad_header` | The header is damaged, even if only in its first 8 bytes, or it has numbers that no store could have. It's also the answer if the header says that the chain limit was lowered, but a chain that would be rerun costs more. |
| `:truncated` | The disk ends before its header, its checkpoint or its log does. |
| `:bad_checksum` | The checkpoint or the log isn't what the header's checksum says was saved. |
| `:bad_entry(offset)` | The checksums are good, but no store could have written the entry at that byte of the disk. For example, it can't be read, passes the chain limit or overflows when it's rerun. |

`settings_on` reads only the header, so it succeeds if the damage is further on.

**"The disk doesn't hold a log" (`:not_a_log`) doesn't prove that a disk is blank,** so don't start a new store over it for that alone. A later version of this package may have written it, or its header may be damaged in several places.

### Where recovery gets only one thread
Whatever you offer, it gets one thread in `tasks.isolated`, in a server's request or background work, in `cores.compute`, in an item of `tasks.workers`, under `stet test`, in JavaScript or Wasm, and when no CPU is idle. The records are the same. Stet runs parallel loops in order there, and a package can get other threads only if every program that imports it trusts it with all of its rights.
- For threads, recover in `main` or an ordinary task, such as before a server starts. To isolate a stranger's disk as well, recover it in the `main` of a separate process.
- Otherwise pass `threads: 1`, since more only adds work. In an isolated task, 2 million scattered transfers take 0.4 s with 1, and 0.7 s with 4.
- Several disks can still be recovered at once there, one to a thread, by your own `cores.map`.
- In a request, put a long recovery inside `cores.compute`, or the request's CPU limit may stop it.

### Copying a disk
**A copy with an older header than its log loses the later transactions, and recovery doesn't report it.** That can happen if you copy a disk in pieces while the store goes on saving. A power cut during a sync can leave the very same bytes, so recovery can't tell. It gives the store as it was when that header was saved, so long as no checkpoint came in between. For a safe copy, take all the bytes at once, after a sync or a checkpoint has succeeded:

```stet
store.sync()
backup = copy store.disk().bytes  // Later syncs don't change it, so it can be sent in pieces.
count = store.transactions
```

Don't mix pieces of different copies. To check one later, keep that count somewhere else, and compare it with the `transactions` of `Store.recover(SimulatedDisk(backup), threads: 1)`.

## Checkpoints
A checkpoint saves the records as they stand, in place of the log and any earlier checkpoint. It leaves a log of 0 bytes and no chains, and `checkpointed_transactions()` says how many transactions the latest one covers. Take one when you like, or set `log_limit` to the most bytes of log to keep. A sync that would leave more then takes a checkpoint instead. Without that setting, the log grows until you ask.

```stet
var store = Store(Settings { record_count: 1_000_000, chain_limit: 2_000_000, log_limit: 16_000_000 })
```

Each checkpoint reads every record, and writes all those that aren't 0, so a limit far below their size makes for slow syncs.

| For a checkpoint of c bytes | At most |
|-|-|
| c itself | 3, plus the smaller of 9 for each record and 20 for each that isn't 0 |
| The disk afterward | 80 + c bytes |
| The disk meanwhile | c bytes more than the larger of its size before and its size afterward |
| Disk operations | 9, plus one for each sector of 512 bytes in the disk afterward |

A checkpoint is first appended to the disk, and the header is switched to that copy. Then it's written at the front, a sector at a time, the header is switched again, and the disk shrinks. Since the disk is simulated, that briefly takes several times c in memory.

A checkpoint that loses its power fails as a sync does, and recovery gives the store as last saved, or with all that the checkpoint was saving. The disk may then stay at its larger size, with *unused space* in it, until the next checkpoint. With a `log_limit`, the recovered store's first sync with anything to save takes that checkpoint. Without one, call `checkpoint()` to get the space back.

## Earlier versions of this package
Their disks all open in this version. **They can't open all of this one's, and then say that the disk doesn't hold a log,** which their callers mustn't take to mean that it's blank.
- A version without checkpoints can't open a disk that has a checkpoint or a `log_limit`.
- A version without `set_chain_limit` can't open a disk whose limit was lowered while its log had anything in it. That lasts from the next sync until the next checkpoint, even if nothing was cut or the limit was raised again.

## Speed
These are from a shared machine with four cores and AVX-512, where times vary by a fifth or more.

bench/bank.stet runs a bank of a million accounts for 360 days, which is 7.3 million transactions, and recovers it every 90 days.

| Transfers | Log | Running | Four recoveries | On 4 threads | Peak memory on 1 and 4 |
|-|-:|-:|-:|-:|-:|
| all inside their branch | 73 MB | 1.3 s | 0.62 s | 0.33 s | 97 and 108 MB |
| one in 20 to any account | 604 MB | 1.75 s | 0.94 s | 0.74 s | 628 and 633 MB |

The digests take 0.6 s of the running time, since each round waits for the one before. Transfers between branches merge everything into one chain, so that recovery is mostly finding chains, which one thread has to do.

With a `log_limit` of 16 MB, both banks run about as fast, and end with a disk of under 8 MB. Recoveries on one thread take a tenth and a thirtieth as long, and the peak memory is 66 and 112 MB.

bench/main.stet compares the ways of logging, on a million records.

| Workload | Logging | Log | Recovery | On 4 threads |
|-|-|-:|-:|-:|
| 100,000 mixed transactions | all results | 488 MB | 99 ms | 52 ms |
| | all commands | 0.8 MB | 1,267 ms | 1,312 ms |
| | the store's choice | 25 MB | 32 ms | 27 ms |
| 2,000 slow digests | all commands | 22 KB | 2,055 ms | 519 ms |
| | the store's choice | 28 KB | under 1 ms | under 1 ms |
| 3,000,000 random transfers | all results | 41 MB | 161 ms | 182 ms |
| | the store's choice | 32 MB | 481 ms | 548 ms |

With no limit, the mixed commands merge into one chain that threads can't share. Tiny scattered commands are the weak case: finding their chains takes longer than rerunning them. Pass `prefer: :results` for those if recovery matters more than the log's size.

## What's proved and what's tested
**Saving is proved.** A transaction does just what its command means, or is refused and changes nothing. Its log entry says what it did, and no chain passes your limit. Wherever the power fails, the disk keeps all that you had saved, and either all or none of what was being saved.

**Recovery is mostly only tested.** Some of its steps are proved, but not that they fit together. So it's only tested that `Store.recover` accepts your disk and gives back the right records, on any number of threads, and that it refuses a damaged one.

A proof covers the calls that end. It doesn't rule out a panic unless it says so below, and it never rules out running out of memory. The proofs are about the simulated disk, on which a power cut leaves each overwritten sector all old or all new. `stet prove` checks them, and `stet test --scripts` runs the tests.

### Proved
**Transactions**
- A new store has every record at 0, an empty log and no chains.
- A transaction is refused just if it doesn't fit the store or a result overflows, and it then changes nothing. Otherwise it leaves exactly the records that `Command.value_after` in commands.stet says.
- It adds one entry to the log and leaves the disk alone. The entry has the same command, or else the new value of every record that changed, in the format that formats.stet defines.
- Only the chain limit overrules `prefer`.

**Chains**
- A command's results depend only on the records that it's tracked as reading, and it changes only those that it's tracked as writing.
- A logged command joins just the chains that own a record that it reads. Logged results free just the records that they have.
- `chain_costs()` lists each chain that owns a record, once. Its cost is the sum of its commands' costs, and isn't over the limit. A command costs at least one step, and hits the limit only if that sum would pass it.
- Only `set_chain_limit` changes the limit. It keeps the records, the count of transactions, the other settings and the disk. It ends just the chains that cost more, and logs the values of just their records.

**Syncs and checkpoints**
- They never panic, and fail only for lack of power. They keep the records, the settings and the count of transactions. Once the power has failed, they leave the disk alone.
- After a crash, the disk has a good header and checksums. It has what was last saved, or else all that a failed call was saving, including any new chain limit.
- A sync takes a checkpoint just if there's a `log_limit`, and either the log is over it, or there's both unused space and something to save. Otherwise it keeps the log and the chains, and fails just if it has something to save and the power doesn't last.
- With a `log_limit`, a successful sync leaves no more log than that, and no unused space if it saved anything.
- A checkpoint with no log to replace and no unused space does what a sync does, so with nothing to save it uses no disk operation. Any other stays within the table's disk operations and final size, taking c to be the most that the table allows. It then holds the records, covers every transaction, and leaves no log and no chain. If it fails, the log's size and the chains are as they were.

**Parts of recovery**
- If recovery succeeds, the store has its disk's own settings, checkpoint and log.
- One damaged byte never gives `:not_a_log`.
- Whatever the bytes, reading the header and splitting the log into entries never panic. The splitting always ends, takes only well-formed entries, and gives up only at a malformed one. Finding the entries' chains can panic only at two checks, which are named below.
- Recovery plans for no more threads than you ask for. Each chain that it finds to own a record goes whole to one thread, and no other chain goes to any. No part of the log is skipped if it was found to have a command of such a chain.
- If a thread has a command's records, and those that it reads are as they first were, rerunning it writes what it first wrote. Applying a stretch of logged values sets just those records.

### Checked as it runs
- A scale guesses its results with floats. Integers confirm each guess, or else a slower method takes over, and it's that check that's proved.
- Recovery checks the checksums, that a checkpoint is one entry of results, and that no chain passes the limit. If the limit was lowered, it checks only the chains that it would rerun, before it reruns any.
- While it finds the chains, it panics if pieces of the log reach it out of order, or if it counts over 2^56 values.
- Indexes and sums in the rest of recovery, in `execute` and in `set_chain_limit` mostly aren't proved to be in range, so a bug there would panic.

### Only tested
- `Store.recover` accepts every disk that a store leaves, and it ends.
- The records, the count of transactions and the chains come back as they were saved, whatever the forms, checkpoints, changes of the limit and number of threads. That includes which results are skipped, which records a thread gets, the order of replay and the merging of the threads' records.
- A command that's rerun sees exactly the values that it first read, and the steps that are rerun are those of `chain_costs()`.
- Independent chains run on separate threads, where recovery can have them.
- A flipped bit or a missing end is refused, and damage to the first 8 bytes gives `:bad_header`.
- Forged entries with a good checksum never stop the program, and get the same answer on any number of threads. **A forged header can stop it,** by asking for too much memory, or by claiming nearly 2^56 transactions, so that a later one overflows the count.
- The store chooses each form by the `steps_per_byte` rule. All that's proved is the rule's arithmetic, and that a transfer whose results aren't measured is logged as a command only where the rule agrees.
- Commands cost what their table says, and a cut frees even the records that its command wrote but didn't change.
- A checkpoint needs no more room meanwhile than its table says, and repeated power cuts don't keep growing the disk.

The tests compare random histories and forged logs with a plain model, down to each byte of the log. Worked examples cut the power at each disk operation and flip each bit. The scripts in test/ run up to a million records on real threads, and compare long histories' disks with those of the first version.
