# chainlog
A store of 64-bit integer records that logs each transaction either as its command or as its results. Adding 1 to a million records takes six bytes of log, and a long calculation that changes one record is never run twice. After a crash of its simulated disk, it reruns independent chains of commands on separate threads, and no chain costs more than your limit. Checkpoints stop the disk and recovery from growing with the store's age.

Add it with `stet add DIR my/chainlog`, where DIR is this folder.

```stet
import my/chainlog { Settings, Span, Store }

fn main() {
  var store = Store(Settings { record_count: 100_000, chain_limit: 1_000_000 })
  wide = store.execute(:add(Span(0, 100_000), amount: 25))
  slow = store.execute(:digest(Span(0, 10), rounds: 500_000, to: 0))
  store.sync()  // Only now do they survive a crash.

  store = Store.recover(store.crash(seed: 1), threads: 4)
  Console.print("{wide.form} {slow.form} {store.records[7]}")  // command results 25
}
```

demo/main.stet is a longer example, in which a chain is cut. Build it with `stet build demo/main.stet -o tmp/demo`, and run `tmp/demo`.

## Commands
A store has a fixed number of records, which are signed and start at 0, and each transaction is one command. `Span(a, b)` is the records from a up to but not including b, and n below is its size. A command fails with `:no_such_record` or `:overflow` if it doesn't fit.

| Command | What it does | Cost in steps |
|-|-|-|
| `:fill(span, value)` | Sets each record | 1 + n |
| `:add(span, amount)` | Adds to each record | 1 + n |
| `:scale(span, numerator, denominator)` | Multiplies each, rounding half to even | 1 + n |
| `:duplicate(span, to)` | Copies the records to start at `to` | 1 + n |
| `:sort(span)` | Puts the records in ascending order | 1 + n × the bits in n |
| `:transfer(from, to, amount)` | Moves an amount between two records | 3 |
| `:sum(span, to)` | Stores their total in `to` | 1 + n |
| `:digest(span, rounds, to)` | Stores a slow hash of them in `to` | 1 + n + rounds |

## Command or results
A logged command that reads what another logged command wrote joins that one's *chain*, and merges chains if it reads from several. A chain costs the sum of its commands. A transaction is logged as a command if both of these hold, and otherwise as the new values of the records that it changed:
- Its cost is at most `steps_per_byte` (32 by default) for each byte that it saves. Raise that setting for a smaller log, or lower it for a quicker recovery.
- Its chain would cost at most `chain_limit`. If not, its results *cut* the chain, so that the next command on the records that it wrote starts a new one.

`execute` returns a `Receipt` that says what it chose. `prefer: :command` or `prefer: :results` overrides the first test, but never the second. `log_size()` and `chain_costs()` show where the balance stands.

A cut frees only the records that its command wrote, and those that it only read stay in their chain. So if you keep copying from a nearly full chain, every copy hits the limit and is logged as results. A checkpoint before the copies avoids that.

**The chain limit bounds each chain, and not the whole recovery,** which reads the latest checkpoint and all of the log, and may have any number of chains to rerun. For example, 10,000 fills of nearly a million records, each starting one record after the last, take only 82 KB of log. But each is a chain that still owns a record, so recovery reruns 10 billion steps. A `log_limit` above that size doesn't help, and `settings_on` gives no warning.

## Changing the chain limit
It's the one setting that can be changed, on a new store or a recovered one.

```stet
store.set_chain_limit(5_000_000)  // It applies from the next transaction.
store.sync()                      // Only now does it survive a crash.
```

`settings()` shows the new limit at once. The next sync or checkpoint saves it, even with nothing else to save, and a power cut keeps both it and the transactions that were being saved, or neither. A change isn't a transaction, and setting the limit that the store already has does nothing.

Lowering the limit cuts each chain that already costs more, by adding the records that it owns to the log. Other chains carry on. That looks at the whole store, which takes a few milliseconds for a million records. **It can make the log much larger, and raising the limit again doesn't undo that.** Cutting one addition of 2^60 to a million records turns 14 bytes of log into 8 MB.

## Crashes and recovery
| Call | What it does |
|-|-|
| `store.sync()` | Saves every transaction so far, and any new chain limit. A crash keeps all of a sync or none of it |
| `store.checkpoint()` | Saves them too, by replacing the log with the records as they stand |
| `store.cut_power_after(n)` | Fails the disk after n more operations. A plain sync takes four |
| `store.crash(seed)` | Ends the store, and returns its disk with any unfinished writes torn |
| `Store.recover(disk, threads)` | Returns the store as it was last saved, or fails with a `Damage` |
| `store.disk().bytes`, `SimulatedDisk(bytes)` | Turn a disk into bytes and back |
| `settings_on(disk)` | Reads a disk's settings. Check them before you recover a stranger's, since they may ask for more memory or time than you have |

**"The disk doesn't hold a log" (`:not_a_log`) doesn't prove that a disk is blank,** so don't start a new store over it for that alone. A later version of this package may have written it, or its header may be damaged in several places. If only a header's first 8 bytes are damaged, `Store.recover` and `settings_on` both fail with `:bad_header`.

Recovery goes through the log to find its chains, drops those whose records have all been overwritten, and deals the rest to threads. It skips stretches of results that later ones overwrite. Each thread works on its own copy of the pages of records that it uses, so chains never wait for each other, but a thread may take up to 8 bytes a record. Each also goes through all the results that aren't skipped, so ask for no more threads than you have cores: on four, 256 threads took 20 times as long as one for 2 million scattered transfers. The disk is in memory.

### Where recovery gets only one thread
Whatever you offer, it gets one thread in `tasks.isolated`, in a server's request or background work, in `cores.compute`, in an item of `tasks.workers`, under `stet test`, in JavaScript or Wasm, and when no CPU is idle. The records are the same. Stet runs parallel loops in order there, and a package can get other threads only if every program that imports it trusts it with all of its rights.
- For threads, recover in `main` or an ordinary task, such as before a server starts. To isolate a stranger's disk as well, recover it in the `main` of a separate process.
- Otherwise pass `threads: 1`, since more only adds work. In an isolated task, 2 million scattered transfers took 0.8 s with 1, and 1.1 s with 4.
- Several disks can still be recovered at once there, one to a thread, by your own `cores.map`.
- In a request, put a long recovery inside `cores.compute`, or the request's CPU limit may stop it.

### Copying a disk
**A copy with an older header than its log loses the later transactions, and recovery doesn't report it.** A power cut during a sync can leave the very same bytes, so it can't tell. It recovers the store as it was when that header was saved, so long as no checkpoint came in between. That can happen if you copy a disk in pieces while the store goes on saving. For a safe copy, take all the bytes at once, after a sync or a checkpoint has succeeded:

```stet
store.sync()
backup = copy store.disk().bytes  // Later syncs don't change it, so it can be sent in pieces.
count = store.transactions
```

Don't mix pieces of different copies. To check one later, keep that count somewhere else, and compare it with the `transactions` of `Store.recover(SimulatedDisk(backup), threads: 1)`.

## Checkpoints
A checkpoint leaves a log of 0 bytes and no chains, and `checkpointed_transactions()` says how many transactions the latest one covers. Take one when you like, or set `log_limit` to the most bytes of log to keep. A sync that would leave more then takes a checkpoint instead. Without that setting, the log grows until you ask.

```stet
var store = Store(Settings { record_count: 1_000_000, chain_limit: 2_000_000, log_limit: 16_000_000 })
```

Each checkpoint reads every record, and writes all those that aren't 0, so a limit far below their size makes for slow syncs.

| For a checkpoint of c bytes | At most |
|-|-|
| c itself | 3, plus the smaller of 9 for each record and 20 for each that isn't 0 |
| The disk afterward | 80 + c bytes |
| The disk meanwhile | c bytes more than the larger of its size before and its size afterward |
| Disk operations | 9, plus one for each sector of 512 bytes in the disk afterward |

It's first appended to the disk, and the header is switched to that copy. Then it's written at the front, a sector at a time, the header is switched again, and the disk shrinks. Since the disk is simulated, that briefly takes several times c in memory.

A checkpoint that loses its power fails as a sync does, and recovery gives the store as last saved, or with all that the checkpoint was saving. The disk may then stay at its larger size until the next checkpoint. With a `log_limit`, the recovered store's first sync with anything to save takes that checkpoint. Without one, call `checkpoint()` to get the space back.

## Earlier versions of this package
Their disks all open in this version. **They can't open all of this one's, and then say that the disk doesn't hold a log,** which their callers mustn't take to mean that it's blank.
- A version without checkpoints can't open a disk that has a checkpoint or a `log_limit`.
- A version without `set_chain_limit` can't open a disk whose limit was lowered while its log had anything in it. That lasts from the next sync until the next checkpoint, even if nothing was cut or the limit was raised again.

## Speed
These are from a shared machine with four cores and AVX-512, where times vary by a fifth or more.

bench/bank.stet runs a bank of a million accounts for 360 days, which is 7.3 million transactions, and recovers it every 90 days.

| Transfers | Log | Running | Four recoveries | On 4 threads | Peak memory on 1 and 4 |
|-|-:|-:|-:|-:|-:|
| all inside their branch | 73 MB | 1.25 s | 0.57 s | 0.33 s | 97 and 106 MB |
| one in 20 to any account | 604 MB | 1.85 s | 1.06 s | 0.72 s | 630 and 634 MB |

The digests take 0.6 s of the running time, since each round waits for the one before. Transfers between branches merge everything into one chain, so that recovery is mostly finding chains, which one thread has to do.

Scales have since begun to confirm their floats with integers. On a faster machine, that added about 0.05 s to the running time, and as much to the first row's recoveries on one thread.

With a `log_limit` of 16 MB, both banks run about as fast, and end with a disk of under 8 MB. Recoveries on one thread take an eighth and a twentieth as long, and the peak memory is 62 and 106 MB.

bench/main.stet compares the ways of logging, on a million records.

| Workload | Logging | Log | Recovery | On 4 threads |
|-|-|-:|-:|-:|
| 100,000 mixed transactions | all results | 488 MB | 134 ms | 57 ms |
| | all commands | 0.8 MB | 1,489 ms | 1,481 ms |
| | the store's choice | 25 MB | 56 ms | 39 ms |
| 2,000 slow digests | all commands | 22 KB | 2,354 ms | 590 ms |
| | the store's choice | 28 KB | 1 ms | under 1 ms |
| 3,000,000 random transfers | all results | 41 MB | 254 ms | 232 ms |
| | the store's choice | 32 MB | 865 ms | 804 ms |

With no limit, the mixed commands merge into one chain that threads can't share. Tiny scattered commands are the weak case: finding their chains takes longer than rerunning them. Pass `prefer: :results` for those if recovery matters more than the log's size.

## What's proved
Unless it says otherwise, a proof is about the calls that end, and doesn't rule out a panic. None rules out running out of memory.

The proofs cover what the store writes, what a crash leaves on the disk, and parts of recovery. **That `Store.recover` accepts the disk, and gives back the right records, is only tested.** Below, a disk is *intact* if its header and checksums are good, and an entry *holds* what formats.stet says that its bytes mean. The disk is the simulated one, on which a power cut leaves an overwritten sector all old or all new.

**Transactions**
- A new store has every record at 0, an empty log and no chains.
- A transaction is refused just if it doesn't fit the store or a result overflows. It then leaves the records, the chains, the log and the count of transactions as they were.
- Otherwise it leaves exactly the records that its command means, in either form and by any shortcut. `Command.value_after` in commands.stet gives that meaning.
- What a command writes, and whether it overflows, depend only on the records that it's tracked as reading. It changes none but those that it's tracked as writing.
- Only the chain limit overrules `prefer`.
- Without `prefer`, the store chooses the form by the `steps_per_byte` rule. What's proved of that is the rule's arithmetic, and that a transfer's shortcut picks the command only where the rule would. The rest is only tested.

**The log**
- Each transaction adds one entry, and leaves the disk alone. The entry holds the same command, or else the new value of every record that changed.
- The shortcuts for transfers write and read the same format as the general code.
- A plain sync, which is one that takes no checkpoint, fails just if it has something to save and the power doesn't last. Either way it keeps the records, the count of transactions, the log, which records share a chain and what each chain costs.
- After a crash, the disk is intact, with every entry that was synced. If the power failed during a sync, it has all of that sync's entries and any new chain limit, or neither. Once the power has failed, no sync or checkpoint changes the disk.
- If recovery succeeds, the store has its disk's own settings, checkpoint and entries.

**Checkpoints**
- However often and wherever the power has failed, a sync or a checkpoint never panics, and fails only for lack of power.
- With a `log_limit`, a successful sync leaves no more log than that. If it saved anything, the disk is then just the size of its header, its latest checkpoint and its log.
- Without a `log_limit`, a sync never takes a checkpoint. With one, it does just if the log is over that limit, or if it has anything to save and the disk has unused space.
- A checkpoint keeps the records, the settings and the count of transactions. On a new store, or straight after one that succeeded, it succeeds and leaves the disk alone. If only the chain limit has changed since, it does what a plain sync does.
- Any other succeeds if the power lasts for as many operations as the table above allows. It then covers every transaction, and leaves no log, no chain, and a disk within the table's size, whose one entry holds the records. Both bounds take c to be the most that the table allows.
- If it fails, the chains, the log's size and the count that the latest checkpoint covers are as they were.
- Wherever the power fails, and however the writes tear, the disk is intact. It has just what was last saved, or else the whole checkpoint with the latest chain limit, which it always has after a success. That goes for a disk that was recovered from an unfinished checkpoint too.
- The room that a checkpoint needs meanwhile is only tested, and so is that repeated power cuts don't keep growing the disk.

**Chains**

A chain *owns* each record that it wrote, until another chain writes that record or its value is logged.
- A logged command joins just the chains that own a record that it reads, and results free just the records that they hold. A transfer's shortcuts do the same. That a cut frees even the records that its command wrote but didn't change is only tested.
- `chain_costs()` lists each chain that owns a record, once. Its cost is the sum of its commands' costs, and isn't over the limit, which only `set_chain_limit` changes. A command hits the limit only if that sum would pass it.
- Each command costs at least one step. That it costs what the table above says is only tested.

**Changing the chain limit**
- A change keeps the records, the count of transactions, the other settings and the disk. Setting the same limit changes nothing, and any other leaves something to save.
- It ends just the chains that cost more than the new limit, and the others keep their records and costs. The log gains the values of just those chains' records, and nothing if there are none.
- After a successful sync, the disk is intact, with the latest limit.

**Each stage of recovery**

Recovery splits the log into sections, finds their chains, deals those to threads and replays them.
- The chains are dealt to no more threads than you ask for. Each chain that owns a record goes whole to one thread, and no other chain goes to any.
- No section is skipped if a command in it was found to belong to such a chain. What was found about a section's chains is forgotten only once none of them owns a record.
- If a thread has a command's records, and those that it reads are as they were when it first ran, then rerunning it writes what it first wrote. Applying one run of logged values sets just that run's records.

**Damaged logs**
- Whichever one byte of an intact disk is damaged, neither `Store.recover` nor `settings_on` says that it doesn't hold a log. That they report a bad header for the first 8 is only tested.
- Whatever the bytes, reading the header and splitting a section into entries never panic. The splitting always ends, takes only well-formed entries, and gives up only at a malformed one.
- Finding a section's chains never panics either, apart from two checks that are listed below.

## What's checked as it runs
- A scale's floats only guess. Integers confirm each guess before it's stored, or else the slow path takes over, and it's that check that's proved.
- Recovery checks the checksums, that a checkpoint is one entry of results, and that no chain in the log passes its limit. If the limit was lowered, it checks only the chains that it would rerun, before it reruns any.
- Finding the chains checks that sections arrive in order, and that a count of values stays under 2^56.
- Indexes and sums in planning, in replay, in `execute` and in a change of the limit have guards that mostly aren't proved. Nor is it proved that the later stages of recovery end.

## What's only tested
The stages of recovery aren't proved to fit together. That recovery finds the chains that the store had, which results are skipped as overwritten, which records a thread gets, the order of replay and the merging of the threads' records are all left to tests. So these promises are too:
- `Store.recover` accepts every disk that a store leaves, wherever it crashed.
- The same records come back for any mixture of forms and any number of threads.
- The records, the count of transactions and the chains come back as they were saved, whenever checkpoints were taken or the chain limit was changed.
- A command that's rerun sees exactly the values that it first read.
- The steps that recovery really reruns are those of `chain_costs()`.
- Independent chains run on separate threads, where recovery can have them.
- A log or a checkpoint with a flipped bit or a missing end is refused. Forged entries with a good checksum never stop the program, and get the same answer on any number of threads. A forged header can stop it, by asking for too much memory, or by claiming nearly 2^56 transactions, so that a later one overflows the count.

| Test | What it compares |
|-|-|
| rules.tests | Random histories with a plain model, down to each receipt and each byte of the log, and with checkpoints, changes of the limit and power cuts |
| checkpoints.tests | Worked examples of checkpoints with their answers, for a cut at each operation and a flip of each bit |
| limits.tests | Worked examples of changing the chain limit, in the same way |
| outages.tests | One power cut after another, and a caller who carries on regardless, with what that caller had saved |
| forgeries.tests | Forged logs of hundreds of entries, in many sections and eras, with running each entry in turn |
| test/threads.stet | A million records with their recovery on real threads |
| test/checkpoints.stet | A million records, through checkpoints and power cuts, with a store that takes none |
| test/limits.stet | A million records, through higher and lower limits, with a store that keeps its limit |
| test/spread.stet | The calling thread's CPU time in a recovery, with three other threads and with none, and the records from an isolated task with the store's. It needs four cores |
| test/forged.stet | Different numbers of real threads, on tampered copies of a log of 100,000 entries |
| test/compatible.stet | Long histories' disks with those that the first version left |
