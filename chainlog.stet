// A store of integer records that logs each transaction either as its command or as its results,
// to keep both the log and its replay short.
//
//     var store = Store(Settings { record_count: 100_000, chain_limit: 1_000_000 })
//     _ = store.execute(:add(Span(0, 50_000), 25))
//     store.sync()
//     store = Store.recover(store.crash(seed: 1), threads: 4)
//
// This file has every public call, with its claims. store/ has the rest of the module.

pub module

import ./arithmetic
import ./buffers { Buffer }
import ./chains { Chains }
import ./commands { transfer_cost }
import ./damages
import ./disks
import ./entries
import ./formats
import ./headers
import ./journal { Journal }
import ./owners
import ./plans
import ./policy
import ./recovery { Recovered }
import ./spans

part store/execution, store/specs, store/transfers

pub type Command = commands.Command
pub type Denominator = arithmetic.Denominator
pub type Refusal = commands.Refusal
pub type Span = spans.Span
pub type Settings = policy.Settings
pub type RecordCount = policy.RecordCount
pub type Steps = chains.Steps
pub type StepsPerByte = policy.StepsPerByte
pub type LogLimit = policy.LogLimit
pub type SimulatedDisk = disks.SimulatedDisk
pub type PowerLost = disks.PowerLost
pub type Damage = damages.Damage
pub type ThreadCount = plans.ThreadCount

pub type Form = command | results

// How a transaction was logged.
pub data Receipt {
  form: Form,
  // The bytes that it added to the log.
  size: Size,
  // Whether it would have been logged as a command, but for the chain limit.
  hit_limit: Bool,
}

// It's unique, since a copy would be a second store with a disk of its own.
pub unique type Store {
  pub readonly records: List<Int>,
  // How many transactions it has run, counting those that were recovered.
  pub readonly transactions: Size,
  journal: Journal,
  chains: Chains,
  // The fewest bytes that a transfer's command has to save, to be worth its cost.
  least_saving: Int,
  // What the records that a command writes are compared with, since its results have just those
  // that differ. It's their old values, until `include_owned_records` makes more of them differ.
  // It means nothing between transactions, and is a field only so that its memory is reused.
  baseline: List<Int> = [],
}
  claim @chains.limit == @journal.settings().chain_limit
  claim @chains.all_records.end == @records.size
  claim @journal.is_usable()
  claim @least_saving == @journal.settings().least_saving(transfer_cost)
  claim every pub method except [set_chain_limit] { @settings() == (old self).settings() }

// Makes a store on a new disk, with every record at 0.
pub fn Store.new(settings: Settings) -> Store {
  claim result.settings() == settings
    and result.transactions == 0
    and result.journal.entries() == []
  claim result.journal.is_fully_saved()
    and result.journal.is_compact()
    and result.checkpointed_transactions() == 0
  claim result.records.size == settings.record_count and every record, value in result.records {
    value == 0 and result.chains.chain_at(record) == owners.nobody
  }

  Store {
    records: List.filled(settings.record_count, 0),
    transactions: 0,
    least_saving: settings.least_saving(transfer_cost),
    journal: Journal(settings),
    chains: Chains(settings.record_count, settings.chain_limit),
  }
}

// Rebuilds the store as it was last saved, ready for more transactions. It uses at most
// `threads` threads, and each one that's running may need as much memory as the records do.
pub fn Store.recover(take disk: SimulatedDisk, threads: ThreadCount) -> Store fails Damage {
  // It has the disk's own header and entries. That its records follow from them is only tested.
  claim if succeeds {
    result.journal.is_fully_saved() and result.journal.disk.bytes.is_prefix_of(disk.bytes)
  }

  // Only the header decides whether the disk holds a log.
  claim (fails :not_a_log) == (settings_on(disk) fails :not_a_log)

  opened = Journal.open(disk)
  Recovered { records, transactions, chains } = recovery.recover(opened, threads)
  Store {
    least_saving: opened.settings().least_saving(transfer_cost),
    records,
    transactions,
    journal: opened,
    chains,
  }
}

// The settings of the store on this disk. They decide how much memory recovery takes, and how long
// a chain may run, so look at them first if the disk came from someone else.
pub fn settings_on(disk: SimulatedDisk) -> Settings fails Damage {
  claim never panics

  headers.read_header(disk.bytes).settings
}

// Runs a command as one transaction, and logs it. It survives a crash only after the next `sync`.
//
// `prefer` overrides the store's choice of form, though never the chain limit.
pub fn Store.execute(edit self, command: Command, prefer: Form? = none) -> Receipt fails Refusal {
  // It's refused only if it has to be, and then it changes nothing.
  claim (fails :no_such_record) == not command.fits(old @records.size)
  claim (fails :overflow) == command.overflows(old @records)
  claim if fails { @is_unchanged_from(old self) }

  // Only a sync or a checkpoint uses the disk.
  claim identical(@journal.disk, old @journal.disk)
    and @journal.saved_entries() == (old @journal).saved_entries()
  claim if (old @journal).has_its_entries() { @journal.has_its_entries() }

  // Whatever path and form it takes, the records, the log and the chains all follow the command.
  claim if succeeds {
    @has_executed(command, result, old self) and result.respects(prefer)
  }

  :transfer(from, to, amount) = command else return @execute_any_command(command, prefer)
  if prefer is not none { return @execute_any_transfer(from, to, amount, prefer) }
  @execute_usual_transfer(from, to, amount)
}

// Changes the chain limit, from the next transaction on. It survives a crash only after the next
// `sync` or `checkpoint`.
//
// Each chain that already costs more is cut, by logging the records that it owns. So lowering the
// limit looks at the whole store, and may add to the log.
pub fn Store.set_chain_limit(edit self, limit: Steps) {
  claim @records == old @records and @transactions == old @transactions
  claim @settings() == Settings { ..(old self).settings(), chain_limit: limit }
  claim if limit == (old self).settings().chain_limit {
    @is_unchanged_from(old self)
  } else {
    @journal.has_anything_to_save()
  }

  // Only a sync or a checkpoint uses the disk.
  claim identical(@journal.disk, old @journal.disk)
    and @journal.saved_contents() == (old @journal).saved_contents()
  claim if (old @journal).has_its_entries() { @journal.has_its_entries() }

  claim @has_cut_chains_over(limit, old self) and @has_logged_chains_over(limit, old self)

  // Recovery is told not to hold the log's earlier commands to this limit.
  claim @journal.was_lowered()
    == ((old @journal).was_lowered()
      or (limit < (old self).settings().chain_limit and @log_size() > 0))

  if limit == @chains.limit { return }

  if not @chains.are_within(limit) {
    over = @chains.spans_over(limit)
    entries.put_bare_cut(edit @journal.unsynced, over, @records)
    for at, span in over {
      invariant @chains.has_same_commands(old @chains) and every record: Size {
        @chains.chain_at(record)
          == if spans.cover(over[..at], record) {
            owners.nobody
          } else {
            (old @chains).chain_at(record)
          }
      }

      @chains.cut(span)
    }
  }

  @chains.set_limit(limit)
  @journal.set_chain_limit(limit)
}

// Makes every transaction so far survive a crash, along with any new chain limit. If this fails,
// what it was saving will all be recovered or all be lost, and nothing more can be saved until the
// store has been recovered.
//
// With a `log_limit`, it takes a checkpoint instead if it would leave more log than that, or if it
// has anything to save and an unfinished checkpoint has left unused space on the disk.
pub fn Store.sync(edit self) fails PowerLost {
  // However often and wherever the power has failed, this never stops the program.
  claim never panics

  // This is written apart from `is_checkpoint_due`, so that it checks it.
  spec takes_checkpoint = (old self).settings().log_limit is some(limit)
    and ((old self).log_size() > limit
      or ((old @journal).has_unused_space() and (old @journal).has_anything_to_save()))
  claim if takes_checkpoint {
    @has_tried_checkpoint(old self, succeeds)
  } else {
    @has_tried_sync(old self, succeeds)
  }

  claim if succeeds and @settings().log_limit is some(limit) { @log_size() <= limit }

  // With that limit, saving anything leaves just the header, the checkpoint and the log.
  claim if succeeds
      and @settings().log_limit is not none
      and (old @journal).has_anything_to_save() {
    @journal.disk.bytes.size == headers.long_header_size + @journal.checkpoint().size + @log_size()
  }

  claim if fails { @journal.disk.is_off() }
  claim if (old @journal.disk).is_off() { identical(@journal, old @journal) }

  if @is_checkpoint_due() { return @checkpoint() }
  if @chains.is_crowded() { _ = @chains.compact() }
  @journal.sync()
}

// Whether a sync has to take a checkpoint, to keep the disk as small as the limit on the log asks.
fn Store.is_checkpoint_due(self) -> Bool {
  limit = @settings().log_limit else return false
  @log_size() > limit or (@journal.has_unused_space() and @journal.has_anything_to_save())
}

// Saves every transaction so far, by replacing the log with the records as they stand. That ends
// every chain, and gives the log's space back. It fails as a sync does.
pub fn Store.checkpoint(edit self) fails PowerLost {
  // However often and wherever the power has failed, this never stops the program.
  claim never panics

  claim if (old @journal).is_compact() {
    @has_tried_sync(old self, succeeds)
      and if not (old @journal).has_anything_to_save() { succeeds and @is_unchanged_from(old self) }
  } else {
    @has_tried_checkpoint(old self, succeeds)
  }

  claim if (old @journal.disk).is_off() { @is_unchanged_from(old self) }

  // With no log to replace, there's at most a new chain limit to save.
  if @journal.is_compact() { return @journal.sync() }

  var entry = Buffer()
  entries.put_checkpoint(edit entry, @records)
  @journal.save_checkpoint(entry.bytes(), @transactions)
  @chains = Chains(@records.size, @chains.limit)
}

// Makes the disk lose its power after this many more operations. A plain sync with anything to save
// takes four, so this can stop one at each of its stages. README.md says what a checkpoint takes.
pub fn Store.cut_power_after(edit self, operations: Size) {
  claim @has_same_contents(old self) and @journal.disk.bytes == old @journal.disk.bytes
  claim if (old @journal).has_its_entries() { @journal.has_its_entries() }
  claim if (old @journal.disk).is_off() { @is_unchanged_from(old self) }

  @journal.disk.cut_power_after(operations)
}

// Ends the store with a power cut, and returns the disk as it's found afterward. The seed decides
// what becomes of the writes of a sync or a checkpoint that didn't finish.
pub fn Store.crash(take self, seed: u64) -> SimulatedDisk {
  claim result.is_left_of(@journal.disk)

  (take @journal.disk).after_power_cut(seed)
}

pub fn Store.disk(self) -> read SimulatedDisk { @journal.disk }

pub fn Store.settings(self) -> Settings { @journal.settings() }

// How many transactions the latest checkpoint covers, or 0 if there's none.
pub fn Store.checkpointed_transactions(self) -> Size { @journal.checkpoint().transactions }

// The bytes that the transactions since then take in the log, whether or not they've been synced.
pub fn Store.log_size(self) -> Size { @journal.log_size() }

// The cost of each chain that recovery would rerun, after a sync. This looks at the whole store.
pub fn Store.chain_costs(self) -> List<Steps> {
  claim every cost in result { cost <= @settings().chain_limit }
  spec needed = @chains.needed()
  claim result.size == needed.size
    and every at, chain in needed { result[at] == @chains.cost_of(chain.id) }

  @chains.needed().map(chain => chain.cost)
}
