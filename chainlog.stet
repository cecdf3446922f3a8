// A store of integer records that logs each transaction either as its command or as its results,
// to keep both the log and its replay short.
//
//     var store = Store(Settings { record_count: 100_000, chain_limit: 1_000_000 })
//     _ = store.execute(:add(Span(0, 50_000), 25))
//     store.sync()
//     store = Store.recover(store.crash(seed: 1), threads: 4)

pub module

import ./arithmetic
import ./buffers { Buffer }
import ./chains { Chains }
import ./commands { transfer_cost }
import ./disks
import ./entries
import ./formats
import ./journal { Journal }
import ./owners
import ./plans
import ./policy
import ./recovery { Recovered }
import ./spans

pub type Command = commands.Command
pub type Denominator = arithmetic.Denominator
pub type Refusal = commands.Refusal
pub type Span = spans.Span
pub type Settings = policy.Settings
pub type RecordCount = policy.RecordCount
pub type Steps = chains.Steps
pub type StepsPerByte = policy.StepsPerByte
pub type LogLimit = policy.LogLimit
pub type SimulatedDisk = disks.SimulatedDisk
pub type PowerLost = disks.PowerLost
pub type Damage = journal.Damage
pub type ThreadCount = plans.ThreadCount

pub type Form = command | results

// How a transaction was logged.
pub data Receipt {
  form: Form,
  // The bytes that it added to the log.
  size: Size,
  // Whether it would have been logged as a command, but for the chain limit.
  hit_limit: Bool,
}

// It's unique, since a copy would be a second store with a disk of its own.
pub unique type Store {
  pub readonly records: List<Int>,
  // How many transactions it has run, counting those that were recovered.
  pub readonly transactions: Size,
  journal: Journal,
  chains: Chains,
  // The fewest bytes that a transfer's command has to save, to be worth its cost.
  least_saving: Int,
  // What the latest command overwrote. It's a field only so that its memory is reused.
  overwritten: List<Int> = [],
}
  claim @chains.limit == @journal.settings().chain_limit
  claim @chains.all_records.end == @records.size
  // A checkpoint that has lost its power may have overwritten the entries that the journal knows
  // of.
  claim @journal.is_sound() or @journal.is_stranded()
  claim @least_saving == @journal.settings().least_saving(transfer_cost)
  claim every pub method except [set_chain_limit] { @settings() == (old self).settings() }

// Makes a store on a new disk, with every record at 0.
pub fn Store.new(settings: Settings) -> Store {
  claim result.settings() == settings and result.transactions == 0 and result.journal.log() == []
  claim result.journal.is_sound()
    and result.journal.is_compact()
    and result.journal.is_synced()
    and result.checkpointed_transactions() == 0
  claim result.records.size == settings.record_count and every record, value in result.records {
    value == 0 and result.chains.chain_at(record) == owners.nobody
  }

  Store {
    records: List.filled(settings.record_count, 0),
    transactions: 0,
    least_saving: settings.least_saving(transfer_cost),
    journal: Journal(settings),
    chains: Chains(settings.record_count, settings.chain_limit),
  }
}

// Rebuilds the store as it was last saved, ready for more transactions. It uses at most
// `threads` threads, and each one that's running may need as much memory as the records do.
pub fn Store.recover(take disk: SimulatedDisk, threads: ThreadCount) -> Store fails Damage {
  // It has the disk's own header and entries. That its records follow from them is only tested.
  claim if succeeds {
    result.journal.is_open()
      and result.journal.is_sound()
      and result.journal.disk.bytes.is_prefix_of(disk.bytes)
  }

  // Only the header decides whether the disk holds a log.
  claim (fails :not_a_log) == (settings_on(disk) fails :not_a_log)

  opened = Journal.open(disk)
  Recovered { records, transactions, chains } = recovery.recover(opened, threads)
  Store {
    least_saving: opened.settings().least_saving(transfer_cost),
    records,
    transactions,
    journal: opened,
    chains,
  }
}

// The settings of the store on this disk. They decide how much memory recovery takes, and how long
// a chain may run, so look at them first if the disk came from someone else.
pub fn settings_on(disk: SimulatedDisk) -> Settings fails Damage { journal.settings_on(disk) }

spec fn Store.is_unchanged_from(self, before: Store) -> Bool {
  @records == before.records
    and @transactions == before.transactions
    and identical(@journal, before.journal)
    and identical(@chains, before.chains)
}

spec fn Store.has_refused(self, command: Command, refusal: Refusal, before: Store) -> Bool {
  @is_unchanged_from(before) and match refusal {
    :no_such_record => not command.fits(before.records.size)
    :overflow => command.overflows(before.records)
  }
}

spec fn Store.has_executed(self, command: Command, receipt: Receipt, before: Store) -> Bool {
  @has_run(command, before)
    and @has_logged(command, receipt, before)
    and @has_tracked(command, receipt, before)
}

spec fn Store.has_run(self, command: Command, before: Store) -> Bool {
  command.gives(before.records, @records) and @transactions == before.transactions + 1
}

// Whether the log has one more entry, which leads from the old records to the new.
spec fn Store.has_logged(self, command: Command, receipt: Receipt, before: Store) -> Bool {
  log = @journal.unsynced.bytes()
  earlier = before.journal.unsynced.bytes()
  receipt.size == log.size - earlier.size and match receipt.form {
    :command => formats.adds_command(log, earlier, command)
    :results => formats.adds_changes(log, earlier, before.records, @records)
  }
}

spec fn Store.has_tracked(self, command: Command, receipt: Receipt, before: Store) -> Bool {
  match receipt.form {
    :command => any chain: Size { @chains.has_added(before.chains, command, chain) }
    :results => @has_cut_logged(before)
      and (not receipt.hit_limit or before.chains.cost_with(command) > @chains.limit)
  }
}

// Whether the records that have left their chains are just those in the newest entry.
spec fn Store.has_cut_logged(self, before: Store) -> Bool {
  @chains.has_same_commands(before.chains) and every record in 0..@records.size {
    is_logged = formats.is_logged(
      @journal.unsynced.bytes(),
      before.journal.unsynced.size,
      @records.size,
      record,
    )
    @chains.chain_at(record)
      == if is_logged { owners.nobody } else { before.chains.chain_at(record) }
  }
}

// Only the chain limit overrules a caller's choice of form.
spec fn Receipt.respects(self, prefer: Form?) -> Bool {
  if @hit_limit {
    @form == :results and prefer != :results
  } else {
    prefer is none or prefer == @form
  }
}

// Runs a command as one transaction, and logs it. It survives a crash only after the next `sync`.
//
// `prefer` overrides the store's choice of form, though never the chain limit.
pub fn Store.execute(edit self, command: Command, prefer: Form? = none) -> Receipt fails Refusal {
  // It's refused only if it has to be, and then it changes nothing.
  claim (fails :no_such_record) == not command.fits(old @records.size)
  claim (fails :overflow) == command.overflows(old @records)
  claim if fails { @is_unchanged_from(old self) }

  // Only a sync or a checkpoint uses the disk.
  claim identical(@journal.disk, old @journal.disk) and @journal.saved() == (old @journal).saved()
  claim if (old @journal).is_sound() { @journal.is_sound() }

  // Whatever path and form it takes, the records, the log and the chains all follow the command.
  claim if succeeds {
    @has_executed(command, result, old self) and result.respects(prefer)
  }

  :transfer(from, to, amount) = command else return @execute_any(command, prefer)
  if prefer is not none { return @execute_odd_transfer(from, to, amount, prefer) }
  @execute_transfer(from, to, amount)
}

// A transfer mostly waits for its two records. The fewer instructions this takes, the more
// transactions' records the processor fetches at once, so all but the usual case is out of line.
simd fn Store.execute_transfer(edit self, from: Size, to: Size, amount: Int) -> Receipt
    fails Refusal {
  claim if fails refusal { @has_refused(:transfer(from, to, amount), refusal, old self) }
  claim if succeeds {
    @has_executed(:transfer(from, to, amount), result, old self) and result.respects(none)
  }

  proof chains.amount_is_ignored(@chains, from, to, amount)
  short =
    entries.short_transfer(from, to, amount) else return @execute_odd_transfer(from, to, amount)
  if short.least_saving() < @least_saving { return @execute_odd_transfer(from, to, amount) }

  @skip_measuring(from, to, amount)
  @run_transfer(from, to, amount)
  edit log = @journal.unsynced
  if log.has_room(entries.short_transfer_room)
      and @chains.try_add_inner_transfer(from, to) is not none {
    return Receipt { form: :command, size: short.put(edit log), hit_limit: false }
  }

  @log_transfer(from, to, amount, :command)
}

simd fn Store.execute_odd_transfer(
  edit self,
  from: Size,
  to: Size,
  amount: Int,
  prefer: Form? = none,
) -> Receipt fails Refusal {
  claim if fails refusal { @has_refused(:transfer(from, to, amount), refusal, old self) }
  claim if succeeds {
    @has_executed(:transfer(from, to, amount), result, old self) and result.respects(prefer)
  }

  is_form_plain =
    prefer is not none or entries.least_transfer_saving(from, to, amount) >= @least_saving
  if from == to or amount == 0 or not is_form_plain {
    return @execute_any(:transfer(from, to, amount), prefer)
  }

  if prefer is none { @skip_measuring(from, to, amount) }
  @run_transfer(from, to, amount)
  @log_transfer(from, to, amount, prefer else :command)
}

inline fn Store.run_transfer(edit self, from: Size, to: Size, amount: Int) fails Refusal {
  if from >= @records.size or to >= @records.size { fail :no_such_record }
  commands.transfer(edit @records, from, to, amount)
  @transactions += 1
}

// A shortcut may choose a transfer's command without measuring its results, but only if measuring
// would choose that too. Each one calls this, and so has to prove it.
inline fn Store.skip_measuring(self, from: Size, to: Size, amount: Int) {
  spec max_results_size =
    @settings().max_results_size(entries.command_size(:transfer(from, to, amount)), transfer_cost)
  proved require from != to and amount != 0
  proved require every debited: Int {
    every credited: Int {
      entries.transfer_results_size(from, to, debited, credited) > max_results_size
    }
  }
}

// Logs a transfer that has just changed both its records, in this form if the limit allows.
simd fn Store.log_transfer(edit self, from: Size, to: Size, amount: Int, form: Form) -> Receipt {
  proved require from < @records.size and to < @records.size
  claim @has_tracked(:transfer(from, to, amount), result, old self)

  proof chains.amount_is_ignored(@chains, from, to, amount)
  edit log = @journal.unsynced
  start = log.size
  if form == :command and @chains.try_add_transfer(from, to) is not none {
    entries.put_transfer(edit log, from, to, amount)
    return Receipt { form, size: log.size - start, hit_limit: false }
  }

  @chains.cut(Span.single(from))
  @chains.cut(Span.single(to))
  entries.put_transfer_results(edit log, from, to, @records)
  Receipt { form: :results, size: log.size - start, hit_limit: form == :command }
}

fn Store.execute_any(edit self, command: Command, prefer: Form?) -> Receipt fails Refusal {
  claim if fails refusal { @has_refused(command, refusal, old self) }
  claim if succeeds {
    @has_executed(command, result, old self) and result.respects(prefer)
  }

  if not command.fits(@records.size) { fail :no_such_record }
  max_results_size = match prefer {
    none => @settings().max_results_size(entries.command_size(command), command.cost())
    some(:command) => 0
    some(:results) => Int.max_value()
  }

  // Each changed record takes at least a byte, so a look at the first few often settles the form.
  // The records then needn't be copied and compared.
  written = command.writes()[0]
  wants_command = max_results_size < written.size()
    and command.surely_changes_first(max_results_size + 1, @records)
  start = @journal.unsynced.size
  receipt = if wants_command
      and @chains.try_add_after(command, () => command.run(edit @records)) is some(_chain) {
    prove @chains.has_added(old @chains, command, _chain)
    entries.put_command(edit @journal.unsynced, command)
    Receipt { form: :command, size: @journal.unsynced.size - start, hit_limit: false }
  } else if (wants_command or prefer == :results)
      and command.surely_changes_first(written.size(), @records) {
    command.run(edit @records)
    @chains.cut(written)
    entries.put_whole_spans(edit @journal.unsynced, [written], @records)
    Receipt { form: :results, size: @journal.unsynced.size - start, hit_limit: wants_command }
  } else {
    @run_and_compare(command, max_results_size)
  }

  @transactions += 1
  receipt
}

// Runs a command, and logs it according to the records that turn out to have changed.
fn Store.run_and_compare(edit self, command: Command, max_results_size: Int) -> Receipt
    fails Refusal {
  proved require command.fits(@records.size)
  claim if fails refusal { @has_refused(command, refusal, old self) }
  claim if succeeds {
    command.gives(old @records, @records) and result.respects(none)
  }

  claim if succeeds { @has_logged(command, result, old self) }
  claim if succeeds { @has_tracked(command, result, old self) }
  claim if succeeds and max_results_size == 0 { result.hit_limit == (result.form == :results) }
  claim if succeeds and max_results_size == Int.max_value() {
    result.form == :results and not result.hit_limit
  }

  @overwritten.clear()
  for span in command.writes() { @overwritten.extend(@records[span.start..span.end]) }
  command.run(edit @records)
  if @try_log_results(command, max_results_size) is some(size) {
    return Receipt { form: :results, size, hit_limit: false }
  }

  if @chains.try_add(command) is not none {
    entries.put_command(edit @journal.unsynced, command)
    return Receipt { form: :command, size: entries.command_size(command), hit_limit: false }
  }

  @mark_owned_as_changed(command)
  proof entries.changes_in_two_spans(command.writes(), @overwritten, @records)
  size = @try_log_results(command, Int.max_value()) else panic("no entry is that large")
  Receipt { form: :results, size, hit_limit: true }
}

// The record whose old value is at this place in `overwritten`.
spec fn written_record(command: Command, at: Int) -> Int {
  require command.fits(1 << 56)

  [first, second] = command.writes()
  if at < first.size() { first.start + at } else { second.start + at - first.size() }
}

// A cut has to log even the unchanged records that a chain owns. Otherwise one of them, such as a 0
// among scaled values, would tie every later command on that span to the same full chain.
fn Store.mark_owned_as_changed(edit self, command: Command) {
  proved require command.fits(@records.size)
  claim @overwritten.size == old @overwritten.size
  claim every at, value in @overwritten {
    value == (old @overwritten)[at] or value != @records.get(written_record(command, at))
  }

  var passed = 0
  for span in command.writes() {
    edit before = @overwritten[passed..passed + span.size()]
    @chains.each_owned_span(span, (owned, _) => {
      for record in owned.start..owned.end { before[record - span.start] = ~@records[record] }
    })

    passed += span.size()
  }
}

// Returns the entry's size. If that would be over `max_size`, this logs nothing and returns none.
fn Store.try_log_results(edit self, command: Command, max_size: Int) -> Size? {
  proved require command.fits(@records.size)
  spec earlier = (old @journal.unsynced).bytes()
  claim if result is none { identical(@chains, old @chains) } else { @has_cut_logged(old self) }
  claim if result is some(size) {
    size == @journal.unsynced.size - earlier.size
      and size <= max_size
      and formats.adds_results(@journal.unsynced.bytes(), earlier, @records)
      and every record in 0..@records.size {
        formats.is_logged(@journal.unsynced.bytes(), earlier.size, @records.size, record)
          == entries.has_changed(command.writes(), @overwritten, @records, record)
      }
  } else {
    @journal.unsynced.bytes() == earlier and max_size < Int.max_value()
  }

  edit log = @journal.unsynced
  start = log.size
  if not entries.put_results(edit log, command.writes(), @overwritten, @records, max_size) {
    return none
  }

  // The entry is read back, so that the store cuts exactly the records that recovery will.
  cut_logged(edit @chains, log.bytes(), start, @records.size)
  log.size - start
}

fn cut_logged(edit chains: Chains, log: [u8], start: Size, record_count: Size) {
  proved require record_count == chains.all_records.end
  proved require formats.results_at(log, start, record_count) is not none
  claim chains.has_same_commands(old chains) and every record: Size {
    chains.chain_at(record)
      == if formats.is_logged(log, start, record_count, record) {
        owners.nobody
      } else {
        (old chains).chain_at(record)
      }
  }

  spec runs = formats.results_at(log, start, record_count)?.runs else []
  spec var count = 0
  var at: Size = start + 1, previous_end: Size = 0
  loop {
    invariant 0 <= count <= runs.size
      and formats.runs_from(log, at, previous_end, record_count)?.runs == runs[count..]
    invariant chains.has_same_commands(old chains) and every record: Size {
      chains.chain_at(record)
        == if formats.is_in(runs[..count], record) {
          owners.nobody
        } else {
          (old chains).chain_at(record)
        }
    }

    next = entries.read_run(log, edit at, edit previous_end, record_count) catch _ {
      panic("the store has just written it")
    }

    chains.cut((next else return).span)
    spec count += 1
  }
}

// Whether the chains over the limit have ended, and the others have the same records and costs.
spec fn Store.has_cut_chains_over(self, limit: Steps, before: Store) -> Bool {
  every record in 0..@records.size {
    (now, was) = (@chains.chain_at(record), before.chains.chain_at(record))
    if was == owners.nobody or before.chains.is_over(record, limit) {
      now == owners.nobody
    } else {
      now != owners.nobody
        and @chains.cost_of(now) == before.chains.cost_of(was)
        and every peer in 0..@records.size {
          (@chains.chain_at(peer) == now) == (before.chains.chain_at(peer) == was)
        }
    }
  }
}

// Whether the log has gained the values of just those chains' records, if there were any.
spec fn Store.has_logged_chains_over(self, limit: Steps, before: Store) -> Bool {
  log = @journal.unsynced.bytes()
  earlier = before.journal.unsynced.bytes()
  if before.chains.has_none_over(limit) { return log == earlier }
  formats.adds_bare_cut(log, earlier, @records) and every record in 0..@records.size {
    formats.is_logged(log, earlier.size + 1, @records.size, record)
      == before.chains.is_over(record, limit)
  }
}

// Changes the chain limit, from the next transaction on. It survives a crash only after the next
// `sync` or `checkpoint`.
//
// Each chain that already costs more is cut, by logging the records that it owns. So lowering the
// limit looks at the whole store, and may add to the log.
pub fn Store.set_chain_limit(edit self, limit: Steps) {
  claim @records == old @records and @transactions == old @transactions
  claim @settings() == Settings { ..(old self).settings(), chain_limit: limit }
  claim if limit == (old self).settings().chain_limit {
    @is_unchanged_from(old self)
  } else {
    not @journal.is_synced()
  }

  // Only a sync or a checkpoint uses the disk.
  claim identical(@journal.disk, old @journal.disk)
    and @journal.saved_contents() == (old @journal).saved_contents()
  claim if (old @journal).is_sound() { @journal.is_sound() }

  claim @has_cut_chains_over(limit, old self) and @has_logged_chains_over(limit, old self)

  // Recovery is told not to hold the log's earlier commands to this limit.
  claim @journal.was_lowered()
    == ((old @journal).was_lowered()
      or (limit < (old self).settings().chain_limit and @log_size() > 0))

  if limit == @chains.limit { return }

  if not @chains.are_within(limit) {
    over = @chains.spans_over(limit)
    entries.put_bare_cut(edit @journal.unsynced, over, @records)
    for at, span in over {
      invariant @chains.has_same_commands(old @chains) and every record: Size {
        @chains.chain_at(record)
          == if spans.cover(over[..at], record) {
            owners.nobody
          } else {
            (old @chains).chain_at(record)
          }
      }

      @chains.cut(span)
    }
  }

  @chains.set_limit(limit)
  @journal.set_chain_limit(limit)
}

spec fn Store.has_same_contents(self, before: Store) -> Bool {
  @records == before.records
    and @transactions == before.transactions
    and @journal.log() == before.journal.log()
    and @journal.checkpoint() == before.journal.checkpoint()
    and @journal.was_lowered() == before.journal.was_lowered()
    and @log_size() == before.log_size()
    and @chains.has_same_chains(before.chains)
}

// Makes every transaction so far survive a crash, along with any new chain limit. If this fails,
// what it was saving will all be recovered or all be lost, and nothing more can be saved until the
// store has been recovered.
//
// With a `log_limit`, it takes a checkpoint instead if it would leave more log than that, or if it
// has anything to save and an unfinished checkpoint has left unused space on the disk.
pub fn Store.sync(edit self) fails PowerLost {
  // However often and wherever the power has failed, this never stops the program.
  claim never panics

  spec takes_checkpoint = (old self).settings().log_limit is some(limit)
    and ((old self).log_size() > limit
      or ((old @journal).has_unused_space() and not (old @journal).is_synced()))
  claim if takes_checkpoint {
    @has_tried_checkpoint(old self, succeeds)
  } else {
    @has_tried_sync(old self, succeeds)
  }

  claim if succeeds and @settings().log_limit is some(limit) { @log_size() <= limit }

  // With that limit, saving anything leaves just the header, the checkpoint and the log.
  claim if succeeds and @settings().log_limit is not none and not (old @journal).is_synced() {
    @journal.disk.bytes.size == journal.long_header_size + @journal.checkpoint().size + @log_size()
  }

  claim if fails { @journal.disk.is_off() }
  claim if (old @journal.disk).is_off() { identical(@journal, old @journal) }

  if not @settings().allows_log_of(@log_size()) { return @checkpoint() }
  if @journal.has_unused_space()
      and @settings().log_limit is not none
      and not @journal.is_synced() {
    return @checkpoint()
  }

  if @chains.is_crowded() { _ = @chains.compact() }
  @journal.sync()
}

spec fn Store.has_tried_sync(self, before: Store, is_saved: Bool) -> Bool {
  is_saved == before.journal.can_sync()
    and @has_same_contents(before)
    and (if before.journal.is_sound() {
      @journal.is_sound() and (not is_saved or @journal.is_open())
    })
    and if before.journal.is_sound() and before.journal.is_on_disk() {
      journal.leaves_either(
        @journal.disk,
        before.journal.saved_contents(),
        before.journal.contents(),
      )
    }
}

spec fn Store.has_tried_checkpoint(self, before: Store, is_saved: Bool) -> Bool {
  room = entries.checkpoint_room(@records)
  @records == before.records
    and @transactions == before.transactions
    and (is_saved or not before.journal.disk.has_power_for(journal.checkpoint_operations(room)))
    and if is_saved {
      @journal.is_open()
        and @journal.is_sound()
        and @journal.is_compact()
        and formats.is_checkpoint_of(@journal.saved(), @records)
        and @checkpointed_transactions() == @transactions
        and @log_size() == 0
        and (every record: Size { @chains.chain_at(record) == owners.nobody })
        and @journal.disk.bytes.size <= journal.long_header_size + room
    } else {
      @journal.disk.is_off()
        and identical(@chains, before.chains)
        and @log_size() == before.log_size()
        and @checkpointed_transactions() == before.checkpointed_transactions()
    }
    and @is_safe_from_checkpoint(before)
}

// Whether a crash now would leave what was last saved, or a checkpoint of every transaction.
spec fn Store.is_safe_from_checkpoint(self, before: Store) -> Bool {
  if before.journal.is_sound() and before.journal.is_on_disk() {
    any entry: List<u8> {
      formats.is_checkpoint_of(entry, @records)
        and journal.leaves_either(
          @journal.disk,
          before.journal.saved_contents(),
          before.journal.replaced_by(entry, @transactions),
        )
    }
  }
}

// Saves every transaction so far, by replacing the log with the records as they stand. That ends
// every chain, and gives the log's space back. It fails as a sync does.
pub fn Store.checkpoint(edit self) fails PowerLost {
  // However often and wherever the power has failed, this never stops the program.
  claim never panics

  claim if (old @journal).is_compact() {
    @has_tried_sync(old self, succeeds)
      and if (old @journal).is_synced() { succeeds and @is_unchanged_from(old self) }
  } else {
    @has_tried_checkpoint(old self, succeeds)
  }

  claim if (old @journal.disk).is_off() { @is_unchanged_from(old self) }

  // With no log to replace, there's at most a new chain limit to save.
  if @journal.is_compact() { return @journal.sync() }

  var entry = Buffer()
  entries.put_checkpoint(edit entry, @records)
  @journal.save_checkpoint(entry.bytes(), @transactions)
  @chains = Chains(@records.size, @chains.limit)
}

// Makes the disk lose its power after this many more operations. A plain sync with anything to save
// takes four, so this can stop one at each of its stages. README.md says what a checkpoint takes.
pub fn Store.cut_power_after(edit self, operations: Size) {
  claim @has_same_contents(old self) and @journal.disk.bytes == old @journal.disk.bytes
  claim if (old @journal).is_sound() { @journal.is_sound() }
  claim if (old @journal.disk).is_off() { @is_unchanged_from(old self) }

  @journal.disk.cut_power_after(operations)
}

// Ends the store with a power cut, and returns the disk as it's found afterward. The seed decides
// what becomes of the writes of a sync or a checkpoint that didn't finish.
pub fn Store.crash(take self, seed: u64) -> SimulatedDisk {
  claim result.is_left_of(@journal.disk)

  (take @journal.disk).after_power_cut(seed)
}

pub fn Store.disk(self) -> read SimulatedDisk { @journal.disk }

pub fn Store.settings(self) -> Settings { @journal.settings() }

// How many transactions the latest checkpoint covers, or 0 if there's none.
pub fn Store.checkpointed_transactions(self) -> Size { @journal.checkpoint().transactions }

// The bytes that the transactions since then take in the log, whether or not they've been synced.
pub fn Store.log_size(self) -> Size { @journal.log_size() }

// The cost of each chain that recovery would rerun, after a sync. This looks at the whole store.
pub fn Store.chain_costs(self) -> List<Steps> {
  claim every cost in result { cost <= @settings().chain_limit }
  spec needed = @chains.needed()
  claim result.size == needed.size
    and every at, chain in needed { result[at] == @chains.cost_of(chain.id) }

  @chains.needed().map(chain => chain.cost)
}
