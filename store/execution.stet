// Runs any command, chooses its form and logs it.
//
// The general way is to keep the old values as a baseline, run the command, and see what changed.
// If the form and the changes are plain beforehand, the copy and the comparison are skipped.

part of chainlog

fn Store.execute_any_command(edit self, command: Command, prefer: Form?) -> Receipt fails Refusal {
  claim if fails refusal { @has_refused(command, refusal, old self) }
  claim if succeeds {
    @has_executed(command, result, old self) and result.respects(prefer)
  }

  if not command.fits(@records.size) { fail :no_such_record }
  receipt = match prefer {
    none => @run_in_better_form(command)
    some(:command) => @run_as_command(command, is_plain: @surely_changes_over(0, command))
    some(:results) => @run_as_results(command, hit_limit: false)
  }

  @transactions += 1
  receipt
}

// Whether it's plain, without running the command, that it changes more records than this.
inline fn Store.surely_changes_over(self, count: Size, command: Command) -> Bool {
  proved require command.fits(@records.size)

  count < command.writes()[0].size() and command.surely_changes_first(count + 1, @records)
}

// Chooses the form by `steps_per_byte`.
inline fn Store.run_in_better_form(edit self, command: Command) -> Receipt fails Refusal {
  proved require command.fits(@records.size)
  claim if fails refusal { @has_refused(command, refusal, old self) }
  claim if succeeds {
    @has_applied(command, result, old self) and result.respects(none)
  }

  // Each changed record takes at least a byte, so a look at the first few often settles the form.
  max_size = @settings().max_results_size(entries.command_size(command), command.cost())
  if @surely_changes_over(max_size, command) { return @run_as_command(command, is_plain: true) }

  @run_from_baseline(command)
  size = @try_log_results(command, max_size) else return @log_command_or_cut(command)
  Receipt { form: :results, size, hit_limit: false }
}

// Logs the command itself, if the chain limit allows.
//
// If it `is_plain` that it changes records, it looks for its chain first, and so needs no baseline.
// Any other runs first, since a sum that's refused shouldn't wait for a search of all that it read.
inline fn Store.run_as_command(edit self, command: Command, is_plain: Bool) -> Receipt
    fails Refusal {
  proved require command.fits(@records.size)
  claim if fails refusal { @has_refused(command, refusal, old self) }
  claim if succeeds {
    @has_applied(command, result, old self) and result.respects(:command)
  }

  if not is_plain {
    @run_from_baseline(command)
    return @log_command_or_cut(command)
  }

  _chain = @chains.try_add_after(command, () => command.run(edit @records))
    else return @run_as_results(command, hit_limit: true)
  prove @chains.has_added(old @chains, command, _chain)
  @log_command(command)
}

// Logs the command's results, because they're preferred or because it has `hit_limit`.
fn Store.run_as_results(edit self, command: Command, hit_limit: Bool) -> Receipt fails Refusal {
  proved require command.fits(@records.size)
  proved require not hit_limit or @chains.cost_with(command) > @chains.limit
  claim if fails refusal { @has_refused(command, refusal, old self) }
  claim if succeeds {
    @has_applied(command, result, old self)
      and result.form == :results
      and result.hit_limit == hit_limit
  }

  written = command.writes()[0]
  if not command.surely_changes_first(written.size(), @records) {
    @run_from_baseline(command)
    return @log_results(command, hit_limit)
  }

  command.run(edit @records)
  @chains.cut(written)
  start = @journal.unsynced.size
  entries.put_whole_spans(edit @journal.unsynced, [written], @records)
  Receipt { form: :results, size: @journal.unsynced.size - start, hit_limit }
}

// Keeps the old values of the records that the command writes, and then runs it.
inline fn Store.run_from_baseline(edit self, command: Command) fails Refusal {
  proved require command.fits(@records.size)

  @baseline.clear()
  for span in command.writes() { @baseline.extend(@records[span.start..span.end]) }
  command.run(edit @records)
}

// Logs a command that has run from its baseline, as itself unless its chain has no room.
inline fn Store.log_command_or_cut(edit self, command: Command) -> Receipt {
  proved require command.fits(@records.size)

  if @chains.try_add(command) is none { return @log_results(command, hit_limit: true) }
  @log_command(command)
}

// Logs a command that has been added to its chain.
inline fn Store.log_command(edit self, command: Command) -> Receipt {
  start = @journal.unsynced.size
  entries.put_command(edit @journal.unsynced, command)
  Receipt { form: :command, size: @journal.unsynced.size - start, hit_limit: false }
}

// Logs the results of a command that has run from its baseline, however large they are.
inline fn Store.log_results(edit self, command: Command, hit_limit: Bool) -> Receipt {
  proved require command.fits(@records.size)

  if hit_limit { @include_owned_records(command) }
  proof entries.changes_in_two_spans(command.writes(), @baseline, @records)
  size = @try_log_results(command, Int.max_value()) else panic("no entry is that large")
  Receipt { form: :results, size, hit_limit }
}

// The record that is compared with this place in `baseline`.
spec fn written_record(command: Command, at: Int) -> Int {
  require command.fits(1 << 56)

  [first, second] = command.writes()
  if at < first.size() { first.start + at } else { second.start + at - first.size() }
}

// A cut has to log even the unchanged records that a chain owns. Otherwise one of them, such as a 0
// among scaled values, would tie every later command on that span to the same full chain.
//
// So this gives each a baseline that can't equal its value, by flipping every bit. That's quicker
// than asking about each record's owner during the comparison.
fn Store.include_owned_records(edit self, command: Command) {
  proved require command.fits(@records.size)
  claim @baseline.size == old @baseline.size
  claim every at, value in @baseline {
    value == (old @baseline)[at] or value != @records.get(written_record(command, at))
  }

  var passed = 0
  for span in command.writes() {
    edit compared = @baseline[passed..passed + span.size()]
    @chains.each_owned_span(span, (owned, _) => {
      for record in owned.start..owned.end { compared[record - span.start] = ~@records[record] }
    })

    passed += span.size()
  }
}

// Logs the written records that differ from the baseline, and returns the entry's size. If that
// would be over `max_size`, this logs nothing and returns none.
fn Store.try_log_results(edit self, command: Command, max_size: Int) -> Size? {
  proved require command.fits(@records.size)
  spec earlier = (old @journal.unsynced).bytes()
  claim if result is none { identical(@chains, old @chains) } else { @has_cut_logged(old self) }
  claim if result is some(size) {
    size == @journal.unsynced.size - earlier.size
      and size <= max_size
      and formats.adds_results(@journal.unsynced.bytes(), earlier, @records)
      and every record in 0..@records.size {
        formats.is_logged(@journal.unsynced.bytes(), earlier.size, @records.size, record)
          == entries.has_changed(command.writes(), @baseline, @records, record)
      }
  } else {
    @journal.unsynced.bytes() == earlier and max_size < Int.max_value()
  }

  edit log = @journal.unsynced
  start = log.size
  if not entries.put_results(edit log, command.writes(), @baseline, @records, max_size) {
    return none
  }

  // The entry is read back, so that the store cuts exactly the records that recovery will.
  cut_logged(edit @chains, log.bytes(), start, @records.size)
  log.size - start
}

// Frees from their chains the records in the entry of results at `start`.
fn cut_logged(edit chains: Chains, log: [u8], start: Size, record_count: Size) {
  proved require record_count == chains.all_records.end
  proved require formats.results_at(log, start, record_count) is not none
  claim chains.has_same_commands(old chains) and every record: Size {
    chains.chain_at(record)
      == if formats.is_logged(log, start, record_count, record) {
        owners.nobody
      } else {
        (old chains).chain_at(record)
      }
  }

  spec runs = formats.results_at(log, start, record_count)?.runs else []
  spec var count = 0
  var at: Size = start + 1, previous_end: Size = 0
  loop {
    invariant 0 <= count <= runs.size
      and formats.runs_from(log, at, previous_end, record_count)?.runs == runs[count..]
    invariant chains.has_same_commands(old chains) and every record: Size {
      chains.chain_at(record)
        == if formats.is_in(runs[..count], record) {
          owners.nobody
        } else {
          (old chains).chain_at(record)
        }
    }

    next = entries.read_run(log, edit at, edit previous_end, record_count) catch _ {
      panic("the store has just written it")
    }

    chains.cut((next else return).span)
    spec count += 1
  }
}
