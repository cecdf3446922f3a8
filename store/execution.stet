// Runs any command, chooses its form and logs it.

part of chainlog

fn Store.execute_any(edit self, command: Command, prefer: Form?) -> Receipt fails Refusal {
  claim if fails refusal { @has_refused(command, refusal, old self) }
  claim if succeeds {
    @has_executed(command, result, old self) and result.respects(prefer)
  }

  if not command.fits(@records.size) { fail :no_such_record }
  max_results_size = match prefer {
    none => @settings().max_results_size(entries.command_size(command), command.cost())
    some(:command) => 0
    some(:results) => Int.max_value()
  }

  // Each changed record takes at least a byte, so a look at the first few often settles the form.
  // The records then needn't be copied and compared.
  written = command.writes()[0]
  wants_command = max_results_size < written.size()
    and command.surely_changes_first(max_results_size + 1, @records)
  start = @journal.unsynced.size
  receipt = if wants_command
      and @chains.try_add_after(command, () => command.run(edit @records)) is some(_chain) {
    prove @chains.has_added(old @chains, command, _chain)
    entries.put_command(edit @journal.unsynced, command)
    Receipt { form: :command, size: @journal.unsynced.size - start, hit_limit: false }
  } else if (wants_command or prefer == :results)
      and command.surely_changes_first(written.size(), @records) {
    command.run(edit @records)
    @chains.cut(written)
    entries.put_whole_spans(edit @journal.unsynced, [written], @records)
    Receipt { form: :results, size: @journal.unsynced.size - start, hit_limit: wants_command }
  } else {
    @run_and_compare(command, max_results_size)
  }

  @transactions += 1
  receipt
}

// Runs a command, and logs it according to the records that turn out to have changed.
fn Store.run_and_compare(edit self, command: Command, max_results_size: Int) -> Receipt
    fails Refusal {
  proved require command.fits(@records.size)
  claim if fails refusal { @has_refused(command, refusal, old self) }
  claim if succeeds {
    command.gives(old @records, @records) and result.respects(none)
  }

  claim if succeeds { @has_logged(command, result, old self) }
  claim if succeeds { @has_tracked(command, result, old self) }
  claim if succeeds and max_results_size == 0 { result.hit_limit == (result.form == :results) }
  claim if succeeds and max_results_size == Int.max_value() {
    result.form == :results and not result.hit_limit
  }

  @overwritten.clear()
  for span in command.writes() { @overwritten.extend(@records[span.start..span.end]) }
  command.run(edit @records)
  if @try_log_results(command, max_results_size) is some(size) {
    return Receipt { form: :results, size, hit_limit: false }
  }

  if @chains.try_add(command) is not none {
    entries.put_command(edit @journal.unsynced, command)
    return Receipt { form: :command, size: entries.command_size(command), hit_limit: false }
  }

  @mark_owned_as_changed(command)
  proof entries.changes_in_two_spans(command.writes(), @overwritten, @records)
  size = @try_log_results(command, Int.max_value()) else panic("no entry is that large")
  Receipt { form: :results, size, hit_limit: true }
}

// The record whose old value is at this place in `overwritten`.
spec fn written_record(command: Command, at: Int) -> Int {
  require command.fits(1 << 56)

  [first, second] = command.writes()
  if at < first.size() { first.start + at } else { second.start + at - first.size() }
}

// A cut has to log even the unchanged records that a chain owns. Otherwise one of them, such as a 0
// among scaled values, would tie every later command on that span to the same full chain.
fn Store.mark_owned_as_changed(edit self, command: Command) {
  proved require command.fits(@records.size)
  claim @overwritten.size == old @overwritten.size
  claim every at, value in @overwritten {
    value == (old @overwritten)[at] or value != @records.get(written_record(command, at))
  }

  var passed = 0
  for span in command.writes() {
    edit before = @overwritten[passed..passed + span.size()]
    @chains.each_owned_span(span, (owned, _) => {
      for record in owned.start..owned.end { before[record - span.start] = ~@records[record] }
    })

    passed += span.size()
  }
}

// Returns the entry's size. If that would be over `max_size`, this logs nothing and returns none.
fn Store.try_log_results(edit self, command: Command, max_size: Int) -> Size? {
  proved require command.fits(@records.size)
  spec earlier = (old @journal.unsynced).bytes()
  claim if result is none { identical(@chains, old @chains) } else { @has_cut_logged(old self) }
  claim if result is some(size) {
    size == @journal.unsynced.size - earlier.size
      and size <= max_size
      and formats.adds_results(@journal.unsynced.bytes(), earlier, @records)
      and every record in 0..@records.size {
        formats.is_logged(@journal.unsynced.bytes(), earlier.size, @records.size, record)
          == entries.has_changed(command.writes(), @overwritten, @records, record)
      }
  } else {
    @journal.unsynced.bytes() == earlier and max_size < Int.max_value()
  }

  edit log = @journal.unsynced
  start = log.size
  if not entries.put_results(edit log, command.writes(), @overwritten, @records, max_size) {
    return none
  }

  // The entry is read back, so that the store cuts exactly the records that recovery will.
  cut_logged(edit @chains, log.bytes(), start, @records.size)
  log.size - start
}

fn cut_logged(edit chains: Chains, log: [u8], start: Size, record_count: Size) {
  proved require record_count == chains.all_records.end
  proved require formats.results_at(log, start, record_count) is not none
  claim chains.has_same_commands(old chains) and every record: Size {
    chains.chain_at(record)
      == if formats.is_logged(log, start, record_count, record) {
        owners.nobody
      } else {
        (old chains).chain_at(record)
      }
  }

  spec runs = formats.results_at(log, start, record_count)?.runs else []
  spec var count = 0
  var at: Size = start + 1, previous_end: Size = 0
  loop {
    invariant 0 <= count <= runs.size
      and formats.runs_from(log, at, previous_end, record_count)?.runs == runs[count..]
    invariant chains.has_same_commands(old chains) and every record: Size {
      chains.chain_at(record)
        == if formats.is_in(runs[..count], record) {
          owners.nobody
        } else {
          (old chains).chain_at(record)
        }
    }

    next = entries.read_run(log, edit at, edit previous_end, record_count) catch _ {
      panic("the store has just written it")
    }

    chains.cut((next else return).span)
    spec count += 1
  }
}
