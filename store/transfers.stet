// Shortcuts for transfers, which are most of a typical load. They repeat for speed what
// execution.stet does for any command, and are proved to meet the same claims.

part of chainlog

// The usual transfer has no `prefer`, is a ShortTransfer, and plainly saves enough as a command.
//
// A transfer mostly waits for its two records. The fewer instructions this takes, the more
// transactions' records the processor fetches at once, so all but the usual case is out of line.
simd fn Store.execute_usual_transfer(edit self, from: Size, to: Size, amount: Int) -> Receipt
    fails Refusal {
  claim if fails refusal { @has_refused(:transfer(from, to, amount), refusal, old self) }
  claim if succeeds {
    @has_executed(:transfer(from, to, amount), result, old self) and result.respects(none)
  }

  proof chains.amount_is_ignored(@chains, from, to, amount)
  short =
    entries.short_transfer(from, to, amount) else return @execute_any_transfer(from, to, amount)
  if short.least_saving() < @least_saving { return @execute_any_transfer(from, to, amount) }

  @skip_measuring(from, to, amount)
  @run_transfer(from, to, amount)
  edit log = @journal.unsynced
  if log.has_room(entries.short_transfer_room)
      and @chains.try_add_inner_transfer(from, to) is not none {
    return Receipt { form: :command, size: short.put(edit log), hit_limit: false }
  }

  @log_transfer(from, to, amount, :command)
}

// Takes the rest, such as those with a `prefer`, with large numbers or between nearby records. It
// passes on any that changes nothing, or whose results have to be measured.
simd fn Store.execute_any_transfer(
  edit self,
  from: Size,
  to: Size,
  amount: Int,
  prefer: Form? = none,
) -> Receipt fails Refusal {
  claim if fails refusal { @has_refused(:transfer(from, to, amount), refusal, old self) }
  claim if succeeds {
    @has_executed(:transfer(from, to, amount), result, old self) and result.respects(prefer)
  }

  is_form_plain =
    prefer is not none or entries.least_transfer_saving(from, to, amount) >= @least_saving
  if from == to or amount == 0 or not is_form_plain {
    return @execute_any_command(:transfer(from, to, amount), prefer)
  }

  if prefer is none { @skip_measuring(from, to, amount) }
  @run_transfer(from, to, amount)
  @log_transfer(from, to, amount, prefer else :command)
}

inline fn Store.run_transfer(edit self, from: Size, to: Size, amount: Int) fails Refusal {
  if from >= @records.size or to >= @records.size { fail :no_such_record }
  commands.transfer(edit @records, from, to, amount)
  @transactions += 1
}

// A shortcut may choose a transfer's command without measuring its results, but only if measuring
// would choose that too. Each one calls this, and so has to prove it.
inline fn Store.skip_measuring(self, from: Size, to: Size, amount: Int) {
  spec max_results_size =
    @settings().max_results_size(entries.command_size(:transfer(from, to, amount)), transfer_cost)
  proved require from != to and amount != 0
  proved require every debited: Int {
    every credited: Int {
      entries.transfer_results_size(from, to, debited, credited) > max_results_size
    }
  }
}

// Logs a transfer that has just changed both its records, in this form if the limit allows.
simd fn Store.log_transfer(edit self, from: Size, to: Size, amount: Int, form: Form) -> Receipt {
  proved require from < @records.size and to < @records.size
  claim @has_tracked(:transfer(from, to, amount), result, old self)

  proof chains.amount_is_ignored(@chains, from, to, amount)
  edit log = @journal.unsynced
  start = log.size
  if form == :command and @chains.try_add_transfer(from, to) is not none {
    entries.put_transfer(edit log, from, to, amount)
    return Receipt { form, size: log.size - start, hit_limit: false }
  }

  @chains.cut(Span.single(from))
  @chains.cut(Span.single(to))
  entries.put_transfer_results(edit log, from, to, @records)
  Receipt { form: :results, size: log.size - start, hit_limit: form == :command }
}
