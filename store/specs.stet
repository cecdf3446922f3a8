// The terms that the store's claims use. None of this is built, and the code never calls it.

part of chainlog

spec fn Store.is_unchanged_from(self, before: Store) -> Bool {
  @records == before.records
    and @transactions == before.transactions
    and identical(@journal, before.journal)
    and identical(@chains, before.chains)
}

spec fn Store.has_refused(self, command: Command, refusal: Refusal, before: Store) -> Bool {
  @is_unchanged_from(before) and match refusal {
    :no_such_record => not command.fits(before.records.size)
    :overflow => command.overflows(before.records)
  }
}

spec fn Store.has_executed(self, command: Command, receipt: Receipt, before: Store) -> Bool {
  @has_applied(command, receipt, before) and @transactions == before.transactions + 1
}

// Whether the records, the log and the chains have all followed the command.
spec fn Store.has_applied(self, command: Command, receipt: Receipt, before: Store) -> Bool {
  command.gives(before.records, @records)
    and @has_logged(command, receipt, before)
    and @has_tracked(command, receipt, before)
}

// Whether the log has one more entry, which leads from the old records to the new.
spec fn Store.has_logged(self, command: Command, receipt: Receipt, before: Store) -> Bool {
  log = @journal.unsynced.bytes()
  earlier = before.journal.unsynced.bytes()
  receipt.size == log.size - earlier.size and match receipt.form {
    :command => formats.adds_command(log, earlier, command)
    :results => formats.adds_changes(log, earlier, before.records, @records)
  }
}

spec fn Store.has_tracked(self, command: Command, receipt: Receipt, before: Store) -> Bool {
  match receipt.form {
    :command => any chain: Size { @chains.has_added(before.chains, command, chain) }
    :results => @has_cut_logged(before)
      and (not receipt.hit_limit or before.chains.cost_with(command) > @chains.limit)
  }
}

// Whether the records that have left their chains are just those in the newest entry.
spec fn Store.has_cut_logged(self, before: Store) -> Bool {
  @chains.has_same_commands(before.chains) and every record in 0..@records.size {
    is_logged = formats.is_logged(
      @journal.unsynced.bytes(),
      before.journal.unsynced.size,
      @records.size,
      record,
    )
    @chains.chain_at(record)
      == if is_logged { owners.nobody } else { before.chains.chain_at(record) }
  }
}

// Only the chain limit overrules a caller's choice of form.
spec fn Receipt.respects(self, prefer: Form?) -> Bool {
  if @hit_limit {
    @form == :results and prefer != :results
  } else {
    prefer is none or prefer == @form
  }
}

// Whether the chains over the limit have ended, and the others have the same records and costs.
spec fn Store.has_cut_chains_over(self, limit: Steps, before: Store) -> Bool {
  every record in 0..@records.size {
    (now, was) = (@chains.chain_at(record), before.chains.chain_at(record))
    if was == owners.nobody or before.chains.is_over(record, limit) {
      now == owners.nobody
    } else {
      now != owners.nobody
        and @chains.cost_of(now) == before.chains.cost_of(was)
        and every peer in 0..@records.size {
          (@chains.chain_at(peer) == now) == (before.chains.chain_at(peer) == was)
        }
    }
  }
}

// Whether the log has gained the values of just those chains' records, if there were any.
spec fn Store.has_logged_chains_over(self, limit: Steps, before: Store) -> Bool {
  log = @journal.unsynced.bytes()
  earlier = before.journal.unsynced.bytes()
  if before.chains.has_none_over(limit) { return log == earlier }
  formats.adds_bare_cut(log, earlier, @records) and every record in 0..@records.size {
    formats.is_logged(log, earlier.size + 1, @records.size, record)
      == before.chains.is_over(record, limit)
  }
}

spec fn Store.has_same_contents(self, before: Store) -> Bool {
  @records == before.records
    and @transactions == before.transactions
    and @journal.entries() == before.journal.entries()
    and @journal.checkpoint() == before.journal.checkpoint()
    and @journal.was_lowered() == before.journal.was_lowered()
    and @log_size() == before.log_size()
    and @chains.has_same_chains(before.chains)
}

spec fn Store.has_tried_sync(self, before: Store, is_saved: Bool) -> Bool {
  is_saved == before.journal.can_sync()
    and @has_same_contents(before)
    and (if before.journal.has_its_entries() {
      @journal.has_its_entries() and (not is_saved or @journal.is_fully_saved())
    })
    and if before.journal.is_intact() {
      journal.leaves_either(
        @journal.disk,
        before.journal.saved_contents(),
        before.journal.contents(),
      )
    }
}

spec fn Store.has_tried_checkpoint(self, before: Store, is_saved: Bool) -> Bool {
  room = entries.checkpoint_room(@records)
  @records == before.records
    and @transactions == before.transactions
    and (is_saved or not before.journal.disk.has_power_for(journal.checkpoint_operations(room)))
    and if is_saved {
      @journal.is_fully_saved()
        and @journal.is_compact()
        and formats.is_checkpoint_of(@journal.saved_entries(), @records)
        and @checkpointed_transactions() == @transactions
        and @log_size() == 0
        and (every record: Size { @chains.chain_at(record) == owners.nobody })
        and @journal.disk.bytes.size <= headers.long_header_size + room
    } else {
      @journal.disk.is_off()
        and identical(@chains, before.chains)
        and @log_size() == before.log_size()
        and @checkpointed_transactions() == before.checkpointed_transactions()
    }
    and @is_safe_from_checkpoint(before)
}

// Whether a crash now would leave what was last saved, or a checkpoint of every transaction.
spec fn Store.is_safe_from_checkpoint(self, before: Store) -> Bool {
  if before.journal.is_intact() {
    any entry: List<u8> {
      formats.is_checkpoint_of(entry, @records)
        and journal.leaves_either(
          @journal.disk,
          before.journal.saved_contents(),
          before.journal.replaced_by(entry, @transactions),
        )
    }
  }
}
