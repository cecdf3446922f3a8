// Worked examples of transactions, and of the form in which each is logged.

import ./samples { add_to_all, after_crash, counts_of, everything, new_store, state_of }

test "a short command that changes many records is logged as a command" {
  var store = new_store()
  expect store.execute(:add(everything, 5)) == Receipt { form: :command, size: 5, hit_limit: false }
  expect store.records == List.filled(1000, 5)
  expect store.log_size() == 5 and store.chain_costs() == [1001]
}

test "a long calculation that changes one record is logged as its result" {
  var store = new_store()
  receipt = store.execute(:digest(everything, 100_000, 0))
  expect receipt == Receipt { form: :results, size: 12, hit_limit: false }
  expect store.chain_costs() == []
}

test "a command that writes many records but changes few is logged as its results" {
  var store = new_store()
  _ = store.execute(:fill(Span.single(0), 7))
  expect store.execute(:sort(everything)) == Receipt { form: :results, size: 9, hit_limit: false }
}

test "steps_per_byte tips the balance" {
  // The command takes 5 bytes and 70 steps, and its result takes 12 bytes.
  for (steps_per_byte, form) in [(9, Form.results), (10, Form.command)] {
    var store = Store(Settings { record_count: 1, chain_limit: 100, steps_per_byte })
    expect store.execute(:digest(Span(0, 1), 68, 0)).form == form
  }
}

test "results cut a chain that would pass the limit, and then a new one starts" {
  var store = new_store(chain_limit: 2002), receipts = List<Receipt>()
  for _ in 0..4 { receipts.push(store.execute(:add(everything, 1))) }
  expect receipts.map(receipt => receipt.form) == [:command, :command, :results, :command]
  expect receipts.map(receipt => receipt.hit_limit) == [false, false, true, false]
  expect store.chain_costs() == [1001]
}

test "a caller can choose the form, but can't pass the limit" {
  var store = new_store(chain_limit: 5000)
  expect store.execute(:add(everything, 1), prefer: :results).form == :results
  expect store.execute(:digest(Span(0, 0), 4999, 0), prefer: :command).form == :command
  expect store.execute(:digest(Span(0, 0), 5000, 1), prefer: :command).hit_limit
  expect store.chain_costs() == [5000]
}

test "a refused transaction changes nothing" {
  var store = new_store()
  _ = store.execute(:fill(Span.single(999), Int.max_value()))
  before = (state_of(store), counts_of(store))
  expect store.execute(:add(everything, 1)) fails :overflow
  expect store.execute(:fill(Span(0, 1001), 1)) fails :no_such_record
  expect (state_of(store), counts_of(store)) == before
}

test "a refusal, a loss of power and a blank disk each say what's wrong" {
  var store = new_store(), messages = List<Text>()
  add_to_all(edit store, 5)
  _ = store.execute(:fill(Span(0, 1001), 1)) catch refusal { messages.push("{refusal}") }
  _ = store.execute(:add(everything, Int.max_value())) catch refusal { messages.push("{refusal}") }
  store.cut_power_after(0)
  store.sync() catch lost { messages.push("{lost}") }
  _ = Store.recover(SimulatedDisk([]), threads: 1) catch damage { messages.push("{damage}") }
  expect messages == [
    "the command names a record that the store doesn't have",
    "a result of the command doesn't fit in 64 bits",
    "the disk has lost its power",
    "the disk doesn't hold a log",
  ]
}

test "a transaction that changes nothing is logged as empty results, and counted" {
  var store = new_store()
  for command in [Command.add(everything, 0), Command.transfer(7, 7, 5)] {
    expect store.execute(command) == Receipt { form: :results, size: 2, hit_limit: false }
  }

  store.sync()
  expect store.disk().bytes.size == 52
  store = after_crash(store)
  expect store.transactions == 2 and store.chain_costs() == []
}

test "a cut also frees the records that its command wrote but didn't change" {
  var store = new_store(chain_limit: 3000), forms = List<Form>()
  _ = store.execute(:fill(Span(1, 1000), 5))  // Doubling never changes the first record.
  for _ in 0..4 { forms.push(store.execute(:scale(everything, 2, 1)).form) }
  expect forms == [:command, :results, :command, :command]
}

test "a cut doesn't free the records that its command only read, but a checkpoint does" {
  var store = new_store(chain_limit: 1200)
  (first, last) = (Span(0, 500), Span(500, 1000))
  duplicate = Command.duplicate(first, 500)
  at_limit = Receipt { form: :results, size: 509, hit_limit: true }
  _ = store.execute(:fill(first, 7))
  _ = store.execute(:add(first, 1))
  expect store.chain_costs() == [1002]
  expect store.execute(duplicate) == at_limit and store.chain_costs() == [1002]

  _ = store.execute(:fill(last, 0), prefer: :results)
  expect store.execute(duplicate) == at_limit and store.chain_costs() == [1002]

  _ = store.execute(:fill(last, 0))
  store.checkpoint()
  expect store.execute(duplicate) == Receipt { form: :command, size: 6, hit_limit: false }
  expect store.chain_costs() == [501]
}

test "a wide command that's refused partway through changes nothing" {
  var store = new_store()
  _ = store.execute(:fill(everything, 12_345))
  _ = store.execute(:fill(Span.single(999), Int.max_value()), prefer: :command)
  before = (state_of(store), counts_of(store))
  command = each(Command.add(everything, 1), Command.scale(everything, 10_001, 10_000))
  expect store.execute(command, prefer: each(Form.all)) fails :overflow
  expect (state_of(store), counts_of(store)) == before
}

test "a transfer is refused by every path" {
  var store = new_store()
  _ = store.execute(:fill(everything, Int.max_value()))
  before = (state_of(store), counts_of(store))
  for prefer in [none, some(Form.command), some(Form.results)] {
    for (from, to) in [(0, 1000), (1000, 0), (999, 1000), (1000, 1000), (0, 1 << 40)] {
      expect store.execute(:transfer(from, to, 1), prefer) fails :no_such_record
    }

    for to in [1, 500] {
      expect store.execute(:transfer(0, to, 1), prefer) fails :overflow
    }
  }

  expect (state_of(store), counts_of(store)) == before
}
