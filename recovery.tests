// Worked examples of recovery from a sound disk. rules.tests has it in random histories.

import ./chainlog { Form, Settings, Span, Store }
import ./samples { after_crash, everything, new_store }

test "recovery brings back what was synced, and nothing after it" {
  var store = new_store()
  _ = store.execute(:add(everything, 5))
  store.sync()
  _ = store.execute(:add(everything, 1))
  expect chainlog.settings_on(store.disk()) == store.settings()
  store = after_crash(store, threads: 4)
  expect store.records == List.filled(1000, 5) and store.transactions == 1
}

test "a rerun command doesn't see what later overwrote its input" {
  var store = new_store()
  _ = store.execute(:fill(Span(510, 514), 3), prefer: each(Form.all))
  _ = store.execute(:sum(Span(510, 514), 0), prefer: each(Form.all))
  _ = store.execute(:fill(Span(510, 514), 100), prefer: each(Form.all))
  _ = store.execute(:sum(Span(512, 514), 1), prefer: each(Form.all))
  _ = store.execute(:fill(Span(510, 514), -1), prefer: each(Form.all))
  store.sync()
  records = Store.recover(store.disk(), threads: each(1, 2, 5)).records
  expect records[..2] == [12, 200] and records == store.records
}

test "a chain's cost carries on after recovery" {
  var store = new_store(chain_limit: 2000)
  _ = store.execute(:add(everything, 1))
  store.sync()
  store = after_crash(store)
  expect store.execute(:add(everything, 1)).hit_limit
}

test "a store may have no records" {
  var store = Store(Settings { record_count: 0, chain_limit: 10 })
  _ = store.execute(:sort(Span(0, 0)), prefer: each(Form.all))
  store.sync()
  store = after_crash(store, threads: 2)
  expect store.records == [] and store.transactions == 1
}

test "there may be more chains and threads than the machine could have" {
  var store = new_store()
  for record in 0..1000 {
    _ = store.execute(:add(Span.single(record), record), prefer: :command)
  }

  store.sync()
  expect Store.recover(store.disk(), threads: Int.max_value()).records == store.records
}
