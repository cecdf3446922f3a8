// One power cut after another, with a caller who carries on after each failure.

import random { Rng }

import ./chainlog { LogLimit, PowerLost, Span, Store }
import ./samples { State, after_crash, new_store, save, state_of, transfer_five }

test "a checkpoint after two that lost their power fails for lack of it" {
  var store = new_store()
  transfer_five(edit store, times: 10)
  store.sync()
  store.cut_power_after(4)
  expect store.checkpoint() fails PowerLost {}
  store = after_crash(store)
  expect store.transactions == 10

  store.cut_power_after(5)
  expect store.checkpoint() fails PowerLost {}
  transfer_five(edit store, from: 2, to: 3)
  expect store.checkpoint() fails PowerLost {}
  expect store.sync() fails PowerLost {}
  expect store.transactions == 11 and store.records[3] == 5

  store = after_crash(store)
  expect store.transactions == 10 and store.records[..4] == [-50, 50, 0, 0]
}

test "a sync that takes a checkpoint, after two that lost their power, fails for lack of it" {
  var store = new_store(log_limit: 40)
  transfer_five(edit store, times: 10)
  store.sync()
  transfer_five(edit store)
  store.cut_power_after(4)
  expect store.sync() fails PowerLost {}
  store = after_crash(store)
  expect store.transactions == 11

  transfer_five(edit store, times: 11)
  store.cut_power_after(5)
  expect store.sync() fails PowerLost {}
  transfer_five(edit store, from: 2, to: 3)
  expect store.sync() fails PowerLost {}

  store = after_crash(store)
  expect store.transactions == 22 and store.records[..4] == [-110, 110, 0, 0]
}

// A caller who remembers what was last saved, and what the first call to fail was saving.
type Caller { store: Store, saved: State, in_doubt: State? = none }

fn Caller.new(log_limit: LogLimit?) -> Caller {
  store = new_store(log_limit: log_limit)
  Caller { saved: state_of(store), store }
}

fn Caller.try_save(edit self, wants_checkpoint: Bool) {
  save(edit @store, wants_checkpoint) catch PowerLost(_) {
    if @in_doubt is none { @in_doubt = state_of(@store) }
    return
  }

  // Once the power has failed, only a call with nothing to save succeeds.
  expect @in_doubt is none or state_of(@store) == @saved
  @saved = state_of(@store)
}

fn Caller.restarted(take self, seed: u64) -> Caller {
  store = after_crash(take @store, seed: seed)
  expect state_of(store) == @saved or state_of(store) == @in_doubt
  Caller { saved: state_of(store), store }
}

// The fills make the next checkpoint larger or smaller, by anything up to 16 sectors.
fn Caller.take_any_step(edit self, edit rng: Rng) {
  span = Span(0, 1 + rng.below([4, 1000][rng.below(2)]))
  match rng.below(7) {
    0 => _ = @store.execute(:fill(span, 0))
    1 => _ = @store.execute(:fill(span, 1 << rng.below(61)))
    2 => transfer_five(edit @store, from: rng.below(1000), to: rng.below(1000))
    3 => @store.set_chain_limit([0, 10, 1_000_000][rng.below(3)])
    4 => @try_save(wants_checkpoint: false)
    else => @try_save(wants_checkpoint: true)
  }
}

test "wherever two power cuts fall, and whatever follows, the store comes back as saved" (
  seed: u64,
) {
  var rng = random.new(seed)
  for log_limit in [none, some(LogLimit(40))] {
    for first in 0..=12 {
      for second in 0..=12 {
        var caller = Caller(log_limit)
        transfer_five(edit caller.store, times: 10)
        caller.try_save(wants_checkpoint: false)
        if log_limit is not none { transfer_five(edit caller.store) }
        caller.store.cut_power_after(first)
        caller.try_save(wants_checkpoint: log_limit is none)
        caller = caller.restarted(rng.next())

        if log_limit is not none { transfer_five(edit caller.store, times: 11) }
        caller.store.cut_power_after(second)
        caller.try_save(wants_checkpoint: log_limit is none)
        for _ in 0..6 { caller.take_any_step(edit rng) }
        _ = caller.restarted(rng.next())
      }
    }
  }
}

test "however many power cuts there are, the store comes back as saved" (seed: u64) {
  var rng = random.new(seed)
  var caller = Caller([none, some(LogLimit(40)), some(LogLimit(20_000))][rng.below(3)])
  for _ in 0..40 {
    caller.store.cut_power_after(rng.below([8, 40][rng.below(2)]))
    for _ in 0..rng.below(12) { caller.take_any_step(edit rng) }
    caller = caller.restarted(rng.next())
  }
}
