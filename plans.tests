import ./buffers { Buffer }
import ./commands { Command }
import ./damages { BadEntry }
import ./entries
import ./model
import ./policy { Settings }
import ./surveys { Survey }

const settings = Settings { record_count: 10, chain_limit: 12 }

// Each of these commands takes four bytes.
fn log_of(commands: [Command]) -> List<u8> {
  var log = Buffer()
  for command in commands { entries.put_command(edit log, command) }
  log.bytes()
}

fn plan_of(log: [u8], threads: ThreadCount) -> Plan {
  survey = Survey(log, settings, section_size: 1)
  Plan(log, survey.chains, survey.history, threads)
}

// The offsets of the entries that each share replays.
fn Plan.offsets(self) -> List<List<Int>> {
  List.filled_by(@shares.size, share => {
    var all = List<Int>()
    @each_section(share, :all, offsets => all.extend(offsets))
    all
  })
}

test "each chain goes to one thread, unless nothing needs it" {
  log = log_of([
    :fill(Span(8, 9), 1),  // The last command overwrites this.
    :fill(Span(0, 1), 1),
    :fill(Span(1, 2), 1),
    :add(Span(5, 7), 1),
    :transfer(0, 1, 1),
    :sum(Span(5, 6), 8),
  ])

  plan = plan_of(log, each(2, 3, 1000))
  expect plan.offsets() == [[4, 8, 16], [12, 20]]
  expect plan.shares.map(share => model.records_in(share.owned).sorted()) == [[0, 1], [5, 6, 8]]
  expect plan_of(log, 1).offsets() == [[4, 8, 12, 16, 20]]
}

test "results are skipped only if they're overwritten before a command could read them" {
  first: List<u8> = [0, 8, 0, 7, 0]
  second: List<u8> = [0, 8, 2, 7, 0]
  log = concat([second, first, first, log_of([:sum(Span(0, 2), 5)]), first, first])
  expect plan_of(log, 1).offsets() == [[0, 10, 15, 24]]
}

test "an empty log still has a share, to recover the records that no chain owns" {
  expect plan_of([], 4).shares == [Share {}]
}

test "a log whose chain is over its own limit is refused, as is one that can't be read" {
  log = log_of([:add(Span(0, 5), 1), :add(Span(0, 6), 1)])
  expect plan_of(log, 1) fails BadEntry { offset: 4 }
  expect plan_of(log[..3], 1) fails BadEntry { offset: 0 }
}

test "every chain is dealt once, and no hand is more than one chain ahead" (
  costs: List<u16>,
  head_start: u16,
  extra_hands: u8,
) {
  needed = List.filled_by(costs.size, id => Chain { id, cost: Int(costs[id]) + 1 })
  max_hands = 1 + Int(extra_hands) % 5
  hands = deal(needed, max_hands, head_start)
  expect hands.size <= max_hands and hands[1..].all(hand => not hand.is_empty())
  expect hands.flatten().sorted() == needed.map(chain => chain.id)

  var loads = hands.map(hand => hand.sum(id => Int(needed[id].cost)))
  loads[0] += head_start
  loads.grow_to(max_hands, 0)
  for index, hand in hands {
    for id in hand {
      expect loads.all(other => loads[index] - needed[id].cost <= other)
    }
  }
}

test "dead chains are forgotten, but not one that began long ago and still owns a record" {
  churn = log_of(List.filled_by(50, value => Command.fill(Span(0, 1), value)))
  expect Survey(churn, settings, section_size: 1).history.eras[0] is none
  expect plan_of(concat([churn, [0, 8, 2, 7, 0], churn]), 1).offsets() == [[200, 401]]

  log = concat([log_of([:fill(Span(5, 6), 1)]), churn, log_of([:transfer(5, 6, 1)]), churn])
  expect plan_of(log, 2).offsets() == [[0, 204], [404]]
}
