// The first half of recovery. It reads the log without running anything, finds its chains just as
// the store did, and deals them out to threads.

import cursor

import ./chains { Chain, Chains }
import ./entries
import ./journal { Damage }
import ./policy { Settings }
import ./spans { Span }

pub type ThreadCount = Int where it >= 1

// The runtime never has more threads than this, and each share costs a pass over the log's results.
const max_shares = 256

// One thread's work, which is a number of whole chains.
pub data Share {
  // The offsets in the log of the chains' commands, in ascending order.
  commands: List<Size> = [],
  // The records that those chains own at the end of the log.
  owned: List<Span> = [],
}

pub data Plan {
  record_count: Size,
  transactions: Size,
  chains: Chains,
  // The offsets in the log of the entries that hold results, in ascending order.
  results: List<Size>,
  // There's at least one. The first also recovers all the records that no chain owns.
  shares: List<Share>,
}

data LoggedCommand { offset: Size, chain: Size }

pub fn Plan.new(log: [u8], settings: Settings, threads: ThreadCount) -> Plan fails Damage {
  var chains = Chains(settings.record_count, settings.chain_limit)
  var commands = List<LoggedCommand>(), results = List<Size>(), logged_values = 0
  var input = cursor.new(log)
  while not input.is_at_end() {
    offset = input.position()
    bad_entry = Damage.bad_entry(journal.header_size + offset)
    entry = entries.read_entry(edit input, settings.record_count, run => {
      chains.cut(run.span)
      logged_values += run.span.size()
    }) catch _ {
      fail bad_entry
    }

    if entry is some(command) {
      commands.push(LoggedCommand { offset, chain: chains.try_add(command) else fail bad_entry })
    } else {
      results.push(offset)
    }
  }

  shares = share_out(chains, commands, threads, logged_values)
  transactions = commands.size + results.size
  Plan { record_count: settings.record_count, transactions, chains, results, shares }
}

fn share_out(
  chains: Chains,
  commands: [LoggedCommand],
  threads: ThreadCount,
  logged_values: Int,
) -> List<Share> {
  hands = deal(chains.needed(), min(threads, max_shares), head_start: logged_values)
  var share_of = List<u8?>.filled(chains.id_count(), none)
  for index, hand in hands {
    for chain in hand { share_of[chain] = u8(index) }
  }

  var shares = List.filled(hands.size, Share {})
  for command in commands {
    if share_of[chains.current_id(command.chain)] is some(index) {
      shares[index].commands.push(command.offset)
    }
  }

  chains.each_owned_span(chains.all_records, (span, chain) => {
    index = share_of[chain] else panic("a chain that owns a record is needed")
    shares[index].owned.push(span)
  })

  shares
}

data Load { steps: i128, hand: Size }

// Gives each chain, costliest first, to the hand that has the least to do, and returns each hand's
// ids. The first hand already has `head_start` steps of work, and only it may get no chain.
fn deal(take needed: List<Chain>, max_hands: ThreadCount, head_start: Int) -> List<List<Size>> {
  var loads = Heap<Load>()
  loads.push(Load { steps: head_start, hand: 0 }, is_lighter)
  for hand in 1..max_hands { loads.push(Load { steps: 0, hand }, is_lighter) }

  var hands: List<List<Size>> = [[]]
  needed.sort_by_int(chain => chain.cost)
  for chain in reverse needed {
    Load { steps, hand } = loads.peek() else panic("there's at least one hand")
    hands.grow_to(hand + 1, [])
    hands[hand].push(chain.id)
    _ = loads.replace_first(Load { steps: steps + chain.cost, hand }, is_lighter)
  }

  hands
}

fn is_lighter(a: Load, b: Load) -> Bool { (a.steps, a.hand) < (b.steps, b.hand) }
