// Tracks the chains of commands that recovery would have to rerun.
//
// A logged command joins the chain of each record that it reads, which merges those chains, and the
// result owns each record that it writes. So no command ever reads what another chain wrote.
//
// Overwriting a record joins nothing, since each thread of a recovery has records of its own.

import ./commands { Command, transfer_cost }
import ./owners { Owners, nobody }
import ./renumberings { Renumbering }
import ./spans { Span }

pub type Steps = Int where it >= 0

// The forest may grow by a node for this many records before it's compacted.
const records_per_node = 8

pub type Chains {
  pub readonly limit: Steps,
  pub readonly all_records: Span,
  // A union-find forest. A root stands for a whole chain and holds its cost, and any other node
  // holds its parent's id, negated. The first node is nobody, and only it costs 0.
  nodes: List<Int> = [0],
  owners: Owners,
  // The number of nodes at which it's worth a look at the whole store to drop the dead ones.
  crowded_size: Int,
}
  claim every node in @nodes { node <= @limit }

pub data Chain { id: Size, cost: Steps }

pub fn Chains.new(record_count: Size, limit: Steps) -> Chains {
  Chains {
    limit,
    all_records: Span(0, record_count),
    owners: Owners(record_count),
    crowded_size: record_count / records_per_node,
  }
}

// Adds a command that's to be logged as one, and returns its chain. If that chain would cost more
// than the limit, this adds nothing and returns none.
pub fn Chains.try_add(edit self, command: Command) -> Size? {
  @try_add_after(command, () => {})
}

// Like `try_add`, but once it knows that there's room, it calls `run`, and adds nothing if that
// fails.
pub fn Chains.try_add_after<E>(edit self, command: Command, run: fn() fails E) -> Size? fails E {
  claim if fails or result is none { identical(self, old self) }

  var sources = List<Chain>()
  merger = @find_sources(command, edit sources)
  if merger.cost > @limit { return none }

  run()
  chain = @root_for(command, merger)
  for source in sources { @nodes[source.id] = -chain }
  @nodes[chain] = Int(merger.cost)
  @hand_over(command, chain)
  chain
}

// What comes of merging a command with the chains that it reads from.
data Merger { cost: i128, costliest: Chain = Chain { id: nobody, cost: 0 }, is_tied: Bool = false }

// Lists each chain that the command reads from, once.
fn Chains.find_sources(edit self, command: Command, edit sources: List<Chain>) -> Merger {
  claim identical(self, old self)

  var found = List<Size>()
  found.reserve(64)
  for span in command.reads() { @owners.list_owners(span, edit found) }
  sources.grow_to(found.size, Chain { id: nobody, cost: 0 })
  sources.truncate(take_chains(edit @nodes, @limit, found, edit sources))

  var merger = Merger { cost: command.cost() }
  for at, source in sources {
    invariant are_taken(@nodes, old @nodes, sources[at..])

    @nodes[source.id] = source.cost
    merger.cost += source.cost
    if source.cost >= merger.costliest.cost {
      merger.is_tied = source.cost == merger.costliest.cost
      merger.costliest = source
    }
  }

  merger
}

// The nodes are as they were, except that each of these different chains costs 0 for now.
spec fn are_taken(nodes: [Int], before: [Int], taken: [Chain]) -> Bool {
  nodes.size == before.size
    and (every chain in taken {
      chain.id < nodes.size
        and nodes[chain.id] == 0
        and before[chain.id] == chain.cost
        and chain.cost > 0
    })
    and (every j in 0..taken.size {
      every i in 0..j { taken[i].id != taken[j].id }
    })
    and every id in 0..nodes.size {
      nodes[id] == before[id] or any chain in taken { chain.id == id }
    }
}

// Puts each of the owners' chains in `taken` once, leaves it costing 0, and returns how many there
// are.
fn take_chains(edit nodes: [Int], limit: Steps, found: [Size], edit taken: [Chain]) -> Size {
  proved require every node in nodes { node <= limit }

  claim every node in nodes { node <= limit }
  claim result <= taken.size
  claim every at in 0..result { taken[at].cost <= limit }
  claim are_taken(nodes, old nodes, taken[..result])

  var count = 0
  for owner in found {
    invariant 0 <= count <= taken.size and are_taken(nodes, old nodes, taken[..count])

    chain = chain_of(nodes, owner)
    nodes[chain.id] = 0
    taken[count] = chain
    count += Int(chain.cost > 0)
  }

  count
}

// With the costliest as the root, a node gets deeper only when its chain's cost at least doubles.
// So paths stay short without being compressed.
fn Chains.root_for(edit self, command: Command, merger: Merger) -> Size {
  if merger.costliest.id == nobody {
    @nodes.push(0)
    return @nodes.size - 1
  }

  if not merger.is_tied { return merger.costliest.id }

  // Ids decide the order of `needed`, which callers see, so a tie goes to the first that's read.
  for span in command.reads() {
    owner =
      @owners.first_owner_where(span, each => chain_of(@nodes, each).cost == merger.costliest.cost)
    if owner is some(id) { return @current_id(id) }
  }

  panic("the command reads from that chain")
}

fn Chains.hand_over(edit self, command: Command, chain: Size) {
  // Reassigning changes no record's chain, but it saves the next reader from visiting each of the
  // owners that have just been merged.
  writes = command.writes()
  for span in command.reads() {
    if not writes.has(span) { @owners.reassign(span, chain) }
  }

  for span in writes { @owners.assign(span, chain) }
}

// Like `try_add` for a transfer, in the usual case that one chain plainly owns both its records.
// In any other case, this returns none.
pub inline fn Chains.try_add_inner_transfer(edit self, from: Size, to: Size) -> Size? {
  chain = @owners.common_owner(from, to)
  edit cost = @nodes[chain]
  if not 0 < cost <= @limit - transfer_cost { return none }
  cost += transfer_cost
  chain
}

// Like `try_add_inner_transfer`, for the case that neither record has an owner.
pub inline fn Chains.try_add_lone_transfer(edit self, from: Size, to: Size) -> Size? {
  if @owners.is_owned(from) or @owners.is_owned(to) or @limit < transfer_cost { return none }
  chain = @nodes.size
  @nodes.push(transfer_cost)
  @owners.assign_one(from, chain)
  @owners.assign_one(to, chain)
  chain
}

// Like `try_add`, for any transfer.
pub inline fn Chains.try_add_transfer(edit self, from: Size, to: Size) -> Size? {
  @try_add_lone_transfer(from, to) else @try_merge_by_transfer(from, to)
}

// At least one of the records has an owner, unless the limit is too low for any transfer.
simd fn Chains.try_merge_by_transfer(edit self, from: Size, to: Size) -> Size? {
  first = chain_of(@nodes, @owners.owner_of(from))
  second = chain_of(@nodes, @owners.owner_of(to))
  second_cost = if second.id == first.id { 0 } else { second.cost }
  if second_cost > @limit - first.cost - transfer_cost { return none }

  chain = if second.cost > first.cost { second.id } else { first.id }
  @nodes[first.id] = -chain
  @nodes[second.id] = -chain
  @nodes[nobody] = 0  // Either of those may be nobody, and this is cheaper than asking.
  @nodes[chain] = first.cost + second_cost + transfer_cost
  @owners.assign_one(from, chain)
  @owners.assign_one(to, chain)
  chain
}

// Notes that these records' values are now in the log, so that reading them joins no chain.
pub inline fn Chains.cut(edit self, span: Span) {
  if span.size() == 1 { @owners.release_one(span.start) } else { @owners.release(span) }
}

// Whether it's time to compact, if the caller has this many words that it could then drop too.
pub fn Chains.is_crowded(self, other_words: Size = 0) -> Bool {
  @nodes.size + other_words > @crowded_size
}

// Drops the nodes that no record leads to. The others get new ids, in the same order.
pub simd fn Chains.compact(edit self) -> OldIds {
  var kept = List.filled(@nodes.size.ceil_div(64), u64(0)), found: List<Size> = [nobody], visits = 0
  for start in 0..=@all_records.end by records_per_visit {
    @owners.list_owners(Span(start, min(start + records_per_visit, @all_records.end)), edit found)
    for owner in found {
      for id in [owner, @current_id(owner)] { kept[id / 64] |= u64(1) << (id % 64) }
    }

    visits += found.size
    found.clear()
  }

  old_ids = OldIds { nodes: @nodes.take(), renumbering: Renumbering(kept) }
  old_ids.renumbering.each_kept(id => {
    node = old_ids.nodes[id]
    @nodes.push(
      if node >= 0 { node } else { -(old_ids.chain_now(id) else panic("its root is kept")) }
    )
  })

  @owners.renumber(old_ids.renumbering)
  @crowded_size = @nodes.size + visits + @all_records.end / records_per_node
  old_ids
}

const records_per_visit = 1 << 14

// What the ids meant before a compaction.
pub type OldIds { nodes: List<Int>, renumbering: Renumbering }

pub fn OldIds.count(self) -> Size { @nodes.size }

// The id that the compaction gave this chain, unless it was dropped.
pub fn OldIds.chain_now(self, id: Size) -> Size? { @renumbering.new_id(chain_of(@nodes, id).id) }

pub fn Chains.is_owned(self, record: Size) -> Bool { @owners.is_owned(record) }

// Every chain's id is less than this.
pub fn Chains.id_count(self) -> Size { @nodes.size }

// The id that a chain has now, after any merges.
pub fn Chains.current_id(self, chain: Size) -> Size { chain_of(@nodes, chain).id }

// Visits each piece of the span that a chain owns, with that chain's current id.
pub fn Chains.each_owned_span(self, span: Span, visit: fn(Span, Size)) {
  @owners.each_owned_span(span, (piece, owner) => visit(piece, @current_id(owner)))
}

// The chains that still own a record. Nothing needs the others, so they're never rerun.
pub fn Chains.needed(self) -> List<Chain> {
  claim every chain in result { chain.cost <= @limit }

  var is_needed = List.filled(@nodes.size, false)
  @each_owned_span(@all_records, (_, chain) => { is_needed[chain] = true })

  var needed = List<Chain>()
  for id, node in @nodes {
    if is_needed[id] { needed.push(Chain { id, cost: node }) }
  }

  needed
}

inline fn chain_of(nodes: [Int], node: Size) -> Chain {
  var id = node
  while nodes[id] < 0 { id = -nodes[id] }
  Chain { id, cost: nodes[id] }
}
