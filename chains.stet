// Tracks the chains of commands that recovery would have to rerun.
//
// A logged command joins the chain of each record that it reads, which merges those chains, and the
// result owns each record that it writes. So no command ever reads what another chain wrote.
//
// Overwriting a record joins nothing, since each thread of a recovery has records of its own.

import ./commands { Command, transfer_cost }
import ./owners { Owners, nobody }
import ./spans { Span }

pub type Steps = Int where it >= 0

pub type Chains {
  pub readonly limit: Steps,
  pub readonly all_records: Span,
  // A union-find forest. A root stands for a whole chain and holds its cost, and any other node
  // holds its parent's id, negated. The first node is nobody, and only it costs 0.
  nodes: List<Int> = [0],
  owners: Owners,
  // These are empty between calls, and are fields only so that their memory is reused.
  found_owners: List<Size> = [],
  sources: List<Chain> = [],
}
  tested claim every node in @nodes { node <= @limit }

pub data Chain { id: Size, cost: Steps }

pub fn Chains.new(record_count: Size, limit: Steps) -> Chains {
  Chains { limit, all_records: Span(0, record_count), owners: Owners(record_count) }
}

// Adds a command that's to be logged as one, and returns its chain. If that chain would cost more
// than the limit, this adds nothing and returns none.
pub fn Chains.try_add(edit self, command: Command) -> Size? {
  @try_add_after(command, () => {})
}

// Like `try_add`, but once it knows that there's room, it calls `run`, and adds nothing if that
// fails.
pub fn Chains.try_add_after<E>(edit self, command: Command, run: fn() fails E) -> Size? fails E {
  var sources = @sources.take()
  @find_sources(command, edit sources)
  var cost = i128(command.cost()), costliest = Chain { id: nobody, cost: 0 }
  for source in sources {
    cost += source.cost
    if source.cost > costliest.cost { costliest = source }
  }

  var added: Size? = none
  if cost <= @limit {
    run()

    // With the costliest as the root, a node gets deeper only when its chain's cost at least
    // doubles. So paths stay short without being compressed.
    chain = @id_or_new(costliest.id)
    for source in sources { @nodes[source.id] = -chain }
    @nodes[chain] = Int(cost)
    @hand_over(command, chain)
    added = chain
  }

  sources.clear()
  @sources = sources
  added
}

// Lists each chain that the command reads from, once.
fn Chains.find_sources(edit self, command: Command, edit sources: List<Chain>) {
  for span in command.reads() { @owners.list_owners(span, edit @found_owners) }
  sources.grow_to(@found_owners.size, Chain { id: nobody, cost: 0 })

  // A chain that has been listed costs 0 for the moment.
  var count = 0
  for owner in @found_owners {
    source = chain_of(@nodes, owner)
    @nodes[source.id] = 0
    sources[count] = source
    count += Int(source.cost > 0)
  }

  @found_owners.clear()
  sources.truncate(count)
  for source in sources { @nodes[source.id] = source.cost }
}

fn Chains.hand_over(edit self, command: Command, chain: Size) {
  // Reassigning changes no record's chain, but it saves the next reader from visiting each of the
  // owners that have just been merged.
  writes = command.writes()
  for span in command.reads() {
    if not writes.has(span) { @owners.reassign(span, chain) }
  }

  for span in writes { @owners.assign(span, chain) }
}

// Like `try_add` for a transfer, in the usual case that one chain plainly owns both its records.
// In any other case, this returns none.
pub inline fn Chains.try_add_inner_transfer(edit self, from: Size, to: Size) -> Size? {
  chain = @owners.common_owner(from, to)
  edit cost = @nodes[chain]
  if not 0 < cost <= @limit - transfer_cost { return none }
  cost += transfer_cost
  chain
}

// Like `try_add`, for any transfer.
pub inline fn Chains.try_add_transfer(edit self, from: Size, to: Size) -> Size? {
  first = chain_of(@nodes, @owners.owner_of(from))
  second = chain_of(@nodes, @owners.owner_of(to))
  second_cost = if second.id == first.id { 0 } else { second.cost }
  if second_cost > @limit - first.cost - transfer_cost { return none }

  chain = @id_or_new(if second.cost > first.cost { second.id } else { first.id })
  @nodes[first.id] = -chain
  @nodes[second.id] = -chain
  @nodes[nobody] = 0  // Either of those may be nobody, and this is cheaper than asking.
  @nodes[chain] = first.cost + second_cost + transfer_cost
  @owners.assign_one(from, chain)
  @owners.assign_one(to, chain)
  chain
}

inline fn Chains.id_or_new(edit self, chain: Size) -> Size {
  if chain != nobody { return chain }
  @nodes.push(0)
  @nodes.size - 1
}

// Notes that these records' values are now in the log, so that reading them joins no chain.
pub inline fn Chains.cut(edit self, span: Span) {
  if span.size() == 1 { @owners.release_one(span.start) } else { @owners.release(span) }
}

// Every chain's id is less than this.
pub fn Chains.id_count(self) -> Size { @nodes.size }

// The id that a chain has now, after any merges.
pub fn Chains.current_id(self, chain: Size) -> Size { chain_of(@nodes, chain).id }

// Visits each piece of the span that a chain owns, with that chain's current id.
pub fn Chains.each_owned_span(self, span: Span, visit: fn(Span, Size)) {
  @owners.each_owned_span(span, (piece, owner) => visit(piece, @current_id(owner)))
}

// The chains that still own a record. Nothing needs the others, so they're never rerun.
pub fn Chains.needed(self) -> List<Chain> {
  claim every chain in result { chain.cost <= @limit }

  var is_needed = List.filled(@nodes.size, false)
  @each_owned_span(@all_records, (_, chain) => { is_needed[chain] = true })

  var needed = List<Chain>()
  for id, node in @nodes {
    if is_needed[id] { needed.push(Chain { id, cost: node }) }
  }

  needed
}

inline fn chain_of(nodes: [Int], node: Size) -> Chain {
  var id = node
  while nodes[id] < 0 { id = -nodes[id] }
  Chain { id, cost: nodes[id] }
}
