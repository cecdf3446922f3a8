// Tracks the chains of commands that recovery would have to rerun.
//
// A logged command joins the chain of each record that it reads, which merges those chains, and the
// result owns each record that it writes. So no command ever reads what another chain wrote.
//
// Overwriting a record joins nothing, since each thread of a recovery has records of its own.

import ./commands { Command }
import ./owners { Owners }
import ./spans { Span }

pub type Steps = Int where it >= 0

// The nodes form a union-find forest. A root is its own parent, and stands for a whole chain.
type Node { parent: Size, cost: Steps, is_listed: Bool = false }

pub type Chains {
  pub readonly limit: Steps,
  pub readonly all_records: Span,
  nodes: List<Node> = [],
  owners: Owners,
  // The chains that the latest command read from. It's a field only so that its memory is reused.
  sources: List<Size> = [],
}
  claim every node in @nodes { node.cost <= @limit }

pub data Chain { id: Size, cost: Steps }

pub fn Chains.new(record_count: Size, limit: Steps) -> Chains {
  Chains { limit, all_records: Span(0, record_count), owners: Owners(record_count) }
}

// Adds a command that's to be logged as one, and returns its chain. If that chain would cost more
// than the limit, this adds nothing and returns none.
pub fn Chains.try_add(edit self, command: Command) -> Size? {
  @find_sources(command)
  var cost = command.cost()
  for source in @sources { cost = try cost.checked_add(@nodes[source].cost) }
  if cost > @limit { return none }

  // With the costliest as the root, a node gets deeper only when its chain's cost at least doubles.
  // So paths stay short without being compressed.
  chain = @sources.max_by(source => @nodes[source].cost) else @nodes.size
  if chain == @nodes.size { @nodes.push(Node { parent: chain, cost }) }
  @nodes[chain].cost = cost
  for source in @sources { @nodes[source].parent = chain }

  // Reassigning changes no record's chain, but it saves the next reader from visiting each of the
  // owners that have just been merged.
  writes = command.writes()
  for span in command.reads() {
    if not writes.has(span) { @owners.reassign(span, chain) }
  }

  for span in writes { @owners.assign(span, chain) }
  chain
}

fn Chains.find_sources(edit self, command: Command) {
  @sources.clear()
  for span in command.reads() {
    @owners.each_owner(span, owner => {
      source = root_of(@nodes, owner)
      if not replace(edit @nodes[source].is_listed, true) { @sources.push(source) }
    })
  }

  for source in @sources { @nodes[source].is_listed = false }
}

// Notes that these records' values are now in the log, so that reading them joins no chain.
pub fn Chains.cut(edit self, span: Span) { @owners.release(span) }

// Every chain's id is less than this.
pub fn Chains.id_count(self) -> Size { @nodes.size }

// The id that a chain has now, after any merges.
pub fn Chains.current_id(self, chain: Size) -> Size { root_of(@nodes, chain) }

// Visits each piece of the span that a chain owns, with that chain's current id.
pub fn Chains.each_owned_span(self, span: Span, visit: fn(Span, Size)) {
  @owners.each_owned_span(span, (piece, owner) => visit(piece, @current_id(owner)))
}

// The chains that still own a record. Nothing needs the others, so they're never rerun.
pub fn Chains.needed(self) -> List<Chain> {
  claim every chain in result { chain.cost <= @limit }

  var is_needed = List.filled(@nodes.size, false)
  @each_owned_span(@all_records, (_, chain) => { is_needed[chain] = true })

  var needed = List<Chain>()
  for id, node in @nodes {
    if is_needed[id] { needed.push(Chain { id, cost: node.cost }) }
  }

  needed
}

fn root_of(nodes: [Node], node: Size) -> Size {
  var at = node
  while nodes[at].parent != at { at = nodes[at].parent }
  at
}
