// Tracks the chains of commands that recovery would have to rerun.
//
// A logged command joins the chain of each record that it reads, which merges those chains, and the
// result owns each record that it writes. So no command ever reads what another chain wrote.
//
// Overwriting a record joins nothing, since each thread of a recovery has records of its own.

import ./commands { Command, transfer_cost }
import ./exceptions { max_owner }
import ./ledgers { Ledger, is_forest }
import ./owners { Owners, block_size, nobody }
import ./renumberings { Renumbering, has_id }
import ./spans { Span }

part proofs/chains

pub type Steps = Int where it >= 0

// The forest may grow by a node for this many records before it's compacted.
const records_per_node = 8

pub type Chains {
  pub readonly limit: Steps,
  pub readonly all_records: Span,
  // A union-find forest. A root stands for a whole chain and holds its cost, and any other node
  // holds its parent's id, negated. The first node is nobody, and only it costs 0.
  nodes: List<Int> = [0],
  owners: Owners,
  // The number of nodes at which it's worth a look at the whole store to drop the dead ones.
  crowded_size: Int,
  ledger: ProofOnly<Ledger> = proof_only(Ledger {}),
}
  claim every node in @nodes { node <= @limit }
  // Each chain costs the sum of its commands.
  claim @ledger.describes(@nodes)
  claim every record: Size { @owners.owner(record) < @nodes.size }
  claim @all_records.start == 0 and @all_records.end <= @owners.capacity()
  claim every record: Size { record < @all_records.end or @owners.owner(record) == nobody }
  claim every method { @all_records == old @all_records }
  claim every method except [set_limit] { @limit == old @limit }

pub spec fn Chains.root_of(self, id: Int) -> Int { @ledger.roots.get(id) else nobody }

// The chain that owns a record, or nobody.
pub spec fn Chains.chain_at(self, record: Int) -> Int { @root_of(@owners.owner(record)) }

// What the chain's commands cost in all.
pub spec fn Chains.cost_of(self, chain: Int) -> Int { @ledger.cost_of(chain) }

pub spec fn Chains.has_same_commands(self, other: Chains) -> Bool { @ledger == other.ledger }

// Whether the same records share a chain in both, at the same cost, whatever its id is in each.
pub spec fn Chains.has_same_chains(self, other: Chains) -> Bool {
  every record: Size {
    (here, there) = (@chain_at(record), other.chain_at(record))
    (here == nobody) == (there == nobody)
      and (here == nobody or @cost_of(here) == other.cost_of(there))
      and every peer: Size { (@chain_at(peer) == here) == (other.chain_at(peer) == there) }
  }
}

// Whether the command reads a record that this chain owns.
pub spec fn Chains.is_source(self, command: Command, chain: Int) -> Bool {
  chain != nobody
    and any record: Size { command.reads_record(record) and @chain_at(record) == chain }
}

// The cost of a command, and of every command in a chain that it reads from.
pub spec fn Chains.cost_with(self, command: Command) -> Int {
  command.cost()
    + @ledger.members.sum(member => if @is_source(command, member.chain) { member.cost } else { 0 })
}

// Whether the command and its sources are now one chain, which owns what the command writes, and
// all else is as it was.
pub spec fn Chains.has_added(self, before: Chains, command: Command, chain: Int) -> Bool {
  opaque

  claim if result { 0 < chain < @nodes.size and @nodes.size >= before.nodes.size }

  members = before.ledger.members
  0 < chain < @nodes.size
    and @nodes.size >= before.nodes.size
    and (before.is_source(command, chain) or chain == before.nodes.size)
    and @ledger.members.size == members.size + 1
    and @ledger.members.last() == ledgers.Member { cost: command.cost(), chain }
    and (every at, member in members {
      @ledger.members[at]
        == ledgers.Member { ..member, chain: before.joined(command, member.chain, chain) }
    })
    and every record: Size {
      @chain_at(record)
        == if command.writes_record(record) {
          chain
        } else {
          before.joined(command, before.chain_at(record), chain)
        }
    }
}

spec fn Chains.joined(self, command: Command, id: Int, chain: Int) -> Int {
  if @is_source(command, id) { chain } else { id }
}

// What `try_add` does, as must any shortcut for it.
pub spec fn Chains.has_tried(self, before: Chains, command: Command, outcome: Size?) -> Bool {
  (outcome is none) == (before.cost_with(command) > before.limit)
    and if outcome is some(chain) {
      @has_added(before, command, chain)
    } else {
      identical(self, before)
    }
}

pub data Chain { id: Size, cost: Steps }

pub fn Chains.new(record_count: Size, limit: Steps) -> Chains {
  claim result.limit == limit and result.all_records.end == record_count
  claim every record: Size { result.chain_at(record) == nobody }

  Chains {
    limit,
    all_records: Span(0, record_count),
    owners: Owners(record_count),
    crowded_size: record_count / records_per_node,
  }
}

// Adds a command that's to be logged as one, and returns its chain. If that chain would cost more
// than the limit, this adds nothing and returns none.
pub fn Chains.try_add(edit self, command: Command) -> Size? {
  proved require command.fits(@all_records.end)
  claim @has_tried(old self, command, result)
  claim never panics

  @try_add_after(command, () => {})
}

// Like `try_add`, but once it knows that there's room, it calls `run`, and adds nothing if that
// fails.
pub fn Chains.try_add_after<E>(edit self, command: Command, run: fn() fails E) -> Size? fails E {
  proved require command.fits(@all_records.end)
  claim if succeeds { @has_tried(old self, command, result) } else { identical(self, old self) }

  var sources = List<Chain>()
  merger = @find_sources(command, edit sources)
  spec ids = ids_of(sources)
  proof sources_have_the_cost(self, command, ids)
  if merger.cost > @limit { return none }

  run()
  chain = @root_for(command, merger)
  if chain == @nodes.size { @nodes.push(0) }
  for at, source in sources {
    invariant every id, node in old @nodes {
      @nodes[id] == if ids[..at].has(id) { -chain } else { node }
    }

    @nodes[source.id] = -chain
  }

  @nodes[chain] = Int(merger.cost)
  proof ledgers.merging_keeps_costs(@ledger, old @nodes, @nodes, ids, chain, command.cost())
  @ledger = proof_only(@ledger.merged(ids, chain, command.cost()))
  hand_over(edit @owners, command, chain)
  proof merger_adds(self, old self, command, ids, chain)
  chain
}

// What comes of merging a command with the chains that it reads from.
data Merger { cost: i128, costliest: Chain = Chain { id: nobody, cost: 0 }, is_tied: Bool = false }

// Lists each chain that the command reads from, once.
fn Chains.find_sources(edit self, command: Command, edit sources: List<Chain>) -> Merger {
  proved require command.fits(@all_records.end)
  proved require sources.is_empty()
  claim identical(self, old self) and @are_sources(command, ids_of(sources))
  claim every source in sources { @nodes.get(source.id) == source.cost }
  claim result.cost == command.cost() + ids_of(sources).sum(id => @nodes.get(id) else 0)
  claim if result.costliest.id == nobody {
    sources.is_empty()
  } else {
    sources.has(result.costliest)
  }

  claim never panics

  var found = List<Size>()
  found.reserve(64)
  for span in command.reads() { @owners.list_owners(span, edit found) }
  prove every id: Size {
    id == nobody
      or found.has(id)
        == any record: Size { command.reads_record(record) and @owners.owner(record) == id }
  }

  sources.grow_to(found.size, Chain { id: nobody, cost: 0 })
  sources.truncate(take_chains(edit @nodes, found, edit sources, proof_only(@ledger.roots)))
  prove every chain in sources { ids_of(sources).has(chain.id) }
  prove every record: Size {
    if command.reads_record(record) and @owners.owner(record) != nobody {
      found.has(@owners.owner(record))
    }
  }

  prove every owner in found {
    owner == nobody or ids_of(sources).has((old self).root_of(owner))
  }

  prove every id: Int { ids_of(sources).has(id) == (old self).is_source(command, id) }

  var merger = Merger { cost: command.cost() }
  for at, source in sources {
    invariant are_taken(@nodes, old @nodes, sources[at..])
    invariant merger.cost == command.cost() + sources[..at].sum(each => each.cost)
    invariant if merger.costliest.id == nobody {
      at == 0 and merger.costliest.cost == 0
    } else {
      sources.has(merger.costliest)
    }

    @nodes[source.id] = source.cost
    merger.cost += source.cost
    if source.cost >= merger.costliest.cost {
      merger.is_tied = source.cost == merger.costliest.cost
      merger.costliest = source
    }
  }

  merger
}

// Puts each of the owners' chains in `taken` once, leaves it costing 0, and returns how many there
// are.
fn take_chains(
  edit nodes: [Int],
  found: [Size],
  edit taken: [Chain],
  roots: ProofOnly<List<Int>>,
) -> Size {
  proved require is_forest(nodes, roots) and every id in 1..nodes.size { nodes[id] != 0 }
  claim result <= taken.size
  claim are_taken(nodes, old nodes, taken[..result]) and are_roots_of(taken[..result], found, roots)

  var count = 0
  for at, owner in found {
    invariant 0 <= count <= min(at, taken.size) and are_taken(nodes, old nodes, taken[..count])
    invariant is_forest(nodes, roots) and are_roots_of(taken[..count], found[..at], roots)

    chain = chain_of(nodes, owner, roots)
    spec earlier = taken[..count]
    nodes[chain.id] = 0
    taken[count] = chain
    count += Int(chain.cost > 0)
    prove taken[..count] == if chain.cost > 0 { earlier + [chain] } else { earlier }
  }

  count
}

// With the costliest as the root, a node gets deeper only when its chain's cost at least doubles.
// So paths stay short without being compressed.
fn Chains.root_for(self, command: Command, merger: Merger) -> Size {
  proved require command.fits(@all_records.end)
  proved require merger.costliest.id == nobody
    or (@is_source(command, merger.costliest.id)
      and @nodes.get(merger.costliest.id) == merger.costliest.cost)
  claim if merger.costliest.id == nobody {
    result == @nodes.size
  } else {
    @is_source(command, result)
  }

  claim never panics

  if merger.costliest.id == nobody { return @nodes.size }
  if not merger.is_tied { return merger.costliest.id }

  // Ids decide the order of `needed`, which callers see, so a tie goes to the first that's read.
  [first, second] = command.reads()
  @first_costing(merger.costliest.cost, first)
    else @first_costing(merger.costliest.cost, second)
    else panic("the command reads from that chain")
}

fn Chains.first_costing(self, cost: Steps, span: Span) -> Size? {
  proved require span.end <= @all_records.end
  claim if result is some(id) {
    id != nobody and any record in span.start..span.end { @chain_at(record) == id }
  }

  claim result is not none or @has_none_costing(cost, span.start, span.end)
  claim never panics

  if span.size() == 0 { return none }
  var found = List<Size>()
  for index in span.start / block_size..span.end.ceil_div(block_size) {
    invariant @has_none_costing(cost, span.start, min(index * block_size, span.end))

    @owners.list_in_order(span, index, edit found)
    for at, owner in found {
      invariant every k in 0..at { @nodes.get(@root_of(found[k])) != cost }

      chain = @chain(owner)
      if chain.cost == cost { return chain.id }
    }
  }

  none
}

fn hand_over(edit owners: Owners, command: Command, chain: Size) {
  proved require command.fits(owners.capacity())
  proved require nobody < chain <= max_owner
  claim is_handed_over(owners, old owners, command, chain)
    and owners.capacity() == (old owners).capacity()
  claim never panics

  // Reassigning changes no record's chain, but it saves the next reader from visiting each of the
  // owners that have just been merged.
  writes = command.writes()
  for span in command.reads() {
    if not writes.has(span) { owners.reassign(span, chain) }
  }

  for span in writes { owners.assign(span, chain) }
}

// Like `try_add` for a transfer, in the usual case that one chain plainly owns both its records.
// In any other case, this returns none.
pub inline fn Chains.try_add_inner_transfer(edit self, from: Size, to: Size) -> Size? {
  proved require from < @all_records.end and to < @all_records.end
  claim if result is none {
    identical(self, old self)
  } else {
    @has_tried(old self, :transfer(from, to, 0), result)
  }

  claim never panics

  chain = @owners.common_owner(from, to)
  edit cost = @nodes[chain]
  if not 0 < cost <= @limit - transfer_cost { return none }
  cost += transfer_cost
  proof transfer_keeps_costs(old self, from, to, @nodes, chain)
  @ledger = proof_only((old self).ledger_after_transfer(from, to, chain))
  proof transfer_adds(self, old self, from, to, chain)
  chain
}

// Like `try_add_inner_transfer`, for the case that neither record has an owner.
pub inline fn Chains.try_add_lone_transfer(edit self, from: Size, to: Size) -> Size? {
  proved require from < @all_records.end and to < @all_records.end
  claim if result is none {
    identical(self, old self)
  } else {
    @has_tried(old self, :transfer(from, to, 0), result)
  }

  claim never panics

  claim result is not none
    or @limit < transfer_cost
    or @chain_at(from) != nobody
    or @chain_at(to) != nobody

  if @owners.is_owned(from) or @owners.is_owned(to) or @limit < transfer_cost { return none }
  chain = @nodes.size
  @nodes.push(transfer_cost)
  @owners.assign_one(from, chain)
  @owners.assign_one(to, chain)
  proof transfer_keeps_costs(old self, from, to, @nodes, chain)
  @ledger = proof_only((old self).ledger_after_transfer(from, to, chain))
  proof transfer_adds(self, old self, from, to, chain)
  chain
}

// Like `try_add`, for any transfer.
pub inline fn Chains.try_add_transfer(edit self, from: Size, to: Size) -> Size? {
  proved require from < @all_records.end and to < @all_records.end
  claim @has_tried(old self, :transfer(from, to, 0), result)
  claim never panics

  @try_add_lone_transfer(from, to) else @try_merge_by_transfer(from, to)
}

// At least one of the records has an owner, unless the limit is too low for any transfer.
simd fn Chains.try_merge_by_transfer(edit self, from: Size, to: Size) -> Size? {
  proved require from < @all_records.end and to < @all_records.end
  proved require @limit < transfer_cost or @chain_at(from) != nobody or @chain_at(to) != nobody
  claim @has_tried(old self, :transfer(from, to, 0), result)
  claim never panics

  first = @chain(@owners.owner_of(from))
  second = @chain(@owners.owner_of(to))
  second_cost = if second.id == first.id { 0 } else { second.cost }
  proof transfer_has_sources(self, from, to)
  if second_cost > @limit - first.cost - transfer_cost { return none }

  chain = if second.cost > first.cost { second.id } else { first.id }
  @nodes[first.id] = -chain
  @nodes[second.id] = -chain
  @nodes[nobody] = 0  // Either of those may be nobody, and this is cheaper than asking.
  @nodes[chain] = first.cost + second_cost + transfer_cost
  @owners.assign_one(from, chain)
  @owners.assign_one(to, chain)
  proof transfer_keeps_costs(old self, from, to, @nodes, chain)
  @ledger = proof_only((old self).ledger_after_transfer(from, to, chain))
  proof transfer_adds(self, old self, from, to, chain)
  chain
}

// Notes that these records' values are now in the log, so that reading them joins no chain.
pub inline fn Chains.cut(edit self, span: Span) {
  proved require span.end <= @all_records.end
  claim every record: Size {
    @chain_at(record) == if span.has(record) { nobody } else { (old self).chain_at(record) }
  }

  claim never panics

  claim @has_same_commands(old self)

  if span.size() == 1 { @owners.release_one(span.start) } else { @owners.release(span) }
}

// Whether the record belongs to a chain that costs more than this.
pub spec fn Chains.is_over(self, record: Int, limit: Steps) -> Bool {
  @chain_at(record) != nobody and @cost_of(@chain_at(record)) > limit
}

pub spec fn Chains.has_none_over(self, limit: Steps) -> Bool {
  every record: Size { not @is_over(record, limit) }
}

// Whether every chain that owns a record costs at most this much.
pub fn Chains.are_within(self, limit: Steps) -> Bool {
  claim result == @has_none_over(limit)

  limit >= @limit or @needed().all(chain => chain.cost <= limit)
}

// The records of the chains that cost more than this, in ascending order.
pub fn Chains.spans_over(self, limit: Steps) -> List<Span> {
  claim every record: Size { spans.cover(result, record) == @is_over(record, limit) }
  claim every span in result { span.end <= @all_records.end }

  var over = List<Span>()
  for record in 0..@all_records.end {
    invariant every other: Size {
      spans.cover(over, other) == (other < record and @is_over(other, limit))
    }

    if @chain(@owners.owner_of(record)).cost > limit {
      spans.push_joined(edit over, Span.single(record))
    }
  }

  over
}

// Ids may change, as in a compaction.
pub fn Chains.set_limit(edit self, limit: Steps) {
  proved require @has_none_over(limit)
  claim @limit == limit and @has_same_chains(old self)

  // A chain that owns no record may cost more, so those have to go.
  if limit < @limit { _ = @compact() }
  @limit = limit
}

// Whether it's time to compact, if the caller has this many words that it could then drop too.
pub fn Chains.is_crowded(self, other_words: Size = 0) -> Bool {
  @nodes.size + other_words > @crowded_size
}

// Drops the nodes that no record leads to. The others get new ids, in the same order.
pub simd fn Chains.compact(edit self) -> OldIds {
  // No chain that owns a record is dropped, and each keeps its commands.
  claim every record: Size { result.now((old self).chain_at(record)) == @chain_at(record) }
  claim @has_same_chains(old self)
  claim every id in 1..@nodes.size { @nodes[id] < 0 or @is_needed(id) }
  claim never panics

  claim @ledger.members.size == (old @ledger).members.size
  claim every at, member in (old @ledger).members {
    @ledger.members[at] == ledgers.Member { ..member, chain: result.now(member.chain) else nobody }
  }

  claim result.count() == (old self).id_count() and result.leads_below(@id_count())

  (in_use, visits) = @nodes_in_use()
  renumbering = Renumbering(in_use)
  kept = renumbering.kept_ids()
  old_ids = OldIds { nodes: @nodes.take(), renumbering, roots: proof_only(@ledger.roots) }
  for at, id in kept {
    invariant @nodes.size == at and every k in 0..at {
      @nodes[k]
        == if (old @nodes)[kept[k]] >= 0 {
          (old @nodes)[kept[k]]
        } else {
          -old_ids.renumbering.id_for(@ledger.roots[kept[k]])
        }
    }

    node = old_ids.nodes[id]
    @nodes.push(
      if node >= 0 { node } else { -(old_ids.chain_now(id) else panic("its root is kept")) }
    )
  }

  prove old_ids.renumbering.new_id(nobody) == nobody and kept[0] == nobody
  prove every record: Size {
    old_ids.renumbering.is_kept(@owners.owner(record))
      and old_ids.renumbering.is_kept((old self).chain_at(record))
  }

  // A root is kept only for a record's sake, so every chain that's left is needed.
  prove every id in kept {
    id == nobody or (old @nodes)[id] < 0 or (old self).is_needed(id)
  }

  @owners.renumber(old_ids.renumbering)
  proof ledgers.renumbering_keeps_costs(@ledger, old @nodes, @nodes, old_ids.renumbering, kept)
  @ledger = proof_only(@ledger.renumbered(old_ids.renumbering, kept))
  @crowded_size = @nodes.size + visits + @all_records.end / records_per_node
  old_ids
}

// Returns a bit for nobody, for each record's owner and for that one's root, and how many owners it
// had to visit.
simd fn Chains.nodes_in_use(self) -> (List<u64>, Int) {
  claim result.0.size == @nodes.size.ceil_div(64) and @are_in_use(result.0, @owners.capacity())
  claim 0 <= result.1 <= @owners.capacity()
  claim never panics

  var in_use = List.filled(@nodes.size.ceil_div(64), u64(0)), found = List<Size>(), visits = 0
  mark(edit in_use, nobody)
  var start: Size = 0
  while start < @owners.everything().end {
    invariant 0 <= visits <= start <= @owners.capacity() and @are_in_use(in_use, start)

    end = min(start + records_per_visit, @owners.everything().end)
    found.clear()
    @owners.list_owners(Span(start, end), edit found)
    spec before = in_use
    for at, owner in found {
      invariant every id: Size {
        has_id(in_use, id) == (has_id(before, id) or any k in 0..at { @leads_to(found[k], id) })
      }

      mark(edit in_use, owner)
      mark(edit in_use, @current_id(owner))
    }

    proof more_are_in_use(self, in_use, before, found, start, end)
    visits += min(found.size, end - start)
    start = end
  }

  (in_use, visits)
}

inline fn mark(edit words: [u64], id: Size) {
  claim every other: Size {
    has_id(words, other) == (has_id(old words, other) or other == id)
  }

  words[id / 64] |= u64(1) << (id % 64)
}

const records_per_visit = 1 << 14

// What the ids meant before a compaction.
pub type OldIds { nodes: List<Int>, renumbering: Renumbering, roots: ProofOnly<List<Int>> }
  claim is_forest(@nodes, @roots)

pub spec fn OldIds.now(self, id: Int) -> Size? { @renumbering.new_id(try @roots.get(id)) }

// Whether nobody has stayed nobody, and every chain that was kept has an id from 1 up to this.
pub spec fn OldIds.leads_below(self, count: Int) -> Bool {
  @now(nobody) == nobody and every id in 1..@count() {
    if @now(id) is some(new) { 0 < new < count }
  }
}

pub fn OldIds.count(self) -> Size { @nodes.size }

// The id that the compaction gave this chain, unless it was dropped.
pub fn OldIds.chain_now(self, id: Size) -> Size? {
  proved require id < @count()
  claim never panics
  claim result == @now(id)

  @renumbering.new_id(chain_of(@nodes, id, @roots).id)
}

pub fn Chains.is_owned(self, record: Size) -> Bool { @owners.is_owned(record) }

// Every chain's id is less than this.
pub fn Chains.id_count(self) -> Size { @nodes.size }

// The id that a chain has now, after any merges.
pub fn Chains.current_id(self, chain: Size) -> Size { @chain(chain).id }

inline fn Chains.chain(self, node: Size) -> Chain {
  chain_of(@nodes, node, proof_only(@ledger.roots))
}

// Visits each piece of the span that a chain owns, with that chain's current id.
pub fn Chains.each_owned_span(self, span: Span, visit: fn(Span, Size)) {
  @owners.each_owned_span(span, (piece, owner) => visit(piece, @current_id(owner)))
}

// The chains that still own a record. Nothing needs the others, so they're never rerun.
pub fn Chains.needed(self) -> List<Chain> {
  claim every chain in result { chain.cost == @cost_of(chain.id) and chain.cost <= @limit }
  claim every id: Size {
    (any chain in result { chain.id == id }) == @is_needed(id)
  }

  claim every at in 1..result.size { result[at - 1].id < result[at].id }

  (in_use, _) = @nodes_in_use()
  var needed = List<Chain>()
  for id, node in @nodes {
    invariant every chain in needed {
      chain.id < id and @is_needed(chain.id) and chain.cost == @nodes[chain.id]
    }

    invariant every other in 0..id {
      if @is_needed(other) {
        any chain in needed { chain.id == other }
      }
    }

    if node > 0 and ((in_use[id / 64] >> (id % 64)) & 1) == 1 {
      needed.push(Chain { id, cost: node })
    }
  }

  needed
}

pub spec fn Chains.is_needed(self, chain: Int) -> Bool {
  chain != nobody and any record: Size { @chain_at(record) == chain }
}

inline fn chain_of(nodes: [Int], node: Size, roots: ProofOnly<List<Int>>) -> Chain {
  proved require is_forest(nodes, roots)
  claim roots.get(node) == result.id and nodes[result.id] == result.cost

  var id = node
  while nodes[id] < 0 {
    invariant roots.get(id) == roots.get(node) and (node >= nodes.size or id < nodes.size)

    id = -nodes[id]
  }

  Chain { id, cost: nodes[id] }
}
