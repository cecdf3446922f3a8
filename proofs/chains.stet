// Why each way of adding a command keeps the ledger true.

part of chains

// The nodes are as they were, except that each of these different chains costs 0 for now.
spec fn are_taken(nodes: [Int], before: [Int], taken: [Chain]) -> Bool {
  nodes.size == before.size
    and (every chain in taken {
      chain.id < nodes.size
        and nodes[chain.id] == 0
        and before[chain.id] == chain.cost
        and chain.cost > 0
    })
    and (every j in 0..taken.size {
      every i in 0..j { taken[i].id != taken[j].id }
    })
    and every id in 0..nodes.size {
      nodes[id] == before[id] or any chain in taken { chain.id == id }
    }
}

spec fn are_roots_of(taken: [Chain], found: [Size], roots: [Int]) -> Bool {
  (every chain in taken {
    any owner in found { owner != nobody and roots.get(owner) == chain.id }
  })
    and every owner in found {
      owner == nobody or any chain in taken { roots.get(owner) == chain.id }
    }
}

spec fn Chains.has_none_costing(self, cost: Int, start: Int, end: Int) -> Bool {
  every record in start..end {
    @chain_at(record) == nobody or @nodes.get(@chain_at(record)) != cost
  }
}

spec fn ids_of(sources: [Chain]) -> List<Int> { sources.map(source => Int(source.id)) }

spec fn Chains.are_sources(self, command: Command, ids: [Int]) -> Bool {
  ledgers.are_distinct_roots(ids, @nodes)
    and every id: Int { ids.has(id) == @is_source(command, id) }
}

// A record that's only read may have been given to the chain too, if it had an owner.
spec fn is_handed_over(after: Owners, before: Owners, command: Command, chain: Int) -> Bool {
  every record: Size {
    if command.writes_record(record) {
      after.owner(record) == chain
    } else {
      after.owner(record) == before.owner(record)
        or (after.owner(record) == chain
          and before.owner(record) != nobody
          and command.reads_record(record))
    }
  }
}

proof fn sources_have_the_cost(chains: Chains, command: Command, ids: [Int]) {
  require chains.are_sources(command, ids)
  claim chains.cost_with(command) == command.cost() + chains.ledger.cost_of_all(ids)
  claim chains.ledger.cost_of_all(ids) == ids.sum(id => chains.nodes.get(id) else 0)

  ledgers.costs_add_up(chains.ledger, chains.nodes, ids)
}

proof fn merger_adds(after: Chains, before: Chains, command: Command, ids: [Int], chain: Int) {
  require before.are_sources(command, ids), ids.has(chain) or chain == before.nodes.size
  require after.ledger == before.ledger.merged(ids, chain, command.cost())
  require is_handed_over(after.owners, before.owners, command, chain)
  claim after.has_added(before, command, chain)
}

spec fn Chains.transfer_sources(self, from: Size, to: Size) -> List<Int> {
  (first, second) = (@chain_at(from), @chain_at(to))
  if first == nobody {
    return if second == nobody { [] } else { [second] }
  }

  if second == nobody or second == first { [first] } else { [first, second] }
}

spec fn Chains.ledger_after_transfer(self, from: Size, to: Size, chain: Int) -> Ledger {
  @ledger.merged(@transfer_sources(from, to), chain, transfer_cost)
}

spec fn Chains.cost_after_transfer(self, from: Size, to: Size) -> Int {
  (first, second) = (@chain_at(from), @chain_at(to))
  transfer_cost + @nodes[first] + if second == first { 0 } else { @nodes[second] }
}

proof fn transfer_has_sources(chains: Chains, from: Size, to: Size) {
  require from < chains.owners.capacity(), to < chains.owners.capacity()

  spec ids = chains.transfer_sources(from, to)
  claim chains.are_sources(:transfer(from, to, 0), ids)
  claim chains.cost_with(:transfer(from, to, 0)) == chains.cost_after_transfer(from, to)
  claim chains.cost_after_transfer(from, to) == transfer_cost + chains.ledger.cost_of_all(ids)

  sources_have_the_cost(chains, :transfer(from, to, 0), ids)
}

proof fn transfer_keeps_costs(before: Chains, from: Size, to: Size, nodes: [Int], chain: Int) {
  spec ids = before.transfer_sources(from, to)

  require from < before.owners.capacity(), to < before.owners.capacity()
  require if ids.size == 0 {
    chain == before.nodes.size and nodes.size == chain + 1
  } else {
    ids.has(chain) and nodes.size == before.nodes.size
  }

  require nodes.get(chain) == before.cost_after_transfer(from, to)
  require every id, node in before.nodes {
    id == chain or nodes[id] == if ids.has(id) { -chain } else { node }
  }

  claim before.ledger_after_transfer(from, to, chain).describes(nodes)

  transfer_has_sources(before, from, to)
  ledgers.merging_keeps_costs(before.ledger, before.nodes, nodes, ids, chain, transfer_cost)
}

proof fn transfer_adds(after: Chains, before: Chains, from: Size, to: Size, chain: Size) {
  require from < before.owners.capacity(), to < before.owners.capacity()
  require before.transfer_sources(from, to).has(chain) or chain == before.nodes.size
  require after.ledger == before.ledger_after_transfer(from, to, chain)
  require is_handed_over(after.owners, before.owners, :transfer(from, to, 0), chain)
  require before.cost_after_transfer(from, to) <= before.limit
  claim after.has_tried(before, :transfer(from, to, 0), chain)

  transfer_has_sources(before, from, to)
  merger_adds(after, before, :transfer(from, to, 0), before.transfer_sources(from, to), chain)
}

spec fn Chains.leads_to(self, owner: Int, id: Int) -> Bool { id == owner or id == @root_of(owner) }

// Whether the bits are those of nobody, and of the nodes that the records before `end` lead to.
spec fn Chains.are_in_use(self, in_use: [u64], end: Int) -> Bool {
  every id: Size {
    has_id(in_use, id)
      == (id == nobody or any record in 0..end { @leads_to(@owners.owner(record), id) })
  }
}

proof fn more_are_in_use(
  chains: Chains,
  in_use: [u64],
  before: [u64],
  found: [Size],
  start: Size,
  end: Size,
) {
  require start <= end,
    chains.are_in_use(before, start),
    chains.owners.are_listed(found, [], start, end)
  require every id: Size {
    has_id(in_use, id) == (has_id(before, id) or any owner in found { chains.leads_to(owner, id) })
  }

  claim chains.are_in_use(in_use, end)

  prove every owner in found {
    owner == nobody or chains.owners.has_owner_in(start, end, owner)
  }

  prove every record in start..end {
    chains.owners.owner(record) == nobody or found.has(chains.owners.owner(record))
  }
}

// A transfer's shortcuts aren't told its amount.
pub proof fn amount_is_ignored(before: Chains, from: Size, to: Size, amount: Int) {
  claim before.cost_with(:transfer(from, to, amount)) == before.cost_with(:transfer(from, to, 0))
  claim every after: Chains {
    every chain: Size {
      after.has_added(before, :transfer(from, to, amount), chain)
        == after.has_added(before, :transfer(from, to, 0), chain)
    }
  }
}
