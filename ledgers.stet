// What the chains stand for, which only proofs keep: every command that has been added, and the
// chain that it's in now.

import ./owners { nobody }
import ./renumberings { Renumbering }

// A logged command. Its chain is nobody once a compaction has dropped it.
pub spec data Member { cost: Int, chain: Int }

// `roots` has the id of the chain that each node has been merged into.
pub spec data Ledger { roots: List<Int> = [nobody], members: List<Member> = [] }

pub spec fn Ledger.cost_of(self, chain: Int) -> Int {
  @members.sum(member => if member.chain == chain { member.cost } else { 0 })
}

pub spec fn Ledger.cost_of_all(self, chains: [Int]) -> Int {
  @members.sum(member => if chains.has(member.chain) { member.cost } else { 0 })
}

// Whether each node leads to its root, and each root holds the sum of its commands' costs.
pub spec fn Ledger.describes(self, nodes: [Int]) -> Bool {
  is_forest(nodes, @roots)
    and (every member in @members { nodes.get(member.chain) is some(node) and node >= 0 })
    and every id in 1..nodes.size {
      nodes[id] != 0 and (nodes[id] < 0 or nodes[id] == @cost_of(id))
    }
}

pub spec fn is_forest(nodes: [Int], roots: [Int]) -> Bool {
  roots.size == nodes.size and nodes.first() == 0 and every id, root in roots {
    0 <= root < nodes.size
      and nodes[root] >= 0
      and (root == nobody) == (id == nobody)
      and if nodes[id] >= 0 { root == id } else { roots.get(-nodes[id]) == root }
  }
}

pub spec fn moved(id: Int, sources: [Int], chain: Int) -> Int {
  if sources.has(id) { chain } else { id }
}

// The ledger after a command has merged the sources into a chain, which is one of them or else new.
pub spec fn Ledger.merged(self, sources: [Int], chain: Int, cost: Int) -> Ledger {
  roots = @roots.map(root => moved(root, sources, chain))
  members = @members.map(member => Member { ..member, chain: moved(member.chain, sources, chain) })
  Ledger {
    roots: if chain == roots.size { roots + [chain] } else { roots },
    members: members + [Member { cost, chain }],
  }
}

pub spec fn are_distinct_roots(ids: [Int], nodes: [Int]) -> Bool {
  (every id in ids { 0 < id < nodes.size and nodes[id] > 0 }) and every j in 0..ids.size {
    every i in 0..j { ids[i] != ids[j] }
  }
}

pub proof fn costs_add_up(ledger: Ledger, nodes: [Int], sources: [Int]) {
  require ledger.describes(nodes), are_distinct_roots(sources, nodes)
  claim ledger.cost_of_all(sources) == sources.sum(id => nodes.get(id) else 0)

  if sources.size > 0 { costs_add_up(ledger, nodes, sources[1..]) }
}

pub proof fn merging_keeps_costs(
  ledger: Ledger,
  before: [Int],
  nodes: [Int],
  sources: [Int],
  chain: Int,
  cost: Int,
) {
  require ledger.describes(before), are_distinct_roots(sources, before)
  require if sources.size == 0 {
    chain == before.size and nodes.size == chain + 1
  } else {
    sources.has(chain) and nodes.size == before.size
  }

  require nodes[chain] == cost + ledger.cost_of_all(sources), nodes[chain] > 0
  require every id, node in before {
    id == chain or nodes[id] == if sources.has(id) { -chain } else { node }
  }

  spec after = ledger.merged(sources, chain, cost)
  claim after.describes(nodes)
}

// The ledger after a compaction, given the ids that it kept.
pub spec fn Ledger.renumbered(self, renumbering: Renumbering, kept: [Size]) -> Ledger {
  Ledger {
    roots: kept.map(id => renumbering.id_for(@roots.get(id) else nobody)),
    members: @members.map(member => Member { ..member, chain: renumbering.id_for(member.chain) }),
  }
}

pub proof fn renumbering_keeps_costs(
  ledger: Ledger,
  before: [Int],
  nodes: [Int],
  renumbering: Renumbering,
  kept: [Size],
) {
  require ledger.describes(before),
    renumbering.keeps_just(kept),
    renumbering.new_id(nobody) == nobody,
    nodes.size == kept.size
  require every at, id in kept {
    id < before.size
      and renumbering.is_kept(ledger.roots[id])
      and nodes[at]
        == if before[id] >= 0 { before[id] } else { -renumbering.id_for(ledger.roots[id]) }
  }

  spec after = ledger.renumbered(renumbering, kept)
  claim after.describes(nodes)

  prove every at, id in kept { kept.get(after.roots[at]) == ledger.roots[id] }
  prove is_forest(nodes, after.roots)
  prove every at in 1..kept.size { after.cost_of(at) == ledger.cost_of(kept[at]) }
}
