// Turns lists of keys into chains of nodes.

import ./chains { Chain, Node, Place }
import ./specs/rules { puts_before }

pub type Numbering<K: Key + Copy + Owned> {
  pub readonly chains: List<Chain>,
  // Each node's key.
  pub readonly keys: List<K>,
  // Where each node's key was first seen. The position is in the list as it was given.
  pub readonly origins: List<Place>,
  nodes: Map<K, Node>,
  // The latest chain that has each node, which shows whether a list is repeating a key.
  latest_chains: List<Size>,
  // The lists that were added.
  pub readonly lists: ProofOnly<List<List<K>>>,
}
  claim @chains.size == @lists.size
  claim @origins.size == @keys.size and @latest_chains.size == @keys.size
  claim every latest in @latest_chains { latest < @chains.size }
  claim is_index(@nodes, @keys)
  claim every at, chain in @chains { spells(chain, @keys, @lists[at]) }
  claim every node, key in @keys { is_first_place(@origins[node], key, @lists) }

// Says that the map undoes `keys`, so that no two nodes have the same key.
pub spec fn is_index<K: Key + Owned>(nodes: Map<K, Node>, keys: [K]) -> Bool {
  (every node, key in keys { nodes.get(key) == node })
    and (every key, node in nodes { 0 <= node < keys.size and keys[node] == key })
}

// Says that the chain has a node for each of the list's keys, in the order of their first places.
pub spec fn spells<K: Equal + Exact>(chain: [Node], keys: [K], list: [K]) -> Bool {
  (every node in chain { 0 <= node < keys.size and list.has(keys[node]) })
    and (every key in list {
      any node in chain { keys[node] == key }
    })
    and (every j in 0..chain.size {
      every i in 0..j { puts_before(list, keys[chain[i]], keys[chain[j]]) }
    })
}

pub spec fn is_first_place<K: Equal + Exact>(place: Place, key: K, lists: [List<K>]) -> Bool {
  place.chain < lists.size
    and lists[place.chain].find(key) == place.position
    and (every earlier in 0..place.chain { not lists[earlier].has(key) })
}

pub fn Numbering.new() -> Numbering<K> {
  claim result.lists.is_empty()

  Numbering {
    chains: [],
    keys: [],
    origins: [],
    nodes: Map(),
    latest_chains: [],
    lists: proof_only([]),
  }
}

pub fn Numbering.node_of(self, key: K) -> Node? {
  claim result == @keys.find(key)

  try @nodes.get(key)
}

// Adds a chain for the list, which has each key only at its first place.
pub fn Numbering.add_list(edit self, keys: [K]) {
  claim @lists == old @lists + [keys]

  chain = @chains.size
  @lists = proof_only(@lists + [keys])
  var nodes = List<Node>()
  for position, key in keys {
    invariant @origins.size == @keys.size and @latest_chains.size == @keys.size
    invariant (old @keys).is_prefix_of(@keys)
    invariant is_index(@nodes, @keys)
    invariant every node, latest in @latest_chains {
      latest <= chain and (latest == chain) == nodes.has(node)
    }

    invariant every node in nodes {
      0 <= node < @keys.size and keys.find(@keys[node]) is some(i) and i < position
    }

    invariant every i in 0..position { @nodes.get(keys[i]) is some(node) and nodes.has(node) }
    invariant every j in 0..nodes.size {
      every i in 0..j { puts_before(keys, @keys[nodes[i]], @keys[nodes[j]]) }
    }

    invariant every node, known in @keys { is_first_place(@origins[node], known, @lists) }

    if @nodes.get(key) is some(node) {
      if @latest_chains[node] != chain { nodes.push(node) }
      @latest_chains[node] = chain
    } else {
      nodes.push(@keys.size)
      @nodes[key] = @keys.size
      @keys.push(key)
      @origins.push(Place { chain, position })
      @latest_chains.push(chain)
    }
  }

  @chains.push(nodes)
}
