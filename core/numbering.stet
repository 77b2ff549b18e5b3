// Turns lists of keys into chains of nodes.

import ./chains { Chain, Node, Place }

pub type Numbering<K: Key + Copy + Owned> {
  pub readonly chains: List<Chain>,
  // Each node's key.
  pub readonly keys: List<K>,
  // Where each node's key was first seen. The position is in the list as it was given.
  pub readonly origins: List<Place>,
  nodes: Map<K, Node>,
  // The latest chain that has each node, which shows whether a list is repeating a key.
  latest_chains: List<Size>,
}

pub fn Numbering.new() -> Numbering<K> {
  Numbering { chains: [], keys: [], origins: [], nodes: Map(), latest_chains: [] }
}

pub fn Numbering.node_of(self, key: K) -> Node? { try @nodes.get(key) }

// Adds a chain for the list, which has each key only at its first place.
pub fn Numbering.add_list(edit self, keys: [K]) {
  chain = @chains.size
  var nodes = List<Node>()
  for position, key in keys {
    if @nodes.get(key) is some(node) {
      if @latest_chains[node] != chain { nodes.push(node) }
      @latest_chains[node] = chain
    } else {
      nodes.push(@keys.size)
      @nodes[key] = @keys.size
      @keys.push(key)
      @origins.push(Place { chain, position })
      @latest_chains.push(chain)
    }
  }

  @chains.push(nodes)
}
