// Keeps track of which named nodes may take a place, while an order is filled from the back.
//
// A node *holds* a named one that comes directly before it in a chain. The named one is *free* once
// all that hold it have been placed.

import ../chains { Chain, Node }

// A node's index among the named ones.
pub type Turn = Int

pub type Holds {
  pub readonly named: [Node],
  // For each node, the turns of those that it holds.
  pub readonly held_turns: List<List<Turn>>,
  // For each turn, the number of holds that are left on it.
  counts: List<Int>,
  free: Heap<Turn>,
}

// `turns` has each node's turn, if it's named.
pub fn Holds.new(chains: [Chain], named: [Node], turns: [Turn?]) -> Holds {
  var held_turns = List.filled(turns.size, List<Turn>()), counts = List.filled(named.size, 0)
  for chain in chains {
    for i in 1..chain.size {
      turn = turns[chain[i - 1]] else continue
      held_turns[chain[i]].push(turn)
      counts[turn] += 1
    }
  }

  var free = Heap<Turn>()
  for turn, count in counts {
    if count == 0 { free.push(turn, is_later) }
  }

  Holds { named, held_turns, counts, free }
}

// Ends the holds of a node that has been placed.
pub fn Holds.release(edit self, node: Node) {
  for turn in @held_turns[node] {
    @counts[turn] -= 1
    if @counts[turn] == 0 { @free.push(turn, is_later) }
  }
}

// Removes and returns the free node that was named last.
pub fn Holds.pop_free(edit self) -> Node? { @named[try @free.pop(is_later)] }

fn is_later(a: Turn, b: Turn) -> Bool { a > b }
