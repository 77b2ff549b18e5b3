// The precedences that have been accepted so far, as a graph that has no cycle.
//
// It keeps one order that respects them all. A chain that agrees with that order is accepted
// without a search, and for any other, only the window of the order that it spans is looked at.

import ../chains { Node, ranks_in }

pub type Accepted {
  successors: List<List<Node>>,
  edges: Set<(Node, Node)>,
  order: List<Node>,
  // Each node's position in `order`.
  ranks: List<Int>,
}

// `order` has every node once. The closer it is to the final order, the less work there is.
pub fn Accepted.new(take order: List<Node>) -> Accepted {
  Accepted {
    successors: List.filled(order.size, List<Node>()),
    edges: Set(),
    ranks: ranks_in(order),
    order,
  }
}

// Accepts that each node comes before the next. That mustn't close a cycle.
pub fn Accepted.add_chain(edit self, chain: [Node]) {
  for i in 1..chain.size {
    (before, after) = (chain[i - 1], chain[i])
    if @edges.has((before, after)) { continue }
    @edges.add((before, after))
    @successors[before].push(after)
  }

  if @agrees_with(chain) { return }
  (start, end) = @window(chain)
  for offset, node in @sort_window(start, List.filled_by(end - start, offset => offset)) {
    @order[start + offset] = node
    @ranks[node] = start + offset
  }
}

// Returns the chain's nodes in an order that could be accepted, always taking the chain's earliest
// node that has nothing left to wait for. So if a node comes directly after one that the chain had
// later, it was waiting for that one: accepted precedences lead from there to it.
pub fn Accepted.nearest_order(self, chain: [Node]) -> List<Node> {
  if @agrees_with(chain) { return copy chain }
  (start, end) = @window(chain)

  // Nodes from outside the chain go as soon as they can, so that they hold nothing up.
  var priorities = List.filled(end - start, -1)
  for position, node in chain { priorities[@ranks[node] - start] = position }
  @sort_window(start, priorities).filter(node => priorities[@ranks[node] - start] >= 0)
}

fn Accepted.agrees_with(self, chain: [Node]) -> Bool { chain.map(node => @ranks[node]).is_sorted() }

// Returns the range of ranks that a chain spans. No path between two of its nodes leaves it.
fn Accepted.window(self, chain: [Node]) -> (Int, Int) {
  var start = @order.size, end = 0
  for node in chain {
    start = min(start, @ranks[node])
    end = max(end, @ranks[node] + 1)
  }

  (start, end)
}

// Sorts the nodes from rank `start` on, one for each priority, so that the edges among them point
// forward. Of the nodes that could go next, the one with the lowest priority does.
fn Accepted.sort_window(self, start: Int, priorities: [Int]) -> List<Node> {
  window = @order[start..start + priorities.size]
  var waits = List.filled(window.size, 0)
  for node in window {
    for successor in @successors[node] {
      if edit waits.get(@ranks[successor] - start) is some(count) { count += 1 }
    }
  }

  var ready = Heap<Int>(), sorted = List<Node>()
  for offset, count in waits {
    if count == 0 { ready.push(offset, (a, b) => priorities[a] < priorities[b]) }
  }

  while ready.pop((a, b) => priorities[a] < priorities[b]) is some(next) {
    sorted.push(window[next])
    for successor in @successors[window[next]] {
      offset = @ranks[successor] - start
      edit count = waits.get(offset) else continue
      count -= 1
      if count == 0 { ready.push(offset, (a, b) => priorities[a] < priorities[b]) }
    }
  }

  if sorted.size < window.size { panic("accepted precedences never form a cycle") }
  sorted
}
