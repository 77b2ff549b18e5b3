// Checks that a ruling by trust overrules a precedence only when it would close a circle. It goes
// by the chains as the caller gave them, and relies on nothing that `amend` worked out.
//
// Trying every pair would be quadratic. So it reads each chain's nodes as the order has them, and
// only tries those that are side by side. If accepted precedences lead from each to the next, they
// lead from any of them to any later one.

import ../chains { Chain, Node, Span, Step, find_shared, positions_by_rank }
import ../specs/ways { is_fair_to, is_forward, is_ranked, is_way, leads }

// The most trusted chain comes first. `components` only narrows the searches, so if it's wrong, a
// fair order may be refused, but an unfair one still can't pass.
pub fn is_fair(chains: [Chain], ranks: [Int], components: [u32]) -> Bool {
  claim if result and is_ranked(chains, ranks) {
    every chain in 0..chains.size { is_fair_to(chains, ranks, chain) }
  }

  is_shared = find_shared(chains, ranks.size)
  var links = Links(chains, ranks)
  for chain, nodes in chains {
    // A chain is judged before its own links are added, by those of the chains before it.
    invariant links.current == chain
    invariant if is_ranked(chains, ranks) {
      every earlier in 0..chain { is_fair_to(chains, ranks, earlier) }
    }

    positions = positions_by_rank(nodes, ranks)
    if not links.joins_up(positions) { return false }
    proof {
      if is_ranked(chains, ranks) { ways.joined_chain_is_fair(chains, ranks, chain, positions) }
    }

    // A way from one chain to another only needs shared nodes, and stays in one component.
    var previous: Node? = none
    for position in positions {
      invariant if previous is some(before) { nodes.has(before) }

      node = nodes[position]
      if not is_shared[node] { continue }
      if previous is some(before)
          and components[before] == components[node]
          and ranks[before] < ranks[node] {
        links.add(before, node)
      }

      previous = node
    }

    links.next_chain()
  }

  true
}

// Returns the spans as steps, if they're accepted precedences that close a circle with `lost`.
pub fn checked_way(chains: [Chain], ranks: [Int], lost: Step, spans: [Span]) -> List<Step>? {
  claim if result is some(way) and is_ranked(chains, ranks) {
    is_way(chains, ranks, lost.chain, way, lost.after, lost.before)
  }

  var way = List<Step>(), reached = lost.after
  for span in spans {
    invariant if way.is_empty() {
      reached == lost.after
    } else if is_ranked(chains, ranks) {
      is_way(chains, ranks, lost.chain, way, lost.after, reached)
    }

    if span.chain > lost.chain or span.start >= span.end { return none }
    nodes = try chains.get(span.chain)
    (before, after) = (try nodes.get(span.start), try nodes.get(span.end))
    if before != reached or ranks[before] >= ranks[after] { return none }
    way.push(Step { chain: span.chain, before, after })
    reached = after
  }

  if way.is_empty() or reached != lost.before { none } else { way }
}

// Pairs of nodes that accepted precedences are known to lead between.
type Links {
  chains: [Chain],
  ranks: [Int],
  // The chain that's being checked.
  current: Size,
  successors: List<List<Node>>,
  pairs: Set<(Node, Node)>,
  // The searches are numbered, and this has the latest to reach each node.
  visits: List<Int>,
  search_count: Int,
}
  claim if is_ranked(@chains, @ranks) {
    every before, afters in @successors {
      every after in afters { leads(@chains, @ranks, @current, before, after) }
    }
  }

fn Links.new(chains: [Chain], ranks: [Int]) -> Links {
  Links {
    chains,
    ranks,
    current: 0,
    successors: List.filled(ranks.size, List<Node>()),
    pairs: Set(),
    visits: List.filled(ranks.size, 0),
    search_count: 0,
  }
}

fn Links.add(edit self, before: Node, after: Node) {
  proved require if is_ranked(@chains, @ranks) { leads(@chains, @ranks, @current, before, after) }

  if @pairs.has((before, after)) { return }
  @pairs.add((before, after))
  @successors[before].push(after)
}

fn Links.next_chain(edit self) {
  claim @current == old @current + 1

  @current += 1
}

// Says whether accepted precedences lead through the current chain's nodes in the given order.
fn Links.joins_up(edit self, positions: [Int]) -> Bool {
  proved require @current < @chains.size
  claim if result and is_ranked(@chains, @ranks) {
    ways.is_joined(@chains, @ranks, @current, positions)
  }

  nodes = @chains[@current]
  for i in 1..positions.size {
    (before, after) = (nodes[positions[i - 1]], nodes[positions[i]])
    if positions[i - 1] < positions[i] and @ranks[before] < @ranks[after] {
      proof ways.step_leads(@chains, @ranks, Step { chain: @current, before, after })
    } else if not @connects(before, after) {
      return false
    }
  }

  true
}

// Only visits nodes that the order has between the two. So a chain's searches never overlap, and
// together they visit each node at most once.
fn Links.connects(edit self, start: Node, goal: Node) -> Bool {
  claim if result and is_ranked(@chains, @ranks) { leads(@chains, @ranks, @current, start, goal) }

  @search_count += 1
  var stack: List<Node> = [start]
  while stack.pop() is some(node) {
    invariant if is_ranked(@chains, @ranks) {
      every reached in stack {
        reached == start or leads(@chains, @ranks, @current, start, reached)
      }
    }

    for next in @successors[node] {
      prove if is_ranked(@chains, @ranks) { leads(@chains, @ranks, @current, start, next) } by {
        if node != start { ways.ways_join(@chains, @ranks, @current, start, node, next) }
      }

      if next == goal { return true }
      if @ranks[next] > @ranks[goal] or @visits[next] == @search_count { continue }
      @visits[next] = @search_count
      stack.push(next)
    }
  }

  false
}
