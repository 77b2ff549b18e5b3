// Finds an order that respects every chain, or else a circle, in linear time.
//
// A chain's *head* is its first node that hasn't been placed. A node is *ready* once it's the head
// of every chain that has it. Two choices keep neighbors together: a node is followed by one of its
// own followers whenever one is ready, and nothing is placed ahead of its turn unless it follows
// the last node, or the node whose turn it is has to wait for it.

import ../chains { Chain, Node, Place, Step, places_by_node }

// Each step's `after` is the next step's `before`, and the last leads back to the first.
pub data Circle { steps: List<Step> }

type Sorter {
  chains: [Chain],
  places: List<List<Place>>,
  // The position of each chain's head.
  heads: List<Size>,
  // For each node, the number of chains where it's behind the head.
  waits: List<Int>,
  // For each node, how many of its first places are known not to be behind a head.
  cleared: List<Size>,
  states: List<State>,
  order: List<Node>,
}

type State = untouched | waiting | placed

// Returns each node that's in any chain. Where there's a choice, earlier chains go first.
pub fn sort(chains: [Chain], node_count: Size) -> List<Node> fails Circle {
  places = places_by_node(chains, node_count)
  waits = places.map(own => own.count(place => place.position > 0))
  var sorter = Sorter {
    chains,
    places,
    heads: List.filled(chains.size, 0),
    waits,
    cleared: List.filled(node_count, 0),
    states: List.filled(node_count, State.untouched),
    order: [],
  }

  for chain in chains {
    for node in chain { sorter.place_with_predecessors(node) }
  }

  take sorter.order
}

fn Sorter.place_with_predecessors(edit self, goal: Node) fails Circle {
  // These lead back from the goal to `node`, each to the head that the last one was waiting for.
  var trail = List<Step>(), node = goal
  loop {
    if @states[node] != :placed and @blocking_step(node) is some(step) {
      @states[node] = :waiting
      trail.push(step)
      if @states[step.before] == :waiting { fail circle_in(trail, step.before) }
      node = step.before
    } else {
      if @states[node] != :placed { @place_with_followers(node) }
      step = trail.pop() else return
      node = step.after
    }
  }
}

// Returns a step to the node from a head that it has to wait for, or none if the node is ready.
fn Sorter.blocking_step(edit self, node: Node) -> Step? {
  for place in @places[node][@cleared[node]..] {
    head = @heads[place.chain]
    if head < place.position {
      return Step { chain: place.chain, before: @chains[place.chain][head], after: node }
    }

    @cleared[node] += 1
  }

  none
}

// Returns the end of a trail that has come back to `start`. Each step is from a different head, so
// no chain has two of them.
fn circle_in(trail: [Step], start: Node) -> Circle {
  first = trail.find_where(step => step.after == start) else panic("a waiting node is on the trail")
  Circle { steps: trail[first..].reversed() }
}

fn Sorter.place_with_followers(edit self, first: Node) {
  var node = first
  while @place(node) is some(follower) { node = follower }
}

// Places a ready node. Of its followers that are then ready, returns the one that comes directly
// after it in the most chains.
fn Sorter.place(edit self, node: Node) -> Node? {
  @states[node] = :placed
  @order.push(node)

  var followers = List<Node>()
  for place in @places[node] {
    @heads[place.chain] += 1
    if @chains[place.chain].get(place.position + 1) is some(follower) { followers.push(follower) }
  }

  // A follower that becomes ready was waiting only for this node, once in each chain where they
  // are side by side.
  votes = followers.map(follower => (follower, @waits[follower]))
  for follower in followers { @waits[follower] -= 1 }
  (winner, _) = try votes.filter(vote => @waits[vote.0] == 0).max_by(vote => vote.1)
  winner
}
