// The private part of weave.stet: the steps that the merges share, before they choose an order and
// after.

part of weave

// What a merge was given. The chains are the lists' keys, with the most trusted list first.
type Input<T, K: Key + Copy + Owned> {
  // These three go by the caller's index.
  lists: List<[T]>,
  key_lists: List<List<K>>,
  trusts: List<Int>,
  // The caller's index of each chain's list.
  ranking: List<Size>,
  numbering: Numbering<K>,
}
  claim translating.has_lists(
    Outcome { lists: @key_lists, trusts: @trusts, order: [] },
    @ranking,
    @numbering,
  )

fn Input.new(
  take lists: List<[T]>,
  take key_lists: List<List<K>>,
  take trusts: List<Int>,
) -> Input<T, K> {
  proved require key_lists.size == trusts.size
  claim identical(result.lists, old lists)
  claim result.key_lists == old key_lists and result.trusts == old trusts

  ranking = rank_by_trust(trusts)
  var numbering = Numbering<K>.new()
  for at, list in ranking {
    invariant numbering.lists.size == at

    numbering.add_list(key_lists[list])
  }

  Input { lists, key_lists, trusts, ranking, numbering }
}

fn Input.of_lists(lists: [List<T>], key: pure fn(T) -> K) -> Input<T, K> {
  Input(lists.map(list => list[..]), keys_of(lists, key), lists.map(_ => 0))
}

fn Input.of_sources(sources: [Source<T>], key: pure fn(T) -> K) -> Input<T, K> {
  Input(
    sources.map(source => source.items[..]),
    sources.map(source => source.items.map(key)),
    sources.map(source => source.trust),
  )
}

// `merge`'s claim about a circle has to call this. A list that a claim builds for itself has no
// limit on its size, and `rules.is_circle` only takes those that code could hold.
fn keys_of<T, K: Owned>(lists: [List<T>], key: pure fn(T) -> K) -> List<List<K>> {
  claim result == lists.map(list => list.map(key))

  lists.map(list => list.map(key))
}

fn Input.node_count(self) -> Size { @numbering.keys.size }

fn Input.anchors(self) -> List<Chain> { arranging.anchors_of(@numbering.chains, @node_count()) }

// A merge's final order, in three forms.
type Order<T, K> { nodes: List<Node>, items: List<T>, keys: List<K> }

// Sends the named keys to the back, fetches the items, and checks that each key is there once.
fn Input.finish<T: Copy, K: Key + Copy + Owned>(
  self,
  take arranged: List<Node>,
  key: pure fn(T) -> K,
  back: [K],
) -> Order<T, K> {
  proved require @key_lists == @lists.map(list => list.map(key))
  claim result.keys == result.items.map(key) and rules.has_each_key_once(result.keys, @key_lists)
  claim every item in result.items {
    rules.stands_for(item, key(item), @lists, @key_lists, @trusts)
  }

  claim result.nodes.size == result.keys.size
  claim every rank, node in result.nodes { @numbering.keys.get(node) == result.keys[rank] }

  nodes = with_keys_at_back(arranged, back, @numbering)
  items = nodes.map(node => {
    origin = @numbering.origins[node]
    @lists[@ranking[origin.chain]][origin.position]
  })

  keys = items.map(key)
  prove every rank, item in items {
    rules.stands_for(item, key(item), @lists, @key_lists, @trusts)
  } by {
    spec origin = @numbering.origins[nodes[rank]]
    spec winner = @ranking[origin.chain]
    prove every rival in 0..@key_lists.size {
      if rules.outranks(@trusts, rival, winner) { not @key_lists[rival].has(key(item)) }
    } by {
      winners_come_first(@ranking, @trusts, rival, origin.chain)
    }
  }

  if not key_checks.has_each_key_once(keys, @key_lists) { panic("the order has each key once") }
  Order { nodes, items, keys }
}

fn with_keys_at_back<K: Key + Copy + Owned>(
  take order: List<Node>,
  back: [K],
  numbering: Numbering<K>,
) -> List<Node> {
  // Naming no keys, or only keys that no list has, changes nothing.
  claim if every list in numbering.lists {
    every key in back { not list.has(key) }
  } {
    result == old order
  }

  named = back.filter_map(key => numbering.node_of(key))
  prove every key in numbering.keys {
    any list in numbering.lists { list.has(key) }
  }

  prove if every key in back { not numbering.keys.has(key) } { named.is_empty() }
  deferring.send_back(order, named, numbering.chains)
}

// Places all the items, once each list's anchors have been amended to agree with the others'.
fn Input.into_ruling<T: Copy, K: Key + Copy + Owned>(
  take self,
  amended: [Chain],
  key: pure fn(T) -> K,
  back: [K],
) -> Ruling<T, K> {
  spec given = old self

  proved require @key_lists == @lists.map(list => list.map(key))
  claim rules.has_each_key_once(result.order.map(key), given.key_lists)
  claim every item in result.order {
    rules.stands_for(item, key(item), given.lists, given.key_lists, given.trusts)
  }

  claim result.outcome
    == Outcome { lists: given.key_lists, trusts: given.trusts, order: result.order.map(key) }
  claim result.ranking == given.ranking and result.numbering.chains == given.numbering.chains
  claim not result.is_by_vote()

  arranged = arranging.arrange(@numbering.chains, amended, @node_count()) catch _ {
    panic("amended chains agree with one another")
  }

  order = @finish(arranged, key, back)
  ranks = ranks_in(order.nodes)
  spec outcome = Outcome { lists: @key_lists, trusts: @trusts, order: order.keys }
  proof translating.order_translates(outcome, @ranking, @numbering, order.nodes, ranks)
  Ruling {
    order: order.items,
    ranking: @ranking,
    trusts: @trusts,
    numbering: @numbering,
    ranks,
    outcome: proof_only(outcome),
  }
}

fn Ruling.precedence(self, step: Step) -> Precedence<K> {
  claim translating.is_step_for(step, result, @ranking, @numbering)
  claim translating.step_for(result, @ranking, @numbering) == step

  keys = @numbering.keys
  Precedence { list: @ranking[step.chain], before: keys[step.before], after: keys[step.after] }
}
