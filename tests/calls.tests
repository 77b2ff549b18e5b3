// Builds the arguments of a ruling, and calls it with each item as its own key.

import weave { Ruling, Source }

// Lists beyond the end of `trusts` have a trust of 0.
pub fn sources_of<T: Copy>(lists: [List<T>], trusts: [Int] = []) -> List<Source<T>> {
  List.filled_by(lists.size, i => Source { items: lists[i], trust: trusts.get(i) else 0 })
}

pub fn by_trust<K: Key + Copy + Owned>(sources: [Source<K>], back: [K] = []) -> Ruling<K, K> {
  weave.merge_by_trust(sources, key => key, back)
}

pub fn by_vote<K: Key + Copy + Owned>(sources: [Source<K>], back: [K] = []) -> Ruling<K, K> {
  weave.merge_by_vote(sources, key => key, back)
}

// Returns the ruling by trust, and then the one by vote.
pub fn rulings<K: Key + Copy + Owned>(sources: [Source<K>], back: [K] = []) -> List<Ruling<K, K>> {
  [by_trust(sources, back), by_vote(sources, back)]
}
