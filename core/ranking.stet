// Puts the lists in the order in which they win.

import ./specs/rules { outranks }

// Returns the lists' numbers, with the most trusted first.
pub fn rank_by_trust(trusts: [Int]) -> List<Size> {
  claim is_ranking(result, trusts)

  var ranking: List<Size> = List.filled_by(trusts.size, list => list)
  ranking.sort_with((a, b) => trusts[a] > trusts[b])
  ranking
}

pub spec fn is_ranking(ranking: [Size], trusts: [Int]) -> Bool {
  ranking.size == trusts.size
    and (every list in ranking { list < trusts.size })
    and (every list in 0..trusts.size {
      any ranked in ranking { ranked == list }
    })
    and (every j in 0..ranking.size {
      every i in 0..j { outranks(trusts, ranking[i], ranking[j]) }
    })
}

pub proof fn winners_come_first(ranking: [Size], trusts: [Int], rival: Int, place: Int) {
  require is_ranking(ranking, trusts), 0 <= place < ranking.size
  claim outranks(trusts, rival, ranking[place]) == any i in 0..place { ranking[i] == rival }
}
