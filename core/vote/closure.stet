// All that some precedences imply, as a table with two bits for each pair of members.

import bitset { BitSet }

// Members are numbered from 0. Each is in both of its own sets.
pub type Closure { earlier: List<BitSet>, later: List<BitSet> }

pub fn Closure.new(member_count: Size) -> Closure {
  sets = List.filled_by(member_count, member => BitSet.of([member]))
  Closure { earlier: sets, later: sets }
}

pub fn Closure.is_decided(self, a: Size, b: Size) -> Bool { @later[a].has(b) or @earlier[a].has(b) }

// Puts one member before another and returns true, unless their order is already decided.
pub fn Closure.decide(edit self, before: Size, after: Size) -> Bool {
  if @is_decided(before, after) { return false }

  var starts = copy @earlier[before], goals = copy @later[after]
  starts.remove_all(@earlier[after])
  goals.remove_all(@later[before])
  add_to_each(edit @later, starts, goals)
  add_to_each(edit @earlier, goals, starts)
  true
}

// A member's depth is greater than that of any that has to come before it.
pub fn Closure.depth(self, member: Size) -> Int { @earlier[member].count() }

fn add_to_each(edit sets: [BitSet], owners: BitSet, members: BitSet) {
  // Adding a whole set takes a step for every 64 members that it could have.
  listed = members.list()
  for owner in owners.iter() {
    if listed.size > sets.size / 64 {
      sets[owner].add_all(members)
    } else {
      for member in listed { sets[owner].add(member) }
    }
  }
}
