// Gives seats to as many guests as possible, when each guest would take one of at most two.
//
// This is a bipartite matching. A guest who has a seat may be moved but never loses it, so earlier
// guests have priority. Moving them for each newcomer could take quadratic time, so they only sit
// down at the end.
//
// Until then, a guest with two choices is a link between those seats, and linked seats form a tree.
// Each link will take its end that's farther from the tree's *root*, which leaves the root free for
// one more guest. So any number of guests can be moved over just by choosing another root.

import graph { UnionFind }

pub type Seat = Int

// An index into the list of choices.
pub type Guest = Int

type Link { guest: Guest, other_end: Seat }

type Hall {
  links: List<List<Link>>,
  trees: UnionFind,
  // Each tree's root, by the number that `trees` has for it.
  roots: List<Seat>,
  // Only a root has one, until the links sit down.
  holders: List<Guest?>,
}

// Each guest has one or two choices, and prefers the first. Returns a queue for each seat: first
// its holder, and then the guests who preferred it and were left standing.
pub fn assign(choices: [List<Seat>], seat_count: Size) -> List<List<Guest>> {
  var hall = Hall {
    links: List.filled(seat_count, List<Link>()),
    trees: UnionFind(),
    roots: List.filled_by(seat_count, seat => seat),
    holders: List.filled(seat_count, none),
  }

  var standing = List<Guest>()
  for guest, seats in choices {
    if not hall.admit(guest, seats) { standing.push(guest) }
  }

  hall.seat_links()
  var queues = List.filled(seat_count, List<Guest>())
  for seat, holder in hall.holders {
    if holder is some(guest) { queues[seat].push(guest) }
  }

  for guest in standing { queues[choices[guest][0]].push(guest) }
  queues
}

fn Hall.root_of(edit self, seat: Seat) -> Seat { @roots[@trees.find(seat)] }

// Makes room for the guest if that's possible, and moves others only if neither choice is free.
fn Hall.admit(edit self, guest: Guest, seats: [Seat]) -> Bool {
  possible = seats.filter(choice => @holders[@root_of(choice)] is none)
  free = possible.first_where(choice => @root_of(choice) == choice)
  seat = free else possible.first() else return false

  if seats.first_where(choice => @root_of(choice) != @root_of(seat)) is some(other) {
    root = @root_of(other)
    @links[seat].push(Link { guest, other_end: other })
    @links[other].push(Link { guest, other_end: seat })
    _ = @trees.union(seat, other)
    @roots[@trees.find(seat)] = root
  } else {
    @roots[@trees.find(seat)] = seat
    @holders[seat] = guest
  }

  true
}

fn Hall.seat_links(edit self) {
  var stack = List<Seat>()
  for seat in 0..@links.size {
    if @root_of(seat) == seat { stack.push(seat) }
  }

  while stack.pop() is some(seat) {
    for link in @links[seat] {
      if @holders[seat] == link.guest { continue }
      @holders[link.other_end] = link.guest
      stack.push(link.other_end)
    }
  }
}
