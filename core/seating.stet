// Gives seats to as many guests as possible, when each guest would take one of at most two.
//
// This is a bipartite matching. Since a seated guest has only one other seat to move to, looking
// for an augmenting path is just a walk. A guest who has a seat may be moved but never loses it, so
// earlier guests have priority.

pub type Seat = Int

// An index into the list of choices.
pub type Guest = Int

type Hall {
  choices: [List<Seat>],
  holders: List<Guest?>,
  // Marks the seats on the current walk. A failed walk leaves its marks, since no later one could
  // free those seats either.
  is_tried: List<Bool>,
}

// Each guest has one or two choices, and prefers the first. Returns a queue for each seat: first
// its holder, and then the guests who preferred it and were left standing.
pub fn assign(choices: [List<Seat>], seat_count: Size) -> List<List<Guest>> {
  var hall = Hall {
    choices,
    holders: List.filled(seat_count, none),
    is_tried: List.filled(seat_count, false),
  }

  var standing = List<Guest>()
  for guest in 0..choices.size {
    if not hall.admit(guest) { standing.push(guest) }
  }

  var queues = List.filled(seat_count, List<Guest>())
  for seat, holder in hall.holders {
    if holder is some(guest) { queues[seat].push(guest) }
  }

  for guest in standing { queues[choices[guest][0]].push(guest) }
  queues
}

// Seats the guest if that's possible, and moves others only if neither choice is free.
fn Hall.admit(edit self, guest: Guest) -> Bool {
  if @choices[guest].first_where(seat => @holders[seat] is none) is some(seat) {
    @holders[seat] = guest
    return true
  }

  for first in @choices[guest] {
    walk = @walk_to_free_seat(first) else continue
    var mover: Guest? = guest
    for seat in walk {
      mover = replace(edit @holders[seat], mover)
      @is_tried[seat] = false
    }

    return true
  }

  false
}

// Returns seats from `first` to a free one, each of whose holders could move to the next.
fn Hall.walk_to_free_seat(edit self, first: Seat) -> List<Seat>? {
  var walk = List<Seat>(), seat = first
  while not @is_tried[seat] {
    @is_tried[seat] = true
    walk.push(seat)
    holder = @holders[seat] else return walk
    seat = try @choices[holder].first_where(other => other != seat)
  }

  none
}
