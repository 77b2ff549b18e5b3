import random

// Seats the guest, by moving each holder in turn to their other choice, if that frees a seat.
fn with_guest(
  holders: [Guest?],
  choices: [List<Seat>],
  guest: Guest,
  first: Seat,
) -> List<Guest?>? {
  var moved = copy holders, mover = guest, seat = first, tried = Set<Seat>()
  while not tried.has(seat) {
    tried.add(seat)
    mover = replace(edit moved[seat], mover) else return moved
    seat = try choices[mover].first_where(other => other != seat)
  }

  none
}

// The rule as slow, plain code: take a free choice, or else make others move over, or else queue.
fn assign_slowly(choices: [List<Seat>], seat_count: Size) -> List<List<Guest>> {
  var holders: List<Guest?> = List.filled(seat_count, none)
  var queues = List.filled(seat_count, List<Guest>())
  for guest, seats in choices {
    free_first = seats.sorted_by(seat => holders[seat] is not none)
    outcomes = free_first.filter_map(seat => with_guest(holders, choices, guest, seat))
    if outcomes.is_empty() { queues[seats[0]].push(guest) } else { holders = outcomes[0] }
  }

  for seat, holder in holders {
    if holder is some(guest) { queues[seat].insert(0, guest) }
  }

  queues
}

test "every contest ends as it would if the guests came in one by one" {
  for seed in 0..3000 {
    var rng = random.new(u64(seed))
    seat_count = 1 + rng.below(16)
    var choices = List.filled(rng.below(20), List<Seat>())
    for edit seats in choices {
      seats.push(rng.below(seat_count))
      if rng.below(5) > 0 { seats.push_unique(rng.below(seat_count)) }
    }

    expect assign(choices, seat_count) == assign_slowly(choices, seat_count)
  }
}
