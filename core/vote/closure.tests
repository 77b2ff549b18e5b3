import random

test "a long line implies every pair, whichever order its links come in" {
  var rng = random.new(1), links = List.filled_by(299, link => link), closure = Closure(300)
  rng.shuffle(edit links)
  for link in links { expect closure.decide(link, link + 1) }
  for member in 0..300 {
    expect closure.depth(member) == member + 1
    for other in 0..300 { expect not closure.decide(member, other) }
  }
}
