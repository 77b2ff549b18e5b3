// The claims say that no wrong answer passes these checks. Here, each one also accepts a right one.

fn given() -> List<List<Int>> { [[1, 2, 1], [2, 3]] }

test "a lost, doubled or invented key is caught" {
  expect has_each_key_once([3, 1, 2], given())
  expect not has_each_key_once([1, 2], given())
  expect not has_each_key_once([1, 2, 3, 1], given())
  expect not has_each_key_once([1, 2, 3, 4], given())
}

test "a broken precedence is caught" {
  expect respects_all([1, 2, 3], given())
  expect not respects_all([2, 1, 3], given())
  expect not respects_all([1, 3, 2], given())
}

fn step(list: Size, before: Int, after: Int) -> Precedence<Int> {
  Precedence { list, before, after }
}

test "a circle that's empty, open or made up is caught" {
  lists: List<List<Int>> = [[1, 2, 3], [3, 1]]
  expect is_circle([step(0, 1, 3), step(1, 3, 1)], lists)
  expect not is_circle([], lists)
  expect not is_circle([step(0, 1, 2), step(1, 3, 1)], lists)
  expect not is_circle([step(0, 1, 2), step(0, 2, 3)], lists)
  expect not is_circle([step(0, 1, 3), step(0, 3, 1)], lists)
  expect not is_circle([step(0, 1, 3), step(2, 3, 1)], lists)
}
