// The claims say that no wrong answer passes these checks. Here, each one also accepts a right one.

fn given() -> List<List<Int>> { [[1, 2, 1], [2, 3]] }

test "a lost, doubled or invented key is caught" {
  expect has_each_key_once([3, 1, 2], given())
  expect not has_each_key_once([1, 2], given())
  expect not has_each_key_once([1, 2, 3, 1], given())
  expect not has_each_key_once([1, 2, 3, 4], given())
}

test "a broken precedence is caught" {
  expect respects_all([1, 2, 3], given())
  expect not respects_all([2, 1, 3], given())
  expect not respects_all([1, 3, 2], given())
}
