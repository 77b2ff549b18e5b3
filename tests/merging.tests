import weave { Contradiction, Precedence }
import ./calls { sources_of }
import ./letters { merged }
import ./model { Small }

data Column { name: Text, width: Int }

expect merged([]) == ""
expect merged(["", ""]) == ""
expect merged(["cab"]) == "cab"
expect merged(["bd", "cd", "abc"]) == "abcd"

test "lists that share nothing come one after another" {
  expect merged(["xy", "ab", "pq"]) == "xyabpq"
}

test "only a key's first place in a list counts" {
  expect merged(["aba", "aabb"]) == "ab"
  expect merged(["aba", "ba"]) fails Contradiction { .. }
}

test "the first item with each key is the one that's kept" {
  sheets: List<List<Column>> = [
    [
      Column { name: "ID", width: 1 },
      Column { name: "id", width: 2 },
      Column { name: "Zip", width: 3 },
    ],
    [
      Column { name: "Id", width: 4 },
      Column { name: "City", width: 5 },
      Column { name: "ZIP", width: 6 },
    ],
  ]

  order = weave.merge(sheets, column => column.name.lower_ascii())
  expect order.map(column => column.width) == [1, 5, 3]
}

test "a circle can need three lists, and skips the keys between its steps" {
  expect merged(["axb", "pq", "byc", "cza"]) fails Contradiction {
    circle: [
      Precedence { list: 0, before: 'a', after: 'b' },
      Precedence { list: 2, before: 'b', after: 'c' },
      Precedence { list: 3, before: 'c', after: 'a' },
    ],
  }
}

fn expect_right_answer(lists: [List<Int>]) {
  order = weave.merge(lists, key => key) catch contradiction {
    expect not model.can_all_be_respected(lists)
    circle = contradiction.circle
    expect circle.size >= 2
      and model.distinct(circle.map(step => Int(step.list))).size == circle.size
    for i, step in circle {
      expect model.has_before(lists[step.list], step.before, step.after)
      expect step.after == circle[(i + 1) % circle.size].before
    }

    return
  }

  expect model.has_each_key_once(order, lists)
  expect lists.all(list => model.respects(order, list))
}

test "every three lists of three keys get an order or a real circle" {
  lists = model.all_lists(3)
  for a in lists {
    for b in lists {
      for c in lists { expect_right_answer([a, b, c]) }
    }
  }
}

test "any lists get an order or a real circle" (lists: List<List<Small>>) {
  expect_right_answer(model.widened(lists))
}

test "lists that mostly agree get an order or a real circle" (seed: u64, moves: Small) {
  expect_right_answer(model.sampled_lists(seed, 6, 16, moves / 2))
}

test "items can be borrowed" {
  headers = ["id name city", "id phone city"].map(line => line.words().list())
  expect weave.merge(headers, word => copy word) == ["id", "name", "phone", "city"]
  ruling = weave.merge_by_trust(sources_of(headers), word => copy word)
  expect ruling.order == ["id", "name", "phone", "city"]
}
