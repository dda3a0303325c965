import ./helpers { numbers }

test "a scan gives just the keys in its range, in either order" (first: i8, last: i8) {
  keys = numbers(-20, 20).map(key => 3 * key)
  var tree = tree_of(shuffled(40, 3).map(i => keys[i]))
  expected = keys.filter(key => first <= key <= last)
  expect tree.keys(Span { first, last }, :ascending) == expected
  expect tree.keys(Span { first, last }, :descending) == expected.reversed()
}

test "a count agrees with a scan, and loads the same pages" (first: i8, last: i8) {
  var tree = tree_of(shuffled(40, 3).map(i => 3 * i - 60))
  range = Span { first, last }
  tree.pager.device.loads.clear()
  scanned = tree.keys(range)
  loads = replace(edit tree.pager.device.loads, [])
  expect tree.count(range) == scanned.size
  expect tree.pager.device.loads.map(load => load.1) == loads.map(load => load.1)
}

test "a scan handles an empty tree and the extreme keys" {
  var tree = tree_of([])
  expect tree.keys().is_empty()

  keys = [Int.min_value()].list() + numbers(0, 30) + [Int.max_value()].list()
  for key in keys { tree.put(key, "") }
  expect tree.keys() == keys and tree.keys(order: :descending) == keys.reversed()
}

test "a scan that stops early loads only the path to its leaf" {
  var tree = tree_of(numbers(0, 100)), seen = List<Int>()
  height = tree.path(99).size
  tree.pager.device.loads.clear()
  tree.scan(Span {}, :descending, (key, _) => {
    seen.push(key)
    :stop
  })

  expect seen == [99] and tree.pager.device.loads.size == height
}

test "a scan keeps the parent while it loads each leaf once" {
  var tree = tree_of(numbers(1, 9))
  tree.pager.device.loads.clear()
  _ = tree.keys()
  expect tree.pager.device.loads == [(:a, 3), (:b, 1), (:b, 2), (:b, 4)]
}
