import ./helpers { numbers }

test "every record that's put can be found, and no other" {
  keys = each(numbers(0, 200), numbers(0, 200).reversed(), shuffled(200, 1))
  var tree = tree_of(keys.map(key => 2 * key), each(shapes))
  for key in 0..200 {
    expect tree.value_of(2 * key) == "{2 * key}"
    expect tree.value_of(2 * key + 1) is none
  }

  expect tree.pager.counters.records == 200
}

test "the extreme keys are ordinary ones" {
  var tree = tree_of(numbers(-20, 20))
  for key in [Int.min_value(), Int.max_value()] {
    tree.put(key, "far")
    expect tree.value_of(key) == "far"
  }
}

test "a value that's too long changes nothing" {
  var tree = tree_of([1, 2, 3, 4])
  before = copy tree.pager.device.bytes
  expect tree.put(5, "12345") fails ValueTooLong { limit: 4 }
  expect tree.pager.device.bytes == before
}

test "replacing a value never splits, and repeating it writes nothing" {
  var tree = tree_of([1, 2, 3, 4])
  _ = take_changes(edit tree)
  tree.put(2, "new")
  tree.put(2, "new")
  expect take_changes(edit tree) == [:put] and tree.value_of(2) == "new"
  expect tree.pager.counters.records == 4
}

test "an insert splits just the nodes that it would overflow" {
  var tree = tree_of([], each(shapes)), spared_branches = 0
  for key in shuffled(400, each(1, 2)) {
    // An overflow starts at a full leaf, and climbs until it meets a node with room.
    path = tree.path(key)
    overflows = path.find_where(node => node.count < node.capacity) else path.size
    spared_branches += path[overflows..].count(node => node.count == node.capacity)

    _ = take_changes(edit tree)
    tree.put(key, "")
    expect count_splits(take_changes(edit tree)) == overflows
  }

  expect spared_branches > 0
}

test "records that arrive in order fill three quarters of each leaf" {
  var tree = tree_of(numbers(0, 100), shapes[2])
  for key in 0..90 {
    expect tree.path(key)[0] is NodeOnPath { count: 9, capacity: 12, .. }
  }
}
