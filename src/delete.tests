import ./helpers { numbers, page_at }

test "deleting removes just that record, down to an empty root" {
  var tree = tree_of(shuffled(120, 4), each(shapes)), left = numbers(0, 120)
  for key in each(numbers(0, 120), numbers(0, 120).reversed(), shuffled(120, 5)) {
    expect tree.delete(key)
    left.retain(other => other != key)
    expect tree.keys() == left and tree.pager.counters.records == left.size
  }

  expect tree.path(0).size == 1
}

test "a deleted value is in no page, not even a free one" {
  var tree = tree_of([])
  for key in shuffled(60, 14) { tree.put(key, "<{key}>") }
  for key in shuffled(60, 15) {
    expect tree.delete(key)
    expect not tree.pager.device.bytes[page_at(1)..].contains("<{key}>")
  }

  // A page that's freed keeps nothing but its link.
  tree.each_page(page => if page.is_free { expect page.bytes[12..].all(byte => byte == 0) })
}

test "deleting a missing key writes nothing, even where every node is thin" {
  var tree = tree_of(numbers(0, 60).map(key => 2 * key))
  before = copy tree.pager.device.bytes
  for key in 0..60 { expect not tree.delete(2 * key + 1) }
  expect tree.pager.device.bytes == before
}

test "a delete refills just the nodes that it would underfill" {
  var tree = tree_of(shuffled(400, 6), each(shapes)), spared_branches = 0
  for key in shuffled(400, each(7, 8)) {
    // An underfill starts at a thin leaf, and climbs only as long as merges take entries from thin
    // parents.
    path = tree.path(key)
    var underfills = 0
    for node in path {
      if node.count > fill.minimum(node.capacity) { break }
      sibling_count = node.sibling_count else break
      underfills += 1
      if not fill.merges(node.capacity, sibling_count) { break }
    }

    spared_branches += path[underfills..path.size - 1].count(
      node => node.count == fill.minimum(node.capacity)
    )

    _ = take_changes(edit tree)
    expect tree.delete(key)
    expect count_refills(take_changes(edit tree)) == underfills
  }

  expect spared_branches > 0
}

test "a rolling window of records stops growing the file" {
  var tree = tree_of(numbers(0, 50)), sizes = List<Int>()
  for key in 50..1050 {
    tree.put(key, "")
    expect tree.delete(key - 50)
    sizes.push(tree.pager.device.bytes.size)
  }

  expect sizes[200] == sizes[999]
}
