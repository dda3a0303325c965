import ./helpers { numbers }

// The root is over two branches, and the second is over the leaves that start at 50, 70 and 90.
fn tall_tree() -> (TestTree, PageNumber, PageNumber) {
  var tree = tree_of(numbers(1, 13).map(key => 10 * key))
  tree.load(tree.pager.counters.root)
  branch = tree.node.child(1)
  tree.load(branch)
  leaf = tree.node.child(0)
  (tree, branch, leaf)
}

test "a leaf with a key outside its span stops all but a lookup" {
  var (tree, _, leaf) = tall_tree()
  tree.forge(leaf, (edit node) => node.set_key(0, 45))
  expect tree.value_of(60) == "60"
  expect tree.keys() fails Damage.page(leaf)
  expect tree.check() fails Damage.page(leaf)
  expect tree.make(each(:put(61), :delete(60), :move(60, 61))) fails Damage.page(leaf)
}

test "a branch that starts too late stops a change and a check, but no reader" {
  var (tree, branch, _) = tall_tree()
  tree.forge(branch, (edit node) => node.set_key(0, 55))
  expect tree.value_of(50) == "50" and tree.keys() == numbers(1, 13).map(key => 10 * key)
  expect tree.check() fails Damage.page(branch)
  expect tree.make(each(:put(61), :delete(60), :move(60, 61))) fails Damage.page(branch)
}
