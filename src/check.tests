import ./fake_device { tiny }
import ./helpers { numbers, page_at }

test "a check counts every page" {
  var tree = tree_of(numbers(1, 9))
  expect tree.check() == Census { levels: 2, records: 8, leaves: 3, branches: 1, free_pages: 0 }

  for key in 1..9 { _ = tree.delete(key) }
  expect tree.check() == Census { levels: 1, records: 0, leaves: 1, branches: 0, free_pages: 3 }
}

// Page 3 is the root, over the leaves 1, 2 and 4, which start at the keys 1, 3 and 5.
fn check_forged(number: PageNumber, change: fn(edit Buffer)) -> Census {
  var tree = tree_of(numbers(1, 9))
  tree.forge(number, change)
  tree.check()
}

test "a check finds a tree that's wrong, though each page is sound" {
  expect check_forged(2, (edit leaf) => leaf.set_key(1, 5)) fails Damage.page(2)
  expect check_forged(2, (edit leaf) => leaf.set_key(0, 2)) fails Damage.page(2)
  expect check_forged(2, (edit leaf) => leaf.remove(0)) fails Damage.page(2)
  expect check_forged(2, (edit leaf) => leaf.make_free(no_page)) fails Damage.page(2)
  expect check_forged(4, (edit leaf) => leaf.remove(0)) fails Damage.totals
  expect check_forged(3, (edit root) => root.remove(2)) fails Damage.totals
  expect check_forged(3, (edit root) => root.set_key(0, 0)) fails Damage.page(3)

  // A child that's used twice, is its own parent, or is past the end of the file.
  child = u32(each(4, 3, 5))
  expect check_forged(3, (edit root) => root.insert_child(3, 100, child)) fails Damage.page(child)
}

test "a check finds a free list that loses pages or goes in a circle" {
  var tree = tree_of(numbers(1, 9))
  for key in 1..9 { _ = tree.delete(key) }
  var free = List<PageNumber>()
  tree.each_page(page => if page.is_free { free.push(page.number) })

  tree.forge(free[1], (edit page) => page.make_free(no_page))
  expect tree.check() fails Damage.totals
  tree.forge(free[1], (edit page) => page.make_free(free[0]))
  expect tree.check() fails Damage.page(_)
}

test "a changed byte in any page is reported" (position: u16) {
  var tree = tree_of(shuffled(30, 9))
  for key in 0..15 { _ = tree.delete(key) }

  at = Int(position) % (tree.pager.device.bytes.size - page_at(1))
  tree.pager.device.bytes[page_at(1) + at] ^= 4
  expect tree.check() fails Damage.page(u32(at / tiny.page_size + 1))
}
