// How full a node may be, and how entries are divided when one is split or refilled.
import ./shape { min_capacity }

pub type Capacity = Int where min_capacity <= it <= 65536

// The fewest entries of any node but the root. It's a quarter and not the usual half, so that a
// node that was just split or merged is far from needing the opposite.
pub fn minimum(capacity: Capacity) -> Int {
  claim 2 <= result and 2 * result <= capacity

  max(2, capacity / 4)
}

// How many entries stay on the left when a full node is split. Records that arrive in order never
// return to the left node, so an append leaves it as full as it can.
pub fn split_point(capacity: Capacity, is_append: Bool) -> Int {
  // Neither half is underfilled, and each has room for the coming entry.
  claim minimum(capacity) <= result < capacity
  claim minimum(capacity) <= capacity - result < capacity

  if is_append { capacity - minimum(capacity) } else { capacity / 2 }
}

// Whether a thin node takes all of its sibling's entries, and not just some.
pub fn merges(capacity: Capacity, sibling_count: Int) -> Bool {
  sibling_count <= max(minimum(capacity), capacity * 3 / 4 - minimum(capacity))
}

// How many entries a thin node has once it's refilled. Its sibling keeps the rest.
pub fn refilled_count(capacity: Capacity, sibling_count: Int) -> Int {
  require minimum(capacity) <= sibling_count <= capacity

  // The node can spare an entry, and its sibling is either emptied or not underfilled.
  claim minimum(capacity) < result <= capacity
  claim if merges(capacity, sibling_count) {
    result == minimum(capacity) + sibling_count
  } else {
    minimum(capacity) + sibling_count - result >= minimum(capacity)
  }

  total = minimum(capacity) + sibling_count
  if merges(capacity, sibling_count) { total } else { total.ceil_div(2) }
}

test split_point {
  4, false  => 2
  4, true   => 2
  13, false => 6
  12, true  => 9
}

test refilled_count {
  4, 2   => 4
  4, 3   => 3
  12, 6  => 9
  12, 7  => 5
  12, 12 => 8
}
