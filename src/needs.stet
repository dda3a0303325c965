// When an operation needs a node to be prepared, in the words that claims use.
part of snapshot

pub spec fn Snapshot.is_full(self, number: Int, shape: Shape) -> Bool {
  @entries(number).size >= capacity(shape, @level(number))
}

// This node is full, and putting the key would add an entry to it: a record, or half of a child.
pub spec fn Snapshot.would_overflow(self, number: Int, key: Int, shape: Shape) -> Bool {
  opaque

  decreases max(@level(number), 0)

  if not @is_full(number, shape) { return false }
  if @level(number) <= 0 { return not has_key(@entries(number), key) }

  child = @child_for(number, key)
  @level(child) < @level(number) and @would_overflow(child, key, shape)
}

// The key's child of this branch would merge if it were refilled, and so take an entry from the
// branch.
pub spec fn Snapshot.would_merge_child(self, parent: Int, key: Int, shape: Shape) -> Bool {
  index = index_for(@entries(parent), key)
  sibling = @child(parent, if index + 1 < @entries(parent).size { index + 1 } else { index - 1 })
  level = @level(parent) - 1
  @entries(sibling).size
    <= max(minimum(shape, level), capacity(shape, level) * 3 / 4 - minimum(shape, level))
}

// Removing the key's entry at this level would take an entry from this node: that one, or a child
// that has to merge. At level 0 it's the key's record, and at level 1 it's the key's whole leaf.
pub spec fn Snapshot.would_lose_entry(
  self,
  number: Int,
  level: Int,
  key: Int,
  shape: Shape,
) -> Bool {
  opaque

  decreases max(@level(number), 0)

  if @level(number) <= 0 { return has_key(@entries(number), key) }
  if @level(number) <= level { return true }

  child = @child_for(number, key)
  @level(child) < @level(number)
    and not @can_spare(child, shape)
    and @would_lose_entry(child, level, key, shape)
    and @would_merge_child(number, key, shape)
}

pub spec fn Snapshot.would_underfill(
  self,
  number: Int,
  level: Int,
  key: Int,
  shape: Shape,
) -> Bool {
  not @can_spare(number, shape) and @would_lose_entry(number, level, key, shape)
}
