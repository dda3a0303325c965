// Deleting a record, and refilling the nodes that it would underfill.
part of tree

// Returns whether the key was there. The deletion is committed when this returns.
pub fn Tree.delete(edit self, key: Int) -> Bool {
  var top = @pager.counters.root
  loop {
    lowest_safe = @look_for_safe_node(top, key)
    index = @node.find(key) else return false
    if lowest_safe == @node.number {
      @remove_record(index)
      return true
    }

    top = @refill_child(lowest_safe, key)
  }
}

fn Tree.remove_record(edit self, index: Int) {
  spec before = (old self).pages()
  spec key = key_of((old @node).entries().get(index) else [])
  spec is_expected = (old self).is_at_leaf_of(key)
    and 0 <= index < old @node.count
    and before.can_spare(old @node.number, old @pager.shape)
  claim if is_expected and succeeds { @is_ready() and only_sets(key, none, before, @pages()) }
  claim if is_expected and fails {
    not fails Damage.page(_) and (@recovers_as(before) or @recovers_with(before, key, none))
  }

  @node.remove(index)
  proof if is_expected {
    snapshot.edit_sets_one_record(before, @pager.shape, @node.number, @node.page(), key, none)
  }

  @commit_leaf(:delete, -1)
}

// Descends to the key's leaf, and returns the lowest node on the way that the deletion can't
// underfill. That's one with an entry to spare, or one that won't lose any because its thin child
// can borrow. `top` has to be the root or have an entry to spare.
fn Tree.look_for_safe_node(edit self, top: PageNumber, key: Int) -> PageNumber {
  var lowest = top
  @load(top)
  while not @node.is_leaf() {
    parent = @node.number
    index = @node.child_index(key)
    sibling = @node.child(sibling_index(@node, index))
    @descend(index)

    if not @node.is_thin() {
      lowest = @node.number
    } else if lowest != parent {
      load_child(edit @pager, edit @other, sibling, @node.level)
      if not fill.merges(@other.capacity(), @other.count) { lowest = parent }
    }
  }

  lowest
}

// The neighbor that a thin child is refilled from.
fn sibling_index(parent: Buffer, index: Int) -> Int {
  if index + 1 < parent.count { index + 1 } else { index - 1 }
}

// Refills the thin child that the key belongs under, and returns the page that then has the key.
fn Tree.refill_child(edit self, parent: PageNumber, key: Int) -> PageNumber {
  @load(parent)
  index = @node.child_index(key)
  right_index = max(index, sibling_index(@node, index))
  (left, right) = (@node.child(right_index - 1), @node.child(right_index))
  is_last_pair = parent == @pager.counters.root and @node.count == 2

  @descend(right_index - 1)
  load_child(edit @pager, edit @other, right, @node.level)
  is_left_thin = index < right_index

  total = @node.count + @other.count
  sibling_count = if is_left_thin { @other.count } else { @node.count }
  refilled = fill.refilled_count(@node.capacity(), sibling_count)
  if refilled < total {
    @borrow(parent, right_index, if is_left_thin { refilled } else { total - refilled })
    return if is_left_thin { left } else { right }
  }

  if is_last_pair { @shrink() } else { @merge(parent, right_index) }
  left
}

// The three ways to refill start with the left sibling in `node` and the right one in `other`.

// Shares out the siblings' entries, and moves the boundary between them in their parent.
fn Tree.borrow(edit self, parent: PageNumber, right_index: Int, left_count: Int) {
  var intent = @pager.begin(:borrow)
  divide(edit @node, edit @other, left_count)
  @pager.stage(edit intent, edit @node)
  @pager.stage(edit intent, edit @other)

  @load(parent)
  @node.set_key(right_index, @other.key(0))
  @pager.stage(edit intent, edit @node)
  @pager.commit(intent, edit @node)
}

// Joins the siblings, and removes the right one from their parent.
fn Tree.merge(edit self, parent: PageNumber, right_index: Int) {
  var intent = @pager.begin(:merge)
  @stage_joined(edit intent)

  @load(parent)
  @node.remove(right_index)
  @pager.stage(edit intent, edit @node)
  @pager.commit(intent, edit @node)
}

// Joins the root's only two children, which take its place.
fn Tree.shrink(edit self) {
  var intent = @pager.begin(:shrink)
  @stage_joined(edit intent)

  @other.reset(intent.counters.root, 0)
  @pager.release(edit intent, edit @other)
  intent.counters.root = @node.number
  @pager.commit(intent, edit @node)
}

fn Tree.stage_joined(edit self, edit intent: header.Intent) {
  divide(edit @node, edit @other, @node.count + @other.count)
  @pager.stage(edit intent, edit @node)
  @pager.release(edit intent, edit @other)
}
