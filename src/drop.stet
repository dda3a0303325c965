// Dropping a range of records.
//
// A drop takes many changes, each of which leaves a sound tree with fewer of the range's records.
// It counts as one because its range is recorded first, and `start` finishes it before anything
// else can use the tree. The range is all that it needs to know, so it keeps no list of pages.
part of tree

// Damage ended a drop, which may have removed only some of its records.
pub data DropStopped { cause: Damage }

// How many records a scan of this range would give. It loads the same pages as that scan.
pub fn Tree.count(edit self, range: Span) -> Int {
  var count = 0, key = range.first, parent: Span? = none
  while range.has(key) {
    span = @seek(0, key, edit parent)
    (start, end) = @node.indexes_of(range)
    count += end - start
    key = span.last.checked_add(1) else break
  }

  count
}

// Removes the records in the range, and returns how many there were. That's committed when this
// returns.
pub fn Tree.drop(edit self, range: Span) -> Int {
  // Counting checks each of the range's pages, before anything is removed.
  count = @count(range)
  if count > 0 {
    @pager.begin_drop(range, edit @node)
    @finish_drop()
  }

  count
}

fn Tree.finish_drop(edit self) {
  @remove_range(@pager.read_drop()) catch Damage(cause) {
    // The damage is the failure to report. If the drop is left under way, it stops there again.
    @give_up_drop() catch _ {}
    fail DropStopped { cause }
  }

  @pager.end_drop(edit @node)
}

// A drop that can't be finished would keep every later command from the rest of the records.
fn Tree.give_up_drop(edit self) {
  // The damage may have been met in the middle of a change, which has to be settled first.
  @pager.start(edit @node)
  @pager.end_drop(edit @node)
}

// The first leaf goes last. If it had to be refilled any sooner, it would take in all the others
// piece by piece, when each of them can be freed whole.
fn Tree.remove_range(edit self, range: Span) {
  boundary = @seek_from_root(0, range.first).last
  if boundary < range.last { @sweep(Span { ..range, first: boundary + 1 }) }
  @sweep(Span { ..range, last: min(boundary, range.last) })
}

// Clears the range's leaves in order.
fn Tree.sweep(edit self, range: Span) {
  var key = range.first
  while range.has(key) {
    span = @seek_from_root(0, key)
    if @clear_leaf(range) { key = span.last.checked_add(1) else return }
  }
}

fn Tree.seek_from_root(edit self, level: u8, key: Int) -> Span {
  var parent: Span? = none
  @seek(level, key, edit parent)
}

// Makes at most one change toward removing the range's records from the leaf in `node`, whose
// parent is in `other`. Returns whether they're all gone.
fn Tree.clear_leaf(edit self, range: Span) -> Bool {
  (start, end) = @node.indexes_of(range)
  if start == end { return true }

  // A leaf that's wholly in the range is an entry for its parent to lose.
  is_whole = end - start == @node.count and @node.number != @pager.counters.root
  spare = if is_whole { @spare_entries(@other) } else { @spare_entries(@node) }
  if spare == 0 {
    @refill_toward(if is_whole { 1 } else { 0 }, @node.key(start))
    false
  } else if is_whole {
    @unlink(@other.child_index(@node.key(start)))
    true
  } else {
    @trim(start, min(end - start, spare))
    end - start <= spare
  }
}

// How many entries this node can lose without being underfilled.
fn Tree.spare_entries(self, node: Buffer) -> Int {
  node.count - if node.number == @pager.counters.root { 0 } else { fill.minimum(node.capacity()) }
}

// The key's node of this level is thin, and about to lose an entry. This refills the highest node
// which that would underfill.
fn Tree.refill_toward(edit self, level: u8, key: Int) {
  parent = @look_for_safe_node(@pager.counters.root, level, key)
  @check_sibling(parent, key)
  _ = @refill_child(parent, key)
}

// Checks the sibling of the key's child as a scan would. If it's an old copy of its page, its keys
// may not belong there, and a refill would spread that damage to pages that can still be read.
fn Tree.check_sibling(edit self, parent: PageNumber, key: Int) {
  @load(parent)
  _ = @seek_from_root(@node.level - 1, @node.key(sibling_index(@node, @node.child_index(key))))
}

// Removes a run of records from the leaf in `node`.
fn Tree.trim(edit self, start: Int, count: Int) {
  @node.remove(start, count)
  @commit_leaf(:trim, -count)
}

// Frees the leaf in `node`, which is this child of `other`. Its sibling takes over its keys, or
// becomes the root if it's the root's only other child.
fn Tree.unlink(edit self, index: Int) {
  var intent = @pager.begin(:unlink)
  intent.counters.records = Size.of(intent.counters.records - @node.count) else fail Damage.counters
  @pager.release(edit intent, edit @node)

  if @other.count == 2 {
    intent.counters.root = @other.child(1 - index)
    @pager.release(edit intent, edit @other)
  } else {
    lowest_key = @other.key(0)
    @other.remove(index)
    @other.set_key(0, lowest_key)
    @pager.stage(edit intent, edit @other)
  }

  @pager.commit(intent, edit @node)
}
