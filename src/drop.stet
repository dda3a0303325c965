// Dropping a range of records.
//
// A drop takes many changes, each of which leaves a sound tree with fewer of the range's records.
// It counts as one because its range is recorded first, and `start` finishes it before anything
// else can use the tree. The range is all that it needs to know, so it keeps no list of pages.
part of tree

// How many records a scan of this range would give. It loads the same pages as that scan.
pub fn Tree.count(edit self, range: Span) -> Int {
  var count = 0, key = range.first, parent: Span? = none
  while range.has(key) {
    span = @seek(0, key, edit parent)
    (start, end) = @node.indexes_of(range)
    count += end - start
    key = span.last.checked_add(1) else break
  }

  count
}

// Removes the records in the range, and returns how many there were. That's committed when this
// returns.
pub fn Tree.drop(edit self, range: Span) -> Int {
  // Counting checks each of the range's pages, before anything is removed.
  count = @count(range)
  if count > 0 {
    @pager.begin_drop(range, edit @node)
    @finish_drop()
  }

  count
}

fn Tree.finish_drop(edit self) {
  @sweep(@pager.read_drop())
  @pager.end_drop(edit @node)
}

// Clears the range's leaves in order.
fn Tree.sweep(edit self, range: Span) {
  var key = range.first
  while range.has(key) {
    span = @seek_from_root(0, key)
    if @clear_leaf(range) { key = span.last.checked_add(1) else return }
  }
}

fn Tree.seek_from_root(edit self, level: u8, key: Int) -> Span {
  var parent: Span? = none
  @seek(level, key, edit parent)
}

// Makes at most one change toward removing the range's records from the leaf in `node`. Returns
// whether they're all gone.
fn Tree.clear_leaf(edit self, range: Span) -> Bool {
  (start, end) = @node.indexes_of(range)
  if start == end { return true }

  count = min(end - start, @spare_entries(@node))
  if count == 0 {
    @refill_toward(@node.key(start))
    return false
  }

  @node.remove(start, count)
  @commit_leaf(:trim, -count)
  count == end - start
}

// How many entries this node can lose without being underfilled.
fn Tree.spare_entries(self, node: Buffer) -> Int {
  node.count - if node.number == @pager.counters.root { 0 } else { fill.minimum(node.capacity()) }
}

// Refills the highest node that removing this key would underfill.
fn Tree.refill_toward(edit self, key: Int) {
  _ = @refill_child(@look_for_safe_node(@pager.counters.root, key), key)
}
