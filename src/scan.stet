// Visiting nodes and records in key order.
//
// Nodes don't link to their neighbors. A walk keeps the current parent in the second buffer, and
// when that runs out of children, it descends from the root to the next key that it hasn't covered.
part of tree

pub type Order = ascending | descending
pub type Next = go_on | stop

// Lends each record in the range to `visit`, straight from the buffer.
pub fn Tree.scan<D: Device, E>(
  edit self,
  range: Span,
  order: Order,
  visit: fn(Int, [u8]) -> Next fails E,
) {
  @walk(0, range, order, (leaf, _) => {
    for i in 0..leaf.count {
      index = if order is :ascending { i } else { leaf.count - 1 - i }
      key = leaf.key(index)
      if range.has(key) and visit(key, leaf.value(index)) is :stop { return Next.stop }
    }

    :go_on
  })
}

// Visits each node of one level that may hold keys in the range, with the keys that it may hold.
fn Tree.walk<D: Device, E>(
  edit self,
  level: u8,
  range: Span,
  order: Order,
  visit: fn(Buffer, Span) -> Next fails E,
) {
  var key = if order is :ascending { range.first } else { range.last }
  var parent: Span? = none
  while range.has(key) {
    span = @seek(level, key, edit parent)
    if visit(@node, span) is :stop { return }
    next = if order is :ascending { span.last.checked_add(1) } else { span.first.checked_sub(1) }
    key = next else return
  }
}

// Loads the key's node of this level, and returns its span. Unless that's the root, it leaves the
// node's parent in `other`, and that one's span in `parent`, where the next call can start from it.
fn Tree.seek(edit self, level: u8, key: Int, edit parent: Span?) -> Span {
  var span = Span {}
  if parent is some(parent_span) and parent_span.has(key) {
    span = @enter_child(parent_span, key)
  } else {
    @load(@pager.counters.root)
  }

  while @node.level > level {
    swap(edit @node, edit @other)
    parent = span
    span = @enter_child(span, key)
  }

  span
}

// Loads the child of `other` that the key belongs under, and returns its span.
fn Tree.enter_child(edit self, parent: Span, key: Int) -> Span {
  index = @other.child_index(key)
  span = Span {
    first: if index == 0 { parent.first } else { @other.key(index) },
    last: if index + 1 == @other.count { parent.last } else { @other.key(index + 1) - 1 },
  }

  load_child(edit @pager, edit @node, @other.child(index), @other.level - 1)
  if not (span.has(@node.key(0)) and span.has(@node.key(@node.count - 1))) {
    fail Damage.page(@node.number)
  }

  span
}
