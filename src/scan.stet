// Visiting nodes and records in key order.
//
// Nodes don't link to their neighbors. A walk keeps the current parent in the second buffer, and
// when that runs out of children, it descends from the root to the next key that it hasn't covered.
part of tree

pub type Order = ascending | descending
pub type Next = go_on | stop

// Lends each record in the range to `visit`, straight from the buffer.
pub fn Tree.scan<D: Device, E>(
  edit self,
  range: Span,
  order: Order,
  visit: fn(Int, [u8]) -> Next fails E,
) {
  keys_to_drop = @pager.keys_to_drop
  @walk(0, range, order, (leaf, _) => {
    for i in 0..leaf.count {
      index = if order is :ascending { i } else { leaf.count - 1 - i }
      key = leaf.key(index)
      if not range.has(key) or keys_to_drop.has(key) { continue }
      if visit(key, leaf.value(index)) is :stop { return Next.stop }
    }

    :go_on
  })
}

// Visits each node of one level that may hold keys in the range, with the keys that it may hold.
fn Tree.walk<D: Device, E>(
  edit self,
  level: u8,
  range: Span,
  order: Order,
  visit: fn(Buffer, Span) -> Next fails E,
) {
  var key = if order is :ascending { range.first } else { range.last }
  var parent: Span? = none
  while range.has(key) {
    span = @seek(level, key, edit parent, :within)
    if visit(@node, span) is :stop { return }
    next = if order is :ascending { span.last.checked_add(1) } else { span.first.checked_sub(1) }
    key = next else return
  }
}
