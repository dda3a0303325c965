// Checking that a node fits its place in the tree, before a change relies on it.
//
// An out-of-date image of a page is sound by itself, but its keys may now belong elsewhere. A split
// or a refill would spread them to its parent and its sibling, whose records could then be lost.
part of tree

// A node, and the highest key that may be under it.
data Subtree { top: PageNumber, last: Int = Int.max_value() }

spec fn Tree.has_subtree(self, subtree: Subtree) -> Bool {
  @pages().ends_by(subtree.top, subtree.last)
}

// The keys that a branch gives to one of its children, if its own end at `last`.
fn share_of(branch: Buffer, index: Int, last: Int) -> Span {
  Span {
    first: branch.key(index),
    last: if index + 1 == branch.count { last } else { branch.key(index + 1) - 1 },
  }
}

// A branch has to start just where its share does, since a refill makes that key a boundary.
fn check_fit(node: Buffer, share: Span) {
  (first, last) = (node.key(0), node.key(node.count - 1))
  if not (share.has(first) and share.has(last) and (node.is_leaf() or first == share.first)) {
    fail Damage.page(node.number)
  }
}

// Replaces the branch in `node`, whose keys end at `last`, with a child that fits its place.
// Returns where the child's keys end.
fn Tree.descend_to_change(edit self, index: Int, last: Int) -> Int {
  spec pages = (old self).pages()
  spec is_expected = (old self).is_ready()
    and holds(old @node, pages, old @node.number)
    and pages.ends_by(old @node.number, last)
    and old @node.level > 0
    and 0 <= index < old @node.count
  claim @has_only_read(old self)
  claim if is_expected {
    succeeds
      and holds(@node, pages, child_of((old @node).entries()[index]))
      and @node.level == old @node.level - 1
      and is_sorted(@node.entries())
      and pages.ends_by(@node.number, result)
  }

  proof if is_expected { snapshot.child_fits(pages, @node.number, last, index) }
  share = share_of(@node, index, last)
  @descend(index)
  check_fit(@node, share)
  share.last
}
