// Loading a branch's child, and checking that it fits its place in the tree.
//
// An out-of-date image of a page is sound by itself, but its keys may now belong elsewhere. A split
// or a refill would spread them to its parent and its sibling, whose records could then be lost. So
// a change asks for an exact fit. A reader asks less, to get more out of a damaged file.
//
// These functions are inline so that each caller pays only for the fit that it asks for.
part of tree

// Each of these asks all that the one before does.
type Fit =
  | rough   // For a lookup: the node has the right level, and isn't underfilled.
  | within  // For a scan: its keys are in its span.
  | exact   // For a change or a check: a branch starts just where its span does.

// A node, and the keys that may be under it.
data Subtree { top: PageNumber, span: Span = Span {} }

spec fn Tree.has_subtree(self, subtree: Subtree) -> Bool {
  @pages().ends_by(subtree.top, subtree.span.last)
}

// One child of a branch that has this span.
inline fn child_at(branch: Buffer, index: Int, span: Span, fit: Fit) -> Subtree {
  // A scan also takes the first child's keys that are below its branch's first.
  first = if index == 0 and fit is :within { span.first } else { branch.key(index) }
  last = if index + 1 == branch.count { span.last } else { branch.key(index + 1) - 1 }
  Subtree { top: branch.child(index), span: Span { first, last } }
}

// A branch's first key matters to a change because a refill makes it a boundary.
inline fn check_keys(node: Buffer, span: Span, fit: Fit) {
  if fit is :rough { return }

  (first, last) = (node.key(0), node.key(node.count - 1))
  starts_right = fit is :within or node.is_leaf() or first == span.first
  if not (span.has(first) and span.has(last) and starts_right) { fail Damage.page(node.number) }
}

spec fn is_child(pages: Snapshot, shape: Shape, number: Int, level: Int) -> Bool {
  pages.is_tree(shape)
    and pages.is_node(number)
    and number != pages.root
    and pages.level(number) == level
}

// Checking the level means that every descent ends, even in a damaged file.
inline fn load_child<D: Device>(
  edit pager: Pager<D>,
  edit buffer: Buffer,
  child: Subtree,
  level: u8,
  fit: Fit,
) {
  claim pager.file() == (old pager).file()
  claim if pager.is_ideal_and_direct()
      and buffer.shape == pager.shape
      and is_child(pager.snapshot(), pager.shape, child.top, level)
      and (fit is :rough or pager.snapshot().fits(child.top, child.span.first, child.span.last)) {
    succeeds and holds(buffer, pager.snapshot(), child.top)
  }

  pager.load_node(edit buffer, child.top)
  if buffer.level != level or buffer.count < fill.minimum(buffer.capacity()) {
    fail Damage.page(child.top)
  }

  check_keys(buffer, child.span, fit)
}

// Replaces the branch in `node`, which has this span, with one of its children. Returns the child's
// span.
inline fn Tree.descend(edit self, index: Int, fit: Fit, span: Span = Span {}) -> Span {
  spec pages = (old self).pages()
  spec is_bounded = pages.ends_by(old @node.number, span.last)
  spec is_expected = (old self).is_ready()
    and holds(old @node, pages, old @node.number)
    and old @node.level > 0
    and 0 <= index < old @node.count
    and (fit is :rough or (fit is :exact and is_bounded))
  claim @has_only_read(old self)
  claim if is_expected {
    succeeds
      and holds(@node, pages, child_of((old @node).entries()[index]))
      and @node.level == old @node.level - 1
      and is_sorted(@node.entries())
      and (not is_bounded or pages.ends_by(@node.number, result.last))
  }

  proof if is_expected and is_bounded { snapshot.child_fits(pages, @node.number, span.last, index) }
  child = child_at(@node, index, span, fit)
  load_child(edit @pager, edit @node, child, @node.level - 1, fit)
  child.span
}
