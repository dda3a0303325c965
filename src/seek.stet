// Finding a key's node of some level, with the keys that it may hold and with its parent at hand.
part of tree

// Loads the key's node of this level for a change, and returns its span.
fn Tree.seek_from_root(edit self, level: u8, key: Int) -> Span {
  spec pages = (old self).pages()
  claim @has_only_read(old self)
  claim if (old self).is_ready() and pages.level(pages.root) >= level {
    succeeds and @is_in_span(result, key) and @node.level == level and @has_child_of_other()
  }

  var parent: Span? = none
  @seek(level, key, edit parent, :exact)
}

// `node` has the root, or else a child of the node in `other`.
spec fn Tree.has_child_of_other(self) -> Bool {
  pages = @pages()
  holds(@node, pages, @node.number)
    and (@node.number == pages.root
      or (holds(@other, pages, @other.number)
        and @other.level == @node.level + 1
        and any link in @other.entries() { child_of(link) == @node.number }))
}

// `node` has the node with this span, and the key is in it.
spec fn Tree.is_in_span(self, span: Span, key: Int) -> Bool {
  holds(@node, @pages(), @node.number)
    and @pages().has_span(@node.number, span.first, span.last)
    and span.has(key)
}

// `other` has a node with this span, whose children are at this level.
spec fn Tree.has_parent(self, parent: Span?, level: Int) -> Bool {
  parent is some(span)
    and holds(@other, @pages(), @other.number)
    and @pages().has_span(@other.number, span.first, span.last)
    and @other.level == level + 1
}

// The node in `node` is the root, or else the key's child of the one in `other`.
spec fn Tree.has_come_from(self, parent: Span?, key: Int) -> Bool {
  @node.number == @pages().root
    or (@has_parent(parent, @node.level) and @pages().child_for(@other.number, key) == @node.number)
}

// Loads the key's node of this level, and returns its span. Unless that's the root, it leaves the
// node's parent in `other`, and that one's span in `parent`, where the next call can start from it.
fn Tree.seek(edit self, level: u8, key: Int, edit parent: Span?, fit: Fit) -> Span {
  spec pages = (old self).pages()
  spec is_expected = (old self).is_ready()
    and pages.level(pages.root) >= level
    and (old parent is none or (old self).has_parent(old parent, level))
  claim @has_only_read(old self)
  claim if is_expected {
    succeeds and @is_in_span(result, key) and @node.level == level
  }

  claim if is_expected and succeeds {
    @has_come_from(parent, key) and (parent is none or @has_parent(parent, level))
  }

  var span = Span {}
  if parent is some(parent_span) and parent_span.has(key) {
    span = @enter_child(parent_span, key, fit)
  } else {
    @load(@pager.counters.root)
    proof if is_expected { snapshot.root_spans_every_key(pages) }
  }

  while @node.level > level {
    invariant @has_only_read(old self)
    invariant if is_expected {
      @is_in_span(span, key) and @node.level >= level and @has_come_from(parent, key)
    }

    invariant if is_expected and @node.level == level {
      parent is none or @has_parent(parent, level)
    }

    swap(edit @node, edit @other)
    parent = span
    span = @enter_child(span, key, fit)
  }

  span
}

// Loads the child of `other` that the key belongs under, and returns its span.
fn Tree.enter_child(edit self, parent: Span, key: Int, fit: Fit) -> Span {
  spec pages = (old self).pages()
  spec is_expected = (old self).is_ready()
    and (old self).has_parent(parent, Int(old @other.level) - 1)
    and old @other.level > 0
    and parent.has(key)
  claim @has_only_read(old self) and identical(@other, old @other)
  claim if is_expected {
    succeeds
      and @is_in_span(result, key)
      and @node.number == pages.child_for(@other.number, key)
      and @node.level == @other.level - 1
  }

  index = @other.child_index(key)
  child = child_at(@other, index, parent, fit)
  proof if is_expected {
    prove is_sorted(@other.entries())
    snapshot.children_are_nodes(pages, @other.number)
    snapshot.child_has_its_share(pages, @other.number, parent.first, parent.last, index)
    snapshot.span_leads_to_node(pages, child.top, child.span.first, child.span.last)
    snapshot.span_bounds_node(pages, @other.number, parent.first, parent.last)
    snapshot.child_fits(pages, @other.number, parent.last, index)
  }

  load_child(edit @pager, edit @node, child, @other.level - 1, fit)
  child.span
}
