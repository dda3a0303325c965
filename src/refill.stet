// Refilling the nodes that a delete, a move or a drop would underfill.
part of tree

// How many entries this node can lose without being underfilled.
fn Tree.spare_entries(self, node: Buffer) -> Int {
  node.count - if node.number == @pager.counters.root { 0 } else { fill.minimum(node.capacity()) }
}

// The safe node is the one in `node`, or else its child is underfilled just if that one loses an
// entry.
spec fn Tree.has_found_safe_node(self, safe: Int, level: Int, key: Int) -> Bool {
  (pages, shape) = (@pages(), @pager.shape)
  if safe == @node.number { return pages.can_spare(safe, shape) }

  @can_refill_under(safe, key)
    and pages.level(safe) > @node.level
    and pages.would_underfill(pages.child_for(safe, key), level, key, shape)
      == pages.would_lose_entry(@node.number, level, key, shape)
}

spec fn Tree.can_refill_under(self, parent: Int, key: Int) -> Bool {
  (pages, shape) = (@pages(), @pager.shape)
  pages.leads_to(parent, key)
    and pages.level(parent) > 0
    and not pages.can_spare(pages.child_for(parent, key), shape)
    and (pages.can_spare(parent, shape) or not pages.would_merge_child(parent, key, shape))
}

// Descends to the key's node of this level, which is to lose an entry, and returns the lowest node
// on the way that this can't underfill. That's one with an entry to spare, or one that won't lose
// any because its thin child can borrow. It starts at the root, or a node with an entry to spare.
fn Tree.look_for_safe_node(edit self, start: Subtree, level: u8, key: Int) -> Subtree {
  spec pages = (old self).pages()
  spec shape = old @pager.shape
  spec is_expected = (old self).is_ready()
    and (old self).has_subtree(start)
    and pages.leads_to(start.top, key)
    and pages.can_spare(start.top, shape)
    and pages.level(start.top) >= level
  claim @has_only_read(old self)
  claim if is_expected {
    succeeds
      and @is_on_way_to(key)
      and @node.level == level
      and is_sorted(@node.entries())
      and @has_found_safe_node(result.top, level, key)
      and @has_subtree(result)
  }

  var lowest = start, span = start.span
  @load(start.top)
  while @node.level > level {
    invariant @has_only_read(old self)
    invariant if is_expected {
      @is_on_way_to(key)
        and is_sorted(@node.entries())
        and @node.level >= level
        and @has_found_safe_node(lowest.top, level, key)
    }

    invariant if is_expected {
      @has_subtree(lowest) and pages.ends_by(@node.number, span.last)
    }

    proof if is_expected {
      snapshot.search_goes_down(pages, @node.number, key)
      snapshot.children_are_nodes(pages, @node.number)
    }

    parent = Subtree { top: @node.number, span }
    index = @node.child_index(key)
    sibling = Subtree { top: @node.child(sibling_index(@node, index)) }
    span = @descend(index, :exact, span)

    if not @node.is_thin() {
      lowest = Subtree { top: @node.number, span }
    } else if lowest.top != parent.top {
      // This only counts its entries. A refill checks its keys before it takes any.
      load_child(edit @pager, edit @other, sibling, @node.level, :rough)
      if not fill.merges(@other.capacity(), @other.count) { lowest = parent }
    }
  }

  lowest
}

// The key's node of this level is thin, and about to lose an entry. Returns the parent of the
// highest node which that would underfill.
fn Tree.look_for_refill(edit self, level: u8, key: Int) -> Subtree {
  spec before = (old self).pages()
  spec is_expected = (old self).is_ready() and any thin in 1..before.pages.size {
    before.leads_to(thin, key)
      and before.level(thin) == level
      and not before.can_spare(thin, old @pager.shape)
      and (level > 0 or has_key(before.entries(thin), key))
  }

  claim @has_only_read(old self)
  claim if is_expected {
    succeeds
      and @has_subtree(result)
      and @can_refill_under(result.top, key)
      and before.would_underfill(before.child_for(result.top, key), level, key, @pager.shape)
  }

  proof if is_expected {
    snapshot.search_starts_at_root(before, key)
    snapshot.root_is_highest(before)
    snapshot.every_node_ends(before, before.root)
  }

  parent = @look_for_safe_node(Subtree { top: @pager.counters.root }, level, key)
  prove if is_expected {
    every thin in 1..before.pages.size {
      if before.leads_to(thin, key) and before.level(thin) == level { thin == @node.number }
    }
  } by {
    snapshot.searches_agree(before, @node.number, key)
  }

  parent
}

// The neighbor that a thin child is refilled from.
fn sibling_index(parent: Buffer, index: Int) -> Int {
  if index + 1 < parent.count { index + 1 } else { index - 1 }
}

// Refills the thin child that the key belongs under, and returns the node that then has the key.
// `from_left` has it use the child before, in place of its usual sibling.
fn Tree.refill_child(edit self, subtree: Subtree, key: Int, from_left: Bool = false) -> Subtree {
  spec before = (old self).pages()
  spec is_expected = (old self).is_ready()
    and (old self).has_subtree(subtree)
    and (old self).can_refill_under(subtree.top, key)
    and (not from_left or before.can_spare(subtree.top, old @pager.shape))
  claim if is_expected and succeeds {
    @is_ready()
      and same_records(before, @pages())
      and @pages().leads_to(result.top, key)
      and @pages().can_spare(result.top, @pager.shape)
  }

  claim if is_expected and succeeds { @has_subtree(result) }
  claim if is_expected and fails { fails io.Error and @recovers_as(before) }

  parent = subtree.top
  proof if is_expected { snapshot.children_are_nodes(before, parent) }
  @load(parent)
  index = @node.child_index(key)
  right_index = if from_left { index } else { max(index, sibling_index(@node, index)) }
  is_last_pair = parent == @pager.counters.root and @node.count == 2

  proof if is_expected {
    snapshot.child_fits(before, parent, subtree.span.last, right_index)
  }

  (left, right) = (@node.child(right_index - 1), child_at(@node, right_index, subtree.span, :exact))
  first = @descend(right_index - 1, :exact, subtree.span).first
  last = right.span.last
  load_child(edit @pager, edit @other, right, @node.level, :exact)
  is_left_thin = index < right_index
  prove if is_expected { @has_siblings(parent, right_index) }

  total = @node.count + @other.count
  sibling_count = if is_left_thin { @other.count } else { @node.count }
  refilled = fill.refilled_count(@node.capacity(), sibling_count)
  if refilled < total {
    boundary = @borrow(parent, right_index, if is_left_thin { refilled } else { total - refilled })
    proof if is_expected {
      snapshot.borrower_keeps_key(before, @pages(), @pager.shape, parent, right_index, key)
      snapshot.borrow_keeps_end(before, @pages(), @pager.shape, parent, right_index, last)
    }

    if is_left_thin {
      return Subtree { top: left, span: Span { first, last: boundary - 1 } }
    }

    return Subtree { top: right.top, span: Span { first: boundary, last } }
  }

  prove if is_expected {
    (from_left or before.would_merge_child(parent, key, @pager.shape))
      and before.can_spare(parent, @pager.shape)
  }

  prove if is_expected { is_last_pair or before.entries(parent).size > 2 }
  if is_last_pair {
    @shrink()
    proof if is_expected {
      snapshot.search_starts_at_root(@pages(), key)
      snapshot.every_node_ends(@pages(), left)
    }

    return Subtree { top: left }
  }

  @merge(parent, right_index)
  proof if is_expected {
    snapshot.merged_node_has_key(before, @pages(), parent, right_index, key)
    snapshot.merge_keeps_end(before, @pages(), parent, right_index, last)
  }

  Subtree { top: left, span: Span { first, last } }
}

// The three ways to refill start with the left sibling in `node` and the right one in `other`.
spec fn Tree.has_siblings(self, parent: Int, right_index: Int) -> Bool {
  pages = @pages()
  @is_ready()
    and pages.is_node(parent)
    and pages.level(parent) != 0
    and 1 <= right_index < pages.entries(parent).size
    and holds(@node, pages, pages.child(parent, right_index - 1))
    and holds(@other, pages, pages.child(parent, right_index))
}

// Shares out the siblings' entries, and moves the boundary between them in their parent. Returns
// that boundary.
fn Tree.borrow(edit self, parent: PageNumber, right_index: Int, left_count: Int) -> Int {
  spec before = (old self).pages()
  spec minimum = page.minimum(old @pager.shape, old @node.level)
  spec is_expected = (old self).has_siblings(parent, right_index)
    and minimum <= left_count <= old @node.count + old @other.count - minimum
  claim if is_expected and succeeds {
    @is_ready()
      and same_records(before, @pages())
      and snapshot.is_borrow(before, @pages(), @pager.shape, parent, right_index)
      and @pages().entries(old @node.number).size == left_count
      and result == @pages().page(old @other.number).first_key()
  }

  claim if is_expected and fails { fails io.Error and @recovers_as(before) }

  proof if is_expected { snapshot.siblings_differ(before, parent, right_index) }
  var intent = @pager.begin(:borrow)
  divide(edit @node, edit @other, left_count)
  @pager.stage(edit intent, edit @node)
  @pager.stage(edit intent, edit @other)

  boundary = @other.key(0)
  @load(parent)
  @node.set_key(right_index, boundary)
  @pager.stage(edit intent, edit @node)
  proof if is_expected {
    after = @pager.file().planned(intent)
    prove has_distinct_steps(intent)
    prove after.page(parent) == @node.page()
    prove snapshot.differ_only_in(before, after, parent, old @node.number, @other.number)
    snapshot.borrow_keeps_records(before, after, @pager.shape, parent, right_index)
  }

  @pager.commit(intent, edit @node)
  boundary
}

// Joins the siblings, and removes the right one from their parent.
fn Tree.merge(edit self, parent: PageNumber, right_index: Int) {
  spec before = (old self).pages()
  spec is_expected = (old self).has_siblings(parent, right_index)
    and before.can_spare(parent, old @pager.shape)
    and before.entries(parent).size > 2
  claim if is_expected and succeeds {
    @is_ready()
      and same_records(before, @pages())
      and snapshot.is_merge(before, @pages(), parent, right_index)
  }

  claim if is_expected and fails { fails io.Error and @recovers_as(before) }

  proof if is_expected { snapshot.siblings_differ(before, parent, right_index) }
  var intent = @pager.begin(:merge)
  @stage_joined(edit intent)

  @load(parent)
  @node.remove(right_index)
  @pager.stage(edit intent, edit @node)
  proof if is_expected {
    after = @pager.file().planned(intent)
    prove has_distinct_steps(intent)
    prove after.page(parent) == @node.page()
    prove snapshot.differ_only_in(before, after, parent, old @node.number, @other.number)
    snapshot.merge_keeps_records(before, after, @pager.shape, parent, right_index)
  }

  @pager.commit(intent, edit @node)
}

// Joins the root's only two children, which take its place.
fn Tree.shrink(edit self) {
  spec before = (old self).pages()
  spec is_expected =
    (old self).has_siblings(before.root, 1) and before.entries(before.root).size == 2
  claim if is_expected and succeeds {
    @is_ready() and same_records(before, @pages()) and @pages().root == old @node.number
  }

  claim if is_expected and fails { fails io.Error and @recovers_as(before) }

  proof if is_expected { snapshot.siblings_differ(before, before.root, 1) }
  var intent = @pager.begin(:shrink)
  @stage_joined(edit intent)

  @other.reset(intent.counters.root, 0)
  @pager.release(edit intent, edit @other)
  intent.counters.root = @node.number
  proof if is_expected {
    after = @pager.file().planned(intent)
    prove has_distinct_steps(intent)
    prove after.page(before.root) == @other.page()
    prove snapshot.differ_only_in(before, after, before.root, @node.number, old @other.number)
    snapshot.shrink_keeps_records(before, after, @pager.shape)
  }

  @pager.commit(intent, edit @node)
}

fn Tree.stage_joined(edit self, edit intent: header.Intent) {
  divide(edit @node, edit @other, @node.count + @other.count)
  @pager.stage(edit intent, edit @node)
  @pager.release(edit intent, edit @other)
}
