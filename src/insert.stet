// Storing a record, and splitting the nodes that it would overflow.
part of tree

pub data ValueTooLong { limit: Int }

// The two pages that a full node became, and the lowest key of the right one.
data Halves { left: PageNumber, right: PageNumber, separator: Int }

fn Halves.page_for(self, key: Int) -> PageNumber {
  if key < @separator { @left } else { @right }
}

spec fn Tree.would_overflow(self, number: Int, key: Int) -> Bool {
  @pages().leads_to(number, key) and @pages().would_overflow(number, key, @pager.shape)
}

// Adds the record, or replaces the key's value. It's committed when this returns.
pub fn Tree.put(edit self, key: Int, value: [u8]) {
  spec before = (old self).pages()
  spec is_expected = (old self).is_ready()

  // The key has this value, and every other record is as it was.
  claim if is_expected and succeeds { @is_ready() and only_sets(key, value, before, @pages()) }

  // If it's killed at any step, recovery gives that or the records from before.
  claim if is_expected and fails {
    not fails Damage.page(_) and (@recovers_as(before) or @recovers_with(before, key, value))
  }

  // A node is split only if it would overflow.
  claim never uses divide except [Tree.stage_halves]
  claim before Tree<D>.stage_halves(tree, _, _) {
    if is_expected { tree.would_overflow(tree.node.number, key) }
  }

  limit = @pager.shape.value_size
  if value.size > limit { fail ValueTooLong { limit } }

  var top = @pager.counters.root
  loop {
    invariant if is_expected {
      @is_ready() and same_records(before, @pages()) and @pages().leads_to(top, key)
    }

    invariant if is_expected {
      top == @pages().root or not @pages().is_full(top, @pager.shape)
    }

    lowest_with_room = @look_for_room(top, key)
    if @node.find(key) is some(index) { return @replace_value(index, value) }
    if not @node.is_full() { break }
    top = if lowest_with_room is some(parent) { @split_child(parent, key) } else { @grow(key) }
  }

  @add_record(key, value)
}

fn Tree.add_record(edit self, key: Int, value: [u8]) {
  spec before = (old self).pages()
  spec is_expected = (old self).is_at_leaf_of(key) and not has_key((old @node).entries(), key)
  claim if is_expected and succeeds { @is_ready() and only_sets(key, value, before, @pages()) }
  claim if is_expected and fails {
    not fails Damage.page(_) and (@recovers_as(before) or @recovers_with(before, key, value))
  }

  @node.insert_record(@node.position(key), key, value)
  proof if is_expected {
    snapshot.edit_sets_one_record(before, @pager.shape, @node.number, @node.page(), key, value)
  }

  @commit_leaf(:put, 1)
}

// If the node in `node` overflows, so do all those above it, up to the lowest with room.
spec fn Tree.overflows_together(self, top: Int, lowest_with_room: PageNumber?, key: Int) -> Bool {
  highest = if lowest_with_room is some(parent) { @pages().child_for(parent, key) } else { top }
  @would_overflow(highest, key) == @would_overflow(@node.number, key)
}

// Descends to the key's leaf, and returns the lowest branch on the way that isn't full.
fn Tree.look_for_room(edit self, top: PageNumber, key: Int) -> PageNumber? {
  spec pages = (old self).pages()
  spec is_expected = (old self).is_ready() and pages.leads_to(top, key)
  claim @has_only_read(old self)
  claim if is_expected {
    succeeds and @is_at_leaf_of(key) and is_sorted(@node.entries())
  }

  claim if is_expected and succeeds and result is some(parent) {
    pages.leads_to(parent, key) and pages.level(parent) != 0
  }

  claim if is_expected and succeeds { @overflows_together(top, result, key) }

  // If `top` isn't the root, the pass from the root has checked that these nodes end in time.
  var lowest: PageNumber? = none, span = Span {}
  proof if is_expected { snapshot.every_node_ends(pages, top) }
  @load(top)
  while not @node.is_leaf() {
    invariant @has_only_read(old self)
    invariant if is_expected { @is_on_way_to(key) and is_sorted(@node.entries()) }
    invariant if is_expected and lowest is some(parent) {
      pages.leads_to(parent, key) and pages.level(parent) != 0
    }

    invariant if is_expected { @overflows_together(top, lowest, key) }
    invariant if is_expected { pages.ends_by(@node.number, span.last) }

    if not @node.is_full() { lowest = @node.number }
    proof if is_expected { snapshot.search_goes_down(pages, @node.number, key) }
    span = @descend(@node.child_index(key), :exact, span)
  }

  lowest
}

fn Tree.replace_value(edit self, index: Int, value: [u8]) {
  spec before = (old self).pages()
  spec key = key_of((old @node).entries().get(index) else [])
  spec is_expected = (old self).is_at_leaf_of(key) and 0 <= index < old @node.count
  claim if is_expected and succeeds { @is_ready() and only_sets(key, value, before, @pages()) }
  claim if is_expected and fails {
    not fails Damage.page(_) and (@recovers_as(before) or @recovers_with(before, key, value))
  }

  proof if is_expected {
    snapshot.search_ends_at_the_record(before, @node.number, key)
  }

  // Recovery tells a page's old image from its new one by the checksum, so they have to differ.
  if @node.value(index) == value { return }

  @node.set_value(index, value)
  proof if is_expected {
    snapshot.edit_sets_one_record(before, @pager.shape, @node.number, @node.page(), key, value)
  }

  @commit_leaf(:put, 0)
}

// Splits the full child that the key belongs under, and returns the half that it then belongs in.
fn Tree.split_child(edit self, parent: PageNumber, key: Int) -> PageNumber {
  spec before = (old self).pages()
  spec is_expected =
    (old self).is_ready() and before.leads_to(parent, key) and before.level(parent) != 0
  claim if is_expected and succeeds {
    @is_ready() and same_records(before, @pages()) and @pages().leads_to(result, key)
  }

  claim if is_expected and fails { not fails Damage.page(_) and @recovers_as(before) }
  claim if is_expected and succeeds { not @pages().is_full(result, @pager.shape) }
  claim before Tree<D>.stage_halves(tree, _, _) {
    if is_expected {
      tree.has_only_read(old self) and tree.node.number == before.child_for(parent, key)
    }
  }

  var intent = @pager.begin(:split)
  @load(parent)
  index = @node.child_index(key)
  _ = @descend(index, :rough)  // `look_for_room` has just checked its keys.
  halves = @stage_halves(edit intent, key)

  // The halves needed both buffers, so the parent has to be loaded again.
  @load(parent)
  @node.insert_child(index + 1, halves.separator, halves.right)
  @pager.stage(edit intent, edit @node)
  proof if is_expected {
    snapshot.children_are_nodes(before, parent)
    after = @pager.file().planned(intent)
    prove has_distinct_steps(intent)
    prove after.page(parent) == @node.page()
    prove snapshot.differ_only_in(before, after, parent, halves.left, halves.right)
    snapshot.split_keeps_records(before, after, @pager.shape, parent, key)
  }

  @pager.commit(intent, edit @node)
  halves.page_for(key)
}

// Splits the full root under a new one, and returns the half that the key belongs in.
fn Tree.grow(edit self, key: Int) -> PageNumber {
  spec before = (old self).pages()
  spec is_expected = (old self).is_ready()
  claim if is_expected and succeeds {
    @is_ready() and same_records(before, @pages()) and @pages().leads_to(result, key)
  }

  claim if is_expected and fails { not fails Damage.page(_) and @recovers_as(before) }
  claim if is_expected and succeeds { not @pages().is_full(result, @pager.shape) }
  claim before Tree<D>.stage_halves(tree, _, _) {
    if is_expected {
      tree.has_only_read(old self) and tree.node.number == before.root
    }
  }

  var intent = @pager.begin(:grow)
  @load(intent.counters.root)
  halves = @stage_halves(edit intent, key)

  proof if is_expected { snapshot.supply_has_two_pages(before) }
  @pager.allocate(edit intent, edit @node, @node.level + 1)
  prove if is_expected {
    @node.number == before.supply().rest(before).next()
      and supply_of(intent) == before.supply().rest(before).rest(before)
  }

  @node.insert_child(0, Int.min_value(), halves.left)
  @node.insert_child(1, halves.separator, halves.right)
  intent.counters.root = @node.number
  @pager.stage(edit intent, edit @node)
  proof if is_expected {
    after = @pager.file().planned(intent)
    prove has_distinct_steps(intent)
    prove after.page(after.root) == @node.page()
    prove snapshot.differ_only_in(before, after, after.root, halves.left, halves.right)
    snapshot.growth_keeps_records(before, after, @pager.shape, key)
  }

  @pager.commit(intent, edit @node)
  halves.page_for(key)
}

spec fn supply_of(intent: header.Intent) -> snapshot.Supply {
  snapshot.Supply { first_free: intent.counters.first_free, end: intent.counters.page_count + 1 }
}

// Moves the upper part of `node` to a new page, and stages both.
fn Tree.stage_halves(edit self, edit intent: header.Intent, key: Int) -> Halves {
  require @node.is_full()
  spec before = (old self).pages()
  spec left = old @node.number
  spec is_expected = (old self).is_ready()
    and holds(old @node, before, left)
    and old intent == (old @pager).begin(old intent.kind)
  claim if is_expected { @is_ready() and @pages() == before and not fails Damage }
  claim if is_expected and succeeds {
    (lower, upper) = (@pager.file().staged(intent, 0), @pager.file().staged(intent, 1))
    @pager.is_drafting(intent)
      and intent.step_count == 2
      and intent.counters.root == before.root
      and intent.counters.is_dropping == @pager.counters.is_dropping
      and result.left == intent.steps[0].page == left
      and result.right == intent.steps[1].page == before.supply().next()
      and not before.is_node(result.right)
      and supply_of(intent) == before.supply().rest(before)
      and snapshot.are_halves(lower, upper, @pager.shape, before.level(left), before.entries(left))
      and max(lower.entries.size, upper.entries.size)
        < page.capacity(@pager.shape, before.level(left))
      and result.separator == upper.first_key()
      and @node.level == before.level(left)
  }

  is_append = key >= @node.key(@node.count - 1)
  @pager.allocate(edit intent, edit @other, @node.level)
  divide(edit @node, edit @other, fill.split_point(@node.capacity(), is_append))
  @pager.stage(edit intent, edit @node)
  @pager.stage(edit intent, edit @other)
  Halves { left: @node.number, right: @other.number, separator: @other.key(0) }
}
