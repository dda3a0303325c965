// Dropping a range of records.
//
// A drop takes many changes, each of which leaves a sound tree with fewer of the range's records.
// It counts as one because its range is recorded first, and `start` finishes it before anything
// else can use the tree. The range is all that it needs to know, so it keeps no list of pages.
part of tree

// Damage ended a drop, which may have removed only some of its records.
pub data DropStopped { cause: Damage }

// How many records a drop of this range would remove.
pub fn Tree.would_drop(edit self, range: Span) -> Int {
  @count(range) - @count(range.overlap(@pager.keys_to_drop))
}

// How many records the leaves have in this range. It loads the same pages as a scan of it.
fn Tree.count(edit self, range: Span) -> Int {
  spec pages = (old self).pages()
  spec is_expected = (old self).is_ready()
  claim @has_only_read(old self)
  claim if is_expected {
    succeeds and (result > 0 or pages.has_no_records(range.first, range.last))
  }

  var count = 0, key = range.first, parent: Span? = none
  while range.has(key) {
    invariant @has_only_read(old self) and count >= 0 and key >= range.first
    invariant if is_expected { parent is none or @has_parent(parent, 0) }
    invariant if is_expected {
      count > 0 or pages.has_no_records(range.first, min(key - 1, range.last))
    }

    span = @seek(0, key, edit parent, :exact)
    proof if is_expected {
      snapshot.span_has_the_records(pages, @node.number, span.first, span.last)
    }

    (start, end) = @node.indexes_of(range)
    prove if is_expected { is_sorted(@node.entries()) }
    prove if is_expected and start == end { pages.has_no_records(key, min(span.last, range.last)) }
    count += end - start
    key = span.last.checked_add(1) else break
  }

  count
}

// The next run will find a tree, with the records of these pages apart from some in the range.
spec fn Tree.recovers_within(self, before: Snapshot, range: Span) -> Bool {
  @recovers_to_tree() and only_removes_from(range, before, @recovered())
}

// Removes the records in the range, and returns how many there were. That's committed when this
// returns.
pub fn Tree.drop(edit self, range: Span) -> Int {
  spec before = (old self).pages()
  spec is_expected = (old self).is_settled()

  // The range has no records, and every other record is as it was.
  claim if is_expected and succeeds { @is_settled() and drops(range, before, @pages()) }

  // If it's killed at any step, the next run ends up with that or with the records from before.
  // The only damage that it can find is a count of records that's too low.
  claim if is_expected and fails {
    fails DropStopped { cause: :counters }
      or (@recovers_to_tree()
        and (same_outcome(before, @recovered()) or drops(range, before, @recovered())))
  }

  // Counting checks each of the range's pages, before anything is removed.
  count = @count(range)
  if count > 0 {
    proof if is_expected {
      snapshot.flag_keeps_records(
        before,
        Snapshot { ..before, dropping: :keys(range) },
        @pager.shape,
      )
    }

    @pager.begin_drop(range, edit @node)
    @finish_drop()
  }

  count
}

fn Tree.finish_drop(edit self) {
  spec before = (old self).pages()
  spec is_expected = (old self).is_ready() and before.dropping is :keys(_)
  claim if is_expected and succeeds { @is_settled() and same_outcome(before, @pages()) }
  claim if is_expected and fails {
    fails DropStopped { cause: :counters }
      or (fails io.Error and @recovers_to_tree() and same_outcome(before, @recovered()))
  }

  @remove_range(@pager.read_drop()) catch Damage(cause) {
    // The damage is the failure to report. If the drop is left under way, it stops there again.
    @give_up_drop() catch _ {}
    fail DropStopped { cause }
  }

  proof if is_expected {
    snapshot.flag_keeps_records(@pages(), Snapshot { ..@pages(), dropping: :nothing }, @pager.shape)
  }

  @pager.end_drop(edit @node)
}

// A drop that can't be finished would keep every later command from the rest of the records.
fn Tree.give_up_drop(edit self) {
  // The damage may have been met in the middle of a change, which has to be settled first.
  @pager.start(edit @node)
  @pager.end_drop(edit @node)
}

spec fn Tree.has_cleared(self, before: Snapshot, range: Span) -> Bool {
  @is_ready()
    and only_removes_from(range, before, @pages())
    and @pages().has_no_records(range.first, range.last)
}

// The first leaf goes last. If it had to be refilled any sooner, it would take in all the others
// piece by piece, when each of them can be freed whole.
fn Tree.remove_range(edit self, range: Span) {
  spec before = (old self).pages()
  spec is_expected = (old self).is_ready()
  claim if is_expected and succeeds { @has_cleared(before, range) }
  claim if is_expected and fails {
    fails Damage.counters or (fails io.Error and @recovers_within(before, range))
  }

  // It takes no page for a node, and moves records between nodes only to refill one.
  claim never uses pager.Pager.allocate
  claim never uses divide except [Tree.refill_child]
  claim never uses Tree.refill_child except [Tree.clear_leaf]

  boundary = @seek_from_root(0, range.first).last
  if boundary < range.last { @sweep(Span { ..range, first: boundary + 1 }) }
  @sweep(Span { ..range, last: min(boundary, range.last) })
}

// Clears the range's leaves in order.
fn Tree.sweep(edit self, range: Span) {
  spec before = (old self).pages()
  spec is_expected = (old self).is_ready()
  claim if is_expected and succeeds { @has_cleared(before, range) }
  claim if is_expected and fails {
    fails Damage.counters or (fails io.Error and @recovers_within(before, range))
  }

  var key = range.first
  while range.has(key) {
    invariant if is_expected {
      @is_ready()
        and key >= range.first
        and only_removes_from(range, before, @pages())
        and @pages().has_no_records(range.first, min(key - 1, range.last))
    }

    span = @seek_from_root(0, key)
    proof if is_expected {
      snapshot.span_has_the_records(@pages(), @node.number, span.first, span.last)
    }

    spec earlier = @pages()
    is_clear = @clear_leaf(range)
    prove if is_expected { only_removes_from(range, earlier, @pages()) }
    prove if is_expected { only_removes_from(range, before, @pages()) }
    prove if is_expected {
      @pages().has_no_records(range.first, min(key - 1, range.last))
    }

    prove if is_expected and is_clear { @pages().has_no_records(key, min(span.last, range.last)) }
    if is_clear { key = span.last.checked_add(1) else return }
  }
}

// Makes at most one change toward removing the range's records from the leaf in `node`, whose
// parent is in `other`. Returns whether they're all gone.
fn Tree.clear_leaf(edit self, range: Span) -> Bool {
  spec before = (old self).pages()
  spec entries = before.entries(old @node.number)
  spec is_expected =
    (old self).is_ready() and (old self).has_child_of_other() and old @node.level == 0
  claim if is_expected and succeeds { @is_ready() and only_removes_from(range, before, @pages()) }
  claim if is_expected and succeeds and result {
    every key: Int {
      every value: List<u8> {
        not (range.has(key) and has_key(entries, key) and @pages().has_record(key, value))
      }
    }
  }

  claim if is_expected and fails {
    fails Damage.counters or (fails io.Error and @recovers_within(before, range))
  }

  (start, end) = @node.indexes_of(range)
  if start == end { return true }

  proof if is_expected {
    snapshot.key_leads_to_its_leaf(before, @node.number, start)
    if @node.number != before.root {
      snapshot.key_leads_to_its_parent(before, @other.number, @node.number, start)
    }
  }

  // A leaf that's wholly in the range is an entry for its parent to lose.
  is_whole = end - start == @node.count and @node.number != @pager.counters.root
  spare = if is_whole { @spare_entries(@other) } else { @spare_entries(@node) }
  if spare == 0 {
    (level, key) = (u8(if is_whole { 1 } else { 0 }), @node.key(start))
    parent = @look_for_refill(level, key)

    // A node is refilled only if it would be underfilled by removing a record in the range, or a
    // leaf that has no others. README.md calls this proved. It isn't a claim on the call, since the
    // prover can't follow one in generic code that `start` reaches.
    prove if is_expected {
      @pages().would_underfill(@pages().child_for(parent.top, key), level, key, @pager.shape)
        and range.has(key)
        and has_key(entries, key)
        and (level == 0 or every entry in entries { range.has(key_of(entry)) })
    }

    _ = @refill_child(parent, key)
    false
  } else if is_whole {
    @unlink(@other.child_index(@node.key(start)))
    true
  } else {
    @trim(start, min(end - start, spare))
    end - start <= spare
  }
}

// The next run will find a tree, with the records of these pages or with just these entries gone.
spec fn Tree.may_have_removed(self, entries: [List<u8>], before: Snapshot) -> Bool {
  @recovers_to_tree() and (@recovered() == before or removes(entries, before, @recovered()))
}

// Removes a run of records from the leaf in `node`.
fn Tree.trim(edit self, start: Int, count: Int) {
  require 0 <= start <= @node.count, 0 <= count <= @node.count - start
  spec before = (old self).pages()
  spec removed = (old @node).entries()[start..start + count]
  spec is_expected = (old self).is_ready()
    and holds(old @node, before, old @node.number)
    and old @node.level == 0
    and (old @node.number == before.root
      or old @node.count - count >= page.minimum(old @pager.shape, 0))
  claim if is_expected and succeeds { @is_ready() and removes(removed, before, @pages()) }
  claim if is_expected and fails {
    fails Damage.counters or (fails io.Error and @may_have_removed(removed, before))
  }

  @node.remove(start, count)
  proof if is_expected {
    snapshot.trim_removes_records(
      before,
      @pager.shape,
      @node.number,
      @node.page(),
      start,
      start + count,
    )
  }

  @commit_leaf(:trim, -count)
}

// Frees the leaf in `node`, which is this child of `other`. Its sibling takes over its keys, or
// becomes the root if it's the root's only other child.
fn Tree.unlink(edit self, index: Int) {
  spec before = (old self).pages()
  spec parent = old @other.number
  spec leaf = old @node.number
  spec is_expected = (old self).is_ready()
    and holds(old @node, before, leaf)
    and holds(old @other, before, parent)
    and before.level(parent) == 1
    and before.can_spare(parent, old @pager.shape)
    and 0 <= index < before.entries(parent).size
    and before.child(parent, index) == leaf
  claim if is_expected and succeeds {
    @is_ready() and removes(before.entries(leaf), before, @pages())
  }

  claim if is_expected and fails {
    fails Damage.counters or (fails io.Error and @may_have_removed(before.entries(leaf), before))
  }

  proof if is_expected { snapshot.children_are_nodes(before, parent) }
  var intent = @pager.begin(:unlink)
  intent.counters.records = Size.of(intent.counters.records - @node.count) else fail Damage.counters
  @pager.release(edit intent, edit @node)

  if @other.count == 2 {
    intent.counters.root = @other.child(1 - index)
    @pager.release(edit intent, edit @other)
  } else {
    lowest_key = @other.key(0)
    @other.remove(index)
    @other.set_key(0, lowest_key)
    @pager.stage(edit intent, edit @other)
  }

  proof if is_expected {
    after = @pager.file().planned(intent)
    prove has_distinct_steps(intent)
    prove after.page(parent) == @other.page()
    prove snapshot.differ_only_in(before, after, parent, leaf, leaf)
    if before.entries(parent).size == 2 {
      snapshot.collapse_removes_records(before, after, @pager.shape, index)
    } else {
      snapshot.unlink_removes_records(before, after, @pager.shape, parent, index)
    }
  }

  @pager.commit(intent, edit @node)
}
