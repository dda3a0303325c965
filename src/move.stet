// Giving a record another key.
//
// Refills and splits come first, and change no record. Then one change takes the record out of its
// leaf and puts it in the new key's. So recovery has nothing more to know about a move, and the
// value only ever passes from one buffer to the other.
part of tree

pub type MoveResult = moved | missing | taken

// The next run will find a tree, with the records of these pages apart from this move.
spec fn Tree.recovers_moved(self, before: Snapshot, key: Int, new_key: Int) -> Bool {
  @recovers_to_tree() and only_moves(key, new_key, before, @recovered())
}

// The move is committed when this returns. One that's refused writes nothing.
pub fn Tree.move(edit self, key: Int, new_key: Int) -> MoveResult {
  spec before = (old self).pages()
  spec is_expected = (old self).is_ready()
  spec is_allowed = before.is_taken(key) and (new_key == key or not before.is_taken(new_key))

  // It's refused just if the key has no record, or else the new key has another.
  claim if is_expected and succeeds {
    (result is :missing) == not before.is_taken(key) and (result is :moved) == is_allowed
  }

  // The record has the new key and the same value, and every other record is as it was.
  claim if is_expected and succeeds and is_allowed {
    @is_ready() and only_moves(key, new_key, before, @pages())
  }

  // One that's refused, or that goes nowhere, leaves every byte of the file as it was.
  claim if is_expected and (not is_allowed or new_key == key) {
    succeeds and @has_only_read(old self)
  }

  // If it's killed at any step, recovery gives the move or the records from before.
  claim if is_expected and fails {
    not fails Damage.page(_) and (@recovers_as(before) or @recovers_moved(before, key, new_key))
  }

  // Entries go from one node to another only in the splits and refills below.
  claim never uses divide except [Tree.split_for_move, Tree.refill_for_move]

  var refilled = no_page
  loop {
    invariant if is_expected {
      @is_ready()
        and same_records(before, @pages())
        and (@has_only_read(old self) or (is_allowed and new_key != key))
    }

    index = @seek_record(key) else return :missing
    if new_key == key { return :moved }
    (source, can_spare) = (@node.number, @spare_entries(@node) > 0)

    if @seek_record(new_key) is not none { return :taken }
    if @node.number == source or (can_spare and not @node.is_full()) {
      @move_record(source, index, new_key)
      return :moved
    }

    // A refill may make room for the new key, or free a page for its split.
    if can_spare { @split_for_move(new_key) } else { refilled = @refill_for_move(key, refilled) }
  }
}

// Loads the key's leaf, and returns the key's index there. It checks that each node fits its place.
fn Tree.seek_record(edit self, key: Int) -> Int? {
  spec pages = (old self).pages()
  spec is_expected = (old self).is_ready()
  claim @has_only_read(old self)
  claim if is_expected {
    succeeds
      and @is_at_leaf_of(key)
      and (result is not none) == pages.is_taken(key)
      and (result is not none) == has_key(@node.entries(), key)
  }

  claim if succeeds and result is some(index) {
    0 <= index < @node.count and key_of(@node.entries()[index]) == key
  }

  proof if is_expected { snapshot.root_is_highest(pages) }
  span = @seek_from_root(0, key)
  proof if is_expected {
    snapshot.span_leads_to_node(pages, @node.number, span.first, span.last)
    snapshot.search_ends_at_the_record(pages, @node.number, key)
    prove is_sorted(@node.entries())
    prove every entry in @node.entries() {
      key_of(entry) != key or pages.has_record(key, value_of(entry))
    }
  }

  @node.find(key)
}

// Splits the highest node that would overflow if the key joined its full leaf, which is in `node`.
fn Tree.split_for_move(edit self, key: Int) {
  spec before = (old self).pages()
  spec is_expected = (old self).is_at_leaf_of(key)
    and (old @node).is_full()
    and not has_key((old @node).entries(), key)
  claim if is_expected and succeeds { @is_ready() and same_records(before, @pages()) }
  claim if is_expected and fails { not fails Damage.page(_) and @recovers_as(before) }

  // A node is split only if it would overflow.
  claim never uses divide except [Tree.stage_halves]
  claim before Tree<D>.stage_halves(tree, _, _) {
    if is_expected { tree.would_overflow(tree.node.number, key) }
  }

  proof if is_expected {
    snapshot.search_starts_at_root(before, key)
    snapshot.searches_agree(before, @node.number, key)
  }

  lowest_with_room = @look_for_room(@pager.counters.root, key)
  prove if is_expected {
    @node.number == old @node.number and @would_overflow(@node.number, key)
  }

  _ = if lowest_with_room is some(parent) { @split_child(parent, key) } else { @grow(key) }
}

// Refills the highest node that would be underfilled if the key left its thin leaf, and returns the
// page that then has the key. `refilled` is what the call before returned.
fn Tree.refill_for_move(edit self, key: Int, refilled: PageNumber) -> PageNumber {
  spec before = (old self).pages()
  spec is_expected = (old self).is_ready() and any thin in 1..before.pages.size {
    before.leads_to(thin, key)
      and before.level(thin) == 0
      and not before.can_spare(thin, old @pager.shape)
      and has_key(before.entries(thin), key)
  }

  claim if is_expected and succeeds { @is_ready() and same_records(before, @pages()) }
  claim if is_expected and fails { fails io.Error and @recovers_as(before) }

  // A node is refilled only if it would be underfilled.
  claim never uses divide except [Tree.refill_child]
  claim before Tree<D>.refill_child(tree, parent, sought, _) {
    if is_expected {
      sought == key
        and tree.pages().leads_to(parent.top, key)
        and tree.pages()
          .would_underfill(tree.pages().child_for(parent.top, key), 0, key, tree.pager.shape)
    }
  }

  parent = @look_for_refill(0, key)

  // Where a branch holds four children, merging two thin ones fills it. If the child that they were
  // merged for then borrowed from its new neighbor, the branch would stay full, and the new key
  // might split it. So that child keeps the sibling that it had, and merges with it.
  @load(parent.top)
  from_left = parent.top == refilled and @node.is_full() and @node.child_index(key) == 1
  @refill_child(parent, key, from_left).top
}

// Moves the source's record at this index to the leaf in `node`, which may be the same leaf.
fn Tree.move_record(edit self, source: PageNumber, index: Int, new_key: Int) {
  spec before = (old self).pages()
  spec target = old @node.number
  spec key = key_of(before.entries(source).get(index) else [])
  spec is_expected = (old self).is_at_leaf_of(new_key)
    and not has_key(before.entries(target), new_key)
    and before.is_leaf(source)
    and 0 <= index < before.entries(source).size
    and (source == target or before.can_spare(source, old @pager.shape))
  claim if is_expected and succeeds { @is_ready() and only_moves(key, new_key, before, @pages()) }
  claim if is_expected and fails {
    fails io.Error and (@recovers_as(before) or @recovers_moved(before, key, new_key))
  }

  var intent = @pager.begin(:move)
  @pager.load_node(edit @other, source)
  is_same_leaf = source == @node.number
  if is_same_leaf { @node.remove(index) }
  spec others = @node.entries()
  spec value = value_of(before.entries(source).get(index) else [])
  prove if is_expected { is_sorted(others) and not has_key(others, new_key) }
  prove if is_expected {
    every entry in others { length_of(entry) <= @pager.shape.value_size }
  }

  prove if is_expected {
    length_of(@other.entries()[index]) <= @pager.shape.value_size
  }

  @node.insert_record(@node.position(new_key), new_key, @other.value(index))
  prove if is_expected { @node.page().is_sound(target, @pager.shape) }
  prove if is_expected { page.leaf_only_sets(new_key, value, others, @node.entries()) }
  @pager.stage(edit intent, edit @node)

  if not is_same_leaf {
    @other.remove(index)
    @pager.stage(edit intent, edit @other)
  }

  proof if is_expected {
    after = @pager.file().planned(intent)
    prove has_distinct_steps(intent)
    if is_same_leaf {
      prove after == before.with_page(target, @node.page())
      snapshot.rekey_moves_record(before, @pager.shape, target, index, @node.page(), new_key)
    } else {
      prove after == before.with_page(target, @node.page()).with_page(source, @other.page())
      snapshot.transfer_moves_record(
        before,
        @pager.shape,
        source,
        index,
        @other.page(),
        target,
        @node.page(),
        new_key,
      )
    }
  }

  @pager.commit(intent, edit @node)
}
