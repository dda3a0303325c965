// Giving a record another key.
//
// Refills and splits come first, and change no record. Then one change takes the record out of its
// leaf and puts it in the new key's. So recovery has nothing more to know about a move, and the
// value only ever passes from one buffer to the other.
part of tree

pub type MoveResult = moved | missing | taken

// The move is committed when this returns. One that's refused writes nothing.
pub fn Tree.move(edit self, key: Int, new_key: Int) -> MoveResult {
  var refilled = no_page
  loop {
    _ = @seek_from_root(0, key)
    index = @node.find(key) else return :missing
    if new_key == key { return :moved }
    (source, can_spare) = (@node.number, @spare_entries(@node) > 0)

    _ = @seek_from_root(0, new_key)
    if @node.find(new_key) is not none { return :taken }
    if @node.number == source or (can_spare and not @node.is_full()) {
      @move_record(source, index, new_key)
      return :moved
    }

    // A refill may make room for the new key, or free a page for its split.
    if not can_spare {
      refilled = @refill_for_move(key, refilled)
    } else if @look_for_room(@pager.counters.root, new_key) is some(parent) {
      _ = @split_child(parent, new_key)
    } else {
      _ = @grow(new_key)
    }
  }
}

// Refills the highest node that would be underfilled if the key left its thin leaf, and returns the
// page that then has the key. `refilled` is what the call before returned.
fn Tree.refill_for_move(edit self, key: Int, refilled: PageNumber) -> PageNumber {
  parent = @look_for_refill(0, key)

  // Where a branch holds four children, merging two thin ones fills it. If the child that they were
  // merged for then borrowed from its new neighbor, the branch would stay full, and the new key
  // might split it. So that child keeps the sibling that it had, and merges with it.
  @load(parent)
  from_left = parent == refilled and @node.is_full() and @node.child_index(key) == 1
  if from_left { _ = @seek_from_root(@node.level - 1, @node.key(0)) }  // This checks that sibling.
  @refill_child(parent, key, from_left)
}

// Moves the source's record at this index to the leaf in `node`, which may be the same leaf.
fn Tree.move_record(edit self, source: PageNumber, index: Int, new_key: Int) {
  var intent = @pager.begin(:move)
  @pager.load_node(edit @other, source)
  is_same_leaf = source == @node.number
  if is_same_leaf { @node.remove(index) }
  @node.insert_record(@node.position(new_key), new_key, @other.value(index))
  @pager.stage(edit intent, edit @node)

  if not is_same_leaf {
    @other.remove(index)
    @pager.stage(edit intent, edit @other)
  }

  @pager.commit(intent, edit @node)
}
