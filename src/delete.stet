// Deleting a record.
part of tree

// Returns whether the key was there. The deletion is committed when this returns.
pub fn Tree.delete(edit self, key: Int) -> Bool {
  spec before = (old self).pages()
  spec is_expected = (old self).is_ready()

  // The key has no record, and every other record is as it was.
  claim if is_expected and succeeds { @is_ready() and only_sets(key, none, before, @pages()) }
  claim if is_expected and succeeds {
    result == any value: List<u8> { before.has_record(key, value) }
  }

  // If it's killed at any step, recovery gives that or the records from before.
  claim if is_expected and fails {
    not fails Damage.page(_) and (@recovers_as(before) or @recovers_with(before, key, none))
  }

  // A node is refilled only if it would be underfilled.
  claim never uses divide except [Tree.refill_child]
  claim before Tree<D>.refill_child(tree, parent, sought, _) {
    if is_expected {
      sought == key
        and tree.pages().leads_to(parent.top, key)
        and tree.pages()
          .would_underfill(tree.pages().child_for(parent.top, key), 0, key, tree.pager.shape)
    }
  }

  proof if is_expected { snapshot.every_node_ends(before, before.root) }
  var subtree = Subtree { top: @pager.counters.root }
  loop {
    invariant if is_expected {
      @is_ready()
        and same_records(before, @pages())
        and @has_subtree(subtree)
        and @pages().leads_to(subtree.top, key)
        and @pages().can_spare(subtree.top, @pager.shape)
    }

    lowest_safe = @look_for_safe_node(subtree, 0, key)
    proof if is_expected {
      snapshot.search_ends_at_the_record(@pages(), @node.number, key)
    }

    index = @node.find(key) else return false
    if lowest_safe.top == @node.number {
      prove if is_expected { before.has_record(key, value_of(@node.entries()[index])) }
      @remove_record(index)
      return true
    }

    subtree = @refill_child(lowest_safe, key)
  }
}

fn Tree.remove_record(edit self, index: Int) {
  spec before = (old self).pages()
  spec key = key_of((old @node).entries().get(index) else [])
  spec is_expected = (old self).is_at_leaf_of(key)
    and 0 <= index < old @node.count
    and before.can_spare(old @node.number, old @pager.shape)
  claim if is_expected and succeeds { @is_ready() and only_sets(key, none, before, @pages()) }
  claim if is_expected and fails {
    not fails Damage.page(_) and (@recovers_as(before) or @recovers_with(before, key, none))
  }

  @node.remove(index)
  proof if is_expected {
    snapshot.edit_sets_one_record(before, @pager.shape, @node.number, @node.page(), key, none)
  }

  @commit_leaf(:delete, -1)
}
