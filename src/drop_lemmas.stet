// Why each step of a drop leaves a tree, with no records gone but those that it meant to remove.
part of snapshot

// Whether the file will have this record once the drop that's under way, if any, is finished.
pub spec fn Snapshot.will_keep(self, key: Int, value: [u8]) -> Bool {
  @has_record(key, value) and not (@dropping is :keys(range) and range.has(key))
}

// Once it's finished dropping, `after` will have just the records that `before` would.
pub spec fn same_outcome(before: Snapshot, after: Snapshot) -> Bool {
  after.dropping is not :unknown and every key: Int {
    every value: List<u8> { after.will_keep(key, value) == before.will_keep(key, value) }
  }
}

// Once it's finished dropping, `after` will have no record in the range, and all the others.
pub spec fn drops(range: Span, before: Snapshot, after: Snapshot) -> Bool {
  after.dropping is not :unknown and every key: Int {
    every value: List<u8> {
      after.will_keep(key, value) == (before.has_record(key, value) and not range.has(key))
    }
  }
}

// Some of the range's records may be gone, and every other record is as it was.
pub spec fn only_removes_from(range: Span, before: Snapshot, after: Snapshot) -> Bool {
  after.dropping == before.dropping and every key: Int {
    every value: List<u8> {
      after.has_record(key, value) == before.has_record(key, value)
        or (range.has(key) and not after.has_record(key, value))
    }
  }
}

// The keys of these entries have no records, and every other record is as it was.
pub spec fn removes(entries: [List<u8>], before: Snapshot, after: Snapshot) -> Bool {
  after.dropping == before.dropping and every key: Int {
    every value: List<u8> {
      after.has_record(key, value) == (before.has_record(key, value) and not has_key(entries, key))
    }
  }
}

pub spec fn Snapshot.has_no_records(self, first: Int, last: Int) -> Bool {
  every key: Int {
    every value: List<u8> { not (first <= key <= last and @has_record(key, value)) }
  }
}

// Beginning or ending a drop changes no page.
pub proof fn flag_keeps_records(before: Snapshot, after: Snapshot, shape: Shape) {
  require before.is_tree(shape), after == Snapshot { ..before, dropping: after.dropping }
  claim after.is_tree(shape)
  claim every key: Int {
    every value: List<u8> {
      after.has_record(key, value) == before.has_record(key, value)
    }
  }

  prove every ranges: Ranges {
    if before.is_divided_by(ranges) { after.is_search_tree() }
  }
}

// Taking a run of entries out of a leaf removes just those records from the tree.
pub proof fn trim_removes_records(
  before: Snapshot,
  shape: Shape,
  leaf: Int,
  page: Page,
  start: Int,
  end: Int,
) {
  spec entries = before.entries(leaf)

  require before.is_tree(shape), before.is_leaf(leaf), 0 <= start <= end <= entries.size
  require page.kind == :node, page.level == 0, page.entries == entries[..start] + entries[end..]
  require leaf == before.root or page.entries.size >= minimum(shape, 0)

  spec after = before.with_page(leaf, page)
  claim after.is_tree(shape) and removes(entries[start..end], before, after)

  prove every ranges: Ranges {
    if before.is_divided_by(ranges) { after.is_search_tree() }
  } by {
    prove every number in 1..after.pages.size {
      not after.is_node(number) or after.has_place_for(number, ranges)
    }
  }

  keys_are_in_one_leaf(before, leaf)
  prove after.has_free_list()
  prove after.is_filled(shape)
  prove after.is_sound(shape)
  prove every entry in page.entries {
    entries.has(entry) and not has_key(entries[start..end], key_of(entry))
  }
}

proof fn keys_are_in_one_leaf(pages: Snapshot, leaf: Int) {
  require pages.is_search_tree(), pages.is_leaf(leaf)
  claim every other in 1..pages.pages.size {
    other == leaf
      or not pages.is_leaf(other)
      or every entry in pages.entries(other) { not has_key(pages.entries(leaf), key_of(entry)) }
  }
}

// The parent's leaf at this index was freed, and no page differs but those two.
pub spec fn frees_leaf(before: Snapshot, after: Snapshot, parent: Int, index: Int) -> Bool {
  leaf = before.child(parent, index)
  before.is_node(parent)
    and before.level(parent) == 1
    and 0 <= index < before.entries(parent).size
    and differ_only_in(before, after, parent, leaf, leaf)
    and after.pages.size == before.pages.size
    and after.page(leaf) == Page { kind: :free, next_free: before.first_free }
}

// The parent lost its link to that leaf, but still starts with the same key.
pub spec fn is_unlink(before: Snapshot, after: Snapshot, parent: Int, index: Int) -> Bool {
  (links, new_links) = (before.entries(parent), after.entries(parent))
  frees_leaf(before, after, parent, index)
    and after.root == before.root
    and after.first_free == before.child(parent, index)
    and after.is_node(parent)
    and after.level(parent) == 1
    and links.size > 2
    and new_links.size == links.size - 1
    and every i, link in new_links {
      kept = links[if i < index { i } else { i + 1 }]
      is_link(link, key_of(if i == 0 { links[0] } else { kept }), child_of(kept))
    }
}

pub proof fn unlink_removes_records(
  before: Snapshot,
  after: Snapshot,
  shape: Shape,
  parent: Int,
  index: Int,
) {
  require before.is_tree(shape),
    before.can_spare(parent, shape),
    is_unlink(before, after, parent, index)

  spec leaf = before.child(parent, index)
  claim after.is_tree(shape) and removes(before.entries(leaf), before, after)

  children_are_nodes(before, parent)
  prove every ranges: Ranges {
    if before.is_divided_by(ranges) { after.is_search_tree() }
  } by {
    unlink_divides(before, after, parent, index, ranges)
  }

  keys_are_in_one_leaf(before, leaf)
  prove is_sorted(before.entries(parent))
  prove after.has_free_list()
  prove after.is_filled(shape)
  prove after.is_sound(shape)
}

proof fn unlink_divides(
  before: Snapshot,
  after: Snapshot,
  parent: Int,
  index: Int,
  ranges: Ranges,
) {
  require before.is_divided_by(ranges), is_unlink(before, after, parent, index)

  spec right_index = max(index, 1)
  spec (left, right) = (before.child(parent, right_index - 1), before.child(parent, right_index))
  spec heir = if index == 0 { right } else { left }
  spec new_ranges = ranges.with_range(heir, ranges.at(left).low, ranges.at(right).high)
  claim after.is_divided_by(new_ranges)

  has_one_parent(before, ranges, parent, right_index - 1)
  has_one_parent(before, ranges, parent, right_index)
  siblings_are_in_order(before, ranges, parent, right_index)
  prove before.has_place_for(parent, ranges)
  prove after.has_place_for(heir, new_ranges)
  prove is_sorted(after.entries(parent))
  prove after.has_place_for(parent, new_ranges)
  prove every number in 1..after.pages.size {
    not after.is_node(number) or after.has_place_for(number, new_ranges)
  }
}

// The root's only other child took its place, and its page was freed too.
pub spec fn is_collapse(before: Snapshot, after: Snapshot, index: Int) -> Bool {
  frees_leaf(before, after, before.root, index)
    and before.entries(before.root).size == 2
    and after.root == before.child(before.root, 1 - index)
    and after.first_free == before.root
    and after.page(before.root) == Page { kind: :free, next_free: before.child(before.root, index) }
}

pub proof fn collapse_removes_records(before: Snapshot, after: Snapshot, shape: Shape, index: Int) {
  require before.is_tree(shape), is_collapse(before, after, index)

  spec leaf = before.child(before.root, index)
  claim after.is_tree(shape) and removes(before.entries(leaf), before, after)

  siblings_differ(before, before.root, 1)
  prove every ranges: Ranges {
    if before.is_divided_by(ranges) { after.is_search_tree() }
  } by {
    collapse_divides(before, after, index, ranges)
  }

  keys_are_in_one_leaf(before, leaf)
  prove after.has_free_list()
  prove after.is_filled(shape)
  prove after.is_sound(shape)
}

proof fn collapse_divides(before: Snapshot, after: Snapshot, index: Int, ranges: Ranges) {
  require before.is_divided_by(ranges), is_collapse(before, after, index)

  spec new_ranges = ranges.with_range(after.root, every_key().low, every_key().high)
  claim after.is_divided_by(new_ranges)
}
