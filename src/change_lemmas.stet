// Why each kind of change leaves a tree, with the records that it should have. These lemmas are
// about pages alone. The functions that make the changes prove that they meet them.
part of snapshot

// No page differs but these.
pub spec fn differ_only_in(before: Snapshot, after: Snapshot, a: Int, b: Int, c: Int) -> Bool {
  opaque

  claim if result { after.dropping == before.dropping }

  after.dropping == before.dropping
    and before.pages.size <= after.pages.size <= 1 << 32
    and every number in 1..after.pages.size {
      number == a or number == b or number == c or after.page(number) == before.page(number)
    }
}

// Changing one record in the key's own leaf changes just that record of the tree.
pub proof fn edit_sets_one_record(
  before: Snapshot,
  shape: Shape,
  leaf: Int,
  page: Page,
  key: Int,
  value: List<u8>?,
) {
  require before.is_tree(shape), before.leads_to(leaf, key), before.level(leaf) == 0
  require page.kind == :node, page.level == 0, page.is_sound(leaf, shape)
  require leaf == before.root or page.entries.size >= minimum(shape, 0)
  require leaf_only_sets(key, value, before.entries(leaf), page.entries)

  spec after = before.with_page(leaf, page)
  claim after.is_tree(shape) and only_sets(key, value, before, after)

  prove every ranges: Ranges {
    if before.is_divided_by(ranges) and ranges.at(leaf).has(key) { after.leads_to(leaf, key) }
  } by {
    prove every number in 1..after.pages.size {
      not after.is_node(number) or after.has_place_for(number, ranges)
    }

    prove after.is_divided_by(ranges)
  }

  search_ends_at_the_record(after, leaf, key)
}

// These two nodes hold these entries between them, and neither is underfilled.
pub spec fn are_halves(
  left: Page,
  right: Page,
  shape: Shape,
  level: Int,
  entries: [List<u8>],
) -> Bool {
  left.kind == :node
    and left.level == level
    and left.entries.size >= minimum(shape, level)
    and right.kind == :node
    and right.level == level
    and right.entries.size >= minimum(shape, level)
    and left.entries + right.entries == entries
}

pub spec fn is_link(entry: [u8], key: Int, child: Int) -> Bool {
  key_of(entry) == key and child_of(entry) == child
}

// The free list, and the number that the next page would have if the file grew.
pub spec data Supply { first_free: Int, end: Int }

pub spec fn Snapshot.supply(self) -> Supply { Supply { first_free: @first_free, end: @pages.size } }

pub spec fn Supply.next(self) -> Int {
  if @first_free == 0 { @end } else { @first_free }
}

pub spec fn Supply.rest(self, pages: Snapshot) -> Supply {
  if @first_free == 0 {
    Supply { first_free: 0, end: @end + 1 }
  } else {
    Supply { first_free: pages.page(@first_free).next_free, end: @end }
  }
}

// The next two pages that the supply gives are different, and neither is a node.
pub proof fn supply_has_two_pages(pages: Snapshot) {
  require pages.has_free_list()

  spec (first, rest) = (pages.supply(), pages.supply().rest(pages))
  claim rest.first_free == 0 or pages.is_free(rest.first_free)
  claim first.next() != rest.next() and not pages.is_node(rest.next())
}

// The parent's child at this index gave its upper entries to a new page.
pub spec fn is_split(
  before: Snapshot,
  after: Snapshot,
  shape: Shape,
  parent: Int,
  index: Int,
) -> Bool {
  (links, new_links) = (before.entries(parent), after.entries(parent))
  if not (0 <= index < links.size and new_links.size == links.size + 1) { return false }

  (left, right) = (child_of(links[index]), before.supply().next())
  differ_only_in(before, after, parent, left, right)
    and after.root == before.root
    and after.supply() == before.supply().rest(before)
    and are_halves(
      after.page(left),
      after.page(right),
      shape,
      before.level(left),
      before.entries(left),
    )
    and after.is_node(parent)
    and after.level(parent) == before.level(parent)
    and new_links.without(index + 1) == links
    and is_link(new_links[index + 1], after.page(right).first_key(), right)
}

pub proof fn split_keeps_records(
  before: Snapshot,
  after: Snapshot,
  shape: Shape,
  parent: Int,
  key: Int,
) {
  require before.is_tree(shape), before.leads_to(parent, key), before.level(parent) != 0
  require is_split(before, after, shape, parent, index_for(before.entries(parent), key))

  spec left = before.child_for(parent, key)
  spec right = before.supply().next()
  spec half = if key < after.page(right).first_key() { left } else { right }
  claim after.is_tree(shape) and same_records(before, after) and after.leads_to(half, key)

  children_are_nodes(before, parent)
  prove not before.is_node(right)
  prove every ranges: Ranges {
    if before.is_divided_by(ranges) and ranges.at(parent).has(key) { after.leads_to(half, key) }
  } by {
    split_divides(before, after, shape, parent, index_for(before.entries(parent), key), ranges)
  }

  prove after.has_free_list()
  prove after.is_filled(shape)
  prove after.is_sound(shape)
}

spec fn Ranges.divided(self, left: Int, right: Int, low: Int, separator: Int, high: Int) -> Ranges {
  @with_range(left, low, separator).with_range(right, separator, high)
}

proof fn split_divides(
  before: Snapshot,
  after: Snapshot,
  shape: Shape,
  parent: Int,
  index: Int,
  ranges: Ranges,
) {
  require before.is_divided_by(ranges), before.is_node(parent), before.level(parent) != 0
  require is_split(before, after, shape, parent, index), not before.is_node(before.supply().next())

  spec left = child_of(before.entries(parent)[index])
  spec right = before.supply().next()
  spec new_ranges = ranges.divided(
    left,
    right,
    ranges.at(left).low,
    after.page(right).first_key(),
    ranges.at(left).high,
  )
  claim after.is_divided_by(new_ranges)

  has_one_parent(before, ranges, parent, index)
  prove before.has_place_for(parent, ranges) and before.has_place_for(left, ranges)
  prove ranges.at(left).low < after.page(right).first_key() < ranges.at(left).high
  prove after.has_place_for(left, new_ranges)
  prove after.has_place_for(right, new_ranges)
  prove after.has_place_for(parent, new_ranges)
  prove every number in 1..after.pages.size {
    not after.is_node(number) or after.has_place_for(number, new_ranges)
  }
}

// Only one link leads to a child.
proof fn has_one_parent(pages: Snapshot, ranges: Ranges, parent: Int, index: Int) {
  require pages.is_divided_by(ranges), pages.is_node(parent), pages.level(parent) != 0
  require 0 <= index < pages.entries(parent).size
  claim every number in 1..pages.pages.size {
    every i, link in pages.entries(number) {
      not pages.is_node(number)
        or pages.level(number) == 0
        or (number == parent and i == index)
        or child_of(link) != child_of(pages.entries(parent)[index])
    }
  }
}

// The root gave its upper entries to a new page, and another new page became the parent of both.
pub spec fn is_growth(before: Snapshot, after: Snapshot, shape: Shape) -> Bool {
  (left, right, root) = (before.root, before.supply().next(), before.supply().rest(before).next())
  links = after.entries(root)
  differ_only_in(before, after, root, left, right)
    and after.root == root
    and after.supply() == before.supply().rest(before).rest(before)
    and are_halves(
      after.page(left),
      after.page(right),
      shape,
      before.level(left),
      before.entries(left),
    )
    and after.is_node(root)
    and after.level(root) == before.level(left) + 1 < 33
    and links.size == 2
    and is_link(links[0], Int.min_value(), left)
    and is_link(links[1], after.page(right).first_key(), right)
}

pub proof fn growth_keeps_records(before: Snapshot, after: Snapshot, shape: Shape, key: Int) {
  require before.is_tree(shape), every_key().has(key), is_growth(before, after, shape)

  spec right = before.supply().next()
  spec half = if key < after.page(right).first_key() { before.root } else { right }
  claim after.is_tree(shape) and same_records(before, after) and after.leads_to(half, key)

  prove not before.is_node(right) and not before.is_node(after.root) and right != after.root
  prove every ranges: Ranges {
    if before.is_divided_by(ranges) { after.leads_to(half, key) }
  } by {
    growth_divides(before, after, shape, ranges)
  }

  prove after.has_free_list()
  prove after.is_filled(shape)
  prove after.is_sound(shape)
}

proof fn growth_divides(before: Snapshot, after: Snapshot, shape: Shape, ranges: Ranges) {
  spec (left, right) = (before.root, before.supply().next())

  require before.is_divided_by(ranges), is_growth(before, after, shape)
  require not before.is_node(right), not before.is_node(after.root), right != after.root

  spec (low, high) = (every_key().low, every_key().high)
  spec new_ranges = ranges.divided(left, right, low, after.page(right).first_key(), high)
    .with_range(after.root, low, high)
  claim after.is_divided_by(new_ranges)

  prove before.has_place_for(left, ranges)
  prove low < after.page(right).first_key() < high
  prove after.has_place_for(left, new_ranges)
  prove after.has_place_for(right, new_ranges)
  prove after.has_place_for(after.root, new_ranges)
  prove every number in 1..after.pages.size {
    not after.is_node(number) or after.has_place_for(number, new_ranges)
  }
}

// The search for this key goes through the parent's child at this index, or the one before it.
pub spec fn Snapshot.is_pair_for(self, parent: Int, right_index: Int, key: Int) -> Bool {
  @leads_to(parent, key)
    and @level(parent) != 0
    and 1 <= right_index < @entries(parent).size
    and right_index - 1 <= index_for(@entries(parent), key) <= right_index
}

// Two siblings shared out their entries, and their parent moved the boundary between them.
pub spec fn is_borrow(
  before: Snapshot,
  after: Snapshot,
  shape: Shape,
  parent: Int,
  right_index: Int,
) -> Bool {
  (links, new_links) = (before.entries(parent), after.entries(parent))
  if not (1 <= right_index < links.size and new_links.size == links.size) { return false }

  (left, right) = (before.child(parent, right_index - 1), before.child(parent, right_index))
  differ_only_in(before, after, parent, left, right)
    and after.root == before.root
    and after.supply() == before.supply()
    and are_halves(
      after.page(left),
      after.page(right),
      shape,
      before.level(left),
      before.entries(left) + before.entries(right),
    )
    and after.is_node(parent)
    and after.level(parent) == before.level(parent)
    and new_links == links.with_item_at(right_index, new_links[right_index])
    and is_link(new_links[right_index], after.page(right).first_key(), right)
}

pub proof fn borrow_keeps_records(
  before: Snapshot,
  after: Snapshot,
  shape: Shape,
  parent: Int,
  right_index: Int,
) {
  require before.is_tree(shape), before.is_node(parent), before.level(parent) != 0
  require is_borrow(before, after, shape, parent, right_index)
  claim after.is_tree(shape) and same_records(before, after)

  siblings_differ(before, parent, right_index)
  prove every ranges: Ranges {
    if before.is_divided_by(ranges) { after.is_search_tree() }
  } by {
    borrow_divides(before, after, shape, parent, right_index, ranges)
  }

  prove after.has_free_list()
  prove after.is_filled(shape)
  prove after.is_sound(shape)
}

pub proof fn borrower_keeps_key(
  before: Snapshot,
  after: Snapshot,
  shape: Shape,
  parent: Int,
  right_index: Int,
  key: Int,
) {
  require before.is_pair_for(parent, right_index, key),
    is_borrow(before, after, shape, parent, right_index)

  spec child = before.child_for(parent, key)

  require after.entries(child).size > before.entries(child).size

  claim after.leads_to(child, key)

  prove every ranges: Ranges {
    if before.is_divided_by(ranges) and ranges.at(parent).has(key) { after.leads_to(child, key) }
  } by {
    siblings_are_in_order(before, ranges, parent, right_index)
    borrow_divides(before, after, shape, parent, right_index, ranges)
    prove before.has_place_for(parent, ranges) and ranges.at(child).has(key)
  }
}

// The left sibling ends before the new boundary, and the right one where it did.
pub proof fn borrow_keeps_end(
  before: Snapshot,
  after: Snapshot,
  shape: Shape,
  parent: Int,
  right_index: Int,
  last: Int,
) {
  spec (left, right) = (before.child(parent, right_index - 1), before.child(parent, right_index))

  require before.is_node(parent), before.level(parent) != 0, before.ends_by(right, last)
  require is_borrow(before, after, shape, parent, right_index)

  spec boundary = after.page(right).first_key()
  claim after.ends_by(left, boundary - 1) and after.ends_by(right, last)

  prove every ranges: Ranges {
    if before.is_divided_by(ranges) and ranges.at(right).high <= last + 1 {
      after.ends_by(left, boundary - 1) and after.ends_by(right, last)
    }
  } by {
    siblings_are_in_order(before, ranges, parent, right_index)
    borrow_divides(before, after, shape, parent, right_index, ranges)
  }
}

pub proof fn siblings_differ(pages: Snapshot, parent: Int, right_index: Int) {
  require pages.is_search_tree(), pages.is_node(parent), pages.level(parent) != 0
  require 1 <= right_index < pages.entries(parent).size

  spec (left, right) = (pages.child(parent, right_index - 1), pages.child(parent, right_index))
  claim left != right
    and pages.is_node(left)
    and pages.is_node(right)
    and left != pages.root
    and right != pages.root
  claim pages.level(left) == pages.level(right) == pages.level(parent) - 1
  claim is_sorted(pages.entries(left) + pages.entries(right))
}

proof fn siblings_are_in_order(pages: Snapshot, ranges: Ranges, parent: Int, right_index: Int) {
  require pages.is_divided_by(ranges), pages.is_node(parent), pages.level(parent) != 0
  require 1 <= right_index < pages.entries(parent).size

  spec (left, right) = (pages.child(parent, right_index - 1), pages.child(parent, right_index))
  claim left != right and pages.has_place_for(left, ranges) and pages.has_place_for(right, ranges)
  claim ranges.at(left).high == ranges.at(right).low
  claim is_sorted(pages.entries(left) + pages.entries(right))
}

proof fn borrow_divides(
  before: Snapshot,
  after: Snapshot,
  shape: Shape,
  parent: Int,
  right_index: Int,
  ranges: Ranges,
) {
  require before.is_divided_by(ranges), before.is_node(parent), before.level(parent) != 0
  require is_borrow(before, after, shape, parent, right_index)

  spec (left, right) = (before.child(parent, right_index - 1), before.child(parent, right_index))
  spec new_ranges = ranges.divided(
    left,
    right,
    ranges.at(left).low,
    after.page(right).first_key(),
    ranges.at(right).high,
  )
  claim after.is_divided_by(new_ranges)

  has_one_parent(before, ranges, parent, right_index - 1)
  has_one_parent(before, ranges, parent, right_index)
  siblings_are_in_order(before, ranges, parent, right_index)
  prove before.has_place_for(parent, ranges)
  prove ranges.at(left).low < after.page(right).first_key() < ranges.at(right).high
  prove after.has_place_for(left, new_ranges)
  prove after.has_place_for(right, new_ranges)
  prove after.has_place_for(parent, new_ranges)
  prove every number in 1..after.pages.size {
    not after.is_node(number) or after.has_place_for(number, new_ranges)
  }
}

// The left sibling took all of the right one's entries, and the right one's page was freed.
pub spec fn are_joined(before: Snapshot, after: Snapshot, parent: Int, right_index: Int) -> Bool {
  (left, right) = (before.child(parent, right_index - 1), before.child(parent, right_index))
  differ_only_in(before, after, parent, left, right)
    and after.pages.size == before.pages.size
    and after.page(left) == Page {
      kind: :node,
      level: before.level(left),
      entries: before.entries(left) + before.entries(right),
    }
    and after.page(right) == Page { kind: :free, next_free: before.first_free }
}

pub spec fn is_merge(before: Snapshot, after: Snapshot, parent: Int, right_index: Int) -> Bool {
  1 <= right_index < before.entries(parent).size
    and are_joined(before, after, parent, right_index)
    and after.root == before.root
    and after.first_free == before.child(parent, right_index)
    and after.is_node(parent)
    and after.level(parent) == before.level(parent)
    and after.entries(parent) == before.entries(parent).without(right_index)
}

pub proof fn merge_keeps_records(
  before: Snapshot,
  after: Snapshot,
  shape: Shape,
  parent: Int,
  right_index: Int,
) {
  require before.is_tree(shape), before.is_node(parent), before.level(parent) != 0
  require before.can_spare(parent, shape), before.entries(parent).size > 2
  require is_merge(before, after, parent, right_index)
  claim after.is_tree(shape) and same_records(before, after)

  siblings_differ(before, parent, right_index)
  prove every ranges: Ranges {
    if before.is_divided_by(ranges) { after.is_search_tree() }
  } by {
    merge_divides(before, after, parent, right_index, ranges)
  }

  prove after.has_free_list()
  prove after.is_filled(shape)
  prove after.is_sound(shape)
}

pub proof fn merged_node_has_key(
  before: Snapshot,
  after: Snapshot,
  parent: Int,
  right_index: Int,
  key: Int,
) {
  require before.is_pair_for(parent, right_index, key), is_merge(before, after, parent, right_index)

  spec left = before.child(parent, right_index - 1)
  claim after.leads_to(left, key)

  prove every ranges: Ranges {
    if before.is_divided_by(ranges) and ranges.at(parent).has(key) { after.leads_to(left, key) }
  } by {
    merge_divides(before, after, parent, right_index, ranges)
    prove before.has_place_for(parent, ranges)
  }
}

// The merged node ends where the right sibling did.
pub proof fn merge_keeps_end(
  before: Snapshot,
  after: Snapshot,
  parent: Int,
  right_index: Int,
  last: Int,
) {
  spec (left, right) = (before.child(parent, right_index - 1), before.child(parent, right_index))

  require before.is_node(parent), before.level(parent) != 0, before.ends_by(right, last)
  require is_merge(before, after, parent, right_index)

  claim after.ends_by(left, last)

  prove every ranges: Ranges {
    if before.is_divided_by(ranges) and ranges.at(right).high <= last + 1 {
      after.ends_by(left, last)
    }
  } by {
    merge_divides(before, after, parent, right_index, ranges)
  }
}

proof fn merge_divides(
  before: Snapshot,
  after: Snapshot,
  parent: Int,
  right_index: Int,
  ranges: Ranges,
) {
  require before.is_divided_by(ranges), before.is_node(parent), before.level(parent) != 0
  require is_merge(before, after, parent, right_index)

  spec (left, right) = (before.child(parent, right_index - 1), before.child(parent, right_index))
  spec new_ranges = ranges.with_range(left, ranges.at(left).low, ranges.at(right).high)
  claim after.is_divided_by(new_ranges)

  has_one_parent(before, ranges, parent, right_index - 1)
  has_one_parent(before, ranges, parent, right_index)
  siblings_are_in_order(before, ranges, parent, right_index)
  prove before.has_place_for(parent, ranges)
  prove after.has_place_for(left, new_ranges)
  prove after.has_place_for(parent, new_ranges)
  prove every number in 1..after.pages.size {
    not after.is_node(number) or after.has_place_for(number, new_ranges)
  }
}

// The root's only two children were joined and took its place, and its page was freed too.
pub spec fn is_shrink(before: Snapshot, after: Snapshot) -> Bool {
  (left, right) = (before.child(before.root, 0), before.child(before.root, 1))
  before.level(before.root) != 0
    and before.entries(before.root).size == 2
    and are_joined(before, after, before.root, 1)
    and after.root == left
    and after.first_free == before.root
    and after.page(before.root) == Page { kind: :free, next_free: right }
}

pub proof fn shrink_keeps_records(before: Snapshot, after: Snapshot, shape: Shape) {
  require before.is_tree(shape), is_shrink(before, after)
  claim after.is_tree(shape) and same_records(before, after)

  siblings_differ(before, before.root, 1)
  prove every ranges: Ranges {
    if before.is_divided_by(ranges) { after.is_search_tree() }
  } by {
    shrink_divides(before, after, ranges)
  }

  prove after.has_free_list()
  prove after.is_filled(shape)
  prove after.is_sound(shape)
}

proof fn shrink_divides(before: Snapshot, after: Snapshot, ranges: Ranges) {
  require before.is_divided_by(ranges), is_shrink(before, after)

  spec left = before.child(before.root, 0)
  spec new_ranges = ranges.with_range(left, every_key().low, every_key().high)
  claim after.is_divided_by(new_ranges)

  siblings_are_in_order(before, ranges, before.root, 1)
  prove before.has_place_for(before.root, ranges)
  prove every number in 1..after.pages.size {
    number == left or not after.is_node(number) or after.level(number) < after.level(left)
  }

  prove after.has_place_for(left, new_ranges)
  prove every number in 1..after.pages.size {
    not after.is_node(number) or after.has_place_for(number, new_ranges)
  }
}
