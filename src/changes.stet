// Why each kind of change leaves a tree, with the records that it should have. These lemmas are
// about pages alone. The functions that make the changes prove that they meet them.
part of snapshot

// No page differs but these.
pub spec fn differ_only_in(before: Snapshot, after: Snapshot, a: Int, b: Int, c: Int) -> Bool {
  opaque
  before.pages.size <= after.pages.size <= 1 << 32 and every number in 1..after.pages.size {
    number == a or number == b or number == c or after.page(number) == before.page(number)
  }
}

// Changing one record in the key's own leaf changes just that record of the tree.
pub proof fn edit_sets_one_record(
  before: Snapshot,
  shape: Shape,
  leaf: Int,
  page: Page,
  key: Int,
  value: List<u8>?,
) {
  require before.is_tree(shape), before.leads_to(leaf, key), before.level(leaf) == 0
  require page.kind == :node, page.level == 0, page.is_sound(leaf, shape)
  require leaf == before.root or page.entries.size >= minimum(shape, 0)
  require leaf_only_sets(key, value, before.entries(leaf), page.entries)

  spec after = before.with_page(leaf, page)
  claim after.is_tree(shape) and only_sets(key, value, before, after)

  prove every ranges: Ranges {
    if before.is_divided_by(ranges) and ranges.at(leaf).has(key) { after.leads_to(leaf, key) }
  } by {
    prove every number in 1..after.pages.size {
      not after.is_node(number) or after.has_place_for(number, ranges)
    }

    prove after.is_divided_by(ranges)
  }

  search_ends_at_the_record(after, leaf, key)
}

// These two nodes hold these entries between them, and neither is underfilled.
pub spec fn are_halves(
  left: Page,
  right: Page,
  shape: Shape,
  level: Int,
  entries: [List<u8>],
) -> Bool {
  left.kind == :node
    and left.level == level
    and left.entries.size >= minimum(shape, level)
    and right.kind == :node
    and right.level == level
    and right.entries.size >= minimum(shape, level)
    and left.entries + right.entries == entries
}

pub spec fn is_link(entry: [u8], key: Int, child: Int) -> Bool {
  key_of(entry) == key and child_of(entry) == child
}

// The free list, and the number that the next page would have if the file grew.
pub spec data Supply { first_free: Int, end: Int }

pub spec fn Snapshot.supply(self) -> Supply { Supply { first_free: @first_free, end: @pages.size } }

pub spec fn Supply.next(self) -> Int {
  if @first_free == 0 { @end } else { @first_free }
}

pub spec fn Supply.rest(self, pages: Snapshot) -> Supply {
  if @first_free == 0 {
    Supply { first_free: 0, end: @end + 1 }
  } else {
    Supply { first_free: pages.page(@first_free).next_free, end: @end }
  }
}

// The parent's child at this index gave its upper entries to a new page.
pub spec fn is_split(
  before: Snapshot,
  after: Snapshot,
  shape: Shape,
  parent: Int,
  index: Int,
) -> Bool {
  (links, new_links) = (before.entries(parent), after.entries(parent))
  if not (0 <= index < links.size and new_links.size == links.size + 1) { return false }

  (left, right) = (child_of(links[index]), before.supply().next())
  differ_only_in(before, after, parent, left, right)
    and after.root == before.root
    and after.supply() == before.supply().rest(before)
    and are_halves(
      after.page(left),
      after.page(right),
      shape,
      before.level(left),
      before.entries(left),
    )
    and after.is_node(parent)
    and after.level(parent) == before.level(parent)
    and new_links.without(index + 1) == links
    and is_link(new_links[index + 1], after.page(right).first_key(), right)
}

pub proof fn split_keeps_records(
  before: Snapshot,
  after: Snapshot,
  shape: Shape,
  parent: Int,
  key: Int,
) {
  require before.is_tree(shape), before.leads_to(parent, key), before.level(parent) != 0
  require is_split(before, after, shape, parent, index_for(before.entries(parent), key))

  spec left = before.child_for(parent, key)
  spec right = before.supply().next()
  spec half = if key < after.page(right).first_key() { left } else { right }
  claim after.is_tree(shape) and same_records(before, after) and after.leads_to(half, key)

  children_are_nodes(before, parent)
  prove not before.is_node(right)
  prove every ranges: Ranges {
    if before.is_divided_by(ranges) and ranges.at(parent).has(key) { after.leads_to(half, key) }
  } by {
    split_divides(before, after, shape, parent, index_for(before.entries(parent), key), ranges)
  }

  prove after.has_free_list()
  prove after.is_filled(shape)
  prove after.is_sound(shape)
  prove same_records(before, after)
}

spec fn Ranges.divided(self, left: Int, right: Int, low: Int, separator: Int, high: Int) -> Ranges {
  @with_range(left, low, separator).with_range(right, separator, high)
}

proof fn split_divides(
  before: Snapshot,
  after: Snapshot,
  shape: Shape,
  parent: Int,
  index: Int,
  ranges: Ranges,
) {
  require before.is_divided_by(ranges), before.is_node(parent), before.level(parent) != 0
  require is_split(before, after, shape, parent, index), not before.is_node(before.supply().next())

  spec left = child_of(before.entries(parent)[index])
  spec right = before.supply().next()
  spec new_ranges = ranges.divided(
    left,
    right,
    ranges.at(left).low,
    after.page(right).first_key(),
    ranges.at(left).high,
  )
  claim after.is_divided_by(new_ranges)

  has_one_parent(before, ranges, parent, index)
  prove before.has_place_for(parent, ranges) and before.has_place_for(left, ranges)
  prove ranges.at(left).low < after.page(right).first_key() < ranges.at(left).high
  prove after.has_place_for(left, new_ranges)
  prove after.has_place_for(right, new_ranges)
  prove after.has_place_for(parent, new_ranges)
  prove every number in 1..after.pages.size {
    not after.is_node(number) or after.has_place_for(number, new_ranges)
  }
}

// Only one link leads to a child.
proof fn has_one_parent(pages: Snapshot, ranges: Ranges, parent: Int, index: Int) {
  require pages.is_divided_by(ranges), pages.is_node(parent), pages.level(parent) != 0
  require 0 <= index < pages.entries(parent).size
  claim every number in 1..pages.pages.size {
    every i, link in pages.entries(number) {
      not pages.is_node(number)
        or pages.level(number) == 0
        or (number == parent and i == index)
        or child_of(link) != child_of(pages.entries(parent)[index])
    }
  }
}

// The root gave its upper entries to a new page, and another new page became the parent of both.
pub spec fn is_growth(before: Snapshot, after: Snapshot, shape: Shape) -> Bool {
  (left, right, root) = (before.root, before.supply().next(), before.supply().rest(before).next())
  links = after.entries(root)
  differ_only_in(before, after, root, left, right)
    and after.root == root
    and after.supply() == before.supply().rest(before).rest(before)
    and are_halves(
      after.page(left),
      after.page(right),
      shape,
      before.level(left),
      before.entries(left),
    )
    and after.is_node(root)
    and after.level(root) == before.level(left) + 1 < 33
    and links.size == 2
    and is_link(links[0], Int.min_value(), left)
    and is_link(links[1], after.page(right).first_key(), right)
}

pub proof fn growth_keeps_records(before: Snapshot, after: Snapshot, shape: Shape, key: Int) {
  require before.is_tree(shape), every_key().has(key), is_growth(before, after, shape)

  spec right = before.supply().next()
  spec half = if key < after.page(right).first_key() { before.root } else { right }
  claim after.is_tree(shape) and same_records(before, after) and after.leads_to(half, key)

  prove not before.is_node(right) and not before.is_node(after.root) and right != after.root
  prove every ranges: Ranges {
    if before.is_divided_by(ranges) { after.leads_to(half, key) }
  } by {
    growth_divides(before, after, shape, ranges)
  }

  prove after.has_free_list()
  prove after.is_filled(shape)
  prove after.is_sound(shape)
  prove same_records(before, after)
}

proof fn growth_divides(before: Snapshot, after: Snapshot, shape: Shape, ranges: Ranges) {
  spec (left, right) = (before.root, before.supply().next())

  require before.is_divided_by(ranges), is_growth(before, after, shape)
  require not before.is_node(right), not before.is_node(after.root), right != after.root

  spec (low, high) = (every_key().low, every_key().high)
  spec new_ranges = ranges.divided(left, right, low, after.page(right).first_key(), high)
    .with_range(after.root, low, high)
  claim after.is_divided_by(new_ranges)

  prove before.has_place_for(left, ranges)
  prove low < after.page(right).first_key() < high
  prove after.has_place_for(left, new_ranges)
  prove after.has_place_for(right, new_ranges)
  prove after.has_place_for(after.root, new_ranges)
  prove every number in 1..after.pages.size {
    not after.is_node(number) or after.has_place_for(number, new_ranges)
  }
}
