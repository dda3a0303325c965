// Why each kind of change leaves a tree, with the records that it should have. These lemmas are
// about pages alone. The functions that make the changes prove that they meet them.
part of snapshot

// No page differs but these.
pub spec fn differ_only_in(before: Snapshot, after: Snapshot, a: Int, b: Int, c: Int) -> Bool {
  opaque
  before.pages.size <= after.pages.size <= 1 << 32 and every number in 1..after.pages.size {
    number == a or number == b or number == c or after.page(number) == before.page(number)
  }
}

// Changing one record in the key's own leaf changes just that record of the tree.
pub proof fn edit_sets_one_record(
  before: Snapshot,
  shape: Shape,
  leaf: Int,
  page: Page,
  key: Int,
  value: List<u8>?,
) {
  require before.is_tree(shape), before.leads_to(leaf, key), before.level(leaf) == 0
  require page.kind == :node, page.level == 0, page.is_sound(leaf, shape)
  require leaf == before.root or page.entries.size >= minimum(shape, 0)
  require leaf_only_sets(key, value, before.entries(leaf), page.entries)

  spec after = before.with_page(leaf, page)
  claim after.is_tree(shape) and only_sets(key, value, before, after)

  prove every ranges: Ranges {
    if before.is_divided_by(ranges) and ranges.at(leaf).has(key) { after.leads_to(leaf, key) }
  } by {
    prove every number in 1..after.pages.size {
      not after.is_node(number) or after.has_place_for(number, ranges)
    }

    prove after.is_divided_by(ranges)
  }

  search_ends_at_the_record(after, leaf, key)
}
