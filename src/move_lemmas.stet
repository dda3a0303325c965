// Why the change that moves a record leaves a tree, in which only that record's key differs.
part of snapshot

pub spec fn Snapshot.is_taken(self, key: Int) -> Bool {
  any value: List<u8> { @has_record(key, value) }
}

// The new key has just the value that the old one had, the old one has none unless it's the same
// key, and every other record is as it was.
pub spec fn only_moves(key: Int, new_key: Int, before: Snapshot, after: Snapshot) -> Bool {
  after.dropping == before.dropping and every other_key: Int {
    every value: List<u8> {
      after.has_record(other_key, value)
        == if other_key == new_key {
          before.has_record(key, value)
        } else {
          other_key != key and before.has_record(other_key, value)
        }
    }
  }
}

// The leaf has a record for the new key, in place of the one at this index.
pub proof fn rekey_moves_record(
  before: Snapshot,
  shape: Shape,
  leaf: Int,
  index: Int,
  page: Page,
  new_key: Int,
) {
  spec entries = before.entries(leaf)

  require before.is_tree(shape), before.leads_to(leaf, new_key), before.level(leaf) == 0
  require 0 <= index < entries.size, not has_key(entries, new_key)
  require page.kind == :node, page.level == 0, page.is_sound(leaf, shape)
  require page.entries.size == entries.size
  require leaf_only_sets(new_key, value_of(entries[index]), entries.without(index), page.entries)

  spec key = key_of(entries[index])
  spec after = before.with_page(leaf, page)
  claim after.is_tree(shape) and only_moves(key, new_key, before, after)

  prove every ranges: Ranges {
    if before.is_divided_by(ranges) and ranges.at(leaf).has(new_key) {
      after.leads_to(leaf, new_key)
    }
  } by {
    prove every number in 1..after.pages.size {
      not after.is_node(number) or after.has_place_for(number, ranges)
    }

    prove after.is_divided_by(ranges)
  }

  prove after.has_free_list()
  prove after.is_filled(shape)
  prove after.is_sound(shape)
  prove is_sorted(entries)
  keys_are_in_one_leaf(before, leaf)
  search_ends_at_the_record(before, leaf, new_key)
  search_ends_at_the_record(after, leaf, new_key)
  prove every value: List<u8> {
    before.has_record(key, value) == (value == value_of(entries[index]))
  }

  prove every value: List<u8> {
    after.has_record(new_key, value) == (value == value_of(entries[index]))
  }

  prove every value: List<u8> { not after.has_record(key, value) }
}

// The source lost the record at this index, and another leaf has it under the new key. That's a put
// and then a delete.
pub proof fn transfer_moves_record(
  before: Snapshot,
  shape: Shape,
  source: Int,
  index: Int,
  source_page: Page,
  target: Int,
  target_page: Page,
  new_key: Int,
) {
  spec entries = before.entries(source)

  require before.is_tree(shape), before.is_leaf(source), before.can_spare(source, shape)
  require 0 <= index < entries.size,
    source_page == Page { kind: :node, entries: entries.without(index) }
  require before.leads_to(target, new_key), before.level(target) == 0, target != source
  require not has_key(before.entries(target), new_key)
  require target_page.kind == :node, target_page.level == 0, target_page.is_sound(target, shape)
  require target_page.entries.size > before.entries(target).size
  require leaf_only_sets(
    new_key,
    value_of(entries[index]),
    before.entries(target),
    target_page.entries,
  )

  spec key = key_of(entries[index])
  spec between = before.with_page(target, target_page)
  spec after = between.with_page(source, source_page)
  claim after.is_tree(shape) and only_moves(key, new_key, before, after)

  prove is_sorted(entries)
  search_ends_at_the_record(before, source, key)
  search_ends_at_the_record(before, target, new_key)
  edit_sets_one_record(before, shape, target, target_page, new_key, value_of(entries[index]))
  key_leads_to_its_leaf(between, source, index)
  edit_sets_one_record(between, shape, source, source_page, key, none)
}
