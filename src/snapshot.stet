// The pages of a file at one moment, in the words that claims use. None of this is compiled.
part change_lemmas, needs, move_lemmas, drop_lemmas, span_lemmas

import ./key_span { Span }
import ./page {
  Page, capacity, child_of, has_key, index_for, is_sorted, key_of, leaf_only_sets, minimum,
  value_of,
}
import ./shape { Shape }

// The drop that's under way. Its range is unknown if that record is damaged.
pub spec type Dropping = nothing | keys(Span) | unknown

// Pages are listed by number, so the first item is never used.
pub spec data Snapshot { root: Int, first_free: Int, pages: List<Page>, dropping: Dropping }

pub spec fn Snapshot.page(self, number: Int) -> Page {
  if 1 <= number < @pages.size { @pages[number] } else { Page { kind: :damaged } }
}

pub spec fn Snapshot.with_page(self, number: Int, page: Page) -> Snapshot {
  if 1 <= number < @pages.size {
    Snapshot { ..self, pages: @pages.with_item_at(number, page) }
  } else {
    self
  }
}

pub spec fn Snapshot.is_sound(self, shape: Shape) -> Bool {
  every number in 1..@pages.size { @pages[number].is_sound(number, shape) }
}

pub spec fn Snapshot.is_node(self, number: Int) -> Bool { @page(number).kind == :node }
pub spec fn Snapshot.is_free(self, number: Int) -> Bool { @page(number).kind == :free }
pub spec fn Snapshot.level(self, number: Int) -> Int { @page(number).level }
pub spec fn Snapshot.entries(self, number: Int) -> List<List<u8>> { @page(number).entries }
pub spec fn Snapshot.is_leaf(self, number: Int) -> Bool { @is_node(number) and @level(number) == 0 }

// The records of a file are the entries of all of its leaves.
pub spec fn Snapshot.has_record(self, key: Int, value: [u8]) -> Bool {
  opaque
  any number in 1..@pages.size {
    @is_leaf(number)
      and any entry in @entries(number) { key_of(entry) == key and value_of(entry) == value }
  }
}

// The keys that a node is responsible for, from `low` up to but not including `high`.
pub spec data Range { low: Int, high: Int }
pub spec data Ranges { of: SpecMap<Int, Range> }

pub spec fn Range.has(self, key: Int) -> Bool { @low <= key < @high }

pub spec fn Ranges.at(self, number: Int) -> Range { @of.get(number) else Range { low: 0, high: 0 } }

pub spec fn Ranges.with_range(self, number: Int, low: Int, high: Int) -> Ranges {
  opaque

  claim result.at(number) == Range { low, high }
  claim every other in 0..1 << 64 { other == number or result.at(other) == @at(other) }

  Ranges { of: @of.with_entry(number, Range { low, high }) }
}

pub spec fn every_key() -> Range { Range { low: Int.min_value(), high: Int.max_value() + 1 } }

// A branch divides its range among its children, at its keys.
pub spec fn child_range(entries: [List<u8>], index: Int, range: Range) -> Range {
  require 0 <= index < entries.size

  high = if index + 1 < entries.size { key_of(entries[index + 1]) } else { range.high }
  Range { low: key_of(entries[index]), high }
}

// The node's keys are in its range, and its children are one level down and have their shares of
// it.
pub spec fn Snapshot.has_place_for(self, number: Int, ranges: Ranges) -> Bool {
  opaque
  (range, level, entries) = (ranges.at(number), @level(number), @entries(number))
  every_key().low <= range.low < range.high <= every_key().high
    and 0 <= level
    and (number == @root or level < @level(@root))
    and is_sorted(entries)
    and (every entry in entries { range.has(key_of(entry)) })
    and (level == 0
      or (entries.size > 0 and key_of(entries[0]) == range.low and every i, entry in entries {
        @is_node(child_of(entry))
          and @level(child_of(entry)) == level - 1
          and ranges.at(child_of(entry)) == child_range(entries, i, range)
      }))
}

// The root has every key, and no two nodes of one level share any.
pub spec fn Snapshot.is_divided_by(self, ranges: Ranges) -> Bool {
  opaque
  @is_node(@root)
    and ranges.at(@root) == every_key()
    and (every number in 1..@pages.size { not @is_node(number) or @has_place_for(number, ranges) })
    and every a in 1..@pages.size {
      every b in 1..@pages.size {
        not (@is_node(a) and @is_node(b) and a != b and @level(a) == @level(b))
          or ranges.at(a).high <= ranges.at(b).low
          or ranges.at(b).high <= ranges.at(a).low
      }
    }
}

// The nodes make a search tree, and this is the one at its level that's responsible for the key.
pub spec fn Snapshot.leads_to(self, number: Int, key: Int) -> Bool {
  opaque

  claim if result { @is_node(number) and @is_search_tree() }

  any ranges: Ranges {
    @is_divided_by(ranges) and @is_node(number) and ranges.at(number).has(key)
  }
}

// No link of the free list leads to a node, and no two lead to the same page.
pub spec fn Snapshot.has_free_list(self) -> Bool {
  opaque
  (@first_free == 0 or @is_free(@first_free)) and every a in 1..@pages.size {
    next = @page(a).next_free
    not @is_free(a)
      or next == 0
      or (@is_free(next)
        and next != @first_free
        and every b in 1..@pages.size { a == b or not @is_free(b) or @page(b).next_free != next })
  }
}

// Every node but the root is at least a quarter full, and has at least two entries.
pub spec fn Snapshot.is_filled(self, shape: Shape) -> Bool {
  opaque
  every number in 1..@pages.size {
    not @is_node(number)
      or number == @root
      or @entries(number).size >= minimum(shape, @level(number))
  }
}

pub spec fn Snapshot.can_spare(self, number: Int, shape: Shape) -> Bool {
  number == @root or @entries(number).size > minimum(shape, @level(number))
}

// All that the engine relies on in a file, and that every change keeps true.
pub spec fn Snapshot.is_tree(self, shape: Shape) -> Bool {
  @is_sound(shape) and @is_filled(shape) and @has_free_list() and @is_search_tree()
}

pub spec fn Snapshot.is_search_tree(self) -> Bool {
  opaque

  claim if result { @is_node(@root) }

  any ranges: Ranges { @is_divided_by(ranges) }
}

pub spec fn Snapshot.child(self, number: Int, index: Int) -> Int {
  if 0 <= index < @entries(number).size { child_of(@entries(number)[index]) } else { 0 }
}

pub spec fn Snapshot.child_for(self, number: Int, key: Int) -> Int {
  @child(number, index_for(@entries(number), key))
}

pub proof fn search_starts_at_root(pages: Snapshot, key: Int) {
  require pages.is_search_tree(), every_key().has(key)

  about pages.leads_to(pages.root, key)
  claim pages.leads_to(pages.root, key)
}

pub proof fn search_goes_down(pages: Snapshot, number: Int, key: Int) {
  require pages.leads_to(number, key), pages.level(number) != 0
  claim pages.leads_to(pages.child_for(number, key), key)
}

pub proof fn children_are_nodes(pages: Snapshot, number: Int) {
  require pages.is_search_tree(), pages.is_node(number), pages.level(number) != 0
  claim every entry in pages.entries(number) {
    pages.is_node(child_of(entry))
      and pages.level(child_of(entry)) == pages.level(number) - 1
      and child_of(entry) != pages.root
  }
}

pub proof fn search_ends_at_the_record(pages: Snapshot, leaf: Int, key: Int) {
  require pages.leads_to(leaf, key), pages.level(leaf) == 0
  claim every value: List<u8> {
    pages.has_record(key, value)
      == any entry in pages.entries(leaf) { key_of(entry) == key and value_of(entry) == value }
  }
}

// Here and below, no drop has begun or ended either.
pub spec fn same_records(before: Snapshot, after: Snapshot) -> Bool {
  after.dropping == before.dropping and every key: Int {
    every value: List<u8> {
      after.has_record(key, value) == before.has_record(key, value)
    }
  }
}

// The key now has this value, or none, and every other record is as it was.
pub spec fn only_sets(key: Int, value: List<u8>?, before: Snapshot, after: Snapshot) -> Bool {
  after.dropping == before.dropping and every other_key: Int {
    every other: List<u8> {
      after.has_record(other_key, other)
        == if other_key == key { value == other } else { before.has_record(other_key, other) }
    }
  }
}

// A new file has no pages until it's first opened.
pub spec fn Snapshot.is_blank(self) -> Bool {
  @pages.size == 1 and @first_free == 0 and @dropping is :nothing
}

pub spec fn Snapshot.is_empty_tree(self) -> Bool {
  @pages.size == 2
    and @root == 1
    and @first_free == 0
    and @page(1) == Page { kind: :node }
    and @dropping is :nothing
}

pub proof fn empty_tree_is_a_tree(pages: Snapshot, shape: Shape) {
  require pages.is_empty_tree()
  claim pages.is_tree(shape)
  claim every key: Int {
    every value: List<u8> { not pages.has_record(key, value) }
  }

  prove pages.is_divided_by(
    Ranges { of: SpecMap() }.with_range(1, every_key().low, every_key().high)
  )
}
