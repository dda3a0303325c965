// Why the spans that a walk works out are the keys that its nodes are responsible for.
part of snapshot

// The nodes make a search tree, in which this one is responsible for just these keys.
pub spec fn Snapshot.has_span(self, number: Int, first: Int, last: Int) -> Bool {
  opaque

  claim if result { @is_node(number) and @is_search_tree() }

  any ranges: Ranges {
    @is_divided_by(ranges)
      and @is_node(number)
      and ranges.at(number) == Range { low: first, high: last + 1 }
  }
}

pub proof fn root_spans_every_key(pages: Snapshot) {
  require pages.is_search_tree()
  claim pages.has_span(pages.root, Int.min_value(), Int.max_value())
}

pub proof fn child_has_its_share(pages: Snapshot, parent: Int, first: Int, last: Int, index: Int) {
  spec links = pages.entries(parent)

  require pages.has_span(parent, first, last), pages.level(parent) != 0, 0 <= index < links.size

  claim key_of(links[0]) == first
  claim pages.has_span(
    child_of(links[index]),
    key_of(links[index]),
    if index + 1 == links.size { last } else { key_of(links[index + 1]) - 1 },
  )
}

pub proof fn span_leads_to_node(pages: Snapshot, number: Int, first: Int, last: Int) {
  require pages.has_span(number, first, last)
  claim every entry in pages.entries(number) { first <= key_of(entry) <= last }
  claim every key: Int {
    if first <= key <= last { pages.leads_to(number, key) }
  }
}

// A leaf's span has a record for a key just if the leaf does.
pub proof fn span_has_the_records(pages: Snapshot, leaf: Int, first: Int, last: Int) {
  require pages.has_span(leaf, first, last), pages.level(leaf) == 0
  claim every key: Int {
    every value: List<u8> {
      if first <= key <= last and pages.has_record(key, value) { has_key(pages.entries(leaf), key) }
    }
  }
}

// The nodes make a search tree, in which this one is responsible for no key above `last`.
pub spec fn Snapshot.ends_by(self, number: Int, last: Int) -> Bool {
  opaque

  claim if result { @is_node(number) and @is_search_tree() }

  any ranges: Ranges {
    @is_divided_by(ranges) and @is_node(number) and ranges.at(number).high <= last + 1
  }
}

pub proof fn every_node_ends(pages: Snapshot, number: Int) {
  require pages.is_search_tree(), pages.is_node(number)
  claim pages.ends_by(number, Int.max_value())
}

pub proof fn span_bounds_node(pages: Snapshot, number: Int, first: Int, last: Int) {
  require pages.has_span(number, first, last)
  claim pages.ends_by(number, last)
}

// The node's keys are in this span, and a branch's start just where that does.
pub spec fn Snapshot.fits(self, number: Int, first: Int, last: Int) -> Bool {
  (every entry in @entries(number) { first <= key_of(entry) <= last })
    and (@level(number) == 0 or @page(number).first_key() == first)
}

// A child fits the span that its parent gives it.
pub proof fn child_fits(pages: Snapshot, parent: Int, last: Int, index: Int) {
  spec links = pages.entries(parent)

  require pages.ends_by(parent, last), pages.level(parent) != 0, 0 <= index < links.size

  spec (child, first) = (child_of(links[index]), key_of(links[index]))
  spec end = if index + 1 == links.size { last } else { key_of(links[index + 1]) - 1 }
  claim pages.ends_by(child, end) and pages.fits(child, first, end)
}

pub proof fn root_is_highest(pages: Snapshot) {
  require pages.is_search_tree()
  claim every number in 1..pages.pages.size {
    if pages.is_node(number) { 0 <= pages.level(number) <= pages.level(pages.root) }
  }
}

// A search for the key of one of a leaf's records finds that leaf, by way of its parent.
pub proof fn key_leads_to_its_leaf(pages: Snapshot, leaf: Int, index: Int) {
  require pages.is_search_tree(), pages.is_leaf(leaf), 0 <= index < pages.entries(leaf).size
  claim pages.leads_to(leaf, key_of(pages.entries(leaf)[index]))
}

pub proof fn key_leads_to_its_parent(pages: Snapshot, parent: Int, leaf: Int, index: Int) {
  require pages.is_search_tree(), pages.is_node(parent), pages.level(parent) == 1
  require any link in pages.entries(parent) { child_of(link) == leaf }
  require 0 <= index < pages.entries(leaf).size

  spec key = key_of(pages.entries(leaf)[index])
  claim pages.leads_to(parent, key) and pages.child_for(parent, key) == leaf
}

// Two searches for a key meet the same node at each level.
pub proof fn searches_agree(pages: Snapshot, number: Int, key: Int) {
  require pages.leads_to(number, key)
  claim every other in 1..pages.pages.size {
    if pages.leads_to(other, key) and pages.level(other) == pages.level(number) { other == number }
  } by {
    // Each is the node that a plain search from the root comes to.
    is_found_by_search(pages, number, key)
    is_found_by_search(pages, other, key)
  }
}

// The node that a search for this key is at, after this many steps from the root.
spec fn Snapshot.search(self, key: Int, depth: Int) -> Int {
  if depth <= 0 { @root } else { @child_for(@search(key, depth - 1), key) }
}

proof fn is_found_by_search(pages: Snapshot, number: Int, key: Int) {
  require pages.leads_to(number, key)

  spec depth = pages.level(pages.root) - pages.level(number)
  claim number == pages.search(key, depth)

  prove every ranges: Ranges {
    if pages.is_divided_by(ranges) and ranges.at(number).has(key) {
      number == pages.search(key, depth)
    }
  } by {
    search_stays_in_range(pages, ranges, key, depth)
  }
}

proof fn search_stays_in_range(pages: Snapshot, ranges: Ranges, key: Int, depth: Int) {
  require pages.is_divided_by(ranges), every_key().has(key), 0 <= depth <= pages.level(pages.root)

  spec found = pages.search(key, depth)
  claim pages.is_node(found)
    and pages.level(found) == pages.level(pages.root) - depth
    and ranges.at(found).has(key)

  if depth > 0 { search_stays_in_range(pages, ranges, key, depth - 1) }
}
