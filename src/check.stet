// Reading every page of the file, in the same two buffers as everything else.
part of tree

pub data Census { levels: Int, records: Int, leaves: Int, branches: Int, free_pages: Int }

// Visits the nodes level by level from the root, and then the free list.
pub fn Tree.each_page<D: Device, E>(edit self, visit: fn(Buffer) fails E) {
  counters = @pager.counters
  @load(counters.root)
  root_level = Int(@node.level)
  for level in reverse 0..=root_level {
    @walk(u8(level), Span {}, :ascending, (node, span) => {
      // A walk asks only what a scan does, which is all that a leaf needs, and nothing of the root.
      if not node.is_leaf() { check_keys(node, span, :exact) }
      visit(node)
      :go_on
    })
  }

  var next = counters.first_free, free_pages = 0
  while next != no_page {
    free_pages += 1
    if free_pages > counters.page_count { fail Damage.page(next) }  // The list is a circle.
    @pager.load_free(edit @node, next)
    visit(@node)
    next = @node.next_free()
  }
}

// Fails unless the whole file is sound.
//
// It needs no set of the pages that it has seen. A node's level and keys fit only one place in the
// tree, and a free page isn't a node, so no page is visited twice. If the count is right, then,
// each was visited once.
pub fn Tree.check(edit self) -> Census {
  var census = Census { levels: 0, records: 0, leaves: 0, branches: 0, free_pages: 0 }
  @each_page(page => {
    if page.is_free {
      census.free_pages += 1
    } else if page.is_leaf() {
      census.leaves += 1
      census.records += page.count
    } else {
      census.branches += 1
    }

    census.levels = max(census.levels, Int(page.level) + 1)
  })

  pages = census.leaves + census.branches + census.free_pages
  if pages != @pager.counters.page_count or census.records != @pager.counters.records {
    fail Damage.totals
  }

  census
}
