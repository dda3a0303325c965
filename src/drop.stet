// Dropping a range of records.
part of tree

// How many records a scan of this range would give. It loads the same pages as that scan.
pub fn Tree.count(edit self, range: Span) -> Int {
  var count = 0, key = range.first, parent: Span? = none
  while range.has(key) {
    span = @seek(0, key, edit parent)
    (start, end) = @node.indexes_of(range)
    count += end - start
    key = span.last.checked_add(1) else break
  }

  count
}
