// What the tests of several modules share.
import ./device { Device }
import ./fake_device { tiny }
import ./header
import ./key_span { Span }
import ./shape { Shape }
import ./tree { Order, Tree }

pub const default_shape = Shape { page_size: 512, value_size: 32 }

// From `start` up to but not including `end`.
pub fn numbers(start: Int, end: Int) -> List<Int> { List.filled_by(end - start, i => start + i) }

pub fn records_in<D: Device>(
  edit tree: Tree<D>,
  range: Span = Span {},
  order: Order = :ascending,
) -> List<(Int, Text)> {
  var records = List<(Int, Text)>()
  tree.scan(range, order, (key, value) => {
    records.push((key, value.utf8_lossy()))
    :go_on
  })

  records
}

pub fn keys_of(records: [(Int, Text)]) -> List<Int> { records.map(record => record.0) }

// A file has its header, padded to a whole number of pages, then its slots, and then its pages.
// This doesn't ask the pager, so that a change to that layout fails the tests.
pub fn slot_at(slot: Int, shape: Shape = tiny) -> Int {
  header.size.round_up(shape.page_size) + slot * shape.page_size
}

pub fn page_at(number: Int, shape: Shape = tiny) -> Int {
  slot_at(header.max_steps + number - 1, shape)
}

pub fn size_with_pages(count: Int, shape: Shape = tiny) -> Int { page_at(count + 1, shape) }

// These flip a bit among the entries of a tiny page, so a second call undoes the first.
pub fn damage_page(edit file: [u8], number: Int) { file[page_at(number) + 20] ^= 1 }
pub fn damage_slot(edit file: [u8], slot: Int) { file[slot_at(slot) + 10] ^= 1 }

// Takes a tiny page back to the image that it had in an earlier file.
pub fn outdate_page(edit file: [u8], number: Int, earlier: [u8]) {
  (start, end) = (page_at(number), page_at(number + 1))
  file[start..end].copy_from(earlier[start..end])
}
