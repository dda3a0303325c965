// A page buffer, and the layout of the page that it holds.
//
//     0  checksum of the rest, seeded with the page's number (4 bytes)
//     4  1 for a node, or 2 for a free page, plus 128 if the checksum is a hash
//     5  the node's level
//     6  its number of entries (2 bytes)
//     8  its entries in key order, or the number of the next free page
//
// Each entry of a branch has the lowest key that its child may hold, including the first entry. So
// branches and leaves are split and refilled by the same code.
import crc
import xxh
import ./fill
import ./key_span { Span }
import ./page {
  Page, checksum_in, child_of, entries_in, has_key, index_for, is_sorted, key_of, length_of,
  page_in, value_of,
}
import ./shape { Shape, key_size, page_header_size, value_length_size }

// Pages are numbered from 1, and 0 ends the list of free pages.
pub type PageNumber = u32
pub const no_page: PageNumber = 0

const kind_at = 4
const level_at = 5
const count_at = 6
const node_kind: u8 = 1
const free_kind: u8 = 2
const hashed_flag: u8 = 128

// Every branch has two children or more, so page numbers run out before a tree is this tall.
pub const level_limit = 33

pub type BufferName = a | b

// It's unique so that no code can make a third page by copying one.
pub unique type Buffer {
  pub readonly name: BufferName,
  pub readonly shape: Shape,
  pub readonly bytes: List<u8>,
  pub readonly number: PageNumber = no_page,
  pub readonly is_free: Bool = false,
  pub readonly level: u8 = 0,
  pub readonly count: Size = 0,
} where bytes.size == shape.page_size
  claim page_header_size + @count * @shape.entry_size(@level) <= @bytes.size

pub spec fn Buffer.entries(self) -> List<List<u8>> {
  entries_in(@bytes, @shape.entry_size(@level), @count)
}

pub spec fn Buffer.page(self) -> Page {
  if @is_free {
    return Page { kind: :free, next_free: little_endian(@bytes[8..12]) }
  }

  Page { kind: :node, level: @level, entries: @entries() }
}

pub fn Buffer.new(name: BufferName, shape: Shape) -> Buffer {
  Buffer { name, shape, bytes: List.filled(shape.page_size, u8(0)) }
}

pub fn Buffer.capacity(self) -> fill.Capacity {
  claim result == page.capacity(@shape, @level)

  @shape.capacity(@level)
}

pub fn Buffer.is_leaf(self) -> Bool { @level == 0 }
pub fn Buffer.is_full(self) -> Bool { @count >= @capacity() }
pub fn Buffer.is_thin(self) -> Bool { @count <= fill.minimum(@capacity()) }

// Where the entry at this index starts.
fn Buffer.offset(self, index: Int) -> Int { page_header_size + index * @shape.entry_size(@level) }

pub fn Buffer.key(self, index: Int) -> Int {
  require 0 <= index < @count
  claim result == key_of(@entries()[index])

  @bytes.le_i64(@offset(index)) else panic("a node's entries fit in its page")
}

pub fn Buffer.value(self, index: Int) -> [u8] {
  require @is_leaf(), 0 <= index < @count
  claim if length_of(@entries()[index]) <= @shape.value_size {
    result == value_of(@entries()[index])
  }

  start = @offset(index) + key_size + value_length_size
  @bytes[start..start + @value_length(index)]
}

fn Buffer.value_length(self, index: Int) -> Int {
  claim if 0 <= index < @count { result == length_of(@entries()[index]) }

  @bytes.load_le16(@offset(index) + key_size)
}

pub fn Buffer.child(self, index: Int) -> PageNumber {
  require not @is_leaf(), 0 <= index < @count
  claim result == child_of(@entries()[index])

  @bytes.load_le32(@offset(index) + key_size)
}

pub fn Buffer.next_free(self) -> PageNumber {
  require @is_free
  claim result == @page().next_free

  @bytes.load_le32(page_header_size)
}

// The index that this key has, or would have if it were inserted.
pub fn Buffer.position(self, key: Int) -> Int {
  claim 0 <= result <= @count
  claim if is_sorted(@entries()) {
    every i, entry in @entries() { (key_of(entry) < key) == (i < result) }
  }

  @count.partition_point(i => @key(i) < key)
}

pub fn Buffer.find(self, key: Int) -> Int? {
  claim if result is some(index) { 0 <= index < @count and key_of(@entries()[index]) == key }
  claim if result is none and is_sorted(@entries()) { not has_key(@entries(), key) }

  index = @position(key)
  if index < @count and @key(index) == key { index } else { none }
}

// Where the entries with keys in this range start and end.
pub fn Buffer.indexes_of(self, range: Span) -> (Int, Int) {
  claim 0 <= result.0 <= result.1 <= @count
  claim if is_sorted(@entries()) {
    every i, entry in @entries() { range.has(key_of(entry)) == (result.0 <= i < result.1) }
  }

  start = @position(range.first)
  (start, start + (@count - start).partition_point(i => @key(start + i) <= range.last))
}

// The index of the child that this key belongs under.
pub fn Buffer.child_index(self, key: Int) -> Int {
  require @count > 0
  claim if is_sorted(@entries()) { result == index_for(@entries(), key) }

  (@count - 1).partition_point(i => @key(i + 1) <= key)
}

// Makes this an empty node.
pub fn Buffer.reset(edit self, number: PageNumber, level: u8) {
  @bytes.fill(0)
  (@number, @is_free, @level, @count) = (number, false, level, 0)
}

pub fn Buffer.make_free(edit self, next_free: PageNumber) {
  claim @page() == Page { kind: :free, next_free } and @number == old @number

  @reset(@number, 0)
  @is_free = true
  @bytes.store_le32(page_header_size, next_free)
}

pub fn Buffer.set_key(edit self, index: Int, key: Int) {
  require 0 <= index < @count
  claim @entries() == (old self).entries().with_item_at(index, @entries()[index])
  claim key_of(@entries()[index]) == key
  claim @entries()[index][key_size..] == (old self).entries()[index][key_size..]
  claim child_of(@entries()[index]) == child_of((old self).entries()[index])

  @bytes.store_le64(@offset(index), u64.wrap(key))
}

pub fn Buffer.set_value(edit self, index: Int, value: [u8]) {
  require @is_leaf(), 0 <= index < @count, value.size <= @shape.value_size
  claim @entries() == (old self).entries().with_item_at(index, @entries()[index])
  claim key_of(@entries()[index]) == key_of((old self).entries()[index])
  claim length_of(@entries()[index]) == value.size and value_of(@entries()[index]) == value

  length_at = @offset(index) + key_size
  start = length_at + value_length_size
  @bytes.store_le16(length_at, u16(value.size))
  @bytes[start..start + value.size].copy_from(value)
  @bytes[start + value.size..start + @shape.value_size].fill(0)
}

pub fn Buffer.insert_record(edit self, index: Int, key: Int, value: [u8]) {
  claim 0 <= index < @count and @entries().without(index) == (old self).entries()
  claim key_of(@entries()[index]) == key
  claim length_of(@entries()[index]) == value.size and value_of(@entries()[index]) == value

  @open_gap(index, 1)
  @set_key(index, key)
  @set_value(index, value)
}

pub fn Buffer.insert_child(edit self, index: Int, key: Int, child: PageNumber) {
  require not @is_leaf()
  claim 0 <= index < @count and @entries().without(index) == (old self).entries()
  claim key_of(@entries()[index]) == key and child_of(@entries()[index]) == child

  @open_gap(index, 1)
  @set_key(index, key)
  @bytes.store_le32(@offset(index) + key_size, child)
}

// Makes room for entries at this index, which the caller has to fill.
fn Buffer.open_gap(edit self, index: Int, count: Int) {
  require 0 <= index <= @count, 0 <= count <= @capacity() - @count
  claim @count == old @count + count
  claim every i in 0..index { @entries()[i] == (old self).entries()[i] }
  claim every i in index..old @count { @entries()[i + count] == (old self).entries()[i] }

  (start, gap_end, end) = (@offset(index), @offset(index + count), @offset(@count))
  @bytes.copy_items(start, gap_end, end - start)
  @count += count
}

pub fn Buffer.remove(edit self, index: Int, count: Int = 1) {
  require 0 <= index <= @count, 0 <= count <= @count - index
  claim @entries() == (old self).entries()[..index] + (old self).entries()[index + count..]

  (start, gap_end, end) = (@offset(index), @offset(index + count), @offset(@count))
  @bytes.copy_items(gap_end, start, end - gap_end)
  @bytes[end - (gap_end - start)..end].fill(0)
  @count -= count
}

// Inserts a run of another node's entries.
fn Buffer.insert_from(edit self, index: Int, source: Buffer, first: Int, count: Int) {
  proved require source.shape == @shape,
    source.level == @level,
    0 <= first,
    first + count <= source.count
  spec before = (old self).entries()
  claim @entries() == before[..index] + source.entries()[first..first + count] + before[index..]

  entries = source.bytes[source.offset(first)..source.offset(first + count)]
  @open_gap(index, count)
  start = @offset(index)
  @bytes[start..start + entries.size].copy_from(entries)
}

// Moves entries between two neighbors until the left one has `left_count`. A split starts with the
// right one empty, and a merge ends with it empty.
pub fn divide(edit left: Buffer, edit right: Buffer, left_count: Int) {
  require left.shape == right.shape, left.level == right.level
  require 0 <= left_count <= left.capacity()
  require 0 <= left.count + right.count - left_count <= right.capacity()
  require left.count <= left.capacity(), right.count <= right.capacity()

  // No entry is lost, repeated, changed or moved out of order.
  claim left.entries() + right.entries() == (old left).entries() + (old right).entries()
  claim left.count == left_count and left.count + right.count == old left.count + old right.count

  if left_count < left.count {
    moved = left.count - left_count
    right.insert_from(0, left, left_count, moved)
    left.remove(left_count, moved)
  } else {
    moved = left_count - left.count
    left.insert_from(left.count, right, 0, moved)
    right.remove(0, moved)
  }
}

// Completes the header, so that `bytes` is ready to be written.
pub fn Buffer.seal(edit self) {
  claim @page() == (old self).page() and page_in(@bytes, @number, @shape) == @page()

  @bytes[kind_at] = hashed_flag + if @is_free { free_kind } else { node_kind }
  @bytes[level_at] = @level
  @bytes.store_le16(count_at, u16(@count))
  @bytes.store_le32(0, @computed_checksum())
}

// The checksum that the page had when it was last sealed or loaded.
pub fn Buffer.checksum(self) -> u32 {
  claim result == checksum_in(@bytes)

  @bytes.load_le32(0)
}

// Recovery knows an image by its checksum, and a CRC can't tell apart two values that each end with
// their own. So pages are sealed with a hash, and only those from older builds have a CRC.
fn Buffer.computed_checksum(self) -> u32 {
  rest = @bytes[kind_at..]
  if rest[0] >= hashed_flag {
    u32.wrap(xxh.xxh64(rest, @number))
  } else {
    crc.crc32c(@number, rest)
  }
}

// Has `fetch` fill the buffer and say how many bytes it got. Returns whether they're a sound image
// of the page with this number.
pub fn Buffer.load<E>(edit self, number: PageNumber, fetch: fn(edit [u8]) -> Int fails E) -> Bool {
  (@number, @count) = (number, 0)
  fetch(edit @bytes) == @bytes.size and @unseal()
}

// Reads the header, and returns whether the page is sound.
fn Buffer.unseal(edit self) -> Bool {
  proved require @count == 0
  claim result == page_in(@bytes, @number, @shape).is_sound(@number, @shape)
  claim if result { @page() == page_in(@bytes, @number, @shape) }

  if @checksum() != @computed_checksum() { return false }

  (kind, count) = (@bytes[kind_at] % hashed_flag, @bytes.load_le16(count_at))
  (@is_free, @level) = (kind == free_kind, @bytes[level_at])
  if @is_free { return @next_free() != @number }
  if kind != node_kind or @level >= level_limit or count > @capacity() { return false }

  @count = count
  @has_sound_entries()
}

fn Buffer.has_sound_entries(self) -> Bool {
  claim if not @is_free and @level < level_limit { result == @page().is_sound(@number, @shape) }

  for i in 0..@count {
    invariant is_sorted(@entries()[..i])

    if i > 0 and @key(i - 1) >= @key(i) { return false }
    if @is_leaf() and @value_length(i) > @shape.value_size { return false }
  }

  @is_leaf() or @count >= 2
}
