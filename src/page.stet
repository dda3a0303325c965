// What a page's bytes mean, in the words that claims use. None of this is compiled. It spells the
// layout out again, so that buffer.stet is proved against something other than itself.
import crc
import xxh
import ./shape { Shape }

pub spec type Kind = node | free | damaged

pub spec data Page { kind: Kind, level: Int = 0, entries: List<List<u8>> = [], next_free: Int = 0 }

// The bytes from `start` to `end`, or no bytes if they aren't all there.
pub spec fn cut(bytes: [u8], start: Int, end: Int) -> [u8] {
  if 0 <= start <= end <= bytes.size { bytes[start..end] } else { [] }
}

// An entry is a key, and then either a value with its length, or a child.
pub spec fn key_of(entry: [u8]) -> Int {
  opaque

  claim Int.min_value() <= result <= Int.max_value()

  unsigned = little_endian(cut(entry, 0, 8))
  if unsigned < 1 << 63 { unsigned } else { unsigned - (1 << 64) }
}

pub spec fn length_of(entry: [u8]) -> Int {
  opaque
  little_endian(cut(entry, 8, 10))
}

pub spec fn value_of(entry: [u8]) -> [u8] {
  opaque

  claim result.size < 1 << 16

  cut(entry, 10, 10 + length_of(entry))
}

pub spec fn child_of(entry: [u8]) -> Int {
  opaque
  little_endian(cut(entry, 8, 12))
}

pub spec fn entry_in(image: [u8], entry_size: Int, index: Int) -> [u8] {
  opaque
  cut(image, 8 + index * entry_size, 8 + index * entry_size + entry_size)
}

pub spec fn entries_in(image: [u8], entry_size: Int, count: Int) -> List<List<u8>> {
  opaque

  claim result.size == max(count, 0)
  claim every i in 0..count { result[i] == entry_in(image, entry_size, i) }

  range_list(0, count).map(i => entry_in(image, entry_size, i))
}

pub spec fn Page.first_key(self) -> Int { key_of(@entries.first() else []) }

pub spec fn is_sorted(entries: [List<u8>]) -> Bool {
  every j in 0..entries.size {
    every i in 0..j { key_of(entries[i]) < key_of(entries[j]) }
  }
}

pub spec fn has_key(entries: [List<u8>], key: Int) -> Bool {
  any entry in entries { key_of(entry) == key }
}

// How many entries fit in a node of this level.
pub spec fn capacity(shape: Shape, level: Int) -> Int {
  opaque

  claim 4 <= result <= 65536

  (shape.page_size - 8) / if level == 0 { 10 + shape.value_size } else { 12 }
}

pub spec fn minimum(shape: Shape, level: Int) -> Int { max(2, capacity(shape, level) / 4) }

pub spec fn checksum_in(image: [u8]) -> Int { little_endian(cut(image, 0, 4)) }

// What an image says, if it's whole and was written for the page with this number.
pub spec fn page_in(image: [u8], number: u32, shape: Shape) -> Page {
  opaque
  damaged = Page { kind: :damaged }
  if image.size != shape.page_size { return damaged }

  (is_hashed, kind, rest) = (image[4] >= 128, image[4] % 128, image[4..])
  if is_hashed and checksum_in(image) != xxh.xxh64(rest, number) % (1 << 32) { return damaged }
  if not is_hashed and checksum_in(image) != crc.crc32c_of(number, rest) { return damaged }
  if kind == 2 {
    return Page { kind: :free, next_free: little_endian(image[8..12]) }
  }

  (level, count) = (image[5], little_endian(image[6..8]))
  entry_size = if level == 0 { 10 + shape.value_size } else { 12 }
  if kind != 1 or 8 + count * entry_size > image.size { return damaged }
  Page { kind: :node, level, entries: entries_in(image, entry_size, count) }
}

// Whether a page makes sense by itself.
pub spec fn Page.is_sound(self, number: Int, shape: Shape) -> Bool {
  opaque
  match @kind {
    :damaged => false
    :free => @next_free != number
    :node => 0 <= @level < 33
      and is_sorted(@entries)
      and if @level == 0 {
        every entry in @entries { length_of(entry) <= shape.value_size }
      } else {
        @entries.size >= 2
      }
  }
}

// The entry of a branch that a search for this key follows.
pub spec fn index_for(entries: [List<u8>], key: Int) -> Int {
  opaque

  claim 0 <= result < max(entries.size, 1)
  claim result == 0 or key_of(entries[result]) <= key
  claim every i in result + 1..entries.size { key < key_of(entries[i]) }

  entries.find_last_where(entry => key_of(entry) <= key) else 0
}

// In a leaf, the key now has this value, or none, and every other entry is as it was.
pub spec fn leaf_only_sets(
  key: Int,
  value: List<u8>?,
  before: [List<u8>],
  after: [List<u8>],
) -> Bool {
  opaque
  (every entry in before { key_of(entry) == key or after.has(entry) })
    and (every entry in after {
      if key_of(entry) == key { value == value_of(entry) } else { before.has(entry) }
    })
    and (value is none or has_key(after, key))
}
