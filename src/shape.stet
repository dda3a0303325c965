// The sizes that are fixed when a file is created, and how many entries they fit in a page.

pub const page_header_size = 8
pub const key_size = 8

// A leaf's entry is a key, the value's length and room for the longest value.
pub const value_length_size = 2

// A branch's entry is a key and a page number.
pub const branch_entry_size = key_size + 4

// With fewer entries than this, a split would leave a branch with a single child.
pub const min_capacity = 4

pub type PageSize = Int where 64 <= it <= 65536
pub type ValueSize = Int where 0 <= it <= 65535

pub data Shape {
  page_size: PageSize,
  value_size: ValueSize,
  has_short_header: Bool = false,  // The file was created before there were drops.
} where value_size <= max_value_size(page_size)

pub fn max_value_size(page_size: PageSize) -> Int {
  (page_size - page_header_size) / min_capacity - key_size - value_length_size
}

// Returns none if the values are too long for pages of this size.
pub fn Shape.of(page_size: PageSize, value_size: ValueSize) -> Shape? {
  if value_size <= max_value_size(page_size) { Shape { page_size, value_size } } else { none }
}

// Leaves are at level 0, and the branches above them count up from there.
pub fn Shape.entry_size(self, level: u8) -> Int {
  if level == 0 { key_size + value_length_size + @value_size } else { branch_entry_size }
}

pub fn Shape.capacity(self, level: u8) -> Int {
  claim min_capacity <= result <= @page_size
  claim page_header_size + result * @entry_size(level) <= @page_size

  (@page_size - page_header_size) / @entry_size(level)
}

expect Shape { page_size: 512, value_size: 32 }.capacity(0) == 12
expect Shape { page_size: 512, value_size: 32 }.capacity(1) == 42
expect Shape.of(64, 4) is some(smallest) and smallest.capacity(0) == 4 and smallest.capacity(1) == 4
expect Shape.of(64, 5) is none
