// The four small records at the start of the file. Each ends with a checksum, and is encoded in an
// array so that it needs no heap.
import crc
import ./buffer { PageNumber, no_page }
import ./key_span { Span }
import ./shape { PageSize, Shape, ValueSize }

pub const shape_at = 0
pub const shape_size = 20
pub const counters_at = shape_at + shape_size
pub const counters_size = 28
pub const intent_at = counters_at + counters_size
pub const intent_size = 60
pub const drop_at = intent_at + intent_size
pub const drop_size = 20
pub const size = drop_at + drop_size

const magic = "twobuf 2"

// This marks a short header, which ends where the drop's record begins.
const older_magic = "twobuf 1"

// How many pages' worth of the file the header takes, with its padding.
pub fn block_count(shape: Shape) -> Int {
  if shape.page_size >= (if shape.has_short_header { drop_at } else { size }) { 1 } else { 2 }
}

// A short header keeps the drop's record in its padding, unless its pages have 108 to 127 bytes.
pub fn has_room_for_drop(shape: Shape) -> Bool { block_count(shape) * shape.page_size >= size }

// The top bits of two numbers in the file hold `is_unsynced` and `is_dropping`. Older builds take
// the first for part of the number of changes, and carry it along.
const unsynced_flag: u32 = 1 << 31
const dropping_flag: u64 = 1 << 63

// It only has to tell a change from the one before, so it wraps.
pub type ChangeNumber = u32 where it < unsynced_flag

// Where the tree and the free list start, how large they are, and what's under way.
pub data Counters {
  root: PageNumber = no_page,
  page_count: u32 = 0,
  first_free: PageNumber = no_page,
  changes: ChangeNumber = 0,
  records: Size = 0,
  is_dropping: Bool = false,  // The keys in the drop's record are being removed.
  is_unsynced: Bool = false,  // Syncs were deferred, and none is known to have saved every page.
}

// The value of `changes` once the next one is made.
pub fn Counters.next_change(self) -> ChangeNumber { (@changes + 1) % unsynced_flag }

pub type ChangeKind =
  | create
  | put
  | delete
  | split
  | grow
  | borrow
  | merge
  | shrink
  | begin_drop
  | end_drop
  | trim
  | unlink
  | move
  | defer_syncs
  | resume_syncs

// Step n of a change copies staging slot n to this page. The checksum identifies the new image.
pub data Step { page: PageNumber = no_page, checksum: u32 = 0 }

pub const max_steps = 3

// Describes a change: the steps that make it, and the counters once it's made.
pub data Intent {
  kind: ChangeKind,
  old_page_count: u32,
  counters: Counters,
  steps: [Step; max_steps] = [Step {}; max_steps],
  step_count: Size = 0,
} where step_count <= max_steps

fn seal(edit record: [u8]) {
  end = record.size - 4
  record.store_le32(end, crc.crc32c(0, record[..end]))
}

fn is_sealed(record: [u8]) -> Bool {
  end = record.size - 4
  record.load_le32(end) == crc.crc32c(0, record[..end])
}

pub fn encode_shape(shape: Shape) -> [u8; shape_size] {
  var record = [u8(0); shape_size]
  record[..8].copy_from((if shape.has_short_header { older_magic } else { magic }).bytes)
  record.store_le32(8, u32(shape.page_size))
  record.store_le32(12, u32(shape.value_size))
  seal(edit record)
  record
}

pub fn decode_shape(record: [u8; shape_size]) -> Shape? {
  has_short_header = record.starts_with(older_magic)
  if not (has_short_header or record.starts_with(magic)) or not is_sealed(record) { return none }

  sizes = try Shape.of(try PageSize.of(record.load_le32(8)), try ValueSize.of(record.load_le32(12)))
  Shape { ..sizes, has_short_header }
}

fn store_counters(edit bytes: [u8], counters: Counters) {
  bytes.store_le32(0, counters.root)
  bytes.store_le32(4, counters.page_count)
  bytes.store_le32(8, counters.first_free)
  bytes.store_le32(12, counters.changes + if counters.is_unsynced { unsynced_flag } else { 0 })
  bytes.store_le64(16, u64(counters.records) + if counters.is_dropping { dropping_flag } else { 0 })
}

fn load_counters(bytes: [u8]) -> Counters? {
  Counters {
    root: bytes.load_le32(0),
    page_count: bytes.load_le32(4),
    first_free: bytes.load_le32(8),
    changes: bytes.load_le32(12) % unsynced_flag,
    records: try Size.of(bytes.load_le64(16) % dropping_flag),
    is_dropping: bytes.load_le64(16) >= dropping_flag,
    is_unsynced: bytes.load_le32(12) >= unsynced_flag,
  }
}

pub fn encode_counters(counters: Counters) -> [u8; counters_size] {
  var record = [u8(0); counters_size]
  store_counters(edit record, counters)
  seal(edit record)
  record
}

pub fn decode_counters(record: [u8; counters_size]) -> Counters? {
  if is_sealed(record) { load_counters(record) } else { none }
}

fn store_step(edit bytes: [u8], step: Step) {
  bytes.store_le32(0, step.page)
  bytes.store_le32(4, step.checksum)
}

fn load_step(bytes: [u8]) -> Step {
  Step { page: bytes.load_le32(0), checksum: bytes.load_le32(4) }
}

// An older build ignores an intent whose kind it doesn't know, and would leave a move half made. So
// a move is written as a put, and marked in a byte that those builds don't look at.
const move_mark_at = 2

pub fn encode_intent(intent: Intent) -> [u8; intent_size] {
  var record = [u8(0); intent_size]
  record[0] = u8(Int(if intent.kind is :move { ChangeKind.put } else { intent.kind }))
  record[1] = u8(intent.step_count)
  record[move_mark_at] = if intent.kind is :move { 1 } else { 0 }
  record.store_le32(4, intent.old_page_count)
  store_counters(edit record[8..32], intent.counters)
  store_step(edit record[32..40], intent.steps[0])
  store_step(edit record[40..48], intent.steps[1])
  store_step(edit record[48..56], intent.steps[2])
  seal(edit record)
  record
}

// What the file holds while no change is under way.
pub const no_intent = [u8(0); intent_size]

// Returns none for `no_intent`, and for a record whose write was cut short.
pub fn decode_intent(record: [u8; intent_size]) -> Intent? {
  if not is_sealed(record) or record[1] > max_steps { return none }

  Intent {
    kind: if record[move_mark_at] == 1 { :move } else { try ChangeKind.all.get(record[0]) },
    old_page_count: record.load_le32(4),
    counters: try load_counters(record[8..32]),
    steps: [load_step(record[32..40]), load_step(record[40..48]), load_step(record[48..56])],
    step_count: record[1],
  }
}

// The range of the latest drop. It means nothing unless the counters say that one is under way.
pub fn encode_drop(range: Span) -> [u8; drop_size] {
  var record = [u8(0); drop_size]
  record.store_le64(0, u64.wrap(range.first))
  record.store_le64(8, u64.wrap(range.last))
  seal(edit record)
  record
}

pub fn decode_drop(record: [u8; drop_size]) -> Span? {
  if is_sealed(record) {
    Span { first: try record.le_i64(0), last: try record.le_i64(8) }
  } else {
    none
  }
}

// The whole of a new file. It has no pages until it's first opened.
pub fn new_file(shape: Shape) -> [u8; size] {
  var bytes = [u8(0); size]
  bytes[shape_at..counters_at].copy_from(encode_shape(shape))
  bytes[counters_at..intent_at].copy_from(encode_counters(Counters {}))
  bytes
}

pub proof fn counters_read_back(counters: Counters) {
  claim decode_counters(encode_counters(counters)) == counters
}

pub proof fn intent_reads_back(intent: Intent) {
  claim decode_intent(encode_intent(intent)) == intent
}

pub proof fn no_intent_reads_back() { claim decode_intent(no_intent) is none }

pub proof fn shape_reads_back(shape: Shape) { claim decode_shape(encode_shape(shape)) == shape }

pub proof fn drop_reads_back(range: Span) { claim decode_drop(encode_drop(range)) == range }
