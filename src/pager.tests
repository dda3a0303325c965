import ./fake_device { FakeDevice, tiny }
import ./helpers { damage_slot, size_with_pages }

fn started(take device: FakeDevice) -> Pager<FakeDevice> {
  var pager = Pager(device), buffer = Buffer(:a, tiny)
  pager.start(edit buffer)
  pager
}

// One change of three pages: it adds a record to the root, and makes two more leaves.
fn Pager.add_leaves(edit self, key: Int) {
  var intent = @begin(:split), buffer = Buffer(:a, tiny)
  for i in 0..3 {
    if i == 0 { @load_node(edit buffer, 1) } else { @allocate(edit intent, edit buffer, 0) }
    buffer.insert_record(buffer.count, key, "")
    @stage(edit intent, edit buffer)
  }

  @commit(intent, edit buffer)
}

// The last key of each page, or 0 if it has none.
fn Pager.last_keys(edit self) -> List<Int> {
  var keys = List<Int>(), buffer = Buffer(:a, tiny)
  for number in 1..=Int(@counters.page_count) {
    @load_node(edit buffer, u32(number))
    keys.push(if buffer.count == 0 { 0 } else { buffer.key(buffer.count - 1) })
  }

  keys
}

test "a new file gets an empty root when it's first opened" {
  var pager = started(FakeDevice(tiny))
  expect pager.counters == Counters { root: 1, page_count: 1, changes: 1 }
  expect pager.last_keys() == [0]
}

test "a change of three pages goes through one buffer, and lasts" {
  var pager = started(FakeDevice(tiny))
  pager.add_leaves(7)
  var reopened = started(pager.device)
  expect reopened.last_keys() == [7, 7, 7]
}

test "a free page is used again before the file grows" {
  var pager = started(FakeDevice(tiny)), buffer = Buffer(:a, tiny)
  pager.add_leaves(7)
  var intent = pager.begin(:merge)
  pager.load_node(edit buffer, 2)
  pager.release(edit intent, edit buffer)
  pager.commit(intent, edit buffer)
  expect pager.load_node(edit buffer, 2) fails Damage.page(2)

  pager.add_leaves(8)
  expect pager.last_keys() == [8, 8, 7, 8] and pager.counters.first_free == no_page
}

test "no node is made at a level that couldn't be loaded again" {
  var pager = started(FakeDevice(tiny)), buffer = Buffer(:a, tiny), intent = pager.begin(:grow)
  expect pager.allocate(edit intent, edit buffer, 32) succeeds
  expect pager.allocate(edit intent, edit buffer, 33) fails OutOfPageNumbers {}
}

test "a file that isn't a store is refused" {
  expect Pager(FakeDevice {
    bytes: copy each("", "twobuf 1, or so it seems").bytes,
  }) fails Damage.not_a_store
}

// The writes of `add_leaves` are three slots, the intent, two new pages, the root, the counters and
// the clearing. This tears the one after `writes`.
fn killed_after(writes: Int) -> FakeDevice {
  var pager = started(FakeDevice(tiny))
  pager.device.writes_left = writes
  expect pager.add_leaves(7) fails _
  FakeDevice { bytes: pager.device.bytes }
}

test "a change is abandoned until it touches the old tree, and finished from then on" {
  writes = each(0..9)
  var pager = started(killed_after(writes))
  expect pager.last_keys() == if writes < 6 { [0].list() } else { [7, 7, 7].list() }
  expect pager.device.bytes.size == size_with_pages(pager.counters.page_count)
  expect not pager.needs_recovery()
}

test "recovery can be killed too" {
  var pager = Pager(killed_after(each(6..8))), buffer = Buffer(:a, tiny)
  pager.device.writes_left = each(0..5)
  expect pager.start(edit buffer) fails _

  pager.device.writes_left = none
  pager.start(edit buffer)
  expect pager.last_keys() == [7, 7, 7]
}

test "creation can be killed at any write" {
  var pager = Pager(FakeDevice(tiny)), buffer = Buffer(:a, tiny)
  pager.device.writes_left = each(0..8)
  expect pager.start(edit buffer) fails _

  var reopened = started(FakeDevice { bytes: pager.device.bytes })
  expect reopened.last_keys() == [0]
}

test "an intent that comes back after its slots were reused does no harm" {
  old_intent = killed_after(7).bytes[header.intent_at..header.drop_at].list()
  var device = started(killed_after(7)).device
  device.bytes[header.intent_at..header.drop_at].copy_from(old_intent)
  damage_slot(edit device.bytes, each(0, 1, 2))

  var pager = started(device)
  expect pager.last_keys() == [7, 7, 7] and not pager.needs_recovery()
}

test "a damaged slot is never copied over a page" {
  var device = killed_after(6)
  damage_slot(edit device.bytes, each(0, 1, 2))
  expect started(device) fails Damage.unfinished_change
}

test "a change isn't taken as finished just because its counters were written" {
  var device = killed_after(4)
  finished = started(killed_after(7)).device.bytes
  counters = finished[header.counters_at..header.intent_at]
  device.bytes[header.counters_at..header.intent_at].copy_from(counters)
  damage_slot(edit device.bytes, 0)
  expect started(device) fails Damage.unfinished_change
}

// The writes of `begin_drop` are the range, the intent, the counters and the clearing.
test "a drop is under way from its first write of the counters until it's ended" {
  (range, writes) = (Span { first: -5, last: 7 }, each(0..4))
  var victim = started(FakeDevice(tiny)), buffer = Buffer(:a, tiny)
  victim.device.writes_left = writes
  expect victim.begin_drop(range, edit buffer) fails _

  var pager = started(FakeDevice { bytes: victim.device.bytes })
  if pager.counters.is_dropping {
    expect writes >= 2 and pager.needs_recovery() and pager.read_drop() == range
    pager.end_drop(edit buffer)
  } else {
    expect writes < 2
  }

  expect not pager.needs_recovery()
}

test "a range is kept clear of the slots, or else refused before anything is written" {
  shape = Shape {
    page_size: each(64, 107, 108, 127, 128),
    value_size: 4,
    has_short_header: each(false, true),
  }

  var pager = Pager(FakeDevice(shape)), buffer = Buffer(:a, shape)
  pager.start(edit buffer)
  before = copy pager.device.bytes
  if shape.has_short_header and shape.page_size is 108..=127 {
    expect pager.begin_drop(Span {}, edit buffer) fails NoRoomForDrop {}
    expect pager.device.bytes == before
  } else {
    pager.begin_drop(Span {}, edit buffer)
    slots_at = offset(shape, 1, :slot(0))
    expect slots_at >= header.size and pager.device.bytes[slots_at..] == before[slots_at..]
  }
}

// Its writes are the intent, the counters and the clearing.
fn Pager.flip_unsynced(edit self) {
  var buffer = Buffer(:a, tiny)
  if @counters.is_unsynced { @flag_synced(edit buffer) } else { @flag_unsynced(edit buffer) }
}

test "a change to the flag for deferred syncs is abandoned unless it has touched the counters" {
  var victim = started(FakeDevice(tiny))
  if each(false, true) { victim.flip_unsynced() }
  before = victim.counters
  victim.device.writes_left = 2
  expect victim.flip_unsynced() fails _

  var bytes = copy victim.device.bytes
  is_touched = each(false, true)
  if not is_touched {
    bytes[header.counters_at..header.intent_at].copy_from(header.encode_counters(before))
  }

  expect started(FakeDevice { bytes }).counters
    == Counters { ..before, is_unsynced: before.is_unsynced != is_touched }
}
