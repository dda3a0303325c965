import ./fake_device { FakeDevice, tiny }

fn started(take device: FakeDevice) -> Pager<FakeDevice> {
  var pager = Pager(device), buffer = Buffer(:a, tiny)
  pager.start(edit buffer)
  pager
}

// One change of three pages: it adds a record to the root, and makes two more leaves.
fn Pager.add_leaves(edit self, key: Int) {
  var intent = @begin(:split), buffer = Buffer(:a, tiny)
  for i in 0..3 {
    if i == 0 { @load_node(edit buffer, 1) } else { @allocate(edit intent, edit buffer, 0) }
    buffer.insert_record(buffer.count, key, "")
    @stage(edit intent, edit buffer)
  }

  @commit(intent, edit buffer)
}

// The last key of each page, or 0 if it has none.
fn Pager.last_keys(edit self) -> List<Int> {
  var keys = List<Int>(), buffer = Buffer(:a, tiny)
  for number in 1..=Int(@counters.page_count) {
    @load_node(edit buffer, u32(number))
    keys.push(if buffer.count == 0 { 0 } else { buffer.key(buffer.count - 1) })
  }

  keys
}

test "a new file gets an empty root when it's first opened" {
  var pager = started(FakeDevice(tiny))
  expect pager.counters == Counters { root: 1, page_count: 1, changes: 1 }
  expect pager.last_keys() == [0]
}

test "a change of three pages goes through one buffer, and lasts" {
  var pager = started(FakeDevice(tiny))
  pager.add_leaves(7)
  var reopened = started(pager.device)
  expect reopened.last_keys() == [7, 7, 7]
}

test "a free page is used again before the file grows" {
  var pager = started(FakeDevice(tiny)), buffer = Buffer(:a, tiny)
  pager.add_leaves(7)
  var intent = pager.begin(:merge)
  pager.load_node(edit buffer, 2)
  pager.release(edit intent, edit buffer)
  pager.commit(intent, edit buffer)
  expect pager.load_node(edit buffer, 2) fails Damage.page(2)

  pager.add_leaves(8)
  expect pager.last_keys() == [8, 8, 7, 8] and pager.counters.first_free == no_page
}

test "a file that isn't a store is refused" {
  expect Pager(FakeDevice {
    bytes: copy each("", "twobuf 1, or so it seems").bytes,
  }) fails Damage.not_a_store
}
