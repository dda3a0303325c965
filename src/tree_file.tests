// These tests cut the power on a simulated disk, which then loses or garbles unsynced writes.
import crc
import random
import sim
import system { FakeDisk }
import tasks
import ./fake_device { tiny }
import ./helpers {
  damage_page, damage_slot, default_shape, keys_of, numbers, records_in, size_with_pages, slot_at,
}
import ./key_span { Span }
import ./pager { Damage }
import ./sync_once
import ./tree { Next }

with Fs, Disk, FileInfo, FileControl = FakeDisk.new()

// Puts each key that's missing, and deletes each one that's there.
fn toggle(keys: [Int], edit committed: Int, options: Options = Options {}) {
  var tree = open("log", :write, options)
  for key in keys {
    if not tree.delete(key) { tree.put(key, "{key}") }
    committed += 1
  }
}

fn keys_after(toggled: [Int]) -> List<Int> {
  Set.of(toggled).keys().filter(key => toggled.count(other => other == key) % 2 == 1).sorted()
}

fn checked_records() -> List<(Int, Text)> {
  var tree = open("log", :read)
  _ = tree.check()
  records_in(edit tree)
}

fn checked_keys() -> List<Int> { keys_of(checked_records()) }

fn keys_in(take tree: FileTree) -> List<Int> { keys_of(records_in(edit tree)) }

// Cuts the power at a reader's first change to the disk, then at the next one's second, and so on.
fn cut_power_during_recovery(cuts: Int, seed: Int) {
  for cut in 0..cuts {
    Disk.power_loss_after = cut
    _ = checked_keys() catch io.Error(_) { [] }
    Disk.restart(seed + cut)
  }

  Disk.power_loss_after = -1
}

// These grow the root, split, borrow, merge, shrink the root, and then use a free page again.
const toggles: List<Int> = [1, 2, 3, 4, 5, 6, 7, 3, 1, 2, 4, 5, 8, 9, 10]

test "power cuts during changes and their recovery lose no committed record" {
  set_time_limit(120s)
  (first_cut, seed) = (each(0..150), each(0..6))
  Disk.garbles_torn_writes = true
  _ = create("log", tiny)

  var committed = 0
  Disk.power_loss_after = first_cut
  toggle(toggles, edit committed) catch io.Error(_) {}
  Disk.restart(first_cut + seed)
  cut_power_during_recovery(12, first_cut + seed)

  found = checked_keys()
  expect found == keys_after(toggles[..committed])
    or found == keys_after(toggles.first_items(committed + 1))
}

// A reading as a sensor might send it, which ends with a checksum of its own.
fn packet(reading: Str) -> List<u8> { concat([reading, crc.crc32c(0, reading).le_bytes()]) }

// Cuts the power while one value replaces another, and expects to find either of them whole.
fn replace_despite_power_cut(shape: Shape, before: [u8], after: [u8]) {
  {
    // The last change is to another leaf, so that the slot has no image of this one.
    var tree = create("log", shape)
    for key in 1..=shape.capacity(0) + 1 { tree.put(key, before) }
  }

  Disk.power_loss_after = each(0..10)
  open("log", :write).put(1, after) catch io.Error(_) {}
  Disk.restart(each(0..40))

  Disk.power_loss_after = -1
  expect open("log", :read).get(1, value => { expect value == before or value == after })
}

test "a power cut doesn't cost the file when values end with their own CRC-32C" {
  replace_despite_power_cut(default_shape, packet("pulse 71"), packet("pulse 74"))
}

test "a power cut doesn't mix two values that end with their own CRC-32C" {
  // The note fills the page's first sector, so that the packet is alone in the second.
  before = concat(["Monday".pad_end(494), packet("pulse 71")])
  after = concat(["Tuesday".pad_end(494), packet("pulse 74")])
  replace_despite_power_cut(Shape { page_size: 4096, value_size: 1000 }, before, after)
}

test "records that are committed after a failed write or sync survive a power cut" {
  set_time_limit(120s)
  (failure, seed) = (each(0..150), each(0..3))
  _ = create("log", tiny)

  var committed = 0
  Disk.failing_changes = [failure]
  toggle(toggles, edit committed) catch io.Error(_) {}
  Disk.failing_changes = []
  if checked_keys() != keys_after(toggles[..committed]) { committed += 1 }
  toggle(toggles[committed..], edit committed)

  Disk.restart(failure + seed)
  expect checked_keys() == keys_after(toggles)
}

// Dropping this from the keys 1 to 16 trims, frees and refills leaves, and lowers the root.
const doomed = Span { first: 2, last: 14 }
const all_keys = numbers(1, 17)

fn create_with_all_keys() {
  var tree = create("log", tiny)
  for key in all_keys { tree.put(key, "") }
}

test "power cuts during a drop and its recovery leave all of its range or none" {
  set_time_limit(120s)
  (first_cut, seed) = (each(0..150), each(0..4))
  Disk.garbles_torn_writes = true
  create_with_all_keys()

  // An earlier drop leaves its range in the header, and its key is put back.
  _ = open("log", :write).drop(Span { first: 15, last: 15 })
  open("log", :write).put(15, "")

  Disk.power_loss_after = first_cut
  is_acknowledged = (open("log", :write).drop(doomed) == 13) catch io.Error(_) { false }
  expect is_acknowledged or first_cut < 149
  Disk.restart(first_cut + seed)
  cut_power_during_recovery(16, first_cut + seed)

  found = checked_keys()
  expect found == [1, 15, 16] or (found == all_keys and not is_acknowledged)
}

test "after a failed write or sync, a drop is whole, stays as it was seen and spares later puts" {
  set_time_limit(120s)
  (failure, seed) = (each(0..150), each(0..4))
  create_with_all_keys()
  Disk.failing_changes = [failure]
  _ = open("log", :write).drop(doomed) catch io.Error(_) { 0 }
  Disk.failing_changes = []

  found = checked_keys()
  expect found == all_keys or found == [1, 15, 16]
  Disk.restart(failure + seed)
  expect checked_keys() == found

  open("log", :write).put(7, "late")
  Disk.restart(failure + seed)
  expect checked_keys() == if found == all_keys { all_keys } else { [1, 7, 15, 16].list() }
}

// With the keys 1 to 8, these merge, split, borrow, stay in a leaf and undo the move before.
const moves: List<(Int, Int)> = [
  (1, 20),
  (20, 1),
  (5, 21),
  (21, 22),
  (22, 21),
  (6, 0),
  (0, 30),
  (3, 31),
]

fn create_for_moves() {
  var tree = create("log", tiny)
  for key in 1..=8 { tree.put(key, "{key}") }
}

fn make_moves(edit committed: Int, options: Options = Options {}) {
  var tree = open("log", :write, options)
  for (key, new_key) in moves[committed..] {
    result = tree.move(key, new_key)
    expect result is :moved
    committed += 1
  }
}

fn records_after_moves(count: Int) -> List<(Int, Text)> {
  var records = List.filled_by(8, i => (i + 1, "{i + 1}"))
  for (key, new_key) in moves.first_items(count) {
    for edit record in records {
      if record.0 == key { record.0 = new_key }
    }
  }

  records.sorted()
}

test "power cuts during moves and their recovery leave each record at just one key" {
  set_time_limit(120s)
  (first_cut, seed) = (each(0..150), each(0..4))
  Disk.garbles_torn_writes = true
  create_for_moves()

  var committed = 0
  Disk.power_loss_after = first_cut
  make_moves(edit committed) catch io.Error(_) {}
  expect committed == moves.size or first_cut < 149
  Disk.restart(first_cut + seed)
  cut_power_during_recovery(12, first_cut + seed)

  found = checked_records()
  expect found == records_after_moves(committed) or found == records_after_moves(committed + 1)
}

test "after a failed write or sync, a move is whole, and later ones survive a power cut" {
  set_time_limit(120s)
  (failure, seed) = (each(0..150), each(0..3))
  create_for_moves()

  var committed = 0
  Disk.failing_changes = [failure]
  make_moves(edit committed) catch io.Error(_) {}
  Disk.failing_changes = []
  if checked_records() != records_after_moves(committed) { committed += 1 }
  expect checked_records() == records_after_moves(committed)
  make_moves(edit committed)

  Disk.restart(failure + seed)
  expect checked_records() == records_after_moves(moves.size)
}

test "a full disk refuses a move that needs a page, and lets one use a page that it frees" {
  create_for_moves()
  open("log", :write).put(0, "0")

  Disk.free_bytes = each(0, 10)
  expect open("log", :write).move(0, 20) fails io.Error { reason: :full, .. }
  expect checked_keys() == [0, 1, 2, 3, 4, 5, 6, 7, 8]

  expect open("log", :write).delete(0)
  expect open("log", :write).move(1, 20) is :moved
  expect checked_records() == records_after_moves(1)
}

test "a full disk refuses an insert that needs a page, and everything else goes on" {
  _ = create("log", tiny)
  var committed = 0
  toggle([1, 2, 3, 4], edit committed)

  Disk.free_bytes = each(0, 10, 64, 100)
  expect toggle([5], edit committed) fails io.Error { reason: :full, .. }
  expect checked_keys() == [1, 2, 3, 4]

  toggle([1, 5], edit committed)
  expect checked_keys() == [2, 3, 4, 5]
}

test "readers share the file, and a writer waits for them" {
  _ = create("log", tiny)
  impatient = Options { lock_wait: 1s }
  var reader = open("log", :read)
  expect open("log", :read, impatient) succeeds
  expect open("log", :write, impatient) fails io.Error { reason: :busy, .. }
  expect reader.check().records == 0
}

test "a reader that had to recover the file still shares it" {
  // The power cut undoes the clearing of the put's intent.
  create("log", tiny).put(1, "a")
  Disk.restart(0)

  impatient = Options { lock_wait: 1s }
  var reader = open("log", :read)
  expect open("log", :read, impatient) succeeds
  expect open("log", :write, impatient) fails io.Error { reason: :busy, .. }
  expect reader.check().records == 1
}

// Keeps the file for longer than the others will wait for it, and counts its records meanwhile.
fn count_slowly() -> Int {
  var tree = open("log", :read, Options { lock_wait: 1m })
  _ = tasks.sleep(2m)
  tree.check().records
}

test "readers that start together share the file, wherever its last change was cut short" {
  _ = create("log", tiny)
  var committed = 0
  toggle([1, 2, 3, 4], edit committed)
  Disk.failing_changes = [each(0..20)]
  toggle([5], edit committed) catch io.Error(_) {}
  Disk.failing_changes = []

  counts = simulate(only: [], () => tasks.map_index(3, _ => count_slowly()))
  expect counts == List.filled(3, checked_keys().size) and counts[0] >= committed
}

test "readers that start together find all of a drop or none, wherever it was cut short" {
  create_with_all_keys()
  Disk.failing_changes = [each(2, 4, 6, 7, 8, 20, 45, 70)]
  expect open("log", :write).drop(doomed) fails io.Error(_)
  Disk.failing_changes = []

  counts = simulate(only: [], () => tasks.map_index(3, _ => count_slowly()))
  expect counts == List.filled(3, checked_keys().size) and counts[0] is 3 | 16
}

test "a writer that fails while readers recover the file leaves them no half of a change" {
  _ = create("log", tiny)
  var committed = 0
  toggle([1, 2, 3, 4], edit committed)
  Disk.restart(0)

  cut = each(0..12)
  (_, counts) = simulate(
    only: [],
    () => tasks.all(
      () => {
        var writer = open("log", :write)
        Disk.failing_changes = [cut]
        expect writer.put(5, "5") fails io.Error(_)
      },
      () => tasks.map_index(2, _ => count_slowly()),
    ),
  )

  expect counts == [4, 4]
}

test "a reader gives up on recovery if another program keeps a shared lock" {
  create("log", tiny).put(1, "a")
  Disk.restart(0)

  _lock = io.lock("log", shared: true)
  started = Clock.monotonic()
  expect open("log", :read, Options { lock_wait: 1s }) fails io.Error { reason: :busy, .. }
  expect 1s <= Clock.monotonic() - started < 2s
}

test "repeating a put whose sync was deferred makes it durable" {
  for defers_syncs in [true, false] {
    var tree = if defers_syncs { create("log", tiny) } else { open("log", :write) }
    if defers_syncs { tree.pager.device.defer_syncs(1 << 20) }
    tree.put(1, "a")
  }

  Disk.restart(each(0..10))
  expect checked_keys() == [1]
}

shared type FakeStderr { printed: Text = "" }

FakeStderr is Stderr {
  fn write(edit self, bytes: [u8]) -> Stderr.write {
    @printed.add(bytes.utf8_lossy())
    :done
  }
}

// Where each read of the disk was, past the header. Three slots come before page 1.
fn places_read() -> List<Text> {
  offsets = Disk.read_at_yielding.calls.map(call => call.args.at).filter(at => at >= header.size)
  offsets.map(at => {
    position = (at - slot_at(0)) / tiny.page_size
    if position < 3 { "slot {position}" } else { "page {position - 2}" }
  })
}

// Where the trace says that each load came from.
fn places_in(trace_lines: Str) -> List<Text> {
  trace_lines.lines().filter_map(line => {
    ["load", _, "<-", kind, number, ..] = line.words().list() else return none
    "{kind} {number}"
  })
}

test "the trace shows every page that's read from the disk, in order" with Stderr = FakeStderr {} {
  tracing = Options { is_tracing: true }
  _ = create("log", tiny, tracing)

  // Recovery has to be traced too, even when a reader does it.
  Disk.failing_changes = [each(0..150)]
  var committed = 0
  toggle(toggles[..12], edit committed, tracing) catch io.Error(_) {}
  Disk.failing_changes = []
  {
    var reader = open("log", :read, tracing)
    _ = reader.check()
    _ = reader.get(6, _ => {})
    reader.scan(Span {}, :descending, (_, _) => Next.go_on)
  }

  expect places_in(Stderr.printed) == places_read()
}

test "the trace shows every page that a drop or its recovery reads" with Stderr = FakeStderr {} {
  tracing = Options { is_tracing: true }
  _ = create("log", tiny, tracing)
  var committed = 0
  toggle(all_keys, edit committed, tracing)

  Disk.failing_changes = [each(0..150)]
  _ = open("log", :write, tracing).drop(doomed) catch io.Error(_) { 0 }
  Disk.failing_changes = []
  _ = open("log", :read, tracing)
  expect places_in(Stderr.printed) == places_read()
}

test "the trace shows every page that a move or its recovery reads" with Stderr = FakeStderr {} {
  tracing = Options { is_tracing: true }
  _ = create("log", tiny, tracing)
  var toggled = 0, committed = 0
  toggle(all_keys[..8], edit toggled, tracing)

  Disk.failing_changes = [each(0..150)]
  make_moves(edit committed, tracing) catch io.Error(_) {}
  Disk.failing_changes = []
  _ = open("log", :read, tracing)
  expect places_in(Stderr.printed) == places_read()
}

test "the trace shows the loads of free and damaged pages" with Stderr = FakeStderr {} {
  _ = create("log", tiny)
  var committed = 0
  toggle([1, 2, 3, 4, 5, 5, 4], edit committed)
  damage_page(edit Disk.files["log"], 2)

  var tree = open("log", :read, Options { is_tracing: true })
  expect tree.check() fails Damage.page(2)
  expect Stderr.printed == """
    load    A <- page 1 (leaf, 3/4 full)
    load    A <- page 1 (leaf, 3/4 full)
    load    A <- page 3 (free, before page 2)
    load    A <- page 2 (damaged)

    """
}

// With pages this large, a copy of one stands out from the little that's allocated for each call.
const large = Shape { page_size: 65536, value_size: 16000 }

test "opening and reading a file takes the memory of two pages" with Stderr = FakeStderr {} {
  _ = create("log", large)
  var committed = 0
  toggle(toggles[..10], edit committed)

  options = Options { is_tracing: each(false, true) }
  allocated = sim.bytes_allocated(() => {
    var tree = open("log", each(:read, :write), options)
    expect tree.get(7, _ => {}) and tree.check().free_pages > 0
    tree.scan(Span {}, :ascending, (_, _) => Next.go_on)
  })

  expect allocated / large.page_size == 2
}

// The fake disk copies what's written, so this compares the device with its bare file.
test "the device makes no copy of a page that it writes, whether or not it defers its syncs" {
  var device = create("log", large).pager.device
  if each(false, true) { device.defer_syncs(1 << 20) }
  page = List.filled(large.page_size, u8(7))
  by_file = sim.bytes_allocated(() => device.file.write_at(large.page_size, page))
  device.sync_now()
  by_device = sim.bytes_allocated(() => device.write(large.page_size, page))
  expect (by_device - by_file).abs() < large.page_size / 8
}

// Each kind of change, and the keys that are toggled to lead up to it. The last leaves one page
// free, where a new root takes two.
table Change        | toggled: List<Int> {
  put               | numbers(1, 6)
  delete            | numbers(1, 8)
  move              | numbers(1, 9)
  drop              | numbers(1, 17)
  split             | numbers(1, 7)
  grow              | numbers(1, 5)
  grow_branch       | numbers(1, 11)
  grow_on_free_page | numbers(1, 23) + [-1, -2, -3, -3, -2].list()
}

fn make(change: Change) {
  var tree = open("log", :write)
  match change {
    :delete => _ = tree.delete(1)
    :move => _ = tree.move(1, 23)
    :drop => _ = tree.drop(doomed)
    else => tree.put(23, "23")
  }
}

// Cuts the power during the change, and then leaves the file no more room than it had before that.
// Returns the keys that recovery finds in a copy with room to spare.
fn cut_short_and_fill_disk(change: Change, cut: Int, seed: Int) -> List<Int> {
  _ = create("log", tiny)
  var committed = 0
  toggle(change.toggled, edit committed)
  size = Disk.files["log"].size

  Disk.garbles_torn_writes = true
  Disk.power_loss_after = cut
  make(change) catch io.Error(_) {}
  Disk.restart(seed)
  Disk.power_loss_after = -1

  io.copy_file("log", "twin")
  keys = keys_in(open("twin", :read))
  Disk.max_file_size = size
  keys
}

test "wherever a change was cut short, a full disk doesn't keep me from reading" {
  set_time_limit(120s)
  keys = cut_short_and_fill_disk(each(Change.all), each(0..45), each(0..6))

  // A disk that copies on write has no room to change a page in place, either.
  Disk.fullness = each(:not_full, :full)
  expect keys_in(open("log", :read)) == keys and open("log", :read).check() succeeds
  expect open("log", :read).would_drop(Span { first: 10 }) == keys.count(key => key >= 10)
  for key in -1..=23 {
    expect open("log", :read).get(key, _ => {}) == keys.has(key)
  }

  Disk.fullness = :not_full
  Disk.max_file_size = 1 << 30
  expect checked_keys() == keys
}

test "wherever a change was cut short, deletes and drops go on in the room that the file has" {
  set_time_limit(120s)
  keys = cut_short_and_fill_disk(each(Change.all), each(0..45), each(0..6))
  Disk.max_file_size = settled_size()

  expect open("log", :write).delete(keys[0])
  expect checked_keys() == keys[1..]
  expect open("log", :write).drop(Span {}) == keys.size - 1
  expect checked_keys().is_empty()
}

// The size of the file's pages, apart from any that an unfinished change has added.
fn settled_size() -> Int {
  bytes = Disk.files["log"]
  var record = header.no_intent
  record.copy_from(bytes[header.intent_at..header.drop_at])
  intent = header.decode_intent(record) else return bytes.size

  // Once the next change has reused a slot, this one is over, and its pages are in use.
  is_over = numbers(0, intent.step_count).any(slot => {
    bytes.load_le32(slot_at(slot)) != intent.steps[slot].checksum
  })

  if is_over { bytes.size } else { size_with_pages(intent.old_page_count) }
}

test "a reader goes on if it's a sync that finds the disk full" {
  keys = cut_short_and_fill_disk(each(Change.all), 8, seed: 1)
  Disk.sync_yielding.answer_next(:failed(:full))
  expect keys_in(open("log", :read)) == keys
}

// Fails the last sync of a split that lengthens the file, and then leaves no room for its pages.
fn strand_split() -> Change {
  change: Change = each(:split, :grow, :grow_on_free_page)
  _ = create("log", tiny)
  var committed = 0
  toggle(change.toggled, edit committed)
  size = Disk.files["log"].size

  Disk.syncs_before_failure = 2
  expect make(change) fails io.Error(_)
  Disk.syncs_before_failure = none
  expect Disk.files["log"].size > size
  Disk.max_file_size = size
  change
}

test "an undone split's intent does no harm if it comes back after its slots were reused" {
  change = strand_split()
  intent = Disk.files["log"][header.intent_at..header.drop_at].list()
  expect checked_keys() == keys_after(change.toggled)

  Disk.files["log"][header.intent_at..header.drop_at].copy_from(intent)
  slot = each(0..3)
  damage_slot(edit Disk.files["log"], slot)
  expect checked_keys() == keys_after(change.toggled)
}

test "a split that's being undone outlasts a failed write or sync, and then a power cut" {
  set_time_limit(120s)
  change = strand_split()
  Disk.failing_changes = [each(0..14)]
  open("log", :write).put(1, "1") catch io.Error(_) {}
  Disk.failing_changes = []

  Disk.garbles_torn_writes = true
  (cut, seed) = (each(0..20), each(0..4))
  Disk.power_loss_after = cut
  open("log", :write).put(1, "new") catch io.Error(_) {}
  Disk.restart(cut + seed)
  Disk.power_loss_after = -1
  expect checked_keys() == keys_after(change.toggled)
}

// Puts the keys 1 to 12 with deferred syncs, and is killed before it makes them.
fn defer_and_die() {
  var tree = create("log", tiny)
  sync_once.begin(edit tree)
  for key in numbers(1, 13) { tree.put(key, "") }
}

test "a killed batch's records are saved by the next writer, even on a full disk" {
  defer_and_die()
  Disk.free_bytes = 0
  expect checked_keys() == numbers(1, 13) and open("log", :read).pager.counters.is_unsynced

  expect open("log", :write).delete(12)
  Disk.restart(each(0..10))
  expect checked_keys() == numbers(1, 12)

  // The flag is cleared, and the room that the batch set aside is given back.
  tree = open("log", :read)
  expect not tree.pager.counters.is_unsynced and Disk.files["log"].size == tree.pager.size()
}

test "a damaged page doesn't keep a writer from saving a killed batch's others" {
  defer_and_die()
  damage_page(edit Disk.files["log"], 1)
  open("log", :write).put(12, "new")
  Disk.restart(each(0..10))
  expect open("log", :read).get(5, _ => {})
}

test "once its syncs are resumed, power cuts cost a batch no record" {
  {
    var tree = create("log", tiny)
    sync_once.begin(edit tree)
    for key in numbers(1, 13) { tree.put(key, "") }
    sync_once.finish(edit tree)
  }

  Disk.garbles_torn_writes = true
  Disk.restart(each(0..4))
  cut = each(0..16)
  Disk.power_loss_after = cut
  open("log", :write).put(1, "new") catch io.Error(_) {}
  Disk.restart(cut)
  Disk.power_loss_after = -1
  expect checked_keys() == numbers(1, 13)
}

fn toggled(keys: [Int], key: Int) -> List<Int> {
  if keys.has(key) { keys.filter(other => other != key) } else { (keys + [key].list()).sorted() }
}

// Opens the file and makes some changes. `states` has the keys that it may then be found with.
fn write_some(
  edit rng: random.Rng,
  edit states: List<List<Int>>,
  edit is_at_risk: Bool,
  may_defer: Bool,
) {
  var tree = open("log", :write)
  is_at_risk = false
  keys = keys_of(records_in(edit tree))
  expect states.has(keys)
  states = [keys]
  if may_defer and rng.below(3) == 0 {
    is_at_risk = true
    sync_once.begin(edit tree)
  }

  for _ in 0..rng.below(if is_at_risk { 40 } else { 8 }) {
    key = rng.below(200)
    if rng.below(20) == 0 {
      range = Span { first: key, last: key + 20 }
      states.push(states[0].filter(other => not range.has(other)))
      _ = tree.drop(range)
    } else {
      states.push(toggled(states[0], key))
      if not tree.delete(key) { tree.put(key, "") }
    }

    _ = states.remove(0)
  }

  // A batch that doesn't resume its syncs has been killed.
  if is_at_risk and rng.below(4) > 0 {
    sync_once.finish(edit tree)
    is_at_risk = false
  }
}

test "failed syncs, full disks, kills and power cuts in any order lose nothing" (seed: u32) {
  set_time_limit(120s)
  var rng = random.new(seed), states: List<List<Int>> = [[]], is_at_risk = false
  shape = if seed % 2 == 0 { tiny } else { Shape { page_size: 1500, value_size: 350 } }
  _ = create("log", shape)
  Disk.garbles_torn_writes = true
  for _ in 0..30 {
    fault = rng.below(7)
    match fault {
      0 => Disk.syncs_before_failure = rng.below(8)
      1 => Disk.failing_changes = [rng.below(60), rng.below(20)]
      2 => Disk.max_file_size = max(0, Disk.files["log"].size - rng.below(3) * shape.page_size)
      3 => Disk.write_errors_one_in = 12
      4 if not is_at_risk => Disk.power_loss_after = rng.below(40)
      else => {}
    }

    // A power cut may damage a file whose syncs are deferred, so the two aren't tried together.
    write_some(edit rng, edit states, edit is_at_risk, may_defer: fault != 4) catch io.Error(_) {}
    if fault == 4 and not is_at_risk { Disk.restart(rng.below(100)) }
    Disk.power_loss_after = -1
    (Disk.syncs_before_failure, Disk.failing_changes) = (none, [])
    (Disk.max_file_size, Disk.write_errors_one_in) = (1 << 30, 0)

    if not is_at_risk and rng.below(3) == 0 { Disk.drop_cache() }
    if not is_at_risk and rng.below(3) == 0 { Disk.restart(rng.below(100)) }
    if rng.below(3) == 0 {
      Disk.fullness = if rng.below(2) == 0 { :full } else { :not_full }
      expect states.has(checked_keys())
      Disk.fullness = :not_full
    }
  }
}
