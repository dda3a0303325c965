// The disk is full, perhaps just after a change was cut short.
import io
import system { FakeDisk }
import ../fake_device { tiny }
import ../header
import ../helpers { damage_slot, keys_of, numbers, records_in, size_with_pages, slot_at }
import ../key_span { Span }
import ../tree_file {
  FileTree, checked_keys, checked_records, create, create_for_moves, doomed, keys_after, open,
  records_after_moves, toggle,
}

with Fs, Disk, FileInfo, FileControl = FakeDisk.new()

test "a full disk refuses an insert that needs a page, and everything else goes on" {
  _ = create("log", tiny)
  var committed = 0
  toggle([1, 2, 3, 4], edit committed)

  Disk.free_bytes = each(0, 10, 64, 100)
  expect toggle([5], edit committed) fails io.Error { reason: :full, .. }
  expect checked_keys() == [1, 2, 3, 4]

  toggle([1, 5], edit committed)
  expect checked_keys() == [2, 3, 4, 5]
}

test "a full disk refuses a move that needs a page, and lets one use a page that it frees" {
  create_for_moves()
  open("log", :write).put(0, "0")

  Disk.free_bytes = each(0, 10)
  expect open("log", :write).move(0, 20) fails io.Error { reason: :full, .. }
  expect checked_keys() == [0, 1, 2, 3, 4, 5, 6, 7, 8]

  expect open("log", :write).delete(0)
  expect open("log", :write).move(1, 20) is :moved
  expect checked_records() == records_after_moves(1)
}

fn keys_in(take tree: FileTree) -> List<Int> { keys_of(records_in(edit tree)) }

// Each kind of change, and the keys that are toggled to lead up to it. The last leaves one page
// free, where a new root takes two.
table Change        | toggled: List<Int> {
  put               | numbers(1, 6)
  delete            | numbers(1, 8)
  move              | numbers(1, 9)
  drop              | numbers(1, 17)
  split             | numbers(1, 7)
  grow              | numbers(1, 5)
  grow_branch       | numbers(1, 11)
  grow_on_free_page | numbers(1, 23) + [-1, -2, -3, -3, -2].list()
}

fn make(change: Change) {
  var tree = open("log", :write)
  match change {
    :delete => _ = tree.delete(1)
    :move => _ = tree.move(1, 23)
    :drop => _ = tree.drop(doomed)
    else => tree.put(23, "23")
  }
}

// Cuts the power during the change, and then leaves the file no more room than it had before that.
// Returns the keys that recovery finds in a copy with room to spare.
fn cut_short_and_fill_disk(change: Change, cut: Int, seed: Int) -> List<Int> {
  _ = create("log", tiny)
  var committed = 0
  toggle(change.toggled, edit committed)
  size = Disk.files["log"].size

  Disk.garbles_torn_writes = true
  Disk.power_loss_after = cut
  make(change) catch io.Error(_) {}
  Disk.restart(seed)
  Disk.power_loss_after = -1

  io.copy_file("log", "twin")
  keys = keys_in(open("twin", :read))
  Disk.max_file_size = size
  keys
}

test "wherever a change was cut short, a full disk doesn't keep me from reading" {
  set_time_limit(120s)
  keys = cut_short_and_fill_disk(each(Change.all), each(0..45), each(0..6))

  // A disk that copies on write has no room to change a page in place, either.
  Disk.fullness = each(:not_full, :full)
  expect keys_in(open("log", :read)) == keys and open("log", :read).check() succeeds
  expect open("log", :read).would_drop(Span { first: 10 }) == keys.count(key => key >= 10)
  for key in -1..=23 {
    expect open("log", :read).get(key, _ => {}) == keys.has(key)
  }

  Disk.fullness = :not_full
  Disk.max_file_size = 1 << 30
  expect checked_keys() == keys
}

test "wherever a change was cut short, deletes and drops go on in the room that the file has" {
  set_time_limit(120s)
  keys = cut_short_and_fill_disk(each(Change.all), each(0..45), each(0..6))
  Disk.max_file_size = settled_size()

  expect open("log", :write).delete(keys[0])
  expect checked_keys() == keys[1..]
  expect open("log", :write).drop(Span {}) == keys.size - 1
  expect checked_keys().is_empty()
}

// The size of the file's pages, apart from any that an unfinished change has added.
fn settled_size() -> Int {
  bytes = Disk.files["log"]
  var record = header.no_intent
  record.copy_from(bytes[header.intent_at..header.drop_at])
  intent = header.decode_intent(record) else return bytes.size

  // Once the next change has reused a slot, this one is over, and its pages are in use.
  is_over = numbers(0, intent.step_count).any(slot => {
    bytes.load_le32(slot_at(slot)) != intent.steps[slot].checksum
  })

  if is_over { bytes.size } else { size_with_pages(intent.old_page_count) }
}

test "a reader goes on if it's a sync that finds the disk full" {
  keys = cut_short_and_fill_disk(each(Change.all), 8, seed: 1)
  Disk.sync_yielding.answer_next(:failed(:full))
  expect keys_in(open("log", :read)) == keys
}

// Fails the last sync of a split that lengthens the file, and then leaves no room for its pages.
fn strand_split() -> Change {
  change: Change = each(:split, :grow, :grow_on_free_page)
  _ = create("log", tiny)
  var committed = 0
  toggle(change.toggled, edit committed)
  size = Disk.files["log"].size

  Disk.syncs_before_failure = 2
  expect make(change) fails io.Error(_)
  Disk.syncs_before_failure = none
  expect Disk.files["log"].size > size
  Disk.max_file_size = size
  change
}

test "an undone split's intent does no harm if it comes back after its slots were reused" {
  change = strand_split()
  intent = Disk.files["log"][header.intent_at..header.drop_at].list()
  expect checked_keys() == keys_after(change.toggled)

  Disk.files["log"][header.intent_at..header.drop_at].copy_from(intent)
  slot = each(0..3)
  damage_slot(edit Disk.files["log"], slot)
  expect checked_keys() == keys_after(change.toggled)
}

test "a split that's being undone outlasts a failed write or sync, and then a power cut" {
  set_time_limit(120s)
  change = strand_split()
  Disk.failing_changes = [each(0..14)]
  open("log", :write).put(1, "1") catch io.Error(_) {}
  Disk.failing_changes = []

  Disk.garbles_torn_writes = true
  (cut, seed) = (each(0..20), each(0..4))
  Disk.power_loss_after = cut
  open("log", :write).put(1, "new") catch io.Error(_) {}
  Disk.restart(cut + seed)
  Disk.power_loss_after = -1
  expect checked_keys() == keys_after(change.toggled)
}
