// These tests cut the power on a simulated disk, which then loses or garbles unsynced writes.
import system { FakeDisk }
import ./fake_device { tiny }
import ./tree { Span }

with Fs, Disk, FileInfo, FileControl = FakeDisk.new()

// Puts each key that's missing, and deletes each one that's there.
fn toggle(keys: [Int], edit committed: Int) {
  var tree = open("log", :write)
  for key in keys {
    if not tree.delete(key) { tree.put(key, "{key}") }
    committed += 1
  }
}

fn keys_after(toggled: [Int]) -> List<Int> {
  Set.of(toggled).keys().filter(key => toggled.count(other => other == key) % 2 == 1).sorted()
}

fn checked_keys() -> List<Int> {
  var tree = open("log", :read), keys = List<Int>()
  _ = tree.check()
  tree.scan(Span {}, :ascending, (key, _) => {
    keys.push(key)
    :go_on
  })

  keys
}

// These grow the root, split, borrow, merge, shrink the root, and then use a free page again.
const toggles: List<Int> = [1, 2, 3, 4, 5, 6, 7, 3, 1, 2, 4, 5, 8, 9, 10]

test "power cuts during changes and their recovery lose no committed record" {
  set_time_limit(120s)
  (first_cut, seed) = (each(0..150), each(0..6))
  Disk.garbles_torn_writes = true
  _ = create("log", tiny)

  var committed = 0
  Disk.power_loss_after = first_cut
  toggle(toggles, edit committed) catch io.Error(_) {}
  Disk.restart(first_cut + seed)

  for cut in 0..12 {
    Disk.power_loss_after = cut
    _ = checked_keys() catch io.Error(_) { [] }
    Disk.restart(first_cut + seed + cut)
  }

  Disk.power_loss_after = -1
  found = checked_keys()
  expect found == keys_after(toggles[..committed])
    or found == keys_after(toggles.first_items(committed + 1))
}

test "records that are committed after a failed write or sync survive a power cut" {
  set_time_limit(120s)
  (failure, seed) = (each(0..150), each(0..3))
  _ = create("log", tiny)

  var committed = 0
  Disk.failing_changes = [failure]
  toggle(toggles, edit committed) catch io.Error(_) {}
  Disk.failing_changes = []
  if checked_keys() != keys_after(toggles[..committed]) { committed += 1 }
  toggle(toggles[committed..], edit committed)

  Disk.restart(failure + seed)
  expect checked_keys() == keys_after(toggles)
}

test "a full disk refuses an insert that needs a page, and everything else goes on" {
  _ = create("log", tiny)
  var committed = 0
  toggle([1, 2, 3, 4], edit committed)

  Disk.free_bytes = each(0, 10, 64, 100)
  expect toggle([5], edit committed) fails io.Error { reason: :full, .. }
  expect checked_keys() == [1, 2, 3, 4]

  toggle([1, 5], edit committed)
  expect checked_keys() == [2, 3, 4, 5]
}

test "readers share the file, and a writer waits for them" {
  _ = create("log", tiny)
  impatient = Options { lock_wait: 1s }
  var reader = open("log", :read)
  expect open("log", :read, impatient) succeeds
  expect open("log", :write, impatient) fails io.Error { reason: :busy, .. }
  expect reader.check().records == 0
}

test "repeating a put whose sync was deferred makes it durable" {
  for defers_syncs in [true, false] {
    var tree = if defers_syncs { create("log", tiny) } else { open("log", :write) }
    if defers_syncs { tree.pager.device.defer_syncs() }
    tree.put(1, "a")
  }

  Disk.restart(each(0..10))
  expect checked_keys() == [1]
}
