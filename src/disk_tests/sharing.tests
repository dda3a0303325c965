// Readers and writers use one file at the same time.
import io
import system { FakeDisk }
import tasks
import ../fake_device { tiny }
import ../file_device { Options }
import ../tree_file { checked_keys, create, create_with_all_keys, doomed, open, toggle }

with Fs, Disk, FileInfo, FileControl = FakeDisk.new()

test "readers share the file, and a writer waits for them" {
  _ = create("log", tiny)
  impatient = Options { lock_wait: 1s }
  var reader = open("log", :read)
  expect open("log", :read, impatient) succeeds
  expect open("log", :write, impatient) fails io.Error { reason: :busy, .. }
  expect reader.check().records == 0
}

test "a reader that had to recover the file still shares it" {
  // The power cut undoes the clearing of the put's intent.
  create("log", tiny).put(1, "a")
  Disk.restart(0)

  impatient = Options { lock_wait: 1s }
  var reader = open("log", :read)
  expect open("log", :read, impatient) succeeds
  expect open("log", :write, impatient) fails io.Error { reason: :busy, .. }
  expect reader.check().records == 1
}

// Keeps the file for longer than the others will wait for it, and counts its records meanwhile.
fn count_slowly() -> Int {
  var tree = open("log", :read, Options { lock_wait: 1m })
  _ = tasks.sleep(2m)
  tree.check().records
}

test "readers that start together share the file, wherever its last change was cut short" {
  _ = create("log", tiny)
  var committed = 0
  toggle([1, 2, 3, 4], edit committed)
  Disk.failing_changes = [each(0..20)]
  toggle([5], edit committed) catch io.Error(_) {}
  Disk.failing_changes = []

  counts = simulate(only: [], () => tasks.map_index(3, _ => count_slowly()))
  expect counts == List.filled(3, checked_keys().size) and counts[0] >= committed
}

test "readers that start together find all of a drop or none, wherever it was cut short" {
  create_with_all_keys()
  Disk.failing_changes = [each(2, 4, 6, 7, 8, 20, 45, 70)]
  expect open("log", :write).drop(doomed) fails io.Error(_)
  Disk.failing_changes = []

  counts = simulate(only: [], () => tasks.map_index(3, _ => count_slowly()))
  expect counts == List.filled(3, checked_keys().size) and counts[0] is 3 | 16
}

test "a writer that fails while readers recover the file leaves them no half of a change" {
  _ = create("log", tiny)
  var committed = 0
  toggle([1, 2, 3, 4], edit committed)
  Disk.restart(0)

  cut = each(0..12)
  (_, counts) = simulate(
    only: [],
    () => tasks.all(
      () => {
        var writer = open("log", :write)
        Disk.failing_changes = [cut]
        expect writer.put(5, "5") fails io.Error(_)
      },
      () => tasks.map_index(2, _ => count_slowly()),
    ),
  )

  expect counts == [4, 4]
}

test "a reader gives up on recovery if another program keeps a shared lock" {
  create("log", tiny).put(1, "a")
  Disk.restart(0)

  _lock = io.lock("log", shared: true)
  started = Clock.monotonic()
  expect open("log", :read, Options { lock_wait: 1s }) fails io.Error { reason: :busy, .. }
  expect 1s <= Clock.monotonic() - started < 2s
}
