// A run of changes is synced once, or is killed before that.
import io
import system { FakeDisk }
import ../fake_device { tiny }
import ../helpers { damage_page, numbers }
import ../sync_once
import ../tree_file { checked_keys, create, open }

with Fs, Disk, FileInfo, FileControl = FakeDisk.new()

test "repeating a put whose sync was deferred makes it durable" {
  for defers_syncs in [true, false] {
    var tree = if defers_syncs { create("log", tiny) } else { open("log", :write) }
    if defers_syncs { tree.pager.device.defer_syncs(1 << 20) }
    tree.put(1, "a")
  }

  Disk.restart(each(0..10))
  expect checked_keys() == [1]
}

// Puts the keys 1 to 12 with deferred syncs, and is killed before it makes them.
fn defer_and_die() {
  var tree = create("log", tiny)
  sync_once.begin(edit tree)
  for key in numbers(1, 13) { tree.put(key, "") }
}

test "a killed batch's records are saved by the next writer, even on a full disk" {
  defer_and_die()
  Disk.free_bytes = 0
  expect checked_keys() == numbers(1, 13) and open("log", :read).pager.counters.is_unsynced

  expect open("log", :write).delete(12)
  Disk.restart(each(0..10))
  expect checked_keys() == numbers(1, 12)

  // The flag is cleared, and the room that the batch set aside is given back.
  tree = open("log", :read)
  expect not tree.pager.counters.is_unsynced and Disk.files["log"].size == tree.pager.size()
}

test "a damaged page doesn't keep a writer from saving a killed batch's others" {
  defer_and_die()
  damage_page(edit Disk.files["log"], 1)
  open("log", :write).put(12, "new")
  Disk.restart(each(0..10))
  expect open("log", :read).get(5, _ => {})
}

test "once its syncs are resumed, power cuts cost a batch no record" {
  {
    var tree = create("log", tiny)
    sync_once.begin(edit tree)
    for key in numbers(1, 13) { tree.put(key, "") }
    sync_once.finish(edit tree)
  }

  Disk.garbles_torn_writes = true
  Disk.restart(each(0..4))
  cut = each(0..16)
  Disk.power_loss_after = cut
  open("log", :write).put(1, "new") catch io.Error(_) {}
  Disk.restart(cut)
  Disk.power_loss_after = -1
  expect checked_keys() == numbers(1, 13)
}
