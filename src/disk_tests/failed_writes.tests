// A write or a sync fails, and the program goes on.
import io
import system { FakeDisk }
import ../fake_device { tiny }
import ../tree_file {
  all_keys, checked_keys, checked_records, create, create_for_moves, create_with_all_keys, doomed,
  keys_after, make_moves, moves, open, records_after_moves, toggle, toggles,
}

with Fs, Disk, FileInfo, FileControl = FakeDisk.new()

test "records that are committed after a failed write or sync survive a power cut" {
  set_time_limit(120s)
  (failure, seed) = (each(0..150), each(0..3))
  _ = create("log", tiny)

  var committed = 0
  Disk.failing_changes = [failure]
  toggle(toggles, edit committed) catch io.Error(_) {}
  Disk.failing_changes = []
  if checked_keys() != keys_after(toggles[..committed]) { committed += 1 }
  toggle(toggles[committed..], edit committed)

  Disk.restart(failure + seed)
  expect checked_keys() == keys_after(toggles)
}

test "after a failed write or sync, a drop is whole, stays as it was seen and spares later puts" {
  set_time_limit(120s)
  (failure, seed) = (each(0..150), each(0..4))
  create_with_all_keys()
  Disk.failing_changes = [failure]
  _ = open("log", :write).drop(doomed) catch io.Error(_) { 0 }
  Disk.failing_changes = []

  found = checked_keys()
  expect found == all_keys or found == [1, 15, 16]
  Disk.restart(failure + seed)
  expect checked_keys() == found

  open("log", :write).put(7, "late")
  Disk.restart(failure + seed)
  expect checked_keys() == if found == all_keys { all_keys } else { [1, 7, 15, 16].list() }
}

test "after a failed write or sync, a move is whole, and later ones survive a power cut" {
  set_time_limit(120s)
  (failure, seed) = (each(0..150), each(0..3))
  create_for_moves()

  var committed = 0
  Disk.failing_changes = [failure]
  make_moves(edit committed) catch io.Error(_) {}
  Disk.failing_changes = []
  if checked_records() != records_after_moves(committed) { committed += 1 }
  expect checked_records() == records_after_moves(committed)
  make_moves(edit committed)

  Disk.restart(failure + seed)
  expect checked_records() == records_after_moves(moves.size)
}
