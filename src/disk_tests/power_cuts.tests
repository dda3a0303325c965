// These tests cut the power on a simulated disk, which then loses or garbles unsynced writes.
import crc
import io
import system { FakeDisk }
import ../fake_device { tiny }
import ../helpers { default_shape }
import ../key_span { Span }
import ../shape { Shape }
import ../tree_file {
  all_keys, checked_keys, checked_records, create, create_for_moves, create_with_all_keys, doomed,
  keys_after, make_moves, moves, open, records_after_moves, toggle, toggles,
}

with Fs, Disk, FileInfo, FileControl = FakeDisk.new()

// Cuts the power at a reader's first change to the disk, then at the next one's second, and so on.
fn cut_power_during_recovery(cuts: Int, seed: Int) {
  for cut in 0..cuts {
    Disk.power_loss_after = cut
    _ = checked_keys() catch io.Error(_) { [] }
    Disk.restart(seed + cut)
  }

  Disk.power_loss_after = -1
}

test "power cuts during changes and their recovery lose no committed record" {
  set_time_limit(120s)
  (first_cut, seed) = (each(0..150), each(0..6))
  Disk.garbles_torn_writes = true
  _ = create("log", tiny)

  var committed = 0
  Disk.power_loss_after = first_cut
  toggle(toggles, edit committed) catch io.Error(_) {}
  Disk.restart(first_cut + seed)
  cut_power_during_recovery(12, first_cut + seed)

  found = checked_keys()
  expect found == keys_after(toggles[..committed])
    or found == keys_after(toggles.first_items(committed + 1))
}

test "power cuts during a drop and its recovery leave all of its range or none" {
  set_time_limit(120s)
  (first_cut, seed) = (each(0..150), each(0..4))
  Disk.garbles_torn_writes = true
  create_with_all_keys()

  // An earlier drop leaves its range in the header, and its key is put back.
  _ = open("log", :write).drop(Span { first: 15, last: 15 })
  open("log", :write).put(15, "")

  Disk.power_loss_after = first_cut
  is_acknowledged = (open("log", :write).drop(doomed) == 13) catch io.Error(_) { false }
  expect is_acknowledged or first_cut < 149
  Disk.restart(first_cut + seed)
  cut_power_during_recovery(16, first_cut + seed)

  found = checked_keys()
  expect found == [1, 15, 16] or (found == all_keys and not is_acknowledged)
}

test "power cuts during moves and their recovery leave each record at just one key" {
  set_time_limit(120s)
  (first_cut, seed) = (each(0..150), each(0..4))
  Disk.garbles_torn_writes = true
  create_for_moves()

  var committed = 0
  Disk.power_loss_after = first_cut
  make_moves(edit committed) catch io.Error(_) {}
  expect committed == moves.size or first_cut < 149
  Disk.restart(first_cut + seed)
  cut_power_during_recovery(12, first_cut + seed)

  found = checked_records()
  expect found == records_after_moves(committed) or found == records_after_moves(committed + 1)
}

// A reading as a sensor might send it, which ends with a checksum of its own.
fn packet(reading: Str) -> List<u8> { concat([reading, crc.crc32c(0, reading).le_bytes()]) }

// Cuts the power while one value replaces another, and expects to find either of them whole.
fn replace_despite_power_cut(shape: Shape, before: [u8], after: [u8]) {
  {
    // The last change is to another leaf, so that the slot has no image of this one.
    var tree = create("log", shape)
    for key in 1..=shape.capacity(0) + 1 { tree.put(key, before) }
  }

  Disk.power_loss_after = each(0..10)
  open("log", :write).put(1, after) catch io.Error(_) {}
  Disk.restart(each(0..40))

  Disk.power_loss_after = -1
  expect open("log", :read).get(1, value => { expect value == before or value == after })
}

test "a power cut doesn't cost the file when values end with their own CRC-32C" {
  replace_despite_power_cut(default_shape, packet("pulse 71"), packet("pulse 74"))
}

test "a power cut doesn't mix two values that end with their own CRC-32C" {
  // The note fills the page's first sector, so that the packet is alone in the second.
  before = concat(["Monday".pad_end(494), packet("pulse 71")])
  after = concat(["Tuesday".pad_end(494), packet("pulse 74")])
  replace_despite_power_cut(Shape { page_size: 4096, value_size: 1000 }, before, after)
}
