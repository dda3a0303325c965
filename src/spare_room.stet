// Setting room aside at the end of the file, while its syncs are deferred.
//
// If a new block's first sync fails, some file systems never save it until it's cut off, which is
// only safe while the tree doesn't need it. So that sync isn't deferred. To make it rare, the file
// grows twice as much each time, or more if the batch has done enough work to be worth it.
part of file_device

// What a device counts while it defers its syncs.
data Growth {
  synced_size: Int = 0,  // The file is known to have this many bytes' worth of blocks on the disk.
  last_step: Int = 0,    // The last growth added this many bytes.
  writes: Int = 0,
}

const zeros = List.filled(16384, u8(0))

// Filling this many bytes costs a small part of what one write does.
const spare_bytes_per_write = 32

// Counts a write that ended here, and grows the file if that's past its synced room.
fn FileDevice.keep_room_past(edit self, end: Int) {
  @growth.writes += 1
  if end > @growth.synced_size { @grow_past(end) }
}

fn FileDevice.grow_past(edit self, end: Int) {
  step = max(zeros.size, max(2 * @growth.last_step, spare_bytes_per_write * @growth.writes))
  var size = end
  while size < end + step {
    @file.write_at(size, zeros) catch io.Error(error) {
      if is_out_of_room(error) { break }
      fail error
    }

    size += zeros.size
  }

  @file.sync()
  @growth = Growth { ..@growth, synced_size: size, last_step: size - end }
}
