// A device in memory that records what the engine does with it, and can be killed at any write.
import crc
import io
import xxh
import ./buffer { Buffer, BufferName, PageNumber }
import ./device { Device, Event, Offset, Progress }
import ./header { ChangeKind, Intent }
import ./shape { Shape }

// Four entries fill a leaf or a branch, so a few dozen records make a tall tree.
pub const tiny = Shape { page_size: 64, value_size: 4 }

// Gives a forged image a good checksum: a hash, or else the CRC that older builds wrote.
pub fn reseal(edit image: [u8], number: PageNumber, is_hashed: Bool) {
  image[4] = image[4] % 128 + if is_hashed { 128 } else { 0 }
  rest = image[4..]
  checksum = if is_hashed { u32.wrap(xxh.xxh64(rest, number)) } else { crc.crc32c(number, rest) }
  image.store_le32(0, checksum)
}

pub data FakeDevice {
  bytes: List<u8>,
  // The write after this many more is torn in half, and fails.
  writes_left: Int? = none,
  // Reads past the header, which should equal the number of loads in the trace.
  page_reads: Int = 0,
  // The read that's made when `page_reads` is this gets a wrong bit.
  garbled_read: Int? = none,
  // Every read that starts here fails, as that of a bad sector does.
  unreadable_at: Int? = none,
  loads: List<(BufferName, PageNumber)> = [],
  changes: List<ChangeKind> = [],
}

pub fn FakeDevice.new(shape: Shape) -> FakeDevice {
  FakeDevice { bytes: header.new_file(shape).list() }
}

pub FakeDevice is Device {
  fn read(edit self, at: Offset, edit into: [u8]) -> Int {
    if @unreadable_at == at { fail io.error("fake", :other) }

    found = @bytes[min(at, @bytes.size)..].first_items(into.size)
    into[..found.size].copy_from(found)
    if at >= header.size {
      if @garbled_read == @page_reads { into[0] ^= 1 }
      @page_reads += 1
    }

    found.size
  }

  fn write(edit self, at: Offset, bytes: [u8]) {
    is_killed = @writes_left == 0
    written = if is_killed { bytes[..bytes.size / 2] } else { bytes }
    @bytes.grow_to(at + written.size, 0)
    @bytes[at..at + written.size].copy_from(written)
    if is_killed { fail io.error("fake", :canceled) }
    @writes_left = @writes_left.map(left => left - 1)
  }

  fn truncate(edit self, size: Offset) { @bytes.truncate(size) }
  fn request_sync(edit self) {}

  fn trace_buffer(edit self, buffer: Buffer, event: Event) {
    if event is :loaded(_, _) { @loads.push((buffer.name, buffer.number)) }
  }

  fn trace_intent(edit self, intent: Intent, progress: Progress) {
    if progress is :finished { @changes.push(intent.kind) }
  }
}
