// With a real file, there are still only two pages in memory.
import sim
import system { FakeDisk }
import ../file_device { Options }
import ../key_span { Span }
import ../shape { Shape }
import ../tree { Next }
import ../tree_file { FakeStderr, create, open, toggle, toggles }

with Fs, Disk, FileInfo, FileControl = FakeDisk.new()

// With pages this large, a copy of one stands out from the little that's allocated for each call.
const large = Shape { page_size: 65536, value_size: 16000 }

test "opening and reading a file takes the memory of two pages" with Stderr = FakeStderr {} {
  _ = create("log", large)
  var committed = 0
  toggle(toggles[..10], edit committed)

  options = Options { is_tracing: each(false, true) }
  allocated = sim.bytes_allocated(() => {
    var tree = open("log", each(:read, :write), options)
    expect tree.get(7, _ => {}) and tree.check().free_pages > 0
    tree.scan(Span {}, :ascending, (_, _) => Next.go_on)
  })

  expect allocated / large.page_size == 2
}

// The fake disk copies what's written, so this compares the device with its bare file.
test "the device makes no copy of a page that it writes, whether or not it defers its syncs" {
  var device = create("log", large).pager.device
  if each(false, true) { device.defer_syncs(1 << 20) }
  page = List.filled(large.page_size, u8(7))
  by_file = sim.bytes_allocated(() => device.file.write_at(large.page_size, page))
  device.sync_now()
  by_device = sim.bytes_allocated(() => device.write(large.page_size, page))
  expect (by_device - by_file).abs() < large.page_size / 8
}
