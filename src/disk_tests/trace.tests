// The trace is compared with what was read from the disk.
import io
import system { FakeDisk }
import ../fake_device { tiny }
import ../file_device { Options }
import ../header
import ../helpers { damage_page, slot_at }
import ../key_span { Span }
import ../pager { Damage }
import ../tree { Next }
import ../tree_file { FakeStderr, all_keys, create, doomed, make_moves, open, toggle, toggles }

with Fs, Disk, FileInfo, FileControl = FakeDisk.new()

// Where each read of the disk was, past the header. Three slots come before page 1.
fn places_read() -> List<Text> {
  offsets = Disk.read_at_yielding.calls.map(call => call.args.at).filter(at => at >= header.size)
  offsets.map(at => {
    position = (at - slot_at(0)) / tiny.page_size
    if position < 3 { "slot {position}" } else { "page {position - 2}" }
  })
}

// Where the trace says that each load came from.
fn places_in(trace_lines: Str) -> List<Text> {
  trace_lines.lines().filter_map(line => {
    ["load", _, "<-", kind, number, ..] = line.words().list() else return none
    "{kind} {number}"
  })
}

test "the trace shows every page that's read from the disk, in order" with Stderr = FakeStderr {} {
  tracing = Options { is_tracing: true }
  _ = create("log", tiny, tracing)

  // Recovery has to be traced too, even when a reader does it.
  Disk.failing_changes = [each(0..150)]
  var committed = 0
  toggle(toggles[..12], edit committed, tracing) catch io.Error(_) {}
  Disk.failing_changes = []
  {
    var reader = open("log", :read, tracing)
    _ = reader.check()
    _ = reader.get(6, _ => {})
    reader.scan(Span {}, :descending, (_, _) => Next.go_on)
  }

  expect places_in(Stderr.printed) == places_read()
}

test "the trace shows every page that a drop or its recovery reads" with Stderr = FakeStderr {} {
  tracing = Options { is_tracing: true }
  _ = create("log", tiny, tracing)
  var committed = 0
  toggle(all_keys, edit committed, tracing)

  Disk.failing_changes = [each(0..150)]
  _ = open("log", :write, tracing).drop(doomed) catch io.Error(_) { 0 }
  Disk.failing_changes = []
  _ = open("log", :read, tracing)
  expect places_in(Stderr.printed) == places_read()
}

test "the trace shows every page that a move or its recovery reads" with Stderr = FakeStderr {} {
  tracing = Options { is_tracing: true }
  _ = create("log", tiny, tracing)
  var toggled = 0, committed = 0
  toggle(all_keys[..8], edit toggled, tracing)

  Disk.failing_changes = [each(0..150)]
  make_moves(edit committed, tracing) catch io.Error(_) {}
  Disk.failing_changes = []
  _ = open("log", :read, tracing)
  expect places_in(Stderr.printed) == places_read()
}

test "the trace shows the loads of free and damaged pages" with Stderr = FakeStderr {} {
  _ = create("log", tiny)
  var committed = 0
  toggle([1, 2, 3, 4, 5, 5, 4], edit committed)
  damage_page(edit Disk.files["log"], 2)

  var tree = open("log", :read, Options { is_tracing: true })
  expect tree.check() fails Damage.page(2)
  expect Stderr.printed == """
    load    A <- page 1 (leaf, 3/4 full)
    load    A <- page 1 (leaf, 3/4 full)
    load    A <- page 3 (free, before page 2)
    load    A <- page 2 (damaged)

    """
}
