// The proof that the engine keeps no third page, and no stack of parents, on the heap.
//
// This runs every operation of the engine, and claims that none asks for a block. It uses a device
// in memory, since the claim can't be made of calls to the operating system.
//
// The claim doesn't see arrays or recursion, which take no heap. test/stack.py checks for those.
import ./buffer { Buffer }
import ./device { Device, Event, Offset, Progress }
import ./header { Intent }
import ./tree { Next, Order, Span, Tree }

// A fixed stretch of memory, such as a watch's flash.
pub data Flash { bytes: List<u8> }

pub Flash is Device {
  fn read(edit self, at: Offset, edit into: [u8]) -> Int {
    into.copy_from(@bytes[at..at + into.size])
    into.size
  }

  fn write(edit self, at: Offset, bytes: [u8]) { @bytes[at..at + bytes.size].copy_from(bytes) }
  fn truncate(edit self, size: Offset) { @bytes[size..].fill(0) }
  fn sync(edit self) {}
  fn trace_buffer(edit self, _buffer: Buffer, _event: Event) {}
  fn trace_intent(edit self, _intent: Intent, _progress: Progress) {}
}

pub fn run_every_operation(
  edit tree: Tree<Flash>,
  key: Int,
  value: [u8],
  range: Span,
  order: Order,
) {
  claim never allocates

  _ = tree.pager.needs_recovery()
  tree.start()
  tree.put(key, value)
  _ = tree.get(key, _ => {})
  tree.scan(range, order, (_, _) => Next.go_on)
  _ = tree.delete(key)
  _ = tree.check()
}
