// The proof that the engine keeps no third page, and no stack of parents, on the heap.
//
// This runs every operation of the engine, and claims that none asks for a block. It uses a device
// in memory, since the claim can't be made of calls to the operating system.
//
// The claim doesn't see arrays or recursion, which take no heap. test/stack.py checks for those.
import ./flash { Flash }
import ./key_span { Span }
import ./tree { Next, Order, Tree }

pub fn run_every_operation(
  edit tree: Tree<Flash>,
  key: Int,
  new_key: Int,
  value: [u8],
  range: Span,
  order: Order,
) {
  claim never allocates

  _ = tree.pager.needs_recovery()
  tree.start_read_only()
  _ = tree.undo_split()
  tree.start()
  tree.flag_unsynced()
  tree.save_unsynced()
  tree.put(key, value)
  _ = tree.get(key, _ => {})
  tree.scan(range, order, (_, _) => Next.go_on)
  _ = tree.move(key, new_key)
  _ = tree.delete(new_key)
  _ = tree.drop(range)
  _ = tree.check()
}
