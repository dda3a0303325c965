// A B+ tree of records that works in two page buffers, and keeps no path of parents.
//
// An insert or a delete first looks down its path, and remembers one page: the lowest that can
// absorb the change. It then descends from there, and prepares each node before it steps into it,
// so it never has to go back up.
part insert, delete, scan, check

import ./buffer { Buffer, PageNumber, divide, no_page }
import ./device { Device }
import ./fill
import ./header
import ./pager { Damage, Pager }

// Most work happens in `node`. `other` holds its sibling, or its parent during a scan.
pub type Tree<D: Device> { pub pager: Pager<D>, node: Buffer, other: Buffer }

// The tree has to be started before it's used.
pub fn Tree.new<D: Device>(take pager: Pager<D>) -> Tree<D> {
  claim Buffer.new.calls.size == 2

  shape = pager.shape
  Tree { pager, node: Buffer(:a, shape), other: Buffer(:b, shape) }
}

// Recovers the file if it needs that. Call it first, and again after any failure.
pub fn Tree.start(edit self) { @pager.start(edit @node) }

// Lends the key's value to `use`, straight from the buffer. Returns false if there's no such key.
pub fn Tree.get<D: Device, E>(edit self, key: Int, use: fn([u8]) fails E) -> Bool {
  @load(@pager.counters.root)
  while not @node.is_leaf() { @descend(@node.child_index(key)) }
  index = @node.find(key) else return false
  use(@node.value(index))
  true
}

fn Tree.load(edit self, number: PageNumber) { @pager.load_node(edit @node, number) }

// Replaces the branch in `node` with one of its children.
fn Tree.descend(edit self, index: Int) {
  load_child(edit @pager, edit @node, @node.child(index), @node.level - 1)
}

// Checking the level means that every descent ends, even in a damaged file.
fn load_child<D: Device>(edit pager: Pager<D>, edit buffer: Buffer, number: PageNumber, level: u8) {
  pager.load_node(edit buffer, number)
  if buffer.level != level or buffer.count < fill.minimum(buffer.capacity()) {
    fail Damage.page(number)
  }
}

// Commits the leaf in `node`, which now has this many more records.
fn Tree.commit_leaf(edit self, kind: header.ChangeKind, added: Int) {
  var intent = @pager.begin(kind)
  intent.counters.records = Size.of(intent.counters.records + added) else fail Damage.counters
  @pager.stage(edit intent, edit @node)
  @pager.commit(intent, edit @node)
}
