// A B+ tree of records that works in two page buffers, and keeps no path of parents.
//
// An insert or a delete first looks down its path, and remembers one page: the lowest that can
// absorb the change. It then descends from there, and prepares each node before it steps into it,
// so it never has to go back up.
part insert, delete, refill, drop, move, scan, seek, check, fit

import io
import ./buffer { Buffer, PageNumber, divide, no_page }
import ./device { Device }
import ./fill
import ./header
import ./key_span { Span }
import ./page { child_of, has_key, index_for, is_sorted, key_of, length_of, value_of }
import ./pager { Damage, Pager }
import ./shape { Shape }
import ./snapshot {
  Snapshot, drops, only_moves, only_removes_from, only_sets, removes, same_outcome, same_records,
}
import ./stored { has_distinct_steps }

// Most work happens in `node`. `other` holds its sibling, or its parent during a scan.
pub type Tree<D: Device> { pub pager: Pager<D>, node: Buffer, other: Buffer }

pub spec fn Tree.pages(self) -> Snapshot { @pager.snapshot() }

pub spec fn Tree.has_buffers(self) -> Bool {
  @node.shape == @pager.shape and @other.shape == @pager.shape
}

// What the claims on operations start from: an ideal device, with a tree and no change under way.
pub spec fn Tree.is_ready(self) -> Bool {
  @has_buffers() and @pager.is_at_rest() and @pages().is_tree(@pager.shape)
}

// It's ready, and no drop is under way. That's how `start` and every operation leave a tree.
pub spec fn Tree.is_settled(self) -> Bool { @is_ready() and @pages().dropping is :nothing }

// The buffer has this node, just as the file has it.
spec fn holds(buffer: Buffer, pages: Snapshot, number: Int) -> Bool {
  buffer.number == number and pages.is_node(number) and buffer.page() == pages.page(number)
}

// `node` has one of the nodes on the way to this key.
spec fn Tree.is_on_way_to(self, key: Int) -> Bool {
  holds(@node, @pages(), @node.number) and @pages().leads_to(@node.number, key)
}

spec fn Tree.is_at_leaf_of(self, key: Int) -> Bool {
  @is_ready() and @is_on_way_to(key) and @node.level == 0
}

spec fn Tree.has_only_read(self, before: Tree<D>) -> Bool {
  @pager.file() == before.pager.file()
    and @pager.counters == before.pager.counters
    and @has_buffers() == before.has_buffers()
}

// The tree has to be started before it's used.
pub fn Tree.new<D: Device>(take pager: Pager<D>) -> Tree<D> {
  claim Buffer.new.calls.size == 2

  shape = pager.shape
  Tree { pager, node: Buffer(:a, shape), other: Buffer(:b, shape) }
}

// Recovers the file if it needs that. Call it first, and again after any failure.
pub fn Tree.start(edit self) {
  @pager.start(edit @node)
  if @pager.counters.is_dropping { @finish_drop() }
}

// If `start` found no room to finish a split, this lets it go on without. Returns whether it did.
pub fn Tree.undo_split(edit self) -> Bool { @pager.undo_split(edit @node, edit @other) }

// For a reader that has no room to recover the file. It finds the records that recovery would
// leave.
pub fn Tree.start_read_only(edit self) { @pager.start_read_only(edit @node) }

// These go before and after a run of changes whose syncs the device defers.
pub fn Tree.flag_unsynced(edit self) { @pager.flag_unsynced(edit @node) }
pub fn Tree.flag_synced(edit self) { @pager.flag_synced(edit @node) }

// Makes every record durable, if such a run was cut short or one of its syncs failed.
pub fn Tree.save_unsynced(edit self) {
  if not @pager.counters.is_unsynced { return }

  @pager.rewrite_pages(edit @node)
  @flag_synced()
}

// Lends the key's value to `use`, straight from the buffer. Returns false if there's no such key.
pub fn Tree.get<D: Device, E>(edit self, key: Int, use: fn([u8]) fails E) -> Bool {
  if @pager.keys_to_drop.has(key) { return false }

  index = @locate(key) else return false
  use(@node.value(index))
  true
}

// Loads the key's leaf, and returns the key's index there.
fn Tree.locate(edit self, key: Int) -> Int? {
  claim @has_only_read(old self)
  claim if (old self).is_ready() {
    succeeds and every value: List<u8> {
      @pages().has_record(key, value)
        == (result is some(index)
          and 0 <= index < @node.count
          and value == value_of(@node.entries()[index]))
    }
  }

  claim if (old self).is_ready() and succeeds and result is some(index) {
    0 <= index < @node.count and length_of(@node.entries()[index]) <= @pager.shape.value_size
  }

  @load(@pager.counters.root)
  while not @node.is_leaf() {
    invariant @has_only_read(old self)
    invariant if (old self).is_ready() { @is_on_way_to(key) }

    proof if (old self).is_ready() { snapshot.search_goes_down(@pages(), @node.number, key) }
    _ = @descend(@node.child_index(key), :rough)
  }

  proof if (old self).is_ready() {
    snapshot.search_ends_at_the_record(@pages(), @node.number, key)
  }

  @node.find(key)
}

fn Tree.load(edit self, number: PageNumber) {
  claim @has_only_read(old self)
  claim if (old self).is_ready() and @pages().is_node(number) {
    succeeds and holds(@node, @pages(), number) and is_sorted(@node.entries())
  }

  @pager.load_node(edit @node, number)
}

spec fn Tree.recovers_to_tree(self) -> Bool { @pager.file().recovers_to_tree() }
spec fn Tree.recovered(self) -> Snapshot { @pager.file().recovered() }

// The next run will find a tree, with the same records as these pages.
pub spec fn Tree.recovers_as(self, before: Snapshot) -> Bool {
  @recovers_to_tree() and same_records(before, @recovered())
}

// The same, but with the key set to this value, or to none.
pub spec fn Tree.recovers_with(self, before: Snapshot, key: Int, value: List<u8>?) -> Bool {
  @recovers_to_tree() and only_sets(key, value, before, @recovered())
}

// Commits the leaf in `node`, which now has this many more records.
fn Tree.commit_leaf(edit self, kind: header.ChangeKind, added: Int) {
  spec before = (old self).pages()
  spec after = before.with_page(old @node.number, (old @node).page())
  claim if (old self).is_ready()
      and before.is_node(old @node.number)
      and after.is_tree(@pager.shape) {
    if succeeds {
      @is_ready() and @pages() == after
    } else {
      (fails io.Error or fails Damage.counters)
        and @pager.file().is_recoverable()
        and (@recovered() == before or @recovered() == after)
    }
  }

  var intent = @pager.begin(kind)
  intent.counters.records = Size.of(intent.counters.records + added) else fail Damage.counters
  @pager.stage(edit intent, edit @node)

  @pager.commit(intent, edit @node)
}
