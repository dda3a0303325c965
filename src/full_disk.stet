// Gets by when the disk has no room for recovery to finish a change.
part of pager

// A split stages the two halves of its node, and then their parent.
const left_slot = 0
const right_slot = 1
const parent_slot = 2

// Undoes a split that has touched the tree, and that needs the file to grow. Returns false if the
// file has no such change.
//
// A split changes no record, and its slots hold all that the old pages did. They and the intent are
// left alone until this is durable, so if it's cut short, the split can be finished or undone
// again.
pub fn Pager.undo_split(edit self, edit buffer: Buffer, edit other: Buffer) -> Bool {
  intent = @read_intent() else return false
  counters = undone_counters(intent) else return false
  if @standing_of(intent, edit buffer) is not :staged { return false }

  // From here on, the split can't pass for untouched just because the cache has the old pages.
  @write_counters(counters)
  @device.request_sync()

  @load_slot(edit buffer, intent, left_slot)
  @load_slot(edit other, intent, right_slot)
  (separator, count) = (other.key(0), buffer.count + other.count)
  if buffer.level != other.level or count > buffer.capacity() { fail Damage.unfinished_change }
  divide(edit buffer, edit other, count)
  @restore(edit buffer)

  if counters.first_free != no_page {
    other.make_free(no_page)
    @restore(edit other)
  }

  if intent.kind is :split {
    @load_slot(edit buffer, intent, parent_slot)
    buffer.remove(buffer.child_index(separator))
    @restore(edit buffer)
  }

  @cut_off_new_pages(intent)
  @device.request_sync()
  @clear(intent, :abandoned)
  true
}

// The counters from before a split that lengthens the file, but with the split's own number.
fn undone_counters(intent: Intent) -> Counters? {
  page_count = intent.old_page_count
  if intent.kind is not :split | :grow or intent.counters.page_count == page_count { return none }

  // A new root takes two pages, and the first may have been the last free one.
  (left, right) = (intent.steps[left_slot].page, intent.steps[right_slot].page)
  Counters {
    ..intent.counters,
    root: if intent.kind is :grow { left } else { intent.counters.root },
    page_count,
    first_free: if right <= page_count { right } else { no_page },
  }
}

fn Pager.is_undone(edit self, intent: Intent, edit buffer: Buffer) -> Bool {
  counters = undone_counters(intent) else return false
  @read_counters() == counters and @has_old_pages(intent, edit buffer)
}

fn Pager.load_slot(edit self, edit buffer: Buffer, intent: Intent, slot: Size) {
  if not @read_image(edit buffer, intent.steps[slot], :slot(slot)) or buffer.count == 0 {
    fail Damage.unfinished_change
  }
}

fn Pager.restore(edit self, edit buffer: Buffer) {
  buffer.seal()
  @write(buffer, :home)
}

// Makes the file ready to be read as recovery would leave it, without writing to it. Call it in
// place of `start`, and then make no changes.
pub fn Pager.start_read_only(edit self, edit buffer: Buffer) {
  if @read_intent() is some(intent) and @standing_of(intent, edit buffer) is :staged {
    for slot, step in intent.steps[..intent.step_count] { @in_slots[slot] = step.page }
    @counters = intent.counters
  } else {
    @counters = @read_counters() else fail Damage.counters
  }

  if @counters.is_dropping { @keys_to_drop = @read_drop() }
}
