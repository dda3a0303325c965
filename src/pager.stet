// Moves pages between a device and the caller's buffers, and changes up to three of them at once.
//
// After the header come three staging slots, and then the pages. A change goes in these steps:
//
//   1. Each new page image is written to a slot, as soon as a buffer has it ready.
//   2. An intent record says which page each slot is for. Then the device is synced.
//   3. Each slot is copied to its page, and the counters are written. Then it's synced again.
//   4. The intent is cleared.
//
// The tree isn't touched before step 3, and that step can be repeated from the intent alone.
part recovery, full_disk, pending_drop, unsynced, traced

import io
import ./buffer { Buffer, PageNumber, divide, level_limit, no_page }
import ./device { Device, Offset, Place, Progress }
import ./header { ChangeKind, Counters, Intent, Step, max_steps }
import ./key_span { Span, no_keys }
import ./page { Page, page_in }
import ./snapshot { Snapshot }
import ./shape { Shape }
import ./stored { File, block_start, has_distinct_steps }

// The file holds something that the engine didn't write there, or can't give a page back.
pub type Damage =
  | not_a_store
  | counters
  | page(PageNumber)
  | unreadable(PageNumber)
  | unfinished_change
  | drop_range
  | totals

pub Damage is Shown {
  fn text(self) -> LogLine {
    match self {
      :not_a_store => "not a twobuf file"
      :counters => "the counters are damaged"
      :page(number) => "page {number} is damaged"
      :unreadable(number) => "page {number} can't be read"
      :unfinished_change => "a change was cut short, and the pages that would finish it are damaged"
      :drop_range => "the range of a drop is damaged"
      :totals => "the numbers of pages and records don't match the counters"
    }
  }
}

pub type OutOfPageNumbers {}

pub type Pager<D: Device> {
  pub device: D,
  pub readonly shape: Shape,
  pub readonly counters: Counters = Counters {},
  // These two are set only for a file that's read without being recovered: the page that each slot
  // stands in for, and the keys that a drop has yet to remove.
  in_slots: [PageNumber; max_steps] = [no_page; max_steps],
  pub readonly keys_to_drop: Span = no_keys,
}

// The device is ideal, and its pages are taken as they stand, with no slot standing in for one and
// no key hidden.
pub spec fn Pager.is_ideal_and_direct(self) -> Bool {
  D.is_ideal and @in_slots == [no_page; max_steps] and @keys_to_drop == no_keys
}

pub spec fn Pager.file(self) -> File { File { bytes: @device.held_bytes(), shape: @shape } }
pub spec fn Pager.snapshot(self) -> Snapshot { @file().snapshot(@counters) }

// The device is ideal, and the file is between changes.
pub spec fn Pager.is_at_rest(self) -> Bool {
  @is_ideal_and_direct()
    and @file().states_its_shape()
    and @file().intent() is none
    and @file().counters() == @counters
}

// The device is ideal, and the file is in the middle of this change.
spec fn Pager.is_making(self, intent: Intent) -> Bool {
  @is_ideal_and_direct() and @file().intent() == intent and @file().is_recoverable()
}

pub fn Pager.new<D: Device>(take device: D) -> Pager<D> {
  claim if succeeds { result.device.held_bytes() == device.held_bytes() }
  claim if succeeds and D.is_ideal { result.is_ideal_and_direct() }
  claim every shape: Shape {
    if D.is_ideal and File { bytes: device.held_bytes(), shape }.states_its_shape() {
      succeeds and result.shape == shape
    }
  }

  var record = [u8(0); header.shape_size]
  _ = device.read(header.shape_at, edit record)  // A short record fails its checksum.
  shape = header.decode_shape(record) else fail Damage.not_a_store
  Pager { device, shape }
}

// Makes the file ready for use. Call it first, and again after any failure.
pub fn Pager.start(edit self, edit buffer: Buffer) {
  spec before = (old self).file()

  // Recovery finds no damage, and comes to the same pages however often it's killed.
  claim if @is_ideal_and_direct()
      and buffer.shape == @shape
      and before.is_recoverable()
      and before.recovered().pages.size > 1 {
    @file().is_recoverable()
      and @file().recovered() == before.recovered()
      and if succeeds {
        @is_at_rest() and @snapshot() == before.recovered()
      } else {
        fails io.Error
      }
  }

  // A new file gets its root, or is still new.
  claim if @is_ideal_and_direct()
      and buffer.shape == @shape
      and before.is_recoverable()
      and before.recovered().is_blank() {
    if succeeds {
      @is_at_rest() and @snapshot().is_empty_tree()
    } else {
      @file().is_blank_or_empty()
    }
  }

  if @read_intent() is some(intent) { @recover(intent, edit buffer) }
  @counters = @read_counters() else fail Damage.counters
  if @counters.page_count == 0 { @create_root(edit buffer) }
}

fn Pager.read_counters(edit self) -> Counters? {
  claim if @is_ideal_and_direct() { succeeds and result == @file().counters() }
  claim @file() == (old self).file()

  var record = [u8(0); header.counters_size]
  _ = @device.read(header.counters_at, edit record)
  header.decode_counters(record)
}

// Writes every slot once, so that staging never needs more room on the disk, and adds an empty
// leaf.
fn Pager.create_root(edit self, edit buffer: Buffer) {
  spec is_expected =
    (old self).is_at_rest() and old buffer.shape == old @shape and (old self).snapshot().is_blank()
  claim if is_expected {
    if succeeds {
      @is_at_rest() and @snapshot().is_empty_tree()
    } else {
      @file().is_blank_or_empty()
    }
  }

  @device.truncate(header.size)
  buffer.reset(no_page, 0)
  for slot in 0..max_steps {
    invariant if is_expected { @is_at_rest() }

    @write(buffer, :slot(slot))
  }

  var intent = @begin(:create)
  @allocate(edit intent, edit buffer, 0)
  intent.counters.root = buffer.number
  @stage(edit intent, edit buffer)
  prove if is_expected {
    @file().planned(intent).is_empty_tree() and @file().can_finish(intent)
  }

  @commit(intent, edit buffer)
}

spec fn position_of(number: Int, place: Place) -> Int {
  if place is :slot(slot) { slot } else { number + 2 }
}

// Slots and pages are aligned to their own size.
fn offset(shape: Shape, number: PageNumber, place: Place) -> Offset {
  claim result == block_start(shape, position_of(number, place))

  position = match place {
    :slot(slot) => slot
    :home => max_steps + Int(number) - 1
  }

  (header.block_count(shape) + position) * shape.page_size
}

// How long a file with this many pages is.
fn file_size(shape: Shape, page_count: u32) -> Offset {
  offset(shape, page_count, :home) + shape.page_size
}

// Where the last page ends.
pub fn Pager.size(self) -> Offset { file_size(@shape, @counters.page_count) }

// Every page that enters memory comes through here. Returns whether it's sound.
fn Pager.read(edit self, edit buffer: Buffer, number: PageNumber, place: Place) -> Bool {
  claim @file() == (old self).file() and buffer.number == number
  claim if @is_ideal_and_direct() and buffer.shape == @shape {
    image = @file().block(position_of(number, place))
    found = page_in(image, number, @shape)
    succeeds
      and result == found.is_sound(number, @shape)
      and buffer.bytes == image
      and (not result or buffer.page() == found)
  }

  at = offset(@shape, number, place)
  is_sound = buffer.load(number, (edit bytes) => @device.read(at, edit bytes))
  @device.trace_buffer(buffer, :loaded(place, is_sound))
  is_sound
}

// Reads a page from its own place. A drop gives up at one that's unreadable, so this first rules
// out a passing fault, and a disk that's failing as a whole.
fn Pager.read_home(edit self, edit buffer: Buffer, number: PageNumber) -> Bool {
  @read(edit buffer, number, :home) catch io.Error { reason: :other, .. } {
    _ = @read_counters()
    @read(edit buffer, number, :home) catch io.Error { reason: :other, .. } {
      fail Damage.unreadable(number)
    }
  }
}

fn Pager.write(edit self, buffer: Buffer, place: Place) {
  spec before = (old self).file()
  spec target = position_of(buffer.number, place)
  claim if fails { @file() == before }
  claim if succeeds and @is_ideal_and_direct() and buffer.shape == @shape {
    @file().block(target) == buffer.bytes
      and @file().has_header_of(before)
      and every position: Int {
        if position >= 0 and position != target {
          @file().block(position) == before.block(position)
        }
      }
  }

  @device.write(offset(@shape, buffer.number, place), buffer.bytes)
  @device.trace_buffer(buffer, :wrote(place))
}

fn Pager.load(edit self, edit buffer: Buffer, number: PageNumber) {
  if not 1 <= number <= @counters.page_count { fail Damage.page(number) }

  is_sound = if @in_slots.find(number) is some(slot) {
    @read(edit buffer, number, :slot(slot))
  } else {
    @read_home(edit buffer, number)
  }

  if not is_sound { fail Damage.page(number) }
}

pub spec fn Pager.can_load(self, number: Int, kind: page.Kind) -> Bool {
  @is_ideal_and_direct() and @snapshot().is_sound(@shape) and @snapshot().page(number).kind == kind
}

pub fn Pager.load_node(edit self, edit buffer: Buffer, number: PageNumber) {
  claim @file() == (old self).file()
  claim if @can_load(number, :node) and buffer.shape == @shape {
    succeeds and buffer.number == number and buffer.page() == @snapshot().page(number)
  }

  @load(edit buffer, number)
  if buffer.is_free { fail Damage.page(number) }
}

pub fn Pager.load_free(edit self, edit buffer: Buffer, number: PageNumber) {
  claim @file() == (old self).file()
  claim if @can_load(number, :free) and buffer.shape == @shape {
    succeeds and buffer.number == number and buffer.page() == @snapshot().page(number)
  }

  @load(edit buffer, number)
  if not buffer.is_free { fail Damage.page(number) }
}

// The file is at rest, and this intent describes what has been staged since `begin`.
pub spec fn Pager.is_drafting(self, intent: Intent) -> Bool {
  @is_at_rest()
    and @file().has_images_for(intent)
    and intent.old_page_count == @counters.page_count <= intent.counters.page_count
}

// Starts a change. Nothing that's done with the intent takes effect until it's committed.
pub fn Pager.begin(self, kind: ChangeKind) -> Intent {
  counters = Counters { ..@counters, changes: @counters.next_change() }
  Intent { kind, old_page_count: @counters.page_count, counters }
}

// Puts an empty node in the buffer, on a free page if there is one.
pub fn Pager.allocate(edit self, edit intent: Intent, edit buffer: Buffer, level: u8) {
  spec before = old intent.counters
  claim @file() == (old self).file()
  claim if succeeds {
    buffer.page() == Page { kind: :node, level } and level < level_limit
  }

  claim if @is_ideal_and_direct()
      and buffer.shape == @shape
      and (before.first_free == no_page or @can_load(before.first_free, :free)) {
    succeeds or fails OutOfPageNumbers
  }

  // The file grows only when no page is free.
  claim if succeeds and before.first_free == no_page {
    buffer.number == intent.counters.page_count == before.page_count + 1
      and intent.counters.first_free == no_page
  }

  claim if succeeds and before.first_free != no_page {
    buffer.number == before.first_free and intent.counters.page_count == before.page_count
  }

  claim if succeeds and buffer.shape == @shape and @can_load(before.first_free, :free) {
    intent.counters.first_free == @snapshot().page(before.first_free).next_free
  }

  // Only a forged file is this tall, but a taller root couldn't be loaded again.
  if level >= level_limit { fail OutOfPageNumbers {} }

  edit counters = intent.counters
  if counters.first_free == no_page {
    counters.page_count = counters.page_count.checked_add(1) else fail OutOfPageNumbers {}
    buffer.reset(counters.page_count, level)
  } else {
    @load_free(edit buffer, counters.first_free)
    counters.first_free = buffer.next_free()
    buffer.reset(buffer.number, level)
  }
}

// Turns the buffer's page into the head of the free list, and stages it.
pub fn Pager.release(edit self, edit intent: Intent, edit buffer: Buffer) {
  // An out-of-date link can lead the list to a node, which would then be linked to itself.
  if intent.counters.first_free == buffer.number { fail Damage.page(buffer.number) }

  buffer.make_free(intent.counters.first_free)
  intent.counters.first_free = buffer.number
  @stage(edit intent, edit buffer)
}

// Adds the buffer's page to the change, after which the buffer can be used for another.
pub fn Pager.stage(edit self, edit intent: Intent, edit buffer: Buffer) {
  require intent.step_count < max_steps
  spec slot = old intent.step_count
  spec before = (old self).file()
  spec is_expected = (old self).is_drafting(old intent) and old buffer.shape == old @shape
  claim buffer.page() == (old buffer).page()

  // The tree isn't touched, whether or not this is cut short.
  claim if is_expected {
    @is_at_rest() and @snapshot() == (old self).snapshot() and (succeeds or fails io.Error)
  }

  claim if succeeds {
    intent.step_count == slot + 1
      and intent.steps[slot].page == buffer.number
      and every earlier in 0..slot { intent.steps[earlier] == (old intent).steps[earlier] }
  }

  claim if is_expected and succeeds {
    @is_drafting(intent)
      and @file().staged(intent, slot) == buffer.page()
      and every earlier in 0..slot { @file().slot(earlier) == before.slot(earlier) }
  }

  buffer.seal()
  @write(buffer, :slot(intent.step_count))
  intent.steps[intent.step_count] = Step { page: buffer.number, checksum: buffer.checksum() }
  intent.step_count += 1
}

// Makes the change, and overwrites the buffer in doing so.
pub fn Pager.commit(edit self, intent: Intent, edit buffer: Buffer) {
  spec planned = (old self).file().planned(intent)
  spec is_expected = (old self).is_at_rest()
    and old buffer.shape == old @shape
    and intent.old_page_count == (old self).counters.page_count
    and (old self).file().can_finish(intent)
  claim if is_expected and succeeds { @is_at_rest() and @snapshot() == planned }

  // After a kill, recovery gives all of the change or none of it.
  claim if is_expected and fails {
    fails io.Error
      and @file().is_recoverable()
      and (@file().recovered() == planned or @file().recovered() == (old self).snapshot())
  }

  @write_intent(intent)
  spec declared = @file()
  prove if is_expected {
    declared.planned(intent) == planned and declared.snapshot(@counters) == (old self).snapshot()
  }

  prove if is_expected { declared.is_recoverable() }
  @device.request_sync()
  @device.trace_intent(intent, :declared)
  @install(intent, edit buffer)
}

fn Pager.install(edit self, intent: Intent, edit buffer: Buffer) {
  spec before = (old self).file()
  claim if (old self).is_making(intent) and buffer.shape == @shape {
    if succeeds {
      @is_at_rest() and @snapshot() == before.planned(intent)
    } else {
      fails io.Error and @file().is_further_on(before, intent)
    }
  }

  // Pages that lengthen the file go first, so that a full disk leaves the old tree untouched.
  @copy_slots(intent, edit buffer, is_new: true)
  spec halfway = @file()
  @copy_slots(intent, edit buffer, is_new: false)
  proof if (old self).is_making(intent) and buffer.shape == @shape {
    stored.both_passes_install(before, halfway, @file(), intent)
  }

  @write_counters(intent.counters)
  @device.request_sync()
  @counters = intent.counters
  @clear(intent, :finished)
}

// Takes the steps for the pages that are new, or else for those that aren't.
fn Pager.copy_slots(edit self, intent: Intent, edit buffer: Buffer, is_new: Bool) {
  spec before = (old self).file()
  spec is_expected =
    (old self).is_ideal_and_direct() and old buffer.shape == old @shape and before.is_staged(intent)
  claim if is_expected {
    (succeeds or fails io.Error) and @file().has_only_copied(before, intent, is_new)
  }

  claim if is_expected and succeeds { @file().has_copied(intent, is_new, intent.step_count) }

  for slot, step in intent.steps[..intent.step_count] {
    invariant if is_expected {
      @file().has_only_copied(before, intent, is_new) and @file().has_copied(intent, is_new, slot)
    }

    if (step.page > intent.old_page_count) != is_new { continue }
    if not @read_image(edit buffer, step, :slot(slot)) { fail Damage.page(step.page) }
    @write(buffer, :home)
  }
}

fn Pager.write_intent(edit self, intent: Intent) {
  spec before = (old self).file()
  claim if fails { @file() == before }
  claim if succeeds and @is_ideal_and_direct() {
    @file().intent() == intent
      and @file().counters() == before.counters()
      and @file().has_blocks_of(before)
  }

  @device.write(header.intent_at, header.encode_intent(intent))
  proof header.intent_reads_back(intent)
}

fn Pager.write_counters(edit self, counters: Counters) {
  spec before = (old self).file()
  claim if fails { @file() == before }
  claim if succeeds and @is_ideal_and_direct() {
    @file().counters() == counters
      and @file().intent() == before.intent()
      and @file().has_blocks_of(before)
  }

  @device.write(header.counters_at, header.encode_counters(counters))
  proof header.counters_read_back(counters)
}

// This needs no sync. If it's lost, recovery comes to the same end again.
fn Pager.clear(edit self, intent: Intent, progress: Progress) {
  spec before = (old self).file()
  claim if fails { @file() == before }
  claim if succeeds and @is_ideal_and_direct() {
    @file().intent() is none
      and @file().counters() == before.counters()
      and @file().has_blocks_of(before)
  }

  @device.write(header.intent_at, header.no_intent)
  proof header.no_intent_reads_back()
  @device.trace_intent(intent, progress)
}

// Returns whether this place has the step's new image.
fn Pager.read_image(edit self, edit buffer: Buffer, step: Step, place: Place) -> Bool {
  @read(edit buffer, step.page, place) and buffer.checksum() == step.checksum
}
