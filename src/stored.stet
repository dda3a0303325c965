// What a device's bytes mean, in the words that claims use. None of this is compiled.
import ./header { Counters, Intent, max_steps }
import ./key_span { Span }
import ./page { Page, checksum_in, cut, page_in }
import ./shape { Shape }
import ./snapshot { Dropping, Snapshot }

pub spec data File { bytes: List<u8>, shape: Shape }

// After the header come three slots, and then the pages. Each of those is a block.
pub spec fn block_start(shape: Shape, position: Int) -> Int {
  (header.block_count(shape) + position) * shape.page_size
}

pub spec fn File.block(self, position: Int) -> [u8] {
  opaque
  start = block_start(@shape, position)
  cut(@bytes, start, start + @shape.page_size)
}

pub spec fn File.slot(self, slot: Int) -> [u8] { @block(slot) }
pub spec fn File.home(self, number: Int) -> [u8] { @block(number + 2) }

// The file's first record says what shape it has.
pub spec fn File.states_its_shape(self) -> Bool {
  opaque
  @bytes.size >= header.shape_size and header.decode_shape(@bytes[..header.shape_size]) == @shape
}

pub spec fn File.counters(self) -> Counters? {
  opaque
  if @bytes.size < header.intent_at { return none }
  header.decode_counters(@bytes[header.counters_at..header.intent_at])
}

pub spec fn File.intent(self) -> Intent? {
  opaque
  if @bytes.size < header.drop_at { return none }
  header.decode_intent(@bytes[header.intent_at..header.drop_at])
}

pub spec fn File.drop_range(self) -> Span? {
  opaque
  if not header.has_room_for_drop(@shape) or @bytes.size < header.size { return none }
  header.decode_drop(@bytes[header.drop_at..header.size])
}

pub spec fn File.dropping(self, counters: Counters) -> Dropping {
  if not counters.is_dropping { return :nothing }
  if @drop_range() is some(range) { :keys(range) } else { :unknown }
}

pub spec fn File.has_blocks_of(self, other: File) -> Bool {
  @states_its_shape() == other.states_its_shape()
    and @drop_range() == other.drop_range()
    and every position: Int {
      if position >= 0 { @block(position) == other.block(position) }
    }
}

pub spec fn File.has_header_of(self, other: File) -> Bool {
  @states_its_shape() == other.states_its_shape()
    and @counters() == other.counters()
    and @intent() == other.intent()
    and @drop_range() == other.drop_range()
}

pub spec fn File.page(self, number: Int) -> Page {
  if 1 <= number < 1 << 32 {
    page_in(@home(number), u32(number), @shape)
  } else {
    Page { kind: :damaged }
  }
}

// The pages as they stand in their own places.
pub spec fn File.snapshot(self, counters: Counters) -> Snapshot {
  opaque

  claim result.root == counters.root and result.first_free == counters.first_free
  claim result.dropping == @dropping(counters)
  claim result.pages.size == counters.page_count + 1 and result.pages[0] == Page { kind: :damaged }
  claim every number in 1..result.pages.size { result.pages[number] == @page(number) }

  pages = range_list(0, counters.page_count + 1).map(number => @page(number))
  Snapshot {
    root: counters.root,
    first_free: counters.first_free,
    pages,
    dropping: @dropping(counters),
  }
}

pub spec fn is_step(intent: Intent, slot: Int, number: Int) -> Bool {
  0 <= slot < intent.step_count and intent.steps[slot].page == number
}

pub spec fn File.staged(self, intent: Intent, slot: Int) -> Page {
  require 0 <= slot < max_steps

  page_in(@slot(slot), intent.steps[slot].page, @shape)
}

pub spec fn File.planned_page(self, intent: Intent, number: Int) -> Page {
  if number < 1 { return Page { kind: :damaged } }
  if is_step(intent, 2, number) { return @staged(intent, 2) }
  if is_step(intent, 1, number) { return @staged(intent, 1) }
  if is_step(intent, 0, number) { return @staged(intent, 0) }
  if number <= intent.old_page_count { @page(number) } else { Page { kind: :damaged } }
}

// The pages as they will be once this change is made.
pub spec fn File.planned(self, intent: Intent) -> Snapshot {
  opaque

  claim result.root == intent.counters.root and result.first_free == intent.counters.first_free
  claim result.dropping == @dropping(intent.counters)
  claim result.pages.size == intent.counters.page_count + 1
  claim every number, page in result.pages { page == @planned_page(intent, number) }

  pages = range_list(0, intent.counters.page_count + 1).map(number => @planned_page(intent, number))
  Snapshot {
    root: intent.counters.root,
    first_free: intent.counters.first_free,
    pages,
    dropping: @dropping(intent.counters),
  }
}

// Each step's slot has the image that the step describes.
pub spec fn File.has_images_for(self, intent: Intent) -> Bool {
  every slot in 0..intent.step_count { checksum_in(@slot(slot)) == intent.steps[slot].checksum }
}

// The steps are for different pages of the file, and the change leaves every page sound.
pub spec fn File.can_finish(self, intent: Intent) -> Bool {
  @has_images_for(intent)
    and intent.old_page_count <= intent.counters.page_count
    and has_distinct_steps(intent)
    and @planned(intent).is_sound(@shape)
}

pub spec fn has_distinct_steps(intent: Intent) -> Bool {
  every slot in 0..intent.step_count {
    1 <= intent.steps[slot].page <= intent.counters.page_count
      and every earlier in 0..slot { intent.steps[earlier].page != intent.steps[slot].page }
  }
}

// A page from before the change is plainly not the one that this step would put there.
pub spec fn File.is_untouched_by(self, intent: Intent, slot: Int) -> Bool {
  require 0 <= slot < max_steps

  step = intent.steps[slot]
  step.page > intent.old_page_count
    or (@page(step.page).is_sound(step.page, @shape)
      and checksum_in(@home(step.page)) != step.checksum)
}

pub spec fn File.looks_untouched(self, intent: Intent) -> Bool {
  @counters() is some(counters)
    and (counters.changes != intent.counters.changes
      or counters.is_unsynced != intent.counters.is_unsynced)
    and every slot in 0..intent.step_count { @is_untouched_by(intent, slot) }
}

// The file is at rest, or is somewhere in the middle of a change that can be finished.
pub spec fn File.is_recoverable(self) -> Bool {
  opaque

  claim if @intent() is none and @counters() is not none { result == @states_its_shape() }
  claim if result { @states_its_shape() }

  if not @states_its_shape() { return false }
  counters = @counters() else return false
  intent = @intent() else return true
  @can_finish(intent)
    and (counters == intent.counters or counters.page_count == intent.old_page_count)
}

// The pages that the next run will find, once it has recovered the file.
pub spec fn File.recovered(self) -> Snapshot {
  opaque

  claim if @intent() is none and @counters() is some(counters) { result == @snapshot(counters) }

  if @intent() is some(intent) and not @looks_untouched(intent) { return @planned(intent) }
  @snapshot(@counters() else Counters {})
}

// The next run will be able to recover the file, and will then find a tree.
pub spec fn File.recovers_to_tree(self) -> Bool {
  @is_recoverable() and @recovered().is_tree(@shape)
}

// Some of the change's steps have been taken since `earlier`, and nothing else of the old tree
// differs.
pub spec fn File.is_further_on(self, earlier: File, intent: Intent) -> Bool {
  opaque
  @shape == earlier.shape
    and @states_its_shape()
    and @intent() == intent
    and @drop_range() == earlier.drop_range()
    and (@counters() == earlier.counters() or @counters() == intent.counters)
    and (every slot in 0..max_steps { @slot(slot) == earlier.slot(slot) })
    and every number in 1..=intent.old_page_count {
      @home(number) == earlier.home(number) or any slot in 0..max_steps {
        is_step(intent, slot, number) and @home(number) == earlier.slot(slot)
      }
    }
}

// Wherever a change is cut short, recovery gives all of it or what it would have given before.
pub proof fn all_or_nothing(earlier: File, later: File, intent: Intent) {
  require earlier.intent() == intent, earlier.is_recoverable(), later.is_further_on(earlier, intent)

  about later.is_further_on(earlier, intent)
  claim later.is_recoverable() and later.planned(intent) == earlier.planned(intent)
  claim later.recovered() == earlier.planned(intent) or later.recovered() == earlier.recovered()

  prove every number in 0..=intent.counters.page_count {
    later.planned_page(intent, number) == earlier.planned_page(intent, number)
  }

  if later.looks_untouched(intent) {
    prove every number in 1..=intent.old_page_count { later.home(number) == earlier.home(number) }
    prove earlier.looks_untouched(intent)
  }
}

pub spec fn File.is_staged(self, intent: Intent) -> Bool {
  has_distinct_steps(intent) and @has_images_for(intent) and every slot in 0..intent.step_count {
    @staged(intent, slot).is_sound(intent.steps[slot].page, @shape)
  }
}

spec fn is_in_pass(intent: Intent, slot: Int, is_new: Bool) -> Bool {
  0 <= slot < intent.step_count and (intent.steps[slot].page > intent.old_page_count) == is_new
}

// Of the first `count` steps, those for new pages have been taken, or else those for old ones.
pub spec fn File.has_copied(self, intent: Intent, is_new: Bool, count: Int) -> Bool {
  every slot in 0..count {
    if is_in_pass(intent, slot, is_new) { @home(intent.steps[slot].page) == @slot(slot) }
  }
}

pub spec fn File.has_only_copied(self, earlier: File, intent: Intent, is_new: Bool) -> Bool {
  @has_header_of(earlier) and every position: Int {
    position < 0 or @block(position) == earlier.block(position) or any slot in 0..max_steps {
      is_in_pass(intent, slot, is_new)
        and position == intent.steps[slot].page + 2
        and @block(position) == earlier.slot(slot)
    }
  }
}

pub proof fn both_passes_install(before: File, halfway: File, after: File, intent: Intent) {
  require before.can_finish(intent), halfway.shape == before.shape, after.shape == before.shape
  require halfway.has_only_copied(before, intent, true),
    halfway.has_copied(intent, true, intent.step_count)
  require after.has_only_copied(halfway, intent, false),
    after.has_copied(intent, false, intent.step_count)
  claim after.snapshot(intent.counters) == before.planned(intent)

  prove every slot in 0..max_steps {
    halfway.slot(slot) == before.slot(slot) and after.slot(slot) == before.slot(slot)
  }

  prove every number in 1..=intent.counters.page_count {
    after.page(number) == before.planned_page(intent, number)
  } by {
    // A new page that no step wrote would be damaged in the plan, which is sound.
    prove before.planned_page(intent, number).kind != :damaged
  }
}

// What a kill can leave of a file that's being created.
pub spec fn File.is_blank_or_empty(self) -> Bool {
  @is_recoverable() and (@recovered().is_blank() or @recovered().is_empty_tree())
}
