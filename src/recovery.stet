// Settles a change that was cut short. It needs one buffer, and may itself be cut short.
part of pager

// Whether starting the tree would have to write.
pub fn Pager.needs_recovery(edit self) -> Bool {
  if @read_intent() is not none { return true }
  @read_counters() is some(counters) and (counters.page_count == 0 or counters.is_dropping)
}

// Whether the file has yet to get its root.
pub fn Pager.is_new(edit self) -> Bool { @read_counters()?.page_count == 0 }

fn Pager.read_intent(edit self) -> Intent? {
  claim if @is_ideal_and_direct() { succeeds and result == @file().intent() }
  claim @file() == (old self).file()

  var record = [u8(0); header.intent_size]
  _ = @device.read(header.intent_at, edit record)
  header.decode_intent(record)
}

// How far a change has come.
type Standing =
  | untouched  // The old tree is as it was.
  | staged     // The old tree may have been touched, and the slots have all the new images.
  | installed  // The next change had begun to reuse the slots, and a power cut undid the clearing.
  | undone     // The same, but this was a split that there was no room for.

fn Pager.standing_of(edit self, intent: Intent, edit buffer: Buffer) -> Standing {
  claim @file() == (old self).file()
  claim if @is_making(intent) and buffer.shape == @shape {
    succeeds
      and result == if @file().looks_untouched(intent) { Standing.untouched } else { :staged }
  }

  if @is_untouched(intent, edit buffer) { return :untouched }
  if @is_staged(intent, edit buffer) { return :staged }
  if @is_installed(intent, edit buffer) { return :installed }
  if @is_undone(intent, edit buffer) { return :undone }
  fail Damage.unfinished_change
}

// Being able to read an intent doesn't show that it's durable, since its sync may have failed or
// never run. A change to the old tree does show it, because none is made before that sync returns.
// So a change is finished if it has touched the old tree, and abandoned if it hasn't.
fn Pager.recover(edit self, intent: Intent, edit buffer: Buffer) {
  claim if (old self).is_making(intent) and buffer.shape == @shape {
    @file().is_recoverable()
      and @file().recovered() == (old self).file().recovered()
      and if succeeds { @file().intent() is none } else { fails io.Error }
  }

  // This run may have just made some of the change's writes, if a drop met damage.
  @device.request_sync()
  @device.trace_intent(intent, :recovering)
  match @standing_of(intent, edit buffer) {
    :untouched | :undone => {
      @cut_off_new_pages(intent)
      @clear(intent, :abandoned)
    }
    :staged => {
      // Steps that look done are repeated too, since they may only have reached the system's cache.
      @cut_off_new_pages(intent)
      @install(intent, edit buffer)
    }
    :installed => @clear(intent, :finished)
  }
}

// Whether the counters and pages from before the change are all still there.
fn Pager.is_untouched(edit self, intent: Intent, edit buffer: Buffer) -> Bool {
  spec is_expected = (old self).is_ideal_and_direct()
    and old buffer.shape == old @shape
    and has_distinct_steps(intent)
  claim @file() == (old self).file()
  claim if is_expected { succeeds and result == @file().looks_untouched(intent) }

  counters = @read_counters() else return false
  not are_written(counters, intent) and @has_old_pages(intent, edit buffer)
}

// Whether these are the counters from after the change. Each change gives them a new number, or
// else sets or clears the flag for deferred syncs.
fn are_written(counters: Counters, intent: Intent) -> Bool {
  counters.changes == intent.counters.changes
    and counters.is_unsynced == intent.counters.is_unsynced
}

fn Pager.has_old_pages(edit self, intent: Intent, edit buffer: Buffer) -> Bool {
  spec is_expected = (old self).is_ideal_and_direct()
    and old buffer.shape == old @shape
    and has_distinct_steps(intent)
  claim @file() == (old self).file()
  claim if is_expected {
    succeeds
      and result == every slot in 0..intent.step_count { @file().is_untouched_by(intent, slot) }
  }

  for step in intent.steps[..intent.step_count] {
    if step.page > intent.old_page_count { continue }

    // To a drop, a page that can't be read is as good as torn.
    is_whole = @read_home(edit buffer, step.page) catch Damage(cause) {
      if not intent.counters.is_dropping { fail cause }
      false
    }

    if not is_whole or buffer.checksum() == step.checksum { return false }
  }

  true
}

fn Pager.is_staged(edit self, intent: Intent, edit buffer: Buffer) -> Bool {
  claim @file() == (old self).file()
  claim if @is_ideal_and_direct() and buffer.shape == @shape and @file().is_staged(intent) {
    succeeds and result
  }

  for slot, step in intent.steps[..intent.step_count] {
    if not @read_image(edit buffer, step, :slot(slot)) { return false }
  }

  true
}

fn Pager.is_installed(edit self, intent: Intent, edit buffer: Buffer) -> Bool {
  for step in intent.steps[..intent.step_count] {
    if not @read_image(edit buffer, step, :home) { return false }
  }

  @read_counters() == intent.counters
}

// After a failed sync, some file systems never save a newly added block, even if it's written
// again. Cutting it off makes them start over.
fn Pager.cut_off_new_pages(edit self, intent: Intent) {
  spec before = (old self).file()
  claim @file().has_header_of(before)
  claim every position in 0..max_steps + intent.old_page_count {
    @file().block(position) == before.block(position)
  }

  claim if (old self).is_making(intent) {
    @is_making(intent)
      and @file().recovered() == before.recovered()
      and @file().looks_untouched(intent) == before.looks_untouched(intent)
  }

  @device.truncate(file_size(@shape, intent.old_page_count))
}
