// Remembers that changes were made without their syncs, until they're known to be durable.
//
// After a sync fails, what it lost still reads back from the system's cache, and no later sync
// saves it. So a flag in the counters is made durable before such changes, and a writer that finds
// it still set writes every page again. It can't tell a failed sync from a kill, and treats them
// alike.
part of pager

pub fn Pager.flag_unsynced(edit self, edit buffer: Buffer) {
  @commit(@flagging(:defer_syncs, is_unsynced: true), edit buffer)
}

// The first sync of this change saves all earlier writes, and the flag stays set if that fails.
pub fn Pager.flag_synced(edit self, edit buffer: Buffer) {
  @start(edit buffer)  // The last change may have failed.
  @device.truncate(@size())
  @commit(@flagging(:resume_syncs, is_unsynced: false), edit buffer)
}

// This change takes no new number, so a run that changes no record leaves the counters as they
// were.
fn Pager.flagging(self, kind: ChangeKind, is_unsynced: Bool) -> Intent {
  Intent { ..@begin(kind), counters: Counters { ..@counters, is_unsynced } }
}

// Writes each page as it reads now, so that the next sync saves it.
pub fn Pager.rewrite_pages(edit self, edit buffer: Buffer) {
  for number in 1..=@counters.page_count {
    // A page that's damaged or unreadable has nothing left to save.
    is_sound = @read_home(edit buffer, number) catch Damage(_) { false }
    if is_sound { @write(buffer, :home) }
  }
}
