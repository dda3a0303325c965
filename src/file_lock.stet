// Taking turns with other commands.
part of file_device

// Readers share the file, and a writer has it alone.
pub type Access = read | write

// A reader waits no longer than this to have the file alone before it looks again, since another
// reader may have recovered the file and be sharing it.
const recovery_wait = 50ms

// Gives up a reader's share of the file, and returns whether it then got the file alone. It fails
// once the reader has been trying for as long as it may wait.
pub fn FileDevice.try_lock_alone(self, trying_since: MonotonicTime) -> Bool {
  @file.unlock()
  @file.lock(min(@options.lock_wait, recovery_wait)) catch io.Error { reason: :busy, .. } {
    if Clock.monotonic() - trying_since >= @options.lock_wait { fail @file.error(:busy) }
    return false
  }

  true
}

pub fn FileDevice.lock_shared(self) { @file.lock(@options.lock_wait, shared: true) }
