// The device that the command uses: a locked file, and standard error for the trace.
part file_lock, spare_room

import io
import ./buffer { Buffer }
import ./device { Device, Event, Offset, Progress }
import ./header { Intent }
import ./wording

pub data Options { is_tracing: Bool = false, lock_wait: Duration = forever }

pub type FileDevice {
  pub readonly file: io.File,
  pub readonly path: Path,
  pub readonly opened: io.Stat,  // This says which file it is, whatever its name.
  pub readonly options: Options,
  pub readonly defers_syncs: Bool = false,
  growth: Growth = Growth {},
}
  // It keeps nothing of the pages that pass through it. This names each number that may change, so
  // that it also covers any field that's added to `Growth`.
  claim every method {
    growth = Growth {
      ..old @growth,
      synced_size: @growth.synced_size,
      last_step: @growth.last_step,
      writes: @growth.writes,
    }

    identical(self, FileDevice { ..old self, defers_syncs: @defers_syncs, growth })
  }

  claim every method except [defer_syncs, resume_syncs] { @defers_syncs == old @defers_syncs }

// Waits for the file's lock, which it then keeps.
pub fn FileDevice.new(
  take file: io.File,
  path: Path,
  access: Access,
  options: Options,
) -> FileDevice {
  file.lock(options.lock_wait, shared: access is :read)
  opened = file.stat()
  FileDevice { file, path, opened, options }
}

pub FileDevice is Device {
  fn read(edit self, at: Offset, edit into: [u8]) -> Int {
    claim io.File.read_at.calls.size == 1

    @file.read_at(at, edit into)
  }

  fn write(edit self, at: Offset, bytes: [u8]) {
    @file.write_at(at, bytes)
    if @defers_syncs { @keep_room_past(at + bytes.size) }
  }

  fn truncate(edit self, size: Offset) {
    @growth.synced_size = min(@growth.synced_size, size)
    @file.resize(size)
  }

  fn request_sync(edit self) {
    claim if succeeds and not @defers_syncs { io.File.sync returned _ }

    if not @defers_syncs { @file.sync() }
  }

  fn trace_buffer(edit self, buffer: Buffer, event: Event) {
    claim if @options.is_tracing {
      any io.print_error(line) returned _ { line == wording.buffer_event(buffer, event) }
    }

    if @options.is_tracing { io.print_error(wording.buffer_event(buffer, event)) }
  }

  fn trace_intent(edit self, intent: Intent, progress: Progress) {
    if @options.is_tracing { io.print_error(wording.intent_event(intent, progress)) }
  }
}

// Ignores the engine's requests to sync, until `resume_syncs`. The file's first `size` bytes have
// to be on the disk already.
pub fn FileDevice.defer_syncs(edit self, size: Offset) {
  @defers_syncs = true
  (@growth.synced_size, @growth.last_step, @growth.writes) = (size, 0, 0)
}

pub fn FileDevice.resume_syncs(edit self) { @defers_syncs = false }

// This is never deferred.
pub fn FileDevice.sync_now(self) { @file.sync() }

pub fn is_out_of_room(error: io.Error) -> Bool { error.reason is :full | :too_large }
