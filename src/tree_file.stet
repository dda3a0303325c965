// A tree that's kept in a file.
import io
import unix { FileInfo }
import ./buffer { Buffer }
import ./device { Device, Event, Offset, Progress }
import ./header { Intent }
import ./pager { Pager }
import ./shape { Shape }
import ./tree { Tree }
import ./wording

// Readers share the file, and a writer has it alone.
pub type Access = read | write

pub data Options { is_tracing: Bool = false, lock_wait: Duration = forever }

pub type FileDevice {
  file: io.File,
  path: Path,
  opened: io.Stat,  // This says which file it is, whatever its name.
  pub readonly options: Options,
  defers_syncs: Bool = false,
  growth: Growth = Growth {},
}
  // It keeps nothing of the pages that pass through it. This names each number that may change, so
  // that it also covers any field that's added to `Growth`.
  claim every method {
    growth = Growth {
      ..old @growth,
      synced_size: @growth.synced_size,
      last_step: @growth.last_step,
      writes: @growth.writes,
    }

    identical(self, FileDevice { ..old self, defers_syncs: @defers_syncs, growth })
  }

  claim every method except [defer_syncs, resume_syncs] { @defers_syncs == old @defers_syncs }

// What a device counts while it defers its syncs.
data Growth {
  synced_size: Int = 0,  // The file is known to have this many bytes' worth of blocks on the disk.
  last_step: Int = 0,
  writes: Int = 0,
}

pub FileDevice is Device {
  fn read(edit self, at: Offset, edit into: [u8]) -> Int {
    claim io.File.read_at.calls.size == 1

    @file.read_at(at, edit into)
  }

  fn write(edit self, at: Offset, bytes: [u8]) {
    @file.write_at(at, bytes)
    if not @defers_syncs { return }

    @growth.writes += 1
    if at + bytes.size > @growth.synced_size { @grow_past(at + bytes.size) }
  }

  fn truncate(edit self, size: Offset) {
    @growth.synced_size = min(@growth.synced_size, size)
    @file.resize(size)
  }

  fn sync(edit self) {
    claim if succeeds and not @defers_syncs { io.File.sync returned _ }

    if not @defers_syncs { @file.sync() }
  }

  fn trace_buffer(edit self, buffer: Buffer, event: Event) {
    claim if @options.is_tracing {
      any io.print_error(line) returned _ { line == wording.buffer_event(buffer, event) }
    }

    if @options.is_tracing { io.print_error(wording.buffer_event(buffer, event)) }
  }

  fn trace_intent(edit self, intent: Intent, progress: Progress) {
    if @options.is_tracing { io.print_error(wording.intent_event(intent, progress)) }
  }
}

const zeros = List.filled(16384, u8(0))

// Filling this much room costs a small part of what one write does.
const room_per_write = 32

// If a new block's first sync fails, some file systems never save it until it's cut off, which is
// only safe while the tree doesn't need it. So that sync isn't deferred. To make it rare, this adds
// twice as much room each time, or more if the batch has done enough work to be worth it.
fn FileDevice.grow_past(edit self, end: Int) {
  step = max(zeros.size, max(2 * @growth.last_step, room_per_write * @growth.writes))
  var size = end
  while size < end + step {
    @file.write_at(size, zeros) catch io.Error(error) {
      if is_out_of_room(error) { break }
      fail error
    }

    size += zeros.size
  }

  @file.sync()
  @growth = Growth { ..@growth, synced_size: size, last_step: size - end }
}

fn FileDevice.defer_syncs(edit self, size: Offset) {
  @defers_syncs = true
  (@growth.synced_size, @growth.last_step, @growth.writes) = (size, 0, 0)
}

fn FileDevice.resume_syncs(edit self) { @defers_syncs = false }

fn FileDevice.flush(self) { @file.sync() }

// Fails unless the name that the file was opened by still leads to it. No lock keeps a name from
// changing, so a writer asks this last, just before it says that a change is made.
pub fn FileDevice.check_name(self) {
  named = io.stat(@path) else fail @file.error(:missing)
  if not named.is_same_file(@opened) { fail @file.error(:changed) }
}

// The same, for a writer that's between changes. After a stat, Linux gives the next write a new
// time, which its sync then has to save. So this asks for none while the file has the path that the
// name resolves to. That misses only a mount on top of it.
pub fn FileDevice.check_name_by_path(self) {
  named = io.real_path(@path) catch io.Error(_) { return @check_name() }
  if not (FileInfo.real_path_of(@file.handle) is :ok(actual) and actual == named) { @check_name() }
}

// Later changes still survive a kill, but a power cut before `resume_syncs` may damage the file.
pub fn defer_syncs(edit tree: Tree<FileDevice>) {
  size = tree.pager.size()
  tree.pager.device.defer_syncs(size)
  tree.flag_unsynced()
  tree.pager.device.flush()
}

// Every change is durable when this returns.
pub fn resume_syncs(edit tree: Tree<FileDevice>) {
  claim io.File.sync called

  tree.pager.device.resume_syncs()
  tree.flag_synced() catch failure {
    // The next writer has to save the pages again, but until then they're better off on the disk.
    tree.pager.device.flush() catch _ {}
    fail failure
  }
}

// Fails if the name is taken. If this is cut short once the file exists, `open` finishes the job.
pub fn create(path: Path, shape: Shape, options: Options = Options {}) -> Tree<FileDevice> {
  io.save_new(path, header.new_file(shape))
  open(path, :write, options)
}

// Recovers the file if it needs that, which takes permission to write even for a reader.
pub fn open(path: Path, access: Access, options: Options = Options {}) -> Tree<FileDevice> {
  claim if succeeds { not result.pager.device.defers_syncs }

  file = if access is :read { io.open(path) } else { io.open_to_write(path, create: false) }
  var pager = locked_pager(file, path, access, options)
  if access is :write { pager.device.check_name() }  // It may have waited for the lock.
  if access is :read and pager.needs_recovery() {
    pager = locked_pager(io.open_to_write(path, create: false), path, :read, options)
  }

  var tree = Tree(pager)
  match access {
    :write => {
      // An older build defers its syncs with no flag, and repeating one of its puts writes nothing.
      tree.pager.device.flush()
      recover(edit tree)
      tree.save_unsynced()
    }
    :read => recover_and_share(edit tree)
  }

  tree
}

fn is_out_of_room(error: io.Error) -> Bool { error.reason is :full | :too_large }

// Starts a tree that has its file alone.
fn recover(edit tree: Tree<FileDevice>) {
  // `create` may have been killed before the file's name was durable.
  if tree.pager.is_new() { io.sync_parent(tree.pager.device.path) }

  tree.start() catch io.Error(error) {
    is_undone = is_out_of_room(error) and (tree.undo_split() catch io.Error(_) { false })
    if not is_undone { fail error }
    tree.start()
  }
}

fn locked_pager(
  take file: io.File,
  path: Path,
  access: Access,
  options: Options,
) -> Pager<FileDevice> {
  file.lock(options.lock_wait, shared: access is :read)
  opened = file.stat()
  Pager(FileDevice { file, path, opened, options })
}

// A reader waits no longer than this to have the file alone before it looks again, since another
// reader may have recovered the file and be sharing it.
const recovery_wait = 50ms

// Has the file alone only while it recovers it. A writer may get in whenever the lock changes, and
// be killed too, so this ends with a look under the shared lock.
fn recover_and_share(edit tree: Tree<FileDevice>) {
  lock_wait = tree.pager.device.options.lock_wait
  started = Clock.monotonic()
  while tree.pager.needs_recovery() {
    tree.pager.device.file.unlock()
    if tree.pager.device.try_lock(min(lock_wait, recovery_wait)) {
      {
        recover(edit tree)
        tree.pager.device.sync()
      } catch io.Error(error) {
        if not is_out_of_room(error) { fail error }
        return share_unrecovered(edit tree)
      }
    } else if Clock.monotonic() - started >= lock_wait {
      fail tree.pager.device.file.error(:busy)
    }

    tree.pager.device.file.lock(lock_wait, shared: true)
  }

  tree.start()
}

// A disk that copies on write may have no room even to change a page in place.
fn share_unrecovered(edit tree: Tree<FileDevice>) {
  tree.pager.device.file.lock(tree.pager.device.options.lock_wait, shared: true)
  tree.start_read_only()

  // If its creation was cut short, it has no records to read, nor a root to look for them in.
  if tree.pager.counters.page_count == 0 { fail tree.pager.device.file.error(:full) }
}

// Returns whether it got the file alone in time.
fn FileDevice.try_lock(self, wait: Duration) -> Bool {
  @file.lock(wait) catch io.Error { reason: :busy, .. } { return false }
  true
}
