// Opening a tree that's kept in a file, and recovering it first if it needs that.
import io
import ./file_device { Access, FileDevice, Options, is_out_of_room }
import ./file_name
import ./header
import ./pager { Pager }
import ./shape { Shape }
import ./tree { Tree }

pub type FileTree = Tree<FileDevice>

// Fails if the name is taken. If this is cut short once the file exists, `open` finishes the job.
pub fn create(path: Path, shape: Shape, options: Options = Options {}) -> FileTree {
  io.save_new(path, header.new_file(shape))
  tree = open(path, :write, options)
  file_name.check(tree.pager.device)
  tree
}

// Recovers the file if it needs that, which takes permission to write even for a reader.
pub fn open(path: Path, access: Access, options: Options = Options {}) -> FileTree {
  claim if succeeds { not result.pager.device.defers_syncs }

  match access {
    :write => open_alone(path, options)
    :read => open_shared(path, options)
  }
}

fn open_alone(path: Path, options: Options) -> FileTree {
  claim if succeeds { not result.pager.device.defers_syncs }

  pager = Pager(FileDevice(io.open_to_write(path, create: false), path, :write, options))
  file_name.check(pager.device)  // It may have waited for the lock.

  // An older build defers its syncs with no flag, and repeating one of its puts writes nothing.
  var tree = Tree(pager)
  tree.pager.device.sync_now()
  recover(edit tree)
  tree.save_unsynced()
  tree
}

fn open_shared(path: Path, options: Options) -> FileTree {
  var pager = Pager(FileDevice(io.open(path), path, :read, options))
  if pager.needs_recovery() {
    pager = Pager(FileDevice(io.open_to_write(path, create: false), path, :read, options))
  }

  var tree = Tree(pager)
  recover_and_share(edit tree)
  tree
}

// Starts a tree that has its file alone.
fn recover(edit tree: FileTree) {
  // `create` may have been killed before the file's name was durable.
  if tree.pager.is_new() { io.sync_parent(tree.pager.device.path) }

  tree.start() catch io.Error(error) {
    is_undone = is_out_of_room(error) and (tree.undo_split() catch io.Error(_) { false })
    if not is_undone { fail error }
    tree.start()
  }
}

// Has the file alone only while it recovers it. A writer may get in whenever the lock changes, and
// be killed too, so this ends with a look under the shared lock.
fn recover_and_share(edit tree: FileTree) {
  started = Clock.monotonic()
  while tree.pager.needs_recovery() {
    if tree.pager.device.try_lock_alone(trying_since: started) {
      {
        recover(edit tree)
        tree.pager.device.sync_now()
      } catch io.Error(error) {
        if not is_out_of_room(error) { fail error }
        return share_unrecovered(edit tree)
      }
    }

    tree.pager.device.lock_shared()
  }

  tree.start()
}

// A disk that copies on write may have no room even to change a page in place.
fn share_unrecovered(edit tree: FileTree) {
  tree.pager.device.lock_shared()
  tree.start_read_only()

  // If its creation was cut short, it has no records to read, nor a root to look for them in.
  if tree.pager.counters.page_count == 0 { fail tree.pager.device.file.error(:full) }
}
