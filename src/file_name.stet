// Checking that the name which a file was opened by still leads to it.
import io
import unix { FileInfo }
import ./file_device { FileDevice }
import ./tree_file { FileTree }

// No lock keeps a name from changing, so a writer asks this last, just before it says that a change
// is made.
pub fn check(device: FileDevice) {
  named = io.stat(device.path) else fail device.file.error(:missing)
  if not named.is_same_file(device.opened) { fail device.file.error(:changed) }
}

// Makes one of many changes, and then checks the name in whichever way costs less.
pub fn check_after<E>(edit tree: FileTree, change: fn(edit FileTree) fails E) {
  before = tree.pager.counters
  change(edit tree)
  has_written = tree.pager.counters != before
  if has_written { check_by_path(tree.pager.device) } else { check(tree.pager.device) }
}

// After a stat, Linux gives the next write a new time, which its sync then has to save. So this
// asks for none while the file has the path that the name resolves to. That misses only a mount on
// top of it.
fn check_by_path(device: FileDevice) {
  named = io.real_path(device.path) catch io.Error(_) { return check(device) }
  is_same = FileInfo.real_path_of(device.file.handle) is :ok(actual) and actual == named
  if not is_same { check(device) }
}
