// A run of changes that's synced once, at its end. unsynced.stet has the flag that covers it.
import io
import ./tree_file { FileTree }

// Later changes still survive a kill, but a power cut before `finish` may damage the file.
pub fn begin(edit tree: FileTree) {
  size = tree.pager.size()
  tree.pager.device.defer_syncs(size)
  tree.flag_unsynced()
  tree.pager.device.sync_now()
}

// Every change is durable when this returns.
pub fn finish(edit tree: FileTree) {
  claim io.File.sync called

  tree.pager.device.resume_syncs()
  tree.flag_synced() catch failure {
    // The next writer has to save the pages again, but until then they're better off on the disk.
    tree.pager.device.sync_now() catch _ {}
    fail failure
  }
}
