// Checking that the name which a file was opened by still leads to it.
part of file_device

// No lock keeps a name from changing, so a writer asks this last, just before it says that a change
// is made.
pub fn FileDevice.check_name(self) {
  named = io.stat(@path) else fail @file.error(:missing)
  if not named.is_same_file(@opened) { fail @file.error(:changed) }
}

// The same, for a writer that's between changes. After a stat, Linux gives the next write a new
// time, which its sync then has to save. So this asks for none while the file has the path that the
// name resolves to. That misses only a mount on top of it.
pub fn FileDevice.check_name_by_path(self) {
  named = io.real_path(@path) catch io.Error(_) { return @check_name() }
  if not (FileInfo.real_path_of(@file.handle) is :ok(actual) and actual == named) { @check_name() }
}
