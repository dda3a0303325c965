// Remembers the range of a drop, which takes many changes, until the last of them is made.
//
// The range is written as a slot is, before the change that relies on it. That change sets a flag
// in the counters, and another clears it. So a drop begins and ends as surely as any change does,
// and a range that's torn or left over is never read.
part of pager

// The file has a short header, with too little padding for a range.
pub type NoRoomForDrop {}

// Commits the file to removing this range. It overwrites the buffer.
pub fn Pager.begin_drop(edit self, range: Span, edit buffer: Buffer) {
  require not @counters.is_dropping

  if not header.has_room_for_drop(@shape) { fail NoRoomForDrop {} }

  @device.write(header.drop_at, header.encode_drop(range))
  var intent = @begin(:begin_drop)
  intent.counters.is_dropping = true
  @commit(intent, edit buffer)
}

pub fn Pager.end_drop(edit self, edit buffer: Buffer) {
  var intent = @begin(:end_drop)
  intent.counters.is_dropping = false
  @commit(intent, edit buffer)
}

// The range of the drop that's under way.
pub fn Pager.read_drop(edit self) -> Span {
  var record = [u8(0); header.drop_size]
  _ = @device.read(header.drop_at, edit record)
  header.decode_drop(record) else fail Damage.drop_range
}
