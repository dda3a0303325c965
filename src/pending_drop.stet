// Remembers the range of a drop, which takes many changes, until the last of them is made.
//
// The range is written as a slot is, before the change that relies on it. That change sets a flag
// in the counters, and another clears it. So a drop begins and ends as surely as any change does,
// and a range that's torn or left over is never read.
part of pager

// The file has a short header, with too little padding for a range.
pub type NoRoomForDrop {}

spec fn Pager.can_flag(self, buffer: Buffer) -> Bool {
  @is_at_rest() and buffer.shape == @shape and @snapshot().is_sound(@shape)
}

spec fn Pager.recovers_as_either(self, before: Snapshot, after: Snapshot) -> Bool {
  @file().is_recoverable() and (@file().recovered() == before or @file().recovered() == after)
}

// Commits the file to removing this range. It overwrites the buffer.
pub fn Pager.begin_drop(edit self, range: Span, edit buffer: Buffer) {
  require not @counters.is_dropping
  spec before = (old self).snapshot()
  spec after = Snapshot { ..before, dropping: :keys(range) }
  claim if (old self).can_flag(old buffer) {
    if succeeds {
      @is_at_rest() and @snapshot() == after
    } else {
      @recovers_as_either(before, after)
    }
  }

  if not header.has_room_for_drop(@shape) { fail NoRoomForDrop {} }

  @write_drop(range)
  var intent = @begin(:begin_drop)
  intent.counters.is_dropping = true

  @commit(intent, edit buffer)
}

pub fn Pager.end_drop(edit self, edit buffer: Buffer) {
  spec before = (old self).snapshot()
  spec after = Snapshot { ..before, dropping: :nothing }
  claim if (old self).can_flag(old buffer) {
    if succeeds {
      @is_at_rest() and @snapshot() == after
    } else {
      fails io.Error and @recovers_as_either(before, after)
    }
  }

  var intent = @begin(:end_drop)
  intent.counters.is_dropping = false
  @commit(intent, edit buffer)
}

fn Pager.write_drop(edit self, range: Span) {
  spec before = (old self).file()
  claim if fails { @file() == before }
  claim if succeeds and @is_ideal_and_direct() and header.has_room_for_drop(@shape) {
    @file().drop_range() == range
      and @file().states_its_shape() == before.states_its_shape()
      and @file().counters() == before.counters()
      and @file().intent() == before.intent()
      and every position: Int {
        if position >= 0 { @file().block(position) == before.block(position) }
      }
  }

  @device.write(header.drop_at, header.encode_drop(range))
}

// The range of the drop that's under way.
pub fn Pager.read_drop(edit self) -> Span {
  claim @file() == (old self).file()
  claim if @is_ideal_and_direct() and @file().drop_range() is some(range) {
    succeeds and result == range
  }

  var record = [u8(0); header.drop_size]
  _ = @device.read(header.drop_at, edit record)
  header.decode_drop(record) else fail Damage.drop_range
}
