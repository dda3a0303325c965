// What the engine needs from the world: bytes that last, and somewhere to report what it does.
import io
import ./buffer { Buffer }
import ./header { Intent }

pub type Offset = Int where 0 <= it <= 1 << 60

// Where a page's image is: in its own place, or in a staging slot on its way there.
pub type Place = home | slot(Size)

pub type Event = loaded(Place, is_sound: Bool) | wrote(Place)

pub type Progress = declared | recovering | finished | abandoned

// An ideal device is one whose bytes a proof can know: it reads back what was written, and a step
// that fails does nothing. The claims here say so, and a real file doesn't pretend to be one.
pub trait Device {
  const is_ideal: Bool = false
  spec held_bytes(self) -> [u8] { [] }

  // Returns how many bytes it read, which is fewer than asked only at the end.
  read(edit self, at: Offset, edit into: [u8]) -> Int fails io.Error
    claim @held_bytes() == (old self).held_bytes()
    claim if Self.is_ideal {
      succeeds
        and result == into.size
        and at + into.size <= @held_bytes().size
        and into == @held_bytes()[at..at + into.size]
    }

  // A write that's cut short may leave anything in its own bytes, but leaves all others alone.
  write(edit self, at: Offset, bytes: [u8]) fails io.Error
    claim if fails { @held_bytes() == (old self).held_bytes() }
    claim if succeeds and Self.is_ideal {
      before = (old self).held_bytes()
      at + bytes.size <= before.size
        and @held_bytes() == before[..at] + bytes + before[at + bytes.size..]
    }

  truncate(edit self, size: Offset) fails io.Error
    claim @held_bytes().size == (old self).held_bytes().size
    claim every i in 0..min(size, @held_bytes().size) {
      @held_bytes()[i] == (old self).held_bytes()[i]
    }

  // Makes all earlier writes survive a power cut, unless the device was told to defer its syncs.
  request_sync(edit self) fails io.Error
    claim @held_bytes() == (old self).held_bytes()

  trace_buffer(edit self, buffer: Buffer, event: Event)
    claim @held_bytes() == (old self).held_bytes()

  trace_intent(edit self, intent: Intent, progress: Progress)
    claim @held_bytes() == (old self).held_bytes()
}
