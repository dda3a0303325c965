// What the engine needs from the world: bytes that last, and somewhere to report what it does.
import io
import ./buffer { Buffer }
import ./header { Intent }

pub type Offset = Int where 0 <= it <= 1 << 60

// Where a page's image is: in its own place, or in a staging slot on its way there.
pub type Place = home | slot(Size)

pub type Event = loaded(Place, is_sound: Bool) | wrote(Place)

pub type Progress = declared | recovering | finished | abandoned

pub trait Device {
  // Returns how many bytes it read, which is fewer than asked only at the end.
  read(edit self, at: Offset, edit into: [u8]) -> Int fails io.Error

  // A write that's cut short may leave anything in its own bytes, but leaves all others alone.
  write(edit self, at: Offset, bytes: [u8]) fails io.Error
  truncate(edit self, size: Offset) fails io.Error

  // Makes all earlier writes survive a power cut.
  sync(edit self) fails io.Error

  trace_buffer(edit self, buffer: Buffer, event: Event)
  trace_intent(edit self, intent: Intent, progress: Progress)
}
