// The device that proofs run the engine on: a fixed stretch of memory, such as a watch's flash.
import io
import ./buffer { Buffer }
import ./device { Device, Event, Offset, Progress }
import ./header { Intent }

// The engine is killed once it has used its steps. A write, a truncation or a sync then does
// nothing and fails, so a claim that covers every Flash covers a kill between any two of them.
pub data Flash { bytes: List<u8>, steps_left: Size? = none }

fn take_step(edit steps_left: Size?) {
  left = steps_left else return
  if left == 0 { fail io.Error { path: Text(), reason: :canceled } }
  steps_left = left - 1
}

pub Flash is Device {
  is_ideal = true
  spec fn held_bytes(self) -> [u8] { @bytes }

  fn read(edit self, at: Offset, edit into: [u8]) -> Int {
    into.copy_from(@bytes[at..at + into.size])
    into.size
  }

  fn write(edit self, at: Offset, bytes: [u8]) {
    take_step(edit @steps_left)
    @bytes[at..at + bytes.size].copy_from(bytes)
  }

  fn truncate(edit self, size: Offset) {
    take_step(edit @steps_left)
    @bytes[size..].fill(0)
  }

  fn request_sync(edit self) { take_step(edit @steps_left) }
  fn trace_buffer(edit self, _buffer: Buffer, _event: Event) {}
  fn trace_intent(edit self, _intent: Intent, _progress: Progress) {}
}
