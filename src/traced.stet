// The proof that each load from a file is in the trace. The pager's own claims can't name the calls
// of a device, so this makes one load with the device that the command uses.
part of pager

import io
import ./file_device { FileDevice }
import ./wording

fn load_from_file(
  edit pager: Pager<FileDevice>,
  edit buffer: Buffer,
  number: PageNumber,
  place: Place,
) -> Bool {
  claim if succeeds and old pager.device.options.is_tracing {
    any io.print_error(line) returned _ {
      line == wording.buffer_event(buffer, :loaded(place, result))
    }
  }

  pager.read(edit buffer, number, place)
}
