// What a device's bytes mean, in the words that claims use. None of this is compiled.
import ./header { Counters, Intent }
import ./page { Page, cut, page_in }
import ./shape { Shape }

pub spec data File { bytes: List<u8>, shape: Shape }

// After the header come three slots, and then the pages. Each of those is a block.
pub spec fn block_start(shape: Shape, position: Int) -> Int {
  (header.size.ceil_div(shape.page_size) + position) * shape.page_size
}

pub spec fn File.block(self, position: Int) -> [u8] {
  opaque
  start = block_start(@shape, position)
  cut(@bytes, start, start + @shape.page_size)
}

pub spec fn File.slot(self, slot: Int) -> [u8] { @block(slot) }
pub spec fn File.home(self, number: Int) -> [u8] { @block(number + 2) }

pub spec fn File.counters(self) -> Counters? {
  opaque
  if @bytes.size < header.intent_at { return none }
  header.decode_counters(@bytes[header.counters_at..header.intent_at])
}

pub spec fn File.intent(self) -> Intent? {
  opaque
  if @bytes.size < header.size { return none }
  header.decode_intent(@bytes[header.intent_at..header.size])
}

pub spec fn File.has_blocks_of(self, other: File) -> Bool {
  every position: Int {
    if position >= 0 { @block(position) == other.block(position) }
  }
}

pub spec fn File.has_header_of(self, other: File) -> Bool {
  @counters() == other.counters() and @intent() == other.intent()
}
