import xxh
import ./fake_device { reseal }

const five_records = Shape { page_size: 80, value_size: 4 }

fn leaf_of(number: PageNumber, keys: [Int]) -> Buffer {
  var leaf = Buffer(:a, five_records)
  leaf.reset(number, 0)
  for key in keys { leaf.insert_record(leaf.position(key), key, "v{key}") }
  leaf
}

fn Buffer.text(self) -> Text {
  var words = List<Text>()
  for i in 0..@count { words.push("{@key(i)}={@value(i).utf8_lossy()}") }
  words.join(" ")
}

fn reloaded(number: PageNumber, image: [u8], shape: Shape = five_records) -> Buffer? {
  var buffer = Buffer(:b, shape)
  is_sound = buffer.load(number, (edit bytes) => {
    bytes[..image.size].copy_from(image)
    image.size
  })

  if is_sound { buffer } else { none }
}

fn image_of(take buffer: Buffer) -> List<u8> {
  buffer.seal()
  copy buffer.bytes
}

test "records stay in key order as they come and go" {
  var leaf = leaf_of(1, [5, -3, 9, 0, 7])
  expect leaf.is_full() and leaf.text() == "-3=v-3 0=v0 5=v5 7=v7 9=v9"
  expect leaf.find(7) == 3 and leaf.find(6) is none and leaf.find(10) is none

  leaf.remove(1)
  leaf.set_value(0, "")
  expect leaf.text() == "-3= 5=v5 7=v7 9=v9"
}

test "a removed or replaced value leaves nothing in the page" {
  var leaf = leaf_of(1, [1, 2, 3])
  leaf.remove(1)
  leaf.set_value(0, "long")
  leaf.set_value(0, "v1")
  expect image_of(leaf) == image_of(leaf_of(1, [1, 3]))
}

test "a key belongs under the last child that starts at or before it" {
  var branch = Buffer(:a, five_records)
  branch.reset(1, 1)
  for i, key in [Int.min_value(), 10, 20] { branch.insert_child(i, key, u32(7 + i)) }
  keys = [Int.min_value(), 9, 10, 19, 20, Int.max_value()]
  expect keys.map(key => branch.child(branch.child_index(key))) == [7, 7, 8, 8, 9, 9]
}

test "dividing two nodes keeps their records in order" {
  keys = [1, 2, 3, 4, 5]
  (before, after) = (each(0..=5), each(0..=5))
  var left = leaf_of(1, keys[..before]), right = leaf_of(2, keys[before..])
  divide(edit left, edit right, after)
  expect image_of(left) == image_of(leaf_of(1, keys[..after]))
  expect image_of(right) == image_of(leaf_of(2, keys[after..]))
}

test "a sealed page loads again, but only whole and under its own number" {
  image = image_of(leaf_of(3, [1, 2]))
  expect reloaded(3, image) is some(leaf) and leaf.text() == "1=v1 2=v2"
  expect reloaded(4, image) is none
  expect reloaded(3, image[..79]) is none
}

test "a free page remembers the next one" {
  var page = leaf_of(3, [1, 2])
  page.make_free(9)
  expect reloaded(3, image_of(page)) is some(free) and free.is_free and free.next_free() == 9
}

test "a change to any byte is noticed" {
  var image = image_of(leaf_of(3, [1, 2]))
  image[each(0..80)] ^= 0x10
  expect reloaded(3, image) is none
}

// The checksums that a value's own format might put after a field.
type Trailer = absent | sum | xor | crc32 | crc32c | crc64 | xxh32 | xxh64

fn with_trailer(field: [u8], trailer: Trailer) -> List<u8> {
  check: List<u8> = match trailer {
    :absent => []
    :sum => [u8.wrap(-field.sum(byte => Int(byte)))]
    :xor => [field[0] ^ field[1] ^ field[2] ^ field[3]]
    :crc32 => crc.crc32(0, field).le_bytes().list()
    :crc32c => crc.crc32c(0, field).le_bytes().list()
    :crc64 => crc.crc64(0, field).le_bytes().list()
    :xxh32 => xxh.xxh32(field).le_bytes().list()
    :xxh64 => xxh.xxh64(field).le_bytes().list()
  }

  concat([field, check])
}

const two_fields = Shape { page_size: 144, value_size: 24 }

fn image_with_fields(first: u32, second: u32, trailers: (Trailer, Trailer)) -> List<u8> {
  var leaf = Buffer(:a, two_fields)
  leaf.reset(3, 0)
  value = with_trailer(first.le_bytes(), trailers.0) + with_trailer(second.le_bytes(), trailers.1)
  leaf.insert_record(0, 1, value)
  image_of(leaf)
}

// Recovery relies on both of these, since it knows an image only by its checksum.
test "whatever values hold, two images differ in their checksums, and no mix of them loads" (
  old_fields: (u32, u32),
  new_fields: (u32, u32),
  trailers: (Trailer, Trailer),
) {
  before = image_with_fields(old_fields.0, old_fields.1, trailers)
  after = image_with_fields(new_fields.0, new_fields.1, trailers)
  expect before == after or before[..kind_at] != after[..kind_at]

  for tear in 0..before.size {
    for torn in [concat([before[..tear], after[tear..]]), concat([after[..tear], before[tear..]])] {
      expect torn == before or torn == after or reloaded(3, torn, two_fields) is none
    }
  }
}

test "nonsense is refused even with a good checksum" {
  // An unknown kind, too high a level, too many entries, keys out of order and too long a value.
  (at, byte) =
    each((kind_at, u8(3)), (level_at, u8(33)), (count_at, u8(6)), (8, u8(2)), (16, u8(5)))
  is_hashed = each(true, false)
  var image = image_of(leaf_of(3, [1, 2]))
  reseal(edit image, 3, is_hashed)
  expect reloaded(3, image) is not none

  image[at] = byte
  reseal(edit image, 3, is_hashed)
  expect reloaded(3, image) is none
}
