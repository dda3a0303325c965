test "each record reads back as it was written" (shape: Shape, intent: Intent) {
  expect decode_shape(encode_shape(shape)) == shape
  expect decode_counters(encode_counters(intent.counters)) == intent.counters
  expect decode_intent(encode_intent(intent)) == intent
}

test "a record with a changed byte is refused" (shape: Shape, intent: Intent, at: u8) {
  var shape_record = encode_shape(shape)
  shape_record[at % shape_size] ^= 1
  expect decode_shape(shape_record) is none

  var counters_record = encode_counters(intent.counters)
  counters_record[at % counters_size] ^= 1
  expect decode_counters(counters_record) is none

  var intent_record = encode_intent(intent)
  intent_record[at % intent_size] ^= 1
  expect decode_intent(intent_record) is none
}

expect decode_intent(no_intent) is none

// Files that people have saved depend on these numbers.
expect ChangeKind.all.map(kind => kind.name).join(" ")
  == "create put delete split grow borrow merge shrink"

expect (counters_at, intent_at, size) == (20, 48, 108)
