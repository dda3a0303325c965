test "each record reads back as it was written" (shape: Shape, intent: Intent, range: Span) {
  expect decode_shape(encode_shape(shape)) == shape
  expect decode_counters(encode_counters(intent.counters)) == intent.counters
  expect decode_intent(encode_intent(intent)) == intent
  expect decode_drop(encode_drop(range)) == range
}

test "a record with a changed byte is refused" (shape: Shape, intent: Intent, at: u8) {
  var shape_record = encode_shape(shape)
  shape_record[at % shape_size] ^= 1
  expect decode_shape(shape_record) is none

  var counters_record = encode_counters(intent.counters)
  counters_record[at % counters_size] ^= 1
  expect decode_counters(counters_record) is none

  var intent_record = encode_intent(intent)
  intent_record[at % intent_size] ^= 1
  expect decode_intent(intent_record) is none
}

test "a drop's record with a changed byte is refused" (range: Span, at: u8) {
  var record = encode_drop(range)
  record[at % drop_size] ^= 1
  expect decode_drop(record) is none
}

expect decode_intent(no_intent) is none

// Files that people have saved depend on these numbers.
expect ChangeKind.all.map(kind => kind.name).join(" ")
  == "create put delete split grow borrow merge shrink begin_drop end_drop trim unlink move"
    + " defer_syncs resume_syncs"

test "a move's intent is a put's, apart from a spare byte and the checksum" (intent: Intent) {
  put = encode_intent(Intent { ..intent, kind: :put })
  move = encode_intent(Intent { ..intent, kind: :move })
  expect move[..4] == [1, put[1], 1, 0] and move[4..56] == put[4..56]
  expect decode_intent(move) == Intent { ..intent, kind: :move }
}

expect (counters_at, intent_at, drop_at, size) == (20, 48, 108, 128)

test "an older file keeps its layout, and lacks room for a drop just at 108 to 127 bytes a page" {
  for size_of_page in 64..=65536 {
    newer = Shape { page_size: PageSize(size_of_page), value_size: 0 }
    older = Shape { ..newer, has_short_header: true }
    expect block_count(older) * size_of_page == 108.round_up(size_of_page)
    expect has_room_for_drop(older) == (size_of_page is not 108..=127)
    expect has_room_for_drop(newer)
  }
}

test "the number of changes wraps without setting or clearing the flag in its top bit" {
  (is_unsynced, flag) = each((false, 0), (true, 1 << 31))
  (changes, next_number) = each((0, 1), ((1 << 31) - 1, 0))
  counters = Counters { changes: ChangeNumber(changes), is_unsynced }
  next = Counters { ..counters, changes: counters.next_change() }
  expect encode_counters(next).load_le32(12) == flag + next_number
  expect decode_counters(encode_counters(next)) == next
}
