import ./fake_device { tiny }

// The claims allow any change to be refused, or to panic. This shows that they aren't.
test "the stories can be told: with steps enough a change is acknowledged, and with none it isn't" {
  var tree = create(tiny, 4096, [0, 3, 6, 7, 9])
  for key in 0..40 {
    value = copy "{key}".bytes
    expect not change(edit tree, key, value, 0, []) and look_up(edit tree, key) is none
    expect change(edit tree, key, value, 100, []) and look_up(edit tree, key) == value
  }

  for key in 0..40 {
    _ = change(edit tree, key, none, key, [0, 1, 2, 3])
    expect change(edit tree, key, none, 100, []) and look_up(edit tree, key) is none
  }

  expect tree.check().records == 0
}

test "a drop's story can be told: it's acknowledged, finished by recovery or never begun" {
  var tree = create(tiny, 4096, [])
  for key in 0..40 { expect change(edit tree, key, [], 100, []) }

  range = Span { first: 5, last: 34 }
  expect not drop(edit tree, range, 0, []) and tree.check().records == 40
  (steps, is_acknowledged) = each((20, false), (1000, true))
  expect drop(edit tree, range, steps, [0, 3, 9, 30]) == is_acknowledged
  expect tree.check().records == 10
}

test "a move's story can be told: it's acknowledged, refused, finished by recovery or never made" {
  var tree = create(tiny, 4096, [])
  for key in 0..6 { expect change(edit tree, key, [u8(key)], 100, []) }

  expect move(edit tree, 9, 1, 0, []) is some(:missing)
  expect move(edit tree, 5, 1, 0, []) is some(:taken)
  (steps, answer, key) = each((0, none, 5), (5, none, -1), (100, some(MoveResult.moved), -1))
  expect move(edit tree, 5, -1, steps, [0, 1, 3]) == answer
  expect look_up(edit tree, key) == [5] and tree.check().records == 6
}
