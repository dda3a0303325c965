import ./fake_device { tiny }

// The claims allow any change to be refused, or to panic. This shows that they aren't.
test "the stories can be told: with steps enough a change is acknowledged, and with none it isn't" {
  var tree = create(tiny, 4096, [0, 3, 6, 7, 9])
  for key in 0..40 {
    value = copy "{key}".bytes
    expect not change(edit tree, key, value, 0, []) and look_up(edit tree, key) is none
    expect change(edit tree, key, value, 100, []) and look_up(edit tree, key) == value
  }

  for key in 0..40 {
    _ = change(edit tree, key, none, key, [0, 1, 2, 3])
    expect change(edit tree, key, none, 100, []) and look_up(edit tree, key) is none
  }

  expect tree.check().records == 0
}

test "a drop's story can be told: it's acknowledged, finished by recovery or never begun" {
  var tree = create(tiny, 4096, [])
  for key in 0..40 { expect change(edit tree, key, [], 100, []) }

  range = Span { first: 5, last: 34 }
  expect not drop(edit tree, range, 0, []) and tree.check().records == 40
  (steps, is_acknowledged) = each((20, false), (1000, true))
  expect drop(edit tree, range, steps, [0, 3, 9, 30]) == is_acknowledged
  expect tree.check().records == 10
}
