import io
import ./fake_device { FakeDevice, tiny }
import ./helpers { damage_page, numbers }

test "a move keeps every byte of its value, and reaches the extreme keys" {
  value: List<u8> = each([], [0], [0xff, '\n', ' ', 0])
  var tree = tree_of(numbers(0, 40)), key = 20
  tree.put(key, value)
  others = outside(Span { first: key, last: key }, tree.records())
  for new_key in [Int.max_value(), Int.min_value(), -1, Int.max_value() - 1, 20] {
    expect tree.move(key, new_key) is :moved
    expect tree.get(new_key, found => { expect found == value })
    expect outside(Span { first: new_key, last: new_key }, tree.records()) == others
    key = new_key
  }

  expect tree.check().records == 40
}

test "a move that's refused or goes nowhere writes nothing, however thin or full its leaves are" {
  var tree = uneven_tree(tiny, 90)
  keys = tree.keys()
  tree.pager.device.writes_left = 0
  for key in keys {
    for other in keys {
      expect tree.move(key, other) == if key == other { MoveResult.moved } else { :taken }
    }

    for new_key in [key, key + 1, -1] { expect tree.move(key + 1, new_key) is :missing }
  }
}

test "a move within a leaf is one change, even if the leaf is thin or full" {
  // The leaves start at the keys 10, 30 and 50, and the last is full.
  var tree = tree_of(numbers(1, 9).map(key => 10 * key))
  _ = take_changes(edit tree)
  (key, new_key) = each((10, 25), (40, 31), (50, 99), (80, 55))
  expect tree.move(key, new_key) is :moved and take_changes(edit tree) == [:move]
  expect tree.value_of(new_key) == "{key}" and tree.value_of(key) is none
}

test "a thin leaf that borrows from the new key's full one spares it a split" {
  var tree = tree_of(numbers(1, 9))
  _ = take_changes(edit tree)
  expect tree.move(3, 9) is :moved and take_changes(edit tree) == [:borrow, :move]
}

fn with_key_moved(records: [(Int, Text)], key: Int, new_key: Int) -> List<(Int, Text)> {
  records.map(((at, value)) => (if at == key { new_key } else { at }, copy value)).sorted()
}

test "a kill at any write of a move or its recovery leaves the record at just one of its keys" {
  // Each record goes far away, and then some come back.
  var tree = tree_of(shuffled(each(7, 30), 20)), kinds = Set<header.ChangeKind>()
  _ = take_changes(edit tree)
  away = shuffled(tree.keys().size, 21).map(key => (key, 100 + key))
  for (key, new_key) in away + away[..7].map(((from, to)) => (to, from)) {
    (bytes, before) = (copy tree.pager.device.bytes, tree.records())
    after = with_key_moved(before, key, new_key)
    expect tree.move(key, new_key) is :moved and tree.records() == after
    kinds.extend(take_changes(edit tree))

    var writes = 0
    loop {
      var victim = started(FakeDevice { bytes, writes_left: writes })
      if (victim.move(key, new_key) is :moved) catch io.Error(_) { false } { break }

      var survivor = recovered_despite_kills(FakeDevice { bytes: victim.pager.device.bytes })
      expect survivor.check() succeeds
      if survivor.records() == before { expect survivor.move(key, new_key) is :moved }
      expect survivor.records() == after
      writes += 1
    }
  }

  expect kinds.has_all(Set.of([:move, :split, :borrow, :merge]))
}

// The kinds of change that an operation makes to a copy of this file.
fn changes_by<E>(bytes: [u8], operation: fn(edit TestTree) fails E) -> List<header.ChangeKind> {
  var tree = started(FakeDevice { bytes })
  operation(edit tree)
  take_changes(edit tree)
}

test "a move splits and refills no more than its put and its delete would, each by itself" {
  set_time_limit(120s)
  var tree = uneven_tree(each(shapes), each(99, 149))
  (bytes, page_count) = (copy tree.pager.device.bytes, tree.pager.counters.page_count)
  new_keys = numbers(0, 150).map(i => 2 * i + 1)
  splits = new_keys.map(key => count_splits(changes_by(bytes, (edit other) => other.put(key, ""))))
  for key in tree.keys() {
    refills = count_refills(changes_by(bytes, (edit other) => { _ = other.delete(key) }))
    for i, new_key in new_keys {
      var mover = started(FakeDevice { bytes })
      expect mover.move(key, new_key) is :moved
      changes = take_changes(edit mover)
      expect count_splits(changes) <= splits[i] and count_refills(changes) <= refills
      expect mover.check().free_pages == 0 or mover.pager.counters.page_count == page_count
    }
  }
}

test "a move doesn't fill a branch by merging it, and then have to split it" {
  // One thin branch has two thin leaves. The other has a leaf of three records, and a full one.
  var tree = tree_of(numbers(1, 13))
  expect tree.delete(5) and tree.check().levels == 3
  _ = take_changes(edit tree)
  expect tree.move(3, 13) is :moved
  expect take_changes(edit tree) == [:shrink, :merge, :split, :move]
  expect tree.keys() == [1, 2, 4, 6, 7, 8, 9, 10, 11, 12, 13] and tree.check().records == 11
}

test "damage anywhere stops a move or leaves it be, and costs no record" {
  var sound = tree_of(shuffled(40, 22).map(i => 2 * i)), outcomes = Set<Bool>()
  before = sound.records()
  for (key, _) in before {
    new_key = (key + 41) % 80
    for number in 1..=Int(sound.pager.counters.page_count) {
      var tree = started(FakeDevice { bytes: sound.pager.device.bytes })
      damage_page(edit tree.pager.device.bytes, number)
      result: MoveResult? = tree.move(key, new_key) catch Damage(_) { none }
      is_moved = result is some(:moved)
      expect is_moved or result is none

      damage_page(edit tree.pager.device.bytes, number)
      expect tree.records() == if is_moved { with_key_moved(before, key, new_key) } else { before }
      expect tree.check() succeeds
      outcomes.add(is_moved)
    }
  }

  expect outcomes.size == 2
}
