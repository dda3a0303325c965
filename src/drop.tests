import io
import ./fake_device { FakeDevice }
import ./helpers { damage_page, default_shape, numbers, page_at }

test "a drop removes just its range, splits nothing and loses no page" (
  first: u8,
  length: u8,
  seed: u8,
) {
  var tree = uneven_tree(each(shapes), seed)
  range = Span { first, last: Int(first) + length }
  (before, size) = (tree.records(), tree.pager.device.bytes.size)
  kept = outside(range, before)
  expect tree.drop(range) == before.size - kept.size

  // A check also finds a node that's less than a quarter full, and a page that's on no list.
  expect tree.records() == kept and tree.check().records == kept.size
  expect count_splits(take_changes(edit tree)) == 0
  expect tree.pager.device.bytes.size == size and not tree.pager.needs_recovery()
}

test "a drop handles the extreme keys, and can leave just an empty root" {
  (low, high) = (Int.min_value(), Int.max_value())
  range = Span { first: each(low, low + 1, 20, high), last: each(low, 20, high - 1, high) }
  var tree = tree_of(numbers(0, 40))
  for key in [low, high] { tree.put(key, "far") }
  kept = outside(range, tree.records())
  expect tree.drop(range) == 42 - kept.size and tree.records() == kept
  expect (tree.check().levels == 1) == (kept.size <= 2)
}

test "a drop that finds no records writes nothing" {
  var tree = tree_of(numbers(0, 30).map(key => 10 * key))
  tree.pager.device.writes_left = 0
  (first, last) = each((41, 49), (50, 40), (291, 999), (-9, -1))
  expect tree.drop(Span { first, last }) == 0
}

test "a dropped value is in no page, and later puts use the pages that a drop freed" {
  var tree = tree_of([])
  for key in shuffled(90, 16) { tree.put(key, "<{key}>") }
  expect tree.drop(Span { first: 10, last: 79 }) == 70
  for key in 10..80 {
    expect not tree.pager.device.bytes[page_at(1)..].contains("<{key}>")
  }

  size = tree.pager.device.bytes.size
  expect tree.check().free_pages > 25
  for key in 100..160 {
    tree.put(key, "")
    expect tree.pager.device.bytes.size == size or tree.check().free_pages == 0
  }
}

test "a kill at any write of a drop or its recovery leaves all of the range or none" {
  var tree = tree_of(shuffled(40, 17))
  (first, last) = each((5, 5), (3, 30), (0, 12), (22, 39), (1, 39), (0, 39))
  (range, before) = (Span { first, last }, tree.records())

  var writes = 0
  loop {
    var victim = started(FakeDevice { bytes: tree.pager.device.bytes, writes_left: writes })
    is_acknowledged = (victim.drop(range) > 0) catch io.Error(_) { false }

    // It has begun once it has touched the counters, which is its third write.
    var survivor = recovered_despite_kills(FakeDevice { bytes: victim.pager.device.bytes })
    expect survivor.records() == if writes < 2 { before } else { outside(range, before) }
    expect survivor.check() succeeds
    expect survivor.pager.device.loads.size == survivor.pager.device.page_reads

    survivor.put(first, "late")
    expect started(survivor.pager.device).value_of(first) == "late"
    if is_acknowledged { break }
    writes += 1
  }
}

test "a drop frees whole leaves without refilling them, and can leave one as the root" {
  // The leaves start at the keys 1, 3 and 5.
  (first, last, unlinks) = each((1, 2, 1), (3, 4, 1), (5, 8, 1), (1, 4, 2), (3, 8, 2))
  var tree = tree_of(numbers(1, 9))
  _ = take_changes(edit tree)
  expect tree.drop(Span { first, last }) == last - first + 1
  expect take_changes(edit tree).map(kind => kind.name).join(" ")
    == "begin_drop {"unlink ".repeat(unlinks)}end_drop"
  expect tree.check().levels == 3 - unlinks
}

// Whether taking out the range's records, and the leaves that have no others, would leave a node
// with too few entries.
fn Tree.would_be_underfilled(edit self, range: Span) -> Bool {
  var leaves = Map<PageNumber, List<Int>>(), parents = List<List<PageNumber>>()
  root = @pager.counters.root
  @each_page(page => if not page.is_free and page.number != root {
    if page.is_leaf() {
      leaves[page.number] = List.filled_by(page.count, i => page.key(i))
    } else if page.level == 1 {
      parents.push(List.filled_by(page.count, i => page.child(i)))
    }
  })

  (leaf_minimum, parent_minimum) =
    (fill.minimum(@pager.shape.capacity(0)), fill.minimum(@pager.shape.capacity(1)))
  leaves.any((_, keys) => 0 < keys.count(key => not range.has(key)) < leaf_minimum)
    or parents.any(children => {
      children.count(child => leaves[child].any(key => not range.has(key))) < parent_minimum
    })
}

test "a drop refills only if what it removes would underfill a node" (first: u8, seed: u8) {
  var tree = uneven_tree(each(shapes), seed)
  range = Span { first, last: Int(first) + each(2, 9, 30, 100) }
  is_needed = tree.would_be_underfilled(range)
  _ = tree.drop(range)
  expect is_needed or count_refills(take_changes(edit tree)) == 0
}

test "a drop's work depends on its range and the tree's height, and not on the rest of the file" {
  set_time_limit(120s)
  var tree = tree_of([], shapes[2])
  for key in 0..each(1000, 8000) { tree.put(key, "") }
  levels = tree.check().levels
  _ = take_changes(edit tree)
  tree.pager.device.loads.clear()

  // This range is in 101 leaves, and leaves the first so little that it has to be refilled.
  expect tree.drop(Span { first: 91, last: 990 }) == 900
  (loads, changes) = (tree.pager.device.loads.size, take_changes(edit tree).size)
  expect changes <= 135 and loads <= 101 * (2 * levels + 5)
}

test "a drop removes nothing if its range is damaged, and other damage costs no other record" {
  var sound = tree_of(shuffled(60, 18)), outcomes = Set<Text>()
  for (first, last) in [(7, 44), (0, 30), (21, 58)] {
    range = Span { first, last }
    for number in 1..=Int(sound.pager.counters.page_count) {
      var tree = started(FakeDevice { bytes: sound.pager.device.bytes })
      damage_page(edit tree.pager.device.bytes, number)
      (bytes, readable) = (copy tree.pager.device.bytes, tree.readable_records(60))
      is_in_range = tree.keys(range).is_empty() catch Damage(_) { true }
      outcome = "dropped {tree.drop(range)}" catch failure {
        match failure {
          Damage(damage) => "refused: {damage}"
          DropStopped { cause } => "stopped: {cause}"
          else => fail failure
        }
      }

      if is_in_range {
        expect outcome == "refused: page {number} is damaged" and tree.pager.device.bytes == bytes
      } else {
        expect outcome == "dropped {last - first + 1}"
          or outcome == "stopped: page {number} is damaged"
      }

      outcomes.add(outcome[..7])
      expect not tree.pager.needs_recovery()
      expect outside(range, tree.readable_records(60)) == outside(range, readable)

      // The drop has done the file no harm of its own.
      damage_page(edit tree.pager.device.bytes, number)
      expect tree.check() succeeds
    }
  }

  expect outcomes.size == 3
}

test "damage that stops a drop's recovery is reported once, and later records are safe" {
  var sound = tree_of(shuffled(60, 18)), stops = 0
  range = Span { first: 7, last: 44 }
  sound.pager.device.writes_left = each(3, 8, 30, 61, 90)
  expect sound.drop(range) fails io.Error(_)

  sound.pager.device.writes_left = none
  var settled = Tree(Pager(FakeDevice { bytes: sound.pager.device.bytes }))
  settled.pager.start(edit settled.node)
  pages = numbers(1, Int(settled.pager.counters.page_count) + 1)
  for at in [header.drop_at].list() + pages.map(number => page_at(number) + 20) {
    var tree = Tree(Pager(FakeDevice { bytes: settled.pager.device.bytes }))
    tree.pager.device.bytes[at] ^= 1
    tree.pager.start(edit tree.node)
    readable = outside(range, tree.readable_records(60))
    tree.start() catch DropStopped(_) { stops += 1 }

    tree = started(tree.pager.device)
    expect outside(range, tree.readable_records(60)) == readable
    tree.pager.device.bytes[at] ^= 1
    tree.put(40, "late")
    expect started(tree.pager.device).value_of(40) == "late"
  }

  expect stops > 2
}

test "a drop that's stopped by a bad read, even in the middle of a change, leaves a sound tree" {
  var sound = tree_of(shuffled(30, 19))
  (range, before) = (Span { first: 3, last: 24 }, sound.records())
  for read in 0..1000 {
    var tree = started(FakeDevice { bytes: sound.pager.device.bytes, garbled_read: read })
    is_stopped = (tree.drop(range) == 0) catch Damage(_) | DropStopped(_) { true }
    expect not tree.pager.needs_recovery()
    if not is_stopped { return }

    expect tree.check() succeeds
    expect outside(range, tree.records()) == outside(range, before)
  }

  panic("a drop of 22 records takes fewer reads than that")
}

test "a drop beside an unreadable page leaves the other records readable and writable" {
  var tree = tree_of(numbers(1, 101), default_shape)

  // This page has the keys 19 to 27.
  tree.pager.device.unreadable_at = page_at(4, default_shape)
  expect tree.drop(Span { last: 17 }) fails _

  tree = started(tree.pager.device)
  expect tree.value_of(50) == "50"
  tree.put(50, "new")
  expect tree.delete(51) and tree.keys(Span { first: 49, last: 52 }) == [49, 50, 52]
}

test "whichever page is unreadable, a drop costs no other record" (
  seed: u8,
  first: SmallKey,
  length: SmallKey,
) {
  (sound, range) = (tree_of(shuffled(40, seed)).pager, Span { first, last: first + length })
  for number in 1..=Int(sound.counters.page_count) {
    var tree = started(FakeDevice { bytes: sound.device.bytes, unreadable_at: page_at(number) })
    readable = outside(range, tree.readable_records(40))
    _ = tree.drop(range) catch Damage(cause) | DropStopped { cause } {
      expect "{cause}" == "page {number} can't be read"
      0
    }

    expect not tree.pager.needs_recovery()
    expect outside(range, tree.readable_records(40)) == readable
  }
}

test "whichever page goes bad once a drop is killed, its recovery ends it and spares the rest" {
  var victim = tree_of(shuffled(40, 23))
  (range, before) = (Span { first: 7, last: 30 }, victim.records())
  victim.pager.device.writes_left = each(2..60)
  expect victim.drop(range) fails io.Error(_)

  for number in 1..=Int(victim.pager.counters.page_count) {
    device = FakeDevice { bytes: victim.pager.device.bytes, unreadable_at: page_at(number) }
    var tree = Tree(Pager(device))
    tree.start() catch DropStopped { cause } { expect "{cause}" == "page {number} can't be read" }
    expect not tree.pager.needs_recovery()

    tree.pager.device.unreadable_at = none
    expect outside(range, tree.records()) == outside(range, before)
    expect tree.check() succeeds
  }
}
