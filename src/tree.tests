import codec
import io
import random
import ./fake_device { FakeDevice, reseal, tiny }
import ./helpers { damage_page, default_shape, keys_of, numbers, outdate_page, page_at, records_in }
import ./shape { Shape }

type TestTree = Tree<FakeDevice>

// Odd and even capacities, from the smallest up to one whose minimum is more than two.
const shapes = [
  tiny,
  Shape { page_size: 80, value_size: 4 },
  Shape { page_size: 176, value_size: 4 },
]

fn started(take device: FakeDevice) -> TestTree {
  var tree = Tree(Pager(device))
  tree.start()
  tree
}

fn tree_of(keys: [Int], shape: Shape = tiny) -> TestTree {
  var tree = started(FakeDevice(shape))
  for key in keys { tree.put(key, "{key}") }
  tree
}

fn shuffled(count: Int, seed: Int) -> List<Int> {
  var keys = numbers(0, count), rng = random.new(seed)
  rng.shuffle(edit keys)
  keys
}

// The kinds of change that have been made since this was last called.
fn take_changes(edit tree: TestTree) -> List<header.ChangeKind> {
  replace(edit tree.pager.device.changes, [])
}

fn Tree.value_of(edit self, key: Int) -> Text? {
  var text = ""
  if @get(key, value => text.add(value.utf8_lossy())) { text } else { none }
}

fn Tree.records(edit self) -> List<(Int, Text)> { records_in(edit self) }

fn Tree.keys(edit self, range: Span = Span {}, order: Order = :ascending) -> List<Int> {
  keys_of(records_in(edit self, range, order))
}

// A node's sibling is the next child of its parent, or else the one before. The root has none.
data NodeOnPath { count: Int, capacity: Int, sibling_count: Int? }

// The nodes that lead to a key, from its leaf up to the root.
fn Tree.path(edit self, key: Int) -> List<NodeOnPath> {
  var path = List<NodeOnPath>(), sibling_count: Int? = none
  @load(@pager.counters.root)
  loop {
    path.insert(0, NodeOnPath { count: @node.count, capacity: @node.capacity(), sibling_count })
    if @node.is_leaf() { return path }

    index = @node.child_index(key)
    @pager.load_node(
      edit @other,
      @node.child(if index == @node.count - 1 { index - 1 } else { index + 1 }),
    )
    sibling_count = @other.count
    _ = @descend(index, :rough)
  }
}

test "every record that's put can be found, and no other" {
  keys = each(numbers(0, 200), numbers(0, 200).reversed(), shuffled(200, 1))
  var tree = tree_of(keys.map(key => 2 * key), each(shapes))
  for key in 0..200 {
    expect tree.value_of(2 * key) == "{2 * key}"
    expect tree.value_of(2 * key + 1) is none
  }

  expect tree.pager.counters.records == 200
}

test "the extreme keys are ordinary ones" {
  var tree = tree_of(numbers(-20, 20))
  for key in [Int.min_value(), Int.max_value()] {
    tree.put(key, "far")
    expect tree.value_of(key) == "far"
  }
}

test "a value that's too long changes nothing" {
  var tree = tree_of([1, 2, 3, 4])
  before = copy tree.pager.device.bytes
  expect tree.put(5, "12345") fails ValueTooLong { limit: 4 }
  expect tree.pager.device.bytes == before
}

test "replacing a value never splits, and repeating it writes nothing" {
  var tree = tree_of([1, 2, 3, 4])
  _ = take_changes(edit tree)
  tree.put(2, "new")
  tree.put(2, "new")
  expect take_changes(edit tree) == [:put] and tree.value_of(2) == "new"
  expect tree.pager.counters.records == 4
}

test "an insert splits just the nodes that it would overflow" {
  var tree = tree_of([], each(shapes)), spared_branches = 0
  for key in shuffled(400, each(1, 2)) {
    // An overflow starts at a full leaf, and climbs until it meets a node with room.
    path = tree.path(key)
    overflows = path.find_where(node => node.count < node.capacity) else path.size
    spared_branches += path[overflows..].count(node => node.count == node.capacity)

    _ = take_changes(edit tree)
    tree.put(key, "")
    expect count_splits(take_changes(edit tree)) == overflows
  }

  expect spared_branches > 0
}

test "records that arrive in order fill three quarters of each leaf" {
  var tree = tree_of(numbers(0, 100), shapes[2])
  for key in 0..90 {
    expect tree.path(key)[0] is NodeOnPath { count: 9, capacity: 12, .. }
  }
}

test "a scan gives just the keys in its range, in either order" (first: i8, last: i8) {
  keys = numbers(-20, 20).map(key => 3 * key)
  var tree = tree_of(shuffled(40, 3).map(i => keys[i]))
  expected = keys.filter(key => first <= key <= last)
  expect tree.keys(Span { first, last }, :ascending) == expected
  expect tree.keys(Span { first, last }, :descending) == expected.reversed()
}

test "a count agrees with a scan, and loads the same pages" (first: i8, last: i8) {
  var tree = tree_of(shuffled(40, 3).map(i => 3 * i - 60))
  range = Span { first, last }
  tree.pager.device.loads.clear()
  scanned = tree.keys(range)
  loads = replace(edit tree.pager.device.loads, [])
  expect tree.count(range) == scanned.size
  expect tree.pager.device.loads.map(load => load.1) == loads.map(load => load.1)
}

test "a scan handles an empty tree and the extreme keys" {
  var tree = tree_of([])
  expect tree.keys().is_empty()

  keys = [Int.min_value()].list() + numbers(0, 30) + [Int.max_value()].list()
  for key in keys { tree.put(key, "") }
  expect tree.keys() == keys and tree.keys(order: :descending) == keys.reversed()
}

test "a scan that stops early loads only the path to its leaf" {
  var tree = tree_of(numbers(0, 100)), seen = List<Int>()
  height = tree.path(99).size
  tree.pager.device.loads.clear()
  tree.scan(Span {}, :descending, (key, _) => {
    seen.push(key)
    :stop
  })

  expect seen == [99] and tree.pager.device.loads.size == height
}

test "a scan keeps the parent while it loads each leaf once" {
  var tree = tree_of(numbers(1, 9))
  tree.pager.device.loads.clear()
  _ = tree.keys()
  expect tree.pager.device.loads == [(:a, 3), (:b, 1), (:b, 2), (:b, 4)]
}

test "deleting removes just that record, down to an empty root" {
  var tree = tree_of(shuffled(120, 4), each(shapes)), left = numbers(0, 120)
  for key in each(numbers(0, 120), numbers(0, 120).reversed(), shuffled(120, 5)) {
    expect tree.delete(key)
    left.retain(other => other != key)
    expect tree.keys() == left and tree.pager.counters.records == left.size
  }

  expect tree.path(0).size == 1
}

test "a deleted value is in no page, not even a free one" {
  var tree = tree_of([])
  for key in shuffled(60, 14) { tree.put(key, "<{key}>") }
  for key in shuffled(60, 15) {
    expect tree.delete(key)
    expect not tree.pager.device.bytes[page_at(1)..].contains("<{key}>")
  }

  // A page that's freed keeps nothing but its link.
  tree.each_page(page => if page.is_free { expect page.bytes[12..].all(byte => byte == 0) })
}

test "deleting a missing key writes nothing, even where every node is thin" {
  var tree = tree_of(numbers(0, 60).map(key => 2 * key))
  before = copy tree.pager.device.bytes
  for key in 0..60 { expect not tree.delete(2 * key + 1) }
  expect tree.pager.device.bytes == before
}

test "a delete refills just the nodes that it would underfill" {
  var tree = tree_of(shuffled(400, 6), each(shapes)), spared_branches = 0
  for key in shuffled(400, each(7, 8)) {
    // An underfill starts at a thin leaf, and climbs only as long as merges take entries from thin
    // parents.
    path = tree.path(key)
    var underfills = 0
    for node in path {
      if node.count > fill.minimum(node.capacity) { break }
      sibling_count = node.sibling_count else break
      underfills += 1
      if not fill.merges(node.capacity, sibling_count) { break }
    }

    spared_branches += path[underfills..path.size - 1].count(
      node => node.count == fill.minimum(node.capacity)
    )

    _ = take_changes(edit tree)
    expect tree.delete(key)
    expect count_refills(take_changes(edit tree)) == underfills
  }

  expect spared_branches > 0
}

test "a rolling window of records stops growing the file" {
  var tree = tree_of(numbers(0, 50)), sizes = List<Int>()
  for key in 50..1050 {
    tree.put(key, "")
    expect tree.delete(key - 50)
    sizes.push(tree.pager.device.bytes.size)
  }

  expect sizes[200] == sizes[999]
}

test "a check counts every page" {
  var tree = tree_of(numbers(1, 9))
  expect tree.check() == Census { levels: 2, records: 8, leaves: 3, branches: 1, free_pages: 0 }

  for key in 1..9 { _ = tree.delete(key) }
  expect tree.check() == Census { levels: 1, records: 0, leaves: 1, branches: 0, free_pages: 3 }
}

// Commits an edit that the engine would never make, so its checksum is good.
fn Tree.forge(edit self, number: PageNumber, change: fn(edit Buffer)) {
  var intent = @pager.begin(:put)
  @node.reset(number, 0)
  _ = @load(number) catch _ {}
  change(edit @node)
  @pager.stage(edit intent, edit @node)
  @pager.commit(intent, edit @node)
}

// Page 3 is the root, over the leaves 1, 2 and 4, which start at the keys 1, 3 and 5.
fn check_forged(number: PageNumber, change: fn(edit Buffer)) -> Census {
  var tree = tree_of(numbers(1, 9))
  tree.forge(number, change)
  tree.check()
}

test "a check finds a tree that's wrong, though each page is sound" {
  expect check_forged(2, (edit leaf) => leaf.set_key(1, 5)) fails Damage.page(2)
  expect check_forged(2, (edit leaf) => leaf.set_key(0, 2)) fails Damage.page(2)
  expect check_forged(2, (edit leaf) => leaf.remove(0)) fails Damage.page(2)
  expect check_forged(2, (edit leaf) => leaf.make_free(no_page)) fails Damage.page(2)
  expect check_forged(4, (edit leaf) => leaf.remove(0)) fails Damage.totals
  expect check_forged(3, (edit root) => root.remove(2)) fails Damage.totals
  expect check_forged(3, (edit root) => root.set_key(0, 0)) fails Damage.page(3)

  // A child that's used twice, is its own parent, or is past the end of the file.
  child = u32(each(4, 3, 5))
  expect check_forged(3, (edit root) => root.insert_child(3, 100, child)) fails Damage.page(child)
}

test "a check finds a free list that loses pages or goes in a circle" {
  var tree = tree_of(numbers(1, 9))
  for key in 1..9 { _ = tree.delete(key) }
  var free = List<PageNumber>()
  tree.each_page(page => if page.is_free { free.push(page.number) })

  tree.forge(free[1], (edit page) => page.make_free(no_page))
  expect tree.check() fails Damage.totals
  tree.forge(free[1], (edit page) => page.make_free(free[0]))
  expect tree.check() fails Damage.page(_)
}

test "a changed byte in any page is reported" (position: u16) {
  var tree = tree_of(shuffled(30, 9))
  for key in 0..15 { _ = tree.delete(key) }

  at = Int(position) % (tree.pager.device.bytes.size - page_at(1))
  tree.pager.device.bytes[page_at(1) + at] ^= 4
  expect tree.check() fails Damage.page(u32(at / tiny.page_size + 1))
}

type SmallKey = Int where 0 <= it < 40

type Action =
  | put(SmallKey, u8)
  | delete(SmallKey)
  | put_run(SmallKey)
  | delete_run(SmallKey)
  | drop(SmallKey, SmallKey)
  | move(SmallKey, SmallKey)
  | reopen

fn records_of(model: Map<Int, Text>) -> List<(Int, Text)> {
  model.map((key, value) => (key, copy value)).sorted()
}

fn move_in(edit model: Map<Int, Text>, key: Int, new_key: Int) -> MoveResult {
  if model.has(key) and model.has(new_key) and key != new_key { return :taken }
  value = model.swap_remove(key) else return :missing
  model[new_key] = value
  :moved
}

test "the tree agrees with a map, stays sound and traces every load" (actions: List<Action>) {
  var tree = tree_of([]), model = Map<Int, Text>()
  for action in actions {
    page_count = tree.pager.counters.page_count
    match action {
      :put(key, value) => {
        tree.put(key, "{value}")
        model[key] = "{value}"
      }
      :delete(key) => expect tree.delete(key) == (model.swap_remove(key) is not none)
      :put_run(first) => for key in first..first + 12 {
        tree.put(key, "run")
        model[key] = "run"
      }
      :delete_run(first) => for key in first..first + 12 {
        expect tree.delete(key) == (model.swap_remove(key) is not none)
      }
      :drop(first, last) => {
        size = model.size
        model.retain((key, _) => key < first or key > last)
        expect tree.drop(Span { first, last }) == size - model.size
      }
      :move(key, new_key) => expect tree.move(key, new_key) == move_in(edit model, key, new_key)
      :reopen => tree = started(tree.pager.device)
    }

    expect tree.records() == records_of(model)
    census = tree.check()
    expect census.records == model.size
    expect tree.pager.counters.page_count == page_count or census.free_pages == 0
    expect tree.pager.device.loads.size == tree.pager.device.page_reads
  }
}

// Puts the key if it's missing, and deletes it if it's there.
fn Tree.toggle(edit self, key: Int) {
  if not @delete(key) { @put(key, "{key}") }
}

// Recovers, killing the first attempt at its first write, the second at its second, and so on.
fn recovered_despite_kills(take device: FakeDevice) -> TestTree {
  var tree = Tree(Pager(device)), writes = 0
  loop {
    tree.pager.device.writes_left = writes
    tree.start() catch io.Error(_) {
      writes += 1
      continue
    }

    tree.pager.device.writes_left = none
    return tree
  }
}

test "a kill at any write of any change loses no record and no page" {
  var tree = tree_of([]), kinds = Set<header.ChangeKind>()
  for key in shuffled(50, 10) + shuffled(50, 11) + shuffled(20, 12) {
    (bytes, before) = (copy tree.pager.device.bytes, tree.records())
    tree.toggle(key)
    after = tree.records()
    kinds.extend(take_changes(edit tree))

    var writes = 0
    loop {
      var victim = started(FakeDevice { bytes, writes_left: writes })
      was_killed = {
        victim.toggle(key)
        false
      } catch io.Error(_) {
        true
      }

      if not was_killed { break }

      var survivor = recovered_despite_kills(FakeDevice { bytes: victim.pager.device.bytes })
      _ = survivor.check()
      if survivor.records() == before { survivor.toggle(key) }
      expect survivor.records() == after
      expect survivor.pager.device.loads.size == survivor.pager.device.page_reads
      writes += 1
    }
  }

  expect kinds == Set.of([:create, :put, :delete, :split, :grow, :borrow, :merge, :shrink])
}

// A build that sealed pages with a CRC wrote this, and was killed as it put the key 8.
const older_file = """
  74776f62756620314000000004000000bdf51f75030000000400000002000000
  0d0000000700000000000000f138b1f301010000040000000300000004000000
  020000000d00000007000000000000000400000011b845cf0000000000000000
  0000000000000000a862e16e0000000000000000000000000000000000000000
  11b845cf01000400050000000000000002007635000006000000000000000200
  7636000007000000000000000200763700000800000000000000020076380000
  31050b5a02000000000000000000000000000000000000000000000000000000
  0000000000000000000000000000000000000000000000000000000000000000
  6eb4ccd301010200000000000000008001000000050000000000000004000000
  0000000000000000000000000000000000000000000000000000000000000000
  bbd0b29201000300020000000000000002007632000003000000000000000200
  7633000004000000000000000200763400000000000000000000000000000000
  31050b5a02000000000000000000000000000000000000000000000000000000
  0000000000000000000000000000000000000000000000000000000000000000
  6eb4ccd301010200000000000000008001000000050000000000000004000000
  0000000000000000000000000000000000000000000000000000000000000000
  11b845cf01000400050000000000000002007635000006000000000000000200
  7636000007000000000000000200763700000800000000000000020076380000
  """

fn started_older_file() -> TestTree {
  started(FakeDevice { bytes: codec.from_hex(older_file.replace("\n", "")) else panic("it's hex") })
}

test "a file from an older build is recovered, read and changed" {
  var tree = started_older_file()
  expect tree.records() == numbers(2, 9).map(key => (key, "v{key}"))

  // This takes the old free page, and leaves one old leaf as it is.
  tree.put(9, "v9")
  expect tree.check() == Census { levels: 2, records: 8, leaves: 3, branches: 1, free_pages: 0 }
  expect tree.records() == numbers(2, 10).map(key => (key, "v{key}"))
}

test "a file from an older build can be dropped from, even if that's killed" {
  var victim = started_older_file()
  victim.pager.device.writes_left = each(2..12)
  expect victim.drop(Span { first: 3, last: 7 }) fails io.Error(_)

  var tree = started(FakeDevice { bytes: victim.pager.device.bytes })
  expect tree.keys() == [2, 8] and tree.check().records == 2
}

test "a forged page with a good checksum never causes a panic or a hang" (
  page: u8,
  at: u8,
  byte: u8,
  is_hashed: Bool,
) {
  var tree = tree_of(shuffled(30, 13))
  for key in 0..10 { _ = tree.delete(key) }

  number = 1 + u32(page) % tree.pager.counters.page_count
  edit image = tree.pager.device.bytes[page_at(number)..][..tiny.page_size]
  image[at % image.size] = byte
  reseal(edit image, number, is_hashed)

  _ = tree.check() catch Damage(_) {}
  _ = tree.keys() catch Damage(_) { [] }
  var dropper = started(FakeDevice { bytes: tree.pager.device.bytes })
  _ = dropper.drop(Span { first: each(0, 13), last: each(17, 26) }) catch Damage(_)
      | DropStopped(_) {
    0
  }

  var mover = started(FakeDevice { bytes: tree.pager.device.bytes })
  for key in 0..40 {
    _ = mover.move(key, key * 7 % 45) catch Damage(_) {
      mover.start() catch Damage(_) { break }
      MoveResult.missing
    }
  }

  for key in numbers(0, 40) + numbers(0, 40) {
    tree.toggle(key) catch Damage(_) {
      tree.start() catch Damage(_) { return }
    }
  }
}

fn outside(range: Span, records: [(Int, Text)]) -> List<(Int, Text)> {
  records.filter(((key, _)) => key < range.first or key > range.last)
}

// Even keys from 0 to 298, in leaves that are full, thin or in between.
fn uneven_tree(shape: Shape, seed: Int) -> TestTree {
  var tree = tree_of(shuffled(150, seed).map(i => 2 * i), shape)
  for i in shuffled(150, seed + 1)[..seed % 100] { _ = tree.delete(2 * i) }
  _ = take_changes(edit tree)
  tree
}

test "a drop removes just its range, splits nothing and loses no page" (
  first: u8,
  length: u8,
  seed: u8,
) {
  var tree = uneven_tree(each(shapes), seed)
  range = Span { first, last: Int(first) + length }
  (before, size) = (tree.records(), tree.pager.device.bytes.size)
  kept = outside(range, before)
  expect tree.drop(range) == before.size - kept.size

  // A check also finds a node that's less than a quarter full, and a page that's on no list.
  expect tree.records() == kept and tree.check().records == kept.size
  expect count_splits(take_changes(edit tree)) == 0
  expect tree.pager.device.bytes.size == size and not tree.pager.needs_recovery()
}

test "a drop handles the extreme keys, and can leave just an empty root" {
  (low, high) = (Int.min_value(), Int.max_value())
  range = Span { first: each(low, low + 1, 20, high), last: each(low, 20, high - 1, high) }
  var tree = tree_of(numbers(0, 40))
  for key in [low, high] { tree.put(key, "far") }
  kept = outside(range, tree.records())
  expect tree.drop(range) == 42 - kept.size and tree.records() == kept
  expect (tree.check().levels == 1) == (kept.size <= 2)
}

test "a drop that finds no records writes nothing" {
  var tree = tree_of(numbers(0, 30).map(key => 10 * key))
  tree.pager.device.writes_left = 0
  (first, last) = each((41, 49), (50, 40), (291, 999), (-9, -1))
  expect tree.drop(Span { first, last }) == 0
}

test "a dropped value is in no page, and later puts use the pages that a drop freed" {
  var tree = tree_of([])
  for key in shuffled(90, 16) { tree.put(key, "<{key}>") }
  expect tree.drop(Span { first: 10, last: 79 }) == 70
  for key in 10..80 {
    expect not tree.pager.device.bytes[page_at(1)..].contains("<{key}>")
  }

  size = tree.pager.device.bytes.size
  expect tree.check().free_pages > 25
  for key in 100..160 {
    tree.put(key, "")
    expect tree.pager.device.bytes.size == size or tree.check().free_pages == 0
  }
}

test "a kill at any write of a drop or its recovery leaves all of the range or none" {
  var tree = tree_of(shuffled(40, 17))
  (first, last) = each((5, 5), (3, 30), (0, 12), (22, 39), (1, 39), (0, 39))
  (range, before) = (Span { first, last }, tree.records())

  var writes = 0
  loop {
    var victim = started(FakeDevice { bytes: tree.pager.device.bytes, writes_left: writes })
    is_acknowledged = (victim.drop(range) > 0) catch io.Error(_) { false }

    // It has begun once it has touched the counters, which is its third write.
    var survivor = recovered_despite_kills(FakeDevice { bytes: victim.pager.device.bytes })
    expect survivor.records() == if writes < 2 { before } else { outside(range, before) }
    expect survivor.check() succeeds
    expect survivor.pager.device.loads.size == survivor.pager.device.page_reads

    survivor.put(first, "late")
    expect started(survivor.pager.device).value_of(first) == "late"
    if is_acknowledged { break }
    writes += 1
  }
}

test "a drop frees whole leaves without refilling them, and can leave one as the root" {
  // The leaves start at the keys 1, 3 and 5.
  (first, last, unlinks) = each((1, 2, 1), (3, 4, 1), (5, 8, 1), (1, 4, 2), (3, 8, 2))
  var tree = tree_of(numbers(1, 9))
  _ = take_changes(edit tree)
  expect tree.drop(Span { first, last }) == last - first + 1
  expect take_changes(edit tree).map(kind => kind.name).join(" ")
    == "begin_drop {"unlink ".repeat(unlinks)}end_drop"
  expect tree.check().levels == 3 - unlinks
}

// Whether taking out the range's records, and the leaves that have no others, would leave a node
// with too few entries.
fn Tree.would_be_underfilled(edit self, range: Span) -> Bool {
  var leaves = Map<PageNumber, List<Int>>(), parents = List<List<PageNumber>>()
  root = @pager.counters.root
  @each_page(page => if not page.is_free and page.number != root {
    if page.is_leaf() {
      leaves[page.number] = List.filled_by(page.count, i => page.key(i))
    } else if page.level == 1 {
      parents.push(List.filled_by(page.count, i => page.child(i)))
    }
  })

  (leaf_minimum, parent_minimum) =
    (fill.minimum(@pager.shape.capacity(0)), fill.minimum(@pager.shape.capacity(1)))
  leaves.any((_, keys) => 0 < keys.count(key => not range.has(key)) < leaf_minimum)
    or parents.any(children => {
      children.count(child => leaves[child].any(key => not range.has(key))) < parent_minimum
    })
}

test "a drop refills only if what it removes would underfill a node" (first: u8, seed: u8) {
  var tree = uneven_tree(each(shapes), seed)
  range = Span { first, last: Int(first) + each(2, 9, 30, 100) }
  is_needed = tree.would_be_underfilled(range)
  _ = tree.drop(range)
  expect is_needed or count_refills(take_changes(edit tree)) == 0
}

test "a drop's work depends on its range and the tree's height, and not on the rest of the file" {
  set_time_limit(120s)
  var tree = tree_of([], shapes[2])
  for key in 0..each(1000, 8000) { tree.put(key, "") }
  levels = tree.check().levels
  _ = take_changes(edit tree)
  tree.pager.device.loads.clear()

  // This range is in 101 leaves, and leaves the first so little that it has to be refilled.
  expect tree.drop(Span { first: 91, last: 990 }) == 900
  (loads, changes) = (tree.pager.device.loads.size, take_changes(edit tree).size)
  expect changes <= 135 and loads <= 101 * (2 * levels + 5)
}

// The records below this key that a lookup finds, in a file that may be damaged.
fn Tree.readable_records(edit self, end: Int) -> List<(Int, Text)> {
  numbers(0, end).filter_map(key => (key, try (@value_of(key) catch Damage(_) { none })))
}

test "a drop removes nothing if its range is damaged, and other damage costs no other record" {
  var sound = tree_of(shuffled(60, 18)), outcomes = Set<Text>()
  for (first, last) in [(7, 44), (0, 30), (21, 58)] {
    range = Span { first, last }
    for number in 1..=Int(sound.pager.counters.page_count) {
      var tree = started(FakeDevice { bytes: sound.pager.device.bytes })
      damage_page(edit tree.pager.device.bytes, number)
      (bytes, readable) = (copy tree.pager.device.bytes, tree.readable_records(60))
      is_in_range = tree.keys(range).is_empty() catch Damage(_) { true }
      outcome = "dropped {tree.drop(range)}" catch failure {
        match failure {
          Damage(damage) => "refused: {damage}"
          DropStopped { cause } => "stopped: {cause}"
          else => fail failure
        }
      }

      if is_in_range {
        expect outcome == "refused: page {number} is damaged" and tree.pager.device.bytes == bytes
      } else {
        expect outcome == "dropped {last - first + 1}"
          or outcome == "stopped: page {number} is damaged"
      }

      outcomes.add(outcome[..7])
      expect not tree.pager.needs_recovery()
      expect outside(range, tree.readable_records(60)) == outside(range, readable)

      // The drop has done the file no harm of its own.
      damage_page(edit tree.pager.device.bytes, number)
      expect tree.check() succeeds
    }
  }

  expect outcomes.size == 3
}

test "damage that stops a drop's recovery is reported once, and later records are safe" {
  var sound = tree_of(shuffled(60, 18)), stops = 0
  range = Span { first: 7, last: 44 }
  sound.pager.device.writes_left = each(3, 8, 30, 61, 90)
  expect sound.drop(range) fails io.Error(_)

  sound.pager.device.writes_left = none
  var settled = Tree(Pager(FakeDevice { bytes: sound.pager.device.bytes }))
  settled.pager.start(edit settled.node)
  pages = numbers(1, Int(settled.pager.counters.page_count) + 1)
  for at in [header.drop_at].list() + pages.map(number => page_at(number) + 20) {
    var tree = Tree(Pager(FakeDevice { bytes: settled.pager.device.bytes }))
    tree.pager.device.bytes[at] ^= 1
    tree.pager.start(edit tree.node)
    readable = outside(range, tree.readable_records(60))
    tree.start() catch DropStopped(_) { stops += 1 }

    tree = started(tree.pager.device)
    expect outside(range, tree.readable_records(60)) == readable
    tree.pager.device.bytes[at] ^= 1
    tree.put(40, "late")
    expect started(tree.pager.device).value_of(40) == "late"
  }

  expect stops > 2
}

test "a drop that's stopped by a bad read, even in the middle of a change, leaves a sound tree" {
  var sound = tree_of(shuffled(30, 19))
  (range, before) = (Span { first: 3, last: 24 }, sound.records())
  for read in 0..1000 {
    var tree = started(FakeDevice { bytes: sound.pager.device.bytes, garbled_read: read })
    is_stopped = (tree.drop(range) == 0) catch Damage(_) | DropStopped(_) { true }
    expect not tree.pager.needs_recovery()
    if not is_stopped { return }

    expect tree.check() succeeds
    expect outside(range, tree.records()) == outside(range, before)
  }

  panic("a drop of 22 records takes fewer reads than that")
}

test "a page that has gone back to an old image costs a drop no other record" (seed: u8) {
  keys = shuffled(60, seed)
  (earlier, sound) = (tree_of(keys[..each(10, 25)]).pager, tree_of(keys).pager.device.bytes)
  range = Span { first: seed % 30, last: seed % 30 + each(3, 20) }
  for number in 1..=Int(earlier.counters.page_count) {
    var tree = started(FakeDevice { bytes: sound })
    outdate_page(edit tree.pager.device.bytes, number, earlier.device.bytes)
    readable = outside(range, tree.readable_records(60))
    _ = tree.drop(range) catch Damage(_) | DropStopped(_) { 0 }

    after = started(tree.pager.device).readable_records(60)
    expect readable.all(record => after.has(record))
  }
}

test "a move keeps every byte of its value, and reaches the extreme keys" {
  value: List<u8> = each([], [0], [0xff, '\n', ' ', 0])
  var tree = tree_of(numbers(0, 40)), key = 20
  tree.put(key, value)
  others = outside(Span { first: key, last: key }, tree.records())
  for new_key in [Int.max_value(), Int.min_value(), -1, Int.max_value() - 1, 20] {
    expect tree.move(key, new_key) is :moved
    expect tree.get(new_key, found => { expect found == value })
    expect outside(Span { first: new_key, last: new_key }, tree.records()) == others
    key = new_key
  }

  expect tree.check().records == 40
}

test "a move that's refused or goes nowhere writes nothing, however thin or full its leaves are" {
  var tree = uneven_tree(tiny, 90)
  keys = tree.keys()
  tree.pager.device.writes_left = 0
  for key in keys {
    for other in keys {
      expect tree.move(key, other) == if key == other { MoveResult.moved } else { :taken }
    }

    for new_key in [key, key + 1, -1] { expect tree.move(key + 1, new_key) is :missing }
  }
}

test "a move within a leaf is one change, even if the leaf is thin or full" {
  // The leaves start at the keys 10, 30 and 50, and the last is full.
  var tree = tree_of(numbers(1, 9).map(key => 10 * key))
  _ = take_changes(edit tree)
  (key, new_key) = each((10, 25), (40, 31), (50, 99), (80, 55))
  expect tree.move(key, new_key) is :moved and take_changes(edit tree) == [:move]
  expect tree.value_of(new_key) == "{key}" and tree.value_of(key) is none
}

test "a thin leaf that borrows from the new key's full one spares it a split" {
  var tree = tree_of(numbers(1, 9))
  _ = take_changes(edit tree)
  expect tree.move(3, 9) is :moved and take_changes(edit tree) == [:borrow, :move]
}

fn with_key_moved(records: [(Int, Text)], key: Int, new_key: Int) -> List<(Int, Text)> {
  records.map(((at, value)) => (if at == key { new_key } else { at }, copy value)).sorted()
}

test "a kill at any write of a move or its recovery leaves the record at just one of its keys" {
  // Each record goes far away, and then some come back.
  var tree = tree_of(shuffled(each(7, 30), 20)), kinds = Set<header.ChangeKind>()
  _ = take_changes(edit tree)
  away = shuffled(tree.keys().size, 21).map(key => (key, 100 + key))
  for (key, new_key) in away + away[..7].map(((from, to)) => (to, from)) {
    (bytes, before) = (copy tree.pager.device.bytes, tree.records())
    after = with_key_moved(before, key, new_key)
    expect tree.move(key, new_key) is :moved and tree.records() == after
    kinds.extend(take_changes(edit tree))

    var writes = 0
    loop {
      var victim = started(FakeDevice { bytes, writes_left: writes })
      if (victim.move(key, new_key) is :moved) catch io.Error(_) { false } { break }

      var survivor = recovered_despite_kills(FakeDevice { bytes: victim.pager.device.bytes })
      expect survivor.check() succeeds
      if survivor.records() == before { expect survivor.move(key, new_key) is :moved }
      expect survivor.records() == after
      writes += 1
    }
  }

  expect kinds.has_all(Set.of([:move, :split, :borrow, :merge]))
}

fn count_splits(changes: [header.ChangeKind]) -> Int {
  changes.count(kind => kind is :split | :grow)
}

fn count_refills(changes: [header.ChangeKind]) -> Int {
  changes.count(kind => kind is :borrow | :merge | :shrink)
}

// The kinds of change that an operation makes to a copy of this file.
fn changes_by<E>(bytes: [u8], operation: fn(edit TestTree) fails E) -> List<header.ChangeKind> {
  var tree = started(FakeDevice { bytes })
  operation(edit tree)
  take_changes(edit tree)
}

test "a move splits and refills no more than its put and its delete would, each by itself" {
  set_time_limit(120s)
  var tree = uneven_tree(each(shapes), each(99, 149))
  (bytes, page_count) = (copy tree.pager.device.bytes, tree.pager.counters.page_count)
  new_keys = numbers(0, 150).map(i => 2 * i + 1)
  splits = new_keys.map(key => count_splits(changes_by(bytes, (edit other) => other.put(key, ""))))
  for key in tree.keys() {
    refills = count_refills(changes_by(bytes, (edit other) => { _ = other.delete(key) }))
    for i, new_key in new_keys {
      var mover = started(FakeDevice { bytes })
      expect mover.move(key, new_key) is :moved
      changes = take_changes(edit mover)
      expect count_splits(changes) <= splits[i] and count_refills(changes) <= refills
      expect mover.check().free_pages == 0 or mover.pager.counters.page_count == page_count
    }
  }
}

test "a move doesn't fill a branch by merging it, and then have to split it" {
  // One thin branch has two thin leaves. The other has a leaf of three records, and a full one.
  var tree = tree_of(numbers(1, 13))
  expect tree.delete(5) and tree.check().levels == 3
  _ = take_changes(edit tree)
  expect tree.move(3, 13) is :moved
  expect take_changes(edit tree) == [:shrink, :merge, :split, :move]
  expect tree.keys() == [1, 2, 4, 6, 7, 8, 9, 10, 11, 12, 13] and tree.check().records == 11
}

test "a record in a file from an older build can be moved" {
  var tree = started_older_file()
  expect tree.move(2, 9) is :moved and tree.value_of(9) == "v2"
  expect tree.keys() == numbers(3, 10) and tree.check().records == 7
}

test "damage anywhere stops a move or leaves it be, and costs no record" {
  var sound = tree_of(shuffled(40, 22).map(i => 2 * i)), outcomes = Set<Bool>()
  before = sound.records()
  for (key, _) in before {
    new_key = (key + 41) % 80
    for number in 1..=Int(sound.pager.counters.page_count) {
      var tree = started(FakeDevice { bytes: sound.pager.device.bytes })
      damage_page(edit tree.pager.device.bytes, number)
      result: MoveResult? = tree.move(key, new_key) catch Damage(_) { none }
      is_moved = result is some(:moved)
      expect is_moved or result is none

      damage_page(edit tree.pager.device.bytes, number)
      expect tree.records() == if is_moved { with_key_moved(before, key, new_key) } else { before }
      expect tree.check() succeeds
      outcomes.add(is_moved)
    }
  }

  expect outcomes.size == 2
}

test "a page that has gone back to an old image costs a move no other record" (seed: u8) {
  keys = shuffled(60, seed).map(i => 2 * i)
  (earlier, sound) = (tree_of(keys[..each(10, 25)]).pager, tree_of(keys).pager.device.bytes)
  (key, new_key) = (keys[0], keys[1] + 1)
  for number in 1..=Int(earlier.counters.page_count) {
    var tree = started(FakeDevice { bytes: sound })
    outdate_page(edit tree.pager.device.bytes, number, earlier.device.bytes)
    readable = outside(Span { first: key, last: key }, tree.readable_records(120))
    _ = tree.move(key, new_key) catch Damage(_) { MoveResult.missing }

    after = started(tree.pager.device).readable_records(120)
    expect readable.all(record => after.has(record))
  }
}

// A change to some of the keys below 48.
type AnyChange = put(Int) | delete(Int) | move(Int, Int) | drop(Span)

// Of eight changes, about `puts` are puts.
fn draw_change(edit rng: random.Rng, puts: Int) -> AnyChange {
  key = rng.below(48)
  if rng.below(8) < puts { return :put(key) }
  match rng.below(6) {
    0 => :drop(Span { first: key, last: key + rng.below(9) })
    1 => :move(key, rng.below(48))
    else => :delete(key)
  }
}

fn AnyChange.is_about(self, key: Int) -> Bool {
  match self {
    :put(changed) | :delete(changed) | :move(changed, _) => key == changed
    :drop(range) => range.has(key)
  }
}

fn Tree.make(edit self, change: AnyChange) {
  match change {
    :put(key) => @put(key, "{@pager.counters.changes % 1000}")
    :delete(key) => _ = @delete(key)
    :move(key, new_key) => _ = @move(key, new_key)
    :drop(range) => _ = @drop(range)
  }
}

// The keys below 48 that a scan can reach, in a file that may be damaged.
fn Tree.scannable_keys(edit self) -> List<Int> {
  numbers(0, 48).flat_map(key => @keys(Span { first: key, last: key }) catch Damage(_) { [] })
}

// The file's bytes after each change, as it grows, shrinks and grows again.
fn history(edit rng: random.Rng) -> List<List<u8>> {
  var tree = tree_of([]), files = List<List<u8>>()
  for puts in [7, 2, 5] {
    for _ in 0..20 + rng.below(40) {
      tree.make(draw_change(edit rng, puts))
      files.push(tree.pager.device.bytes)
    }
  }

  files
}

// Makes changes to a damaged file. Each may fail, but has to leave all other records as they read.
fn expect_changes_to_spare_others(bytes: [u8], edit rng: random.Rng) {
  var tree = started(FakeDevice { bytes })
  var found = tree.readable_records(48), scanned = tree.scannable_keys()
  puts = rng.below(8)
  for _ in 0..25 {
    change = draw_change(edit rng, puts)
    tree.make(change) catch Damage(_) | DropStopped(_) {}

    tree = started(FakeDevice { bytes: tree.pager.device.bytes })
    found_before = replace(edit found, tree.readable_records(48))
    scanned_before = replace(edit scanned, tree.scannable_keys())
    expect found_before.all(record => change.is_about(record.0) or found.has(record))
    expect scanned_before.all(key => change.is_about(key) or scanned.has(key))
  }
}

test "whichever page is out of date, no change costs another record" (seed: u16) {
  set_time_limit(120s)
  var rng = random.new(seed), files = history(edit rng)
  latest = files.pop() else panic("a history has changes")

  // The first block has the counters.
  for at in 0..latest.size by tiny.page_size {
    earlier = files[rng.below(files.size)].slice(at, at + tiny.page_size) else continue
    var bytes = copy latest
    bytes[at..][..tiny.page_size].copy_from(earlier)
    if bytes != latest { expect_changes_to_spare_others(bytes, edit rng) }
  }
}

test "a node that an out-of-date free list leads to isn't freed, and its records stay readable" {
  // Page 2 is the leaf that starts at the key 3, and either change would free it.
  var tree = tree_of(numbers(1, 9))
  counters = header.encode_counters(header.Counters { ..tree.pager.counters, first_free: 2 })
  tree.pager.device.bytes[header.counters_at..header.intent_at].copy_from(counters)
  tree.start()
  expect tree.make(each(:delete(1), :drop(Span { first: 3, last: 4 }))) fails _
  expect started(tree.pager.device).keys() == numbers(1, 9)
}

test "a drop removes nothing if a branch in its range starts at the wrong key" {
  var tree = tree_of(numbers(1, 13).map(key => 10 * key))
  tree.load(tree.pager.counters.root)
  branch = tree.node.child(1)
  tree.forge(branch, (edit node) => node.set_key(0, node.key(0) + 1))
  expect tree.drop(Span { first: 20, last: 110 }) fails Damage.page(branch)
  expect tree.keys().size == 12
}

test "a drop beside an unreadable page leaves the other records readable and writable" {
  var tree = tree_of(numbers(1, 101), default_shape)

  // This page has the keys 19 to 27.
  tree.pager.device.unreadable_at = page_at(4, default_shape)
  expect tree.drop(Span { last: 17 }) fails _

  tree = started(tree.pager.device)
  expect tree.value_of(50) == "50"
  tree.put(50, "new")
  expect tree.delete(51) and tree.keys(Span { first: 49, last: 52 }) == [49, 50, 52]
}

test "whichever page is unreadable, a drop costs no other record" (
  seed: u8,
  first: SmallKey,
  length: SmallKey,
) {
  (sound, range) = (tree_of(shuffled(40, seed)).pager, Span { first, last: first + length })
  for number in 1..=Int(sound.counters.page_count) {
    var tree = started(FakeDevice { bytes: sound.device.bytes, unreadable_at: page_at(number) })
    readable = outside(range, tree.readable_records(40))
    _ = tree.drop(range) catch Damage(cause) | DropStopped { cause } {
      expect "{cause}" == "page {number} can't be read"
      0
    }

    expect not tree.pager.needs_recovery()
    expect outside(range, tree.readable_records(40)) == readable
  }
}

test "whichever page goes bad once a drop is killed, its recovery ends it and spares the rest" {
  var victim = tree_of(shuffled(40, 23))
  (range, before) = (Span { first: 7, last: 30 }, victim.records())
  victim.pager.device.writes_left = each(2..60)
  expect victim.drop(range) fails io.Error(_)

  for number in 1..=Int(victim.pager.counters.page_count) {
    device = FakeDevice { bytes: victim.pager.device.bytes, unreadable_at: page_at(number) }
    var tree = Tree(Pager(device))
    tree.start() catch DropStopped { cause } { expect "{cause}" == "page {number} can't be read" }
    expect not tree.pager.needs_recovery()

    tree.pager.device.unreadable_at = none
    expect outside(range, tree.records()) == outside(range, before)
    expect tree.check() succeeds
  }
}
