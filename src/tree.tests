// The helpers for the tests of every part of the tree, and the tests that mix its operations.
import codec
import io
import random
import ./fake_device { FakeDevice, reseal, tiny }
import ./helpers { keys_of, numbers, page_at, records_in }

type TestTree = Tree<FakeDevice>

// Odd and even capacities, from the smallest up to one whose minimum is more than two.
const shapes = [
  tiny,
  Shape { page_size: 80, value_size: 4 },
  Shape { page_size: 176, value_size: 4 },
]

fn started(take device: FakeDevice) -> TestTree {
  var tree = Tree(Pager(device))
  tree.start()
  tree
}

fn tree_of(keys: [Int], shape: Shape = tiny) -> TestTree {
  var tree = started(FakeDevice(shape))
  for key in keys { tree.put(key, "{key}") }
  tree
}

fn shuffled(count: Int, seed: Int) -> List<Int> {
  var keys = numbers(0, count), rng = random.new(seed)
  rng.shuffle(edit keys)
  keys
}

// Even keys from 0 to 298, in leaves that are full, thin or in between.
fn uneven_tree(shape: Shape, seed: Int) -> TestTree {
  var tree = tree_of(shuffled(150, seed).map(i => 2 * i), shape)
  for i in shuffled(150, seed + 1)[..seed % 100] { _ = tree.delete(2 * i) }
  _ = take_changes(edit tree)
  tree
}

// The kinds of change that have been made since this was last called.
fn take_changes(edit tree: TestTree) -> List<header.ChangeKind> {
  replace(edit tree.pager.device.changes, [])
}

fn count_splits(changes: [header.ChangeKind]) -> Int {
  changes.count(kind => kind is :split | :grow)
}

fn count_refills(changes: [header.ChangeKind]) -> Int {
  changes.count(kind => kind is :borrow | :merge | :shrink)
}

fn Tree.value_of(edit self, key: Int) -> Text? {
  var text = ""
  if @get(key, value => text.add(value.utf8_lossy())) { text } else { none }
}

// The records below this key that a lookup finds, in a file that may be damaged.
fn Tree.readable_records(edit self, end: Int) -> List<(Int, Text)> {
  numbers(0, end).filter_map(key => (key, try (@value_of(key) catch Damage(_) { none })))
}

fn Tree.records(edit self) -> List<(Int, Text)> { records_in(edit self) }

fn Tree.keys(edit self, range: Span = Span {}, order: Order = :ascending) -> List<Int> {
  keys_of(records_in(edit self, range, order))
}

fn outside(range: Span, records: [(Int, Text)]) -> List<(Int, Text)> {
  records.filter(((key, _)) => key < range.first or key > range.last)
}

// A node's sibling is the next child of its parent, or else the one before. The root has none.
data NodeOnPath { count: Int, capacity: Int, sibling_count: Int? }

// The nodes that lead to a key, from its leaf up to the root.
fn Tree.path(edit self, key: Int) -> List<NodeOnPath> {
  var path = List<NodeOnPath>(), sibling_count: Int? = none
  @load(@pager.counters.root)
  loop {
    path.insert(0, NodeOnPath { count: @node.count, capacity: @node.capacity(), sibling_count })
    if @node.is_leaf() { return path }

    index = @node.child_index(key)
    @pager.load_node(
      edit @other,
      @node.child(if index == @node.count - 1 { index - 1 } else { index + 1 }),
    )
    sibling_count = @other.count
    _ = @descend(index, :rough)
  }
}

// Commits an edit that the engine would never make, so its checksum is good.
fn Tree.forge(edit self, number: PageNumber, change: fn(edit Buffer)) {
  var intent = @pager.begin(:put)
  @node.reset(number, 0)
  _ = @load(number) catch _ {}
  change(edit @node)
  @pager.stage(edit intent, edit @node)
  @pager.commit(intent, edit @node)
}

// Recovers, killing the first attempt at its first write, the second at its second, and so on.
fn recovered_despite_kills(take device: FakeDevice) -> TestTree {
  var tree = Tree(Pager(device)), writes = 0
  loop {
    tree.pager.device.writes_left = writes
    tree.start() catch io.Error(_) {
      writes += 1
      continue
    }

    tree.pager.device.writes_left = none
    return tree
  }
}

type SmallKey = Int where 0 <= it < 40

// A change to some of the keys below 48.
type AnyChange = put(Int) | delete(Int) | move(Int, Int) | drop(Span)

fn Tree.make(edit self, change: AnyChange) {
  match change {
    :put(key) => @put(key, "{@pager.counters.changes % 1000}")
    :delete(key) => _ = @delete(key)
    :move(key, new_key) => _ = @move(key, new_key)
    :drop(range) => _ = @drop(range)
  }
}

type Action =
  | put(SmallKey, u8)
  | delete(SmallKey)
  | put_run(SmallKey)
  | delete_run(SmallKey)
  | drop(SmallKey, SmallKey)
  | move(SmallKey, SmallKey)
  | reopen

fn records_of(model: Map<Int, Text>) -> List<(Int, Text)> {
  model.map((key, value) => (key, copy value)).sorted()
}

fn move_in(edit model: Map<Int, Text>, key: Int, new_key: Int) -> MoveResult {
  if model.has(key) and model.has(new_key) and key != new_key { return :taken }
  value = model.swap_remove(key) else return :missing
  model[new_key] = value
  :moved
}

test "the tree agrees with a map, stays sound and traces every load" (actions: List<Action>) {
  var tree = tree_of([]), model = Map<Int, Text>()
  for action in actions {
    page_count = tree.pager.counters.page_count
    match action {
      :put(key, value) => {
        tree.put(key, "{value}")
        model[key] = "{value}"
      }
      :delete(key) => expect tree.delete(key) == (model.swap_remove(key) is not none)
      :put_run(first) => for key in first..first + 12 {
        tree.put(key, "run")
        model[key] = "run"
      }
      :delete_run(first) => for key in first..first + 12 {
        expect tree.delete(key) == (model.swap_remove(key) is not none)
      }
      :drop(first, last) => {
        size = model.size
        model.retain((key, _) => key < first or key > last)
        expect tree.drop(Span { first, last }) == size - model.size
      }
      :move(key, new_key) => expect tree.move(key, new_key) == move_in(edit model, key, new_key)
      :reopen => tree = started(tree.pager.device)
    }

    expect tree.records() == records_of(model)
    census = tree.check()
    expect census.records == model.size
    expect tree.pager.counters.page_count == page_count or census.free_pages == 0
    expect tree.pager.device.loads.size == tree.pager.device.page_reads
  }
}

// Puts the key if it's missing, and deletes it if it's there.
fn Tree.toggle(edit self, key: Int) {
  if not @delete(key) { @put(key, "{key}") }
}

test "a kill at any write of any change loses no record and no page" {
  var tree = tree_of([]), kinds = Set<header.ChangeKind>()
  for key in shuffled(50, 10) + shuffled(50, 11) + shuffled(20, 12) {
    (bytes, before) = (copy tree.pager.device.bytes, tree.records())
    tree.toggle(key)
    after = tree.records()
    kinds.extend(take_changes(edit tree))

    var writes = 0
    loop {
      var victim = started(FakeDevice { bytes, writes_left: writes })
      was_killed = {
        victim.toggle(key)
        false
      } catch io.Error(_) {
        true
      }

      if not was_killed { break }

      var survivor = recovered_despite_kills(FakeDevice { bytes: victim.pager.device.bytes })
      _ = survivor.check()
      if survivor.records() == before { survivor.toggle(key) }
      expect survivor.records() == after
      expect survivor.pager.device.loads.size == survivor.pager.device.page_reads
      writes += 1
    }
  }

  expect kinds == Set.of([:create, :put, :delete, :split, :grow, :borrow, :merge, :shrink])
}

test "a forged page with a good checksum never causes a panic or a hang" (
  page: u8,
  at: u8,
  byte: u8,
  is_hashed: Bool,
) {
  var tree = tree_of(shuffled(30, 13))
  for key in 0..10 { _ = tree.delete(key) }

  number = 1 + u32(page) % tree.pager.counters.page_count
  edit image = tree.pager.device.bytes[page_at(number)..][..tiny.page_size]
  image[at % image.size] = byte
  reseal(edit image, number, is_hashed)

  _ = tree.check() catch Damage(_) {}
  _ = tree.keys() catch Damage(_) { [] }
  var dropper = started(FakeDevice { bytes: tree.pager.device.bytes })
  _ = dropper.drop(Span { first: each(0, 13), last: each(17, 26) }) catch Damage(_)
      | DropStopped(_) {
    0
  }

  var mover = started(FakeDevice { bytes: tree.pager.device.bytes })
  for key in 0..40 {
    _ = mover.move(key, key * 7 % 45) catch Damage(_) {
      mover.start() catch Damage(_) { break }
      MoveResult.missing
    }
  }

  for key in numbers(0, 40) + numbers(0, 40) {
    tree.toggle(key) catch Damage(_) {
      tree.start() catch Damage(_) { return }
    }
  }
}

// A build that sealed pages with a CRC wrote this, and was killed as it put the key 8.
const older_file = """
  74776f62756620314000000004000000bdf51f75030000000400000002000000
  0d0000000700000000000000f138b1f301010000040000000300000004000000
  020000000d00000007000000000000000400000011b845cf0000000000000000
  0000000000000000a862e16e0000000000000000000000000000000000000000
  11b845cf01000400050000000000000002007635000006000000000000000200
  7636000007000000000000000200763700000800000000000000020076380000
  31050b5a02000000000000000000000000000000000000000000000000000000
  0000000000000000000000000000000000000000000000000000000000000000
  6eb4ccd301010200000000000000008001000000050000000000000004000000
  0000000000000000000000000000000000000000000000000000000000000000
  bbd0b29201000300020000000000000002007632000003000000000000000200
  7633000004000000000000000200763400000000000000000000000000000000
  31050b5a02000000000000000000000000000000000000000000000000000000
  0000000000000000000000000000000000000000000000000000000000000000
  6eb4ccd301010200000000000000008001000000050000000000000004000000
  0000000000000000000000000000000000000000000000000000000000000000
  11b845cf01000400050000000000000002007635000006000000000000000200
  7636000007000000000000000200763700000800000000000000020076380000
  """

fn started_older_file() -> TestTree {
  started(FakeDevice { bytes: codec.from_hex(older_file.replace("\n", "")) else panic("it's hex") })
}

test "a file from an older build is recovered, read and changed" {
  var tree = started_older_file()
  expect tree.records() == numbers(2, 9).map(key => (key, "v{key}"))

  // This takes the old free page, and leaves one old leaf as it is.
  tree.put(9, "v9")
  expect tree.check() == Census { levels: 2, records: 8, leaves: 3, branches: 1, free_pages: 0 }
  expect tree.records() == numbers(2, 10).map(key => (key, "v{key}"))
}

test "a file from an older build can be dropped from, even if that's killed" {
  var victim = started_older_file()
  victim.pager.device.writes_left = each(2..12)
  expect victim.drop(Span { first: 3, last: 7 }) fails io.Error(_)

  var tree = started(FakeDevice { bytes: victim.pager.device.bytes })
  expect tree.keys() == [2, 8] and tree.check().records == 2
}

test "a record in a file from an older build can be moved" {
  var tree = started_older_file()
  expect tree.move(2, 9) is :moved and tree.value_of(9) == "v2"
  expect tree.keys() == numbers(3, 10) and tree.check().records == 7
}
