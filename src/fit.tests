// What each operation does about a node that's forged or out of date.
import random
import ./fake_device { FakeDevice, tiny }
import ./helpers { numbers, outdate_page }

// The root is over two branches, and the second is over the leaves that start at 50, 70 and 90.
fn tall_tree() -> (TestTree, PageNumber, PageNumber) {
  var tree = tree_of(numbers(1, 13).map(key => 10 * key))
  tree.load(tree.pager.counters.root)
  branch = tree.node.child(1)
  tree.load(branch)
  leaf = tree.node.child(0)
  (tree, branch, leaf)
}

test "a leaf with a key outside its span stops all but a lookup" {
  var (tree, _, leaf) = tall_tree()
  tree.forge(leaf, (edit node) => node.set_key(0, 45))
  expect tree.value_of(60) == "60"
  expect tree.keys() fails Damage.page(leaf)
  expect tree.check() fails Damage.page(leaf)
  expect tree.make(each(:put(61), :delete(60), :move(60, 61))) fails Damage.page(leaf)
}

test "a branch that starts too late stops a change and a check, but no reader" {
  var (tree, branch, _) = tall_tree()
  tree.forge(branch, (edit node) => node.set_key(0, 55))
  expect tree.value_of(50) == "50" and tree.keys() == numbers(1, 13).map(key => 10 * key)
  expect tree.check() fails Damage.page(branch)
  expect tree.make(each(:put(61), :delete(60), :move(60, 61))) fails Damage.page(branch)
}

test "a drop removes nothing if a branch in its range starts at the wrong key" {
  var tree = tree_of(numbers(1, 13).map(key => 10 * key))
  tree.load(tree.pager.counters.root)
  branch = tree.node.child(1)
  tree.forge(branch, (edit node) => node.set_key(0, node.key(0) + 1))
  expect tree.drop(Span { first: 20, last: 110 }) fails Damage.page(branch)
  expect tree.keys().size == 12
}

test "a node that an out-of-date free list leads to isn't freed, and its records stay readable" {
  // Page 2 is the leaf that starts at the key 3, and either change would free it.
  var tree = tree_of(numbers(1, 9))
  counters = header.encode_counters(header.Counters { ..tree.pager.counters, first_free: 2 })
  tree.pager.device.bytes[header.counters_at..header.intent_at].copy_from(counters)
  tree.start()
  expect tree.make(each(:delete(1), :drop(Span { first: 3, last: 4 }))) fails _
  expect started(tree.pager.device).keys() == numbers(1, 9)
}

test "a page that has gone back to an old image costs a drop no other record" (seed: u8) {
  keys = shuffled(60, seed)
  (earlier, sound) = (tree_of(keys[..each(10, 25)]).pager, tree_of(keys).pager.device.bytes)
  range = Span { first: seed % 30, last: seed % 30 + each(3, 20) }
  for number in 1..=Int(earlier.counters.page_count) {
    var tree = started(FakeDevice { bytes: sound })
    outdate_page(edit tree.pager.device.bytes, number, earlier.device.bytes)
    readable = outside(range, tree.readable_records(60))
    _ = tree.drop(range) catch Damage(_) | DropStopped(_) { 0 }

    after = started(tree.pager.device).readable_records(60)
    expect readable.all(record => after.has(record))
  }
}

test "a page that has gone back to an old image costs a move no other record" (seed: u8) {
  keys = shuffled(60, seed).map(i => 2 * i)
  (earlier, sound) = (tree_of(keys[..each(10, 25)]).pager, tree_of(keys).pager.device.bytes)
  (key, new_key) = (keys[0], keys[1] + 1)
  for number in 1..=Int(earlier.counters.page_count) {
    var tree = started(FakeDevice { bytes: sound })
    outdate_page(edit tree.pager.device.bytes, number, earlier.device.bytes)
    readable = outside(Span { first: key, last: key }, tree.readable_records(120))
    _ = tree.move(key, new_key) catch Damage(_) { MoveResult.missing }

    after = started(tree.pager.device).readable_records(120)
    expect readable.all(record => after.has(record))
  }
}

// Of eight changes, about `puts` are puts.
fn draw_change(edit rng: random.Rng, puts: Int) -> AnyChange {
  key = rng.below(48)
  if rng.below(8) < puts { return :put(key) }
  match rng.below(6) {
    0 => :drop(Span { first: key, last: key + rng.below(9) })
    1 => :move(key, rng.below(48))
    else => :delete(key)
  }
}

fn AnyChange.is_about(self, key: Int) -> Bool {
  match self {
    :put(changed) | :delete(changed) | :move(changed, _) => key == changed
    :drop(range) => range.has(key)
  }
}

// The keys below 48 that a scan can reach, in a file that may be damaged.
fn Tree.scannable_keys(edit self) -> List<Int> {
  numbers(0, 48).flat_map(key => @keys(Span { first: key, last: key }) catch Damage(_) { [] })
}

// The file's bytes after each change, as it grows, shrinks and grows again.
fn history(edit rng: random.Rng) -> List<List<u8>> {
  var tree = tree_of([]), files = List<List<u8>>()
  for puts in [7, 2, 5] {
    for _ in 0..20 + rng.below(40) {
      tree.make(draw_change(edit rng, puts))
      files.push(tree.pager.device.bytes)
    }
  }

  files
}

// Makes changes to a damaged file. Each may fail, but has to leave all other records as they read.
fn expect_changes_to_spare_others(bytes: [u8], edit rng: random.Rng) {
  var tree = started(FakeDevice { bytes })
  var found = tree.readable_records(48), scanned = tree.scannable_keys()
  puts = rng.below(8)
  for _ in 0..25 {
    change = draw_change(edit rng, puts)
    tree.make(change) catch Damage(_) | DropStopped(_) {}

    tree = started(FakeDevice { bytes: tree.pager.device.bytes })
    found_before = replace(edit found, tree.readable_records(48))
    scanned_before = replace(edit scanned, tree.scannable_keys())
    expect found_before.all(record => change.is_about(record.0) or found.has(record))
    expect scanned_before.all(key => change.is_about(key) or scanned.has(key))
  }
}

test "whichever page is out of date, no change costs another record" (seed: u16) {
  set_time_limit(120s)
  var rng = random.new(seed), files = history(edit rng)
  latest = files.pop() else panic("a history has changes")

  // The first block has the counters.
  for at in 0..latest.size by tiny.page_size {
    earlier = files[rng.below(files.size)].slice(at, at + tiny.page_size) else continue
    var bytes = copy latest
    bytes[at..][..tiny.page_size].copy_from(earlier)
    if bytes != latest { expect_changes_to_spare_others(bytes, edit rng) }
  }
}
