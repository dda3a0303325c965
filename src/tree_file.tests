// The helpers for disk_tests/, which has a file for each topic, and a test that mixes their faults.
import io
import random
import system { FakeDisk }
import ./fake_device { tiny }
import ./helpers { keys_of, numbers, records_in }
import ./key_span { Span }
import ./sync_once

with Fs, Disk, FileInfo, FileControl = FakeDisk.new()

// Puts each key that's missing, and deletes each one that's there.
pub fn toggle(keys: [Int], edit committed: Int, options: Options = Options {}) {
  var tree = open("log", :write, options)
  for key in keys {
    if not tree.delete(key) { tree.put(key, "{key}") }
    committed += 1
  }
}

pub fn keys_after(toggled: [Int]) -> List<Int> {
  Set.of(toggled).keys().filter(key => toggled.count(other => other == key) % 2 == 1).sorted()
}

// These grow the root, split, borrow, merge, shrink the root, and then use a free page again.
pub const toggles: List<Int> = [1, 2, 3, 4, 5, 6, 7, 3, 1, 2, 4, 5, 8, 9, 10]

pub fn checked_records() -> List<(Int, Text)> {
  var tree = open("log", :read)
  _ = tree.check()
  records_in(edit tree)
}

pub fn checked_keys() -> List<Int> { keys_of(checked_records()) }

// Dropping this from the keys 1 to 16 trims, frees and refills leaves, and lowers the root.
pub const doomed = Span { first: 2, last: 14 }
pub const all_keys = numbers(1, 17)

pub fn create_with_all_keys() {
  var tree = create("log", tiny)
  for key in all_keys { tree.put(key, "") }
}

// With the keys 1 to 8, these merge, split, borrow, stay in a leaf and undo the move before.
pub const moves: List<(Int, Int)> = [
  (1, 20),
  (20, 1),
  (5, 21),
  (21, 22),
  (22, 21),
  (6, 0),
  (0, 30),
  (3, 31),
]

pub fn create_for_moves() {
  var tree = create("log", tiny)
  for key in 1..=8 { tree.put(key, "{key}") }
}

pub fn make_moves(edit committed: Int, options: Options = Options {}) {
  var tree = open("log", :write, options)
  for (key, new_key) in moves[committed..] {
    result = tree.move(key, new_key)
    expect result is :moved
    committed += 1
  }
}

pub fn records_after_moves(count: Int) -> List<(Int, Text)> {
  var records = List.filled_by(8, i => (i + 1, "{i + 1}"))
  for (key, new_key) in moves.first_items(count) {
    for edit record in records {
      if record.0 == key { record.0 = new_key }
    }
  }

  records.sorted()
}

pub shared type FakeStderr { pub printed: Text = "" }

pub FakeStderr is Stderr {
  fn write(edit self, bytes: [u8]) -> Stderr.write {
    @printed.add(bytes.utf8_lossy())
    :done
  }
}

fn toggled(keys: [Int], key: Int) -> List<Int> {
  if keys.has(key) { keys.filter(other => other != key) } else { (keys + [key].list()).sorted() }
}

// Opens the file and makes some changes. `states` has the keys that it may then be found with.
fn write_some(
  edit rng: random.Rng,
  edit states: List<List<Int>>,
  edit is_at_risk: Bool,
  may_defer: Bool,
) {
  var tree = open("log", :write)
  is_at_risk = false
  keys = keys_of(records_in(edit tree))
  expect states.has(keys)
  states = [keys]
  if may_defer and rng.below(3) == 0 {
    is_at_risk = true
    sync_once.begin(edit tree)
  }

  for _ in 0..rng.below(if is_at_risk { 40 } else { 8 }) {
    key = rng.below(200)
    if rng.below(20) == 0 {
      range = Span { first: key, last: key + 20 }
      states.push(states[0].filter(other => not range.has(other)))
      _ = tree.drop(range)
    } else {
      states.push(toggled(states[0], key))
      if not tree.delete(key) { tree.put(key, "") }
    }

    _ = states.remove(0)
  }

  // A batch that doesn't resume its syncs has been killed.
  if is_at_risk and rng.below(4) > 0 {
    sync_once.finish(edit tree)
    is_at_risk = false
  }
}

test "failed syncs, full disks, kills and power cuts in any order lose nothing" (seed: u32) {
  set_time_limit(120s)
  var rng = random.new(seed), states: List<List<Int>> = [[]], is_at_risk = false
  shape = if seed % 2 == 0 { tiny } else { Shape { page_size: 1500, value_size: 350 } }
  _ = create("log", shape)
  Disk.garbles_torn_writes = true
  for _ in 0..30 {
    fault = rng.below(7)
    match fault {
      0 => Disk.syncs_before_failure = rng.below(8)
      1 => Disk.failing_changes = [rng.below(60), rng.below(20)]
      2 => Disk.max_file_size = max(0, Disk.files["log"].size - rng.below(3) * shape.page_size)
      3 => Disk.write_errors_one_in = 12
      4 if not is_at_risk => Disk.power_loss_after = rng.below(40)
      else => {}
    }

    // A power cut may damage a file whose syncs are deferred, so the two aren't tried together.
    write_some(edit rng, edit states, edit is_at_risk, may_defer: fault != 4) catch io.Error(_) {}
    if fault == 4 and not is_at_risk { Disk.restart(rng.below(100)) }
    Disk.power_loss_after = -1
    (Disk.syncs_before_failure, Disk.failing_changes) = (none, [])
    (Disk.max_file_size, Disk.write_errors_one_in) = (1 << 30, 0)

    if not is_at_risk and rng.below(3) == 0 { Disk.drop_cache() }
    if not is_at_risk and rng.below(3) == 0 { Disk.restart(rng.below(100)) }
    if rng.below(3) == 0 {
      Disk.fullness = if rng.below(2) == 0 { :full } else { :not_full }
      expect states.has(checked_keys())
      Disk.fullness = :not_full
    }
  }
}
