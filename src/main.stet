// The twobuf command: its arguments, its output and its exit codes.
import cli
import io
import streams
import system
import ./buffer { Buffer }
import ./edits
import ./file_device { Access, FileDevice, Options }
import ./key_span { Span }
import ./pager { Damage, NoRoomForDrop, OutOfPageNumbers }
import ./shape { PageSize, Shape, ValueSize }
import ./sync_once
import ./tree { DropStopped, Next, Order, ValueTooLong }
import ./tree_file { FileTree }
import ./wording

// A run has at most two buffers.
claim before Buffer.new(_, _) { Buffer.new.calls.size < 2 }

// The file is read once for each load, by the function that traces it (traced.stet), and otherwise
// only for the header's records.
claim never uses Buffer.load except [pager.Pager.read]
claim never uses Fs.read except [FileDevice.read, io.read_stdin_chunk]

claim before FileDevice.read(_, _, _) inside pager.Pager.read,
  pager.Pager.new,
  pager.Pager.read_counters,
  pager.Pager.read_drop,
  pager.Pager.read_intent { not FileDevice.read called }

// Nothing is copied over the tree until the slots and the intent have been synced, and no intent is
// cleared as finished until the pages and the counters have. A commit or a recovery makes a sync of
// its own first, which covers all that the run wrote before it.
spec fn is_synced() -> Bool {
  FileDevice.request_sync returned _
    and after FileDevice.write returned _ { FileDevice.request_sync returned _ }
}

claim never uses Disk.write_at except [FileDevice.write, io.save_new]

claim before pager.Pager.install(_, _, _) inside pager.Pager.commit, pager.Pager.recover {
  is_synced()
}

claim before pager.Pager.clear(_, _, _) inside pager.Pager.commit,
    pager.Pager.recover,
    pager.Pager.undo_split {
  is_synced()
}

claim never uses FileDevice.defer_syncs except [run_batch]

// Keeps ordered records in a crash-safe file, using only two page buffers.
data Arguments {
  trace: Bool,           // report every buffer load and write on standard error
  wait: Duration = 10s,  // how long to wait for another command that's using the file
  command: Command,
}

type Command =
  | create(file: cli.File, Sizes)                      // make an empty file
  | put(file: cli.File, key: Int, value: cli.AnyText)  // add a record, or replace its value
  | get(file: cli.File, key: Int)                      // print a key's value
  | delete(file: cli.File, key: Int)                   // remove a record, if it's there
  | move(file: cli.File, key: Int, new_key: Int)       // give a record another key
  | drop(file: cli.File, Removal)                      // remove a range of records, all or none
  | batch(file: cli.File, Batch)                       // run put, delete, move and drop lines
  | scan(file: cli.File, Selection)                    // print records in key order
  | check(file: cli.File)                              // verify every page, and print totals
  | pages(file: cli.File)                              // print the nodes and the free pages

data Sizes {
  page_size: PageSize = 512,   // bytes in a page, and so in each buffer
  value_size: ValueSize = 32,  // bytes in the longest value
}

data Removal {
  from: Int?,     // the lowest key to remove
  to: Int?,       // the highest key to remove
  dry_run: Bool,  // only count the records
} where from is not none or to is not none, "give --from, --to or both"

data Batch {
  sync_once: Bool,  // faster, but a power cut before the end may damage the file
}

data Selection {
  from: Int?,        // the lowest key to print
  to: Int?,          // the highest key to print
  descending: Bool,  // start from the highest key
  limit: Size?,      // print at most this many
}

Arguments is cli.Cli { command as "COMMAND" }

Batch is cli.Cli

Sizes is cli.Cli {
  page_size as "--page-size BYTES"
  value_size as "--value-size BYTES"
}

Removal is cli.Cli {
  from as "--from KEY"
  to as "--to KEY"
}

Selection is cli.Cli {
  from as "--from KEY"
  to as "--to KEY"
  descending as "--reverse"
}

table Outcome | exit_code: u8 {
  not_found   | 1
  bad_input   | 2
  file_failed | 3
  damaged     | 4
}

data Refusal { outcome: Outcome, message: Text }

fn bad_input(message: Str) -> Refusal { Refusal { outcome: :bad_input, message } }

fn no_record(key: Int) -> Refusal {
  Refusal { outcome: :not_found, message: "no record has the key {key}" }
}

fn run(arguments: Arguments) {
  options = Options { is_tracing: arguments.trace, lock_wait: arguments.wait }
  match arguments.command {
    :create(file, sizes) => check_name(tree_file.create(file.path(), shape_of(sizes), options))
    :put(file, key, value) => {
      var tree = tree_file.open(file.path(), :write, options)
      put(edit tree, key, system.raw_name_bytes(value.text()))
      check_name(tree)
    }
    :get(file, key) => print_value(tree_file.open(file.path(), :read, options), key)
    :delete(file, key) => {
      var tree = tree_file.open(file.path(), :write, options)
      _ = tree.delete(key)
      check_name(tree)
    }
    :move(file, key, new_key) => {
      var tree = tree_file.open(file.path(), :write, options)
      move(edit tree, key, new_key)
      check_name(tree)
    }
    :drop(file, removal) => {
      access: Access = if removal.dry_run { :read } else { :write }
      run_drop(tree_file.open(file.path(), access, options), removal)
    }
    :batch(file, batch) => run_batch(tree_file.open(file.path(), :write, options), batch)
    :scan(file, selection) => print_records(tree_file.open(file.path(), :read, options), selection)
    :check(file) => print_census(tree_file.open(file.path(), :read, options))
    :pages(file) => print_pages(tree_file.open(file.path(), :read, options))
  }
}

fn check_name(tree: FileTree) { tree.pager.device.check_name() }

fn shape_of(sizes: Sizes) -> Shape {
  limit = shape.max_value_size(sizes.page_size)
  Shape.of(sizes.page_size, sizes.value_size) else fail bad_input(
    "with pages of {sizes.page_size} bytes, --value-size can be at most {limit}"
  )
}

fn put(edit tree: FileTree, key: Int, value: [u8]) {
  // A scan prints a record on each line.
  if value.has('\n') or value.has('\r') { fail bad_input("a value can't have a line break") }

  tree.put(key, value) catch ValueTooLong { limit } {
    fail bad_input("the value has {value.size} bytes, and this file allows {limit}")
  }
}

fn move(edit tree: FileTree, key: Int, new_key: Int) {
  match tree.move(key, new_key) {
    :moved => {}
    :missing => fail no_record(key)
    :taken => fail bad_input("a record already has the key {new_key}")
  }
}

fn range_of(from: Int?, to: Int?) -> Span {
  Span { first: from else Int.min_value(), last: to else Int.max_value() }
}

fn run_drop(take tree: FileTree, removal: Removal) {
  range = range_of(removal.from, removal.to)
  if removal.dry_run {
    io.write_stdout("would drop {tree.would_drop(range)}\n")
  } else {
    count = tree.drop(range)
    check_name(tree)
    io.write_stdout("dropped {count}\n")
  }
}

// This is far more than any value that fits in a page, and only keeps the line's memory bounded.
const max_line_bytes = 1 << 16

const byte_order_mark = "\u{feff}"

// Passes on each line of standard input, without its line break, once that has arrived. A pipe ends
// the same way whether its writer finished or died, so anything after the last one is refused.
fn each_whole_line<E>(handle: fn([u8]) fails E | Refusal | io.Error) {
  var lines = streams.LineReader.new_fail_fast(max_line_bytes)
  while lines.next(() => io.read_stdin_chunk()) {
    if not lines.line_with_ending().ends_with("\n") {
      fail bad_input("it's unfinished, since the input ended before its line break")
    }

    line = lines.line()
    handle(if lines.number == 1 { line.strip_prefix(byte_order_mark) else line } else { line })
  }
}

fn run_batch(take tree: FileTree, batch: Batch) {
  // Only --sync-once defers syncs.
  claim if not batch.sync_once { FileDevice.defer_syncs never called }
  claim never uses FileDevice.write except [sync_once.begin, run_lines]

  if batch.sync_once { sync_once.begin(edit tree) }
  run_lines(tree, batch)
}

// Prints "ok N" once the first N lines are durable, and stops at a line that it refuses or that
// fails.
fn run_lines(take tree: FileTree, batch: Batch) {
  // However it ends, it tries to sync everything that its lines wrote.
  claim never uses FileDevice.write except [apply, sync_once.finish]
  claim if batch.sync_once {
    (after apply returned _ { io.File.sync called }) and after apply failed { io.File.sync called }
  }

  var done = 0
  each_whole_line(line => {
    before = tree.pager.counters
    apply(edit tree, line)
    done += 1
    if not batch.sync_once {
      // Among lines that write nothing, a stat is the cheaper check.
      if tree.pager.counters == before {
        check_name(tree)
      } else {
        tree.pager.device.check_name_by_path()
      }

      acknowledge(done)
    }
  }) catch failure {
    end_batch(edit tree, batch, done)
    match failure {
      Refusal(refusal) => fail bad_line(done + 1, refusal.message)
      streams.LineTooLong(_) => fail bad_line(done + 1, "it's too long")
      else => fail failure
    }
  }

  end_batch(edit tree, batch, done)
}

fn acknowledge(lines: Int) { io.write_stdout("ok {lines}\n") }

fn end_batch(edit tree: FileTree, batch: Batch, lines: Int) {
  if batch.sync_once { sync_once.finish(edit tree) }
  check_name(tree)
  if batch.sync_once { acknowledge(lines) }
}

fn bad_line(number: Int, message: Str) -> Refusal { bad_input("line {number}: {message}") }

fn apply(edit tree: FileTree, line: [u8]) {
  match edits.parse(line) {
    some(:put(key, value)) => put(edit tree, key, value)
    some(:delete(key)) => _ = tree.delete(key)
    some(:move(key, new_key)) => move(edit tree, key, new_key)
    some(:drop(range)) => _ = tree.drop(range)
    none => fail bad_input("expected put KEY VALUE, delete KEY, drop FROM TO or move KEY NEW_KEY")
  }
}

fn print_value(take tree: FileTree, key: Int) {
  if not tree.get(key, value => io.write_stdout(concat([value, "\n"]))) { fail no_record(key) }
}

fn print_records(take tree: FileTree, selection: Selection) {
  if selection.limit == 0 { return }

  range = range_of(selection.from, selection.to)
  order: Order = if selection.descending { :descending } else { :ascending }
  var printed = 0
  io.with_stdout(add => tree.scan(range, order, (key, value) => {
    add(concat(["{key} ", value, "\n"]))
    printed += 1
    if selection.limit == printed { Next.stop } else { Next.go_on }
  }))
}

fn print_census(take tree: FileTree) {
  census = tree.check()
  io.write_stdout("""
    records: {census.records}
    levels: {census.levels}
    leaves: {census.leaves}
    branches: {census.branches}
    free pages: {census.free_pages}
    page size: {tree.pager.shape.page_size}
    value size: {tree.pager.shape.value_size}

    """)
}

fn print_pages(take tree: FileTree) {
  io.with_stdout(add => tree.each_page(page => {
    add("page {page.number} ({wording.page_summary(page)})")
    for index in 0..page.count { add(entry_text(page, index)) }
    add("\n")
  }))
}

// A branch shows its children in brackets, between the keys that separate them.
fn entry_text(node: Buffer, index: Int) -> Text {
  if node.is_leaf() { return " {node.key(index)}" }
  if index == 0 { " [{node.child(0)}]" } else { " {node.key(index)} [{node.child(index)}]" }
}

fn report(outcome: Outcome, message: Str) -> u8 {
  io.report(outcome.exit_code, "twobuf: {system.unquoted_line(message)}")
}

fn main() -> u8 {
  arguments = cli.read<Arguments>("twobuf") catch e { return cli.report(e) }
  run(arguments) catch failure {
    return match failure {
      Refusal(refusal) => report(refusal.outcome, refusal.message)
      io.Error(error) => report(:file_failed, error.unquoted())
      OutOfPageNumbers(_) => report(:file_failed, "the file has as many pages as it can number")
      NoRoomForDrop(_) =>
        report(:file_failed, "an older build made this file, and left no room in it for a drop")
      Damage(damage) =>
        report(if damage is :unreadable(_) { :file_failed } else { :damaged }, "{damage}")
      DropStopped { cause } =>
        report(:damaged, "{cause}, so a drop was stopped and may be partly done")
    }
  }

  0
}
