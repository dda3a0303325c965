// The twobuf command: its arguments, its output and its exit codes.
part batch

import cli
import io
import streams
import system
import ./buffer { Buffer }
import ./edits { Edit }
import ./file_device { FileDevice, Options }
import ./file_name
import ./key_span { Span }
import ./pager { Damage, NoRoomForDrop, OutOfPageNumbers }
import ./shape { PageSize, Shape, ValueSize }
import ./sync_once
import ./tree { DropStopped, Next, Order, ValueTooLong }
import ./tree_file { FileTree }
import ./wording

// A run has at most two buffers.
claim before Buffer.new(_, _) { Buffer.new.calls.size < 2 }

// The file is read once for each load, by the function that traces it (traced.stet), and otherwise
// only for the header's records.
claim never uses Buffer.load except [pager.Pager.read]
claim never uses Fs.read except [FileDevice.read, io.read_stdin_chunk]

claim before FileDevice.read(_, _, _) inside pager.Pager.read,
  pager.Pager.new,
  pager.Pager.read_counters,
  pager.Pager.read_drop,
  pager.Pager.read_intent { not FileDevice.read called }

// Nothing is copied over the tree until the slots and the intent have been synced, and no intent is
// cleared as finished until the pages and the counters have. A commit or a recovery makes a sync of
// its own first, which covers all that the run wrote before it.
spec fn is_synced() -> Bool {
  FileDevice.request_sync returned _
    and after FileDevice.write returned _ { FileDevice.request_sync returned _ }
}

claim never uses Disk.write_at except [FileDevice.write, io.save_new]

claim before pager.Pager.install(_, _, _) inside pager.Pager.commit, pager.Pager.recover {
  is_synced()
}

claim before pager.Pager.clear(_, _, _) inside pager.Pager.commit,
    pager.Pager.recover,
    pager.Pager.undo_split {
  is_synced()
}

claim never uses FileDevice.defer_syncs except [run_batch]

// A command can only change records by way of `write`, which checks the file's name.
claim never uses FileDevice.write except [write, tree_file.create, tree_file.open]

// Keeps ordered records in a crash-safe file, using only two page buffers.
data Arguments {
  trace: Bool,           // report every buffer load and write on standard error
  wait: Duration = 10s,  // how long to wait for another command that's using the file
  command: Command,
}

type Command =
  | create(file: cli.File, Sizes)                      // make an empty file
  | put(file: cli.File, key: Int, value: cli.AnyText)  // add a record, or replace its value
  | get(file: cli.File, key: Int)                      // print a key's value
  | delete(file: cli.File, key: Int)                   // remove a record, if it's there
  | move(file: cli.File, key: Int, new_key: Int)       // give a record another key
  | drop(file: cli.File, Removal)                      // remove a range of records, all or none
  | batch(file: cli.File, Batch)                       // run put, delete, move and drop lines
  | scan(file: cli.File, Selection)                    // print records in key order
  | check(file: cli.File)                              // verify every page, and print totals
  | pages(file: cli.File)                              // print the nodes and the free pages

data Sizes {
  page_size: PageSize = 512,   // bytes in a page, and so in each buffer
  value_size: ValueSize = 32,  // bytes in the longest value
}

data Removal {
  from: Int?,     // the lowest key to remove
  to: Int?,       // the highest key to remove
  dry_run: Bool,  // only count the records
} where from is not none or to is not none, "give --from, --to or both"

data Batch {
  sync_once: Bool,  // faster, but a power cut before the end may damage the file
}

data Selection {
  from: Int?,        // the lowest key to print
  to: Int?,          // the highest key to print
  descending: Bool,  // start from the highest key
  limit: Size?,      // print at most this many
}

Arguments is cli.Cli { command as "COMMAND" }

Batch is cli.Cli

Sizes is cli.Cli {
  page_size as "--page-size BYTES"
  value_size as "--value-size BYTES"
}

Removal is cli.Cli {
  from as "--from KEY"
  to as "--to KEY"
}

Selection is cli.Cli {
  from as "--from KEY"
  to as "--to KEY"
  descending as "--reverse"
}

table Outcome | exit_code: u8 {
  not_found   | 1
  bad_input   | 2
  file_failed | 3
  damaged     | 4
}

data Refusal { outcome: Outcome, message: Text }

fn bad_input(message: Str) -> Refusal { Refusal { outcome: :bad_input, message } }
fn file_failed(message: Str) -> Refusal { Refusal { outcome: :file_failed, message } }
fn damaged(message: Str) -> Refusal { Refusal { outcome: :damaged, message } }

fn no_record(key: Int) -> Refusal {
  Refusal { outcome: :not_found, message: "no record has the key {key}" }
}

fn run(arguments: Arguments) {
  options = Options { is_tracing: arguments.trace, lock_wait: arguments.wait }
  match arguments.command {
    :create(file, sizes) => _ = tree_file.create(file.path(), shape_of(sizes), options)
    :put(file, key, value) => {
      bytes = system.raw_name_bytes(value.text())
      write(file, options, :one(:put(key, bytes)))
    }
    :get(file, key) => print_value(tree_file.open(file.path(), :read, options), key)
    :delete(file, key) => write(file, options, :one(:delete(key)))
    :move(file, key, new_key) => write(file, options, :one(:move(key, new_key)))
    :drop(file, removal) => {
      range = range_of(removal.from, removal.to)
      if removal.dry_run {
        print_would_drop(tree_file.open(file.path(), :read, options), range)
      } else {
        write(file, options, :one(:drop(range)))
      }
    }
    :batch(file, batch) => write(file, options, :batch(batch))
    :scan(file, selection) => print_records(tree_file.open(file.path(), :read, options), selection)
    :check(file) => print_census(tree_file.open(file.path(), :read, options))
    :pages(file) => print_pages(tree_file.open(file.path(), :read, options))
  }
}

fn shape_of(sizes: Sizes) -> Shape {
  limit = shape.max_value_size(sizes.page_size)
  Shape.of(sizes.page_size, sizes.value_size) else fail bad_input(
    "with pages of {sizes.page_size} bytes, --value-size can be at most {limit}"
  )
}

type Job = one(Edit) | batch(Batch)

// What a writer has left to say. A batch that's stopped may still have lines to acknowledge.
data Reply { acknowledgement: Text = "", refusal: Refusal? = none }

// Does the job, and replies only if the file still has the name that the user gave.
fn write(file: cli.File, options: Options, job: Job) {
  var tree = tree_file.open(file.path(), :write, options)
  reply = match job {
    :one(change) => Reply { acknowledgement: apply(edit tree, change) }
    :batch(batch) => run_batch(edit tree, batch)
  }

  file_name.check(tree.pager.device)
  if not reply.acknowledgement.is_empty() { io.write_stdout(reply.acknowledgement) }
  if reply.refusal is some(refusal) { fail refusal }
}

// Returns what a command prints for this change.
fn apply(edit tree: FileTree, change: Edit) -> Text {
  match change {
    :put(key, value) => put(edit tree, key, value)
    :delete(key) => _ = tree.delete(key)
    :move(key, new_key) => move(edit tree, key, new_key)
    :drop(range) => return "dropped {tree.drop(range)}\n"
  }

  ""
}

fn put(edit tree: FileTree, key: Int, value: [u8]) {
  // A scan prints a record on each line.
  if value.has('\n') or value.has('\r') { fail bad_input("a value can't have a line break") }

  tree.put(key, value) catch ValueTooLong { limit } {
    fail bad_input("the value has {value.size} bytes, and this file allows {limit}")
  }
}

fn move(edit tree: FileTree, key: Int, new_key: Int) {
  match tree.move(key, new_key) {
    :moved => {}
    :missing => fail no_record(key)
    :taken => fail bad_input("a record already has the key {new_key}")
  }
}

fn range_of(from: Int?, to: Int?) -> Span {
  Span { first: from else Int.min_value(), last: to else Int.max_value() }
}

fn print_value(take tree: FileTree, key: Int) {
  if not tree.get(key, value => io.write_stdout(concat([value, "\n"]))) { fail no_record(key) }
}

fn print_would_drop(take tree: FileTree, range: Span) {
  io.write_stdout("would drop {tree.would_drop(range)}\n")
}

fn print_records(take tree: FileTree, selection: Selection) {
  if selection.limit == 0 { return }

  range = range_of(selection.from, selection.to)
  order: Order = if selection.descending { :descending } else { :ascending }
  var printed = 0
  io.with_stdout(add => tree.scan(range, order, (key, value) => {
    add(concat(["{key} ", value, "\n"]))
    printed += 1
    if selection.limit == printed { Next.stop } else { Next.go_on }
  }))
}

fn print_census(take tree: FileTree) {
  census = tree.check()
  io.write_stdout("""
    records: {census.records}
    levels: {census.levels}
    leaves: {census.leaves}
    branches: {census.branches}
    free pages: {census.free_pages}
    page size: {tree.pager.shape.page_size}
    value size: {tree.pager.shape.value_size}

    """)
}

fn print_pages(take tree: FileTree) {
  io.with_stdout(add => tree.each_page(page => {
    add("page {page.number} ({wording.page_summary(page)})")
    for index in 0..page.count { add(entry_text(page, index)) }
    add("\n")
  }))
}

// A branch shows its children in brackets, between the keys that separate them.
fn entry_text(node: Buffer, index: Int) -> Text {
  if node.is_leaf() { return " {node.key(index)}" }
  if index == 0 { " [{node.child(0)}]" } else { " {node.key(index)} [{node.child(index)}]" }
}

// Does the work, and says why it stopped if it failed.
fn refusal_from(
  work: fn() fails Refusal | io.Error | OutOfPageNumbers | NoRoomForDrop | Damage | DropStopped,
) -> Refusal? {
  work() catch failure {
    return match failure {
      Refusal(refusal) => refusal
      io.Error(error) => file_failed(error.unquoted())
      OutOfPageNumbers(_) => file_failed("the file has as many pages as it can number")
      NoRoomForDrop(_) =>
        file_failed("an older build made this file, and left no room in it for a drop")
      Damage(damage) => if damage is :unreadable(_) {
        file_failed("{damage}")
      } else {
        damaged("{damage}")
      }
      DropStopped { cause } => damaged("{cause}, so a drop was stopped and may be partly done")
    }
  }

  none
}

fn main() -> u8 {
  arguments = cli.read<Arguments>("twobuf") catch e { return cli.report(e) }
  refusal = refusal_from(() => run(arguments)) else return 0
  io.report(refusal.outcome.exit_code, "twobuf: {system.unquoted_line(refusal.message)}")
}
