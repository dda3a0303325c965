// Running the lines of standard input. A batch stops at a line that it refuses or that fails.
part of main

fn run_batch(edit tree: FileTree, batch: Batch) -> Reply {
  // Only --sync-once defers syncs.
  claim if not batch.sync_once { FileDevice.defer_syncs never called }

  if batch.sync_once { run_syncing_once(edit tree) } else { run_syncing_each(edit tree) }
}

fn run_syncing_each(edit tree: FileTree) -> Reply {
  claim never uses FileDevice.write except [run_line]

  refusal = refusal_from(() => each_whole_line((number, line) => {
    file_name.check_after(edit tree, (edit same_tree) => run_line(edit same_tree, line))
    io.write_stdout(ok(number))
  }))

  Reply { refusal }
}

fn run_syncing_once(edit tree: FileTree) -> Reply {
  // However its lines end, it tries to sync everything that they wrote.
  claim never uses FileDevice.write except [sync_once.begin, run_line, sync_once.finish]
  claim after run_line returned _ { io.File.sync called }
  claim after run_line failed { io.File.sync called }

  sync_once.begin(edit tree)
  var done = 0
  refusal = refusal_from(() => each_whole_line((number, line) => {
    run_line(edit tree, line)
    done = number
  }))

  sync_once.finish(edit tree)
  Reply { acknowledgement: ok(done), refusal }
}

// Says that this many lines are durable.
fn ok(lines: Int) -> Text { "ok {lines}\n" }

fn run_line(edit tree: FileTree, line: [u8]) {
  change = edits.parse(line)
    else fail bad_input("expected put KEY VALUE, delete KEY, drop FROM TO or move KEY NEW_KEY")

  _ = apply(edit tree, change)
}

// This is far more than any value that fits in a page, and only keeps the line's memory bounded.
const max_line_bytes = 1 << 16

const byte_order_mark = "\u{feff}"

// Passes on each line of standard input with its number, once its line break has arrived. A pipe
// ends the same way whether its writer finished or died, so anything after the last one is refused.
fn each_whole_line<E>(handle: fn(Int, [u8]) fails E | Refusal | io.Error) {
  var lines = streams.LineReader.new_fail_fast(max_line_bytes), number = 1
  {
    while lines.next(() => io.read_stdin_chunk()) {
      if not lines.line_with_ending().ends_with("\n") {
        fail bad_input("it's unfinished, since the input ended before its line break")
      }

      line = lines.line()
      handle(number, if number == 1 { line.strip_prefix(byte_order_mark) else line } else { line })
      number += 1
    }
  } catch failure {
    match failure {
      Refusal(refusal) => fail bad_line(number, refusal.message)
      streams.LineTooLong(_) => fail bad_line(number, "it's too long")
      else => fail failure
    }
  }
}

fn bad_line(number: Int, message: Str) -> Refusal { bad_input("line {number}: {message}") }
