// A command is killed, loses its power, or has a write or a sync fail.
import server/scenarios {
  CommandResult, check_all_or_nothing, power_loss, read_file_bytes, run_command,
}
import ../helpers { numbers }
import ../main { Writer, on_empty_disk, output, puts_of, with_log }

// Each kind of change, and the number of records that leads to it.
table Change | records: Int | arguments: Str {
  replace    | 2            | "put log 2 new"
  grow       | 4            | "put log 5 v5"
  split      | 6            | "put log 7 v7"
  borrow     | 5            | "delete log 1"
  merge      | 7            | "delete log 1"
}

test "whatever fails, a command happens completely or not at all" (change: Change) with scenarios {
  with_log(change.records, () => check_all_or_nothing(change.arguments, reads: ["scan log"]))
}

test "whatever fails, a drop happens completely or not at all" with scenarios {
  with_log(11, () => check_all_or_nothing("drop log --from 2 --to 8", reads: ["scan log"]))
}

test "whatever fails, a move happens completely or not at all" with scenarios {
  with_log(8, () => check_all_or_nothing("move log 1 20", reads: ["scan log"]))
}

test "whatever fails, a new file is either missing or usable" with scenarios {
  on_empty_disk(() => {
    created = simulate(() => run_command("create log"))
    if read_file_bytes("log") is none {
      expect created.exit_code != 0 and output("create log") == ""
    }

    expect output("put log 1 a") == ""
    power_loss()
    expect output("scan log") == "1 a\n"
  })
}

test "whatever fails, a batch keeps each line that it acknowledged" with scenarios {
  input = "put 5 v5\ndelete 1\ndelete 2\n" + each("", "delete 3")
  with_log(4, () => {
    result = simulate(() => run_command("batch log", input))
    states = ["1 2 3 4", "1 2 3 4 5", "2 3 4 5", "3 4 5"]
    keys = output("scan log").lines().map(line => line.cut(' ').0).join(" ")
    expect states[result.stdout.lines().size..].first_items(2).has(keys)
    expect output("check log").starts_with("records: ")
  })
}

test "whatever fails, a batch's drop is whole, and spares the put after it" with scenarios {
  with_log(8, () => {
    result = simulate(() => run_command("batch log", input: "drop 2 7\nput 4 new\n"))
    states = ["1 2 3 4 5 6 7 8", "1 8", "1 4 8"]
    keys = output("scan log").lines().map(line => line.cut(' ').0).join(" ")
    expect states[result.stdout.lines().size..].first_items(2).has(keys)
    expect output("check log").starts_with("records: ")
  })
}

// Runs a command whose syncs all fail, once this many have worked.
fn run_with_syncs(count: Int, arguments: Str, input: Str) -> CommandResult {
  scenarios.main_host().edit_disk((edit disk) => disk.syncs_before_failure = count)
  result = run_command(arguments, input)
  scenarios.main_host().edit_disk((edit disk) => disk.syncs_before_failure = none)
  result
}

fn drop_cache() {
  scenarios.main_host().edit_disk((edit disk) => disk.drop_cache())
}

test "a batch that's repeated after a failed sync is durable" with scenarios {
  with_log(1, () => {
    input = "put 1 new\nput 2 b\n"
    result = run_with_syncs(each(0..6), "batch log --sync-once", input)
    expect (result.exit_code, result.stdout) is (3, "") | (0, "ok 2\n")
    expect run_command("batch log", input) == CommandResult { stdout: "ok 1\nok 2\n" }
    drop_cache()
    expect output("scan log") == "1 new\n2 b\n"
  })
}

// With 40 records in pages of 512 bytes, these change old blocks of the disk and add new ones.
fn bulk_lines() -> Text {
  "put 2 new\ndelete 3\ndrop 12 30\n" + puts_of(numbers(100, 500))
}

test "after any failed sync, the first writer to succeed leaves every record durable"
    with scenarios {
  set_time_limit(120s)
  (syncs, writer) = (each(0..8), each(Writer.all))
  on_empty_disk(() => {
    expect output("create log") == ""
    expect run_command("batch log", puts_of(numbers(1, 41))).exit_code == 0
    bulk = run_with_syncs(syncs, "batch log --sync-once", bulk_lines())
    expect bulk.exit_code == 0 or syncs < 7  // So no sync was left out.

    // A reader may come between, or a writer whose own sync fails.
    (between, more_syncs) = each(("scan log", 9), ("delete log 0", 0), ("delete log 0", 2), ("", 0))
    if between != "" { _ = run_with_syncs(more_syncs, between, "") }

    expect run_command(writer.arguments, "put 5 x\n").exit_code == 0
    records = output("scan log")
    drop_cache()
    expect output("scan log") == records
    power_loss()
    expect output("scan log") == records and output("check log").starts_with("records: ")
  })
}
