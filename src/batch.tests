// How a batch reads and acknowledges its lines.
import sim
import server/scenarios { CommandResult, power_loss, read_file_bytes, run_command }

test "a batch acknowledges each line, or all of them at the end" with scenarios {
  (option, acknowledged) = each(("", "ok 1\nok 2\nok 3\n"), (" --sync-once", "ok 3\n"))
  with_log(2, () => {
    expect run_command("batch log{option}", input: "put 3 a b\r\ndelete 1\nput 4\n")
      == CommandResult { stdout: acknowledged }
    power_loss()
    expect output("scan log") == "2 v2\n3 a b\n4 \n"
  })
}

test "a batch stops at a bad line, and keeps the ones before it" with scenarios {
  option = each("", " --sync-once")
  long_line = "x".repeat(70_000)
  (line, message) = each(
    ("get 1", "expected put KEY VALUE, delete KEY, drop FROM TO or move KEY NEW_KEY"),
    ("put 2 12345", "the value has 5 bytes, and this file allows 4"),
    (long_line[..], "it's too long"),
  )
  with_log(0, () => {
    expect run_command("batch log{option}", input: "put 1 a\n{line}\nput 3 c\n")
      == CommandResult { ..refused(2, "line 2: {message}"), stdout: "ok 1\n" }
    power_loss()
    expect output("scan log") == "1 a\n"
  })
}

test "a batch that syncs once and changes no record leaves every byte as it was" with scenarios {
  with_log(6, () => {
    before = read_file_bytes("log")
    expect run_command("batch log --sync-once", "put 1 v1\ndrop 8 9\nmove 1 2\n").stdout == "ok 2\n"
    expect read_file_bytes("log") == before
  })
}

fn unfinished(line_number: Int, stdout: Str) -> CommandResult {
  message = "line {line_number}: it's unfinished, since the input ended before its line break"
  CommandResult { ..refused(2, message), stdout }
}

test "a batch refuses the half of a line that a dead feeder leaves" with scenarios {
  on_empty_disk(() => {
    (batch, sync_once) = ("batch pulse.db", "batch pulse.db --sync-once")
    expect output("create pulse.db") == ""
    expect run_command(batch, input: "put 17 keep\nput 1700000060 pulse 74\n")
      == CommandResult { stdout: "ok 1\nok 2\n" }

    expect run_command(batch, input: "delete 17") == unfinished(1, "")
    expect run_command(batch, input: "put 5\nput 1700000120 pulse 69\r\nput 1700000060 pulse 7")
      == unfinished(3, "ok 1\nok 2\n")
    expect run_command(sync_once, input: "put 1700000180 pulse 72\nput 1702369")
      == unfinished(2, "ok 1\n")
    expect run_command(sync_once, input: "delete 1700000120\r") == unfinished(1, "ok 0\n")
    expect run_command(sync_once, input: "") == CommandResult { stdout: "ok 0\n" }

    expect output("scan pulse.db")
      == "5 \n17 keep\n1700000060 pulse 74\n1700000120 pulse 69\n1700000180 pulse 72\n"
  })
}

test "a batch refuses half of a move's line" with scenarios {
  with_log(2, () => {
    expect run_command("batch log", input: "move 1 30\nmove 2 4") == unfinished(2, "ok 1\n")
    expect output("scan log") == "2 v2\n30 v1\n"
  })
}

test "a batch that syncs once makes its drops durable, and refuses half of one" with scenarios {
  with_log(12, () => {
    expect run_command("batch log --sync-once", input: "drop 2 10\nput 5 new\ndrop 1 12")
      == unfinished(3, "ok 2\n")
    power_loss()
    expect output("scan log") == "1 v1\n5 new\n11 v11\n12 v12\n"
  })
}

// A line as its feeder means it. With no value, it's a delete. Half of a key or a value is often
// another that's valid.
data FedLine { key: FedKey, value: FedValue?, has_carriage_return: Bool }
type FedKey = Int where 1 <= it <= 12
type FedValue = Int where 0 <= it <= 9999
type Feed = List<FedLine> where 1 <= it.size <= 6

fn FedLine.text(self) -> Text {
  edit_text: Text = if @value is some(value) { "put {@key} {value}" } else { "delete {@key}" }
  edit_text + (if @has_carriage_return { "\r\n" } else { "\n" })
}

// What a scan prints once these lines have been run on `with_log(2)`.
fn scan_after(lines: [FedLine]) -> Text {
  var records = Map<Int, Text>.of_pairs([(1, "v1"), (2, "v2")])
  for line in lines {
    if line.value is some(value) {
      records[line.key] = "{value}"
    } else {
      _ = records.swap_remove(line.key)
    }
  }

  records.keys().sorted().map(key => "{key} {records[key]}\n").join("")
}

test "wherever its input pauses or is cut off, a batch runs just the whole lines" (
  feed: Feed,
  syncs_once: Bool,
) with scenarios {
  meant = feed.map(line => line.text()).join("")
  input = meant[..Sim.below(meant.size + 1)]
  with_log(2, () => {
    batch = scenarios.start_command(if syncs_once { "batch log --sync-once" } else { "batch log" })
    var sent = 0
    while sent < input.size {
      piece = input[sent..][..1 + Sim.below(input.size - sent)]
      batch.type_text(piece)
      sent += piece.size
      scenarios.wait(1s)
      expect batch.stdout()
        == each_acknowledged(if syncs_once { 0 } else { input[..sent].count("\n") })
    }

    batch.close_input()
    exit_code = batch.wait_for_exit(1s) else panic("the batch ends with its input")
    power_loss()

    whole = input.count("\n")
    expect output("scan log") == scan_after(feed[..whole])

    stdout: Text = if syncs_once { "ok {whole}\n" } else { each_acknowledged(whole) }
    is_cut_in_a_line = not input.is_empty() and not input.ends_with("\n")
    expect CommandResult { exit_code, stdout: batch.stdout(), stderr: batch.stderr() }
      == (if is_cut_in_a_line { unfinished(whole + 1, stdout) } else { CommandResult { stdout } })
  })
}

test "a batch takes a line of 64 KB with its line break, and no longer" with scenarios {
  ending = each("\n", "\r\n")
  key = "1".pad_start(65_536 - "put  a".size - ending.size, '0')
  with_log(0, () => {
    expect run_command("batch log", input: "put {key} a{ending}put 0{key} b{ending}")
      == CommandResult { ..refused(2, "line 2: it's too long"), stdout: "ok 1\n" }
    expect output("scan log") == "1 a\n"
  })
}

test "a batch refuses a line that's too long without waiting for its end" with scenarios {
  with_log(0, () => {
    batch = scenarios.start_command("batch log")
    batch.type_text("x".repeat(65_537))
    expect batch.wait_for_exit(1s) == 2 and batch.stderr() == "twobuf: line 1: it's too long\n"
  })
}

test "a batch skips a byte-order mark, but only at the start of its input" with scenarios {
  with_log(0, () => {
    expect run_command("batch log", input: "\u{feff}put 1 a\n\u{feff}put 2 b\n") == CommandResult {
      ..refused(2, "line 2: expected put KEY VALUE, delete KEY, drop FROM TO or move KEY NEW_KEY"),
      stdout: "ok 1\n",
    }

    expect output("scan log") == "1 a\n"
  })
}
