// These tests run the real main on a simulated machine.
import server/scenarios {
  CommandResult, check_all_or_nothing, check_concurrent, power_loss, read_file_bytes, run_command,
  write_file,
}
import file_details
import sim
import ./fake_device { tiny }
import ./header
import ./helpers { damage_page, default_shape, numbers, outdate_page, size_with_pages }

fn output(arguments: Str) -> Text {
  result = run_command(arguments)
  expect result.exit_code == 0 and result.stderr == ""
  result.stdout
}

fn refused(exit_code: Int, message: Str) -> CommandResult {
  CommandResult { exit_code, stderr: "twobuf: {message}\n" }
}

// Runs a scene with the file "log", which has four entries to a page and the keys 1 to `count`.
fn with_log(count: Int, scene: fn()) {
  scenarios.run(main, autostart: false, () => {
    expect output("create log --page-size 64 --value-size 4") == ""
    for key in 1..=count { expect output("put log {key} v{key}") == "" }
    scene()
  })
}

test "put, get and delete" with scenarios {
  with_log(2, () => {
    expect output("get log 2") == "v2\n"
    expect output("put log 2 new") + output("put log -7 -x") == ""
    expect output("get log 2") + output("get log -7") == "new\n-x\n"
    expect output("delete log 2") + output("delete log 2") == ""
    expect run_command("get log 2") == refused(1, "no record has the key 2")
  })
}

test "scan" with scenarios {
  with_log(6, () => {
    expect output("scan log") == "1 v1\n2 v2\n3 v3\n4 v4\n5 v5\n6 v6\n"
    expect output("scan log --from 2 --to 4") == "2 v2\n3 v3\n4 v4\n"
    expect output("scan log --reverse --limit 2") == "6 v6\n5 v5\n"
    expect output("scan log --reverse --to 2") == "2 v2\n1 v1\n"
    expect output("scan log --from 4 --to 3") + output("scan log --limit 0") == ""
  })
}

test "move" with scenarios {
  with_log(6, () => {
    expect output("move log 2 70") + output("move log 6 -8") + output("move log -8 -9") == ""
    power_loss()
    expect output("scan log") == "-9 v6\n1 v1\n3 v3\n4 v4\n5 v5\n70 v2\n"

    before = read_file_bytes("log")
    expect output("move log 3 3") == ""
    expect run_command("move log 3 70") == refused(2, "a record already has the key 70")
    for new_key in [2, 3, 9] {
      expect run_command("move log 2 {new_key}") == refused(1, "no record has the key 2")
    }

    for operands in ["3", "3 x", "3 9223372036854775808", "3 8 9"] {
      expect run_command("move log {operands}").exit_code == 2
    }

    expect read_file_bytes("log") == before
  })
}

test "records are moved by the command and by a batch" with scenarios {
  scenarios.run(main, autostart: false, () => {
    (batch, sync_once) = ("batch meals.db", "batch meals.db --sync-once")
    meals = "put 800 porridge\nput 1200 soup  and bread\nput 1600 tea\nput 1900 rice\nput 2200\n"
    expect output("create meals.db") == ""
    expect run_command(sync_once, input: meals) == CommandResult { stdout: "ok 5\n" }

    expect output("move meals.db 1200 1730") == ""
    expect run_command("move meals.db 800 1900") == refused(2, "a record already has the key 1900")
    expect run_command("move meals.db 1200 1900") == refused(1, "no record has the key 1200")

    to_taken = "move 1600 1600\nmove 2200 -9223372036854775808\nmove 1900 1200\nmove 1600 1730\n"
    expect run_command(batch, input: "{to_taken}move 800 700\n") == CommandResult {
      ..refused(2, "line 4: a record already has the key 1730"),
      stdout: "ok 1\nok 2\nok 3\n",
    }

    from_missing = "move 1600 9223372036854775807\nput 1600 cake\nmove 1900 2000\n"
    expect run_command(sync_once, input: "{from_missing}move 800 700\n")
      == CommandResult { ..refused(2, "line 3: no record has the key 1900"), stdout: "ok 2\n" }

    power_loss()
    expect output("scan meals.db").lines() == [
      "-9223372036854775808 ",
      "800 porridge",
      "1200 rice",
      "1600 cake",
      "1730 soup  and bread",
      "9223372036854775807 tea",
    ]
  })
}

test "a batch refuses half of a move's line" with scenarios {
  with_log(2, () => {
    expect run_command("batch log", input: "move 1 30\nmove 2 4") == unfinished(2, "ok 1\n")
    expect output("scan log") == "2 v2\n30 v1\n"
  })
}

test "a move works in an older file that has no room for a drop" with scenarios {
  scenarios.run(main, autostart: false, () => {
    sizes = Shape { page_size: each(108, 127), value_size: 4, has_short_header: true }
    write_file("old", header.new_file(sizes)[..header.drop_at])
    for key in 1..=12 { expect output("put old {key} v{key}") == "" }
    expect output("move old 1 99") == ""
    expect output("scan old --to 2") + output("scan old --from 12") == "2 v2\n12 v12\n99 v1\n"
  })
}

test "drop" with scenarios {
  with_log(12, () => {
    expect output("drop log --from 4 --to 7 --dry-run") == "would drop 4\n"
    expect output("drop log --from 4 --to 7")
        + output("drop log --to 1")
        + output("drop log --from 11")
      == "dropped 4\ndropped 1\ndropped 2\n"

    before = read_file_bytes("log")
    expect output("drop log --from 4 --to 7") + output("drop log --from 9 --to 2")
      == "dropped 0\ndropped 0\n"
    for option in ["", " --dry-run"] {
      unbounded = run_command("drop log{option}")
      expect unbounded.exit_code == 2 and unbounded.stderr.contains("give --from, --to or both")
    }

    expect read_file_bytes("log") == before
    power_loss()
    expect output("scan log") == "2 v2\n3 v3\n8 v8\n9 v9\n10 v10\n"
  })
}

test "a drop works on a full disk" with scenarios {
  with_log(20, () => {
    scenarios.main_host().edit_disk((edit disk) => disk.free_bytes = 0)
    expect output("drop log --from 2 --to 19") == "dropped 18\n"
    expect output("scan log") == "1 v1\n20 v20\n"
  })
}

test "a drop reports damage, and leaves the other records readable" with scenarios {
  // The leaves are pages 1, 2 and 4, which start at the keys 1, 3 and 5.
  with_log(8, () => {
    var bytes = read_file_bytes("log") else panic("the log was created")
    damage_page(edit bytes, 2)
    write_file("log", bytes)
    expect run_command("drop log --to 6") == refused(4, "page 2 is damaged")
    expect run_command("drop log --to 6 --dry-run") == refused(4, "page 2 is damaged")
    expect read_file_bytes("log") == bytes

    expect run_command("drop log --from 6")
      == refused(4, "page 2 is damaged, so a drop was stopped and may be partly done")
    expect output("get log 1") + output("scan log --from 5") == "v1\n5 v5\n8 v8\n"
  })
}

test "a drop refuses an older file that has no room for it, and changes nothing" with scenarios {
  scenarios.run(main, autostart: false, () => {
    sizes = Shape { page_size: each(108, 127), value_size: 4 }
    write_file("old", header.new_file(Shape { ..sizes, has_short_header: true })[..header.drop_at])
    expect output("create new --page-size {sizes.page_size} --value-size 4") == ""
    for name in ["old", "new"] { expect output("put {name} 1 a") == "" }

    before = read_file_bytes("old")
    expect run_command("drop old --to 1")
      == refused(3, "an older build made this file, and left no room in it for a drop")
    expect read_file_bytes("old") == before and output("scan old") == "1 a\n"
    expect output("drop new --to 1") == "dropped 1\n"
  })
}

test "check and pages" with scenarios {
  with_log(7, () => {
    expect output("delete log 1") == ""
    expect output("check log")
      == "records: 6\nlevels: 2\nleaves: 2\nbranches: 1\nfree pages: 1\npage size: 64\nvalue size: 4\n"
    expect output("pages log") == """
      page 3 (branch at level 1, 2/4 full) [1] 5 [4]
      page 1 (leaf, 3/4 full) 2 3 4
      page 4 (leaf, 3/4 full) 5 6 7
      page 2 (free, the last)

      """
  })
}

test "the trace shows a split of three pages in two buffers" with scenarios {
  with_log(6, () => {
    expect run_command("--trace put log 7 v7").stderr == """
      load    A <- page 3 (branch at level 1, 2/4 full)
      load    A <- page 2 (leaf, 4/4 full)
      load    A <- page 3 (branch at level 1, 2/4 full)
      load    A <- page 2 (leaf, 4/4 full)
      stage   A -> slot 0 for page 2 (leaf, 2/4 full)
      stage   B -> slot 1 for page 4 (leaf, 2/4 full)
      load    A <- page 3 (branch at level 1, 2/4 full)
      stage   A -> slot 2 for page 3 (branch at level 1, 3/4 full)
      intent  split: slot 0 -> page 2, slot 1 -> page 4, slot 2 -> page 3
      load    A <- slot 1 for page 4 (leaf, 2/4 full)
      install A -> page 4
      load    A <- slot 0 for page 2 (leaf, 2/4 full)
      install A -> page 2
      load    A <- slot 2 for page 3 (branch at level 1, 3/4 full)
      install A -> page 3
      done    split
      load    A <- page 4 (leaf, 2/4 full)
      stage   A -> slot 0 for page 4 (leaf, 3/4 full)
      intent  put: slot 0 -> page 4
      load    A <- slot 0 for page 4 (leaf, 3/4 full)
      install A -> page 4
      done    put

      """
  })
}

test "mistakes are refused, and change nothing" with scenarios {
  with_log(1, () => {
    expect run_command("put log 1 12345")
      == refused(2, "the value has 5 bytes, and this file allows 4")
    expect run_command("put log 1 'a\nb'") == refused(2, "a value can't have a line break")
    expect run_command("put log 1 'a\rb'") == refused(2, "a value can't have a line break")
    expect run_command("put log 9223372036854775808 a").exit_code == 2
    expect run_command("create log") == refused(3, "log: it already exists")
    expect output("scan log") == "1 v1\n"

    expect run_command("create small --page-size 64")
      == refused(2, "with pages of 64 bytes, --value-size can be at most 4")
    expect run_command("put small 1 a") == refused(3, "small: no such file or folder")
  })
}

test "damage is reported" with scenarios {
  with_log(5, () => {
    write_file("notes", "not a tree")
    expect run_command("put notes 1 a") == refused(4, "not a twobuf file")

    var bytes = read_file_bytes("log") else panic("the log was created")
    damage_page(edit bytes, 2)
    write_file("log", bytes)
    expect output("get log 1") == "v1\n"
    expect run_command("get log 5") == refused(4, "page 2 is damaged")
    expect run_command("check log") == refused(4, "page 2 is damaged")
    expect run_command("move log 1 9") == refused(4, "page 2 is damaged")
    expect run_command("move log 0 9") == refused(1, "no record has the key 0")

    bytes[header.counters_at + 4] ^= 1
    write_file("log", bytes)
    expect run_command("get log 1") == refused(4, "the counters are damaged")
  })
}

// Each kind of change, and the number of records that leads to it.
table Change | records: Int | arguments: Str {
  replace    | 2            | "put log 2 new"
  grow       | 4            | "put log 5 v5"
  split      | 6            | "put log 7 v7"
  borrow     | 5            | "delete log 1"
  merge      | 7            | "delete log 1"
}

test "whatever fails, a command happens completely or not at all" (change: Change) with scenarios {
  with_log(change.records, () => check_all_or_nothing(change.arguments, reads: ["scan log"]))
}

test "whatever fails, a drop happens completely or not at all" with scenarios {
  with_log(11, () => check_all_or_nothing("drop log --from 2 --to 8", reads: ["scan log"]))
}

test "whatever fails, a move happens completely or not at all" with scenarios {
  with_log(8, () => check_all_or_nothing("move log 1 20", reads: ["scan log"]))
}

table Concurrent | arguments: Str {
  put            | "put log 5 v5"
  put_other      | "put log 0 v0"
  delete         | "delete log 1"
  move           | "move log 1 5"
  move_other     | "move log 2 5"
  drop           | "drop log --from 2"
  dry_run        | "drop log --from 2 --dry-run"
  scan           | "scan log"
}

test "two commands at once act as if one ran after the other" (
  first: Concurrent,
  second: Concurrent,
) with scenarios {
  // A command gives way on purpose if the other is paused for longer than --wait.
  with_log(
    4,
    () => check_concurrent(
      first.arguments,
      second.arguments,
      reads: ["scan log", "check log"],
      busy: ["it's busy"],
    ),
  )
}

test "a command gives up on a busy file after --wait" with scenarios {
  (option, limit) = each(("", 10s), ("--wait 2s ", 2s))
  with_log(1, () => {
    batch = scenarios.start_command("batch log")
    scenarios.wait(1s)
    started = Clock.now()
    expect run_command("{option}get log 1") == refused(3, "log: it's busy")
    expect limit <= Clock.now() - started < limit + 1s

    batch.close_input()
    expect batch.wait_for_exit(1s) == 0 and output("get log 1") == "v1\n"
  })
}

test "a batch acknowledges each line, or all of them at the end" with scenarios {
  (option, acknowledged) = each(("", "ok 1\nok 2\nok 3\n"), (" --sync-once", "ok 3\n"))
  with_log(2, () => {
    expect run_command("batch log{option}", input: "put 3 a b\r\ndelete 1\nput 4\n")
      == CommandResult { stdout: acknowledged }
    power_loss()
    expect output("scan log") == "2 v2\n3 a b\n4 \n"
  })
}

test "a batch stops at a bad line, and keeps the ones before it" with scenarios {
  option = each("", " --sync-once")
  long_line = "x".repeat(70_000)
  (line, message) = each(
    ("get 1", "expected put KEY VALUE, delete KEY, drop FROM TO or move KEY NEW_KEY"),
    ("put 2 12345", "the value has 5 bytes, and this file allows 4"),
    (long_line[..], "it's too long"),
  )
  with_log(0, () => {
    expect run_command("batch log{option}", input: "put 1 a\n{line}\nput 3 c\n")
      == CommandResult { ..refused(2, "line 2: {message}"), stdout: "ok 1\n" }
    power_loss()
    expect output("scan log") == "1 a\n"
  })
}

test "ranges are dropped by the command and by a batch" with scenarios {
  scenarios.run(main, autostart: false, () => {
    middle = List.filled_by(40, i => "put {i + 1} v{i + 1}\n").join("")
    puts = "put -9223372036854775808 low\n{middle}put 9223372036854775807 high\n"
    expect output("create log.db --page-size 64 --value-size 4") == ""
    expect run_command("batch log.db --sync-once", input: puts)
      == CommandResult { stdout: "ok 42\n" }

    expect output("drop log.db --from 5 --to 30 --dry-run") == "would drop 26\n"
    expect run_command("drop log.db") is CommandResult { exit_code: 2, stdout: "", .. }
    expect output("drop log.db --from 5 --to 30") == "dropped 26\n"

    input = "drop 33 38\nput 35 new\ndrop 32 3\ndrop 39 9223372036854775807\ndrop 31\n"
    expect run_command("batch log.db", input) == CommandResult {
      ..refused(2, "line 5: expected put KEY VALUE, delete KEY, drop FROM TO or move KEY NEW_KEY"),
      stdout: "ok 1\nok 2\nok 3\nok 4\n",
    }

    expect output("drop log.db --to 2") == "dropped 3\n"
    expect output("scan log.db") == "3 v3\n4 v4\n31 v31\n32 v32\n35 new\n"
  })
}

test "a batch that syncs once makes its drops durable, and refuses half of one" with scenarios {
  with_log(12, () => {
    expect run_command("batch log --sync-once", input: "drop 2 10\nput 5 new\ndrop 1 12")
      == unfinished(3, "ok 2\n")
    power_loss()
    expect output("scan log") == "1 v1\n5 new\n11 v11\n12 v12\n"
  })
}

test "whatever fails, a batch's drop is whole, and spares the put after it" with scenarios {
  with_log(8, () => {
    result = simulate(() => run_command("batch log", input: "drop 2 7\nput 4 new\n"))
    states = ["1 2 3 4 5 6 7 8", "1 8", "1 4 8"]
    keys = output("scan log").lines().map(line => line.cut(' ').0).join(" ")
    expect states[result.stdout.lines().size..].first_items(2).has(keys)
    expect output("check log").starts_with("records: ")
  })
}

fn unfinished(line_number: Int, stdout: Str) -> CommandResult {
  message = "line {line_number}: it's unfinished, since the input ended before its line break"
  CommandResult { ..refused(2, message), stdout }
}

test "a batch refuses the half of a line that a dead feeder leaves" with scenarios {
  scenarios.run(main, autostart: false, () => {
    (batch, sync_once) = ("batch pulse.db", "batch pulse.db --sync-once")
    expect output("create pulse.db") == ""
    expect run_command(batch, input: "put 17 keep\nput 1700000060 pulse 74\n")
      == CommandResult { stdout: "ok 1\nok 2\n" }

    expect run_command(batch, input: "delete 17") == unfinished(1, "")
    expect run_command(batch, input: "put 5\nput 1700000120 pulse 69\r\nput 1700000060 pulse 7")
      == unfinished(3, "ok 1\nok 2\n")
    expect run_command(sync_once, input: "put 1700000180 pulse 72\nput 1702369")
      == unfinished(2, "ok 1\n")
    expect run_command(sync_once, input: "delete 1700000120\r") == unfinished(1, "ok 0\n")
    expect run_command(sync_once, input: "") == CommandResult { stdout: "ok 0\n" }

    expect output("scan pulse.db")
      == "5 \n17 keep\n1700000060 pulse 74\n1700000120 pulse 69\n1700000180 pulse 72\n"
  })
}

// A line as its feeder means it. With no value, it's a delete. Half of a key or a value is often
// another that's valid.
data FedLine { key: FedKey, value: FedValue?, has_carriage_return: Bool }
type FedKey = Int where 1 <= it <= 12
type FedValue = Int where 0 <= it <= 9999
type Feed = List<FedLine> where 1 <= it.size <= 6

fn FedLine.text(self) -> Text {
  edit_text: Text = if @value is some(value) { "put {@key} {value}" } else { "delete {@key}" }
  edit_text + (if @has_carriage_return { "\r\n" } else { "\n" })
}

// What a scan prints once these lines have been run on `with_log(2)`.
fn scan_after(lines: [FedLine]) -> Text {
  var records = Map<Int, Text>.of_pairs([(1, "v1"), (2, "v2")])
  for line in lines {
    if line.value is some(value) {
      records[line.key] = "{value}"
    } else {
      _ = records.swap_remove(line.key)
    }
  }

  records.keys().sorted().map(key => "{key} {records[key]}\n").join("")
}

fn each_acknowledged(lines: Int) -> Text {
  List.filled_by(lines, index => "ok {index + 1}\n").join("")
}

test "wherever its input pauses or is cut off, a batch runs just the whole lines" (
  feed: Feed,
  syncs_once: Bool,
) with scenarios {
  meant = feed.map(line => line.text()).join("")
  input = meant[..Sim.below(meant.size + 1)]
  with_log(2, () => {
    batch = scenarios.start_command(if syncs_once { "batch log --sync-once" } else { "batch log" })
    var sent = 0
    while sent < input.size {
      piece = input[sent..][..1 + Sim.below(input.size - sent)]
      batch.type_text(piece)
      sent += piece.size
      scenarios.wait(1s)
      expect batch.stdout()
        == each_acknowledged(if syncs_once { 0 } else { input[..sent].count("\n") })
    }

    batch.close_input()
    exit_code = batch.wait_for_exit(1s) else panic("the batch ends with its input")
    power_loss()

    whole = input.count("\n")
    expect output("scan log") == scan_after(feed[..whole])

    stdout: Text = if syncs_once { "ok {whole}\n" } else { each_acknowledged(whole) }
    is_cut_in_a_line = not input.is_empty() and not input.ends_with("\n")
    expect CommandResult { exit_code, stdout: batch.stdout(), stderr: batch.stderr() }
      == (if is_cut_in_a_line { unfinished(whole + 1, stdout) } else { CommandResult { stdout } })
  })
}

test "a batch takes a line of 64 KB with its line break, and no longer" with scenarios {
  ending = each("\n", "\r\n")
  key = "1".pad_start(65_536 - "put  a".size - ending.size, '0')
  with_log(0, () => {
    expect run_command("batch log", input: "put {key} a{ending}put 0{key} b{ending}")
      == CommandResult { ..refused(2, "line 2: it's too long"), stdout: "ok 1\n" }
    expect output("scan log") == "1 a\n"
  })
}

test "a batch refuses a line that's too long without waiting for its end" with scenarios {
  with_log(0, () => {
    batch = scenarios.start_command("batch log")
    batch.type_text("x".repeat(65_537))
    expect batch.wait_for_exit(1s) == 2 and batch.stderr() == "twobuf: line 1: it's too long\n"
  })
}

test "a batch skips a byte-order mark, but only at the start of its input" with scenarios {
  with_log(0, () => {
    expect run_command("batch log", input: "\u{feff}put 1 a\n\u{feff}put 2 b\n") == CommandResult {
      ..refused(2, "line 2: expected put KEY VALUE, delete KEY, drop FROM TO or move KEY NEW_KEY"),
      stdout: "ok 1\n",
    }

    expect output("scan log") == "1 a\n"
  })
}

test "a batch that meets a full disk syncs and acknowledges the lines before" with scenarios {
  option = each("", " --sync-once")
  with_log(4, () => {
    // There's room for the two pages that the key 5 needs, but not for the one that 7 does.
    scenarios.main_host().edit_disk((edit disk) => disk.free_bytes = 2 * tiny.page_size)
    result = run_command("batch log{option}", input: "put 5 v5\nput 6 v6\nput 7 v7\nput 8 v8\n")
    expect result.exit_code == 3 and result.stderr == "twobuf: log: the disk is full\n"

    // This power cut keeps some of the unsynced writes, and loses others.
    seed = each(1..20)
    scenarios.main_host().edit_disk((edit disk) => disk.restart(seed))
    expect output("scan log --to 4") == "1 v1\n2 v2\n3 v3\n4 v4\n"
    expect output("scan log --from 5") == "5 v5\n6 v6\n" and result.stdout.ends_with("ok 2\n")
  })
}

test "whatever fails, a batch keeps each line that it acknowledged" with scenarios {
  input = "put 5 v5\ndelete 1\ndelete 2\n" + each("", "delete 3")
  with_log(4, () => {
    result = simulate(() => run_command("batch log", input))
    states = ["1 2 3 4", "1 2 3 4 5", "2 3 4 5", "3 4 5"]
    keys = output("scan log").lines().map(line => line.cut(' ').0).join(" ")
    expect states[result.stdout.lines().size..].first_items(2).has(keys)
    expect output("check log").starts_with("records: ")
  })
}

test "whatever fails, a new file is either missing or usable" with scenarios {
  scenarios.run(main, autostart: false, () => {
    created = simulate(() => run_command("create log"))
    if read_file_bytes("log") is none {
      expect created.exit_code != 0 and output("create log") == ""
    }

    expect output("put log 1 a") == ""
    power_loss()
    expect output("scan log") == "1 a\n"
  })
}

test "every command takes --trace, and prints the same with it" with scenarios {
  command = each(
    "put log 1 v1",
    "get log 1",
    "delete log 9",
    "move log 1 1",
    "drop log --from 9",
    "drop log --to 9 --dry-run",
    "batch log",
    "scan log",
    "check log",
    "pages log",
  )
  with_log(1, () => {
    traced = run_command("--trace {command}", input: "delete 9\n")
    expect traced.stderr.lines().first() == "load    A <- page 1 (leaf, 1/4 full)"
    expect CommandResult { ..traced, stderr: "" } == run_command(command, input: "delete 9\n")
    expect run_command("--trace create new").stderr.contains("load    A <- slot 0 for page 1")
  })
}

fn puts_of(keys: [Int]) -> Text { keys.map(key => "put {key} x\n").join("") }

// The keys 10, 20 and so on.
fn tens(count: Int) -> List<Int> { List.filled_by(count, i => 10 * (i + 1)) }

// Puts the key in "log", and then takes one of its pages back to what it held before.
fn put_and_outdate(key: Int, page: Int) {
  earlier = read_file_bytes("log") else panic("the log was created")
  expect output("put log {key} x") == ""
  var bytes = read_file_bytes("log") else panic("the log was created")
  outdate_page(edit bytes, page, earlier)
  write_file("log", bytes)
}

test "a put or a delete that meets an out-of-date leaf leaves the file readable" with scenarios {
  with_log(0, () => {
    expect run_command("batch log", puts_of(tens(4))).exit_code == 0
    put_and_outdate(0, page: 1)
    expect run_command(each("put log 11 x", "delete log 40")) == refused(4, "page 1 is damaged")
    expect output("get log 30") == "x\n"
  })
}

test "a delete under an out-of-date branch leaves its other records readable" with scenarios {
  with_log(0, () => {
    expect run_command("batch log", puts_of(tens(10))).exit_code == 0
    put_and_outdate(105, page: 3)
    result = run_command("delete log 30")
    expect output("get log 50") + output("get log 60") == "x\nx\n"
    expect result == refused(4, "page 3 is damaged")
  })
}

test "a sound file takes every kind of change" with scenarios {
  with_log(0, () => {
    puts = puts_of(tens(10)) + "put 105 x\n"
    expect run_command("batch log --sync-once", puts) == CommandResult { stdout: "ok 11\n" }
    expect run_command("batch log", puts) == CommandResult { stdout: each_acknowledged(11) }
    expect output("delete log 30") == ""
    expect run_command("batch log", "put 0 a\nput 11 b\nput 12 c\ndelete 40\nmove 105 45\n")
      == CommandResult { stdout: each_acknowledged(5) }
    expect output("drop log --to 17") + output("get log 50") == "dropped 4\nx\n"
    expect output("scan log") == "20 x\n45 x\n50 x\n60 x\n70 x\n80 x\n90 x\n100 x\n"
  })
}

// The leaves of `with_log(8)` are pages 1, 2 and 4. This drop empties the last, with page 2's help.
fn drop_despite(failing_calls: [Int]) -> CommandResult {
  scenarios.main_host().edit_disk((edit disk) => disk.failing_calls = failing_calls)
  result = run_command("drop log --from 6")
  scenarios.main_host().edit_disk((edit disk) => disk.failing_calls = [])
  expect output("scan log --to 5") == "1 v1\n2 v2\n3 v3\n4 v4\n5 v5\n"
  result
}

test "a passing fault doesn't leave a drop partly done" with scenarios {
  with_log(8, () => {
    failing_calls: List<Int> = [each(0..60)].list() + List.filled(each(0..3), 0)
    expect drop_despite(failing_calls).exit_code is 0 | 3
    expect output("scan log --from 6") is "" | "6 v6\n7 v7\n8 v8\n"
  })
}

test "a drop names a page that keeps failing while the header can be read" with scenarios {
  with_log(8, () => {
    bytes = read_file_bytes("log") else panic("the log was created")
    results = List.filled_by(60, calls => {
      write_file("log", bytes)
      drop_despite([calls, 1])
    })

    expect results.has(refused(3, "page 4 can't be read"))
    expect results.has(
      refused(4, "page 2 can't be read, so a drop was stopped and may be partly done")
    )
  })
}

table Writer | arguments: Str {
  put        | "put log 5 v5"
  delete     | "delete log 1"
  move       | "move log 1 99"
  drop       | "drop log --to 1"
  batch      | "batch log"
  sync_once  | "batch log --sync-once"
}

type NameChange = rename | swap | unlink

// Takes the name "log" from its file, which is then called "old", and copies that to "seen".
fn change_name(change: NameChange) {
  write_file("seen", read_file_bytes("log") else panic("the log was created"))
  scenarios.main_host()
    .run_function(
      () => {
        if change is :unlink {
          file_details.make_hard_link("log", "old")
          io.remove("log")
        } else {
          io.rename("log", "old")
        }

        if change is :swap { io.rename("new", "log") }
      } catch _ {
        panic("the disk is sound")
      }
    )
}

test "whenever its file loses its name, a writer acknowledges nothing more" with scenarios {
  set_time_limit(120s)
  (writer, change, operation) = (each(Writer.all), each(NameChange.all), each(1..=70))
  with_log(2, () => {
    expect output("create new") == ""
    (result, paused) = sim.pause_at_file_operation(
      operation,
      1m,
      () => run_command(writer.arguments, "put 5 v5\nput 6 v6\n"),
      _ => change_name(change),
    )

    if paused is none { return }
    expect operation < 70  // So no operation was left out.

    // It may have been done by then, or may not have opened the file yet.
    if read_file_bytes("old") == read_file_bytes("seen") { return }
    expect result.exit_code == 3 and result.stderr.starts_with("twobuf: log: ")
    expect result.stdout == "" or (result.stdout == "ok 1\n" and output("get seen 5") == "v5\n")
  })
}

test "a batch exits with 3 if its file loses its name, even after its last line" with scenarios {
  with_log(0, () => {
    batch = scenarios.start_command("batch log")
    batch.type_text("put 1 a\n")
    scenarios.wait(1s)
    change_name(:rename)
    batch.type_text(each("", "put 1 a\n", "nonsense\n"))
    batch.close_input()
    expect batch.wait_for_exit(1s) == 3 and batch.stdout() == "ok 1\n"
  })
}

test "a killed split and a full disk leave reads, deletes and drops working" with scenarios {
  scenarios.run(main, autostart: false, () => {
    expect output("create log") == ""
    expect run_command("batch log", puts_of(numbers(1, 13))).exit_code == 0

    // A kill at the ninth write, which comes after three syncs, leaves the file as it is then.
    scenarios.main_host().edit_disk((edit disk) => disk.snapshot_at = 11)
    expect output("put log 13 x") == ""
    killed = scenarios.main_host().edit_disk((edit disk) => copy disk.at_snapshot().files["log"])
    expect killed.size == size_with_pages(3, default_shape)
    expect killed[header.intent_at..header.drop_at] != header.no_intent
    write_file("log", killed)

    scenarios.main_host()
      .edit_disk((edit disk) => disk.max_file_size = size_with_pages(1, default_shape))
    (command, printed, records) = each(
      ("get log 1", "x\n", 12),
      ("scan log --from 12", "12 x\n", 12),
      ("delete log 1", "", 11),
      ("delete log 12", "", 11),
      ("drop log --from 3", "dropped 10\n", 2),
    )

    expect output(command) == printed
    expect output("check log").starts_with("records: {records}\n")
  })
}

// Runs a command whose syncs all fail, once this many have worked.
fn run_with_syncs(count: Int, arguments: Str, input: Str) -> CommandResult {
  scenarios.main_host().edit_disk((edit disk) => disk.syncs_before_failure = count)
  result = run_command(arguments, input)
  scenarios.main_host().edit_disk((edit disk) => disk.syncs_before_failure = none)
  result
}

fn drop_cache() {
  scenarios.main_host().edit_disk((edit disk) => disk.drop_cache())
}

test "a batch that's repeated after a failed sync is durable" with scenarios {
  with_log(1, () => {
    input = "put 1 new\nput 2 b\n"
    result = run_with_syncs(each(0..6), "batch log --sync-once", input)
    expect (result.exit_code, result.stdout) is (3, "") | (0, "ok 2\n")
    expect run_command("batch log", input) == CommandResult { stdout: "ok 1\nok 2\n" }
    drop_cache()
    expect output("scan log") == "1 new\n2 b\n"
  })
}

// With 40 records in pages of 512 bytes, these change old blocks of the disk and add new ones.
fn bulk_lines() -> Text {
  "put 2 new\ndelete 3\ndrop 12 30\n" + puts_of(numbers(100, 500))
}

test "after any failed sync, the first writer to succeed leaves every record durable"
    with scenarios {
  set_time_limit(120s)
  (syncs, writer) = (each(0..8), each(Writer.all))
  scenarios.run(main, autostart: false, () => {
    expect output("create log") == ""
    expect run_command("batch log", puts_of(numbers(1, 41))).exit_code == 0
    bulk = run_with_syncs(syncs, "batch log --sync-once", bulk_lines())
    expect bulk.exit_code == 0 or syncs < 7  // So no sync was left out.

    // A reader may come between, or a writer whose own sync fails.
    (between, more_syncs) = each(("scan log", 9), ("delete log 0", 0), ("delete log 0", 2), ("", 0))
    if between != "" { _ = run_with_syncs(more_syncs, between, "") }

    expect run_command(writer.arguments, "put 5 x\n").exit_code == 0
    records = output("scan log")
    drop_cache()
    expect output("scan log") == records
    power_loss()
    expect output("scan log") == records and output("check log").starts_with("records: ")
  })
}

test "a batch that syncs once and changes no record leaves every byte as it was" with scenarios {
  with_log(6, () => {
    before = read_file_bytes("log")
    expect run_command("batch log --sync-once", "put 1 v1\ndrop 8 9\nmove 1 2\n").stdout == "ok 2\n"
    expect read_file_bytes("log") == before
  })
}
