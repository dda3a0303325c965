// These tests run the real main on a simulated machine, and try each command on a sound file.
// batch.tests and command_tests/ use the same helpers, with a file for each topic.
import server/scenarios { CommandResult, power_loss, read_file_bytes, run_command, write_file }

pub fn output(arguments: Str) -> Text {
  result = run_command(arguments)
  expect result.exit_code == 0 and result.stderr == ""
  result.stdout
}

pub fn refused(exit_code: Int, message: Str) -> CommandResult {
  CommandResult { exit_code, stderr: "twobuf: {message}\n" }
}

pub fn on_empty_disk(scene: fn()) { scenarios.run(main, autostart: false, scene) }

// Runs a scene with the file "log", which has four entries to a page and the keys 1 to `count`.
pub fn with_log(count: Int, scene: fn()) {
  on_empty_disk(() => {
    expect output("create log --page-size 64 --value-size 4") == ""
    for key in 1..=count { expect output("put log {key} v{key}") == "" }
    scene()
  })
}

pub fn puts_of(keys: [Int]) -> Text { keys.map(key => "put {key} x\n").join("") }

// The keys 10, 20 and so on.
pub fn tens(count: Int) -> List<Int> { List.filled_by(count, i => 10 * (i + 1)) }

pub table Writer | arguments: Str {
  put            | "put log 5 v5"
  delete         | "delete log 1"
  move           | "move log 1 99"
  drop           | "drop log --to 1"
  batch          | "batch log"
  sync_once      | "batch log --sync-once"
}

pub fn each_acknowledged(lines: Int) -> Text {
  List.filled_by(lines, index => "ok {index + 1}\n").join("")
}

test "put, get and delete" with scenarios {
  with_log(2, () => {
    expect output("get log 2") == "v2\n"
    expect output("put log 2 new") + output("put log -7 -x") == ""
    expect output("get log 2") + output("get log -7") == "new\n-x\n"
    expect output("delete log 2") + output("delete log 2") == ""
    expect run_command("get log 2") == refused(1, "no record has the key 2")
  })
}

test "scan" with scenarios {
  with_log(6, () => {
    expect output("scan log") == "1 v1\n2 v2\n3 v3\n4 v4\n5 v5\n6 v6\n"
    expect output("scan log --from 2 --to 4") == "2 v2\n3 v3\n4 v4\n"
    expect output("scan log --reverse --limit 2") == "6 v6\n5 v5\n"
    expect output("scan log --reverse --to 2") == "2 v2\n1 v1\n"
    expect output("scan log --from 4 --to 3") + output("scan log --limit 0") == ""
  })
}

test "move" with scenarios {
  with_log(6, () => {
    expect output("move log 2 70") + output("move log 6 -8") + output("move log -8 -9") == ""
    power_loss()
    expect output("scan log") == "-9 v6\n1 v1\n3 v3\n4 v4\n5 v5\n70 v2\n"

    before = read_file_bytes("log")
    expect output("move log 3 3") == ""
    expect run_command("move log 3 70") == refused(2, "a record already has the key 70")
    for new_key in [2, 3, 9] {
      expect run_command("move log 2 {new_key}") == refused(1, "no record has the key 2")
    }

    for operands in ["3", "3 x", "3 9223372036854775808", "3 8 9"] {
      expect run_command("move log {operands}").exit_code == 2
    }

    expect read_file_bytes("log") == before
  })
}

test "records are moved by the command and by a batch" with scenarios {
  on_empty_disk(() => {
    (batch, sync_once) = ("batch meals.db", "batch meals.db --sync-once")
    meals = "put 800 porridge\nput 1200 soup  and bread\nput 1600 tea\nput 1900 rice\nput 2200\n"
    expect output("create meals.db") == ""
    expect run_command(sync_once, input: meals) == CommandResult { stdout: "ok 5\n" }

    expect output("move meals.db 1200 1730") == ""
    expect run_command("move meals.db 800 1900") == refused(2, "a record already has the key 1900")
    expect run_command("move meals.db 1200 1900") == refused(1, "no record has the key 1200")

    to_taken = "move 1600 1600\nmove 2200 -9223372036854775808\nmove 1900 1200\nmove 1600 1730\n"
    expect run_command(batch, input: "{to_taken}move 800 700\n") == CommandResult {
      ..refused(2, "line 4: a record already has the key 1730"),
      stdout: "ok 1\nok 2\nok 3\n",
    }

    from_missing = "move 1600 9223372036854775807\nput 1600 cake\nmove 1900 2000\n"
    expect run_command(sync_once, input: "{from_missing}move 800 700\n")
      == CommandResult { ..refused(2, "line 3: no record has the key 1900"), stdout: "ok 2\n" }

    power_loss()
    expect output("scan meals.db").lines() == [
      "-9223372036854775808 ",
      "800 porridge",
      "1200 rice",
      "1600 cake",
      "1730 soup  and bread",
      "9223372036854775807 tea",
    ]
  })
}

test "drop" with scenarios {
  with_log(12, () => {
    expect output("drop log --from 4 --to 7 --dry-run") == "would drop 4\n"
    expect output("drop log --from 4 --to 7")
        + output("drop log --to 1")
        + output("drop log --from 11")
      == "dropped 4\ndropped 1\ndropped 2\n"

    before = read_file_bytes("log")
    expect output("drop log --from 4 --to 7") + output("drop log --from 9 --to 2")
      == "dropped 0\ndropped 0\n"
    for option in ["", " --dry-run"] {
      unbounded = run_command("drop log{option}")
      expect unbounded.exit_code == 2 and unbounded.stderr.contains("give --from, --to or both")
    }

    expect read_file_bytes("log") == before
    power_loss()
    expect output("scan log") == "2 v2\n3 v3\n8 v8\n9 v9\n10 v10\n"
  })
}

test "ranges are dropped by the command and by a batch" with scenarios {
  on_empty_disk(() => {
    middle = List.filled_by(40, i => "put {i + 1} v{i + 1}\n").join("")
    puts = "put -9223372036854775808 low\n{middle}put 9223372036854775807 high\n"
    expect output("create log.db --page-size 64 --value-size 4") == ""
    expect run_command("batch log.db --sync-once", input: puts)
      == CommandResult { stdout: "ok 42\n" }

    expect output("drop log.db --from 5 --to 30 --dry-run") == "would drop 26\n"
    expect run_command("drop log.db") is CommandResult { exit_code: 2, stdout: "", .. }
    expect output("drop log.db --from 5 --to 30") == "dropped 26\n"

    input = "drop 33 38\nput 35 new\ndrop 32 3\ndrop 39 9223372036854775807\ndrop 31\n"
    expect run_command("batch log.db", input) == CommandResult {
      ..refused(2, "line 5: expected put KEY VALUE, delete KEY, drop FROM TO or move KEY NEW_KEY"),
      stdout: "ok 1\nok 2\nok 3\nok 4\n",
    }

    expect output("drop log.db --to 2") == "dropped 3\n"
    expect output("scan log.db") == "3 v3\n4 v4\n31 v31\n32 v32\n35 new\n"
  })
}

test "check and pages" with scenarios {
  with_log(7, () => {
    expect output("delete log 1") == ""
    expect output("check log")
      == "records: 6\nlevels: 2\nleaves: 2\nbranches: 1\nfree pages: 1\npage size: 64\nvalue size: 4\n"
    expect output("pages log") == """
      page 3 (branch at level 1, 2/4 full) [1] 5 [4]
      page 1 (leaf, 3/4 full) 2 3 4
      page 4 (leaf, 3/4 full) 5 6 7
      page 2 (free, the last)

      """
  })
}

test "mistakes are refused, and change nothing" with scenarios {
  with_log(1, () => {
    expect run_command("put log 1 12345")
      == refused(2, "the value has 5 bytes, and this file allows 4")
    expect run_command("put log 1 'a\nb'") == refused(2, "a value can't have a line break")
    expect run_command("put log 1 'a\rb'") == refused(2, "a value can't have a line break")
    expect run_command("put log 9223372036854775808 a").exit_code == 2
    expect run_command("create log") == refused(3, "log: it already exists")
    expect output("scan log") == "1 v1\n"

    expect run_command("create small --page-size 64")
      == refused(2, "with pages of 64 bytes, --value-size can be at most 4")
    expect run_command("put small 1 a") == refused(3, "small: no such file or folder")
  })
}

test "a sound file takes every kind of change" with scenarios {
  with_log(0, () => {
    puts = puts_of(tens(10)) + "put 105 x\n"
    expect run_command("batch log --sync-once", puts) == CommandResult { stdout: "ok 11\n" }
    expect run_command("batch log", puts) == CommandResult { stdout: each_acknowledged(11) }
    expect output("delete log 30") == ""
    expect run_command("batch log", "put 0 a\nput 11 b\nput 12 c\ndelete 40\nmove 105 45\n")
      == CommandResult { stdout: each_acknowledged(5) }
    expect output("drop log --to 17") + output("get log 50") == "dropped 4\nx\n"
    expect output("scan log") == "20 x\n45 x\n50 x\n60 x\n70 x\n80 x\n90 x\n100 x\n"
  })
}

test "what a batch did before a refused line is there for every other command" with scenarios {
  on_empty_disk(() => {
    write_file("notes.txt", "These are my notes, and not a tree.\n")
    expect output("create t --page-size 64 --value-size 4") == ""

    puts = tens(9).map(key => "put {key} v{key}\n").join("")
    input = "\u{feff}{puts}delete 30\nput 95 12345\nput 99 v99\n"
    expect run_command("batch t --sync-once", input) == CommandResult {
      ..refused(2, "line 11: the value has 5 bytes, and this file allows 4"),
      stdout: "ok 10\n",
    }

    expect run_command("create t") == refused(3, "t: it already exists")
    expect output("pages t") == """
      page 3 (branch at level 1, 3/4 full) [1] 30 [2] 70 [5]
      page 1 (leaf, 2/4 full) 10 20
      page 2 (leaf, 3/4 full) 40 50 60
      page 5 (leaf, 3/4 full) 70 80 90
      page 4 (free, the last)

      """
    expect output("check t")
      == "records: 8\nlevels: 2\nleaves: 3\nbranches: 1\nfree pages: 1\npage size: 64\nvalue size: 4\n"
    expect output("scan t --from 20 --to 85 --reverse --limit 4")
      == "80 v80\n70 v70\n60 v60\n50 v50\n"

    missing = run_command("--trace get t 30")
    expect missing is CommandResult { exit_code: 1, stdout: "", .. }
    expect missing.stderr.contains("A <- page 2 (leaf, 3/4 full)")
    expect run_command("put notes.txt 1 a") == refused(4, "not a twobuf file")
  })
}
