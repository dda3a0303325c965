// A command meets a page that's damaged, out of date or unreadable.
import server/scenarios { CommandResult, read_file_bytes, run_command, write_file }
import ../header
import ../helpers { damage_page, outdate_page }
import ../main { output, puts_of, refused, tens, with_log }

test "damage is reported" with scenarios {
  with_log(5, () => {
    write_file("notes", "not a tree")
    expect run_command("put notes 1 a") == refused(4, "not a twobuf file")

    var bytes = read_file_bytes("log") else panic("the log was created")
    damage_page(edit bytes, 2)
    write_file("log", bytes)
    expect output("get log 1") == "v1\n"
    expect run_command("get log 5") == refused(4, "page 2 is damaged")
    expect run_command("check log") == refused(4, "page 2 is damaged")
    expect run_command("move log 1 9") == refused(4, "page 2 is damaged")
    expect run_command("move log 0 9") == refused(1, "no record has the key 0")

    bytes[header.counters_at + 4] ^= 1
    write_file("log", bytes)
    expect run_command("get log 1") == refused(4, "the counters are damaged")
  })
}

test "a drop reports damage, and leaves the other records readable" with scenarios {
  // The leaves are pages 1, 2 and 4, which start at the keys 1, 3 and 5.
  with_log(8, () => {
    var bytes = read_file_bytes("log") else panic("the log was created")
    damage_page(edit bytes, 2)
    write_file("log", bytes)
    expect run_command("drop log --to 6") == refused(4, "page 2 is damaged")
    expect run_command("drop log --to 6 --dry-run") == refused(4, "page 2 is damaged")
    expect read_file_bytes("log") == bytes

    expect run_command("drop log --from 6")
      == refused(4, "page 2 is damaged, so a drop was stopped and may be partly done")
    expect output("get log 1") + output("scan log --from 5") == "v1\n5 v5\n8 v8\n"
  })
}

// Puts the key in "log", and then takes one of its pages back to what it held before.
fn put_and_outdate(key: Int, page: Int) {
  earlier = read_file_bytes("log") else panic("the log was created")
  expect output("put log {key} x") == ""
  var bytes = read_file_bytes("log") else panic("the log was created")
  outdate_page(edit bytes, page, earlier)
  write_file("log", bytes)
}

test "a put or a delete that meets an out-of-date leaf leaves the file readable" with scenarios {
  with_log(0, () => {
    expect run_command("batch log", puts_of(tens(4))).exit_code == 0
    put_and_outdate(0, page: 1)
    expect run_command(each("put log 11 x", "delete log 40")) == refused(4, "page 1 is damaged")
    expect output("get log 30") == "x\n"
  })
}

test "a delete under an out-of-date branch leaves its other records readable" with scenarios {
  with_log(0, () => {
    expect run_command("batch log", puts_of(tens(10))).exit_code == 0
    put_and_outdate(105, page: 3)
    result = run_command("delete log 30")
    expect output("get log 50") + output("get log 60") == "x\nx\n"
    expect result == refused(4, "page 3 is damaged")
  })
}

// The leaves of `with_log(8)` are pages 1, 2 and 4. This drop empties the last, with page 2's help.
fn drop_despite(failing_calls: [Int]) -> CommandResult {
  scenarios.main_host().edit_disk((edit disk) => disk.failing_calls = failing_calls)
  result = run_command("drop log --from 6")
  scenarios.main_host().edit_disk((edit disk) => disk.failing_calls = [])
  expect output("scan log --to 5") == "1 v1\n2 v2\n3 v3\n4 v4\n5 v5\n"
  result
}

test "a passing fault doesn't leave a drop partly done" with scenarios {
  with_log(8, () => {
    failing_calls: List<Int> = [each(0..60)].list() + List.filled(each(0..3), 0)
    expect drop_despite(failing_calls).exit_code is 0 | 3
    expect output("scan log --from 6") is "" | "6 v6\n7 v7\n8 v8\n"
  })
}

test "a drop names a page that keeps failing while the header can be read" with scenarios {
  with_log(8, () => {
    bytes = read_file_bytes("log") else panic("the log was created")
    results = List.filled_by(60, calls => {
      write_file("log", bytes)
      drop_despite([calls, 1])
    })

    expect results.has(refused(3, "page 4 can't be read"))
    expect results.has(
      refused(4, "page 2 can't be read, so a drop was stopped and may be partly done")
    )
  })
}
