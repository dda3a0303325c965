// A command finds the disk full.
import server/scenarios { run_command, write_file }
import ../fake_device { tiny }
import ../header
import ../helpers { default_shape, numbers, size_with_pages }
import ../main { on_empty_disk, output, puts_of, with_log }

test "a drop works on a full disk" with scenarios {
  with_log(20, () => {
    scenarios.main_host().edit_disk((edit disk) => disk.free_bytes = 0)
    expect output("drop log --from 2 --to 19") == "dropped 18\n"
    expect output("scan log") == "1 v1\n20 v20\n"
  })
}

test "a batch that meets a full disk syncs and acknowledges the lines before" with scenarios {
  option = each("", " --sync-once")
  with_log(4, () => {
    // There's room for the two pages that the key 5 needs, but not for the one that 7 does.
    scenarios.main_host().edit_disk((edit disk) => disk.free_bytes = 2 * tiny.page_size)
    result = run_command("batch log{option}", input: "put 5 v5\nput 6 v6\nput 7 v7\nput 8 v8\n")
    expect result.exit_code == 3 and result.stderr == "twobuf: log: the disk is full\n"

    // This power cut keeps some of the unsynced writes, and loses others.
    seed = each(1..20)
    scenarios.main_host().edit_disk((edit disk) => disk.restart(seed))
    expect output("scan log --to 4") == "1 v1\n2 v2\n3 v3\n4 v4\n"
    expect output("scan log --from 5") == "5 v5\n6 v6\n" and result.stdout.ends_with("ok 2\n")
  })
}

test "a killed split and a full disk leave reads, deletes and drops working" with scenarios {
  on_empty_disk(() => {
    expect output("create log") == ""
    expect run_command("batch log", puts_of(numbers(1, 13))).exit_code == 0

    // A kill at the ninth write, which comes after three syncs, leaves the file as it is then.
    scenarios.main_host().edit_disk((edit disk) => disk.snapshot_at = 11)
    expect output("put log 13 x") == ""
    killed = scenarios.main_host().edit_disk((edit disk) => copy disk.at_snapshot().files["log"])
    expect killed.size == size_with_pages(3, default_shape)
    expect killed[header.intent_at..header.drop_at] != header.no_intent
    write_file("log", killed)

    scenarios.main_host()
      .edit_disk((edit disk) => disk.max_file_size = size_with_pages(1, default_shape))
    (command, printed, records) = each(
      ("get log 1", "x\n", 12),
      ("scan log --from 12", "12 x\n", 12),
      ("delete log 1", "", 11),
      ("delete log 12", "", 11),
      ("drop log --from 3", "dropped 10\n", 2),
    )

    expect output(command) == printed
    expect output("check log").starts_with("records: {records}\n")
  })
}
