// Two commands use one file at the same time.
import server/scenarios { check_concurrent, run_command }
import ../main { output, refused, with_log }

table Concurrent | arguments: Str {
  put            | "put log 5 v5"
  put_other      | "put log 0 v0"
  delete         | "delete log 1"
  move           | "move log 1 5"
  move_other     | "move log 2 5"
  drop           | "drop log --from 2"
  dry_run        | "drop log --from 2 --dry-run"
  scan           | "scan log"
}

test "two commands at once act as if one ran after the other" (
  first: Concurrent,
  second: Concurrent,
) with scenarios {
  // A command gives way on purpose if the other is paused for longer than --wait.
  with_log(
    4,
    () => check_concurrent(
      first.arguments,
      second.arguments,
      reads: ["scan log", "check log"],
      busy: ["it's busy"],
    ),
  )
}

test "a command gives up on a busy file after --wait" with scenarios {
  (option, limit) = each(("", 10s), ("--wait 2s ", 2s))
  with_log(1, () => {
    batch = scenarios.start_command("batch log")
    scenarios.wait(1s)
    started = Clock.now()
    expect run_command("{option}get log 1") == refused(3, "log: it's busy")
    expect limit <= Clock.now() - started < limit + 1s

    batch.close_input()
    expect batch.wait_for_exit(1s) == 0 and output("get log 1") == "v1\n"
  })
}
