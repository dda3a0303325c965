// What --trace prints.
import server/scenarios { CommandResult, run_command }
import ../main { with_log }

test "the trace shows a split of three pages in two buffers" with scenarios {
  with_log(6, () => {
    expect run_command("--trace put log 7 v7").stderr == """
      load    A <- page 3 (branch at level 1, 2/4 full)
      load    A <- page 2 (leaf, 4/4 full)
      load    A <- page 3 (branch at level 1, 2/4 full)
      load    A <- page 2 (leaf, 4/4 full)
      stage   A -> slot 0 for page 2 (leaf, 2/4 full)
      stage   B -> slot 1 for page 4 (leaf, 2/4 full)
      load    A <- page 3 (branch at level 1, 2/4 full)
      stage   A -> slot 2 for page 3 (branch at level 1, 3/4 full)
      intent  split: slot 0 -> page 2, slot 1 -> page 4, slot 2 -> page 3
      load    A <- slot 1 for page 4 (leaf, 2/4 full)
      install A -> page 4
      load    A <- slot 0 for page 2 (leaf, 2/4 full)
      install A -> page 2
      load    A <- slot 2 for page 3 (branch at level 1, 3/4 full)
      install A -> page 3
      done    split
      load    A <- page 4 (leaf, 2/4 full)
      stage   A -> slot 0 for page 4 (leaf, 3/4 full)
      intent  put: slot 0 -> page 4
      load    A <- slot 0 for page 4 (leaf, 3/4 full)
      install A -> page 4
      done    put

      """
  })
}

test "every command takes --trace, and prints the same with it" with scenarios {
  command = each(
    "put log 1 v1",
    "get log 1",
    "delete log 9",
    "move log 1 1",
    "drop log --from 9",
    "drop log --to 9 --dry-run",
    "batch log",
    "scan log",
    "check log",
    "pages log",
  )
  with_log(1, () => {
    traced = run_command("--trace {command}", input: "delete 9\n")
    expect traced.stderr.lines().first() == "load    A <- page 1 (leaf, 1/4 full)"
    expect CommandResult { ..traced, stderr: "" } == run_command(command, input: "delete 9\n")
    expect run_command("--trace create new").stderr.contains("load    A <- slot 0 for page 1")
  })
}
