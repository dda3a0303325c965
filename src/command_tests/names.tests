// A file is renamed, removed or replaced while a command is writing to it.
import file_details
import io
import sim
import server/scenarios { read_file_bytes, run_command, write_file }
import ../main { Writer, output, with_log }

type NameChange = rename | swap | unlink

// Takes the name "log" from its file, which is then called "old", and copies that to "seen".
fn change_name(change: NameChange) {
  write_file("seen", read_file_bytes("log") else panic("the log was created"))
  scenarios.main_host()
    .run_function(
      () => {
        if change is :unlink {
          file_details.make_hard_link("log", "old")
          io.remove("log")
        } else {
          io.rename("log", "old")
        }

        if change is :swap { io.rename("new", "log") }
      } catch _ {
        panic("the disk is sound")
      }
    )
}

test "whenever its file loses its name, a writer acknowledges nothing more" with scenarios {
  set_time_limit(120s)
  (writer, change, operation) = (each(Writer.all), each(NameChange.all), each(1..=70))
  with_log(2, () => {
    expect output("create new") == ""
    (result, paused) = sim.pause_at_file_operation(
      operation,
      1m,
      () => run_command(writer.arguments, "put 5 v5\nput 6 v6\n"),
      _ => change_name(change),
    )

    if paused is none { return }
    expect operation < 70  // So no operation was left out.

    // It may have been done by then, or may not have opened the file yet.
    if read_file_bytes("old") == read_file_bytes("seen") { return }
    expect result.exit_code == 3 and result.stderr.starts_with("twobuf: log: ")
    expect result.stdout == "" or (result.stdout == "ok 1\n" and output("get seen 5") == "v5\n")
  })
}

test "a batch exits with 3 if its file loses its name, even after its last line" with scenarios {
  with_log(0, () => {
    batch = scenarios.start_command("batch log")
    batch.type_text("put 1 a\n")
    scenarios.wait(1s)
    change_name(:rename)
    batch.type_text(each("", "put 1 a\n", "nonsense\n"))
    batch.close_input()
    expect batch.wait_for_exit(1s) == 3 and batch.stdout() == "ok 1\n"
  })
}
