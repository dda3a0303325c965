# What the scripts in this folder share.
import os, subprocess, time

program = os.environ["PROGRAM"]

# A key for each minute of a year.
minutes = range(0, 365 * 24 * 3600, 60)


def command(*arguments):
    return [program, *map(str, arguments)]


def input_file(lines):
    with open("lines", "w") as file:
        file.writelines(lines)
    return open("lines")


def run(*arguments, lines=(), from_file=False, stream="stdout"):
    """Returns what a command prints, and fails if it does. Its lines come from a pipe or a file."""
    options = {"check": True, "capture_output": True}
    if from_file:
        with input_file(lines) as file:
            done = subprocess.run(command(*arguments), stdin=file, **options)
    else:
        done = subprocess.run(command(*arguments), input="".join(lines).encode(), **options)
    return getattr(done, stream).decode()


def checked_records(name):
    """The file's records in the order of a scan, once a check has agreed on their number."""
    records = [line.split(" ", 1) for line in run("scan", name).splitlines()]
    assert run("check", name).startswith(f"records: {len(records)}\n")
    return [(int(key), value) for key, value in records]


def kill_a_batch(name, records, lines, apply, rng):
    """Kills a batch at a random moment, and expects to find each line that it acknowledged.

    `records` is the model, and `apply` makes one line's change to it."""
    with input_file(lines) as file:
        batch = subprocess.Popen(command("batch", name), stdin=file, stdout=subprocess.PIPE)
    assert batch.stdout.readline() == b"ok 1\n"
    time.sleep(rng.random() / 100)
    batch.kill()
    acknowledged = 1 + batch.stdout.read().count(b"\n")
    batch.wait()

    for line in lines[:acknowledged]:
        apply(records, line)

    # The next line may have been committed just before the kill.
    found = checked_records(name)
    if found != sorted(records.items()):
        apply(records, lines[acknowledged])
    assert found == sorted(records.items())


def kilobytes_of(process):
    """How much memory of its own a process has. It needs Linux's /proc."""
    with open(f"/proc/{process.pid}/status") as status:
        return next(int(row.split()[1]) for row in status if row.startswith("RssAnon"))
