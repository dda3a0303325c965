#!/usr/bin/env python3
# Stores a record for each minute of a year, and shows that memory doesn't grow with the file.
import os, subprocess

from helpers import kilobytes_of, minutes, program, run


def printing_kilobytes(*arguments):
    """Measures a command while it's waiting to print the last megabyte of its output."""
    size = len(run(*arguments))
    with subprocess.Popen([program, *arguments], stdout=subprocess.PIPE) as printer:
        printer.stdout.read(size - 1_000_000)
        kilobytes = kilobytes_of(printer)
        printer.stdout.read()
    return kilobytes


def heap_kilobytes(name, lines):
    """Runs a batch, and measures it while it's still waiting for more."""
    command = [program, "batch", name]
    with subprocess.Popen(command, stdin=subprocess.PIPE, stdout=subprocess.PIPE, text=True) as batch:
        for line in lines:
            print(line, file=batch.stdin, flush=True)
            assert batch.stdout.readline().startswith("ok ")
        return kilobytes_of(batch)


def load(lines):
    run("batch", "log", "--sync-once", lines=lines, from_file=True)


records = [f"{second} pulse {60 + second % 37}\n" for second in minutes]
run("create", "log")
load("put " + record for record in records)
assert run("scan", "log") == "".join(records)
assert run("scan", "log", "--reverse") == "".join(reversed(records))
assert run("check", "log").startswith(f"records: {len(records)}\n")

# Deleting the first half of the year makes room for as many new records.
size = os.path.getsize("log")
half = minutes[: len(minutes) // 2]
load(f"delete {second}\n" for second in half)
load(f"put {minutes.stop + second} x\n" for second in half)
assert run("check", "log").startswith(f"records: {len(records)}\n")
assert os.path.getsize("log") <= size + 10 * 512

# These deletions read 5,000 different leaves, which would take 2.5 MB if they were kept.
if os.path.exists("/proc/self/status"):
    run("create", "empty")
    misses = [f"delete {half.stop + 1 + 3000 * i}" for i in range(5000)]
    baseline = heap_kilobytes("empty", misses)
    assert heap_kilobytes("log", misses) <= baseline + 64

    # Each of these reads 31 MB of pages, and prints megabytes.
    for command in ["scan", "pages"]:
        assert printing_kilobytes(command, "log") <= baseline + 128
