#!/usr/bin/env python3
# Prunes a year of records with the built program, and measures what that costs.
import fcntl, os, random, shutil, subprocess

from helpers import command, kilobytes_of, minutes, run

rng = random.Random(1)


def keys_in(name):
    return [int(line.split()[0]) for line in run("scan", name).splitlines()]


def kilobytes_after(lines, *arguments):
    """Kills a traced command after that much of its trace, and says what memory it had then."""
    traced = command("--trace", *arguments)
    with subprocess.Popen(traced, stdout=subprocess.DEVNULL, stderr=subprocess.PIPE) as process:
        for _ in range(lines):
            assert process.stderr.readline()
        kilobytes = kilobytes_of(process) if os.path.exists("/proc/self/status") else 0
        process.kill()
    return kilobytes


run("create", "year")
run("batch", "year", "--sync-once", lines=(f"put {second} pulse 71\n" for second in minutes))
size = os.path.getsize("year")

# Deleting the oldest 43,200 one at a time takes 53,106 changes and 145,836 page writes.
shutil.copy("year", "log")
prune = f"drop 0 {minutes[43_199]}\n"
trace = run("--trace", "batch", "log", "--sync-once", lines=[prune], stream="stderr")
verbs = [line.split()[0] for line in trace.splitlines()]
assert verbs.count("intent") <= 53_106 // 4
assert verbs.count("stage") + verbs.count("install") <= 145_836 // 4
assert keys_in("log") == list(minutes[43_200:]) and os.path.getsize("log") == size

# A dry run shares the file with a reader, and a drop doesn't.
with open("log") as reader:
    fcntl.flock(reader, fcntl.LOCK_SH)
    assert run("drop", "log", "--from", 0, "--dry-run") == "would drop 482400\n"
    writer = command("--wait", "0s", "drop", "log", "--from", 0)
    assert subprocess.run(writer, capture_output=True).returncode == 3

# The largest drop leaves one empty leaf.
run("batch", "year", "--sync-once", lines=[f"drop {-2**63} {2**63 - 1}\n"])
assert run("check", "year").startswith("records: 0\nlevels: 1\n")

# This drop is killed, and so are the readers that take it up. None of them grows as it works.
first, last = minutes[100_000], minutes[130_000]
baseline = kilobytes_after(100, "drop", "log", "--from", first, "--to", last)
assert len(keys_in("log")) == 482_400
assert kilobytes_after(12_000, "drop", "log", "--from", first, "--to", last) <= baseline + 64
for _ in range(10):
    assert kilobytes_after(rng.randrange(1, 1000), "get", "log", last) <= baseline + 64

run("put", "log", first + 60, "late")
kept = [second for second in minutes[43_200:] if not first <= second <= last]
assert keys_in("log") == sorted([*kept, first + 60])
assert run("check", "log").startswith(f"records: {len(kept) + 1}\n")
