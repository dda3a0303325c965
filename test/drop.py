#!/usr/bin/env python3
# Prunes a year of records with the built program, and measures what that costs.
import fcntl, os, random, shutil, subprocess

program = os.environ["PROGRAM"]
minutes = range(0, 365 * 24 * 3600, 60)
rng = random.Random(1)


def run(*arguments, input=""):
    command = [program, *map(str, arguments)]
    return subprocess.run(command, input=input, check=True, capture_output=True, text=True)


def keys_in(name):
    return [int(line.split()[0]) for line in run("scan", name).stdout.splitlines()]


def kilobytes_after(lines, *arguments):
    """Kills a traced command after that much of its trace, and says what memory it had then."""
    command = [program, "--trace", *map(str, arguments)]
    with subprocess.Popen(command, stdout=subprocess.DEVNULL, stderr=subprocess.PIPE) as process:
        for _ in range(lines):
            assert process.stderr.readline()
        kilobytes = 0
        if os.path.exists("/proc/self/status"):
            with open(f"/proc/{process.pid}/status") as status:
                kilobytes = next(int(row.split()[1]) for row in status if row.startswith("RssAnon"))
        process.kill()
    return kilobytes


run("create", "year")
run("batch", "year", "--sync-once", input="".join(f"put {second} pulse 71\n" for second in minutes))
size = os.path.getsize("year")

# Deleting the oldest 43,200 one at a time takes 53,106 changes and 145,836 page writes.
shutil.copy("year", "log")
pruned = run("--trace", "batch", "log", "--sync-once", input=f"drop 0 {minutes[43_199]}\n")
verbs = [line.split()[0] for line in pruned.stderr.splitlines()]
assert verbs.count("intent") <= 53_106 // 4
assert verbs.count("stage") + verbs.count("install") <= 145_836 // 4
assert keys_in("log") == list(minutes[43_200:]) and os.path.getsize("log") == size

# A dry run shares the file with a reader, and a drop doesn't.
with open("log") as reader:
    fcntl.flock(reader, fcntl.LOCK_SH)
    assert run("drop", "log", "--from", 0, "--dry-run").stdout == "would drop 482400\n"
    writer = [program, "--wait", "0s", "drop", "log", "--from", "0"]
    assert subprocess.run(writer, capture_output=True).returncode == 3

# The largest drop leaves one empty leaf.
run("batch", "year", "--sync-once", input=f"drop {-2**63} {2**63 - 1}\n")
assert run("check", "year").stdout.startswith("records: 0\nlevels: 1\n")

# This drop is killed, and so are the readers that take it up. None of them grows as it works.
first, last = minutes[100_000], minutes[130_000]
baseline = kilobytes_after(100, "drop", "log", "--from", first, "--to", last)
assert len(keys_in("log")) == 482_400
assert kilobytes_after(12_000, "drop", "log", "--from", first, "--to", last) <= baseline + 64
for _ in range(10):
    assert kilobytes_after(rng.randrange(1, 1000), "get", "log", last) <= baseline + 64

run("put", "log", first + 60, "late")
kept = [second for second in minutes[43_200:] if not first <= second <= last]
assert keys_in("log") == sorted([*kept, first + 60])
assert run("check", "log").stdout.startswith(f"records: {len(kept) + 1}\n")
