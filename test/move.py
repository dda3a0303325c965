#!/usr/bin/env python3
# Moves records in a year's file and in the largest pages, and kills the built program as it does.
import os, random, subprocess, time

program = os.environ["PROGRAM"]
rng = random.Random(1)


def run(*arguments, lines=()):
    command = [program, *map(str, arguments)]
    text = "".join(lines)
    return subprocess.run(command, input=text, check=True, capture_output=True, text=True).stdout


def create(name, records, *options):
    run("create", name, *options)
    run("batch", name, "--sync-once", lines=(f"put {key} {records[key]}\n" for key in records))


def checked_records(name):
    records = {int(key): value for key, value in map(str.split, run("scan", name).splitlines())}
    assert run("check", name).startswith(f"records: {len(records)}\n")
    return records


def random_moves(records, count, key_limit):
    keys, taken, moves = list(records), set(records), []
    while len(moves) < count:
        index, new_key = rng.randrange(len(keys)), rng.randrange(-key_limit, key_limit)
        if new_key not in taken:
            moves.append((keys[index], new_key))
            taken ^= {keys[index], new_key}
            keys[index] = new_key
    return moves


def after(records, moves):
    records = dict(records)
    for key, new_key in moves:
        records[new_key] = records.pop(key)
    return records


def lines_of(moves):
    return (f"move {key} {new_key}\n" for key, new_key in moves)


year = {second: f"pulse{second}" for second in range(0, 365 * 24 * 3600, 60)}
longest = {key: rng.randbytes(8186).hex() for key in range(100)}
for name, records, count, options in [
    ("year", year, 100_000, []),
    ("longest", longest, 1000, ["--page-size", 65536, "--value-size", 16372]),
]:
    create(name, records, *options)
    moves = random_moves(records, count, 2 * max(records))
    assert run("batch", name, "--sync-once", lines=lines_of(moves)) == f"ok {count}\n"
    assert checked_records(name) == after(records, moves)

records = {key: str(key) for key in range(200)}
create("log", records, "--page-size", 64, "--value-size", 4)
for _ in range(60):
    moves = random_moves(records, 5000, 300)
    with open("lines", "w") as file:
        file.writelines(lines_of(moves))
    with open("lines") as file:
        batch = subprocess.Popen([program, "batch", "log"], stdin=file, stdout=subprocess.PIPE)
    assert batch.stdout.readline() == b"ok 1\n"
    time.sleep(rng.random() / 100)
    batch.kill()
    acknowledged = 1 + batch.stdout.read().count(b"\n")
    batch.wait()

    # The next line may have been committed just before the kill.
    found = checked_records("log")
    assert found in (after(records, moves[:acknowledged]), after(records, moves[: acknowledged + 1]))
    records = found
