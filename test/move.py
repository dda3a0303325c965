#!/usr/bin/env python3
# Moves records in a year's file and in the largest pages, and kills the built program as it does.
import random

from helpers import checked_records, kill_a_batch, minutes, run

rng = random.Random(1)


def create(name, records, *options):
    run("create", name, *options)
    run("batch", name, "--sync-once", lines=(f"put {key} {records[key]}\n" for key in records))


def random_moves(records, count, key_limit):
    keys, taken, moves = list(records), set(records), []
    while len(moves) < count:
        index, new_key = rng.randrange(len(keys)), rng.randrange(-key_limit, key_limit)
        if new_key not in taken:
            moves.append(f"move {keys[index]} {new_key}\n")
            taken ^= {keys[index], new_key}
            keys[index] = new_key
    return moves


def apply(records, line):
    _, key, new_key = line.split()
    records[int(new_key)] = records.pop(int(key))


year = {second: f"pulse{second}" for second in minutes}
longest = {key: rng.randbytes(8186).hex() for key in range(100)}
for name, records, count, options in [
    ("year", year, 100_000, []),
    ("longest", longest, 1000, ["--page-size", 65536, "--value-size", 16372]),
]:
    create(name, records, *options)
    moves = random_moves(records, count, 2 * max(records))
    assert run("batch", name, "--sync-once", lines=moves) == f"ok {count}\n"
    for line in moves:
        apply(records, line)
    assert checked_records(name) == sorted(records.items())

records = {key: str(key) for key in range(200)}
create("log", records, "--page-size", 64, "--value-size", 4)
for _ in range(60):
    kill_a_batch("log", records, random_moves(records, 5000, 300), apply, rng)
