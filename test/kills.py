#!/usr/bin/env python3
# Kills the built program at random moments of a long batch, and compares the file with a model.
import random

from helpers import kill_a_batch, run

rng = random.Random(1)


def apply(model, line):
    verb, key, *value = line.split()
    if verb == "put":
        model[int(key)] = value[0]
    else:
        model.pop(int(key), None)


run("create", "log", "--page-size", "64", "--value-size", "4")
model = {}
for _ in range(60):
    put_share = rng.choice([0.2, 0.8])
    lines = [
        f"put {rng.randrange(300)} {rng.randrange(9999)}\n"
        if rng.random() < put_share
        else f"delete {rng.randrange(300)}\n"
        for _ in range(5000)
    ]
    kill_a_batch("log", model, lines, apply, rng)
