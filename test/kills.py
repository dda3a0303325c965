#!/usr/bin/env python3
# Kills the built program at random moments of a long batch, and compares the file with a model.
import os, random, subprocess, time

program = os.environ["PROGRAM"]
rng = random.Random(1)


def run(*arguments):
    return subprocess.run([program, *arguments], check=True, capture_output=True, text=True).stdout


def apply(model, line):
    verb, key, *value = line.split()
    if verb == "put":
        model[int(key)] = value[0]
    else:
        model.pop(int(key), None)


run("create", "log", "--page-size", "64", "--value-size", "4")
model = {}
for _ in range(60):
    put_share = rng.choice([0.2, 0.8])
    lines = [
        f"put {rng.randrange(300)} {rng.randrange(9999)}"
        if rng.random() < put_share
        else f"delete {rng.randrange(300)}"
        for _ in range(5000)
    ]
    with open("lines", "w") as file:
        file.write("\n".join(lines) + "\n")

    with open("lines") as file:
        batch = subprocess.Popen([program, "batch", "log"], stdin=file, stdout=subprocess.PIPE)
    assert batch.stdout.readline() == b"ok 1\n"
    time.sleep(rng.random() / 100)
    batch.kill()
    acknowledged = 1 + batch.stdout.read().count(b"\n")
    batch.wait()

    for line in lines[:acknowledged]:
        apply(model, line)

    # The next line may have been committed just before the kill.
    found = [tuple(line.split()) for line in run("scan", "log").splitlines()]
    if found != [(str(key), model[key]) for key in sorted(model)]:
        apply(model, lines[acknowledged])
    assert found == [(str(key), model[key]) for key in sorted(model)]
    assert run("check", "log").startswith(f"records: {len(model)}\n")
