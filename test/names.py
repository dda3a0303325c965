#!/usr/bin/env python3
# Changes what a file's name leads to while the built program is writing to it.
import fcntl, os, subprocess, tempfile, time

from helpers import program


def shell(line):
    return subprocess.run(line, shell=True, check=True, capture_output=True, text=True).stdout


def start(*arguments):
    pipe = subprocess.PIPE
    return subprocess.Popen([program, *arguments], stdin=pipe, stdout=pipe, stderr=pipe, text=True)


def wait_until_open(process):
    """Returns once the process has the file d/f open."""
    for _ in range(1000):
        if not os.path.exists("/proc/self/fd"):
            return time.sleep(1)
        if os.path.realpath("d/f") in shell(f"ls -l /proc/{process.pid}/fd/ || true"):
            return time.sleep(0.05)
        time.sleep(0.01)
    raise AssertionError("the file wasn't opened")


def set_up():
    os.chdir(tempfile.mkdtemp(dir=top))
    shell('mkdir d; "$PROGRAM" create d/f; "$PROGRAM" create new; ln -s d/f link')


top = os.getcwd()
for name, change in [
    ("d/f", "mv d/f f.old; mv new d/f"),
    ("d/f", "mv d/f f.old"),
    ("d/f", "ln d/f b; rm d/f"),
    ("d/f", "mv new d/f"),
    ("d/f", "mv d e; mkdir d; mv new d/f"),
    ("link", "ln -sf new link"),
    ("link", "rm link"),
    ("link", "mv d/f f.old; mv new d/f"),
]:
    set_up()
    batch = start("batch", name)
    print("put 1 a", file=batch.stdin, flush=True)
    assert batch.stdout.readline() == "ok 1\n"
    shell(change)
    assert batch.communicate("put 2 b\n")[0] == "" and batch.returncode == 3, change

    set_up()
    batch = start("batch", name, "--sync-once")
    wait_until_open(batch)
    shell(change)
    assert batch.communicate("put 2 b\n")[0] == "" and batch.returncode == 3, change

    set_up()
    with open("d/f", "rb") as reader:
        fcntl.flock(reader, fcntl.LOCK_SH)
        before = reader.read()
        put = start("--wait", "60s", "put", name, "2", "b")
        wait_until_open(put)
        shell(change)
        fcntl.flock(reader, fcntl.LOCK_UN)
        put.communicate()
        assert put.returncode == 3 and os.pread(reader.fileno(), 1 << 16, 0) == before, change

# The name may also leave its file and come back.
set_up()
batch = start("batch", "d/f")
print("put 1 a", file=batch.stdin, flush=True)
assert batch.stdout.readline() == "ok 1\n"
shell("ln d/f b; rm d/f; ln b d/f")
assert batch.communicate("put 2 b\n")[0] == "ok 2\n" and batch.returncode == 0

# A link of either kind is as good as the file's first name.
set_up()
shell('ln d/f hard; "$PROGRAM" put link 1 a; "$PROGRAM" put hard 2 b')
assert shell('echo "put 3 c" | "$PROGRAM" batch link --sync-once') == "ok 1\n"
assert shell('echo "put 4 d" | "$PROGRAM" batch link') == "ok 1\n"
assert shell('"$PROGRAM" scan d/f') == "1 a\n2 b\n3 c\n4 d\n"
