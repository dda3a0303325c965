#!/usr/bin/env python3
# A third page or a stack of parents needs no heap: it could be an array, or the frames of a
# recursion. Stet has no claim about the stack, so this looks in the source and asks the compiler.
import json, pathlib, re, subprocess

project = pathlib.Path(__file__).resolve().parent.parent

# The only arrays are the header's records, and an intent's three steps.
record_sizes = {"shape_size", "counters_size", "intent_size", "drop_size", "max_steps"}
for path in sorted(project.glob("src/**/*.stet")):
    code = re.sub(r"//.*", "", path.read_text())
    allowed = record_sizes | ({"size"} if path.name == "header.stet" else set())
    for size in re.findall(r";\s*([^;\[\]{}]+?)\s*\]", code):
        assert size.removeprefix("header.") in allowed, f"{path.name} has an array of {size} items"
    assert not re.search(r"\barrays\b", code), f"{path.name} makes an array"

# The target is fixed so that every machine gets the same numbers.
library = pathlib.Path.cwd() / "firmware"
build = ["stet", "build", "test/firmware.stet", "--lib", "c", "--target", "x86_64-linux-gnu"]
subprocess.run([*build, "-o", library], cwd=project, check=True)

assert "_stet_tests_stack 0" in (library / "firmware_rt.h").read_text(), "the engine recurses"

# The most stack that each operation can take, on any input and with pages of any size. Each budget
# leaves less than 256 bytes spare. If a fair change needs more, raise it by what the change took.
budgets = {
    "start": 2384, "get": 1520, "scan": 1808, "check": 1904,
    "put": 2000, "delete": 1872, "drop": 2432, "move": 2192,
    "undo_split": 1856, "start_read_only": 1728, "save_unsynced": 2096,
}
pattern = r"// (\w+) .* Its own frames take about (\d+) bytes of stack"
taken = dict(re.findall(pattern, (library / "firmware.h").read_text()))
for operation, budget in budgets.items():
    assert int(taken[operation]) <= budget, f"{operation} takes {taken[operation]} bytes of stack"

# Between operations, a tree is its device, its shape, its counters and the fields of its two
# buffers. For a file that's read without being recovered, it also has a page number for each slot,
# and a drop's range.
types = json.loads((library / "firmware.json").read_text())["types"]
tree_size = next(type["size"] for type in types if type["name"] == "Engine")
assert tree_size <= 288, f"a tree takes {tree_size} bytes beside its two pages"
