#!/usr/bin/env python3
# Cleans up a large product with the built program, and checks the bytes that it leaves.
# An argument multiplies the sizes, for timing by hand.
import json
import os
import subprocess
import sys
from pathlib import Path

scale = int(sys.argv[1]) if len(sys.argv) > 1 else 1
page_count, depth = 200 * scale, 300 * scale
names = [f"{n}.txt" for n in range(50)]
picture = os.urandom(20_000_000 * scale)
variants, experiments = {}, {}


def write(path, contents):
    path = Path("p", path)
    path.parent.mkdir(parents=True, exist_ok=True)
    path.write_bytes(contents)


def add_variant(name, paths, base=None):
    variants[name] = {"base": base}
    for path in paths:
        write(f"variants/{name}/{path}", name.encode())


# Each page has a finished experiment on its first three files.
for page in range(page_count):
    paths = [f"page{page}/{name}" for name in names]
    for path in paths:
        write(f"default/{path}", b"old")
    groups = [f"win{page}", f"lose{page}"]
    for group in groups:
        add_variant(group, paths[:3])
    experiments[f"test{page}"] = {"status": "finished", "groups": groups, "winner": groups[0]}
write("variants/win0/page0/0.txt", picture)

# The running groups are at the end of a long chain, whose first link covers the even pages.
add_variant("link0", [f"page{p}/{n}" for p in range(0, page_count, 2) for n in names[:3]], "lose1")
for link in range(1, depth):
    add_variant(f"link{link}", ["link.txt"], f"link{link - 1}")
experiments["live"] = {"status": "running", "groups": [f"link{depth - n}" for n in range(1, 21)]}
experiments["test1"]["winner"] = "default"
write("experiments.json", json.dumps({"variants": variants, "experiments": experiments}).encode())


def run(*arguments):
    return subprocess.check_output([os.environ["PROGRAM"], *arguments], text=True)


before = run("show", "p", f"link{depth - 1}")
run("apply", "p")
assert run("show", "p", f"link{depth - 1}") == before
assert Path("p/default/page0/0.txt").read_bytes() == picture
for page in range(page_count):
    expected = f"win{page}" if page % 2 == 0 else "old"
    assert Path(f"p/default/page{page}/1.txt").read_text() == expected, page
overtaken = json.loads(Path("p/experiments.json").read_text())["experiments"]["live"]["overtaken"]
assert overtaken == {f"page{p}/{n}": f"test{p}" for p in range(0, page_count, 2) for n in names[:3]}
waiting = {f"win{page}" for page in range(3, page_count, 2)}
assert set(os.listdir("p/variants")) == waiting | {"lose1"} | {f"link{n}" for n in range(depth)}
