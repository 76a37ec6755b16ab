#!/usr/bin/env python3
# Cleans up a site on which many scoped tests are running, one of them with a very long scope.
# An argument multiplies the number of pages, for timing by hand.
import json
import os
import subprocess
import sys
from pathlib import Path

page_count = 300 * (int(sys.argv[1]) if len(sys.argv) > 1 else 1)
names = [f"{n}.txt" for n in range(50)]
variants, experiments = {}, {}


def write(path, contents):
    path = Path("p", path)
    path.parent.mkdir(parents=True, exist_ok=True)
    path.write_text(contents)


def add_experiment(name, path, **fields):
    variants[name] = {}
    write(f"variants/{name}/{path}", name)
    experiments[name] = {"groups": ["default", name], **fields}


# Each page has a winner. A third of the pages have a test of their own, and a third share one.
for page in range(page_count):
    for name in names:
        write(f"default/page{page}/{name}", "old")
    add_experiment(f"win{page}", f"page{page}/0.txt", status="finished", winner=f"win{page}")
    if page % 3 == 0:
        add_experiment(f"live{page}", f"page{page}/1.txt", status="running", scope=[f"page{page}"])
wide_scope = [f"page{page}/{name}" for page in range(1, page_count, 3) for name in names]
add_experiment("wide", "page1/1.txt", status="running", scope=wide_scope)
write("experiments.json", json.dumps({"variants": variants, "experiments": experiments}))


def run(*arguments):
    return subprocess.check_output([os.environ["PROGRAM"], *arguments], text=True)


before = run("show", "p", "wide", "--experiment", "wide")
assert len(before.splitlines()) == len(wide_scope)
report = run("apply", "p")
assert run("show", "p", "wide", "--experiment", "wide") == before
for page in range(page_count):
    expected = f"win{page}" if page % 3 == 2 else "old"
    assert Path(f"p/default/page{page}/0.txt").read_text() == expected, page
assert report.split("Blocking tests\n")[1].split("\n\n")[0].splitlines() == [
    f"  wide blocks {page_count // 3:,} winners, {page_count // 3:,} by itself",
    *(f"  live{page} blocks 1 winner, 1 by itself" for page in range(0, page_count, 3)),
]
assert f"  wide: default sees the same {len(wide_scope):,} files in page1/0.txt, " in report
saved = json.loads(Path("p/experiments.json").read_text())
assert saved["experiments"]["wide"]["scope"] == wide_scope
