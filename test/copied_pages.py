#!/usr/bin/env python3
# Cleans up a product whose winners each copied a whole page and edited one file, in two runs.
# A draft of each page is only tested after that.
# An argument multiplies the number of pages, for timing by hand.
import json
import os
import subprocess
import sys
from pathlib import Path

page_count = 60 * (int(sys.argv[1]) if len(sys.argv) > 1 else 1)
file_count, winner_count = 25, 4
register_path = Path("p/experiments.json")
variants, experiments = {}, {}


def write_page(top, page, edited=None):
    folder = Path("p", top, f"page{page}")
    folder.mkdir(parents=True)
    for n in range(file_count):
        Path(folder, f"{n}.txt").write_text("edited" if n == edited else "old")


for page in range(page_count):
    write_page("default", page)
    for n in range(winner_count):
        name = f"v{page}-{n}"
        write_page(f"variants/{name}", page, edited=n)
        variants[name] = {}
        experiments[name] = {"status": "finished", "groups": [name], "winner": name}
    write_page(f"variants/draft{page}", page, edited=winner_count)
    variants[f"draft{page}"] = {}

# A running test blocks the first winner on each page.
scope = [f"page{page}/0.txt" for page in range(page_count)]
experiments["live"] = {"status": "running", "groups": ["default"], "scope": scope}
register_path.write_text(json.dumps({"variants": variants, "experiments": experiments}))


def expect_edits_after_apply(edited, clashes=0):
    report = subprocess.check_output([os.environ["PROGRAM"], "apply", "p"], text=True)
    assert ("Clashing winners" in report) == (clashes > 0)
    assert report.count("default, from ") == clashes
    for page in range(page_count):
        for n in range(file_count):
            contents = Path(f"p/default/page{page}/{n}.txt").read_text()
            assert contents == ("edited" if n in edited else "old"), (page, n)


expect_edits_after_apply(range(1, winner_count))

# The winners that waited still have the old files, and mustn't bring them back.
register = json.loads(register_path.read_text())
register["experiments"]["live"] |= {"status": "finished", "winner": "default"}
register_path.write_text(json.dumps(register))
expect_edits_after_apply(range(winner_count))
drafts = {f"draft{page}" for page in range(page_count)}
assert set(os.listdir("p/variants")) == drafts

# The drafts have an old copy of every file that was promoted, so they all wait.
register = json.loads(register_path.read_text())
for name in drafts:
    register["experiments"][name] = {"status": "finished", "groups": [name], "winner": name}
register_path.write_text(json.dumps(register))
expect_edits_after_apply(range(winner_count), clashes=page_count * winner_count)
