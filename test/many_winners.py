#!/usr/bin/env python3
# Previews products with many winners, which pile up while a control group blocks them all.
import json
import os
import resource
import subprocess
from pathlib import Path


def write_product(name, variants, files):
    for path, contents in files.items():
        target = Path(name, "variants", path)
        target.parent.mkdir(parents=True, exist_ok=True)
        target.write_text(contents)
    Path(name, "default").mkdir(parents=True)
    experiments = {
        f"test-{variant}": {"status": "finished", "groups": [variant], "winner": variant}
        for variant in variants
        if variant != "base"
    }
    register = {"variants": variants, "experiments": experiments}
    Path(name, "experiments.json").write_text(json.dumps(register))


def on_one_base(count, file_count=500):
    variants = {f"v{n}": {"base": "base", "hides": [f"own{n}"]} for n in range(count)}
    return {"base": {}, **variants}, {f"base/{n}": "base" for n in range(file_count)}


def with_a_rival(count):
    variants, files = on_one_base(count)
    return {**variants, "rival": {"hides": [Path(path).name for path in files]}}, files


def with_rival_folders(count):
    variants, files = on_one_base(count)
    return {**variants, "rival": {}}, files | {f"rival/{Path(path).name}/x": "" for path in files}


def on_separate_pages(count):
    return {f"v{n}": {"hides": [f"{n}/{k}" for k in range(500)]} for n in range(count)}, {}


def all_at_odds(count):
    names = [f"v{n}" for n in range(count * 10)]
    return {name: {} for name in names}, {f"{name}/title": name for name in names}


def preview(name):
    return subprocess.check_output([os.environ["PROGRAM"], "preview", name], text=True, timeout=60)


write_product("redesign", *on_one_base(300, 5000))
assert preview("redesign").endswith("300 winners promoted, 0 held back, 300 variants retired.\n")


def processor_time(name):
    before = resource.getrusage(resource.RUSAGE_CHILDREN)
    preview(name)
    after = resource.getrusage(resource.RUSAGE_CHILDREN)
    return after.ru_utime + after.ru_stime - before.ru_utime - before.ru_stime


# However the winners overlap, 16 times as many should take about 16 times as long. Comparing every
# pair of them would take up to 256 times.
too_slow = []
for shape in on_one_base, with_a_rival, with_rival_folders, on_separate_pages, all_at_odds:
    times = []
    for count in 25, 400:
        name = f"{shape.__name__}{count}"
        write_product(name, *shape(count))
        times.append(processor_time(name))
    if times[1] > 64 * times[0]:
        too_slow.append(f"{shape.__name__}: {times[0]:.2f} s, then {times[1]:.2f} s")
assert not too_slow, too_slow
