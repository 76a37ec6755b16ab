#!/usr/bin/env python3
# Previews products with many winners, which pile up while a control group blocks them all.
import json
import os
import subprocess
from pathlib import Path


def write_product(name, variants, files):
    for path, contents in files.items():
        target = Path(name, "variants", path)
        target.parent.mkdir(parents=True, exist_ok=True)
        target.write_text(contents)
    Path(name, "default").mkdir()
    experiments = {
        f"test-{variant}": {"status": "finished", "groups": [variant], "winner": variant}
        for variant in variants
        if variant != "base"
    }
    register = {"variants": variants, "experiments": experiments}
    Path(name, "experiments.json").write_text(json.dumps(register))


def on_one_base(count, file_count):
    variants = {f"v{n}": {"base": "base", "hides": [f"own{n}"]} for n in range(count)}
    return {"base": {}, **variants}, {f"base/{n}": "base" for n in range(file_count)}


def preview(name):
    return subprocess.check_output([os.environ["PROGRAM"], "preview", name], text=True, timeout=60)


write_product("redesign", *on_one_base(300, 5000))
assert preview("redesign").endswith("300 winners promoted, 0 held back, 300 variants retired.\n")
