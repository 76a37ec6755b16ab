#!/usr/bin/env python3
# Runs the README's example, and compares each command's output with what's shown below it.
import os
import re
import shutil
import subprocess
from pathlib import Path

project = Path(__file__).resolve().parent.parent
shutil.copytree(project / "demo", "demo")
os.mkdir("tmp")
os.symlink(os.environ["PROGRAM"], "tmp/expfold")

blocks = re.findall(r"```console\n(.*?)```", (project / "README.md").read_text(), re.DOTALL)
assert blocks
for step in re.split(r"^\$ ", "".join(blocks), flags=re.MULTILINE)[1:]:
    command, shown = step.split("\n", 1)
    assert subprocess.check_output(command, shell=True, text=True) == shown, command
