# What the Python scripts share: writing a product, and running the built program on it.
import json
import os
import subprocess
import sys
from pathlib import Path

# A script's argument multiplies its sizes, for timing by hand.
scale = int(sys.argv[1]) if len(sys.argv) > 1 else 1


def running(groups, **fields):
    return {"status": "running", "groups": groups, **fields}


def finished(winner, among=None):
    return {"status": "finished", "groups": among or [winner], "winner": winner}


class Product:
    def __init__(self, name="p"):
        self.folder = Path(name)
        self.register = {"variants": {}, "experiments": {}}
        (self.folder / "default").mkdir(parents=True)

    @property
    def experiments(self):
        return self.register["experiments"]

    # `files` has each path's text or bytes.
    def write(self, top, files):
        for path, contents in files.items():
            target = self.folder / top / path
            target.parent.mkdir(parents=True, exist_ok=True)
            target.write_bytes(contents.encode() if isinstance(contents, str) else contents)

    def add_variant(self, name, files, **fields):
        self.register["variants"][name] = fields
        self.write(f"variants/{name}", files)

    def save_register(self):
        (self.folder / "experiments.json").write_text(json.dumps(self.register))

    # Runs a command that has to succeed, and returns what it prints.
    def run(self, command, *arguments, timeout=None):
        line = [os.environ["PROGRAM"], command, self.folder, *arguments]
        return subprocess.check_output(line, text=True, timeout=timeout)

    # Also reads back the register that `apply` leaves.
    def apply(self):
        report = self.run("apply")
        self.register = json.loads((self.folder / "experiments.json").read_text())
        return report

    def default(self, path):
        return self.folder / "default" / path

    def variant_folders(self):
        return set(os.listdir(self.folder / "variants"))
