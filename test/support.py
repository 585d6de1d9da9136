"""What the scripts in test/ and slow/ share. They work in the current folder."""
import json
import math
import os
import shutil
import subprocess
import time
from collections import Counter
from pathlib import Path


class Run:
    """Converts wall.obj with the built program, which has to succeed, and keeps all that it wrote."""

    def __init__(self, *options, timeout=None):
        shutil.rmtree("out", ignore_errors=True)
        command = [os.environ["PROGRAM"], "wall.obj", "out", *options]
        started = time.monotonic()
        ended = subprocess.run(command, capture_output=True, text=True, timeout=timeout)
        self.seconds = time.monotonic() - started
        assert ended.returncode == 0, (command, ended.returncode, ended.stderr)
        self.summary = ended.stdout
        self.files = {path.name: path.read_bytes() for path in Path("out").iterdir()}
        self.listings = self.load("manifest.json")["pieces"]

    def load(self, name):
        return json.loads(self.files[name])


def write_notes(notes):
    Path("notes.json").write_text(json.dumps(notes))


def write_model(faces, repeated=()):
    """Writes wall.obj. A face is its photograph, and its corners as (position, spot) texts.

    Each corner gets new lines of the repeated kinds, which may be "v" and "vt".
    """
    numbers, counts = {}, Counter()
    with open("wall.obj", "w") as file:
        def number(kind, text):
            if kind not in repeated and (kind, text) in numbers:
                return numbers[kind, text]
            file.write(f"{kind} {text}\n")
            counts[kind] += 1
            if kind not in repeated:
                numbers[kind, text] = counts[kind]
            return counts[kind]

        for photograph, face in faces:
            corners = " ".join(f"{number('v', p)}/{number('vt', s)}" for p, s in face)
            file.write(f"usemtl {photograph}\nf {corners}\n")


def carved_wall(columns, rows, depth=0.002, chart=40, spots=1000):
    """Yields the 1 mm squares of the carved wall in NOTES.md, for `write_model`.

    It has a seam after every `chart` of them, each way. The photograph is `spots` of them wide.
    """
    for row in range(rows):
        for column in range(columns):
            square = (column, row), (column + 1, row), (column + 1, row + 1), (column, row + 1)
            yield "wall", [
                (
                    f"{x}e-3 {y}e-3 {depth * math.sin(x / 9) * math.sin(y / 7):.7f}",
                    f"{(x + column // chart) / spots:.7f} {(y + row // chart) / spots:.7f}",
                )
                for x, y in square
            ]
