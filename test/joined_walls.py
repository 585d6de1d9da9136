#!/usr/bin/env python3
"""Checks `--join` against runs without it, by the files that were written.

The width in cells of the carved wall may be given as an argument.
"""
import json
import math
import os
import random
import shutil
import subprocess
import sys
import time
from collections import Counter
from pathlib import Path

SIDE = int(sys.argv[1]) if len(sys.argv) > 1 else 400
CHART = 40  # The carved wall has a seam after this many cells, each way.


def convert(model, *options):
    shutil.rmtree("out", ignore_errors=True)
    subprocess.run([os.environ["PROGRAM"], model, "out", *options], check=True, capture_output=True)
    return {path.name: path.read_bytes() for path in Path("out").iterdir()}


def write_model(name, faces, repeated):
    """Writes faces of (position, spot) texts. Each corner gets new lines of the repeated kinds."""
    numbers, counts = {}, Counter()
    with open(name, "w") as file:
        def number(kind, text):
            if kind not in repeated and (kind, text) in numbers:
                return numbers[kind, text]
            file.write(f"{kind} {text}\n")
            counts[kind] += 1
            if kind not in repeated:
                numbers[kind, text] = counts[kind]
            return counts[kind]

        for photograph, face in faces:
            corners = " ".join(f"{number('v', p)}/{number('vt', s)}" for p, s in face)
            file.write(f"usemtl {photograph}\nf {corners}\n")


def tangled_faces(rng):
    """Returns faces that lie on each other and collapse, on grids of 1. Each has a single `u`."""
    def corner(u):
        position = (rng.randrange(size) + rng.choice([0, 0, 0.4, -0.5]) for size in (3, 3, 2))
        return "%s %s %s" % tuple(position), f"{u} {rng.choice(['0', '0.0', '0e1', '1'])}"

    sides = rng.choices([0, 0, 0, 0.25, 1], k=60)  # 0 and 0.25 round alike.
    faces = [(rng.choice("aab"), [corner(u) for _ in range(rng.randint(3, 6))]) for u in sides]
    return faces, sides


def read_faces(files):
    """Returns each face's triangles, as three (piece, index, photograph, numbers) each."""
    listings = json.loads(files["manifest.json"])["pieces"]
    pieces = [json.loads(files[listing["file"]]) for listing in listings]
    notes = json.loads(files["notes.json"])
    assert sum(len(note["triangles"]) for note in notes) == sum(len(p["triangles"]) for p in pieces)
    return [
        [
            [(number, index, pieces[number]["photograph"], tuple(pieces[number]["vertices"][index]))
             for index in pieces[number]["triangles"][at]]
            for number, at in note["triangles"]
        ]
        for note in notes
    ]


def shapes(faces):
    return [sorted([corner[2:] for corner in triangle] for triangle in face) for face in faces]


for seed in range(100):
    rng = random.Random(seed)
    faces, sides = tangled_faces(rng)
    write_model("wall.obj", faces, rng.choice([[], ["v"], ["vt"], ["v", "vt"]]))
    Path("notes.json").write_text(json.dumps([{"faces": [n + 1]} for n in range(len(faces))]))
    limit = rng.choice([3, 4, 20, 999])
    options = ["--notes", "notes.json", "--grid", "1", "--spot-grid", "1"]
    options += ["--max-vertices", str(limit)]
    plain, joined = convert("wall.obj", *options), convert("wall.obj", *options, "--join")
    assert joined["report.json"] == plain["report.json"], seed
    assert shapes(read_faces(joined)) == shapes(read_faces(plain)), seed

    # Within a piece, there's one vertex for each five numbers on each side of a seam.
    uses = {(*corner, side) for face, side in zip(read_faces(joined), sides)
            for triangle in face for corner in triangle}
    assert len(uses) == len({(piece, index) for piece, index, _, _, _ in uses}), seed
    assert len(uses) == len({(piece, numbers, side) for piece, _, _, numbers, side in uses}), seed
    assert all(index < limit for _, index, _, _, _ in uses), seed


def carved_faces():
    for row in range(SIDE):
        for column in range(SIDE):
            square = (column, row), (column + 1, row), (column + 1, row + 1), (column, row + 1)
            a, b, c, d = (
                (
                    f"{x}e-3 {y}e-3 {0.002 * math.sin(x / 9) * math.sin(y / 7):.7f}",
                    f"{x + column // CHART}e-4 {y + row // CHART}e-4",
                )
                for x, y in square
            )
            yield "wall", [a, b, c]
            yield "wall", [a, c, d]


# The carved wall of NOTES.md comes out just as it would have without its repeats.
write_model("wall.obj", carved_faces(), [])
expected = convert("wall.obj", "--coarse", "0.0005")
manifest = json.loads(expected.pop("manifest.json"))
manifest["settings"]["join"] = True
for repeated in (["vt"], ["v", "vt"]):
    write_model("wall.obj", carved_faces(), repeated)
    started = time.monotonic()
    joined = convert("wall.obj", "--coarse", "0.0005", "--join")
    print(f"repeating {' and '.join(repeated)} took {time.monotonic() - started:.1f} s")
    assert json.loads(joined.pop("manifest.json")) == manifest
    assert joined == expected
