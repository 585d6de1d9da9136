#!/usr/bin/env python3
"""Checks `--join` against runs without it, by the files that were written.

The width in cells of the carved wall may be given as an argument.
"""
import random
import sys

from support import Run, carved_wall, write_model, write_notes

SIDE = int(sys.argv[1]) if len(sys.argv) > 1 else 400


def tangled_faces(rng):
    """Returns faces that lie on each other and collapse, on grids of 1. Each has a single `u`."""
    def corner(u):
        position = (rng.randrange(size) + rng.choice([0, 0, 0.4, -0.5]) for size in (3, 3, 2))
        return "%s %s %s" % tuple(position), f"{u} {rng.choice(['0', '0.0', '0e1', '1'])}"

    sides = rng.choices([0, 0, 0, 0.25, 1], k=60)  # 0 and 0.25 round alike.
    faces = [(rng.choice("aab"), [corner(u) for _ in range(rng.randint(3, 6))]) for u in sides]
    return faces, sides


def read_faces(run):
    """Returns each face's triangles, as three (piece, index, photograph, numbers) each."""
    pieces = [run.load(listing["file"]) for listing in run.listings]
    notes = run.load("notes.json")
    assert sum(len(note["triangles"]) for note in notes) == sum(len(p["triangles"]) for p in pieces)
    return [
        [
            [(number, index, pieces[number]["photograph"], tuple(pieces[number]["vertices"][index]))
             for index in pieces[number]["triangles"][at]]
            for number, at in note["triangles"]
        ]
        for note in notes
    ]


def shapes(faces):
    return [sorted([corner[2:] for corner in triangle] for triangle in face) for face in faces]


for seed in range(100):
    rng = random.Random(seed)
    faces, sides = tangled_faces(rng)
    write_model(faces, rng.choice([[], ["v"], ["vt"], ["v", "vt"]]))
    write_notes([{"faces": [n + 1]} for n in range(len(faces))])
    limit = rng.choice([3, 4, 20, 999])
    options = ["--notes", "notes.json", "--grid", "1", "--spot-grid", "1"]
    options += ["--max-vertices", str(limit)]
    plain, joined = Run(*options), Run(*options, "--join")
    assert joined.files["report.json"] == plain.files["report.json"], seed
    assert shapes(read_faces(joined)) == shapes(read_faces(plain)), seed

    # Within a piece, there's one vertex for each five numbers on each side of a seam.
    uses = {(*corner, side) for face, side in zip(read_faces(joined), sides)
            for triangle in face for corner in triangle}
    assert len(uses) == len({(piece, index) for piece, index, _, _, _ in uses}), seed
    assert len(uses) == len({(piece, numbers, side) for piece, _, _, numbers, side in uses}), seed
    assert all(index < limit for _, index, _, _, _ in uses), seed


def carved_triangles():
    for photograph, (a, b, c, d) in carved_wall(SIDE, SIDE):
        yield photograph, [a, b, c]
        yield photograph, [a, c, d]


# The carved wall of NOTES.md comes out just as it would have without its repeats.
write_model(carved_triangles())
expected = Run("--coarse", "0.0005")
manifest = expected.load("manifest.json")
manifest["settings"]["join"] = True
for repeated in (["vt"], ["v", "vt"]):
    write_model(carved_triangles(), repeated)
    joined = Run("--coarse", "0.0005", "--join")
    print(f"repeating {' and '.join(repeated)} took {joined.seconds:.1f} s")
    assert joined.load("manifest.json") == manifest
    assert joined.files.keys() == expected.files.keys()
    for name, contents in expected.files.items():
        assert name == "manifest.json" or joined.files[name] == contents
