#!/usr/bin/env python3
"""Converts a large generated wall, and checks all the output against the spec, exactly.

The wall's width in cells may be given as an argument.
"""
import random
import sys
from collections import Counter, defaultdict

from support import Run, write_notes

WIDTH = int(sys.argv[1]) if len(sys.argv) > 1 else 600
HEIGHT = WIDTH // 2
LIMIT = 5000
CHART = 50  # There's a seam after every 50 columns.
STEP = 100  # This is the default grid, in the millionths that positions are kept in here.
rng = random.Random(1)

# The wall has a shallow relief. Every 37th column is far thinner than the grid, so it collapses.
xs = [-700_000]
for column in range(WIDTH):
    xs.append(xs[-1] + (3 if column % 37 == 36 else 5000))
positions = {
    (column, row): (xs[column], (xs[column] // 5000 * row) % 7 * 130, row * 5050)
    for column in range(WIDTH + 1)
    for row in range(HEIGHT + 1)
}


def outlines(column, row):
    """Fills a block of 2 by 2 cells with four squares, or with a square and a concave L."""
    def square(c, r):
        return [(c, r), (c + 1, r), (c + 1, r + 1), (c, r + 1)]

    if rng.random() < 0.8:
        return [square(column + c, row + r) for c in (0, 1) for r in (0, 1)]
    ell = [(0, 0), (1, 0), (2, 0), (2, 1), (1, 1), (1, 2), (0, 2), (0, 1)]
    return [[(column + c, row + r) for c, r in ell], square(column + 1, row + 1)]


# A corner is (column, row, chart), and each has a spot of its own, so a vertex can be traced back.
faces = [
    [(c, r, column // CHART) for c, r in outline]
    for column in range(0, WIDTH - 1, 2)
    for row in range(0, HEIGHT - 1, 2)
    for outline in outlines(column, row)
]
rng.shuffle(faces)
faces_at = defaultdict(set)
for number, face in enumerate(faces, 1):
    for corner in face:
        faces_at[corner].add(number)
corner_of_spot = {(c + chart, r): (c, r, chart) for c, r, chart in faces_at}


def photograph(corner):
    return f"photo {corner[2] // 6}"


position_number = {place: number for number, place in enumerate(positions, 1)}
spot_number = {corner: number for number, corner in enumerate(corner_of_spot.values(), 1)}
with open("wall.obj", "w") as file:
    file.writelines("v %.6f %.6f %.6f\n" % tuple(n / 1e6 for n in p) for p in positions.values())
    file.writelines(f"vt {u}e-5 {v}e-5\n" for u, v in corner_of_spot)
    for face in faces:
        corners = " ".join(f"{position_number[c[:2]]}/{spot_number[c]}" for c in face)
        file.write(f"usemtl {photograph(face[0])}\nf {corners}\n")

numbers = range(1, len(faces) + 1)
notes = [{"id": n, "faces": rng.choices(numbers, k=rng.randrange(2, 200))} for n in range(500)]
notes.append({"id": "the whole wall", "faces": list(numbers)})
write_notes(notes)

run = Run("--notes", "notes.json", "--max-vertices", str(LIMIT))
print(f"took {run.seconds:.1f} s")


def rounded(corner):
    return [(n + STEP // 2) // STEP for n in positions[corner[:2]]]


def doubled_area(points):
    return sum(a[0] * b[2] - a[2] * b[0] for a, b in zip(points, points[1:] + points[:1]))


locations = defaultdict(list)
areas = Counter()
listings = run.listings
for number, listing in enumerate(listings):
    piece = run.load(listing["file"])
    assert listing["vertices"] == len(piece["vertices"]) <= LIMIT
    assert listing["triangles"] == len(piece["triangles"]) > 0
    assert listing["photograph"] == piece["photograph"]
    axes = list(zip(*piece["vertices"]))[:3]
    assert listing["low"] == list(map(min, axes)) and listing["high"] == list(map(max, axes))
    corners = [corner_of_spot[u, v] for _, _, _, u, v in piece["vertices"]]
    assert len(set(corners)) == len(corners)
    for vertex, corner in zip(piece["vertices"], corners):
        assert vertex[:3] == rounded(corner) and piece["photograph"] == photograph(corner)
    for index, (a, b, c) in enumerate(piece["triangles"]):
        # A triangle with a vertex from across a seam would belong to no face.
        [face] = faces_at[corners[a]] & faces_at[corners[b]] & faces_at[corners[c]]
        locations[face].append([number, index])
        area = doubled_area([piece["vertices"][at] for at in (a, b, c)])
        assert area >= 0
        areas[face] += area

summaries = ["manifest.json", "notes.json", "report.json"]
assert sorted(run.files) == sorted([listing["file"] for listing in listings] + summaries)

report = run.load("report.json")
assert report["collapsed"] and report["partly_collapsed"] and not report["folded"]
surviving = {e["face"]: e["surviving"] for e in report["collapsed"] + report["partly_collapsed"]}
for number, face in enumerate(faces, 1):
    assert len(locations[number]) == surviving.get(number, len(face) - 2)
    assert areas[number] == doubled_area([rounded(corner) for corner in face])

    # A face is sound unless rounding brings two of its corners together.
    if len({(x, z) for x, _, z in map(rounded, face)}) == len(face):
        assert number not in surviving

for note, remapped in zip(notes, run.load("notes.json"), strict=True):
    named = sorted(set(note["faces"]))
    assert remapped["note"] == note
    assert remapped["triangles"] == sorted(place for face in named for place in locations[face])
    assert remapped["collapsed_faces"] == [face for face in named if not locations[face]]

# The pieces are well filled, and none sprawls over more than three times a full piece's width.
assert len(listings) <= 1.5 * len(faces_at) / LIMIT + 2
for listing in listings:
    assert max(h - l for l, h in zip(listing["low"], listing["high"])) <= 3 * LIMIT**0.5 * 50
