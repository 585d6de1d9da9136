#!/usr/bin/env python3
"""Checks the coarse copies of awkward walls against rules 2 to 4 and 10 to 12 of NOTES.md, exactly.

It judges only the files that were written. The number of walls may be given as an argument.
"""
import math
import random
import sys
from collections import Counter, defaultdict
from fractions import Fraction
from pathlib import Path

from support import Run, carved_wall, write_model, write_notes

WALLS = int(sys.argv[1]) if len(sys.argv) > 1 else 150


def sides(polygon):
    return zip(polygon, polygon[1:] + polygon[:1])


def turn(a, b, c):
    return (b[0] - a[0]) * (c[1] - a[1]) - (b[1] - a[1]) * (c[0] - a[0])


def clip(polygon, a, b):
    """Returns the part of a convex polygon that's left of the line, or [] if that has no area."""
    turns = [turn(a, b, point) for point in polygon]
    kept = []
    for (p, s), (q, t) in sides(list(zip(polygon, turns))):
        if s >= 0:
            kept.append(p)
        if s * t < 0:
            kept.append(tuple(Fraction(s * y - t * x, s - t) for x, y in zip(p, q)))
    return kept if any(s > 0 for s in turns) else []


class Triangle:
    def __init__(self, piece, indices, notes):
        self.indices, self.notes = indices, notes
        self.vertices = a, b, c = [tuple(piece["vertices"][index]) for index in indices]
        u, v = ([end[axis] - a[axis] for axis in range(3)] for end in (b, c))
        self.normal = [u[i - 2] * v[i - 1] - u[i - 1] * v[i - 2] for i in range(3)]
        self.spots = [vertex[3:] for vertex in self.vertices]
        self.area = turn(*self.spots)
        self.outline = self.spots if self.area > 0 else self.spots[::-1]
        self.box = [(min(numbers), max(numbers)) for numbers in zip(*self.spots)]

    def point_at(self, spot):
        weights = [turn(self.spots[at - 2], self.spots[at - 1], spot) for at in range(3)]
        axes = list(zip(*self.vertices))[:3]
        return [Fraction(sum(w * n for w, n in zip(weights, axis)), self.area) for axis in axes]


def is_matched(triangle, others, distance):
    """True if each of its points is near one of the others' with the same spot and notes."""
    unmatched = [triangle.outline]
    for other in others:
        if any(a[1] <= b[0] or b[1] <= a[0] for a, b in zip(triangle.box, other.box)):
            continue
        overlap = triangle.outline
        for a, b in sides(other.outline):
            overlap = clip(overlap, a, b)
        gaps = (zip(triangle.point_at(spot), other.point_at(spot)) for spot in overlap)
        if overlap and other.notes == triangle.notes and all(
            sum((p - q) ** 2 for p, q in gap) <= distance**2 for gap in gaps
        ):
            inside, unmatched = unmatched, []
            for a, b in sides(other.outline):
                unmatched += filter(None, (clip(part, b, a) for part in inside))
                inside = [clip(part, a, b) for part in inside]
    return not unmatched


def borders(triangles):
    """Counts the edges that don't just join two triangles which have the same notes."""
    uses = defaultdict(list)
    for t in triangles:
        for (i, a), (j, b) in sides(list(zip(t.indices, t.vertices))):
            uses[min(i, j), max(i, j)].append((a, b, t.notes))
    plain = lambda found: len(found) == 2 and found[0] == (found[1][1], found[1][0], found[1][2])
    return Counter(use for found in uses.values() if not plain(found) for use in found)


def places(triangles):
    """Returns the positions and the edges between them, which other pieces may share."""
    return {frozenset(place) for t in triangles for a, b in sides(t.vertices)
            for place in ([a[:3]], [a[:3], b[:3]])}


def read_pieces(run, listings, notes):
    notes_on = defaultdict(tuple)
    for number, note in enumerate(notes):
        assert note["triangles"] == sorted(note["triangles"])
        for location in note["triangles"]:
            notes_on[tuple(location)] += (number,)
    for number, listing in enumerate(listings):
        piece = run.load(listing["file"])
        assert all(listing[name] == len(piece[name]) for name in ("vertices", "triangles"))
        assert set(sum(piece["triangles"], [])) == set(range(listing["vertices"]))
        triangles = enumerate(piece["triangles"])
        yield piece, [Triangle(piece, indices, notes_on[number, at]) for at, indices in triangles]


def check(run, distance):
    """Checks what the run wrote, and returns how many triangles the copies and the pieces have."""
    fulls = list(read_pieces(run, run.listings, run.load("notes.json")))
    copy_listings = [listing["coarse"] for listing in run.listings]
    copies = list(read_pieces(run, copy_listings, run.load("coarse-notes.json")))
    users = Counter(place for _, full in fulls for place in places(full))
    for (piece, full), (copy, coarse) in zip(fulls, copies):
        assert copy["photograph"] == piece["photograph"]
        assert not Counter(map(tuple, copy["vertices"])) - Counter(map(tuple, piece["vertices"]))
        assert borders(coarse) == borders(full)
        assert all(users[place] == 1 for place in places(full) - places(coarse))

        for ones, others in ((full, coarse), (coarse, full)):
            same = {(tuple(t.vertices), t.notes) for t in others}
            painted = [t for t in others if t.area]
            for t in ones:
                if (tuple(t.vertices), t.notes) not in same:
                    assert t.area and is_matched(t, painted, distance)

        normals = defaultdict(list)
        for t in full:
            for vertex in t.vertices:
                normals[vertex].append(t.normal)
        for t in coarse:
            for vertex in t.vertices:
                assert any(sum(p * q for p, q in zip(t.normal, n)) > 0 for n in normals[vertex])
    return Counter(coarse=sum(len(t) for _, t in copies), full=sum(len(t) for _, t in fulls))


def awkward_wall(rng):
    """Returns a model with some of: roughness, holes, seams, fins, and a badly laid photograph."""
    side = rng.randint(3, 9)
    rough, slip = rng.choice([0, 0.02, 0.3, 2]), rng.choice([0, 0, 0.02, 0.3, 0.8])
    shape = rng.choice([
        lambda x, y: (x, y, 0),
        lambda x, y: (min(x, 3), y, max(x - 3, 0)),
        lambda x, y: (x, y, math.sin(x / 2) * math.sin(y / 3)),
        lambda x, y: (math.cos(x / side * math.tau), y, math.sin(x / side * math.tau)),
    ])
    layout = rng.choice([
        lambda x, y: (x, y),
        lambda x, y: (-x, 3 * y + x),
        lambda x, y: (abs(x - 3), y),
        lambda x, y: (min(x, 4), y),
        lambda x, y: ((x - 3) ** 2 - (y - 3) ** 2, 2 * (x - 3) * (y - 3)),
        lambda x, y: ((y + 2) * math.cos(x), (y + 2) * math.sin(x)),
    ])
    lines, faces, count = [], [], (side + 1) ** 2
    cells = [(x, y) for y in range(side + 1) for x in range(side + 1)]
    for cell in cells:
        lines.append("v %.9f %.9f %.9f" % tuple(n + rng.uniform(0, rough) for n in shape(*cell)))
    spots = [tuple((n + rng.uniform(0, slip)) / 10 for n in layout(*cell)) for cell in cells]
    lines += ["vt %.9f %.9f" % spot for spot in spots + spots]

    seam, holes = rng.randint(2, 15), rng.choice([0, 0, 0.05])
    for low, (x, y) in enumerate(cells, 1):
        square = [low, low + 1, low + side + 2, low + side + 1]
        if x < side and y < side:
            for face in rng.choice([[square], [square[1:], square[:2] + square[3:]]]):
                if rng.random() >= holes:
                    faces.append(("wall", [(at, at + count * (x >= seam)) for at in face]))
    for _ in range(rng.choice([0, 0, 1, 3])):
        corners = rng.choice(faces)[1][:rng.randint(1, 3)]
        while len(corners) < 3:
            corners.append((rng.randint(1, count),) * 2)
        faces.append((rng.choice(["wall", "fin"]), rng.sample(corners, 3)))
    for name, corners in faces:
        lines += [f"usemtl {name}", "f " + " ".join("%d/%d" % corner for corner in corners)]
    return "\n".join(lines) + "\n", len(faces)


totals = Counter()
for seed in range(WALLS):
    rng = random.Random(seed)
    model, faces = awkward_wall(rng)
    Path("wall.obj").write_text(model)
    spans = [sorted(rng.choices(range(1, faces + 1), k=2)) for _ in range(rng.choice([0, 0, 1, 3]))]
    write_notes([{"faces": [*range(a, b), a]} for a, b in spans])
    grid, distance = rng.choice(["0.00000001", "0.0001", "0.25"]), rng.choice(["0.05", "0.5", "99"])
    options = ["--grid", grid, "--spot-grid", rng.choice(["0.00000001", "0.00001", "0.05"])]
    options += ["--max-vertices", rng.choice(["30", "999", "999"]), "--notes", "notes.json"]
    try:
        run = Run(*options, "--coarse", distance)
        steps = Fraction(distance) / Fraction(grid)
        totals += check(run, steps)
        assert Run(*options, "--coarse", distance).files == run.files
        for name, contents in Run(*options).files.items():
            assert name == "manifest.json" or run.files[name] == contents
        if seed % 3 == 0:  # Joining closes these walls' seams, and can make them branch.
            check(Run(*options, "--coarse", distance, "--join"), steps)
    except Exception:
        print(f"wall {seed} failed")
        raise

# Copies that equal their pieces would pass every check above.
print(f"{totals['coarse']} of {totals['full']} triangles were left")
assert totals["coarse"] < 0.85 * totals["full"]

# Two charts of the carved wall in NOTES.md. slow/coarse_walls.py has it at its full size.
write_model(carved_wall(80, 40))
totals = check(Run("--coarse", "0.0005"), 5)
assert totals["full"] == 6400 and totals["coarse"] <= 640
