#!/usr/bin/env python3
"""Converts single faces of 300,000 corners in good time, and checks that the sound ones are whole."""
import gc
import math

from support import Run

gc.disable()  # Nothing here has cycles, and looking for them takes much of the time.

HALF = 150_000


def turned(outline, angle):
    cos, sin = math.cos(angle), math.sin(angle)
    return [(x * cos - y * sin, x * sin + y * cos) for x, y in outline]


strip = [(n / 100, 0) for n in range(HALF)] + [(n / 100, 1) for n in reversed(range(HALF))]
arc = [(math.cos(3 * n / HALF), math.sin(3 * n / HALF)) for n in range(HALF)]
arch = [(100 * x, 100 * y) for x, y in arc] + [(80 * x, 80 * y) for x, y in reversed(arc)]
wedge = [(n / 100, 0) for n in range(2 * HALF - 1)] + [(5, 5)]


def wall_around(path):
    """Returns a wall whose first corner has a bridge to the start of a closed path."""
    return [(-1, -1), *path, (-1, -1), (2100, -1), (2100, 9), (-1, 9)]


zigzag = [(n / 100, n % 2 / 100) for n in range(HALF - 2)]
slit = wall_around(zigzag + zigzag[-2::-1])
tops = [(n / 100, n % 3 % 2) for n in range(HALF - 2)]  # Every third side is a bridge.
niches = wall_around(tops + [(x, -y / 2) for x, y in tops[-2::-1]])


def convert(outline):
    count = len(outline)
    with open("wall.obj", "w") as file:
        file.writelines(f"v {x:.6f} {y:.6f} 0\nvt {n}e-5 0\n" for n, (x, y) in enumerate(outline))
        file.write("f " + " ".join(f"{n}/{n}" for n in range(1, count + 1)) + "\n")

    # Each takes under a second, and a minute or more if the work grows with the square of the corners.
    return Run("--max-vertices", str(count), timeout=30)


def triangles_in(run):
    piece = run.load("piece-00000.json")
    return [[piece["vertices"][at] for at in triangle] for triangle in piece["triangles"]]


def doubled_area(a, b, c):
    return (b[0] - a[0]) * (c[1] - a[1]) - (b[1] - a[1]) * (c[0] - a[0])


faces = {"arch": arch, "strip": strip, "wedge": wedge}
faces |= {"turned": turned(strip, 0.4), "upright": turned(strip, math.pi / 2)}
faces |= {"upright wedge": turned(wedge, math.pi / 2)}
faces |= {"slit": slit, "niches": turned(niches, 0.4)}

for name, outline in faces.items():
    # A position that's repeated with another spot makes a face unsound, so it's cut another way.
    run = convert(outline + outline[-1:])
    is_folded = any(doubled_area(*corners) < 0 for corners in triangles_in(run))
    assert run.summary.endswith(f": 0 collapsed, 1 partly collapsed, {int(is_folded)} folded\n"), name

    count = len(outline)
    run = convert(outline)
    assert run.summary == (
        "1 face became 299,998 triangles in 1 piece: 0 collapsed, 0 partly collapsed, 0 folded\n"
    ), name

    edges = set()
    for a, b, c in triangles_in(run):
        assert doubled_area(a, b, c) > 0
        edges |= {(a[3], b[3]), (b[3], c[3]), (c[3], a[3])}  # A spot's u is its corner's number.
    assert len(edges) == 3 * (count - 2)
    assert {(a, b) for a, b in edges if (b, a) not in edges} == {
        (n, (n + 1) % count) for n in range(count)
    }
