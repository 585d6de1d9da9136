#!/usr/bin/env python3
"""Checks that large walls which face each other never share a piece, and are still shared out well."""
import math

from support import Run

LIMIT = 65535  # A full piece of 1 mm squares is 256 mm wide.


def turned(point, angle):
    """Turns a point about the z axis, and then about the x axis."""
    (x, y, z), cos, sin = point, math.cos(angle), math.sin(angle)
    x, y = x * cos - y * sin, x * sin + y * cos
    return x, y * cos - z * sin, y * sin + z * cos


def check(name, walls, angle=0):
    """Each wall is (columns, rows, y, width of a square), in mm. Its spots have its number as u."""
    with open("wall.obj", "w") as file:
        for number, (columns, rows, y, size) in enumerate(walls):
            file.write(f"vt {number} 0\n")
            for z in range(rows + 1):
                points = (turned((x * size, y, z * size), angle) for x in range(columns + 1))
                file.writelines("v %.2fe-3 %.2fe-3 %.2fe-3\n" % point for point in points)
            for z in range(rows):
                for x in range(columns):
                    low = (z - rows - 1) * (columns + 1) + x
                    high = low + columns + 1
                    file.write(f"f {low}/-1 {low + 1}/-1 {high + 1}/-1 {high}/-1\n")

    run = Run()
    print(f"{name} took {run.seconds:.1f} s")
    for listing in run.listings:
        vertices = run.load(listing["file"])["vertices"]
        assert len({vertex[3] for vertex in vertices}) == 1, (name, listing)

    fewest = sum(math.ceil((columns + 1) * (rows + 1) / LIMIT) for columns, rows, _, _ in walls)
    assert len(run.listings) <= 1.25 * fewest, name


check("two bands", [(6000, 30, 0, 1), (6000, 30, 1500, 1)])
check("two walls", [(1030, 520, 0, 1), (1030, 520, 700, 1)])
check("two turned walls", [(1030, 520, 0, 1), (1030, 520, 330, 1)], angle=0.7)
check("a coarse wall and a fine one", [(400, 200, 0, 4), (1600, 400, 700, 1)], angle=0.3)
check("forty strips", [(10000, 1, 330 * number, 1) for number in range(40)], angle=0.5)
