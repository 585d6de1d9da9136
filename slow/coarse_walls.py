#!/usr/bin/env python3
"""Times `--coarse` on the two walls of four million triangles that NOTES.md describes.

Run it in an empty folder, with the built program's path in PROGRAM.
"""
import json
import math
import os
import shutil
import subprocess
import time

SIDE = 1415


def write_wall(depth, chart):
    """Writes a wall of 1 mm squares, with a seam after every `chart` of them each way."""
    spots = SIDE + 1 + SIDE // chart  # A seam has a spot on each side.
    with open("wall.obj", "w") as file:
        for y in range(SIDE + 1):
            for x in range(SIDE + 1):
                file.write(f"v {x}e-3 {y}e-3 {depth * math.sin(x / 9) * math.sin(y / 7):.7f}\n")
        for v in range(spots):
            file.writelines(f"vt {u / spots:.7f} {v / spots:.7f}\n" for u in range(spots))
        for y in range(SIDE):
            for x in range(SIDE):
                position = y * (SIDE + 1) + x + 1
                spot = (y + y // chart) * spots + x + x // chart + 1
                corners = (
                    f"{position + right + up * (SIDE + 1)}/{spot + right + up * spots}"
                    for right, up in ((0, 0), (1, 0), (1, 1), (0, 1))
                )
                file.write(f"f {' '.join(corners)}\n")


for name, depth, chart in (("carved", 0.002, 40), ("flat", 0, SIDE + 1)):
    write_wall(depth, chart)
    for limit in ("65535", "4000000"):
        started = time.monotonic()
        arguments = ["wall.obj", "out", "--coarse", "0.0005", "--max-vertices", limit]
        subprocess.run([os.environ["PROGRAM"], *arguments], check=True)
        seconds = time.monotonic() - started
        print(f"the {name} wall took {seconds:.1f} s")
        with open("out/manifest.json") as file:
            listings = json.load(file)["pieces"]
        assert sum(listing["coarse"]["triangles"] for listing in listings) <= 2 * SIDE**2 / 10
        assert seconds < 60
        shutil.rmtree("out")
