#!/usr/bin/env python3
"""Times `--coarse` on the two walls of four million triangles that NOTES.md describes.

Run it in an empty folder, with the built program's path in PROGRAM.
"""
import sys
from pathlib import Path

sys.path.insert(0, str(Path(__file__).resolve().parent.parent / "test"))
from support import Run, carved_wall, write_model

SIDE = 1415

for name, depth, chart in (("carved", 0.002, 40), ("flat", 0, SIDE + 1)):
    spots = SIDE + 1 + SIDE // chart  # A seam has a spot on each side.
    write_model(carved_wall(SIDE, SIDE, depth, chart, spots))
    for limit in ("65535", "4000000"):
        run = Run("--coarse", "0.0005", "--max-vertices", limit)
        print(f"{run.summary}the {name} wall took {run.seconds:.1f} s")
        assert sum(listing["coarse"]["triangles"] for listing in run.listings) <= 2 * SIDE**2 / 10
        assert run.seconds < 60
