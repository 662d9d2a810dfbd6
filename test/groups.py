#!/usr/bin/env python3
"""Runs the built program on lamps that hang close together, where every one is worth keeping."""
import sys

sys.dont_write_bytecode = True
from helpers import tool
from helpers.directions import degrees_between, toward
from helpers.pictures import save_pfm


def check_group(places, radius, budget, most_misplaced):
    def pixel(azimuth, elevation):
        near = (place for place in places if abs(place[1] - elevation) < radius)
        is_lit = any(degrees_between(toward(azimuth, elevation), toward(*p)) < radius for p in near)
        return 3 * [50 if is_lit else 0.1]

    step = 360 / 512
    rows = [[pixel((x + 0.5) * step, 90 - (y + 0.5) * step) for x in range(512)] for y in range(256)]
    save_pfm("picture", rows)
    said = tool.reduce(budget)
    lamps = [list(map(float, line.split()[2:5])) for line in said.splitlines() if "lamp" in line]
    assert len(lamps) == len(places), said
    for place in places:
        [size] = [r for a, e, r in lamps if degrees_between(toward(a, e), toward(*place)) < 0.3]
        assert abs(size - radius) < 0.3, said
    assert float(said.split()[-4].rstrip("%")) < most_misplaced, said


check_group([(0, 90)] + [(60 * i, 45) for i in range(6)], 18, 256, 1)
check_group([(120 + 12 * x, 10 * y - 40) for x in range(11) for y in range(9)], 3, 2000, 3)
