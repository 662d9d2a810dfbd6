#!/usr/bin/env python3
"""Runs the built program on whole pictures, and checks its totals and the lamp that it finds."""
import sys

sys.dont_write_bytecode = True
from helpers.directions import degrees_between, toward
from helpers.pictures import save_pfm, save_radiance
from helpers.reduce_rules import check_odd_picture, reduce_and_check


def capture(width, lamp_azimuth):
    """Returns rows of Radiance pixels: a sky, a ground, and a lamp 2 degrees in radius, 30 up."""
    height = width // 2
    lamp = toward(lamp_azimuth, 30)
    texture = [128 + x * x % 101 for x in range(width)]
    sky = [(90, 120, value, 129) for value in texture]
    ground = [(value, 110, 40, 126) for value in texture]
    rows = []
    for y in range(height):
        elevation = 90 - 180 * (y + 0.5) / height
        row = sky if elevation > 0 else ground
        if abs(elevation - 30) < 2:
            row = [
                (250, 200, 100, 140)
                if degrees_between(toward(360 * (x + 0.5) / width, elevation), lamp) < 2
                else pixel
                for x, pixel in enumerate(row)
            ]
        rows.append(row)
    return rows


def check(save, width, lamp_azimuth, budget):
    print(save.__name__, width, lamp_azimuth, budget)
    lamps = reduce_and_check(save, capture(width, lamp_azimuth), budget)
    assert len(lamps) == (0 if budget < 43 else 1), lamps
    for azimuth, elevation, radius in lamps:
        assert degrees_between(toward(azimuth, elevation), toward(lamp_azimuth, 30)) < 0.1, lamps
        assert abs(radius - 2) < 0.1, lamps


check(save_radiance, 1024, 0, 31)
check(save_radiance, 1024, 0, 43)
check(save_radiance, 1500, 359, 256)
check(save_pfm, 1500, 1, 100_000)
check(save_pfm, 700, 200, 68)
check(save_radiance, 16384, 0, 256)
for seed in range(60):
    check_odd_picture(seed, is_slow=False)  # slow/large_budgets.py has the rest.
