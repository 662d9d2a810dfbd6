#!/usr/bin/env python3
"""Runs the built `recall` on random stages against a plain model, and in every unit of light."""
import array
import os
import random
import sys

sys.dont_write_bytecode = True
from helpers import tool
from helpers.pictures import save_pfm
from helpers.recall_model import check_widest_wall_against_model, recall_and_check
from helpers.stage_files import has_light, random_rig, random_sources, read_wall
from helpers.stage_files import save_preset, save_rig


def check_random_stage(seed):
    print("stage", seed)
    rng = random.Random(seed)
    exponent = rng.choice([-30, -12, -9, -7, 0, 3, 20])
    totals = [rng.choice([0, 5, rng.randrange(10**9), 2**32 - 1]) for _ in range(3)]
    lamps = random_sources(rng, rng.randint(1, 8), 65536, [0, 200, 9000, 65535])
    lobes = random_sources(rng, rng.randint(0, 2), 256, [0, 60, 255])
    fixtures = random_rig(rng, rng.randint(0, 6), exponent)
    turn = rng.choice([0, 360, -360, round(rng.uniform(-360, 360), 2), rng.uniform(-360, 360)])
    recall_and_check(exponent, totals, lamps, lobes, fixtures, turn, rng.choice([16, 18, 64, 128]))


def check_a_reduced_picture():
    rows = [[3 * [0.18578431010246277]] * 32 for _ in range(16)]
    rows[4][8] = [785.066650390625, 781.0509643554688, 194.25881958007812]
    save_pfm("picture", rows)
    assert tool.reduce(43) == (
        "source     azimuth elevation    radius sharpness        red      green       blue\n"
        "lamp 1       95.63     39.29      5.03         -  233534146  232339747   57744976\n"
        "lobe 1      180.00     -0.35         -      0.00   23346685   23346252   23346115\n"
        "total                                             256880831  255685999   81091091\n"
        "One unit is 1e-7 of a pixel value times a steradian.\n"
        "The preset takes 43 of 43 bytes, and misplaces 5.1% of the light.\n"
    )
    save_rig([("key", "0", "40", "10", "1.13")])
    assert tool.recall(264.5, 4096) == (
        "fixture             red      green       blue    red %  green %   blue %  lamps\n"
        "key            11300000   11242206    2794102   100.00    99.48    24.72  1\n"
        "wall          245580831  244443793   78296989\n"
        "total         256880831  255685999   81091091\n"
        "One unit is 1e-7 of a pixel value times a steradian.\n"
    )
    assert has_light(read_wall(4096), [24.5580831, 24.4443793, 7.8296989])


def check_every_unit():
    """A wall is refused just if its pixels lose the light when they're rounded to 32-bit floats."""
    def recall(exponent):
        save_preset(exponent, [10**9, 1000, 0], [(0, 20000, 500, 9, 9, 9)], [(9, 99, 255, 1, 1, 1)])
        return tool.attempt("recall", "preset", wall="wall", width=16)

    assert recall(0).returncode == 0
    in_units = read_wall(16)
    os.remove("wall")
    for exponent in range(-128, 128):
        unit = 10.0**exponent
        light = [1e9 * unit, 1000 * unit, 0]
        rounded = [(area, array.array("f", [v * unit for v in values])) for area, values in in_units]
        ran = recall(exponent)
        if has_light(rounded, light):
            assert ran.returncode == 0 and has_light(read_wall(16), light), (exponent, ran)
            os.remove("wall")
        else:
            assert ran.returncode == 1 and ran.stdout == "" and not os.path.exists("wall"), ran
            assert ("too bright" if exponent > 0 else "too dim") in ran.stderr, (exponent, ran)


check_a_reduced_picture()
check_every_unit()
for seed in range(150):
    check_random_stage(seed)

# slow/largest_wall.py has the largest sources.
check_widest_wall_against_model(lamp_count=255, lamp_sizes=[0, 200, 3000], lobe_count=32)
