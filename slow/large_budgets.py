#!/usr/bin/env python3
"""The captures whose budgets hold hundreds of lamps. Run it in an empty folder, with PROGRAM set."""
import os
import sys

sys.dont_write_bytecode = True
sys.path.append(os.path.join(os.path.dirname(__file__), "..", "test"))
from helpers.pictures import save_radiance
from helpers.reduce_rules import check_odd_picture, reduce_and_check


def check_more_lamps_than_a_preset_holds():
    dark, lit = (128, 128, 128, 110), (250, 200, 100, 140)
    rows = [
        [lit if x % 8 == 0 and y % 4 == 0 and 44 <= y < 84 else dark for x in range(256)]
        for y in range(128)
    ]
    assert len(reduce_and_check(save_radiance, rows, 5000)) == 255


check_more_lamps_than_a_preset_holds()
for seed in range(60):
    check_odd_picture(seed, is_slow=True)
