#!/usr/bin/env python3
"""Runs the built `recall` on random stages, with peaks from too low to more than enough."""
import math
import random
import sys
from collections import Counter

sys.dont_write_bytecode = True
from helpers.peak_rules import check_peaks, check_widest_wall_with_peak
from helpers.stage_files import random_rig, random_sources, save_preset, save_rig


def check_random_stage(seed):
    print("stage", seed)
    rng = random.Random(seed)
    exponent = rng.choice([-16, -12, -9, -7, -3, 0])
    totals = [rng.choice([0, 5, rng.randrange(10**9), 2**32 - 1]) for _ in range(3)]
    lamps = random_sources(rng, rng.randint(0, 8), 65536, [0, 200, 9000, 65535])
    lobes = random_sources(rng, rng.randint(0 if lamps else 1, 2), 256, [0, 60, 255])
    save_preset(exponent, totals, lamps, lobes)
    save_rig(random_rig(rng, rng.randint(0, 3), exponent))

    def peaks_for(least, most):
        near_least = [least * times for times in (0.5, 0.999998, 1, 1.001, rng.uniform(1, 30))]
        return near_least + [math.sqrt(least * most), most - 1e-9, most, most + 1e-9]

    turn = rng.choice([0, round(rng.uniform(-360, 360), 2)])
    return check_peaks(exponent, turn, rng.choice([16, 18, 64, 128]), peaks_for)


outcomes = Counter(outcome for seed in range(150) for outcome in check_random_stage(seed))
assert all(outcomes[kind] >= 100 for kind in ("refused", "unchanged", "limited")), outcomes

# slow/largest_peak.py has the most sources.
check_widest_wall_with_peak(lamp_count=16, lamp_sizes=[0, 200, 3000], lobe_count=8)
