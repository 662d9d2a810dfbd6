"""Runs `recall` with and without --peak, and compares the two walls.

The rules are "Keeping within the panels' peak" in README.md, and "The peak" in NOTES.md.
"""
import math
import os
import random
import struct
from fractions import Fraction
from pathlib import Path

from . import tool
from .stage_files import has_light, random_sources, read_wall, save_preset, save_rig


def largest_float_within(peak):
    """Searches the 32-bit floats in order, and compares them exactly."""
    def value(bits):
        return struct.unpack("<f", struct.pack("<I", bits))[0]

    bits = 0
    for bit in reversed(range(31)):
        if value(bits | 1 << bit) <= Fraction(peak):
            bits |= 1 << bit
    return value(bits)


def brightest(rows):
    return max(max(values) for _, values in rows)


def check_peaks(exponent, turn, width, peaks_for):
    """Tries the saved preset and rig with some peaks, and yields what became of each wall."""
    listing = tool.recall(turn, width)
    plain_file, plain = Path("wall").read_bytes(), read_wall(width)
    light = [int(units) * 10.0**exponent for units in listing.splitlines()[-3].split()[1:]]
    least, most = max(light) / (4 * math.pi), brightest(plain)
    for value in peaks_for(least, most):
        peak = f"{min(max(value, 1e-9), 999999999):.9f}"
        limit = largest_float_within(peak)
        Path("wall").unlink(missing_ok=True)
        ran = tool.attempt(
            "recall", "preset", wall="wall", rig="rig", turn=turn, width=width, peak=peak
        )
        if limit < least * (1 - 1e-6):
            assert ran.returncode == 1 and ran.stdout == "" and "peak" in ran.stderr, ran
            assert not os.path.exists("wall")
            yield "refused"
            continue

        assert (ran.returncode, ran.stdout, ran.stderr) == (0, listing, ""), ran
        if most <= Fraction(peak):
            assert Path("wall").read_bytes() == plain_file, peak
            yield "unchanged"
            continue

        rows = read_wall(width)
        assert brightest(rows) <= Fraction(peak) and has_light(rows, light), peak

        # What was over the peak is as bright as the peak allows, and nothing else is dimmer.
        for (_, before), (_, after) in zip(plain, rows):
            assert all(new >= old or new == limit for old, new in zip(before, after)), peak
        yield "limited"


def check_widest_wall_with_peak(lamp_count, lamp_sizes, lobe_count):
    rng = random.Random(0)
    lamps = random_sources(rng, lamp_count, 65536, lamp_sizes)
    save_preset(-7, [2**32 - 1] * 3, lamps, random_sources(rng, lobe_count, 256, [0, 60, 255]))
    save_rig([])
    assert list(check_peaks(-7, 12.3, 4096, lambda least, _: [1.05 * least])) == ["limited"]
