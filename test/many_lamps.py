#!/usr/bin/env python3
"""Runs the built program on 48 lamps in the dark, where every one is worth keeping."""
import struct
import sys

sys.dont_write_bytecode = True
from captures import run

pixels = [0.0] * (64 * 32)
for row, whole in [(16, 12), (19, 11), (22, 10)]:
    for lamp in range(16):
        pixels[64 * row + 4 * lamp + 1] = whole + 0.511764526367188 + lamp / 16
with open("picture", "wb") as file:
    file.write(b"Pf\n64 32\n-1.0\n" + struct.pack("<2048f", *pixels))

said = run("reduce", "picture", "--preset", "preset", "--ball", "ball", "--budget", "1000")
_, *sources, total, _, summary = said.splitlines()
assert [source.split()[2:5] for source in sources] == [
    [f"{345.94 - 22.5 * lamp:.2f}", elevation, radius]
    for elevation, radius in [("2.81", "3.17"), ("19.69", "3.08"), ("36.56", "2.84")]
    for lamp in range(16)
], said
assert total.split() == ["total"] + 3 * ["509694380"], said
assert summary == "The preset takes 598 of 1000 bytes, and misplaces 9.6% of the light.", said
