#!/usr/bin/env python3
"""Runs the built program on 48 lamps in the dark, where every one is worth keeping."""
import sys

sys.dont_write_bytecode = True
from helpers import tool
from helpers.pictures import save_pfm

rows = [[[0.0]] * 64 for _ in range(32)]
for row, whole in [(15, 12), (12, 11), (9, 10)]:
    for lamp in range(16):
        rows[row][4 * lamp + 1] = [whole + 0.511764526367188 + lamp / 16]
save_pfm("picture", rows)

said = tool.reduce(1000)
_, *sources, total, _, summary = said.splitlines()
assert [source.split()[2:5] for source in sources] == [
    [f"{345.94 - 22.5 * lamp:.2f}", elevation, radius]
    for elevation, radius in [("2.81", "3.17"), ("19.69", "3.08"), ("36.56", "2.84")]
    for lamp in range(16)
], said
assert total.split() == ["total"] + 3 * ["509694380"], said
assert summary == "The preset takes 598 of 1000 bytes, and misplaces 9.6% of the light.", said
