"""Checks the rules that `reduce` has to keep for every picture."""
import os
import random
import struct
import zlib

from . import tool
from .pictures import save_pfm, total_light


def check_preset(name, budget):
    with open(name, "rb") as file:
        preset = file.read()
    assert len(preset) <= budget and preset.startswith(b"SL\x02")
    assert zlib.crc32(preset[:-4]) == int.from_bytes(preset[-4:], "little")


def check_png(name):
    with open(name, "rb") as file:
        rest = file.read()[8:]
    chunks = {}
    while rest:
        end = 8 + int.from_bytes(rest[:4], "big")
        assert zlib.crc32(rest[4:end]) == int.from_bytes(rest[end:end + 4], "big")
        chunks[rest[4:8]] = rest[8:end]
        rest = rest[end + 4:]
    assert struct.unpack(">II", chunks[b"IHDR"][:8]) == (512, 512)
    assert len(zlib.decompress(chunks[b"IDAT"])) == 512 * (1 + 3 * 512)


def reduce_and_check(save, rows, budget):
    """Checks the rules that hold for every picture, and returns each lamp's place and radius."""
    save("picture", rows)
    said = tool.reduce(budget)
    assert "NaN" not in said, said
    os.remove("picture")
    check_preset("preset", budget)
    check_png("ball")

    lines = [line.split() for line in tool.show().splitlines()]
    sources = [line for line in lines if line[0] in ("lamp", "lobe")]
    amounts = [[int(amount) for amount in line[-3:]] for line in sources]
    unit = float(lines[-1][3])
    assert all(amount >= 0 for source in amounts for amount in source)
    totals = [sum(source[color] for source in amounts) for color in range(3)]
    measured = total_light(rows)
    assert totals == [round(total / unit) for total in measured], (totals, measured)
    assert max(measured) == 0 or 10**8 <= max(totals) <= 10**9

    return [[float(number) for number in line[2:5]] for line in sources if line[0] == "lamp"]


def check_odd_picture(seed, is_slow):
    """Tries a valid picture that no camera would take: any shape, any range, and noise."""
    rng = random.Random(seed)
    width, height = rng.choice([1, 2, 17, 64, 200]), rng.choice([1, 3, 33, 100, 200, 600])
    budget = rng.choice([31, 43, 68, 256, 404, 5000, 2**63 - 1])
    if (budget > 404) != is_slow:
        return
    print("odd picture", seed, width, height, budget)
    low, high = sorted(rng.choice([-149, 127, rng.randint(-149, 127), 0, 8]) for _ in range(2))

    def color():
        return [rng.choice([0, 1, 1]) * 2.0 ** rng.randint(low, high) for _ in range(3)]

    backdrop, noise = rng.choice([[0, 0, 0], color()]), rng.choice([0, 0.001, 0.01, 0.1, 1])
    rows = [
        [color() if rng.random() < noise else backdrop for _ in range(width)] for _ in range(height)
    ]
    for _ in range(rng.randint(0, 3)):
        rows[rng.choice([0, height // 2, -1])][rng.choice([0, -1])] = color()
    reduce_and_check(save_pfm, rows, budget)
