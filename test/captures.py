#!/usr/bin/env python3
"""Runs the built program on whole pictures, and checks it with code that shares none of its own."""
import math
import os
import random
import struct
import subprocess
import zlib

PROGRAM = os.environ["PROGRAM"]


def run(*arguments):
    return subprocess.run([PROGRAM, *arguments], check=True, capture_output=True, text=True).stdout


def toward(azimuth, elevation):
    a, e = math.radians(azimuth), math.radians(elevation)
    return (math.cos(a) * math.cos(e), math.sin(a) * math.cos(e), math.sin(e))


def degrees_between(a, b):
    return math.degrees(2 * math.asin(min(1, math.dist(a, b) / 2)))


def capture(width, lamp_azimuth):
    """Returns rows of Radiance pixels: a sky, a ground, and a lamp 2 degrees in radius, 30 up."""
    height = width // 2
    lamp = toward(lamp_azimuth, 30)
    texture = [128 + x * x % 101 for x in range(width)]
    sky = [(90, 120, value, 129) for value in texture]
    ground = [(value, 110, 40, 126) for value in texture]
    rows = []
    for y in range(height):
        elevation = 90 - 180 * (y + 0.5) / height
        row = sky if elevation > 0 else ground
        if abs(elevation - 30) < 2:
            row = [
                (250, 200, 100, 140)
                if degrees_between(toward(360 * (x + 0.5) / width, elevation), lamp) < 2
                else pixel
                for x, pixel in enumerate(row)
            ]
        rows.append(row)
    return rows


def for_each_row(rows, work):
    """Most rows are the same list, so this does the work once for each."""
    done = {key: work(row) for key, row in {id(row): row for row in rows}.items()}
    return [done[id(row)] for row in rows]


def values(pixel):
    """A pixel is either three floats, or Radiance's four bytes."""
    if len(pixel) == 3:
        return pixel
    return [math.ldexp(mantissa, pixel[3] - 136) for mantissa in pixel[:3]]


def packed(row):
    out = bytearray(struct.pack(">BBH", 2, 2, len(row)))
    for plane in zip(*row):
        for start in range(0, len(row), 127):
            run = plane[start:start + 127]
            out += bytes([128 + len(run), run[0]] if len(set(run)) == 1 else [len(run), *run])
    return out


def save_radiance(name, rows):
    with open(name, "wb") as file:
        file.write(b"#?RADIANCE\nFORMAT=32-bit_rle_rgbe\n\n-Y %d +X %d\n" % (len(rows), len(rows[0])))
        file.writelines(for_each_row(rows, packed))


def save_pfm(name, rows):
    with open(name, "wb") as file:
        file.write(b"PF\n%d %d\n-1.0\n" % (len(rows[0]), len(rows)))
        floats = for_each_row(rows, lambda row: b"".join(struct.pack("<3f", *values(p)) for p in row))
        file.writelines(reversed(floats))


def total_light(rows):
    sums = for_each_row(rows, lambda row: [math.fsum(color) for color in zip(*map(values, row))])
    edges = [math.cos(math.pi * y / len(rows)) for y in range(len(rows) + 1)]
    areas = [(top - bottom) * math.tau / len(rows[0]) for top, bottom in zip(edges, edges[1:])]
    return [math.fsum(row[color] * area for row, area in zip(sums, areas)) for color in range(3)]


def check_preset(name, budget):
    with open(name, "rb") as file:
        preset = file.read()
    assert len(preset) <= budget and preset.startswith(b"SL\x02")
    assert zlib.crc32(preset[:-4]) == int.from_bytes(preset[-4:], "little")


def check_png(name):
    with open(name, "rb") as file:
        rest = file.read()[8:]
    chunks = {}
    while rest:
        end = 8 + int.from_bytes(rest[:4], "big")
        assert zlib.crc32(rest[4:end]) == int.from_bytes(rest[end:end + 4], "big")
        chunks[rest[4:8]] = rest[8:end]
        rest = rest[end + 4:]
    assert struct.unpack(">II", chunks[b"IHDR"][:8]) == (512, 512)
    assert len(zlib.decompress(chunks[b"IDAT"])) == 512 * (1 + 3 * 512)


def reduce_and_check(save, rows, budget):
    """Checks the rules that hold for every picture, and returns each lamp's place and radius."""
    save("picture", rows)
    said = run("reduce", "picture", "--preset", "preset", "--ball", "ball", "--budget", str(budget))
    assert "NaN" not in said, said
    os.remove("picture")
    check_preset("preset", budget)
    check_png("ball")

    lines = [line.split() for line in run("show", "preset").splitlines()]
    sources = [line for line in lines if line[0] in ("lamp", "lobe")]
    amounts = [[int(amount) for amount in line[-3:]] for line in sources]
    unit = float(lines[-1][3])
    assert all(amount >= 0 for source in amounts for amount in source)
    totals = [sum(source[color] for source in amounts) for color in range(3)]
    measured = total_light(rows)
    assert totals == [round(total / unit) for total in measured], (totals, measured)
    assert max(measured) == 0 or 10**8 <= max(totals) <= 10**9

    return [[float(number) for number in line[2:5]] for line in sources if line[0] == "lamp"]


def check(save, width, lamp_azimuth, budget):
    print(save.__name__, width, lamp_azimuth, budget)
    lamps = reduce_and_check(save, capture(width, lamp_azimuth), budget)
    assert len(lamps) == (0 if budget < 43 else 1), lamps
    for azimuth, elevation, radius in lamps:
        assert degrees_between(toward(azimuth, elevation), toward(lamp_azimuth, 30)) < 0.1, lamps
        assert abs(radius - 2) < 0.1, lamps


def check_odd_picture(seed, is_slow):
    """Tries a valid picture that no camera would take: any shape, any range, and noise."""
    rng = random.Random(seed)
    width, height = rng.choice([1, 2, 17, 64, 200]), rng.choice([1, 3, 33, 100, 200, 600])
    budget = rng.choice([31, 43, 68, 256, 404, 5000, 2**63 - 1])
    if (budget > 404) != is_slow:
        return
    print("odd picture", seed, width, height, budget)
    low, high = sorted(rng.choice([-149, 127, rng.randint(-149, 127), 0, 8]) for _ in range(2))

    def color():
        return [rng.choice([0, 1, 1]) * 2.0 ** rng.randint(low, high) for _ in range(3)]

    backdrop, noise = rng.choice([[0, 0, 0], color()]), rng.choice([0, 0.001, 0.01, 0.1, 1])
    rows = [
        [color() if rng.random() < noise else backdrop for _ in range(width)] for _ in range(height)
    ]
    for _ in range(rng.randint(0, 3)):
        rows[rng.choice([0, height // 2, -1])][rng.choice([0, -1])] = color()
    reduce_and_check(save_pfm, rows, budget)


if __name__ == "__main__":
    check(save_radiance, 1024, 0, 31)
    check(save_radiance, 1024, 0, 43)
    check(save_radiance, 1500, 359, 256)
    check(save_pfm, 1500, 1, 100_000)
    check(save_pfm, 700, 200, 68)
    check(save_radiance, 16384, 0, 256)
    for seed in range(60):
        check_odd_picture(seed, is_slow=False)  # slow/large_budgets.py has the rest.
