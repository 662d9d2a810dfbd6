#!/usr/bin/env python3
"""Runs the built program on whole pictures, and checks it with code that shares none of its own."""
import math
import os
import struct
import subprocess
import zlib

PROGRAM = os.environ["PROGRAM"]


def run(*arguments):
    return subprocess.run([PROGRAM, *arguments], check=True, capture_output=True, text=True).stdout


def toward(azimuth, elevation):
    a, e = math.radians(azimuth), math.radians(elevation)
    return (math.cos(a) * math.cos(e), math.sin(a) * math.cos(e), math.sin(e))


def degrees_between(a, b):
    return math.degrees(2 * math.asin(min(1, math.dist(a, b) / 2)))


def capture(width, lamp_azimuth):
    """Returns rows of Radiance pixels: a sky, a ground, and a lamp 2 degrees in radius, 30 up."""
    height = width // 2
    lamp = toward(lamp_azimuth, 30)
    texture = [128 + x * x % 101 for x in range(width)]
    sky = [(90, 120, value, 129) for value in texture]
    ground = [(value, 110, 40, 126) for value in texture]
    rows = []
    for y in range(height):
        elevation = 90 - 180 * (y + 0.5) / height
        row = sky if elevation > 0 else ground
        if abs(elevation - 30) < 2:
            row = [
                (250, 200, 100, 140)
                if degrees_between(toward(360 * (x + 0.5) / width, elevation), lamp) < 2
                else pixel
                for x, pixel in enumerate(row)
            ]
        rows.append(row)
    return rows


def for_each_row(rows, work):
    """Most rows are the same list, so this does the work once for each."""
    done = {key: work(row) for key, row in {id(row): row for row in rows}.items()}
    return [done[id(row)] for row in rows]


def values(pixel):
    return [math.ldexp(mantissa, pixel[3] - 136) for mantissa in pixel[:3]]


def packed(row):
    out = bytearray(struct.pack(">BBH", 2, 2, len(row)))
    for plane in zip(*row):
        for start in range(0, len(row), 127):
            run = plane[start:start + 127]
            out += bytes([128 + len(run), run[0]] if len(set(run)) == 1 else [len(run), *run])
    return out


def save_radiance(name, rows):
    with open(name, "wb") as file:
        file.write(b"#?RADIANCE\nFORMAT=32-bit_rle_rgbe\n\n-Y %d +X %d\n" % (len(rows), len(rows[0])))
        file.writelines(for_each_row(rows, packed))


def save_pfm(name, rows):
    with open(name, "wb") as file:
        file.write(b"PF\n%d %d\n-1.0\n" % (len(rows[0]), len(rows)))
        floats = for_each_row(rows, lambda row: b"".join(struct.pack("<3f", *values(p)) for p in row))
        file.writelines(reversed(floats))


def total_light(rows):
    sums = for_each_row(rows, lambda row: [math.fsum(color) for color in zip(*map(values, row))])
    edges = [math.cos(math.pi * y / len(rows)) for y in range(len(rows) + 1)]
    areas = [(top - bottom) * math.tau / len(rows[0]) for top, bottom in zip(edges, edges[1:])]
    return [math.fsum(row[color] * area for row, area in zip(sums, areas)) for color in range(3)]


def check_png(name):
    with open(name, "rb") as file:
        rest = file.read()[8:]
    chunks = {}
    while rest:
        end = 8 + int.from_bytes(rest[:4], "big")
        assert zlib.crc32(rest[4:end]) == int.from_bytes(rest[end:end + 4], "big")
        chunks[rest[4:8]] = rest[8:end]
        rest = rest[end + 4:]
    assert struct.unpack(">II", chunks[b"IHDR"][:8]) == (512, 512)
    assert len(zlib.decompress(chunks[b"IDAT"])) == 512 * (1 + 3 * 512)


def check(save, width, lamp_azimuth, budget):
    print(save.__name__, width, lamp_azimuth, budget)
    rows = capture(width, lamp_azimuth)
    save("picture", rows)
    run("reduce", "picture", "--preset", "preset", "--ball", "ball", "--budget", str(budget))
    os.remove("picture")
    assert os.path.getsize("preset") <= budget
    check_png("ball")

    lines = [line.split() for line in run("show", "preset").splitlines()]
    sources = [line for line in lines if line[0] in ("lamp", "lobe")]
    amounts = [[int(amount) for amount in line[-3:]] for line in sources]
    unit = float(lines[-1][3])
    assert min(map(min, amounts)) >= 0
    assert [sum(color) for color in zip(*amounts)] == [round(t / unit) for t in total_light(rows)]

    lamps = [[float(number) for number in line[2:5]] for line in sources if line[0] == "lamp"]
    assert len(lamps) == (0 if budget < 39 else 1), lamps
    for azimuth, elevation, radius in lamps:
        assert degrees_between(toward(azimuth, elevation), toward(lamp_azimuth, 30)) < 0.1, lamps
        assert abs(radius - 2) < 0.1, lamps


check(save_radiance, 1024, 0, 27)
check(save_radiance, 1024, 0, 39)
check(save_radiance, 1500, 359, 256)
check(save_pfm, 1500, 1, 100_000)
check(save_pfm, 700, 200, 64)
check(save_radiance, 16384, 0, 256)
