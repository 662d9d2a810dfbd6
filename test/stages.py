#!/usr/bin/env python3
"""Runs the built `recall`, and checks it against a plain model that's written from the ticket."""
import array
import math
import os
import random
import struct
import sys
from fractions import Fraction

sys.dont_write_bytecode = True
from helpers import tool
from helpers.directions import degrees_between, toward
from helpers.pictures import save_pfm


def save_preset(exponent, totals, lamps, lobes):
    with open("preset", "wb") as file:
        file.write(b"SL\x01" + struct.pack("<b3I2B", exponent, *totals, len(lamps), len(lobes)))
        file.writelines(struct.pack("<6H", *lamp) for lamp in lamps)
        file.writelines(struct.pack("<3B3H", *lobe) for lobe in lobes)


def save_rig(fixtures):
    with open("rig", "w") as file:
        file.writelines(" ".join(fixture) + "\n" for fixture in fixtures)


def axis(source, steps, turn):
    return toward(360 * source[0] / steps + turn, 90 - 180 * source[1] / (steps - 1))


def taker(center, fixtures):
    reaching = []
    for line, (_, azimuth, elevation, reach, _) in enumerate(fixtures):
        angle = degrees_between(center, toward(float(azimuth), float(elevation)))
        distance = Fraction(round(100 * angle), 100)
        if distance <= Fraction(reach):
            reaching.append((distance, line))
    return min(reaching)[1] if reaching else None


def model(exponent, totals, lamps, fixtures, turn):
    """Returns the listing's lines as words, and the units that each source leaves on the wall."""
    *shown, _, unit_line = [line.split() for line in tool.show().splitlines()[1:]]
    left = [[int(amount) for amount in line[-3:]] for line in shown]
    takers = [taker(axis(lamp, 65536, turn), fixtures) for lamp in lamps]
    lines = []
    for line, (name, *_, maximum) in enumerate(fixtures):
        maximum = math.floor(Fraction(maximum) / Fraction(10) ** exponent)
        taken = [i for i, chosen in enumerate(takers) if chosen == line]
        wanted = [sum(left[i][color] for i in taken) for color in range(3)]
        given = [w * maximum // max(wanted) for w in wanted] if max(wanted) > maximum else wanted
        for i in taken:
            left[i] = [Fraction((w - g) * own, w or 1) for w, g, own in zip(wanted, given, left[i])]
        levels = ["%d.%02d" % divmod(10000 * g // maximum if maximum else 0, 100) for g in given]
        lines.append([name, *map(str, given), *levels, ",".join(str(i + 1) for i in taken) or "-"])
    lines.append(["wall", *(str(sum(light[color] for light in left)) for color in range(3))])
    return lines + [["total", *map(str, totals)], unit_line], left


def read_wall(width):
    """Returns each row's solid angle for a pixel and its values, with the top row first."""
    height = width // 2
    with open("wall", "rb") as file:
        header = b"PF\n%d %d\n-1.0\n" % (width, height)
        assert file.read(len(header)) == header
        values = array.array("f", file.read())
    assert len(values) == 3 * width * height and min(values) >= 0
    edges = [math.cos(math.pi * y / height) for y in range(height + 1)]
    return [
        ((edges[y] - edges[y + 1]) * math.tau / width, values[3 * width * row:3 * width * (row + 1)])
        for y, row in enumerate(reversed(range(height)))
    ]


def has_light(rows, light):
    """An infinite pixel, or one that's not a number, would spoil its color's sum."""
    totals = [sum(area * sum(values[color::3]) for area, values in rows) for color in range(3)]
    return all(abs(total - wanted) <= 1e-6 * wanted for total, wanted in zip(totals, light))


def check_places(rows, lamps, lobes, turn, lights):
    """Each color's mean direction is its sources', to within what the pixels can show."""
    lengths = [(1 + math.cos((lamp[2] + 1) / 65536 * math.pi / 2)) / 2 for lamp in lamps]
    for sharpness in ((lobe[2] / 32) ** 2 for lobe in lobes):
        lengths.append(1 / math.tanh(sharpness) - 1 / sharpness if sharpness else 0)
    axes = [axis(lamp, 65536, turn) for lamp in lamps] + [axis(lobe, 256, turn) for lobe in lobes]
    size = 180 / len(rows)
    pixels = [
        (toward(size * (x + 0.5), 90 - size * (y + 0.5)), area, values[3 * x:3 * x + 3])
        for y, (area, values) in enumerate(rows)
        for x in range(2 * len(rows))
    ]
    for color in range(3):
        drawn = [sum(at[k] * area * pixel[color] for at, area, pixel in pixels) for k in range(3)]
        sources = list(zip(axes, lengths, lights))
        wanted = [sum(at[k] * length * light[color] for at, length, light in sources) for k in range(3)]
        total = sum(light[color] for light in lights)
        assert math.dist(drawn, wanted) <= 0.71 * math.radians(size) * total, (drawn, wanted)


def recall_and_check(exponent, totals, lamps, lobes, fixtures, turn, width):
    save_preset(exponent, totals, lamps, lobes)
    save_rig(fixtures)
    said = tool.recall(turn, width)
    expected, left = model(exponent, totals, lamps, fixtures, turn)
    assert [line.split() for line in said.splitlines()[1:]] == expected, (said, expected)
    lights = [[float(units) * 10.0**exponent for units in light] for light in left]
    rows = read_wall(width)
    assert has_light(rows, [sum(light[color] for light in lights) for color in range(3)])
    if width <= 128:
        check_places(rows, lamps, lobes, turn, lights)


def random_sources(rng, count, steps, sizes):
    def code():
        return rng.choice([0, steps - 1, rng.randrange(steps), rng.randrange(steps)])

    return [
        (code(), code(), rng.choice(sizes), *(rng.choice([1, 300, 40000, 65535]) for _ in range(3)))
        for _ in range(count)
    ]


def random_rig(rng, count, exponent):
    def maximum():
        units = rng.choice([0, 1, 7.5, rng.uniform(0, 1e9), rng.uniform(0, 5e9), 1e30])
        return f"{min(units * 10.0**exponent, 999999999):.9f}"

    return [
        (
            f"f-{line}",
            rng.choice(["0", "360", f"{rng.uniform(0, 360):.9f}"]),
            rng.choice(["90", "-90", f"{rng.uniform(-90, 90):.2f}", f"{rng.uniform(-90, 90):.9f}"]),
            rng.choice(["0", "180", f"{rng.uniform(0, 90):.3f}"]),
            maximum(),
        )
        for line in range(count)
    ]


def check_random_stage(seed):
    print("stage", seed)
    rng = random.Random(seed)
    exponent = rng.choice([-30, -12, -9, -7, 0, 3, 20])
    totals = [rng.choice([0, 5, rng.randrange(10**9), 2**32 - 1]) for _ in range(3)]
    lamps = random_sources(rng, rng.randint(1, 8), 65536, [0, 200, 9000, 65535])
    lobes = random_sources(rng, rng.randint(0, 2), 256, [0, 60, 255])
    fixtures = random_rig(rng, rng.randint(0, 6), exponent)
    turn = rng.choice([0, 360, -360, round(rng.uniform(-360, 360), 2), rng.uniform(-360, 360)])
    recall_and_check(exponent, totals, lamps, lobes, fixtures, turn, rng.choice([16, 18, 64, 128]))


def check_a_reduced_picture():
    rows = [[3 * [0.18578431010246277]] * 32 for _ in range(16)]
    rows[4][8] = [785.066650390625, 781.0509643554688, 194.25881958007812]
    save_pfm("picture", rows)
    assert tool.reduce(43) == (
        "source     azimuth elevation    radius sharpness        red      green       blue\n"
        "lamp 1       95.63     39.29      5.03         -  233534146  232339747   57744976\n"
        "lobe 1      180.00     -0.35         -      0.00   23346685   23346252   23346115\n"
        "total                                             256880831  255685999   81091091\n"
        "One unit is 1e-7 of a pixel value times a steradian.\n"
        "The preset takes 43 of 43 bytes, and misplaces 5.1% of the light.\n"
    )
    save_rig([("key", "0", "40", "10", "1.13")])
    assert tool.recall(264.5, 4096) == (
        "fixture             red      green       blue    red %  green %   blue %  lamps\n"
        "key            11300000   11242206    2794102   100.00    99.48    24.72  1\n"
        "wall          245580831  244443793   78296989\n"
        "total         256880831  255685999   81091091\n"
        "One unit is 1e-7 of a pixel value times a steradian.\n"
    )
    assert has_light(read_wall(4096), [24.5580831, 24.4443793, 7.8296989])


def check_every_unit():
    """A wall is refused just if its pixels lose the light when they're rounded to 32-bit floats."""
    def recall(exponent):
        save_preset(exponent, [10**9, 1000, 0], [(0, 20000, 500, 9, 9, 9)], [(9, 99, 255, 1, 1, 1)])
        return tool.attempt("recall", "preset", wall="wall", width=16)

    assert recall(0).returncode == 0
    in_units = read_wall(16)
    os.remove("wall")
    for exponent in range(-128, 128):
        unit = 10.0**exponent
        light = [1e9 * unit, 1000 * unit, 0]
        rounded = [(area, array.array("f", [v * unit for v in values])) for area, values in in_units]
        ran = recall(exponent)
        if has_light(rounded, light):
            assert ran.returncode == 0 and has_light(read_wall(16), light), (exponent, ran)
            os.remove("wall")
        else:
            assert ran.returncode == 1 and ran.stdout == "" and not os.path.exists("wall"), ran
            assert ("too bright" if exponent > 0 else "too dim") in ran.stderr, (exponent, ran)


def check_widest_wall(lamp_sizes, lobe_count):
    rng = random.Random(0)
    lamps = random_sources(rng, 255, 65536, lamp_sizes)
    lobes = random_sources(rng, lobe_count, 256, [0, 60, 255])
    recall_and_check(-7, [2**32 - 1] * 3, lamps, lobes, random_rig(rng, 1000, -9), 12.3, 4096)


if __name__ == "__main__":
    check_a_reduced_picture()
    check_every_unit()
    for seed in range(150):
        check_random_stage(seed)
    check_widest_wall([0, 200, 3000], 32)  # slow/largest_wall.py has the largest sources.
