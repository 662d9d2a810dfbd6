"""Makes up and writes presets and rigs, and reads walls.

A lamp or a lobe is a tuple of its six fields, as a preset stores them, and a fixture is a tuple of
the five words on its line.
"""
import array
import math
import struct


def save_preset(exponent, totals, lamps, lobes):
    with open("preset", "wb") as file:
        file.write(b"SL\x01" + struct.pack("<b3I2B", exponent, *totals, len(lamps), len(lobes)))
        file.writelines(struct.pack("<6H", *lamp) for lamp in lamps)
        file.writelines(struct.pack("<3B3H", *lobe) for lobe in lobes)


def save_rig(fixtures):
    with open("rig", "w") as file:
        file.writelines(" ".join(fixture) + "\n" for fixture in fixtures)


def read_wall(width):
    """Returns each row's solid angle for a pixel and its values, with the top row first."""
    height = width // 2
    with open("wall", "rb") as file:
        header = b"PF\n%d %d\n-1.0\n" % (width, height)
        assert file.read(len(header)) == header
        values = array.array("f", file.read())
    assert len(values) == 3 * width * height and min(values) >= 0
    edges = [math.cos(math.pi * y / height) for y in range(height + 1)]
    return [
        ((edges[y] - edges[y + 1]) * math.tau / width, values[3 * width * row:3 * width * (row + 1)])
        for y, row in enumerate(reversed(range(height)))
    ]


def has_light(rows, light):
    """An infinite pixel, or one that's not a number, would spoil its color's sum."""
    totals = [sum(area * sum(values[color::3]) for area, values in rows) for color in range(3)]
    return all(abs(total - wanted) <= 1e-6 * wanted for total, wanted in zip(totals, light))


def random_sources(rng, count, steps, sizes):
    def code():
        return rng.choice([0, steps - 1, rng.randrange(steps), rng.randrange(steps)])

    return [
        (code(), code(), rng.choice(sizes), *(rng.choice([1, 300, 40000, 65535]) for _ in range(3)))
        for _ in range(count)
    ]


def random_rig(rng, count, exponent):
    def maximum():
        units = rng.choice([0, 1, 7.5, rng.uniform(0, 1e9), rng.uniform(0, 5e9), 1e30])
        return f"{min(units * 10.0**exponent, 999999999):.9f}"

    return [
        (
            f"f-{line}",
            rng.choice(["0", "360", f"{rng.uniform(0, 360):.9f}"]),
            rng.choice(["90", "-90", f"{rng.uniform(-90, 90):.2f}", f"{rng.uniform(-90, 90):.9f}"]),
            rng.choice(["0", "180", f"{rng.uniform(0, 90):.3f}"]),
            maximum(),
        )
        for line in range(count)
    ]
