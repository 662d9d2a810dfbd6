"""A plain model of `recall`, and checks of the program against it.

It follows "Recalling a preset on a stage" in README.md, and "Fixtures and the wall" in NOTES.md.
"""
import math
import random
from fractions import Fraction

from . import tool
from .directions import degrees_between, toward
from .stage_files import has_light, random_rig, random_sources, read_wall, save_preset, save_rig


def axis(source, steps, turn):
    return toward(360 * source[0] / steps + turn, 90 - 180 * source[1] / (steps - 1))


def taker(center, fixtures):
    reaching = []
    for line, (_, azimuth, elevation, reach, _) in enumerate(fixtures):
        angle = degrees_between(center, toward(float(azimuth), float(elevation)))
        distance = Fraction(round(100 * angle), 100)
        if distance <= Fraction(reach):
            reaching.append((distance, line))
    return min(reaching)[1] if reaching else None


def model(exponent, totals, lamps, fixtures, turn):
    """Returns the listing's lines as words, and the units that each source leaves on the wall."""
    *shown, _, unit_line = [line.split() for line in tool.show().splitlines()[1:]]
    left = [[int(amount) for amount in line[-3:]] for line in shown]
    takers = [taker(axis(lamp, 65536, turn), fixtures) for lamp in lamps]
    lines = []
    for line, (name, *_, maximum) in enumerate(fixtures):
        maximum = math.floor(Fraction(maximum) / Fraction(10) ** exponent)
        taken = [i for i, chosen in enumerate(takers) if chosen == line]
        wanted = [sum(left[i][color] for i in taken) for color in range(3)]
        given = [w * maximum // max(wanted) for w in wanted] if max(wanted) > maximum else wanted
        for i in taken:
            left[i] = [Fraction((w - g) * own, w or 1) for w, g, own in zip(wanted, given, left[i])]
        levels = ["%d.%02d" % divmod(10000 * g // maximum if maximum else 0, 100) for g in given]
        lines.append([name, *map(str, given), *levels, ",".join(str(i + 1) for i in taken) or "-"])
    lines.append(["wall", *(str(sum(light[color] for light in left)) for color in range(3))])
    return lines + [["total", *map(str, totals)], unit_line], left


def check_places(rows, lamps, lobes, turn, lights):
    """Each color's mean direction is its sources', to within what the pixels can show."""
    lengths = [(1 + math.cos((lamp[2] + 1) / 65536 * math.pi / 2)) / 2 for lamp in lamps]
    for sharpness in ((lobe[2] / 32) ** 2 for lobe in lobes):
        lengths.append(1 / math.tanh(sharpness) - 1 / sharpness if sharpness else 0)
    axes = [axis(lamp, 65536, turn) for lamp in lamps] + [axis(lobe, 256, turn) for lobe in lobes]
    size = 180 / len(rows)
    pixels = [
        (toward(size * (x + 0.5), 90 - size * (y + 0.5)), area, values[3 * x:3 * x + 3])
        for y, (area, values) in enumerate(rows)
        for x in range(2 * len(rows))
    ]
    for color in range(3):
        drawn = [sum(at[k] * area * pixel[color] for at, area, pixel in pixels) for k in range(3)]
        sources = list(zip(axes, lengths, lights))
        wanted = [sum(at[k] * length * light[color] for at, length, light in sources) for k in range(3)]
        total = sum(light[color] for light in lights)
        assert math.dist(drawn, wanted) <= 0.71 * math.radians(size) * total, (drawn, wanted)


def recall_and_check(exponent, totals, lamps, lobes, fixtures, turn, width):
    save_preset(exponent, totals, lamps, lobes)
    save_rig(fixtures)
    said = tool.recall(turn, width)
    expected, left = model(exponent, totals, lamps, fixtures, turn)
    assert [line.split() for line in said.splitlines()[1:]] == expected, (said, expected)
    lights = [[float(units) * 10.0**exponent for units in light] for light in left]
    rows = read_wall(width)
    assert has_light(rows, [sum(light[color] for light in lights) for color in range(3)])
    if width <= 128:
        check_places(rows, lamps, lobes, turn, lights)


def check_widest_wall_against_model(lamp_count, lamp_sizes, lobe_count):
    rng = random.Random(0)
    lamps = random_sources(rng, lamp_count, 65536, lamp_sizes)
    lobes = random_sources(rng, lobe_count, 256, [0, 60, 255])
    recall_and_check(-7, [2**32 - 1] * 3, lamps, lobes, random_rig(rng, 1000, -9), 12.3, 4096)
