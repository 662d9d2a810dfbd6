"""Writes and measures pictures. A picture is a list of rows of pixels, with the top row first."""
import math
import struct


def for_each_row(rows, work):
    """Most rows are the same list, so this does the work once for each."""
    done = {key: work(row) for key, row in {id(row): row for row in rows}.items()}
    return [done[id(row)] for row in rows]


def values(pixel):
    """A pixel is one float for gray, three for color, or Radiance's four bytes."""
    if len(pixel) < 4:
        return pixel
    return [math.ldexp(mantissa, pixel[3] - 136) for mantissa in pixel[:3]]


def packed(row):
    out = bytearray(struct.pack(">BBH", 2, 2, len(row)))
    for plane in zip(*row):
        for start in range(0, len(row), 127):
            run = plane[start:start + 127]
            out += bytes([128 + len(run), run[0]] if len(set(run)) == 1 else [len(run), *run])
    return out


def save_radiance(name, rows):
    with open(name, "wb") as file:
        file.write(b"#?RADIANCE\nFORMAT=32-bit_rle_rgbe\n\n-Y %d +X %d\n" % (len(rows), len(rows[0])))
        file.writelines(for_each_row(rows, packed))


def save_pfm(name, rows):
    def floats(row):
        return b"".join(struct.pack("<f", value) for pixel in row for value in values(pixel))

    kind = b"Pf" if len(rows[0][0]) == 1 else b"PF"
    with open(name, "wb") as file:
        file.write(b"%s\n%d %d\n-1.0\n" % (kind, len(rows[0]), len(rows)))
        file.writelines(reversed(for_each_row(rows, floats)))


def total_light(rows):
    """Returns the red, green and blue of a color picture."""
    sums = for_each_row(rows, lambda row: [math.fsum(color) for color in zip(*map(values, row))])
    edges = [math.cos(math.pi * y / len(rows)) for y in range(len(rows) + 1)]
    areas = [(top - bottom) * math.tau / len(rows[0]) for top, bottom in zip(edges, edges[1:])]
    return [math.fsum(row[color] * area for row, area in zip(sums, areas)) for color in range(3)]
