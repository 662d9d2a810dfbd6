"""Prints a PFM panorama of a field under a blue sky, with a warm sun on the picture's seam."""
import struct
import sys
from math import cos, radians, sin

WIDTH, HEIGHT = 512, 256


def color(azimuth, elevation):
    """The sun is 30 degrees up at azimuth 0, and its radius is 2 degrees."""
    sun = radians(30)
    toward_sun = sin(elevation) * sin(sun) + cos(elevation) * cos(sun) * cos(azimuth)
    if toward_sun > cos(radians(2)):
        return 2000, 1700, 1300
    return (0.5, 0.7, 1.0) if elevation > 0 else (0.15, 0.2, 0.1)


out = sys.stdout.buffer
out.write(b"PF\n%d %d\n-1.0\n" % (WIDTH, HEIGHT))
for row in range(HEIGHT):  # The bottom row comes first.
    for column in range(WIDTH):
        azimuth, elevation = 360 * (column + 0.5) / WIDTH, 180 * (row + 0.5) / HEIGHT - 90
        out.write(struct.pack("<3f", *color(radians(azimuth), radians(elevation))))
