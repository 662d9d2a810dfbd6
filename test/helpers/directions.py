"""Directions as vectors, from angles in degrees."""
import math


def toward(azimuth, elevation):
    a, e = math.radians(azimuth), math.radians(elevation)
    return (math.cos(a) * math.cos(e), math.sin(a) * math.cos(e), math.sin(e))


def degrees_between(a, b):
    return math.degrees(2 * math.asin(min(1, math.dist(a, b) / 2)))
