# Reviews

## 2027-01-08, after `--peak` was added

Two bugs, both in how a picture looks. I saw no panic, lost data, wrong total or value over a peak.

### Bugs

**1. With `--peak`, a lamp that has no light on the wall turns a soft glow into a hard disc.**
This preset has a lamp of radius 30 in front of a lobe of sharpness 16, and the fixture gives all of
the lamp's light. So the wall holds the glow alone.

    p=534c02f800c2eb0b00c2eb0b00c2eb0b0101008000805455ffffffffffff808080ffffffffffff418176f8
    python3 -c "open('set.light', 'wb').write(bytes.fromhex('$p'))"
    echo 'key 180 0 10 1000' > stage.txt
    setlight recall set.light --wall wall.pfm --rig stage.txt --peak 0.5

README.md says that a glow is flattened at the peak, and that the rest of its light lifts the whole
wall, each pixel by the same share of its way to the peak. A preset with just the lobe gets that, and
without `--peak` the two presets' walls are the same bytes. But this one gets a disc at the peak, over
45 degrees in radius, and the rest of the wall isn't lifted. Along the horizon, the pixels are:

| Degrees from azimuth 180 | 0     | 30    | 45    | 90    | 180   |
|--------------------------|-------|-------|-------|-------|-------|
| without `--peak`         | 2.545 | 0.296 | 0.023 | 0.000 | 0.000 |
| the right answer         | 0.500 | 0.313 | 0.063 | 0.042 | 0.042 |
| what `recall` saved      | 0.500 | 0.500 | 0.500 | 0.000 | 0.000 |

It happens with `reduce`'s presets too. Take a 512 by 256 picture that's 0.05 + 5 exp(6 (cos d - 1))
at an angle d from its middle, plus 200 where d is under 15 degrees. With `--budget 52`, that rig and
`--peak 1`, the pixel 50 degrees out goes from 0.64 to the peak, while the one at 60 rises by just 8%
of its way there.

**2. A sun that's nearly overhead can be missing from the mirrored ball.** Take a 2048 by 1024
picture that's 1 everywhere, and 200000 within 0.27 degrees of azimuth 180, elevation 86. `reduce`
lists that sun, with 53% of the light, and it lights the matte balls. A mirror has to show it as a
white spot, as it does at each whole elevation from 10 to 85. But both mirrored balls are plain gray,
with no value over the sky's 153. The same goes for elevations 87.5 and 89. I saw it only at azimuth
180, and never in one ball without the other. The preset is right.

### For the owner to decide
README.md or NOTES.md allows each of these. I tried them, and they could hurt a user.
- **A source that becomes lobes loses much of its direction under a peak, and no fixture can take
  it.** A window of 80 by 40 degrees and brightness 200, in a room of 0.1, is all lobes at the default
  budget. A fixture aimed at it stays at 0%. With `--peak 25` the window is 25 and the opposite side
  of the room is 13.8, with no warning. Should a glow's excess stay near it, as a lamp's does?
- **A peak that can't give the wall's light is refused,** as the question in NOTES.md says. The
  message doesn't say which peak would do.
- **A lamp just under the horizon is judged against the sky.** With a sky of 1 and a ground of 0.02,
  a lamp of brightness 5 and radius 4 is found at elevation -16. At -6.5 it stays in the glow, though
  it's 250 times as bright as all that it touches. NOTES.md names only lamps that touch the sky.
- **A softbox with a strong hot spot goes to the glow.** For a disc of radius 8 and brightness 200,
  with 200000 in its middle, only the hot spot is a lamp. No fixture can take the rest.
- **Radiance's EXPOSURE is ignored with no warning.** A file with `EXPOSURE=4` has the same totals as
  one without, so they're four times what a reader that applies it would get.
- **Damage to a version 1 preset goes unnoticed.** One flipped bit made all of its light ten times as
  strong, and `show` didn't say that the file has no checksum.

### What I tried
- 3000 random pictures of odd shapes, with values across a float's range, through `reduce` and
  `recall`, with peaks from just over the least where one could be written. The totals and the walls'
  light agreed with a separate sum, and every budget and peak was kept.
- 250 discs, rings, rectangles, and soft or graded lamps, each on the seam and opposite it. Each gave
  the same number of lamps in both places.
- Noise and thousands of equal peaks, the largest budget, a sunny wall at width 4096, and that wall
  reduced again. The slowest took 3 s.
- 26 spellings of a peak, and odd turns and widths. Of two `--peak` options, the last counts.
- Piped inputs, a picture that's cut short or doubled, a rig that's doubled or is a preset, a link
  from one output to the other, a full disk, a refusal over an old wall, and four runs that save one
  wall at once.

## 2027-01-08, a second look

Two more bugs, both in which sources become lamps. The totals were right in each. I saw no panic or
lost data. The code hasn't changed since the review above, and I didn't try its findings again.

### Bugs

**3. A large window makes `reduce` lose a small, bright lamp on the other side of the room.** This
room of 0.1 has a window of 80 by 40 degrees and brightness 200. A lamp of radius 2 and brightness
10000 is 140 degrees from the window's middle, and has 17% of the light.

    python3 - <<'END'
    import struct
    from math import hypot
    with open('room.pfm', 'wb') as out:
        out.write(b'Pf\n1024 512\n-1.0\n')
        for y in range(512):
            for x in range(1024):
                a, e = (x + .5) * 360 / 1024, (y + .5) * 180 / 512 - 90
                room = 200 if abs(a - 180) < 40 and abs(e) < 20 else 0.1
                out.write(struct.pack('<f', 10000 if hypot(a - 40, e) < 2 else room))
    END
    setlight reduce room.pfm --preset set.light --ball ball.png
    echo 'key 40 0 10 100' > stage.txt
    setlight recall set.light --wall wall.pfm --rig stage.txt

The right answer is that lamp, with lobes for the window. SPEC.md says that bright sources are pulled
out as discs, README.md that the mix that misplaces the least light is chosen, and NOTES.md that this
window becomes lobes. Without the window, the lamp is found.

But the preset has no lamps, even with `--budget 5000`. The fixture that's aimed at the lamp stays at
0%, and the wall has a smear that's 385 where the lamp was 10000. If the lamp is 15000 instead, it's
kept, but the window becomes a disc of radius 36, which NOTES.md rules out: "A source is a lamp only
if that misplaces less light".

| Lamp's brightness | What `reduce` wrote                | Misplaced | The right answer misplaces |
|-------------------|------------------------------------|-----------|----------------------------|
| 10000             | no lamps, in 256 bytes             | 19.9%     | 8.7%, in 250 bytes         |
| 15000             | the lamp and a disc, in 55 bytes   | 22.8%     | 8.1%, in 250 bytes         |

I made the right presets by hand, from the lamp and the lobes that `reduce` gives the window alone
at `--budget 244`. My measure of misplaced light agrees with the program's on its own presets.
NOTES.md's "The strongest lamps are kept" may cover the first row to the letter, but the source that's
stronger than this lamp isn't kept either. A window of 50 by 30 degrees loses a lamp with 5% of the
light in the same way.

**4. Separate lamps in a group are lost, and sometimes all of them.** This ceiling has seven even
softboxes of brightness 50 in a room of 0.1. Each has a radius of 18 degrees, and the narrowest gap
between two is over 5 degrees.

    python3 - <<'END'
    import struct
    from math import *
    lamps = [(0, pi / 2)] + [(i * pi / 3, pi / 4) for i in range(6)]
    with open('room.pfm', 'wb') as out:
        out.write(b'Pf\n512 256\n-1.0\n')
        for y in range(256):
            for x in range(512):
                a, e = (x + .5) * pi / 256, (y + .5) * pi / 256 - pi / 2
                near = max(sin(e) * sin(E) + cos(e) * cos(E) * cos(a - A) for A, E in lamps)
                out.write(struct.pack('<f', 50 if near > cos(radians(18)) else 0.1))
    END
    setlight reduce room.pfm --preset set.light --ball ball.png

The right answer is seven lamps. Each is 500 times as bright as all that it touches, has 14% of the
light, and is half the radius at which NOTES.md lets a source be taken for background. One of them
alone is found. A preset with the seven and one lobe takes 115 bytes and misplaces 0.6%.

But `reduce` lists no lamps and misplaces 19.5%, so a fixture that's aimed at one stays at 0%. With
`--budget 5000` there are still none. With a radius of 14, and gaps of 13 degrees, it lists six and
loses the one overhead. Small lamps are lost too. Of 99 lamps of radius 3, in 11 columns 12 degrees
apart and 9 rows 10 degrees apart, it lists 4 at `--budget 2000`.

### For the owner to decide
- **A sun with strong glare can be two lamps, one inside the other, even on the seam.** Take a 2048
  by 1024 sky of 1 and ground of 0.2, plus 500000 (1 + (d / 0.2)^2)^-0.75 at d degrees from azimuth 0,
  elevation 35. It gives lamps of radius 0.95 and 7.43, and the glare is lamp 1. NOTES.md allows this
  for a hot spot. Seven suns whose glare falls off faster were each one lamp.

### What I tried
- 500 scenes of up to six known discs, and 1200 with one lamp a few pixels wide, many on the seam or
  at a pole. Each small lamp, and each disc with at least 2% of the light, was found once and in its
  place. Single discs of radius up to 33, tubes, soft spots, and rows, rings and grids of lamps.
- 150 mixed scenes at nine budgets each. More bytes never misplaced over 2 points more of the light.
- 3000 hand-made presets with fields at their extremes, on narrow, turned walls, with and without a
  peak. None was refused, no value was over the peak, and no pixel was dimmed to below it.
- 150 pictures, each as flat and packed Radiance and as PFM in both byte orders, with LF or CR LF
  and with header lines that look like a size or a format. All four gave the same preset.
- Outputs that name an input by a hard link, `..` through a link, `/dev/stdin` or `/dev/stdout`. No
  input was overwritten. Also `-`, a named pipe, a closed output, and odd numbers in a rig.
- 260 lamps of pure colors, also near the smallest float (under 7 s), and a rig of 300,000 fixtures
  (under 2 s).
