# Reviews

## 2027-01-08, after `--peak` was added

Two bugs, both in how a picture looks. I saw no panic, lost data, wrong total or value over a peak.

### Bugs

**1. With `--peak`, a lamp that has no light on the wall turns a soft glow into a hard disc.**
This preset has a lamp of radius 30 in front of a lobe of sharpness 16, and the fixture gives all of
the lamp's light. So the wall holds the glow alone.

    p=534c02f800c2eb0b00c2eb0b00c2eb0b0101008000805455ffffffffffff808080ffffffffffff418176f8
    python3 -c "open('set.light', 'wb').write(bytes.fromhex('$p'))"
    echo 'key 180 0 10 1000' > stage.txt
    setlight recall set.light --wall wall.pfm --rig stage.txt --peak 0.5

README.md says that a glow is flattened at the peak, and that the rest of its light lifts the whole
wall, each pixel by the same share of its way to the peak. A preset with just the lobe gets that, and
without `--peak` the two presets' walls are the same bytes. But this one gets a disc at the peak, over
45 degrees in radius, and the rest of the wall isn't lifted. Along the horizon, the pixels are:

| Degrees from azimuth 180 | 0     | 30    | 45    | 90    | 180   |
|--------------------------|-------|-------|-------|-------|-------|
| without `--peak`         | 2.545 | 0.296 | 0.023 | 0.000 | 0.000 |
| the right answer         | 0.500 | 0.313 | 0.063 | 0.042 | 0.042 |
| what `recall` saved      | 0.500 | 0.500 | 0.500 | 0.000 | 0.000 |

It happens with `reduce`'s presets too. Take a 512 by 256 picture that's 0.05 + 5 exp(6 (cos d - 1))
at an angle d from its middle, plus 200 where d is under 15 degrees. With `--budget 52`, that rig and
`--peak 1`, the pixel 50 degrees out goes from 0.64 to the peak, while the one at 60 rises by just 8%
of its way there.

**2. A sun that's nearly overhead can be missing from the mirrored ball.** Take a 2048 by 1024
picture that's 1 everywhere, and 200000 within 0.27 degrees of azimuth 180, elevation 86. `reduce`
lists that sun, with 53% of the light, and it lights the matte balls. A mirror has to show it as a
white spot, as it does at each whole elevation from 10 to 85. But both mirrored balls are plain gray,
with no value over the sky's 153. The same goes for elevations 87.5 and 89. I saw it only at azimuth
180, and never in one ball without the other. The preset is right.

### For the owner to decide
README.md or NOTES.md allows each of these. I tried them, and they could hurt a user.
- **A source that becomes lobes loses much of its direction under a peak, and no fixture can take
  it.** A window of 80 by 40 degrees and brightness 200, in a room of 0.1, is all lobes at the default
  budget. A fixture aimed at it stays at 0%. With `--peak 25` the window is 25 and the opposite side
  of the room is 13.8, with no warning. Should a glow's excess stay near it, as a lamp's does?
- **A peak that can't give the wall's light is refused,** as the question in NOTES.md says. The
  message doesn't say which peak would do.
- **A lamp just under the horizon is judged against the sky.** With a sky of 1 and a ground of 0.02,
  a lamp of brightness 5 and radius 4 is found at elevation -16. At -6.5 it stays in the glow, though
  it's 250 times as bright as all that it touches. NOTES.md names only lamps that touch the sky.
- **A softbox with a strong hot spot goes to the glow.** For a disc of radius 8 and brightness 200,
  with 200000 in its middle, only the hot spot is a lamp. No fixture can take the rest.
- **Radiance's EXPOSURE is ignored with no warning.** A file with `EXPOSURE=4` has the same totals as
  one without, so they're four times what a reader that applies it would get.
- **Damage to a version 1 preset goes unnoticed.** One flipped bit made all of its light ten times as
  strong, and `show` didn't say that the file has no checksum.

### What I tried
- 3000 random pictures of odd shapes, with values across a float's range, through `reduce` and
  `recall`, with peaks from just over the least where one could be written. The totals and the walls'
  light agreed with a separate sum, and every budget and peak was kept.
- 250 discs, rings, rectangles, and soft or graded lamps, each on the seam and opposite it. Each gave
  the same number of lamps in both places.
- Noise and thousands of equal peaks, the largest budget, a sunny wall at width 4096, and that wall
  reduced again. The slowest took 3 s.
- 26 spellings of a peak, and odd turns and widths. Of two `--peak` options, the last counts.
- Piped inputs, a picture that's cut short or doubled, a rig that's doubled or is a preset, a link
  from one output to the other, a full disk, a refusal over an old wall, and four runs that save one
  wall at once.
