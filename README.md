# setlight

Reduces an all-around HDR photograph to a few lamps and a smooth glow, in a few hundred bytes, with
the same total red, green and blue. Lamps are discs with a direction, a size and a color. The glow
is a sum of broad lobes, which are positive everywhere.

    stet build -o tmp/setlight
    tmp/setlight reduce capture.hdr --preset set.light --ball ball.png --budget 64
    tmp/setlight show set.light

The picture is a latitude-longitude panorama, as a Radiance (.hdr) or PFM file. The budget is the
most bytes that the preset may take: 256 by default, and at least 27. The header takes 18, a lamp
12 and a lobe 9, and the program chooses the mix that misplaces the least light. For a sunny field
with the sun on the seam, `reduce` prints this, and `show` prints all but the last line:

    source     azimuth elevation    radius sharpness        red      green       blue
    lamp 1        0.08     32.02      0.31         -   50396125   42846532   32690390
    lobe 1      246.09     72.35         -      0.94   43909237   54694846   65738470
    lobe 2       70.31     26.47         -      7.74    6693676    7183350    9660864
    lobe 3        0.00     30.00         -     63.50    3294907    3028874    3213733
    total                                             104293945  107753602  111303457
    One unit is 1e-7 of a pixel value times a steradian.
    The preset takes 57 of 64 bytes, and misplaces 17.1% of the light.

Angles are in degrees, with azimuth measured from the picture's left edge. A lobe's brightness is
proportional to exp(sharpness × cos(angle from its axis)). The preset's bytes are described in
src/preset_file.stet.

ball.png has the photograph on the left and the preset on the right, at one exposure. The ball is
matte in the top row and mirrored in the bottom one, and the camera faces the middle of the picture.

The exit code is 1 for an input that can't be used, 2 for a wrong option, and 3 for an output that
can't be written. On four cores, a 2K picture takes about 0.2 s, and a 16K one about a second. The
whole file is held in memory.

## What's proved
- Once the picture has been measured in whole units, no unit is lost or gained. After a preset is
  made, encoded and decoded, its lamps and lobes add up to exactly the measured red, green and blue.
- No lamp or lobe of any preset has a negative amount of any color.
- An encoded preset is never larger than its budget, and decodes to the same preset.
- No bytes can crash the decoding of a preset, the parsing of a picture's header, or the unpacking
  of a Radiance row.

The first three are about runs that finish. The fitting uses floats, and isn't proved never to
panic. That each color with light has a source to carry it is checked whenever a preset is made.

## What's only tested
- Measuring the picture. The totals are compared, to the unit, with a separate program's, on
  pictures of up to 16384 by 8192.
- That a preset, when it's drawn, has all of its light and none that's negative in any direction.
- That a lamp across the seam or over a pole is one lamp, with the right direction, size and color.
- The fit of the lobes, the division of the budget, the listing and the test ball.
- That damaged files are refused with a reason, and that the picture is never overwritten.
