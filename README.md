# setlight

Reduces an all-around HDR photograph to a few lamps and a smooth glow, in a few hundred bytes, with
the same total red, green and blue. Lamps are discs with a direction, a size and a color. The glow
is a sum of broad lobes, which are positive everywhere.

    stet build -o tmp/setlight
    tmp/setlight reduce capture.hdr --preset set.light --ball ball.png --budget 64
    tmp/setlight show set.light
    tmp/setlight recall set.light --wall wall.pfm --rig stage.txt

The picture is a latitude-longitude panorama, as a Radiance (.hdr) or PFM file, whose header's
lines may end with LF or CR LF. The budget is the most bytes that the preset may take: 256 by
default, and at least 31. The header takes 18, a lamp 12, a lobe 9 and the checksum 4, and the
program tries many mixes and chooses the one that misplaces the least light. So a large window can
become lobes while a weaker lamp is kept. For a sunny field with the sun on the seam, `reduce` prints
this, and `show` prints all but the last line:

    source     azimuth elevation    radius sharpness        red      green       blue
    lamp 1        0.08     32.02      0.31         -   50396125   42846532   32690390
    lobe 1      246.09     72.35         -      0.94   43909237   54694846   65738470
    lobe 2       70.31     26.47         -      7.74    6693676    7183350    9660864
    lobe 3        0.00     30.00         -     63.50    3294907    3028874    3213733
    total                                             104293945  107753602  111303457
    One unit is 1e-7 of a pixel value times a steradian.
    The preset takes 61 of 64 bytes, and misplaces 17.1% of the light.

Angles are in degrees, with azimuth measured from the picture's left edge. A lobe's brightness is
proportional to exp(sharpness × cos(angle from its axis)). The preset's bytes are described in
src/preset_file.stet. `reduce` writes version 2, which ends with a CRC-32, and `show` refuses one
that doesn't match it. Version 1 presets still open, but they have no checksum, so damage to one can
go unnoticed.

Not every group of lamps can be told from a background. But an even disc is found, however many
others are near it, if its radius is at most 20 degrees, it has at least 0.5% of the light, and it's
over 20 times as bright as everything within 2 degrees of its edge. The picture has to show that, so
the disc and the gap should each be at least three pixels wide. The budget and the misplaced light
still decide whether it's kept. Square panels or soft spots that crowd together may stay in the glow.

ball.png has the photograph on the left and the preset on the right, at one exposure. The ball is
matte in the top row and mirrored in the bottom one, and the camera faces the middle of the picture.
A sun shows in the mirror wherever it is, at the rim if it's behind the ball.

The exit code is 1 for an input that can't be used, 2 for a wrong option, and 3 for an output that
can't be written. On four cores, a 2K picture takes about 0.2 s, and a 16K one about a second. Each
number of lamps that fits is tried, so 255 lamps and a budget to hold them take about 8 s. The whole
file is held in memory.

## Recalling a preset on a stage

    setlight recall PRESET --wall FILE [--rig FILE] [--turn DEGREES] [--width PIXELS] [--peak VALUE]

`recall` divides a preset's light between a stage's fixtures and its LED wall. `--turn` is added to
every azimuth first, and is from -360 to 360. Each line of a rig is a fixture:

    # name azimuth elevation reach maximum
    key 0 40 10 1.13

The reach is in degrees, and the maximum is the most light that the fixture can give in each color,
in pixel values times steradians. Each lamp goes to the nearest fixture that reaches its center. A
fixture that's over its maximum is dimmed alike in all three colors. The listing gives each fixture's
light in the preset's units, its levels and its lamps' numbers:

    fixture             red      green       blue    red %  green %   blue %  lamps
    key            11300000   11242206    2794102   100.00    99.48    24.72  1
    wall          245580831  244443793   78296989
    total         256880831  255685999   81091091
    One unit is 1e-7 of a pixel value times a steradian.

The wall gives the rest: the lobes, the lamps that no fixture reaches, and what a fixture falls short
by, in its lamps' own discs. It's saved as a color PFM panorama, which `reduce` can read. Its width is
even, from 16 to 4096, and 1024 by default. Light that's too bright or dim for 32-bit floats is
refused with 1, as a bad rig is. NOTES.md has the exact rules.

A usual preset takes about 0.1 s, or under a second and 300 MB at a width of 4096. The slowest, with
255 lamps that each fill half the sphere and 255 lobes, takes about 90 s and 700 MB at that width.

### Keeping within the panels' peak

    setlight recall set.light --wall wall.pfm --rig stage.txt --peak 12.5

`--peak` is the brightest pixel value that the panels can show. It's written as a rig's numbers are,
and is more than 0. No stored red, green or blue is then over it. A wall that has nothing over it is
saved byte for byte as it would be without the option, and the listing never changes.

The wall still gives all the light that its line lists, so what's over the peak is moved:
- **A lamp that's too bright grows.** It stays at the peak in its own direction, and the rest of its
  light fills the nearest pixels up to the peak, so a sun becomes a wider disc. Discs cross the seam
  and the poles. Where they meet, the smaller is placed first and the other flows around it.
- **Each color grows by itself.** A warm sun far over the peak has a white middle, and a yellow and
  red rim. Together they have the sun's color.
- **A glow that's too bright grows too.** It's flattened at the peak, and the light from each part
  of it fills the nearest pixels. So a window becomes a wider window, and the rest of the wall is as
  it was. Only the wall's own pixels count, so a lamp that a fixture gives all of changes nothing.

With every pixel at the peak, a wall gives 4π (about 12.57) times the peak in each color. If it needs
more, `recall` refuses with 1. So the least peak is the largest number on the `wall` line, times the
unit, over 4π. Stronger fixtures bring that down.

A peak usually adds about 0.2 s and 300 MB at a width of 4096, and 0.01 s at the default. If much of
the wall is over it, that can be about 2 s and 0.1 s, however many lamps there are.

## What's proved
These rules are proved of the code that computes. It's only tested that the command reads the right
values from your options, picture and rig, and that it saves and prints just what was computed. The
picture is first turned into a grid of cells, and that too is only tested.

- **The totals.** When a preset is read back, its lamps and lobes add up to exactly the measured red,
  green and blue. Each of those is the sum of the cells, rounded to the nearest unit, and the unit
  gives the largest of them nine digits. Before it's rounded, the sum is right to two parts in a
  billion, if it's between 1e-14 and 1e45 and no cell is negative.
- **No negative light.** No lamp or lobe has negative light, and nor does any direction when a preset
  is drawn. The proof leaves out values that aren't numbers, and the light that `--peak` moves. For
  the wall, both are checked on every run.
- **The seam.** The picture's left and right edges are joined. A bright patch spreads to every cell
  that touches it, is bright enough and isn't already in a patch, so the seam never stops it. The
  background that brightness is measured against, and which patches become lamps, are only tested.
- **No cell is in two lamps,** or twice in one.
- **The budget.** A preset, with its checksum, is never larger than its budget, and reads back as the
  same preset.
- **The number of lamps.** Of the lamps that are found, every number that fits is tried, up to 255,
  and of the presets that are tried, the one that misplaces the least light is chosen. Which lamps
  are tried for each number, the number and fit of the lobes, and measuring the misplaced light are
  only tested.
- **Damaged presets.** A preset that `reduce` writes is refused if any one of its bytes is changed,
  including the version, or if it's cut short or lengthened. Which reason is given is only tested.
- **Fixtures and the wall.** No fixture is asked for more than its maximum, which is rounded down to
  whole units. The fixtures' light and the wall's add up to the preset's totals, and none is negative.
  Each fixture gives the sum of its lamps' light, dimmed alike in all three colors if that's over its
  maximum. Its levels are percentages of the maximum, rounded down.
- **Which fixture takes a lamp.** It's the nearest one that reaches it, and the earliest in a tie.
  The turn, and measuring and rounding each distance, are only tested.
- **The peak.** The wall's stored values are scanned, and it's only saved if the scan finds none over
  the peak. If it finds none to begin with, the peak changes nothing: the picture is the same as with
  no peak, and is refused only if that one would be. The scan itself, rounding the peak down to a
  32-bit float, and where the light over the peak goes are only tested.
- **Your files.** Before each save, `reduce` has found that the path isn't the picture, and `recall`
  that it's neither the preset nor the rig. Files are changed in no other way. Another program could
  still move a link after that check. When `recall` refuses an input or an option, it has saved
  nothing and listed nothing.
- **No crashes.** No bytes can crash the reading of a picture, a rig or a preset, or the listing of a
  preset. No picture can crash the finding of lamps or the fitting of lobes. Making the preset,
  rendering the ball and dividing light among fixtures can only crash at the checks below. The proof
  leaves out running out of memory, the wall's picture (with or without a peak), `recall`'s listing,
  and the handling of options, files and messages. No run is proved to finish.

## What's checked on every run
Before the wall's picture is saved, it's read back as `reduce` would read it. It's refused unless it
has the light that its line lists, within a millionth of each color, and no pixel is negative,
infinite or not a number. With `--peak`, it's also scanned for a value over the peak.

These are facts about floats that aren't proved. If one were false, the command would panic.
- The totals have a unit (`exponent_for`), and fit their fields (`rounded`).
- Before their shares are scaled, the fitted lamps and lobes add up to the totals within one unit,
  so a lamp's light can't be counted again in the glow. Each color with light also has a source to
  carry it (`light_is_unbalanced`).
- Each fitted direction, size and color fits its field (`nearest`).
- A lamp is drawn on the grid (`floor`).
- A lamp is at most 180 degrees from a fixture (`distance`).
- A peak's nearest float can be counted in billionths (`Peak.limit`).
- Each piece of the light that's over the peak has a middle (`Plane.pour`), and a pixel is at most
  half a turn from it (`ring_of`).
- Once the light that's over the peak has been moved, no stored value is over it (`encode_within`).

## What's only tested
- That those checks pass. They're tried on generated scenes, and on pictures of odd shapes whose
  values span a float's whole range, with budgets from the least to the largest. Those with room for
  hundreds of lamps are in slow/large_budgets.py, which is run by hand.
- Measuring the picture. The totals are compared, to the unit, with a separate program's, on
  pictures of up to 16384 by 8192. Each unit is compared with its power of ten.
- That a lamp's light is taken out of the glow in the directions that it came from.
- That a preset, when it's drawn, has all of its light, and that its lamps are even to 1%.
- That a disc, a short tube or an uneven lamp across the seam or over a pole is one lamp, and that
  a scene of windows and other lamps on a textured background has the same lamps when it's turned.
  The turns are multiples of 11.25 degrees, which is the grid that the background is estimated on.
- That a wide, even source is one whole lamp or none, that lamps with a dim gap are each found, and
  that a hot pixel doesn't cut a lamp short.
- That an even disc within the limit above is found, with other discs, a bright wall or a lamp with a
  hot spot beyond its gap, and that seven softboxes and 99 bulbs are all kept. That walls and skies
  of checkers, bricks, tiles or waves have no lamps.
- That a source that's better as lobes doesn't cost a weaker lamp. In generated rooms of four sources,
  no other choice of lamps misplaces over 2% less of the light.
- That 320 separate lamps are all found, and that 48 lamps in the dark are all kept. A preset with
  all 255 is in slow/large_budgets.py.
- The fit of the lobes, the division of the budget, the listing and the test ball, including that a
  sun in any direction shows in both mirrors.
- That a header with CR LF line ends gives the same preset as with LF.
- That damaged pictures are refused with a reason, and that version 1 presets open.
- Which rigs are accepted, and the line that's blamed for a bad one.
- That the wall's light is in the right places, with each shortfall in its own lamps' discs, and that
  a wall is only refused when rounding its pixels to 32 bits loses light.
- That `recall`'s listing and the saved wall agree with a separate program's model, on 150 random
  stages and on the widest wall. The slowest preset is in slow/largest_wall.py, which is run by hand.
- That light over the peak goes to the nearest pixels with room, that separate areas each keep their
  own, and that a lamp with no light on the wall changes none of its bytes.
- That a lamp over the peak shows at the peak in its own direction, and the look that's described
  above. That a wall is only refused for its peak when it can't give its light, and that the listing
  is the same. A separate program compares the stored values with the peak exactly, on 150 random
  stages with nine peaks each and on the widest wall. The slowest preset is in slow/largest_peak.py,
  which is run by hand.
