# setlight

setlight lets a film crew capture the light on a location and recall it on a stage. It reduces an
all-around HDR photograph to a preset of a few hundred bytes, which has the same total red, green
and blue. The preset holds the bright sources as *lamps*, which are discs with a direction, a size
and a color. It holds the rest as a smooth glow, made of broad *lobes*. On the stage, setlight
divides that light between the fixtures and an LED wall.

## An example

Run these commands from the top of the project. They need `stet` and Python 3. The first builds the
program, and the second paints a sunny field to stand in for a photograph.

```sh
stet build -o tmp/setlight
python3 example/sunny_field.py > tmp/field.pfm
```

Reduce the picture to a preset of at most 64 bytes:

```sh
tmp/setlight reduce tmp/field.pfm --preset tmp/set.light --ball tmp/ball.png --budget 64
```
```text
source     azimuth elevation    radius sharpness        red      green       blue
lamp 1        0.00     29.98      1.95         -   73019925   62056685   47437869
lobe 1        1.41     68.82         -      1.13   34346057   47351339   54026612
lobe 2      223.59     27.18         -      6.09    3230786    4576008    7511408
lobe 3      139.22     27.18         -      6.09    3263683    4621376    7577334
total                                             113860451  118605408  116553223
One unit is 1e-7 of a pixel value times a steradian.
The preset takes 61 of 64 bytes, and misplaces 6.9% of the light.
```

The sun lies across the seam where the picture's left and right edges meet, and it has become one
lamp. Angles are in degrees, with azimuth measured from the left edge. Misplaced light is light that
the preset sends from the wrong direction. Open tmp/ball.png to compare the photograph, on the left,
with the preset, on the right.

Now recall the preset on a stage that has the two fixtures in example/stage.txt:

```sh
tmp/setlight recall tmp/set.light --rig example/stage.txt --wall tmp/wall.pfm
```
```text
fixture             red      green       blue    red %  green %   blue %  lamps
key            60000000   50991576   38979390   100.00    84.98    64.96  1
fill                  0          0          0     0.00     0.00     0.00  -
wall           53860451   67613832   77573833
total         113860451  118605408  116553223
One unit is 1e-7 of a pixel value times a steradian.
```

The key fixture takes lamp 1, and is at 100% of its maximum in red. The rest of the sun and all of
the glow are in tmp/wall.pfm, which is the picture to show on the wall.

## Reducing a picture

    setlight reduce PICTURE --preset FILE --ball FILE [--budget BYTES]
    setlight show PRESET

The picture is a latitude-longitude panorama, as a Radiance (.hdr) or PFM file. The budget is the
most bytes that the preset may take, which is 256 by default and at least 31. Each lamp takes 12
bytes, each lobe 9, and the rest of the file 22. `reduce` tries many mixes of lamps and lobes, and
chooses the one that misplaces the least light. So a large window can become lobes while a weaker
lamp is kept. A lobe's brightness is proportional to exp(sharpness × cos(angle from its axis)).

Not every group of lamps can be told from a background. But an even disc is found, however many
others are near it, if its radius is at most 20 degrees, it has at least 0.5% of the light, and it's
over 20 times as bright as everything within 2 degrees of its edge. The picture has to show that, so
the disc and the gap should each be at least three pixels wide. The budget and the misplaced light
still decide whether it's kept. Square panels or soft spots that crowd together may stay in the glow.

The test ball is matte in the top row and mirrored in the bottom one. All four views have one
exposure, and the camera faces the middle of the picture. A sun shows in both mirrors wherever it
is, at the rim if it's behind the ball.

`show` lists a saved preset as `reduce` did, and refuses one that doesn't match its checksum. Version
1 presets still open, but they have no checksum, so damage to one can go unnoticed. The bytes of both
versions are described in src/preset_file.stet.

## Recalling a preset on a stage

    setlight recall PRESET --wall FILE [--rig FILE] [--turn DEGREES] [--width PIXELS] [--peak VALUE]

`--turn` is added to every azimuth first, and is from -360 to 360. Each line of a rig gives a
fixture's name, azimuth, elevation, reach and maximum, as in `key 5 35 15 6`. The reach is in
degrees, and the maximum is the most light that the fixture can give in each color, in pixel values
times steradians. Each lamp goes to the nearest fixture that reaches its center. A fixture gives the
sum of its lamps' light, dimmed alike in all three colors if that's over its maximum.

The wall gives the rest: the lobes, the lamps that no fixture reaches, and what a fixture falls short
by, in its lamps' own discs. It's saved as a color PFM panorama, which `reduce` can read. Its width is
even, from 16 to 4096, and 1024 by default. Light that's too bright or dim for 32-bit floats is
refused. NOTES.md has the exact rules.

### Keeping within the panels' peak

`--peak` is the brightest pixel value that the wall's panels can show. It's a plain decimal number,
as a rig's are, and is more than 0. The listing never changes, and nor does a wall that's already
within the peak. Otherwise, the light that's over the peak fills the nearest pixels that have room:
- A lamp that's too bright stays at the peak in its own direction, and grows into a wider disc. Where
  two discs meet, the smaller is placed first and the other flows around it.
- A glow that's too bright is flattened at the peak, and each part of it grows where it is. So a
  window becomes a wider window, and the rest of the wall is as it was.
- Each color grows by itself, so a warm sun far over the peak has a white middle and a yellow and red
  rim. Together they have the sun's color.

`recall` refuses a wall that can't give its light even with every pixel at the peak. The least peak
is the largest number on the `wall` line, times the unit, over 4π. Stronger fixtures bring that down.

## Exit codes, time and memory

The exit code is 1 for an input that can't be used, including a wall that's refused. It's 2 for a
wrong option, and 3 for an output that can't be written.

On four cores, `reduce` takes about 0.2 s for a 2K picture and a second for a 16K one, and holds the
whole file in memory. With 255 lamps and a budget to hold them, it takes about 8 s. `recall` usually
takes about 0.1 s, or under a second and 300 MB at a width of 4096. At that width, the slowest preset
takes about 90 s and 700 MB, and a peak adds from 0.2 to 2 s and about 300 MB.

## What's proved

The compiler proves these for every input, of the code that computes the answers.

- A preset's lamps and lobes add up to exactly the red, green and blue that were measured, and none
  has negative light. When a preset is drawn, no direction gets a negative number.
- A bright patch never stops at the seam, and no part of the picture is in two lamps.
- A preset is never larger than its budget, and reads back as it was written. One that `reduce` wrote
  is refused if any one byte is changed, or if it's cut short or lengthened.
- Every number of the lamps found that fits is tried, up to 255. Of the presets that are tried, the
  one that's measured to misplace the least light is chosen.
- Each lamp goes to the nearest fixture that reaches it, by the distances that were measured. No
  fixture is asked for more than its maximum, and one that's dimmed keeps its color, to the unit.
  The fixtures and the wall add up to the preset's totals.
- `reduce` checks that an output isn't the picture before it saves it, and `recall` that the wall is
  neither the preset nor the rig. Another program could still move a link after that check. When
  `recall` refuses an input or an option, it has saved nothing and listed nothing.
- Unless memory runs out, no input can crash the reading of a picture, a rig or a preset, the
  finding of lamps or the fitting of lobes.

## What's checked on every run

A wall is only saved after it has been read back and found to have its listed light, within a
millionth of each color, and no pixel that's negative, infinite or not a number. It's also scanned
for a value over the peak. If it had none to begin with, it's proved that the peak changes nothing.

A few facts about floats aren't proved, such as that the fitted lamps and lobes hold the picture's
light before they're rounded. The program checks them as it runs, and would crash if one were false.

## What's only tested

These jobs are only tested, mostly on generated scenes and stages:

- turning a picture's pixels into light, whose totals are compared with a separate program's on
  pictures of up to 16K;
- which patches become lamps, including the discs that are promised above, and that a lamp across the
  seam ends up as one lamp;
- which lamps are tried for a budget, how well the lobes fit, and measuring the misplaced light;
- the test ball, the listings, and which options, pictures and rigs are accepted;
- the turn, the distances to fixtures, and where the wall's light goes, with or without a peak;
- that the commands save and print just what was computed, that the checks above are right, and that
  a whole run finishes without a crash.

To check all of this, run `stet prove --thorough` and then `stet test --thorough --scripts`. The
largest inputs are in the scripts in slow/, which are run by hand.
