# Notes

## Open questions about the spec
None.

## Rules that must always hold
1. The red, green and blue that I get back from a preset add up to the picture's totals, to the unit.
2. No direction ever gets negative light.
3. A lamp that lies across the picture's seam is one lamp.
4. A preset, with its checksum, is never larger than my budget.
5. A damaged picture or preset is refused with a reason, and never crashes the command. For a preset
   that `reduce` writes, that covers any one changed byte, including the version, and being cut
   short or lengthened. Pictures and version 1 presets have no checksum, so a value that's changed
   to another valid one isn't noticed there.
6. My picture is never overwritten, and `recall` never overwrites my preset or rig.
7. A Radiance or PFM picture with CR LF in its header gives the same preset as with LF. A PFM header
   that mixes the two is read by the rule below.
8. No fixture is asked for more than its maximum, and the fixtures and the wall add up to the
   preset's totals, to the unit.
9. The wall's picture has the light that its line lists, within a millionth of each color, and no
   pixel is negative, infinite or not a number.
10. With `--peak`, no pixel of a saved wall has a color over the peak.
11. A wall that's already within the peak is left exactly as it was.
12. A source that's better as lobes doesn't cost me a weaker lamp.
13. A lamp with no light on the wall makes no difference to the wall.
14. Light that's over the peak stays near where it was, if there's room.

## Other rules
These are the rules that neither SPEC.md nor README.md gives.

### Reading a picture
- A picture of any shape is taken to cover the whole sphere, with the zenith along its top edge.
- A color's total is the sum of each pixel's value times its solid angle in steradians. The unit is
  the power of ten that gives the largest total nine digits, and each total is rounded to it once.
- Pixels count as they're stored. Radiance's EXPOSURE and COLORCORR lines are ignored, and a color is
  its mantissa times 2 ^ (exponent - 136), with no half added. Only the sign of a PFM's scale is used.
- A Radiance file is refused if it's XYZE, isn't in the order `-Y +X`, or uses the old run-length
  encoding. A PFM file is refused if a pixel is negative, infinite or not a number.
- If CR LF follows both a PFM header's first word and its scale, the pixels begin after that last LF.
  Otherwise they begin one blank after the scale, so a pixel may begin with a byte that looks like a
  blank.

### Finding lamps
- One source is a connected patch that's at least a tenth as bright as its peak. So a window with
  dark bars is a lamp for each pane, and a window behind leaves can be several lamps. Patches are
  found on a grid of at most 1024 by 512, so two with a gap of under about 0.7 degrees may be one.
- A lamp has at least 0.2% of the picture's light, and its radius is at most 45 degrees.
- A lamp's peak is over 6 times as bright as the background, and it takes only the light above that.
  A wide area nearby, such as the sky or a crowd of other lamps, may be taken for the background, and
  so may the source itself if its radius is over about 35 degrees. An even disc within README.md's
  limits is judged against its own gap instead, if the wider background is over twice as bright.
- If a patch is on average under a fifth as bright as its peak, the peak is a hot spot, and the patch
  goes on down to a tenth of that average. Even so, a hot spot that's over 10 times as bright as the
  rest of its lamp can be a lamp of its own, and if it has more light, the rest can go to the glow.
- A bright patch stays in the glow if a lobe matches it better than a disc, as with a soft haze or a
  long, thin tube, or if it runs into a source with more light, as glare does. A gap that's under a
  tenth as bright as the patch's peak keeps them apart.
- A dim bar between two lamps goes to the one with the brighter peak, then to the one with more
  light, or to either if they tie.
- A turned picture needn't give the same preset: the glow differs a little, a marginal lamp may come
  or go, and a tie may go either way.

### Spending the budget
- Every number of lamps that fits beside one lobe is tried with the strongest sources. So are the
  sources that are estimated to gain most from being discs, if they promise more than the best of
  those, and 0.1% of the light more than as many of the strongest. With a budget of up to 90 bytes,
  so is every choice among the six strongest.
- Misplaced light is measured on a grid of 5.6 degrees. By that measure, a window of 80 by 40 degrees
  is better as lobes at the default budget.
- A preset lists its lamps strongest first. The light of one that's left out goes into the glow.
- A preset has at most 255 lamps and 32 lobes, and stops adding lobes once they fit to 0.5%, so it may
  be smaller than its budget. A black picture's preset has no sources.

### The ball and the files
- The balls are exposed for the photograph's matte one. If its brightest source is over 100 times as
  bright as the background there, the exposure is lowered if need be, so that the background is no
  brighter in the mirror than that ball would have been.
- `reduce` refuses to write both outputs to one file. It saves the preset first, which stays if the
  ball then can't be saved.
- `show` checks a preset's version, its size, its checksum and that its light has a source, in that
  order, and gives the first reason that it finds. Only a wrong checksum is called "damaged".
- `recall` gives the first failure that it finds, in this order: an option's value, a preset or rig
  that can't be read, a `--wall` that's one of them, a damaged preset, a bad rig, and light that
  the peak or a PFM file can't hold. The wall is saved before the listing is printed, and stays if
  that then fails.

### Reading a rig
- A name is 1 to 12 ASCII letters, digits or hyphens, is unique, and isn't `wall` or `total`. Case
  counts, so `Key`, `key` and `Wall` are three good names.
- A number is an optional minus, one to nine digits, and optionally a point and one to nine more.
  `-0` is 0. `--turn` isn't held to this form, and is read as any float is.
- Lines end with LF or CR LF, except perhaps the last. A CR by itself ends no line, and a byte order
  mark is refused. A rig may have no fixtures.
- Spaces and tabs may surround a fixture's fields, and a line of nothing else is blank. A comment may
  hold any bytes, but its `#` has to begin its line, so an indented comment is refused.
- A bad rig is refused with its first bad line, counting blank lines and comments. Of two lines with
  one name, the later is the bad one.

### Fixtures and the wall
- A fixture's reach includes its edge, and a tie between fixtures goes to the earlier line. Distances
  are rounded to hundredths of a degree, and half a hundredth rounds up. A reach isn't rounded, and
  nor is a lamp's center, as it is in `show`.
- A maximum is rounded down, exactly, to the preset's whole units. To dim a fixture, each color is
  multiplied by that maximum, divided by the largest color, and rounded down. A level is rounded down
  to hundredths, and is 0.00 if the maximum is 0.
- A shortfall is shared among its fixture's lamps in proportion to their light in each color, and
  those shares aren't rounded to whole units.
- A lamp is shared among the wall's pixels by how much of each it covers. A lobe is sampled at their
  centers and scaled to its light, so on a very narrow wall a sharp one leans toward the nearest.
- Each of the wall's pixels is rounded to the nearest 32-bit float. Its light is too bright or too
  dim if the picture then breaks rule 9, so that can depend on `--width` and on the rig.

### The peak
- `--peak` is compared exactly with each stored 32-bit float, which may equal it. So 0.1 rules out the
  float nearest to it, which is larger.
- Light that's over the peak is moved in pieces. A round patch is one piece, and any other has a piece
  for each block of about 5.6 degrees, or each pixel if that's larger. So the outline that an uneven
  patch grows to may be a little wavy.
- A wall is only refused for its peak if a color, at the peak in every pixel, would still be short of
  its listed light by more than a millionth.
