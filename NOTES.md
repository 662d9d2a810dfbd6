# Notes

## Open questions about the spec
None.

## Rules that must always hold
1. The red, green and blue that I get back from a preset add up to the picture's totals, to the unit.
2. No direction ever gets negative light.
3. A lamp that lies across the picture's seam is one lamp.
4. A preset, with its checksum, is never larger than my budget.
5. A damaged picture or preset is refused with a reason, and never crashes the command. For a preset
   that `reduce` writes, that covers any one changed byte, including the version, and being cut
   short or lengthened. Pictures and version 1 presets have no checksum, so a value that's changed
   to another valid one isn't noticed there.
6. My picture is never overwritten, and `recall` never overwrites my preset or rig.
7. A Radiance or PFM picture with CR LF in its header gives the same preset as with LF. A PFM header
   that mixes the two is read by the rule below.
8. No fixture is asked for more than its maximum, and the fixtures and the wall add up to the
   preset's totals, to the unit.
9. The wall's picture has the light that its line lists, within a millionth of each color, and no
   pixel is negative, infinite or not a number.
10. With `--peak`, no pixel of a saved wall has a color over the peak.
11. A wall that's already within the peak is left exactly as it was.
12. A source that's better as lobes doesn't cost me a weaker lamp.
13. A lamp with no light on the wall makes no difference to the wall.
14. Light that's over the peak stays near where it was, if there's room.

## Other rules
- A color's total is the sum of each pixel's value times its solid angle in steradians. The unit is
  the power of ten that gives the largest total nine digits, and each total is rounded to it once.
  The preset records the unit.
- A picture is a latitude-longitude panorama, as a Radiance (.hdr) or PFM file.
- The user chooses the budget, and the default is 256 bytes for the whole file.
- A picture of any shape is taken to cover the whole sphere, with the zenith along its top edge.
- Pixels count as they're stored. Radiance's EXPOSURE and COLORCORR lines are ignored, and a color is
  its mantissa times 2 ^ (exponent - 136), with no half added.
- A Radiance file is refused if it's XYZE, isn't in the order `-Y +X`, or uses the old run-length
  encoding.
- A PFM file is refused if a pixel is negative, infinite or not a number. Only the sign of its scale
  is used.
- If CR LF follows both a PFM header's first word and its scale, the pixels begin after that last LF.
  Otherwise they begin one blank after the scale, so a pixel may begin with a byte that looks like a
  blank, and a header with CR LF after its scale but not its first word isn't taken for a CR LF one.
- One source is a connected patch that's at least a tenth as bright as its peak. On the seam as
  anywhere else, that has these limits:
  - A window with dark bars is a lamp for each pane.
  - A hot spot that's over 10 times as bright as the rest of its lamp can be a lamp of its own.
  - A lamp can go to the glow if its hot spot has more light than the rest of it.
  - A heavily mottled source, such as a window behind leaves, can be several lamps.
  - A long, thin tube may stay in the glow.
- A source is a lamp only if that misplaces less light, so a window of 80 by 40 degrees becomes lobes
  at the default budget.
- A turned picture needn't give the same preset: the glow differs a little, a marginal lamp may come
  or go, and a tie may go either way. Its totals are kept, and the seam never divides a lamp.
- A lamp's peak is over 6 times as bright as the background around it, it has at least 0.2% of the
  picture's light, and its radius is at most 45 degrees. It takes only the light above the background.
- If a patch is on average under a fifth as bright as its peak, the peak is a hot spot, and the patch
  goes on down to a tenth of that average.
- A source with a radius of over about 35 degrees may be taken for background, and stay in the glow.
  So may a lamp that's under 6 times as bright as a wide area near it, such as the sky or a crowd of
  other lamps, unless it's an even disc within the limits in README.md. Such a disc is judged against
  its own gap, if the wider background is over twice as bright as that.
- A bright patch stays in the glow if a lobe matches it better than a disc, as with a soft haze,
  or if it runs into a source with more light, as glare does. A gap that's under a tenth as bright
  as the patch's peak keeps them apart.
- A dim bar between two lamps goes to the one with the brighter peak, then to the one with more
  light, or to either if they tie.
- Lamps are found on a grid of at most 1024 by 512, so two with a gap of under about 0.7
  degrees may be taken as one.
- Every number of lamps that fits is tried, up to 255, with the strongest sources. So are the sources
  that are estimated to gain most from being discs, if they promise 0.1% of the light more. With a
  budget of up to 90 bytes, so is every choice among the six strongest. The preset that misplaces
  the least light on a grid of 5.6 degrees wins, and lists its lamps strongest first.
- The light of a lamp that's left out goes into the glow. There's always room for one lobe.
- A preset has at most 255 lamps and 32 lobes, and stops adding lobes once they fit to 0.5%, so it may
  be smaller than its budget. A black picture's preset has no sources.
- A sun shows in both mirrored balls, wherever it is. One that's behind the ball shows at the rim.
- The balls are exposed for the photograph's matte one. If its brightest source is over 100 times as
  bright as the background there, the exposure is lowered if need be, so that the background is no
  brighter in the mirror than that ball would have been.
- `show` checks a preset's version, its size, its checksum and that its light has a source, in that
  order, and gives the first reason that it finds. Only a wrong checksum is called "damaged".
- `reduce` refuses to write both outputs to one file. It saves the preset first, which stays if the
  ball then can't be saved.

## Other rules of `recall`
- `--turn` is added to every lamp's and lobe's azimuth before anything else. It's read as any float
  is, so it isn't held to the form of a rig's numbers.
- A rig's name is 1 to 12 ASCII letters, digits or hyphens, is unique, and isn't `wall` or `total`.
  Case counts, so `Key`, `key` and `Wall` are three good names.
- A rig's number is an optional minus, one to nine digits, and optionally a point and one to nine
  more. `-0` is 0.
- A rig's lines end with LF or CR LF, except perhaps the last. A CR by itself ends no line, and a
  byte order mark is refused. A comment may hold any bytes, and a rig may have no fixtures.
- Spaces and tabs may surround a fixture's fields, and a line of nothing else is blank. A comment's
  `#` has to begin its line, so an indented comment is refused.
- A bad rig is refused with its first bad line, counting blank lines and comments. Of two lines with
  one name, the later is the bad one.
- A maximum is rounded down, exactly, to the preset's whole units. A level is a percentage of that,
  rounded down to hundredths, or 0.00 if it's 0.
- Each lamp goes to the nearest fixture that has its center within reach, edge included, and a tie
  goes to the earlier line. Distances are rounded to hundredths of a degree, and half a hundredth
  rounds up. A reach isn't rounded, and nor is a lamp's center, as it is in `show`.
- A fixture gives the sum of its lamps' light. If that sum's largest color is over the maximum, each
  color is multiplied by the maximum, divided by that largest color, and rounded down.
- The wall gives the rest. A shortfall stays in its fixture's lamps' discs, in proportion to their
  light in each color, and those shares aren't rounded to whole units.
- A lamp is shared among the wall's pixels by how much of each it covers. A lobe is sampled at their
  centers and scaled to its light, so on a very narrow wall a sharp one leans toward the nearest.
- Each of the wall's pixels is rounded to the nearest 32-bit float. If the picture then breaks rule 9,
  the light is refused as too bright or too dim. So that can depend on `--width` and on the rig.
- `--peak` is written as a rig's number is, and is more than 0. It's compared exactly with each
  stored 32-bit float, which may equal it. So 0.1 rules out the float nearest to it, which is larger.
- A lamp that's over the peak still shows in its own direction, as bright as the peak allows.
- Light that's over the peak is moved in pieces, each to the nearest pixels with room. A round patch
  is one piece, and any other has a piece for each block of about 5.6 degrees, or each pixel if that's
  larger. So the outline that an uneven patch grows to may be a little wavy.
- A wall is refused for its peak, with 1, just when a color, at the peak in every pixel, would still
  be short of its listed light by more than a millionth.
- `recall` gives the first failure that it finds, in this order: an option's value, a preset or rig
  that can't be read, a `--wall` that's one of them, a damaged preset, a bad rig, and light that
  the peak or a PFM file can't hold. None of those lists or writes anything. The wall is saved before
  the listing is printed, and stays if that then fails.
