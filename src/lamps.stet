// Finds the distinct bright sources in a sky.
//
// Starting from the brightest cell, each patch is flooded down to a tenth of its peak. A patch
// becomes a lamp unless it's faint, is the glare around a stronger one, or is soft enough to be a
// lobe. All the geometry is done with vectors and with neighbors that wrap, so the seam never
// divides a patch.
//
// Brightness is measured against a Background, which is mostly a median over a wide area. Where
// lamps crowd together, that median is one of them. So Background first finds the islands, which
// are even discs with a dim gap around them (islands.stet), and puts each one's gap behind it. An
// island then stands out, and becomes a lamp as any other patch does. The only place here that asks
// about islands is `Field.spread_past_hot_spot`, which mustn't cross their gaps.
import math { pi }
import parallel
import ./background { Background }
import ./patches { adds_what_it_takes, edge_of_peak, flood, mean_direction, patch_from }
import ./shapes { Disc, Glow }
import ./sky { Grid, Sky }
import ./sphere { Direction, Rgb }

// How many times brighter than the background a lamp's peak has to be, and any other cell of it.
const peak_contrast = 6.0
const edge_contrast = 2.0

const min_clearance = 2.0     // how many times its floor a patch has to be, on average
const min_lamp_share = 0.002  // of all the light in the sky
const max_lamp_radius = pi / 4.0

// A lamp's fringe reaches this many times its radius, plus this many cells.
const fringe_reach = 1.5

// `parts` has the light that the lamp takes from each of its cells. The background stays behind.
pub data Found { disc: Disc, light: Rgb, parts: List<Part> }
pub data Part { cell: Int, light: Rgb }

// Returns the lamps with the most light first.
pub fn find(sky: Sky) -> List<Found> {
  require sky.grid.rows % 16 == 0
  claim never panics
  claim lie_on(sky.grid, result)

  // No cell gives its light to two lamps, or twice to one.
  claim every cell in 0..sky.light.size { times_used(result, cell) <= 1 }

  background = Background.of(sky)
  min_light = min_lamp_share * sky.total().sum()
  var field = Field.of(sky, background), lamps = List<Found>()
  peaks = field.peaks(sky.grid)

  // Equal peaks, such as the panes of a clipped window, come in an order that depends on where the
  // seam is. So they all take their patches before any of them takes a fringe.
  for equal_peaks in peaks.chunks_by(peak => field.contrast.excess(peak)) {
    invariant field.covers(sky.grid) and field.accounts_for(lamps, [])

    var cores = List<Core>()
    for peak in equal_peaks {
      invariant field.covers(sky.grid)
      invariant every core in cores {
        sky.grid.has(core.peak) and every cell in core.cells { sky.grid.has(cell) }
      }

      invariant field.accounts_for(lamps, cores)

      if field.is_taken(peak) { continue }

      cells = field.take_patch(peak, sky, background)
      parts = field.parts_in(cells, peak, sky, background)
      light = light_in(parts).sum()
      is_glare = field.mark(peak, cells, light, sky)
      if is_glare or light < min_light { continue }

      disc = fit_disc(parts, sky) else continue
      cores.push(Core { peak, disc, light, cells })
    }

    cores.sort_by(core => -core.light)
    for at, core in cores {
      invariant lie_on(sky.grid, lamps)

      invariant field.accounts_for(lamps, cores[at..])

      cells = field.take_fringe(core, sky)
      parts = field.parts_in(cells, core.peak, sky, background)
      lamps.push(Found { disc: core.disc, light: light_in(parts), parts })
    }
  }

  lamps.sort_by(lamp => -lamp.light.sum())
  lamps
}

pub spec fn lie_on(grid: Grid, lamps: [Found]) -> Bool {
  every lamp in lamps {
    every part in lamp.parts { grid.has(part.cell) }
  }
}

spec fn times_used(lamps: [Found], cell: Int) -> Int {
  lamps.sum(lamp => lamp.parts.map(part => part.cell).count_of(cell))
}

// A patch that has been accepted as a lamp, and doesn't have its fringe yet.
data Core { peak: Int, disc: Disc, light: F64, cells: List<Int> }

// The brightness of each cell, and of the background that's estimated there.
data Contrast { seen: List<F64>, behind: List<F64> } where behind.size == seen.size

fn Contrast.outshines_background(self, peak: Int, cell: Int) -> Bool {
  @seen[peak] > peak_contrast * @behind[cell]
}

// Returns the cell whose background counts for one cell of a peak's source. In the middle of a wide
// source, the estimate is the source itself, so the background at the peak stands in for it.
fn Contrast.background_cell(self, cell: Int, peak: Int) -> Int {
  if @outshines_background(peak, cell) { cell } else { peak }
}

fn Contrast.excess(self, cell: Int) -> F64 { standing_out(@seen[cell], @behind[cell]) }

fn Contrast.excess_in_patch(self, cell: Int, peak: Int) -> F64 {
  standing_out(@seen[cell], @behind[@background_cell(cell, peak)])
}

// Returns how much brighter than its background something is, or 0 if it doesn't stand out.
fn standing_out(seen: F64, behind: F64) -> F64 {
  if seen > edge_contrast * behind { seen - behind } else { 0.0 }
}

type Field {
  contrast: Contrast,
  taken: List<Bool>,

  // For a cell in a patch, the light of the source that the patch is, or is the glare of.
  source_light: List<F64>,
}

fn Field.of(sky: Sky, background: Background) -> Field {
  claim result.covers(sky.grid)

  size = sky.light.size
  contrast = Contrast {
    seen: sky.brightness(),
    behind: parallel.filled_by(size, cell => background.behind(sky.grid, cell).sum()),
  }

  Field { contrast, taken: List.filled(size, false), source_light: List.filled(size, 0.0) }
}

spec fn Field.covers(self, grid: Grid) -> Bool {
  size = grid.rows * grid.columns
  @contrast.seen.size == size and @taken.size == size and @source_light.size == size
}

// Between them, the lamps and the cores hold only cells that are taken, and none twice.
spec fn Field.accounts_for(self, lamps: [Found], cores: [Core]) -> Bool {
  every cell in 0..@taken.size {
    times_used(lamps, cell) + cores.sum(core => core.cells.count_of(cell))
      <= if @taken[cell] { 1 } else { 0 }
  }
}

fn Field.is_taken(self, cell: Int) -> Bool { @taken[cell] }

// Returns the cells that are bright enough to start a lamp, brightest first.
fn Field.peaks(self, grid: Grid) -> List<Int> {
  proved require @covers(grid)
  claim never panics
  claim every cell in result { grid.has(cell) }

  var peaks = List<Int>()
  for cell in 0..grid.cell_count() {
    if @contrast.excess(cell) > 0.0 and @contrast.outshines_background(cell, cell) {
      peaks.push(cell)
    }
  }

  // Positive floats are in the same order as their bits, and sorting by an integer is faster.
  peaks.sort_by_int(cell => -Int(@contrast.excess(cell).bits()))
  peaks
}

// Returns the cells of a peak's patch, starting with the peak.
fn Field.take_patch(edit self, peak: Int, sky: Sky, background: Background) -> List<Int> {
  proved require @covers(sky.grid), sky.grid.has(peak), not @taken[peak]
  claim @covers(sky.grid)
  claim result.first() == peak and every cell in result { sky.grid.has(cell) }
  claim adds_what_it_takes([], old @taken, result, @taken)

  // A patch never stops at the seam, or anywhere else, while the next cell is free and bright.
  claim every from in result {
    every to in 0..@taken.size {
      if sky.grid.touches(from, to)
          and not (old @taken)[to]
          and @contrast.excess_in_patch(to, peak) >= 0.1 * @contrast.excess(peak) {
        result.has(to)
      }
    }
  }

  floor = edge_of_peak * @contrast.excess(peak)
  var cells = patch_from(peak, edit @taken, sky.grid, cell => {
    @contrast.excess_in_patch(cell, peak) >= floor
  })

  @spread_past_hot_spot(edit cells, peak, sky.grid, background)
  cells
}

// If a patch barely clears its floor, its peak is only a hot spot, and the floor may cut through
// the lamp that it's in. So the patch goes on down to a lower one.
fn Field.spread_past_hot_spot(
  edit self,
  edit cells: List<Int>,
  peak: Int,
  grid: Grid,
  background: Background,
) {
  proved require @covers(grid), grid.has(peak), every cell in cells { grid.has(cell) }
  claim @covers(grid) and every cell in cells { grid.has(cell) }
  claim (old cells).is_prefix_of(cells)
  claim adds_what_it_takes(old cells, old @taken, cells, @taken)

  floor = edge_of_peak * @contrast.excess(peak)
  mean = math.sum_of(cells, cell => @contrast.excess_in_patch(cell, peak)) / F64(cells.size)
  if mean < min_clearance * floor {
    // The lower floor could cross an island's gap and swallow it, so an island keeps the first.
    lower = min(edge_of_peak * mean, floor)
    flood(edit cells, edit @taken, grid, (_, to) => {
      @contrast.excess_in_patch(to, peak) >= if background.is_island(to) { floor } else { lower }
    })
  }
}

// Returns a lamp's cells with its soft or partly covered edge. It only goes downhill, to stay out
// of other lamps.
fn Field.take_fringe(edit self, core: Core, sky: Sky) -> List<Int> {
  proved require @covers(sky.grid), every cell in core.cells { sky.grid.has(cell) }
  claim @covers(sky.grid)
  claim every cell in result { sky.grid.has(cell) }
  claim adds_what_it_takes(core.cells, old @taken, result, @taken)

  edge = (fringe_reach * (core.disc.radius + pi / F64(sky.grid.rows))).cos()
  var cells = copy core.cells
  flood(edit cells, edit @taken, sky.grid, (from, to) => {
    0.0 < @contrast.excess(to) <= @contrast.excess(from)
      and sky.grid.center(to).dot(core.disc.axis) >= edge
  })

  for cell in cells { @source_light[cell] = core.light }
  cells
}

// Records a patch's light, and returns true if the patch is glare, because it runs into a stronger
// source. A fringe that's too dim to be in the patch is a gap between them.
fn Field.mark(edit self, peak: Int, cells: [Int], light: F64, sky: Sky) -> Bool {
  proved require @covers(sky.grid), sky.grid.has(peak), every cell in cells { sky.grid.has(cell) }
  claim @covers(sky.grid)

  floor = edge_of_peak * @contrast.excess(peak)
  var strongest = light
  for cell in cells {
    for neighbor in sky.grid.neighborhood(cell) {
      if @contrast.excess_in_patch(neighbor, peak) >= floor {
        strongest = max(strongest, @source_light[neighbor])
      }
    }
  }

  for cell in cells { @source_light[cell] = strongest }
  strongest > light
}

fn Field.parts_in(self, cells: [Int], peak: Int, sky: Sky, background: Background) -> List<Part> {
  proved require @covers(sky.grid), sky.grid.has(peak), every cell in cells { sky.grid.has(cell) }
  claim never panics
  claim result.map(part => part.cell) == cells

  cells.map(cell => {
    behind =
      background.behind(sky.grid, @contrast.background_cell(cell, peak)) * sky.grid.area(cell)
    Part { cell, light: sky.light[cell].excess_over(behind) }
  })
}

fn light_in(parts: [Part]) -> Rgb {
  var light = Rgb {}
  for part in parts { light += part.light }
  light
}

// Returns none if the patch is too wide to be a lamp, or if a lobe would match it better.
fn fit_disc(parts: [Part], sky: Sky) -> Disc? {
  proved require parts.size > 0, every part in parts { sky.grid.has(part.cell) }
  claim never panics

  light = light_in(parts).sum()
  mean = mean_direction(parts, light, sky.grid, part => (part.cell, part.light.sum()))
  disc = try Disc.with_mean(mean, min_area: sky.grid.area(parts[0].cell))
  if disc.radius > max_lamp_radius { return none }

  glow = Glow.with_mean(mean)
  (edge, disc_radiance, glow_radiance) =
    (disc.radius.cos(), light / disc.area(), light * glow.peak())
  as_disc = overlap(parts, sky, at => if at.dot(disc.axis) >= edge { disc_radiance } else { 0.0 })
  as_glow = overlap(parts, sky, at => glow_radiance * glow.falloff(at))
  if as_disc >= as_glow { disc } else { none }
}

// Returns how much of a patch's light a shape puts in the right place.
fn overlap(parts: [Part], sky: Sky, radiance: fn(Direction) -> F64) -> F64 {
  math.sum_of(
    parts,
    part => min(part.light.sum(), radiance(sky.grid.center(part.cell)) * sky.grid.area(part.cell)),
  )
}
