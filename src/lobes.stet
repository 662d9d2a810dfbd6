// Fits smooth lobes to a coarse sky, by expectation-maximization.
//
// In each round, every cell's light is divided among the lobes in proportion to what they put
// there, and each lobe then moves to match what it was given. So the lobes always hold all of the
// sky's light, and none of them can go negative. They share their shapes across the three colors.
import math
import vectors { vec3 }
import ./shapes { Glow }
import ./sky { Sky }
import ./sphere { Rgb }

const rounds_for_each_lobe = 8
const final_rounds = 60

// No more lobes are added once less than this share of the light is out of place.
const good_enough = 0.005

// A new lobe starts in the cell of a very coarse grid where the most light is missing. Both sizes
// are tried, since a narrow one alone would chase small hot spots and overlook a broad tint.
table SeedSize | rows: Size | sharpness: F64 {
  narrow       | 8          | 16.0
  broad        | 2          | 4.0
}

// Returns each lobe with its light. There are none only if the sky is black.
pub fn fit(sky: Sky, max_lobes: Int) -> List<(Glow, Rgb)> {
  require max_lobes > 0, sky.grid.rows % 8 == 0
  claim never panics
  claim result.size <= max_lobes

  total = sky.total()
  if total.sum() == 0.0 { return [] }

  cells = Cells.of(sky)
  var drawing = Drawing(sky.light.size)
  even = Glow { axis: sky.grid.center(0), sharpness: 0.0 }
  var best = settle([(even, total)], sky, cells, edit drawing)
  var narrow_seeds = Seeds(:narrow), broad_seeds = Seeds(:broad)
  while best.lobes.size < max_lobes and best.shortfall() >= good_enough * total.sum() {
    invariant drawing.fits(cells) and best.missing.grid.rows == sky.grid.rows

    narrow = settle(best.lobes + [narrow_seeds.next(best.missing, total)], sky, cells, edit drawing)
    broad = settle(best.lobes + [broad_seeds.next(best.missing, total)], sky, cells, edit drawing)
    best = if narrow.shortfall() < broad.shortfall() { narrow } else { broad }
  }

  for _ in 0..final_rounds { refine(edit best.lobes, cells, edit drawing) }
  best.lobes
}

// `missing` is the light that the lobes fail to put in each cell.
data Attempt { lobes: List<(Glow, Rgb)>, missing: Sky }

fn settle(take lobes: List<(Glow, Rgb)>, sky: Sky, cells: Cells, edit drawing: Drawing) -> Attempt {
  proved require drawing.fits(cells), sky.light.size == cells.area.size
  claim never panics
  claim drawing.fits(cells)
  claim result.lobes.size == old lobes.size and result.missing.grid.rows == sky.grid.rows

  for _ in 0..rounds_for_each_lobe { refine(edit lobes, cells, edit drawing) }
  drawing.draw(lobes, cells)
  light =
    List.filled_by(sky.light.size, cell => sky.light[cell].excess_over(drawing.light_at(cell)))
  Attempt { lobes, missing: Sky { grid: sky.grid, light } }
}

fn Attempt.shortfall(self) -> F64 { @missing.total().sum() }

// A cell's appeal halves each time that it's tried. Otherwise a detail that's too sharp for any
// lobe would draw all the rest of them.
data Seeds { size: SeedSize, appeal: List<F64> } where appeal.size == 2 * size.rows * size.rows

fn Seeds.new(size: SeedSize) -> Seeds {
  Seeds { size, appeal: List.filled(2 * size.rows * size.rows, 1.0) }
}

fn Seeds.next(edit self, missing: Sky, total: Rgb) -> (Glow, Rgb) {
  require missing.grid.rows % 8 == 0
  claim never panics

  blocks = missing.coarsened(@size.rows)
  scores = List.filled_by(@appeal.size, cell => @appeal[cell] * blocks.light[cell].sum())
  worst = scores.find_max_by(score => score) else panic("a grid has cells")
  @appeal[worst] /= 2.0

  // A color that started at zero would stay there, so the lobe gets a trace of each.
  light = blocks.light[worst] + total * 1e-4
  (Glow { axis: blocks.grid.center(worst), sharpness: @size.sharpness }, light)
}

// The sky, with a list for each number so that loops over the cells vectorize.
data Cells { x: List<F64>, y: List<F64>, z: List<F64>, area: List<F64>, light: [List<F64>; 3] }
  where x.size == area.size,
    y.size == area.size,
    z.size == area.size,
    light.all(plane => plane.size == area.size)

fn Cells.of(sky: Sky) -> Cells {
  claim result.area.size == sky.light.size

  centers = List.filled_by(sky.light.size, cell => sky.grid.center(cell))
  Cells {
    x: centers.map(center => center.x),
    y: centers.map(center => center.y),
    z: centers.map(center => center.z),
    area: List.filled_by(sky.light.size, cell => sky.grid.area(cell)),
    light: [
      sky.light.map(light => light.red),
      sky.light.map(light => light.green),
      sky.light.map(light => light.blue),
    ],
  }
}

// The lobes drawn on the cells. It's kept between rounds to reuse its memory.
data Drawing {
  footprints: List<List<F64>> = [],  // for each lobe, the fraction of its light in each cell
  light: [List<F64>; 3],             // what all the lobes put in each cell
}

fn Drawing.new(size: Size) -> Drawing {
  Drawing { light: [List.filled(size, 0.0), List.filled(size, 0.0), List.filled(size, 0.0)] }
}

spec fn Drawing.fits(self, cells: Cells) -> Bool {
  (every footprint in @footprints { footprint.size == cells.area.size })
    and every plane in @light { plane.size == cells.area.size }
}

fn Drawing.light_at(self, cell: Int) -> Rgb {
  Rgb { red: @light[0][cell], green: @light[1][cell], blue: @light[2][cell] }
}

fn Drawing.draw(edit self, lobes: [(Glow, Rgb)], cells: Cells) {
  proved require @fits(cells)
  claim never panics
  claim @fits(cells) and @footprints.size >= lobes.size

  while @footprints.size < lobes.size { @footprints.push(List.filled(cells.area.size, 0.0)) }
  for edit plane in @light { plane.fill(0.0) }
  for i, (glow, light) in lobes {
    draw_footprint(glow, cells, edit @footprints[i])
    for channel in 0..3 {
      add_scaled(edit @light[channel], @footprints[i], light.channel(channel))
    }
  }
}

simd fn draw_footprint(glow: Glow, cells: Cells, edit footprint: [F64]) {
  size = footprint.size
  (x, y, z, area) = (cells.x[..size], cells.y[..size], cells.z[..size], cells.area[..size])
  for i in 0..size {
    footprint[i] = glow.falloff(vec3(x[i], y[i], z[i])) * area[i]
  }

  scale = 1.0 / math.sum(footprint)
  for edit fraction in footprint { fraction *= scale }
}

simd fn add_scaled(edit sums: [F64], values: [F64], scale: F64) {
  require values.size == sums.size

  for i in 0..sums.size { sums[i] += values[i] * scale }
}

simd fn refine(edit lobes: [(Glow, Rgb)], cells: Cells, edit drawing: Drawing) {
  proved require drawing.fits(cells)
  claim never panics
  claim drawing.fits(cells)

  drawing.draw(lobes, cells)

  // From here on, the drawing holds how many times too dim it was.
  size = cells.area.size
  for channel in 0..3 {
    wanted = cells.light[channel][..size]
    edit drawn = drawing.light[channel][..size]
    for i in 0..size {
      drawn[i] = if drawn[i] > 0.0 { wanted[i] / drawn[i] } else { 0.0 }
    }
  }

  (red, green, blue) =
    (drawing.light[0][..size], drawing.light[1][..size], drawing.light[2][..size])
  for index in 0..lobes.size {
    (_, light) = lobes[index]
    edit footprint = drawing.footprints[index][..size]
    given = Rgb {
      red: light.red * math.dot(footprint, red),
      green: light.green * math.dot(footprint, green),
      blue: light.blue * math.dot(footprint, blue),
    }

    // The footprint becomes the light that the lobe was given in each cell.
    for i in 0..size {
      footprint[i] *= light.red * red[i] + light.green * green[i] + light.blue * blue[i]
    }

    pull =
      vec3(math.dot(footprint, cells.x), math.dot(footprint, cells.y), math.dot(footprint, cells.z))
    lobes[index] =
      (Glow.with_mean(if given.sum() > 0.0 { pull / given.sum() } else { pull }), given)
  }
}
