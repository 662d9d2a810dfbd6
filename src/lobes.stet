// Fits smooth lobes to a coarse sky, by expectation-maximization.
//
// In each round, every cell's light is divided among the lobes in proportion to what they put
// there, and each lobe then moves to match what it was given. So the lobes always hold all of the
// sky's light, and none of them can go negative. They share their shapes across the three colors.
import math
import vectors { vec3 }
import ./shapes { Glow }
import ./sky { Grid, Sky }
import ./sphere { Rgb }

const rounds_for_each_lobe = 8
const final_rounds = 60
const new_lobe_sharpness = 16.0

// No more lobes are added once less than this share of the light is out of place.
const good_enough = 0.005

// A new lobe starts in one of the cells of a grid with this many rows.
const seed_rows = 8

// Returns each lobe with its light. There are none only if the sky is black.
pub fn fit(sky: Sky, max_lobes: Int) -> List<(Glow, Rgb)> {
  require max_lobes > 0
  claim result.size <= max_lobes

  total = sky.total()
  if total.sum() == 0.0 { return [] }

  cells = Cells.of(sky)
  var lobes: List<(Glow, Rgb)> = [(Glow { axis: sky.grid.center(0), sharpness: 0.0 }, total)]
  var drawing = Drawing(sky.light.size)
  loop {
    for _ in 0..rounds_for_each_lobe { refine(edit lobes, cells, edit drawing) }
    if lobes.size == max_lobes { break }

    drawing.draw(lobes, cells)
    lobes.push(next_lobe(sky, drawing) else break)
  }

  for _ in 0..final_rounds { refine(edit lobes, cells, edit drawing) }
  lobes
}

// The sky, with a list for each number so that loops over the cells vectorize.
data Cells { x: List<F64>, y: List<F64>, z: List<F64>, area: List<F64>, light: [List<F64>; 3] }

fn Cells.of(sky: Sky) -> Cells {
  centers = List.filled_by(sky.light.size, cell => sky.grid.center(cell))
  Cells {
    x: centers.map(center => center.x),
    y: centers.map(center => center.y),
    z: centers.map(center => center.z),
    area: List.filled_by(sky.light.size, cell => sky.grid.area(cell)),
    light: [
      sky.light.map(light => light.red),
      sky.light.map(light => light.green),
      sky.light.map(light => light.blue),
    ],
  }
}

// The lobes drawn on the cells. It's kept between rounds to reuse its memory.
data Drawing {
  footprints: List<List<F64>> = [],  // for each lobe, the fraction of its light in each cell
  light: [List<F64>; 3],             // what all the lobes put in each cell
}

fn Drawing.new(size: Size) -> Drawing {
  Drawing { light: [List.filled(size, 0.0), List.filled(size, 0.0), List.filled(size, 0.0)] }
}

fn Drawing.draw(edit self, lobes: [(Glow, Rgb)], cells: Cells) {
  while @footprints.size < lobes.size { @footprints.push(List.filled(cells.area.size, 0.0)) }
  for edit plane in @light { plane.fill(0.0) }
  for i, (glow, light) in lobes {
    draw_footprint(glow, cells, edit @footprints[i])
    for channel in 0..3 {
      add_scaled(edit @light[channel], @footprints[i], light.channel(channel))
    }
  }
}

simd fn draw_footprint(glow: Glow, cells: Cells, edit footprint: [F64]) {
  size = footprint.size
  (x, y, z, area) = (cells.x[..size], cells.y[..size], cells.z[..size], cells.area[..size])
  for i in 0..size {
    footprint[i] = glow.falloff(vec3(x[i], y[i], z[i])) * area[i]
  }

  scale = 1.0 / math.sum(footprint)
  for edit fraction in footprint { fraction *= scale }
}

simd fn add_scaled(edit sums: [F64], values: [F64], scale: F64) {
  require values.size == sums.size

  for i in 0..sums.size { sums[i] += values[i] * scale }
}

simd fn refine(edit lobes: [(Glow, Rgb)], cells: Cells, edit drawing: Drawing) {
  drawing.draw(lobes, cells)

  // From here on, the drawing holds how many times too dim it was.
  size = cells.area.size
  for channel in 0..3 {
    wanted = cells.light[channel][..size]
    edit drawn = drawing.light[channel][..size]
    for i in 0..size {
      drawn[i] = if drawn[i] > 0.0 { wanted[i] / drawn[i] } else { 0.0 }
    }
  }

  (red, green, blue) =
    (drawing.light[0][..size], drawing.light[1][..size], drawing.light[2][..size])
  for index in 0..lobes.size {
    (_, light) = lobes[index]
    edit footprint = drawing.footprints[index][..size]
    given = Rgb {
      red: light.red * math.dot(footprint, red),
      green: light.green * math.dot(footprint, green),
      blue: light.blue * math.dot(footprint, blue),
    }

    // The footprint becomes the light that the lobe was given in each cell.
    for i in 0..size {
      footprint[i] *= light.red * red[i] + light.green * green[i] + light.blue * blue[i]
    }

    pull =
      vec3(math.dot(footprint, cells.x), math.dot(footprint, cells.y), math.dot(footprint, cells.z))
    lobes[index] =
      (Glow.with_mean(if given.sum() > 0.0 { pull / given.sum() } else { pull }), given)
  }
}

// Starts a lobe where the most light is missing. Returns none if the fit is already good enough.
fn next_lobe(sky: Sky, drawing: Drawing) -> (Glow, Rgb)? {
  var missing = Sky.dark(sky.grid.rows)
  for cell, wanted in sky.light {
    drawn = Rgb {
      red: drawing.light[0][cell],
      green: drawing.light[1][cell],
      blue: drawing.light[2][cell],
    }

    missing.light[cell] = wanted.excess_over(drawn)
  }

  total = sky.total()
  blocks = missing.coarsened(seed_rows)
  if blocks.total().sum() < good_enough * total.sum() { return none }

  worst = try blocks.light.find_max_by(light => light.sum())

  // A color that started at zero would stay there, so the lobe gets a trace of each.
  light = blocks.light[worst] + total * 1e-4
  (Glow { axis: blocks.grid.center(worst), sharpness: new_lobe_sharpness }, light)
}
