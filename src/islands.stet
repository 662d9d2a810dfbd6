// Finds even discs that have a dim gap all around them. That makes each one a source by itself,
// however bright the sky is beyond the gap.
//
// The tests of shape are what keep a textured wall from breaking into lamps. They leave room for an
// edge that's jagged or blurred by the picture's pixels.
import math { pi }
import ./patches { edge_of_peak, mean_direction, patch_from }
import ./shapes { Disc }
import ./sky { Grid, Sky }
import ./sphere { Rgb }

// These follow the discs that README.md promises to find, and not what may be a lamp, which is
// more. It says 20 times, 0.5% and 2 degrees, but blurred edges take some of each.
const contrast = 18.0           // how many times brighter than its gap an island has to be
const min_island_share = 0.004  // of all the light in the sky
const min_gap = 1.3 * pi / 180.0
const max_island_radius = 20.0 * pi / 180.0

// An island's light comes on average from this share of its peak brightness, where a soft spot's
// comes from two thirds. It also fills this share of its disc, which a brick or a ring doesn't.
const min_evenness = 0.8

const blur = 1.5  // how many cells an edge may be out of place

// How many rows away to look for an island's gap. Its edge may be blurred by `blur` cells each way,
// so a cell that's all disc can be four rows from one that's all gap. The nearer rows are for a
// narrow gap, which four would step over.
const rows_to_gap = [-4, -3, -2, -1, 1, 2, 3, 4]

// `cells` has the disc and the cells that touch it. `around` is the radiance of its gap.
pub data Island { cells: List<Int>, around: Rgb }

pub fn find(sky: Sky) -> List<Island> {
  claim never panics

  seen = sky.brightness()
  min_light = min_island_share * sky.total().sum()
  var taken = List.filled(seen.size, false), islands = List<Island>()
  for start in steep_edges(seen, sky.grid) {
    if taken[start] { continue }

    floor = edge_of_peak * seen[start]
    cells = patch_from(start, edit taken, sky.grid, cell => seen[cell] >= floor)
    if as_island(cells, seen, sky, min_light) is some(island) { islands.push(island) }
  }

  islands
}

// Returns the cells that are just above or below a far dimmer one, brightest first. Each island has
// some, and they're much fewer than all the cells.
fn steep_edges(seen: [F64], grid: Grid) -> List<Int> {
  proved require seen.size == grid.rows * grid.columns
  claim never panics
  claim every cell in result { grid.has(cell) }

  var edges = List<Int>()
  for cell, brightness in seen {
    is_steep = rows_to_gap.any(rows => {
      seen.get(cell + rows * grid.columns) is some(other) and brightness > contrast * other
    })

    if is_steep { edges.push(cell) }
  }

  edges.sort_by(cell => -seen[cell])
  edges
}

// Returns none unless a patch is an even disc, with a gap around it that's wide and dim.
fn as_island(cells: [Int], seen: [F64], sky: Sky, min_light: F64) -> Island? {
  proved require seen.size == sky.light.size, cells.size > 0
  proved require every cell in cells { sky.grid.has(cell) }
  claim never panics

  light = math.sum_of(cells, cell => sky.light[cell].sum())
  if light < min_light { return none }

  peak = try cells.map(cell => seen[cell]).max()
  disc = try as_even_disc(cells, seen, sky, light, peak)

  own = Set.of(cells)
  rim = rim_of(cells, own, sky.grid)
  nearby = sky.grid.cells_within(disc.axis, disc.radius + min_gap)
  is_apart = rim.all(cell => seen[cell] < edge_of_peak * peak)
    and nearby.all(cell => seen[cell] < peak / 2.0 or own.has(cell))
  if not is_apart { return none }

  around = try radiance_around(rim, sky)
  if peak > contrast * around.sum() { Island { cells: cells + rim, around } } else { none }
}

// Returns none if a patch is soft, isn't round or is too wide.
fn as_even_disc(cells: [Int], seen: [F64], sky: Sky, light: F64, peak: F64) -> Disc? {
  proved require seen.size == sky.light.size, cells.size > 0
  proved require every cell in cells { sky.grid.has(cell) }
  claim never panics

  level = math.sum_of(cells, cell => seen[cell] * sky.light[cell].sum()) / light
  if level < min_evenness * peak { return none }

  mean = mean_direction(cells, light, sky.grid, cell => (cell, sky.light[cell].sum()))
  disc = try Disc.with_mean(mean, min_area: sky.grid.area(cells[0]))

  // Blur adds about a disc of one cell's radius to the area.
  step = pi / F64(sky.grid.rows)
  edge = (disc.radius + blur * step).cos()
  is_round = light >= min_evenness * level * (disc.area() - pi * step * step)
    and cells.all(cell => seen[cell] < peak / 2.0 or sky.grid.center(cell).dot(disc.axis) > edge)
  if is_round and disc.radius <= max_island_radius + blur * step { disc } else { none }
}

// Returns the cells that touch a patch, some of them more than once.
fn rim_of(cells: [Int], own: Set<Int>, grid: Grid) -> List<Int> {
  proved require every cell in cells { grid.has(cell) }
  claim never panics
  claim every cell in result { grid.has(cell) }

  var rim = List<Int>()
  for cell in cells {
    for other in grid.neighborhood(cell) {
      if not own.has(other) { rim.push(other) }
    }
  }

  rim
}

// Returns the radiance of the brightest part of a gap. A cell of the rim may hold a little of the
// disc, so its dimmest neighbor stands for it.
fn radiance_around(rim: [Int], sky: Sky) -> Rgb? {
  proved require every cell in rim { sky.grid.has(cell) }
  claim never panics

  gap = rim.filter_map(
    cell => sky.grid.neighborhood(cell).min_by(other => sky.brightness_order(other))
  )
  sky.radiance(try gap.max_by(cell => sky.brightness_order(cell)))
}
