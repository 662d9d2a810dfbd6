// Moves the light that's over a limit to cells that have room for it. Each color moves by itself.
import math { pi }
import parallel
import vectors { vec3 }
import ./recall
import ./shapes { Disc }
import ./sky { Grid, Sky }
import ./sphere { Direction, Rgb }

// Leaves no cell's radiance over the limit. Light is only lost once its color is full in every
// cell.
pub fn keep_within(edit sky: Sky, limit: F64, lamps: [Disc]) {
  // The smallest go first, so that a lamp that's inside another keeps its own light.
  for lamp in lamps.sorted_by(disc => disc.radius) {
    var excess = Rgb {}, middle: Direction = vec3(0.0, 0.0, 0.0)
    for (cell, _) in recall.disc_footprint(lamp, sky.grid) {
      light = cut_excess(edit sky, limit, cell)
      excess += light
      middle += sky.grid.center(cell) * light.sum()
    }

    if excess.sum() > 0.0 {
      pour(edit sky, limit, excess, rings_around(middle.normalize() else lamp.axis, sky.grid))
    }
  }

  // Whatever is still over is the glow's, and the whole sky shares it, as one ring.
  var glow = Rgb {}
  for cell in 0..sky.light.size { glow += cut_excess(edit sky, limit, cell) }
  pour(edit sky, limit, glow, List.filled(sky.light.size, 0))
}

// Takes the light that's over the limit out of a cell, and returns it.
fn cut_excess(edit sky: Sky, limit: F64, cell: Int) -> Rgb {
  (light, full) = (sky.light[cell], full_light(sky.grid, limit, cell))
  sky.light[cell] = light.min(full)  // Subtracting a huge excess would lose the limit's digits.
  light.excess_over(full)
}

fn full_light(grid: Grid, limit: F64, cell: Int) -> Rgb {
  Rgb { red: limit, green: limit, blue: limit } * grid.area(cell)
}

fn room_in(sky: Sky, limit: F64, cell: Int) -> Rgb {
  full_light(sky.grid, limit, cell).excess_over(sky.light[cell])
}

// Returns each cell's ring, which is its straight distance from the middle, in heights of a cell.
// So there are fewer rings than rows.
fn rings_around(middle: Direction, grid: Grid) -> List<u16> {
  parallel.filled_by(grid.cell_count(), cell => {
    distance = (grid.center(cell) - middle).length() * F64(grid.rows) / pi
    u16(distance.to_int(0, grid.rows - 1) else panic("two directions are at most 2 apart"))
  })
}

// Fills the rings in order, until the light runs out. In the last ring that it reaches, each cell
// has the same share of its room filled.
fn pour(edit sky: Sky, limit: F64, light: Rgb, rings: [u16]) {
  var rooms = List.filled(sky.grid.rows, Rgb {})
  for cell, ring in rings { rooms[ring] += room_in(sky, limit, cell) }

  var shares = List<Rgb>(), left = light
  for room in rooms {
    shares.push(Rgb {
      red: share_filled(room.red, left.red),
      green: share_filled(room.green, left.green),
      blue: share_filled(room.blue, left.blue),
    })

    left = left.excess_over(room)
  }

  for cell, ring in rings {
    (room, share) = (room_in(sky, limit, cell), shares[ring])
    sky.light[cell] += Rgb {
      red: room.red * share.red,
      green: room.green * share.green,
      blue: room.blue * share.blue,
    }
  }
}

fn share_filled(room: F64, light: F64) -> F64 {
  if light >= room { 1.0 } else { light / room }
}
