// Moves the light that's over a limit to the nearest cells that have room for it. Each color moves
// by itself. Only the sky's cells matter, and not which sources they were drawn from.
//
// What's over the limit is cut into pieces, and each is poured in rings around its own middle. A
// round patch is one piece, so it grows into a wider disc. Any other has a piece for each block of
// the grid, so that each part of it grows where it is.
import math { pi }
import parallel
import vectors { vec3 }
import ./patches { patch_from }
import ./shapes { Disc }
import ./sky { Grid, Sky }
import ./sphere { Direction, Rgb }

// There are at most this many rows of blocks, which are then 5.6 degrees high.
const block_rows = 32

// A round patch may reach a little beyond the disc that has its area. These are tolerances, and
// nothing exact depends on them. The first lets it be slightly oval, and the second is for an
// outline that's made of whole cells, which matters most in a small patch.
const max_stretch = 1.05  // times the radius
const max_jag = 1.5       // in heights of a cell

// A part of a patch that's this many times as far over the limit as its middle is a source of its
// own, such as a sun in a window. Pouring the patch as one piece would move that light to the
// middle.
const hot_spot_contrast = 2.0

// Leaves no cell's radiance over the limit. Light is only lost once its color is full in every
// cell.
pub fn keep_within(edit sky: Sky, limit: F64) {
  colors = parallel.filled_by(3, channel => {
    var plane = Plane(sky.grid, limit, sky.light.map(light => light.channel(channel)))
    for piece in plane.cut_pieces() { plane.pour(piece) }
    take plane.light
  })

  for cell, edit light in sky.light {
    light = Rgb { red: colors[0][cell], green: colors[1][cell], blue: colors[2][cell] }
  }
}

// One color of a sky. Its blocks are squares of `side` cells, or less at the right and the bottom.
type Plane { grid: Grid, limit: F64, light: List<F64>, side: Size, blocks: List<Block> }

// A block lists only its cells that still have room, so that a search passes quickly over the rest.
data Block { center: Direction, cells: List<u32> = [] }

fn Plane.new(grid: Grid, limit: F64, take light: List<F64>) -> Plane {
  side = grid.rows.ceil_div(block_rows)
  var blocks = List<Block>()
  for top in 0..grid.rows by side {
    for left in 0..grid.columns by side {
      (bottom, right) = (min(top + side, grid.rows), min(left + side, grid.columns))
      var block = Block {
        center: grid.center(grid.cell_at((top + bottom) / 2, (left + right) / 2)),
      }

      for row in top..bottom {
        full = limit * grid.area(row * grid.columns)
        for cell in row * grid.columns + left..row * grid.columns + right {
          if light[cell] < full { block.cells.push(u32(cell)) }
        }
      }

      blocks.push(block)
    }
  }

  Plane { grid, limit, light, side, blocks }
}

fn Plane.block_of(self, cell: Int) -> Int {
  cell / @grid.columns / @side * @grid.columns.ceil_div(@side) + cell % @grid.columns / @side
}

fn Plane.full_light(self, cell: Int) -> F64 { @limit * @grid.area(cell) }

// This is negative for a cell that has room.
fn Plane.excess(self, cell: Int) -> F64 { @light[cell] - @full_light(cell) }

// `pull` is the sum of each cell's direction times its light.
data Piece { light: F64 = 0.0, pull: Direction = vec3(0.0, 0.0, 0.0) }

fn Piece.add(edit self, light: F64, at: Direction) {
  @light += light
  @pull += at * light
}

// Cells that are over the limit, and touch each other.
data Patch { cells: List<Int>, area: F64 }

// Takes all the light that's over the limit out of the cells, and returns it in the order to pour.
fn Plane.cut_pieces(edit self) -> List<Piece> {
  var taken = List.filled_by(@grid.cell_count(), cell => @excess(cell) <= 0.0)
  var patches = List<Patch>()
  for start in 0..taken.size {
    if taken[start] { continue }

    cells = patch_from(start, edit taken, @grid, _ => true)
    area = math.sum_of(cells, cell => @grid.area(cell))
    patches.push(Patch { cells, area })
  }

  // The smallest go first, so that they keep their shape and the larger flow around them.
  patches.sort_by(patch => patch.area)
  var pieces = List<Piece>()
  for patch in patches {
    pieces.append(@pieces_of(patch))
    for cell in patch.cells { @light[cell] = @full_light(cell) }
  }

  pieces
}

fn Plane.pieces_of(self, patch: Patch) -> List<Piece> {
  var whole = Piece {}
  for cell in patch.cells { whole.add(@excess(cell), @grid.center(cell)) }
  if whole.pull.normalize() is some(middle) and @is_round(patch, middle) { return [whole] }

  var pieces = List.filled(@blocks.size, Piece {})
  for cell in patch.cells {
    pieces[@block_of(cell)].add(@excess(cell), @grid.center(cell))
  }

  // The weakest tend to be at the edge, and the wider rings of the rest then smooth their outline.
  pieces.filter(piece => piece.light > 0.0).sorted_by(piece => piece.light)
}

// Whether a patch is about a disc around a middle, and has no hot spot that's anywhere else.
fn Plane.is_round(self, patch: Patch, middle: Direction) -> Bool {
  radius = Disc.with_area(middle, patch.area).radius
  edge = min(max_stretch * radius + max_jag * pi / F64(@grid.rows), pi).cos()
  if patch.cells.any(cell => @grid.center(cell).dot(middle) < edge) { return false }

  central =
    patch.cells.max_by(cell => @grid.center(cell).dot(middle)) else panic("a patch has cells")
  hot = hot_spot_contrast * @excess(central) / @grid.area(central)
  patch.cells.all(cell => @excess(cell) <= hot * @grid.area(cell))
}

// Fills the rings around a piece in order, until its light runs out. In the last ring that it
// reaches, each cell has the same share of its room filled.
fn Plane.pour(edit self, piece: Piece) {
  middle = piece.pull.normalize() else panic("a piece is round, or is within a block")

  // The blocks are searched from the nearest, until the rest can't have a cell that gets any light.
  var rooms = List.filled(@grid.rows, 0.0), reached = List<Int>()
  for (first_ring, block) in @blocks_with_room(middle) {
    if math.sum(rooms[..first_ring]) >= piece.light { break }

    reached.push(block)
    for cell in @blocks[block].cells {
      rooms[ring_of(@grid.center(cell), middle, @grid)] -= @excess(cell)
    }
  }

  var shares = List<F64>(), left = piece.light
  for room in rooms {
    shares.push(if left >= room { 1.0 } else { left / room })
    left = max(left - room, 0.0)
  }

  for block in reached {
    var with_room = List<u32>()
    for cell in replace(edit @blocks[block].cells, []) {
      share = shares[ring_of(@grid.center(cell), middle, @grid)]
      if share == 1.0 {
        @light[cell] = @full_light(cell)
      } else {
        @light[cell] -= share * @excess(cell)
        with_room.push(cell)
      }
    }

    @blocks[block].cells = with_room
  }
}

// Returns the blocks that may have room, in order of the first ring that each may have a cell in.
fn Plane.blocks_with_room(self, middle: Direction) -> List<(Int, Int)> {
  reach = 3 * @side / 4 + 1  // from a block's center to its corners, rounded up
  var found = List<(Int, Int)>()
  for i, block in @blocks {
    if not block.cells.is_empty() {
      found.push((max(ring_of(block.center, middle, @grid) - reach, 0), i))
    }
  }

  found.sort_by_int(((first_ring, _)) => first_ring)
  found
}

// A ring is a straight distance from the middle, in heights of a cell. So there are fewer rings
// than rows.
fn ring_of(at: Direction, middle: Direction, grid: Grid) -> Int {
  distance = (at - middle).length() * F64(grid.rows) / pi
  distance.to_int(0, grid.rows - 1) else panic("two directions are at most 2 apart")
}
