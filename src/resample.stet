// Turns a picture of any size into a Sky, without gaining or losing light: each pixel's light is
// shared among the cells that it overlaps, by solid angle.
import ./sky { Rows, Sky, band_area }
import ./sphere { Rgb }

// The coarsest sky is the one that the glow is fitted on.
const min_rows = 32

// The finest has cells of 0.35 degrees, which is smaller than the sun.
const max_rows = 512

// Later steps rely on these, to make coarser skies.
pub spec fn is_usual_height(rows: Int) -> Bool { rows is 32 | 64 | 128 | 256 | 512 }

// Running sums for each column of a picture, with a list for each color so that loops vectorize.
pub data ColumnSums { red: List<F64>, green: List<F64>, blue: List<F64> }
  where green.size == red.size, blue.size == red.size

pub fn ColumnSums.new(width: Size) -> ColumnSums {
  ColumnSums {
    red: List.filled(width, 0.0),
    green: List.filled(width, 0.0),
    blue: List.filled(width, 0.0),
  }
}

// `add_row(row, weight, sums)` has to add a row's pixels, times the weight, to the sums. Row 0 is
// the top one. The rows are read on all cores, and the picture is never unpacked as a whole.
pub inline fn to_sky<E>(
  width: Int,
  height: Int,
  add_row: pure fn(Int, F64, edit ColumnSums) fails E,
) -> Sky fails E {
  require width > 0, height > 0
  claim if succeeds { is_usual_height(result.grid.rows) }

  rows = rows_for(height)
  columns = 2 * rows
  var sky = Sky.dark(rows)
  sky.light.parallel_chunks(columns, (first, edit cells) => {
    prove cells.size == columns and first / columns < rows  // Each chunk is one row of the sky.
    var sums = ColumnSums(width)
    span = F64(rows * height)
    each_overlap(first / columns, rows, height, (row, from, to) => {
      add_row(row, band_area(F64(from) / span, F64(to) / span) / F64(width), edit sums)
    })

    for column in 0..columns {
      var light = Rgb {}
      each_overlap(column, columns, width, (x, from, to) => {
        light += Rgb { red: sums.red[x], green: sums.green[x], blue: sums.blue[x] } * F64(to - from)
      })

      cells[column] = light / F64(columns)
    }
  })

  sky
}

// The width plays no part, since each row of the sky reads at least one whole row of the picture.
fn rows_for(height: Int) -> Rows {
  claim is_usual_height(result)

  var rows = min_rows
  while rows < max_rows and rows < height { rows *= 2 }
  rows
}

// A line is divided both into cells and into pixels. This visits each pixel that overlaps a cell,
// with the ends of the overlap, on a scale where the line is `cells * pixels` long.
inline fn each_overlap<E>(cell: Int, cells: Int, pixels: Int, visit: fn(Int, Int, Int) fails E)
    fails E {
  (start, end) = (cell * pixels, (cell + 1) * pixels)
  proof ends_on_the_line(cell, cells, pixels)
  for pixel in start / cells..end.ceil_div(cells) {
    visit(pixel, max(start, pixel * cells), min(end, (pixel + 1) * cells))
  }
}

proof fn ends_on_the_line(cell: Int, cells: Int, pixels: Int) {
  spec end = (cell + 1) * pixels
  claim if 0 <= cell < cells and pixels > 0 {
    cell * pixels >= 0 and end <= cells * pixels and end.ceil_div(cells) <= pixels
  }
}
