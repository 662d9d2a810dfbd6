import ./painting { degrees_between, disc, haze, is_close, paint, toward }
import ./preset { Lamp, Lobe, Tint, white }
import ./units { Totals }

fn expect_all_light_and_none_negative(preset: Preset, rows: Size) {
  sky = draw(preset, rows)
  expect sky.light.all(light => light.red >= 0.0 and light.green >= 0.0 and light.blue >= 0.0)
  in_units = sky.total() / units.unit_size(preset.totals.exponent)
  for channel in 0..3 {
    expect in_units.channel(channel).is_near(F64(preset.totals.units[channel]), 0.001)
  }
}

// `reduce` draws on at most 128 rows.
type DrawnRows = Int where 1 <= it <= 128

test "any preset is drawn with all of its light, and none negative" (
  totals: Totals,
  lamps: List<Lamp>,
  lobes: List<Lobe>,
  rows: DrawnRows,
) {
  set_time_limit(120s)
  even = Lobe { azimuth: 0, depth: 0, focus: 0, tint: white }
  preset = Preset {
    totals,
    lamps: copy lamps.first_items(255),
    lobes: lobes.first_items(254) + [even],
  }

  expect_all_light_and_none_negative(preset, rows)
}

test "the fullest preset, with sources of every size, is drawn with all of its light" {
  lamps = List.filled_by(255, i => {
    tint = Tint { red: u16(257 * i), green: 1, blue: u16.wrap(40_503 * i) }
    Lamp { azimuth: u16.wrap(40_503 * i), depth: u16.wrap(27_146 * i), size: u16(i * i), tint }
  })

  lobes = List.filled_by(255, i => {
    Lobe {
      azimuth: u8.wrap(157 * i),
      depth: u8.wrap(107 * i),
      focus: u8(i + 1),
      tint: lamps[i].tint,
    }
  })

  totals = Totals { exponent: -7, units: [1_000_000_000, 700, 12_345_678] }
  expect_all_light_and_none_negative(Preset { totals, lamps, lobes }, each(1, 32, 128))
}

// A picture is measured on at most 512 rows. Only the wall has more.
type MeasuredRows = Int where 1 <= it <= 512

// With no lobe to add to it, a lamp's own light shows in each cell.
test "any lamp by itself is drawn with all of its light, on any grid" (
  azimuth: u16,
  depth: u16,
  size: u16,
  rows: MeasuredRows,
) {
  set_time_limit(120s)
  totals = Totals { exponent: 0, units: [1_000_000_000, 1, 0] }
  lamp = Lamp { azimuth, depth, size, tint: white }
  expect_all_light_and_none_negative(Preset { totals, lamps: [lamp], lobes: [] }, rows)
}

test "the smallest and largest lamps are drawn with all their light, at the poles and the seam" {
  lamp = Lamp {
    azimuth: each(0, 65_535),
    depth: each(0, 1, 32_768, 65_535),
    size: each(0, 65_535),
    tint: white,
  }

  totals = Totals { exponent: -3, units: [1_000_000_000, 1, 0] }
  expect_all_light_and_none_negative(Preset { totals, lamps: [lamp], lobes: [] }, 32)
}

test "the smallest lamp and a large one are drawn with all their light, on the finest grid" {
  set_time_limit(120s)
  (depth, size) = each((u16(0), u16(0)), (3000, 8000))
  lamp = Lamp { azimuth: 65_535, depth, size, tint: white }
  totals = Totals { exponent: -3, units: [1_000_000_000, 1, 0] }
  expect_all_light_and_none_negative(Preset { totals, lamps: [lamp], lobes: [] }, 2048)
}

// This is the one check in `draw` that isn't proved to pass.
test "a disc stays on the grid, at every depth" {
  set_time_limit(120s)
  (grid, size) = (Grid(1), each(u16(0), 65_535))
  for depth in 0..=65_535 {
    lamp = Lamp { azimuth: u16.wrap(40_503 * depth), depth: u16(depth), size, tint: white }
    expect disc_footprint(lamp.disc(), grid).any(((_, area)) => area > 0.0)
  }
}

test "a lamp is drawn where a plain painting puts it" {
  axis = each(toward(200.0, 10.0), toward(3.0, -40.0), toward(90.0, 80.0))
  expected = paint(256, at => Rgb { red: disc(at, axis, 20.0) }).coarsened(16)
  lamp = (Disc { axis, radius: 20.0.to_radians() }, expected.total())
  expect expected.misplaced_in(draw(Preset.of(Totals.of(lamp.1), [lamp], []), 16)) < 0.02
}

// A cell that's well inside the disc has its radiance, none has more, and those outside are dark.
fn expect_even_disc(lamp: Lamp, rows: Size) {
  totals = Totals { exponent: 0, units: [1, 0, 0] }
  sky = draw(Preset { totals, lamps: [lamp], lobes: [] }, rows)
  (shape, cell_size) = (lamp.disc(), 180.0 / F64(rows))
  for cell in 0..sky.light.size {
    level = sky.radiance(cell).red * shape.area()
    inside = shape.radius.to_degrees() - degrees_between(sky.grid.center(cell), shape.axis)
    expect level < 1.01
    if inside > cell_size { expect level > 0.99 }
    if inside < -cell_size { expect level == 0.0 }
  }
}

test "a lamp has no stripes" {
  expect_even_disc(Lamp { azimuth: 0, depth: 32_768, size: 3700, tint: white }, 128)
}

test "a lamp whose edge is almost level isn't drawn too large" {
  expect_even_disc(Lamp { azimuth: 0, depth: 211, size: 65_171, tint: white }, 3)
}

test "any lamp is evenly bright" (azimuth: u16, depth: u16, size: u16, rows: DrawnRows) {
  set_time_limit(120s)
  expect_even_disc(Lamp { azimuth, depth, size, tint: white }, rows)
}

test "a lobe is drawn where a plain painting puts it" {
  axis = toward(0.0, 30.0)
  expected = paint(16, at => Rgb { red: 1.0, blue: 3.0 } * haze(at, axis, 4.0))
  lobe = (Glow { axis, sharpness: 4.0 }, expected.total())
  drawn = draw(Preset.of(Totals.of(lobe.1), [], [lobe]), 16)
  expect expected.misplaced_in(drawn) < 0.01 and is_close(drawn.total(), expected.total(), 1e-8)
}
