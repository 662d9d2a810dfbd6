import ./painting { disc, gray, haze, is_close, paint, toward }
import ./reduce
import ./scenes { Azimuth, Elevation }
import ./shapes { Disc, Glow }
import ./units { Totals }

fn stage() -> Sky {
  paint(64, at => {
    gray(0.2)
      + Rgb { blue: 2.0 } * haze(at, toward(90.0, 0.0), 2.0)
      + Rgb { red: 300.0, green: 200.0 } * disc(at, toward(290.0, 40.0), 6.0)
  })
}

test "the matte ball matches a plain sum over every cell" {
  sky = stage()
  tile = matte(sky)
  for (column, row) in [(128, 128), (200, 60), (30, 128), (128, 240)] {
    var expected = Rgb {}
    for cell, light in sky.light {
      expected += light * max(normal_at(column, row).dot(sky.grid.center(cell)), 0.0)
    }

    expect is_close(tile[row * tile_size + column], expected * matte_reflectance / pi, 0.01)
  }
}

test "the mirror shows what's behind the camera in its middle, and what's to the right on its right" {
  tile = mirror(paint(32, at => Rgb {
    red: disc(at, toward(0.0, 0.0), 15.0),
    green: disc(at, toward(270.0, 0.0), 15.0),
    blue: disc(at, toward(0.0, 90.0), 15.0),
  }))

  expect is_close(tile[128 * tile_size + 128], Rgb { red: 1.0 }, 1e-9)
  expect is_close(tile[128 * tile_size + 128 + 85], Rgb { green: 1.0 }, 1e-9)
  expect is_close(tile[(128 - 85) * tile_size + 128], Rgb { blue: 1.0 }, 1e-9)
}

test "the matte ball looks the same under a photograph and its preset" {
  sky = stage()
  pixels = comparison_pixels(sky, reduce.reduce(sky, 68).preset)
  var worst = 0
  for row in pixels[..2 * tile_size * tile_size].chunks(2 * tile_size) {
    for x in 0..tile_size {
      for channel in 0..3 {
        worst = max(worst, (Int(row[x][channel]) - row[x + tile_size][channel]).abs())
      }
    }
  }

  expect worst <= 4
}

test "the photograph is on the left, and the preset is on the right" {
  pixels = comparison_pixels(paint(32, _ => gray(5.0)), Preset.of(Totals.of(Rgb {}), [], []))
  expect pixels[128 * 512 + 128] == [218, 218, 218] and pixels[384 * 512 + 128] == [255, 255, 255]
  expect pixels[128 * 512 + 384] == [0, 0, 0] and pixels[384 * 512 + 384] == [0, 0, 0]
}

// A sky of 1, with a sun whose radius is 0.27 degrees and whose brightness is 200,000.
fn sunny_preset(axis: Direction) -> Preset {
  (sun, rest) = (gray(13.95), gray(4.0 * pi))
  even = Glow { axis, sharpness: 0.0 }
  Preset.of(
    Totals.of(sun + rest),
    [(Disc { axis, radius: 0.27.to_radians() }, sun)],
    [(even, rest)],
  )
}

test "a sun that's nearly overhead is a white spot in both mirrors" {
  set_time_limit(120s)
  axis = toward(180.0, each(85.0, 86.0, 87.5, 89.0, -86.0))
  sky = paint(512, at => gray(1.0 + 200_000.0 * disc(at, axis, 0.27)))
  pixels = comparison_pixels(sky, sunny_preset(axis))
  rows = pixels[2 * tile_size * tile_size..].chunks(2 * tile_size).list()
  expect rows.any(row => row[..tile_size].has([255, 255, 255]))
  expect rows.any(row => row[tile_size..].has([255, 255, 255]))
}

test "a sun in any direction is a bright spot, where the mirror reflects it" (
  azimuth: Azimuth,
  elevation: Elevation,
  tenths: (u8, u8),
) {
  set_time_limit(120s)

  // Generated numbers lean toward 0, which is then straight behind the ball.
  axis = toward(
    180.0 + F64(azimuth) + F64(tenths.0 % 10) / 10.0,
    F64(elevation) + F64(tenths.1 % 10) / 10.0,
  )
  tile = mirror(drawing.draw(sunny_preset(axis), mirror_rows))
  normal = (axis + vec3(0.0, 0.0, 1.0)).normalize() else vec3(1.0, 0.0, 0.0)

  // A cell's center can be a degree from the sun, and the mirror stretches that toward its rim.
  pixels_off = 2.0 + 1.1 / normal.z
  var brightest = 0.0
  for i, color in tile {
    (column, row) = (i % tile_size, i / tile_size)
    away = radius * (offset(column) - normal.x).hypot(-offset(row) - normal.y)
    if away < pixels_off and coverage(column, row) == 1.0 { brightest = max(brightest, color.red) }
  }

  // The sun's light would be 50,000 if it were all in one pixel.
  expect brightest > 500.0
}

test "an even sky is even in the mirror" {
  for color in mirror(paint(each(32, 64, 128), _ => gray(3.0))) {
    expect is_close(color, gray(3.0), 1e-9)
  }
}

test "a sun in any direction is whiter than the sky in both mirrors" (
  azimuth: Azimuth,
  elevation: Elevation,
) {
  set_time_limit(120s)
  preset = sunny_preset(toward(180.0 + F64(azimuth), F64(elevation)))
  pixels = comparison_pixels(drawing.draw(preset, mirror_rows), preset)
  for left in [0, tile_size] {
    mirrored = List.filled_by(tile_size * tile_size, i => {
      pixels[(tile_size + i / tile_size) * 2 * tile_size + left + i % tile_size][0]
    })

    expect mirrored.has(255) and mirrored.count(red => red > 220) < 1000
  }
}
