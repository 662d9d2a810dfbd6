import math { pi, tau }

fn sky_of(width: Int, height: Int, pixel: pure fn(Int, Int) -> Rgb) -> Sky {
  to_sky(width, height, (y, weight, edit sums) => {
    for x in 0..width {
      light = pixel(x, y) * weight
      sums.red[x] += light.red
      sums.green[x] += light.green
      sums.blue[x] += light.blue
    }
  })
}

fn speckle(x: Int, y: Int) -> Rgb {
  Rgb { red: F64((x * 7 + y * 13) % 11), green: F64(x * y), blue: 1.0 }
}

test "the sky has the picture's light, whatever its size" {
  (width, height) = each((1, 1), (7, 3), (64, 32), (101, 50), (3, 70), (1500, 9), (5, 1100))
  var expected = Rgb {}
  for y in 0..height {
    (top, bottom) = (pi * F64(y) / F64(height), pi * F64(y + 1) / F64(height))
    for x in 0..width {
      expected += speckle(x, y) * (top.cos() - bottom.cos()) * tau / F64(width)
    }
  }

  total = sky_of(width, height, speckle).total()
  for channel in 0..3 {
    expect total.channel(channel).is_near(expected.channel(channel), 1e-12 * expected.sum())
  }
}

test "an even picture stays even when its pixels don't line up with the cells" {
  sky = sky_of(101, 50, (_, _) => Rgb { red: 2.0 })
  for cell in 0..sky.light.size { expect sky.radiance(cell).red.is_near(2.0, 1e-9) }
}

test "a pixel's light stays where it was" {
  sky = sky_of(32, 16, (x, y) => Rgb { green: if x == 3 and y == 5 { 1.0 } else { 0.0 } })
  for cell, light in sky.light {
    expect (light.green > 0.0) == (cell / 64 / 2 == 5 and cell % 64 / 2 == 3)
  }
}

test "the sky is as fine as the picture is tall, within its limits" {
  expect [1, 32, 33, 512, 8192].map(height => rows_for(height)) == [32, 32, 64, 512, 512]
}
