import ./drawing
import ./painting { degrees_between, disc, gray, haze, is_close, paint, toward, window }
import ./preset { Lamp, Lobe, Preset, white }
import ./units { Totals }

fn disc_at(axis: Direction, degrees: F64) -> Disc { Disc { axis, radius: degrees.to_radians() } }

// Returns the radius, in degrees, of the disc that holds some light at some radiance.
fn radius_for(light: F64, radiance: F64) -> F64 {
  (1.0 - light / radiance / (2.0 * pi)).acos().to_degrees()
}

// One color is `inner` inside a disc, and `outer` from its edge to `reach`, give or take a cell.
fn expect_disc(sky: Sky, channel: Int, shape: Disc, reach: F64, inner: F64, outer: F64) {
  (radius, margin) = (shape.radius.to_degrees(), 1.5 * 180.0 / F64(sky.grid.rows))
  for cell in 0..sky.light.size {
    away = degrees_between(sky.grid.center(cell), shape.axis)
    value = sky.radiance(cell).channel(channel)
    if away < radius - margin { expect value.is_near(inner, 1e-9) }
    if radius + margin < away <= reach { expect value.is_near(outer, 1e-9) }
  }
}

test "a lamp grows until each color fits, even across the seam or over a pole" {
  axis = each(toward(100.0, 30.0), toward(0.0, -10.0), toward(200.0, 85.0), toward(0.0, -90.0))
  sun = Rgb { red: 3000.0, green: 500.0, blue: 4.0 }
  before = paint(128, at => gray(1.0) + sun * disc(at, axis, 3.0))
  var sky = copy before
  keep_within(edit sky, 12.5)

  expect is_close(sky.total(), before.total(), 1e-12)
  for channel in 0..2 {
    radius = radius_for(before.total().channel(channel) - 4.0 * pi, 11.5)
    expect_disc(sky, channel, disc_at(axis, radius), 180.0, 12.5, 1.0)
  }

  for cell, light in sky.light { expect light.blue == before.light[cell].blue }
}

test "each lamp's light stays around it, even inside a larger lamp" {
  (sun, window, spot) = (toward(20.0, 0.0), toward(40.0, 0.0), toward(220.0, 20.0))
  sun_only = paint(128, at => gray(100.0) * disc(at, sun, 2.0))
  spot_only = paint(128, at => gray(1000.0) * disc(at, spot, 2.0))
  var sky = paint(128, at => gray(4.0) * disc(at, window, 40.0))
  for cell, edit light in sky.light { light += sun_only.light[cell] + spot_only.light[cell] }
  keep_within(edit sky, 10.0)

  expect_disc(sky, 0, disc_at(sun, radius_for(sun_only.total().red, 6.0)), 18.0, 10.0, 4.0)
  expect_disc(sky, 0, disc_at(spot, radius_for(spot_only.total().red, 10.0)), 90.0, 10.0, 0.0)
}

test "a bright lamp's light stays at its own edge" {
  (bright, beside) = (toward(0.0, 0.0), toward(55.0, 0.0))
  var sky = paint(64, at => gray(11.0) * disc(at, bright, 35.0))
  keep_within(edit sky, 10.0)
  for cell, light in sky.light {
    if degrees_between(sky.grid.center(cell), beside) < 5.0 { expect light == Rgb {} }
  }
}

test "a glow grows into a disc at the limit, and is as it was beyond that" {
  axis = toward(0.0, 40.0)
  before = paint(64, at => gray(40.0) * haze(at, axis, 8.0))
  var sky = copy before
  keep_within(edit sky, 10.0)

  // Within 59 degrees, the glow has the light of an even disc of 10.
  expect is_close(sky.total(), before.total(), 1e-12)
  for cell, light in sky.light {
    away = degrees_between(sky.grid.center(cell), axis)
    if away < 56.0 { expect sky.radiance(cell).red.is_near(10.0, 1e-9) }
    if away > 63.0 { expect light == before.light[cell] }
  }
}

test "each part of a patch grows where it is" {
  // A band along the horizon is barely over the limit, or else a wide disc is. Two suns are in it.
  is_band = each(true, false)
  suns = [toward(130.0, 0.0), toward(230.0, 0.0)]
  var sky = paint(64, at => {
    wide = if is_band {
      window(at, 180.0, 0.0, 400.0, 20.0)
    } else {
      disc(at, toward(180.0, 0.0), 60.0)
    }

    gray(10.01 * wide + 100.0 * suns.sum(sun => disc(at, sun, 5.0)))
  })

  before = copy sky
  keep_within(edit sky, 10.0)
  for sun in suns {
    var gained = 0.0
    for cell, light in sky.light {
      if degrees_between(sky.grid.center(cell), sun) < 35.0 {
        gained += light.red - before.light[cell].red
      }
    }

    expect gained.is_near(0.0, 0.01)
  }
}

type FewRows = Int where 8 <= it <= 24

test "any sky ends up within the limit, with all the light that fits" (
  amounts: [u32; 3],
  lamps: List<Lamp>,
  lobes: List<Lobe>,
  rows: FewRows,
  percent: u16,
) {
  set_time_limit(120s)
  sharp = Lobe { azimuth: 0, depth: 0, focus: 255, tint: white }
  preset = Preset {
    totals: Totals { exponent: -7, units: amounts },
    lamps: copy lamps.first_items(255),
    lobes: lobes.first_items(254) + [sharp],
  }

  before = drawing.draw(preset, rows)
  limit = before.total().largest() / (4.0 * pi) * (F64(percent) + 50.0) / 100.0
  var sky = copy before
  keep_within(edit sky, limit)

  for channel in 0..3 {
    fits = min(before.total().channel(channel), 4.0 * pi * limit)
    expect sky.total().channel(channel).is_near(fits, 1e-12 * fits)

    // No cell gets dimmer, except down to the limit.
    for cell in 0..sky.light.size {
      least = min(before.radiance(cell).channel(channel), limit)
      expect least * (1.0 - 1e-15) <= sky.radiance(cell).channel(channel) <= limit * (1.0 + 1e-15)
    }
  }
}
