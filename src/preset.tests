pub const white = Tint { red: 1, green: 1, blue: 1 }

fn lamp_at(axis: Direction, radius: F64) -> Lamp {
  Preset.of(Totals.of(Rgb {}), [(Disc { axis, radius }, Rgb {})], []).lamps[0]
}

test "a lamp keeps its place and size, even at the seam or a pole" {
  axis = sphere.direction(each(0.0, 1.0, tau - 1e-9), each(-pi / 2.0, 0.3, pi / 2.0))
  radius = each(0.0001, 0.2, pi / 2.0)
  disc = lamp_at(axis, radius).disc()
  expect (disc.axis - axis).length() < 1e-4 and disc.radius.is_near(radius, 2e-5)
}

test "a lobe keeps its place and sharpness" {
  axis = sphere.direction(each(0.0, 1.0, tau - 1e-9), each(-pi / 2.0, 0.3, pi / 2.0))
  sharpness = each(0.0, 4.0, shapes.max_sharpness)
  glow = Preset.of(Totals.of(Rgb {}), [], [(Glow { axis, sharpness }, Rgb {})]).lobes[0].glow()
  expect (glow.axis - axis).length() < 0.015 and glow.sharpness.is_near(sharpness, 1e-9)
}

test "each source gets its own light back" {
  axis = sphere.direction(0.0, 0.0)
  (sun, haze) = (Rgb { red: 6.0, green: 3.0 }, Rgb { red: 0.001, green: 1.0, blue: 0.5 })
  preset = Preset.of(
    Totals.of(sun + haze),
    [(Disc { axis, radius: 0.1 }, sun)],
    [(Glow { axis, sharpness: 1.0 }, haze)],
  )
  for channel in 0..3 {
    for i, light in [sun, haze] {
      wanted = light.channel(channel) * 1e8
      expect F64(preset.amounts(channel)[i]).is_near(wanted, wanted * 0.002)
    }
  }
}

test "sources that lose light, or count it twice, don't add up" {
  axis = sphere.direction(0.0, 0.0)
  (disc, glow) = (Disc { axis, radius: 0.1 }, Glow { axis, sharpness: 1.0 })
  (sun, haze) = (Rgb { red: 6.0, green: 3.0 }, Rgb { red: 1.0, green: 1.0, blue: 0.5 })
  totals = Totals.of(sun + haze)
  expect add_up_to(totals, [(disc, sun)], [(glow, haze)])

  error = each(sun, Rgb { red: 2e-8 }, Rgb { green: -2e-8 }, Rgb { blue: F64.nan() })
  expect not add_up_to(totals, [(disc, sun)], [(glow, haze + error)])
}
