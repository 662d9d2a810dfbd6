import ./painting { degrees_between, gray, haze, hue, is_close, paint, toward }

test "a black sky needs no lobe, and an even one needs one" {
  expect fit(Sky.dark(16), 5).is_empty()
  [(glow, _)] = fit(paint(16, _ => gray(3.0)), 5) else panic("expected one lobe")
  expect glow.sharpness == 0.0
}

test "two colored glows are found, with one on the seam" {
  (warm, cool) = (toward(0.0, 10.0), toward(140.0, 50.0))
  warm_part = paint(32, at => Rgb { red: 9.0, green: 4.0 } * haze(at, warm, 20.0))
  cool_part = paint(32, at => Rgb { green: 1.0, blue: 2.0 } * haze(at, cool, 3.0))
  var sky = copy warm_part
  for cell, light in cool_part.light { sky.light[cell] += light }

  found = fit(sky, 2).sorted_by(((glow, _)) => glow.sharpness)
  expect degrees_between(found[0].0.axis, cool) < 0.5 and found[0].0.sharpness.is_near(3.0, 0.1)
  expect degrees_between(found[1].0.axis, warm) < 0.5 and found[1].0.sharpness.is_near(20.0, 0.5)
  expect is_close(found[0].1, cool_part.total(), 0.01)
    and is_close(found[1].1, warm_part.total(), 0.01)
}

test "a small hot spot doesn't take the lobe that a broad color needs" {
  sky = paint(32, at => {
    Rgb {
      red: haze(at, toward(90.0, 0.0), 3.0),
      green: haze(at, toward(200.0, 40.0), 3.0),
      blue: haze(at, toward(300.0, -40.0), 3.0),
    } + gray(2.5) * painting.disc(at, toward(150.0, -50.0), 5.0)
  })

  expect fit(sky, 3).all(((glow, _)) => glow.sharpness.is_near(3.0, 0.7))
}

test "a point that no lobe can match doesn't draw them all" {
  faint = toward(60.0, -20.0)
  var sky = paint(32, at => gray(1.0 + 3.0 * haze(at, faint, 30.0)))
  sky.light[10 * 64 + 40] += gray(2.0)
  expect fit(sky, 6)
    .any(((glow, _)) => degrees_between(glow.axis, faint) < 3.0 and glow.sharpness > 20.0)
}

// One round as the top of lobes.stet describes it, a cell at a time.
fn plain_round(lobes: [(Glow, Rgb)], sky: Sky) -> List<(Glow, Rgb)> {
  drawn = lobes.map(((glow, light)) => {
    shape = paint(sky.grid.rows, at => Rgb { red: haze(at, glow.axis, glow.sharpness) })
    whole = shape.total().red
    shape.light.map(cell => light * cell.red / whole)
  })

  drawn.map(own => {
    var given = Rgb {}, pull = vec3(0.0, 0.0, 0.0)
    for cell, wanted in sky.light {
      var all = Rgb {}
      for other in drawn { all += other[cell] }
      share = Rgb {
        red: wanted.red * own[cell].red / all.red,
        green: wanted.green * own[cell].green / all.green,
        blue: wanted.blue * own[cell].blue / all.blue,
      }

      given += share
      pull += sky.grid.center(cell) * share.sum()
    }

    (Glow.with_mean(pull / given.sum()), given)
  })
}

test "a round matches the plain version" {
  sky = paint(8, at => Rgb { red: 1.0 + at.x, green: at.y * at.y, blue: 2.0 - at.z })
  var lobes: List<(Glow, Rgb)> = [
    (Glow { axis: toward(10.0, 20.0), sharpness: 2.0 }, Rgb { red: 1.0, green: 2.0, blue: 3.0 }),
    (Glow { axis: toward(200.0, -40.0), sharpness: 9.0 }, Rgb { red: 5.0, green: 1.0, blue: 2.0 }),
  ]

  expected = plain_round(lobes, sky)
  var drawing = Drawing(sky.light.size)
  refine(edit lobes, Cells.of(sky), edit drawing)
  for i, (glow, light) in expected {
    expect degrees_between(lobes[i].0.axis, glow.axis) < 1e-4
      and lobes[i].0.sharpness.is_near(glow.sharpness, 1e-5)
    expect is_close(lobes[i].1, light, 1e-6)
  }
}

type LobeCount = Int where 1 <= it <= 3

test "the lobes hold all the light of any sky, and none is negative" (
  spots: List<(u8, u8, i8)>,
  max_lobes: LobeCount,
) {
  var sky = Sky.dark(8)
  for (cell, color, exponent) in spots {
    sky.light[cell % 128] += hue(color) * F64(exponent).exp2()
  }

  var total = Rgb {}
  for (_, light) in fit(sky, max_lobes) {
    expect light.red >= 0.0 and light.green >= 0.0 and light.blue >= 0.0
    total += light
  }

  for channel in 0..3 {
    wanted = sky.total().channel(channel)
    expect total.channel(channel).is_near(wanted, 1e-9 * wanted)
  }
}
