import math
import ./painting { degrees_between, disc, gray, haze, paint, toward }
import ./sphere { Rgb }

test "the ways to spend a budget" {
  expect splits(27, 5) == [Split { lamps: 0, lobes: 1 }]
  expect splits(54, 5)
    == [Split { lamps: 2, lobes: 1 }, Split { lamps: 1, lobes: 2 }, Split { lamps: 0, lobes: 4 }]
  expect splits(Int.max_value(), 500) == [Split { lamps: 255, lobes: 32 }]
}

// Three glows, a strong lamp on the seam, and a second lamp of the given brightness.
fn room(second_lamp: F64) -> Sky {
  paint(32, at => {
    glow = Rgb { red: 4.0 } * haze(at, toward(90.0, 0.0), 3.0)
      + Rgb { green: 4.0 } * haze(at, toward(200.0, 40.0), 3.0)
      + Rgb { blue: 4.0 } * haze(at, toward(300.0, -40.0), 3.0)
    glow
      + gray(200.0) * disc(at, toward(0.0, 20.0), 8.0)
      + gray(second_lamp) * disc(at, toward(150.0, -50.0), 5.0)
  })
}

test "a tight budget goes to a second lamp only if that's worth more than a lobe" {
  budget = header_size + 2 * lamp_size + 2 * lobe_size
  expect lamps.find(room(10.0)).size == 2
  faint = reduce(room(10.0), budget).preset
  strong = reduce(room(300.0), budget).preset
  expect (faint.lamps.size, faint.lobes.size) == (1, 3)
  expect (strong.lamps.size, strong.lobes.size) == (2, 2)
  expect degrees_between(faint.lamps[0].disc().axis, toward(0.0, 20.0)) < 1.0
}

test "a larger budget misplaces less light" {
  errors = [27, 39, 60, 90].map(budget => reduce(room(300.0), budget).misplaced)
  expect errors.reversed().is_sorted() and errors[0] > 0.5 and errors[3] < 0.15
}

test "a lamp in the dark needs no lobes, and a black picture needs nothing" {
  lone = reduce(
    paint(64, at => Rgb { red: 0.3, blue: 7.0 } * disc(at, toward(0.0, 0.0), 9.0)),
    256,
  ).preset
  expect (lone.lamps.size, lone.lobes.size) == (1, 0)
  expect preset_file.encode(reduce(Sky.dark(32), 256).preset).size == header_size
}

type SmallBudget = Int where min_budget <= it <= 50

test "any sky keeps its totals and its budget" (
  spots: List<(u16, u8, i8)>,
  is_lit: Bool,
  budget: SmallBudget,
) {
  set_time_limit(120s)
  var sky = paint(32, _ => gray(if is_lit { 1.0 } else { 0.0 }))
  for (cell, color, exponent) in spots {
    hue = Rgb { red: F64(color & 3), green: F64((color >> 2) & 3), blue: F64(color >> 4) }
    sky.light[cell % 2048] += hue * F64(exponent).exp2()
  }

  file = preset_file.encode(reduce(sky, budget).preset)
  expect file.size <= budget
  preset = preset_file.decode(file)
  for channel in 0..3 {
    wanted = math.exact_sum(sky.light.map(light => light.channel(channel)))
      / 10.0.powi(preset.totals.exponent)
    expect F64(preset.amounts(channel).sum()).is_near(wanted, 0.50001)
  }
}
