import math
import ./budget { min_budget }
import ./painting { degrees_between, disc, gray, haze, hue, is_close, paint, toward, window }
import ./preset_file { checksum_size, header_size, lamp_size, lobe_size }
import ./scenes { Scene }
import ./sphere { Rgb }

// Three glows, a strong lamp on the seam, and a second lamp of the given brightness.
fn room(second_lamp: F64) -> Sky {
  paint(32, at => {
    glow = Rgb { red: 4.0 } * haze(at, toward(90.0, 0.0), 3.0)
      + Rgb { green: 4.0 } * haze(at, toward(200.0, 40.0), 3.0)
      + Rgb { blue: 4.0 } * haze(at, toward(300.0, -40.0), 3.0)
    glow
      + gray(200.0) * disc(at, toward(0.0, 20.0), 8.0)
      + gray(second_lamp) * disc(at, toward(150.0, -50.0), 5.0)
  })
}

test "a tight budget goes to a second lamp only if that's worth more than a lobe" {
  budget = header_size + 2 * lamp_size + 2 * lobe_size + checksum_size
  expect lamps.find(room(10.0)).size == 2
  faint = reduce(room(10.0), budget).preset
  strong = reduce(room(300.0), budget).preset
  expect (faint.lamps.size, faint.lobes.size) == (1, 3)
  expect (strong.lamps.size, strong.lobes.size) == (2, 2)
  expect degrees_between(faint.lamps[0].disc().axis, toward(0.0, 20.0)) < 1.0
}

test "a larger budget misplaces less light" {
  errors = [31, 43, 64, 94].map(budget => reduce(room(300.0), budget).misplaced)
  expect errors.reversed().is_sorted() and errors[0] > 0.5 and errors[3] < 0.15
}

test "a budget with room for everything doesn't force in a lamp that fits badly" {
  set_time_limit(120s)
  axis = toward(0.0, 0.0)
  ring = paint(32, at => gray(1.0 + 1000.0 * (disc(at, axis, 30.0) - disc(at, axis, 20.0))))
  expect reduce(ring, 322).misplaced <= reduce(ring, 321).misplaced
}

test "a large window becomes lobes, and a lamp across the room is kept" {
  set_time_limit(120s)
  (brightness, budget) = each((10_000.0, 256), (15_000.0, 256), (10_000.0, 5000))
  axis = toward(40.0, 0.0)
  sky = paint(256, at => {
    gray(0.1 + 200.0 * window(at, 180.0, 0.0, 80.0, 40.0) + brightness * disc(at, axis, 2.0))
  })

  reduction = reduce(sky, budget)
  [lamp] = reduction.preset.lamps else panic("expected one lamp")
  expect degrees_between(lamp.disc().axis, axis) < 0.5 and reduction.misplaced < 0.1
}

// Returns the least light that any choice of a sky's lamps misplaces, by trying them all.
fn least_misplaced(sky: Sky, budget: Budget) -> F64 {
  (found, coarse) = (lamps.find(sky), sky.coarsened(coarse_rows))
  var least = 1.0
  for mask in 0..1 << found.size {
    var kept = List<Found>()
    for i, lamp in found {
      if ((mask >> i) & 1) == 1 { kept.push(lamp) }
    }

    room_for_lobes = (budget - preset_file.size_for(kept.size, 0)) / lobe_size
    if room_for_lobes < 1 { continue }
    glow = lobes.fit(without(kept, sky.grid, coarse), room_for_lobes)
    preset = Preset.of(Totals.of(sky.total()), kept.map(lamp => (lamp.disc, lamp.light)), glow)
    least = min(least, coarse.misplaced_in(drawing.draw(preset, coarse_rows)))
  }

  least
}

table Kind | width: F64 | height: F64 {
  large    | 80.0       | 40.0
  bulb     | 6.0        | 6.0
  medium   | 50.0       | 30.0
  pane     | 24.0       | 24.0
  tube     | 36.0       | 6.0
}

type Strength = Int where 1 <= it <= 30
data Source { kind: Kind, strength: Strength }

test "no other choice of lamps misplaces much less light" (sources: [Source; 4], spare: u8) {
  set_time_limit(120s)
  sky = paint(64, at => {
    var level = 0.1
    for i, Source { kind, strength } in sources {
      shape =
        window(at, 90.0 * F64(i), if i % 2 == 0 { 25.0 } else { -25.0 }, kind.width, kind.height)
      level += 1e4 * F64(strength) / (kind.width * kind.height) * shape
    }

    gray(level)
  })

  budget = min_budget + lamp_size + Int(spare) / 2
  expect reduce(sky, budget).misplaced <= least_misplaced(sky, budget) + 0.02
}

test "a lamp in the dark needs no lobes, and a black picture needs nothing" {
  lone = reduce(
    paint(64, at => Rgb { red: 0.3, blue: 7.0 } * disc(at, toward(0.0, 0.0), 9.0)),
    256,
  ).preset
  expect (lone.lamps.size, lone.lobes.size) == (1, 0)
  expect preset_file.encode(reduce(Sky.dark(32), 256).preset).size == header_size + checksum_size
}

test "in every direction, the lamps and what's left for the glow add up to the sky" (
  scene: Scene,
  count: u8,
) {
  set_time_limit(120s)
  sky = scene.sky(64)
  found = lamps.find(sky)
  kept = found[..found.size - Int(count) % (found.size + 1)]
  var from_lamps = Sky.dark(64)
  for lamp in kept {
    var own = Rgb {}
    for part in lamp.parts {
      from_lamps.light[part.cell] += part.light
      own += part.light
    }

    expect is_close(lamp.light, own, 1e-12)
  }

  for cell, light in sky.light { expect from_lamps.light[cell].excess_over(light) == Rgb {} }
  coarse = sky.coarsened(coarse_rows)
  rest = without(kept, sky.grid, coarse)
  for cell, light in from_lamps.coarsened(coarse_rows).light {
    expect is_close(light + rest.light[cell], coarse.light[cell], 1e-11)
  }
}

test "a decoded lamp has its own light, and the glow has only the rest" {
  lamp = paint(64, at => Rgb { red: 90.0, green: 40.0 } * disc(at, toward(0.0, 20.0), 10.0))
  walls = paint(64, _ => Rgb { red: 1.0, green: 2.0, blue: 3.0 })
  var sky = copy walls
  for cell, light in lamp.light { sky.light[cell] += light }

  preset = preset_file.decode(preset_file.encode(reduce(sky, each(43, 256)).preset))
  unit = 10.0.powi(preset.totals.exponent)
  for channel in 0..3 {
    [from_lamp, from_glow] = preset.amounts(channel) else panic("expected a lamp and a lobe")
    expect (F64(from_lamp) * unit).is_near(lamp.total().channel(channel), 1e-3)
    expect (F64(from_glow) * unit).is_near(walls.total().channel(channel), 1e-3)
  }
}

type SmallBudget = Int where min_budget <= it <= 54

test "any sky keeps its totals and its budget" (
  spots: List<(u16, u8, i8)>,
  is_lit: Bool,
  budget: SmallBudget,
) {
  set_time_limit(120s)
  var sky = paint(32, _ => gray(if is_lit { 1.0 } else { 0.0 }))
  for (cell, color, exponent) in spots {
    sky.light[cell % 2048] += hue(color) * F64(exponent).exp2()
  }

  expect_totals_and_budget_kept(sky, budget)
}

fn expect_totals_and_budget_kept(sky: Sky, budget: Budget) {
  reduction = reduce(sky, budget)
  expect 0.0 <= reduction.misplaced <= 1.0 + 1e-9
  file = preset_file.encode(reduction.preset)
  expect file.size <= budget
  preset = preset_file.decode(file)
  for channel in 0..3 {
    wanted = math.exact_sum(sky.light.map(light => light.channel(channel)))
      / 10.0.powi(preset.totals.exponent)
    expect F64(preset.amounts(channel).sum()).is_near(wanted, 0.50001)
  }
}

// This has room for 10 lamps or 14 lobes. test/captures.py tries the budgets that take longer.
type FairBudget = Int where min_budget <= it <= 154
type Doublings = Int where 0 <= it <= 2

test "any scene keeps its totals and its budget, at any exposure" (
  scene: Scene,
  stops: i8,
  detail: Doublings,
  budget: FairBudget,
) {
  set_time_limit(120s)
  var sky = scene.sky(32 << detail)
  for edit light in sky.light { light *= F64(stops).exp2() }
  expect_totals_and_budget_kept(sky, budget)
}

test "the smallest lamp keeps its totals and its budget, at the ends of a picture's range" {
  set_time_limit(120s)
  var sky = Sky.dark(512)
  (cell, light) = each((0, 1e-72), (sky.light.size - 1, 4e39))
  sky.light[cell] = Rgb { red: light, blue: 1e-72 }
  expect reduce(sky, 256).preset.lamps.size == 1
  expect_totals_and_budget_kept(sky, 256)
}
