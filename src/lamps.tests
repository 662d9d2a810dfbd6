import vectors { vec3 }
import ./painting { degrees_between, disc, gray, haze, is_close, paint, toward, turned, window }
import ./scenes { Azimuth, Backdrop, Elevation, SceneLamp, Scene, Shape }

const orange = Rgb { red: 900.0, green: 500.0, blue: 100.0 }

test "a lamp's direction, size and color are found, wherever it is" {
  axis = each(
    toward(123.0, 20.0),
    toward(0.0, 0.0),
    toward(357.0, -55.0),
    toward(0.0, 90.0),
    toward(40.0, -85.0),
  )
  radius = each(8.0, 25.0)
  [lamp] = find(paint(64, at => gray(1.0) + orange * disc(at, axis, radius)))
    else panic("expected one lamp")
  expect degrees_between(lamp.disc.axis, axis) < 0.7
  expect lamp.disc.radius.to_degrees().is_near(radius, 0.7)
  expect is_close(lamp.light, paint(64, at => orange * disc(at, axis, radius)).total(), 1e-9)
}

type Radius = Int where 5 <= it <= 25
type Offset = Int where -100 <= it <= 100

test "a lamp across the seam is the same lamp as one in the middle" (
  elevation: Elevation,
  radius: Radius,
  offset: Offset,
) {
  // The small fractions keep a cell's center from lying exactly on the disc's edge.
  (azimuth, up, size) = (F64(offset * radius) / 100.0 + 0.013, F64(elevation), F64(radius) + 0.017)
  (at_seam, in_middle) = (toward(azimuth, up), toward(azimuth + 180.0, up))
  [split] = find(paint(32, at => gray(1.0) + orange * disc(at, at_seam, size)))
    else panic("expected one lamp")
  [whole] = find(paint(32, at => gray(1.0) + orange * disc(at, in_middle, size)))
    else panic("expected one lamp")
  turned = vec3(-whole.disc.axis.x, whole.disc.axis.y, -whole.disc.axis.z)
  expect degrees_between(split.disc.axis, turned) < 1e-6
  expect split.disc.radius.is_near(whole.disc.radius, 1e-6)
    and is_close(split.light, whole.light, 1e-9)
}

fn in_front_of(backdrop: Backdrop, sources: Sky) -> Sky {
  var sky = Scene { backdrop, lamps: [] }.sky(sources.grid.rows)
  for cell, light in sources.light { sky.light[cell] += light }
  sky
}

// The lamp is painted finely and then averaged, as a camera would. Near a pole the cells are
// slivers, and painting only their centers would leave dark gaps in a slanted tube.
fn expect_one_whole_lamp(painted: SceneLamp, backdrop: Backdrop) {
  alone = Scene { backdrop: :black, lamps: [painted] }.sky(256).coarsened(64)
  [lamp] = find(in_front_of(backdrop, alone)) else panic("expected one lamp")
  expect is_close(lamp.light, alone.total(), 0.01)
  expect degrees_between(lamp.disc.axis, toward(F64(painted.azimuth), F64(painted.elevation))) < 3.0
}

test "a tube or an uneven lamp across the seam is one lamp, with all of its light" (
  backdrop: Backdrop,
  elevation: Elevation,
  offset: Offset,
  tilt: u8,
) {
  set_time_limit(120s)
  shape = each(Shape.tube, :uneven)
  expect_one_whole_lamp(
    SceneLamp { shape, azimuth: offset / 10, elevation, radius: 10, tilt },
    backdrop,
  )
}

test "a tube that ends beside a pole is one lamp, with all of its light" {
  tube = SceneLamp { shape: :tube, azimuth: 0, elevation: -81, radius: 10, tilt: 143 }
  expect_one_whole_lamp(tube, :textured)
}

fn window_alone(azimuth: Int, elevation: Int, width: Int, height: Int) -> Sky {
  paint(64, at => orange * 10.0 * window(at, F64(azimuth), F64(elevation), F64(width), F64(height)))
}

test "a wide window across the seam isn't a lamp at each end" {
  expect find(in_front_of(:even, window_alone(0, 0, 140, 50))).size <= 1
}

type WindowWidth = Int where 30 <= it <= 180
type WindowHeight = Int where 30 <= it <= 90

test "an even source of any size is one whole lamp, or stays whole in the glow" (
  backdrop: Backdrop,
  azimuth: Azimuth,
  elevation: Elevation,
  width: WindowWidth,
  height: WindowHeight,
) {
  set_time_limit(120s)
  alone = window_alone(azimuth, elevation, width, height)
  lit = List.filled_by(alone.light.size, cell => cell).filter(cell => alone.light[cell].sum() > 0.0)
  for lamp in find(in_front_of(backdrop, alone)) {
    expect lamp.parts.map(part => part.cell).sorted() == lit
  }
}

type LargeRadius = Int where 25 <= it <= 45

test "a large round lamp is found whole, wherever it is" (
  azimuth: Azimuth,
  elevation: Elevation,
  radius: LargeRadius,
) {
  set_time_limit(120s)
  axis = toward(F64(azimuth), F64(elevation))
  alone = paint(64, at => orange * disc(at, axis, F64(radius)))
  lamps = find(in_front_of(:even, alone))
  if radius > 35 and lamps.is_empty() { return }  // All of it may be taken for background.

  [lamp] = lamps else panic("expected one lamp")
  expect degrees_between(lamp.disc.axis, axis) < 1.5
  expect lamp.disc.radius.to_degrees().is_near(F64(radius), 1.5)

  // What's taken for background is always under a sixth of the peak.
  expect is_close(lamp.light, alone.total(), 1.0 / 6.0)
}

// A turn is in 32nds, since the background is estimated on a grid of that many columns.
type Turn = Int where 1 <= it < 32

fn expect_same_lamps_when_turned(sky: Sky, turn: Turn) {
  (here, there) = (find(sky), find(turned(sky, turn * sky.grid.columns / 32)))
  expect here.size == there.size
  for lamp in here {
    axis = sphere.direction(
      sphere.azimuth(lamp.disc.axis) + F64(turn) * pi / 16.0,
      sphere.elevation(lamp.disc.axis),
    )
    [moved] = there.filter(other => {
      degrees_between(other.disc.axis, axis) < 1e-6 and is_as_large(other, lamp)
    }) else panic("expected one lamp of the same place and size")

    // Either of two lamps that tie may get the fringe that lies between them.
    own = core_light(lamp, sky.grid)
    has_twin = here.count(
      other => is_as_large(other, lamp) or core_light(other, sky.grid).is_near(own, 1e-9 * own)
    ) > 1
    expect is_close(moved.light, lamp.light, if has_twin { 0.1 } else { 1e-9 })
  }
}

// Returns a lamp's light without its fringe, which is under a tenth as bright as its peak.
fn core_light(lamp: Found, grid: Grid) -> F64 {
  peak = lamp.parts[0].light.sum() / grid.area(lamp.parts[0].cell)
  light_in(lamp.parts.filter(part => part.light.sum() >= 0.1 * peak * grid.area(part.cell))).sum()
}

fn is_as_large(a: Found, b: Found) -> Bool { a.disc.radius.is_near(b.disc.radius, 1e-9) }

test "any scene has the same lamps, wherever the seam is" (scene: Scene, turn: Turn) {
  set_time_limit(120s)
  expect_same_lamps_when_turned(scene.sky(64), turn)
}

test "two panes of different shapes and the same light are found alike, wherever the seam is" {
  panes = SceneLamp { shape: :window, azimuth: 0, elevation: 0, radius: 6, tilt: 11, color: 2 }
  expect_same_lamps_when_turned(Scene { backdrop: :even, lamps: [panes] }.sky(64), 1)
}

test "a window's panes are found alike, whichever of them the seam puts first" {
  panes = SceneLamp { shape: :window, azimuth: each(-8, 0, 3, 8), elevation: 0, radius: 14 }
  sky = Scene { backdrop: :even, lamps: [panes] }.sky(128)
  expect_same_lamps_when_turned(sky, 16)
  expect find(sky).size == 4
}

test "a lamp's color doesn't depend on the seam, before equally bright walls" {
  sky = paint(32, at => {
    wall = if at.x > 0.0 { Rgb { red: 9.0 } } else { Rgb { blue: 9.0 } }
    wall + orange * disc(at, toward(0.0, 10.0), 8.0)
  })

  expect_same_lamps_when_turned(sky, 16)
}

test "two cells that only meet at a corner, across the seam, are one lamp" {
  var sky = Sky.dark(32)
  sky.light[10 * 64] = orange
  sky.light[12 * 64 - 1] = orange
  expect find(sky).map(lamp => lamp.light) == [orange * 2.0]
}

test "separate lamps stay separate, with the most light first" {
  (small, large) = (toward(350.0, 10.0), toward(15.0, 10.0))
  lamps = find(
    paint(64, at => gray(1.0) + orange * disc(at, small, 4.0) + gray(200.0) * disc(at, large, 12.0))
  )
  expect lamps.size == 2
  expect degrees_between(lamps[0].disc.axis, large) < 1.0
    and degrees_between(lamps[1].disc.axis, small) < 1.0
}

test "two lamps whose faint halos meet are both found" {
  (left, right) = (toward(354.0, 0.0), toward(6.0, 0.0))
  sky = paint(128, at => {
    halo = 0.01 * haze(at, left, 200.0) + 0.009 * haze(at, right, 200.0)
    gray(1.0) + orange * (disc(at, left, 5.0) + 0.9 * disc(at, right, 5.0) + halo)
  })

  expect find(sky).size == 2
}

type BulbRadius = Int where 4 <= it <= 9
type BulbPercent = Int where 40 <= it <= 100
data Bulb { radius: BulbRadius, percent: BulbPercent }

test "each bulb on a dim panel is a lamp, whichever is the brightest or the largest" (
  bulbs: [Bulb; 4],
  backdrop: Backdrop,
  azimuth: Azimuth,
) {
  set_time_limit(120s)
  middle = toward(F64(azimuth), 0.0)
  axes = [(-11.0, -11.0), (-11.0, 11.0), (11.0, -11.0), (11.0, 11.0)].map(
    ((right, up)) => toward(F64(azimuth) + right, up)
  )
  sky = in_front_of(backdrop, paint(64, at => {
    var level = 0.03 * disc(at, middle, 26.0)
    for i, bulb in bulbs {
      level += F64(bulb.percent) / 100.0 * disc(at, axes[i], F64(bulb.radius))
    }

    orange * level * 10.0
  }))

  lamps = find(sky)
  for axis in axes {
    expect lamps.count(lamp => degrees_between(lamp.disc.axis, axis) < 1.5) == 1
  }
}

// What lies beyond the dim gap around a disc.
type Neighbors = six_more | bright_wall | lamp_with_hot_spot

type DiscRadius = Int where 3 <= it <= 20
type Gap = Int where 21 <= it <= 60  // in tenths of a degree
type TimesBrighter = Int where 21 <= it <= 500

data Group {
  azimuth: Azimuth,
  elevation: Elevation,
  radius: DiscRadius,
  gap: Gap,
  neighbors: Neighbors,
}

// The disc is 1, and the gap is `dim`.
fn Group.paint(self, rows: Size, dim: F64) -> Sky {
  (azimuth, elevation, radius) = (F64(@azimuth), F64(@elevation), F64(@radius))
  (axis, beyond) = (toward(azimuth, elevation), radius + F64(@gap) / 10.0)
  (up, right) = (toward(azimuth, elevation + 90.0), toward(azimuth + 90.0, 0.0))
  (apart, touching) = ((beyond + radius).to_radians(), radius.to_radians().cos())
  others = List.filled_by(6, i => {
    around = F64(i) * pi / 3.0
    axis * apart.cos() + (up * around.cos() + right * around.sin()) * apart.sin()
  })

  paint(rows, at => {
    away = degrees_between(at, axis)
    gray(match @neighbors {
      _ if away <= radius => 1.0
      _ if away <= beyond => dim
      :six_more if others.any(other => at.dot(other) > touching) => 1.0
      :bright_wall if away < 70.0 => 0.4
      :lamp_with_hot_spot if away < beyond + 8.0 => 0.3 + 1.8 * disc(at, others[0], radius / 3.0)
      else => dim / 10.0
    })
  })
}

test "an even disc with a dim gap around it is found, whatever is beyond the gap" (
  group: Group,
  times_brighter: TimesBrighter,
  is_averaged: Bool,
) {
  set_time_limit(120s)
  dim = 1.0 / F64(times_brighter)
  sky = if is_averaged { group.paint(512, dim).coarsened(256) } else { group.paint(128, dim) }
  wanted = Disc {
    axis: toward(F64(group.azimuth), F64(group.elevation)),
    radius: F64(group.radius).to_radians(),
  }

  if 3.0 * wanted.area() < 0.005 * sky.total().sum() { return }

  [lamp] = find(sky).filter(lamp => {
    degrees_between(lamp.disc.axis, wanted.axis) < 0.7
      and lamp.disc.radius.to_degrees().is_near(F64(group.radius), 0.7)
  }) else panic("expected one lamp in the disc's place")

  // It takes the disc's light, less what's behind it. Its fringe may have some of the gap's too.
  inside = Set.of(sky.grid.cells_within(wanted.axis, wanted.radius))
  var seen = Rgb {}
  for cell in inside { seen += sky.light[cell] }
  expect is_close(light_in(lamp.parts.filter(part => inside.has(part.cell))), seen, 0.1)
}

type Pattern = checkers | bricks | tiles | waves
type Period = Int where 8 <= it <= 30

// This is from 0 to 1, and repeats with each whole x and y.
fn Pattern.level(self, x: F64, y: F64, joint: F64) -> F64 {
  is_lit = match self {
    :checkers => (x.floor() + y.floor()).floor_mod(2.0) == 0.0
    :bricks => ((x + y.floor()) / 2.0).floor_mod(1.0) > joint / 2.0 and y.floor_mod(1.0) > joint
    :tiles => x.floor_mod(1.0) > joint and y.floor_mod(1.0) > joint
    :waves => return ((pi * x).sin() * (pi * y).sin()).abs()
  }

  if is_lit { 1.0 } else { 0.0 }
}

test "a textured wall or sky has no lamps, however dark its joints" (
  pattern: Pattern,
  period: Period,
  azimuth: Azimuth,
  is_sky: Bool,
) {
  set_time_limit(120s)
  sky = paint(256, at => {
    x = (sphere.azimuth(at).to_degrees() - F64(azimuth)).floor_mod(360.0) / F64(period)
    y = sphere.elevation(at).to_degrees() / F64(period)
    is_covered = y > 0.0 or not is_sky
    gray(0.1 + if is_covered { 50.0 * pattern.level(x, y, 1.0 / F64(period)) } else { 0.0 })
  })

  expect find(sky).is_empty()
}

test "a wall of soft spots, with only a few cells to each, has no lamps" {
  period = each(15.0, 18.0)
  sky = paint(64, at => {
    (x, y) = (sphere.azimuth(at).to_degrees() / period, sphere.elevation(at).to_degrees() / period)
    gray(0.1 + 50.0 * Pattern.waves.level(x, y, 0.0).powi(2))
  })

  expect find(sky).is_empty()
}

test "the glare around a lamp isn't another lamp" {
  axis = toward(0.0, 30.0)
  sky = paint(
    128,
    at => gray(1.0) + orange * (100.0 * haze(at, axis, 1500.0) + 0.3 * haze(at, axis, 60.0)),
  )
  [lamp] = find(sky) else panic("expected one lamp")
  expect lamp.disc.radius.to_degrees() < 3.5 and lamp.light.sum() > 0.85 * sky.total().sum()
}

test "a hot pixel doesn't hide the lamp that it's in" {
  axis = toward(180.0, 0.0)
  var sky = paint(128, at => gray(1.0) + orange * disc(at, axis, 25.0))
  sky.light[64 * 256 + 128] *= 50.0
  expect find(sky)[0].disc.radius.to_degrees().is_near(25.0, 1.0)
}

// The lamp is on the seam, and is `slope` percent brighter at one side than in its middle. One
// cell, `right` of the middle, is `tenths` tenths as bright as the middle.
fn expect_lamp_around_hot_pixel(slope: Int, right: Int, tenths: Int) {
  axis = toward(0.0, 0.0)
  alone = paint(128, at => {
    orange * disc(at, axis, 20.0) * (1.0 + F64(slope) / 100.0 * at.x / 20.0.to_radians().sin())
  })

  var sky = in_front_of(:even, alone)
  hot = sky.grid.cell_at(64, right)
  sky.light[hot] = orange * F64(tenths) / 10.0 * sky.grid.area(hot)

  [lamp, ..] = find(sky) else panic("expected a lamp")
  expect degrees_between(lamp.disc.axis, axis) < 3.0
  expect lamp.disc.radius.to_degrees().is_near(20.0, 1.0)
  expect is_close(lamp.light, alone.total(), 0.15)
}

test "a hot pixel that's just 10 times as bright as an uneven lamp's middle doesn't cut it short" {
  expect_lamp_around_hot_pixel(10, -4, 100)
}

type Slope = Int where 0 <= it <= 30
type HotColumn = Int where -13 <= it <= 12

test "a hot pixel whose tenth is in or near its lamp's range doesn't cut the lamp short" (
  slope: Slope,
  right: HotColumn,
  offset: Offset,
) {
  set_time_limit(120s)
  expect_lamp_around_hot_pixel(slope, right, 100 + (slope + 5) * offset / 100)
}

test "smooth or even light has no lamps" {
  expect find(Sky.dark(32)).is_empty()
  expect find(paint(32, _ => gray(7.0))).is_empty()
  expect find(paint(32, at => gray(if at.y > 0.1 { 100.0 } else { 1.0 }))).is_empty()
  expect find(paint(32, at => gray(if at.y.abs() < 0.1 { 100.0 } else { 1.0 }))).is_empty()
  sharpness = each(5.0, 15.0, 50.0)
  expect find(paint(64, at => gray(1.0) + orange * haze(at, toward(0.0, 20.0), sharpness)))
    .is_empty()
}

test "more lamps are found than a preset can hold" {
  var sky = Sky.dark(128)
  for row in 44..84 by 4 {
    for column in 0..256 by 8 { sky.light[sky.grid.cell_at(row, column)] = gray(1.0) }
  }

  expect find(sky).size == 320
}
