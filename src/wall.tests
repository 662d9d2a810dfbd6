import math { pi }
import ./painting { degrees_between, gray, is_close, paint, toward, turned, window }
import ./patches { flood }
import ./preset { Lamp, Lobe, Preset, Tint, white }
import ./reduce
import ./rig
import ./sky { Grid }
import ./units { Totals }

fn wall_for(
  preset: Preset,
  rig_file: Str,
  degrees: F64,
  width: Width,
  peak: Peak? = none,
) -> List<u8> {
  picture(stage.plan(preset, rig.parse(rig_file), degrees.to_radians()), width, peak)
}

// A lamp that's 30 degrees up, and 5.6 in radius.
fn lamp_at(azimuth: u16, tint: Tint) -> Lamp { Lamp { azimuth, depth: 21_845, size: 4095, tint } }

fn light_around(sky: Sky, azimuth: F64) -> Rgb {
  var sum = Rgb {}
  for cell, light in sky.light {
    if degrees_between(sky.grid.center(cell), toward(azimuth, 30.0)) < 10.0 { sum += light }
  }

  sum
}

test "a shortfall stays in its lamps' discs, in proportion to their light in each color" {
  lamps = [
    lamp_at(0, Tint { red: 2, green: 1, blue: 0 }),
    lamp_at(8192, Tint { red: 1, green: 2, blue: 0 }),
    lamp_at(32_768, white),
    lamp_at(49_152, white),
  ]
  preset = Preset { totals: Totals { exponent: 0, units: [70, 14, 2] }, lamps, lobes: [] }

  // The first two lamps have 50 of red and 10 of green, and their fixture gives 36 and 7.
  sky = pfm.read(wall_for(preset, "both 20 30 30 36\nample 180 30 1 10", 0.0, 128))
  expect is_close(light_around(sky, 0.0), Rgb { red: 11.2, green: 0.6 }, 1e-6)
  expect is_close(light_around(sky, 45.0), Rgb { red: 2.8, green: 2.4 }, 1e-6)
  expect light_around(sky, 180.0) == Rgb {}
  expect is_close(light_around(sky, 270.0), Rgb { red: 10.0, green: 2.0, blue: 1.0 }, 1e-6)
}

test "a turn moves the lamps and the lobes to the right" {
  lobe = Lobe { azimuth: 200, depth: 170, focus: 100, tint: white }
  totals = Totals { exponent: 0, units: [100, 200, 300] }
  preset = Preset { totals, lamps: [lamp_at(60_000, white)], lobes: [lobe] }
  (degrees, columns) = each((5.625, 1), (90.0, 16), (-90.0, 48), (360.0, 0), (-360.0, 0))
  expected = turned(pfm.read(wall_for(preset, "", 0.0, 64)), columns)
  expect expected.misplaced_in(pfm.read(wall_for(preset, "", degrees, 64))) < 1e-6
}

test "a tiny or huge lamp keeps its light, on the seam and at the poles" {
  lamp = Lamp {
    azimuth: 16_384,
    depth: each(0, 1, 32_768, 65_535),
    size: each(0, 65_535),
    tint: white,
  }

  totals = Totals { exponent: 0, units: [1_000_000_000, 1, 0] }
  preset = Preset { totals, lamps: [lamp], lobes: [] }
  total = pfm.read(wall_for(preset, "", each(-90.0, 270.0), each(16, 18))).total()
  expect total.red.is_near(1e9, 1e3) and total.green.is_near(1.0, 1e-6) and total.blue == 0.0
}

type Turn = Int where -360_000 <= it <= 360_000  // in thousandths of a degree
type WallRows = Int where 8 <= it <= 40

test "any preset of ordinary brightness has a wall, with any rig and turn" (
  amounts: [u32; 3],
  lamps: List<Lamp>,
  fixtures: List<(u8, u8, u32)>,
  turn: Turn,
  rows: WallRows,
) {
  set_time_limit(120s)
  var rig_file = ""
  for i, (azimuth, reach, maximum) in fixtures {
    rig_file += "f{i} {azimuth} 45 {reach % 181} {maximum / 10}.{maximum % 10}\n"
  }

  preset = Preset {
    totals: Totals { exponent: -1, units: amounts },
    lamps: copy lamps.first_items(255),
    lobes: [Lobe { azimuth: 0, depth: 0, focus: 255, tint: white }],
  }

  file = wall_for(preset, rig_file, F64(turn) / 1000.0, 2 * rows)
  expect file.starts_with("PF\n{2 * rows} {rows}\n")
}

fn one_lamp(exponent: i8, amounts: [u32; 3]) -> Preset {
  Preset { totals: Totals { exponent, units: amounts }, lamps: [lamp_at(0, white)], lobes: [] }
}

test "light that 32-bit floats can't hold is refused" {
  expect wall_for(one_lamp(each(38, 127), [0, 0, 1]), "", 0.0, 64) fails :too_bright
  expect wall_for(one_lamp(each(-44, -128), [1, 0, 0]), "", 0.0, 64) fails :too_dim
  expect wall_for(one_lamp(-44, [1_000_000_000, 1, 0]), "", 0.0, 64) fails :too_dim
}

test "light that 32-bit floats can just hold isn't refused" {
  expect wall_for(one_lamp(each(37, -39), [1, 1, 1]), "", 0.0, 16).starts_with("PF")
}

test "a wall with no light is black, whatever the unit" {
  preset = each(one_lamp(127, [0, 0, 0]), one_lamp(-128, [5, 6, 7]))
  expect pfm.read(wall_for(preset, "all 0 0 180 1", 0.0, 16)).total() == Rgb {}
}

fn peak_of(text: Str) -> Peak { Peak.read(text) else panic("the peak is well written") }

fn stored_values(file: [u8], width: Width) -> List<F64> {
  pixels = file.last_items(12 * width * (width / 2))
  List.filled_by(pixels.size / 4, i => F64(F32.from_bits(pixels.load_le32(4 * i))))
}

test "a lamp that's over the peak shows at the peak where it's turned to, with all its light" {
  (preset, turn) = (one_lamp(-2, [100, 70, 60]), each(0.0, 200.0))
  file = wall_for(preset, "key {turn} 30 5 0.5", turn, 128, peak_of("8"))
  expect stored_values(file, 128).max() == 8.0

  sky = pfm.read(file)
  expect is_close(light_around(sky, turn), Rgb { red: 0.5, green: 0.35, blue: 0.3 }, 1e-3)
  center = sky.radiance(sky.grid.cell_at(21, Int(turn * 128.0 / 360.0)))
  expect is_close(center, Rgb { red: 8.0, green: 8.0, blue: 8.0 }, 1e-9)
}

test "a wall whose brightest value equals the peak is left as it was" {
  // From 2 ^ 24 up, every 32-bit float is a whole number, which a peak can be.
  preset = one_lamp(0, [each(9_000_001, 9_000_002, 9_000_003, 9_000_004), 5_000_000, 7])
  plain = wall_for(preset, "", 0.0, 64)
  brightest = Int(stored_values(plain, 64).max() else panic("a wall has pixels"))
  expect wall_for(preset, "", 0.0, 64, peak_of("{brightest}")) == plain

  lower = wall_for(preset, "", 0.0, 64, peak_of("{brightest - 1}.999999999"))
  expect stored_values(lower, 64).max() == F64(F32(F64(brightest)).nextafter(0.0))
}

test "a wall is only refused if a color can't come within a millionth at the peak" {
  // With every pixel at 1, a wall gives 12.5663706.
  var amounts: [u32; 3] = [5, 5, 5]
  channel = each(0..3)
  for amount in [125_663_000, 125_663_706, 125_663_830] {
    amounts[channel] = u32(amount)
    file = wall_for(one_lamp(-7, amounts), "", 0.0, 16, peak_of("1"))
    expect stored_values(file, 16).max() == 1.0
  }

  amounts[channel] = 125_663_833
  expect wall_for(one_lamp(-7, amounts), "", 0.0, 16, peak_of("1")) fails :over_peak
  expect wall_for(one_lamp(-7, amounts), "key 0 30 5 1", 0.0, 16, peak_of("1")).starts_with("PF")
}

test "light that 32-bit floats can't hold is refused with a peak too" {
  peak = peak_of(each("0.000000001", "999999999.999999999"))
  expect wall_for(one_lamp(each(38, 127), [0, 0, 1]), "", 0.0, 64, peak) fails :over_peak
  expect wall_for(one_lamp(-44, [1, 0, 0]), "", 0.0, 64, peak) fails :too_dim
}

// The preset that `reduce` gives a room of 0.1, with windows of 80 by 40 degrees on the horizon.
// Each has an azimuth and a brightness.
fn room_with(windows: [(F64, F64)]) -> Preset {
  sky = paint(32, at => {
    gray(0.1 + windows.sum(((azimuth, level)) => level * window(at, azimuth, 0.0, 80.0, 40.0)))
  })

  preset = reduce.reduce(sky, 256).preset
  expect preset.lamps.is_empty()
  preset
}

// Returns a wall without a peak, and with one.
fn before_and_after(preset: Preset, width: Width, peak: Str) -> (Sky, Sky) {
  (
    pfm.read(wall_for(preset, "", 0.0, width)),
    pfm.read(wall_for(preset, "", 0.0, width, peak_of(peak))),
  )
}

test "a window that's over the peak doesn't change the other half of the room" {
  set_time_limit(120s)
  (before, after) = before_and_after(room_with([(180.0, 200.0)]), 256, "100")
  for cell, light in after.light {
    if degrees_between(after.grid.center(cell), toward(180.0, 0.0)) > 90.0 {
      expect light == before.light[cell]
    }
  }
}

fn light_in_front(sky: Sky) -> Rgb {
  var sum = Rgb {}
  for cell, light in sky.light {
    if sky.grid.center(cell).z < 0.0 { sum += light }
  }

  sum
}

test "two windows that face each other each keep their own light" {
  set_time_limit(120s)
  (before, after) = before_and_after(room_with([(180.0, 200.0), (0.0, 120.0)]), 256, "100")
  expect is_close(light_in_front(after), light_in_front(before), 1e-6)
}

type FewLamps = List<Lamp> where it.size <= 4
type FewLobes = List<Lobe> where it.size <= 6

// A preset in which each source's light is just its weight, so it doesn't depend on the others.
fn preset_of(lamps: [Lamp], lobes: [Lobe]) -> Preset {
  small_lamps = lamps.map(lamp => Lamp { ..lamp, tint: small(lamp.tint) })
  small_lobes = lobes.map(lobe => Lobe { ..lobe, tint: small(lobe.tint) })
    + [Lobe { azimuth: 40, depth: 100, focus: 128, tint: Tint { red: 30, green: 20, blue: 10 } }]
  var amounts: [u32; 3] = [0, 0, 0]
  for tint in small_lamps.map(lamp => lamp.tint) + small_lobes.map(lobe => lobe.tint) {
    for channel, root in [tint.red, tint.green, tint.blue] { amounts[channel] += u32(root) * root }
  }

  Preset { totals: Totals { exponent: 0, units: amounts }, lamps: small_lamps, lobes: small_lobes }
}

fn small(tint: Tint) -> Tint {
  Tint { red: tint.red % 64, green: tint.green % 64, blue: tint.blue % 64 }
}

// Returns a peak from just over the least that a preset allows to 14 times that.
fn peak_for(preset: Preset, headroom: u8) -> Text {
  least = F64(preset.totals.units.max() else panic("there are three colors")) / 12.5
  (least * (1.0 + F64(headroom) / 20.0)).to_fixed(3)
}

// One color of each cell, before and after a peak is applied.
data Change { grid: Grid, before: List<F64>, after: List<F64>, peak: F64 }

fn Change.is_full(self, cell: Int) -> Bool { @after[cell] > @peak * (1.0 - 1e-6) }

// Each cell that got light is about as near to one that lost some as any cell that still has room.
fn Change.expect_nearest_room_used(self) {
  cells = List.filled_by(@before.size, cell => cell)
  with_room = cells.filter(cell => not @is_full(cell)).map(cell => @grid.center(cell))
  margin = 3.0 * pi / F64(@grid.rows)
  reaches = cells.filter(cell => @after[cell] < @before[cell]).map(cell => {
    from = @grid.center(cell)
    (from, margin + (with_room.map(to => (to - from).length()).min() else 2.0))
  })

  for cell in cells.filter(cell => @after[cell] > @before[cell]) {
    expect reaches.any(((from, reach)) => (@grid.center(cell) - from).length() <= reach)
  }
}

// No light crosses a band of cells that have room and got none. The band has to be a cell's height
// wide, since a sliver at a pole can get too little to change its stored value.
fn Change.expect_each_area_keeps_its_light(self) {
  var taken = List.filled(@before.size, true)
  for cell in 0..taken.size {
    if @after[cell] == @before[cell] and not @is_full(cell) { continue }
    for near in @grid.cells_within(@grid.center(cell), 0.99 * pi / F64(@grid.rows)) {
      taken[near] = false
    }
  }

  for start in 0..taken.size {
    if taken[start] { continue }
    var area: List<Int> = [start]
    taken[start] = true
    flood(edit area, edit taken, @grid, (_, _) => true)
    had = area.sum(cell => @before[cell] * @grid.area(cell))
    expect area.sum(cell => @after[cell] * @grid.area(cell)).is_near(had, 1e-5 * had)
  }
}

test "any light that's over the peak stays near where it was" (
  lamps: FewLamps,
  lobes: FewLobes,
  rows: WallRows,
  headroom: u8,
) {
  set_time_limit(120s)
  preset = preset_of(lamps, lobes)
  (peak, width) = (peak_of(peak_for(preset, headroom)), 2 * rows)
  plain = stored_values(wall_for(preset, "", 0.0, width), width)
  limited = stored_values(wall_for(preset, "", 0.0, width, peak), width)

  // The file is upside down, which changes no distance or area.
  for channel in 0..3 {
    change = Change {
      grid: Grid(rows),
      before: plain.chunks(3).map(pixel => pixel[channel]),
      after: limited.chunks(3).map(pixel => pixel[channel]),
      peak: F64(peak.limit()),
    }

    change.expect_nearest_room_used()
    change.expect_each_area_keeps_its_light()
  }
}

test "a lamp that a fixture gives all of doesn't change the glow behind it" {
  lamp = Lamp { azimuth: 32_768, depth: 32_768, size: 21_844, tint: white }
  lobe = Lobe { azimuth: 128, depth: 128, focus: 128, tint: white }
  both = Preset { totals: Totals { exponent: -2, units: [200; 3] }, lamps: [lamp], lobes: [lobe] }
  alone = Preset { totals: Totals { exponent: -2, units: [100; 3] }, lamps: [], lobes: [lobe] }
  file = wall_for(both, "key 180 0 10 1000", 0.0, 128, peak_of("0.5"))
  expect file == wall_for(alone, "", 0.0, 128, peak_of("0.5"))

  // The glow grows to just over 45 degrees, and the rest of the wall stays dark.
  sky = pfm.read(file)
  for cell in 0..sky.light.size {
    away = degrees_between(sky.grid.center(cell), toward(180.0, 0.0))
    if away < 43.0 { expect sky.radiance(cell).red.is_near(0.5, 1e-9) }
    if away > 60.0 { expect sky.radiance(cell).red < 0.001 }
  }
}

test "lamps that have no light on the wall make no difference to it" (
  given: FewLamps,
  unlit: FewLamps,
  on_wall: FewLamps,
  lobes: FewLobes,
  rows: WallRows,
  headroom: u8,
) {
  set_time_limit(120s)

  // The fixture reaches just the lamps that are above the horizon.
  above = given.map(lamp => Lamp { ..lamp, depth: lamp.depth % 32_000 })
  below = on_wall.map(lamp => Lamp { ..lamp, depth: 65_535 - lamp.depth % 32_000 })
  dark = unlit.map(lamp => Lamp { ..lamp, tint: Tint { red: 0, green: 0, blue: 0 } })
  without = preset_of(below, lobes)
  peak = peak_of(peak_for(without, headroom))
  expect wall_for(preset_of(above + below + dark, lobes), "key 0 90 90 999999", 0.0, 2 * rows, peak)
    == wall_for(without, "", 0.0, 2 * rows, peak)
}
