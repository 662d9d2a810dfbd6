// Divides a preset's light between a rig's fixtures and the wall, in whole units.
import ./fixed_point { billion }
import ./preset { Preset }
import ./rig { Fixture }
import ./sphere { Channel, Direction }

// What one fixture does. `lamps` are indexes of the preset's lamps, and `wanted` is their light.
pub data Setting { name: Text, maximum: Int, lamps: List<Int> = [], wanted: [u32; 3] = [0; 3] }
  where maximum >= 0

// Returns the light that the fixture gives. At its maximum, all three colors are dimmed alike.
pub fn Setting.light(self, channel: Channel) -> Int {
  claim never panics
  claim 0 <= result <= @maximum and result <= @wanted[channel]

  spec top = max(@wanted[0], max(@wanted[1], @wanted[2]))
  claim if @wanted.all(color => color <= @maximum) {
    result == @wanted[channel]
  } else {
    result * top <= @wanted[channel] * @maximum < (result + 1) * top
  }

  largest = max(@wanted[0], max(@wanted[1], @wanted[2]))
  if largest <= @maximum { return @wanted[channel] }
  Int(i128(@wanted[channel]) * @maximum / largest)
}

// Returns the light as a percentage of the maximum, in hundredths.
pub fn Setting.level(self, channel: Channel) -> Int {
  claim never panics
  claim 0 <= result <= 10_000
  claim if @maximum == 0 {
    result == 0
  } else {
    result * @maximum <= 10_000 * @light(channel) < (result + 1) * @maximum
  }

  if @maximum == 0 { 0 } else { 10_000 * @light(channel) / @maximum }
}

// Only `plan` can make one, so its settings and its wall are always for its own preset and turn.
pub type Plan {
  pub readonly preset: Preset,
  pub readonly turn: F64,                // what's added to every azimuth, in radians
  pub readonly settings: List<Setting>,  // one for each fixture, in the rig's order
  pub readonly wall: [Int; 3],
}

pub fn plan(preset: Preset, fixtures: [Fixture], turn: F64) -> Plan {
  claim never panics except [distance]
  claim result.preset == preset and identical(result.turn, turn)
  claim result.settings.size == fixtures.size
  claim every i, setting in result.settings { is_setting_for(setting, i, preset, fixtures, turn) }

  // No fixture is asked for more than its maximum.
  claim every i, setting in result.settings {
    every channel in 0..3 {
      0 <= setting.light(channel) <= fixtures[i].maximum_in(preset.totals.exponent)
    }
  }

  // The fixtures and the wall add up to the totals, and the wall never has to take light away.
  claim every channel in 0..3 {
    result.wall[channel] >= 0
      and result.settings.sum(setting => setting.light(channel)) + result.wall[channel]
        == preset.totals.units[channel]
  }

  settings = assign(preset, fixtures, turn)
  wall = [
    left_by(settings, 0, preset.totals.units[0]),
    left_by(settings, 1, preset.totals.units[1]),
    left_by(settings, 2, preset.totals.units[2]),
  ]

  Plan { preset, turn, settings, wall }
}

// Returns what the fixtures leave of one color's total.
fn left_by(settings: [Setting], channel: Channel, total: u32) -> Int {
  proved require settings.sum(setting => setting.wanted[channel]) <= total
  claim never panics
  claim result >= 0 and settings.sum(setting => setting.light(channel)) + result == total

  var left = Int(total)
  for i, setting in settings {
    invariant left == total - settings[..i].sum(done => done.light(channel))
    invariant settings[i..].sum(rest => rest.wanted[channel]) <= left <= total

    left -= setting.light(channel)
  }

  left
}

fn assign(preset: Preset, fixtures: [Fixture], turn: F64) -> List<Setting> {
  claim never panics except [distance]
  claim result.size == fixtures.size
  claim every i, setting in result { is_setting_for(setting, i, preset, fixtures, turn) }
  claim every channel in 0..3 {
    result.sum(setting => setting.wanted[channel]) <= preset.totals.units[channel]
  }

  takers = takers_of(preset, fixtures, turn)
  red = gather(preset.amounts(0), takers, fixtures.size)
  green = gather(preset.amounts(1), takers, fixtures.size)
  blue = gather(preset.amounts(2), takers, fixtures.size)
  settings = List.filled_by(fixtures.size, i => {
    Setting {
      name: fixtures[i].name,
      maximum: fixtures[i].maximum_in(preset.totals.exponent),
      lamps: lamps_of(i, takers),
      wanted: [red[i], green[i], blue[i]],
    }
  })

  proof same_sum(settings, 0, red)
  proof same_sum(settings, 1, green)
  proof same_sum(settings, 2, blue)
  settings
}

proof fn same_sum(settings: [Setting], channel: Channel, sums: [u32]) {
  require settings.size == sums.size,
    every i, setting in settings { setting.wanted[channel] == sums[i] }
  claim settings.sum(setting => setting.wanted[channel]) == sums.sum()
}

// Whether a setting has its fixture's name and maximum, and just the lamps that go to it, with
// their light as `show` lists it.
spec fn is_setting_for(
  setting: Setting,
  index: Int,
  preset: Preset,
  fixtures: [Fixture],
  turn: F64,
) -> Bool {
  takers = takers_of(preset, fixtures, turn)
  setting.name == fixtures[index].name
    and setting.maximum == fixtures[index].maximum_in(preset.totals.exponent)
    and setting.lamps == lamps_of(index, takers)
    and every channel in 0..3 {
      setting.wanted[channel] == taken_by(index, takers, preset.amounts(channel))
    }
}

// Returns each lamp's fixture.
fn takers_of(preset: Preset, fixtures: [Fixture], turn: F64) -> List<Int?> {
  claim never panics except [distance]
  claim result.size == preset.lamps.size and are_below(result, fixtures.size)
  claim every i, lamp in preset.lamps { result[i] == nearest(fixtures, lamp.disc(turn).axis) }

  preset.lamps.map(lamp => nearest(fixtures, lamp.disc(turn).axis))
}

spec fn are_below(takers: [Int?], count: Int) -> Bool {
  every taker in takers {
    if taker is some(fixture) { 0 <= fixture < count }
  }
}

fn lamps_of(fixture: Int, takers: [Int?]) -> List<Int> {
  claim never panics
  claim every lamp in result { 0 <= lamp < takers.size }
  claim every lamp, taker in takers { result.has(lamp) == (taker == fixture) }

  List.filled_by(takers.size, lamp => lamp).filter(lamp => takers[lamp] == fixture)
}

// Adds up one color of each fixture's lamps.
fn gather(amounts: [Int], takers: [Int?], fixture_count: Size) -> List<u32> {
  proved require takers.size <= amounts.size, are_below(takers, fixture_count)
  proved require every amount in amounts { amount >= 0 }, amounts.sum() <= u32.max_value()
  claim never panics
  claim result.size == fixture_count and result.sum() <= amounts.sum()
  claim every fixture, sum in result { sum == taken_by(fixture, takers, amounts) }

  var sums = List.filled(fixture_count, u32(0))
  for lamp, taker in takers {
    invariant sums.size == fixture_count and sums.sum() + amounts[lamp..].sum() <= amounts.sum()

    if taker is some(fixture) { sums[fixture] += u32(amounts[lamp]) }
  }

  sums
}

spec fn taken_by(fixture: Int, takers: [Int?], amounts: [Int]) -> Int {
  last = takers.size - 1
  if last < 0 { return 0 }
  taken_by(fixture, takers[..last], amounts)
    + if takers[last] == fixture { amounts.get(last) else 0 } else { 0 }
}

// Returns the index of the fixture that takes a lamp.
fn nearest(fixtures: [Fixture], center: Direction) -> Int? {
  claim never panics except [distance]
  claim (result is not none) == fixtures.any(fixture => reaches(fixture, center))

  // Every other fixture that reaches the lamp is farther, or is as far and on a later line.
  claim if result is some(taker) {
    0 <= taker < fixtures.size and reaches(fixtures[taker], center) and every i, other in fixtures {
      if i != taker and reaches(other, center) {
        distance(other, center) > distance(fixtures[taker], center)
          or (distance(other, center) == distance(fixtures[taker], center) and i > taker)
      }
    }
  }

  distances = fixtures.map(fixture => distance(fixture, center))
  List
    .filled_by(fixtures.size, i => i)
    .filter(i => distances[i] * (billion / 100) <= fixtures[i].reach)
    .min_by(i => (distances[i], i))
}

spec fn reaches(fixture: Fixture, center: Direction) -> Bool {
  distance(fixture, center) * billion <= fixture.reach * 100
}

// Returns an angle in hundredths of a degree. The nudge is far more than the floats' error, so that
// an exact half always rounds up, and two fixtures that are equally far are a tie.
fn distance(fixture: Fixture, center: Direction) -> Int {
  claim 0 <= result <= 18_000

  nudge = 1e-9
  angle = fixture.axis.cross(center).length().atan2(fixture.axis.dot(center))
  (100.0 * angle.to_degrees() + nudge).round().to_int(0, 18_000)
    else panic("two directions are at most half a turn apart")
}
