// Divides a preset's light between a rig's fixtures and the wall, in whole units.
import ./preset { Preset }
import ./rig { Fixture, billion }
import ./sphere { Channel, Direction }

// What one fixture does. `lamps` are indexes of the preset's lamps, and `wanted` is their light.
pub data Setting { name: Text, maximum: Int, lamps: List<Int> = [], wanted: [u32; 3] = [0; 3] }
  where maximum >= 0

// Returns the light that the fixture gives. At its maximum, all three colors are dimmed alike.
pub fn Setting.light(self, channel: Channel) -> Int {
  claim never panics
  claim 0 <= result <= @maximum and result <= @wanted[channel]

  spec top = max(@wanted[0], max(@wanted[1], @wanted[2]))
  claim if @wanted.all(color => color <= @maximum) {
    result == @wanted[channel]
  } else {
    result * top <= @wanted[channel] * @maximum < (result + 1) * top
  }

  largest = max(@wanted[0], max(@wanted[1], @wanted[2]))
  if largest <= @maximum { return @wanted[channel] }
  Int(i128(@wanted[channel]) * @maximum / largest)
}

// Returns the light as a percentage of the maximum, in hundredths.
pub fn Setting.level(self, channel: Channel) -> Int {
  claim never panics
  claim 0 <= result <= 10_000
  claim if @maximum == 0 {
    result == 0
  } else {
    result * @maximum <= 10_000 * @light(channel) < (result + 1) * @maximum
  }

  if @maximum == 0 { 0 } else { 10_000 * @light(channel) / @maximum }
}

// There's a setting for each fixture, in the rig's order.
pub data Plan { settings: List<Setting>, wall: [Int; 3] }

// `turn` is added to each lamp's azimuth, in radians.
pub fn plan(preset: Preset, fixtures: [Fixture], turn: F64) -> Plan {
  claim result.settings.size == fixtures.size

  // No fixture is asked for more than its maximum.
  claim every i, setting in result.settings {
    every channel in 0..3 {
      0 <= setting.light(channel) <= fixtures[i].maximum_in(preset.totals.exponent)
    }
  }

  // The fixtures and the wall add up to the totals, and the wall never has to take light away.
  claim every channel in 0..3 {
    result.wall[channel] >= 0
      and result.settings.sum(setting => setting.light(channel)) + result.wall[channel]
        == preset.totals.units[channel]
  }

  settings = assign(preset, fixtures, turn)
  var wall = [0; 3]
  for channel in 0..3 {
    wall[channel] = preset.totals.units[channel] - settings.sum(setting => setting.light(channel))
  }

  Plan { settings, wall }
}

fn assign(preset: Preset, fixtures: [Fixture], turn: F64) -> List<Setting> {
  amounts = [preset.amounts(0), preset.amounts(1), preset.amounts(2)]
  var settings = fixtures.map(fixture => {
    Setting { name: fixture.name, maximum: fixture.maximum_in(preset.totals.exponent) }
  })

  for i, lamp in preset.lamps {
    taker = nearest(fixtures, lamp.disc(turn).axis) else continue
    edit setting = settings[taker]
    setting.lamps.push(i)
    for channel in 0..3 { setting.wanted[channel] += u32(amounts[channel][i]) }
  }

  settings
}

// Returns the index of the fixture that takes a lamp.
fn nearest(fixtures: [Fixture], center: Direction) -> Int? {
  claim never panics except [distance]
  claim (result is not none) == fixtures.any(fixture => reaches(fixture, center))

  // Every other fixture that reaches the lamp is farther, or is as far and on a later line.
  claim if result is some(taker) {
    0 <= taker < fixtures.size and reaches(fixtures[taker], center) and every i, other in fixtures {
      if i != taker and reaches(other, center) {
        distance(other, center) > distance(fixtures[taker], center)
          or (distance(other, center) == distance(fixtures[taker], center) and i > taker)
      }
    }
  }

  var best: Int? = none, least = Int.max_value()
  for i, fixture in fixtures {
    away = distance(fixture, center)
    if away < least and away * (billion / 100) <= fixture.reach { (best, least) = (i, away) }
  }

  best
}

spec fn reaches(fixture: Fixture, center: Direction) -> Bool {
  distance(fixture, center) * billion <= fixture.reach * 100
}

// Returns an angle in hundredths of a degree. The nudge is far more than the floats' error, so that
// an exact half always rounds up, and two fixtures that are equally far are a tie.
fn distance(fixture: Fixture, center: Direction) -> Int {
  claim 0 <= result <= 18_000

  nudge = 1e-9
  angle = fixture.axis.cross(center).length().atan2(fixture.axis.dot(center))
  (100.0 * angle.to_degrees() + nudge).round().to_int(0, 18_000)
    else panic("two directions are at most half a turn apart")
}
