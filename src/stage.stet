// Divides a preset's light between a rig's fixtures and the wall, in whole units.
import ./rig { Fixture, billion }
import ./sphere { Direction }

// Returns the index of the fixture that takes a lamp.
fn nearest(fixtures: [Fixture], center: Direction) -> Int? {
  claim never panics except [distance]
  claim (result is not none) == fixtures.any(fixture => reaches(fixture, center))

  // Every other fixture that reaches the lamp is farther, or is as far and on a later line.
  claim if result is some(taker) {
    0 <= taker < fixtures.size and reaches(fixtures[taker], center) and every i, other in fixtures {
      if i != taker and reaches(other, center) {
        distance(other, center) > distance(fixtures[taker], center)
          or (distance(other, center) == distance(fixtures[taker], center) and i > taker)
      }
    }
  }

  var best: Int? = none, least = Int.max_value()
  for i, fixture in fixtures {
    away = distance(fixture, center)
    if away < least and away * (billion / 100) <= fixture.reach { (best, least) = (i, away) }
  }

  best
}

spec fn reaches(fixture: Fixture, center: Direction) -> Bool {
  distance(fixture, center) * billion <= fixture.reach * 100
}

// Returns an angle in hundredths of a degree. The nudge is far more than the floats' error, so that
// an exact half always rounds up, and two fixtures that are equally far are a tie.
fn distance(fixture: Fixture, center: Direction) -> Int {
  claim 0 <= result <= 18_000

  nudge = 1e-9
  angle = fixture.axis.cross(center).length().atan2(fixture.axis.dot(center))
  (100.0 * angle.to_degrees() + nudge).round().to_int(0, 18_000)
    else panic("two directions are at most half a turn apart")
}
