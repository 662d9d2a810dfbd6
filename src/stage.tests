import ./painting { toward }
import ./preset { Lamp, Lobe, white }
import ./units { Totals }

fn taker(file: Str, azimuth: F64, elevation: F64) -> Int? {
  nearest(rig.parse(file), toward(azimuth, elevation))
}

test "a lamp goes to the nearest fixture that reaches it" {
  file = "far 90 0 180 1\nnear 20 0 20 1\nnarrow 11 0 0.5 1"
  expect taker(file, 10.0, 0.0) == 1
  expect taker(file, 11.0, 0.0) == 2
  expect taker(file, 270.0, 0.0) == 0
  expect taker("near 20 0 20 1", 41.0, 0.0) is none and taker("", 0.0, 0.0) is none
}

test "distances are on the sphere, across the seam and over a pole" {
  expect taker("a 20 0 30 1\nb 355 0 30 1", 5.0, 0.0) == 1
  expect taker("a 0 70 30 1\nb 180 85 30 1", 0.0, 85.0) == 1
  expect taker("a 360 -90 0 1", 123.0, -90.0) == 0
}

test "the edge is within reach, once the distance is rounded" {
  expect taker("a 0 0 10 1", each(10.0, 10.004_999, 349.996), 0.0) == 0
  expect taker("a 0 0 10 1", each(10.005_001, 349.994), 0.0) is none
  expect taker("a 0 0 9.999999999 1", 9.996, 0.0) is none
}

test "a tie goes to the earlier line, even if the later one is a little nearer" {
  expect taker("a 10.004 0 20 1\nb 350.004 0 20 1", 0.0, 0.0) == 0
  expect taker("a 10.006 0 20 1\nb 350.004 0 20 1", 0.0, 0.0) == 1
}

test "half a hundredth always rounds up" {
  for hundredths in 0..9000 {
    elevation = "{hundredths / 100}.{(hundredths % 100).zero_pad(2)}5"
    fixture = rig.parse("a {hundredths % 360} {elevation} 0 0")[0]
    expect distance(fixture, toward(0.0, 90.0)) == 9000 - hundredths
    expect distance(fixture, toward(0.0, -90.0)) == 9001 + hundredths
  }
}

test "a turn is added to a lamp's azimuth" {
  lamp = Lamp { azimuth: 16_384, depth: 21_845, size: 0, tint: white }  // at 90 and 30 degrees
  fixtures = rig.parse("a 90 30 0 1\nb 100.5 30 0 1\nc 350 30 0 1")
  (turn, expected) = each((0.0, 0), (360.0, 0), (10.5, 1), (-100.0, 2), (260.0, 2))
  expect nearest(fixtures, lamp.disc(turn.to_radians()).axis) == expected
}

fn Setting.lights(self) -> List<Int> { List.filled_by(3, channel => @light(channel)) }

test "a fixture gives its lamps' light, dimmed to its maximum" {
  (maximum, expected) = each(
    (Int.max_value(), [10, 30, 20]),
    (30, [10, 30, 20]),
    (29, [9, 29, 19]),
    (1, [0, 1, 0]),
    (0, [0, 0, 0]),
  )
  expect Setting { name: "a", maximum, wanted: [10, 30, 20] }.lights() == expected
}

test "the most light that a preset can hold is dimmed exactly" {
  most = u32.max_value()
  expect Setting { name: "a", maximum: most - 1, wanted: [most, most - 1, 1] }.lights()
    == [4_294_967_294, 4_294_967_293, 0]
}

test "a level is rounded down" {
  (maximum, expected) = each((3, 6666), (2, 10_000), (1, 10_000), (0, 0), (20_000, 1), (20_001, 0))
  expect Setting { name: "a", maximum, wanted: [2, 0, 0] }.level(0) == expected
}

test "a fixture may take several lamps, and the wall gives the rest" {
  lamps = [0, 16_384, 100].map(azimuth => {
    Lamp { azimuth: u16(azimuth), depth: 32_768, size: 0, tint: white }
  })

  lobe = Lobe { azimuth: 0, depth: 128, focus: 255, tint: white }
  preset = Preset { totals: Totals { exponent: -1, units: [400, 40, 0] }, lamps, lobes: [lobe] }
  planned = plan(preset, rig.parse("idle 180 0 5 9\nkey 0 0 5 15"), 0.0)
  expect planned.settings == [
    Setting { name: "idle", maximum: 90 },
    Setting { name: "key", maximum: 150, lamps: [0, 2], wanted: [200, 20, 0] },
  ]
  expect planned.wall == [250, 25, 0]
}
