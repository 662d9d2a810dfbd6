// The tests of the commands run the real main on a simulated machine. Each command has a file of
// its own, such as reduce_command.tests. The tests here take a picture through `reduce` to
// `recall`.
import server/scenarios { run_command, write_file }
import ./painting { disc, gray, paint, toward, window }

pub fn with_tool(scene: fn()) { scenarios.run(main, autostart: false, scene) }

// The pictures below have a room of this brightness.
const dim_room = 0.1720588207244873

// Reduces a picture at the default budget, and returns what `recall` then lists for a rig.
fn listing_for(picture: Sky, fixtures: Str) -> Text {
  write_file("in", pfm.encode(picture))
  write_file("rig", fixtures)
  expect run_command("reduce in --preset set --ball ball").exit_code == 0
  run_command("recall set --wall wall --rig rig --width 64").stdout
}

test "a fixture gets the lamp across the room from a large window" with scenarios {
  set_time_limit(120s)
  (brightness, wall, total) =
    each((2100.0, 231_776_620, 232_776_620), (4000.0, 250_059_960, 251_059_960))
  picture = paint(32, at => {
    lamp = brightness * disc(at, toward(42.0, 3.0), 2.0)
    gray(max(dim_room, lamp + 200.188232421875 * window(at, 180.0, 0.0, 80.0, 40.0)))
  })

  listed = """
    fixture             red      green       blue    red %  green %   blue %  lamps
    key             1000000    1000000    1000000   100.00   100.00   100.00  1
    window                0          0          0     0.00     0.00     0.00  -
    wall          {wall}  {wall}  {wall}
    total         {total}  {total}  {total}
    One unit is 1e-6 of a pixel value times a steradian.

    """

  with_tool(() => {
    expect listing_for(picture, "key 42 3 10 1\nwindow 180 0 60 1\n") == listed
  })
}

test "a fixture gets each of seven softboxes that hang close together" with scenarios {
  set_time_limit(120s)
  axes = [toward(0.0, 90.0)] + List.filled_by(6, i => toward(60.0 * F64(i), 45.0))
  picture = paint(64, at => {
    gray(if axes.any(axis => disc(at, axis, 18.0) > 0.0) { 50.04705810546875 } else { dim_room })
  })

  listed = """
    fixture             red      green       blue    red %  green %   blue %  lamps
    grid            1000000    1000000    1000000   100.00   100.00   100.00  1,2,3,4,5,6,7
    wall          105852625  105852625  105852625
    total         106852625  106852625  106852625
    One unit is 1e-6 of a pixel value times a steradian.

    """

  with_tool(() => { expect listing_for(picture, "grid 0 90 60 1\n") == listed })
}
