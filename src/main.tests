// These tests run the real main on a simulated machine.
import server/scenarios { CommandResult, read_file_bytes, run_command, write_file }
import ./painting { disc, gray, paint, toward, window }
import ./samples { in_unit, version_1 }

fn with_tool(scene: fn()) { scenarios.run(main, autostart: false, scene) }

test "show lists a version 1 preset" with scenarios {
  expected = """
    source     azimuth elevation    radius sharpness        red      green       blue
    lamp 1       90.00     45.00      5.63         -        900          5          0
    lobe 1      180.00    -30.00         -      4.00        100          5          7
    total                                                  1000         10          7
    One unit is 1e-3 of a pixel value times a steradian.

    """

  with_tool(() => {
    write_file("set.light", version_1(samples.wide_lamp))
    expect run_command("show set.light") == CommandResult { stdout: expected }
  })
}

test "show checks a version 2 preset, and lists it as it would version 1" with scenarios {
  listed = """
    source     azimuth elevation    radius sharpness        red      green       blue
    lamp 1       90.00     45.00      0.70         -       9000       1300          0
    lobe 1       90.00     19.41         -      4.00       1000       1300         74
    total                                                 10000       2600         74
    One unit is 1e0 of a pixel value times a steradian.

    """

  with_tool(() => {
    write_file("set", version_1(samples.small_lamp))
    expect run_command("show set") == CommandResult { stdout: listed }
    var file = copy samples.small_lamp_file
    write_file("set", file)
    expect run_command("show set") == CommandResult { stdout: listed }
    file[preset_file.header_size + 1] = 0x60  // the lamp's azimuth
    write_file("set", file)
    expect run_command("show set") == CommandResult {
      exit_code: 1,
      stderr: "setlight: set: the preset is damaged, and doesn't match its checksum\n",
    }
  })
}

test "show refuses a missing or damaged preset" with scenarios {
  with_tool(() => {
    expect run_command("show x")
      == CommandResult { exit_code: 1, stderr: "setlight: x: no such file or folder\n" }
    write_file("x", version_1(samples.wide_lamp)[..preset_file.header_size + preset_file.lamp_size])
    expect run_command("show x") == CommandResult {
      exit_code: 1,
      stderr: "setlight: x: the preset is cut short, or has more data after its end\n",
    }
  })
}

// One pixel of 1, 0.5 and 0 covers the whole sphere, so the totals are 4 pi, 2 pi and 0.
const even_picture: List<u8> = concat(["#?RADIANCE\n\n-Y 1 +X 1\n", [128, 64, 0, 129]])

test "reduce writes a preset with the picture's totals" with scenarios {
  listed = """
    source     azimuth elevation    radius sharpness        red      green       blue
    lobe 1      180.00     -0.35         -      0.00  125663706   62831853          0
    total                                             125663706   62831853          0
    One unit is 1e-7 of a pixel value times a steradian.

    """

  with_tool(() => {
    write_file("in", even_picture)
    summary = "The preset takes 31 of 256 bytes, and misplaces 0.0% of the light.\n"
    expect run_command("reduce in --preset set --ball ball")
      == CommandResult { stdout: listed + summary }
    expect read_file_bytes("set")?.size == 31
    expect read_file_bytes("ball") is some([0x89, 'P', 'N', 'G', ..])
    expect run_command("show set") == CommandResult { stdout: listed }
  })
}

test "a Radiance picture's EXPOSURE is ignored" with scenarios {
  header = "#?RADIANCE\r\nFORMAT=32-bit_rle_rgbe\r\nEXPOSURE=4\r\n\r\n-Y 1 +X 1\r\n"
  listed = """
    source     azimuth elevation    radius sharpness        red      green       blue
    lobe 1      180.00     -0.35         -      0.00  235619449  157079633   78539816
    total                                             235619449  157079633   78539816
    One unit is 1e-8 of a pixel value times a steradian.
    The preset takes 31 of 256 bytes, and misplaces 0.0% of the light.

    """

  with_tool(() => {
    write_file("in", concat([header, [96, 64, 32, 127]]))
    expect run_command("reduce in --preset set --ball ball") == CommandResult { stdout: listed }
  })
}

test "a lamp on the seam of a dark picture is one lamp, and needs no lobe" with scenarios {
  var picture = concat(["Pf\n64 32\n1.0\n"])
  for row in 0..32 {
    for column in 0..64 {
      is_lit = (row is 15 | 16) and (column is 0 | 63)
      picture.put_be32(F32(if is_lit { 200.188232421875 } else { 0.0 }).bits())
    }
  }

  listed = """
    source     azimuth elevation    radius sharpness        red      green       blue
    lamp 1        0.00      0.00      5.63         -  770549350  770549350  770549350
    total                                             770549350  770549350  770549350
    One unit is 1e-8 of a pixel value times a steradian.
    The preset takes 34 of 43 bytes, and misplaces 0.0% of the light.

    """

  with_tool(() => {
    write_file("in", picture)
    expect run_command("reduce in --preset set --ball ball --budget 43")
      == CommandResult { stdout: listed }
  })
}

test "a black picture's preset has no sources" with scenarios {
  listed = """
    source     azimuth elevation    radius sharpness        red      green       blue
    total                                                     0          0          0
    One unit is 1e0 of a pixel value times a steradian.
    The preset takes 22 of 256 bytes, and misplaces 0.0% of the light.

    """

  with_tool(() => {
    write_file("in", concat(["Pf\n2 1\n-1.0\n", List.filled(8, u8(0))]))
    expect run_command("reduce in --preset set --ball ball") == CommandResult { stdout: listed }
    expect read_file_bytes("set")?.size == 22
  })
}

test "show refuses a preset from reduce if a bit of its lobe's direction flips" with scenarios {
  with_tool(() => {
    write_file("in", even_picture)
    expect run_command("reduce in --preset set --ball ball").exit_code == 0
    var file = read_file_bytes("set") else panic("the preset was saved")
    file[preset_file.header_size] ^= 0x80  // half a turn
    write_file("set", file)
    expect run_command("show set") == CommandResult {
      exit_code: 1,
      stderr: "setlight: set: the preset is damaged, and doesn't match its checksum\n",
    }
  })
}

test "a picture that can't be used is refused, and nothing is written" with scenarios {
  (contents, reason) = each(
    ("GIF89a", "this isn't a Radiance (.hdr) or PFM picture"),
    ("#?RADIANCE\n\n-Y 1 +X 1\nab", "the picture is cut short"),
    ("Pf\r\n1 1\r\n-1.0\r\nAAA", "the picture is cut short"),
    ("Pf 1 1 1 \u{e9}ab", "the pixel at x=0, y=0 is negative, infinite or not a number"),
  )

  with_tool(() => {
    write_file("in", contents)
    expect run_command("reduce in --preset set --ball ball")
      == CommandResult { exit_code: 1, stderr: "setlight: in: {reason}\n" }
    expect read_file_bytes("set") is none and read_file_bytes("ball") is none
  })
}

test "a PFM header may have CR LF line ends" with scenarios {
  listed = """
    source     azimuth elevation    radius sharpness        red      green       blue
    lobe 1      180.00     -0.35         -      0.00  151782042  151782042  151782042
    total                                             151782042  151782042  151782042
    One unit is 1e-6 of a pixel value times a steradian.

    """

  with_tool(() => {
    write_file("in", "Pf\r\n1 1\r\n-1.0\r\nAAAA")
    summary = "The preset takes 31 of 31 bytes, and misplaces 0.0% of the light.\n"
    expect run_command("reduce in --preset set --ball ball --budget 31")
      == CommandResult { stdout: listed + summary }
    expect run_command("show set") == CommandResult { stdout: listed }
  })
}

test "a picture gives the same preset with CR LF in its header as with LF" with scenarios {
  (header, pixels) = each(
    ("Pf\n2 1\n-1.0\n", "\nAAABBBB"),
    ("#?RADIANCE\nFORMAT=32-bit_rle_rgbe\n\n-Y 1 +X 2\n", "\n\nAzBBBy"),
  )

  with_tool(() => {
    write_file("unix", header + pixels)
    write_file("windows", header.replace("\n", "\r\n") + pixels)
    for name in ["unix", "windows"] {
      expect run_command("reduce {name} --preset {name}.light --ball ball --budget 31").stderr == ""
    }

    expect read_file_bytes("windows.light") is some(file) and read_file_bytes("unix.light") == file
  })
}

test "a budget that's too small is refused" with scenarios {
  with_tool(() => {
    refused = run_command("reduce in --preset set --ball ball --budget 30")
    expect refused.exit_code == 2 and refused.stderr.contains("has to be at least 31")
  })
}

test "the picture is never overwritten" with scenarios {
  with_tool(() => {
    write_file("in", even_picture)
    expect run_command("reduce in --preset ./in --ball ball")
      == CommandResult { exit_code: 2, stderr: "setlight: --preset would overwrite the picture\n" }
    expect run_command("reduce in --preset set --ball ./in")
      == CommandResult { exit_code: 2, stderr: "setlight: --ball would overwrite the picture\n" }
    expect read_file_bytes("in") == even_picture
    expect read_file_bytes("set") is none and read_file_bytes("ball") is none
  })
}

test "the ball never overwrites the preset" with scenarios {
  with_tool(() => {
    write_file("in", even_picture)
    expect run_command("reduce in --preset set --ball ./set")
      == CommandResult { exit_code: 2, stderr: "setlight: --preset and --ball are the same file\n" }
    expect run_command("show set").exit_code == 0
  })
}

test "an output that can't be written is reported" with scenarios {
  with_tool(() => {
    write_file("in", even_picture)
    expect run_command("reduce in --preset nowhere/set --ball ball")
      == CommandResult { exit_code: 3, stderr: "setlight: nowhere/set: no such file or folder\n" }
  })
}

fn wall_starts_with(header: Str) -> Bool {
  read_file_bytes("wall") is some(file) and file.starts_with(header)
}

test "without a rig, the wall gives everything" with scenarios {
  listed = """
    fixture             red      green       blue    red %  green %   blue %  lamps
    wall          540033104  471875680  403730464
    total         540033104  471875680  403730464
    One unit is 1e0 of a pixel value times a steradian.

    """

  with_tool(() => {
    write_file("set", samples.four_lamps_file)
    expect run_command("recall set --wall wall") == CommandResult { stdout: listed }
    expect wall_starts_with("PF\n1024 512\n-1.0\n")
  })
}

test "recall lists each fixture's light, levels and lamps" with scenarios {
  fixtures = "# name azimuth elevation reach maximum\r\nsun 355 45 10 400000000\r\n\r\n"
    + "spot 90 11 0.1 900000000\r\nwindow\t95.5  10 20 200000000.9\r\nfloor-bounce 180 -60 30 1000"
  listed = """
    fixture             red      green       blue    red %  green %   blue %  lamps
    sun           314084535  232109642  151648000    78.52    58.02    37.91  1
    spot                  0          0          0     0.00     0.00     0.00  -
    window         97750799  116860758  128900800    48.87    58.43    64.45  2,3
    floor-bounce          0          0          0     0.00     0.00     0.00  -
    wall          128197770  122905280  123181664
    total         540033104  471875680  403730464
    One unit is 1e0 of a pixel value times a steradian.

    """

  with_tool(() => {
    write_file("set", samples.four_lamps_file)
    write_file("rig", fixtures)
    expect run_command("recall set --wall wall --rig rig") == CommandResult { stdout: listed }
  })
}

test "recall turns a version 1 preset, and holds fixtures to their maximums" with scenarios {
  fixtures = """
    wide 270 30 180 500000000
    sun 275 45 5 100000000
    left 350 11.25 15 50000000
    right 10 11.25 15 900000000
    dead 78.75 67.5 0 0

    """
  listed = """
    fixture             red      green       blue    red %  green %   blue %  lamps
    wide                  0          0          0     0.00     0.00     0.00  -
    sun           100000000   73900372   48324050   100.00    73.90    48.32  1
    left           38784394   45784812   50000000    77.56    91.56   100.00  2
    right          40061803   48759144   54640213     4.45     5.41     6.07  3
    dead                  0          0          0     0.00     0.00     0.00  4
    wall          361186907  303431352  250766201
    total         540033104  471875680  403730464
    One unit is 1e0 of a pixel value times a steradian.

    """

  with_tool(() => {
    write_file("set", version_1(samples.older_four_lamps))
    write_file("rig", fixtures)
    expect run_command("recall set --wall wall --rig rig --turn -90 --width 64")
      == CommandResult { stdout: listed }
    expect wall_starts_with("PF\n64 32\n-1.0\n")
  })
}

test "recall refuses an input that it can't use, and leaves the wall as it was" with scenarios {
  var damaged = copy samples.four_lamps_file
  damaged[preset_file.header_size + 1] = 0x44  // the first lamp's azimuth
  (arguments, reason) = each(
    ("set --rig rig", "rig: line 3: an earlier fixture has this name"),
    ("set --rig missing", "missing: no such file or folder"),
    ("missing", "missing: no such file or folder"),
    ("damaged", "damaged: the preset is damaged, and doesn't match its checksum"),
    ("bright", "bright: the wall's light is too bright for a PFM file"),
    ("dim", "dim: the wall's light is too dim for a PFM file"),
  )

  with_tool(() => {
    write_file("set", samples.four_lamps_file)
    write_file("damaged", damaged)
    write_file("bright", version_1(in_unit(samples.older_four_lamps, 40)))
    write_file("dim", version_1(in_unit(samples.older_four_lamps, -60)))
    write_file("rig", "# stage 4\nkey 30 45 20 2.5\nkey 60 45 20 2.5\nfill 0 91 20 1\n")
    write_file("wall", "as it was")
    expect run_command("recall {arguments} --wall wall --width 16")
      == CommandResult { exit_code: 1, stderr: "setlight: {reason}\n" }
    expect read_file_bytes("wall") == "as it was".bytes
  })
}

test "a turn and a width have to be in range" with scenarios {
  with_tool(() => {
    write_file("set", samples.four_lamps_file)
    turns = ["360.001", "-360.001", "nan", "inf", "left"].map(turn => "--turn {turn}")
    widths = ["14", "17", "4098", "-16", "16.0"].map(width => "--width {width}")
    for option in turns + widths {
      refused = run_command("recall set --wall wall {option}")
      expect refused.exit_code == 2 and refused.stdout == "" and read_file_bytes("wall") is none
    }

    expect run_command("recall set").exit_code == 2
    for turn in ["360", "-360", "-0.5"] {
      expect run_command("recall set --wall wall --width 16 --turn {turn}").exit_code == 0
    }
  })
}

test "the preset and the rig are never overwritten" with scenarios {
  rig_option = each("", " --rig rig")
  with_tool(() => {
    write_file("set", samples.four_lamps_file)
    write_file("rig", "key 30 45 20 2.5\n")
    expect run_command("recall set --wall ./rig --rig rig")
      == CommandResult { exit_code: 2, stderr: "setlight: --wall would overwrite the rig\n" }
    expect run_command("recall set --wall ./set{rig_option}")
      == CommandResult { exit_code: 2, stderr: "setlight: --wall would overwrite the preset\n" }
    expect read_file_bytes("set") == samples.four_lamps_file
    expect read_file_bytes("rig") == "key 30 45 20 2.5\n".bytes
  })
}

test "a wall that can't be written is reported, and nothing is listed" with scenarios {
  with_tool(() => {
    write_file("set", samples.four_lamps_file)
    expect run_command("recall set --wall nowhere/wall --width 16")
      == CommandResult { exit_code: 3, stderr: "setlight: nowhere/wall: no such file or folder\n" }
  })
}

fn write_peak_inputs() {
  write_file("set", samples.sun_and_window_file)
  write_file("old", version_1(samples.sun_and_window))
  write_file("black", version_1(samples.black))
  write_file("both", "sun 45 45 5 800\n  window 135 10 10 400 \n")
  write_file("sun", "sun 315 45 5 800\n")
  write_file("indented", "sun 45 45 5 800\n  # the window\nwindow 135 10 10 400\n")
}

test "recall reads a rig's odd spacing, numbers and names" with scenarios {
  fixtures = "\t \r\nWall\t-0  -0.000 0 5\r\nKey 45 45 0 000000700.999999999\nkey 360 90 80 100"
  listed = """
    fixture             red      green       blue    red %  green %   blue %  lamps
    Wall                  0          0          0     0.00     0.00     0.00  -
    Key                 700        556        336   100.00    79.42    48.00  1
    key                  77         91        100    77.00    91.00   100.00  2
    wall                359        393        396
    total              1136       1040        832
    One unit is 1e0 of a pixel value times a steradian.

    """

  with_tool(() => {
    write_file("old", version_1(samples.sun_and_window))
    write_file("rig", fixtures)
    expect run_command("recall old --wall wall --rig rig --turn -360 --width 18")
      == CommandResult { stdout: listed }
  })
}

test "light that's too bright for a file is refused for the peak, if there is one" with scenarios {
  (option, reason) = each(
    ("", "the wall's light is too bright for a PFM file"),
    (" --peak 999999999", "the wall has more light than it can give with every pixel at the peak"),
  )

  with_tool(() => {
    write_file("set", version_1(in_unit(samples.sun_and_window, 40)))
    expect run_command("recall set --wall wall --width 16{option}")
      == CommandResult { exit_code: 1, stderr: "setlight: set: {reason}\n" }
    expect read_file_bytes("wall") is none
  })
}

test "a peak that nothing is over changes neither the wall nor the listing" with scenarios {
  total = "total              1136       1040        832\n"
  sun = "sun                 752        598        361    94.00    74.75    45.12  1\n"
  window = "window              138        162        177    34.50    40.50    44.25  2\n"
  (arguments, peak, lines) = each(
    ("set", "999999999.999999999", "wall               1136       1040        832\n{total}"),
    (
      "set --rig both",
      "60.5",
      "{sun}{window}wall                246        280        294\n{total}",
    ),
    (
      "old --rig sun --turn -90 --width 64",
      "1600",
      "{sun}wall                384        442        471\n{total}",
    ),
    (
      "black --width 16",
      "0.000000001",
      "wall                  0          0          0\ntotal                 0          0          0\n",
    ),
  )

  listed = "fixture             red      green       blue    red %  green %   blue %  lamps\n"
    + "{lines}One unit is 1e0 of a pixel value times a steradian.\n"
  with_tool(() => {
    write_peak_inputs()
    expect run_command("recall {arguments} --wall plain") == CommandResult { stdout: listed }
    expect run_command("recall {arguments} --wall wall --peak {peak}")
      == CommandResult { stdout: listed }
    expect read_file_bytes("wall") is some(file) and read_file_bytes("plain") == file
  })
}

test "a wall that's over the peak is brought within it, and is listed as before" with scenarios {
  with_tool(() => {
    write_peak_inputs()
    command = "recall set --wall wall --rig sun --turn -90 --width 64"
    plain = run_command(command)
    expect read_file_bytes("wall") is some(file) and not pfm.is_within(file, 100.0)
    expect plain.exit_code == 0 and run_command("{command} --peak 100") == plain
    expect read_file_bytes("wall") is some(file) and pfm.is_within(file, 100.0)
  })
}

test "a peak has to be a rig's number that's more than 0" with scenarios {
  with_tool(() => {
    write_peak_inputs()
    refused = run_command("recall set --wall wall --peak {each("0", "-2.5", "1e9")}")
    expect refused.exit_code == 2 and refused.stderr.contains("--peak")
    expect refused.stdout == "" and read_file_bytes("wall") is none
  })
}

test "a refusal with a peak lists nothing, and leaves the wall as it was" with scenarios {
  (arguments, reason) = each(
    ("--peak 90", "set: the wall has more light than it can give with every pixel at the peak"),
    (
      "--rig indented --peak 999999999",
      "indented: line 2: expected a name, an azimuth, an elevation, a reach and a maximum",
    ),
  )

  with_tool(() => {
    write_peak_inputs()
    write_file("wall", "as it was")
    expect run_command("recall set --wall wall --width 16 {arguments}")
      == CommandResult { exit_code: 1, stderr: "setlight: {reason}\n" }
    expect read_file_bytes("wall") == "as it was".bytes
  })
}

// The pictures below have a room of this brightness.
const dim_room = 0.1720588207244873

// Reduces a picture at the default budget, and returns what `recall` then lists for a rig.
fn listing_for(picture: Sky, fixtures: Str) -> Text {
  write_file("in", pfm.encode(picture))
  write_file("rig", fixtures)
  expect run_command("reduce in --preset set --ball ball").exit_code == 0
  run_command("recall set --wall wall --rig rig --width 64").stdout
}

test "a fixture gets the lamp across the room from a large window" with scenarios {
  set_time_limit(120s)
  (brightness, wall, total) =
    each((2100.0, 231_776_620, 232_776_620), (4000.0, 250_059_960, 251_059_960))
  picture = paint(32, at => {
    lamp = brightness * disc(at, toward(42.0, 3.0), 2.0)
    gray(max(dim_room, lamp + 200.188232421875 * window(at, 180.0, 0.0, 80.0, 40.0)))
  })

  listed = """
    fixture             red      green       blue    red %  green %   blue %  lamps
    key             1000000    1000000    1000000   100.00   100.00   100.00  1
    window                0          0          0     0.00     0.00     0.00  -
    wall          {wall}  {wall}  {wall}
    total         {total}  {total}  {total}
    One unit is 1e-6 of a pixel value times a steradian.

    """

  with_tool(() => {
    expect listing_for(picture, "key 42 3 10 1\nwindow 180 0 60 1\n") == listed
  })
}

test "a fixture gets each of seven softboxes that hang close together" with scenarios {
  set_time_limit(120s)
  axes = [toward(0.0, 90.0)] + List.filled_by(6, i => toward(60.0 * F64(i), 45.0))
  picture = paint(64, at => {
    gray(if axes.any(axis => disc(at, axis, 18.0) > 0.0) { 50.04705810546875 } else { dim_room })
  })

  listed = """
    fixture             red      green       blue    red %  green %   blue %  lamps
    grid            1000000    1000000    1000000   100.00   100.00   100.00  1,2,3,4,5,6,7
    wall          105852625  105852625  105852625
    total         106852625  106852625  106852625
    One unit is 1e-6 of a pixel value times a steradian.

    """

  with_tool(() => { expect listing_for(picture, "grid 0 90 60 1\n") == listed })
}
