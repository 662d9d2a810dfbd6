// What `recall` lists and saves, then what it refuses, and then the same with `--peak`.
import server/scenarios { CommandResult, read_file_bytes, run_command, write_file }
import ./main { with_tool }
import ./pfm
import ./preset_file
import ./samples { in_unit, version_1 }

fn wall_starts_with(header: Str) -> Bool {
  read_file_bytes("wall") is some(file) and file.starts_with(header)
}

test "without a rig, the wall gives everything" with scenarios {
  listed = """
    fixture             red      green       blue    red %  green %   blue %  lamps
    wall          540033104  471875680  403730464
    total         540033104  471875680  403730464
    One unit is 1e0 of a pixel value times a steradian.

    """

  with_tool(() => {
    write_file("set", samples.four_lamps_file)
    expect run_command("recall set --wall wall") == CommandResult { stdout: listed }
    expect wall_starts_with("PF\n1024 512\n-1.0\n")
  })
}

test "recall lists each fixture's light, levels and lamps" with scenarios {
  fixtures = "# name azimuth elevation reach maximum\r\nsun 355 45 10 400000000\r\n\r\n"
    + "spot 90 11 0.1 900000000\r\nwindow\t95.5  10 20 200000000.9\r\nfloor-bounce 180 -60 30 1000"
  listed = """
    fixture             red      green       blue    red %  green %   blue %  lamps
    sun           314084535  232109642  151648000    78.52    58.02    37.91  1
    spot                  0          0          0     0.00     0.00     0.00  -
    window         97750799  116860758  128900800    48.87    58.43    64.45  2,3
    floor-bounce          0          0          0     0.00     0.00     0.00  -
    wall          128197770  122905280  123181664
    total         540033104  471875680  403730464
    One unit is 1e0 of a pixel value times a steradian.

    """

  with_tool(() => {
    write_file("set", samples.four_lamps_file)
    write_file("rig", fixtures)
    expect run_command("recall set --wall wall --rig rig") == CommandResult { stdout: listed }
  })
}

test "recall turns a version 1 preset, and holds fixtures to their maximums" with scenarios {
  fixtures = """
    wide 270 30 180 500000000
    sun 275 45 5 100000000
    left 350 11.25 15 50000000
    right 10 11.25 15 900000000
    dead 78.75 67.5 0 0

    """
  listed = """
    fixture             red      green       blue    red %  green %   blue %  lamps
    wide                  0          0          0     0.00     0.00     0.00  -
    sun           100000000   73900372   48324050   100.00    73.90    48.32  1
    left           38784394   45784812   50000000    77.56    91.56   100.00  2
    right          40061803   48759144   54640213     4.45     5.41     6.07  3
    dead                  0          0          0     0.00     0.00     0.00  4
    wall          361186907  303431352  250766201
    total         540033104  471875680  403730464
    One unit is 1e0 of a pixel value times a steradian.

    """

  with_tool(() => {
    write_file("set", version_1(samples.older_four_lamps))
    write_file("rig", fixtures)
    expect run_command("recall set --wall wall --rig rig --turn -90 --width 64")
      == CommandResult { stdout: listed }
    expect wall_starts_with("PF\n64 32\n-1.0\n")
  })
}

test "recall reads a rig's odd spacing, numbers and names" with scenarios {
  fixtures = "\t \r\nWall\t-0  -0.000 0 5\r\nKey 45 45 0 000000700.999999999\nkey 360 90 80 100"
  listed = """
    fixture             red      green       blue    red %  green %   blue %  lamps
    Wall                  0          0          0     0.00     0.00     0.00  -
    Key                 700        556        336   100.00    79.42    48.00  1
    key                  77         91        100    77.00    91.00   100.00  2
    wall                359        393        396
    total              1136       1040        832
    One unit is 1e0 of a pixel value times a steradian.

    """

  with_tool(() => {
    write_file("old", version_1(samples.sun_and_window))
    write_file("rig", fixtures)
    expect run_command("recall old --wall wall --rig rig --turn -360 --width 18")
      == CommandResult { stdout: listed }
  })
}

test "recall refuses an input that it can't use, and leaves the wall as it was" with scenarios {
  var damaged = copy samples.four_lamps_file
  damaged[preset_file.header_size + 1] = 0x44  // the first lamp's azimuth
  (arguments, reason) = each(
    ("set --rig rig", "rig: line 3: an earlier fixture has this name"),
    ("set --rig missing", "missing: no such file or folder"),
    ("missing", "missing: no such file or folder"),
    ("damaged", "damaged: the preset is damaged, and doesn't match its checksum"),
    ("bright", "bright: the wall's light is too bright for a PFM file"),
    ("dim", "dim: the wall's light is too dim for a PFM file"),
  )

  with_tool(() => {
    write_file("set", samples.four_lamps_file)
    write_file("damaged", damaged)
    write_file("bright", version_1(in_unit(samples.older_four_lamps, 40)))
    write_file("dim", version_1(in_unit(samples.older_four_lamps, -60)))
    write_file("rig", "# stage 4\nkey 30 45 20 2.5\nkey 60 45 20 2.5\nfill 0 91 20 1\n")
    write_file("wall", "as it was")
    expect run_command("recall {arguments} --wall wall --width 16")
      == CommandResult { exit_code: 1, stderr: "setlight: {reason}\n" }
    expect read_file_bytes("wall") == "as it was".bytes
  })
}

test "a turn and a width have to be in range" with scenarios {
  with_tool(() => {
    write_file("set", samples.four_lamps_file)
    turns = ["360.001", "-360.001", "nan", "inf", "left"].map(turn => "--turn {turn}")
    widths = ["14", "17", "4098", "-16", "16.0"].map(width => "--width {width}")
    for option in turns + widths {
      refused = run_command("recall set --wall wall {option}")
      expect refused.exit_code == 2 and refused.stdout == "" and read_file_bytes("wall") is none
    }

    expect run_command("recall set").exit_code == 2
    for turn in ["360", "-360", "-0.5"] {
      expect run_command("recall set --wall wall --width 16 --turn {turn}").exit_code == 0
    }
  })
}

test "the preset and the rig are never overwritten" with scenarios {
  rig_option = each("", " --rig rig")
  with_tool(() => {
    write_file("set", samples.four_lamps_file)
    write_file("rig", "key 30 45 20 2.5\n")
    expect run_command("recall set --wall ./rig --rig rig")
      == CommandResult { exit_code: 2, stderr: "setlight: --wall would overwrite the rig\n" }
    expect run_command("recall set --wall ./set{rig_option}")
      == CommandResult { exit_code: 2, stderr: "setlight: --wall would overwrite the preset\n" }
    expect read_file_bytes("set") == samples.four_lamps_file
    expect read_file_bytes("rig") == "key 30 45 20 2.5\n".bytes
  })
}

test "a wall that can't be written is reported, and nothing is listed" with scenarios {
  with_tool(() => {
    write_file("set", samples.four_lamps_file)
    expect run_command("recall set --wall nowhere/wall --width 16")
      == CommandResult { exit_code: 3, stderr: "setlight: nowhere/wall: no such file or folder\n" }
  })
}

fn write_peak_inputs() {
  write_file("set", samples.sun_and_window_file)
  write_file("old", version_1(samples.sun_and_window))
  write_file("black", version_1(samples.black))
  write_file("both", "sun 45 45 5 800\n  window 135 10 10 400 \n")
  write_file("sun", "sun 315 45 5 800\n")
  write_file("indented", "sun 45 45 5 800\n  # the window\nwindow 135 10 10 400\n")
}

test "a peak that nothing is over changes neither the wall nor the listing" with scenarios {
  total = "total              1136       1040        832\n"
  sun = "sun                 752        598        361    94.00    74.75    45.12  1\n"
  window = "window              138        162        177    34.50    40.50    44.25  2\n"
  (arguments, peak, lines) = each(
    ("set", "999999999.999999999", "wall               1136       1040        832\n{total}"),
    (
      "set --rig both",
      "60.5",
      "{sun}{window}wall                246        280        294\n{total}",
    ),
    (
      "old --rig sun --turn -90 --width 64",
      "1600",
      "{sun}wall                384        442        471\n{total}",
    ),
    (
      "black --width 16",
      "0.000000001",
      "wall                  0          0          0\ntotal                 0          0          0\n",
    ),
  )

  listed = "fixture             red      green       blue    red %  green %   blue %  lamps\n"
    + "{lines}One unit is 1e0 of a pixel value times a steradian.\n"
  with_tool(() => {
    write_peak_inputs()
    expect run_command("recall {arguments} --wall plain") == CommandResult { stdout: listed }
    expect run_command("recall {arguments} --wall wall --peak {peak}")
      == CommandResult { stdout: listed }
    expect read_file_bytes("wall") is some(file) and read_file_bytes("plain") == file
  })
}

test "a wall that's over the peak is brought within it, and is listed as before" with scenarios {
  with_tool(() => {
    write_peak_inputs()
    command = "recall set --wall wall --rig sun --turn -90 --width 64"
    plain = run_command(command)
    expect read_file_bytes("wall") is some(file) and not pfm.is_within(file, 100.0)
    expect plain.exit_code == 0 and run_command("{command} --peak 100") == plain
    expect read_file_bytes("wall") is some(file) and pfm.is_within(file, 100.0)
  })
}

test "a peak has to be a rig's number that's more than 0" with scenarios {
  with_tool(() => {
    write_peak_inputs()
    refused = run_command("recall set --wall wall --peak {each("0", "-2.5", "1e9")}")
    expect refused.exit_code == 2 and refused.stderr.contains("--peak")
    expect refused.stdout == "" and read_file_bytes("wall") is none
  })
}

test "a refusal with a peak lists nothing, and leaves the wall as it was" with scenarios {
  (arguments, reason) = each(
    ("--peak 90", "set: the wall has more light than it can give with every pixel at the peak"),
    (
      "--rig indented --peak 999999999",
      "indented: line 2: expected a name, an azimuth, an elevation, a reach and a maximum",
    ),
  )

  with_tool(() => {
    write_peak_inputs()
    write_file("wall", "as it was")
    expect run_command("recall set --wall wall --width 16 {arguments}")
      == CommandResult { exit_code: 1, stderr: "setlight: {reason}\n" }
    expect read_file_bytes("wall") == "as it was".bytes
  })
}

test "light that's too bright for a file is refused for the peak, if there is one" with scenarios {
  (option, reason) = each(
    ("", "the wall's light is too bright for a PFM file"),
    (" --peak 999999999", "the wall has more light than it can give with every pixel at the peak"),
  )

  with_tool(() => {
    write_file("set", version_1(in_unit(samples.sun_and_window, 40)))
    expect run_command("recall set --wall wall --width 16{option}")
      == CommandResult { exit_code: 1, stderr: "setlight: set: {reason}\n" }
    expect read_file_bytes("wall") is none
  })
}
