// These tests run the real main on a simulated machine.
import server/scenarios { CommandResult, read_file_bytes, run_command, write_file }

fn with_tool(scene: fn()) { scenarios.run(main, autostart: false, scene) }

// Totals of 1,000, 10 and 7 units, a lamp and a lobe.
const handmade_preset: List<u8> = concat([
  ['S', 'L', 1, 253, 232, 3, 0, 0, 10, 0, 0, 0, 7, 0, 0, 0, 1, 1],
  [0, 0x40, 0, 0x40, 0xff, 0x0f, 3, 0, 1, 0, 0, 0],
  [128, 170, 64, 1, 0, 1, 0, 9, 0],
])

test "show lists a version 1 preset" with scenarios {
  expected = """
    source     azimuth elevation    radius sharpness        red      green       blue
    lamp 1       90.00     45.00      5.63         -        900          5          0
    lobe 1      180.00    -30.00         -      4.00        100          5          7
    total                                                  1000         10          7
    One unit is 1e-3 of a pixel value times a steradian.

    """

  with_tool(() => {
    write_file("set.light", handmade_preset)
    expect run_command("show set.light") == CommandResult { stdout: expected }
  })
}

test "show checks a version 2 preset, and lists it as it would version 1" with scenarios {
  sources: List<u8> = concat([
    [0, 0x10, 0x27, 0, 0, 0x28, 0x0a, 0, 0, 74, 0, 0, 0, 1, 1],
    [0, 0x40, 0, 0x40, 0, 2, 3, 0, 1, 0, 0, 0],
    [64, 100, 64, 1, 0, 1, 0, 9, 0],
  ])
  listed = """
    source     azimuth elevation    radius sharpness        red      green       blue
    lamp 1       90.00     45.00      0.70         -       9000       1300          0
    lobe 1       90.00     19.41         -      4.00       1000       1300         74
    total                                                 10000       2600         74
    One unit is 1e0 of a pixel value times a steradian.

    """

  with_tool(() => {
    write_file("set", concat([['S', 'L', 1], sources]))
    expect run_command("show set") == CommandResult { stdout: listed }
    var file = concat([['S', 'L', 2], sources, [0x61, 0x05, 0x46, 0x71]])
    write_file("set", file)
    expect run_command("show set") == CommandResult { stdout: listed }
    file[19] = 0x60  // the lamp's azimuth
    write_file("set", file)
    expect run_command("show set") == CommandResult {
      exit_code: 1,
      stderr: "setlight: set: the preset is damaged, and doesn't match its checksum\n",
    }
  })
}

test "show refuses a missing or damaged preset" with scenarios {
  with_tool(() => {
    expect run_command("show x")
      == CommandResult { exit_code: 1, stderr: "setlight: x: no such file or folder\n" }
    write_file("x", handmade_preset[..30])
    expect run_command("show x") == CommandResult {
      exit_code: 1,
      stderr: "setlight: x: the preset is cut short, or has more data after its end\n",
    }
  })
}

// One pixel of 1, 0.5 and 0 covers the whole sphere, so the totals are 4 pi, 2 pi and 0.
const even_picture: List<u8> = concat(["#?RADIANCE\n\n-Y 1 +X 1\n", [128, 64, 0, 129]])

test "reduce writes a preset with the picture's totals" with scenarios {
  listed = """
    source     azimuth elevation    radius sharpness        red      green       blue
    lobe 1      180.00     -0.35         -      0.00  125663706   62831853          0
    total                                             125663706   62831853          0
    One unit is 1e-7 of a pixel value times a steradian.

    """

  with_tool(() => {
    write_file("in", even_picture)
    summary = "The preset takes 31 of 256 bytes, and misplaces 0.0% of the light.\n"
    expect run_command("reduce in --preset set --ball ball")
      == CommandResult { stdout: listed + summary }
    expect read_file_bytes("set")?.size == 31
    expect read_file_bytes("ball") is some([0x89, 'P', 'N', 'G', ..])
    expect run_command("show set") == CommandResult { stdout: listed }
  })
}

test "show refuses a preset from reduce if a bit of its lobe's direction flips" with scenarios {
  with_tool(() => {
    write_file("in", even_picture)
    expect run_command("reduce in --preset set --ball ball").exit_code == 0
    var file = read_file_bytes("set") else panic("the preset was saved")
    file[preset_file.header_size] ^= 0x80  // half a turn
    write_file("set", file)
    expect run_command("show set") == CommandResult {
      exit_code: 1,
      stderr: "setlight: set: the preset is damaged, and doesn't match its checksum\n",
    }
  })
}

test "a picture that can't be used is refused, and nothing is written" with scenarios {
  (contents, reason) = each(
    ("GIF89a", "this isn't a Radiance (.hdr) or PFM picture"),
    ("#?RADIANCE\n\n-Y 1 +X 1\nab", "the picture is cut short"),
    ("Pf\r\n1 1\r\n-1.0\r\nAAA", "the picture is cut short"),
    ("Pf 1 1 1 \u{e9}ab", "the pixel at x=0, y=0 is negative, infinite or not a number"),
  )

  with_tool(() => {
    write_file("in", contents)
    expect run_command("reduce in --preset set --ball ball")
      == CommandResult { exit_code: 1, stderr: "setlight: in: {reason}\n" }
    expect read_file_bytes("set") is none and read_file_bytes("ball") is none
  })
}

test "a PFM header may have CR LF line ends" with scenarios {
  listed = """
    source     azimuth elevation    radius sharpness        red      green       blue
    lobe 1      180.00     -0.35         -      0.00  151782042  151782042  151782042
    total                                             151782042  151782042  151782042
    One unit is 1e-6 of a pixel value times a steradian.

    """

  with_tool(() => {
    write_file("in", "Pf\r\n1 1\r\n-1.0\r\nAAAA")
    summary = "The preset takes 31 of 31 bytes, and misplaces 0.0% of the light.\n"
    expect run_command("reduce in --preset set --ball ball --budget 31")
      == CommandResult { stdout: listed + summary }
    expect run_command("show set") == CommandResult { stdout: listed }
  })
}

test "a picture gives the same preset with CR LF in its header as with LF" with scenarios {
  (header, pixels) = each(
    ("Pf\n2 1\n-1.0\n", "\nAAABBBB"),
    ("#?RADIANCE\nFORMAT=32-bit_rle_rgbe\n\n-Y 1 +X 2\n", "\n\nAzBBBy"),
  )

  with_tool(() => {
    write_file("unix", header + pixels)
    write_file("windows", header.replace("\n", "\r\n") + pixels)
    for name in ["unix", "windows"] {
      expect run_command("reduce {name} --preset {name}.light --ball ball --budget 31").stderr == ""
    }

    expect read_file_bytes("windows.light") is some(file) and read_file_bytes("unix.light") == file
  })
}

test "a budget that's too small is refused" with scenarios {
  with_tool(() => {
    refused = run_command("reduce in --preset set --ball ball --budget 30")
    expect refused.exit_code == 2 and refused.stderr.contains("has to be at least 31")
  })
}

test "the picture is never overwritten" with scenarios {
  with_tool(() => {
    write_file("in", even_picture)
    expect run_command("reduce in --preset ./in --ball ball")
      == CommandResult { exit_code: 2, stderr: "setlight: --preset would overwrite the picture\n" }
    expect run_command("reduce in --preset set --ball ./in")
      == CommandResult { exit_code: 2, stderr: "setlight: --ball would overwrite the picture\n" }
    expect read_file_bytes("in") == even_picture
  })
}

test "the ball never overwrites the preset" with scenarios {
  with_tool(() => {
    write_file("in", even_picture)
    expect run_command("reduce in --preset set --ball ./set")
      == CommandResult { exit_code: 2, stderr: "setlight: --preset and --ball are the same file\n" }
    expect run_command("show set").exit_code == 0
  })
}

test "an output that can't be written is reported" with scenarios {
  with_tool(() => {
    write_file("in", even_picture)
    expect run_command("reduce in --preset nowhere/set --ball ball")
      == CommandResult { exit_code: 3, stderr: "setlight: nowhere/set: no such file or folder\n" }
  })
}
