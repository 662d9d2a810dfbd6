// What `reduce` writes and prints, and then what it refuses.
import server/scenarios { CommandResult, read_file_bytes, run_command, write_file }
import ./main { with_tool }
import ./samples { even_picture }

test "reduce writes a preset with the picture's totals" with scenarios {
  listed = """
    source     azimuth elevation    radius sharpness        red      green       blue
    lobe 1      180.00     -0.35         -      0.00  125663706   62831853          0
    total                                             125663706   62831853          0
    One unit is 1e-7 of a pixel value times a steradian.

    """

  with_tool(() => {
    write_file("in", even_picture)
    summary = "The preset takes 31 of 256 bytes, and misplaces 0.0% of the light.\n"
    expect run_command("reduce in --preset set --ball ball")
      == CommandResult { stdout: listed + summary }
    expect read_file_bytes("set")?.size == 31
    expect read_file_bytes("ball") is some([0x89, 'P', 'N', 'G', ..])
    expect run_command("show set") == CommandResult { stdout: listed }
  })
}

test "a black picture's preset has no sources" with scenarios {
  listed = """
    source     azimuth elevation    radius sharpness        red      green       blue
    total                                                     0          0          0
    One unit is 1e0 of a pixel value times a steradian.
    The preset takes 22 of 256 bytes, and misplaces 0.0% of the light.

    """

  with_tool(() => {
    write_file("in", concat(["Pf\n2 1\n-1.0\n", List.filled(8, u8(0))]))
    expect run_command("reduce in --preset set --ball ball") == CommandResult { stdout: listed }
    expect read_file_bytes("set")?.size == 22
  })
}

test "a lamp on the seam of a dark picture is one lamp, and needs no lobe" with scenarios {
  var picture = concat(["Pf\n64 32\n1.0\n"])
  for row in 0..32 {
    for column in 0..64 {
      is_lit = (row is 15 | 16) and (column is 0 | 63)
      picture.put_be32(F32(if is_lit { 200.188232421875 } else { 0.0 }).bits())
    }
  }

  listed = """
    source     azimuth elevation    radius sharpness        red      green       blue
    lamp 1        0.00      0.00      5.63         -  770549350  770549350  770549350
    total                                             770549350  770549350  770549350
    One unit is 1e-8 of a pixel value times a steradian.
    The preset takes 34 of 43 bytes, and misplaces 0.0% of the light.

    """

  with_tool(() => {
    write_file("in", picture)
    expect run_command("reduce in --preset set --ball ball --budget 43")
      == CommandResult { stdout: listed }
  })
}

test "a Radiance picture's EXPOSURE is ignored" with scenarios {
  header = "#?RADIANCE\r\nFORMAT=32-bit_rle_rgbe\r\nEXPOSURE=4\r\n\r\n-Y 1 +X 1\r\n"
  listed = """
    source     azimuth elevation    radius sharpness        red      green       blue
    lobe 1      180.00     -0.35         -      0.00  235619449  157079633   78539816
    total                                             235619449  157079633   78539816
    One unit is 1e-8 of a pixel value times a steradian.
    The preset takes 31 of 256 bytes, and misplaces 0.0% of the light.

    """

  with_tool(() => {
    write_file("in", concat([header, [96, 64, 32, 127]]))
    expect run_command("reduce in --preset set --ball ball") == CommandResult { stdout: listed }
  })
}

test "a PFM header may have CR LF line ends" with scenarios {
  listed = """
    source     azimuth elevation    radius sharpness        red      green       blue
    lobe 1      180.00     -0.35         -      0.00  151782042  151782042  151782042
    total                                             151782042  151782042  151782042
    One unit is 1e-6 of a pixel value times a steradian.

    """

  with_tool(() => {
    write_file("in", "Pf\r\n1 1\r\n-1.0\r\nAAAA")
    summary = "The preset takes 31 of 31 bytes, and misplaces 0.0% of the light.\n"
    expect run_command("reduce in --preset set --ball ball --budget 31")
      == CommandResult { stdout: listed + summary }
    expect run_command("show set") == CommandResult { stdout: listed }
  })
}

test "a picture gives the same preset with CR LF in its header as with LF" with scenarios {
  (header, pixels) = each(
    ("Pf\n2 1\n-1.0\n", "\nAAABBBB"),
    ("#?RADIANCE\nFORMAT=32-bit_rle_rgbe\n\n-Y 1 +X 2\n", "\n\nAzBBBy"),
  )

  with_tool(() => {
    write_file("unix", header + pixels)
    write_file("windows", header.replace("\n", "\r\n") + pixels)
    for name in ["unix", "windows"] {
      expect run_command("reduce {name} --preset {name}.light --ball ball --budget 31").stderr == ""
    }

    expect read_file_bytes("windows.light") is some(file) and read_file_bytes("unix.light") == file
  })
}

test "a picture that can't be used is refused, and nothing is written" with scenarios {
  (contents, reason) = each(
    ("GIF89a", "this isn't a Radiance (.hdr) or PFM picture"),
    ("#?RADIANCE\n\n-Y 1 +X 1\nab", "the picture is cut short"),
    ("Pf\r\n1 1\r\n-1.0\r\nAAA", "the picture is cut short"),
    ("Pf 1 1 1 \u{e9}ab", "the pixel at x=0, y=0 is negative, infinite or not a number"),
  )

  with_tool(() => {
    write_file("in", contents)
    expect run_command("reduce in --preset set --ball ball")
      == CommandResult { exit_code: 1, stderr: "setlight: in: {reason}\n" }
    expect read_file_bytes("set") is none and read_file_bytes("ball") is none
  })
}

test "a budget that's too small is refused" with scenarios {
  with_tool(() => {
    refused = run_command("reduce in --preset set --ball ball --budget 30")
    expect refused.exit_code == 2 and refused.stderr.contains("has to be at least 31")
  })
}

test "the picture is never overwritten" with scenarios {
  with_tool(() => {
    write_file("in", even_picture)
    expect run_command("reduce in --preset ./in --ball ball")
      == CommandResult { exit_code: 2, stderr: "setlight: --preset would overwrite the picture\n" }
    expect run_command("reduce in --preset set --ball ./in")
      == CommandResult { exit_code: 2, stderr: "setlight: --ball would overwrite the picture\n" }
    expect read_file_bytes("in") == even_picture
    expect read_file_bytes("set") is none and read_file_bytes("ball") is none
  })
}

test "the ball never overwrites the preset" with scenarios {
  with_tool(() => {
    write_file("in", even_picture)
    expect run_command("reduce in --preset set --ball ./set")
      == CommandResult { exit_code: 2, stderr: "setlight: --preset and --ball are the same file\n" }
    expect run_command("show set").exit_code == 0
  })
}

test "an output that can't be written is reported" with scenarios {
  with_tool(() => {
    write_file("in", even_picture)
    expect run_command("reduce in --preset nowhere/set --ball ball")
      == CommandResult { exit_code: 3, stderr: "setlight: nowhere/set: no such file or folder\n" }
  })
}
