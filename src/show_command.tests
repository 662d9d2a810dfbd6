// What `show` lists, and then what it refuses.
import server/scenarios { CommandResult, read_file_bytes, run_command, write_file }
import ./main { with_tool }
import ./preset_file
import ./samples { even_picture, version_1 }

test "show lists a version 1 preset" with scenarios {
  expected = """
    source     azimuth elevation    radius sharpness        red      green       blue
    lamp 1       90.00     45.00      5.63         -        900          5          0
    lobe 1      180.00    -30.00         -      4.00        100          5          7
    total                                                  1000         10          7
    One unit is 1e-3 of a pixel value times a steradian.

    """

  with_tool(() => {
    write_file("set.light", version_1(samples.wide_lamp))
    expect run_command("show set.light") == CommandResult { stdout: expected }
  })
}

test "show checks a version 2 preset, and lists it as it would version 1" with scenarios {
  listed = """
    source     azimuth elevation    radius sharpness        red      green       blue
    lamp 1       90.00     45.00      0.70         -       9000       1300          0
    lobe 1       90.00     19.41         -      4.00       1000       1300         74
    total                                                 10000       2600         74
    One unit is 1e0 of a pixel value times a steradian.

    """

  with_tool(() => {
    write_file("set", version_1(samples.small_lamp))
    expect run_command("show set") == CommandResult { stdout: listed }
    var file = copy samples.small_lamp_file
    write_file("set", file)
    expect run_command("show set") == CommandResult { stdout: listed }
    file[preset_file.header_size + 1] = 0x60  // the lamp's azimuth
    write_file("set", file)
    expect run_command("show set") == CommandResult {
      exit_code: 1,
      stderr: "setlight: set: the preset is damaged, and doesn't match its checksum\n",
    }
  })
}

test "show refuses a missing or damaged preset" with scenarios {
  with_tool(() => {
    expect run_command("show x")
      == CommandResult { exit_code: 1, stderr: "setlight: x: no such file or folder\n" }
    write_file("x", version_1(samples.wide_lamp)[..preset_file.header_size + preset_file.lamp_size])
    expect run_command("show x") == CommandResult {
      exit_code: 1,
      stderr: "setlight: x: the preset is cut short, or has more data after its end\n",
    }
  })
}

test "show refuses a preset from reduce if a bit of its lobe's direction flips" with scenarios {
  with_tool(() => {
    write_file("in", even_picture)
    expect run_command("reduce in --preset set --ball ball").exit_code == 0
    var file = read_file_bytes("set") else panic("the preset was saved")
    file[preset_file.header_size] ^= 0x80  // half a turn
    write_file("set", file)
    expect run_command("show set") == CommandResult {
      exit_code: 1,
      stderr: "setlight: set: the preset is damaged, and doesn't match its checksum\n",
    }
  })
}
