// These tests run the real main on a simulated machine.
import server/scenarios { CommandResult, run_command, write_file }

fn with_tool(scene: fn()) { scenarios.run(main, autostart: false, scene) }

// Totals of 1,000, 10 and 7 units, a lamp and a lobe.
const handmade_preset: List<u8> = concat([
  ['S', 'L', 1, 253, 232, 3, 0, 0, 10, 0, 0, 0, 7, 0, 0, 0, 1, 1],
  [0, 0x40, 0, 0x40, 0xff, 0x0f, 3, 0, 1, 0, 0, 0],
  [128, 170, 64, 1, 0, 1, 0, 9, 0],
])

test "show lists a preset" with scenarios {
  expected = """
    source     azimuth elevation    radius sharpness        red      green       blue
    lamp 1       90.00     45.00      5.63         -        900          5          0
    lobe 1      180.00    -30.00         -      4.00        100          5          7
    total                                                  1000         10          7
    One unit is 1e-3 of a pixel value times a steradian.

    """

  with_tool(() => {
    write_file("set.light", handmade_preset)
    expect run_command("show set.light") == CommandResult { stdout: expected }
  })
}

test "show refuses a missing or damaged preset" with scenarios {
  with_tool(() => {
    expect run_command("show x")
      == CommandResult { exit_code: 1, stderr: "setlight: x: no such file or folder\n" }
    write_file("x", handmade_preset[..30])
    expect run_command("show x") == CommandResult {
      exit_code: 1,
      stderr: "setlight: x: the preset is cut short, or has more data after its end\n",
    }
  })
}
