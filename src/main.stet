// The command line and the files. The other modules only compute.
import cli
import io
import system
import ./ball
import ./budget { Budget }
import ./listing
import ./peak { Peak }
import ./pfm
import ./preset { Preset }
import ./preset_file
import ./radiance
import ./reduce
import ./rig
import ./sky { Sky }
import ./stage
import ./wall { Width }

// Reduces an all-around photograph to a few lamps and a smooth glow, with the same total light.
type Command =
  | reduce(picture: cli.File, Options)       // reduce a panorama (.hdr or .pfm) to a preset
  | show(preset: cli.File)                   // list a preset's lamps, lobes and totals
  | recall(preset: cli.File, RecallOptions)  // divide a preset between an LED wall and fixtures

data Options {
  preset: cli.File,      // where to write the preset
  ball: cli.File,        // where to write the test ball, as a PNG
  budget: Budget = 256,  // the most bytes that the preset may take
}

data RecallOptions {
  wall: cli.File,       // where to write the wall's picture, as a PFM
  rig: cli.File?,       // the fixtures, a line for each: name azimuth elevation reach maximum
  turn: Turn = 0.0,     // degrees to add to every azimuth
  width: Width = 1024,  // the width of the wall's picture
  peak: Peak?,          // the brightest pixel value that the wall's panels can show
}

type Turn = F64 where -360.0 <= it <= 360.0, "has to be from -360 to 360"

Command is cli.Cli

Options is cli.Cli {
  preset as "--preset FILE", ball as "--ball FILE", budget as "--budget BYTES"
}

RecallOptions is cli.Cli {
  wall as "--wall FILE",
  rig as "--rig FILE",
  turn as "--turn DEGREES",
  width as "--width PIXELS",
  peak as "--peak VALUE"
}

// Each case holds the message for the user.
type Failure = bad_input(Text) | bad_options(Text) | write_failed(Text)

fn bad_file(file: cli.File, reason: Str) -> Failure { :bad_input("{file.text()}: {reason}") }

const one_output = "--preset and --ball are the same file"

// The only changes to files are the saves that `reduce_picture` and `recall_preset` make.
claim never uses files except [files.read, io.save]
claim never uses io.save except [reduce_picture, recall_preset]

fn reduce_picture(picture: cli.File, options: Options) {
  // Nothing is saved to a path until it has been found not to be the picture.
  claim before io.save(path, _, _) {
    any io.is_same_file(first, second) returned false { first == picture.path() and second == path }
  }

  sky = read_sky(picture)
  refuse_same_file(picture, options.preset, "--preset would overwrite the picture")
  refuse_same_file(picture, options.ball, "--ball would overwrite the picture")
  refuse_same_file(options.preset, options.ball, one_output)
  reduction = reduce.reduce(sky, options.budget)
  file = preset_file.encode(reduction.preset)
  save(options.preset, file)

  // Two names for a new file can only be recognized now that it exists.
  refuse_same_file(options.preset, options.ball, one_output)
  save(options.ball, ball.comparison(sky, reduction.preset))

  misplaced = (100.0 * reduction.misplaced).to_fixed(1)
  print(listing.text(reduction.preset))
  print(
    "The preset takes {file.size} of {options.budget} bytes, and misplaces {misplaced}% of the light.\n"
  )
}

fn show(file: cli.File) { print(listing.text(decode(file, read(file)))) }

fn recall_preset(file: cli.File, options: RecallOptions) {
  // Nothing is saved to a path until it has been found to be neither the preset nor the rig.
  claim before io.save(path, _, _) {
    any io.is_same_file(first, second) returned false { first == file.path() and second == path }
  }

  claim before io.save(path, _, _) {
    if options.rig is some(rig_file) {
      any io.is_same_file(first, second) returned false {
        first == rig_file.path() and second == path
      }
    }
  }

  // No wall is saved with a value over the peak.
  claim before io.save(_, bytes, _) {
    if options.peak is some(panels) { pfm.is_within(bytes, panels.limit()) }
  }

  // A refusal lists nothing and writes nothing.
  claim if fails Failure.bad_input(_) | Failure.bad_options(_) {
    io.save never called and print never called
  }

  preset_bytes = read(file)
  var rig_bytes = List<u8>()
  if options.rig is some(rig_file) {
    rig_bytes = read(rig_file)
    refuse_same_file(rig_file, options.wall, "--wall would overwrite the rig")
  }

  refuse_same_file(file, options.wall, "--wall would overwrite the preset")
  preset = decode(file, preset_bytes)
  var fixtures = List<rig.Fixture>()
  if options.rig is some(rig_file) {
    fixtures = rig.parse(rig_bytes) catch e { fail bad_file(rig_file, "{e}") }
  }

  turn = options.turn.floor_mod(360.0).to_radians()
  plan = stage.plan(preset, fixtures, turn)
  picture = wall.picture(plan, options.width, options.peak) catch e { fail bad_file(file, "{e}") }

  save(options.wall, picture)
  print(listing.plan_text(plan))
}

fn decode(file: cli.File, bytes: [u8]) -> Preset {
  preset_file.decode(bytes) catch e { fail bad_file(file, "{e}") }
}

fn read_sky(file: cli.File) -> Sky {
  bytes = read(file)
  if radiance.has_signature(bytes) {
    radiance.read(bytes) catch e { fail bad_file(file, "{e}") }
  } else if pfm.has_signature(bytes) {
    pfm.read(bytes) catch e { fail bad_file(file, "{e}") }
  } else {
    fail bad_file(file, "this isn't a Radiance (.hdr) or PFM picture")
  }
}

// The inputs have been read by now, so a path that can't be looked up is an output's.
fn refuse_same_file(first: cli.File, second: cli.File, message: Str) {
  is_same = io.is_same_file(first.path(), second.path()) catch e {
    fail Failure.write_failed(e.unquoted())
  }

  if is_same { fail Failure.bad_options(message) }
}

fn read(file: cli.File) -> List<u8> {
  io.read(file.path()) catch e { fail Failure.bad_input(e.unquoted()) }
}

fn save(file: cli.File, bytes: [u8]) {
  io.save(file.path(), bytes) catch e { fail Failure.write_failed(e.unquoted()) }
}

fn print(text: Str) {
  io.with_stdout(add => add(text)) catch e { fail Failure.write_failed(e.unquoted()) }
}

fn run(command: Command) {
  match command {
    :reduce(picture, options) => reduce_picture(picture, options)
    :show(file) => show(file)
    :recall(file, options) => recall_preset(file, options)
  }
}

fn main() -> u8 {
  command = cli.read<Command>("setlight") catch e { return cli.report(e) }
  run(command) catch failure {
    return match failure {
      :bad_input(message) => io.report(1, "setlight: {system.unquoted_line(message)}")
      :bad_options(message) => io.report(2, "setlight: {system.unquoted_line(message)}")
      :write_failed(message) => io.report(3, "setlight: {system.unquoted_line(message)}")
    }
  }

  0
}
