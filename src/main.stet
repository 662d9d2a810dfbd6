// The command line and the files. The other modules only compute.
import cli
import io
import system
import ./ball
import ./listing
import ./pfm
import ./preset_file
import ./radiance
import ./reduce { Budget }
import ./sky { Sky }

// Reduces an all-around photograph to a few lamps and a smooth glow, with the same total light.
type Command =
  | reduce(picture: cli.File, Options)  // reduce a panorama (.hdr or .pfm) to a preset
  | show(preset: cli.File)              // list a preset's lamps, lobes and totals

data Options {
  preset: cli.File,      // where to write the preset
  ball: cli.File,        // where to write the test ball, as a PNG
  budget: Budget = 256,  // the most bytes that the preset may take
}

Command is cli.Cli

Options is cli.Cli {
  preset as "--preset FILE", ball as "--ball FILE", budget as "--budget BYTES"
}

// Each case holds the message for the user.
type Failure = bad_input(Text) | bad_options(Text) | write_failed(Text)

const one_output = "--preset and --ball are the same file"

// The only changes to files are the saves that `reduce_picture` makes.
claim never uses files except [files.read, io.save]
claim never uses io.save except [reduce_picture]

fn reduce_picture(picture: cli.File, options: Options) {
  // Nothing is saved to a path until it has been found not to be the picture.
  claim before io.save(path, _, _) {
    any io.is_same_file(first, second) returned false { first == picture.path() and second == path }
  }

  sky = read_sky(picture)
  refuse_same_file(picture, options.preset, "--preset would overwrite the picture")
  refuse_same_file(picture, options.ball, "--ball would overwrite the picture")
  refuse_same_file(options.preset, options.ball, one_output)
  reduction = reduce.reduce(sky, options.budget)
  file = preset_file.encode(reduction.preset)
  save(options.preset, file)

  // Two names for a new file can only be recognized now that it exists.
  refuse_same_file(options.preset, options.ball, one_output)
  save(options.ball, ball.comparison(sky, reduction.preset))

  misplaced = (100.0 * reduction.misplaced).to_fixed(1)
  print(listing.text(reduction.preset))
  print(
    "The preset takes {file.size} of {options.budget} bytes, and misplaces {misplaced}% of the light.\n"
  )
}

fn show(file: cli.File) {
  bytes = read(file)
  preset = preset_file.decode(bytes) catch e { fail Failure.bad_input("{file.text()}: {e}") }
  print(listing.text(preset))
}

fn read_sky(file: cli.File) -> Sky {
  bytes = read(file)
  if radiance.has_signature(bytes) {
    radiance.read(bytes) catch e { fail Failure.bad_input("{file.text()}: {e}") }
  } else if pfm.has_signature(bytes) {
    pfm.read(bytes) catch e { fail Failure.bad_input("{file.text()}: {e}") }
  } else {
    fail Failure.bad_input("{file.text()}: this isn't a Radiance (.hdr) or PFM picture")
  }
}

// The picture has been read by now, so a path that can't be looked up is an output's.
fn refuse_same_file(first: cli.File, second: cli.File, message: Str) {
  is_same = io.is_same_file(first.path(), second.path()) catch e {
    fail Failure.write_failed(e.unquoted())
  }

  if is_same { fail Failure.bad_options(message) }
}

fn read(file: cli.File) -> List<u8> {
  io.read(file.path()) catch e { fail Failure.bad_input(e.unquoted()) }
}

fn save(file: cli.File, bytes: [u8]) {
  io.save(file.path(), bytes) catch e { fail Failure.write_failed(e.unquoted()) }
}

fn print(text: Str) {
  io.with_stdout(add => add(text)) catch e { fail Failure.write_failed(e.unquoted()) }
}

fn run(command: Command) {
  match command {
    :reduce(picture, options) => reduce_picture(picture, options)
    :show(file) => show(file)
  }
}

fn main() -> u8 {
  command = cli.read<Command>("setlight") catch e { return cli.report(e) }
  run(command) catch failure {
    return match failure {
      :bad_input(message) => io.report(1, "setlight: {system.unquoted_line(message)}")
      :bad_options(message) => io.report(2, "setlight: {system.unquoted_line(message)}")
      :write_failed(message) => io.report(3, "setlight: {system.unquoted_line(message)}")
    }
  }

  0
}
