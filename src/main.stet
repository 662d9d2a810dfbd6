// The command line and the files. The other modules only compute.
import cli
import io
import system
import ./listing
import ./preset_file

// Reduces an all-around photograph to a few lamps and a smooth glow, with the same total light.
type Command =
  | show(preset: cli.File)  // list a preset's lamps, lobes and totals

Command is cli.Cli

// Each case holds the message for the user.
type Failure = bad_input(Text) | write_failed(Text)

fn show(file: cli.File) {
  bytes = read(file)
  preset = preset_file.decode(bytes) catch e { fail Failure.bad_input("{file.text()}: {e}") }
  print(listing.text(preset))
}

fn read(file: cli.File) -> List<u8> {
  io.read(file.path()) catch e { fail Failure.bad_input(e.unquoted()) }
}

fn print(text: Str) {
  io.with_stdout(add => add(text)) catch e { fail Failure.write_failed(e.unquoted()) }
}

fn run(command: Command) {
  match command {
    :show(file) => show(file)
  }
}

fn main() -> u8 {
  command = cli.read<Command>("setlight") catch e { return cli.report(e) }
  run(command) catch failure {
    return match failure {
      :bad_input(message) => io.report(1, "setlight: {system.unquoted_line(message)}")
      :write_failed(message) => io.report(3, "setlight: {system.unquoted_line(message)}")
    }
  }

  0
}
