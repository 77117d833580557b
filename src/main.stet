// farms sample FRAME --seed TEXT
//
// Estimates how many farms are in neither the land register nor the subsidy register.
import cli
import csv
import io
import ./frame { Region }
import ./sample { SampleSize }

// Estimates how many farms are on neither of two registers. FRAME is a CSV file of all villages,
// with the columns region and village.
type Command =
  | sample(frame: cli.File, Draw)  // print the villages that would be surveyed

data Draw {
  seed: Text,                   // the same seed always draws the same villages
  per_region: SampleSize = 10,  // how many villages to draw in each region
}

Command is cli.Cli
Draw is cli.Cli

// The ways that a run can fail. Each one holds the message for the user.
type Failure = bad_input(LogLine) | output_lost(LogLine)

fn read_frame(file: cli.File) -> List<Region> {
  text = io.read_text(file.path()) catch e { fail Failure.bad_input("{e}") }
  frame.parse(text) catch e { fail Failure.bad_input("{file}: {e}") }
}

fn print(text: Str) {
  io.write_stdout(text) catch e { fail Failure.output_lost("the output is incomplete: {e}") }
}

fn print_sample(regions: [Region], draw: Draw) -> u8 {
  var rows = csv.Writer.for_programs(',', line_ending: :lf)
  rows.write_row(["region", "village"])
  for region in regions {
    for village in sample.draw(region.villages, draw.seed, draw.per_region) {
      rows.write_row([region.name, village])
    }
  }

  print(rows.take_text())
  0
}

fn run(command: Command) -> u8 {
  match command {
    :sample(file, draw) => print_sample(read_frame(file), draw)
  }
}

fn main() -> u8 {
  command = cli.read<Command>("farms") catch e { return cli.report(e) }
  run(command) catch failure {
    match failure {
      :bad_input(message) => io.report(2, "farms: {message}")
      :output_lost(message) => io.report(3, "farms: {message}")
    }
  }
}
