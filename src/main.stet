// farms sample FRAME --seed TEXT
// farms estimate FRAME --seed TEXT
// farms review FRAME --seed TEXT
//
// Estimates how many farms are in neither the land register nor the subsidy register.
import cli
import csv
import io
import printf
import ./clerks
import ./decisions { Decisions }
import ./failure { Failure }
import ./fieldwork { survey_all, survey_region }
import ./frame { Region }
import ./report
import ./rounding { Step }
import ./sample { SampleSize }
import ./sheet
import ./warnings { warnings }

// Estimates how many farms are on neither of two registers. FRAME is a CSV file of all villages,
// with the columns region and village. LAND_URL and SUBSIDY_URL say where the registers are, and
// LAND_TOKEN and SUBSIDY_TOKEN hold their tokens, if they need any.
type Command =
  // print the villages that would be surveyed
  | sample(frame: cli.File, Draw)
  // survey those villages, and print the report
  | estimate(frame: cli.File, Draw, DecisionFiles, Layout)
  // survey them, and print a sheet of pairs to decide
  | review(frame: cli.File, Draw, DecisionFiles)

data Draw {
  seed: Text,                   // the same seed always draws the same villages
  per_region: SampleSize = 10,  // how many villages to draw in each region
}

data DecisionFiles {
  decisions: List<cli.File>,  // a CSV file that says which pairs are the same, and which aren't
}

data Layout {
  doubts: Size = 10,  // how many doubtful links to list
  round: Step = 1,    // show the estimates in multiples of this
}

Command is cli.Cli
Draw is cli.Cli
DecisionFiles is cli.Cli
Layout is cli.Cli

fn read_frame(file: cli.File) -> List<Region> {
  text = io.read_text(file.path()) catch e { fail Failure.bad_input("{e}") }
  frame.parse(text) catch e { fail Failure.bad_input("{file}: {e}") }
}

fn print(text: Str) {
  io.write_stdout(text) catch e { fail Failure.output_lost("the output is incomplete: {e}") }
}

fn print_sample(regions: [Region], draw: Draw) -> u8 {
  // All commands draw from whole regions with the user's seed and size, so they get one sample.
  claim before sample.draw(villages, seed, size) {
    seed == draw.seed
      and size == draw.per_region
      and regions.any(region => region.villages == villages)
  }

  var rows = csv.Writer.for_programs(',', line_ending: :lf)
  rows.write_row(["region", "village"])
  for region in regions {
    for village in sample.draw(region.villages, draw.seed, draw.per_region) {
      rows.write_row([region.name, village])
    }
  }

  print(rows.take_text())
  0
}

fn print_estimate(regions: [Region], draw: Draw, decisions: Decisions?, layout: Layout) -> u8 {
  claim before sample.draw(villages, seed, size) {
    seed == draw.seed
      and size == draw.per_region
      and regions.any(region => region.villages == villages)
  }

  // The report is made as the user asked, and covers every region.
  claim before report.render(seed, surveys, max_doubts, has_decisions, step) {
    seed == draw.seed
      and has_decisions == (decisions is not none)
      and max_doubts == layout.doubts
      and step == layout.round
      and surveys.map(found => found.region) == regions.map(region => region.name)
  }

  claim before report.render(_, surveys, _, _, _) {
    every found in surveys {
      any survey_region(_, _, _, given, _, _) returned made {
        identical(found, made) and identical(given, decisions)
      }
    }
  }

  // It's all that is printed, so no estimate goes out without its warnings and assumptions.
  claim before io.write_stdout(printed) {
    any report.render(_, _, _, _, _) returned whole { printed == whole.bytes }
  }

  claim never uses Console.print except [io.write_stdout]
  claim if succeeds { io.write_stdout returned _ }

  // The exit code is 0 if there's nothing to warn of in any region, and otherwise 1.
  claim if succeeds {
    any report.render(_, surveys, _, _, _) returned _ {
      result == if surveys.all(found => found.is_sound()) { 0 } else { 1 }
    }
  }

  surveys = survey_all(regions, draw.seed, draw.per_region, decisions)
  has_decisions = decisions is not none
  print(report.render(draw.seed, surveys, layout.doubts, has_decisions, layout.round))

  if warnings(surveys).is_empty() { 0 } else { io.report(1, "farms: see the warnings") }
}

fn print_sheet(regions: [Region], draw: Draw, decisions: Decisions?) -> u8 {
  // The sheet is of the survey that the user asked for, and is all that goes to standard output.
  claim before survey_all(all, seed, size, given) {
    identical(all, regions)
      and seed == draw.seed
      and size == draw.per_region
      and identical(given, decisions)
  }

  claim before io.write_stdout(printed) {
    any survey_all(_, _, _, _) returned surveys { printed == sheet.render(surveys).bytes }
  }

  claim never uses Console.print except [io.write_stdout]
  claim if succeeds { io.write_stdout returned _ }

  // It exits as `estimate` would.
  claim if succeeds {
    any survey_all(_, _, _, _) returned surveys {
      result == if surveys.all(found => found.is_sound()) { 0 } else { 1 }
    }
  }

  surveys = survey_all(regions, draw.seed, draw.per_region, decisions)
  print(sheet.render(surveys))

  lines = warnings(surveys)
  for warning in lines {
    io.print_error("farms: {printf.replace_control_chars(warning)}")
  }

  if lines.is_empty() { 0 } else { 1 }
}

fn run(command: Command) -> u8 {
  match command {
    :sample(file, draw) => print_sample(read_frame(file), draw)
    :estimate(file, draw, files, layout) => {
      regions = read_frame(file)
      print_estimate(regions, draw, clerks.read_decisions(files.decisions, regions), layout)
    }
    :review(file, draw, files) => {
      regions = read_frame(file)
      print_sheet(regions, draw, clerks.read_decisions(files.decisions, regions))
    }
  }
}

fn main() -> u8 {
  command = cli.read<Command>("farms") catch e { return cli.report(e) }
  run(command) catch e {
    match e {
      :bad_input(message) => io.report(2, "farms: {message}")
      :output_lost(message) => io.report(3, "farms: {message}")
    }
  }
}
