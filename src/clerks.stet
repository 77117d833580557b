// Reads the clerks' files of decisions, and puts them together.
import cli
import io
import ./decisions { Decisions }
import ./failure { Failure }
import ./frame { Region }

// Returns none if there are no files. Each is checked by itself before any two are compared, so
// that a file which is bad by itself is the one that's named.
pub fn read_decisions(files: [cli.File], regions: [Region]) -> Decisions? {
  // No decision of any file is lost.
  claim if succeeds {
    every file in files {
      any read_file(given, _) returned in_file {
        identical(given, file)
          and result is some(all)
          and every one in in_file.rows { decisions.is_kept(one, all.by_village) }
      }
    }
  }

  claim if succeeds and result is some(all) {
    every village, _ in all.by_village { regions.any(region => region.villages.has(village)) }
  }

  if files.is_empty() { return none }

  codes = frame.village_codes(regions)
  first = read_file(files[0], codes)
  later = files[1..].map(file => read_file(file, codes))
  prove every at in 1..files.size {
    any read_file(given, _) returned in_file {
      identical(given, files[at]) and identical(in_file, later[at - 1])
    }
  }

  decisions.joined(first, later, codes) catch e {
    fail Failure.bad_input("the files of decisions clash: {e}")
  }
}

fn read_file(file: cli.File, codes: Set<Text>) -> Decisions {
  claim if succeeds {
    any io.read_text(path, _) returned whole {
      identical(path, file.path()) and identical(result, decisions.parse(whole, codes))
    }
  }

  text = io.read_text(file.path()) catch e { fail Failure.bad_input("{e}") }
  decisions.parse(text, codes) catch e { fail Failure.bad_input("{file}: {e}") }
}
