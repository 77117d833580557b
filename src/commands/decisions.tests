// The option `--decisions`: first the files that are accepted, and then those that are refused.
import server/scenarios { CommandResult, Peers, checkpoint, run_command, write_file }
import ../examples { rows_for }
import ../main {
  Registers, decisions_header, estimate_command, review_command, with_settings, with_tool,
}

with scenarios
with Peers = Registers {}

test "estimate follows each village's own decisions" {
  with_tool(() => {
    rows = "N2,L0,S17,same\nN2,L1,S16,same\nS1,L4,S4,different\n"
    write_file("answers.csv", decisions_header + rows)
    run = run_command("{estimate_command} --decisions answers.csv")
    expect run.exit_code == 0 and run.stderr == ""
    expect rows_for("North", run.stdout)
      == ["North 4 2 2 20 6 8 34", "North 68 5 73 6", "North 2 0"]
    expect rows_for("South", run.stdout) == ["South 1 1 1 8 5 6 19", "South 19 3 22 3", "South 0 1"]
  })
}

test "a file with no decisions only adds its section" {
  with_tool(() => {
    write_file("answers.csv", decisions_header)
    section =
      "DECISIONS\nRegion  Same  Different\nNorth      0          0\nSouth      0          0\n"
    expect run_command("{estimate_command} --decisions answers.csv").stdout
      == run_command(estimate_command).stdout.replace("DOUBTFUL", "{section}\nDOUBTFUL")
  })
}

test "a decision that can't be applied is warned of, and changes no figure" {
  (village, land, reason) =
    each(("N1", "L5", "the village wasn't drawn"), ("N2", "L99", "the land holding wasn't read"))
  with_tool(() => {
    write_file("answers.csv", "{decisions_header}{village},{land},S4,same\n")
    run = run_command("{estimate_command} --decisions answers.csv")
    expect run.exit_code == 1 and run.stderr == "farms: see the warnings\n"
    expect rows_for("North", run.stdout)
      == ["North 4 2 2 18 8 10 36", "North 72 8 80 4", "North 0 0"]
    expect rows_for("- ", run.stdout) == [
      "- The decision on {land} and S4 of village {village} in North changes nothing ({reason}).",
    ]
  })
}

// Writes these files, and gives each to the command as one of decisions.
fn run_with_files(command: Str, files: [(Text, Text)]) -> CommandResult {
  for (name, text) in files { write_file(name, text) }
  run_command(command + files.map(((name, _)) => " --decisions {name}").join(""))
}

test "two clerks' files are both followed" {
  with_tool(() => {
    write_file("a.csv", "{decisions_header}N2,L4,S4,different\n")
    write_file("b.csv", "{decisions_header}S1,L4,S4,different\n")
    run = run_command("{estimate_command} --decisions a.csv --decisions b.csv")
    expect run.exit_code == 0 and run.stderr == ""
    expect rows_for("North", run.stdout)[2] == "North 0 1"
    expect rows_for("South", run.stdout)[2] == "South 0 1"
  })
}

test "each file has its own header, and a file or a decision may be repeated" {
  east = "{decisions_header}N1,L1,S1,same\nN1,L1,S2,different"
  west = "\u{feff}clerk,decision,subsidy_id,land_id,village\r\nb,SAME,S1,L1,N1\r\n"
    + "b,same,S2,L1,N2\r\nb,,S3,L1,N1\r\n"
  files: List<(Text, Text)> = [
    ("east.csv", east),
    ("west.csv", west),
    ("east.csv", east),
    ("hill.csv", decisions_header),
  ]
  with_settings([], () => {
    expect run_with_files(estimate_command, files)
      == CommandResult { exit_code: 2, stderr: "farms: LAND_URL isn't set\n" }
  })
}

test "an id may be a space, and a column of notes may be repeated" {
  text = "note,village,land_id,subsidy_id,decision,note\na,N1, ,S1,same,b\n"
  with_settings([], () => {
    expect run_with_files(estimate_command, [("answers.csv", text)])
      == CommandResult { exit_code: 2, stderr: "farms: LAND_URL isn't set\n" }
  })
}

// A clerk's answer. N1 isn't drawn, N2 and S1 are, and the subsidy register has no holding S3.
type Answered = Text where it is "N1" | "N2" | "S1"
type Number = u8 where 3 <= it <= 5
type Clerk = u8 where it < 3
data Answer { clerk: Clerk, village: Answered, land: Number, subsidy: Number, is_same: Bool }
type Answers = List<Answer> where it.size <= 6

fn file_of(answers: [Answer]) -> Text {
  decisions_header
    + answers
      .map(one => {
        "{one.village},L{one.land},S{one.subsidy},{if one.is_same { "same" } else { "different" }}\n"
      })
      .join("")
}

test "however the decisions are dealt to files, they're followed, warned of or refused as in one" (
  answers: Answers,
  is_review: Bool,
) {
  command = if is_review { review_command } else { estimate_command }
  files = List.filled_by(3, clerk => {
    ("clerk{clerk}.csv", file_of(answers.filter(one => one.clerk == clerk)))
  })

  with_tool(() => {
    apart = run_with_files(command, files)
    joined = run_with_files(command, [("all.csv", file_of(answers.sorted_by(one => one.clerk)))])
    expect apart.exit_code == joined.exit_code and apart.stdout == joined.stdout
    if joined.exit_code != 2 { expect apart.stderr == joined.stderr }
  })
}

const good_file = "{decisions_header}N2,L2,S2,same\n"

// Each file's text, and why it's refused.
const bad_files: List<(Text, Text)> = [
  ("village,land_id,decision\nN1,L1,same\n", "it has no column subsidy_id"),
  (
    "{decisions_header}N1,L1,S1,same\nN1,L2,S2\n",
    `"a row has a different number of cells than the header, on line 3"`,
  ),
  ("{decisions_header}N1,,S1,same\n", "line 2: land_id is empty"),
  (
    "{decisions_header}N1,L1,S1,same\nN1,L2,S2,maybe\n",
    "line 3: maybe is neither same nor different",
  ),
  ("{decisions_header}N1,L1,S1,same\nN9,L1,S1,different\n", "the village N9 isn't in the frame"),
  (
    "{decisions_header}N1,L14,S41,same\nN2,L2,S2,same\n N1\u{200b},L14,S41,Different\n",
    "in village N1, L14 and S41 are both same and different",
  ),
  (
    "{decisions_header}N1,L17,S1,same\nN1,L17,S2,SAME\n",
    "in village N1, the land holding L17 is the same as two others",
  ),
  (
    "{decisions_header}N2,L1,S23,same\nN1,L1,S1,same\nN2,L2,S23,same\n",
    "in village N2, the subsidy holding S23 is the same as two others",
  ),
]

test "a file that's bad by itself is refused by name before the settings, wherever it stands" {
  (text, message) = bad_files[each(0..bad_files.size)]
  var files: List<(Text, Text)> = if each(false, true) {
    [("east.csv", good_file), ("west.csv", good_file)]
  } else {
    []
  }

  files.insert(each(0..=files.size), ("hill.csv", text))
  with_settings([], () => {
    expect run_with_files(each(estimate_command, review_command), files)
      == CommandResult { exit_code: 2, stderr: "farms: hill.csv: {message}\n" }
  })
}

test "decisions that can't be read are refused after the frame, and before any call" {
  with_tool(() => {
    write_file("latin.csv", concat([decisions_header, "N2,L", [0xe9], ",S1,same\n"]))
    since = checkpoint()
    file = each("missing.csv", "latin.csv")
    run = run_command("{each(estimate_command, review_command)} --decisions {file}")
    expect run.exit_code == 2 and run.stdout == "" and run.stderr.contains(file)
    expect since.outgoing_calls("").is_empty()
    expect run_command("estimate none.csv --seed 1 --decisions {file}").stderr.contains("none.csv")
  })
}

test "a missing file is refused by name, even before a good one" {
  with_settings([], () => {
    command = "{each(estimate_command, review_command)} --decisions east.csv"
    run = run_with_files(command, [("west.csv", good_file)])
    expect run.exit_code == 2 and run.stdout == "" and run.stderr.contains("east.csv")
  })
}

test "decisions that clash across files are refused" {
  (first, last, message) = each(
    (
      "N1,L14,S41,same\n",
      "decision,subsidy_id,land_id,village\nDifferent,S41,L14,N1\n",
      "L14 and S41 are both same and different",
    ),
    (
      "N1,L17,S1,same\n",
      "{decisions_header}N1,L17,S2,same\n",
      "the land holding L17 is the same as two others",
    ),
  )
  var files: List<(Text, Text)> = [("east.csv", decisions_header + first), ("hill.csv", last)]
  if each(false, true) { files.insert(1, ("west.csv", good_file)) }
  with_settings([], () => {
    expect run_with_files(each(estimate_command, review_command), files) == CommandResult {
      exit_code: 2,
      stderr: "farms: the files of decisions clash: in village N1, {message}\n",
    }
  })
}

test "of several clashes across files, the one in the earliest row is named" {
  east = "{decisions_header}N1,L1,S1,same\nN2,L2,S2,same\n"
  west = "{decisions_header}N1,L3,S3,same\nN2,L2,S2,different\nN1,L1,S1,different\n"
  with_settings([], () => {
    expect run_with_files(estimate_command, [("east.csv", east), ("west.csv", west)]).stderr
      == "farms: the files of decisions clash: in village N2, L2 and S2 are both same and different\n"
  })
}

test "a file that's bad by itself is named ahead of a clash between earlier ones" {
  files: List<(Text, Text)> = [
    ("east.csv", "{decisions_header}N1,L1,S1,same\n"),
    ("west.csv", "{decisions_header}N1,L1,S1,different\n"),
    ("hill.csv", "{decisions_header}N2,L2,S2,same\nN2,L2,S3,same\n"),
  ]
  with_settings([], () => {
    expect run_with_files(estimate_command, files) == CommandResult {
      exit_code: 2,
      stderr: "farms: hill.csv: in village N2, the land holding L2 is the same as two others\n",
    }
  })
}
