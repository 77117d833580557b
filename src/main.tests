// These tests run the real main against two fake registers, on a simulated network and clock.
import csv
import json
import server/scenarios {
  Behavior, CommandResult, FakeResponse, PeerRequest, Peers, checkpoint, peer_address, run_command,
  set_peer, set_peer_behavior, start_command, wait, write_file,
}
import ./examples { entries, farms, rows_for }
import ./holding { Holding }
import ./listing { Page }

with scenarios

const frame_csv = "region,village\nNorth,N1\nNorth,N2\nNorth,N3\nNorth,N4\nSouth,S1\n"
const estimate_command = "estimate frame.csv --seed 2027 --per-region 2"
const review_command = "review frame.csv --seed 2027 --per-region 2"

// In each village, 9 farms are on both lists, 4 only have land and 5 only have a subsidy. Each list
// takes two pages.
shared type Registers {
  cut_short: Text = "",       // This village's subsidy list loses its last holding.
  has_tenants: Bool = false,  // The subsidies go to other people, so every link is weak.
  land_token: Text? = none,
  subsidy_token: Text? = "subsidy-placeholder",
  pages: Map<(Text, Text), Text> = Map(),  // in place of a register's usual list of a village
}

Registers is Peers {
  fn respond(edit self, request: PeerRequest) -> FakeResponse {
    expect request.route == ["GET", "holdings"]
    village = request.query.get("village") else return FakeResponse { status: 400 }
    expect village is "N2" | "N4" | "S1"  // Only the sample is ever asked for.

    is_land = request.peer == "land"
    token = if is_land { @land_token } else { @subsidy_token }
    expect request.header("authorization") == token.map(text => "Bearer {text}")
    if @pages.get((request.peer, village)) is some(body) { return FakeResponse { body } }

    var all = if is_land { farms("L", 0, 13) } else { farms("S", 4, 18) }
    if @has_tenants and not is_land {
      for edit holding in all { holding.holder = "Boris Iliev" }
    }

    end = if not is_land and village == @cut_short { all.size - 1 } else { all.size }
    page = if request.query.has("cursor") {
      Page { village, total: all.size, entries: entries(all[10..end]) }
    } else {
      Page { village, total: all.size, entries: entries(all[..10]), next: "10" }
    }

    FakeResponse { body: json.encode(page) }
  }
}

with Peers = Registers {}

fn with_tool(scene: fn()) {
  var settings: List<Text> = [
    "LAND_URL={peer_address("land")}",
    "SUBSIDY_URL={peer_address("subsidy")}",
  ]
  if Peers.land_token is some(token) { settings.push("LAND_TOKEN={token}") }
  if Peers.subsidy_token is some(token) { settings.push("SUBSIDY_TOKEN={token}") }
  with_settings(settings.map(setting => setting[..]), scene)
}

fn with_settings(settings: [Str], scene: fn()) {
  files: [(Str, [u8])] = [("frame.csv", frame_csv)]
  scenarios.run(main, autostart: false, settings: settings, files: files, scene)
}

fn only_page(village: Str, holdings: [Holding]) -> Text {
  json.encode(Page { village, total: holdings.size, entries: entries(holdings) })
}

test "sample prints the draw, and takes all of a small region" {
  with_tool(() => {
    expect run_command("sample frame.csv --seed 2027 --per-region 2")
      == CommandResult { stdout: "region,village\nNorth,N2\nNorth,N4\nSouth,S1\n" }
  })
}

test "ten villages are drawn unless another number is asked for" {
  with_tool(() => {
    write_file("large.csv", "region,village\n" + List.filled_by(11, i => "North,N{i}\n").join(""))
    expect rows_for("North", run_command("sample large.csv --seed 1").stdout).size == 10
  })
}

test "sample prints names and codes as the frame spells them, in order" {
  (text, printed) = each(
    (
      "region,village\n" + List.filled_by(12, i => "North,N{12 - i}\n").join("") + "East,E1\n",
      "East,E1\n" + [10, 12, 2, 3, 4, 5, 6, 7, 8, 9].map(number => "North,N{number}\n").join(""),
    ),
    (
      "village,name,region\nV1,Ash,north\n007,Elm,\"North, East\"\n7,Oak,\"North, East\"\n"
        + "=V2,Fir,North\n",
      "North,=V2\n\"North, East\",007\n\"North, East\",7\nnorth,V1\n",
    ),
  )
  with_settings([], () => {
    write_file("odd.csv", text)
    expect run_command("sample odd.csv --seed 2027")
      == CommandResult { stdout: "region,village\n{printed}" }
  })
}

test "a frame's row of empty cells is skipped, and a header in another case is a village" {
  with_settings([], () => {
    write_file("odd.csv", "region,village\nNorth,N1\n,\n\nRegion,Village\n")
    expect run_command("sample odd.csv --seed 2027")
      == CommandResult { stdout: "region,village\nNorth,N1\nRegion,Village\n" }
  })
}

test "a frame is refused if two of its other columns have the same name" {
  with_settings([], () => {
    write_file("odd.csv", "region,village,note,note\nNorth,N1,a,b\n")
    run = run_command("sample odd.csv --seed 2027")
    expect run.exit_code == 2 and run.stdout == "" and run.stderr.contains("same name")
  })
}

test "a bad frame or command line exits with 2" {
  with_tool(() => {
    write_file("twice.csv", "region,village\nNorth,N1\nSouth,N1\n")
    expect run_command("sample twice.csv --seed 1") == CommandResult {
      exit_code: 2,
      stderr: "farms: twice.csv: the village N1 is listed twice\n",
    }

    write_file("empty.csv", "region,village\n")
    expect run_command("estimate empty.csv --seed 1")
      == CommandResult { exit_code: 2, stderr: "farms: empty.csv: it lists no villages\n" }

    expect run_command("{estimate_command} --doubts -1").exit_code == 2
    expect run_command("sample missing.csv --seed 1").exit_code == 2
    expect run_command("sample frame.csv").exit_code == 2
    expect run_command("sample frame.csv --seed 1 --per-region 0").exit_code == 2
  })
}

test "an invisible character gets no repeated or blank village past the checks" {
  (row, word) = each(("South,N1\u{200b}", "twice"), ("North,\u{2060} \u{200b}", "blank"))
  with_tool(() => {
    write_file("odd.csv", "region,village\nNorth,N1\n{row}\n")
    run = run_command("sample odd.csv --seed 2027")
    expect run.exit_code == 2 and run.stdout == "" and run.stderr.contains(word)
  })
}

test "both commands refuse a frame whose header is repeated" {
  command = each("sample", "estimate")
  text = each(
    "region,village\nNorth,N1\nregion,village\nSouth,S1\n",
    "region,village\nNorth,N1\nvillage, region\nS1,South\n",
    "\u{feff}region,village\r\nNorth,N1\r\n\u{feff}region,village\r\nSouth,S1\r\n"
      + "\u{feff}region,village\r\nWest,W1\r\n",
  )
  with_settings([], () => {
    write_file("joined.csv", text)
    expect run_command("{command} joined.csv --seed 2027") == CommandResult {
      exit_code: 2,
      stderr: "farms: joined.csv: its header is repeated as a row\n",
    }
  })
}

test "a region may be called region, and a village village" {
  with_tool(() => {
    write_file("odd.csv", "region,village\nregion,R1\nNorth,village\n")
    expect run_command("sample odd.csv --seed 2027")
      == CommandResult { stdout: "region,village\nNorth,village\nregion,R1\n" }
  })
}

test "a register's address has to be set" {
  scenarios.run(main, autostart: false, files: [("frame.csv", frame_csv)], () => {
    expect run_command(estimate_command)
      == CommandResult { exit_code: 2, stderr: "farms: LAND_URL isn't set\n" }
  })
}

test "the subsidy register's address has to be set too" {
  with_settings(["LAND_URL={peer_address("land")}"], () => {
    expect run_command(estimate_command)
      == CommandResult { exit_code: 2, stderr: "farms: SUBSIDY_URL isn't set\n" }
  })
}

const same_address = CommandResult {
  exit_code: 2,
  stderr: "farms: LAND_URL and SUBSIDY_URL are the same address\n",
}

test "one address for both registers is refused before any call" {
  with_settings(["LAND_URL={peer_address("land")}", "SUBSIDY_URL={peer_address("land")}"], () => {
    since = checkpoint()
    expect run_command(estimate_command) == same_address and since.outgoing_calls("").is_empty()
  })
}

// Each row is one address, in all the ways that it's written.
const addresses: List<List<Text>> = [
  ["https://farms.example", "https://farms.example/", "https://FARMS.example:443"],
  ["https://farms.example:8443"],
  ["https://other.example"],
  ["http://farms.example", "http://farms.example:80/"],
  ["https://farms.example/a", "https://farms.example/a/", "https://farms.example/a//"],
  ["https://farms.example/A"],
  ["https://farms.example/a/b"],
  ["https://farms.example/a?r=1", "https://farms.example/a/?r=1", "https://farms.example/a?r=1/"],
  ["https://farms.example/a?r=2"],
]

test "two addresses are refused just if they're one, however they're written" {
  (one, other) = (each(0..addresses.size), each(0..addresses.size))
  land = addresses[one][each(0..addresses[one].size)]
  subsidy = addresses[other][each(0..addresses[other].size)]
  with_settings(["LAND_URL={land}", "SUBSIDY_URL={subsidy}"], () => {
    run = run_command(estimate_command)
    if one == other { expect run == same_address } else { expect run.exit_code == 1 }
  })
}

test "one address is refused whatever the tokens are, and sample doesn't mind it" {
  url = each(peer_address("land"), "http://register.example")  // The second can't have a token.
  tokens = ["", "one", "another", "Bearer malformed"]
  var settings: List<Text> = ["LAND_URL={url}", "SUBSIDY_URL={url}/"]
  for name in ["LAND_TOKEN", "SUBSIDY_TOKEN"] {
    token = tokens[each(0..tokens.size)]
    if not token.is_empty() { settings.push("{name}={token}") }
  }

  with_settings(settings.map(setting => setting[..]), () => {
    since = checkpoint()
    expect run_command(estimate_command) == same_address and since.outgoing_calls("").is_empty()
    expect run_command("sample frame.csv --seed 1").exit_code == 0
  })
}

test "each register gets its own token, whether or not the other has one" {
  Peers.land_token = if each(true, false) { "land-placeholder" } else { none }
  Peers.subsidy_token = if each(true, false) { "subsidy-placeholder" } else { none }
  with_tool(() => {
    since = checkpoint()
    expect run_command(estimate_command).exit_code == 0
    expect since.outgoing_calls("GET /holdings").size == 12  // The fake checks the token of each.
  })
}

test "a token isn't sent to another machine over plain http, or printed" {
  (plain, other) = each(("LAND", "SUBSIDY"), ("SUBSIDY", "LAND"))
  settings: [Str] = [
    "{plain}_URL=http://register.example",
    "{plain}_TOKEN=placeholder",
    "{other}_URL={peer_address("other")}",
  ]
  with_settings(settings, () => {
    since = checkpoint()
    run = run_command(estimate_command)
    expect run.exit_code == 2 and run.stdout == "" and run.stderr.contains("{plain}_TOKEN")
    expect not run.stderr.contains("placeholder") and since.outgoing_calls("").is_empty()
  })
}

test "a register that takes over 30 s to answer is given up on" {
  (delay, exit_code) = each((29s, 0), (31s, 1))
  with_tool(() => {
    set_peer("land", :slow(delay))
    expect run_command(estimate_command).exit_code == exit_code
  })
}

test "a redirect isn't followed" {
  with_tool(() => {
    since = checkpoint()
    set_peer_behavior("land", Behavior {
      response: :status(307),
      headers: [("location", "/moved")],
    })

    expect run_command(estimate_command).exit_code == 1
    expect since.outgoing_calls("GET /moved").is_empty()
  })
}

test "estimate scales each region's sample up, and gives the same report each time" {
  with_tool(() => {
    since = checkpoint()
    run = run_command(estimate_command)
    expect run.exit_code == 0 and run.stderr == ""
    expect rows_for("North", run.stdout) == ["North 4 2 2 18 8 10 36", "North 72 8 80 4"]
    expect rows_for("Total", run.stdout) == ["Total 90 10 100 5"]
    expect since.outgoing_calls("GET /holdings").size == 12
    expect run_command(estimate_command) == run
  })
}

test "--doubts says how many doubtful links are listed, and all are still counted" {
  Peers.has_tenants = true
  (option, listed) = each(
    ("", 10),
    (" --doubts 0", 0),
    (" --doubts 1", 1),
    (" --doubts 9", 9),
    (" --doubts 11", 11),
    (" --doubts 99", 27),
  )
  with_tool(() => {
    run = run_command(estimate_command + option)
    expect run.exit_code == 0 and run.stdout.count("if this link is wrong") == listed
    expect run.stdout.contains("CHANGE THE RESULT ({listed} of 27)") == (listed > 0)
    expect rows_for("North", run.stdout)[2] == "North 18 no estimate 0 80"
  })
}

test "output that's lost exits with 3" {
  command = each("sample frame.csv --seed 2027", estimate_command, review_command)
  with_tool(() => {
    process = start_command(command)
    process.close_output()
    expect process.wait_for_exit(60s) == 3
    expect process.stderr().starts_with("farms: the output is incomplete: ")
  })
}

test "a village whose list is cut short is named, and doesn't count" {
  Peers.cut_short = "N4"
  with_tool(() => {
    run = run_command(estimate_command)
    expect run.exit_code == 1 and run.stderr == "farms: see the warnings\n"
    expect rows_for("North", run.stdout)[0] == "North 4 2 1 9 4 5 18"
    expect run.stdout.contains("N4 in North doesn't count (subsidy register: it sent fewer")
  })
}

test "the farms beside an unreadable holding were seen, so an estimate has to cover them" {
  Peers.pages[("land", "N2")] = only_page("N2", farms("L", 0, 10))
  Peers.pages[("subsidy", "N2")] = only_page("N2", farms("S", 0, 10))
  Peers.pages[("land", "N4")] =
    only_page("N4", farms("L", 0, 100)).replace(`"L40",`, `"L40","hectares":-1,`)
  Peers.pages[("subsidy", "N4")] = only_page("N4", [])
  with_tool(() => {
    write_file("two.csv", "region,village\nNorth,N2\nNorth,N4\n")
    run = run_command("estimate two.csv --seed 1")
    expect rows_for("North", run.stdout) == ["North 2 2 1 10 0 0 10", "North no estimate"]
    expect run.exit_code == 1
      and rows_for("- ", run.stdout) == [
        "- North has no estimate: it would be below the farms seen, with those in villages that "
          + "don't count.",
        "- Village N4 in North doesn't count (land register: holdings[40].hectares: the response "
          + "isn't the expected JSON: can't be negative).",
      ]
  })
}

test "a village that's empty in one register is warned of, and still counts" {
  Peers.pages[("land", "N4")] = only_page("N4", [])
  with_tool(() => {
    run = run_command(estimate_command)
    expect rows_for("North", run.stdout)[0] == "North 4 2 2 9 4 19 32"
    expect run.exit_code == 1 and run.stderr == "farms: see the warnings\n"
    expect rows_for("- ", run.stdout) == [
      "- Village N4 in North counts, but its list in the land register is empty, and the other "
        + "has 14 holdings.",
    ]
  })
}

test "when a register is out of order, there are warnings and no estimates" {
  behavior = each(
    Behavior { response: :down },
    Behavior { response: :stall },
    Behavior { response: :status(401) },
    Behavior { body: "<html>" },
  )
  with_tool(() => {
    set_peer_behavior("land", behavior)
    run = run_command(estimate_command)
    expect run.exit_code == 1 and rows_for("Total", run.stdout).is_empty()
    expect rows_for("North", run.stdout) == ["North 4 2 0 0 0 0 0", "North no estimate"]
  })
}

test "a register gets four calls at a time" {
  with_tool(() => {
    write_file("large.csv", "region,village\n" + List.filled_by(9, i => "North,N{i}\n").join(""))
    set_peer("land", :stall)
    set_peer("subsidy", :stall)
    since = checkpoint()
    process = start_command("estimate large.csv --seed 1")
    wait(20s)
    calls = since.outgoing_calls("GET /holdings")
    expect calls.count(call => call.peer == "land") == 4 and calls.size == 8
    expect process.wait_for_exit(10m) == 1
  })
}

// Each village is counted in full, or else is named in a warning and adds nothing.
fn expect_whole_villages(run: CommandResult) {
  counted = 2 - run.stdout.count("in North doesn't count")
  expect rows_for("North", run.stdout)[0]
    == "North 4 2 {counted} {9 * counted} {4 * counted} {5 * counted} {18 * counted}"
  expect run.exit_code == if run.stdout.contains("doesn't count") { 1 } else { 0 }
}

test "however flaky the registers are, no village is partly counted" {
  percent = each(30, 60, 80)
  with_tool(() => {
    set_peer("land", :flaky(percent))
    set_peer("subsidy", :flaky(percent))
    expect_whole_villages(simulate(only: [], () => run_command(estimate_command)))
  })
}

const decisions_header = "village,land_id,subsidy_id,decision\n"

test "estimate follows each village's own decisions" {
  with_tool(() => {
    rows = "N2,L0,S17,same\nN2,L1,S16,same\nS1,L4,S4,different\n"
    write_file("answers.csv", decisions_header + rows)
    run = run_command("{estimate_command} --decisions answers.csv")
    expect run.exit_code == 0 and run.stderr == ""
    expect rows_for("North", run.stdout)
      == ["North 4 2 2 20 6 8 34", "North 68 5 73 6", "North 2 0"]
    expect rows_for("South", run.stdout) == ["South 1 1 1 8 5 6 19", "South 19 3 22 3", "South 0 1"]
  })
}

test "a file with no decisions only adds its section" {
  with_tool(() => {
    write_file("answers.csv", decisions_header)
    section =
      "DECISIONS\nRegion  Same  Different\nNorth      0          0\nSouth      0          0\n"
    expect run_command("{estimate_command} --decisions answers.csv").stdout
      == run_command(estimate_command).stdout.replace("DOUBTFUL", "{section}\nDOUBTFUL")
  })
}

test "a decision that can't be applied is warned of, and changes no figure" {
  (village, land, reason) =
    each(("N1", "L5", "the village wasn't drawn"), ("N2", "L99", "the land holding wasn't read"))
  with_tool(() => {
    write_file("answers.csv", "{decisions_header}{village},{land},S4,same\n")
    run = run_command("{estimate_command} --decisions answers.csv")
    expect run.exit_code == 1 and run.stderr == "farms: see the warnings\n"
    expect rows_for("North", run.stdout)
      == ["North 4 2 2 18 8 10 36", "North 72 8 80 4", "North 0 0"]
    expect rows_for("- ", run.stdout) == [
      "- The decision on {land} and S4 of village {village} in North changes nothing ({reason}).",
    ]
  })
}

test "a bad file of decisions is refused before the settings" {
  (text, message) = each(
    ("village,land_id,decision\nN1,L1,same\n", "it has no column subsidy_id"),
    ("{decisions_header}N1,,S1,same\n", "line 2: land_id is empty"),
    (
      "{decisions_header}N1,L1,S1,same\nN1,L2,S2\n",
      `"a row has a different number of cells than the header, on line 3"`,
    ),
    (
      "{decisions_header}N1,L1,S1,same\nN1,L2,S2,maybe\n",
      "line 3: maybe is neither same nor different",
    ),
    ("{decisions_header}N1,L1,S1,same\nN9,L1,S1,different\n", "the village N9 isn't in the frame"),
    (
      "{decisions_header}N1,L14,S41,same\nN2,L2,S2,same\n N1\u{200b},L14,S41,Different\n",
      "in village N1, L14 and S41 are both same and different",
    ),
    (
      "{decisions_header}N1,L17,S1,same\nN1,L17,S2,SAME\n",
      "in village N1, the land holding L17 is the same as two others",
    ),
    (
      "{decisions_header}N2,L1,S23,same\nN1,L1,S1,same\nN2,L2,S23,same\n",
      "in village N2, the subsidy holding S23 is the same as two others",
    ),
  )
  with_settings([], () => {
    write_file("answers.csv", text)
    expect run_command("{each("estimate", "review")} frame.csv --seed 2027 --decisions answers.csv")
      == CommandResult { exit_code: 2, stderr: "farms: answers.csv: {message}\n" }
  })
}

test "decisions that can't be read are refused after the frame, and before any call" {
  with_tool(() => {
    write_file("latin.csv", concat([decisions_header, "N2,L", [0xe9], ",S1,same\n"]))
    since = checkpoint()
    file = each("missing.csv", "latin.csv")
    run = run_command("{each(estimate_command, review_command)} --decisions {file}")
    expect run.exit_code == 2 and run.stdout == "" and run.stderr.contains(file)
    expect since.outgoing_calls("").is_empty()
    expect run_command("estimate none.csv --seed 1 --decisions {file}").stderr.contains("none.csv")
  })
}

const sheet_header = "region,village,land_id,subsidy_id,decision,status,score,land_holder,"
  + "subsidy_holder,land_hectares,subsidy_hectares,land_parcels,subsidy_parcels\n"

test "a sheet with no rows is printed, and is read back as no decisions" {
  with_tool(() => {
    expect run_command(review_command) == CommandResult { stdout: sheet_header }
  })

  with_settings([], () => {
    write_file("answers.csv", sheet_header)
    expect run_command("{review_command} --decisions answers.csv")
      == CommandResult { exit_code: 2, stderr: "farms: LAND_URL isn't set\n" }
  })
}

test "review lists the counted villages' doubts in order, and logs the report's warnings" {
  Peers.has_tenants = true
  Peers.cut_short = "N4"
  with_tool(() => {
    write_file("answers.csv", "{decisions_header}N3,L1,S1,Same\n")
    run = run_command("{review_command} --decisions answers.csv")
    numbers = [10, 11, 12, 4, 5, 6, 7, 8, 9]
    rows = numbers.map(n => "L{n},S{n},,weak link,60,Ana Petrova,Boris Iliev,,,{n},{n}\n")
    expect run.stdout
      == sheet_header
        + rows.map(row => "North,N2,{row}").join("")
        + "North,N3,L1,S1,same,decided,,,,,,,\n"
        + rows.map(row => "South,S1,{row}").join("")

    warnings =
      rows_for("- ", run_command("{estimate_command} --decisions answers.csv --doubts 0").stdout)
    expect run.exit_code == 1 and warnings.size == 2
    expect run.stderr == warnings.map(warning => "farms: {warning[2..]}\n").join("")
  })
}

test "an untouched sheet gives the same survey again, and a filled one is followed, whatever the ids" {
  id = each("=1+1", "'=1", "-7", "007", " a ", "a,\"b\"", "a\r\nb\r", "\u{feff}", "\u{0}\u{1b}")
  entry = Holding { id, holder: id, parcels: ["50"] }
  Peers.pages[("land", "N2")] = only_page("N2", farms("L", 0, 9) + [entry])
  Peers.pages[("subsidy", "N2")] =
    only_page("N2", farms("S", 0, 9) + [Holding { ..entry, holder: none }])
  with_tool(() => {
    first = run_command(review_command)
    expect csv.rows(first.stdout, ',')[1][..6] == ["North", "N2", id, id, "", "weak link"]
    write_file("sheet.csv", first.stdout)
    expect run_command("{review_command} --decisions sheet.csv") == first
    expect rows_for("Total", run_command("{estimate_command} --decisions sheet.csv").stdout)
      == rows_for("Total", run_command(estimate_command).stdout)

    write_file("sheet.csv", first.stdout.replace(",,weak link,", ",different,weak link,"))
    filled = run_command("{estimate_command} --decisions sheet.csv")
    expect filled.exit_code == 0 and rows_for("North", filled.stdout)[0] == "North 4 2 2 18 5 6 29"

    second = run_command("{review_command} --decisions sheet.csv")
    expect second.stdout == first.stdout.replace(",,weak link,", ",different,decided,")
    write_file("sheet.csv", second.stdout)
    expect run_command("{estimate_command} --decisions sheet.csv") == filled
  })
}

test "a sheet can replace its file, with the decisions that weren't applied or don't count" {
  Peers.has_tenants = true
  Peers.cut_short = "N4"
  with_tool(() => {
    rows = "N1,L1,S1,same\nN2,L4,S5,SAME\nN2,L6,S6,different\nN2,L99,S7,same\nN4,L4,S4,different\n"
    write_file("answers.csv", decisions_header + rows)
    sheet_run = run_command("{review_command} --decisions answers.csv")
    expect sheet_run.stdout.count(",decided,") == 5
    write_file("sheet.csv", sheet_run.stdout)
    for command in [estimate_command, review_command] {
      expect run_command("{command} --decisions sheet.csv")
        == run_command("{command} --decisions answers.csv")
    }
  })
}

test "--round takes a whole number from 1 to a million" {
  options = each("100", "1", "1000000 --doubts 3 --decisions answers.csv")
  with_settings([], () => {
    write_file("answers.csv", "{decisions_header}N1,L1,S1,same\n")
    expect run_command("estimate frame.csv --seed 2027 --round {options}")
      == CommandResult { exit_code: 2, stderr: "farms: LAND_URL isn't set\n" }
  })
}

test "any other --round is refused by name, and only estimate takes it" {
  (command, value) = each(
    ("estimate", "0"),
    ("estimate", "1000001"),
    ("estimate", "2.5"),
    ("estimate", "-100"),
    ("estimate", "ten"),
    ("estimate", "99999999999999999999"),
    ("estimate", ""),
    ("review", "100"),
    ("sample", "100"),
  )
  with_settings([], () => {
    run = run_command("{command} frame.csv --seed 2027 --round {value}")
    expect run.exit_code == 2 and run.stdout == "" and run.stderr.contains("--round")
  })
}

test "--round 1 gives the usual report" {
  Peers.has_tenants = true
  with_tool(() => {
    expect run_command("{estimate_command} --round 1") == run_command(estimate_command)
  })
}

test "--round rounds the estimates that follow the decisions, and not the counts of those" {
  with_tool(() => {
    rows = "N2,L0,S17,same\nN2,L1,S16,same\nS1,L4,S4,different\n"
    write_file("answers.csv", decisions_header + rows)
    run = run_command("{estimate_command} --decisions answers.csv --round 10")
    expect run.exit_code == 0 and run.stdout.contains("ESTIMATED FARMS (in multiples of 10)\n")
    expect rows_for("North", run.stdout)
      == ["North 4 2 2 20 6 8 34", "North 70 10 70 6", "North 2 0"]
    expect rows_for("South", run.stdout) == ["South 1 1 1 8 5 6 19", "South 20 0 20 3", "South 0 1"]
    expect run.stdout.contains("so they may not add up.\n\nDECISIONS\n")
  })
}

test "a step that's larger than every region loses no estimate, and changes no warning" {
  Peers.cut_short = each("", "N4", "S1")
  with_tool(() => {
    exact = run_command(estimate_command)
    rounded = run_command("{estimate_command} --round 1000000")
    expect rounded.exit_code == exact.exit_code and rounded.stderr == exact.stderr
    expect rows_for("- ", rounded.stdout) == rows_for("- ", exact.stdout)
    expect rounded.stdout.count("no estimate") == exact.stdout.count("no estimate")
    expect rows_for("North", rounded.stdout)[1].starts_with("North 0 0 1,000,000 ")
  })
}

test "two clerks' files are both followed" {
  with_tool(() => {
    write_file("a.csv", "{decisions_header}N2,L4,S4,different\n")
    write_file("b.csv", "{decisions_header}S1,L4,S4,different\n")
    run = run_command("{estimate_command} --decisions a.csv --decisions b.csv")
    expect run.exit_code == 0 and run.stderr == ""
    expect rows_for("North", run.stdout)[2] == "North 0 1"
    expect rows_for("South", run.stdout)[2] == "South 0 1"
  })
}

// Writes these files, and gives each to the command as one of decisions.
fn run_with_files(command: Str, files: [(Text, Text)]) -> CommandResult {
  for (name, text) in files { write_file(name, text) }
  run_command(command + files.map(((name, _)) => " --decisions {name}").join(""))
}

const good_file = "{decisions_header}N2,L2,S2,same\n"

test "a missing file is refused by name, even before a good one" {
  with_settings([], () => {
    command = "{each(estimate_command, review_command)} --decisions east.csv"
    run = run_with_files(command, [("west.csv", good_file)])
    expect run.exit_code == 2 and run.stdout == "" and run.stderr.contains("east.csv")
  })
}

test "a file that's bad by itself is refused by name, wherever it stands" {
  (text, message) = each(
    ("{decisions_header}N1,L1,S1,maybe\n", "line 2: maybe is neither same nor different"),
    ("village,land_id,decision\nN1,L1,same\n", "it has no column subsidy_id"),
    ("{decisions_header}N9,L1,S1,different\n", "the village N9 isn't in the frame"),
    (
      "{decisions_header}N1,L1,S1,same\nN1,L1,S1,different\n",
      "in village N1, L1 and S1 are both same and different",
    ),
  )
  var files: List<(Text, Text)> = [("east.csv", good_file), ("west.csv", good_file)]
  files.insert(each(0, 1, 2), ("hill.csv", text))
  with_settings([], () => {
    expect run_with_files(each(estimate_command, review_command), files)
      == CommandResult { exit_code: 2, stderr: "farms: hill.csv: {message}\n" }
  })
}

test "decisions that clash across files are refused" {
  (first, last, message) = each(
    (
      "N1,L14,S41,same\n",
      "decision,subsidy_id,land_id,village\nDifferent,S41,L14,N1\n",
      "L14 and S41 are both same and different",
    ),
    (
      "N1,L17,S1,same\n",
      "{decisions_header}N1,L17,S2,same\n",
      "the land holding L17 is the same as two others",
    ),
  )
  var files: List<(Text, Text)> = [("east.csv", decisions_header + first), ("hill.csv", last)]
  if each(false, true) { files.insert(1, ("west.csv", good_file)) }
  with_settings([], () => {
    expect run_with_files(each(estimate_command, review_command), files) == CommandResult {
      exit_code: 2,
      stderr: "farms: the files of decisions clash: in village N1, {message}\n",
    }
  })
}

test "of several clashes across files, the one in the earliest row is named" {
  east = "{decisions_header}N1,L1,S1,same\nN2,L2,S2,same\n"
  west = "{decisions_header}N1,L3,S3,same\nN2,L2,S2,different\nN1,L1,S1,different\n"
  with_settings([], () => {
    expect run_with_files(estimate_command, [("east.csv", east), ("west.csv", west)]).stderr
      == "farms: the files of decisions clash: in village N2, L2 and S2 are both same and different\n"
  })
}

test "a file that's bad by itself is named ahead of a clash between earlier ones" {
  files: List<(Text, Text)> = [
    ("east.csv", "{decisions_header}N1,L1,S1,same\n"),
    ("west.csv", "{decisions_header}N1,L1,S1,different\n"),
    ("hill.csv", "{decisions_header}N2,L2,S2,same\nN2,L2,S3,same\n"),
  ]
  with_settings([], () => {
    expect run_with_files(estimate_command, files) == CommandResult {
      exit_code: 2,
      stderr: "farms: hill.csv: in village N2, the land holding L2 is the same as two others\n",
    }
  })
}

test "an id may be a space, and a column of notes may be repeated" {
  text = "note,village,land_id,subsidy_id,decision,note\na,N1, ,S1,same,b\n"
  with_settings([], () => {
    expect run_with_files(estimate_command, [("answers.csv", text)])
      == CommandResult { exit_code: 2, stderr: "farms: LAND_URL isn't set\n" }
  })
}

test "each file has its own header, and a file or a decision may be repeated" {
  east = "{decisions_header}N1,L1,S1,same\nN1,L1,S2,different"
  west = "\u{feff}clerk,decision,subsidy_id,land_id,village\r\nb,SAME,S1,L1,N1\r\n"
    + "b,same,S2,L1,N2\r\nb,,S3,L1,N1\r\n"
  files: List<(Text, Text)> = [
    ("east.csv", east),
    ("west.csv", west),
    ("east.csv", east),
    ("hill.csv", decisions_header),
  ]
  with_settings([], () => {
    expect run_with_files(estimate_command, files)
      == CommandResult { exit_code: 2, stderr: "farms: LAND_URL isn't set\n" }
  })
}

// A clerk's answer. N1 isn't drawn, N2 and S1 are, and the subsidy register has no holding S3.
type Answered = Text where it is "N1" | "N2" | "S1"
type Number = u8 where 3 <= it <= 5
type Clerk = u8 where it < 3
data Answer { clerk: Clerk, village: Answered, land: Number, subsidy: Number, is_same: Bool }
type Answers = List<Answer> where it.size <= 6

fn file_of(answers: [Answer]) -> Text {
  decisions_header
    + answers
      .map(one => {
        "{one.village},L{one.land},S{one.subsidy},{if one.is_same { "same" } else { "different" }}\n"
      })
      .join("")
}

test "however the decisions are dealt to files, they're followed, warned of or refused as in one" (
  answers: Answers,
  is_review: Bool,
) {
  command = if is_review { review_command } else { estimate_command }
  files = List.filled_by(3, clerk => {
    ("clerk{clerk}.csv", file_of(answers.filter(one => one.clerk == clerk)))
  })

  with_tool(() => {
    apart = run_with_files(command, files)
    joined = run_with_files(command, [("all.csv", file_of(answers.sorted_by(one => one.clerk)))])
    expect apart.exit_code == joined.exit_code and apart.stdout == joined.stdout
    if joined.exit_code != 2 { expect apart.stderr == joined.stderr }
  })
}
