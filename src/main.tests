// Runs the real main against two fake registers, on a simulated network and clock. The tests of
// each command and option are in commands/, and use what's set up here.
import json
import server/scenarios {
  CommandResult, FakeResponse, PeerRequest, Peers, peer_address, run_command, start_command,
  write_file,
}
import ./examples { entries, farms }
import ./holding { Holding }
import ./listing { Page }

with scenarios

const frame_csv = "region,village\nNorth,N1\nNorth,N2\nNorth,N3\nNorth,N4\nSouth,S1\n"
pub const estimate_command = "estimate frame.csv --seed 2027 --per-region 2"
pub const review_command = "review frame.csv --seed 2027 --per-region 2"
pub const decisions_header = "village,land_id,subsidy_id,decision\n"

// In each village, 9 farms are on both lists, 4 only have land and 5 only have a subsidy. Each list
// takes two pages.
pub shared type Registers {
  pub cut_short: Text = "",       // This village's subsidy list loses its last holding.
  pub has_tenants: Bool = false,  // The subsidies go to other people, so every link is weak.
  pub land_token: Text? = none,
  pub subsidy_token: Text? = "subsidy-placeholder",
  pub pages: Map<(Text, Text), Text> = Map(),  // in place of a register's usual list of a village
}

pub Registers is Peers {
  fn respond(edit self, request: PeerRequest) -> FakeResponse {
    expect request.route == ["GET", "holdings"]
    village = request.query.get("village") else return FakeResponse { status: 400 }
    expect village is "N2" | "N4" | "S1"  // Only the sample is ever asked for.

    is_land = request.peer == "land"
    token = if is_land { @land_token } else { @subsidy_token }
    expect request.header("authorization") == token.map(text => "Bearer {text}")
    if @pages.get((request.peer, village)) is some(body) { return FakeResponse { body } }

    var all = if is_land { farms("L", 0, 13) } else { farms("S", 4, 18) }
    if @has_tenants and not is_land {
      for edit holding in all { holding.holder = "Boris Iliev" }
    }

    end = if not is_land and village == @cut_short { all.size - 1 } else { all.size }
    page = if request.query.has("cursor") {
      Page { village, total: all.size, entries: entries(all[10..end]) }
    } else {
      Page { village, total: all.size, entries: entries(all[..10]), next: "10" }
    }

    FakeResponse { body: json.encode(page) }
  }
}

with Peers = Registers {}

pub fn with_tool(scene: fn()) {
  var settings: List<Text> = [
    "LAND_URL={peer_address("land")}",
    "SUBSIDY_URL={peer_address("subsidy")}",
  ]
  if Peers.land_token is some(token) { settings.push("LAND_TOKEN={token}") }
  if Peers.subsidy_token is some(token) { settings.push("SUBSIDY_TOKEN={token}") }
  with_settings(settings.map(setting => setting[..]), scene)
}

pub fn with_settings(settings: [Str], scene: fn()) {
  files: [(Str, [u8])] = [("frame.csv", frame_csv)]
  scenarios.run(main, autostart: false, settings: settings, files: files, scene)
}

pub fn only_page(village: Str, holdings: [Holding]) -> Text {
  json.encode(Page { village, total: holdings.size, entries: entries(holdings) })
}

test "a bad frame or command line exits with 2" {
  with_tool(() => {
    write_file("twice.csv", "region,village\nNorth,N1\nSouth,N1\n")
    expect run_command("sample twice.csv --seed 1") == CommandResult {
      exit_code: 2,
      stderr: "farms: twice.csv: the village N1 is listed twice\n",
    }

    write_file("empty.csv", "region,village\n")
    expect run_command("estimate empty.csv --seed 1")
      == CommandResult { exit_code: 2, stderr: "farms: empty.csv: it lists no villages\n" }

    expect run_command("{estimate_command} --doubts -1").exit_code == 2
    expect run_command("sample missing.csv --seed 1").exit_code == 2
    expect run_command("sample frame.csv").exit_code == 2
    expect run_command("sample frame.csv --seed 1 --per-region 0").exit_code == 2
  })
}

test "output that's lost exits with 3" {
  command = each("sample frame.csv --seed 2027", estimate_command, review_command)
  with_tool(() => {
    process = start_command(command)
    process.close_output()
    expect process.wait_for_exit(60s) == 3
    expect process.stderr().starts_with("farms: the output is incomplete: ")
  })
}
