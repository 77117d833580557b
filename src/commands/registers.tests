// The registers' addresses and tokens, and what happens when a register is slow or fails.
import server/scenarios {
  Behavior, CommandResult, Peers, checkpoint, peer_address, run_command, set_peer,
  set_peer_behavior, start_command, wait, write_file,
}
import ../examples { rows_for }
import ../main { Registers, estimate_command, with_settings, with_tool }

with scenarios
with Peers = Registers {}

test "a register's address has to be set" {
  with_settings([], () => {
    expect run_command(estimate_command)
      == CommandResult { exit_code: 2, stderr: "farms: LAND_URL isn't set\n" }
  })
}

test "the subsidy register's address has to be set too" {
  with_settings(["LAND_URL={peer_address("land")}"], () => {
    expect run_command(estimate_command)
      == CommandResult { exit_code: 2, stderr: "farms: SUBSIDY_URL isn't set\n" }
  })
}

const same_address = CommandResult {
  exit_code: 2,
  stderr: "farms: LAND_URL and SUBSIDY_URL are the same address\n",
}

test "one address for both registers is refused before any call" {
  with_settings(["LAND_URL={peer_address("land")}", "SUBSIDY_URL={peer_address("land")}"], () => {
    since = checkpoint()
    expect run_command(estimate_command) == same_address and since.outgoing_calls("").is_empty()
  })
}

// Each row is one address, in all the ways that it's written.
const addresses: List<List<Text>> = [
  ["https://farms.example", "https://farms.example/", "https://FARMS.example:443"],
  ["https://farms.example:8443"],
  ["https://other.example"],
  ["http://farms.example", "http://farms.example:80/"],
  ["https://farms.example/a", "https://farms.example/a/", "https://farms.example/a//"],
  ["https://farms.example/A"],
  ["https://farms.example/a/b"],
  ["https://farms.example/a?r=1", "https://farms.example/a/?r=1", "https://farms.example/a?r=1/"],
  ["https://farms.example/a?r=2"],
]

test "two addresses are refused just if they're one, however they're written" {
  (one, other) = (each(0..addresses.size), each(0..addresses.size))
  land = addresses[one][each(0..addresses[one].size)]
  subsidy = addresses[other][each(0..addresses[other].size)]
  with_settings(["LAND_URL={land}", "SUBSIDY_URL={subsidy}"], () => {
    run = run_command(estimate_command)
    if one == other { expect run == same_address } else { expect run.exit_code == 1 }
  })
}

test "one address is refused whatever the tokens are, and sample doesn't mind it" {
  url = each(peer_address("land"), "http://register.example")  // The second can't have a token.
  tokens = ["", "one", "another", "Bearer malformed"]
  var settings: List<Text> = ["LAND_URL={url}", "SUBSIDY_URL={url}/"]
  for name in ["LAND_TOKEN", "SUBSIDY_TOKEN"] {
    token = tokens[each(0..tokens.size)]
    if not token.is_empty() { settings.push("{name}={token}") }
  }

  with_settings(settings.map(setting => setting[..]), () => {
    since = checkpoint()
    expect run_command(estimate_command) == same_address and since.outgoing_calls("").is_empty()
    expect run_command("sample frame.csv --seed 1").exit_code == 0
  })
}

test "each register gets its own token, whether or not the other has one" {
  Peers.land_token = if each(true, false) { "land-placeholder" } else { none }
  Peers.subsidy_token = if each(true, false) { "subsidy-placeholder" } else { none }
  with_tool(() => {
    since = checkpoint()
    expect run_command(estimate_command).exit_code == 0
    expect since.outgoing_calls("GET /holdings").size == 12  // The fake checks the token of each.
  })
}

test "a token isn't sent to another machine over plain http, or printed" {
  (plain, other) = each(("LAND", "SUBSIDY"), ("SUBSIDY", "LAND"))
  settings: [Str] = [
    "{plain}_URL=http://register.example",
    "{plain}_TOKEN=placeholder",
    "{other}_URL={peer_address("other")}",
  ]
  with_settings(settings, () => {
    since = checkpoint()
    run = run_command(estimate_command)
    expect run.exit_code == 2 and run.stdout == "" and run.stderr.contains("{plain}_TOKEN")
    expect not run.stderr.contains("placeholder") and since.outgoing_calls("").is_empty()
  })
}

test "a register gets four calls at a time" {
  with_tool(() => {
    write_file("large.csv", "region,village\n" + List.filled_by(9, i => "North,N{i}\n").join(""))
    set_peer("land", :stall)
    set_peer("subsidy", :stall)
    since = checkpoint()
    process = start_command("estimate large.csv --seed 1")
    wait(20s)
    calls = since.outgoing_calls("GET /holdings")
    expect calls.count(call => call.peer == "land") == 4 and calls.size == 8
    expect process.wait_for_exit(10m) == 1
  })
}

test "a register that takes over 30 s to answer is given up on" {
  (delay, exit_code) = each((29s, 0), (31s, 1))
  with_tool(() => {
    set_peer("land", :slow(delay))
    expect run_command(estimate_command).exit_code == exit_code
  })
}

test "a redirect isn't followed" {
  with_tool(() => {
    since = checkpoint()
    set_peer_behavior("land", Behavior {
      response: :status(307),
      headers: [("location", "/moved")],
    })

    expect run_command(estimate_command).exit_code == 1
    expect since.outgoing_calls("GET /moved").is_empty()
  })
}

test "when a register is out of order, there are warnings and no estimates" {
  behavior = each(
    Behavior { response: :down },
    Behavior { response: :stall },
    Behavior { response: :status(401) },
    Behavior { body: "<html>" },
  )
  with_tool(() => {
    set_peer_behavior("land", behavior)
    run = run_command(estimate_command)
    expect run.exit_code == 1 and rows_for("Total", run.stdout).is_empty()
    expect rows_for("North", run.stdout) == ["North 4 2 0 0 0 0 0", "North no estimate"]
  })
}

// Each village is counted in full, or else is named in a warning and adds nothing.
fn expect_whole_villages(run: CommandResult) {
  counted = 2 - run.stdout.count("in North doesn't count")
  expect rows_for("North", run.stdout)[0]
    == "North 4 2 {counted} {9 * counted} {4 * counted} {5 * counted} {18 * counted}"
  expect run.exit_code == if run.stdout.contains("doesn't count") { 1 } else { 0 }
}

test "however flaky the registers are, no village is partly counted" {
  percent = each(30, 60, 80)
  with_tool(() => {
    set_peer("land", :flaky(percent))
    set_peer("subsidy", :flaky(percent))
    expect_whole_villages(simulate(only: [], () => run_command(estimate_command)))
  })
}
