// The command `estimate`: its figures, its warnings, `--doubts` and `--round`.
import server/scenarios { CommandResult, Peers, checkpoint, run_command, write_file }
import ../examples { farms, rows_for }
import ../main {
  Registers, decisions_header, estimate_command, only_page, with_settings, with_tool,
}

with scenarios
with Peers = Registers {}

test "estimate scales each region's sample up, and gives the same report each time" {
  with_tool(() => {
    since = checkpoint()
    run = run_command(estimate_command)
    expect run.exit_code == 0 and run.stderr == ""
    expect rows_for("North", run.stdout) == ["North 4 2 2 18 8 10 36", "North 72 8 80 4"]
    expect rows_for("Total", run.stdout) == ["Total 90 10 100 5"]
    expect since.outgoing_calls("GET /holdings").size == 12
    expect run_command(estimate_command) == run
  })
}

test "a village whose list is cut short is named, and doesn't count" {
  Peers.cut_short = "N4"
  with_tool(() => {
    run = run_command(estimate_command)
    expect run.exit_code == 1 and run.stderr == "farms: see the warnings\n"
    expect rows_for("North", run.stdout)[0] == "North 4 2 1 9 4 5 18"
    expect run.stdout.contains("N4 in North doesn't count (subsidy register: it sent fewer")
  })
}

test "the farms beside an unreadable holding were seen, so an estimate has to cover them" {
  Peers.pages[("land", "N2")] = only_page("N2", farms("L", 0, 10))
  Peers.pages[("subsidy", "N2")] = only_page("N2", farms("S", 0, 10))
  Peers.pages[("land", "N4")] =
    only_page("N4", farms("L", 0, 100)).replace(`"L40",`, `"L40","hectares":-1,`)
  Peers.pages[("subsidy", "N4")] = only_page("N4", [])
  with_tool(() => {
    write_file("two.csv", "region,village\nNorth,N2\nNorth,N4\n")
    run = run_command("estimate two.csv --seed 1")
    expect rows_for("North", run.stdout) == ["North 2 2 1 10 0 0 10", "North no estimate"]
    expect run.exit_code == 1
      and rows_for("- ", run.stdout) == [
        "- North has no estimate: it would be below the farms seen, with those in villages that "
          + "don't count.",
        "- Village N4 in North doesn't count (land register: holdings[40].hectares: the response "
          + "isn't the expected JSON: can't be negative).",
      ]
  })
}

test "a village that's empty in one register is warned of, and still counts" {
  Peers.pages[("land", "N4")] = only_page("N4", [])
  with_tool(() => {
    run = run_command(estimate_command)
    expect rows_for("North", run.stdout)[0] == "North 4 2 2 9 4 19 32"
    expect run.exit_code == 1 and run.stderr == "farms: see the warnings\n"
    expect rows_for("- ", run.stdout) == [
      "- Village N4 in North counts, but its list in the land register is empty, and the other "
        + "has 14 holdings.",
    ]
  })
}

test "--doubts says how many doubtful links are listed, and all are still counted" {
  Peers.has_tenants = true
  (option, listed) = each(
    ("", 10),
    (" --doubts 0", 0),
    (" --doubts 1", 1),
    (" --doubts 9", 9),
    (" --doubts 11", 11),
    (" --doubts 99", 27),
  )
  with_tool(() => {
    run = run_command(estimate_command + option)
    expect run.exit_code == 0 and run.stdout.count("if this link is wrong") == listed
    expect run.stdout.contains("CHANGE THE RESULT ({listed} of 27)") == (listed > 0)
    expect rows_for("North", run.stdout)[2] == "North 18 no estimate 0 80"
  })
}

test "--round takes a whole number from 1 to a million" {
  options = each("100", "1", "1000000 --doubts 3 --decisions answers.csv")
  with_settings([], () => {
    write_file("answers.csv", "{decisions_header}N1,L1,S1,same\n")
    expect run_command("estimate frame.csv --seed 2027 --round {options}")
      == CommandResult { exit_code: 2, stderr: "farms: LAND_URL isn't set\n" }
  })
}

test "any other --round is refused by name, and only estimate takes it" {
  (command, value) = each(
    ("estimate", "0"),
    ("estimate", "1000001"),
    ("estimate", "2.5"),
    ("estimate", "-100"),
    ("estimate", "ten"),
    ("estimate", "99999999999999999999"),
    ("estimate", ""),
    ("review", "100"),
    ("sample", "100"),
  )
  with_settings([], () => {
    run = run_command("{command} frame.csv --seed 2027 --round {value}")
    expect run.exit_code == 2 and run.stdout == "" and run.stderr.contains("--round")
  })
}

test "--round 1 gives the usual report" {
  Peers.has_tenants = true
  with_tool(() => {
    expect run_command("{estimate_command} --round 1") == run_command(estimate_command)
  })
}

test "--round rounds the estimates that follow the decisions, and not the counts of those" {
  with_tool(() => {
    rows = "N2,L0,S17,same\nN2,L1,S16,same\nS1,L4,S4,different\n"
    write_file("answers.csv", decisions_header + rows)
    run = run_command("{estimate_command} --decisions answers.csv --round 10")
    expect run.exit_code == 0 and run.stdout.contains("ESTIMATED FARMS (in multiples of 10)\n")
    expect rows_for("North", run.stdout)
      == ["North 4 2 2 20 6 8 34", "North 70 10 70 6", "North 2 0"]
    expect rows_for("South", run.stdout) == ["South 1 1 1 8 5 6 19", "South 20 0 20 3", "South 0 1"]
    expect run.stdout.contains("so they may not add up.\n\nDECISIONS\n")
  })
}

test "a step that's larger than every region loses no estimate, and changes no warning" {
  Peers.cut_short = each("", "N4", "S1")
  with_tool(() => {
    exact = run_command(estimate_command)
    rounded = run_command("{estimate_command} --round 1000000")
    expect rounded.exit_code == exact.exit_code and rounded.stderr == exact.stderr
    expect rows_for("- ", rounded.stdout) == rows_for("- ", exact.stdout)
    expect rounded.stdout.count("no estimate") == exact.stdout.count("no estimate")
    expect rows_for("North", rounded.stdout)[1].starts_with("North 0 0 1,000,000 ")
  })
}
