// The command `review`, and its sheet when that is fed back.
import csv
import server/scenarios { CommandResult, Peers, run_command, write_file }
import ../examples { farms, rows_for }
import ../holding { Holding }
import ../main {
  Registers, decisions_header, estimate_command, only_page, review_command, with_settings,
  with_tool,
}

with scenarios
with Peers = Registers {}

const sheet_header = "region,village,land_id,subsidy_id,decision,status,score,land_holder,"
  + "subsidy_holder,land_hectares,subsidy_hectares,land_parcels,subsidy_parcels\n"

test "a sheet with no rows is printed, and is read back as no decisions" {
  with_tool(() => {
    expect run_command(review_command) == CommandResult { stdout: sheet_header }
  })

  with_settings([], () => {
    write_file("answers.csv", sheet_header)
    expect run_command("{review_command} --decisions answers.csv")
      == CommandResult { exit_code: 2, stderr: "farms: LAND_URL isn't set\n" }
  })
}

test "review lists the counted villages' doubts in order, and logs the report's warnings" {
  Peers.has_tenants = true
  Peers.cut_short = "N4"
  with_tool(() => {
    write_file("answers.csv", "{decisions_header}N3,L1,S1,Same\n")
    run = run_command("{review_command} --decisions answers.csv")
    numbers = [10, 11, 12, 4, 5, 6, 7, 8, 9]
    rows = numbers.map(n => "L{n},S{n},,weak link,60,Ana Petrova,Boris Iliev,,,{n},{n}\n")
    expect run.stdout
      == sheet_header
        + rows.map(row => "North,N2,{row}").join("")
        + "North,N3,L1,S1,same,decided,,,,,,,\n"
        + rows.map(row => "South,S1,{row}").join("")

    warnings =
      rows_for("- ", run_command("{estimate_command} --decisions answers.csv --doubts 0").stdout)
    expect run.exit_code == 1 and warnings.size == 2
    expect run.stderr == warnings.map(warning => "farms: {warning[2..]}\n").join("")
  })
}

test "an untouched sheet gives the same survey again, and a filled one is followed, whatever the ids" {
  id = each("=1+1", "'=1", "-7", "007", " a ", "a,\"b\"", "a\r\nb\r", "\u{feff}", "\u{0}\u{1b}")
  entry = Holding { id, holder: id, parcels: ["50"] }
  Peers.pages[("land", "N2")] = only_page("N2", farms("L", 0, 9) + [entry])
  Peers.pages[("subsidy", "N2")] =
    only_page("N2", farms("S", 0, 9) + [Holding { ..entry, holder: none }])
  with_tool(() => {
    first = run_command(review_command)
    expect csv.rows(first.stdout, ',')[1][..6] == ["North", "N2", id, id, "", "weak link"]
    write_file("sheet.csv", first.stdout)
    expect run_command("{review_command} --decisions sheet.csv") == first
    expect rows_for("Total", run_command("{estimate_command} --decisions sheet.csv").stdout)
      == rows_for("Total", run_command(estimate_command).stdout)

    write_file("sheet.csv", first.stdout.replace(",,weak link,", ",different,weak link,"))
    filled = run_command("{estimate_command} --decisions sheet.csv")
    expect filled.exit_code == 0 and rows_for("North", filled.stdout)[0] == "North 4 2 2 18 5 6 29"

    second = run_command("{review_command} --decisions sheet.csv")
    expect second.stdout == first.stdout.replace(",,weak link,", ",different,decided,")
    write_file("sheet.csv", second.stdout)
    expect run_command("{estimate_command} --decisions sheet.csv") == filled
  })
}

test "a sheet can replace its file, with the decisions that weren't applied or don't count" {
  Peers.has_tenants = true
  Peers.cut_short = "N4"
  with_tool(() => {
    rows = "N1,L1,S1,same\nN2,L4,S5,SAME\nN2,L6,S6,different\nN2,L99,S7,same\nN4,L4,S4,different\n"
    write_file("answers.csv", decisions_header + rows)
    sheet_run = run_command("{review_command} --decisions answers.csv")
    expect sheet_run.stdout.count(",decided,") == 5
    write_file("sheet.csv", sheet_run.stdout)
    for command in [estimate_command, review_command] {
      expect run_command("{command} --decisions sheet.csv")
        == run_command("{command} --decisions answers.csv")
    }
  })
}
