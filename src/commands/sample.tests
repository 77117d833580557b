// The command `sample`, and the frame that every command reads.
import server/scenarios { CommandResult, Peers, run_command, write_file }
import ../examples { rows_for }
import ../main { Registers, with_settings, with_tool }

with scenarios
with Peers = Registers {}

test "sample prints the draw, and takes all of a small region" {
  with_tool(() => {
    expect run_command("sample frame.csv --seed 2027 --per-region 2")
      == CommandResult { stdout: "region,village\nNorth,N2\nNorth,N4\nSouth,S1\n" }
  })
}

test "ten villages are drawn unless another number is asked for" {
  with_tool(() => {
    write_file("large.csv", "region,village\n" + List.filled_by(11, i => "North,N{i}\n").join(""))
    expect rows_for("North", run_command("sample large.csv --seed 1").stdout).size == 10
  })
}

test "sample prints names and codes as the frame spells them, in order" {
  (text, printed) = each(
    (
      "region,village\n" + List.filled_by(12, i => "North,N{12 - i}\n").join("") + "East,E1\n",
      "East,E1\n" + [10, 12, 2, 3, 4, 5, 6, 7, 8, 9].map(number => "North,N{number}\n").join(""),
    ),
    (
      "village,name,region\nV1,Ash,north\n007,Elm,\"North, East\"\n7,Oak,\"North, East\"\n"
        + "=V2,Fir,North\n",
      "North,=V2\n\"North, East\",007\n\"North, East\",7\nnorth,V1\n",
    ),
  )
  with_settings([], () => {
    write_file("odd.csv", text)
    expect run_command("sample odd.csv --seed 2027")
      == CommandResult { stdout: "region,village\n{printed}" }
  })
}

test "a region may be called region, and a village village" {
  with_tool(() => {
    write_file("odd.csv", "region,village\nregion,R1\nNorth,village\n")
    expect run_command("sample odd.csv --seed 2027")
      == CommandResult { stdout: "region,village\nNorth,village\nregion,R1\n" }
  })
}

test "a frame's row of empty cells is skipped, and a header in another case is a village" {
  with_settings([], () => {
    write_file("odd.csv", "region,village\nNorth,N1\n,\n\nRegion,Village\n")
    expect run_command("sample odd.csv --seed 2027")
      == CommandResult { stdout: "region,village\nNorth,N1\nRegion,Village\n" }
  })
}

test "a frame is refused if two of its other columns have the same name" {
  with_settings([], () => {
    write_file("odd.csv", "region,village,note,note\nNorth,N1,a,b\n")
    run = run_command("sample odd.csv --seed 2027")
    expect run.exit_code == 2 and run.stdout == "" and run.stderr.contains("same name")
  })
}

test "an invisible character gets no repeated or blank village past the checks" {
  (row, word) = each(("South,N1\u{200b}", "twice"), ("North,\u{2060} \u{200b}", "blank"))
  with_tool(() => {
    write_file("odd.csv", "region,village\nNorth,N1\n{row}\n")
    run = run_command("sample odd.csv --seed 2027")
    expect run.exit_code == 2 and run.stdout == "" and run.stderr.contains(word)
  })
}

test "both commands refuse a frame whose header is repeated" {
  command = each("sample", "estimate")
  text = each(
    "region,village\nNorth,N1\nregion,village\nSouth,S1\n",
    "region,village\nNorth,N1\nvillage, region\nS1,South\n",
    "\u{feff}region,village\r\nNorth,N1\r\n\u{feff}region,village\r\nSouth,S1\r\n"
      + "\u{feff}region,village\r\nWest,W1\r\n",
  )
  with_settings([], () => {
    write_file("joined.csv", text)
    expect run_command("{command} joined.csv --seed 2027") == CommandResult {
      exit_code: 2,
      stderr: "farms: joined.csv: its header is repeated as a row\n",
    }
  })
}
