// These tests run the real main on a simulated machine.
import server/scenarios { CommandResult, run_command, write_file }

with scenarios

const frame_csv = "region,village\nNorth,N1\nNorth,N2\nNorth,N3\nNorth,N4\nSouth,S1\n"

fn with_tool(scene: fn()) {
  scenarios.run(main, autostart: false, files: [("frame.csv", frame_csv)], scene)
}

test "sample prints the draw, and takes all of a small region" {
  with_tool(() => {
    expect run_command("sample frame.csv --seed 2027 --per-region 2")
      == CommandResult { stdout: "region,village\nNorth,N2\nNorth,N4\nSouth,S1\n" }
  })
}

test "a bad frame or command line exits with 2" {
  with_tool(() => {
    write_file("twice.csv", "region,village\nNorth,N1\nSouth,N1\n")
    expect run_command("sample twice.csv --seed 1") == CommandResult {
      exit_code: 2,
      stderr: "farms: twice.csv: the village N1 is listed twice\n",
    }

    expect run_command("sample missing.csv --seed 1").exit_code == 2
    expect run_command("sample frame.csv").exit_code == 2
    expect run_command("sample frame.csv --seed 1 --per-region 0").exit_code == 2
  })
}
