// These tests run the real main on a simulated machine.
import server/scenarios { CommandResult, run_command, write_file }

with scenarios

const returns_csv = """
  account,check,amount,reason,fee
  10001111,501,1200.00,A,25.00
  """

fn in_back_office(scene: fn()) {
  scenarios.run(main, autostart: false, files: [("returns.csv", returns_csv)], scene)
}

fn stopped_by(message: Str) -> CommandResult {
  CommandResult { exit_code: 2, stderr: "notices: {message}\n" }
}

test "a preview lists the checks" {
  in_back_office(() => {
    expect run_command("preview returns.csv").stdout.starts_with("Check 501 for $1,200.00")
  })
}

test "a file that's missing or damaged is named" {
  in_back_office(() => {
    expect run_command("preview other.csv") == stopped_by("other.csv: no such file or folder")
    write_file("returns.csv", "{returns_csv}\n10001111,502,ten,A,25.00")
    expect run_command("preview returns.csv") == stopped_by(
      "returns.csv: amount: must be a number with at most 2 decimal places, on line 3"
    )
  })
}
