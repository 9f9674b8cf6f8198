// These tests run the real main on a simulated machine.
import server/scenarios { CommandResult, remove_file, run_command, write_file }

with scenarios

const returns_csv = """
  account,check,amount,reason,fee
  10001111,501,1200.00,A,25.00
  20001111,77,80.10,D,15.00
  10002222,9,45.00,C,12.50
  """

const customers_csv = """
  account,customer,name,email
  10001111,C1,Ann Lee,ann@example.com
  10002222,C1,Ann Lee,ann@example.com
  20001111,C2,Bo Díaz,bo@example.com
  """

const notice_to_ann = """
  Dear Ann Lee,

  The following 2 checks were returned unpaid, as reported to us on 2027-01-07.

  Check 501 for $1,200.00, account ending in 1111
    There was not enough money in the account. Fee: $25.00

  Check 9 for $45.00, account ending in 2222
    Payment was stopped. Fee: $12.50

  Total fees: $37.50

  If you have any questions, please contact us.

  Elm Credit Union

  """

const inputs = "--returns returns.csv --customers customers.csv --union 'Elm Credit Union'"

fn in_back_office(scene: fn()) {
  scenarios.run(
    main,
    autostart: false,
    files: [("returns.csv", returns_csv), ("customers.csv", customers_csv)],
    scene,
  )
}

fn run_preview() -> CommandResult { run_command("preview --day 2027-01-07 {inputs}") }

fn stopped_by(message: Str) -> CommandResult {
  CommandResult { exit_code: 2, stderr: "notices: {message}\n" }
}

test "a preview prints each customer's notice" {
  in_back_office(() => {
    expect run_preview().stdout.starts_with(
      "----- Customer C1, Ann Lee\n{notice_to_ann}\n----- Customer C2, Bo Díaz\nDear Bo Díaz,"
    )
  })
}

test "a file that's missing or damaged is named" {
  in_back_office(() => {
    write_file("returns.csv", "{returns_csv}\n10001111,502,ten,A,25.00")
    expect run_preview() == stopped_by(
      "returns.csv: amount: must be a number with at most 2 decimal places, on line 5"
    )
    write_file("customers.csv", "{customers_csv}\n10001111,C3,Cy,")
    expect run_preview()
      == stopped_by("customers.csv: account 10001111 is listed under two customers")
    remove_file("customers.csv")
    expect run_preview() == stopped_by("customers.csv: no such file or folder")
  })
}
