// Reading the returns and the customers file.
import server/scenarios { Checkpoint, CommandResult, remove_file, write_file }
import ./back_office {
  customers_csv, in_back_office, returns_csv, run_preview, run_refused, run_send, send_command,
  stopped_by,
}

with scenarios

test "columns may be in any order, and rows that are alike are two checks" {
  in_back_office(() => {
    write_file(
      "returns.csv",
      """
        fee,reason,branch,amount,check,account
        12.5,C,Elm St,45,,10002222
        0,D,Elm St,5.00,12,40004444
        25,A,Oak St,1200.00,501,10001111
        25,A,Oak St,1200.00,501,10001111

        """,
    )
    expect run_preview() == CommandResult {
      stdout: """
        ----- Customer C1, Ann Lee
        Dear Ann Lee,

        The following 3 checks were returned unpaid, as reported to us on 2027-01-07.

        A check for $45.00, account ending in 2222
          Payment was stopped. Fee: $12.50

        Check 501 for $1,200.00, account ending in 1111
          There was not enough money in the account. Fee: $25.00

        Check 501 for $1,200.00, account ending in 1111
          There was not enough money in the account. Fee: $25.00

        Total fees: $62.50

        If you have any questions, please contact us.

        Elm Credit Union

        ----- Account 40004444
        Dear member,

        The following check was returned unpaid, as reported to us on 2027-01-07.

        Check 12 for $5.00, account ending in 4444
          The account is closed. Fee: $0.00

        Total fees: $0.00

        If you have any questions, please contact us.

        Elm Credit Union


        """,
    }
  })
}

test "a file that's missing or damaged is named" {
  in_back_office(() => {
    write_file("returns.csv", "{returns_csv}10001111,502,ten,A,25.00\n")
    expect run_preview() == stopped_by(
      "returns.csv: amount: must be a number with at most 2 decimal places, on line 5"
    )
    write_file("customers.csv", "{customers_csv}10001111,C10,Cy Park,cy@example.com\n")
    expect run_preview()
      == stopped_by("customers.csv: account 10001111 is listed under two customers")
    remove_file("customers.csv")
    expect run_preview() == stopped_by("customers.csv: no such file or folder")
  })
}

test "returns that are headed Check are refused, and don't go without their numbers" {
  in_back_office(() => {
    write_file("returns.csv", returns_csv.replace("check", "Check"))
    refusal = stopped_by("returns.csv: the heading Check has to be check, in lower case")
    expect run_preview() == refusal
    expect run_refused(send_command()) == refusal
  })
}

fn refused_as_cut_short(file: Str) -> CommandResult {
  stopped_by(
    "{file}: it doesn't end with a line break, so it may have been cut short. If it's whole, "
      + "add a line break at its end"
  )
}

test "a fee or an address that's cut short isn't used" {
  in_back_office(() => {
    (file, contents) = each(
      ("returns.csv", returns_csv.cut_text("5.00\n10002222").0),  // The last fee is 1.
      ("customers.csv", customers_csv.trim_suffix("m\n")),
    )
    write_file(file, contents)
    expect run_preview() == refused_as_cut_short(file)
    expect run_send() == refused_as_cut_short(file)
    expect Checkpoint {}.outgoing_calls("MAIL").is_empty()
  })
}

test "wherever either file is cut, it's refused unless its last line is finished" {
  (file, contents) = each(("returns.csv", returns_csv), ("customers.csv", customers_csv))
  whole = contents.replace("\n", each("\n", "\r\n")).into_bytes()
  in_back_office(() => {
    // This goes by bytes, so it also cuts a line break and a character in two.
    for size in 0..=whole.size {
      write_file(file, whole[..size])
      if whole[..size].last() == '\n' {
        expect run_preview().exit_code == 0
      } else {
        expect run_preview() == refused_as_cut_short(file)
        expect run_send() == refused_as_cut_short(file)
      }
    }

    expect Checkpoint {}.outgoing_calls("MAIL").is_empty()
  })
}

test "a whole file that isn't UTF-8 isn't said to be cut short" {
  in_back_office(() => {
    utf16 = returns_csv.bytes.flat_map(byte => [byte, 0])
    write_file("returns.csv", concat([[0xff, 0xfe], utf16]))
    expect run_preview() == stopped_by("returns.csv: it isn't UTF-8 text")
  })
}
