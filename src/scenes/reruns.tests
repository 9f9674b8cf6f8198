// What a rerun of `send` may change in its own day's notices.
import random
import server/scenarios {
  CommandResult, power_loss, remove_file, run_command, set_peer, start_command, wait, write_file,
}
import ./back_office {
  all_sent, anns_file, anns_other_row, anns_row, bos_file, bos_other_row, bos_row, customers_csv,
  cys_row, in_back_office, mail_counts, mail_to, no_address_for_bo, nothing_open, one_open, pick,
  recorded, refused_as_sharing, refused_for_dropping, returns_csv, returns_of, run_open,
  run_refused, run_send, run_settle, send_command, send_to_ann_only, send_with_relay_down,
  stopped_by, with_two_open, write_returns,
}
import ./old_records {
  mixed_returns, old_record_of_ann, old_saved_notices, with_each_standing, with_old_letters,
}

with scenarios

test "a rerun is refused if its files would change a notice that has gone" {
  in_back_office(() => {
    send_to_ann_only()
    (file, contents) = each(
      ("returns.csv", "{returns_csv}{anns_other_row}\n"),
      ("returns.csv", returns_csv.replace("12.50", "12.00")),
      ("returns.csv", returns_of([anns_row, bos_row])),
      ("customers.csv", customers_csv.replace("C1,", "C8,")),
      ("customers.csv", customers_csv.replace("C2,Bo Díaz,bo@", "C1,Ann Lee,ann@")),
    )
    write_file(file, contents)

    expect run_send() == stopped_by(
      "customer C1's notice for this day has gone, or may have, and these files give them "
        + "different checks. Check --day, and use the files that it was sent from"
    )
    expect mail_counts() == (1, 0)
  })
}

test "a rerun can't change a handled notice's checks, or move them to another notice" {
  with_each_standing(() => {
    expect run_settle("--account 40004444", "handled") == recorded("Account 40004444", "handled")
    expect run_settle("--customer C2", "handled").exit_code == 0

    (file, contents, whose) = each(
      ("customers.csv", "{no_address_for_bo}40004444,C4,Di,di@example.com\n", "account 40004444"),
      ("returns.csv", mixed_returns.replace("D,10.00", "D,11.00"), "account 40004444"),
      (
        "customers.csv",
        no_address_for_bo.replace("C2,Bo Díaz,", "C4,Di,di@example.com"),
        "customer C2",
      ),
      ("returns.csv", mixed_returns.replace("{bos_other_row}\n", ""), "customer C2"),
    )
    write_file(file, contents)
    result = run_send()
    expect result.exit_code == 2 and result.stderr.starts_with("notices: {whose}'s notice")
  })
}

test "a rerun may have its rows in another order, and corrections to notices that haven't gone" {
  in_back_office(() => {
    send_to_ann_only()
    write_returns(["10002222,9,45,C,12.5", "20002222,77,80.10,D,10.00", "10001111,501,1200,A,25"])

    expect run_send() == all_sent(now: 1, earlier: 1)
    expect mail_to("bo@example.com")[0].body.contains("Total fees: $10.00")
  })
}

test "a run saves its notices before it mails any, and one that's refused leaves them alone" {
  in_back_office(() => {
    command = send_command()
    set_peer("relay", :stall)
    _ = start_command(command)
    wait(5s)
    power_loss()
    saved = scenarios.read_file("records/2027-01-07/notices")
    expect saved is some(text) and text.contains("Ann Lee") and text.contains("Bo Díaz")

    write_file("returns.csv", returns_csv.replace("12.50", "12.00"))
    expect run_send().exit_code == 2
    expect run_command(send_command("2027-01-08")) == refused_as_sharing("2027-01-07", 2, 3)
    expect scenarios.read_file("records/2027-01-07/notices") == saved
    expect scenarios.read_file("records/2027-01-08/notices") is none
  })
}

test "a new file under yesterday's --day doesn't drop yesterday's open notices" {
  with_two_open(() => {
    set_peer("relay", :ok, optional: true)
    write_returns([cys_row])
    expect run_refused(send_command("2027-01-06")) == refused_for_dropping("customer C1")
    expect run_open().stdout.ends_with("\n2 notices open.\n")
  })
}

test "with --drop-checks, a rerun goes ahead without the checks that it lacks" {
  with_two_open(() => {
    write_returns([anns_row])
    expect run_command("{send_command("2027-01-06")} --drop-checks") == CommandResult {
      exit_code: 1,
      stdout: """
        Notices for 2027-01-06: 0 sent now, 0 sent earlier.

        Not sent yet:
          Customer C1, Ann Lee: couldn't connect to the relay: connection refused

        1 notice left to send. Run the command again.

        """,
    }

    expect run_open()
      == one_open("2027-01-06 Customer C1, Ann Lee: not sent yet, 1 check, fees $25.00")
  })
}

test "a day whose saved notices are missing or damaged is rerun with no option" {
  with_two_open(() => {
    saved = scenarios.read_file("records/2027-01-06/notices") else panic("the day was run")
    expect run_settle("--customer C1", "handled", "2027-01-06").exit_code == 0

    // The last of these can be read, but disagrees with Ann's record.
    if each<Text?>(none, "", saved.trim_suffix("]}\n"), saved.replace("501", "502")) is some(text) {
      write_file("records/2027-01-06/notices", text)
      expect run_open().stderr.contains("2027-01-06/notices is damaged")
    } else {
      remove_file("records/2027-01-06/notices")
    }

    write_returns([anns_row])
    expect send_with_relay_down("2027-01-06").exit_code == 0
    expect run_open() == nothing_open()
  })
}

test "saved notices that disagree with a sent one are replaced, whatever other checks they have" {
  with_old_letters(() => {
    remove_file(bos_file)
    write_file(anns_file, old_record_of_ann)
    write_file("records/2027-01-07/notices", old_saved_notices.replace("501", "502"))
    write_returns([anns_row])
    expect send_with_relay_down("2027-01-07") == all_sent(now: 0, earlier: 1)
  })
}

test "--drop-checks can't take away a posted notice, but clears a day on which nothing went" {
  with_old_letters(() => {
    write_returns([anns_row])
    expect run_refused("{send_command()} --drop-checks").stderr.contains("customer C2's notice")

    write_returns([anns_row, bos_row])
    expect send_with_relay_down("2027-01-08", "--returned-again") == CommandResult {
      exit_code: 1,
      stdout: """
        Notices for 2027-01-08: 0 sent now, 0 sent earlier.

        Customers without an address:
          Customer C2, Bo Díaz: no address is on file
            Account 20002222, check 77, $80.10, fee $15.00: The account is closed

        Not sent yet:
          Customer C1, Ann Lee: couldn't connect to the relay: connection refused

        1 notice left to send. Run the command again.

        """,
    }

    write_returns([])
    expect send_with_relay_down("2027-01-08", "--drop-checks") == CommandResult {
      stdout: "Notices for 2027-01-08: 0 sent now, 0 sent earlier.\n\nNothing left to send.\n",
    }

    expect run_open() == nothing_open()
  })
}

test "whatever fails, a rerun with no option drops no check" {
  with_two_open(() => {
    write_returns([anns_row, cys_row])
    command = send_command("2027-01-06")
    listed = run_open()
    _ = simulate(() => run_command(command))
    expect run_open() == listed
  })
}

// Rows that have the same `check` are the same check.
table Row       | check: Str | cells: Str {
  first         | "a"        | "10001111,1,10,A,5"
  other_fee     | "a"        | "10001111,1,10.00,A,6"
  other_reason  | "a"        | "10001111,1,10,D,5"
  other_number  | "b"        | "10001111,01,10,A,5"
  other_amount  | "c"        | "10001111,1,11,A,5"
  other_account | "d"        | "20002222,1,10,A,5"
  unlisted      | "e"        | "40004444,1,10,A,5"
}

fn draw_rows(edit rng: random.Rng, max_size: Size) -> List<Row> {
  List.filled_by(rng.below(max_size + 1), _ => pick(edit rng, Row.all))
}

fn write_rows(rows: [Row]) { write_returns(rows.map(row => Text(row.cells))) }

fn whose_row(row: Row) -> Str {
  match row {
    :other_account => "customer C2"
    :unlisted => "account 40004444"
    else => "customer C1"
  }
}

test "a rerun is refused just when a check would leave the day's notices, and says whose" {
  var rng = random.new(each(0..200))
  saved = draw_rows(edit rng, 3)
  rerun = draw_rows(edit rng, 9)
  dropped = saved.filter(row => {
    saved.count(had => had.check == row.check) > rerun.count(new => new.check == row.check)
  })

  in_back_office(() => {
    write_file("customers.csv", no_address_for_bo)
    write_rows(saved)
    expect send_with_relay_down("2027-01-06").exit_code != 2

    // A check that only moves to another notice isn't dropped.
    if rng.below(2) == 0 {
      write_file("customers.csv", "account,customer,name,email\n40004444,C1,Di,\n10001111,C7,Ed,\n")
    }

    write_rows(rerun)
    if dropped.is_empty() {
      expect send_with_relay_down("2027-01-06").exit_code != 2
    } else {
      result = run_refused(send_command("2027-01-06"))
      expect dropped.any(row => result == refused_for_dropping(whose_row(row)))
    }
  })
}
