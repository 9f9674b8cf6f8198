// Returns that repeat another day's, whichever command meets them.
import tasks
import server/scenarios { CommandResult, run_command, write_file }
import ./back_office {
  all_sent, anns_file, anns_file_on_the_6th, anns_row, bos_file, bos_file_on_the_6th, bos_row,
  cys_row, in_back_office, mail_counts, no_address_for_bo, record_in, refused_as_repeat_of,
  refused_as_sharing, returns_csv, returns_of, run_post, run_refused, run_send, run_settle,
  run_undo, send_command, send_with_relay_down, try_wrong_day_with_relay_down, write_returns,
}
import ./old_records {
  old_marker, old_record_of_ann, old_record_of_bo, old_returns, with_old_records,
}

with scenarios

test "one file isn't sent as two days', unless the operator says that the checks came back" {
  in_back_office(() => {
    expect run_send().exit_code == 0
    next_day = send_command("2027-01-08")
    expect run_refused(next_day) == refused_as_repeat_of("2027-01-07")
    expect mail_counts() == (1, 1)

    expect run_command("{next_day} --returned-again").exit_code == 0
    expect run_command(next_day).exit_code == 0
    expect run_send() == all_sent(now: 0, earlier: 2)
    expect mail_counts() == (2, 2)
  })
}

test "a corrected file isn't sent as another day's" {
  in_back_office(() => {
    expect run_command(send_command("2027-01-06")).exit_code == 0
    write_file("returns.csv", returns_csv.replace("15.00", "20.00"))
    expect run_send() == refused_as_sharing("2027-01-06", 3, 3)
    expect mail_counts() == (1, 1)
  })
}

test "a new file with a check that has come back isn't said to have been run already" {
  in_back_office(() => {
    write_file("customers.csv", no_address_for_bo)
    write_returns([anns_row, bos_row])
    expect run_command(send_command("2027-01-05")).exit_code == 0

    write_returns([anns_row, cys_row])
    expect run_refused(send_command()) == refused_as_sharing("2027-01-05", 1, 2)
    expect run_command("{send_command()} --returned-again") == all_sent(now: 2, earlier: 0)
  })
}

test "each day's file gets its own notices, and any number of days may have none" {
  in_back_office(() => {
    expect run_send().exit_code == 0
    write_file("returns.csv", returns_csv.replace("501", "502").replace(",77,", ",78,"))
    expect run_command(send_command("2027-01-08")).exit_code == 0

    write_returns([])
    expect run_command(send_command("2027-01-09")).exit_code == 0
    expect run_command(send_command("2027-01-10")).exit_code == 0
    expect mail_counts() == (2, 2)
  })
}

test "a file with no returns repeats nothing, even a day that one was tried on" {
  in_back_office(() => {
    for contents in [returns_of([]), returns_csv] {
      write_file("returns.csv", contents)
      expect run_command(send_command("2027-01-06")).exit_code == 0
    }

    write_returns([])
    expect run_send() == all_sent(now: 0, earlier: 0)
  })
}

test "a wrong day on which nothing went doesn't hold up the right one" {
  in_back_office(() => {
    try_wrong_day_with_relay_down()
    expect run_send() == all_sent(now: 2, earlier: 0)
  })
}

test "a wrong day on which nothing went can't be rerun once the right one's notices have gone" {
  in_back_office(() => {
    try_wrong_day_with_relay_down()
    expect run_command("{send_command()} --returned-again") == all_sent(now: 2, earlier: 0)
    expect run_command(send_command("2027-01-06")) == refused_as_repeat_of("2027-01-07")
    expect mail_counts() == (1, 1)
  })
}

test "a file that was tried under a wrong day repeats it only if it shares a check with what went" {
  (sixths_rows, is_repeat) = each(
    ("10001111,1,10,A,5", false),
    ("10001111,1,10,A,5 10001111,2,10,A,5 20002222,77,80.10,A,5", true),
  )
  in_back_office(() => {
    try_wrong_day_with_relay_down()
    write_returns(sixths_rows.words().map(row => Text(row)))
    expect run_command("{send_command("2027-01-06")} --drop-checks").exit_code == 0

    write_file("returns.csv", returns_csv)
    expect run_send()
      == if is_repeat { refused_as_repeat_of("2027-01-06") } else { all_sent(now: 2, earlier: 0) }
  })
}

test "handling a notice is refused as a repeat as a rerun is, and counts against other days" {
  in_back_office(() => {
    try_wrong_day_with_relay_down()
    expect send_with_relay_down("2027-01-07").exit_code == 1
    expect run_settle("--customer C2", "handled").exit_code == 0

    expect run_command(send_command("2027-01-06")) == refused_as_repeat_of("2027-01-07")
    expect run_settle("--customer C1", "handled", "2027-01-06")
      == refused_as_repeat_of("2027-01-07")
    expect run_settle("--customer C1 --returned-again", "handled", "2027-01-06").exit_code == 0
    expect run_settle("--customer C2", "handled", "2027-01-06").exit_code == 0
  })
}

test "a wrong day's letters aren't posted once the right day's are" {
  in_back_office(() => {
    write_file("customers.csv", no_address_for_bo)
    for day in ["2027-01-06", "2027-01-07"] { expect send_with_relay_down(day).exit_code == 1 }
    expect run_post().stdout.contains("Dear Bo Díaz")

    expect run_post(day: "2027-01-06") == refused_as_repeat_of("2027-01-07")
    expect run_post("--returned-again", "2027-01-06").stdout.contains("Dear Bo Díaz")
    expect run_post("--reprint", "2027-01-06").stdout.contains("Dear Bo Díaz")
  })
}

test "taking back isn't refused as a repeat, and a day with nothing gone is compared afresh" {
  in_back_office(() => {
    try_wrong_day_with_relay_down()
    expect run_settle("--customer C1", "handled", "2027-01-06").exit_code == 0
    expect run_send() == refused_as_repeat_of("2027-01-06")
    expect run_undo("--customer C1", "handled", "2027-01-06").exit_code == 0
    expect run_send() == all_sent(now: 2, earlier: 0)

    expect run_settle("--customer C1 --returned-again", "handled", "2027-01-06").exit_code == 0
    expect run_undo("--customer C1", "handled", "2027-01-06").exit_code == 0
    expect run_command(send_command("2027-01-06")) == refused_as_repeat_of("2027-01-07")
    expect mail_counts() == (1, 1)
  })
}

// The report of a run that found the relay down, with Ann's notice the first of several.
fn none_sent(day: Str, others: [Str]) -> CommandResult {
  CommandResult {
    exit_code: 1,
    stdout: """
      Notices for {day}: 0 sent now, 0 sent earlier.

      Not sent yet:
        Customer C1, Ann Lee: couldn't connect to the relay: connection refused
      {others.map(other => "  Customer {other}: not tried\n").join("")}
      {others.size + 1} notices left to send. Run the command again.

      """,
  }
}

test "an earlier release's records refuse most of their checks for 14 days, and never just half" {
  records: List<(Text, Text)> = [
    (anns_file_on_the_6th, old_record_of_ann),
    (bos_file_on_the_6th, old_record_of_bo),
    ("records/2027-01-06/{old_marker}", ""),
  ]
  with_old_records(records, () => {
    write_file("returns.csv", "{old_returns.replace("15.00", "20.00")}{cys_row}\n")
    expect send_with_relay_down("2027-01-07") == refused_as_sharing("2027-01-06", 2, 3)
    expect send_with_relay_down("2027-01-21")
      == none_sent("2027-01-21", ["C2, Bo Díaz", "C10, Cy Park"])

    write_returns([anns_row, cys_row])
    expect send_with_relay_down("2027-01-07") == none_sent("2027-01-07", ["C10, Cy Park"])
  })
}

test "a wrong day in an earlier release's records can be taken back, and not rerun" {
  with_old_records([("records/2027-01-06/{old_marker}", "")], () => {
    expect send_with_relay_down("2027-01-07") == none_sent("2027-01-07", ["C2, Bo Díaz"])

    write_file(anns_file, old_record_of_ann)
    write_file(bos_file, old_record_of_bo)
    expect send_with_relay_down("2027-01-06") == refused_as_repeat_of("2027-01-07")
  })
}

test "a wrong day's marker in an earlier release's records doesn't hold up other checks" {
  records: List<(Text, Text)> = [
    (anns_file_on_the_6th, old_record_of_ann),
    ("records/2027-01-06/returns-82160aea0d29c1b6763a8624af542c4d", ""),
    ("records/2027-01-06/returns-d0f473b1c1e163a404e0b302f3eab7ec", ""),
  ]
  with_old_records(records, () => {
    write_returns([cys_row])
    expect send_with_relay_down("2027-01-07") == CommandResult {
      exit_code: 1,
      stdout: """
        Notices for 2027-01-07: 0 sent now, 0 sent earlier.

        Not sent yet:
          Customer C10, Cy Park: couldn't connect to the relay: connection refused

        1 notice left to send. Run the command again.

        """,
    }
  })
}

test "whatever fails as a file is sent, a corrected one under another day mails nobody twice" {
  in_back_office(() => {
    command = send_command("2027-01-06")
    _ = simulate(() => run_command(command))
    write_file("returns.csv", returns_csv.replace("15.00", "20.00"))

    // Ann's notice has two of the three checks, and Bo's has the other.
    shared = [(anns_file_on_the_6th, 2), (bos_file_on_the_6th, 1)].sum(((file, rows)) => {
      if record_in(file) is some(record) and record.state.may_have_gone { rows } else { 0 }
    })

    expect run_send()
      == if shared == 0 {
        all_sent(now: 2, earlier: 0)
      } else {
        refused_as_sharing("2027-01-06", shared, 3)
      }

    expect mail_counts().0 <= 1 and mail_counts().1 <= 1
  })
}

test "operators who run one file under different days at the same time send one notice each" {
  in_back_office(() => {
    commands = ["2027-01-06", "2027-01-07", "2027-01-08"].map(day => send_command(day))
    results = simulate(only: [], () => tasks.map_index(3, i => run_command(commands[i])))
    expect results.map(result => result.exit_code).sorted() == [0, 2, 2]
    expect mail_counts() == (1, 1)
  })
}
