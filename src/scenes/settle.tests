// Recording a finding with `settle --as`.
import server/scenarios { Checkpoint, run_command, set_peer, wait, write_file }
import ./back_office {
  anns_record, mail_to, no_address_for_bo, recorded, returns_csv, run_open, run_send, run_settle,
  send_command, send_to_scripted_relay, stopped_by, with_scripted_relay,
}
import ./old_records { with_each_standing }
import ./scripted_relay { Mailroom, Script }

with scenarios

test "a notice that arrived is closed, and send leaves it out of its lists" {
  with_each_standing(() => {
    expect run_settle("--customer C1", "arrived") == recorded("Customer C1, Ann Lee", "arrived")
    expect not run_open().stdout.contains("Ann Lee")

    set_peer("relay", :ok)
    report = run_send().stdout
    expect report.starts_with("Notices for 2027-01-07: 1 sent now, 0 sent earlier, 1 closed.\n")
    expect not report.contains("Ann Lee") and mail_to("ann@example.com").is_empty()
  })
}

test "a lost notice needs a letter, and is never emailed again" {
  with_each_standing(() => {
    expect run_settle("--customer C1", "lost") == recorded("Customer C1, Ann Lee", "lost")
    expect run_open().stdout.contains("C1, Ann Lee: needs a letter, 1 check, fees $25.00\n2027")

    set_peer("relay", :ok)
    write_file("customers.csv", no_address_for_bo.replace("ann@", each("ann@", "lee@")))
    expect run_command("{send_command()} --retry-refused").stdout.starts_with("""
      Notices for 2027-01-07: 1 sent now, 0 sent earlier.

      Customers without an address:
        Customer C1, Ann Lee: the email was lost
          Account 10001111, check 501,
      """)
    expect Checkpoint {}.outgoing_calls("MAIL").size == 1 and mail_to("cy@example.com").size == 1
  })
}

test "a notice keeps each finding with its name and time, and a repeat changes nothing" {
  with_each_standing(() => {
    expect run_settle("--customer C1", "lost").exit_code == 0
    lost = anns_record()
    wait(1h)
    expect run_settle("--customer C1", "lost", by: "Al") == recorded("Customer C1, Ann Lee", "lost")
    expect anns_record() == lost

    expect run_settle("--customer C1", "handled", by: "Al").exit_code == 0
    expect anns_record().findings is [first, second]
      and (first.finding, first.by, second.finding, second.by) == (:lost, "Jo", :handled, "Al")
      and 1h <= second.at - first.at < 61m
    expect run_settle("--customer C1", "lost") == stopped_by(
      "can't record customer C1's notice for 2027-01-07 as lost: it's already recorded as handled"
    )
  })
}

test "a finding that doesn't fit is refused, and says whose notice it is" {
  with_each_standing(() => {
    listed = run_open()
    for (whose, finding, why) in [
      ("customer C10", "arrived", "no email has gone, so its fate isn't unknown"),
      ("customer C2", "lost", "no email has gone, so its fate isn't unknown"),
      ("account 40004444", "lost", "no email has gone, so its fate isn't unknown"),
      ("customer C1", "handled", "its fate is unknown. Record it as arrived or lost"),
      ("customer C9", "arrived", "there's no such notice on record"),
      ("customer 40004444", "handled", "there's no such notice on record"),
      ("account 20002222", "handled", "there's no such notice on record"),
    ] {
      expect run_settle("--{whose}", finding)
        == stopped_by("can't record {whose}'s notice for 2027-01-07 as {finding}: {why}")
    }

    for whose in ["", "--customer C2 --account 40004444"] {
      expect run_settle(whose, "handled")
        == stopped_by("settle takes either --customer or --account (see --help)")
    }

    expect run_open() == listed
  })
}

test "a notice is handled with its latest checks, and not those of an email that was refused" {
  with Mailroom = Script.new([:deferred]) {
    with_scripted_relay(() => {
      expect send_to_scripted_relay().exit_code == 1 and anns_record().state is :released
      write_file("returns.csv", returns_csv.replace("12.50", "10.00"))
      Mailroom.set_recipient_reply("451 try later")
      expect send_to_scripted_relay().exit_code == 1

      expect run_settle("--customer C1", "handled").exit_code == 0
      expect send_to_scripted_relay().stdout
        == "Notices for 2027-01-07: 0 sent now, 1 sent earlier, 1 closed.\n\nNothing left to send.\n"
    })
  }
}

test "a day with no saved notices takes arrived and lost, and not handled" {
  finding = each("arrived", "lost")
  with_each_standing(() => {
    expect run_settle("--customer C9", finding, "2027-01-06")
      == recorded("Customer C9", finding, "2027-01-06")
    expect run_open().stdout.contains("2027-01-06 Customer C9: needs a letter, 1 check")
      == (finding == "lost")

    for day in ["2027-01-06", "2027-01-05"] {
      expect run_settle("--customer C9", "handled", day) == stopped_by(
        "can't record customer C9's notice for {day} as handled: {day} has no saved notices. "
          + "Run `send` for that day first"
      )
    }
  })
}

test "a finding is recorded wholly or not at all, whatever fails" {
  finding = each("--customer C1 --as lost", "--account 40004444 --as handled")
  with_each_standing(() => {
    scenarios.check_all_or_nothing(
      "settle --day 2027-01-07 {finding} --by Jo --records records",
      reads: ["open --records records"],
      ignored_files: ["records/2027-01-07"],
    )
  })
}
