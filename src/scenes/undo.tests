// Taking back a finding with `settle --undo`.
import tasks
import server/scenarios {
  CommandResult, power_loss, remove_file, run_command, set_peer, start_command, wait, write_file,
}
import ../ledger
import ./back_office {
  all_sent, anns_notice_id, anns_record, dees_file, dees_notice_id, in_back_office, mail_counts,
  mail_to, no_address_for_bo, no_letters, post_command, recorded, run_open, run_post, run_send,
  run_settle, run_undo, send_command, send_to_scripted_relay, send_with_relay_down, stopped_by,
  taken_back, with_scripted_relay,
}
import ./old_records { both_letters, letter_to_bo, with_each_standing, with_old_findings }
import ./scripted_relay { Mailroom, Script }

with scenarios

test "a notice is in doubt just as it was once arrived or lost is taken back" {
  finding = each("arrived", "lost")
  in_back_office(() => {
    // One run ends while it's sending, and the other sees the connection drop.
    command = send_command()
    set_peer("relay", each(:stall, :drop))
    _ = start_command(command)
    wait(5s)
    power_loss()
    set_peer("relay", :ok)
    expect run_send().exit_code == 0

    before = (run_open(), run_send())
    wait(1h)
    expect run_settle("--customer C1", finding).exit_code == 0
    expect run_undo("--customer C1", finding).exit_code == 0
    expect (run_open(), run_send()) == before
    expect run_post() == no_letters() and mail_counts() == (1, 1)
  })
}

test "findings are taken back latest first, and the record keeps who did each and when" {
  with_each_standing(() => {
    in_doubt = run_open()
    expect run_settle("--customer C1", "lost").exit_code == 0
    lost = run_open()
    expect run_settle("--customer C1", "handled", by: "Vi").exit_code == 0
    made = anns_record().findings

    wait(1h)
    expect run_undo("--customer C1", "handled").exit_code == 0 and run_open() == lost
    expect run_undo("--customer C1", "lost", by: "Ed").exit_code == 0 and run_open() == in_doubt
    expect run_settle("--customer C1", "lost", by: "Mo").exit_code == 0 and run_open() == lost
    expect run_post() == both_letters()

    record = anns_record()
    expect record.findings is [afresh] and afresh.by == "Mo"
    expect record.taken_back.map(back => back.signed) == made.reversed()
    expect record.taken_back.map(back => Text(back.by)) == ["Al", "Ed"]
    expect record.taken_back.all(back => 1h <= back.at - back.signed.at < 61m)
  })
}

test "what can't be taken back is refused, says whose notice it is, and changes nothing" {
  with_each_standing(() => {
    expect run_settle("--customer C1", "lost").exit_code == 0
    expect run_settle("--customer C1", "handled").exit_code == 0
    expect run_settle("--customer C2", "handled").exit_code == 0
    expect run_undo("--customer C2", "handled").exit_code == 0

    before = (run_open(), anns_record())
    for (whose, finding, why) in [
      ("customer C1", "lost", "its latest finding is handled"),
      ("customer C2", "handled", "it has no finding to take back"),
      ("customer C10", "arrived", "it has no finding to take back"),
      ("account 40004444", "handled", "it has no finding to take back"),
      ("customer C9", "lost", "there's no such notice on record"),
      ("account C1", "handled", "there's no such notice on record"),
    ] {
      expect run_undo("--{whose}", finding)
        == stopped_by("can't take back {finding} from {whose}'s notice for 2027-01-07: {why}")
    }

    for options in ["", "--as handled --undo handled"] {
      expect run_command(
        "settle --day 2027-01-07 --customer C1 {options} --by Jo --records records"
      ) == stopped_by("settle takes either --as or --undo (see --help)")
    }

    expect (run_open(), anns_record()) == before
  })
}

test "lost isn't taken back once its letter is posted, so there's no second letter" {
  with_each_standing(() => {
    expect run_settle("--customer C1", "lost").exit_code == 0
    expect run_post() == both_letters()
    posted = anns_record()
    expect run_undo("--customer C1", "lost") == stopped_by(
      "can't take back lost from customer C1's notice for 2027-01-07: its letter has been posted since"
    )
    expect anns_record() == posted
  })
}

test "a notice that's no longer handled can be posted, or corrected and emailed" {
  with_old_findings(() => {
    for whose in ["--customer C2", "--account 40004444"] {
      expect run_undo(whose, "handled").exit_code == 0
    }

    expect run_post() == CommandResult { stdout: letter_to_bo }
    set_peer("relay", :ok)
    write_file("customers.csv", "{no_address_for_bo}40004444,C4,Di,di@example.com\n")
    expect run_send().exit_code == 0 and mail_to("di@example.com").size == 1
    expect not run_open().stdout.contains("2027-01-07")
  })
}

test "taking back handled forgets a refusal, and the finding outlasts the next ones" {
  with Mailroom = Script.new([]) {
    with_scripted_relay(() => {
      Mailroom.set_recipient_reply("550 5.1.1 no such user")
      expect send_to_scripted_relay().exit_code == 0
      expect run_settle("--customer C1", "handled").exit_code == 0
      expect run_undo("--customer C1", "handled").exit_code == 0
      expect run_open().stdout.contains("Ann Lee: not sent yet")
      history = anns_record().taken_back

      expect send_to_scripted_relay().exit_code == 0 and anns_record().state is :address_refused
      Mailroom.set_recipient_reply("250 ok")
      expect send_to_scripted_relay(flags: "--retry-refused") == all_sent(now: 2, earlier: 0)
      expect history.size == 1 and anns_record().taken_back == history
    })
  }
}

test "a finding is taken back on a day that has no saved notices" {
  finding = each("arrived", "lost")
  with_each_standing(() => {
    listed = run_open()
    expect run_settle("--customer C9", finding, "2027-01-06").exit_code == 0
    expect run_undo("--customer C9", finding, "2027-01-06")
      == taken_back("Customer C9", finding, "2027-01-06")
    expect run_open() == listed

    expect run_settle("--account 40004444", "handled").exit_code == 0
    remove_file("records/2027-01-07/notices")
    expect run_undo("--account 40004444", "handled") == taken_back("Account 40004444", "handled")
  })
}

test "findings that an earlier release recorded are taken back, and their notices are open again" {
  with_old_findings(() => {
    expect run_undo("--customer C1", "arrived") == taken_back("Customer C1, Ann Lee", "arrived")
    expect run_undo("--customer C9", "lost", "2027-01-06")
      == taken_back("Customer C9, Dee Fox", "lost", "2027-01-06")
    expect run_undo("--customer C10", "handled") == taken_back("Customer C10, Cy Park", "handled")
    expect run_undo("--account 40004444", "handled") == taken_back("Account 40004444", "handled")
    expect run_undo("--customer C2", "arrived") == stopped_by(
      "can't take back arrived from customer C2's notice for 2027-01-07: its latest finding is handled"
    )

    expect run_open() == CommandResult {
      exit_code: 1,
      stdout: """
        2027-01-06 Customer C9, Dee Fox: fate unknown, 1 check, fees $25.00
            To dee@example.com at 2027-01-06T08:00:00.123456Z, message {dees_notice_id}
        2027-01-07 Customer C1, Ann Lee: fate unknown, 1 check, fees $25.00
            To ann@example.com at 2027-01-07T08:00:00.123456Z, message {anns_notice_id}
        2027-01-07 Customer C10, Cy Park: not sent yet, 1 check, fees $25.00
        2027-01-07 Account 40004444: not in the customers file, 1 check, fees $10.00

        4 notices open.

        """,
    }

    expect run_settle("--customer C1", "arrived") == recorded("Customer C1, Ann Lee", "arrived")
    expect send_with_relay_down("2027-01-07") == CommandResult {
      exit_code: 1,
      stdout: """
        Notices for 2027-01-07: 0 sent now, 0 sent earlier, 2 closed.

        Customers without an address:
          Account 40004444: it isn't in the customers file
            Account 40004444, check 12, $5.00, fee $10.00: The account is closed

        Not sent yet:
          Customer C10, Cy Park: couldn't connect to the relay: connection refused

        1 notice left to send. Run the command again.

        """,
    }
  })
}

test "a finding that an earlier release recorded under a blank name can be taken back" {
  with_old_findings(() => {
    record = scenarios.read_file(dees_file) else panic("Dee has a record")
    write_file(dees_file, record.replace("Back office", " "))
    expect run_undo("--customer C9", "lost", "2027-01-06").exit_code == 0
  })
}

test "a finding is taken back wholly or not at all, whatever fails" {
  undo = each("--customer C1 --undo arrived", "--account 40004444 --undo handled")
  with_old_findings(() => {
    scenarios.check_all_or_nothing(
      "settle --day 2027-01-07 {undo} --by Al --records records",
      reads: ["open --records records"],
      ignored_files: ["records/2027-01-07"],
    )
  })
}

test "of operators who post a letter and take back its lost at the same time, just one does" {
  with_each_standing(() => {
    expect run_settle("--customer C1", "lost").exit_code == 0
    undo = "settle --day 2027-01-07 --customer C1 --undo lost --by Al --records records"
    commands = [undo, post_command(), undo]
    results = simulate(only: [], () => tasks.map_index(3, i => run_command(commands[i])))

    printed = results.map(result => result.stdout).join("")
    undone = printed.count("is taken back")
    expect printed.count("Dear Ann Lee") + undone == 1
    expect anns_record().taken_back.size == undone
    expect anns_record().state == if undone == 1 { ledger.State.uncertain } else { :posted }
  })
}
