// `send`, with a relay that works, is down or refuses.
import server/scenarios {
  CommandResult, power_loss, run_command, set_certificate_problem, set_peer, write_file,
}
import ./back_office {
  all_sent, anns_file, anns_notice_id, customers_csv, fates_of, in_back_office, mail_counts,
  mail_to, notice_to_ann, returns_csv, run_send, send_command, send_to_scripted_relay,
  send_with_relay_down, with_scripted_relay,
}
import ./old_records { old_marker, old_record_of_ann_in_doubt, with_old_records }
import ./scripted_relay { Fate, Mailroom, Script }

with scenarios

test "each customer gets one notice, however often the command runs" {
  in_back_office(() => {
    expect run_send() == all_sent(now: 2, earlier: 0)
    expect run_send() == all_sent(now: 0, earlier: 2)
    expect mail_counts() == (1, 1)

    mail = copy mail_to("ann@example.com")[0]
    expect mail.header("subject") == "Returned check notice for 2027-01-07"
    expect mail.body.replace("\r\n", "\n") == notice_to_ann
    expect mail_to("bo@example.com")[0].body.starts_with("Dear Bo Díaz,")
  })
}

test "notices wait while the relay is down" {
  in_back_office(() => {
    command = send_command()
    set_peer("relay", :down)
    expect run_command(command) == CommandResult {
      exit_code: 1,
      stdout: """
        Notices for 2027-01-07: 0 sent now, 0 sent earlier.

        Not sent yet:
          Customer C1, Ann Lee: couldn't connect to the relay: connection refused
          Customer C2, Bo Díaz: not tried

        2 notices left to send. Run the command again.

        """,
    }

    set_peer("relay", :ok)
    expect run_send() == all_sent(now: 2, earlier: 0)
  })
}

test "nothing goes to a relay whose certificate isn't trusted" {
  in_back_office(() => {
    command = send_command()
    set_certificate_problem("relay", :wrong_host)
    expect run_command(command).stdout.contains("Customer C1, Ann Lee: TLS failed")
    expect mail_counts() == (0, 0)
  })
}

test "notices wait while the relay refuses their sender, and go once that's corrected" {
  with Mailroom = Script.new([]) {
    with_scripted_relay(() => {
      expect send_to_scripted_relay(sender: "ofice@union.example") == CommandResult {
        exit_code: 1,
        stdout: """
          Notices for 2027-01-07: 0 sent now, 0 sent earlier.

          Not sent yet:
            Customer C1, Ann Lee: the relay said 550 5.1.0 Sender address rejected
            Customer C2, Bo Díaz: the relay said 550 5.1.0 Sender address rejected

          2 notices left to send. Run the command again.

          """,
      }

      expect send_to_scripted_relay() == all_sent(now: 2, earlier: 0)
    })
  }
}

test "notices wait while the relay serves nobody, and go once it's mended" {
  with Mailroom = Script.new([]) {
    with_scripted_relay(() => {
      Mailroom.set_recipient_reply("550 relay not permitted")
      expect send_to_scripted_relay() == CommandResult {
        exit_code: 1,
        stdout: """
          Notices for 2027-01-07: 0 sent now, 0 sent earlier.

          Not sent yet:
            Customer C1, Ann Lee: the relay said 550 relay not permitted
            Customer C2, Bo Díaz: the relay said 550 relay not permitted

          2 notices left to send. Run the command again.

          """,
      }

      Mailroom.set_recipient_reply("250 ok")
      expect send_to_scripted_relay() == all_sent(now: 2, earlier: 0)
    })
  }
}

test "a notice whose body is refused is sent by the next run" {
  refusal = each(Fate.deferred, :rejected)
  with Mailroom = Script.new([refusal]) {
    with_scripted_relay(() => {
      expect send_to_scripted_relay() == CommandResult {
        exit_code: 1,
        stdout: """
          Notices for 2027-01-07: 1 sent now, 0 sent earlier.

          Not sent yet:
            Customer C1, Ann Lee: the relay said {refusal.reply}

          1 notice left to send. Run the command again.

          """,
      }

      power_loss()
      expect send_to_scripted_relay() == all_sent(now: 1, earlier: 1)
      expect send_to_scripted_relay() == all_sent(now: 0, earlier: 2)
      expect fates_of("ann@example.com") == [refusal, :accepted]
      expect fates_of("bo@example.com") == [:accepted]
    })
  }
}

test "a notice whose body was refused goes with the corrections that were made since" {
  with Mailroom = Script.new([:deferred]) {
    with_scripted_relay(() => {
      expect send_to_scripted_relay().exit_code == 1
      write_file("returns.csv", returns_csv.replace("12.50", "10.00"))
      write_file("customers.csv", customers_csv.replace("ann@", "lee@"))
      expect send_to_scripted_relay() == all_sent(now: 1, earlier: 1)
      expect fates_of("ann@example.com") == [:deferred]
      expect Mailroom.arrivals_for("lee@example.com") is [arrival]
        and arrival.message.contains("Total fees: $35.00")
    })
  }
}

test "a notice that the relay never acknowledged is listed by every run, and not sent again" {
  in_back_office(() => {
    command = send_command()
    set_peer("relay", :drop)
    expect run_command(command).exit_code == 1

    set_peer("relay", :ok)
    for _ in 0..2 {
      result = run_send()
      expect result.exit_code == 0 and result.stdout.contains(anns_notice_id)
      expect result.stdout.contains("""
        Fate unknown, for a person to check. These won't be sent again:
          Customer C1, Ann Lee: the relay dropped the connection
            To ann@example.com at 2027-03-01T09:
        """)
    }

    expect mail_counts() == (1, 1)
    expect mail_to("ann@example.com")[0].header("message-id") == "<{anns_notice_id}@union.example>"
  })
}

test "a notice of unknown fate isn't counted as left to send" {
  records: List<(Text, Text)> = [
    (anns_file, old_record_of_ann_in_doubt),
    ("records/2027-01-07/{old_marker}", ""),
  ]
  with_old_records(records, () => {
    expect send_with_relay_down("2027-01-07") == CommandResult {
      exit_code: 1,
      stdout: """
        Notices for 2027-01-07: 0 sent now, 0 sent earlier.

        Fate unknown, for a person to check. These won't be sent again:
          Customer C1, Ann Lee: the relay dropped the connection
            To ann@example.com at 2027-01-07T08:00:00.123456Z, message {anns_notice_id}
            Account 10001111, check 501, $1,200.00, fee $25.00: There was not enough money in the account

        Not sent yet:
          Customer C2, Bo Díaz: couldn't connect to the relay: connection refused

        1 notice left to send. Run the command again.

        """,
    }
  })
}
