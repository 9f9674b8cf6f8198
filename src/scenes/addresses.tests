// What `send` does for customers whom email can't reach.
import server/scenarios { CommandResult, run_command, set_peer, write_file }
import ./back_office {
  RelayMood, all_sent, anns_file, customers_csv, fates_of, in_back_office, mail_counts, mail_to,
  run_send, send_command, send_to_scripted_relay, set_relay, with_scripted_relay, write_returns,
}
import ./old_records { old_record_of_ann, with_old_records }
import ./scripted_relay { Mailroom, Script }

with scenarios

test "customers without an address are listed with their checks, until they have one" {
  in_back_office(() => {
    write_file(
      "customers.csv",
      """
        account,customer,name,email
        10001111,C1,Ann Lee,
        20002222,C2,Bo Díaz,bo at example.com

        """,
    )
    expect run_send() == CommandResult {
      stdout: """
        Notices for 2027-01-07: 0 sent now, 0 sent earlier.

        Customers without an address:
          Customer C1, Ann Lee: no address is on file
            Account 10001111, check 501, $1,200.00, fee $25.00: There was not enough money in the account
          Customer C2, Bo Díaz: "bo at example.com" isn't an email address
            Account 20002222, check 77, $80.10, fee $15.00: The account is closed
          Account 10002222: it isn't in the customers file
            Account 10002222, check 9, $45.00, fee $12.50: Payment was stopped

        Nothing left to send.

        """,
    }

    write_file("customers.csv", customers_csv)
    expect run_send() == all_sent(now: 2, earlier: 0)
  })
}

test "a refused address counts as no address, until it's corrected" {
  with Mailroom = Script.new([]) {
    with_scripted_relay(() => {
      Mailroom.set_recipient_reply("550 5.1.1 no such user")
      expect send_to_scripted_relay().exit_code == 0

      Mailroom.set_recipient_reply("250 ok")
      write_file("customers.csv", customers_csv.replace("bo@", "diaz@"))
      result = send_to_scripted_relay()
      expect result.exit_code == 0
      expect result.stdout.contains(
        "without an address:\n  Customer C1, Ann Lee: ann@example.com was refused: the relay said 550"
      )
      expect fates_of("diaz@example.com") == [:accepted]
    })
  }
}

test "refused addresses can be tried again, in case the fault was the relay's" {
  with Mailroom = Script.new([]) {
    with_scripted_relay(() => {
      Mailroom.set_recipient_reply("550 5.1.1 no such user")
      expect send_to_scripted_relay().exit_code == 0

      Mailroom.set_recipient_reply("250 ok")
      expect send_to_scripted_relay(flags: "--retry-refused") == all_sent(now: 2, earlier: 0)
      expect send_to_scripted_relay(flags: "--retry-refused") == all_sent(now: 0, earlier: 2)
    })
  }
}

test "a refusal with no status that an earlier release recorded stays until it's retried" {
  refusal = old_record_of_ann.replace(
    `"sent","detail":""`,
    `"address_refused","detail":"the relay said 550 relay not permitted"`,
  )
  with_old_records([(anns_file, refusal)], () => {
    result = run_send()
    expect result.exit_code == 0 and result.stdout.contains("ann@example.com was refused")
    expect mail_counts() == (0, 1)
    expect run_command("{send_command()} --retry-refused") == all_sent(now: 1, earlier: 1)
  })
}

test "changing an address after a notice has gone changes nothing" {
  in_back_office(() => {
    expect run_send().exit_code == 0
    write_file("customers.csv", customers_csv.replace("bo@example.com", each("", "b@example.com")))
    expect run_send() == all_sent(now: 0, earlier: 2)
  })
}

// A small world for the model below. Each account is in the customers file once, or not at all.
table Account | number: Str | row: Str                      | goes_to: Str {
  checking    | "1001"      | "1001,C1,Ann,ann@example.com" | "ann@example.com"
  savings     | "1002"      | "1002,C1,Ann,ann@example.com" | "ann@example.com"
  namesake    | "2001"      | "2001,C2,Ann,bo@example.com"  | "bo@example.com"
  no_email    | "3001"      | "3001,C10,Cy,"                | "the list"
  unlisted    | "4001"      | ""                            | "the list"
}

test "every check ends up once, in its own customer's notice or in the list" (
  accounts: List<Account>,
  moods: [RelayMood; 2],
) {
  // Each check's number marks it wherever it's printed.
  var rows = List<Text>()
  for i, account in accounts { rows.push("{account.number},#{i}#,10.00,A,1.00") }

  in_back_office(() => {
    write_returns(rows)
    write_file(
      "customers.csv",
      "account,customer,name,email\n{Account.all.map(a => Text(a.row)).join("\n")}\n",
    )
    command = send_command()
    for mood in moods {
      set_relay(mood)
      _ = run_command(command)
    }

    set_peer("relay", :ok)
    last = run_command(command)
    expect last.exit_code == 0 and last.stdout.ends_with("Nothing left to send.\n")

    var places = Map<Text, Text>()
    places["the list"] = last.stdout.cut_text("without an address:").1 else ""
    for address in ["ann@example.com", "bo@example.com"] {
      expect mail_to(address).size <= 1
      places[address] = mail_to(address).map(mail => mail.body).join("")
    }

    for i, account in accounts {
      for place, text in places {
        expect text.count("#{i}#") == if place == account.goes_to { 1 } else { 0 }
      }
    }
  })
}
