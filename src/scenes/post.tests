// Printing letters with `post`.
import tasks
import server/scenarios { CommandResult, power_loss, run_command, set_peer, write_file }
import ./back_office {
  customers_csv, dees_row, in_back_office, mail_counts, mail_to, no_address_for_bo, no_letters,
  nothing_open, post_command, recorded, run_open, run_post, run_preview, run_send, run_settle,
  run_undo, send_command, send_to_ann_only, send_to_scripted_relay, send_with_relay_down,
  stopped_by, with_scripted_relay, write_returns,
}
import ./old_records {
  both_letters, letter_to_ann, letter_to_bo, with_each_standing, with_old_letters,
}
import ./scripted_relay { Mailroom, Script }

with scenarios

test "a letter is printed once, and after that only as a reprint" {
  with_each_standing(() => {
    listed = run_open()
    expect run_post("--reprint") == no_letters() and run_open() == listed
    expect run_post() == CommandResult { stdout: letter_to_bo }
    expect run_post() == no_letters()

    expect run_settle("--customer C1", "lost").exit_code == 0
    expect run_post("--reprint") == CommandResult { stdout: letter_to_bo }
    expect run_post() == CommandResult { stdout: letter_to_ann }
    expect run_post("--reprint") == both_letters()
  })
}

test "posted and handled notices are closed, and a new address doesn't get them emailed" {
  with_each_standing(() => {
    expect run_settle("--customer C1", "lost") == recorded("Customer C1, Ann Lee", "lost")
    expect run_post() == both_letters()
    expect run_settle("--account 40004444", "handled") == recorded("Account 40004444", "handled")

    write_file("customers.csv", customers_csv)
    expect send_with_relay_down("2027-01-07") == CommandResult {
      exit_code: 1,
      stdout: """
        Notices for 2027-01-07: 0 sent now, 0 sent earlier, 3 closed.

        Not sent yet:
          Customer C10, Cy Park: couldn't connect to the relay: connection refused

        1 notice left to send. Run the command again.

        """,
    }

    set_peer("relay", :ok)
    expect run_command("{send_command()} --retry-refused").exit_code == 0
    expect mail_counts() == (0, 0) and not run_open().stdout.contains("2027-01-07")
  })
}

test "lost is still the latest finding once the letter is posted, and doesn't reopen it" {
  with_each_standing(() => {
    expect run_settle("--customer C1", "lost").exit_code == 0
    expect run_post() == both_letters()
    expect run_settle("--customer C1", "lost") == recorded("Customer C1, Ann Lee", "lost")
    expect run_post() == no_letters()
    expect run_settle("--customer C1", "handled") == stopped_by(
      "can't record customer C1's notice for 2027-01-07 as handled: it's already recorded as posted"
    )
  })
}

test "a refused address gets a letter, which --retry-refused doesn't follow with an email" {
  with Mailroom = Script.new([]) {
    with_scripted_relay(() => {
      Mailroom.set_recipient_reply("550 5.1.1 no such user")
      expect send_to_scripted_relay().exit_code == 0
      expect run_post().stdout.replace("\u{c}\n", "") == run_preview().stdout

      Mailroom.set_recipient_reply("250 ok")
      expect send_to_scripted_relay(flags: "--retry-refused").stdout
        == "Notices for 2027-01-07: 0 sent now, 0 sent earlier, 2 closed.\n\nNothing left to send.\n"
    })
  }
}

test "a day with no saved notices is posted only after it's run" {
  with_each_standing(() => {
    expect run_settle("--customer C9", "lost", "2027-01-06").exit_code == 0
    for day in ["2027-01-06", "2027-01-05"] {
      expect run_post(each("", "--reprint"), day)
        == stopped_by("{day} has no saved notices. Run `send` for that day first")
    }

    write_returns([dees_row])
    expect run_command(send_command("2027-01-06")).stdout.contains("Dee Fox: the email was lost")
    expect run_post(day: "2027-01-06").stdout.starts_with("----- Customer C9, Dee Fox\n")
  })
}

test "whatever fails as letters are posted, nobody gets both a letter and an email" {
  in_back_office(() => {
    write_file("customers.csv", no_address_for_bo.replace("ann@example.com", ""))
    expect run_send().exit_code == 0
    printed = simulate(() => run_post().stdout + run_post("--reprint").stdout)
    power_loss()

    write_file("customers.csv", customers_csv)
    expect run_send().exit_code == 0
    reprinted = run_post("--reprint").stdout
    for (name, address) in [("Ann Lee", "ann@example.com"), ("Bo Díaz", "bo@example.com")] {
      expect mail_to(address).size + reprinted.count("Dear {name}") == 1
      expect reprinted.contains(name) or not printed.contains(name)
    }
  })
}

test "operators who send, post and settle at the same time tell a customer once between them" {
  in_back_office(() => {
    send_to_ann_only()
    commands = [
      send_command(),
      post_command(),
      post_command(),
      "settle --day 2027-01-07 --customer C2 --as handled --by Jo --records records",
    ]
    results = simulate(only: [], () => tasks.map_index(4, i => run_command(commands[i])))
    printed = results.map(result => result.stdout).join("")
    expect mail_counts().1 + printed.count("Dear Bo Díaz") + printed.count("as handled") == 1
    expect run_open() == nothing_open()
  })
}

test "letters that an earlier release posted are reprinted, and can't be reopened" {
  with_old_letters(() => {
    expect run_undo("--customer C1", "lost") == stopped_by(
      "can't take back lost from customer C1's notice for 2027-01-07: its letter has been posted since"
    )
    expect run_post("--reprint") == CommandResult {
      stdout: """
        {letter_to_ann}\u{c}
        ----- Customer C2, Bo Díaz
        Dear Bo Díaz,

        The following check was returned unpaid, as reported to us on 2027-01-07.

        Check 77 for $80.10, account ending in 2222
          The account is closed. Fee: $15.00

        Total fees: $15.00

        If you have any questions, please contact us.

        Elm Credit Union


        """,
    }
  })
}
