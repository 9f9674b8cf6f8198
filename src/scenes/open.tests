// What `open` lists.
import server/scenarios {
  CommandResult, power_loss, remove_file, run_command, set_peer, write_file,
}
import ./back_office {
  anns_notice_id, anns_other_row, anns_row, dees_file, dees_notice_id, in_back_office, mail_counts,
  mail_to, nothing_open, one_open, refused_for_dropping, run_open, run_refused, run_send,
  send_command, send_to_ann_only, send_to_scripted_relay, send_with_relay_down, with_scripted_relay,
  write_returns,
}
import ./old_records { record_of_dee, with_each_standing }
import ./scripted_relay { Mailroom, Script }

with scenarios

test "open lists every day's notices in order, and needs neither input file" {
  with_each_standing(() => {
    for file in ["returns.csv", "customers.csv"] { remove_file(file) }
    expect run_open() == CommandResult {
      exit_code: 1,
      stdout: """
        2027-01-06 Customer C9: fate unknown, 1 check, fees $25.00
            To dee@example.com at 2027-01-06T08:00:00.123456Z, message {dees_notice_id}
        2027-01-07 Customer C1, Ann Lee: fate unknown, 1 check, fees $25.00
            To ann@example.com at 2027-01-07T08:00:00.123456Z, message {anns_notice_id}
        2027-01-07 Customer C10, Cy Park: not sent yet, 1 check, fees $25.00
        2027-01-07 Customer C2, Bo Díaz: needs a letter, 2 checks, fees $40.00
        2027-01-07 Account 40004444: not in the customers file, 1 check, fees $10.00

        5 notices open.

        """,
    }
  })
}

test "a notice is open until it's sent" {
  in_back_office(() => {
    expect run_open() == nothing_open()
    send_to_ann_only()
    expect run_open()
      == one_open("2027-01-07 Customer C2, Bo Díaz: needs a letter, 1 check, fees $15.00")
    expect run_send().exit_code == 0
    expect run_open() == nothing_open()
  })
}

test "a notice whose body was refused is open until it's corrected out of its day's files" {
  with Mailroom = Script.new([:accepted, :deferred]) {
    with_scripted_relay(() => {
      expect send_to_scripted_relay().exit_code == 1
      expect run_open()
        == one_open("2027-01-07 Customer C2, Bo Díaz: not sent yet, 1 check, fees $15.00")

      write_returns([anns_row, anns_other_row])
      expect send_to_scripted_relay() == refused_for_dropping("customer C2")
      expect send_to_scripted_relay(flags: "--drop-checks").exit_code == 0
      expect run_open() == nothing_open()
    })
  }
}

test "a wrong day is cleared by its own returns or by none, whatever was tried on it" {
  in_back_office(() => {
    command = send_command("2027-01-06")
    set_peer("relay", each(:down, :status(451)))
    expect run_command(command).exit_code == 1
    set_peer("relay", :ok)
    expect run_send().exit_code == 0
    expect run_open().stdout.ends_with("\n2 notices open.\n")

    write_returns(each([], ["20002222,,1,A,5"]))
    expect run_refused(command) == refused_for_dropping("customer C1")
    expect run_command("{command} --drop-checks").exit_code == 0
    expect run_open() == nothing_open()
  })
}

test "a day with no saved notices is listed by its records" {
  (state, standing) = each(
    ("released", "not sent yet"),
    ("address_refused", "needs a letter"),
    ("started", "fate unknown"),
  )
  in_back_office(() => {
    write_file(dees_file, record_of_dee.replace("uncertain", state))
    result = run_open()
    expect result.exit_code == 1 and result.stdout.ends_with("\n\n1 notice open.\n")
    expect result.stdout.starts_with("2027-01-06 Customer C9: {standing}, 1 check, fees $25.00\n")

    write_file(dees_file, record_of_dee.replace("uncertain", "sent"))
    expect run_open() == nothing_open()
  })
}

test "whatever fails as notices are sent, each one that's not known to have gone stays open" {
  in_back_office(() => {
    command = send_command()
    is_rerun = each(false, true)
    if is_rerun { expect send_with_relay_down("2027-01-07").exit_code == 1 }
    set_peer("relay", :ok, optional: true)
    _ = simulate(() => run_command(command))
    power_loss()

    listed = run_open()
    expect listed.exit_code != 2

    // A first run that failed before it saved its notices has mailed nobody.
    if not is_rerun and mail_counts() == (0, 0) and listed == nothing_open() { return }
    for (name, address) in [("Ann Lee", "ann@example.com"), ("Bo Díaz", "bo@example.com")] {
      expect mail_to(address).size == 1 or listed.stdout.contains(name)
    }
  })
}
