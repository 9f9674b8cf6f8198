// Nobody is emailed twice, whatever fails as `send` runs and whoever else is running it.
import tasks
import server/scenarios { power_loss, run_command, set_peer, start_command, wait }
import ./back_office {
  all_sent, fates_of, in_back_office, mail_counts, mail_to, run_send, send_command,
  send_to_scripted_relay, stopped_by, with_scripted_relay,
}
import ./scripted_relay { Fate, Mailroom, Script }

with scenarios

// Reruns the command as the operator would, and then checks what each customer has had.
fn expect_one_notice_each() {
  expect run_send().exit_code == 0
  report = run_send().stdout
  for (customer, address) in [("C1", "ann@example.com"), ("C2", "bo@example.com")] {
    copies = mail_to(address).size
    is_in_doubt = report.contains("To {address} at")
    expect copies == 1 or (copies == 0 and is_in_doubt)
    expect report.contains("Customer {customer}") == is_in_doubt
  }
}

test "whatever fails, each customer gets one notice, or none and is listed for a person to check" {
  in_back_office(() => {
    command = send_command()
    _ = simulate(() => run_command(command))
    expect_one_notice_each()
  })
}

test "a power cut after a run loses none of its records" {
  in_back_office(() => {
    expect run_send().exit_code == 0
    power_loss()
    expect run_send() == all_sent(now: 0, earlier: 2)
  })
}

test "a run that's killed while it waits for the relay leaves that notice in doubt" {
  in_back_office(() => {
    command = send_command()
    set_peer("relay", :stall)
    _ = start_command(command)
    wait(5s)
    power_loss()

    set_peer("relay", :ok)
    expect run_send().stdout.contains("Customer C1, Ann Lee: a run ended while sending it")
    expect mail_counts() == (1, 1)
  })
}

// Reruns the command until it's done, and checks the last report against what the relay did.
fn finish_with_no_notice_twice(max_runs: Int) -> Text {
  for _ in 0..max_runs {
    if send_to_scripted_relay().exit_code == 0 { break }
  }

  power_loss()
  last = send_to_scripted_relay()
  expect last.exit_code == 0 and last.stdout.contains(": 0 sent now")

  for address in ["ann@example.com", "bo@example.com"] {
    fates = fates_of(address)

    // Only an outright refusal is ever followed by another copy.
    expect fates.first_items(max(fates.size - 1, 0)).all(fate => fate is :deferred | :rejected)
    expect fates.last() == :accepted or last.stdout.contains("To {address} at")
  }

  last.stdout
}

test "whatever the relay does with each body, just the unanswered ones are left in doubt" (
  fates: [Fate; 4],
) {
  with Mailroom = Script.new(fates) {
    with_scripted_relay(() => {
      report = finish_with_no_notice_twice(max_runs: fates.size + 1)
      for address in ["ann@example.com", "bo@example.com"] {
        is_unanswered = fates_of(address).last() is some(:lost | :delivered_silently)
        expect report.contains("To {address} at") == is_unanswered
      }
    })
  }
}

test "whatever fails as a refused notice is released and tried again, it doesn't go twice" {
  with Mailroom = Script.new([:deferred]) {
    with_scripted_relay(() => {
      simulate(() => for _ in 0..2 { _ = send_to_scripted_relay() })
      _ = finish_with_no_notice_twice(max_runs: 2)
    })
  }
}

test "operators who run it at the same time send one notice each between them" {
  in_back_office(() => {
    command = send_command()
    results = simulate(only: [], () => tasks.map_index(3, _ => run_command(command)))
    busy = stopped_by("another run is using the records. Try again when it has finished")
    expect results.all(result => result.exit_code == 0 or result == busy)
    expect mail_counts() == (1, 1)
  })
}

test "a second run is kept out while the first waits for the relay" {
  in_back_office(() => {
    command = send_command()
    set_peer("relay", :slow(10s))
    first = start_command(command)
    wait(5s)
    expect run_command(command).exit_code == 2
    expect first.wait_for_exit(1m) == 0 and mail_counts() == (1, 1)
  })
}
