// Which folders are taken for the records, and what stops a command from using them.
import server/scenarios { CommandResult, run_command, set_peer, start_command, wait, write_file }
import ./back_office {
  anns_file, anns_notice_id, in_back_office, mail_counts, no_address_for_bo, run_refused, run_send,
  send_command, send_to_ann_only, stopped_by,
}
import ./old_records { old_marker, with_each_standing }

with scenarios

test "nothing goes without a records folder or a sender" {
  in_back_office(() => {
    expect run_command(send_command().replace("--records records", "--records recrods"))
      == stopped_by(
        "the records folder doesn't exist. Check its name, or make it if this is the first run"
      )
    expect run_command(send_command().replace("office@", ""))
      == stopped_by("--from isn't an email address")
    expect mail_counts() == (0, 0)
  })
}

test "nothing goes while a record is damaged, since it may say that its notice has gone" {
  in_back_office(() => {
    send_to_ann_only()
    write_file(anns_file, "")

    result = run_send()
    file = anns_file.trim_prefix("records/")
    expect result.exit_code == 2 and result.stdout.is_empty()
    expect result.stderr.starts_with("notices: the record {file} is damaged: ")
    expect mail_counts() == (1, 0)
  })
}

// Each would succeed on the day that `with_each_standing` sets up.
const follow_ups: List<Text> = [
  "open",
  "settle --day 2027-01-07 --customer C1 --as lost --by Jo",
  "post --day 2027-01-07 --union Elm",
]

test "no command follows up in a folder that's missing, busy or damaged" {
  command = each(follow_ups)
  with_each_standing(() => {
    expect run_command("{command} --records recrods") == stopped_by(
      "the records folder doesn't exist. Check its name, or make it if this is the first run"
    )

    sending = send_command()
    set_peer("relay", :slow(10s))
    first = start_command(sending)
    wait(5s)
    expect run_command("{command} --records records")
      == stopped_by("another run is using the records. Try again when it has finished")
    expect first.wait_for_exit(1m) == 0

    (name, contents) =
      each(("{anns_notice_id}.json", ""), ("notices", ""), ("notices", `{"notices":[]}`))
    write_file("records/2027-01-07/{name}", contents)
    result = run_command("{command} --records records")
    expect result.exit_code == 2 and result.stdout.is_empty()
    expect result.stderr.starts_with("notices: the record 2027-01-07/{name} is damaged: ")
  })
}

fn refused_as_records(folder: Str) -> CommandResult {
  stopped_by(
    "the folder {folder} isn't the records, and isn't empty. Check --records, or make an empty "
      + "folder if this is the first run"
  )
}

test "a day's folder isn't taken for the records, and nor is the one above them" {
  in_back_office(() => {
    send_to_ann_only()
    expect run_refused("{send_command()}/2027-01-07") == refused_as_records("records/2027-01-07")
    expect run_refused("open --records .") == refused_as_records(".")
  })
}

// Each name is an empty file, or a folder if it ends with a slash. MARK is a marker of returns.
table Layout      | is_records: Bool | names: Str {
  empty           | true             | ""
  only_opened     | true             | "lock"
  opened_and_junk | true             | "lock .DS_Store notices returns-2027-01-07.csv old/"
  with_backup     | true             | "lock 2027-01-05/MARK old/lock old/2027-01-05/MARK"
  lock_deleted    | true             | "2027-01-05/MARK"
  inputs          | false            | "returns.csv"
  hidden_file     | false            | ".profile"
  only_folder     | false            | "mail/"
  dated_inputs    | false            | "2027-01-05/returns-2027-01-05.csv 2027-01-06/"
  other_lock      | false            | "lock/ log/"
  one_day         | false            | "MARK notices"
  day_of_no_rows  | false            | "notices"
  above           | false            | "records/lock"

  // An earlier release left a lock in any folder that it was given.
  one_day_locked  | false            | "MARK notices lock 2027-01-07/MARK"
  above_locked    | false            | "returns.csv lock records/lock"
}

test "every command refuses a folder that's neither empty nor the records, and writes nothing" {
  layout = each(Layout.all)
  in_back_office(() => {
    scenarios.main_host().edit_disk(disk => {
      disk.folders["box"] = true
      for name in layout.names.replace("MARK", old_marker).words() {
        if name.strip_suffix("/") is some(folder) {
          disk.folders["box/{folder}"] = true
        } else {
          disk.write_file("box/{name}", "")
        }
      }
    })

    write_file("customers.csv", no_address_for_bo)
    for command in [
      Text(send_command().trim_suffix(" --records records")),
      "settle --day 2027-01-07 --customer C2 --as handled --by Jo",
      "settle --day 2027-01-07 --customer C2 --undo handled --by Jo",
      "post --day 2027-01-07 --union Elm",
      "open",
    ] {
      if layout.is_records {
        expect run_command("{command} --records box").exit_code == 0
      } else {
        expect run_refused("{command} --records box") == refused_as_records("box")
      }
    }
  })
}
