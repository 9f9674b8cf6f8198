// Tests of the command line. The other tests of the whole program are in scenes/, by subject.
import server/scenarios { run_command }
import ./scenes/back_office {
  in_back_office, inputs, no_letters, notice_to_ann, post_command, run_post, run_preview,
  run_refused, run_settle, send_command, stopped_by, with_two_open,
}

with scenarios

test "a preview prints each customer's notice" {
  in_back_office(() => {
    expect run_preview().stdout.starts_with(
      "----- Customer C1, Ann Lee\n{notice_to_ann}\n----- Customer C2, Bo Díaz\nDear Bo Díaz,"
    )
  })
}

test "the shared options may come before the command, and each command needs just its own" {
  in_back_office(() => {
    expect run_command("--day 2027-01-07 {inputs} preview") == run_preview()
    expect run_command("preview {inputs}") == stopped_by("--day is needed (see --help)")
    expect run_command(send_command().replace("--returns returns.csv", ""))
      == stopped_by("--returns is needed (see --help)")
    expect run_command("open --records records --day 2027-01-07")
      == stopped_by("open lists every day, and doesn't take --day (see --help)")
  })
}

test "an option that's given twice is refused, and a flag isn't" {
  with_two_open(() => {
    expect run_refused("{send_command()} --returns returns.csv")
      == stopped_by("--returns was given twice (see --help)")
    expect run_refused("preview --day 2027-01-07 {inputs} --returns new.csv")
      == stopped_by("--returns was given twice (see --help)")
    expect run_refused(
      "settle --day 2027-01-06 --customer C1 --customer C2 --as handled --by Jo --records records"
    ) == stopped_by("--customer was given twice (see --help)")
    expect run_refused("--day 2027-01-06 {post_command()}")
      == stopped_by("--day was given twice (see --help)")

    expect run_post("--reprint --reprint", "2027-01-06") == no_letters()
  })
}

test "a name that's only white space is refused as blank" {
  with_two_open(() => {
    expect run_settle("--customer C1", "handled", "2027-01-06").exit_code == 0
    for finding in ["--customer C2 --as handled", "--customer C1 --undo handled"] {
      for name in ["", " ", "\t", " \u{a0}\u{3000}"] {
        expect run_refused("settle --day 2027-01-06 {finding} --by '{name}' --records records")
          == stopped_by("--by: can't be blank (see --help)")
      }
    }
  })
}
