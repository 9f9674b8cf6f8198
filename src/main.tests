// These tests run the real main on a simulated machine.
import random
import tasks
import server/scenarios {
  CommandResult, power_loss, remove_file, run_command, set_peer, start_command, wait, write_file,
}
import ./scenes/back_office {
  RelayMood, all_sent, anns_notice_id, anns_record, customers_csv, date_of, dees_file,
  dees_notice_id, dees_row, in_back_office, inputs, mail_counts, mail_to, no_address_for_bo,
  no_letters, nothing_open, notice_to_ann, pick, post_command, record_in, recorded,
  refused_as_repeat_of, refused_as_sharing, run_open, run_post, run_preview, run_refused, run_send,
  run_settle, run_undo, send_command, send_to_ann_only, send_to_scripted_relay,
  send_with_relay_down, set_relay, stopped_by, taken_back, with_scripted_relay, with_two_open,
  write_returns,
}
import ./scenes/old_records { with_each_standing, with_old_findings }
import ./scenes/scripted_relay { Mailroom, Script }

with scenarios

test "a preview prints each customer's notice" {
  in_back_office(() => {
    expect run_preview().stdout.starts_with(
      "----- Customer C1, Ann Lee\n{notice_to_ann}\n----- Customer C2, Bo Díaz\nDear Bo Díaz,"
    )
  })
}

test "the shared options may come before the command, and each command needs just its own" {
  in_back_office(() => {
    expect run_command("--day 2027-01-07 {inputs} preview") == run_preview()
    expect run_command("preview {inputs}") == stopped_by("--day is needed (see --help)")
    expect run_command(send_command().replace("--returns returns.csv", ""))
      == stopped_by("--returns is needed (see --help)")
    expect run_command("open --records records --day 2027-01-07")
      == stopped_by("open lists every day, and doesn't take --day (see --help)")
  })
}

const letter_to_ann = """
  ----- Customer C1, Ann Lee
  Dear Ann Lee,

  The following check was returned unpaid, as reported to us on 2027-01-07.

  Check 501 for $1,200.00, account ending in 1111
    There was not enough money in the account. Fee: $25.00

  Total fees: $25.00

  If you have any questions, please contact us.

  Elm Credit Union


  """

const letter_to_bo = """
  ----- Customer C2, Bo Díaz
  Dear Bo Díaz,

  The following 2 checks were returned unpaid, as reported to us on 2027-01-07.

  Check 77 for $80.10, account ending in 2222
    The account is closed. Fee: $15.00

  Check 78 for $19.90, account ending in 2222
    There was not enough money in the account. Fee: $25.00

  Total fees: $40.00

  If you have any questions, please contact us.

  Elm Credit Union


  """

fn both_letters() -> CommandResult {
  CommandResult { stdout: "{letter_to_ann}\u{c}\n{letter_to_bo}" }
}

test "posted and handled notices are closed, and a new address doesn't get them emailed" {
  with_each_standing(() => {
    expect run_settle("--customer C1", "lost") == recorded("Customer C1, Ann Lee", "lost")
    expect run_post() == both_letters()
    expect run_settle("--account 40004444", "handled") == recorded("Account 40004444", "handled")

    write_file("customers.csv", customers_csv)
    expect send_with_relay_down("2027-01-07") == CommandResult {
      exit_code: 1,
      stdout: """
        Notices for 2027-01-07: 0 sent now, 0 sent earlier, 3 closed.

        Not sent yet:
          Customer C10, Cy Park: couldn't connect to the relay: connection refused

        1 notice left to send. Run the command again.

        """,
    }

    set_peer("relay", :ok)
    expect run_command("{send_command()} --retry-refused").exit_code == 0
    expect mail_counts() == (0, 0) and not run_open().stdout.contains("2027-01-07")
  })
}

test "a letter is printed once, and after that only as a reprint" {
  with_each_standing(() => {
    listed = run_open()
    expect run_post("--reprint") == no_letters() and run_open() == listed
    expect run_post() == CommandResult { stdout: letter_to_bo }
    expect run_post() == no_letters()

    expect run_settle("--customer C1", "lost").exit_code == 0
    expect run_post("--reprint") == CommandResult { stdout: letter_to_bo }
    expect run_post() == CommandResult { stdout: letter_to_ann }
    expect run_post("--reprint") == both_letters()
  })
}

test "lost is still the latest finding once the letter is posted, and doesn't reopen it" {
  with_each_standing(() => {
    expect run_settle("--customer C1", "lost").exit_code == 0
    expect run_post() == both_letters()
    expect run_settle("--customer C1", "lost") == recorded("Customer C1, Ann Lee", "lost")
    expect run_post() == no_letters()
    expect run_settle("--customer C1", "handled") == stopped_by(
      "can't record customer C1's notice for 2027-01-07 as handled: it's already recorded as posted"
    )
  })
}

test "a refused address gets a letter, which --retry-refused doesn't follow with an email" {
  with Mailroom = Script.new([]) {
    with_scripted_relay(() => {
      Mailroom.set_recipient_reply("550 5.1.1 no such user")
      expect send_to_scripted_relay().exit_code == 0
      expect run_post().stdout.replace("\u{c}\n", "") == run_preview().stdout

      Mailroom.set_recipient_reply("250 ok")
      expect send_to_scripted_relay(flags: "--retry-refused").stdout
        == "Notices for 2027-01-07: 0 sent now, 0 sent earlier, 2 closed.\n\nNothing left to send.\n"
    })
  }
}

test "a day with no saved notices is posted only after it's run" {
  with_each_standing(() => {
    expect run_settle("--customer C9", "lost", "2027-01-06").exit_code == 0
    for day in ["2027-01-06", "2027-01-05"] {
      expect run_post(each("", "--reprint"), day)
        == stopped_by("{day} has no saved notices. Run `send` for that day first")
    }

    write_returns([dees_row])
    expect run_command(send_command("2027-01-06")).stdout.contains("Dee Fox: the email was lost")
    expect run_post(day: "2027-01-06").stdout.starts_with("----- Customer C9, Dee Fox\n")
  })
}

test "whatever fails as letters are posted, nobody gets both a letter and an email" {
  in_back_office(() => {
    write_file("customers.csv", no_address_for_bo.replace("ann@example.com", ""))
    expect run_send().exit_code == 0
    printed = simulate(() => run_post().stdout + run_post("--reprint").stdout)
    power_loss()

    write_file("customers.csv", customers_csv)
    expect run_send().exit_code == 0
    reprinted = run_post("--reprint").stdout
    for (name, address) in [("Ann Lee", "ann@example.com"), ("Bo Díaz", "bo@example.com")] {
      expect mail_to(address).size + reprinted.count("Dear {name}") == 1
      expect reprinted.contains(name) or not printed.contains(name)
    }
  })
}

test "operators who send, post and settle at the same time tell a customer once between them" {
  in_back_office(() => {
    send_to_ann_only()
    commands = [
      send_command(),
      post_command(),
      post_command(),
      "settle --day 2027-01-07 --customer C2 --as handled --by Jo --records records",
    ]
    results = simulate(only: [], () => tasks.map_index(4, i => run_command(commands[i])))
    printed = results.map(result => result.stdout).join("")
    expect mail_counts().1 + printed.count("Dear Bo Díaz") + printed.count("as handled") == 1
    expect run_open() == nothing_open()
  })
}

test "findings that an earlier release recorded are taken back, and their notices are open again" {
  with_old_findings(() => {
    expect run_undo("--customer C1", "arrived") == taken_back("Customer C1, Ann Lee", "arrived")
    expect run_undo("--customer C9", "lost", "2027-01-06")
      == taken_back("Customer C9, Dee Fox", "lost", "2027-01-06")
    expect run_undo("--customer C10", "handled") == taken_back("Customer C10, Cy Park", "handled")
    expect run_undo("--account 40004444", "handled") == taken_back("Account 40004444", "handled")
    expect run_undo("--customer C2", "arrived") == stopped_by(
      "can't take back arrived from customer C2's notice for 2027-01-07: its latest finding is handled"
    )

    expect run_open() == CommandResult {
      exit_code: 1,
      stdout: """
        2027-01-06 Customer C9, Dee Fox: fate unknown, 1 check, fees $25.00
            To dee@example.com at 2027-01-06T08:00:00.123456Z, message {dees_notice_id}
        2027-01-07 Customer C1, Ann Lee: fate unknown, 1 check, fees $25.00
            To ann@example.com at 2027-01-07T08:00:00.123456Z, message {anns_notice_id}
        2027-01-07 Customer C10, Cy Park: not sent yet, 1 check, fees $25.00
        2027-01-07 Account 40004444: not in the customers file, 1 check, fees $10.00

        4 notices open.

        """,
    }

    expect run_settle("--customer C1", "arrived") == recorded("Customer C1, Ann Lee", "arrived")
    expect send_with_relay_down("2027-01-07") == CommandResult {
      exit_code: 1,
      stdout: """
        Notices for 2027-01-07: 0 sent now, 0 sent earlier, 2 closed.

        Customers without an address:
          Account 40004444: it isn't in the customers file
            Account 40004444, check 12, $5.00, fee $10.00: The account is closed

        Not sent yet:
          Customer C10, Cy Park: couldn't connect to the relay: connection refused

        1 notice left to send. Run the command again.

        """,
    }
  })
}

test "a notice is in doubt just as it was once arrived or lost is taken back" {
  finding = each("arrived", "lost")
  in_back_office(() => {
    // One run ends while it's sending, and the other sees the connection drop.
    command = send_command()
    set_peer("relay", each(:stall, :drop))
    _ = start_command(command)
    wait(5s)
    power_loss()
    set_peer("relay", :ok)
    expect run_send().exit_code == 0

    before = (run_open(), run_send())
    wait(1h)
    expect run_settle("--customer C1", finding).exit_code == 0
    expect run_undo("--customer C1", finding).exit_code == 0
    expect (run_open(), run_send()) == before
    expect run_post() == no_letters() and mail_counts() == (1, 1)
  })
}

test "findings are taken back latest first, and the record keeps who did each and when" {
  with_each_standing(() => {
    in_doubt = run_open()
    expect run_settle("--customer C1", "lost").exit_code == 0
    lost = run_open()
    expect run_settle("--customer C1", "handled", by: "Vi").exit_code == 0
    made = anns_record().findings

    wait(1h)
    expect run_undo("--customer C1", "handled").exit_code == 0 and run_open() == lost
    expect run_undo("--customer C1", "lost", by: "Ed").exit_code == 0 and run_open() == in_doubt
    expect run_settle("--customer C1", "lost", by: "Mo").exit_code == 0 and run_open() == lost
    expect run_post() == both_letters()

    record = anns_record()
    expect record.findings is [afresh] and afresh.by == "Mo"
    expect record.taken_back.map(back => back.signed) == made.reversed()
    expect record.taken_back.map(back => Text(back.by)) == ["Al", "Ed"]
    expect record.taken_back.all(back => 1h <= back.at - back.signed.at < 61m)
  })
}

test "what can't be taken back is refused, says whose notice it is, and changes nothing" {
  with_each_standing(() => {
    expect run_settle("--customer C1", "lost").exit_code == 0
    expect run_settle("--customer C1", "handled").exit_code == 0
    expect run_settle("--customer C2", "handled").exit_code == 0
    expect run_undo("--customer C2", "handled").exit_code == 0

    before = (run_open(), anns_record())
    for (whose, finding, why) in [
      ("customer C1", "lost", "its latest finding is handled"),
      ("customer C2", "handled", "it has no finding to take back"),
      ("customer C10", "arrived", "it has no finding to take back"),
      ("account 40004444", "handled", "it has no finding to take back"),
      ("customer C9", "lost", "there's no such notice on record"),
      ("account C1", "handled", "there's no such notice on record"),
    ] {
      expect run_undo("--{whose}", finding)
        == stopped_by("can't take back {finding} from {whose}'s notice for 2027-01-07: {why}")
    }

    for options in ["", "--as handled --undo handled"] {
      expect run_command(
        "settle --day 2027-01-07 --customer C1 {options} --by Jo --records records"
      ) == stopped_by("settle takes either --as or --undo (see --help)")
    }

    expect (run_open(), anns_record()) == before
  })
}

test "lost isn't taken back once its letter is posted, so there's no second letter" {
  with_each_standing(() => {
    expect run_settle("--customer C1", "lost").exit_code == 0
    expect run_post() == both_letters()
    posted = anns_record()
    expect run_undo("--customer C1", "lost") == stopped_by(
      "can't take back lost from customer C1's notice for 2027-01-07: its letter has been posted since"
    )
    expect anns_record() == posted
  })
}

test "a notice that's no longer handled can be posted, or corrected and emailed" {
  with_old_findings(() => {
    for whose in ["--customer C2", "--account 40004444"] {
      expect run_undo(whose, "handled").exit_code == 0
    }

    expect run_post() == CommandResult { stdout: letter_to_bo }
    set_peer("relay", :ok)
    write_file("customers.csv", "{no_address_for_bo}40004444,C4,Di,di@example.com\n")
    expect run_send().exit_code == 0 and mail_to("di@example.com").size == 1
    expect not run_open().stdout.contains("2027-01-07")
  })
}

test "taking back handled forgets a refusal, and the finding outlasts the next ones" {
  with Mailroom = Script.new([]) {
    with_scripted_relay(() => {
      Mailroom.set_recipient_reply("550 5.1.1 no such user")
      expect send_to_scripted_relay().exit_code == 0
      expect run_settle("--customer C1", "handled").exit_code == 0
      expect run_undo("--customer C1", "handled").exit_code == 0
      expect run_open().stdout.contains("Ann Lee: not sent yet")
      history = anns_record().taken_back

      expect send_to_scripted_relay().exit_code == 0 and anns_record().state is :address_refused
      Mailroom.set_recipient_reply("250 ok")
      expect send_to_scripted_relay(flags: "--retry-refused") == all_sent(now: 2, earlier: 0)
      expect history.size == 1 and anns_record().taken_back == history
    })
  }
}

test "a finding is taken back on a day that has no saved notices" {
  finding = each("arrived", "lost")
  with_each_standing(() => {
    listed = run_open()
    expect run_settle("--customer C9", finding, "2027-01-06").exit_code == 0
    expect run_undo("--customer C9", finding, "2027-01-06")
      == taken_back("Customer C9", finding, "2027-01-06")
    expect run_open() == listed

    expect run_settle("--account 40004444", "handled").exit_code == 0
    remove_file("records/2027-01-07/notices")
    expect run_undo("--account 40004444", "handled") == taken_back("Account 40004444", "handled")
  })
}

test "a finding is taken back wholly or not at all, whatever fails" {
  undo = each("--customer C1 --undo arrived", "--account 40004444 --undo handled")
  with_old_findings(() => {
    scenarios.check_all_or_nothing(
      "settle --day 2027-01-07 {undo} --by Al --records records",
      reads: ["open --records records"],
      ignored_files: ["records/2027-01-07"],
    )
  })
}

test "of operators who post a letter and take back its lost at the same time, just one does" {
  with_each_standing(() => {
    expect run_settle("--customer C1", "lost").exit_code == 0
    undo = "settle --day 2027-01-07 --customer C1 --undo lost --by Al --records records"
    commands = [undo, post_command(), undo]
    results = simulate(only: [], () => tasks.map_index(3, i => run_command(commands[i])))

    printed = results.map(result => result.stdout).join("")
    undone = printed.count("is taken back")
    expect printed.count("Dear Ann Lee") + undone == 1
    expect anns_record().taken_back.size == undone
    expect anns_record().state == if undone == 1 { ledger.State.uncertain } else { :posted }
  })
}

test "an option that's given twice is refused, and a flag isn't" {
  with_two_open(() => {
    expect run_refused("{send_command()} --returns returns.csv")
      == stopped_by("--returns was given twice (see --help)")
    expect run_refused("preview --day 2027-01-07 {inputs} --returns new.csv")
      == stopped_by("--returns was given twice (see --help)")
    expect run_refused(
      "settle --day 2027-01-06 --customer C1 --customer C2 --as handled --by Jo --records records"
    ) == stopped_by("--customer was given twice (see --help)")
    expect run_refused("--day 2027-01-06 {post_command()}")
      == stopped_by("--day was given twice (see --help)")

    expect run_post("--reprint --reprint", "2027-01-06") == no_letters()
  })
}

test "a name that's only white space is refused as blank" {
  with_two_open(() => {
    expect run_settle("--customer C1", "handled", "2027-01-06").exit_code == 0
    for finding in ["--customer C2 --as handled", "--customer C1 --undo handled"] {
      for name in ["", " ", "\t", " \u{a0}\u{3000}"] {
        expect run_refused("settle --day 2027-01-06 {finding} --by '{name}' --records records")
          == stopped_by("--by: can't be blank (see --help)")
      }
    }
  })
}

test "a finding that an earlier release recorded under a blank name can be taken back" {
  with_old_findings(() => {
    record = scenarios.read_file(dees_file) else panic("Dee has a record")
    write_file(dees_file, record.replace("Back office", " "))
    expect run_undo("--customer C9", "lost", "2027-01-06").exit_code == 0
  })
}

// A plain model of following notices to their end. Each person has one
// account and at most one check. They're in the order that `open` gives customers.
table Person | id: Str | account: Str {
  ann        | "C1"    | "1003"
  cy         | "C10"   | "1002"
  bo         | "C2"    | "1001"
}

// Each digit is a person's fee, and 0 means that they have no check.
type Fees = Text where it is "555" | "556" | "500" | "055" | "000"

// Each letter says whether a person has an address, has a blank one, or is unlisted.
type Listings = Text where it is "aab" | "abu" | "bba" | "aaa"

type EitherDay = Int where it is 6 | 7

type Step =
  | send(fees: Fees, listings: Listings, mood: RelayMood, may_drop: Bool)
  | settle(person: Person, is_account: Bool, finding: Finding)
  | undo(person: Person, is_account: Bool, finding: Finding)
  | post(is_reprint: Bool)

data Move { day: EitherDay, step: Step, is_returned_again: Bool }

type Progress = waiting | sent | unknown | lost | posted | settled

data Found { finding: Finding, progress_before: Progress }

data Tracked {
  person: Person,
  fee: Int,
  listing: u8,
  progress: Progress = :waiting,
  findings: List<Found> = [],
  was_emailed: Bool = false,
}

data ModelDay {
  is_run: Bool = false,
  files: List<Text> = [],
  notices: List<Tracked> = [],
  undone: List<(Owner, Finding)> = [],
}

fn Person.owner(self, is_account: Bool) -> Owner {
  if is_account { :unlisted(@account) } else { :customer(@id) }
}

fn Tracked.is_unlisted(self) -> Bool { @listing == 'u' }

fn Tracked.addressee(self) -> Text {
  if @is_unlisted() { "Account {@person.account}" } else { "Customer {@person.id}, {@person.name}" }
}

fn Tracked.standing(self) -> Text? {
  match @progress {
    :sent | :posted | :settled => none
    :unknown => "fate unknown"
    :lost => "needs a letter"
    :waiting if @is_unlisted() => "not in the customers file"
    :waiting => if @listing == 'a' { "not sent yet" } else { "needs a letter" }
  }
}

fn ModelDay.gone(self) -> List<Tracked> {
  @notices.filter(notice => notice.progress is not :waiting)
}

fn fee_of(person: Person, fees: Str) -> Int { Int(fees[Int(person)] - '0') }

fn ModelDay.repeats(self, fees: Str, other: ModelDay) -> Bool {
  if @files.has(fees) and not @gone().is_empty() { return false }
  shared = other.gone().count(notice => fee_of(notice.person, fees) > 0)
  shared > 0 and (other.files.has(fees) or 2 * shared > other.gone().size)
}

fn ModelDay.refusal_of(self, day: Int, fees: Str) -> CommandResult {
  if @files.has(fees) { return refused_as_repeat_of(date_of(day)) }
  in_file = Person.all.filter(person => fee_of(person, fees) > 0)
  shared = in_file.count(person => @gone().any(notice => notice.person == person))
  refused_as_sharing(date_of(day), shared, in_file.size)
}

// Returns false if the run is refused.
fn ModelDay.send(edit self, fees: Str, listings: Str, mood: RelayMood, may_drop: Bool) -> Bool {
  if not may_drop and @notices.any(had => fee_of(had.person, fees) == 0) { return false }

  var notices = Person.all
    .map(person => Tracked { person, fee: fee_of(person, fees), listing: listings[Int(person)] })
    .filter(notice => notice.fee > 0)
  for had in @gone() {
    edit notice = notices.first_where(new => {
      (new.person, new.fee, new.is_unlisted()) == (had.person, had.fee, had.is_unlisted())
    }) else return false

    notice = Tracked { ..had, listing: notice.listing }
  }

  for edit notice in notices {
    if notice.standing() != "not sent yet" { continue }
    notice.was_emailed = mood is :willing | :dropping
    if mood is :willing { notice.progress = :sent }
    if mood is :dropping {
      notice.progress = :unknown
      break
    }
  }

  self = ModelDay { ..self, is_run: true, files: @files + [Text(fees)], notices }
  true
}

// Returns whose notice it is, or none if the finding is refused.
fn ModelDay.settle(edit self, person: Person, is_account: Bool, finding: Finding) -> Text? {
  edit notice = @notices.first_where(
    had => had.person == person and had.is_unlisted() == is_account
  ) else return none
  if notice.findings.last()?.finding == finding { return notice.addressee() }
  standing = try notice.standing()
  if (standing == "fate unknown") == (finding is :handled) { return none }

  notice.findings.push(Found { finding, progress_before: notice.progress })
  notice.progress = if finding is :lost { :lost } else { :settled }
  notice.addressee()
}

// Returns whose notice it is, or none if the finding can't be taken back.
fn ModelDay.undo(edit self, person: Person, is_account: Bool, finding: Finding) -> Text? {
  edit notice = @notices.first_where(
    had => had.person == person and had.is_unlisted() == is_account
  ) else return none
  if notice.findings.last()?.finding != finding or notice.progress is :posted { return none }

  notice.progress = (try notice.findings.pop()).progress_before
  @undone.push((person.owner(is_account), finding))
  notice.addressee()
}

// Returns the first line of each letter.
fn ModelDay.post(edit self, is_reprint: Bool) -> List<Text> {
  var headings = List<Text>()
  for edit notice in @notices {
    if if is_reprint { notice.progress is :posted } else { notice.standing() == "needs a letter" } {
      notice.progress = :posted
      headings.push("----- {notice.addressee()}")
    }
  }

  headings
}

fn ModelDay.open_lines(self, day: Int) -> List<Text> {
  customers = @notices.filter(notice => not notice.is_unlisted())
  accounts = @notices.filter(notice => notice.is_unlisted())
  (customers + accounts.sorted_by(notice => notice.person.account)).filter_map(notice => {
    "{date_of(day)} {notice.addressee()}: {try notice.standing()}, 1 check, fees ${notice.fee}.00"
  })
}

fn write_model_files(fees: Str, listings: Str) {
  var returned = "account,amount,reason,fee\n", listed = "account,customer,name,email\n"
  for person in Person.all {
    if fee_of(person, fees) > 0 {
      returned.add("{person.account},10,A,{fee_of(person, fees)}\n")
    }

    listing = listings[Int(person)]
    email = if listing == 'a' { "{person.name}@example.com" } else { "" }
    if listing != 'u' {
      listed.add("{person.account},{person.id},{person.name},{email}\n")
    }
  }

  write_file("returns.csv", returned)
  write_file("customers.csv", listed)
}

// Every record that there is in the model's world, by its day and owner.
fn model_records() -> Map<(Int, Owner), ledger.Record> {
  var records = Map<(Int, Owner), ledger.Record>()
  for day in [6, 7] {
    date = time.Date.of(2027, 1, day) else panic("that's a date")
    for owner in Person.all.flat_map(person => [person.owner(false), person.owner(true)]) {
      if record_in("records/{date}/{record_folder.file_name(date, owner)}") is some(record) {
        records[(day, owner)] = record
      }
    }
  }

  records
}

// Runs the command, and checks it against the model, which it brings up to date.
fn expect_as_modeled(move: Move, edit model: ModelDay, other: ModelDay) {
  date = date_of(move.day)
  flag = if move.is_returned_again { "--returned-again" } else { "" }
  compared = if move.step is :send(fees, _, _, _) {
    Text(fees)
  } else {
    model.files.last() else "000"
  }

  is_repeat = not move.is_returned_again and model.repeats(compared, other)
  refusal = other.refusal_of(13 - move.day, compared)

  match move.step {
    :send(fees, listings, mood, may_drop) => {
      write_model_files(fees, listings)
      command = send_command(date)
      set_relay(mood)
      result = run_command("{command} {flag} {if may_drop { "--drop-checks" } else { "" }}")
      expect (result.exit_code != 2)
        == (not is_repeat and model.send(fees, listings, mood, may_drop))
    }
    :settle(person, is_account, finding) => {
      whose = if is_account { "account {person.account}" } else { "customer {person.id}" }
      result = run_settle("--{whose} {flag}", finding.name, date)
      if is_repeat and finding is :handled {
        expect result == refusal
      } else if model.settle(person, is_account, finding) is some(addressee) {
        expect result == recorded(addressee, finding.name, date)
      } else {
        expect result.exit_code == 2 and result.stderr.contains(whose)
      }
    }
    :undo(person, is_account, finding) => {
      owner = person.owner(is_account)
      var unchanged = model_records()
      result = run_undo("--{owner.in_words()} {flag}", finding.name, date)
      var now = model_records()
      if model.undo(person, is_account, finding) is some(addressee) {
        expect result == taken_back(addressee, finding.name, date)
        expect now.swap_remove((move.day, owner)) != unchanged.swap_remove((move.day, owner))
      } else {
        expect result.exit_code == 2 and result.stderr.contains(owner.in_words())
      }

      expect now == unchanged
    }
    :post(is_reprint) => {
      result = run_post(if is_reprint { "--reprint {flag}" } else { flag }, date)
      if is_repeat {
        expect result == refusal
      } else {
        expect result.exit_code == if model.is_run { 0 } else { 2 }
        expect result.stdout.lines()
            .filter(line => line.starts_with("-----"))
            .map(line => Text(line))
          == model.post(is_reprint)
      }
    }
  }
}

// Generated values lean toward the first choice of each, and seldom get a notice very far.
fn draw_move(edit rng: random.Rng) -> Move {
  step: Step = match rng.below(8) {
    0..=2 => :send(
      pick<Fees>(edit rng, ["555", "555", "556", "500", "055", "000"]),
      pick<Listings>(edit rng, ["aab", "abu", "bba", "aaa"]),
      pick<RelayMood>(edit rng, [:willing, :deferring, :down, :down, :dropping, :dropping]),
      rng.below(3) > 0,
    )
    3..=6 => :settle(pick(edit rng, Person.all), rng.below(5) == 0, pick(edit rng, Finding.all))
    else => :post(rng.below(3) == 0)
  }

  Move { day: pick<EitherDay>(edit rng, [6, 7]), step, is_returned_again: rng.below(6) == 0 }
}

// An undo that's drawn blindly would seldom name a finding that the notice has.
fn draw_undo(edit rng: random.Rng, day: EitherDay, model: ModelDay) -> Move? {
  notice = try rng.choice(model.notices.filter(had => not had.findings.is_empty()))
  finding = if rng.below(5) == 0 {
    pick(edit rng, Finding.all)
  } else {
    pick(edit rng, notice.findings).finding
  }

  step = Step.undo(notice.person, notice.is_unlisted(), finding)
  Move { day, step, is_returned_again: rng.below(6) == 0 }
}

test "over any series of commands, open, the mail and the findings agree with a plain model" {
  set_time_limit(120s)
  var rng = random.new(each(0..120))
  in_back_office(() => {
    var sixth = ModelDay {}, seventh = ModelDay {}
    for turn in 0..62 {
      var move = draw_move(edit rng)
      if turn % 5 == 4 {
        move = draw_undo(edit rng, move.day, if move.day == 6 { sixth } else { seventh }) else move
      }

      if move.day == 6 {
        expect_as_modeled(move, edit sixth, seventh)
      } else {
        expect_as_modeled(move, edit seventh, sixth)
      }

      lines = sixth.open_lines(6) + seventh.open_lines(7)
      listed = run_open()
      expect listed.exit_code == if lines.is_empty() { 0 } else { 1 }
      expect listed.stdout.lines().filter(line => line.starts_with("2027")).map(line => Text(line))
        == lines
    }

    // Only a notice that was sent, or was in doubt, has ever reached the relay, and just once.
    for person in Person.all {
      expect mail_to("{person.name}@example.com").size
        == (sixth.notices + seventh.notices).count(notice => {
          notice.person == person and notice.was_emailed
        })
    }

    // Every finding that was taken back is still on record, whatever has become of its notice.
    records = model_records()
    for (day, model) in [(6, sixth), (7, seventh)] {
      for (owner, _) in model.undone {
        expect records.get((day, owner)) is some(record)
          and record.taken_back.map(back => (owner, back.signed.finding))
            == model.undone.filter(undone => undone.0 == owner)
      }
    }
  })
}
