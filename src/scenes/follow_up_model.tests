// Compares any series of `send`, `settle`, `--undo`, `post` and `open` with a model.
import random
import time
import server/scenarios { CommandResult, run_command, write_file }
import ../customers { Owner }
import ../ledger { Finding }
import ../record_folder
import ./back_office {
  RelayMood, date_of, in_back_office, mail_to, pick, record_in, recorded, refused_as_repeat_of,
  refused_as_sharing, run_open, run_post, run_settle, run_undo, send_command, set_relay, taken_back,
}

with scenarios

// A plain model of following notices to their end. Each person has one
// account and at most one check. They're in the order that `open` gives customers.
table Person | id: Str | account: Str {
  ann        | "C1"    | "1003"
  cy         | "C10"   | "1002"
  bo         | "C2"    | "1001"
}

// Each digit is a person's fee, and 0 means that they have no check.
type Fees = Text where it is "555" | "556" | "500" | "055" | "000"

// Each character says whether a person has an address, has a blank one, or is unlisted.
type Listings = Text where it is "aab" | "abu" | "bba" | "aaa"

type EitherDay = Int where it is 6 | 7

type Step =
  | send(fees: Fees, listings: Listings, mood: RelayMood, may_drop: Bool)
  | settle(person: Person, is_account: Bool, finding: Finding)
  | undo(person: Person, is_account: Bool, finding: Finding)
  | post(is_reprint: Bool)

data Move { day: EitherDay, step: Step, is_returned_again: Bool }

type Progress = waiting | sent | unknown | lost | posted | settled

data Found { finding: Finding, progress_before: Progress }

data Tracked {
  person: Person,
  fee: Int,
  listing: u8,
  progress: Progress = :waiting,
  findings: List<Found> = [],
  was_emailed: Bool = false,
}

data ModelDay {
  is_run: Bool = false,
  files: List<Text> = [],
  notices: List<Tracked> = [],
  undone: List<(Owner, Finding)> = [],
}

fn Person.owner(self, is_account: Bool) -> Owner {
  if is_account { :unlisted(@account) } else { :customer(@id) }
}

fn Tracked.is_unlisted(self) -> Bool { @listing == 'u' }

fn Tracked.addressee(self) -> Text {
  if @is_unlisted() { "Account {@person.account}" } else { "Customer {@person.id}, {@person.name}" }
}

fn Tracked.standing(self) -> Text? {
  match @progress {
    :sent | :posted | :settled => none
    :unknown => "fate unknown"
    :lost => "needs a letter"
    :waiting if @is_unlisted() => "not in the customers file"
    :waiting => if @listing == 'a' { "not sent yet" } else { "needs a letter" }
  }
}

fn ModelDay.gone(self) -> List<Tracked> {
  @notices.filter(notice => notice.progress is not :waiting)
}

fn fee_of(person: Person, fees: Str) -> Int { Int(fees[Int(person)] - '0') }

fn ModelDay.repeats(self, fees: Str, other: ModelDay) -> Bool {
  if @files.has(fees) and not @gone().is_empty() { return false }
  shared = other.gone().count(notice => fee_of(notice.person, fees) > 0)
  shared > 0 and (other.files.has(fees) or 2 * shared > other.gone().size)
}

fn ModelDay.refusal_of(self, day: Int, fees: Str) -> CommandResult {
  if @files.has(fees) { return refused_as_repeat_of(date_of(day)) }
  in_file = Person.all.filter(person => fee_of(person, fees) > 0)
  shared = in_file.count(person => @gone().any(notice => notice.person == person))
  refused_as_sharing(date_of(day), shared, in_file.size)
}

// Returns false if the run is refused.
fn ModelDay.send(edit self, fees: Str, listings: Str, mood: RelayMood, may_drop: Bool) -> Bool {
  if not may_drop and @notices.any(had => fee_of(had.person, fees) == 0) { return false }

  var notices = Person.all
    .map(person => Tracked { person, fee: fee_of(person, fees), listing: listings[Int(person)] })
    .filter(notice => notice.fee > 0)
  for had in @gone() {
    edit notice = notices.first_where(new => {
      (new.person, new.fee, new.is_unlisted()) == (had.person, had.fee, had.is_unlisted())
    }) else return false

    notice = Tracked { ..had, listing: notice.listing }
  }

  for edit notice in notices {
    if notice.standing() != "not sent yet" { continue }
    notice.was_emailed = mood is :willing | :dropping
    if mood is :willing { notice.progress = :sent }
    if mood is :dropping {
      notice.progress = :unknown
      break
    }
  }

  self = ModelDay { ..self, is_run: true, files: @files + [Text(fees)], notices }
  true
}

// Returns whose notice it is, or none if the finding is refused.
fn ModelDay.settle(edit self, person: Person, is_account: Bool, finding: Finding) -> Text? {
  edit notice = @notices.first_where(
    had => had.person == person and had.is_unlisted() == is_account
  ) else return none
  if notice.findings.last()?.finding == finding { return notice.addressee() }
  standing = try notice.standing()
  if (standing == "fate unknown") == (finding is :handled) { return none }

  notice.findings.push(Found { finding, progress_before: notice.progress })
  notice.progress = if finding is :lost { :lost } else { :settled }
  notice.addressee()
}

// Returns whose notice it is, or none if the finding can't be taken back.
fn ModelDay.undo(edit self, person: Person, is_account: Bool, finding: Finding) -> Text? {
  edit notice = @notices.first_where(
    had => had.person == person and had.is_unlisted() == is_account
  ) else return none
  if notice.findings.last()?.finding != finding or notice.progress is :posted { return none }

  notice.progress = (try notice.findings.pop()).progress_before
  @undone.push((person.owner(is_account), finding))
  notice.addressee()
}

// Returns the first line of each letter.
fn ModelDay.post(edit self, is_reprint: Bool) -> List<Text> {
  var headings = List<Text>()
  for edit notice in @notices {
    if if is_reprint { notice.progress is :posted } else { notice.standing() == "needs a letter" } {
      notice.progress = :posted
      headings.push("----- {notice.addressee()}")
    }
  }

  headings
}

fn ModelDay.open_lines(self, day: Int) -> List<Text> {
  customers = @notices.filter(notice => not notice.is_unlisted())
  accounts = @notices.filter(notice => notice.is_unlisted())
  (customers + accounts.sorted_by(notice => notice.person.account)).filter_map(notice => {
    "{date_of(day)} {notice.addressee()}: {try notice.standing()}, 1 check, fees ${notice.fee}.00"
  })
}

fn write_model_files(fees: Str, listings: Str) {
  var returned = "account,amount,reason,fee\n", listed = "account,customer,name,email\n"
  for person in Person.all {
    if fee_of(person, fees) > 0 {
      returned.add("{person.account},10,A,{fee_of(person, fees)}\n")
    }

    listing = listings[Int(person)]
    email = if listing == 'a' { "{person.name}@example.com" } else { "" }
    if listing != 'u' {
      listed.add("{person.account},{person.id},{person.name},{email}\n")
    }
  }

  write_file("returns.csv", returned)
  write_file("customers.csv", listed)
}

// Every record that there is in the model's world, by its day and owner.
fn model_records() -> Map<(Int, Owner), ledger.Record> {
  var records = Map<(Int, Owner), ledger.Record>()
  for day in [6, 7] {
    date = time.Date.of(2027, 1, day) else panic("that's a date")
    for owner in Person.all.flat_map(person => [person.owner(false), person.owner(true)]) {
      if record_in("records/{date}/{record_folder.file_name(date, owner)}") is some(record) {
        records[(day, owner)] = record
      }
    }
  }

  records
}

// Runs the command, and checks it against the model, which it brings up to date.
fn expect_as_modeled(move: Move, edit model: ModelDay, other: ModelDay) {
  date = date_of(move.day)
  flag = if move.is_returned_again { "--returned-again" } else { "" }
  compared = if move.step is :send(fees, _, _, _) {
    Text(fees)
  } else {
    model.files.last() else "000"
  }

  is_repeat = not move.is_returned_again and model.repeats(compared, other)
  refusal = other.refusal_of(13 - move.day, compared)

  match move.step {
    :send(fees, listings, mood, may_drop) => {
      write_model_files(fees, listings)
      command = send_command(date)
      set_relay(mood)
      result = run_command("{command} {flag} {if may_drop { "--drop-checks" } else { "" }}")
      expect (result.exit_code != 2)
        == (not is_repeat and model.send(fees, listings, mood, may_drop))
    }
    :settle(person, is_account, finding) => {
      whose = if is_account { "account {person.account}" } else { "customer {person.id}" }
      result = run_settle("--{whose} {flag}", finding.name, date)
      if is_repeat and finding is :handled {
        expect result == refusal
      } else if model.settle(person, is_account, finding) is some(addressee) {
        expect result == recorded(addressee, finding.name, date)
      } else {
        expect result.exit_code == 2 and result.stderr.contains(whose)
      }
    }
    :undo(person, is_account, finding) => {
      owner = person.owner(is_account)
      var unchanged = model_records()
      result = run_undo("--{owner.in_words()} {flag}", finding.name, date)
      var now = model_records()
      if model.undo(person, is_account, finding) is some(addressee) {
        expect result == taken_back(addressee, finding.name, date)
        expect now.swap_remove((move.day, owner)) != unchanged.swap_remove((move.day, owner))
      } else {
        expect result.exit_code == 2 and result.stderr.contains(owner.in_words())
      }

      expect now == unchanged
    }
    :post(is_reprint) => {
      result = run_post(if is_reprint { "--reprint {flag}" } else { flag }, date)
      if is_repeat {
        expect result == refusal
      } else {
        expect result.exit_code == if model.is_run { 0 } else { 2 }
        expect result.stdout.lines()
            .filter(line => line.starts_with("-----"))
            .map(line => Text(line))
          == model.post(is_reprint)
      }
    }
  }
}

// Generated values lean toward the first choice of each, and seldom get a notice very far.
fn draw_move(edit rng: random.Rng) -> Move {
  step: Step = match rng.below(8) {
    0..=2 => :send(
      pick<Fees>(edit rng, ["555", "555", "556", "500", "055", "000"]),
      pick<Listings>(edit rng, ["aab", "abu", "bba", "aaa"]),
      pick<RelayMood>(edit rng, [:willing, :deferring, :down, :down, :dropping, :dropping]),
      rng.below(3) > 0,
    )
    3..=6 => :settle(pick(edit rng, Person.all), rng.below(5) == 0, pick(edit rng, Finding.all))
    else => :post(rng.below(3) == 0)
  }

  Move { day: pick<EitherDay>(edit rng, [6, 7]), step, is_returned_again: rng.below(6) == 0 }
}

// An undo that's drawn blindly would seldom name a finding that the notice has.
fn draw_undo(edit rng: random.Rng, day: EitherDay, model: ModelDay) -> Move? {
  notice = try rng.choice(model.notices.filter(had => not had.findings.is_empty()))
  finding = if rng.below(5) == 0 {
    pick(edit rng, Finding.all)
  } else {
    pick(edit rng, notice.findings).finding
  }

  step = Step.undo(notice.person, notice.is_unlisted(), finding)
  Move { day, step, is_returned_again: rng.below(6) == 0 }
}

test "over any series of commands, open, the mail and the findings agree with a plain model" {
  set_time_limit(120s)
  var rng = random.new(each(0..120))
  in_back_office(() => {
    var sixth = ModelDay {}, seventh = ModelDay {}
    for turn in 0..62 {
      var move = draw_move(edit rng)
      if turn % 5 == 4 {
        move = draw_undo(edit rng, move.day, if move.day == 6 { sixth } else { seventh }) else move
      }

      if move.day == 6 {
        expect_as_modeled(move, edit sixth, seventh)
      } else {
        expect_as_modeled(move, edit seventh, sixth)
      }

      lines = sixth.open_lines(6) + seventh.open_lines(7)
      listed = run_open()
      expect listed.exit_code == if lines.is_empty() { 0 } else { 1 }
      expect listed.stdout.lines().filter(line => line.starts_with("2027")).map(line => Text(line))
        == lines
    }

    // Only a notice that was sent, or was in doubt, has ever reached the relay, and just once.
    for person in Person.all {
      expect mail_to("{person.name}@example.com").size
        == (sixth.notices + seventh.notices).count(notice => {
          notice.person == person and notice.was_emailed
        })
    }

    // Every finding that was taken back is still on record, whatever has become of its notice.
    records = model_records()
    for (day, model) in [(6, sixth), (7, seventh)] {
      for (owner, _) in model.undone {
        expect records.get((day, owner)) is some(record)
          and record.taken_back.map(back => (owner, back.signed.finding))
            == model.undone.filter(undone => undone.0 == owner)
      }
    }
  })
}
