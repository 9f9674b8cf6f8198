import io
import system { FakeDisk }
import ./cells { Line }
import ./ledger { State }
import ./record_folder { Unusable, january, notice_id, open_day, record_of, save_on }

with Fs, Disk, FileInfo, FileControl = FakeDisk.new()

fn check_numbered(number: Line) -> Check {
  Check { account: "01", number, amount: 80.10, reason: :closed_account, fee: 15 }
}

// Each word is a check's number.
fn checks_of(numbers: Str) -> List<Check> { numbers.words().map(word => check_numbered(word)) }

fn record_with(checks: [Check], state: State = :sent) -> Record {
  Record { id: "C1", address: "a@example.com", checks, state, at: Moment.epoch() }
}

fn has_most(file: Str, sent: Str, released: Str) -> Bool {
  has_most_of(checks_of(file), [
    record_with(checks_of(sent)),
    record_with(checks_of(released), :released),
  ])
}

test has_most {
  "1 2", "1 2 3", ""    => true
  "1 2", "1 2 3 4", ""  => false
  "1 5 6 7 8", "1", ""  => true  // The file's other checks don't count.
  "1", "1", "2 3 4"     => true  // Nor do those in a notice that can't have gone.
  "1 3 4", "1 2", "3 4" => false
  "1", "", "1"          => false
  "1 1 1", "1 2", ""    => false
  "1", "1 1 2", ""      => true  // Two checks that are alike are two checks.
}

test "a check is known by its account, number and amount, whatever its reason and fee" {
  check = check_numbered(each("", "7"))
  told = [record_with([check])]
  expect has_most_of([Check { ..check, reason: :forgery, fee: 0 }], told)

  other = each(
    Check { ..check, account: "1" },
    Check { ..check, number: "07" },
    Check { ..check, amount: 80.11 },
  )
  expect not has_most_of([other], told)
}

test "each of the file's rows counts as shared if it matches a check that may have gone" {
  records = [record_with(checks_of("1 2 2 2 3")), record_with(checks_of("4"), :released)]
  expect count_shared(checks_of("1 1 2 4 5"), records) == 3
}

fn register_on(day: time.Date, checks: [Check]) {
  io.make_folders("records")
  all_days = record_folder.lock("records")
  records = all_days.load(day)
  register_returns(all_days.into_day(day), checks, records, false)
}

test "returns are known as another day's in any order, and even after a power cut" {
  first = Check { account: "01", amount: 80.10, reason: :closed_account, fee: 15 }
  second = each(
    Check { ..first, account: "02" },
    Check { ..first, number: "7" },
    Check { ..first, amount: 80.11 },
    Check { ..first, reason: :forgery },
    Check { ..first, fee: 0 },
  )
  io.make_folders("records")
  register_on(january(17), [first, second])
  save_on(january(17), Record { ..record_of("C1", :sent), checks: [first, second] })
  Disk.restart(each(0..10))

  // These days are too far off for anything but an exact match to count.
  other_day = january(17).plus_days(each(-15, 15, 4000)) else panic("that's a date")
  expect register_on(other_day, [second, first]) fails Repeated { day: january(17), how: :exact }
  expect register_on(other_day, [first, first]) succeeds
}

test "a day holds up another only if one of its notices may have gone" {
  record = record_of("C1", each(State.all))
  register_on(january(7), record.checks)
  save_on(january(7), record)

  (day, fee) = each((8, 15), (8, 20), (31, 15))
  checks = [Check { ..record.checks[0], fee: returns.Usd.units(fee * 100) }]
  if record.state is :started | :sent | :uncertain | :posted | :arrived | :lost | :handled {
    repeat: Repeat = if fee == 15 { :exact } else { :sharing(1, 1) }
    expect register_on(january(day), checks) fails Repeated { day: january(7), how: repeat }
  } else {
    expect register_on(january(day), checks) succeeds
  }
}

test "a corrected file is refused up to 14 days before or after" {
  record = record_of("C1", :sent)
  save_on(january(7), record)

  days_after = each(-15, -14, -1, 0, 1, 14, 15, 365)
  day = january(7).plus_days(days_after) else panic("that's a date")
  corrected = [Check { ..record.checks[0], reason: :forgery, fee: 0 }]
  if days_after is -14 | -1 | 1 | 14 {
    expect register_on(day, corrected) fails Repeated { day: january(7), how: :sharing(1, 1) }
  } else {
    expect register_on(day, corrected) succeeds
  }
}

test "a refusal names the latest day that's repeated, and leaves no file behind" {
  record = record_of("C1", :sent)
  register_on(january(30), record.checks)
  for day in [5, 6, 9] { save_on(january(day), record) }

  files = Fs.files.keys()
  expect register_on(january(7), record.checks) fails Repeated {
    day: january(9),
    how: :sharing(1, 1),
  }

  expect Fs.files.keys() == files

  save_on(january(30), record)
  expect register_on(january(7), record.checks) fails Repeated { day: january(30), how: :exact }
}

test "another day's damaged record stops a run just when the comparison needs it" {
  checks = record_of("C1", :sent).checks
  is_same_file = each(false, true)
  register_on(january(7), if is_same_file { checks } else { checks + checks })
  io.save("records/2027-01-07/{notice_id(january(7), "C1")}.json", "")

  day = each(21, 22)
  if is_same_file or day == 21 {
    expect register_on(january(day), checks) fails Unusable.damaged(_, _)
  } else {
    expect register_on(january(day), checks) succeeds
  }

  expect register_on(january(day), []) succeeds
  expect register_returns(open_day(january(day)), checks, [], true) succeeds
}
