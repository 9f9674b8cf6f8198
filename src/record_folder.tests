import system { FakeDisk }
import ./cells { Id }
import ./customers
import ./ledger { Ledger, State }
import ./notices
import ./returns { Check }

with Fs, Disk, FileInfo, FileControl = FakeDisk.new()

fn january(day: Int) -> time.Date { time.Date.of(2027, 1, day) else panic("that's a date") }

fn record_of(customer: Id, state: State) -> Record {
  check = Check { account: "01", amount: 80.10, reason: :closed_account, fee: 15 }
  Record { id: customer, address: "a@example.com", checks: [check], state, at: Moment.epoch() }
}

fn open_day(day: time.Date) -> DayFolder { lock("records").into_day(day) }

fn save_on(day: time.Date, record: Record) {
  io.make_folders("records")
  folder = open_day(day)
  io.make_folders(folder.path)
  with Records = folder { expect Records.save(record) is :saved }
}

test "a day has each customer's latest record, even after a power cut" {
  customer: Id = each("C1", "../C1", ".")
  save_on(january(7), record_of(customer, :released))
  save_on(january(7), record_of(customer, :started))
  Disk.restart(each(0..10))
  expect lock("records").load(january(7)) == [record_of(customer, :started)]
  expect lock("records").load(january(8)) == []
}

test "an unlisted account's record is apart from that of a customer whose id is its number" {
  customers = record_of("1001", :sent)
  accounts = Record { ..customers, is_unlisted: true }
  for record in [customers, accounts] { save_on(january(7), record) }

  ledger = Ledger.new(lock("records").load(january(7)))
  expect ledger.records.get(:customer("1001")) == customers
  expect ledger.records.get(:unlisted("1001")) == accounts
}

// If this changed, a rerun after an upgrade would refuse the morning's records.
expect notice_id(january(7), "C1") == "d3d0b75c0ae546a27ab04f7a08643e28"

test "a missing folder isn't taken for an empty one" {
  expect lock("records") fails Unusable.missing
}

test "only one run has the records at a time" {
  io.make_folders("records")
  _first = open_day(january(7))
  expect open_day(january(each(7, 8))) fails Unusable.busy
}

test "a damaged record isn't skipped" {
  save_on(january(7), record_of("C1", :sent))
  io.save("records/2027-01-07/{notice_id(january(7), "C1")}.json", each("", `{"customer":"C1"}`))
  expect lock("records").load(january(7)) fails Unusable.damaged(_, _)
}

test "an old copy of a record can't stand in for it" {
  save_on(january(7), record_of("C1", :sent))
  io.save("records/2027-01-07/old.json", json.encode(record_of("C1", :released)))
  expect lock("records").load(january(7)) fails Unusable.damaged("2027-01-07/old.json", _)
}

test "a record that a run has read survives a power cut, even if its writer was killed" {
  save_on(january(7), record_of("C1", :released))

  // This is a save that got as far as the rename, and never synced the folder.
  io.save("records/2027-01-07/.new", json.encode(record_of("C1", :started)))
  path: Path = "records/2027-01-07/{notice_id(january(7), "C1")}.json"
  io.rename("records/2027-01-07/.new", path, durable: false)

  expect lock("records").load(january(7)) == [record_of("C1", :started)]
  Disk.restart(each(0..10))
  expect lock("records").load(january(7)) == [record_of("C1", :started)]
}

test "any records are read back as they were last saved" (records: List<Record>) {
  io.make_folders("records")
  for record in records { save_on(january(7), record) }

  loaded = lock("records").load(january(7))
  expect Ledger.new(loaded).records == Map.of(records, record => (record.owner(), record))
}

// If this changed, a file that was run before an upgrade could be run again as another day's.
expect marker_name(record_of("C1", :sent).checks) == "returns-0fbfa37e813227394d199070054321f6"

fn register_on(day: time.Date, checks: [Check]) {
  io.make_folders("records")
  all_days = lock("records")
  records = all_days.load(day)
  all_days.into_day(day).register_returns(checks, records, false)
}

test "returns are known as another day's in any order, and even after a power cut" {
  first = Check { account: "01", amount: 80.10, reason: :closed_account, fee: 15 }
  second = each(
    Check { ..first, account: "02" },
    Check { ..first, number: "7" },
    Check { ..first, amount: 80.11 },
    Check { ..first, reason: :forgery },
    Check { ..first, fee: 0 },
  )
  io.make_folders("records")
  register_on(january(17), [first, second])
  save_on(january(17), Record { ..record_of("C1", :sent), checks: [first, second] })
  Disk.restart(each(0..10))

  // These days are too far off for anything but an exact match to count.
  other_day = january(17).plus_days(each(-15, 15, 4000)) else panic("that's a date")
  expect register_on(other_day, [second, first]) fails Unusable.used_on(january(17), :exact)
  expect register_on(other_day, [first, first]) succeeds
}

test "a day holds up another only if one of its notices may have gone" {
  record = record_of("C1", each(State.all))
  register_on(january(7), record.checks)
  save_on(january(7), record)

  (day, fee) = each((8, 15), (8, 20), (31, 15))
  checks = [Check { ..record.checks[0], fee: returns.Usd.units(fee * 100) }]
  if record.state is :started | :sent | :uncertain | :posted | :arrived | :lost | :handled {
    repeat: Repeat = if fee == 15 { :exact } else { :sharing(1, 1) }
    expect register_on(january(day), checks) fails Unusable.used_on(january(7), repeat)
  } else {
    expect register_on(january(day), checks) succeeds
  }
}

test "a corrected file is refused up to 14 days before or after" {
  record = record_of("C1", :sent)
  save_on(january(7), record)

  days_after = each(-15, -14, -1, 0, 1, 14, 15, 365)
  day = january(7).plus_days(days_after) else panic("that's a date")
  corrected = [Check { ..record.checks[0], reason: :forgery, fee: 0 }]
  if days_after is -14 | -1 | 1 | 14 {
    expect register_on(day, corrected) fails Unusable.used_on(january(7), :sharing(1, 1))
  } else {
    expect register_on(day, corrected) succeeds
  }
}

test "a refusal names the latest day that's repeated, and leaves no file behind" {
  record = record_of("C1", :sent)
  register_on(january(30), record.checks)
  for day in [5, 6, 9] { save_on(january(day), record) }

  files = Fs.files.keys()
  expect register_on(january(7), record.checks) fails Unusable.used_on(january(9), :sharing(1, 1))
  expect Fs.files.keys() == files

  save_on(january(30), record)
  expect register_on(january(7), record.checks) fails Unusable.used_on(january(30), :exact)
}

test "another day's damaged record stops a run just when the comparison needs it" {
  checks = record_of("C1", :sent).checks
  is_same_file = each(false, true)
  register_on(january(7), if is_same_file { checks } else { checks + checks })
  io.save("records/2027-01-07/{notice_id(january(7), "C1")}.json", "")

  day = each(21, 22)
  if is_same_file or day == 21 {
    expect register_on(january(day), checks) fails Unusable.damaged(_, _)
  } else {
    expect register_on(january(day), checks) succeeds
  }

  expect register_on(january(day), []) succeeds
  expect open_day(january(day)).register_returns(checks, [], true) succeeds
}

fn notices_for(accounts: [Id]) -> List<Notice> {
  check = record_of("C1", :sent).checks[0]
  directory = customers.parse("account,customer,name,email\n01,C1,Zoë,zoe@example.com\n")
  notices.group(accounts.map(account => Check { ..check, account }), directory)
}

test "a day has the notices that were saved last, even after a power cut" {
  latest = notices_for(each([], ["01", "C1", "01"]))
  io.make_folders("records")
  for saved in [notices_for(["02"]), latest] { open_day(january(7)).save_notices(saved) }

  Disk.restart(each(0..10))
  expect lock("records").load_notices(january(7)) == latest
  expect lock("records").load_notices(january(8)) is none
  expect lock("records").load(january(7)) == []
}

test "damaged notices aren't taken for none, or for what they say" {
  notice = json.encode(notices_for(["01"])[0])
  io.make_folders("records/2027-01-07")
  io.save("records/lock", "")
  io.save(
    "records/2027-01-07/notices",
    `{"notices":[` + each(
      notice,
      notice + "," + notice + "]}",
      notice.replace(`"total_fees":15.00`, `"total_fees":16.00`) + "]}",
    ),
  )
  expect lock("records").load_notices(january(7)) fails Unusable.damaged("2027-01-07/notices", _)
}
