import system { FakeDisk }
import ./cells { Id }
import ./customers
import ./ledger { Ledger, State }
import ./notices
import ./returns { Check }

with Fs, Disk, FileInfo, FileControl = FakeDisk.new()

pub fn january(day: Int) -> time.Date { time.Date.of(2027, 1, day) else panic("that's a date") }

pub fn record_of(customer: Id, state: State) -> Record {
  check = Check { account: "01", amount: 80.10, reason: :closed_account, fee: 15 }
  Record { id: customer, address: "a@example.com", checks: [check], state, at: Moment.epoch() }
}

pub fn open_day(day: time.Date) -> DayFolder { lock("records").into_day(day) }

pub fn save_on(day: time.Date, record: Record) {
  io.make_folders("records")
  folder = open_day(day)
  io.make_folders(folder.path())
  with Records = folder { expect Records.save(record) is :saved }
}

test "a day has each customer's latest record, even after a power cut" {
  customer: Id = each("C1", "../C1", ".")
  save_on(january(7), record_of(customer, :released))
  save_on(january(7), record_of(customer, :started))
  Disk.restart(each(0..10))
  expect lock("records").load(january(7)) == [record_of(customer, :started)]
  expect lock("records").load(january(8)) == []
}

test "an unlisted account's record is apart from that of a customer whose id is its number" {
  customers = record_of("1001", :sent)
  accounts = Record { ..customers, is_unlisted: true }
  for record in [customers, accounts] { save_on(january(7), record) }

  ledger = Ledger.new(lock("records").load(january(7)))
  expect ledger.records.get(:customer("1001")) == customers
  expect ledger.records.get(:unlisted("1001")) == accounts
}

// If this changed, a rerun after an upgrade would refuse the morning's records.
expect notice_id(january(7), "C1") == "d3d0b75c0ae546a27ab04f7a08643e28"

test "a missing folder isn't taken for an empty one" {
  expect lock("records") fails Unusable.missing
}

test "only one run has the records at a time" {
  io.make_folders("records")
  _first = open_day(january(7))
  expect open_day(january(each(7, 8))) fails Unusable.busy
}

test "a damaged record isn't skipped" {
  save_on(january(7), record_of("C1", :sent))
  io.save("records/2027-01-07/{notice_id(january(7), "C1")}.json", each("", `{"customer":"C1"}`))
  expect lock("records").load(january(7)) fails Unusable.damaged(_, _)
}

test "an old copy of a record can't stand in for it" {
  save_on(january(7), record_of("C1", :sent))
  io.save("records/2027-01-07/old.json", json.encode(record_of("C1", :released)))
  expect lock("records").load(january(7)) fails Unusable.damaged("2027-01-07/old.json", _)
}

test "a record that a run has read survives a power cut, even if its writer was killed" {
  save_on(january(7), record_of("C1", :released))

  // This is a save that got as far as the rename, and never synced the folder.
  io.save("records/2027-01-07/.new", json.encode(record_of("C1", :started)))
  path: Path = "records/2027-01-07/{notice_id(january(7), "C1")}.json"
  io.rename("records/2027-01-07/.new", path, durable: false)

  expect lock("records").load(january(7)) == [record_of("C1", :started)]
  Disk.restart(each(0..10))
  expect lock("records").load(january(7)) == [record_of("C1", :started)]
}

test "any records are read back as they were last saved" (records: List<Record>) {
  io.make_folders("records")
  for record in records { save_on(january(7), record) }

  loaded = lock("records").load(january(7))
  expect Ledger.new(loaded).records == Map.of(records, record => (record.owner(), record))
}

// If this changed, a file that was run before an upgrade could be run again as another day's.
expect Marker.of(record_of("C1", :sent).checks).name == "returns-0fbfa37e813227394d199070054321f6"

fn notices_for(accounts: [Id]) -> List<Notice> {
  check = record_of("C1", :sent).checks[0]
  directory = customers.parse("account,customer,name,email\n01,C1,Zoë,zoe@example.com\n")
  notices.group(accounts.map(account => Check { ..check, account }), directory)
}

test "a day has the notices that were saved last, even after a power cut" {
  latest = notices_for(each([], ["01", "C1", "01"]))
  io.make_folders("records")
  for saved in [notices_for(["02"]), latest] { open_day(january(7)).save_notices(saved) }

  Disk.restart(each(0..10))
  expect lock("records").load_notices(january(7)) == latest
  expect lock("records").load_notices(january(8)) is none
  expect lock("records").load(january(7)) == []
}

test "damaged notices aren't taken for none, or for what they say" {
  notice = json.encode(notices_for(["01"])[0])
  io.make_folders("records/2027-01-07")
  io.save("records/lock", "")
  io.save(
    "records/2027-01-07/notices",
    `{"notices":[` + each(
      notice,
      notice + "," + notice + "]}",
      notice.replace(`"total_fees":15.00`, `"total_fees":16.00`) + "]}",
    ),
  )
  expect lock("records").load_notices(january(7)) fails Unusable.damaged("2027-01-07/notices", _)
}
