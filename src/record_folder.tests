import system { FakeDisk }
import ./cells { Id }
import ./ledger { Ledger, State }
import ./returns { Check }

with Fs, Disk, FileInfo, FileControl = FakeDisk.new()

fn january(day: Int) -> time.Date { time.Date.of(2027, 1, day) else panic("that's a date") }

fn record_of(customer: Id, state: State) -> Record {
  check = Check { account: "01", amount: 80.10, reason: :closed_account, fee: 15 }
  Record { customer, address: "a@example.com", checks: [check], state, at: Moment.epoch() }
}

fn save_on(day: time.Date, record: Record) {
  io.make_folders("records")
  with Records = open("records", day) { expect Records.save(record) is :saved }
}

test "a day has each customer's latest record, even after a power cut" {
  customer: Id = each("C1", "../C1", ".")
  save_on(january(7), record_of(customer, :released))
  save_on(january(7), record_of(customer, :started))
  Disk.restart(each(0..10))
  expect open("records", january(7)).load() == [record_of(customer, :started)]
  expect open("records", january(8)).load() == []
}

// If this changed, a rerun after an upgrade would refuse the morning's records.
expect notice_id(january(7), "C1") == "d3d0b75c0ae546a27ab04f7a08643e28"

test "a missing folder isn't taken for an empty one" {
  expect open("records", january(7)) fails Unusable.missing
}

test "only one run has the records at a time" {
  io.make_folders("records")
  _first = open("records", january(7))
  expect open("records", january(each(7, 8))) fails Unusable.busy
}

test "a damaged record isn't skipped" {
  save_on(january(7), record_of("C1", :sent))
  io.save("records/2027-01-07/{notice_id(january(7), "C1")}.json", each("", `{"customer":"C1"}`))
  expect open("records", january(7)).load() fails Unusable.damaged(_, _)
}

test "an old copy of a record can't stand in for it" {
  save_on(january(7), record_of("C1", :sent))
  io.save("records/2027-01-07/old.json", json.encode(record_of("C1", :released)))
  expect open("records", january(7)).load() fails Unusable.damaged("2027-01-07/old.json", _)
}

test "a record that a run has read survives a power cut, even if its writer was killed" {
  save_on(january(7), record_of("C1", :released))

  // This is a save that got as far as the rename, and never synced the folder.
  io.save("records/2027-01-07/.new", json.encode(record_of("C1", :started)))
  path: Path = "records/2027-01-07/{notice_id(january(7), "C1")}.json"
  io.rename("records/2027-01-07/.new", path, durable: false)

  expect open("records", january(7)).load() == [record_of("C1", :started)]
  Disk.restart(each(0..10))
  expect open("records", january(7)).load() == [record_of("C1", :started)]
}

test "any records are read back as they were last saved" (records: List<Record>) {
  io.make_folders("records")
  for record in records { save_on(january(7), record) }

  loaded = open("records", january(7)).load()
  expect Ledger.new(loaded).records == Map.of(records, record => (record.customer, record))
}

// If this changed, a file that was run before an upgrade could be run again as another day's.
expect marker_name(record_of("C1", :sent).checks) == "returns-0fbfa37e813227394d199070054321f6"

test "returns are known as another day's in any order, and even after a power cut" {
  first = Check { account: "01", amount: 80.10, reason: :closed_account, fee: 15 }
  second = each(
    Check { ..first, account: "02" },
    Check { ..first, number: "7" },
    Check { ..first, amount: 80.11 },
    Check { ..first, reason: :forgery },
    Check { ..first, fee: 0 },
  )
  io.make_folders("records")
  open("records", january(7)).register_returns([first, second], false)
  Disk.restart(each(0..10))

  other_day = open("records", january(each(6, 8)))
  expect other_day.register_returns([second, first], false) fails Unusable.used_on(january(7))
  expect other_day.register_returns([first, first], false) succeeds
}
