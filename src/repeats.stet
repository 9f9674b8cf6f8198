// Decides whether a file of returns repeats another day's. The file has no date in it, so nothing
// else stops yesterday's file, or a slip in --day, from giving its customers a second notice.
import time
import ./ledger { Record }
import ./returns { Check, identity }

const max_days_apart = 14

// A file that only shares checks with another day's notices may well be a new one.
pub type Repeat = exact | sharing(shared: Int, rows: Int)

// Days that are further apart are compared only for an exact match.
pub fn are_near(a: time.Date, b: time.Date) -> Bool {
  claim result == (b.day_number() - 14 <= a.day_number() <= b.day_number() + 14)

  (a.day_number() - b.day_number()).abs() <= max_days_apart
}

pub fn any_may_have_gone(records: [Record]) -> Bool {
  claim result == any record in records { record.state is not :released | :address_refused }

  records.any(record => record.state.may_have_gone)
}

// Whether the file has any of the checks in these records' notices that may have gone.
pub fn has_any_of(file: [Check], records: [Record]) -> Bool {
  claim result == any record in records {
    record.state.may_have_gone and any check in record.checks { has_row_for(file, check) }
  }

  in_file = Set.of(file.map(identity))
  records.any(record => {
    record.state.may_have_gone and record.checks.any(check => in_file.has(identity(check)))
  })
}

// Whether the file has more than half of the checks in these records' notices that may have gone.
pub fn has_most_of(file: [Check], records: [Record]) -> Bool {
  spec gone = records
    .filter(record => record.state is not :released | :address_refused)
    .flat_map(record => record.checks)
  claim result == (gone.count(check => has_row_for(file, check)) > gone.size / 2)

  // Notices that can't have gone never hold up a file, and nor do those that share no check with
  // it.
  claim if result { any_may_have_gone(records) and has_any_of(file, records) }

  in_file = Set.of(file.map(identity))
  told = records.filter(record => record.state.may_have_gone).flat_map(record => record.checks)
  2 * told.count(check => in_file.has(identity(check))) > told.size
}

// Counts the file's rows that match a check in these records' notices that may have gone.
pub fn count_shared(file: [Check], records: [Record]) -> Int {
  claim result == file.count(row => any record in records {
    record.state.may_have_gone and has_row_for(record.checks, row)
  })

  told = records.filter(record => record.state.may_have_gone).flat_map(record => record.checks)
  in_notices = Set.of(told.map(identity))
  file.count(row => in_notices.has(identity(row)))
}

spec fn has_row_for(file: [Check], check: Check) -> Bool {
  any row in file {
    row.account == check.account and row.number == check.number and row.amount == check.amount
  }
}
