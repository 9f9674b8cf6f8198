// Decides whether a file of returns repeats another day's. The file has no date in it, so nothing
// else stops yesterday's file, or a slip in --day, from giving its customers a second notice.
import time
import ./ledger { Record }
import ./record_folder { DayFolder, Folder, Marker }
import ./returns { Check, identity }

const max_days_apart = 14

// A file that only shares checks with another day's notices may well be a new one.
pub type Repeat = exact | sharing(shared: Int, rows: Int)

pub data Repeated { day: time.Date, how: Repeat }

pub Repeated is Shown {
  fn text(self) -> Text {
    match @how {
      :exact => "these returns were already run as {@day}. Use that --day, or add "
        + "--returned-again if the very same checks have come back"
      :sharing(shared, rows) => "this file shares checks with the notices of {@day} "
        + "({shared} of its {rows}). If it's a new file and they have come back, add "
        + "--returned-again. If it's that day's file, corrected, use that --day"
    }
  }
}

// Marks these returns as the folder's day's, unless they repeat another day's. `saved` is that
// day's records.
pub fn register_returns(
  folder: DayFolder,
  checks: [Check],
  saved: [Record],
  is_returned_again: Bool,
) {
  // It writes nothing but these returns' marker.
  claim never uses files except [files.read, DayFolder.save_marker]
  claim before DayFolder.save_marker(marked, marker) {
    marked.all_days.root == folder.all_days.root
      and marked.day == folder.day
      and marker == Marker.of(checks)
  }

  // The comparison is skipped only when told to, or for returns that this day has begun to send.
  claim if succeeds and not checks.is_empty() and not is_returned_again {
    (any check_other_days(_, day, compared, marker) returned _ {
      day == folder.day and compared == checks and marker == Marker.of(checks)
    })
      or (any_may_have_gone(saved)
        and Folder.has_marker(day: folder.day, marker: Marker.of(checks)) returned true)
  }

  // A run that's refused leaves no mark, and only the comparison refuses one.
  claim if fails Repeated(_) {
    check_other_days failed and DayFolder.save_marker never called
  }

  if checks.is_empty() { return }
  marker = Marker.of(checks)
  is_marked = folder.all_days.has_marker(folder.day, marker)

  // The marker alone isn't enough: until a notice goes, this may turn out to be the wrong day.
  is_under_way = is_marked and any_may_have_gone(saved)
  if not is_returned_again and not is_under_way {
    check_other_days(folder.all_days, folder.day, checks, marker)
  }

  if not is_marked { folder.save_marker(marker) }
}

// A refusal names the latest day that's repeated.
fn check_other_days(folder: Folder, this_day: time.Date, checks: [Check], marker: Marker) {
  // Every other day in the folder has been compared.
  claim if succeeds {
    any Folder.days(listed) returned days {
      listed.root == folder.root and every day in days {
        day == this_day
          or repeat_of(day: day, this_day: this_day, checks: checks, marker: marker) returned none
      }
    }
  }

  claim if fails Repeated { day, how } {
    repeat_of(day: day, this_day: this_day, checks: checks, marker: marker) returned some(how)
  }

  // A day holds up another only by a notice that may have gone, and has one of these checks.
  claim if fails Repeated { day, .. } {
    day != this_day
      and any Folder.read_records(from, read) returned records {
        from.root == folder.root
          and read == day
          and any_may_have_gone(records)
          and has_any_of(checks, records)
      }
  }

  days = folder.days()
  for at, day in reverse days {
    invariant every later in days[at..] {
      later == this_day
        or repeat_of(day: later, this_day: this_day, checks: checks, marker: marker) returned none
    }

    if day != this_day and repeat_of(folder, day, this_day, checks, marker) is some(how) {
      fail Repeated { day, how }
    }
  }
}

// Says how the returns for `this_day` repeat `day`'s, if they do. It reads that day's records only
// if the answer depends on them.
fn repeat_of(
  folder: Folder,
  day: time.Date,
  this_day: time.Date,
  checks: [Check],
  marker: Marker,
) -> Repeat? {
  claim if succeeds {
    any Folder.has_marker(searched, marked, sought) returned is_exact {
      searched.root == folder.root
        and marked == day
        and sought == marker
        and if is_exact or are_near(day, this_day) {
          any Folder.read_records(from, read) returned records {
            from.root == folder.root
              and read == day
              and (result is not none)
                == (has_any_of(checks, records) and (is_exact or has_most_of(checks, records)))
              and (result is none
                or result
                  == if is_exact {
                    Repeat.exact
                  } else {
                    :sharing(count_shared(checks, records), checks.size)
                  })
          }
        } else {
          result is none
        }
    }
  }

  if folder.has_marker(day, marker) {
    return if has_any_of(checks, folder.read_records(day)) { :exact } else { none }
  }

  if not are_near(day, this_day) { return none }
  records = folder.read_records(day)
  if not has_most_of(checks, records) { return none }
  :sharing(count_shared(checks, records), checks.size)
}

// Days that are further apart are compared only for an exact match.
fn are_near(a: time.Date, b: time.Date) -> Bool {
  claim result == (b.day_number() - 14 <= a.day_number() <= b.day_number() + 14)

  (a.day_number() - b.day_number()).abs() <= max_days_apart
}

fn any_may_have_gone(records: [Record]) -> Bool {
  claim result == any record in records { record.state is not :released | :address_refused }

  records.any(record => record.state.may_have_gone)
}

// The checks in these records' notices that may have gone.
fn checks_gone(records: [Record]) -> List<read Check> {
  claim result
    == records.filter(record => record.state.may_have_gone).flat_map(record => record.checks)

  var gone = List<read Check>()
  for record in records {
    if record.state.may_have_gone {
      for check in record.checks { gone.push(check) }
    }
  }

  gone
}

// Whether the file has any of the checks in these records' notices that may have gone.
fn has_any_of(file: [Check], records: [Record]) -> Bool {
  claim result == any record in records {
    record.state.may_have_gone and any check in record.checks { has_row_for(file, check) }
  }

  in_file = Set.of(file.map(identity))
  checks_gone(records).any(check => in_file.has(identity(check)))
}

// Whether the file has more than half of the checks in these records' notices that may have gone.
fn has_most_of(file: [Check], records: [Record]) -> Bool {
  spec gone = records
    .filter(record => record.state is not :released | :address_refused)
    .flat_map(record => record.checks)
  claim result == (gone.count(check => has_row_for(file, check)) > gone.size / 2)

  // Notices that can't have gone never hold up a file, and nor do those that share no check with
  // it.
  claim if result { any_may_have_gone(records) and has_any_of(file, records) }

  in_file = Set.of(file.map(identity))
  told = checks_gone(records)
  prove told == gone
  2 * told.count(check => in_file.has(identity(check))) > told.size
}

// Counts the file's rows that match a check in these records' notices that may have gone.
fn count_shared(file: [Check], records: [Record]) -> Int {
  claim result == file.count(row => any record in records {
    record.state.may_have_gone and has_row_for(record.checks, row)
  })

  in_notices = Set.of(checks_gone(records).map(identity))
  file.count(row => in_notices.has(identity(row)))
}

spec fn has_row_for(file: [Check], check: Check) -> Bool {
  any row in file {
    row.account == check.account and row.number == check.number and row.amount == check.amount
  }
}
