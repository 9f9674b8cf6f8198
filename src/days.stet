// Reads a day's saved notices back from the records folder, and checks them against its records.
import time
import ./cells { Line }
import ./ledger { Ledger, Record }
import ./notices { Notice }
import ./record_folder { DayFolder, Folder, Unusable }
import ./repeats
import ./reruns

// Without saved notices, `notices` has one for each record, with no name.
pub data Day { date: time.Date, notices: List<Notice>, ledger: Ledger, has_saved_notices: Bool }

pub fn Day.heading(self, notice: Notice) -> Text { "{@date} {notice.addressee()}" }

pub data NoSavedNotices { date: time.Date }

pub NoSavedNotices is Shown {
  fn text(self) -> Text {
    "{@date} has no saved notices. Run `send` for that day first"
  }
}

// A notice that goes by hand can give its customer a second one, just as an email can.
pub fn Day.check_as_rerun(self, folder: DayFolder, is_returned_again: Bool) {
  // It's the comparison that `send` makes, of all the day's checks.
  claim if succeeds { @has_saved_notices and repeats.register_returns returned _ }
  claim if fails and @has_saved_notices { repeats.register_returns failed }
  claim before repeats.register_returns(_, checks, records, is_forced) {
    checks == @notices.flat_map(notice => notice.checks)
      and records == @ledger.records.values()
      and is_forced == is_returned_again
  }

  if not @has_saved_notices { fail NoSavedNotices { date: @date } }

  // The `send` that saved these notices has left their marker, so this writes nothing.
  checks = @notices.flat_map(notice => notice.checks)
  repeats.register_returns(folder, checks, @ledger.records.values(), is_returned_again)
}

// Takes the lock, for a command that changes a day by its saved notices. The folder holds the lock,
// so it has to last until the changes are saved.
pub fn lock_and_read(root: Path, date: time.Date) -> (Day, DayFolder) {
  claim read.calls.size <= 1
  claim before Folder.into_day(_, day) { day == date }
  claim if succeeds {
    result.0.notices.all_distinct(notice => notice.owner)
      and any read(_, day) returned found { day == date and identical(found, result.0) }
  }

  all_days = record_folder.lock(root)
  day = read(all_days, date)
  (day, all_days.into_day(date))
}

pub fn read(folder: Folder, date: time.Date) -> Day {
  // The ledger has just the day's records.
  claim if succeeds {
    result.date == date
      and any Folder.load(_, day) returned records {
        day == date
          and (every record in records { result.ledger.records.get(record.owner()) == record })
          and every _, record in result.ledger.records { records.has(record) }
      }
  }

  claim if succeeds { result.notices.all_distinct(notice => notice.owner) }

  // No saved notice is lost, and none is made up.
  claim if succeeds {
    any Folder.load_notices(_, day) returned saved {
      day == date
        and result.has_saved_notices == (saved is not none)
        and if saved is some(listed) { is_permutation(result.notices, listed) }
    }
  }

  // A notice that may have gone is among them, with its checks. So is any other that has a record,
  // if the records are all there is to go by.
  claim if succeeds {
    every _, record in result.ledger.records {
      reruns.is_unchanged(record, result.notices)
        and (result.has_saved_notices
          or any notice in result.notices { notice.owner == record.owner() })
    }
  }

  records = folder.load(date)
  ledger = Ledger.new(records)
  saved = saved_notices(folder, date, ledger) else {
    recorded = records.map(record => notice_of(date, record))
    return Day { date, notices: in_order(recorded), ledger, has_saved_notices: false }
  }

  Day { date, notices: in_order(saved), ledger, has_saved_notices: true }
}

// Returns none if the saved notices are missing or damaged. A rerun of `send` is what mends those.
pub fn undamaged_notices(folder: Folder, date: time.Date, ledger: Ledger) -> List<Notice>? {
  claim if succeeds {
    (any Folder.load_notices(_, day) returned loaded {
      day == date
        and result == if loaded is some(listed) and agree(listed, ledger) { loaded } else { none }
    })
      or (result is none
        and any Folder.load_notices(_, day) failed Unusable.damaged(_, _) { day == date })
  }

  saved_notices(folder, date, ledger) catch Unusable.damaged(_, _) { none }
}

// Returns none if they're missing. They're damaged if their file is, or if they disagree with a
// record.
fn saved_notices(folder: Folder, date: time.Date, ledger: Ledger) -> List<Notice>? {
  claim if succeeds {
    any Folder.load_notices(_, day) returned loaded { day == date and result == loaded }
  }

  claim if succeeds and result is some(listed) {
    listed.all_distinct(notice => notice.owner) and agree(listed, ledger)
  }

  claim if fails Unusable.damaged(_, _) {
    (any Folder.load_notices(_, day) failed Unusable.damaged(_, _) { day == date })
      or any Folder.load_notices(_, day) returned loaded {
        day == date and loaded is some(listed) and not agree(listed, ledger)
      }
  }

  saved = try folder.load_notices(date)
  reruns.check_unchanged(saved, ledger) catch e {
    fail Unusable.damaged(
      "{date}/{record_folder.notices_name}",
      "it doesn't agree with the record of {e.owner.in_words()}",
    )
  }

  saved
}

spec fn agree(notices: [Notice], ledger: Ledger) -> Bool {
  every _, record in ledger.records { reruns.is_unchanged(record, notices) }
}

fn notice_of(date: time.Date, record: Record) -> Notice {
  claim if succeeds {
    result.owner == record.owner() and result.checks == record.checks
  }

  file = "{date}/{record_folder.file_name(date, record.owner())}"
  email = Line.of(record.address) else fail Unusable.damaged(file, "its address isn't one")
  Notice.without_name(record.owner(), email, record.checks) catch e {
    fail Unusable.damaged(file, "{e}")
  }
}

// Customers come first, by their ids as text, and then unlisted accounts.
fn in_order(unsorted: [Notice]) -> List<Notice> {
  claim is_permutation(result, unsorted)

  unsorted.sorted_by(notice => (notice.owner is :unlisted(_), notice.owner.id()))
}
