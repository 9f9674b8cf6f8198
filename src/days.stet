// Reads a day back from the records folder, for the commands that have no input files.
import time
import ./cells { Line }
import ./ledger { Ledger, Record }
import ./notices { Notice }
import ./record_folder { Folder, Unusable }
import ./reruns

// Without saved notices, `notices` has one for each record, with no name.
pub data Day { date: time.Date, notices: List<Notice>, ledger: Ledger, has_saved_notices: Bool }

pub fn Day.heading(self, notice: Notice) -> Text { "{@date} {notice.addressee()}" }

pub fn read(folder: Folder, date: time.Date) -> Day {
  // The ledger has just the day's records.
  claim if succeeds {
    result.date == date
      and any Folder.load(_, day) returned records {
        day == date
          and (every record in records { result.ledger.records.get(record.owner()) == record })
          and every _, record in result.ledger.records { records.has(record) }
      }
  }

  // No saved notice is lost, and none is made up.
  claim if succeeds {
    any Folder.load_notices(_, day) returned saved {
      day == date
        and result.has_saved_notices == (saved is not none)
        and if saved is some(listed) { is_permutation(result.notices, listed) }
    }
  }

  // A notice that may have gone is among them, with its checks. So is any other that has a record,
  // if the records are all there is to go by.
  claim if succeeds {
    every _, record in result.ledger.records {
      reruns.is_unchanged(record, result.notices)
        and (result.has_saved_notices
          or any notice in result.notices { notice.owner == record.owner() })
    }
  }

  records = folder.load(date)
  ledger = Ledger.new(records)
  saved = folder.load_notices(date) else {
    recorded = records.map(record => notice_of(date, record))
    return Day { date, notices: in_order(recorded), ledger, has_saved_notices: false }
  }

  reruns.check_unchanged(saved, ledger) catch e {
    fail Unusable.damaged(
      "{date}/{record_folder.notices_name}",
      "it doesn't agree with the record of {e.owner.in_words()}",
    )
  }

  Day { date, notices: in_order(saved), ledger, has_saved_notices: true }
}

fn notice_of(date: time.Date, record: Record) -> Notice {
  claim if succeeds {
    result.owner == record.owner() and result.checks == record.checks
  }

  file = "{date}/{record_folder.file_name(date, record.owner())}"
  email = Line.of(record.address) else fail Unusable.damaged(file, "its address isn't one")
  Notice.without_name(record.owner(), email, record.checks) catch e {
    fail Unusable.damaged(file, "{e}")
  }
}

// Customers come first, by their ids as text, and then unlisted accounts.
fn in_order(unsorted: [Notice]) -> List<Notice> {
  claim is_permutation(result, unsorted)

  unsorted.sorted_by(notice => (notice.owner is :unlisted(_), notice.owner.id()))
}
