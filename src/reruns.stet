// Checks that a rerun's files agree with the notices that have already gone, and lose no check
// from those that were saved.
import ./customers { Owner }
import ./ledger { Ledger, Record }
import ./notices { Notice }
import ./returns { Check, Identity, identity, in_standard_order }

pub data NoticeChanged { owner: Owner }

pub NoticeChanged is Shown {
  fn text(self) -> Text {
    match @owner {
      :customer(id) => "customer {id}'s notice for this day has gone, or may have, and these files "
        + "give them different checks. Check --day, and use the files that it was sent from"
      :unlisted(account) => "account {account}'s notice for this day was handled, and these files "
        + "change or move its checks. Check --day, and leave the account out of the customers file"
    }
  }
}

// A customer can't get a second notice. So a check that was added to theirs would be in none, and
// one that was moved to another customer would be in two.
pub fn check_unchanged(notices: [Notice], ledger: Ledger) {
  proved require notices.all_distinct(notice => notice.owner)

  // It refuses just the reruns that would change a notice, and says whose.
  claim succeeds == every _, record in ledger.records { is_unchanged(record, notices) }
  claim if fails NoticeChanged { owner } {
    ledger.records.get(owner) is some(record) and not is_unchanged(record, notices)
  }

  checks_by_owner = Map.of(notices, notice => (notice.owner, in_standard_order(notice.checks)))
  for owner, record in ledger.records {
    prove every notice in notices {
      is_permutation(notice.checks, record.checks)
        == (in_standard_order(notice.checks) == in_standard_order(record.checks))
    } by {
      returns.has_one_standard_order(notice.checks, record.checks)
    }

    if record.state.may_have_gone
        and checks_by_owner.get(owner) != in_standard_order(record.checks) {
      fail NoticeChanged { owner }
    }
  }
}

// The notices give this owner the checks that they may have been told about, in any order.
pub spec fn is_unchanged(record: Record, notices: [Notice]) -> Bool {
  not record.state.may_have_gone or any notice in notices {
    notice.owner == record.owner() and is_permutation(notice.checks, record.checks)
  }
}

pub data CheckDropped { owner: Owner }

pub CheckDropped is Shown {
  fn text(self) -> Text {
    "these returns lack a check that's in {@owner.in_words()}'s saved notice for this day. "
      + "Check --day, or add --drop-checks to take it out of the day's notices"
  }
}

// A rerun's notices replace the saved ones, so nobody would ever be told of a check that it lacks.
pub fn check_none_dropped(saved: [Notice], file: [Check]) {
  // It refuses just the files that would lose a check, and names a notice that has one of those.
  claim succeeds == loses_no_check(saved, file)
  claim if fails CheckDropped { owner } {
    any notice in saved {
      notice.owner == owner
        and any check in notice.checks { not has_enough_like(check, saved, file) }
    }
  }

  had = tally(saved.flat_map(notice => notice.checks))
  rows = tally(file)
  for notice in saved {
    if notice.checks.map(identity).any(key => (rows.get(key) else 0) < (had.get(key) else 0)) {
      fail CheckDropped { owner: notice.owner }
    }
  }
}

fn tally(checks: [Check]) -> Map<Identity, Int> {
  claim every check: Check {
    (result.get(identity(check)) else 0) == count_like(check, checks)
  }

  var counts = Map<Identity, Int>()
  for check in checks { counts.increment(identity(check)) }
  counts
}

pub spec fn loses_no_check(saved: [Notice], file: [Check]) -> Bool {
  every notice in saved {
    every check in notice.checks { has_enough_like(check, saved, file) }
  }
}

spec fn has_enough_like(check: Check, saved: [Notice], file: [Check]) -> Bool {
  count_like(check, file) >= count_like(check, saved.flat_map(notice => notice.checks))
}

spec fn count_like(check: Check, checks: [Check]) -> Int {
  checks.count(row => {
    row.account == check.account and row.number == check.number and row.amount == check.amount
  })
}
