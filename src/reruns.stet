// Checks that a rerun's files agree with the notices that have already gone.
import ./cells { Id }
import ./ledger { Ledger }
import ./notices { Notice }
import ./returns { in_standard_order }

pub data NoticeChanged { customer: Id }

pub NoticeChanged is Shown {
  fn text(self) -> Text {
    "customer {@customer}'s notice for this day has gone, or may have, and these files give them "
      + "different checks. Check --day, and use the files that it was sent from"
  }
}

// A customer can't get a second notice. So a check that was added to theirs would be in none, and
// one that was moved to another customer would be in two.
pub fn check_unchanged(notices: [Notice], ledger: Ledger) {
  claim if succeeds {
    every customer, record in ledger.records {
      if record.state.may_have_gone {
        any notice in notices {
          notice.owner == :customer(customer) and is_permutation(notice.checks, record.checks)
        }
      }
    }
  }

  checks_by_owner = Map.of(notices, notice => (notice.owner, in_standard_order(notice.checks)))
  for customer, record in ledger.records {
    if record.state.may_have_gone
        and checks_by_owner.get(:customer(customer)) != in_standard_order(record.checks) {
      fail NoticeChanged { customer }
    }
  }
}
