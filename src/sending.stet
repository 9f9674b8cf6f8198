// The `send` command, which emails the notices that are due, and reports on all of the day's.
import settings
import smtp
import ./days
import ./delivery
import ./emails { Mailing, due_emails, is_email_for }
import ./input_files { Inputs, read_notices }
import ./ledger { Ledger, Records, without_refusal }
import ./record_folder { DayFolder, Folder }
import ./relay { Relay, SmtpRelay }
import ./repeats
import ./report { Report }
import ./reruns
import ./standing

pub data Request {
  sender: smtp.Address,
  relay: settings.Peer,
  uses_tls: Bool,
  retries_refused: Bool,
  is_returned_again: Bool,
  may_drop_checks: Bool,
}

// Returns the exit code, which says whether any notice is left to send.
pub fn run(root: Path, inputs: Inputs, request: Request) -> u8 {
  // A run has one set of notices, one folder and one round of sending.
  claim read_notices.calls.size <= 1
    and record_folder.lock.calls.size <= 1
    and delivery.send_all.calls.size <= 1
  claim before record_folder.lock(locked) { locked == root }
  claim before Folder.load(_, day) { day == inputs.day }
  claim before Folder.into_day(_, day) { day == inputs.day }

  // Every email is made from one of the files' notices.
  claim before delivery.send_all(_, emails) {
    any read_notices(_) returned day_notices {
      any due_emails(_, _, mailing) returned _ {
        mailing.day == inputs.day and every email in emails {
          any notice in day_notices { is_email_for(notice, email, mailing) }
        }
      }
    }
  }

  // The sending starts from the saved records, less any refusals that the operator wants retried.
  claim before delivery.send_all(ledger, _) {
    any Folder.load(_, _) returned saved {
      (every owner, _ in ledger.records {
        any record in saved { record.owner() == owner }
      })
        and every record in saved {
          ledger.records.get(record.owner())
            == if request.retries_refused { without_refusal(record) } else { record }
        }
    }
  }

  // Nobody whose saved record says that a notice may have gone gets an email, or other checks.
  claim before delivery.send_all(_, emails) {
    any Folder.load(_, _) returned saved {
      every record in saved {
        every email in emails {
          email.owner() != record.owner() or not record.state.may_have_gone
        }
      }
    }
  }

  claim before delivery.send_all(_, _) {
    any Folder.load(_, _) returned saved {
      any read_notices(_) returned day_notices {
        every record in saved { reruns.is_unchanged(record, day_notices) }
      }
    }
  }

  // All of the returns have been compared with other days', given this day's own records.
  claim before delivery.send_all(_, _) {
    any repeats.register_returns(_, compared, saved, is_returned_again) returned _ {
      is_returned_again == request.is_returned_again
        and Folder.load returned saved
        and any read_notices(_) returned day_notices {
          compared == day_notices.flat_map(notice => notice.checks)
        }
    }
  }

  // All of the notices are saved before any is mailed, and a run that's refused saves none.
  claim before delivery.send_all(_, _) { DayFolder.save_notices returned _ }
  claim before DayFolder.save_notices(_, saved) {
    (any read_notices(_) returned day_notices { saved == day_notices })
      and reruns.check_unchanged returned _
      and repeats.register_returns returned _
  }

  // Without --drop-checks, the new notices have every check of the undamaged ones that they
  // replace.
  claim before DayFolder.save_notices(_, replacing) {
    request.may_drop_checks or any days.undamaged_notices(_, day, ledger) returned replaced {
      day == inputs.day
        and (any Folder.load(_, _) returned records {
          every _, record in ledger.records { records.has(record) }
        })
        and if replaced is some(had) {
          reruns.loses_no_check(had, replacing.flat_map(notice => notice.checks))
        }
    }
  }

  // A run that's refused for that does lack a check, and has written nothing but the lock.
  claim if fails reruns.CheckDropped(_) {
    not request.may_drop_checks
      and Folder.into_day never called
      and any days.undamaged_notices(_, _, _) returned replaced {
        replaced is some(had) and any read_notices(_) returned day_notices {
          not reruns.loses_no_check(had, day_notices.flat_map(notice => notice.checks))
        }
      }
  }

  // What's printed is the report on all of the notices, as the sending left them.
  claim before Console.print(text) {
    any read_notices(_) returned day_notices {
      any delivery.send_all(ledger, _) returned _ {
        any Report.of(_, listed, listed_by, _) returned summary {
          listed == day_notices
            and identical(listed_by, ledger)
            and any Report.text(shown, _, _) returned words { shown == summary and words == text }
        }
      }
    }
  }

  // It exits with 0, and says that nothing is left, just when the sending has left no notice due.
  claim if succeeds {
    any read_notices(_) returned day_notices {
      any delivery.send_all(ledger, _) returned _ {
        result == if any notice in day_notices { standing.is_due(notice, ledger) } { 1 } else { 0 }
      }
    }
  }

  claim if succeeds {
    Console.print.calls.size == 1
      and last Console.print(text) returned _
      and (if result == 0 {
        text.ends_with("\nNothing left to send.")
      } else {
        text.ends_with(" left to send. Run the command again.")
      })
  }

  day_notices = read_notices(inputs)

  all_days = record_folder.lock(root)
  records = all_days.load(inputs.day)
  var ledger = Ledger.new(records)
  reruns.check_unchanged(day_notices, ledger)
  checks = day_notices.flat_map(notice => notice.checks)
  if not request.may_drop_checks
      and days.undamaged_notices(all_days, inputs.day, ledger) is some(saved) {
    reruns.check_none_dropped(saved, checks)
  }

  // The folder holds the lock, so it has to last until the sending is over.
  folder = all_days.into_day(inputs.day)
  repeats.register_returns(folder, checks, records, request.is_returned_again)
  folder.save_notices(day_notices)
  if request.retries_refused { ledger.forget_refusals() }

  mailing = Mailing {
    day: inputs.day,
    union_name: inputs.union_name,
    sender: request.sender,
    written_at: Clock.now(),
  }

  emails = due_emails(day_notices, ledger, mailing)
  with Records = folder, Relay = SmtpRelay.new(request.relay, request.sender, request.uses_tls) {
    outcome = delivery.send_all(edit ledger, emails)
    summary = Report.of(inputs.day, day_notices, ledger, outcome)
    prove summary.due.is_empty()
      == not any notice in day_notices { standing.is_due(notice, ledger) }
    Console.print(summary.text(inputs.day, outcome))
    if summary.due.is_empty() { 0 } else { 1 }
  }
}
