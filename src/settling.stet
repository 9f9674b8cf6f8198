// The `settle` command, which records what a person has found out about a notice, or done about it.
import ./customers { Owner }
import ./days { Day, NoSavedNotices }
import ./findings { Refused, Request }
import ./ledger { Records }
import ./notices { Notice }
import ./record_folder
import ./standing

pub fn run(root: Path, request: Request, is_returned_again: Bool) {
  claim never uses network

  // It's the day that was read that's compared and settled, and only `handled` is compared.
  claim days.read.calls.size <= 1 and settle.calls.size <= 1
  claim if request.finding is not :handled { Day.check_as_rerun never called }
  claim before settle(day, asked) {
    asked == request
      and (any days.read(_, date) returned read { date == request.date and identical(read, day) })
      and (request.finding is not :handled
        or any Day.check_as_rerun(compared, _, is_forced) returned _ {
          identical(compared, day) and is_forced == is_returned_again
        })
  }

  claim before record_folder.Folder.into_day(_, date) { date == request.date }
  claim before Console.print(_) { settle returned _ }

  var (day, folder) = days.lock_and_read(root, request.date)
  if request.finding is :handled {
    day.check_as_rerun(folder, is_returned_again) catch NoSavedNotices(e) {
      fail Refused { request, why: "{e}" }
    }
  }

  notice = with Records = folder { settle(edit day, request) }
  Console.print("{day.heading(notice)}: recorded as {request.finding.name}.")
}

// Returns the notice that the finding is about.
pub fn settle(edit day: Day, request: Request) -> Notice {
  // `arrived` and `lost` are for a notice of unknown fate, and `handled` is for any other that's
  // open. The record has the finding and the name, after any earlier findings.
  claim before Records.save(record) {
    ledger = (old day).ledger
    any notice in (old day).notices {
      notice.owner == request.owner
        and record.owner() == notice.owner
        and record.checks == notice.checks
        and standing.is_open(notice, ledger)
        and standing.is_in_doubt(notice, ledger) == (request.finding is :arrived | :lost)
    }
  }

  claim before Records.save(record) {
    record.state.name == request.finding.name
      and record.state is :arrived | :lost | :handled
      and record.findings.last() is some(signed)
      and signed.finding == request.finding
      and signed.by == request.by
  }

  // A repeat changes nothing. Any other finding that's accepted is saved, and nothing else is.
  spec is_repeat = (old day).ledger.latest_finding(request.owner) == request.finding
  claim Records.save.calls.size <= if is_repeat { 0 } else { 1 }
  claim if succeeds { is_repeat or Records.save returned :saved }

  // It refuses nothing else.
  claim (fails Refused) == not any notice in (old day).notices {
    ledger = (old day).ledger
    notice.owner == request.owner
      and (is_repeat
        or (standing.is_open(notice, ledger)
          and standing.is_in_doubt(notice, ledger) == (request.finding is :arrived | :lost)))
  }

  Request { owner, finding, by, .. } = request
  notice = request.notice_in(day)
  if day.ledger.latest_finding(owner) == finding { return notice }
  if not day.ledger.can_take(owner, finding) { fail Refused { request, why: obstacle(day, owner) } }

  day.ledger.record_finding(owner, notice.checks, finding, by)
  notice
}

fn obstacle(day: Day, owner: Owner) -> Text {
  match day.ledger.records.get(owner)?.state {
    none | some(:released | :address_refused) => "no email has gone, so its fate isn't unknown"
    some(:started | :uncertain) => "its fate is unknown. Record it as arrived or lost"
    some(state) => "it's already recorded as {state.name}"
  }
}
