// The report that `send` prints for the operator.
import time
import ./delivery { Run }
import ./ledger { Ledger, Record }
import ./notices { Notice }
import ./returns { Check, dollars }
import ./standing { is_closed, is_due, is_in_doubt, is_open, is_sent, is_without_address }

// A notice that isn't known to have been sent, and the reason in words.
pub data Entry { notice: Notice, why: Text }

pub data Report {
  sent: Int = 0,
  closed: Int = 0,
  unknown: List<Entry> = [],
  no_address: List<Entry> = [],
  due: List<Entry> = [],
}

pub fn Report.of(day: time.Date, notices: [Notice], ledger: Ledger, run: Run) -> Report {
  // Each list has just the notices that stand that way, whole and once each.
  claim result.sent == notices.count(notice => is_sent(notice, ledger))
  claim result.closed == notices.count(notice => is_closed(notice, ledger))
  claim notices_in(result.unknown) == notices.filter(notice => is_in_doubt(notice, ledger))
  claim notices_in(result.no_address)
    == notices.filter(notice => is_without_address(notice, ledger))
  claim notices_in(result.due) == notices.filter(notice => is_due(notice, ledger))

  // No notice falls between the lists, or is in two.
  claim result.sent + result.closed + result.unknown.size + result.no_address.size + result.due.size
    == notices.size
  claim every notice in notices {
    not is_open(notice, ledger)
      or notices_in(result.unknown + result.no_address + result.due).has(notice)
  }

  var report = Report {}
  for notice in notices {
    match standing.of(notice, ledger) {
      :sent => report.sent += 1
      :closed => report.closed += 1
      :unknown(record) => report.unknown.push(Entry { notice, why: doubt(day, record) })
      :no_address(why) => report.no_address.push(Entry { notice, why })
      :due(customer, _) =>
        report.due.push(Entry { notice, why: run.setbacks.get(customer) else "not tried" })
    }
  }

  report
}

spec fn notices_in(entries: [Entry]) -> [Notice] { entries.map(entry => entry.notice) }

fn doubt(day: time.Date, record: Record) -> Text {
  why = if record.state is :started { "a run ended while sending it" } else { record.detail }
  "{why}\n    {standing.log_clue(day, record)}"
}

fn heading(entry: Entry) -> Text { "{entry.notice.addressee()}: {entry.why}" }

fn with_checks(entry: Entry) -> Text {
  claim result.contains(heading(entry))
  claim every check in entry.notice.checks { result.contains(check_line(check)) }

  "{heading(entry)}\n    {entry.notice.checks.map(check_line).join("\n    ")}"
}

fn check_line(check: Check) -> Text {
  number = if check.number.is_empty() { "" } else { "check {check.number}, " }
  amounts = "{dollars(check.amount)}, fee {dollars(check.fee)}"
  "Account {check.account}, {number}{amounts}: {check.reason.words}"
}

pub fn Report.text(self, day: time.Date, run: Run) -> Text {
  claim if @due.is_empty() {
    result.ends_with("\nNothing left to send.")
  } else {
    count = @due.size.with_noun("notice", "notices")
    result.ends_with("\n{count} left to send. Run the command again.")
  }

  claim every entry in @unknown { result.contains(with_checks(entry)) }
  claim every entry in @no_address { result.contains(with_checks(entry)) }
  claim every entry in @due { result.contains(heading(entry)) }

  closed = if @closed == 0 { "" } else { ", {@closed} closed" }
  var text = "Notices for {day}: {run.sent} sent now, {@sent - run.sent} sent earlier{closed}.\n"
  text += section(
    "Fate unknown, for a person to check. These won't be sent again",
    @unknown.map(with_checks),
  )
  text += section("Customers without an address", @no_address.map(with_checks))
  text += section("Not sent yet", @due.map(heading))
  text
    + if @due.is_empty() {
      "\nNothing left to send."
    } else {
      "\n{@due.size.with_noun("notice", "notices")} left to send. Run the command again."
    }
}

fn section(title: Str, entries: [Text]) -> Text {
  claim every entry in entries { result.contains(entry) }

  if entries.is_empty() { "" } else { "\n{title}:\n  {entries.join("\n  ")}\n" }
}
