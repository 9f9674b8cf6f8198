// Works out where each notice stands, and tells the operator.
import smtp
import time
import ./cells { Id }
import ./delivery { Run }
import ./ledger { Ledger, Record }
import ./notices { Notice }
import ./record_folder
import ./returns { Check, dollars }

pub type Standing =
  | sent
  | closed
  | unknown(Record)
  | no_address(why: Text)
  | due(customer: Id, to: smtp.Mailbox)

// The record comes first, so that editing an address can't change what has already happened.
pub fn standing(notice: Notice, ledger: Ledger) -> Standing {
  claim never panics
  claim (result is :sent) == is_sent(notice, ledger)
  claim (result is :closed) == is_closed(notice, ledger)
  claim (result is :unknown(_)) == is_in_doubt(notice, ledger)
  claim (result is :no_address(_)) == is_without_address(notice, ledger)
  claim (result is :due(_, _)) == is_due(notice, ledger)
  claim if result is :due(customer, to) {
    notice.owner == :customer(customer)
      and not ledger.may_have_gone(notice.owner)
      and notice.contact is some(contact)
      and contact.mailbox() == to
  }

  if ledger.records.get(notice.owner) is some(record) {
    match record.state {
      :sent => return :sent
      :posted | :arrived | :handled => return :closed
      :lost => return :no_address("the email was lost")
      :started | :uncertain => return :unknown(record)
      :address_refused if record.address == notice.contact?.email =>
        return :no_address("{record.address} was refused: {record.detail}")
      :address_refused | :released => {}
    }
  }

  :customer(customer) = notice.owner else return :no_address("it isn't in the customers file")
  contact = notice.contact else panic("each customer came from a row of the customers file")
  if contact.email.is_empty() { return :no_address("no address is on file") }
  to = contact.mailbox() else return :no_address("\"{contact.email}\" isn't an email address")
  :due(customer, to)
}

spec fn record_of(notice: Notice, ledger: Ledger) -> Record? { ledger.records.get(notice.owner) }

spec fn is_sent(notice: Notice, ledger: Ledger) -> Bool {
  record_of(notice, ledger)?.state is some(:sent)
}

pub spec fn is_in_doubt(notice: Notice, ledger: Ledger) -> Bool {
  record_of(notice, ledger)?.state is some(:started | :uncertain)
}

spec fn is_closed(notice: Notice, ledger: Ledger) -> Bool {
  record_of(notice, ledger)?.state is some(:posted | :arrived | :handled)
}

spec fn is_lost(notice: Notice, ledger: Ledger) -> Bool {
  record_of(notice, ledger)?.state is some(:lost)
}

pub spec fn is_open(notice: Notice, ledger: Ledger) -> Bool {
  not is_sent(notice, ledger) and not is_closed(notice, ledger)
}

spec fn may_have_gone(notice: Notice, ledger: Ledger) -> Bool {
  not is_open(notice, ledger) or is_in_doubt(notice, ledger) or is_lost(notice, ledger)
}

// The customers file gives an email address, and the relay hasn't refused that very one.
spec fn has_address(notice: Notice, ledger: Ledger) -> Bool {
  notice.owner is :customer(_)
    and notice.contact is some(contact)
    and smtp.Address.parse(contact.email) is not none
    and not (record_of(notice, ledger) is some(record)
      and record.state is :address_refused
      and record.address == contact.email)
}

pub spec fn is_due(notice: Notice, ledger: Ledger) -> Bool {
  not may_have_gone(notice, ledger) and has_address(notice, ledger)
}

pub spec fn is_without_address(notice: Notice, ledger: Ledger) -> Bool {
  is_lost(notice, ledger) or (not may_have_gone(notice, ledger) and not has_address(notice, ledger))
}

// A notice that isn't known to have been sent, and the reason in words.
pub data Entry { notice: Notice, why: Text }

pub data Report {
  sent: Int = 0,
  closed: Int = 0,
  unknown: List<Entry> = [],
  no_address: List<Entry> = [],
  due: List<Entry> = [],
}

pub fn Report.of(day: time.Date, notices: [Notice], ledger: Ledger, run: Run) -> Report {
  // Each list has just the notices that stand that way, whole and once each.
  claim result.sent == notices.count(notice => is_sent(notice, ledger))
  claim result.closed == notices.count(notice => is_closed(notice, ledger))
  claim notices_in(result.unknown) == notices.filter(notice => is_in_doubt(notice, ledger))
  claim notices_in(result.no_address)
    == notices.filter(notice => is_without_address(notice, ledger))
  claim notices_in(result.due) == notices.filter(notice => is_due(notice, ledger))

  // No notice falls between the lists, or is in two.
  claim result.sent + result.closed + result.unknown.size + result.no_address.size + result.due.size
    == notices.size
  claim every notice in notices {
    not is_open(notice, ledger)
      or notices_in(result.unknown + result.no_address + result.due).has(notice)
  }

  var report = Report {}
  for notice in notices {
    match standing(notice, ledger) {
      :sent => report.sent += 1
      :closed => report.closed += 1
      :unknown(record) => report.unknown.push(Entry { notice, why: doubt(day, record) })
      :no_address(why) => report.no_address.push(Entry { notice, why })
      :due(customer, _) =>
        report.due.push(Entry { notice, why: run.setbacks.get(customer) else "not tried" })
    }
  }

  report
}

spec fn notices_in(entries: [Entry]) -> [Notice] { entries.map(entry => entry.notice) }

fn doubt(day: time.Date, record: Record) -> Text {
  why = if record.state is :started { "a run ended while sending it" } else { record.detail }
  "{why}\n    {log_clue(day, record)}"
}

// Gives what a person needs to find the notice in the relay's log.
pub fn log_clue(day: time.Date, record: Record) -> Text {
  "To {record.address} at {record.at}, message {record_folder.notice_id(day, record.id)}"
}

fn heading(entry: Entry) -> Text { "{entry.notice.addressee()}: {entry.why}" }

fn with_checks(entry: Entry) -> Text {
  claim result.contains(heading(entry))
  claim every check in entry.notice.checks { result.contains(check_line(check)) }

  "{heading(entry)}\n    {entry.notice.checks.map(check_line).join("\n    ")}"
}

fn check_line(check: Check) -> Text {
  number = if check.number.is_empty() { "" } else { "check {check.number}, " }
  amounts = "{dollars(check.amount)}, fee {dollars(check.fee)}"
  "Account {check.account}, {number}{amounts}: {check.reason.words}"
}

pub fn Report.text(self, day: time.Date, run: Run) -> Text {
  claim if @due.is_empty() {
    result.ends_with("\nNothing left to send.")
  } else {
    count = @due.size.with_noun("notice", "notices")
    result.ends_with("\n{count} left to send. Run the command again.")
  }

  claim every entry in @unknown { result.contains(with_checks(entry)) }
  claim every entry in @no_address { result.contains(with_checks(entry)) }
  claim every entry in @due { result.contains(heading(entry)) }

  closed = if @closed == 0 { "" } else { ", {@closed} closed" }
  var text = "Notices for {day}: {run.sent} sent now, {@sent - run.sent} sent earlier{closed}.\n"
  text += section(
    "Fate unknown, for a person to check. These won't be sent again",
    @unknown.map(with_checks),
  )
  text += section("Customers without an address", @no_address.map(with_checks))
  text += section("Not sent yet", @due.map(heading))
  text
    + if @due.is_empty() {
      "\nNothing left to send."
    } else {
      "\n{@due.size.with_noun("notice", "notices")} left to send. Run the command again."
    }
}

fn section(title: Str, entries: [Text]) -> Text {
  claim every entry in entries { result.contains(entry) }

  if entries.is_empty() { "" } else { "\n{title}:\n  {entries.join("\n  ")}\n" }
}
