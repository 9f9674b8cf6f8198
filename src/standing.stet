// Works out where a notice stands, for every command that acts on one.
import smtp
import time
import ./cells { Id }
import ./ledger { Ledger, Record }
import ./notices { Notice }
import ./record_folder

pub type Standing =
  | sent
  | closed
  | unknown(Record)
  | no_address(why: Text)
  | due(customer: Id, to: smtp.Mailbox)

// The record comes first, so that editing an address can't change what has already happened.
pub fn of(notice: Notice, ledger: Ledger) -> Standing {
  claim never panics
  claim (result is :sent) == is_sent(notice, ledger)
  claim (result is :closed) == is_closed(notice, ledger)
  claim (result is :unknown(_)) == is_in_doubt(notice, ledger)
  claim (result is :no_address(_)) == is_without_address(notice, ledger)
  claim (result is :due(_, _)) == is_due(notice, ledger)
  claim if result is :due(customer, to) {
    notice.owner == :customer(customer)
      and not ledger.may_have_gone(notice.owner)
      and notice.contact is some(contact)
      and contact.mailbox() == to
  }

  if ledger.records.get(notice.owner) is some(record) {
    match record.state {
      :sent => return :sent
      :posted | :arrived | :handled => return :closed
      :lost => return :no_address("the email was lost")
      :started | :uncertain => return :unknown(record)
      :address_refused if record.address == notice.contact?.email =>
        return :no_address("{record.address} was refused: {record.detail}")
      :address_refused | :released => {}
    }
  }

  :customer(customer) = notice.owner else return :no_address("it isn't in the customers file")
  contact = notice.contact else panic("each customer came from a row of the customers file")
  if contact.email.is_empty() { return :no_address("no address is on file") }
  to = contact.mailbox() else return :no_address("\"{contact.email}\" isn't an email address")
  :due(customer, to)
}

spec fn record_of(notice: Notice, ledger: Ledger) -> Record? { ledger.records.get(notice.owner) }

pub spec fn is_sent(notice: Notice, ledger: Ledger) -> Bool {
  record_of(notice, ledger)?.state is some(:sent)
}

pub spec fn is_in_doubt(notice: Notice, ledger: Ledger) -> Bool {
  record_of(notice, ledger)?.state is some(:started | :uncertain)
}

pub spec fn is_closed(notice: Notice, ledger: Ledger) -> Bool {
  record_of(notice, ledger)?.state is some(:posted | :arrived | :handled)
}

spec fn is_lost(notice: Notice, ledger: Ledger) -> Bool {
  record_of(notice, ledger)?.state is some(:lost)
}

pub spec fn is_open(notice: Notice, ledger: Ledger) -> Bool {
  not is_sent(notice, ledger) and not is_closed(notice, ledger)
}

spec fn may_have_gone(notice: Notice, ledger: Ledger) -> Bool {
  not is_open(notice, ledger) or is_in_doubt(notice, ledger) or is_lost(notice, ledger)
}

// The customers file gives an email address, and the relay hasn't refused that very one.
spec fn has_address(notice: Notice, ledger: Ledger) -> Bool {
  notice.owner is :customer(_)
    and notice.contact is some(contact)
    and smtp.Address.parse(contact.email) is not none
    and not (record_of(notice, ledger) is some(record)
      and record.state is :address_refused
      and record.address == contact.email)
}

pub spec fn is_due(notice: Notice, ledger: Ledger) -> Bool {
  not may_have_gone(notice, ledger) and has_address(notice, ledger)
}

pub spec fn is_without_address(notice: Notice, ledger: Ledger) -> Bool {
  is_lost(notice, ledger) or (not may_have_gone(notice, ledger) and not has_address(notice, ledger))
}

// Gives what a person needs to find the notice in the relay's log.
pub fn log_clue(day: time.Date, record: Record) -> Text {
  "To {record.address} at {record.at}, message {record_folder.notice_id(day, record.id)}"
}
