// Writes the email for each notice that's due.
import smtp
import time
import ./cells { Id }
import ./customers { Owner }
import ./delivery { Letter }
import ./ledger { Ledger }
import ./notices { Notice }
import ./record_folder
import ./report { is_due }

// What all of a run's letters share.
pub data Letterhead { day: time.Date, union_name: Id, sender: smtp.Address, written_at: Moment }

pub fn due_letters(day_notices: [Notice], ledger: Ledger, head: Letterhead) -> List<Letter> {
  claim every letter in result {
    any notice in day_notices {
      is_due(notice, ledger) and is_letter_for(notice, letter, head)
    }
  }

  // Each notice that's due has one letter.
  claim result.map(letter => Owner.customer(letter.customer))
    == day_notices.filter(notice => is_due(notice, ledger)).map(notice => notice.owner)
  claim if day_notices.all_distinct(notice => notice.owner) {
    result.all_distinct(letter => letter.customer)
  }

  letters = day_notices.filter_map(notice => {
    :due(customer, to) = report.standing(notice, ledger) else return none
    write_letter(notice, customer, to, head)
  })

  // Without these steps, the last claim takes a long search.
  spec due = day_notices.filter(notice => is_due(notice, ledger))
  prove if day_notices.all_distinct(notice => notice.owner) {
    due.all_distinct(notice => notice.owner)
  }

  prove letters.map(letter => Owner.customer(letter.customer)) == due.map(notice => notice.owner)
  prove letters.size == due.size
    and every i in 0..due.size { due[i].owner == :customer(letters[i].customer) }

  letters
}

// Its customer, address, checks and text are all this notice's, and nobody is copied in.
pub spec fn is_letter_for(notice: Notice, letter: Letter, head: Letterhead) -> Bool {
  notice.owner == :customer(letter.customer)
    and letter.checks == notice.checks
    and notice.contact is some(contact)
    and letter.to.as_str() == contact.email
    and letter.message
      == smtp.Mail {
        sender: smtp.Mailbox { name: head.union_name, address: head.sender },
        to: [smtp.Mailbox { name: contact.name, address: letter.to }],
        subject: subject(head.day),
        text: notice.text(head.day, head.union_name),
      }.full_text(head.written_at, record_folder.notice_id(head.day, letter.customer))
}

fn write_letter(notice: Notice, customer: Id, to: smtp.Mailbox, head: Letterhead) -> Letter {
  proved require notice.owner == :customer(customer) and notice.contact?.mailbox() == to
  claim is_letter_for(notice, result, head)

  mail = smtp.Mail {
    sender: smtp.Mailbox { name: head.union_name, address: head.sender },
    to: [to],
    subject: subject(head.day),
    text: notice.text(head.day, head.union_name),
  }

  var message = ""
  mail.write(head.written_at, record_folder.notice_id(head.day, customer), edit message) catch _ {
    panic("names have no control characters")
  }

  Letter { customer, to: to.address, checks: notice.checks, message }
}

fn subject(day: time.Date) -> Text { "Returned check notice for {day}" }
