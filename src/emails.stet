// Writes the email for each notice that's due.
import smtp
import time
import ./cells { Id }
import ./customers { Owner }
import ./delivery { Email }
import ./ledger { Ledger }
import ./notices { Notice }
import ./record_folder
import ./standing { is_due }

// What all of a run's emails share.
pub data Mailing { day: time.Date, union_name: Id, sender: smtp.Address, written_at: Moment }

pub fn due_emails(day_notices: [Notice], ledger: Ledger, mailing: Mailing) -> List<Email> {
  claim every email in result {
    any notice in day_notices {
      is_due(notice, ledger) and is_email_for(notice, email, mailing)
    }
  }

  // Each notice that's due has one email.
  claim result.map(email => Owner.customer(email.customer))
    == day_notices.filter(notice => is_due(notice, ledger)).map(notice => notice.owner)
  claim if day_notices.all_distinct(notice => notice.owner) {
    result.all_distinct(email => email.customer)
  }

  emails = day_notices.filter_map(notice => {
    :due(customer, to) = standing.of(notice, ledger) else return none
    write_email(notice, customer, to, mailing)
  })

  // Without these steps, the last claim takes a long search.
  spec due = day_notices.filter(notice => is_due(notice, ledger))
  prove if day_notices.all_distinct(notice => notice.owner) {
    due.all_distinct(notice => notice.owner)
  }

  prove emails.map(email => Owner.customer(email.customer)) == due.map(notice => notice.owner)
  prove emails.size == due.size
    and every i in 0..due.size { due[i].owner == :customer(emails[i].customer) }

  emails
}

// Its customer, address, checks and text are all this notice's, and nobody is copied in.
pub spec fn is_email_for(notice: Notice, email: Email, mailing: Mailing) -> Bool {
  notice.owner == :customer(email.customer)
    and email.checks == notice.checks
    and notice.contact is some(contact)
    and email.to.as_str() == contact.email
    and email.message
      == smtp.Mail {
        sender: smtp.Mailbox { name: mailing.union_name, address: mailing.sender },
        to: [smtp.Mailbox { name: contact.name, address: email.to }],
        subject: subject(mailing.day),
        text: notice.text(mailing.day, mailing.union_name),
      }.full_text(mailing.written_at, record_folder.notice_id(mailing.day, email.customer))
}

fn write_email(notice: Notice, customer: Id, to: smtp.Mailbox, mailing: Mailing) -> Email {
  proved require notice.owner == :customer(customer) and notice.contact?.mailbox() == to
  claim is_email_for(notice, result, mailing)

  mail = smtp.Mail {
    sender: smtp.Mailbox { name: mailing.union_name, address: mailing.sender },
    to: [to],
    subject: subject(mailing.day),
    text: notice.text(mailing.day, mailing.union_name),
  }

  var message = ""
  mail.write(
    mailing.written_at,
    record_folder.notice_id(mailing.day, customer),
    edit message,
  ) catch _ {
    panic("names have no control characters")
  }

  Email { customer, to: to.address, checks: notice.checks, message }
}

fn subject(day: time.Date) -> Text { "Returned check notice for {day}" }
