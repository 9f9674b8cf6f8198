// Sends notices through the relay, and keeps the ledger in step with what the relay may have.
import smtp
import ./cells { Id }
import ./customers { Owner }
import ./ledger { Ending, Ledger, Records, State }
import ./relay { Relay }
import ./returns { Check }

// A notice that's ready to go. `message` is the whole email, with its headers.
pub data Email { customer: Id, to: smtp.Address, checks: List<Check>, message: Text }

pub fn Email.owner(self) -> Owner { :customer(@customer) }

// `setbacks` says why, for each notice that was tried and didn't go.
pub data Run { sent: Int = 0, setbacks: Map<Id, Text> = Map() }

// A notice is no longer due if it may have gone already, or the relay has refused its address.
type Attempt = sent | no_longer_due | not_taken(Text) | unavailable(Text) | uncertain

pub fn send_all(edit ledger: Ledger, emails: [Email]) -> Run {
  proved require emails.all_distinct(email => email.customer)

  // No customer is tried twice in a run.
  claim before send_one(_, email) {
    every send_one(_, earlier) returned _ { earlier.customer != email.customer }
  }

  // Each body is an email's own, goes to that email's address, and is for a customer who had no
  // notice.
  claim before Relay.send_body(message) {
    any email in emails {
      message == email.message
        and not (old ledger).may_have_gone(email.owner())
        and last Relay.offer(to) returned :ready
        and to == email.to
        and last Records.save(record) returned :saved
        and record.owner() == email.owner()
        and record.checks == email.checks
        and record.state is :started
    }
  }

  // The record of a notice that may have gone is never replaced.
  claim before Records.save(record) { not (old ledger).may_have_gone(record.owner()) }
  claim every owner: Owner {
    if (old ledger).may_have_gone(owner) {
      ledger.records.get(owner) == (old ledger).records.get(owner)
    }
  }

  // The ledger has nothing that wasn't saved.
  claim every owner, kept in ledger.records {
    (old ledger).records.get(owner) == kept
      or any Records.save(record) returned :saved { record == kept }
  }

  claim if succeeds {
    result.sent == Relay.send_body.calls.count(call => call.result is some(:accepted))
  }

  // Every email is tried, unless the relay gives a reason to stop.
  claim if succeeds {
    last send_one returned :unavailable(_) | :uncertain
      or every email in emails { send_one(email: email) called }
  }

  var run = Run {}
  for at, email in emails {
    invariant every owner: Owner {
      if (old ledger).may_have_gone(owner) {
        ledger.records.get(owner) == (old ledger).records.get(owner)
      }
    }

    invariant every send_one(_, tried) returned _ { emails[..at].has(tried) }
    invariant every done in emails[..at] { send_one(email: done) called }

    attempt = send_one(edit ledger, email)
    _ = Relay.hang_up()
    match attempt {
      :sent => run.sent += 1
      :no_longer_due => {}

      // Going on means that one notice that always fails can't hold up the rest.
      :not_taken(why) => run.setbacks[email.customer] = why
      :unavailable(why) => {
        run.setbacks[email.customer] = why
        break
      }

      // A relay that's failing at this point could leave every notice in doubt.
      :uncertain => break
    }
  }

  run
}

fn send_one(edit ledger: Ledger, email: Email) -> Attempt {
  // A notice that may have gone is left alone, and any other goes at most once.
  claim if (old ledger).may_have_gone(email.owner()) {
    Relay.send_body never called
      and Records.save never called
      and identical(ledger.records, (old ledger).records)
  }

  claim Relay.send_body.calls.size <= 1

  // The body goes to its own address, and only once it's recorded as started.
  claim before Relay.send_body(message) {
    message == email.message and last Relay.offer(to) returned :ready and to == email.to
  }

  claim before Relay.send_body(_) {
    last Records.save(record) returned :saved and record.state is :started
  }

  // It's recorded as sent only after the relay accepts it.
  claim before Records.save(record) {
    if record.state is :sent { Relay.send_body returned :accepted }
  }

  // No record lets it be sent again while the relay may have it.
  claim before Records.save(record) {
    if record.state is not :started | :sent | :uncertain {
      every Relay.send_body(_) returned answer { answer is :not_taken(_) }
    }
  }

  claim every Relay.send_body(_) returned answer {
    answer is :not_taken(_) or ledger.may_have_gone(email.owner())
  }

  // Every record is this email's own.
  claim before Records.save(record) {
    record.owner() == email.owner() and record.checks == email.checks
  }

  claim every other: Owner {
    other == email.owner() or ledger.records.get(other) == (old ledger).records.get(other)
  }

  // The ledger, which the report is made from, has the last record that was saved.
  claim if succeeds and Records.save called {
    last Records.save(record) returned :saved and ledger.records.get(email.owner()) == record
  }

  claim ledger.records.get(email.owner()) == (old ledger).records.get(email.owner())
    or any Records.save(record) returned :saved { ledger.records.get(email.owner()) == record }

  // That record says what the relay did.
  claim if succeeds {
    state = ledger.records.get(email.owner())?.state
    every Relay.send_body(_) returned answer {
      state == match answer {
        :accepted => State.sent
        :not_taken(_) => :released
        else => :uncertain
      }
    }
  }

  // Only the relay's refusal of the address moves a notice to the list of those without one.
  claim before Records.save(record) {
    record.address == email.to.as_str()
      and (record.state is not :address_refused or Relay.offer returned :address_refused(_))
  }

  claim if succeeds { (result is :sent) == Relay.send_body returned :accepted }

  // A notice that's due does go, if the relay and the disk are willing.
  claim if succeeds and not (old ledger).may_have_gone(email.owner()) {
    Relay.offer called and (Relay.offer never returned :ready or Relay.send_body called)
  }

  if ledger.may_have_gone(email.owner()) { return :no_longer_due }

  address = email.to.as_str()
  match Relay.offer(email.to) {
    :ready => {}
    :address_refused(why) => {
      ledger.record_refused_address(email.customer, address, email.checks, why)
      return :no_longer_due
    }
    :not_taken(why) => return :not_taken(why)
    :unavailable(why) => return :unavailable(why)
    :timed_out | :canceled | :malformed => return :unavailable(interrupted)
  }

  // This comes as late as it can, since a crash from here on leaves the notice in doubt.
  started = ledger.start(email.customer, address, email.checks)
  ending: Ending = match Relay.send_body(email.message) {
    :accepted => :sent
    :not_taken(why) => :released(why)
    :unknown(why) => :uncertain(why)
    :timed_out | :canceled | :malformed => :uncertain(interrupted)
  }

  ledger.finish(take started, ending)

  match ending {
    :sent => :sent
    :released(why) => :not_taken(why)
    :uncertain(_) => :uncertain
  }
}

const interrupted = "the call to the relay was interrupted"
