import ./ledger { NotSaved, Record, SignedFinding, TakenBack, WillingDisk }

data WillingRelay {}

WillingRelay is Relay {
  fn offer(self, _to: smtp.Address) -> Relay.offer { :ready }
  fn send_body(self, _message: Str) -> Relay.send_body { :accepted }
  fn hang_up(self) -> Relay.hang_up { :done }
}

with Relay = WillingRelay {}, Records = WillingDisk {}

// Each message is just its customer's id, so that a test can tell whose body was sent.
fn emails() -> List<Email> {
  to = smtp.Address.parse("member@example.com") else panic("that's an address")
  customers: List<Id> = ["C1", "C2"]
  customers.map(customer => Email { customer, to, checks: [], message: customer })
}

fn bodies_sent() -> List<Text> { Relay.send_body.calls.map(call => call.args.message) }

fn states_saved() -> List<State> { Records.save.calls.map(call => call.args.record.state) }

test "a notice is recorded as started before its body goes, and as sent after it's accepted" {
  var ledger = Ledger.new([])
  expect send_all(edit ledger, emails()) == Run { sent: 2 }
  expect states_saved() == [:started, :sent, :started, :sent]

  expect before Relay.send_body(message) {
    any Records.save(record) returned :saved { record.id == message and record.state is :started }
  }

  expect before Records.save(record) {
    record.state is not :sent or Relay.send_body(message: record.id) returned :accepted
  }

  expect send_all(edit ledger, emails()) == Run {}
  expect bodies_sent() == ["C1", "C2"]
}

test "a notice of unknown fate stops the run, and isn't sent again" {
  var ledger = Ledger.new([])
  Relay.send_body.answer_next(each(:unknown("dropped"), :timed_out, :canceled, :malformed))
  expect send_all(edit ledger, emails()) == Run {}
  expect states_saved() == [:started, :uncertain]

  expect send_all(edit ledger, emails()) == Run { sent: 1 }
  expect bodies_sent() == ["C1", "C2"]
}

test "a body that the relay refuses is released, and goes in the next run" {
  var ledger = Ledger.new([])
  Relay.send_body.answer_next(:not_taken("451"))
  expect send_all(edit ledger, emails()) == Run { sent: 1, setbacks: Map.of_pairs([("C1", "451")]) }
  expect send_all(edit ledger, emails()) == Run { sent: 1 }
  expect states_saved() == [:started, :released, :started, :sent, :started, :sent]
}

test "a connection that drops before the body holds up only that notice" {
  var ledger = Ledger.new([])
  Relay.offer.answer_next(:not_taken("dropped"))
  expect send_all(edit ledger, emails()).sent == 1
  expect send_all(edit ledger, emails()).sent == 1
  expect bodies_sent() == ["C2", "C1"]
}

test "a relay that's unavailable stops the run" {
  var ledger = Ledger.new([])
  Relay.offer.answer_next(:unavailable("down"))
  expect send_all(edit ledger, emails()) == Run { setbacks: Map.of_pairs([("C1", "down")]) }
  expect Records.save never called
}

test "a refused address is recorded, and gets no body" {
  var ledger = Ledger.new([])
  Relay.offer.answer_next(:address_refused("550"))
  expect send_all(edit ledger, emails()) == Run { sent: 1 }
  expect states_saved() == [:address_refused, :started, :sent]
  expect bodies_sent() == ["C2"]
}

test "no body goes if its start can't be recorded" {
  var ledger = Ledger.new([])
  Records.save.answer_next(each(:failed("full"), :timed_out))
  expect send_all(edit ledger, emails()) fails NotSaved {
    owner: :customer("C1"),
    state: :started,
    ..,
  }

  expect Relay.send_body never called
}

test "a notice isn't sent again if its acceptance can't be recorded" {
  var ledger = Ledger.new([])
  Records.save.answer_next(:saved)
  Records.save.answer_next(:failed("full"))
  expect send_all(edit ledger, emails()) fails NotSaved { owner: :customer("C1"), state: :sent, .. }

  expect send_all(edit ledger, emails()) == Run { sent: 1 }
  expect bodies_sent() == ["C1", "C2"]
}

test "whatever comes of a try, it keeps the findings that were taken back and no earlier trouble" {
  signed = SignedFinding { finding: :handled, by: "Jo", at: Moment.epoch() }
  had = Record {
    id: "C1",
    address: "old@example.com",
    checks: [],
    state: each(:released, :address_refused),
    detail: "550",
    at: Moment.epoch(),
    taken_back: [TakenBack { signed, by: "Al", at: Moment.epoch() }],
  }

  var ledger = Ledger.new([had])
  if each(false, true) { ledger.forget_refusals() }
  Relay.offer.answer_next(each(:ready, :address_refused("552")))
  Relay.send_body.answer_next(each(:accepted, :not_taken("451"), :unknown("dropped")))
  _ = send_all(edit ledger, emails()[..1])

  expect Records.save called
  expect before Records.save(record) {
    record.taken_back == had.taken_back and record.address != had.address and record.detail != "550"
  }
}
