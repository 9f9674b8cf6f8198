import fake_net
import test_peers { Step, with_peers }

with fake_net

// The points in a conversation at which the relay speaks.
table Point   | usual_reply: Str {
  greeting    | "220 relay ready"
  hello       | "250 relay"
  sender      | "250 ok"
  recipient   | "250 ok"
  data        | "354 go ahead"
  end_of_body | "250 queued"
}

type Mishap = says(Text) | says_then(Text, Mishap) | resets_after(Text) | closes | resets | hangs

fn steps_of(mishap: Mishap) -> List<Step> {
  match mishap {
    :says(reply) => [test_peers.send(1, "{reply}\r\n")]
    :says_then(reply, next) =>
      steps_of(:says(reply)) + steps_of(next).map(step => Step { ..step, after_ms: 10 })
    :resets_after(reply) => [
      test_peers.send(1, "{reply}\r\n"),
      Step { action: :limit_reads(0, 1000) },
      Step { after_ms: 1000, action: :reset },
    ]
    :closes => [Step { action: :close }]
    :resets => [Step { action: :reset }]
    :hangs => []
  }
}

data Conversation { offer: Relay.offer, body: Relay.send_body? = none, heard: List<Text> = [] }

fn send_message(message: Str, uses_tls: Bool) -> Conversation {
  peer = settings.parse_peer("relay:25") else panic("that's a peer")
  sender = smtp.Address.parse("office@union.example") else panic("that's an address")
  to = smtp.Address.parse("ann@example.com") else panic("that's an address")
  with Relay = SmtpRelay.new(peer, sender, uses_tls) {
    var conversation = Conversation { offer: Relay.offer(to) }
    if conversation.offer is :ready {
      _ = tasks.sleep(50ms)  // This is when the notice is recorded as started.
      conversation.body = Relay.send_body(message)
    }

    _ = Relay.hang_up()
    conversation
  }
}

// Sends a message to a relay that behaves well, except at one point. It answers the commands that
// came together all at once (RFC 2920), so if it breaks down at one, it has answered none.
fn converse(
  at: Point,
  mishap: Mishap,
  message: Str = "Hello\r\n",
  uses_tls: Bool = false,
  offers_pipelining: Bool = false,
) -> Conversation {
  var heard = List<Text>(), has_broken_down = false
  outcome = with_peers(
    1h,
    [test_peers.Server { port: 25 }],
    [],
    (event, received) => {
      if has_broken_down { return [] }

      var steps = List<Step>()
      loop {
        if event.kind is not :opened {
          end = if heard.last() == "DATA" { "\r\n.\r\n" } else { "\r\n" }
          heard.push((test_peers.read_until(edit received, end) else return steps).utf8_lossy())
        }

        answer = match Point.all.get(heard.size) {
          some(point) if point == at => mishap
          some(:hello) if offers_pipelining => :says("250-relay\r\n250 PIPELINING")
          some(point) => :says(point.usual_reply)
          none => :says("221 bye")
        }

        has_broken_down = answer is :closes | :resets | :hangs
        if has_broken_down { return steps_of(answer) }

        steps += steps_of(answer)
        if event.kind is :opened { return steps }
      }
    },
    () => send_message(message, uses_tls),
  )

  Conversation { ..(outcome.result else panic("it gives up within an hour")), heard }
}

test "a message is accepted, and a line with only a dot doesn't end it" {
  expect converse(:end_of_body, :says("250 queued"), "a\r\n.\r\nb\r\n") == Conversation {
    offer: :ready,
    body: :accepted,
    heard: [
      "EHLO union.example",
      "MAIL FROM:<office@union.example>",
      "RCPT TO:<ann@example.com>",
      "DATA",
      "a\r\n..\r\nb",
      "QUIT",
    ],
  }
}

fn any_trouble() -> Mishap {
  each(Mishap.closes, :resets, :hangs, :says("421 closing"), :says("451 later"), :says("what?"))
}

test "trouble before the recipient is named means that the relay is unavailable" {
  at = each(Point.greeting, :hello, :sender)
  expect converse(at, any_trouble()).offer is :unavailable(_)
}

test "trouble after that, and before the body, is only this message's" {
  expect converse(each(Point.recipient, :data), any_trouble()).offer is :not_taken(_)
}

test "a relay that pipelines and drops the connection at one recipient isn't unavailable" {
  expect converse(:recipient, :closes, offers_pipelining: true).offer
    == :not_taken("the relay dropped the connection")
}

test "the relay is unavailable just when it fails before it's told the recipient" {
  at = each(Point.greeting, :hello, :sender, :recipient, :data)
  conversation = converse(at, any_trouble(), offers_pipelining: each(false, true))
  is_told = conversation.heard.has("RCPT TO:<ann@example.com>")
  expect (conversation.offer is :unavailable(_)) == (not is_told)
}

test "pipelining changes nothing that the operator is told, whatever goes wrong" {
  at = each(Point.all)
  mishap = if each(false, true) { any_trouble() } else { :says(each("250 ok", "550 5.1.1 no")) }
  plain = converse(at, mishap)
  pipelined = converse(at, mishap, offers_pipelining: true)
  expect pipelined.offer == plain.offer and pipelined.body == plain.body
}

test "an address is refused only by a lasting refusal of the recipient" {
  expect converse(:recipient, :says("550-5.1.1 no such\r\n550 user\u{1b}")).offer
    == :address_refused("the relay said 550 5.1.1 no such user\u{fffd}")
  reply = each("450 mailbox busy", "530 sign in first", "554 5.7.1 relay access denied")
  expect converse(:recipient, :says(reply)).offer == :not_taken("the relay said {reply}")
  expect converse(:data, :says("554 no")).offer == :not_taken("the relay said 554 no")
}

test "a connection that the relay closed before the body left means that it wasn't taken" {
  expect converse(:data, :says_then("354 go ahead", :closes)).body
    == :not_taken("the relay dropped the connection")
}

test "a message isn't finished, or left in doubt, once the relay has done anything but wait for it" {
  mishap = each(
    Mishap.closes,
    :resets,
    :says(each("250 queued", "451 later", "554 no", "what?")),
    :says_then("421 closing", each(Mishap.closes, :resets)),
  )
  conversation = converse(:data, :says_then("354 go ahead", mishap))
  expect conversation.body is some(:not_taken(_))
  expect conversation.heard.last() == "DATA"
}

test "a connection that drops partway through the body means that it wasn't taken" {
  long_message = "a line\r\n".repeat(100_000)
  expect converse(:data, :resets_after("354 go ahead"), long_message).body
    == :not_taken("the relay dropped the connection")
}

test "after the body, a refusal means that it wasn't taken" {
  reply = each("421 closing", "451 later", "554 looks like spam")
  expect converse(:end_of_body, :says(reply)).body == :not_taken("the relay said {reply}")
}

test "after the body, any other trouble leaves its fate unknown" {
  mishap = each(Mishap.closes, :resets, :hangs, :says("what?"), :says("299 hm"), :says("250-que"))
  expect converse(:end_of_body, mishap).body is some(:unknown(_))
}

test "nothing is said of the message if the relay doesn't offer TLS" {
  conversation = converse(:hello, :says("250 relay"), uses_tls: true)
  expect conversation.offer == :unavailable("the relay doesn't offer TLS")
  expect conversation.heard.all(line => line is "EHLO union.example" | "QUIT")
}

test "a relay that isn't listening is unavailable" {
  expect send_message("Hello", false).offer is :unavailable(_)
}

test "whatever code the relay answers with, only its acceptance of the body counts" {
  at = each(Point.all)
  code = each(100, 220, 221, 235, 250, 251, 252, 334, 354, 421, 452, 500, 550, 552, 600, 999)
  conversation = converse(at, :says("{code} {each("hm", "5.1.1 hm")}"))
  if at is :end_of_body {
    expect (conversation.body == :accepted) == (code is 250 | 251 | 252)
    expect (conversation.body is some(:not_taken(_))) == (400 <= code <= 599)
  }

  has_heard_body = conversation.heard.has("Hello")
  expect has_heard_body == (conversation.body is not none)
  if conversation.offer is :address_refused(_) { expect at is :recipient and 500 <= code <= 599 }
}

test "a reply that came before the body isn't taken for the answer to it" {
  early = each("250 queued", "451 later", "554 no")
  conversation = converse(:data, :says("354 go ahead\r\n{early}"))
  expect conversation.body is none | some(:unknown(_))
}

// Real servers' replies to RCPT, and whether they show that the customer's address has to change.
table Refusal    | reply: Str                                         | blames_address: Bool {
  no_such_user   | "550 5.1.1 <ann@example.com>: User unknown"        | true
  no_such_domain | "550 5.1.2 Recipient address rejected: No domain"  | true
  misspelled     | "501 5.1.3 Bad recipient address syntax"           | true
  moved          | "551 5.1.6 Recipient has moved"                    | true
  takes_no_mail  | "556 5.1.10 Domain does not accept mail"           | true
  disabled       | "550 5.2.1 Mailbox disabled"                       | true
  over_quota     | "552 5.2.2 Mailbox full"                           | true
  status_alone   | "550 5.1.1"                                        | true
  no_status      | "550 No such user here"                            | false
  not_allowed    | "553 Mailbox name not allowed"                     | false
  not_yet        | "450 4.1.1 Recipient address rejected: unverified" | false
  unknown_sender | "550 5.1.0 Sender address rejected: User unknown"  | false
  bad_sender     | "501 5.1.7 Bad sender address syntax"              | false
  sender_domain  | "553 5.1.8 Domain of sender address does not exist" | false
  too_long       | "552 5.2.3 Message size exceeds fixed maximum"     | false
  bad_greeting   | "504 5.5.2 Helo command rejected: need a full name" | false
  no_relaying    | "550 5.7.1 Unable to relay"                        | false
  no_login       | "530 Authentication required"                      | false
  confused       | "503 Need MAIL command first"                      | false
  failed         | "554 Transaction failed"                           | false
}

test "a refusal counts against the address just when the address is at fault" {
  refusal = each(Refusal.all)
  why = "the relay said {refusal.reply}"
  expect converse(:recipient, :says(refusal.reply)).offer
    == if refusal.blames_address { :address_refused(why) } else { :not_taken(why) }
}

type FailureCode = Int where 400 <= it <= 599

// The middle number of a status says what it's about (RFC 3463). 1 is an address and 2 a mailbox,
// and the rest are the mail system, the network, the protocol, the content and the relay's policy.
test "no status about something other than an address or a mailbox counts against one" (
  code: FailureCode,
  detail: u8,
) {
  reply = "{code} {code / 100}.{each(0, 3, 4, 5, 6, 7)}.{detail} no"
  expect converse(:recipient, :says(reply)).offer == :not_taken("the relay said {reply}")
}

test "no refusal without a status counts against an address, whatever its code and words" {
  words = each("relay not permitted", "No such user here", "see 5.1.1 of our terms")
  reply = "{each(400..600)} {words}"
  expect converse(:recipient, :says(reply)).offer == :not_taken("the relay said {reply}")
}
