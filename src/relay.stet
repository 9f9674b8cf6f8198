// Hands messages to the union's mail relay by SMTP, with a connection for each.
import error
import net
import printf
import settings
import smtp
import tasks
import tls

// RFC 5321, 4.5.3.2. Giving up early after the body would leave a person a notice to check.
const offer_time_limit = 5m
const body_time_limit = 10m

// Sending is split in two so that the caller can write its record in between.
pub port Relay {
  // Does all that comes before the body, so nothing is delivered whatever the answer.
  // `unavailable` means that the relay failed before it was told who the message is for.
  offer(to: smtp.Address) within forever
    -> ready | address_refused(Text) | not_taken(Text) | unavailable(Text)

  // Call this only after `ready`. `not_taken` means that the relay certainly won't deliver it.
  send_body(message: Str) within forever -> accepted | not_taken(Text) | unknown(Text)

  hang_up() within forever -> done
}

pub type SmtpRelay {
  peer: settings.Peer,
  sender: smtp.Address,
  start_tls: smtp.StartTls,
  session: Session? = none,
}

pub fn SmtpRelay.new(peer: settings.Peer, sender: smtp.Address, uses_tls: Bool) -> SmtpRelay {
  SmtpRelay { peer, sender, start_tls: if uses_tls { :required } else { :never } }
}

pub SmtpRelay is Relay {
  fn offer(edit self, to: smtp.Address) -> Relay.offer {
    // The session that the body will use is a new one, for this address alone.
    claim before smtp.Client.new(_, _, recipients, _) { recipients == [to] }
    claim if result is :ready {
      smtp.Client.read returned :send_body
        and any Session.reach_body(reached, _) returned :ready {
          @session is some(kept) and kept.client == reached.client
        }
    }

    // Only a lasting refusal of the recipient, whose status is about an address or a mailbox, says
    // that the address is no good.
    claim if result is :address_refused(_) {
      @session is some(kept)
        and kept.client.refusals is [refusal]
        and refusal.code >= 500
        and refusal.text.words().first() is some(status)
        and (status.starts_with("5.1.") or status.starts_with("5.2."))
    }

    connection = net.connect(@peer.host, @peer.port) catch e {
      return :unavailable("couldn't connect to the relay: {e.reason}")
    }

    // Pipelining would hide whether a dropped connection came before the recipient or after it.
    options = smtp.Options { start_tls: @start_tls, disable_pipelining: true }

    // We don't know this machine's name, so we greet the relay with the sender's domain.
    domain = @sender.as_str().cut_last('@').1 else panic("an address has a domain")
    client = smtp.Client.new(domain, @sender, [to], options)
      else return :unavailable("{domain}, in the sender's address, isn't a host name")

    var session = Session { connection, client }
    answer = tasks.limit_waits(offer_time_limit, () => session.reach_body(@peer.host)) catch e {
      session.offer_failed(e.why)
    }

    @session = session
    answer
  }

  fn send_body(edit self, message: Str) -> Relay.send_body {
    claim Session.send_body returned result
    claim smtp.Client.write_data.calls.size == 1
    claim before smtp.Client.write_data(_, body, _) { body == message.bytes }

    edit session = @session else panic("the body follows an offer")
    tasks.limit_waits(body_time_limit, () => session.send_body(message))
  }

  fn hang_up(edit self) -> Relay.hang_up {
    if @session.take() is some(session) { tasks.limit_waits(5s, () => session.say_goodbye()) }
    :done
  }
}

// `unsent` has what the client has written, and the relay hasn't been given yet.
type Session { connection: net.Conn, client: smtp.Client, unsent: List<u8> = [] }

data Broken { why: Text }

fn Session.reach_body(edit self, host: net.Host) -> Relay.offer {
  loop {
    match @next_step() {
      :send_body => return :ready
      :start_tls => @secure(host)
      :failed(failure) => return @offer_failed(@describe(failure))
      :need_input | :sign_in | :sent | :partly_sent => panic("no such step comes before the body")
    }
  }
}

fn Session.secure(edit self, host: net.Host) {
  outcome = tls.Tls.connect(@connection, host, [], none, none)
  match outcome {
    :secured => _ = @client.confirm_tls(edit @unsent)
    :refused(_) | :timed_out | :canceled | :malformed => fail Broken {
      why: "TLS failed: {tls.describe_connect(outcome)}",
    }
  }
}

fn Session.offer_failed(self, why: Str) -> Relay.offer {
  if not @client.is_sender_accepted() { return :unavailable(why) }
  if @client.refusals is [refusal] and is_about_address(refusal) { return :address_refused(why) }
  :not_taken(why)
}

// A relay also answers RCPT with its complaints about the sender, the greeting or this machine. So
// only the statuses that are meant for a bad recipient count (RFC 3463). The code alone can't tell.
fn is_about_address(refusal: smtp.Refusal) -> Bool {
  refusal.code >= 500
    and refusal.text.words().first() is some(status)
    and status is "5.1.1" | "5.1.2" | "5.1.3" | "5.1.4" | "5.1.6" | "5.1.10" | "5.2.1" | "5.2.2"
}

fn Session.send_body(edit self, message: Str) -> Relay.send_body {
  claim if result is :accepted { smtp.Client.read returned :sent }

  // Once the final dot may have left, only the relay's own refusal shows that it wasn't sent.
  claim if result is :not_taken(_) {
    smtp.Client.end_data never called or 400 <= @client.code <= 599
  }

  if not @client.write_data(message, edit @unsent) { panic("the relay is ready for the body") }
  @flush() catch e { return :not_taken(e.why) }

  // Writing to a dropped connection can succeed, and this is the last chance to avoid a doubt.
  @check_still_waiting() catch e { return :not_taken(e.why) }

  _ = @client.end_data(edit @unsent)
  step = @next_step() catch e { return :unknown(e.why) }
  match step {
    :sent => :accepted
    :failed(:refused) if 400 <= @client.code <= 599 => :not_taken(@describe(:refused))
    :failed(failure) => :unknown(@describe(failure))
    :need_input | :start_tls | :sign_in | :send_body | :partly_sent =>
      panic("no such step follows the body of a message with one recipient")
  }
}

// Fails if the relay has hung up or spoken since it asked for the body.
fn Session.check_still_waiting(edit self) {
  received = tasks.limit_waits(1ms, () => @connection.next()) catch e {
    if e.cause is :timed_out { return }
    fail connection_trouble(e)
  }

  reply = received else fail Broken { why: "the relay dropped the connection" }
  fail Broken {
    why: match @client.read(reply, edit @unsent) {
      :failed(failure) => @describe(failure)
      else => "the relay spoke out of turn"
    },
  }
}

// Sends the client's QUIT, if it has one, and lets the relay answer. By now the outcome is known,
// so a failure changes nothing.
fn Session.say_goodbye(self) {
  if @unsent.is_empty() { return }
  @connection.add(@unsent) catch _ { return }
  _ = @connection.next() catch _ { return }
}

// Talks with the relay until the client needs something other than its next reply.
fn Session.next_step(edit self) -> smtp.Step {
  claim if succeeds and result is :sent { smtp.Client.read returned :sent }

  loop {
    @flush()
    received = @connection.next() catch e { fail connection_trouble(e) }
    reply = received else fail Broken { why: "the relay dropped the connection" }
    step = @client.read(reply, edit @unsent)
    if step is not :need_input { return step }
  }
}

fn Session.flush(edit self) {
  bytes = replace(edit @unsent, [])
  if not bytes.is_empty() {
    @connection.add(bytes) catch e { fail connection_trouble(e) }
  }
}

fn connection_trouble(cause: error.Error) -> Broken {
  what = if cause.cause is :timed_out { "stopped answering" } else { "dropped the connection" }
  Broken { why: "the relay {what}" }
}

fn Session.describe(self, failure: smtp.Failure) -> Text {
  reply = printf.replace_control_chars(@client.last_reply_text.replace("\n", " "))
  match failure {
    :refused => "the relay said {@client.code} {reply}"
    :malformed => "the relay's reply made no sense: {reply}"
    :no_tls => "the relay doesn't offer TLS"
    :no_auth_method | :no_eight_bit | :no_utf8 | :wrong_state =>
      panic("we send ASCII, in order, and don't sign in")
  }
}
