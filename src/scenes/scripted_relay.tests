// A mail relay for tests of the whole program. Unlike a scene's own, it can refuse a message after
// reading the body.
import net
import streams
import tasks

pub const relay_options = "--relay 127.0.0.1:2525 --no-tls"

// What the relay does with one message. An empty `reply` drops the connection.
pub table Fate       | reply: Str            | is_delivered: Bool {
  accepted           | "250 queued"          | true
  deferred           | "451 try later"       | false
  rejected           | "554 looks like spam" | false
  lost               | ""                    | false
  delivered_silently | ""                    | true
}

pub data Arrival { to: Text, message: Text, fate: Fate }

pub shared port Mailroom = Script { answer_recipient, set_recipient_reply, receive, arrivals_for }

// Gives each message the next of `fates`, and accepts all that come after those.
pub type Script {
  fates: List<Fate>,
  arrivals: List<Arrival> = [],
  recipient_reply: Text = "250 ok",
}

pub fn Script.new(fates: [Fate]) -> Script { Script { fates } }

pub fn Script.arrivals_for(self, address: Str) -> List<Arrival> {
  @arrivals.filter(arrival => arrival.to == address)
}

pub fn Script.set_recipient_reply(edit self, reply: Str) { @recipient_reply = reply }

pub fn Script.answer_recipient(self, sender: Str) -> Text {
  // As Postfix does, it keeps a complaint about the sender until it's told a recipient.
  if sender != "office@union.example" { return "550 5.1.0 Sender address rejected" }
  @recipient_reply
}

pub fn Script.receive(edit self, to: Str, message: Str) -> Fate {
  fate = @fates.get(@arrivals.size) else :accepted
  @arrivals.push(Arrival { to, message, fate })
  fate
}

pub fn serve() {
  listener = net.listen("127.0.0.1", 2525) catch e { panic("couldn't listen: {e}") }
  tasks.workers(
    max_tasks: 8,
    () => listener.next_client(),
    client => {
      converse(client) catch _ {}  // A test may kill the program at any point.
    },
  )
}

const brackets = ascii_set("<>")

fn converse(client: net.Conn) {
  var lines = streams.LineReader.new(1000), sender = "", to = ""
  client.add("220 relay\r\n")
  while client.next_line(edit lines) {
    command = lines.line().utf8_lossy()
    if command == "QUIT" { return }
    if command.strip_prefix("MAIL FROM:") is some(path) { sender = path.trim_chars(brackets) }

    var reply = "250 ok"
    if command.strip_prefix("RCPT TO:") is some(path) {
      to = path.trim_chars(brackets)
      reply = Mailroom.answer_recipient(sender)
    }

    if command == "DATA" {
      client.add("354 go ahead\r\n")
      message = read_message(client, edit lines) else return
      reply = Mailroom.receive(to, message).reply
    }

    if reply.is_empty() { return }
    client.add("{reply}\r\n")
  }
}

// Returns none if the connection closes before the final dot.
fn read_message(client: net.Conn, edit lines: streams.LineReader) -> Text? {
  var message = ""
  while client.next_line(edit lines) {
    line = lines.line().utf8_lossy()
    if line == "." { return message }
    message.add("{line}\n")
  }

  none
}
