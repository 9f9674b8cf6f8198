// The command line of `notices`, which tells customers about their returned checks.
import cli
import io
import settings
import smtp
import system { Stdout }
import time
import ./cells { Id, Name }
import ./customers { Owner }
import ./days
import ./delivery
import ./findings { Action }
import ./input_files { Inputs }
import ./ledger { Finding, Ledger, NotSaved, Records }
import ./open_list
import ./posting
import ./previewing
import ./record_folder
import ./relay { Relay }
import ./repeats
import ./reruns
import ./sending
import ./settling
import ./undoing

// The rules about sending are claims of these functions, so nothing may go around them.
claim never uses smtp.Client.write_data except [Relay.send_body]
claim never uses smtp.Client.end_data except [Relay.send_body]
claim never uses Relay.send_body except [delivery.send_one]

claim never uses Records.save except [
  delivery.send_one,
  settling.settle,
  undoing.take_back,
  posting.print_letters,
]

claim never uses Records.save except [Ledger.save]
claim never uses posting.print_letters except [posting.run]
claim never uses settling.settle except [settling.run]
claim never uses undoing.take_back except [undoing.run]
claim never uses delivery.send_one except [delivery.send_all]
claim never uses delivery.send_all except [sending.run]
claim never uses record_folder.DayFolder.save_notices except [sending.run]
claim never uses record_folder.DayFolder.save_marker except [repeats.register_returns]

// Nothing else may write, move or remove a record.
claim never uses files except [
  files.read,
  Records.save,
  io.sync,
  record_folder.lock,
  record_folder.DayFolder.save_marker,
  record_folder.DayFolder.save_notices,
]

// Tells each customer about a day's returned checks.
data Options {
  command: Command,
  day: time.Date?,  // the date of the returns file, such as 2027-01-07 (all but open)
  returns: cli.File?,  // the day's returned checks, as CSV (preview and send)
  customers: cli.File?,  // whose each account is, as CSV (preview and send)
  union_name: Id?,  // the credit union's name, which signs the notices (preview, send and post)
}
  where day is none or command is not :open(_), "open lists every day, and doesn't take --day",
    (returns is none and customers is none) or command is :preview | :send(_),
    "only preview and send take --returns or --customers",
    union_name is none or command is :preview | :send(_) | :post(_),
    "only preview, send and post take --union"

type Command =
  | preview         // print the notices, and send nothing
  | send(Send)      // send the notices that haven't gone yet
  | open(Open)      // list every day's notices that are neither sent nor closed
  | settle(Settle)  // record what a person has found out about a notice, or done about it
  | post(Post)      // print the letters for customers without an address, and record them as posted

data Send {
  sender: Text,          // the address that the notices come from
  relay: settings.Peer,  // the union's mail relay
  records: cli.File,     // the folder that says what has been sent. Always use the same one
  no_tls: Bool,          // send in plain text, for a relay that has no STARTTLS
  retry_refused: Bool,   // try again with the addresses that the relay has refused
  returned_again: Bool,  // these returns repeat another day's because the same checks came back
  drop_checks: Bool,     // go ahead though these returns lack checks in the day's saved notices
}

data Open {
  records: cli.File,  // the folder that send uses
}

data Settle {
  customer: Id?,         // whose notice it is
  account: Id?,          // in place of --customer, an account that isn't in the customers file
  finding: Finding?,     // arrived or lost if its fate is unknown, and otherwise handled
  undo: Finding?,        // in place of --as, the notice's latest finding, to take it back
  by: Name,              // whose finding it is, or who takes it back
  records: cli.File,     // the folder that send uses
  returned_again: Bool,  // as for send
}

Settle is cli.Cli {
  customer as "--customer ID",
  account as "--account NUMBER",
  finding as "--as FINDING",
  undo as "--undo FINDING",
  by as "--by NAME",
  records as "--records FOLDER"
}

data Post {
  records: cli.File,     // the folder that send uses
  reprint: Bool,         // print only the letters that are already posted, and change nothing
  returned_again: Bool,  // as for send
}

Post is cli.Cli { records as "--records FOLDER" }
Open is cli.Cli { records as "--records FOLDER" }
Send is cli.Cli { sender as "--from ADDRESS", records as "--records FOLDER" }

Options is cli.Cli { command as "COMMAND", union_name as "--union NAME" }

// A mistake on the command line, in words for the operator.
data Problem { message: Text }

// The shared options may come before the command, so cli can't tell which of them are required.
fn missing(option: Str) -> Problem { Problem { message: "{option} is needed (see --help)" } }

fn Options.inputs(self) -> Inputs {
  claim if succeeds {
    @day == result.day
      and @returns is some(returns_file)
      and returns_file.path() == result.returns.path()
      and @customers is some(customers_file)
      and customers_file.path() == result.customers.path()
  }

  Inputs {
    day: @day else fail missing("--day"),
    returns: @returns else fail missing("--returns"),
    customers: @customers else fail missing("--customers"),
    union_name: @union_name else fail missing("--union"),
  }
}

fn Send.request(self) -> sending.Request {
  claim if succeeds {
    result.retries_refused == @retry_refused
      and result.is_returned_again == @returned_again
      and result.may_drop_checks == @drop_checks
  }

  sending.Request {
    sender: smtp.Address.parse(@sender)
      else fail Problem { message: "--from isn't an email address" },
    relay: @relay,
    uses_tls: not @no_tls,
    retries_refused: @retry_refused,
    is_returned_again: @returned_again,
    may_drop_checks: @drop_checks,
  }
}

fn Settle.request(self, date: time.Date) -> findings.Request {
  owner: Owner = match (@customer, @account) {
    (some(id), none) => :customer(id)
    (none, some(account)) => :unlisted(account)
    else => fail Problem { message: "settle takes either --customer or --account (see --help)" }
  }

  (action, finding) = match (@finding, @undo) {
    (some(named), none) => (Action.record, named)
    (none, some(named)) => (Action.take_back, named)
    else => fail Problem { message: "settle takes either --as or --undo (see --help)" }
  }

  findings.Request { action, date, owner, finding, by: @by }
}

fn run(options: Options) -> u8 {
  claim if succeeds and options.command is :send(_) { sending.run returned result }
  claim if succeeds and options.command is :open(_) { open_list.run returned result }

  // `send` gets the folder and the options that the operator gave.
  claim before sending.run(root, _, request) {
    options.command is :send(send)
      and root == send.records.path()
      and Send.request(send) returned request
  }

  match options.command {
    :preview => {
      previewing.run(options.inputs())
      0
    }
    :send(send) => sending.run(send.records.path(), options.inputs(), send.request())
    :open(open) => open_list.run(open.records.path())
    :settle(settle) => {
      request = settle.request(options.day else fail missing("--day"))
      match request.action {
        :record => settling.run(settle.records.path(), request, settle.returned_again)
        :take_back => undoing.run(settle.records.path(), request)
      }

      0
    }
    :post(post) => {
      request = posting.Request {
        date: options.day else fail missing("--day"),
        union_name: options.union_name else fail missing("--union"),
        is_reprint: post.reprint,
      }

      posting.run(post.records.path(), request, post.returned_again)
      0
    }
  }
}

fn main() -> u8 {
  claim delivery.send_all.calls.size <= 1
  claim every run(_) returned code {
    result == if Stdout.flush returned :done { code } else { 101 }
  }

  claim if run failed { result == 2 }

  options = cli.read<Options>("notices", reject_repeats: true) catch e { return cli.report(e) }
  code = run(options) catch e {
    message = match e {
      Problem(problem) => problem.message
      input_files.BadFile(problem) => "{problem}"
      record_folder.Unusable(problem) => "{problem}"
      repeats.Repeated(problem) => "{problem}"
      reruns.NoticeChanged(problem) => "{problem}"
      reruns.CheckDropped(problem) => "{problem}"
      findings.Refused(problem) => "{problem}"
      days.NoSavedNotices(problem) => "{problem}"
      NotSaved(problem) => "{problem}"
      io.Error(error) => Text(error.unquoted())
    }

    return io.report(2, "notices: {system.unquoted_line(message)}")
  }

  // The runtime notices lost output by itself, but only changes an exit code of 0.
  match Stdout.flush() {
    :done => code
    :failed(why) => io.report(101, "notices: couldn't write its standard output: {why}")
  }
}
