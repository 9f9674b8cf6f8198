// The command line of `notices`, which tells customers about their returned checks.
import cli
import io
import settings
import smtp
import system { Stdout }
import time
import ./cells { Id, Name }
import ./customers { Owner }
import ./days
import ./delivery
import ./input_files { Inputs, read_notices }
import ./ledger { Finding, Ledger, NotSaved, Records, without_refusal }
import ./emails { Mailing, due_emails, is_email_for }
import ./open_list
import ./posting
import ./previewing
import ./record_folder
import ./relay { Relay, SmtpRelay }
import ./repeats
import ./report { Report }
import ./reruns
import ./settling
import ./standing
import ./undoing

// The rules about sending are claims of these functions, so nothing may go around them.
claim never uses smtp.Client.write_data except [Relay.send_body]
claim never uses smtp.Client.end_data except [Relay.send_body]
claim never uses Relay.send_body except [delivery.send_one]

claim never uses Records.save except [
  delivery.send_one,
  settling.settle,
  undoing.take_back,
  posting.print_letters,
]

claim never uses Records.save except [Ledger.save]
claim never uses posting.print_letters except [posting.run]
claim never uses settling.settle except [settling.run]
claim never uses undoing.take_back except [undoing.run]
claim never uses delivery.send_one except [delivery.send_all]
claim never uses delivery.send_all except [send_notices]
claim never uses record_folder.DayFolder.save_notices except [send_notices]
claim never uses record_folder.DayFolder.save_marker except [repeats.register_returns]

// Nothing else may write, move or remove a record.
claim never uses files except [
  files.read,
  Records.save,
  io.sync,
  record_folder.lock,
  record_folder.DayFolder.save_marker,
  record_folder.DayFolder.save_notices,
]

// Tells each customer about a day's returned checks.
data Options {
  command: Command,
  day: time.Date?,  // the date of the returns file, such as 2027-01-07 (all but open)
  returns: cli.File?,  // the day's returned checks, as CSV (preview and send)
  customers: cli.File?,  // whose each account is, as CSV (preview and send)
  union_name: Id?,  // the credit union's name, which signs the notices (preview, send and post)
}
  where day is none or command is not :open(_), "open lists every day, and doesn't take --day",
    (returns is none and customers is none) or command is :preview | :send(_),
    "only preview and send take --returns or --customers",
    union_name is none or command is :preview | :send(_) | :post(_),
    "only preview, send and post take --union"

type Command =
  | preview         // print the notices, and send nothing
  | send(Send)      // send the notices that haven't gone yet
  | open(Open)      // list every day's notices that are neither sent nor closed
  | settle(Settle)  // record what a person has found out about a notice, or done about it
  | post(Post)      // print the letters for customers without an address, and record them as posted

data Send {
  sender: Text,          // the address that the notices come from
  relay: settings.Peer,  // the union's mail relay
  records: cli.File,     // the folder that says what has been sent. Always use the same one
  no_tls: Bool,          // send in plain text, for a relay that has no STARTTLS
  retry_refused: Bool,   // try again with the addresses that the relay has refused
  returned_again: Bool,  // these returns repeat another day's because the same checks came back
  drop_checks: Bool,     // go ahead though these returns lack checks in the day's saved notices
}

data Open {
  records: cli.File,  // the folder that send uses
}

data Settle {
  customer: Id?,         // whose notice it is
  account: Id?,          // in place of --customer, an account that isn't in the customers file
  finding: Finding?,     // arrived or lost if its fate is unknown, and otherwise handled
  undo: Finding?,        // in place of --as, the notice's latest finding, to take it back
  by: Name,              // whose finding it is, or who takes it back
  records: cli.File,     // the folder that send uses
  returned_again: Bool,  // as for send
}

Settle is cli.Cli {
  customer as "--customer ID",
  account as "--account NUMBER",
  finding as "--as FINDING",
  undo as "--undo FINDING",
  by as "--by NAME",
  records as "--records FOLDER"
}

data Post {
  records: cli.File,     // the folder that send uses
  reprint: Bool,         // print only the letters that are already posted, and change nothing
  returned_again: Bool,  // as for send
}

Post is cli.Cli { records as "--records FOLDER" }
Open is cli.Cli { records as "--records FOLDER" }
Send is cli.Cli { sender as "--from ADDRESS", records as "--records FOLDER" }

Options is cli.Cli { command as "COMMAND", union_name as "--union NAME" }

// A mistake on the command line, in words for the operator.
data Problem { message: Text }

// The shared options may come before the command, so cli can't tell which of them are required.
fn missing(option: Str) -> Problem { Problem { message: "{option} is needed (see --help)" } }

fn Options.inputs(self) -> Inputs {
  claim if succeeds {
    @day == result.day
      and @returns is some(returns_file)
      and returns_file.path() == result.returns.path()
      and @customers is some(customers_file)
      and customers_file.path() == result.customers.path()
  }

  Inputs {
    day: @day else fail missing("--day"),
    returns: @returns else fail missing("--returns"),
    customers: @customers else fail missing("--customers"),
    union_name: @union_name else fail missing("--union"),
  }
}

fn send_notices(inputs: Inputs, send: Send) -> u8 {
  // A run has one set of notices, one folder and one round of sending.
  claim read_notices.calls.size <= 1
    and record_folder.lock.calls.size <= 1
    and delivery.send_all.calls.size <= 1
  claim before record_folder.lock(root) { root == send.records.path() }
  claim before record_folder.Folder.load(_, day) { day == inputs.day }
  claim before record_folder.Folder.into_day(_, day) { day == inputs.day }

  // Every email is made from one of the files' notices.
  claim before delivery.send_all(_, emails) {
    any read_notices(_) returned day_notices {
      any due_emails(_, _, mailing) returned _ {
        mailing.day == inputs.day and every email in emails {
          any notice in day_notices { is_email_for(notice, email, mailing) }
        }
      }
    }
  }

  // The sending starts from the saved records, less any refusals that the operator wants retried.
  claim before delivery.send_all(ledger, _) {
    any record_folder.Folder.load(_, _) returned saved {
      (every owner, _ in ledger.records {
        any record in saved { record.owner() == owner }
      })
        and every record in saved {
          ledger.records.get(record.owner())
            == if send.retry_refused { without_refusal(record) } else { record }
        }
    }
  }

  // Nobody whose saved record says that a notice may have gone gets an email, or other checks.
  claim before delivery.send_all(_, emails) {
    any record_folder.Folder.load(_, _) returned saved {
      every record in saved {
        every email in emails {
          email.owner() != record.owner() or not record.state.may_have_gone
        }
      }
    }
  }

  claim before delivery.send_all(_, _) {
    any record_folder.Folder.load(_, _) returned saved {
      any read_notices(_) returned day_notices {
        every record in saved { reruns.is_unchanged(record, day_notices) }
      }
    }
  }

  // All of the returns have been compared with other days', given this day's own records.
  claim before delivery.send_all(_, _) {
    any repeats.register_returns(_, compared, saved, is_returned_again) returned _ {
      is_returned_again == send.returned_again
        and record_folder.Folder.load returned saved
        and any read_notices(_) returned day_notices {
          compared == day_notices.flat_map(notice => notice.checks)
        }
    }
  }

  // All of the notices are saved before any is mailed, and a run that's refused saves none.
  claim before delivery.send_all(_, _) { record_folder.DayFolder.save_notices returned _ }
  claim before record_folder.DayFolder.save_notices(_, saved) {
    (any read_notices(_) returned day_notices { saved == day_notices })
      and reruns.check_unchanged returned _
      and repeats.register_returns returned _
  }

  // Without --drop-checks, the new notices have every check of the undamaged ones that they
  // replace.
  claim before record_folder.DayFolder.save_notices(_, replacing) {
    send.drop_checks or any days.undamaged_notices(_, day, ledger) returned replaced {
      day == inputs.day
        and (any record_folder.Folder.load(_, _) returned records {
          every _, record in ledger.records { records.has(record) }
        })
        and if replaced is some(had) {
          reruns.loses_no_check(had, replacing.flat_map(notice => notice.checks))
        }
    }
  }

  // A run that's refused for that does lack a check, and has written nothing but the lock.
  claim if fails reruns.CheckDropped(_) {
    not send.drop_checks
      and record_folder.Folder.into_day never called
      and any days.undamaged_notices(_, _, _) returned replaced {
        replaced is some(had) and any read_notices(_) returned day_notices {
          not reruns.loses_no_check(had, day_notices.flat_map(notice => notice.checks))
        }
      }
  }

  // What's printed is the report on all of the notices, as the sending left them.
  claim before Console.print(text) {
    any read_notices(_) returned day_notices {
      any delivery.send_all(ledger, _) returned _ {
        any Report.of(_, listed, listed_by, _) returned summary {
          listed == day_notices
            and identical(listed_by, ledger)
            and any Report.text(shown, _, _) returned words { shown == summary and words == text }
        }
      }
    }
  }

  // It exits with 0, and says that nothing is left, just when the sending has left no notice due.
  claim if succeeds {
    any read_notices(_) returned day_notices {
      any delivery.send_all(ledger, _) returned _ {
        result == if any notice in day_notices { standing.is_due(notice, ledger) } { 1 } else { 0 }
      }
    }
  }

  claim if succeeds {
    Console.print.calls.size == 1
      and last Console.print(text) returned _
      and (if result == 0 {
        text.ends_with("\nNothing left to send.")
      } else {
        text.ends_with(" left to send. Run the command again.")
      })
  }

  sender = smtp.Address.parse(send.sender)
    else fail Problem { message: "--from isn't an email address" }
  day_notices = read_notices(inputs)

  all_days = record_folder.lock(send.records.path())
  records = all_days.load(inputs.day)
  var ledger = Ledger.new(records)
  reruns.check_unchanged(day_notices, ledger)
  checks = day_notices.flat_map(notice => notice.checks)
  if not send.drop_checks and days.undamaged_notices(all_days, inputs.day, ledger) is some(saved) {
    reruns.check_none_dropped(saved, checks)
  }

  // The folder holds the lock, so it has to last until the sending is over.
  folder = all_days.into_day(inputs.day)
  repeats.register_returns(folder, checks, records, send.returned_again)
  folder.save_notices(day_notices)
  if send.retry_refused { ledger.forget_refusals() }

  mailing = Mailing {
    day: inputs.day,
    union_name: inputs.union_name,
    sender,
    written_at: Clock.now(),
  }

  emails = due_emails(day_notices, ledger, mailing)
  with Records = folder, Relay = SmtpRelay.new(send.relay, sender, not send.no_tls) {
    outcome = delivery.send_all(edit ledger, emails)
    summary = Report.of(inputs.day, day_notices, ledger, outcome)
    prove summary.due.is_empty()
      == not any notice in day_notices { standing.is_due(notice, ledger) }
    Console.print(summary.text(inputs.day, outcome))
    if summary.due.is_empty() { 0 } else { 1 }
  }
}

fn Settle.request(self, date: time.Date) -> settling.Request {
  owner: Owner = match (@customer, @account) {
    (some(id), none) => :customer(id)
    (none, some(account)) => :unlisted(account)
    else => fail Problem { message: "settle takes either --customer or --account (see --help)" }
  }

  finding = match (@finding, @undo) {
    (some(named), none) | (none, some(named)) => named
    else => fail Problem { message: "settle takes either --as or --undo (see --help)" }
  }

  settling.Request { date, owner, finding, by: @by }
}

fn run(options: Options) -> u8 {
  claim if succeeds and options.command is :send(_) { send_notices returned result }
  claim if succeeds and options.command is :open(_) { open_list.run returned result }

  match options.command {
    :preview => {
      previewing.run(options.inputs())
      0
    }
    :send(send) => send_notices(options.inputs(), send)
    :open(open) => open_list.run(open.records.path())
    :settle(settle) => {
      request = settle.request(options.day else fail missing("--day"))
      if settle.undo is none {
        settling.run(settle.records.path(), request, settle.returned_again)
      } else {
        undoing.run(settle.records.path(), request)
      }

      0
    }
    :post(post) => {
      request = posting.Request {
        date: options.day else fail missing("--day"),
        union_name: options.union_name else fail missing("--union"),
        is_reprint: post.reprint,
      }

      posting.run(post.records.path(), request, post.returned_again)
      0
    }
  }
}

fn main() -> u8 {
  claim delivery.send_all.calls.size <= 1
  claim every run(_) returned code {
    result == if Stdout.flush returned :done { code } else { 101 }
  }

  claim if run failed { result == 2 }

  options = cli.read<Options>("notices", reject_repeats: true) catch e { return cli.report(e) }
  code = run(options) catch e {
    message = match e {
      Problem(problem) => problem.message
      input_files.BadFile(problem) => "{problem}"
      record_folder.Unusable(problem) => "{problem}"
      repeats.Repeated(problem) => "{problem}"
      reruns.NoticeChanged(problem) => "{problem}"
      reruns.CheckDropped(problem) => "{problem}"
      settling.Refused(problem) => "{problem}"
      undoing.Refused(problem) => "{problem}"
      days.NoSavedNotices(problem) => "{problem}"
      NotSaved(problem) => "{problem}"
      io.Error(error) => Text(error.unquoted())
    }

    return io.report(2, "notices: {system.unquoted_line(message)}")
  }

  // The runtime notices lost output by itself, but only changes an exit code of 0.
  match Stdout.flush() {
    :done => code
    :failed(why) => io.report(101, "notices: couldn't write its standard output: {why}")
  }
}
