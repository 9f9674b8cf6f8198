// `settle --undo`, which takes back a finding that was made by mistake.
import io
import ./days { Day }
import ./findings { Refused, Request }
import ./ledger { Record, Records }
import ./notices { Notice }
import ./record_folder
import ./repeats

// This tells no customer anything, so the day isn't compared with others.
pub fn run(root: Path, request: Request) {
  claim never uses network
  claim never uses files except [files.read, record_folder.lock, io.sync, take_back]
  claim never uses repeats.register_returns

  // The finding is taken back from the day that was read, and only then is that said.
  claim days.read.calls.size <= 1 and take_back.calls.size <= 1
  claim before take_back(day, asked) {
    asked == request
      and any days.read(_, date) returned read { date == request.date and identical(read, day) }
  }

  claim before record_folder.Folder.into_day(_, date) { date == request.date }
  claim before Console.print(_) { take_back returned _ }

  var (day, folder) = days.lock_and_read(root, request.date)
  notice = with Records = folder { take_back(edit day, request) }
  Console.print("{day.heading(notice)}: {request.finding.name} is taken back.")
}

// Returns the notice that the finding was about.
pub fn take_back(edit day: Day, request: Request) -> Notice {
  spec on_record = (old day).ledger.records.get(request.owner)

  // It saves one record, which is this notice's, or else refuses and saves none.
  claim Records.save.calls.size <= 1
  claim before Records.save(record) { record.owner() == request.owner }
  claim if succeeds { Records.save returned :saved }
  claim if fails Refused { Records.save never called }

  // The latest finding is the one that's named, and moves whole to those that are taken back. The
  // checks, and the address and time of the "To" line, stay as they were.
  claim before Records.save(record) {
    on_record is some(had)
      and record.taken_back.last() is some(back)
      and back.by == request.by
      and back.signed.finding == request.finding
      and had.findings == record.findings + [back.signed]
      and record.taken_back == had.taken_back + [back]
      and (record.checks, record.address, record.at) == (had.checks, had.address, had.at)
  }

  // The notice is open again, and its fate is unknown unless it was handled.
  claim before Records.save(record) {
    if request.finding is :handled {
      record.state is :released | :lost
    } else {
      record.state is :started | :uncertain
    }
  }

  // It can't lead to a second notice. Nothing that was sent or posted is reopened, and a notice can
  // be emailed again only if it was handled and has no other finding, such as a lost email.
  claim before Records.save(record) {
    on_record?.state is some(:arrived | :lost | :handled)
      and record.state.may_have_gone
        == not (on_record?.state is some(:handled) and record.findings.is_empty())
  }

  // It refuses nothing else.
  claim (fails Refused)
    == not ((any notice in (old day).notices { notice.owner == request.owner })
      and on_record is some(had)
      and had.findings.last()?.finding == request.finding
      and had.state.name == request.finding.name)

  Request { owner, finding, by, .. } = request
  notice = request.notice_in(day)
  if not day.ledger.can_take_back(owner, finding) {
    fail Refused { request, why: obstacle(day, request) }
  }

  day.ledger.take_back(owner, finding, by)
  notice
}

fn obstacle(day: Day, request: Request) -> Text {
  match day.ledger.latest_finding(request.owner) {
    none => "it has no finding to take back"
    some(latest) if latest != request.finding => "its latest finding is {latest.name}"
    some(_) => "its letter has been posted since"
  }
}
