// `settle --undo`, which takes back a finding that was made by mistake.
import ./days { Day }
import ./ledger { Records }
import ./notices { Notice }
import ./record_folder
import ./settling { Request }

pub data Refused { request: Request, why: Text }

pub Refused is Shown {
  fn text(self) -> Text {
    Request { date, owner, finding, .. } = @request
    "can't take back {finding.name} from {owner.in_words()}'s notice for {date}: {@why}"
  }
}

// This tells no customer anything, so the day isn't compared with others.
pub fn run(root: Path, request: Request) {
  all_days = record_folder.lock(root)
  var day = days.read(all_days, request.date)
  notice = with Records = all_days.into_day(request.date) { take_back(edit day, request) }
  Console.print("{day.heading(notice)}: {request.finding.name} is taken back.")
}

// Returns the notice that the finding was about.
pub fn take_back(edit day: Day, request: Request) -> Notice {
  Request { owner, finding, by, .. } = request
  notice = day.notices.first_where(listed => listed.owner == owner)
    else fail Refused { request, why: "there's no such notice on record" }
  if not day.ledger.can_take_back(owner, finding) {
    fail Refused { request, why: obstacle(day, request) }
  }

  day.ledger.take_back(owner, finding, by)
  notice
}

fn obstacle(day: Day, request: Request) -> Text {
  match day.ledger.latest_finding(request.owner) {
    none => "it has no finding to take back"
    some(latest) if latest != request.finding => "its latest finding is {latest.name}"
    some(_) => "its letter has been posted since"
  }
}
