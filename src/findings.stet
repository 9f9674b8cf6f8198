// What `settle --as` and `settle --undo` share: the request, its notice, and its refusal.
import time
import ./cells { Name }
import ./customers { Owner }
import ./days { Day }
import ./ledger { Finding }
import ./notices { Notice }

pub type Action = record | take_back

pub data Request { action: Action, date: time.Date, owner: Owner, finding: Finding, by: Name }

pub data Refused { request: Request, why: Text }

pub Refused is Shown {
  fn text(self) -> Text {
    Request { action, date, owner, finding, .. } = @request
    notice = "{owner.in_words()}'s notice for {date}"
    match action {
      :record => "can't record {notice} as {finding.name}: {@why}"
      :take_back => "can't take back {finding.name} from {notice}: {@why}"
    }
  }
}

// Finds the notice that the request is about.
pub fn Request.notice_in(self, day: Day) -> Notice {
  claim succeeds == any notice in day.notices { notice.owner == @owner }
  claim if succeeds { result.owner == @owner and day.notices.has(result) }

  day.notices.first_where(notice => notice.owner == @owner)
    else fail Refused { request: self, why: "there's no such notice on record" }
}
