// The `post` command, which prints a day's letters for the customers whom email can't reach.
import time
import ./cells { Id }
import ./days { Day }
import ./ledger { Ledger, Records }
import ./notices { Notice }
import ./record_folder
import ./standing

pub data Request { date: time.Date, union_name: Id, is_reprint: Bool }

const page_break = "\u{c}"

pub fn run(root: Path, request: Request, is_returned_again: Bool) {
  claim never uses network
  claim never uses Console except [print_letters]

  // Letters come only from the day that was read, once it has passed as a rerun would.
  claim days.read.calls.size <= 1 and print_letters.calls.size <= 1
  claim if succeeds { print_letters returned _ }
  claim before record_folder.Folder.into_day(_, date) { date == request.date }
  claim before print_letters(day, asked) {
    asked == request
      and (any days.read(_, date) returned read { date == request.date and identical(read, day) })
      and any Day.check_as_rerun(compared, _, is_forced) returned _ {
        identical(compared, day) and is_forced == is_returned_again
      }
  }

  var (day, folder) = days.lock_and_read(root, request.date)
  day.check_as_rerun(folder, is_returned_again)
  with Records = folder { print_letters(edit day, request) }
}

// Each letter is printed as soon as it's recorded, so a disk that fails holds back only the rest.
pub fn print_letters(edit day: Day, request: Request) {
  proved require day.notices.all_distinct(notice => notice.owner)

  // A letter is printed only after it's recorded as posted, by this run unless it's a reprint.
  claim before Console.print(text) {
    text == page_break or text == "No letters to post." or any notice in (old day).notices {
      text == notice.printout(request.date, request.union_name)
        and is_posted(notice, old day, request)
    }
  }

  // A customer whose email may have reached them gets no letter, unless it's recorded as lost.
  claim before Records.save(record) {
    record.state is :posted
      and not record.is_unlisted
      and (old day).ledger.records.get(record.owner())?.state is none
        | some(:released | :address_refused | :lost)
  }

  claim if request.is_reprint { Records.save never called }

  // Every letter that's wanted is printed, and no other.
  claim before print_letter(notice, _) { is_wanted(notice, (old day).ledger, request) }
  claim if succeeds {
    every notice in (old day).notices {
      not is_wanted(notice, (old day).ledger, request) or print_letter(notice) called
    }
  }

  letters = day.notices.filter(notice => is_wanted(notice, day.ledger, request))
  prove letters.all_distinct(notice => notice.owner)
  if letters.is_empty() { Console.print("No letters to post.") }
  for at, notice in letters {
    invariant every i in at..letters.size {
      day.ledger.records.get(letters[i].owner) == (old day).ledger.records.get(letters[i].owner)
    }

    invariant request.is_reprint
      or every i in at..letters.size { day.ledger.can_go_by_hand(letters[i].owner) }

    invariant every done in letters[..at] { print_letter(done) called }

    prove is_wanted(notice, (old day).ledger, request)
    prove day.ledger.records.get(notice.owner) == (old day).ledger.records.get(notice.owner)
    if not request.is_reprint { day.ledger.record_posted(notice.owner, notice.checks) }
    if at > 0 { Console.print(page_break) }
    print_letter(notice, request)
  }
}

spec fn is_posted(notice: Notice, day: Day, request: Request) -> Bool {
  if request.is_reprint {
    day.ledger.records.get(notice.owner)?.state is some(:posted)
  } else {
    any Records.save(record) returned :saved {
      record.state is :posted and record.owner() == notice.owner and record.checks == notice.checks
    }
  }
}

fn is_wanted(notice: Notice, ledger: Ledger, request: Request) -> Bool {
  claim request.is_reprint
    or result == (notice.owner is :customer(_) and standing.is_without_address(notice, ledger))
  claim if result and not request.is_reprint { ledger.can_go_by_hand(notice.owner) }

  if request.is_reprint {
    return ledger.records.get(notice.owner)?.state is some(:posted)
  }

  notice.owner is :customer(_) and standing.of(notice, ledger) is :no_address(_)
}

fn print_letter(notice: Notice, request: Request) {
  claim Console.print(notice.printout(request.date, request.union_name)) called

  Console.print(notice.printout(request.date, request.union_name))
}
