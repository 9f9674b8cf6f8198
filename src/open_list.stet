// The `open` command, which lists the notices of every day that still need something done.
import io
import time
import ./days { Day }
import ./notices { Notice }
import ./record_folder { Folder }
import ./returns { dollars }
import ./standing

pub fn run(root: Path) -> u8 {
  claim never uses network
  claim never uses files except [files.read, record_folder.lock, io.sync]

  // It prints every entry, and says that nothing is open just when there's none.
  claim if succeeds {
    any all_entries(_) returned entries {
      result == (if entries.is_empty() { 0 } else { 1 })
        and last Console.print(text) returned _
        and (not entries.is_empty() or text == "Nothing is open.")
        and every entry in entries { text.contains(entry) }
    }
  }

  entries = all_entries(record_folder.lock(root))
  if entries.is_empty() {
    Console.print("Nothing is open.")
    return 0
  }

  Console.print("{entries.join("\n")}\n\n{entries.size.with_noun("notice", "notices")} open.")
  1
}

fn all_entries(folder: Folder) -> List<Text> {
  // Every day is read, and none of its entries is dropped.
  claim if succeeds {
    any Folder.days(_) returned dates {
      every date in dates { was_listed(date, result) }
    }
  }

  var entries = List<Text>()
  dates = folder.days()
  for at, date in dates {
    invariant every done in dates[..at] { was_listed(done, entries) }

    entries.append(entries_of(days.read(folder, date)))
  }

  entries
}

spec fn was_listed(date: time.Date, all: [Text]) -> Bool {
  any days.read(_, read) returned day {
    read == date and any entries_of(listed) returned entries {
      identical(listed, day) and every entry in entries { all.has(entry) }
    }
  }
}

fn entries_of(day: Day) -> List<Text> {
  // There's one entry for each notice that's open, and no other.
  spec open = day.notices.filter(notice => standing.is_open(notice, day.ledger))
  claim result.size == open.size
  claim every i in 0..open.size { result[i].starts_with(day.heading(open[i])) }

  day.notices.filter_map(notice => entry_for(day, notice))
}

fn entry_for(day: Day, notice: Notice) -> Text? {
  claim (result is not none) == standing.is_open(notice, day.ledger)
  claim if result is some(entry) { entry.starts_with(day.heading(notice)) }

  size = "{notice.checks.size.with_noun("check", "checks")}, fees {dollars(notice.total_fees)}"
  words = match standing.of(notice, day.ledger) {
    :sent | :closed => return none
    :unknown(record) => "fate unknown, {size}\n    {standing.log_clue(day.date, record)}"
    :no_address(_) if notice.owner is :unlisted(_) => "not in the customers file, {size}"
    :no_address(_) => "needs a letter, {size}"
    :due(_, _) => "not sent yet, {size}"
  }

  "{day.heading(notice)}: {words}"
}
