// Compares any series of `send`s with a model of the rules on repeats and reruns.
import server/scenarios { CommandResult, run_command }
import ./back_office {
  RelayMood, date_of, in_back_office, refused_as_repeat_of, refused_as_sharing, send_command,
  set_relay, write_returns,
}

with scenarios

// Files that have more or less in common. Accounts 10001111 and 10002222 are Ann's.
table Variation | rows: Str {
  original      | "10001111,1,10,A,5 10002222,2,10,A,5 20002222,3,10,A,5"
  reordered     | "20002222,3,10,A,5 10002222,2,10,A,5 10001111,1,10,A,5"
  bo_corrected  | "10001111,1,10,A,5 10002222,2,10,A,5 20002222,3,10,A,6"
  all_corrected | "10001111,1,10,D,5 10002222,2,10,A,6 20002222,3,10,D,6"
  one_amount    | "10001111,1,10,A,5 10002222,2,11,A,5 20002222,3,10,A,5"
  only_ann      | "10001111,1,10,A,5 10002222,2,10,A,5"
  mostly_new    | "10001111,1,10,A,5 10002222,4,10,A,5 20002222,2,10,A,5"
  all_new       | "10001111,5,10,A,5 20002222,6,10,A,5"
  no_returns    | ""
}

// The 21st is 14 days after the 7th, and 15 after the 6th.
type January = Int where it is 6 | 7 | 21

type Option = plain | retry_refused | returned_again

data Try { day: January, file: Variation, mood: RelayMood, option: Option, may_drop: Bool }

// A plain model of the rule on repeats. It goes by the mail that reached the relay.
data History { runs: List<(Int, List<Text>)> = [], mail: List<Mailed> = [] }
data Mailed { day: Int, address: Text, rows: List<Text> }

fn rows_for(address: Str, rows: [Text]) -> List<Text> {
  rows.filter(row => row.starts_with("1") == (address == "ann@example.com"))
}

fn without_reason_and_fee(row: Str) -> Str { row.cut_last(',').0.cut_last(',').0 }

fn has_check(rows: [Text], row: Str) -> Bool {
  rows.any(other => without_reason_and_fee(other) == without_reason_and_fee(row))
}

// No file here has two rows alike.
fn History.would_drop(self, day: Int, rows: [Text]) -> Bool {
  @runs.last_where(run => run.0 == day) is some(run) and not run.1.all(row => has_check(rows, row))
}

fn History.rows_gone_on(self, day: Int) -> List<Text> {
  @mail.filter(mail => mail.day == day).flat_map(mail => mail.rows)
}

fn History.has_sent_from(self, day: Int, rows: List<Text>) -> Bool {
  @runs.has((day, rows)) and not @rows_gone_on(day).is_empty()
}

fn History.latest_repeated_day(self, day: Int, rows: List<Text>) -> Int? {
  if rows.is_empty() or @has_sent_from(day, rows) { return none }

  @mail.map(mail => mail.day).sorted().last_where(other => {
    gone = @rows_gone_on(other)
    in_file = gone.count(row => has_check(rows, row))
    is_mostly_in_file = (other - day).abs() <= 14 and in_file > gone.size - in_file
    other != day and in_file > 0 and (@has_sent_from(other, rows) or is_mostly_in_file)
  })
}

// Only the very returns that were run under the other day are said to have been.
fn History.refusal(self, other: Int, rows: List<Text>) -> CommandResult {
  if @runs.has((other, rows)) { return refused_as_repeat_of(date_of(other)) }
  shared = rows.count(row => has_check(@rows_gone_on(other), row))
  refused_as_sharing(date_of(other), shared, rows.size)
}

test "over any series of runs, just those that repeat another day's notices are refused for it" (
  tries: [Try; 8],
) {
  in_back_office(() => {
    var history = History {}
    for Try { day, file, mood, option, may_drop } in tries {
      write_returns(file.rows.words().map(row => Text(row)))
      command = send_command(date_of(day))
      set_relay(mood)
      start = scenarios.checkpoint()
      flag = if option is :plain { "" } else { " --{option.name.replace("_", "-")}" }
      result = run_command("{command}{flag}{if may_drop { " --drop-checks" } else { "" }}")

      rows = file.rows.words().map(row => Text(row)).sorted()
      had = history.mail.filter(mail => mail.day == day)
      if had.any(mail => mail.rows != rows_for(mail.address, rows)) {
        expect result.exit_code == 2 and result.stderr.contains("give them different checks")
      } else if not may_drop and history.would_drop(day, rows) {
        expect result.exit_code == 2 and result.stderr.contains("add --drop-checks")
      } else if option is not :returned_again
          and history.latest_repeated_day(day, rows) is some(other) {
        expect result == history.refusal(other, rows)
      } else {
        expect result.exit_code == 0 or (result.exit_code == 1 and mood is not :willing)
        history.runs.push((day, rows))
      }

      for address in ["ann@example.com", "bo@example.com"] {
        for _ in start.outgoing_calls("MAIL {address}") {
          expect result.exit_code != 2 and had.all(mail => mail.address != address)
          history.mail.push(Mailed { day, address, rows: rows_for(address, rows) })
        }
      }
    }
  })
}
