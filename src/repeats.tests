import ./ledger { State }
import ./cells { Line }

fn check_numbered(number: Line) -> Check {
  Check { account: "01", number, amount: 80.10, reason: :closed_account, fee: 15 }
}

// Each word is a check's number.
fn checks_of(numbers: Str) -> List<Check> { numbers.words().map(word => check_numbered(word)) }

fn notice_of(checks: [Check], state: State = :sent) -> Record {
  Record { id: "C1", address: "a@example.com", checks, state, at: Moment.epoch() }
}

fn has_most(file: Str, sent: Str, released: Str) -> Bool {
  has_most_of(checks_of(file), [
    notice_of(checks_of(sent)),
    notice_of(checks_of(released), :released),
  ])
}

test has_most {
  "1 2", "1 2 3", ""    => true
  "1 2", "1 2 3 4", ""  => false
  "1 5 6 7 8", "1", ""  => true  // The file's other checks don't count.
  "1", "1", "2 3 4"     => true  // Nor do those in a notice that can't have gone.
  "1 3 4", "1 2", "3 4" => false
  "1", "", "1"          => false
  "1 1 1", "1 2", ""    => false
  "1", "1 1 2", ""      => true  // Two checks that are alike are two checks.
}

test "a check is known by its account, number and amount, whatever its reason and fee" {
  check = check_numbered(each("", "7"))
  told = [notice_of([check])]
  expect has_most_of([Check { ..check, reason: :forgery, fee: 0 }], told)

  other = each(
    Check { ..check, account: "1" },
    Check { ..check, number: "07" },
    Check { ..check, amount: 80.11 },
  )
  expect not has_most_of([other], told)
}

test "each of the file's rows counts as shared if it matches a check that may have gone" {
  records = [notice_of(checks_of("1 2 2 2 3")), notice_of(checks_of("4"), :released)]
  expect count_shared(checks_of("1 1 2 4 5"), records) == 3
}
