fn problem_with(row: Str) -> Text {
  _ = parse("account,check,amount,reason,fee\n{row}\n") catch e { return "{e}" }
  "none"
}

test "columns are found by name, and check numbers may be left out" {
  expect parse("fee,reason,branch,amount,account\r\n25, A ,Elm St,1200.5,00123456\r\n")
    == [Check { account: "00123456", amount: 1200.50, reason: :insufficient_funds, fee: 25 }]
}

test "a heading in any other case is refused by name, and never loses its column" {
  column = each("account", "check", "amount", "reason", "fee")
  capitals = each(1..(1 << column.size))
  heading = List
    .filled_by(column.size, at => {
      letter = column[at..at + 1]
      if ((capitals >> at) & 1) == 1 { letter.upper_ascii() } else { Text(letter) }
    })
    .join("")
  (start, space) = each(("", ""), ("\u{feff}\r\n", " "))
  header = "check,account,amount,reason,fee".replace(column, "\"{space}{heading}{space}\"")

  _ = parse("{start}{header}\n7,1,10,A,5\n") catch e {
    expect "{e}".contains(if column == "check" { heading } else { column })
    return
  }

  panic("{heading} was ignored")
}

test "other spellings of check are ignored, and so is another case beside it" {
  expect parse("check_number,account,amount,reason,fee\n7,1,10,A,5\n")[0].number == ""
  expect parse("Check, check ,account,amount,reason,fee\n8,7,1,10,A,5\n")[0].number == "7"
}

test "a day may have no returns" { expect parse("account,amount,reason,fee\n").is_empty() }

test "a row that can't go in a notice is refused" {
  expect problem_with("1,7,10.00,A,0") == "none"
  expect problem_with(",7,10.00,A,25") == "account: can't be blank, on line 2"
  expect problem_with("1,\"7\n8\",10.00,A,25")
    == "check: can't have a line break or a control character, on line 2"
  expect problem_with("1,7,0,A,25") == "amount: must be more than 0, on line 2"
  expect problem_with("1,7,10.00,R01,25")
    == "reason: must be a return reason code from A to Z, on line 2"
  expect problem_with("1,7,10.00,A,-1") == "fee: can't be negative, on line 2"
  expect problem_with("1,7,10.00,A,1.005")
    == "fee: must be a number with at most 2 decimal places, on line 2"
  expect problem_with("1,7,10.00,A,")
    == "fee: is empty, but must be a number with at most 2 decimal places, on line 2"
  expect problem_with("1,7,10.00,A")
    == "a row has a different number of cells than the header, on line 2"
}

test "a check is described in words, without the whole account number" {
  check = Check { account: "00123456", number: "88", amount: 1200.5, reason: :stop_payment, fee: 0 }
  expect check.describe()
    == "Check 88 for $1,200.50, account ending in 3456\n  Payment was stopped. Fee: $0.00"
  expect Check { ..check, number: "" }.describe().starts_with("A check for $1,200.50,")
}

fn ending_shown_for(account: Id) -> Text {
  check = Check { account, amount: 1, reason: :stop_payment, fee: 0 }
  check.describe().lines()[0].trim_prefix("A check for $1.00, account ending in ")
}

expect ending_shown_for("1é234") == "é234"

test "an account ends in its last four characters, however many bytes each takes" {
  // The third is a letter with a separate accent.
  characters = List.filled_by(each(1..=5), _ => Text(each("1", "é", "e\u{301}", "𝟙")))
  account = Id.of(characters.join("")) else panic("that's printable")
  expect ending_shown_for(account) == characters.last_items(4).join("")
}
