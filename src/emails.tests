import ./cells { Line }
import ./customers
import ./notices
import ./returns { Check }

fn quoted(cell: Str) -> Text { "\"{cell.replace("\"", "\"\"")}\"" }

// Expects an email that's safe to hand to the relay, whatever the files and --union hold.
fn expect_one_plain_email(name: Line, union_name: Id, number: Line) {
  directory = customers.parse("account,customer,name,email\n1,C1,{quoted(name)},ann@example.com")
  check = Check { account: "1", number, amount: 100, reason: :closed_account, fee: 25 }
  mailing = Mailing {
    day: time.Date.of(2027, 1, 7) else panic("that's a date"),
    union_name,
    sender: smtp.Address.parse("office@union.example") else panic("that's an address"),
    written_at: Clock.now(),
  }

  written = due_emails(notices.group([check], directory), Ledger.new([]), mailing)
  expect written.size == 1 and written[0].to.as_str() == "ann@example.com"
  expect written[0].message.is_ascii()
  expect written[0].message.lines().all(line => line.size <= 998)
}

test "any name that the files allow can be mailed" (name: Line, union_name: Id, number: Line) {
  expect_one_plain_email(name, union_name, number)
}

test "a very long name can be mailed" {
  long = Id.of(each("x", "é", "\"", "a, ", "=?").repeat(2000)) else panic("that's printable")
  expect_one_plain_email(long, long, long)
}
