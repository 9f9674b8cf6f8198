import ./customers
import ./notices
import ./ledger { NotSaved, WillingDisk }
import ./returns { Check }

with Records = WillingDisk {}

fn request() -> Request {
  date = time.Date.of(2027, 1, 7) else panic("that's a date")
  Request { date, union_name: "Elm", is_reprint: false }
}

fn day_with_two_letters() -> Day {
  directory = customers.parse("account,customer,name,email\n1,C1,Ann,\n2,C2,Bo,\n")
  check = Check { account: "1", amount: 100, reason: :closed_account, fee: 25 }
  Day {
    date: request().date,
    notices: notices.group([check, Check { ..check, account: "2" }], directory),
    ledger: Ledger.new([]),
    has_saved_notices: true,
  }
}

test "a letter is printed only once it's recorded, and a later failure doesn't hold it back" {
  var day = day_with_two_letters()
  Records.save.answer_next(:saved)
  Records.save.answer_next(each(:failed("full"), :timed_out))
  expect print_letters(edit day, request()) fails NotSaved { owner: :customer("C2"), .. }

  expect Console.print.calls is [call] and call.args.t.contains("Dear Ann")
  expect before Console.print(_) { Records.save returned :saved }
}
