import ./customers

fn directory() -> Directory {
  customers.parse("account,customer,name,email\n1,C1,Ann,\n2,C2,,\n3,C1,Ann,\n")
}

fn charged(account: Literal, fee: returns.Fee) -> Check {
  Check { account, amount: 100, reason: :closed_account, fee }
}

fn text_of(notice: Notice) -> Text {
  notice.text(time.Date.of(2027, 1, 7) else panic("that's a date"), "Elm Credit Union")
}

test "a customer's accounts share a notice, and each unlisted account has its own" {
  checks = [charged("1", 5), charged("8", 1), charged("3", 7.5), charged("9", 2), charged("1", 5)]
  expect group(checks, directory()).map(notice => (notice.owner, notice.total_fees))
    == [(:customer("C1"), 17.5), (:unlisted("8"), 1), (:unlisted("9"), 2)]
}

test "a notice for one check, to a customer with no name on file" {
  expect text_of(group([charged("2", 25)], directory())[0]) == """
    Dear member,

    The following check was returned unpaid, as reported to us on 2027-01-07.

    A check for $100.00, account ending in 2
      The account is closed. Fee: $25.00

    Total fees: $25.00

    If you have any questions, please contact us.

    Elm Credit Union

    """
}

// Reads the amounts that follow a label, in cents, as a customer who checks the sum would.
fn cents_after(label: Str, text: Str) -> List<Int> {
  text.lines().filter_map(line => {
    amount = try line.cut_text("{label}: $").1
    amount.replace(",", "").replace(".", "").to_int()
  })
}

test "the total that's printed is the sum of the fees that are printed" (
  first: u32,
  rest: List<u32>,
) {
  fees = [Int(first)] + rest.map(cents => Int(cents))
  text = text_of(group(fees.map(cents => charged("1", Usd.units(cents))), directory())[0])
  expect cents_after("Fee", text) == fees
  expect cents_after("Total fees", text) == [fees.sum()]
}

test "fees that overflow are refused" {
  huge = charged("1", Usd.units(Int.max_value()))
  expect group([huge, huge], directory()) fails FeesTooLarge {}
}
