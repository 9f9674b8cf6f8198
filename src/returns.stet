// The morning's file of returned checks.
import csv
import json { Json }
import unicode
import ./cells { Id, Line }
import ./reasons { Reason }

pub type Usd = Decimal(2)
pub type Amount = Usd where it > 0, "must be more than 0"
pub type Fee = Usd where it >= 0, "can't be negative"

// Two rows that are alike are two checks, since each was charged its own fee.
pub data Check { account: Id, number: Line = "", amount: Amount, reason: Reason, fee: Fee }

pub Check is csv.Csv { number as "check" }
pub Check is Json

pub type Identity = (Id, Line, Amount)

// A check is the same one after its reason or its fee has been corrected.
pub fn identity(check: Check) -> Identity { (check.account, check.number, check.amount) }

pub data WrongCase { heading: Text }

pub WrongCase is Shown {
  fn text(self) -> Text { "the heading {@heading} has to be check, in lower case" }
}

pub fn parse(text: Str) -> List<Check> {
  // This column may be left out, so nothing else would notice a slip in its heading.
  headings = csv.named_reader(text, ',').names.map(name => Text(name.trim()))
  if not headings.has("check")
      and headings.first_where(name => name.equals_no_case_ascii("check")) is some(heading) {
    fail WrongCase { heading }
  }

  csv.decode<Check>(text, ',', csv.RecordOptions { allow_missing: ["check"], trim_cells: true })
}

// Describes the check in two lines. Mail isn't private, so they have only the end of the account.
pub fn Check.describe(self) -> Text {
  claim result.contains(@reason.words) and result.ends_with("Fee: {dollars(@fee)}")

  title = if @number.is_empty() { "A check" } else { "Check {@number}" }
  """
    {title} for {dollars(@amount)}, account ending in {ending_of(@account)}
      {@reason.words}. Fee: {dollars(@fee)}
    """
}

fn ending_of(account: Str) -> Str {
  var start = account.size
  for _ in 0..4 {
    if start > 0 { start = unicode.grapheme_start(account, start - 1) }
  }

  account[start..]
}

pub fn dollars(amount: Usd) -> Text { "${amount.text().with_commas()}" }

// Puts checks in an order that doesn't depend on the file's, so that two lists can be compared.
pub fn in_standard_order(checks: [Check]) -> List<Check> {
  checks.sorted_by(
    check => (check.account, check.number, check.amount, check.reason.code, check.fee)
  )
}

// Two lists compare equal in that order exactly when they have the same checks.
pub proof fn has_one_standard_order(a: [Check], b: [Check]) {
  claim is_permutation(a, b) == (in_standard_order(a) == in_standard_order(b))
}
