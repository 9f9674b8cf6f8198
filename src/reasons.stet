// Why a bank returned a check. The codes are the return reasons of X9.100-188.

pub table Reason        | code: Str | words: Str {
  insufficient_funds    | "A"       | "There was not enough money in the account"
  uncollected_funds     | "B"       | "Money deposited in the account was not yet available"
  stop_payment          | "C"       | "Payment was stopped"
  closed_account        | "D"       | "The account is closed"
  no_account            | "E"       | "The account could not be found"
  frozen_account        | "F"       | "The account is frozen or blocked"
  stale_dated           | "G"       | "The check is too old to be paid"
  post_dated            | "H"       | "The check is dated in the future"
  endorsement_missing   | "I"       | "The check was not endorsed"
  endorsement_irregular | "J"       | "The endorsement is irregular"
  signature_missing     | "K"       | "A signature is missing"
  signature_irregular   | "L"       | "A signature is irregular"
  non_cash_item         | "M"       | "The item is not negotiable"
  altered               | "N"       | "The check appears to be altered or counterfeit"
  unable_to_process     | "O"       | "The bank could not process the check"
  over_limit            | "P"       | "The amount is outside the limit for the check or the account"
  not_authorized        | "Q"       | "The check was not authorized"
  account_sold          | "R"       | "The account has moved to another bank"
  refer_to_maker        | "S"       | "The bank refers questions to whoever wrote the check"
  presented_too_often   | "T"       | "The check cannot be presented again"
  unusable_image        | "U"       | "The image of the check could not be used"
  image_not_secure      | "V"       | "The image of the check failed a security test"
  amount_unclear        | "W"       | "The amount could not be determined"
  refer_to_image        | "X"       | "The reason is shown on the image of the check"
  duplicate             | "Y"       | "The check had already been presented"
  forgery               | "Z"       | "The check was reported as forged"
}

pub Reason is Shown {
  fn text(self) -> Text { @code }
}

pub Reason is FromText {
  misfit = "must be a return reason code from A to Z"

  fn read(text: Str) -> Reason? { Reason.all.first_where(reason => reason.code == text) }
}

test "each letter has a reason of its own" {
  expect Reason.all.map(reason => Text(reason.code)).join("") == "ABCDEFGHIJKLMNOPQRSTUVWXYZ"
  expect Reason.read("C") == :stop_payment
  expect Reason.read(each("", "R01", "AB")) is none
}
