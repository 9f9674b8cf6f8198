fn parse_rows(rows: Str) -> Directory { parse("account,customer,name,email\n{rows}") }

test "a customer may have several accounts" {
  directory = parse_rows("01,C1,Ann,ann@example.com\n02,C1,Ann,ann@example.com\n03,C2,Bo,\n")
  expect directory.owner(each("01", "02")) == :customer("C1")
  expect directory.contact(directory.owner("03")) == Contact { name: "Bo", email: "" }
}

test "an account's leading zeros count" {
  directory = parse_rows("01,C1,Ann,ann@example.com\n")
  expect directory.owner("1") == :unlisted("1")
  expect directory.contact(:unlisted("C1")) is none
}

test "a file that contradicts itself is refused" {
  expect parse_rows("01,C1,Ann,\n01,C2,Bo,\n") fails Contradiction.two_owners("01")
  expect parse_rows(
    "01,C1,Ann,a@example.com\n02,C1,Ann,b@example.com\n"
  ) fails Contradiction.two_contacts("C1")
}

test "only a single, whole address can be mailed" {
  expect Contact { name: "Ann", email: "ann@example.com" }.mailbox() is not none
  email = each("", "none", "ann@", "a@example.com, b@example.com", "Ann <a@example.com>")
  expect Contact { name: "Ann", email }.mailbox() is none
}
