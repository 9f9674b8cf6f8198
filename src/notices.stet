// Groups a day's returns into one notice for each customer, and words the notices.
import json { Json }
import time
import ./cells { Line }
import ./customers { Contact, Directory, Owner }
import ./returns { Check, Usd, dollars }

pub type Notice {
  pub readonly owner: Owner,
  pub readonly contact: Contact?,
  pub readonly checks: List<Check>,
  pub readonly total_fees: Usd,
}
  claim @total_fees == @checks.sum(check => check.fee)
  claim (@contact is none) == (@owner is :unlisted(_))

pub Notice is Json

pub data FeesTooLarge {}

pub FeesTooLarge is Shown {
  fn text(self) -> LogLine { "a customer's fees are too large to add up" }
}

pub fn group(checks: [Check], directory: Directory) -> List<Notice> {
  // Each notice has all of its owner's checks, and nobody else's.
  claim if succeeds {
    every notice in result {
      notice.checks == checks.filter(check => directory.owner(check.account) == notice.owner)
        and notice.contact == directory.contact(notice.owner)
        and not notice.checks.is_empty()
    }
  }

  // Each check's owner has a notice, and nobody has two.
  claim if succeeds {
    every check in checks {
      any notice in result { notice.owner == directory.owner(check.account) }
    }
  }

  claim if succeeds {
    every i in 0..result.size {
      every j in 0..i { result[i].owner != result[j].owner }
    }
  }

  // It refuses only fees that are too large to add up.
  claim if checks.sum(check => check.fee) <= Usd.units(Int.max_value()) { succeeds }

  checks.group_by(check => directory.owner(check.account)).entry_list().map(entry => Notice {
    owner: entry.key,
    contact: directory.contact(entry.key),
    checks: entry.value,
    total_fees: add_fees(entry.value),
  })
}

// Makes a notice from what a record says about it.
pub fn Notice.without_name(owner: Owner, email: Line, checks: [Check]) -> Notice {
  contact: Contact? = if owner is :customer(_) { Contact { name: "", email } } else { none }
  Notice { owner, contact, checks, total_fees: add_fees(checks) }
}

fn add_fees(checks: [Check]) -> Usd {
  claim if succeeds { result == checks.sum(check => check.fee) }
  claim succeeds == (checks.sum(check => check.fee) <= Usd.units(Int.max_value()))

  var total: Usd = 0
  for check in checks {
    total = total.checked_add(check.fee) else fail FeesTooLarge {}
  }

  total
}

pub fn Notice.text(self, day: time.Date, union_name: Str) -> Text {
  claim every check in @checks { result.contains(check.describe()) }
  claim result.contains("Total fees: {dollars(@total_fees)}\n")

  name = if @contact is some(contact) and not contact.name.is_empty() {
    contact.name
  } else {
    "member"
  }

  subject = if @checks.size == 1 { "check was" } else { "{@checks.size} checks were" }

  """
    Dear {name},

    The following {subject} returned unpaid, as reported to us on {day}.

    {@checks.map(check => check.describe()).join("\n\n")}

    Total fees: {dollars(@total_fees)}

    If you have any questions, please contact us.

    {union_name}

    """
}

// The notice as it's printed, under a line that says whose it is.
pub fn Notice.printout(self, day: time.Date, union_name: Str) -> Text {
  claim result.ends_with(@text(day, union_name))

  "----- {@addressee()}\n{@text(day, union_name)}"
}

// Says whose notice this is, for the operator.
pub fn Notice.addressee(self) -> Text {
  label = match @owner {
    :customer(id) => "Customer {id}"
    :unlisted(account) => "Account {account}"
  }

  if @contact is some(contact) and not contact.name.is_empty() {
    "{label}, {contact.name}"
  } else {
    label
  }
}
