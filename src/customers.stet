// The file that says whose each account is, and how to reach them.
import csv
import smtp
import ./cells { Id, Line }

// An account that isn't in the file stands for its unknown owner.
pub type Owner = customer(Id) | unlisted(account: Id)

pub fn Owner.id(self) -> Id {
  match self {
    :customer(id) | :unlisted(id) => id
  }
}

// Names the owner in the middle of a sentence.
pub fn Owner.in_words(self) -> Text {
  match self {
    :customer(id) => "customer {id}"
    :unlisted(account) => "account {account}"
  }
}

pub data Contact { name: Line, email: Line }

pub type Directory { customer_by_account: Map<Id, Id> = Map(), contacts: Map<Id, Contact> = Map() }
  claim every _, customer in @customer_by_account { @contacts.has(customer) }

data Row is csv.Csv { account: Id, customer: Id, name: Line, email: Line }

pub type Contradiction = two_owners(account: Id) | two_contacts(customer: Id)

pub Contradiction is Shown {
  fn text(self) -> Text {
    match self {
      :two_owners(account) => "account {account} is listed under two customers"
      :two_contacts(customer) => "customer {customer} has two different names or addresses"
    }
  }
}

pub fn parse(text: Str) -> Directory {
  claim if read_rows(text) returns rows {
    if has_contradiction(rows) { fails } else { succeeds and result.lists_just(rows) }
  }

  Directory.of(read_rows(text))
}

fn read_rows(text: Str) -> List<Row> {
  csv.decode<Row>(text, ',', csv.RecordOptions { trim_cells: true })
}

spec fn has_contradiction(rows: [Row]) -> Bool {
  any a in rows {
    any b in rows {
      (a.account == b.account and a.customer != b.customer)
        or (a.customer == b.customer and (a.name != b.name or a.email != b.email))
    }
  }
}

// Each row's account has that row's customer, name and address. Any other account is nobody's.
spec fn Directory.lists_just(self, rows: [Row]) -> Bool {
  (every row in rows {
    @owner(row.account) == :customer(row.customer)
      and @contact(:customer(row.customer)) == Contact { name: row.name, email: row.email }
  })
    and every account: Id {
      (any row in rows { row.account == account }) or @owner(account) == :unlisted(account)
    }
}

fn Directory.of(rows: [Row]) -> Directory {
  claim fails == has_contradiction(rows)
  claim if succeeds { result.lists_just(rows) }

  var directory = Directory {}
  for at, row in rows {
    invariant every done in rows[..at] {
      directory.customer_by_account.get(done.account) == done.customer
        and directory.contacts.get(done.customer) == Contact { name: done.name, email: done.email }
    }

    invariant every account, customer in directory.customer_by_account {
      any done in rows[..at] { done.account == account and done.customer == customer }
    }

    invariant every customer, contact in directory.contacts {
      any done in rows[..at] {
        done.customer == customer and done.name == contact.name and done.email == contact.email
      }
    }

    if directory.customer_by_account.get_or_insert(row.account, row.customer) != row.customer {
      fail Contradiction.two_owners(row.account)
    }

    contact = Contact { name: row.name, email: row.email }
    if directory.contacts.get_or_insert(row.customer, contact) != contact {
      fail Contradiction.two_contacts(row.customer)
    }
  }

  directory
}

pub fn Directory.owner(self, account: Id) -> Owner {
  if @customer_by_account.get(account) is some(id) { :customer(id) } else { :unlisted(account) }
}

pub fn Directory.contact(self, owner: Owner) -> Contact? {
  claim if owner is :unlisted(_) { result is none }

  match owner {
    :customer(id) => @contacts.get(id)
    :unlisted(_) => none
  }
}

// Returns none if the address is blank, or isn't one that mail can be sent to.
pub fn Contact.mailbox(self) -> smtp.Mailbox? {
  claim (result is none) == (smtp.Address.parse(@email) is none)
  claim if result is some(mailbox) { mailbox.name == @name and mailbox.address.as_str() == @email }

  smtp.Mailbox { name: @name, address: try smtp.Address.parse(@email) }
}
