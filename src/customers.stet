// The file that says whose each account is, and how to reach them.
import csv
import smtp
import ./cells { Id, Line }

// An account that isn't in the file stands for its unknown owner.
pub type Owner = customer(Id) | unlisted(account: Id)

pub data Contact { name: Line, email: Line }

pub type Directory { customer_by_account: Map<Id, Id> = Map(), contacts: Map<Id, Contact> = Map() }

data Row is csv.Csv { account: Id, customer: Id, name: Line, email: Line }

pub type Contradiction = two_owners(account: Id) | two_contacts(customer: Id)

pub Contradiction is Shown {
  fn text(self) -> Text {
    match self {
      :two_owners(account) => "account {account} is listed under two customers"
      :two_contacts(customer) => "customer {customer} has two different names or addresses"
    }
  }
}

pub fn parse(text: Str) -> Directory {
  var directory = Directory {}
  for row in csv.decode<Row>(text, ',', csv.RecordOptions { trim_cells: true }) {
    if directory.customer_by_account.get_or_insert(row.account, row.customer) != row.customer {
      fail Contradiction.two_owners(row.account)
    }

    contact = Contact { name: row.name, email: row.email }
    if directory.contacts.get_or_insert(row.customer, contact) != contact {
      fail Contradiction.two_contacts(row.customer)
    }
  }

  directory
}

pub fn Directory.owner(self, account: Id) -> Owner {
  if @customer_by_account.get(account) is some(id) { :customer(id) } else { :unlisted(account) }
}

pub fn Directory.contact(self, owner: Owner) -> Contact? {
  match owner {
    :customer(id) => @contacts.get(id)
    :unlisted(_) => none
  }
}

// Returns none if the address is blank, or isn't one that mail can be sent to.
pub fn Contact.mailbox(self) -> smtp.Mailbox? {
  smtp.Mailbox { name: @name, address: try smtp.Address.parse(@email) }
}
