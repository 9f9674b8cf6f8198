// Records as earlier releases wrote them, and the scenes that start from those. They're literal, so
// that a change to what the program writes can't change them too.
import server/scenarios { CommandResult, run_command, write_file }
import ./back_office {
  anns_file, anns_notice_id, anns_row, bos_file, bos_other_row, bos_row, cys_row, dees_file,
  dees_row, in_back_office, no_address_for_bo, returns_of, send_command, send_with_relay_down,
  unlisted_row, write_returns,
}
import ./scripted_relay { Fate }

// These rows, and the records below, are as they were when an earlier release ran.
pub const old_returns =
  "account,check,amount,reason,fee\n10001111,501,1200.00,A,25.00\n" + "20001111,77,80.10,D,15.00\n"

pub const old_marker = "returns-78b249cfa16efc78a9e0a1d679977bc1"

pub const old_record_of_ann = `{"customer":"C1","address":"ann@example.com","checks":[{"account":`
  + `"10001111","number":"501","amount":1200.00,"reason":"A","fee":25.00}],"state":"sent",`
  + `"detail":"","at":"2027-01-07T08:00:00.123456Z"}`

pub const old_record_of_ann_in_doubt = old_record_of_ann.replace(
  `"sent","detail":""`,
  `"uncertain","detail":"the relay dropped the connection"`,
)

pub const old_record_of_bo = `{"customer":"C2","address":"bo@example.com","checks":[{"account":`
  + `"20001111","number":"77","amount":80.10,"reason":"D","fee":15.00}],"state":"sent",`
  + `"detail":"","at":"2027-01-07T08:00:00.123456Z"}`

pub fn with_old_records(records: [(Text, Text)], scene: fn()) {
  in_back_office(() => {
    write_file("returns.csv", old_returns)
    for (file, contents) in records { write_file(file, contents) }
    scene()
  })
}

pub const record_of_dee = `{"customer":"C9","address":"dee@example.com","checks":[{"account":`
  + `"90009999","number":"300","amount":75.00,"reason":"A","fee":25.00}],"state":"uncertain",`
  + `"detail":"the relay dropped the connection","at":"2027-01-06T08:00:00.123456Z"}`

pub const mixed_returns = returns_of([anns_row, unlisted_row, bos_row, bos_other_row, cys_row])

// The 7th has a notice of each standing. The 6th has one in doubt, and no saved notices.
pub fn with_each_standing(scene: fn()) {
  in_back_office(() => {
    write_file("returns.csv", mixed_returns)
    write_file("customers.csv", no_address_for_bo)
    write_file(dees_file, record_of_dee)
    write_file("records/2027-01-06/returns-07199d0eaf0549d4cef37adc35a9182b", "")
    write_file("records/2027-01-07/returns-1d3739da5d03ece6b466f8b756f234e2", "")
    write_file(anns_file, old_record_of_ann_in_doubt)
    expect send_with_relay_down("2027-01-07") == CommandResult {
      exit_code: 1,
      stdout: """
        Notices for 2027-01-07: 0 sent now, 0 sent earlier.

        Fate unknown, for a person to check. These won't be sent again:
          Customer C1, Ann Lee: the relay dropped the connection
            To ann@example.com at 2027-01-07T08:00:00.123456Z, message {anns_notice_id}
            Account 10001111, check 501, $1,200.00, fee $25.00: There was not enough money in the account

        Customers without an address:
          Account 40004444: it isn't in the customers file
            Account 40004444, check 12, $5.00, fee $10.00: The account is closed
          Customer C2, Bo Díaz: no address is on file
            Account 20002222, check 77, $80.10, fee $15.00: The account is closed
            Account 20002222, check 78, $19.90, fee $25.00: There was not enough money in the account

        Not sent yet:
          Customer C10, Cy Park: couldn't connect to the relay: connection refused

        1 notice left to send. Run the command again.

        """,
    }

    scene()
  })
}

// These are the letters that can be posted for that 7th.
pub const letter_to_ann = """
  ----- Customer C1, Ann Lee
  Dear Ann Lee,

  The following check was returned unpaid, as reported to us on 2027-01-07.

  Check 501 for $1,200.00, account ending in 1111
    There was not enough money in the account. Fee: $25.00

  Total fees: $25.00

  If you have any questions, please contact us.

  Elm Credit Union


  """

pub const letter_to_bo = """
  ----- Customer C2, Bo Díaz
  Dear Bo Díaz,

  The following 2 checks were returned unpaid, as reported to us on 2027-01-07.

  Check 77 for $80.10, account ending in 2222
    The account is closed. Fee: $15.00

  Check 78 for $19.90, account ending in 2222
    There was not enough money in the account. Fee: $25.00

  Total fees: $40.00

  If you have any questions, please contact us.

  Elm Credit Union


  """

pub fn both_letters() -> CommandResult {
  CommandResult { stdout: "{letter_to_ann}\u{c}\n{letter_to_bo}" }
}

// This is how the release before --undo left a record that it had settled.
fn old_settled(record: Str, finding: Str, day: Str = "2027-01-07") -> Text {
  at = "\"at\":\"{day}T08:00:00.123456Z\""
  signed = "\{\"finding\":\"{finding}\",\"by\":\"Back office\",{at}}"
  "\{{record},\"state\":\"{finding}\",{at},\"findings\":[{signed}]}\n"
}

const cys_file = "records/2027-01-07/9357c1aaab9d15fe95c5c9640a4d64fe.json"
const unlisted_file = "records/2027-01-07/account-2258c2072afd7e6c4efc3f1322b26dd9.json"

// The 7th's notices are all closed, and the 6th's is lost.
pub fn with_old_findings(scene: fn()) {
  dropped = `,"detail":"the relay dropped the connection"`
  with_each_standing(() => {
    write_returns([dees_row])
    expect run_command(send_command("2027-01-06")).exit_code == 0
    write_file("returns.csv", mixed_returns)

    dee = `"customer":"C9","address":"dee@example.com","checks":[{"account":"90009999",`
      + `"number":"300","amount":75.00,"reason":"A","fee":25.00}]`
    write_file(dees_file, old_settled(dee + dropped, "lost", "2027-01-06"))

    ann = `"customer":"C1","address":"ann@example.com","checks":[{"account":"10001111",`
      + `"number":"501","amount":1200.00,"reason":"A","fee":25.00}]`
    bo = `"customer":"C2","address":"","checks":[{"account":"20002222","number":"77",`
      + `"amount":80.10,"reason":"D","fee":15.00},{"account":"20002222","number":"78",`
      + `"amount":19.90,"reason":"A","fee":25.00}]`
    cy = `"customer":"C10","address":"","checks":[{"account":"30003333","number":"9",`
      + `"amount":40.00,"reason":"A","fee":25.00}]`
    unlisted = `"customer":"40004444","is_unlisted":true,"address":"","checks":[{"account":`
      + `"40004444","number":"12","amount":5.00,"reason":"D","fee":10.00}]`
    write_file(anns_file, old_settled(ann + dropped, "arrived"))
    write_file(bos_file, old_settled(bo, "handled"))
    write_file(cys_file, old_settled(cy, "handled"))
    write_file(unlisted_file, old_settled(unlisted, "handled"))

    scene()
  })
}

pub const old_saved_notices = `{"notices":[{"owner":{"customer":"C1"},"contact":{"name":"Ann Lee",`
  + `"email":"ann@example.com"},"checks":[{"account":"10001111","number":"501","amount":1200.00,`
  + `"reason":"A","fee":25.00}],"total_fees":25.00},{"owner":{"customer":"C2"},"contact":{"name":`
  + `"Bo Díaz","email":""},"checks":[{"account":"20002222","number":"77","amount":80.10,`
  + `"reason":"D","fee":15.00}],"total_fees":15.00}]}`

const old_posted_record_of_ann = `{"customer":"C1","address":"ann@example.com","checks":[{`
  + `"account":"10001111","number":"501","amount":1200.00,"reason":"A","fee":25.00}],"state":`
  + `"posted","detail":"the relay dropped the connection","at":"2027-01-07T08:00:00.123456Z",`
  + `"findings":[{"finding":"lost","by":"Back office","at":"2027-01-07T08:00:00.123456Z"}]}`

const old_posted_record_of_bo = `{"customer":"C2","address":"","checks":[{"account":"20002222",`
  + `"number":"77","amount":80.10,"reason":"D","fee":15.00}],"state":"posted",`
  + `"at":"2027-01-07T08:00:00.123456Z"}`

// Both of the 7th's notices have been posted: Ann's email was lost, and Bo has no address.
pub fn with_old_letters(scene: fn()) {
  in_back_office(() => {
    write_file("customers.csv", no_address_for_bo)
    write_returns([anns_row, bos_row])
    write_file("records/2027-01-07/notices", old_saved_notices)
    write_file("records/2027-01-07/returns-21a0211d2fa33d1693b9ada4fc04eebc", "")
    write_file(anns_file, old_posted_record_of_ann)
    write_file(bos_file, old_posted_record_of_bo)
    scene()
  })
}
