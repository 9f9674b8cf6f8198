// What the tests in this folder share. Each of them runs the real main on a simulated machine.
import json
import random
import server/scenarios {
  Checkpoint, CommandResult, OutgoingCall, mail_relay_address, run_command, set_peer, write_file,
}
import ../ledger
import ../main
import ./scripted_relay { Fate, Mailroom, relay_options }

// The input files

// Notices go in the order of the returns, so this file is in another. Cy's id comes before Bo's as
// text. Bo's first account is the one in the oldest records.
pub const customers_csv = """
  account,customer,name,email
  90009999,C9,Dee Fox,dee@example.com
  30003333,C10,Cy Park,cy@example.com
  20001111,C2,Bo Díaz,bo@example.com
  20002222,C2,Bo Díaz,bo@example.com
  10001111,C1,Ann Lee,ann@example.com
  10002222,C1,Ann Lee,ann@example.com

  """

pub const no_address_for_bo = customers_csv.replace("bo@example.com", "")

pub const anns_row = "10001111,501,1200.00,A,25.00"
pub const anns_other_row = "10002222,9,45.00,C,12.50"
pub const bos_row = "20002222,77,80.10,D,15.00"
pub const bos_other_row = "20002222,78,19.90,A,25.00"
pub const cys_row = "30003333,9,40.00,A,25.00"
pub const dees_row = "90009999,300,75.00,A,25.00"
pub const unlisted_row = "40004444,12,5.00,D,10.00"

pub fn returns_of(rows: [Text]) -> Text {
  "account,check,amount,reason,fee\n{rows.map(row => "{row}\n").join("")}"
}

// Each test starts with these returns.
pub const returns_csv = returns_of([anns_row, bos_row, anns_other_row])

pub fn write_returns(rows: [Text]) { write_file("returns.csv", returns_of(rows)) }

// The records

// A notice's id is a hash of its day and its owner. Ann's and Bo's are the 7th's, unless the name
// says otherwise, and Dee's is the 6th's.
pub const anns_notice_id = "d3d0b75c0ae546a27ab04f7a08643e28"
pub const dees_notice_id = "345a79bb7588408d48237d5c497c0c21"
pub const anns_file = "records/2027-01-07/{anns_notice_id}.json"
pub const bos_file = "records/2027-01-07/9f20eb05ddb7ceaae6f846148d325ed4.json"
pub const dees_file = "records/2027-01-06/{dees_notice_id}.json"
pub const anns_file_on_the_6th = "records/2027-01-06/042179e9f5726cc4bff74eafb5196c7f.json"
pub const bos_file_on_the_6th = "records/2027-01-06/b4d6ebc025cb346e26b14d839fadf6ca.json"

pub fn record_in(file: Str) -> ledger.Record? {
  json.decode_saved<ledger.Record>(try scenarios.read_file(file))
}

pub fn anns_record() -> ledger.Record { record_in(anns_file) else panic("Ann has a record") }

// The machine

// `beside` is a service that runs in the background.
pub fn in_back_office(beside: concurrent fn() = no_service, scene: fn()) {
  scenarios.run(
    main.main,
    autostart: false,
    files: [("returns.csv", returns_csv), ("customers.csv", customers_csv), ("records/lock", "")],
    beside: beside,
    scene,
  )
}

pub fn no_service() {}

pub fn with_scripted_relay(scene: fn()) { in_back_office(beside: scripted_relay.serve, scene) }

pub type RelayMood = willing | down | deferring | dropping

pub fn set_relay(mood: RelayMood) {
  set_peer(
    "relay",
    match mood {
      :willing => :ok
      :down => :down
      :deferring => :status(451)
      :dropping => :drop
    },
    optional: true,
  )
}

// Every body that has reached the relay for this address, whether or not it was acknowledged.
pub fn mail_to(address: Str) -> List<OutgoingCall> {
  Checkpoint {}.outgoing_calls("MAIL {address}")
}

pub fn mail_counts() -> (Int, Int) {
  (mail_to("ann@example.com").size, mail_to("bo@example.com").size)
}

pub fn fates_of(address: Str) -> List<Fate> {
  Mailroom.arrivals_for(address).map(arrival => arrival.fate)
}

// The commands

pub fn date_of(day: Int) -> Text { "2027-01-{day.zero_pad(2)}" }

pub const inputs = "--returns returns.csv --customers customers.csv --union 'Elm Credit Union'"

pub fn run_preview() -> CommandResult { run_command("preview --day 2027-01-07 {inputs}") }

pub fn send_command(day: Str = "2027-01-07") -> Text {
  relay = mail_relay_address("relay")
  "send --day {day} {inputs} --from office@union.example --relay {relay} --records records"
}

pub fn run_send() -> CommandResult { run_command(send_command()) }

pub fn send_with_relay_down(day: Str, flags: Str = "") -> CommandResult {
  command = "{send_command(day)} {flags}"
  set_peer("relay", :down, optional: true)
  run_command(command)
}

pub fn send_to_scripted_relay(
  sender: Str = "office@union.example",
  flags: Str = "",
) -> CommandResult {
  run_command(
    "send --day 2027-01-07 {inputs} --from {sender} {relay_options} --records records {flags}"
  )
}

pub fn run_open() -> CommandResult { run_command("open --records records") }

pub fn run_settle(
  whose: Str,
  finding: Str,
  day: Str = "2027-01-07",
  by: Str = "Jo",
) -> CommandResult {
  run_command("settle --day {day} {whose} --as {finding} --by {by} --records records")
}

pub fn run_undo(
  whose: Str,
  finding: Str,
  day: Str = "2027-01-07",
  by: Str = "Al",
) -> CommandResult {
  run_command("settle --day {day} {whose} --undo {finding} --by {by} --records records")
}

pub fn post_command(day: Str = "2027-01-07") -> Text {
  "post --day {day} --union 'Elm Credit Union' --records records"
}

pub fn run_post(flags: Str = "", day: Str = "2027-01-07") -> CommandResult {
  run_command("{post_command(day)} {flags}")
}

// Runs a command that has to be refused, and checks that it has sent and changed nothing.
pub fn run_refused(command: Str) -> CommandResult {
  disk = whole_disk()
  start = scenarios.checkpoint()
  result = run_command(command)
  expect result.exit_code == 2 and result.stdout.is_empty()
  expect whole_disk() == disk and start.outgoing_calls("MAIL").is_empty()
  result
}

// Every file and folder that the machine has.
fn whole_disk() -> (Map<Text, List<u8>>, Map<Text, Bool>) {
  scenarios.main_host().edit_disk(disk => (disk.files, disk.folders))
}

// Their answers

pub const notice_to_ann = """
  Dear Ann Lee,

  The following 2 checks were returned unpaid, as reported to us on 2027-01-07.

  Check 501 for $1,200.00, account ending in 1111
    There was not enough money in the account. Fee: $25.00

  Check 9 for $45.00, account ending in 2222
    Payment was stopped. Fee: $12.50

  Total fees: $37.50

  If you have any questions, please contact us.

  Elm Credit Union

  """

pub fn all_sent(now: Int, earlier: Int) -> CommandResult {
  counts = "{now} sent now, {earlier} sent earlier"
  CommandResult { stdout: "Notices for 2027-01-07: {counts}.\n\nNothing left to send.\n" }
}

pub fn nothing_open() -> CommandResult { CommandResult { stdout: "Nothing is open.\n" } }

pub fn one_open(entry: Str) -> CommandResult {
  CommandResult { exit_code: 1, stdout: "{entry}\n\n1 notice open.\n" }
}

pub fn recorded(addressee: Str, finding: Str, day: Str = "2027-01-07") -> CommandResult {
  CommandResult { stdout: "{day} {addressee}: recorded as {finding}.\n" }
}

pub fn taken_back(addressee: Str, finding: Str, day: Str = "2027-01-07") -> CommandResult {
  CommandResult { stdout: "{day} {addressee}: {finding} is taken back.\n" }
}

pub fn no_letters() -> CommandResult { CommandResult { stdout: "No letters to post.\n" } }

pub fn stopped_by(message: Str) -> CommandResult {
  CommandResult { exit_code: 2, stderr: "notices: {message}\n" }
}

pub fn refused_for_dropping(whose: Str) -> CommandResult {
  stopped_by(
    "these returns lack a check that's in {whose}'s saved notice for this day. Check --day, or "
      + "add --drop-checks to take it out of the day's notices"
  )
}

pub fn refused_as_repeat_of(day: Str) -> CommandResult {
  stopped_by(
    "these returns were already run as {day}. Use that --day, or add "
      + "--returned-again if the very same checks have come back"
  )
}

pub fn refused_as_sharing(day: Str, shared: Int, rows: Int) -> CommandResult {
  stopped_by(
    "this file shares checks with the notices of {day} ({shared} of its {rows}). If it's a new file "
      + "and they have come back, add --returned-again. If it's that day's file, corrected, use "
      + "that --day"
  )
}

// How several tests begin

// Leaves Ann's notice sent, and Bo listed without an address.
pub fn send_to_ann_only() {
  write_file("customers.csv", no_address_for_bo)
  expect run_send().exit_code == 0 and mail_counts() == (1, 0)
  write_file("customers.csv", customers_csv)
}

// Runs the 7th's file as the 6th's, and nothing goes.
pub fn try_wrong_day_with_relay_down() {
  command = send_command("2027-01-06")
  set_peer("relay", :down)
  expect run_command(command).exit_code == 1
  set_peer("relay", :ok)
}

// The 6th has been run with the relay down, so Ann's and Bo's notices are open.
pub fn with_two_open(scene: fn()) {
  in_back_office(() => {
    write_file("customers.csv", no_address_for_bo)
    write_returns([anns_row, bos_row])
    expect send_with_relay_down("2027-01-06").exit_code == 1
    scene()
  })
}

// Random choices

pub fn pick<T: Copy + Owned>(edit rng: random.Rng, choices: [T]) -> T {
  choices[rng.below(choices.size)]
}
