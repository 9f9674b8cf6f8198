// What has become of each notice of one day. Every change is saved before it counts.
import json { Json }
import ./cells { Id, Name }
import ./customers { Owner }
import ./returns { Check }

pub table State   | may_have_gone: Bool {
  // The body was about to be sent. A later run that finds this can't tell whether it was.
  started         | true
  sent            | true
  uncertain       | true
  released        | false
  address_refused | false
  posted          | true

  // These are a person's findings.
  arrived         | true
  lost            | true
  handled         | true
}

claim every state: State {
  state.may_have_gone
    == (state is :started | :sent | :uncertain | :posted | :arrived | :lost | :handled)
}

pub table Finding | state: State {
  arrived         | :arrived
  lost            | :lost
  handled         | :handled
}

pub data SignedFinding { finding: Finding, by: Id, at: Moment }

// A finding that no longer counts, with who took it back and when.
pub data TakenBack { signed: SignedFinding, by: Id, at: Moment }

pub data Record {
  id: Id,  // The customer's id, or the number of an account that's unlisted.
  is_unlisted: Bool = false,
  address: Text,
  checks: List<Check>,
  state: State,
  detail: Text = "",  // What went wrong, if anything did.
  at: Moment,
  findings: List<SignedFinding> = [],  // Those that still count. The latest is last.
  taken_back: List<TakenBack> = [],
}

pub Record is Json {
  is_saved = true
  omits_defaults = true
  id as "customer"
}

pub fn Record.owner(self) -> Owner {
  if @is_unlisted { :unlisted(@id) } else { :customer(@id) }
}

// The next record has every finding that this one has, and all that it says about taking any back.
spec fn keeps_findings(had: Record, next: Record) -> Bool {
  (every signed in had.findings {
    next.findings.has(signed) or any back in next.taken_back { back.signed == signed }
  }) and every back in had.taken_back { next.taken_back.has(back) }
}

pub port Records {
  // Replaces the notice's record. After `saved`, the new one survives a power cut.
  save(record: Record) keeps within forever -> saved | failed(Text)
}

pub data NotSaved { owner: Owner, state: State, why: Text }

pub NotSaved is Shown {
  fn text(self) -> Text {
    "couldn't record the notice to {@owner.in_words()} as {@state.name}: {@why}"
  }
}

pub type Ledger { pub readonly records: Map<Owner, Record> }
  claim every owner, record in @records { record.owner() == owner }

pub fn Ledger.new(records: [Record]) -> Ledger {
  // No record is lost, and none is made up.
  claim every record in records { result.records.get(record.owner()) == record }
  claim every _, record in result.records { records.has(record) }

  by_owner = Map.of(records, record => (record.owner(), record))
  if by_owner.size != records.size { panic("a notice's record has only one file") }
  Ledger { records: by_owner }
}

pub fn Ledger.may_have_gone(self, owner: Owner) -> Bool {
  claim result == (@records.get(owner)?.state is not none | some(:released | :address_refused))

  @records.get(owner) is some(record) and record.state.may_have_gone
}

// Lets this run try the addresses that were refused before.
pub fn Ledger.forget_refusals(edit self) {
  claim every owner: Owner { @may_have_gone(owner) == (old self).may_have_gone(owner) }

  // The refusals go, and every other record stays as it was.
  claim every owner: Owner {
    @records.get(owner) == (old @records).get(owner).map(had => without_refusal(had))
  }

  for _, edit record in @records {
    if record.state is :address_refused { record.state = :released }
  }
}

// The rest of the record stays, since it may have findings.
pub spec fn without_refusal(record: Record) -> Record {
  if record.state is :address_refused { Record { ..record, state: :released } } else { record }
}

// A notice that's recorded as started, and still has to be recorded as having ended.
pub unique type Started { pub readonly record: Record } must finish

pub type Ending = sent | released(why: Text) | uncertain(why: Text)

pub fn Ledger.start(edit self, customer: Id, address: Str, checks: [Check]) -> Started {
  proved require not @may_have_gone(:customer(customer))

  at = Clock.now()
  next = @next_record(:customer(customer), checks, :started, at)
  record = Record { ..next, address, detail: "", at }
  @save(record)
  Started { record }
}

pub fn Ledger.finish(edit self, take started: Started, ending: Ending) {
  proved require @records.get(started.record.owner()) == started.record

  Started { record } = take started
  at = Clock.now()
  @save(match ending {
    :sent => Record { ..record, state: :sent, at }
    :released(detail) => Record { ..record, state: :released, detail, at }
    :uncertain(detail) => Record { ..record, state: :uncertain, detail, at }
  })
}

pub fn Ledger.record_refused_address(
  edit self,
  customer: Id,
  address: Str,
  checks: [Check],
  why: Str,
) {
  proved require not @may_have_gone(:customer(customer))

  at = Clock.now()
  next = @next_record(:customer(customer), checks, :address_refused, at)
  @save(Record { ..next, address, detail: why, at })
}

pub fn Ledger.latest_finding(self, owner: Owner) -> Finding? {
  @records.get(owner)?.findings.last()?.finding
}

pub fn Ledger.can_go_by_hand(self, owner: Owner) -> Bool {
  not @may_have_gone(owner) or @records.get(owner)?.state is some(:lost)
}

pub fn Ledger.can_take(self, owner: Owner, finding: Finding) -> Bool {
  match finding {
    :arrived | :lost => @records.get(owner)?.state is some(:started | :uncertain)
    :handled => @can_go_by_hand(owner)
  }
}

pub fn Ledger.record_finding(edit self, owner: Owner, checks: [Check], finding: Finding, by: Name) {
  proved require @can_take(owner, finding)

  signed = SignedFinding { finding, by, at: Clock.now() }
  record = @next_record(owner, checks, finding.state, signed.at)
  @save(Record { ..record, findings: record.findings + [signed] })
}

// `lost` has to stay once its letter is posted, or recording it afresh would post a second one.
pub fn Ledger.can_take_back(self, owner: Owner, finding: Finding) -> Bool {
  @latest_finding(owner) == finding and @records.get(owner)?.state == finding.state
}

pub fn Ledger.take_back(edit self, owner: Owner, finding: Finding, by: Name) {
  proved require @can_take_back(owner, finding)

  var record = copy @records.get(owner) else panic("only a record has findings")
  signed = record.findings.pop() else panic("it has a latest finding")
  record.taken_back.push(TakenBack { signed, by, at: Clock.now() })
  record.state = match finding {
    // A finding keeps the email's detail, which `started` never has and `uncertain` always does.
    :arrived | :lost => if record.detail.is_empty() { :started } else { :uncertain }

    // The only finding that can come before it is `lost`. Any refusal of the address is forgotten.
    :handled => if record.findings.is_empty() { :released } else { :lost }
  }

  @save(record)
}

pub fn Ledger.record_posted(edit self, owner: Owner, checks: [Check]) {
  proved require @can_go_by_hand(owner)
  claim every other: Owner {
    other == owner or @records.get(other) == (old @records).get(other)
  }

  at = Clock.now()
  @save(Record { ..@next_record(owner, checks, :posted, at), at })
}

// This keeps what's known about an email, and any findings. The checks may have been corrected
// since an email that didn't go.
fn Ledger.next_record(self, owner: Owner, checks: [Check], state: State, now: Moment) -> Record {
  claim result.owner() == owner and result.checks == checks and result.state == state
  claim if @records.get(owner) is some(had) {
    result.findings == had.findings and result.taken_back == had.taken_back
  }

  if @records.get(owner) is some(had) { return Record { ..had, checks, state } }
  Record { id: owner.id(), is_unlisted: owner is :unlisted(_), address: "", checks, state, at: now }
}

fn Ledger.save(edit self, record: Record) {
  // No finding is ever erased.
  proved require if @records.get(record.owner()) is some(had) { keeps_findings(had, record) }

  why: Text = match Records.save(record) {
    :saved => {
      @records[record.owner()] = record
      return
    }
    :failed(reason) => reason
    :timed_out | :canceled | :malformed => "the disk didn't answer"
  }

  fail NotSaved { owner: record.owner(), state: record.state, why }
}
