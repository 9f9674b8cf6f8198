// Keeps the ledger on disk: a folder for each day, with a JSON file for each notice's record, one
// for the notices of the day's latest `send`, and a marker for each file of returns that was run.
import codec
import io
import json { Json }
import sha256
import time
import ./customers { Owner }
import ./ledger { Record, Records }
import ./notices { Notice }
import ./returns { Check, in_standard_order }

// While one of these or a DayFolder exists, no other run can use the records.
pub type Folder { pub readonly root: Path, lock: io.File }

// The one day that a run may write in.
pub type DayFolder { pub readonly all_days: Folder, pub readonly day: time.Date }

pub type Unusable = missing | not_records(folder: Text) | busy | damaged(file: Text, why: Text)

pub Unusable is Shown {
  fn text(self) -> Text {
    match self {
      :missing =>
        "the records folder doesn't exist. Check its name, or make it if this is the first run"
      :not_records(folder) => "the folder {folder} isn't the records, and isn't empty. Check "
        + "--records, or make an empty folder if this is the first run"
      :busy => "another run is using the records. Try again when it has finished"
      :damaged(file, why) => "the record {file} is damaged: {why}"
    }
  }
}

// This never makes `root`, or a slip in its name would send every notice again.
pub fn lock(root: Path) -> Folder {
  claim if succeeds { result.root == root and io.File.lock returned _ }
  claim never uses files except [files.read, io.open_to_write, io.File.lock]

  // Nothing is written in a folder that's refused. Every other write needs the result.
  claim before io.open_to_write(_, _, _) { can_be_records(root) returned true }
  claim if fails Unusable.not_records(_) { io.open_to_write never called }

  if not io.exists(root) { fail Unusable.missing }
  if not can_be_records(root) { fail Unusable.not_records(root.display()) }

  // A lock on the folder itself might not keep out other machines that share it.
  file = io.open_to_write(path_in(root, lock_name))
  file.lock(wait: 0s) catch io.Error { reason: :busy, .. } { fail Unusable.busy }
  Folder { root, lock: file }
}

const lock_name = "lock"

// Whether the folder is empty, or has been used as the records. Those may have stray files too.
fn can_be_records(root: Path) -> Bool {
  claim never uses files except [files.read]

  names = io.list_names(root)
  days = names.filter(name => time.Date.read(name) is not none)
  if not has_lock(root) {
    // Someone may have deleted the lock, and other folders are named by dates too.
    return names.is_empty() or days.any(day => is_days_folder(path_in(root, day)))
  }

  // An earlier release left a lock in any folder that it was given, such as a day's or the one
  // above the records.
  not names.any(is_marker_name)
    and (not days.is_empty() or not names.any(name => has_lock(path_in(root, name))))
}

fn has_lock(folder: Path) -> Bool {
  found = io.stat(path_in(folder, lock_name)) catch io.Error { reason: :denied, .. } { none }
  found is some(file) and file.kind is :file and file.size == 0
}

fn is_days_folder(path: Path) -> Bool {
  io.stat(path)?.kind is some(:folder) and io.list_names(path).any(is_marker_name)
}

// The day's folder is made only when there's something to save, so a refusal leaves none.
pub fn Folder.into_day(take self, day: time.Date) -> DayFolder {
  claim result.day == day and result.all_days.root == @root

  DayFolder { all_days: self, day }
}

fn DayFolder.path(self) -> Path { day_path(@all_days.root, @day) }

fn day_path(root: Path, day: time.Date) -> Path { "{root}/{day}" }

// Names a notice's record, and is also the start of its Message-ID. It's a hash because a
// customer's id may have characters that neither allows.
pub fn notice_id(day: time.Date, customer: Str) -> Text { short_hash("{day} {customer}") }

fn short_hash(text: Str) -> Text { codec.hex(sha256.sha256(text)[..16]) }

// Every day that has a folder, earliest first.
pub fn Folder.days(self) -> List<time.Date> {
  claim if succeeds {
    any io.list_names(folder) returned names {
      folder == @root and every name in names {
        if time.Date.read(name) is some(day) { result.has(day) }
      }
    }
  }

  io.list_names(@root).filter_map(name => time.Date.read(name)).sorted()
}

// Reads a day's records without making its folder.
pub fn Folder.load(self, day: time.Date) -> List<Record> {
  claim if succeeds {
    (io.exists(day_path(@root, day)) returned false and result.is_empty())
      or (io.sync(day_path(@root, day)) returned _
        and were_all_read(day_path(@root, day), day, result))
  }

  path = day_path(@root, day)
  if not io.exists(path) { return [] }

  // A run that was killed may have left a record that a power cut would undo. This run could list
  // that notice as never to be sent again, and a later one would send it.
  io.sync(path)
  @read_records(day)
}

// A record that can't be read stops the run, since its notice may have been sent. Unlike `load`,
// this needs the day to have a folder, and doesn't wait for the disk to sync it.
pub fn Folder.read_records(self, day: time.Date) -> List<Record> {
  claim if succeeds { were_all_read(day_path(@root, day), day, result) }

  folder = day_path(@root, day)
  names = io.list_names(folder)
  var records = List<Record>()
  for at, name in names {
    invariant every done in names[..at] {
      not is_record_name(done) or any record in records { file_name(day, record.owner()) == done }
    }

    if is_record_name(name) { records.push(read_record(folder, day, name)) }
  }

  records
}

// No record's file is passed over, and each record is what its own file holds.
spec fn were_all_read(folder: Path, day: time.Date, records: [Record]) -> Bool {
  (any io.list_names(listed) returned names {
    listed == folder and every name in names {
      not is_record_name(name) or any record in records { file_name(day, record.owner()) == name }
    }
  }) and every record in records { was_read(folder, day, record) }
}

spec fn was_read(folder: Path, day: time.Date, record: Record) -> Bool {
  any io.read(path, _) returned contents {
    path == path_in(folder, file_name(day, record.owner()))
      and json.decode_saved<Record>(contents) returns read
      and read == record
  }
}

fn read_record(folder: Path, day: time.Date, name: Str) -> Record {
  claim if succeeds {
    file_name(day, result.owner()) == name and was_read(folder, day, result)
  }

  file = "{day}/{name}"
  contents = io.read(path_in(folder, name))
  record = json.decode_saved<Record>(contents) catch e { fail Unusable.damaged(file, "{e}") }
  if name != file_name(day, record.owner()) {
    fail Unusable.damaged(file, "it isn't under its own name")
  }

  record
}

// A save that was cut off leaves a hidden file.
fn is_record_name(name: Str) -> Bool { name.ends_with(".json") and not name.starts_with(".") }

pub fn file_name(day: time.Date, owner: Owner) -> Text {
  claim is_record_name(result)  // So `load` finds whatever `save` writes.

  match owner {
    :customer(id) => "{notice_id(day, id)}.json"
    :unlisted(account) => "account-{notice_id(day, account)}.json"
  }
}

fn path_in(folder: Path, name: Str) -> Path { "{folder}/{name}" }

pub DayFolder is Records {
  fn save(self, record: Record) -> Records.save {
    // This record is saved durably, in the file that `load` takes for this notice's.
    claim if result is :saved { io.save returned _ }
    claim before io.save(path, _, durable) {
      durable and path == path_in(@path(), file_name(@day, record.owner()))
    }

    claim before io.save(_, contents, _) { json.means_as_saved(contents, record) }

    io.save(path_in(@path(), file_name(@day, record.owner())), "{json.encode(record)}\n") catch e {
      return :failed(e.unquoted())
    }

    :saved
  }
}

data SavedNotices { notices: List<Notice> }

SavedNotices is Json { is_saved = true }

pub const notices_name = "notices"

claim not is_record_name(notices_name)

// Replaces the day's saved notices.
pub fn DayFolder.save_notices(self, notices: [Notice]) {
  // They're saved durably, in the file that `load_notices` reads, and no record changes.
  claim never uses files except [io.make_folders, io.save]
  claim if succeeds { io.save returned _ }
  claim before io.save(path, contents, durable) {
    durable
      and path == path_in(@path(), notices_name)
      and json.means_as_saved(contents, SavedNotices { notices })
  }

  io.make_folders(@path())
  io.save(path_in(@path(), notices_name), "{json.encode(SavedNotices { notices })}\n")
}

// Returns none for a day that was never run, or was last run by a release that saved no notices.
pub fn Folder.load_notices(self, day: time.Date) -> List<Notice>? {
  claim if succeeds and result is some(notices) {
    notices.all_distinct(notice => notice.owner) and any io.read(path, _) returned contents {
      path == path_in(day_path(@root, day), notices_name)
        and json.decode_saved<SavedNotices>(contents) returns saved
        and saved.notices == notices
    }
  }

  claim if succeeds and result is none {
    any io.read(path, _) failed error {
      path == path_in(day_path(@root, day), notices_name) and error.reason is :missing
    }
  }

  // A rerun may replace damaged notices, so no others are called that.
  claim if fails Unusable.damaged(_, _) {
    any io.read(path, _) returned contents {
      path == path_in(day_path(@root, day), notices_name)
        and if json.decode_saved<SavedNotices>(contents) returns saved {
          not saved.notices.all_distinct(notice => notice.owner)
        }
    }
  }

  file = "{day}/{notices_name}"
  contents = io.read(
    path_in(day_path(@root, day), notices_name)
  ) catch io.Error { reason: :missing, .. } {
    return none
  }

  saved = json.decode_saved<SavedNotices>(contents) catch e { fail Unusable.damaged(file, "{e}") }
  if Set.of(saved.notices.map(notice => notice.owner)).size != saved.notices.size {
    fail Unusable.damaged(file, "it has two notices for one customer or account")
  }

  saved.notices
}

// An empty file in a day's folder, whose name says that these very returns were run under that day.
pub type Marker { name: Text }
  claim not is_record_name(@name)

pub fn Marker.of(checks: [Check]) -> Marker {
  Marker { name: "returns-{short_hash(json.encode(in_standard_order(checks)))}" }
}

fn is_marker_name(name: Str) -> Bool {
  name.strip_prefix("returns-") is some(hash) and codec.from_hex(hash)?.size == 16
}

pub fn Folder.has_marker(self, day: time.Date, marker: Marker) -> Bool {
  claim if succeeds {
    io.exists(path_in(day_path(@root, day), marker.name)) returned result
  }

  io.exists(path_in(day_path(@root, day), marker.name))
}

pub fn DayFolder.save_marker(self, marker: Marker) {
  // It changes no record.
  claim never uses files except [io.make_folders, io.save]
  claim before io.save(path, _, _) { path == path_in(@path(), marker.name) }

  io.make_folders(@path())
  io.save(path_in(@path(), marker.name), "")
}
