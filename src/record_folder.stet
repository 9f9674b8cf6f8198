// Keeps the ledger on disk: a folder for each day, with a JSON file for each notice.
import codec
import io
import json
import sha256
import time
import ./ledger { Record, Records }

// While one of these exists, no other run can use the records.
pub type DayFolder { path: Path, day: time.Date, lock: io.File }

pub type Unusable = missing | busy | damaged(file: Text, why: Text)

pub Unusable is Shown {
  fn text(self) -> Text {
    match self {
      :missing =>
        "the records folder doesn't exist. Check its name, or make it if this is the first run"
      :busy => "another run is using the records. Try again when it has finished"
      :damaged(file, why) => "the record {file} is damaged: {why}"
    }
  }
}

// This never makes `root`, or a slip in its name would send every notice again.
pub fn open(root: Path, day: time.Date) -> DayFolder {
  if not io.exists(root) { fail Unusable.missing }

  // A lock on the folder itself might not keep out other machines that share it.
  lock = io.open_to_write("{root}/lock")
  lock.lock(wait: 0s) catch io.Error { reason: :busy, .. } { fail Unusable.busy }

  path: Path = "{root}/{day}"
  io.make_folders(path)
  DayFolder { path, day, lock }
}

// Names a notice's record, and is also the start of its Message-ID. It's a hash because a
// customer's id may have characters that neither allows.
pub fn notice_id(day: time.Date, customer: Str) -> Text {
  codec.hex(sha256.sha256("{day} {customer}")[..16])
}

// A record that can't be read stops the run, since its notice may have been sent.
pub fn DayFolder.load(self) -> List<Record> {
  io.list_names(@path)
    .filter(name => name.ends_with(".json") and not name.starts_with("."))
    .map(name => {
      file = "{@day}/{name}"
      contents = io.read("{@path}/{name}")
      record = json.decode_saved<Record>(contents) catch e { fail Unusable.damaged(file, "{e}") }
      if name != @file_name(record) { fail Unusable.damaged(file, "it isn't under its own name") }
      record
    })
}

fn DayFolder.file_name(self, record: Record) -> Text { "{notice_id(@day, record.customer)}.json" }

pub DayFolder is Records {
  fn save(self, record: Record) -> Records.save {
    claim if result is :saved { io.save returned _ }

    io.save("{@path}/{@file_name(record)}", "{json.encode(record)}\n") catch e {
      return :failed(e.unquoted())
    }

    :saved
  }
}
