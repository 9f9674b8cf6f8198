// Makes a day's notices from the two files that the operator names.
import cli
import io
import time
import ./cells { Id }
import ./customers
import ./notices { Notice }
import ./returns

// What a day's notices are written from.
pub data Inputs { day: time.Date, returns: cli.File, customers: cli.File, union_name: Id }

pub data BadFile { file: Text, why: Text }

pub BadFile is Shown {
  fn text(self) -> Text { "{@file}: {@why}" }
}

pub fn read_notices(inputs: Inputs) -> List<Notice> {
  // The notices are grouped from the two files that the operator named.
  claim if succeeds {
    any read_whole_lines(customers_file) returned customers_text {
      any read_whole_lines(returns_file) returned returns_text {
        customers_file.path() == inputs.customers.path()
          and returns_file.path() == inputs.returns.path()
          and customers.parse(customers_text) returns directory
          and returns.parse(returns_text) returns checks
          and notices.group(checks, directory) returns grouped
          and result == grouped
      }
    }
  }

  directory = parse_file(inputs.customers, customers.parse)
  parse_file(inputs.returns, text => notices.group(returns.parse(text), directory))
}

fn parse_file<T: Owned, E: Shown>(file: cli.File, parse: fn(Str) -> T fails E) -> T {
  text = read_whole_lines(file)
  parse(text) catch e { fail BadFile { file: file.text(), why: "{e}" } }
}

// What's left of a fee or an address that was cut short can still be valid.
fn read_whole_lines(file: cli.File) -> Text {
  // The text is all that the file holds, and its last line is finished.
  claim if succeeds {
    result.ends_with("\n") and any io.read(path, _) returned contents {
      path == file.path() and contents == result.bytes
    }
  }

  contents = io.read(file.path())
  if contents.utf8() is some(text) and text.ends_with("\n") { return text }

  // A cut can fall inside a character, and that doesn't mean that the file has another encoding.
  if contents.trim_partial_char().utf8() is none { fail io.error(file.path(), :not_utf8) }
  fail BadFile {
    file: file.text(),
    why: "it doesn't end with a line break, so it may have been cut short. "
      + "If it's whole, add a line break at its end",
  }
}
