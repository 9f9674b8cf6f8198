// The command line of `notices`, which tells customers about their returned checks.
import cli
import io
import system
import time
import ./cells { Id }
import ./customers
import ./notices { Notice }
import ./returns

// Tells each customer about a day's returned checks.
data Options {
  command: Command,
  day: time.Date,       // the date of the returns file, such as 2027-01-07
  returns: cli.File,    // the day's returned checks, as CSV
  customers: cli.File,  // whose each account is, as CSV
  union_name: Id,       // the credit union's name, which signs the notices
}

type Command =
  | preview  // print the notices, and send nothing

Options is cli.Cli { command as "COMMAND", union_name as "--union NAME" }

// Something that stops the run, in words for the operator.
data Problem { message: Text }

fn parse_file<T: Owned, E: Shown>(file: cli.File, parse: fn(Str) -> T fails E) -> T {
  text = io.read_text(file.path())
  parse(text) catch e { fail Problem { message: "{file.text()}: {e}" } }
}

fn read_notices(options: Options) -> List<Notice> {
  directory = parse_file(options.customers, customers.parse)
  parse_file(options.returns, text => notices.group(returns.parse(text), directory))
}

fn preview(options: Options) -> u8 {
  for notice in read_notices(options) {
    Console.print("----- {notice.addressee()}\n{notice.text(options.day, options.union_name)}")
  }

  0
}

fn run(options: Options) -> u8 {
  match options.command {
    :preview => preview(options)
  }
}

fn main() -> u8 {
  options = cli.read<Options>("notices") catch e { return cli.report(e) }
  run(options) catch e {
    message = match e {
      Problem(problem) => problem.message
      io.Error(error) => Text(error.unquoted())
    }

    io.report(2, "notices: {system.unquoted_line(message)}")
  }
}
