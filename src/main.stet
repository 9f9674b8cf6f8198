// The command line of `notices`, which tells customers about their returned checks.
import cli
import io
import system
import ./returns

// Tells each customer about a day's returned checks.
type Command =
  | preview(returns: cli.File)  // print the returned checks

Command is cli.Cli

// Something that stops the run, in words for the operator.
data Problem { message: Text }

fn read_returns(file: cli.File) -> List<returns.Check> {
  text = io.read_text(file.path())
  returns.parse(text) catch e { fail Problem { message: "{file.text()}: {e}" } }
}

fn run(command: Command) -> u8 {
  match command {
    :preview(file) => for check in read_returns(file) { Console.print(check.describe()) }
  }

  0
}

fn main() -> u8 {
  command = cli.read<Command>("notices") catch e { return cli.report(e) }
  run(command) catch e {
    message = match e {
      Problem(problem) => problem.message
      io.Error(error) => Text(error.unquoted())
    }

    io.report(2, "notices: {system.unquoted_line(message)}")
  }
}
