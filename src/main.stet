// The command line: it reads the arguments and the input, and prints what the other modules make.
import cli
import io
import system
import ./letters { Letters }

// Attaches batches of Arabic articles to continuing stories.
type Command =
  | normalize(file: cli.File?)  // print a text in the form in which it's compared

Command is cli.Cli

fn read_input(file: cli.File?) -> List<u8> { io.reader_or_stdin(file?.path()).read_all() }

// The input was read, but can't be accepted.
data Refused { message: Text }

// Returns what to print.
fn run(command: Command) -> Text {
  match command {
    :normalize(file) => {
      text = read_input(file).into_text() else fail Refused { message: "the text isn't UTF-8" }
      Letters.standard().normalize(text)
    }
  }
}

fn report_error(exit_code: u8, message: Str) -> u8 {
  io.report(exit_code, "threads: {system.unquoted_line(message)}")
}

fn main() -> u8 {
  command = cli.read<Command>("threads") catch e { return cli.report(e) }
  output = run(command) catch e {
    return match e {
      Refused(refused) => report_error(1, refused.message)
      io.Error(failure) => report_error(2, "{failure}")
    }
  }

  io.with_stdout(add => add(output)) catch e { return report_error(3, "output was lost: {e}") }
  0
}
