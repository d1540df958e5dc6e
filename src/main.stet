// Reads the books as JSON, passes them to the library, and prints its corrections as JSON.
import cli
import io
import json
import system
import ./mailroom { Books }

const bad_books: u8 = 1
const unreadable: u8 = 2
const output_lost: u8 = 3

// Moves billed mailroom charges and their budgets after a backdated reorganization.
data Options {
  file: cli.FileOrDash?,  // the books, as JSON (default: standard input)
}

Options is cli.Cli { file as "FILE" }

fn read_input(file: cli.FileOrDash?) -> List<u8> {
  reader = io.reader_or_stdin(file?.path())
  reader.read_all()
}

// Prints the message on standard error, with any control characters escaped, and returns the code.
fn report(exit_code: u8, message: Str) -> u8 {
  io.report(exit_code, "mailroom: {system.unquoted_line(message)}")
}

fn main() -> u8 {
  options = cli.read<Options>("mailroom") catch e { return cli.report(e) }
  input = read_input(options.file) catch e { return report(unreadable, "{e}") }

  // Strictly, since a misspelled "sender" would send a charge to the shares without a word.
  books = json.decode_strict<Books>(input) catch e { return report(bad_books, "{e}") }
  corrections = mailroom.correct(books) catch e { return report(bad_books, "{e}") }

  io.write_stdout(json.pretty(json.encode(corrections)) + "\n") catch e {
    return report(output_lost, "the output is incomplete: {e}")
  }

  0
}
