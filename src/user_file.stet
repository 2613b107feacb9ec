// Reads a file that the user named on the command line.
import cli
import io
import ./failure { Failure, bad_file }

// A file that can't be read or parsed is bad input.
pub fn read<T: Owned, E: Shown>(file: cli.File, parse: fn(Str) -> T fails E) -> T {
  claim if succeeds {
    any io.read_text(from, _) returned text {
      from == file.path() and identical(result, parse(text))
    }
  }

  text = io.read_text(file.path()) catch e { fail Failure.bad_input("{e}") }
  parse(text) catch e { fail bad_file(file.text(), e) }
}
