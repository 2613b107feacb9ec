// The command that reads a test bed and a table of found peaks, and prints their score.
import io
import system
import ./bed_reader
import ./command_line { ScoreOptions }
import ./failure { Failure }
import ./found
import ./score
import ./score_report
import ./user_file

// Returns the exit code.
pub fn run(options: ScoreOptions) -> u8 {
  claim never uses files except [files.read, io.Folder.lock]
  claim if fails :bad_input(_) { io.write_stdout never called }

  // It prints the score of what it read, and passes only if every row does.
  claim if succeeds {
    any bed_reader.read(bed) returned answers {
      any io.read_text(path, _) returned text {
        due = score.rows(answers, found.parse(text), options.rules)
        bed.path() == options.folder.path()
          and path == options.found.path()
          and io.printed() == score_report.to_csv(due, options.rules).bytes
          and result == if score.passes(due) { 0 } else { 3 }
      }
    }
  }

  rules = options.rules
  answers = bed_reader.read(options.folder)
  rows = score.rows(answers, user_file.read(options.found, found.parse), rules)
  io.write_stdout(score_report.to_csv(rows, rules)) catch e { fail Failure.write_failed("{e}") }
  Log.line("{system.unquoted_line(score_report.summary(rows))}")
  if score.passes(rows) { 0 } else { 3 }
}
