// Runs the command that the user asked for, and reports its failure. The claims here are about the
// whole program.
import cli
import io
import system
import ./bed_writer
import ./command_line { MakeOptions }
import ./compounds
import ./make_command
import ./plot
import ./recording { Recording }
import ./score_command
import ./truth

// The files go in a folder that was opened by the path that the user gave.
claim before bed_writer.save(folder, _, _, _) {
  any command_line.read() returned :make(options) {
    io.Folder.open_to_edit(options.out.path()) returned folder
      or io.Folder.open_or_create(options.out.path()) returned folder
  }
}

// The signal and the truth table that are saved come from the same compounds and the same timing,
// and those are the ones that the user asked for.
claim before bed_writer.save(_, recording, rows, has_plot) {
  any command_line.read() returned :make(options) {
    has_plot == options.has_plot
      and follows_options(recording, options)
      and any io.read_text(path, _) returned text {
        listed = compounds.parse(text)
        path == options.compounds.path()
          and identical(recording.peaks, listed.map(compound => compound.peak))
          and identical(rows, truth.rows(listed, recording.timing))
      }
  }
}

// With --no-plot, the plot isn't even drawn, since the option is there to save that time.
claim before plot.svg(_, _) {
  any command_line.read() returned :make(options) { options.has_plot }
}

claim never uses files except [
  files.read,
  io.Folder.open_to_edit,
  io.Folder.open_or_create,
  io.sync_parent,
  io.Folder.lock,
  bed_writer.save,
]

spec fn follows_options(recording: Recording, options: MakeOptions) -> Bool {
  recording.timing.length == options.length
    and recording.timing.rate == options.rate
    and identical(recording.drift, options.drift)
    and recording.seed == options.seed
}

fn report(exit_code: u8, message: Str) -> u8 {
  io.report(exit_code, "chromatogram: {system.unquoted_line(message)}")
}

fn main() -> u8 {
  claim bed_writer.save.calls.size <= 1
  claim if result == 0 {
    bed_writer.save returned _ or not command_line.read() returned :make(_)
  }

  command = command_line.read() catch e { return cli.report(e) }
  {
    match command {
      :make(options) => make_command.run(options)
      :score(options) => return score_command.run(options)
      :help => Console.print(command_line.help)
    }
  } catch failure {
    return match failure {
      :bad_input(message) => report(2, message)
      :write_failed(message) => report(1, message)
    }
  }

  0
}
