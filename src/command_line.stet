// Reads the command line of either command.
import cli
import ./peak { Quantity }
import ./score { Against, Allowance, Rules }
import ./timing { Positive }

pub data MakeOptions {
  compounds: cli.File,
  out: cli.File,
  length: Positive,
  rate: Positive,
  drift: Quantity,
  seed: u64,
  has_plot: Bool,
}

pub data ScoreOptions { folder: cli.File, found: cli.File, rules: Rules }

pub type Command = make(MakeOptions) | score(ScoreOptions) | help

// The limits in package.stet need one type for the whole command line. It has no subcommand, since
// `score` would then be taken after an option too, where it names a list of compounds.
pub data Given {
  first: cli.File?,
  rest: List<cli.File>,
  out: cli.File?,
  length: Positive?,
  rate: Positive?,
  drift: Quantity?,
  seed: u64?,
  no_plot: Bool,
  window: Allowance?,
  tolerance: Allowance?,
  against: Against?,
}

Given is cli.Cli {
  first as "COMPOUNDS",
  rest as "OPERAND",
  out as "-o --out FOLDER",
  length as "--length SECONDS",
  rate as "--rate HZ",
  drift as "--drift LEVEL",
  window as "--window SECONDS",
  tolerance as "--tolerance PERCENT",
  against as "--against"
}

pub const help = """
  usage: chromatogram [options] COMPOUNDS
  Makes a chromatogram whose true peak areas are known.
    COMPOUNDS         a CSV with the columns name, retention, width, tailing and amount
    -o, --out FOLDER  the folder for signal.csv, plot.svg and truth.csv (required)
    --length SECONDS  the run length, in seconds (required)
    --rate HZ         samples per second (required)
    --drift LEVEL     how far the baseline may wander from 0, in signal units (1 by default)
    --seed N          chooses the baseline's course (0 by default)
    --no-plot         don't draw the plot, and remove any earlier plot.svg from the folder
    -h, --help

  usage: chromatogram score FOLDER FOUND.csv [options]
  Scores a table of found peaks against a test bed's truth table.
    FOLDER                  a test bed that this program made
    FOUND.csv               a CSV with the columns apex_time and area, and maybe start and end
    --window SECONDS        how far a found apex may be from a true one (2 by default)
    --tolerance PERCENT     how far a found area may be from the expected one (5 by default)
    --against whole|inside  expect the true area, or the area inside the recording (whole by default)
  """

pub fn read() -> Command {
  claim if succeeds and result is not :help {
    any cli.read<Given>(_, _, _, _, _) returned given { given.asks_for(result) }
      and any Env.args() returned words { (result is :score(_)) == (words.first() == "score") }
  }

  given = cli.read<Given>(
    "chromatogram",
    prints_help: false,
  ) catch cli.Error { reason: :help, .. } {
    return :help
  }

  if Env.args().first() == "score" { :score(given.to_score()) } else { :make(given.to_make()) }
}

// Each option is the one that was given, or else its default.
spec fn Given.asks_for(self, command: Command) -> Bool {
  match command {
    :make(options) => identical(@first, some(options.compounds))
      and identical(@out, some(options.out))
      and @length == options.length
      and @rate == options.rate
      and identical(options.drift, @drift else 1.0)
      and options.seed == (@seed else 0)
      and options.has_plot != @no_plot
    :score(options) => identical(@rest, [options.folder, options.found])
      and identical(options.rules.window, @window else 2.0)
      and identical(options.rules.tolerance, @tolerance else 5.0)
      and options.rules.against == (@against else :whole)
    :help => false
  }
}

fn Given.to_make(self) -> MakeOptions {
  if @window is not none { fail invalid("unknown option --window") }
  if @tolerance is not none { fail invalid("unknown option --tolerance") }
  if @against is not none { fail invalid("unknown option --against") }
  if not @rest.is_empty() { fail invalid("too many arguments for COMPOUNDS: expected 1") }
  out = @out else fail invalid("--out is needed")
  length = @length else fail invalid("--length is needed")
  rate = @rate else fail invalid("--rate is needed")
  compounds = @first else fail invalid("too few arguments for COMPOUNDS: expected 1")
  MakeOptions {
    compounds,
    out,
    length,
    rate,
    drift: @drift else 1.0,
    seed: @seed else 0,
    has_plot: not @no_plot,
  }
}

fn Given.to_score(self) -> ScoreOptions {
  if @out is not none { fail invalid("score doesn't take --out") }
  if @length is not none { fail invalid("score doesn't take --length") }
  if @rate is not none { fail invalid("score doesn't take --rate") }
  if @drift is not none { fail invalid("score doesn't take --drift") }
  if @seed is not none { fail invalid("score doesn't take --seed") }
  if @no_plot { fail invalid("score doesn't take --no-plot") }
  [folder, found] = @rest else fail invalid("score takes two arguments, FOLDER and FOUND.csv")
  rules = Rules {
    window: @window else 2.0,
    tolerance: @tolerance else 5.0,
    against: @against else :whole,
  }

  ScoreOptions { folder, found, rules }
}

fn invalid(message: LogLine) -> cli.Error { cli.invalid("chromatogram", message) }
