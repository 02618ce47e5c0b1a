// nestcheck NOTES --ranges FILE [--neighbors FILE] [--losses DATE]
//
// Reads the files, passes their text to the other modules, which use no ports, and prints the
// report.
import cli
import io
import system
import time
import ./colony
import ./neighbors
import ./notes
import ./ranges
import ./report
import ./sheet

// Finds the most plausible history of each penguin nest, and the entries that don't fit it.
// Exits with 0 if nothing is suspect, 1 if something is, and 2 if the input can't be read.
data Options {
  notes: cli.File,       // a CSV file with the columns nest, date, eggs, chicks and view
  ranges: cli.File,      // the team's ranges for the clutch, laying, incubation and leaving
  neighbors: cli.File?,  // a CSV file of nest,neighbor pairs, in place of consecutive numbers
  losses: Text?,         // also list the nests whose notes show a loss on this day, as 2026-11-05
}

Options is cli.Cli { notes as "NOTES", losses as "--losses DATE" }

table Exit     | code: u8 {
  all_fit      | 0
  has_suspects | 1
  bad_input    | 2
  output_lost  | 3
}

// Each egg that a clutch may have makes the search about ten times slower.
const largest_quick_clutch = 4

data Failure { exit: Exit, messages: List<Text> }

// Only ASCII is interpreted, so a column of remarks may be in any encoding that extends it.
// Bytes that aren't UTF-8 are escaped as in a file's name. Replacing them would make two workers'
// names look the same, and their rows like repeats.
fn read_text(file: cli.File) -> Text {
  bytes = io.reader(file.path()).read_all() catch e {
    fail Failure { exit: :bad_input, messages: ["{e.unquoted()}"] }
  }

  system.decode_file_name(bytes)
}

fn bad_file(file: cli.File, problems: [Text]) -> Failure {
  Failure { exit: :bad_input, messages: problems.map(problem => "{file.text()}: {problem}") }
}

// `cli` could parse the date, but its message wouldn't quote it.
fn parse_losses_day(typed: Str) -> time.DayNumber {
  if time.Date.parse(typed) is some(date) { return date.day_number() }
  message = "--losses should be a date such as 2026-11-05, not \"{typed}\""
  fail Failure { exit: :bad_input, messages: [message] }
}

fn warn(message: Str) {
  Log.line("nestcheck: warning: {system.unquoted_line(message)}")
}

fn run(options: Options) -> Exit {
  // All that was read is reviewed, and the report and the exit code are those of that review.
  claim before colony.review(reviewed, _, used) {
    last notes.parse returned noted
      and reviewed == noted.nests
      and last ranges.parse returned given
      and used == given
  }

  claim before colony.review(reviewed, _, used) { notes.are_within(reviewed, used.season) }
  claim before colony.review(reviewed, compared, _) {
    if options.neighbors is none {
      compared == neighbors.by_number(reviewed)
    } else {
      last neighbors.parse returned listed and compared == listed
    }
  }

  claim before report.write(reported, _) {
    last colony.review returned review and reported == review
  }

  claim before report.write(_, day) {
    if options.losses is some(typed) {
      time.Date.parse(typed) is some(date) and day == date.day_number()
    } else {
      day is none
    }
  }

  claim if succeeds {
    last report.write returned text and io.printed() == text.bytes
  }

  claim if succeeds {
    last colony.review returned review and result.code == if review.has_suspects() { 1 } else { 0 }
  }

  // There are no warnings if any input is refused.
  claim if warn called { succeeds or fails Failure { exit: :output_lost, .. } }

  losses_day = options.losses.map(typed => parse_losses_day(typed))
  team_ranges = ranges.parse(read_text(options.ranges)) catch ranges.BadRanges(e) {
    fail bad_file(options.ranges, [e.message])
  }

  noted = notes.parse(read_text(options.notes), team_ranges.season) catch sheet.Unreadable(e) {
    fail bad_file(options.notes, e.problems)
  }

  pairs = if options.neighbors is some(file) {
    neighbors.parse(read_text(file)) catch sheet.Unreadable(e) { fail bad_file(file, e.problems) }
  } else {
    neighbors.by_number(noted.nests)
  }

  for repeat in noted.repeats {
    warn("line {repeat.line} repeats line {repeat.first}, and both are counted")
  }

  unvisited = neighbors.without_notes(pairs, noted.nests)
  if not unvisited.is_empty() {
    warn("listed as neighbors, but with no notes: {unvisited.map(nest => "{nest}").join(", ")}")
  }

  if team_ranges.clutch > largest_quick_clutch {
    warn("with a clutch of {team_ranges.clutch}, this may take very long")
  }

  review = colony.review(noted.nests, pairs, team_ranges)
  io.with_stdout(print => print(report.write(review, losses_day))) catch e {
    fail Failure { exit: :output_lost, messages: ["the report is incomplete: {e.text()}"] }
  }

  if review.has_suspects() { :has_suspects } else { :all_fit }
}

fn main() -> u8 {
  options = cli.read<Options>("nestcheck") catch e { return cli.report(e) }
  exit = run(options) catch failure {
    for message in failure.messages { Log.line("nestcheck: {system.unquoted_line(message)}") }
    failure.exit
  }

  exit.code
}
