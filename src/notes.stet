// The field workers' notes, and the CSV file that holds them.
import csv
import time

pub type NestNumber = Int where it >= 0

// A count may be far more than any clutch. That makes it suspect, and not unreadable.
pub type Count = Int where it >= 0

pub type View = clear | obscured

// One entry in the notes. `line` is its line in the file.
pub data Visit { line: Size, day: time.DayNumber, eggs: Count, chicks: Count, view: View }

pub data Nest { number: NestNumber, visits: List<Visit> }

// Every problem in a file, so that they can all be mended at once.
pub data Unreadable { problems: List<Text> }

pub data BadCell { message: Text }

// Returns the nests in order of number, each with its visits in order of date.
pub fn parse(text: Str) -> List<Nest> {
  var visits_by_nest = Map<NestNumber, List<Visit>>()
  each_row(text, ["nest", "date", "eggs", "chicks", "view"], row => {
    visits_by_nest.get_or_insert(nest_number(row, "nest"), []).push(parse_visit(row))
  })

  visits_by_nest
    .map((number, visits) => Nest { number, visits: visits.sorted_by(visit => visit.day) })
    .sorted_by(nest => nest.number)
}

// Passes on each row that isn't blank, from a file that has to have these columns.
pub fn each_row(text: Str, columns: [Str], handle: fn(csv.Reader) fails BadCell) {
  var problems = List<Text>()
  {
    var reader = csv.named_reader(text, csv.guess_separator(text))
    reader.rename_columns(name => name.trim().lower_ascii())
    missing = columns.filter(column => not reader.names.any(name => name == column))
    if not missing.is_empty() {
      fail Unreadable { problems: ["the header has no column named {missing.join(" or ")}"] }
    }

    while reader.next() {
      if reader.row.all(text_in_cell => text_in_cell.is_blank()) { continue }
      handle(reader) catch e { problems.push("line {reader.line}: {e.message}") }
    }
  } catch csv.ParseError(e) {
    problems.push("{e}")
  }

  if not problems.is_empty() { fail Unreadable { problems } }
}

fn parse_visit(row: csv.Reader) -> Visit {
  date =
    time.Date.parse(cell(row, "date")) else fail bad_cell(row, "date", "a date such as 2026-11-05")
  view = View.from_name(cell(row, "view").lower_ascii())
    else fail bad_cell(row, "view", "clear or obscured")
  Visit {
    line: row.line,
    day: date.day_number(),
    eggs: count(row, "eggs", view),
    chicks: count(row, "chicks", view),
    view,
  }
}

// A blank is only a minimum of 0 if the view was obscured. In a clear view, reading it as 0 could
// invent a loss.
fn count(row: csv.Reader, column: Str, view: View) -> Count {
  if view == :obscured and cell(row, column).is_empty() { return 0 }
  whole_number(row, column)
}

pub fn nest_number(row: csv.Reader, column: Str) -> NestNumber { whole_number(row, column) }

fn whole_number(row: csv.Reader, column: Str) -> Count {
  if cell(row, column).to_int() is some(number) and number >= 0 { return number }
  fail bad_cell(row, column, "a whole number")
}

fn cell(row: csv.Reader, column: Str) -> Str {
  (row.get(column) else panic("the header was checked for this column")).trim()
}

fn bad_cell(row: csv.Reader, column: Str, expected: Str) -> BadCell {
  BadCell { message: "{column} should be {expected}, not \"{cell(row, column)}\"" }
}
