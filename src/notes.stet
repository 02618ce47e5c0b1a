// The field workers' notes, and the CSV file that holds them.
import time
import ./ranges { DateRange }
import ./sheet { BadCell, Row }

pub type NestNumber = Int where it >= 0

// A count may be far more than any clutch. That makes it suspect, and not unreadable.
pub type Count = Int where it >= 0

pub type View = clear | obscured

// One entry in the notes. `line` is its line in the file.
pub data Visit { line: Size, day: time.DayNumber, eggs: Count, chicks: Count, view: View }

pub fn Visit.notes_egg_or_chick(self) -> Bool { @eggs > 0 or @chicks > 0 }
pub fn Visit.shows_empty_nest(self) -> Bool { @view == :clear and not @notes_egg_or_chick() }

// A blank view fits any history, so it says nothing about the nest.
pub fn Visit.is_blank(self) -> Bool { @view == :obscured and not @notes_egg_or_chick() }

pub data Nest { number: NestNumber, visits: List<Visit> }

// A line whose cells all equal those of an earlier one. `first` is the earliest of those.
pub data Repeat { line: Size, first: Size }

// The nests are in order of number, each with its visits in order of date, repeated or not.
pub data Notes { nests: List<Nest>, repeats: List<Repeat> }

// A row's entry, before it's filed under its nest. `contents` is for finding repeats.
data ParsedRow { nest: NestNumber, visit: Visit, contents: Text }

pub fn parse(text: Str, season: DateRange? = none) -> Notes {
  claim if succeeds { are_within(result.nests, season) }

  columns = ["nest", "date", "eggs", "chicks", "view"]
  rows = sheet.read_rows(text, columns, row => parse_row(row, season))
  Notes { nests: by_nest(rows), repeats: repeats_in(rows) }
}

pub spec fn are_within(nests: [Nest], season: DateRange?) -> Bool {
  if season is some(days) {
    every nest in nests {
      every visit in nest.visits { days.first <= visit.day <= days.last }
    }
  }
}

// No entry is lost, repeated, made up or filed under another nest.
fn by_nest(rows: [ParsedRow]) -> List<Nest> {
  claim every row in rows { result.any(nest => nest.number == row.nest) }
  claim every i in 1..result.size { result[i - 1].number < result[i].number }
  claim every nest in result { has_just(nest, rows.filter(row => row.nest == nest.number)) }

  claim every nest in result {
    every visit in nest.visits { rows.any(row => row.visit == visit) }
  }

  rows
    .group_by(row => row.nest)
    .map((number, own) => nest_of(number, own))
    .sorted_by(nest => nest.number)
}

// The nest's visits are those of these rows, in order of date.
spec fn has_just(nest: Nest, rows: [ParsedRow]) -> Bool {
  opaque
  is_permutation(nest.visits, rows.map(row => row.visit))
    and every i in 1..nest.visits.size { nest.visits[i - 1].day <= nest.visits[i].day }
}

fn nest_of(number: NestNumber, rows: [ParsedRow]) -> Nest {
  claim result.number == number and has_just(result, rows)
  claim every visit in result.visits { rows.any(row => row.visit == visit) }

  Nest { number, visits: rows.map(row => row.visit).sorted_by(visit => visit.day) }
}

fn repeats_in(rows: [ParsedRow]) -> List<Repeat> {
  var first_lines = Map<Str, Size>(), repeats = List<Repeat>()
  for row in rows {
    line = row.visit.line
    first = first_lines.get_or_insert(row.contents, line)
    if first != line { repeats.push(Repeat { line, first }) }
  }

  repeats
}

fn parse_row(row: Row, season: DateRange?) -> ParsedRow {
  // The season comes first, so that no other slip on the line keeps it from being mentioned.
  typed_day = time.Date.parse(row.cell("date"))?.day_number()
  if typed_day is some(day) and season is some(days) and not days.has(day) {
    fail bad_cell(row, "date", "in the season ({days.text()})")
  }

  nest = nest_number(row, "nest")
  day = typed_day else fail bad_cell(row, "date", "a date such as 2026-11-05")
  view = View.from_name(row.cell("view").lower_ascii())
    else fail bad_cell(row, "view", "clear or obscured")
  visit = Visit {
    line: row.line,
    day,
    eggs: count(row, "eggs", view),
    chicks: count(row, "chicks", view),
    view,
  }

  ParsedRow { nest, visit, contents: row.contents() }
}

// A blank is only a minimum of 0 if the view was obscured. In a clear view, reading it as 0 could
// invent a loss.
fn count(row: Row, column: Str, view: View) -> Count {
  if view == :obscured and row.cell(column).is_empty() { return 0 }
  whole_number(row, column)
}

pub fn nest_number(row: Row, column: Str) -> NestNumber { whole_number(row, column) }

fn whole_number(row: Row, column: Str) -> Count {
  if row.cell(column).to_int() is some(number) and number >= 0 { return number }
  fail bad_cell(row, column, "a whole number")
}

fn bad_cell(row: Row, column: Str, expected: Str) -> BadCell {
  BadCell { message: "{column} should be {expected}, not \"{row.cell(column)}\"" }
}
