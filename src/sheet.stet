// A CSV file that people have typed. A row is one line, and every line is either read or reported.
import csv

// Every problem in a file, so that they can all be mended at once.
pub data Unreadable { problems: List<Text> }

pub data BadCell { message: Text }

// A row that isn't blank, and has a cell for each name in the header.
pub type Row { pub readonly line: Size, names: [Text], cells: [Text] }

pub fn Row.cell(self, column: Str) -> Str {
  at = @names.find_where(name => name == column)
    else panic("the header was checked for this column")
  @cells[at].trim()
}

// Two rows have the same contents if all their cells are equal, apart from spaces around them. No
// cell has a line break, so joining them by one loses nothing.
pub fn Row.contents(self) -> Text { @cells.map(cell => cell.trim()).join("\n") }

// Converts each row that isn't blank, from a file that has to have these columns.
pub fn read_rows<T: Owned>(
  text: Str,
  columns: [Str],
  convert: fn(Row) -> T fails BadCell,
) -> List<T> {
  // Every line that isn't blank, but for the header, gives a value. Or else the file is refused.
  claim if succeeds {
    separator = find_separator(text, columns) else csv.guess_separator(text)
    result.size == text.lines().count(line => not is_blank(line, separator)) - 1
  }

  // No value is made up.
  claim if succeeds {
    every value in result {
      any row: Row { convert(row) returns made and identical(made, value) }
    }
  }

  // If no separator fits, the file will be refused, and a guess serves to say what's wrong with it.
  separator = find_separator(text, columns) else csv.guess_separator(text)
  lines = text.lines()
  header = lines.find_where(line => not is_blank(line, separator)) else fail lacking(columns)
  names = checked_names(lines[header], header + 1, separator, columns)
  var values = List<T>(), problems = List<Text>()
  for at in header + 1..lines.size {
    invariant values.size + problems.size
      == lines[..at].count(line => not is_blank(line, separator)) - 1

    if is_blank(lines[at], separator) { continue }
    line = at + 1
    {
      cells = cells_in(lines[at], separator)
      if cells.size != names.size { fail csv.ErrorKind.wrong_cell_count }
      values.push(convert(Row { line, names, cells }))
    } catch e {
      problems.push(match e {
        csv.ErrorKind(kind) => malformed(line, kind)
        BadCell(bad) => "line {line}: {bad.message}"
      })
    }
  }

  if not problems.is_empty() { fail Unreadable { problems } }
  values
}

const separators: List<csv.Separator> = [',', ';', '\t', '|']

// The first separator that gives the header every column.
fn find_separator(text: Str, columns: [Str]) -> csv.Separator? {
  lines = text.lines()
  for separator in separators {
    header = lines.first_where(line => not is_blank(line, separator)) else continue
    names = names_in(header, separator) catch _ { continue }
    if missing_from(names, columns).is_empty() { return separator }
  }

  none
}

fn checked_names(header: Str, line: Size, separator: csv.Separator, columns: [Str]) -> List<Text> {
  names = names_in(header, separator) catch kind {
    fail Unreadable { problems: [malformed(line, kind)] }
  }

  if columns.any(column => names.count(name => name == column) > 1) {
    fail Unreadable { problems: [malformed(line, :duplicate_column)] }
  }

  missing = missing_from(names, columns)
  if not missing.is_empty() { fail lacking(missing) }
  names
}

fn names_in(header: Str, separator: csv.Separator) -> List<Text> {
  cells_in(header, separator).map(name => name.trim().lower_ascii())
}

fn missing_from(names: [Text], columns: [Str]) -> List<Str> {
  columns.filter(column => not names.any(name => name == column))
}

fn lacking(columns: [Str]) -> Unreadable {
  Unreadable { problems: ["the header has no column named {columns.join(" or ")}"] }
}

fn malformed(line: Size, kind: csv.ErrorKind) -> Text {
  if kind != :unclosed_quote { return "{csv.ParseError { line, kind }}" }
  "line {line}: a quote isn't closed on this line, and could hide the next ones "
    + "(write out a ditto mark, or put the cell on one line)"
}

fn is_blank(line: Str, separator: csv.Separator) -> Bool {
  cells = cells_in(line, separator) catch _ { return false }
  cells.all(cell => cell.is_blank())
}

fn cells_in(line: Str, separator: csv.Separator) -> List<Text> {
  var rows = csv.rows(line, separator) catch e { fail e.kind }
  cells = rows.pop() else return []

  // An editor shows a lone CR as the end of a line, so what follows one may be another row.
  if cells.any(cell => cell.has('\r')) { fail csv.ErrorKind.unclosed_quote }
  cells
}
