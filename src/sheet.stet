// A CSV file that people have typed. Every line of it is either read or reported.
import csv

// Every problem in a file, so that they can all be mended at once.
pub data Unreadable { problems: List<Text> }

pub data BadCell { message: Text }

// A row that isn't blank, and has a cell for each name in the header. It starts on `line`.
pub type Row { pub readonly line: Size, names: [Text], cells: [Text] }

pub fn Row.cell(self, column: Str) -> Str {
  at = @names.find_where(name => name == column)
    else panic("the header was checked for this column")
  @cells[at].trim()
}

// `columns` are the ones that the file has to have.
data Sheet { lines: List<Str>, separator: csv.Separator, columns: [Str] }

// A row's lines, from `start` to just before `end`, counting from 0.
data Extent { start: Size, end: Size }

fn Extent.line(self) -> Size { @start + 1 }

// Converts each row that isn't blank, from a file that has to have these columns.
pub fn read_rows<T: Owned>(
  text: Str,
  columns: [Str],
  convert: fn(Row) -> T fails BadCell,
) -> List<T> {
  spec separator = csv.guess_separator(text)

  // Every line that isn't blank, but for the header, gives a value. Or else the file is refused.
  claim if succeeds {
    result.size == text.lines().count(line => not is_blank(line, separator)) - 1
  }

  sheet = Sheet { lines: text.lines(), separator: csv.guess_separator(text), columns }
  sheet.convert_rows(sheet.filled_rows(), convert)
}

fn is_blank(line: Str, separator: csv.Separator) -> Bool {
  rows = csv.rows(line, separator) catch _ { return false }
  rows.all(cells => cells.all(cell => cell.is_blank()))
}

// The first of the rows is the header.
fn Sheet.convert_rows<T: Owned>(
  self,
  rows: [Extent],
  convert: fn(Row) -> T fails BadCell,
) -> List<T> {
  // Every other row gives a value, or else the file is refused.
  claim if succeeds { result.size == rows.size - 1 }

  names = @names(rows.first() else fail lacking(@columns))
  var values = List<T>(), problems = List<Text>()
  for done, row in rows[1..] {
    invariant values.size + problems.size == done

    {
      cells = @cells(row)
      if cells.size != names.size { fail BadRow.malformed(:wrong_cell_count) }
      values.push(convert(Row { line: row.line(), names, cells }))
    } catch e {
      problems.push(match e {
        BadRow(bad) => bad.message(row.line())
        BadCell(bad) => "line {row.line()}: {bad.message}"
      })
    }
  }

  if not problems.is_empty() { fail Unreadable { problems } }
  values
}

fn Sheet.names(self, header: Extent) -> List<Text> {
  cells = @cells(header) catch e { fail Unreadable { problems: [e.message(header.line())] } }
  names = cells.map(name => name.trim().lower_ascii())
  if @columns.any(column => names.count(name => name == column) > 1) {
    fail Unreadable { problems: [BadRow.malformed(:duplicate_column).message(header.line())] }
  }

  missing = @columns.filter(column => not names.any(name => name == column))
  if not missing.is_empty() { fail lacking(missing) }
  names
}

fn lacking(columns: [Str]) -> Unreadable {
  Unreadable { problems: ["the header has no column named {columns.join(" or ")}"] }
}

fn Sheet.filled_rows(self) -> List<Extent> { @extents().filter(row => not @is_blank(row)) }

fn Sheet.is_blank(self, row: Extent) -> Bool {
  cells = @cells(row) catch _ { return false }
  cells.all(cell => cell.is_blank())
}

// Each of the first `count` lines is in exactly one of the rows.
spec fn covers(rows: [Extent], count: Int) -> Bool {
  (if rows.size == 0 {
    count == 0
  } else {
    rows[0].start == 0 and rows[rows.size - 1].end == count
  })
    and every row in rows { row.start < row.end }
    and every i in 1..rows.size { rows[i].start == rows[i - 1].end }
}

// Divides the lines into rows.
fn Sheet.extents(self) -> List<Extent> {
  claim covers(result, @lines.size)

  var extents = List<Extent>(), start: Size = 0, header_size: Size? = none
  while start < @lines.size {
    extent = @extent_from(start, header_size)
    if header_size is none and not @is_blank(extent) { header_size = @cell_count(extent) }
    extents.push(extent)
    start = extent.end
  }

  extents
}

// A quote that's left open takes in the lines as far as the one that closes it, but only if they
// make a sound row of the header's size. Otherwise it spoils just its own line, and the next ones
// are still read.
fn Sheet.extent_from(self, start: Size, header_size: Size?) -> Extent {
  alone = Extent { start, end: start + 1 }
  if not has_odd_quote(@lines[start]) { return alone }
  between = @lines[alone.end..].find_where(line => has_odd_quote(line)) else return alone
  joined = Extent { start, end: alone.end + between + 1 }
  size = @cell_count(joined) else return alone
  if header_size is none or size == header_size { joined } else { alone }
}

// Returns none if the row is malformed.
fn Sheet.cell_count(self, row: Extent) -> Size? {
  cells = @cells(row) catch _ { return none }
  cells.size
}

fn has_odd_quote(line: Str) -> Bool { line.bytes.count(byte => byte == '"') % 2 == 1 }

type BadRow = malformed(csv.ErrorKind) | hides_a_row

fn BadRow.message(self, line: Size) -> Text {
  match self {
    :malformed(:unclosed_quote) | :hides_a_row =>
      "line {line}: a quote isn't closed on this line, and could hide the next ones "
        + "(write out a ditto mark, or put the cell on one line)"
    :malformed(kind) => "{csv.ParseError { line, kind }}"
  }
}

fn Sheet.cells(self, extent: Extent) -> List<Text> {
  text = @lines[extent.start..extent.end].join("\n")
  var rows = csv.rows(text, @separator) catch e { fail BadRow.malformed(e.kind) }
  cells = rows.pop() else return []
  if not rows.is_empty() or cells.any(cell => @may_hide_a_row(cell)) { fail BadRow.hides_a_row }
  cells
}

// To CSV, two ditto marks are the quotes around one cell, with whole rows inside it. A remark may
// really have several lines, though, so a cell is only doubted if it reads like part of a table.
fn Sheet.may_hide_a_row(self, cell: Str) -> Bool {
  if not cell.has('\n') and not cell.has('\r') { return false }
  pieces = cell.split(@separator).list()
  pieces.size > 1
    and (pieces.size > @columns.size
      or pieces.any(piece => has_bare_number(piece))
      or is_between_ditto_marks(pieces))
}

const line_breaks = ascii_set("\r\n")

fn has_bare_number(text: Str) -> Bool {
  text.split_in(line_breaks).any(line => line.trim().to_int() is not none)
}

// Whether each of the quotes around these pieces has nothing beside it but a separator or the end
// of a line.
fn is_between_ditto_marks(pieces: [Str]) -> Bool {
  blanks = pieces.flat_map(piece => piece.split_in(line_breaks).map(part => part.is_blank()))
  blanks.first() == true and blanks.last() == true
}
