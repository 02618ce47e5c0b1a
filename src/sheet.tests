const header = "nest,eggs,remarks\n"

// The lines of the rows that were passed on, and the problems with the rest.
fn outcome(text: Str) -> (List<Int>, List<Text>) {
  var lines = List<Int>()
  _ = read_rows(text, ["nest", "eggs"], row => {
    lines.push(row.line)
    row.line
  }) catch e {
    return (lines, e.problems)
  }

  (lines, [])
}

fn open_quote(line: Int) -> Text {
  "line {line}: a quote isn't closed on this line, and could hide the next ones "
    + "(write out a ditto mark, or put the cell on one line)"
}

fn wrong_size(line: Int) -> Text {
  "a row has a different number of cells than the header, on line {line}"
}

test "two ditto marks don't swallow a row" {
  second = each(`2,0,"`, `2,"`, `two,none,"`)
  expect outcome("{header}1,0,\"\n{second}\n") == ([], [open_quote(2), open_quote(3)])
}

test "the rows between two ditto marks are still read" {
  expect outcome("{header}1,0,\"\n2,0,wet\n3\n4,0,\"\n5,0,\n")
    == ([3, 6], [open_quote(2), wrong_size(4), open_quote(5)])
}

test "a ditto mark hides nothing in the first column, in the header or before a lone CR" {
  expect outcome("remarks,nest,eggs\n\",1,0\n\",2,0\n") == ([], [open_quote(2), open_quote(3)])
  expect outcome("nest,eggs,\"\n1,0,\"\n") == ([], [open_quote(1)])
  expect outcome("{header}1,0,\"\r2,0,\"\n") == ([], [open_quote(2)])
}

test "two ditto marks don't swallow a short row that has no number" {
  expect outcome("{header}1,0,\"\nA2,\"\n") == ([], [open_quote(2), open_quote(3)])
}

test "a ditto mark that ends a line doesn't hide one that starts the next" {
  expect outcome("who,nest,eggs,remarks\nAnn,1,0,\"\n\",2,0,wet\n")
    == ([], [open_quote(2), open_quote(3)])
  expect outcome("{header}1,0,\n\"\n\"\n") == ([2], [open_quote(3), open_quote(4)])
}

test "a remark of several lines is refused where it starts and where it ends" {
  remark = each("wet, windy\n\nskua \"\"Bob\"\" nearby", "band\r\n\r\n4471", "\n\n")
  (lines, problems) =
    outcome(each("{header}1,0,\"{remark}\"\n2,0,\n", "nest,remarks,eggs\n1,\"{remark}\",0\n2,,0\n"))
  expect lines == [5]
  expect problems is [start, end] and start == open_quote(2) and end.contains("line 4")
}

test "a stray quote hides nothing after a lone CR" {
  expect outcome("{header}1,0,\"wet\rA2,dry\"\n") == ([], [open_quote(2)])
}

// The ways in which a cell gets typed.
table Cell | typed: Str {
  empty    | ""
  word     | "wet"
  quoted   | `"5"" deep, wet"`
  ditto    | `"`
  opens    | `"wet`
  closes   | `dry"`
}

// Each line is read or refused just as it would be if the others were empty.
fn check_lines_stand_alone(rows: [List<Cell>]) {
  lines = rows.map(cells => cells.map(cell => cell.typed).join(","))
  alone = List.filled_by(lines.size, at => outcome(header + "\n".repeat(at) + lines[at]))
  expect outcome(header + lines.join("\n"))
    == (alone.flat_map(each => each.0), alone.flat_map(each => each.1))

  for at, (read, problems) in alone {
    expect read.size + problems.size == Int(rows[at].any(cell => cell != :empty))
    if lines[at].count(`"`) % 2 == 1 {
      expect problems is [problem] and problem.contains("line {at + 2}")
    }
  }
}

test "no line changes how the next one is read" {
  for last in Cell.all {
    for first in Cell.all {
      for second in Cell.all {
        check_lines_stand_alone([[:word, :word, last], [first, second]])
        check_lines_stand_alone([[:word, last], [first, second, :word]])
      }
    }
  }
}

test "no line changes how any other is read" (rows: List<List<Cell>>) {
  check_lines_stand_alone(rows)
}

test "reading goes on after a row that's malformed" {
  (lines, problems) = outcome("{header}1,0\n2,0,,\n3,0,5\" deep\n4,0,\"a\"b\n5,0,a\rb\n6,0,\n")
  expect lines == [7] and problems.size == 5
  for at, problem in problems { expect problem.contains("on line {at + 2}") }
}

test "blank rows of any length are skipped, and still count as lines" {
  expect outcome("\n,,\n{header} \n,\n1,0,\n,,,,\n") == ([6], [])
}

test "a column that's read can't be named twice, though several may have no name" {
  expect outcome("\nnest,eggs, Eggs\n1,0,2\n")
    == ([], ["two columns have the same name, on line 2"])
  expect outcome("nest,,eggs,\n1,,0,\n") == ([2], [])
}

test "columns that are ignored may share a name" {
  expect outcome("nest,band,eggs,Band\n1,4471,0,4472\n") == ([2], [])
}

// In the order in which they're tried.
table Mark  | typed: Str {
  comma     | ","
  semicolon | ";"
  tab       | "\t"
  bar       | "|"
}

test "a sound file is read, whatever marks its other column has" (
  separator: Mark,
  marks: List<Mark>,
  is_quoted: Bool,
  has_blank_row: Bool,
) {
  words = marks.filter(mark => is_quoted or mark != separator).map(mark => "{mark.typed}y").join("")
  other = if is_quoted { "\"x{words}\"" } else { "x{words}" }
  blank = if has_blank_row { separator.typed.repeat(2) } else { "" }
  names: List<Text> = ["Nest", other, " eggs"]
  cells: List<Text> = ["1", other, "2"]
  text = "{blank}\n{names.join(separator.typed)}\n{cells.join(separator.typed)}\n"
  expect read_rows(text, ["nest", "eggs"], row => "{row.cell("nest")} {row.cell("eggs")}")
    == ["1 2"]
}

test "of two separators that give every column, the earlier wins" {
  one = each(Mark.all)
  other = each(Mark.all.filter(mark => mark != one))
  (a, b) = (one.typed, other.typed)
  text = "nest{a}eggs{a}x{b}nest{b}eggs\n1{a}0{a}x{b}2{b}0\n"
  expect read_rows(text, ["nest", "eggs"], row => "{row.cell("nest")}")
    == [if Int(one) < Int(other) { "1" } else { "2" }]
}

test "if no separator gives every column, the header's own fault is named" {
  mark = each(Mark.all).typed
  expect outcome("nest{mark}egg\n1{mark}0\n") == ([], ["the header has no column named eggs"])
}
