const header = "nest,date,eggs,chicks,view\n"

fn problems_in(text: Str, season: DateRange? = none) -> List<Text> {
  _ = parse(text, season) catch e { return e.problems }
  []
}

test "entries are grouped by nest and put in order" {
  text = header + "10,1970-01-05,1,1,clear\n9,1970-01-03,,1,obscured\n010,1970-01-02,22,0,clear"
  expect parse(text).nests == [
    Nest { number: 9, visits: [Visit { line: 3, day: 2, eggs: 0, chicks: 1, view: :obscured }] },
    Nest {
      number: 10,
      visits: [
        Visit { line: 4, day: 1, eggs: 22, chicks: 0, view: :clear },
        Visit { line: 2, day: 4, eggs: 1, chicks: 1, view: :clear },
      ],
    },
  ]
}

test "a spreadsheet's export is read, with its extra columns and blank rows" {
  text =
    "\u{feff}Date; Nest ;Who;View;Chicks;Eggs\r\n;;;;;\r\n1970-01-01; 4;\"A; B\";Clear ;0;2\r\n"
  expect parse(text).nests
    == [Nest { number: 4, visits: [Visit { line: 3, day: 0, eggs: 2, chicks: 0, view: :clear }] }]
}

test "no entry is lost or changed" (entries: List<(u8, Visit)>) {
  var text: Text = header
  for (number, visit) in entries {
    date = time.Date.from_day_number(visit.day)
    text.add("{number},{date},{visit.eggs},{visit.chicks},{visit.view.name}\n")
  }

  nests = parse(text).nests
  expect nests.sum(nest => nest.visits.size) == entries.size
  for at, (number, visit) in entries {
    expect nests.any(
      nest => nest.number == number and nest.visits.has(Visit { ..visit, line: at + 2 })
    )
  }
}

test "every bad line is reported" {
  text = header
    + "A1,2026-11-01,0,0,clear\n1,2026-11-31,0,0,clear\n1,2026-11-01,-1,0,clear\n"
    + "1,2026-11-01,1,,clear\n1,2026-11-01,1,0,clear\n1,2026-11-01,1,0,\n"
    + "1,2026-11-01,99999999999999999999,0,obscured\n"
  expect problems_in(text) == [
    `line 2: nest should be a whole number, not "A1"`,
    `line 3: date should be a date such as 2026-11-05, not "2026-11-31"`,
    `line 4: eggs should be a whole number, not "-1"`,
    `line 5: chicks should be a whole number, not ""`,
    `line 7: view should be clear or obscured, not ""`,
    `line 8: eggs should be a whole number, not "99999999999999999999"`,
  ]
}

test "just the entries outside the season are refused" (days: List<u8>, first: u8, length: u8) {
  season = DateRange { first, last: Int(first) + length }
  text = header + days.map(day => "1,{time.Date.from_day_number(day)},,,obscured\n").join("")
  var outside = List<Int>()
  for at, day in days {
    if day < first or Int(day) - first > length { outside.push(at + 2) }
  }

  problems = problems_in(text, season)
  expect problems.map(problem => line_named_in(problem)) == outside
  expect problems.all(problem => problem.contains("season"))
  if outside.is_empty() { expect parse(text, season) == parse(text) }
}

test "dates outside the season are reported along with other bad lines, and before other slips" {
  text = header
    + "1,1970-01-01,0,0,clear\n1,1970-01-02,0,0,clear\n1,today,0,0,clear\n"
    + "1,1970-01-03,0,0,clear\nA1,1970-01-03,0,0,clear\nA1,1970-01-04,x,0,foggy\n"
  expect problems_in(text, DateRange { first: 1, last: 2 }) == [
    `line 2: date should be in the season (1970-01-02 to 1970-01-03), not "1970-01-01"`,
    `line 4: date should be a date such as 2026-11-05, not "today"`,
    `line 6: nest should be a whole number, not "A1"`,
    `line 7: date should be in the season (1970-01-02 to 1970-01-03), not "1970-01-04"`,
  ]
}

test "a file that isn't a table of notes is refused" {
  expect problems_in("nest,date,eggs\n") == ["the header has no column named chicks or view"]
  expect problems_in("")
    == ["the header has no column named nest or date or eggs or chicks or view"]
  expect problems_in(header + "1,2026-11-01,1\n")
    == ["a row has a different number of cells than the header, on line 2"]
}

// The ways in which a row gets typed. NEST stands for its nest's number.
table Typed      | entry: Str                      | remark: Str     | is_bad: Bool {
  plain          | "NEST,2026-11-01,1,0,clear"     | "wet"           | false
  quoted         | "\"NEST\",2026-11-01,1,0,clear" | `"1, ""2"", 3"` | false
  obscured       | "NEST,2026-11-01,,,obscured"    | `"wet, cold"`   | false
  blank          | ",,,,"                          | ""              | false
  ditto          | "NEST,2026-11-01,1,0,clear"     | `"`             | true
  inches         | "NEST,2026-11-01,1,0,clear"     | `5"`            | true
  left_open      | "NEST,2026-11-01,1,0,clear"     | `"wet`          | true
  closing        | "ANEST,2026-11-01"              | `dry"`          | true
  short          | "NEST,2026-11-01,1"             | ""              | true
  short_ditto    | "NEST,2026-11-01"               | `"`             | true
  long           | "NEST,2026-11-01,1,0,clear"     | "wet,cold"      | true
  bad_date       | "NEST,today,1,0,clear"          | ""              | true
  lettered_ditto | "ANEST,2026-11-01,,,obscured"   | `"`             | true
}

// Each row's nest is numbered after its line. Either every row is read, or just the bad ones are
// reported.
fn check_every_row_counts(rows: [Typed], remarks_first: Bool, separator: Str, ending: Str) {
  var text: Text = if remarks_first { "remarks,{header}" } else { "{header.trim()},remarks\n" }
  var good = List<Int>(), bad = List<Int>()
  for row in rows {
    line = text.count("\n") + 1
    entry = row.entry.replace("NEST", "{line}")
    text.add(if remarks_first { "{row.remark},{entry}\n" } else { "{entry},{row.remark}\n" })
    if row.is_bad { bad.push(line) } else if row != :blank { good.push(line) }
  }

  text = text.replace(",", separator).replace("\n", ending)
  expect problems_in(text).map(problem => line_named_in(problem)) == bad
  if bad.is_empty() {
    expect parse(text).nests
        .flat_map(nest => nest.visits.map(visit => (Int(nest.number), Int(visit.line))))
      == good.map(line => (line, line))
  }
}

fn line_named_in(problem: Str) -> Int {
  rest = problem.cut_text("line ").1 else panic("no line in: {problem}")
  rest.cut(' ').0.trim_suffix(":").to_int() else panic("no line in: {problem}")
}

test "of any three rows, each is read or reported" {
  set_time_limit(120s)
  remarks_first = each(false, true)
  for first in Typed.all {
    for second in Typed.all {
      for third in Typed.all {
        check_every_row_counts([first, second, third], remarks_first, ",", "\n")
      }
    }
  }
}

test "in a longer file of any dialect, each row is read or reported" (
  rows: List<Typed>,
  remarks_first: Bool,
) {
  for (separator, ending) in [(",", "\n"), (";", "\r\n"), ("\t", "\n")] {
    check_every_row_counts(rows, remarks_first, separator, ending)
  }
}

// Every way to put up to two ditto marks in a row, which may be cut short or have a lettered nest.
fn rows_with_ditto_marks() -> List<Text> {
  var rows = Set<Text>()
  for row in [
    "Ann,7,2026-11-01,1,0,clear,wet", "Ann,A7,2026-11-01,,,obscured,", "Ann,A7,2026-11-01",
  ] {
    cells = row.split(',').list()
    for first in 0..cells.size {
      for second in first..cells.size {
        var typed = cells.map(cell => "{cell}")
        typed[first] = `"`
        typed[second] = `"`
        rows.add(typed.join(","))
      }
    }
  }

  rows.keys()
}

test "wherever ditto marks are, just their lines are reported" {
  set_time_limit(120s)
  between = each("", "\n", "Bo,8,2026-11-01,1,0,clear,\n")
  rows = rows_with_ditto_marks()
  for first in rows {
    for second in rows {
      text = "who,{header.trim()},remarks\n{first}\n{between}{second}\n"
      expect problems_in(text).map(problem => line_named_in(problem))
        == [2, 3 + between.count("\n")]
    }
  }
}

const other_names: List<Text> = ["", "band", " Band", "eggs lost", `"wind, sky"`]

const other_cells: List<Text> = [
  "",
  "4471",
  "clear",
  "2026-11-02",
  "wet; cold",
  `"5"" of snow, wet"`,
]

test "other columns change nothing, wherever they are" (extras: List<(u8, u8, u8)>) {
  entry = "7,2026-11-01,2,1,obscured"
  var names = header.trim().split(',').map(name => "{name}")
  var cells = entry.split(',').map(cell => "{cell}")
  for (place, name, cell) in extras {
    at = Int(place) % (names.size + 1)
    names.insert(at, other_names[Int(name) % other_names.size])
    cells.insert(at, other_cells[Int(cell) % other_cells.size])
  }

  expect parse("{names.join(",")}\n{cells.join(",")}\n") == parse(header + entry)
}

// Each way to type a row's last two cells, with a number that's shared by those that are equal.
table Ending  | typed: Str       | kind: Int {
  ann         | "clear,Ann"      | 1
  spaced      | " clear\t, Ann " | 1
  quoted      | `"clear"," Ann"` | 1
  capital     | "Clear,Ann"      | 2
  bo          | "clear,Bo"       | 3
  nobody      | "clear,"         | 4
  only_spaces | "clear,  "       | 4
  split_name  | "clear,A nn"     | 5
}

// Nests 1 and 11 have eggs 10 and 0, which are only the same if their cells run together.
test "each repeated row is named with the earliest like it, and still counts" (
  rows: List<(Bool, Ending)?>,
) {
  var text = "date,nest,eggs,chicks,view,who\n", expected = List<Repeat>()
  for at, row in rows {
    (is_first_nest, ending) = row else {
      text.add(",,,,,\n")
      continue
    }

    text.add("2026-11-01,{if is_first_nest { "1,10" } else { "11,0" }},0,{ending.typed}\n")
    earlier = rows[..at].find_where(
      other => other is some((nest, cells)) and nest == is_first_nest and cells.kind == ending.kind
    )
    if earlier is some(first) { expected.push(Repeat { line: at + 2, first: first + 2 }) }
  }

  noted = parse(text)
  expect noted.repeats == expected
  expect noted.nests.sum(nest => nest.visits.size) == rows.count(row => row is not none)
}
