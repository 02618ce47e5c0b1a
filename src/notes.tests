const header = "nest,date,eggs,chicks,view\n"

fn problems_in(text: Str) -> List<Text> {
  _ = parse(text) catch e { return e.problems }
  []
}

test "entries are grouped by nest and put in order" {
  text = header + "10,1970-01-05,1,1,clear\n9,1970-01-03,,1,obscured\n010,1970-01-02,22,0,clear"
  expect parse(text) == [
    Nest { number: 9, visits: [Visit { line: 3, day: 2, eggs: 0, chicks: 1, view: :obscured }] },
    Nest {
      number: 10,
      visits: [
        Visit { line: 4, day: 1, eggs: 22, chicks: 0, view: :clear },
        Visit { line: 2, day: 4, eggs: 1, chicks: 1, view: :clear },
      ],
    },
  ]
}

test "a spreadsheet's export is read, with its extra columns and blank rows" {
  text =
    "\u{feff}Date; Nest ;Who;View;Chicks;Eggs\r\n;;;;;\r\n1970-01-01; 4;\"A; B\";Clear ;0;2\r\n"
  expect parse(text)
    == [Nest { number: 4, visits: [Visit { line: 3, day: 0, eggs: 2, chicks: 0, view: :clear }] }]
}

test "no entry is lost or changed" (entries: List<(u8, Visit)>) {
  var text: Text = header
  for (number, visit) in entries {
    date = time.Date.from_day_number(visit.day)
    text.add("{number},{date},{visit.eggs},{visit.chicks},{visit.view.name}\n")
  }

  nests = parse(text)
  expect nests.sum(nest => nest.visits.size) == entries.size
  for at, (number, visit) in entries {
    expect nests.any(
      nest => nest.number == number and nest.visits.has(Visit { ..visit, line: at + 2 })
    )
  }
}

test "every bad line is reported" {
  text = header
    + "A1,2026-11-01,0,0,clear\n1,2026-11-31,0,0,clear\n1,2026-11-01,-1,0,clear\n"
    + "1,2026-11-01,1,,clear\n1,2026-11-01,1,0,clear\n1,2026-11-01,1,0,\n"
    + "1,2026-11-01,99999999999999999999,0,obscured\n"
  expect problems_in(text) == [
    `line 2: nest should be a whole number, not "A1"`,
    `line 3: date should be a date such as 2026-11-05, not "2026-11-31"`,
    `line 4: eggs should be a whole number, not "-1"`,
    `line 5: chicks should be a whole number, not ""`,
    `line 7: view should be clear or obscured, not ""`,
    `line 8: eggs should be a whole number, not "99999999999999999999"`,
  ]
}

test "a file that isn't a table of notes is refused" {
  expect problems_in("nest,date,eggs\n") == ["the header has no column named chicks or view"]
  expect problems_in("")
    == ["the header has no column named nest or date or eggs or chicks or view"]
  expect problems_in(header + "1,2026-11-01,1\n")
    == ["a row has a different number of cells than the header, on line 2"]
}
