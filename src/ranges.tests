const usual = "clutch 2\nlaying 2 to 4\nincubation 34 to 37\nleaving 70 to 90\n"

fn refusal(text: Str) -> Text {
  _ = parse(text) catch e { return e.message }
  "accepted"
}

test "settings come in any order and case, with comments and a byte-order mark" {
  text = "\u{feff}# Gentoo\r\n\r\nLeaving 70 to 90\r\n clutch\t2  # rarely 3\r\n"
    + "first-egg 1970-01-02 to 1970-01-31\r\nincubation 34 to 37\r\nlaying 3 to 3"
    + "\r\nSeason 1970-01-01 to 1970-02-01\r\nRelaying 10 to 20"
  expect parse(text) == Ranges {
    clutch: 2,
    laying: Span { least: 3, most: 3 },
    incubation: Span { least: 34, most: 37 },
    leaving: Span { least: 70, most: 90 },
    relaying: Span { least: 10, most: 20 },
    first_egg: DateRange { first: 1, last: 30 },
    season: DateRange { first: 0, last: 31 },
  }
}

test "any ranges read back" (clutch: ClutchSize, laying: Span, incubation: Span, leaving: Span) {
  text = "clutch {clutch}\nlaying {laying.least} to {laying.most}\n"
    + "incubation {incubation.least} to {incubation.most}\n"
    + "leaving {leaving.least} to {leaving.most}"
  expect parse(text) == Ranges { clutch, laying, incubation, leaving }
}

test "a missing, repeated or unknown setting is refused" {
  expect refusal("") == `a line such as "clutch 2" is missing`
  expect refusal(usual.replace("leaving", "#")) == `a line such as "leaving 70 to 90" is missing`
  expect refusal(usual + "clutch 3") == "line 5: clutch is given twice"
  expect refusal(usual + "molt 3")
    == `line 5: "molt" isn't one of clutch, laying, incubation, leaving, first-egg, season, relaying`
  expect refusal(usual + "season 2026-10-01 to 2026-10-01\n".repeat(2))
    == "line 6: season is given twice"
  expect refusal(usual + "relaying 10 to 20\n".repeat(2)) == "line 6: relaying is given twice"
}

test "a bad clutch is refused" {
  expect refusal(usual.replace("clutch 2", "clutch " + each("", "0", "256", "two", "1 to 2")))
    == `line 1: expected a number of eggs from 1 to 255, as in "clutch 2"`
}

test "a bad span is refused" {
  span = each("4 to 2", "0 to 4", "-1 to 4", "2 to 65536", "2", "2 4", "2 to 4 weeks", "2.5 to 4")
  expect refusal(usual.replace("2 to 4", span))
    == `line 2: expected two numbers of days from 1 to 65535, the smaller first, as in "laying 2 to 4"`
  expect refusal("{usual}relaying {span}")
    == `line 5: expected two numbers of days from 1 to 65535, the smaller first, as in "relaying 10 to 20"`
}

test "a bad range of dates is refused" {
  dates = each("2026-11-02 to 2026-11-01", "2026-02-30 to 2026-11-01", "1 to 2")
  setting = each("first-egg", "season")
  expect refusal("{usual}{setting} {dates}")
    .starts_with("line 5: expected two dates, the earlier first, as in \"{setting} ")
}
