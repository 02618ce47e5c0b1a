// The team's ranges, and the small text file that gives them.
import time

// A bird lays at most one egg a day, and neither incubation nor a chick's stay can take no time.
pub type Days = u16 where it >= 1
pub type ClutchSize = u8 where it >= 1

// Both ends of a span or a range of dates are included.
pub data Span { least: Days, most: Days } where least <= most
pub data DateRange { first: time.DayNumber, last: time.DayNumber } where first <= last

pub fn DateRange.has(self, day: time.DayNumber) -> Bool { @first <= day <= @last }

pub fn DateRange.text(self) -> Text {
  "{time.Date.from_day_number(@first)} to {time.Date.from_day_number(@last)}"
}

pub data Ranges {
  clutch: ClutchSize,            // The most eggs that are laid in one clutch.
  laying: Span,                  // From one egg to the next.
  incubation: Span,              // From laying to hatching.
  leaving: Span,                 // From hatching to leaving the nest.
  relaying: Span? = none,        // From a clutch's last loss to its replacement's first egg.
  first_egg: DateRange? = none,  // When the first clutch may start.
  season: DateRange? = none,     // Limits the entries' dates, and not a history's.
}

table Setting | word: Str    | example: Str {
  clutch      | "clutch"     | "clutch 2"
  laying      | "laying"     | "laying 2 to 4"
  incubation  | "incubation" | "incubation 34 to 37"
  leaving     | "leaving"    | "leaving 70 to 90"
  first_egg   | "first-egg"  | "first-egg 2026-10-20 to 2026-11-30"
  season      | "season"     | "season 2026-10-01 to 2027-04-30"
  relaying    | "relaying"   | "relaying 10 to 20"
}

pub data BadRanges { message: Text }

// A setting's line, without its first word.
data Line { setting: Setting, number: Int, values: List<Text> }

pub fn parse(text: Str) -> Ranges {
  lines = settings_in(text)
  Ranges {
    clutch: required(lines, :clutch).clutch(),
    laying: required(lines, :laying).span(),
    incubation: required(lines, :incubation).span(),
    leaving: required(lines, :leaving).span(),
    relaying: if lines.get(:relaying) is some(line) { line.span() } else { none },
    first_egg: if lines.get(:first_egg) is some(line) { line.date_range() } else { none },
    season: if lines.get(:season) is some(line) { line.date_range() } else { none },
  }
}

fn settings_in(text: Str) -> Map<Setting, Line> {
  var lines = Map<Setting, Line>()
  for index, line in text.trim_prefix("\u{feff}").lines() {
    number = index + 1
    words = line.cut('#').0.words().map(word => word.lower_ascii())
    name = words.first() else continue
    setting = Setting.all.first_where(each => each.word == name) else {
      known = Setting.all.map(each => each.word).join(", ")
      fail BadRanges { message: "line {number}: \"{name}\" isn't one of {known}" }
    }

    if lines.has(setting) {
      fail BadRanges { message: "line {number}: {name} is given twice" }
    }

    lines[setting] = Line { setting, number, values: words[1..] }
  }

  lines
}

fn required(lines: Map<Setting, Line>, setting: Setting) -> Line {
  lines.get(setting)
    else fail BadRanges { message: "a line such as \"{setting.example}\" is missing" }
}

fn Line.clutch(self) -> ClutchSize {
  if @values is [word] and word.to_int() is some(number) and ClutchSize.of(number) is some(clutch) {
    return clutch
  }

  fail @expected("a number of eggs from 1 to 255")
}

fn Line.span(self) -> Span {
  if @values is [from, "to", to]
      and parse_days(from) is some(least)
      and parse_days(to) is some(most)
      and least <= most {
    return Span { least, most }
  }

  fail @expected("two numbers of days from 1 to 65535, the smaller first")
}

fn parse_days(word: Str) -> Days? { Days.of(try word.to_int()) }

fn Line.date_range(self) -> DateRange {
  if @values is [from, "to", to]
      and time.Date.parse(from) is some(first)
      and time.Date.parse(to) is some(last)
      and first <= last {
    return DateRange { first: first.day_number(), last: last.day_number() }
  }

  fail @expected("two dates, the earlier first")
}

fn Line.expected(self, what: Str) -> BadRanges {
  BadRanges { message: "line {@number}: expected {what}, as in \"{@setting.example}\"" }
}
