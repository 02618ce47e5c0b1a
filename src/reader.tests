// Reads a report as a field worker would, and checks each line against the notes and the model. It
// has only the printed words to go by, and calls none of the program's code.
import time
import ./model { Life }
import ./notes { Nest, Visit }
import ./ranges { Ranges, Span }

// Takes the nests in order of number, and returns how many entries are suspect.
pub fn check_report(text: Str, nests: [Nest], pairs: [(Int, Int)], ranges: Ranges) -> Int {
  var report = Report.of(text, ranges)
  swapped = report.read_swaps(nests, pairs)
  var suspect_count = 0, to_revisit = List<Text>()
  for nest in nests {
    count = report.read_nest(nest)
    suspect_count += count
    if count > 0 or swapped.any(pair => pair.0 == nest.number or pair.1 == nest.number) {
      to_revisit.push("{nest.number}")
    }
  }

  expect report.swaps.lines + report.suspects.lines + report.histories.lines == []

  entries = nests.sum(nest => nest.visits.size).with_noun("entry", "entries")
  verdict = if to_revisit.is_empty() {
    "nothing is suspect."
  } else {
    "{suspect_count.with_noun("suspect entry", "suspect entries")}, "
      + "{swapped.size.with_noun("possible swap")}.\n"
      + "Look again at {nests_named(to_revisit)}."
  }

  laid_again = if report.laid_again.is_empty() {
    ""
  } else {
    "\nLaid again at {nests_named(report.laid_again)}."
  }

  expect text.cut_text("\n\n").0.trim_end().replace(" and ", ", ")
    == "Checked {entries} for {nests.size.with_noun("nest")}: {verdict}{laid_again}"
  suspect_count
}

fn nests_named(numbers: [Text]) -> Text {
  "{if numbers.size == 1 { "nest" } else { "nests" }} {numbers.join(", ")}"
}

data Report {
  swaps: Section,
  suspects: Section,
  histories: Section,
  ranges: Ranges,
  laid_again: List<Text> = [],  // The nests whose histories have had a replacement so far.
}

fn Report.of(text: Str, ranges: Ranges) -> Report {
  Report {
    swaps: section(text, "Possible swaps"),
    suspects: section(text, "Suspect entries"),
    histories: section(text, "Histories"),
    ranges,
  }
}

// The lines that haven't been read yet.
data Section { lines: List<Text> }

fn section(report: Str, title: Str) -> Section {
  body = report.cut_text("\n\n{title}\n").1 else ""
  Section { lines: body.cut_text("\n\n").0.lines().map(line => "{line.trim()}") }
}

// If the next line starts this way, reads it and returns the rest of it.
fn Section.next_after(edit self, start: Str) -> Text? {
  rest: Text = try (try @lines.first()).strip_prefix(start)
  _ = @lines.remove(0)
  rest
}

fn items(list: Str) -> List<Text> {
  list.replace(" and ", ", ").split_text(", ").map(item => "{item}")
}

fn day_of(text: Str) -> Int {
  (time.Date.parse(text) else panic("not a date: {text}")).day_number()
}

fn date_of(visit: Visit) -> time.Date { time.Date.from_day_number(visit.day) }

// Swaps

// Returns the pairs that are said to be swapped.
fn Report.read_swaps(edit self, nests: [Nest], pairs: [(Int, Int)]) -> List<(Int, Int)> {
  var swapped = List<(Int, Int)>(), changes = List<Int>()
  while @swaps.next_after("Nests ") is some(line) {
    (names, some(dates)) = line.cut_text(", on ") else panic("no dates: {line}")
    pair = pairs.first_where(each => names == "{each.0} and {each.1}")
      else panic("not neighbors: {line}")
    (first, second) = (visits_to(pair.0, nests), visits_to(pair.1, nests))
    days = items(dates).map(date => day_of(date))
    expect days == model.shared_days(first, second).filter(day => days.has(day))

    before = model.fewest_if_swapped(first, second, [], @ranges)
    after = model.fewest_if_swapped(first, second, days, @ranges)
    expect after < before and not swapped.has(pair)
    expect @swaps.next_after("Swapping their notes would cut their contradictions ")
      == "from {before} to {after}."
    swapped.push(pair)
    changes.push(after - before)
  }

  expect changes.is_sorted()
  for pair in pairs.filter(each => not swapped.has(each)) {
    (first, second) = (visits_to(pair.0, nests), visits_to(pair.1, nests))
    before = model.fewest_if_swapped(first, second, [], @ranges)
    for day in model.shared_days(first, second) {
      expect model.fewest_if_swapped(first, second, [day], @ranges) >= before
    }
  }

  swapped
}

fn visits_to(number: Int, nests: [Nest]) -> List<Visit> {
  nests.filter(nest => nest.number == number).flat_map(nest => nest.visits)
}

// Suspects

// The suspects have to be exactly the entries that the printed history doesn't fit. Returns their
// number.
fn Report.read_nest(edit self, nest: Nest) -> Int {
  visits = nest.visits.sorted_by(visit => (visit.day, visit.line))
  (lives, replaced) = @read_history(nest)
  misfits = visits.filter(visit => model.is_wrong(visit, lives))
  expect model.cost(lives, replaced, visits) == model.fewest(visits, @ranges)
  for visit in misfits {
    expect @suspects.next_after("Nest ") == "{nest.number}, {date_of(visit)}, line {visit.line}"

    (eggs, chicks) = model.contents(visit, lives)
    expect @suspects.next_after(if visit.view == :clear { "Noted " } else { "Noted at least " })
      == "{in_words(visit.eggs, visit.chicks)}, but the history has {in_words(eggs, chicks)}."
    @read_alternative(visit, misfits, visits)
  }

  misfits.size
}

fn in_words(eggs: Int, chicks: Int) -> Text {
  parts =
    [eggs.with_noun("egg"), chicks.with_noun("chick")].filter(words => not words.starts_with("0"))
  if parts.is_empty() { "an empty nest" } else { parts.join(" and ") }
}

fn Report.read_alternative(edit self, suspect: Visit, suspects: [Visit], visits: [Visit]) {
  list = @suspects.next_after("Or this is right, and the notes are wrong on ") else {
    expect model.fewest(visits + List.filled(visits.size, suspect), @ranges).0 > suspects.size
    return
  }

  named = items(list.trim_suffix("."))
  rivals = visits.filter(visit => named.has("{date_of(visit)} (line {visit.line})"))
  expect rivals.size == named.size and not rivals.any(rival => suspects.has(rival))
  expect model.is_alternative(suspect, rivals, suspects, visits, @ranges)
}

// Losses

// Returns the section that `--losses` should add to this report, going by its printed histories.
pub fn losses_section(text: Str, day: time.DayNumber, nests: [Nest], ranges: Ranges) -> Text {
  var report = Report.of(text, ranges), lines = ""
  for nest in nests {
    lives = report.read_history(nest).0
    (entry, before) = model.loss_on(day, nest.visits, lives) else continue
    (eggs, chicks) = model.contents(before, lives)
    lines.add("  Nest {nest.number}, line {entry.line}\n")
    lines.add("    Noted {in_words(entry.eggs, entry.chicks)}, ")
    lines.add("down from {in_words(eggs, chicks)} on {date_of(before)}.\n")
  }

  if lines.is_empty() {
    days = nests.flat_map(nest => nest.visits).map(visit => visit.day)
    lines = if days.has(day) { "  None.\n" } else { "  No visits.\n" }
  }

  "\nLosses on {time.Date.from_day_number(day)}\n{lines}"
}

// Histories

// As in "hatched by 1970-01-05".
data Event { words: Text, day: Int }

// An event with no date is later than any visit.
const undated = 1000

// Returns every egg's life, and how many of them are a clutch that was replaced.
fn Report.read_history(edit self, nest: Nest) -> (List<Life>, Int) {
  heading = @histories.next_after("Nest ")
  first = @read_stories(0)
  named_view = @histories.next_after("Replacement clutch, after the nest was seen empty on ")
  second = @read_stories(first.size)
  expect heading == "{nest.number}{if first.is_empty() { no_eggs(nest.visits) } else { "" }}"
  expect second.is_empty() == (named_view is none)

  lives = (first + second).map(events => possible_life(events, @ranges))
  check_clutch(lives[..first.size], @ranges)
  check_clutch(lives[first.size..], Ranges { ..@ranges, first_egg: none })

  laid_again = lives.get(first.size)?.laid
  trusted =
    nest.visits.filter(visit => not model.is_wrong(visit, lives) and not model.is_blank(visit))
  for events in first { check_evidence(events, trusted, @ranges, laid_again) }
  for events in second { check_evidence(events, trusted, @ranges, none) }

  laid = laid_again else return (lives, 0)
  lost = model.last_loss(lives[..first.size], trusted) else panic("not seen, or not wholly lost")
  expect is_within(laid - lost, @ranges.relaying else panic("no nest may lay again"))
  view = model.empty_views(trusted, lost, laid).min_by(visit => (visit.day, visit.line))
    else panic("never seen empty")
  expect named_view == "{date_of(view)} (line {view.line})"
  @laid_again.push("{nest.number}")
  (lives, first.size)
}

// A nest is only said to have no eggs if its latest date has more than blank views.
fn no_eggs(visits: [Visit]) -> Str {
  looks = visits.filter(visit => not model.is_blank(visit))
  is_hidden = visits.any(visit => looks.all(look => look.day < visit.day))
  if is_hidden { ": no eggs seen" } else { ": no eggs" }
}

// Reads one clutch, whose eggs are numbered on from the `earlier` ones.
fn Report.read_stories(edit self, earlier: Int) -> List<List<Event>> {
  var stories = List<List<Event>>()
  while @histories.next_after("Egg {earlier + stories.size + 1}: ") is some(story) {
    stories.push(story.split_text(", ").map(phrase => {
      (words, date) = phrase.cut_text(" by ")
      Event { words, day: date.map(text => day_of(text)) else undated }
    }))
  }

  stories
}

fn possible_life(events: [Event], ranges: Ranges) -> Life {
  (laid, last) = (events[0].day, events[events.size - 1].day)
  match events.map(event => event.words).join(", ") {
    "laid, lost" | "laid, overdue and not expected to hatch" => {
      expect laid < last
      Life { laid, hatched: none, gone: last, is_setback: true }
    }
    "laid, due to hatch" => {
      expect is_within(last - laid, ranges.incubation)
      Life { laid, hatched: last, gone: last + ranges.leaving.most, is_setback: false }
    }
    "laid, hatched, chick lost" => {
      hatched = events[1].day
      expect is_within(hatched - laid, ranges.incubation)
        and 0 < last - hatched < ranges.leaving.least
      Life { laid, hatched, gone: last, is_setback: true }
    }
    "laid, hatched, left" | "laid, hatched, due to leave" => {
      hatched = events[1].day
      expect is_within(hatched - laid, ranges.incubation)
        and is_within(last - hatched, ranges.leaving)
      Life { laid, hatched, gone: last, is_setback: false }
    }
    else => panic("not a life: {events}")
  }
}

fn check_clutch(lives: [Life], ranges: Ranges) {
  expect lives.size <= ranges.clutch
  for at in 1..lives.size {
    expect is_within(lives[at].laid - lives[at - 1].laid, ranges.laying)
  }

  if ranges.first_egg is some(first_egg) and lives.first() is some(life) {
    expect first_egg.first <= life.laid <= first_egg.last
  }
}

// Nothing is told as past unless a trusted entry comes after it, and only a clear view shows a
// loss. One before a replacement may be dated earlier than that view, if a day later would break
// the ranges.
fn check_evidence(events: [Event], trusted: [Visit], ranges: Ranges, laid_again: Int?) {
  today = trusted.map(visit => Int(visit.day)).max() else panic("no entry calls for this egg")
  for event in events {
    if event.words.starts_with("overdue") {
      expect events[0].day + ranges.incubation.most <= today
    } else {
      expect event.words.starts_with("due") == (event.day > today)
    }

    if event.words.ends_with("lost") {
      is_forced = laid_again is some(laid)
        and ranges.relaying is some(span)
        and (laid - event.day == span.least
          or event.words == "chick lost" and event.day - events[1].day == ranges.leaving.least - 1)
      expect is_forced or trusted.any(visit => visit.day == event.day and visit.view == :clear)
    }
  }
}

fn is_within(days: Int, span: Span) -> Bool { span.least <= days <= span.most }
