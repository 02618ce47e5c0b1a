// Words the findings for the field team, with what they can act on first.
import time
import ./colony { Review }
import ./findings { Finding }
import ./history { Egg }
import ./losses { Loss }
import ./notes { Visit }
import ./swaps { Swap }

pub fn write(review: Review, losses_day: time.DayNumber? = none) -> Text {
  [
    summary(review),
    laid_again(review),
    losses_day.map(day => losses_section(review, day)) else "",
    section("Possible swaps", review.swaps.flat_map(swap => swap_lines(swap))),
    section("Suspect entries", review.findings.flat_map(finding => suspect_lines(finding))),
    section("Histories", review.findings.flat_map(finding => history_lines(finding))),
  ].join("")
}

// Asking for a day's losses adds their section after the summary, and changes nothing else.
pub proof fn losses_only_add_a_section(review: Review, day: time.DayNumber) {
  claim if write(review) returns plain
      and write(review, day) returns longer
      and summary(review) returns head
      and laid_again(review) returns more
      and losses_section(review, day) returns added {
    cut = head.size + more.size
    longer.bytes == plain.bytes[..cut] + added.bytes + plain.bytes[cut..]
  }
}

fn section(title: Str, lines: [Text]) -> Text {
  if lines.is_empty() { "" } else { "\n{title}\n" + lines.map(line => "  {line}\n").join("") }
}

fn summary(review: Review) -> Text {
  entries = review.findings.sum(finding => finding.nest.visits.size).with_noun("entry", "entries")
  checked = "Checked {entries} for {review.findings.size.with_noun("nest")}"
  if not review.has_suspects() { return "{checked}: nothing is suspect.\n" }

  suspects = review.findings.sum(finding => finding.suspects.size)
  "{checked}: {suspects.with_noun("suspect entry", "suspect entries")}, "
    + "{review.swaps.size.with_noun("possible swap")}.\n"
    + "Look again at {numbered("nest", review.nests_to_revisit())}.\n"
}

fn laid_again(review: Review) -> Text {
  nests = review.findings
    .filter(finding => finding.history.has_replacement())
    .map(finding => Int(finding.nest.number))
  if nests.is_empty() { "" } else { "Laid again at {numbered("nest", nests)}.\n" }
}

fn losses_section(review: Review, day: time.DayNumber) -> Text {
  title = "Losses on {date(day)}"
  found = losses.on(day, review.findings)
  if not found.is_empty() {
    return section(title, found.flat_map(loss => loss_lines(loss)))
  }

  had_visits = review.findings.any(finding => finding.nest.visits.any(visit => visit.day == day))
  section(title, [if had_visits { "None." } else { "No visits." }])
}

fn loss_lines(loss: Loss) -> List<Text> {
  held = contents(loss.eggs, loss.chicks)
  [
    "Nest {loss.nest}, line {loss.entry.line}",
    "  Noted {noted(loss.entry)}, down from {held} on {date(loss.before)}.",
  ]
}

fn swap_lines(swap: Swap) -> List<Text> {
  [
    "Nests {swap.first} and {swap.second}, on {listed(swap.days.map(day => date(day)))}",
    "  Swapping their notes would cut their contradictions from {swap.before} to {swap.after}.",
  ]
}

fn suspect_lines(finding: Finding) -> List<Text> {
  var lines = List<Text>()
  for suspect in finding.suspects {
    visit = suspect.visit
    expected = contents(finding.history.eggs_on(visit.day), finding.history.chicks_on(visit.day))
    lines.push("Nest {finding.nest.number}, {date(visit.day)}, line {visit.line}")
    lines.push("  Noted {noted(visit)}, but the history has {expected}.")
    if not suspect.rivals.is_empty() {
      rivals = suspect.rivals.map(rival => "{date(rival.day)} (line {rival.line})")
      lines.push("  Or this is right, and the notes are wrong on {listed(rivals)}.")
    }
  }

  lines
}

fn noted(visit: Visit) -> Text {
  match visit.view {
    :clear => contents(visit.eggs, visit.chicks)
    :obscured => "at least {contents(visit.eggs, visit.chicks)}"
  }
}

fn contents(eggs: Int, chicks: Int) -> Text {
  if eggs == 0 and chicks == 0 { return "an empty nest" }
  if chicks == 0 { return eggs.with_noun("egg") }
  if eggs == 0 { return chicks.with_noun("chick") }
  "{eggs.with_noun("egg")} and {chicks.with_noun("chick")}"
}

fn history_lines(finding: Finding) -> List<Text> {
  heading = "Nest {finding.nest.number}"
  if finding.history.first.eggs.is_empty() { return ["{heading}: {no_eggs(finding.nest.visits)}"] }

  last_trusted = finding.nest.visits.last_where(visit => finding.history.rests_on(visit))
    else panic("a history only has eggs if an entry that fits it calls for them")
  var lines: List<Text> = [heading]
  for index, egg in finding.history.first.eggs + finding.history.replacement.eggs {
    if index == finding.history.first.eggs.size { lines.push("  {replacement_line(finding)}") }
    lines.push("  Egg {index + 1}: {life(egg, last_trusted.day)}")
  }

  lines
}

// If the nest was last seen only by blank views, the adult may be sitting on eggs.
fn no_eggs(visits: [Visit]) -> Str {
  latest = visits.filter(visit => visit.day == visits.last()?.day)
  if latest.all(visit => visit.is_blank()) { "no eggs seen" } else { "no eggs" }
}

// The visits are in order of date and then of line, so this names the earliest view.
fn replacement_line(finding: Finding) -> Text {
  view = finding.nest.visits.first_where(visit => finding.history.is_seen_empty(visit))
    else panic("a history only has a replacement if the nest was seen empty")
  "Replacement clutch, after the nest was seen empty on {date(view.day)} (line {view.line})"
}

// Whatever comes after `today` is only a forecast.
fn life(egg: Egg, today: Int) -> Text {
  laid = "laid by {date(egg.laid)}"
  match egg.fate {
    :fails if not egg.is_lost() => "{laid}, overdue and not expected to hatch"
    :fails => "{laid}, lost by {date(egg.gone)}"
    :dies => "{laid}, hatched by {date(egg.opened)}, chick lost by {date(egg.gone)}"
    :fledges if egg.opened > today => "{laid}, due to hatch by {date(egg.opened)}"
    :fledges if egg.gone > today =>
      "{laid}, hatched by {date(egg.opened)}, due to leave by {date(egg.gone)}"
    :fledges => "{laid}, hatched by {date(egg.opened)}, left by {date(egg.gone)}"
  }
}

// Notes from either end of the calendar can imply a day that's off it.
fn date(day: Int) -> Text {
  claim if time.DayNumber.of(day) is not none {
    time.Date.parse(result) is some(printed) and printed.day_number() == day
  }

  if time.DayNumber.of(day) is some(number) { return "{time.Date.from_day_number(number)}" }
  if day < 0 { "a day before the year 0" } else { "a day after the year 9999" }
}

// As in "nest 4" or "nests 4, 7 and 9".
fn numbered(noun: Str, numbers: [Int]) -> Text {
  "{noun}{if numbers.size == 1 { "" } else { "s" }} {listed(numbers.map(number => "{number}"))}"
}

fn listed(items: [Text]) -> Text {
  if items.size < 2 { return items.join("") }
  "{items[..items.size - 1].join(", ")} and {items[items.size - 1]}"
}
