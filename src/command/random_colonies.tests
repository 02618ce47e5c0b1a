// Runs the command on random colonies in the model's small world, and checks all that it prints.
import random
import time
import server/scenarios { CommandResult, write_file }
import ../main { check, repeat_warning, unvisited_warning, with_tool }
import ../model
import ../notes { Nest, Visit }
import ../ranges { DateRange, Ranges }
import ../reader

// Drawing and running a colony

// These numbers are in another order as text.
const nest_numbers: List<Int> = [8, 9, 10, 1200]

// `nests` has those that were visited, and `entries` has their lines, in the order of the file.
data Colony { ranges: Ranges, nests: List<Nest>, entries: List<Text>, has_neighbor_list: Bool }

fn random_colony(edit rng: random.Rng, may_lay_again: Bool) -> Colony {
  clutch = 1 + rng.below(2)
  ranges = model.small_ranges(edit rng, clutch, may_lay_again)

  var rows = List<(Int, Visit)>()
  for number in nest_numbers {
    visits = if may_lay_again and rng.chance(0.6) {
      model.relaying_visits(edit rng, clutch)
    } else {
      model.random_visits(edit rng, clutch)
    }

    for visit in visits { rows.push((number, visit)) }
  }

  rng.shuffle(edit rows)
  for at in 0..rows.size { rows[at].1.line = at + 2 }
  nests = nest_numbers
    .map(number => Nest { number, visits: rows.filter(row => row.0 == number).map(row => row.1) })
    .filter(nest => not nest.visits.is_empty())
  entries = rows.map(
    ((number, visit)) => "{number},{date(visit.day)},{visit.eggs},{visit.chicks},{visit.view.name}"
  )
  Colony { ranges, nests, entries, has_neighbor_list: rng.chance(0.3) }
}

fn Colony.run(self, options: Str = "") -> CommandResult {
  write_file("ranges", ranges_file(@ranges))
  if not @has_neighbor_list { return check(@entries, options) }
  write_file("pairs", "nest,neighbor\n1200,8\n9,10\n")
  check(@entries, "--neighbors pairs {options}")
}

fn Colony.neighbors(self) -> List<(Int, Int)> {
  [if @has_neighbor_list { (8, 1200) } else { (8, 9) }, (9, 10)]
}

fn ranges_file(given: Ranges) -> Text {
  """
    clutch {given.clutch}
    laying {given.laying.least} to {given.laying.most}
    incubation {given.incubation.least} to {given.incubation.most}
    leaving {given.leaving.least} to {given.leaving.most}
    {given.relaying.map(span => "relaying {span.least} to {span.most}") else ""}
    {given.first_egg.map(days => "first-egg {date(days.first)} to {date(days.last)}") else ""}
    {given.season.map(days => "season {date(days.first)} to {date(days.last)}") else ""}
    """
}

fn date(day: time.DayNumber) -> time.Date { time.Date.from_day_number(day) }

// Checking what it prints

// Returns the colony's report, with a day's losses.
fn check_random_colony(seed: u64, may_lay_again: Bool = false) -> Text {
  var rng = random.new(seed)
  colony = random_colony(edit rng, may_lay_again)
  plain = colony.run()
  colony.check_report(plain)
  colony.check_warnings(plain)
  colony.check_shortest_season(plain)

  day = rng.between(0, 8)
  with_losses = colony.run("--losses {date(day)}")
  colony.check_losses(day, plain, with_losses)
  colony.check_blank_views(edit rng, day, with_losses)
  with_losses.stdout
}

fn Colony.check_report(self, plain: CommandResult) {
  suspects = reader.check_report(plain.stdout, @nests, @neighbors(), @ranges)
  expect plain.exit_code == min(suspects, 1)
}

fn Colony.check_warnings(self, plain: CommandResult) {
  var warnings = ""
  for at, entry in @entries {
    if @entries[..at].find(entry) is some(first) { warnings.add(repeat_warning(at + 2, first + 2)) }
  }

  unvisited = nest_numbers.filter(number => not @nests.any(nest => nest.number == number))
  if @has_neighbor_list and not unvisited.is_empty() { warnings.add(unvisited_warning(unvisited)) }
  expect plain.stderr == warnings
}

// Even the shortest season that includes every entry changes nothing.
fn Colony.check_shortest_season(self, plain: CommandResult) {
  days = @nests.flat_map(nest => nest.visits).map(visit => visit.day)
  if days.min() is some(first) and days.max() is some(last) {
    ranges = Ranges { ..@ranges, season: DateRange { first, last } }
    expect Colony { ..self, ranges }.run() == plain
  }
}

// `--losses` adds its section after the summary, and changes nothing else.
fn Colony.check_losses(
  self,
  day: time.DayNumber,
  plain: CommandResult,
  with_losses: CommandResult,
) {
  summary_size = plain.stdout.cut_text("\n\n").0.trim_end().size + 1
  var expected = copy plain
  expected.stdout.insert(summary_size, reader.losses_section(plain.stdout, day, @nests, @ranges))
  expect with_losses == expected
}

// Blank views, however late, change no loss and nothing that's said of an egg.
fn Colony.check_blank_views(
  self,
  edit rng: random.Rng,
  day: time.DayNumber,
  with_losses: CommandResult,
) {
  blanks = @nests.map(nest => "{nest.number},{date(rng.below(16))},,,obscured")
  with_blanks = Colony { ..self, entries: @entries + blanks }.run("--losses {date(day)}")
  expect eggs_and_losses(with_blanks.stdout) == eggs_and_losses(with_losses.stdout)
}

fn eggs_and_losses(report: Str) -> List<Str> {
  report.lines().filter(line => line.contains("Egg ") or line.contains("down from"))
}

test "all that a report says is true of the notes" (seed: u64, may_lay_again: Bool) with scenarios {
  set_time_limit(120s)
  with_tool(() => { _ = check_random_colony(seed, may_lay_again) })
}

test "many fixed reports are true, and have every kind of sentence between them" with scenarios {
  set_time_limit(120s)
  with_tool(() => {
    var reports = ""
    for seed in 0..150 { reports.add(check_random_colony(u64(seed))) }
    for words in [
      "nothing is suspect",
      "Look again at nest ",
      "Nests 8 and 9",
      "Nests 8 and 1200",
      "2 possible swaps",
      "Noted at least",
      "wrong on",
      ") and ",
      "no eggs\n",
      "no eggs seen",
      "Egg 2",
      "overdue",
      ", lost by",
      "chick lost by",
      "due to hatch",
      "due to leave",
      "left by",
      "down from",
      "None.",
      "No visits.",
    ] {
      expect reports.count(words) > 0
    }
  })
}

test "many fixed reports of nests that lay again are true" with scenarios {
  set_time_limit(120s)
  with_tool(() => {
    var reports = ""
    for seed in 0..150 {
      reports.add(check_random_colony(u64(seed), may_lay_again: true))
    }

    for words in [
      "Laid again at nest ",
      "Laid again at nests ",
      "Egg 4",
      "Nests 8 and 9",
      "down from",
    ] {
      expect reports.count(words) > 0
    }
  })
}
