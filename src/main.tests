// These tests run the real main on a simulated machine.
import random
import time
import server/scenarios { CommandResult, run_command, start_command, write_file }
import ./model
import ./reader

// A test has these ranges, which are `samples.usual`, unless it writes others.
pub const usual_ranges = "clutch 2\nlaying 2 to 4\nincubation 30 to 35\nleaving 50 to 60\n"

// The example's four required settings, and then its `relaying` and its `first-egg` added in turn.
pub const basic_ranges = "clutch 2\nlaying 2 to 4\nincubation 34 to 37\nleaving 70 to 90\n"
pub const relaying_ranges = basic_ranges + "relaying 10 to 20\n"
pub const first_egg_ranges = relaying_ranges + "first-egg 2026-10-20 to 2026-11-30\n"

pub const header = "nest,date,eggs,chicks,view\n"

pub fn with_tool(scene: fn()) {
  scenarios.run(main, autostart: false, files: [("ranges", usual_ranges)], scene)
}

pub fn check(entries: [Text], options: Str = "") -> CommandResult {
  write_file("notes", header + entries.join("\n"))
  run_command("notes --ranges ranges {options}")
}

pub fn repeat_warning(line: Int, first: Int) -> Text {
  "nestcheck: warning: line {line} repeats line {first}, and both are counted\n"
}

pub fn unvisited_warning(numbers: [Int]) -> Text {
  listed = numbers.map(number => "{number}").join(", ")
  "nestcheck: warning: listed as neighbors, but with no notes: {listed}\n"
}

test "every kind of life is told" with scenarios {
  with_tool(() => {
    result = check([
      "1,2026-11-01,0,0,clear", "1,2026-11-04,1,0,clear", "1,2026-11-07,2,0,clear",
      "1,2026-12-10,0,2,clear", "1,2026-12-20,0,1,clear", "1,2027-02-01,0,0,clear",
      "2,2026-11-01,1,0,clear", "2,2026-11-04,,,obscured", "2,2026-11-07,0,0,clear",
      "3,2026-11-01,1,0,clear", "3,2026-11-04,2,0,clear", "3,2026-12-20,1,1,clear",
      "4,2026-11-01,1,0,obscured", "5,2026-11-01,0,0,clear",
    ])
    expect result == CommandResult {
      stdout: """
        Checked 14 entries for 5 nests: nothing is suspect.

        Histories
          Nest 1
            Egg 1: laid by 2026-11-04, hatched by 2026-12-09, left by 2027-02-01
            Egg 2: laid by 2026-11-07, hatched by 2026-12-10, chick lost by 2026-12-20
          Nest 2
            Egg 1: laid by 2026-11-01, lost by 2026-11-07
          Nest 3
            Egg 1: laid by 2026-11-01, overdue and not expected to hatch
            Egg 2: laid by 2026-11-04, hatched by 2026-12-09, due to leave by 2027-02-07
          Nest 4
            Egg 1: laid by 2026-11-01, due to hatch by 2026-12-06
          Nest 5: no eggs

        """,
    }
  })
}

test "suspect entries come first, with their lines and their rivals" with scenarios {
  with_tool(() => {
    result = check([
      "7,2026-11-01,1,0,clear", "7,2026-11-04,1,1,obscured", "7,2026-11-07,1,0,clear",
      "7,2026-11-10,1,0,clear", "20,2026-11-01,22,0,clear",
    ])
    expect result == CommandResult {
      exit_code: 1,
      stdout: """
        Checked 5 entries for 2 nests: 2 suspect entries, 0 possible swaps.
        Look again at nests 7 and 20.

        Suspect entries
          Nest 7, 2026-11-04, line 3
            Noted at least 1 egg and 1 chick, but the history has 1 egg.
            Or this is right, and the notes are wrong on 2026-11-01 (line 2).
          Nest 20, 2026-11-01, line 6
            Noted 22 eggs, but the history has an empty nest.

        Histories
          Nest 7
            Egg 1: laid by 2026-11-01, due to hatch by 2026-12-06
          Nest 20: no eggs

        """,
    }
  })
}

// Runs main on a random colony in the model's small world. Returns its report, with a day's losses.
fn check_random_colony(seed: u64, may_lay_again: Bool = false) -> Text {
  var rng = random.new(seed)
  clutch = 1 + rng.below(2)
  var small = model.small_ranges(edit rng, clutch)
  if may_lay_again { small = model.with_relaying(edit rng, small) }
  write_file("ranges", ranges_file(small))

  // These numbers are in another order as text.
  numbers: List<Int> = [8, 9, 10, 1200]
  var rows = List<(Int, notes.Visit)>()
  for number in numbers {
    visits = if may_lay_again and rng.chance(0.6) {
      model.relaying_visits(edit rng, clutch)
    } else {
      model.random_visits(edit rng, clutch)
    }

    for visit in visits { rows.push((number, visit)) }
  }

  rng.shuffle(edit rows)
  for at in 0..rows.size { rows[at].1.line = at + 2 }
  nests = numbers
    .map(number => notes.Nest {
      number,
      visits: rows.filter(row => row.0 == number).map(row => row.1),
    })
    .filter(nest => not nest.visits.is_empty())

  has_list = rng.chance(0.3)
  write_file("pairs", "nest,neighbor\n1200,8\n9,10\n")
  pairs: List<(Int, Int)> = [if has_list { (8, 1200) } else { (8, 9) }, (9, 10)]

  entries = rows.map(
    ((number, visit)) => "{number},{date(visit.day)},{visit.eggs},{visit.chicks},{visit.view.name}"
  )
  options = if has_list { "--neighbors pairs" } else { "" }
  result = check(entries, options)
  suspects = reader.check_report(result.stdout, nests, pairs, small)
  expect result.exit_code == min(suspects, 1)

  var warnings = ""
  for at, entry in entries {
    if entries[..at].find(entry) is some(first) { warnings.add(repeat_warning(at + 2, first + 2)) }
  }

  unvisited = numbers.filter(number => not nests.any(nest => nest.number == number))
  if has_list and not unvisited.is_empty() { warnings.add(unvisited_warning(unvisited)) }
  expect result.stderr == warnings

  // Even the shortest season that includes every entry changes nothing.
  days = rows.map(row => row.1.day)
  if days.min() is some(first) and days.max() is some(last) {
    write_file("ranges", ranges_file(small) + "\nseason {date(first)} to {date(last)}")
    expect check(entries, options) == result
  }

  // `--losses` adds its section after the summary, and changes nothing else.
  day = rng.between(0, 8)
  summary_size = result.stdout.cut_text("\n\n").0.trim_end().size + 1
  var with_losses = copy result
  with_losses.stdout.insert(summary_size, reader.losses_section(result.stdout, day, nests, small))
  expect check(entries, "{options} --losses {date(day)}") == with_losses

  // Blank views, however late, change no loss and nothing that's said of an egg.
  write_file("ranges", ranges_file(small))
  blanks = nests.map(nest => "{nest.number},{date(rng.below(16))},,,obscured")
  with_blanks = check(entries + blanks, "{options} --losses {date(day)}")
  expect eggs_and_losses(with_blanks.stdout) == eggs_and_losses(with_losses.stdout)
  with_losses.stdout
}

fn eggs_and_losses(report: Str) -> List<Str> {
  report.lines().filter(line => line.contains("Egg ") or line.contains("down from"))
}

fn ranges_file(given: ranges.Ranges) -> Text {
  """
    clutch {given.clutch}
    laying {given.laying.least} to {given.laying.most}
    incubation {given.incubation.least} to {given.incubation.most}
    leaving {given.leaving.least} to {given.leaving.most}
    {given.relaying.map(span => "relaying {span.least} to {span.most}") else ""}
    {given.first_egg.map(days => "first-egg {date(days.first)} to {date(days.last)}") else ""}
    """
}

fn date(day: time.DayNumber) -> time.Date { time.Date.from_day_number(day) }

test "all that a report says is true of the notes" (seed: u64, may_lay_again: Bool) with scenarios {
  set_time_limit(120s)
  with_tool(() => { _ = check_random_colony(seed, may_lay_again) })
}

test "many fixed reports are true, and have every kind of sentence between them" with scenarios {
  set_time_limit(120s)
  with_tool(() => {
    var reports = ""
    for seed in 0..150 { reports.add(check_random_colony(u64(seed))) }
    for words in [
      "nothing is suspect",
      "Look again at nest ",
      "Nests 8 and 9",
      "Nests 8 and 1200",
      "2 possible swaps",
      "Noted at least",
      "wrong on",
      ") and ",
      "no eggs\n",
      "no eggs seen",
      "Egg 2",
      "overdue",
      ", lost by",
      "chick lost by",
      "due to hatch",
      "due to leave",
      "left by",
      "down from",
      "None.",
      "No visits.",
    ] {
      expect reports.count(words) > 0
    }
  })
}

test "many fixed reports of nests that lay again are true" with scenarios {
  set_time_limit(120s)
  with_tool(() => {
    var reports = ""
    for seed in 0..150 {
      reports.add(check_random_colony(u64(seed), may_lay_again: true))
    }

    for words in [
      "Laid again at nest ",
      "Laid again at nests ",
      "Egg 4",
      "Nests 8 and 9",
      "down from",
    ] {
      expect reports.count(words) > 0
    }
  })
}

test "a mistyped year doesn't turn a forecast into the past" with scenarios {
  with_tool(() => {
    result = check(["1,2026-11-01,0,1,clear", "1,2026-11-04,0,1,clear", "1,2062-11-07,0,1,clear"])
    expect result.stdout.contains("Nest 1, 2062-11-07, line 4")
    expect result.stdout.contains("due to leave by 2026-12-31")
  })
}

test "no entries, and entries at the ends of the calendar" with scenarios {
  with_tool(() => {
    expect check([])
      == CommandResult { stdout: "Checked 0 entries for 0 nests: nothing is suspect.\n" }
    expect check(["1,0000-01-01,0,1,clear"]).stdout.contains("laid by a day before the year 0")
    expect check(["1,9999-12-31,1,0,clear"]).stdout.contains("hatch by a day after the year 9999")
  })
}

test "a reader that goes away ends the tool with 141" with scenarios {
  with_tool(() => {
    write_file("notes", header)
    process = start_command("notes --ranges ranges")
    process.close_output()
    expect process.wait_for_exit(1m) == 141
  })
}
