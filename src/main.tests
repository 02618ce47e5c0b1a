// These tests run the real main on a simulated machine.
import random
import time
import server/scenarios { CommandResult, run_command, start_command, write_file }
import ./model
import ./reader

// A test has these ranges, which are `samples.usual`, unless it writes others.
pub const usual_ranges = "clutch 2\nlaying 2 to 4\nincubation 30 to 35\nleaving 50 to 60\n"

// The example's four required settings, and then its `relaying` and its `first-egg` added in turn.
pub const basic_ranges = "clutch 2\nlaying 2 to 4\nincubation 34 to 37\nleaving 70 to 90\n"
pub const relaying_ranges = basic_ranges + "relaying 10 to 20\n"
const first_egg_ranges = relaying_ranges + "first-egg 2026-10-20 to 2026-11-30\n"

pub const header = "nest,date,eggs,chicks,view\n"

pub fn with_tool(scene: fn()) {
  scenarios.run(main, autostart: false, files: [("ranges", usual_ranges)], scene)
}

pub fn check(entries: [Text], options: Str = "") -> CommandResult {
  write_file("notes", header + entries.join("\n"))
  run_command("notes --ranges ranges {options}")
}

pub fn repeat_warning(line: Int, first: Int) -> Text {
  "nestcheck: warning: line {line} repeats line {first}, and both are counted\n"
}

pub fn unvisited_warning(numbers: [Int]) -> Text {
  listed = numbers.map(number => "{number}").join(", ")
  "nestcheck: warning: listed as neighbors, but with no notes: {listed}\n"
}

test "every kind of life is told" with scenarios {
  with_tool(() => {
    result = check([
      "1,2026-11-01,0,0,clear", "1,2026-11-04,1,0,clear", "1,2026-11-07,2,0,clear",
      "1,2026-12-10,0,2,clear", "1,2026-12-20,0,1,clear", "1,2027-02-01,0,0,clear",
      "2,2026-11-01,1,0,clear", "2,2026-11-04,,,obscured", "2,2026-11-07,0,0,clear",
      "3,2026-11-01,1,0,clear", "3,2026-11-04,2,0,clear", "3,2026-12-20,1,1,clear",
      "4,2026-11-01,1,0,obscured", "5,2026-11-01,0,0,clear",
    ])
    expect result == CommandResult {
      stdout: """
        Checked 14 entries for 5 nests: nothing is suspect.

        Histories
          Nest 1
            Egg 1: laid by 2026-11-04, hatched by 2026-12-09, left by 2027-02-01
            Egg 2: laid by 2026-11-07, hatched by 2026-12-10, chick lost by 2026-12-20
          Nest 2
            Egg 1: laid by 2026-11-01, lost by 2026-11-07
          Nest 3
            Egg 1: laid by 2026-11-01, overdue and not expected to hatch
            Egg 2: laid by 2026-11-04, hatched by 2026-12-09, due to leave by 2027-02-07
          Nest 4
            Egg 1: laid by 2026-11-01, due to hatch by 2026-12-06
          Nest 5: no eggs

        """,
    }
  })
}

test "suspect entries come first, with their lines and their rivals" with scenarios {
  with_tool(() => {
    result = check([
      "7,2026-11-01,1,0,clear", "7,2026-11-04,1,1,obscured", "7,2026-11-07,1,0,clear",
      "7,2026-11-10,1,0,clear", "20,2026-11-01,22,0,clear",
    ])
    expect result == CommandResult {
      exit_code: 1,
      stdout: """
        Checked 5 entries for 2 nests: 2 suspect entries, 0 possible swaps.
        Look again at nests 7 and 20.

        Suspect entries
          Nest 7, 2026-11-04, line 3
            Noted at least 1 egg and 1 chick, but the history has 1 egg.
            Or this is right, and the notes are wrong on 2026-11-01 (line 2).
          Nest 20, 2026-11-01, line 6
            Noted 22 eggs, but the history has an empty nest.

        Histories
          Nest 7
            Egg 1: laid by 2026-11-01, due to hatch by 2026-12-06
          Nest 20: no eggs

        """,
    }
  })
}

// Runs main on a random colony in the model's small world. Returns its report, with a day's losses.
fn check_random_colony(seed: u64, may_lay_again: Bool = false) -> Text {
  var rng = random.new(seed)
  clutch = 1 + rng.below(2)
  var small = model.small_ranges(edit rng, clutch)
  if may_lay_again { small = model.with_relaying(edit rng, small) }
  write_file("ranges", ranges_file(small))

  // These numbers are in another order as text.
  numbers: List<Int> = [8, 9, 10, 1200]
  var rows = List<(Int, notes.Visit)>()
  for number in numbers {
    visits = if may_lay_again and rng.chance(0.6) {
      model.relaying_visits(edit rng, clutch)
    } else {
      model.random_visits(edit rng, clutch)
    }

    for visit in visits { rows.push((number, visit)) }
  }

  rng.shuffle(edit rows)
  for at in 0..rows.size { rows[at].1.line = at + 2 }
  nests = numbers
    .map(number => notes.Nest {
      number,
      visits: rows.filter(row => row.0 == number).map(row => row.1),
    })
    .filter(nest => not nest.visits.is_empty())

  has_list = rng.chance(0.3)
  write_file("pairs", "nest,neighbor\n1200,8\n9,10\n")
  pairs: List<(Int, Int)> = [if has_list { (8, 1200) } else { (8, 9) }, (9, 10)]

  entries = rows.map(
    ((number, visit)) => "{number},{date(visit.day)},{visit.eggs},{visit.chicks},{visit.view.name}"
  )
  options = if has_list { "--neighbors pairs" } else { "" }
  result = check(entries, options)
  suspects = reader.check_report(result.stdout, nests, pairs, small)
  expect result.exit_code == min(suspects, 1)

  var warnings = ""
  for at, entry in entries {
    if entries[..at].find(entry) is some(first) { warnings.add(repeat_warning(at + 2, first + 2)) }
  }

  unvisited = numbers.filter(number => not nests.any(nest => nest.number == number))
  if has_list and not unvisited.is_empty() { warnings.add(unvisited_warning(unvisited)) }
  expect result.stderr == warnings

  // Even the shortest season that includes every entry changes nothing.
  days = rows.map(row => row.1.day)
  if days.min() is some(first) and days.max() is some(last) {
    write_file("ranges", ranges_file(small) + "\nseason {date(first)} to {date(last)}")
    expect check(entries, options) == result
  }

  // `--losses` adds its section after the summary, and changes nothing else.
  day = rng.between(0, 8)
  summary_size = result.stdout.cut_text("\n\n").0.trim_end().size + 1
  var with_losses = copy result
  with_losses.stdout.insert(summary_size, reader.losses_section(result.stdout, day, nests, small))
  expect check(entries, "{options} --losses {date(day)}") == with_losses

  // Blank views, however late, change no loss and nothing that's said of an egg.
  write_file("ranges", ranges_file(small))
  blanks = nests.map(nest => "{nest.number},{date(rng.below(16))},,,obscured")
  with_blanks = check(entries + blanks, "{options} --losses {date(day)}")
  expect eggs_and_losses(with_blanks.stdout) == eggs_and_losses(with_losses.stdout)
  with_losses.stdout
}

fn eggs_and_losses(report: Str) -> List<Str> {
  report.lines().filter(line => line.contains("Egg ") or line.contains("down from"))
}

fn ranges_file(given: ranges.Ranges) -> Text {
  """
    clutch {given.clutch}
    laying {given.laying.least} to {given.laying.most}
    incubation {given.incubation.least} to {given.incubation.most}
    leaving {given.leaving.least} to {given.leaving.most}
    {given.relaying.map(span => "relaying {span.least} to {span.most}") else ""}
    {given.first_egg.map(days => "first-egg {date(days.first)} to {date(days.last)}") else ""}
    """
}

fn date(day: time.DayNumber) -> time.Date { time.Date.from_day_number(day) }

test "all that a report says is true of the notes" (seed: u64, may_lay_again: Bool) with scenarios {
  set_time_limit(120s)
  with_tool(() => { _ = check_random_colony(seed, may_lay_again) })
}

test "many fixed reports are true, and have every kind of sentence between them" with scenarios {
  set_time_limit(120s)
  with_tool(() => {
    var reports = ""
    for seed in 0..150 { reports.add(check_random_colony(u64(seed))) }
    for words in [
      "nothing is suspect",
      "Look again at nest ",
      "Nests 8 and 9",
      "Nests 8 and 1200",
      "2 possible swaps",
      "Noted at least",
      "wrong on",
      ") and ",
      "no eggs\n",
      "no eggs seen",
      "Egg 2",
      "overdue",
      ", lost by",
      "chick lost by",
      "due to hatch",
      "due to leave",
      "left by",
      "down from",
      "None.",
      "No visits.",
    ] {
      expect reports.count(words) > 0
    }
  })
}

test "many fixed reports of nests that lay again are true" with scenarios {
  set_time_limit(120s)
  with_tool(() => {
    var reports = ""
    for seed in 0..150 {
      reports.add(check_random_colony(u64(seed), may_lay_again: true))
    }

    for words in [
      "Laid again at nest ",
      "Laid again at nests ",
      "Egg 4",
      "Nests 8 and 9",
      "down from",
    ] {
      expect reports.count(words) > 0
    }
  })
}

test "a mistyped year doesn't turn a forecast into the past" with scenarios {
  with_tool(() => {
    result = check(["1,2026-11-01,0,1,clear", "1,2026-11-04,0,1,clear", "1,2062-11-07,0,1,clear"])
    expect result.stdout.contains("Nest 1, 2062-11-07, line 4")
    expect result.stdout.contains("due to leave by 2026-12-31")
  })
}

test "blank views don't turn a forecast into the past" with scenarios {
  with_tool(() => {
    write_file("ranges", first_egg_ranges)
    entries: List<Text> = [
      "1,2026-11-06,2,0,clear", "1,2026-12-20,,,obscured", "1,2027-03-20,,,obscured",
      "3,2026-11-06,1,0,clear", "3,2026-12-12,0,1,clear", "3,2027-03-20,0,0,obscured",
      "5,2026-11-06,1,0,clear", "5,2026-12-20,0,1,obscured", "5,2027-03-20,,,obscured",
    ]
    expect check(entries) == CommandResult {
      stdout: """
        Checked 9 entries for 3 nests: nothing is suspect.

        Histories
          Nest 1
            Egg 1: laid by 2026-11-04, due to hatch by 2026-12-11
            Egg 2: laid by 2026-11-06, due to hatch by 2026-12-13
          Nest 3
            Egg 1: laid by 2026-11-06, hatched by 2026-12-12, due to leave by 2027-03-12
          Nest 5
            Egg 1: laid by 2026-11-06, hatched by 2026-12-13, due to leave by 2027-03-13

        """,
    }
  })
}

test "a nest whose last visit was a blank view only has no eggs seen" with scenarios {
  with_tool(() => {
    write_file("ranges", first_egg_ranges)
    entries: List<Text> = [
      "1,2026-11-06,,,obscured", "1,2026-12-20,,,obscured", "3,2026-10-28,0,0,clear",
      "3,2026-11-06,0,0,obscured", "5,2026-10-28,,,obscured", "5,2026-11-06,0,0,clear",
      "7,2026-11-06,0,0,clear", "7,2026-11-06,,,obscured",
    ]
    expect check(entries) == CommandResult {
      stdout: """
        Checked 8 entries for 4 nests: nothing is suspect.

        Histories
          Nest 1: no eggs seen
          Nest 3: no eggs seen
          Nest 5: no eggs
          Nest 7: no eggs

        """,
    }
  })
}

const four_nests: List<Text> = [
  "9,2026-11-02,2,0,clear", "3,2026-11-02,1,0,clear", "5,2026-11-02,2,0,clear",
  "9,2026-11-04,2,0,clear", "3,2026-11-06,2,0,clear", "5,2026-11-06,2,0,clear",
  "9,2026-11-10,0,0,clear", "3,2026-11-10,1,0,clear", "5,2026-11-10,2,0,clear",
  "7,2026-11-10,0,0,clear",
]

test "a day's losses follow the summary, in order of nest" with scenarios {
  with_tool(() => {
    write_file("ranges", basic_ranges)
    expect check(four_nests, "--losses 2026-11-10") == CommandResult {
      stdout: """
        Checked 10 entries for 4 nests: nothing is suspect.

        Losses on 2026-11-10
          Nest 3, line 9
            Noted 1 egg, down from 2 eggs on 2026-11-06.
          Nest 9, line 8
            Noted an empty nest, down from 2 eggs on 2026-11-04.

        Histories
          Nest 3
            Egg 1: laid by 2026-11-02, lost by 2026-11-10
            Egg 2: laid by 2026-11-06, due to hatch by 2026-12-13
          Nest 5
            Egg 1: laid by 2026-10-31, due to hatch by 2026-12-07
            Egg 2: laid by 2026-11-02, due to hatch by 2026-12-09
          Nest 7: no eggs
          Nest 9
            Egg 1: laid by 2026-10-31, lost by 2026-11-10
            Egg 2: laid by 2026-11-02, lost by 2026-11-10

        """,
    }
  })
}

test "hatching isn't listed as a loss" with scenarios {
  with_tool(() => {
    write_file("ranges", basic_ranges)
    entries: List<Text> = [
      "1,2026-11-02,1,0,clear", "1,2026-11-06,2,0,clear", "1,2026-12-04,2,0,clear",
      "1,2026-12-14,0,2,clear", "3,2026-11-02,1,0,clear", "3,2026-11-06,2,0,clear",
      "3,2026-12-08,1,1,clear", "3,2026-12-14,0,1,clear",
    ]
    expect check(entries, "--losses 2026-12-14") == CommandResult {
      stdout: """
        Checked 8 entries for 2 nests: nothing is suspect.

        Losses on 2026-12-14
          Nest 3, line 9
            Noted 1 chick, down from 1 egg and 1 chick on 2026-12-08.

        Histories
          Nest 1
            Egg 1: laid by 2026-11-02, hatched by 2026-12-09, due to leave by 2027-03-09
            Egg 2: laid by 2026-11-06, hatched by 2026-12-13, due to leave by 2027-03-13
          Nest 3
            Egg 1: laid by 2026-11-02, hatched by 2026-12-08, chick lost by 2026-12-14
            Egg 2: laid by 2026-11-06, hatched by 2026-12-13, due to leave by 2027-03-13

        """,
    }
  })
}

test "a chick's leaving isn't listed as a loss" with scenarios {
  with_tool(() => {
    write_file("ranges", basic_ranges)
    entries: List<Text> = [
      "1,2026-11-01,0,0,clear", "1,2026-11-02,1,0,clear", "1,2026-12-09,0,1,clear",
      "1,2027-02-20,0,1,clear", "1,2027-02-25,0,0,clear", "3,2026-11-24,0,0,clear",
      "3,2026-11-25,1,0,clear", "3,2027-01-01,0,1,clear", "3,2027-02-20,0,1,clear",
      "3,2027-02-25,0,0,clear",
    ]
    expect check(entries, "--losses 2027-02-25") == CommandResult {
      stdout: """
        Checked 10 entries for 2 nests: nothing is suspect.

        Losses on 2027-02-25
          Nest 3, line 11
            Noted an empty nest, down from 1 chick on 2027-02-20.

        Histories
          Nest 1
            Egg 1: laid by 2026-11-02, hatched by 2026-12-09, left by 2027-02-25
          Nest 3
            Egg 1: laid by 2026-11-25, hatched by 2027-01-01, chick lost by 2027-02-25

        """,
    }
  })
}

test "a suspect entry makes no loss, on the day or at the visit before" with scenarios {
  with_tool(() => {
    write_file("ranges", basic_ranges)
    entries: List<Text> = [
      "1,2026-11-02,2,0,clear", "1,2026-11-06,2,0,clear", "1,2026-11-10,1,0,clear",
      "1,2026-11-14,2,0,clear", "1,2026-11-18,2,0,clear", "3,2026-11-02,2,0,clear",
      "3,2026-11-06,3,0,clear", "3,2026-11-10,2,0,clear",
    ]
    expect check(entries, "--losses 2026-11-10") == CommandResult {
      exit_code: 1,
      stdout: """
        Checked 8 entries for 2 nests: 2 suspect entries, 0 possible swaps.
        Look again at nests 1 and 3.

        Losses on 2026-11-10
          None.

        Suspect entries
          Nest 1, 2026-11-10, line 4
            Noted 1 egg, but the history has 2 eggs.
          Nest 3, 2026-11-06, line 8
            Noted 3 eggs, but the history has 2 eggs.

        Histories
          Nest 1
            Egg 1: laid by 2026-10-31, due to hatch by 2026-12-07
            Egg 2: laid by 2026-11-02, due to hatch by 2026-12-09
          Nest 3
            Egg 1: laid by 2026-10-31, due to hatch by 2026-12-07
            Egg 2: laid by 2026-11-02, due to hatch by 2026-12-09

        """,
    }
  })
}

test "losses come after the nests that laid again, and name the lowest trusted line"
    with scenarios {
  with_tool(() => {
    write_file("ranges", relaying_ranges)
    entries: List<Text> = [
      "4,2026-11-02,2,0,clear", "4,2026-11-06,2,0,clear", "4,2026-11-10,3,0,clear",
      "4,2026-11-10,0,0,clear", "4,2026-11-10,0,0,clear", "4,2026-11-18,0,0,clear",
      "4,2026-11-26,1,0,clear", "4,2026-12-04,2,0,clear",
    ]
    expect check(entries, "--losses 2026-11-10") == CommandResult {
      exit_code: 1,
      stdout: """
        Checked 8 entries for 1 nest: 1 suspect entry, 0 possible swaps.
        Look again at nest 4.
        Laid again at nest 4.

        Losses on 2026-11-10
          Nest 4, line 5
            Noted an empty nest, down from 2 eggs on 2026-11-06.

        Suspect entries
          Nest 4, 2026-11-10, line 4
            Noted 3 eggs, but the history has an empty nest.

        Histories
          Nest 4
            Egg 1: laid by 2026-10-31, lost by 2026-11-10
            Egg 2: laid by 2026-11-02, lost by 2026-11-10
            Replacement clutch, after the nest was seen empty on 2026-11-10 (line 5)
            Egg 3: laid by 2026-11-26, due to hatch by 2027-01-02
            Egg 4: laid by 2026-11-30, due to hatch by 2027-01-06

        """,
      stderr: repeat_warning(6, 5),
    }
  })
}

test "losses come before swaps, and are those of the notes as written" with scenarios {
  with_tool(() => {
    write_file("ranges", basic_ranges)
    entries: List<Text> = [
      "1,2026-11-02,2,0,clear", "2,2026-11-02,1,0,clear", "5,2026-11-02,2,0,clear",
      "1,2026-11-05,2,0,clear", "2,2026-11-05,1,0,clear", "1,2026-11-08,2,0,clear",
      "2,2026-11-09,1,0,clear", "2,2026-11-08,1,0,clear", "1,2026-11-12,1,0,clear",
      "2,2026-11-12,2,0,clear", "1,2026-11-16,2,0,clear", "2,2026-11-16,1,0,clear",
      "1,2026-11-20,2,0,clear", "2,2026-11-20,1,0,clear", "5,2026-11-12,1,0,clear",
    ]
    expect check(entries, "--losses 2026-11-12") == CommandResult {
      exit_code: 1,
      stdout: """
        Checked 15 entries for 3 nests: 2 suspect entries, 1 possible swap.
        Look again at nests 1 and 2.

        Losses on 2026-11-12
          Nest 5, line 16
            Noted 1 egg, down from 2 eggs on 2026-11-02.

        Possible swaps
          Nests 1 and 2, on 2026-11-12
            Swapping their notes would cut their contradictions from 2 to 0.

        Suspect entries
          Nest 1, 2026-11-12, line 10
            Noted 1 egg, but the history has 2 eggs.
          Nest 2, 2026-11-12, line 11
            Noted 2 eggs, but the history has 1 egg.

        Histories
          Nest 1
            Egg 1: laid by 2026-10-31, due to hatch by 2026-12-07
            Egg 2: laid by 2026-11-02, due to hatch by 2026-12-09
          Nest 2
            Egg 1: laid by 2026-11-02, due to hatch by 2026-12-09
          Nest 5
            Egg 1: laid by 2026-10-31, lost by 2026-11-12
            Egg 2: laid by 2026-11-02, due to hatch by 2026-12-09

        """,
    }
  })
}

test "a lost clutch is listed, even after a blank view or a suspect entry" with scenarios {
  with_tool(() => {
    write_file("ranges", first_egg_ranges)
    entries: List<Text> = [
      "1,2026-11-02,2,0,clear", "1,2026-11-06,2,0,clear", "1,2026-11-08,,,obscured",
      "1,2026-11-12,0,0,clear", "1,2026-11-18,1,0,clear", "1,2026-11-22,2,0,clear",
      "3,2026-11-02,2,0,clear", "3,2026-11-06,2,0,clear", "3,2026-11-08,3,0,clear",
      "3,2026-11-12,0,0,clear", "3,2026-11-18,1,0,clear", "3,2026-11-22,2,0,clear",
    ]
    expect check(entries, "--losses 2026-11-12") == CommandResult {
      exit_code: 1,
      stdout: """
        Checked 12 entries for 2 nests: 1 suspect entry, 0 possible swaps.
        Look again at nest 3.
        Laid again at nests 1 and 3.

        Losses on 2026-11-12
          Nest 1, line 5
            Noted an empty nest, down from 2 eggs on 2026-11-06.
          Nest 3, line 11
            Noted an empty nest, down from 2 eggs on 2026-11-06.

        Suspect entries
          Nest 3, 2026-11-08, line 10
            Noted 3 eggs, but the history has an empty nest.

        Histories
          Nest 1
            Egg 1: laid by 2026-10-31, lost by 2026-11-08
            Egg 2: laid by 2026-11-02, lost by 2026-11-08
            Replacement clutch, after the nest was seen empty on 2026-11-12 (line 5)
            Egg 3: laid by 2026-11-18, due to hatch by 2026-12-25
            Egg 4: laid by 2026-11-22, due to hatch by 2026-12-29
          Nest 3
            Egg 1: laid by 2026-10-31, lost by 2026-11-08
            Egg 2: laid by 2026-11-02, lost by 2026-11-08
            Replacement clutch, after the nest was seen empty on 2026-11-12 (line 11)
            Egg 3: laid by 2026-11-18, due to hatch by 2026-12-25
            Egg 4: laid by 2026-11-22, due to hatch by 2026-12-29

        """,
    }
  })
}

test "a blank view doesn't get the loss of an unseen egg listed" with scenarios {
  with_tool(() => {
    write_file("ranges", first_egg_ranges)
    entries: List<Text> = [
      "1,2026-11-28,0,0,clear", "1,2026-11-30,,,obscured", "1,2026-12-02,0,0,clear",
      "1,2026-12-04,1,0,clear", "1,2026-12-08,1,0,clear",
    ]
    expect check(entries, "--losses 2026-12-02") == CommandResult {
      stdout: """
        Checked 5 entries for 1 nest: nothing is suspect.

        Losses on 2026-12-02
          None.

        Histories
          Nest 1
            Egg 1: laid by 2026-11-30, lost by 2026-12-02
            Egg 2: laid by 2026-12-04, due to hatch by 2027-01-10

        """,
    }
  })
}

test "the visit before may be an obscured view, if it notes something" with scenarios {
  with_tool(() => {
    write_file("ranges", first_egg_ranges)
    entries: List<Text> = [
      "1,2026-11-02,1,0,clear", "1,2026-11-06,2,0,clear", "1,2026-11-10,0,0,obscured",
      "1,2026-11-14,1,0,clear", "3,2026-11-02,0,0,clear", "3,2026-11-10,1,0,obscured",
      "3,2026-11-12,,,obscured", "3,2026-11-14,0,0,clear", "5,2026-11-02,1,0,clear",
      "5,2026-11-06,2,0,clear", "5,2026-11-10,,,obscured", "5,2026-11-10,2,0,clear",
      "5,2026-11-14,0,0,clear", "7,2026-11-10,,,obscured", "7,2026-11-14,0,0,clear",
    ]
    expect check(entries, "--losses 2026-11-14") == CommandResult {
      stdout: """
        Checked 15 entries for 4 nests: nothing is suspect.

        Losses on 2026-11-14
          Nest 1, line 5
            Noted 1 egg, down from 2 eggs on 2026-11-06.
          Nest 3, line 9
            Noted an empty nest, down from 1 egg on 2026-11-10.
          Nest 5, line 14
            Noted an empty nest, down from 2 eggs on 2026-11-10.

        Histories
          Nest 1
            Egg 1: laid by 2026-11-02, lost by 2026-11-14
            Egg 2: laid by 2026-11-06, due to hatch by 2026-12-13
          Nest 3
            Egg 1: laid by 2026-11-10, lost by 2026-11-14
          Nest 5
            Egg 1: laid by 2026-11-02, lost by 2026-11-14
            Egg 2: laid by 2026-11-06, lost by 2026-11-14
          Nest 7: no eggs

        """,
    }
  })
}

test "after a blank view, a chick that left is still taken off" with scenarios {
  with_tool(() => {
    write_file("ranges", first_egg_ranges)
    entries: List<Text> = [
      "1,2026-11-01,0,0,clear", "1,2026-11-02,1,0,clear", "1,2026-12-09,0,1,clear",
      "1,2027-02-10,0,1,clear", "1,2027-02-20,,,obscured", "1,2027-02-25,0,0,clear",
      "3,2026-11-24,0,0,clear", "3,2026-11-25,1,0,clear", "3,2027-01-01,0,1,clear",
      "3,2027-02-10,0,1,clear", "3,2027-02-20,,,obscured", "3,2027-02-25,0,0,clear",
    ]
    expect check(entries, "--losses 2027-02-25") == CommandResult {
      stdout: """
        Checked 12 entries for 2 nests: nothing is suspect.

        Losses on 2027-02-25
          Nest 3, line 13
            Noted an empty nest, down from 1 chick on 2027-02-10.

        Histories
          Nest 1
            Egg 1: laid by 2026-11-02, hatched by 2026-12-09, left by 2027-02-25
          Nest 3
            Egg 1: laid by 2026-11-25, hatched by 2027-01-01, chick lost by 2027-02-25

        """,
    }
  })
}

test "any day may be asked for, even one with no visits or outside the season" with scenarios {
  with_tool(() => {
    write_file("ranges", basic_ranges + each("", "season 2026-10-01 to 2027-04-30"))
    day = each("2026-11-11", "0000-01-01", "2028-02-29", "9999-12-31")
    section = "\nLosses on {day}\n  No visits.\n"
    expect check(four_nests, "--losses {day}") == CommandResult {
      stdout: check(four_nests).stdout.replace("\nHistories", "{section}\nHistories"),
    }

    expect check([], "--losses {day}").stdout == check([]).stdout + section
  })
}

test "a day with only an obscured view has visits, and no losses" with scenarios {
  with_tool(() => {
    result = check(["1,2026-11-06,2,0,clear", "1,2026-11-10,1,0,obscured"], "--losses 2026-11-10")
    expect result.stdout.contains("\n\nLosses on 2026-11-10\n  None.\n\nHistories\n")
  })
}

test "a day that isn't a real date is quoted and refused, with no warnings" with scenarios {
  with_tool(() => {
    typed = each("2026-11-31", "2027-02-29", "2026-1-5", "10/11/2026", "today", "")
    expect check(four_nests + four_nests, "--losses={typed}") == CommandResult {
      exit_code: 2,
      stderr: "nestcheck: --losses should be a date such as 2026-11-05, not \"{typed}\"\n",
    }
  })
}

test "no entries, and entries at the ends of the calendar" with scenarios {
  with_tool(() => {
    expect check([])
      == CommandResult { stdout: "Checked 0 entries for 0 nests: nothing is suspect.\n" }
    expect check(["1,0000-01-01,0,1,clear"]).stdout.contains("laid by a day before the year 0")
    expect check(["1,9999-12-31,1,0,clear"]).stdout.contains("hatch by a day after the year 9999")
  })
}

test "a reader that goes away ends the tool with 141" with scenarios {
  with_tool(() => {
    write_file("notes", header)
    process = start_command("notes --ranges ranges")
    process.close_output()
    expect process.wait_for_exit(1m) == 141
  })
}
