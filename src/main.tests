// Runs the real main on a simulated machine. The tests here are of the report as a whole. Those in
// command/ take a topic each, and share these helpers.
import server/scenarios { CommandResult, run_command, start_command, write_file }

// A test has these ranges, which are `samples.usual`, unless it writes others.
pub const usual_ranges = "clutch 2\nlaying 2 to 4\nincubation 30 to 35\nleaving 50 to 60\n"

// The example's four required settings, and then its `relaying` and its `first-egg` added in turn.
pub const basic_ranges = "clutch 2\nlaying 2 to 4\nincubation 34 to 37\nleaving 70 to 90\n"
pub const relaying_ranges = basic_ranges + "relaying 10 to 20\n"
pub const first_egg_ranges = relaying_ranges + "first-egg 2026-10-20 to 2026-11-30\n"

pub const header = "nest,date,eggs,chicks,view\n"

pub fn with_tool(scene: fn()) {
  scenarios.run(main, autostart: false, files: [("ranges", usual_ranges)], scene)
}

pub fn check(entries: [Text], options: Str = "") -> CommandResult {
  write_file("notes", header + entries.join("\n"))
  run_command("notes --ranges ranges {options}")
}

pub fn repeat_warning(line: Int, first: Int) -> Text {
  "nestcheck: warning: line {line} repeats line {first}, and both are counted\n"
}

pub fn unvisited_warning(numbers: [Int]) -> Text {
  listed = numbers.map(number => "{number}").join(", ")
  "nestcheck: warning: listed as neighbors, but with no notes: {listed}\n"
}

test "every kind of life is told" with scenarios {
  with_tool(() => {
    result = check([
      "1,2026-11-01,0,0,clear", "1,2026-11-04,1,0,clear", "1,2026-11-07,2,0,clear",
      "1,2026-12-10,0,2,clear", "1,2026-12-20,0,1,clear", "1,2027-02-01,0,0,clear",
      "2,2026-11-01,1,0,clear", "2,2026-11-04,,,obscured", "2,2026-11-07,0,0,clear",
      "3,2026-11-01,1,0,clear", "3,2026-11-04,2,0,clear", "3,2026-12-20,1,1,clear",
      "4,2026-11-01,1,0,obscured", "5,2026-11-01,0,0,clear",
    ])
    expect result == CommandResult {
      stdout: """
        Checked 14 entries for 5 nests: nothing is suspect.

        Histories
          Nest 1
            Egg 1: laid by 2026-11-04, hatched by 2026-12-09, left by 2027-02-01
            Egg 2: laid by 2026-11-07, hatched by 2026-12-10, chick lost by 2026-12-20
          Nest 2
            Egg 1: laid by 2026-11-01, lost by 2026-11-07
          Nest 3
            Egg 1: laid by 2026-11-01, overdue and not expected to hatch
            Egg 2: laid by 2026-11-04, hatched by 2026-12-09, due to leave by 2027-02-07
          Nest 4
            Egg 1: laid by 2026-11-01, due to hatch by 2026-12-06
          Nest 5: no eggs

        """,
    }
  })
}

test "suspect entries come first, with their lines and their rivals" with scenarios {
  with_tool(() => {
    result = check([
      "7,2026-11-01,1,0,clear", "7,2026-11-04,1,1,obscured", "7,2026-11-07,1,0,clear",
      "7,2026-11-10,1,0,clear", "20,2026-11-01,22,0,clear",
    ])
    expect result == CommandResult {
      exit_code: 1,
      stdout: """
        Checked 5 entries for 2 nests: 2 suspect entries, 0 possible swaps.
        Look again at nests 7 and 20.

        Suspect entries
          Nest 7, 2026-11-04, line 3
            Noted at least 1 egg and 1 chick, but the history has 1 egg.
            Or this is right, and the notes are wrong on 2026-11-01 (line 2).
          Nest 20, 2026-11-01, line 6
            Noted 22 eggs, but the history has an empty nest.

        Histories
          Nest 7
            Egg 1: laid by 2026-11-01, due to hatch by 2026-12-06
          Nest 20: no eggs

        """,
    }
  })
}

test "an alternative may name several entries" with scenarios {
  with_tool(() => {
    write_file("ranges", basic_ranges)
    entries: List<Text> = [
      "4,2026-11-01,1,0,clear", "4,2026-11-02,1,0,clear", "4,2026-12-11,0,1,clear",
      "4,2026-12-12,0,1,clear", "4,2026-12-21,1,0,clear", "4,2026-12-22,1,0,clear",
    ]
    expect check(entries) == CommandResult {
      exit_code: 1,
      stdout: """
        Checked 6 entries for 1 nest: 2 suspect entries, 0 possible swaps.
        Look again at nest 4.

        Suspect entries
          Nest 4, 2026-12-21, line 6
            Noted 1 egg, but the history has 1 chick.
            Or this is right, and the notes are wrong on 2026-12-11 (line 4) and 2026-12-12 (line 5).
          Nest 4, 2026-12-22, line 7
            Noted 1 egg, but the history has 1 chick.
            Or this is right, and the notes are wrong on 2026-12-11 (line 4) and 2026-12-12 (line 5).

        Histories
          Nest 4
            Egg 1: laid by 2026-11-01, hatched by 2026-12-08, due to leave by 2027-03-08

        """,
    }
  })
}

test "a mistyped year doesn't turn a forecast into the past" with scenarios {
  with_tool(() => {
    result = check(["1,2026-11-01,0,1,clear", "1,2026-11-04,0,1,clear", "1,2062-11-07,0,1,clear"])
    expect result.stdout.contains("Nest 1, 2062-11-07, line 4")
    expect result.stdout.contains("due to leave by 2026-12-31")
  })
}

test "no entries, and entries at the ends of the calendar" with scenarios {
  with_tool(() => {
    expect check([])
      == CommandResult { stdout: "Checked 0 entries for 0 nests: nothing is suspect.\n" }
    expect check(["1,0000-01-01,0,1,clear"]).stdout.contains("laid by a day before the year 0")
    expect check(["1,9999-12-31,1,0,clear"]).stdout.contains("hatch by a day after the year 9999")
  })
}

test "a reader that goes away ends the tool with 141" with scenarios {
  with_tool(() => {
    write_file("notes", header)
    process = start_command("notes --ranges ranges")
    process.close_output()
    expect process.wait_for_exit(1m) == 141
  })
}
