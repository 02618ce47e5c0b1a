// The warnings, which change neither the report nor the exit code.
import server/scenarios { CommandResult, run_command, write_file }
import ../main {
  basic_ranges, check, header, repeat_warning, unvisited_warning, usual_ranges, with_tool,
}

test "a miscount that's pasted twice gets a warning, and still counts" with scenarios {
  with_tool(() => {
    write_file("ranges", basic_ranges)
    result = check([
      "1,2026-11-01,2,0,clear", "1,2026-11-04,2,0,clear", "1,2026-11-07,1,0,clear",
      "1,2026-11-07,1,0,clear", "1,2026-11-10,2,0,clear",
    ])
    expect result == CommandResult {
      exit_code: 1,
      stdout: """
        Checked 5 entries for 1 nest: 1 suspect entry, 0 possible swaps.
        Look again at nest 1.

        Suspect entries
          Nest 1, 2026-11-10, line 6
            Noted 2 eggs, but the history has 1 egg.

        Histories
          Nest 1
            Egg 1: laid by 2026-10-30, lost by 2026-11-07
            Egg 2: laid by 2026-11-01, due to hatch by 2026-12-08

        """,
      stderr: "nestcheck: warning: line 5 repeats line 4, and both are counted\n",
    }
  })
}

test "two workers' names differ even if they aren't UTF-8" with scenarios {
  with_tool(() => {
    row = "\n1,2026-11-01,0,0,clear,"
    ivan: List<u8> = [0xc8, 0xe2, 0xe0, 0xed]  // These are in Windows-1251.
    oleg: List<u8> = [0xce, 0xeb, 0xe5, 0xe3]
    write_file("notes", concat(["{header.trim()},who", row, ivan, row, oleg, row, ivan]))
    result = run_command("notes --ranges ranges")
    expect result.exit_code == 0 and result.stderr == repeat_warning(4, 2)

    write_file("notes", concat([header.trim(), row.trim_suffix(","), [0xe9]]))
    expect run_command("notes --ranges ranges").stderr
      == "nestcheck: notes: line 2: view should be clear or obscured, not \"clear\\x\{e9}\"\n"
  })
}

test "listed nests with no notes are named once, in rising order" with scenarios {
  with_tool(() => {
    write_file("ranges", basic_ranges)
    write_file("pairs", "nest,neighbor\n11,21\n21,12\n11,9\n")
    expect check(["11,2026-11-01,2,0,clear", "12,2026-11-01,0,0,clear"], "--neighbors pairs")
      == CommandResult {
        stdout: """
          Checked 2 entries for 2 nests: nothing is suspect.

          Histories
            Nest 11
              Egg 1: laid by 2026-10-30, due to hatch by 2026-12-06
              Egg 2: laid by 2026-11-01, due to hatch by 2026-12-08
            Nest 12: no eggs

          """,
        stderr: "nestcheck: warning: listed as neighbors, but with no notes: 9, 21\n",
      }
  })
}

test "a long list of nests with no notes isn't cut short" with scenarios {
  with_tool(() => {
    numbers = List.filled_by(1000, at => 1 + Int(at))
    write_file("pairs", "nest,neighbor\n" + numbers.map(number => "{number},0\n").join(""))
    expect check(["0,2026-11-01,0,0,clear"], "--neighbors pairs").stderr
      == unvisited_warning(numbers)
  })
}

test "a clutch that's large for a penguin is checked, after a warning" with scenarios {
  with_tool(() => {
    write_file("ranges", usual_ranges.replace("clutch 2", "clutch 5"))
    result = check(["1,2026-11-01,5,0,clear"])
    expect result.exit_code == 0 and result.stdout.contains("Egg 5")
    expect result.stderr == "nestcheck: warning: with a clutch of 5, this may take very long\n"
  })
}

test "a large clutch gets its warning even if no nest has that many eggs" with scenarios {
  with_tool(() => {
    write_file("ranges", basic_ranges.replace("clutch 2", "clutch 5"))
    expect check(["1,2026-11-01,1,0,clear"]) == CommandResult {
      stdout: """
        Checked 1 entry for 1 nest: nothing is suspect.

        Histories
          Nest 1
            Egg 1: laid by 2026-11-01, due to hatch by 2026-12-08

        """,
      stderr: "nestcheck: warning: with a clutch of 5, this may take very long\n",
    }
  })
}

test "there are no warnings when any input is refused" with scenarios {
  with_tool(() => {
    write_file("ranges", usual_ranges.replace("clutch 2", "clutch 5"))
    twice: List<Text> = ["1,2026-11-01,0,0,clear", "1,2026-11-01,0,0,clear"]
    expect check(twice + ["1,2026-11-04,0,0,foggy"]) == CommandResult {
      exit_code: 2,
      stderr: "nestcheck: notes: line 4: view should be clear or obscured, not \"foggy\"\n",
    }

    write_file("pairs", "nest,neighbor\n1,2\n3,3\n")
    expect check(twice, "--neighbors pairs") == CommandResult {
      exit_code: 2,
      stderr: "nestcheck: pairs: line 3: a nest can't be its own neighbor\n",
    }
  })
}
