// What `--losses` lists. blank_views.tests has the cases with blank views.
import server/scenarios { CommandResult, write_file }
import ../main { basic_ranges, check, relaying_ranges, repeat_warning, with_tool }

const four_nests: List<Text> = [
  "9,2026-11-02,2,0,clear", "3,2026-11-02,1,0,clear", "5,2026-11-02,2,0,clear",
  "9,2026-11-04,2,0,clear", "3,2026-11-06,2,0,clear", "5,2026-11-06,2,0,clear",
  "9,2026-11-10,0,0,clear", "3,2026-11-10,1,0,clear", "5,2026-11-10,2,0,clear",
  "7,2026-11-10,0,0,clear",
]

test "a day's losses follow the summary, in order of nest" with scenarios {
  with_tool(() => {
    write_file("ranges", basic_ranges)
    expect check(four_nests, "--losses 2026-11-10") == CommandResult {
      stdout: """
        Checked 10 entries for 4 nests: nothing is suspect.

        Losses on 2026-11-10
          Nest 3, line 9
            Noted 1 egg, down from 2 eggs on 2026-11-06.
          Nest 9, line 8
            Noted an empty nest, down from 2 eggs on 2026-11-04.

        Histories
          Nest 3
            Egg 1: laid by 2026-11-02, lost by 2026-11-10
            Egg 2: laid by 2026-11-06, due to hatch by 2026-12-13
          Nest 5
            Egg 1: laid by 2026-10-31, due to hatch by 2026-12-07
            Egg 2: laid by 2026-11-02, due to hatch by 2026-12-09
          Nest 7: no eggs
          Nest 9
            Egg 1: laid by 2026-10-31, lost by 2026-11-10
            Egg 2: laid by 2026-11-02, lost by 2026-11-10

        """,
    }
  })
}

test "hatching isn't listed as a loss" with scenarios {
  with_tool(() => {
    write_file("ranges", basic_ranges)
    entries: List<Text> = [
      "1,2026-11-02,1,0,clear", "1,2026-11-06,2,0,clear", "1,2026-12-04,2,0,clear",
      "1,2026-12-14,0,2,clear", "3,2026-11-02,1,0,clear", "3,2026-11-06,2,0,clear",
      "3,2026-12-08,1,1,clear", "3,2026-12-14,0,1,clear",
    ]
    expect check(entries, "--losses 2026-12-14") == CommandResult {
      stdout: """
        Checked 8 entries for 2 nests: nothing is suspect.

        Losses on 2026-12-14
          Nest 3, line 9
            Noted 1 chick, down from 1 egg and 1 chick on 2026-12-08.

        Histories
          Nest 1
            Egg 1: laid by 2026-11-02, hatched by 2026-12-09, due to leave by 2027-03-09
            Egg 2: laid by 2026-11-06, hatched by 2026-12-13, due to leave by 2027-03-13
          Nest 3
            Egg 1: laid by 2026-11-02, hatched by 2026-12-08, chick lost by 2026-12-14
            Egg 2: laid by 2026-11-06, hatched by 2026-12-13, due to leave by 2027-03-13

        """,
    }
  })
}

test "a chick's leaving isn't listed as a loss" with scenarios {
  with_tool(() => {
    write_file("ranges", basic_ranges)
    entries: List<Text> = [
      "1,2026-11-01,0,0,clear", "1,2026-11-02,1,0,clear", "1,2026-12-09,0,1,clear",
      "1,2027-02-20,0,1,clear", "1,2027-02-25,0,0,clear", "3,2026-11-24,0,0,clear",
      "3,2026-11-25,1,0,clear", "3,2027-01-01,0,1,clear", "3,2027-02-20,0,1,clear",
      "3,2027-02-25,0,0,clear",
    ]
    expect check(entries, "--losses 2027-02-25") == CommandResult {
      stdout: """
        Checked 10 entries for 2 nests: nothing is suspect.

        Losses on 2027-02-25
          Nest 3, line 11
            Noted an empty nest, down from 1 chick on 2027-02-20.

        Histories
          Nest 1
            Egg 1: laid by 2026-11-02, hatched by 2026-12-09, left by 2027-02-25
          Nest 3
            Egg 1: laid by 2026-11-25, hatched by 2027-01-01, chick lost by 2027-02-25

        """,
    }
  })
}

test "a suspect entry makes no loss, on the day or at the visit before" with scenarios {
  with_tool(() => {
    write_file("ranges", basic_ranges)
    entries: List<Text> = [
      "1,2026-11-02,2,0,clear", "1,2026-11-06,2,0,clear", "1,2026-11-10,1,0,clear",
      "1,2026-11-14,2,0,clear", "1,2026-11-18,2,0,clear", "3,2026-11-02,2,0,clear",
      "3,2026-11-06,3,0,clear", "3,2026-11-10,2,0,clear",
    ]
    expect check(entries, "--losses 2026-11-10") == CommandResult {
      exit_code: 1,
      stdout: """
        Checked 8 entries for 2 nests: 2 suspect entries, 0 possible swaps.
        Look again at nests 1 and 3.

        Losses on 2026-11-10
          None.

        Suspect entries
          Nest 1, 2026-11-10, line 4
            Noted 1 egg, but the history has 2 eggs.
          Nest 3, 2026-11-06, line 8
            Noted 3 eggs, but the history has 2 eggs.

        Histories
          Nest 1
            Egg 1: laid by 2026-10-31, due to hatch by 2026-12-07
            Egg 2: laid by 2026-11-02, due to hatch by 2026-12-09
          Nest 3
            Egg 1: laid by 2026-10-31, due to hatch by 2026-12-07
            Egg 2: laid by 2026-11-02, due to hatch by 2026-12-09

        """,
    }
  })
}

test "losses come after the nests that laid again, and name the lowest trusted line"
    with scenarios {
  with_tool(() => {
    write_file("ranges", relaying_ranges)
    entries: List<Text> = [
      "4,2026-11-02,2,0,clear", "4,2026-11-06,2,0,clear", "4,2026-11-10,3,0,clear",
      "4,2026-11-10,0,0,clear", "4,2026-11-10,0,0,clear", "4,2026-11-18,0,0,clear",
      "4,2026-11-26,1,0,clear", "4,2026-12-04,2,0,clear",
    ]
    expect check(entries, "--losses 2026-11-10") == CommandResult {
      exit_code: 1,
      stdout: """
        Checked 8 entries for 1 nest: 1 suspect entry, 0 possible swaps.
        Look again at nest 4.
        Laid again at nest 4.

        Losses on 2026-11-10
          Nest 4, line 5
            Noted an empty nest, down from 2 eggs on 2026-11-06.

        Suspect entries
          Nest 4, 2026-11-10, line 4
            Noted 3 eggs, but the history has an empty nest.

        Histories
          Nest 4
            Egg 1: laid by 2026-10-31, lost by 2026-11-10
            Egg 2: laid by 2026-11-02, lost by 2026-11-10
            Replacement clutch, after the nest was seen empty on 2026-11-10 (line 5)
            Egg 3: laid by 2026-11-26, due to hatch by 2027-01-02
            Egg 4: laid by 2026-11-30, due to hatch by 2027-01-06

        """,
      stderr: repeat_warning(6, 5),
    }
  })
}

test "losses come before swaps, and are those of the notes as written" with scenarios {
  with_tool(() => {
    write_file("ranges", basic_ranges)
    entries: List<Text> = [
      "1,2026-11-02,2,0,clear", "2,2026-11-02,1,0,clear", "5,2026-11-02,2,0,clear",
      "1,2026-11-05,2,0,clear", "2,2026-11-05,1,0,clear", "1,2026-11-08,2,0,clear",
      "2,2026-11-09,1,0,clear", "2,2026-11-08,1,0,clear", "1,2026-11-12,1,0,clear",
      "2,2026-11-12,2,0,clear", "1,2026-11-16,2,0,clear", "2,2026-11-16,1,0,clear",
      "1,2026-11-20,2,0,clear", "2,2026-11-20,1,0,clear", "5,2026-11-12,1,0,clear",
    ]
    expect check(entries, "--losses 2026-11-12") == CommandResult {
      exit_code: 1,
      stdout: """
        Checked 15 entries for 3 nests: 2 suspect entries, 1 possible swap.
        Look again at nests 1 and 2.

        Losses on 2026-11-12
          Nest 5, line 16
            Noted 1 egg, down from 2 eggs on 2026-11-02.

        Possible swaps
          Nests 1 and 2, on 2026-11-12
            Swapping their notes would cut their contradictions from 2 to 0.

        Suspect entries
          Nest 1, 2026-11-12, line 10
            Noted 1 egg, but the history has 2 eggs.
          Nest 2, 2026-11-12, line 11
            Noted 2 eggs, but the history has 1 egg.

        Histories
          Nest 1
            Egg 1: laid by 2026-10-31, due to hatch by 2026-12-07
            Egg 2: laid by 2026-11-02, due to hatch by 2026-12-09
          Nest 2
            Egg 1: laid by 2026-11-02, due to hatch by 2026-12-09
          Nest 5
            Egg 1: laid by 2026-10-31, lost by 2026-11-12
            Egg 2: laid by 2026-11-02, due to hatch by 2026-12-09

        """,
    }
  })
}

test "a listed loss may rest on an entry that the report would swap" with scenarios {
  with_tool(() => {
    write_file("ranges", basic_ranges)
    entries: List<Text> = [
      "1,2026-11-06,2,0,clear", "1,2026-11-10,2,0,clear", "1,2026-11-14,1,0,clear",
      "2,2026-11-02,1,0,clear", "2,2026-11-06,1,0,clear", "2,2026-11-10,1,0,clear",
      "2,2026-11-14,2,0,clear",
    ]
    expect check(entries, "--losses 2026-11-14") == CommandResult {
      exit_code: 1,
      stdout: """
        Checked 7 entries for 2 nests: 1 suspect entry, 1 possible swap.
        Look again at nests 1 and 2.

        Losses on 2026-11-14
          Nest 1, line 4
            Noted 1 egg, down from 2 eggs on 2026-11-10.

        Possible swaps
          Nests 1 and 2, on 2026-11-14
            Swapping their notes would cut their contradictions from 1 to 0.

        Suspect entries
          Nest 2, 2026-11-14, line 8
            Noted 2 eggs, but the history has 1 egg.

        Histories
          Nest 1
            Egg 1: laid by 2026-11-04, lost by 2026-11-14
            Egg 2: laid by 2026-11-06, due to hatch by 2026-12-13
          Nest 2
            Egg 1: laid by 2026-11-02, due to hatch by 2026-12-09

        """,
    }
  })
}

test "an obscured view lists no loss, and nor do chicks of unknown age that are gone"
    with scenarios {
  with_tool(() => {
    write_file("ranges", basic_ranges)
    entries: List<Text> = [
      "1,2026-11-02,1,0,clear", "1,2026-11-06,2,0,clear", "1,2026-12-14,1,0,obscured",
      "3,2026-12-10,0,2,clear", "3,2026-12-14,0,0,clear",
    ]
    expect check(entries, "--losses 2026-12-14") == CommandResult {
      stdout: """
        Checked 5 entries for 2 nests: nothing is suspect.

        Losses on 2026-12-14
          None.

        Histories
          Nest 1
            Egg 1: laid by 2026-11-02, overdue and not expected to hatch
            Egg 2: laid by 2026-11-06, hatched by 2026-12-13, due to leave by 2027-03-13
          Nest 3
            Egg 1: laid by 2026-08-30, hatched by 2026-10-05, left by 2026-12-14
            Egg 2: laid by 2026-09-01, hatched by 2026-10-05, left by 2026-12-14

        """,
    }
  })
}

test "any day may be asked for, even one with no visits or outside the season" with scenarios {
  with_tool(() => {
    write_file("ranges", basic_ranges + each("", "season 2026-10-01 to 2027-04-30"))
    day = each("2026-11-11", "0000-01-01", "2028-02-29", "9999-12-31")
    section = "\nLosses on {day}\n  No visits.\n"
    expect check(four_nests, "--losses {day}") == CommandResult {
      stdout: check(four_nests).stdout.replace("\nHistories", "{section}\nHistories"),
    }

    expect check([], "--losses {day}").stdout == check([]).stdout + section
  })
}

test "notes with no entries have no visits on the day" with scenarios {
  with_tool(() => {
    write_file("ranges", basic_ranges)
    expect check([], "--losses 2026-11-10") == CommandResult {
      stdout: """
        Checked 0 entries for 0 nests: nothing is suspect.

        Losses on 2026-11-10
          No visits.

        """,
    }
  })
}

test "a day with only an obscured view has visits, and no losses" with scenarios {
  with_tool(() => {
    result = check(["1,2026-11-06,2,0,clear", "1,2026-11-10,1,0,obscured"], "--losses 2026-11-10")
    expect result.stdout.contains("\n\nLosses on 2026-11-10\n  None.\n\nHistories\n")
  })
}

test "a day that isn't a real date is quoted and refused, with no warnings" with scenarios {
  with_tool(() => {
    typed = each("2026-11-31", "2027-02-29", "2026-1-5", "10/11/2026", "today", "")
    expect check(four_nests + four_nests, "--losses={typed}") == CommandResult {
      exit_code: 2,
      stderr: "nestcheck: --losses should be a date such as 2026-11-05, not \"{typed}\"\n",
    }
  })
}
