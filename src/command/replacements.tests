// What the command says of nests that lay again.
import server/scenarios { CommandResult, write_file }
import ../main { basic_ranges, check, relaying_ranges, with_tool }

test "a nest that lays again isn't suspect, and first-egg limits only its first clutch"
    with scenarios {
  with_tool(() => {
    write_file("ranges", relaying_ranges + "first-egg 2026-10-20 to 2026-11-10")
    result = check([
      "7,2026-11-01,2,0,clear", "7,2026-11-07,1,0,obscured", "7,2026-11-10,0,0,clear",
      "7,2026-11-16,0,0,clear", "7,2026-11-22,1,0,clear", "7,2026-11-25,2,0,clear",
      "7,2026-12-20,1,0,obscured", "7,2026-12-30,0,2,clear", "9,2026-11-01,2,0,clear",
      "9,2026-11-10,2,0,clear", "9,2026-12-10,0,2,clear",
    ])
    expect result == CommandResult {
      stdout: """
        Checked 11 entries for 2 nests: nothing is suspect.
        Laid again at nest 7.

        Histories
          Nest 7
            Egg 1: laid by 2026-10-30, lost by 2026-11-10
            Egg 2: laid by 2026-11-01, lost by 2026-11-10
            Replacement clutch, after the nest was seen empty on 2026-11-10 (line 4)
            Egg 3: laid by 2026-11-22, hatched by 2026-12-29, due to leave by 2027-03-29
            Egg 4: laid by 2026-11-25, hatched by 2026-12-30, due to leave by 2027-03-30
          Nest 9
            Egg 1: laid by 2026-10-30, hatched by 2026-12-06, due to leave by 2027-03-06
            Egg 2: laid by 2026-11-01, hatched by 2026-12-08, due to leave by 2027-03-08

        """,
    }
  })
}

test "both ends of relaying are included, and a day beyond either is suspect" with scenarios {
  with_tool(() => {
    write_file("ranges", relaying_ranges.replace("clutch 2", "clutch 1"))
    result = check([
      "1,2026-11-01,1,0,clear", "1,2026-11-02,0,0,clear", "1,2026-11-11,0,0,clear",
      "1,2026-11-12,1,0,clear", "1,2026-11-13,1,0,clear", "3,2026-11-01,1,0,clear",
      "3,2026-11-02,0,0,clear", "3,2026-11-21,0,0,clear", "3,2026-11-22,1,0,clear",
      "3,2026-11-23,1,0,clear", "5,2026-10-31,1,0,clear", "5,2026-11-01,1,0,clear",
      "5,2026-11-02,0,0,clear", "5,2026-11-03,0,0,clear", "5,2026-11-04,0,0,clear",
      "5,2026-11-10,0,0,clear", "5,2026-11-11,1,0,clear", "7,2026-10-31,1,0,clear",
      "7,2026-11-01,1,0,clear", "7,2026-11-02,0,0,clear", "7,2026-11-22,0,0,clear",
      "7,2026-11-23,1,0,clear", "7,2026-11-24,1,0,clear",
    ])
    expect result == CommandResult {
      exit_code: 1,
      stdout: """
        Checked 23 entries for 4 nests: 2 suspect entries, 0 possible swaps.
        Look again at nests 5 and 7.
        Laid again at nests 1, 3 and 7.

        Suspect entries
          Nest 5, 2026-11-11, line 18
            Noted 1 egg, but the history has an empty nest.
            Or this is right, and the notes are wrong on 2026-11-01 (line 13).
          Nest 7, 2026-11-02, line 21
            Noted an empty nest, but the history has 1 egg.
            Or this is right, and the notes are wrong on 2026-11-22 (line 22).

        Histories
          Nest 1
            Egg 1: laid by 2026-11-01, lost by 2026-11-02
            Replacement clutch, after the nest was seen empty on 2026-11-02 (line 3)
            Egg 2: laid by 2026-11-12, due to hatch by 2026-12-19
          Nest 3
            Egg 1: laid by 2026-11-01, lost by 2026-11-02
            Replacement clutch, after the nest was seen empty on 2026-11-02 (line 8)
            Egg 2: laid by 2026-11-22, due to hatch by 2026-12-29
          Nest 5
            Egg 1: laid by 2026-10-31, lost by 2026-11-02
          Nest 7
            Egg 1: laid by 2026-10-31, lost by 2026-11-13
            Replacement clutch, after the nest was seen empty on 2026-11-22 (line 22)
            Egg 2: laid by 2026-11-23, due to hatch by 2026-12-30

        """,
    }
  })
}

test "a replacement needs a clear view of the empty nest" with scenarios {
  with_tool(() => {
    write_file("ranges", relaying_ranges)
    result = check([
      "1,2026-11-01,0,1,clear", "1,2026-11-04,0,1,clear", "1,2026-11-14,0,0,obscured",
      "1,2026-11-30,1,0,obscured", "3,2026-11-01,0,1,clear", "3,2026-11-04,0,1,clear",
      "3,2026-11-14,0,0,clear", "3,2026-11-30,1,0,obscured",
    ])
    expect result == CommandResult {
      exit_code: 1,
      stdout: """
        Checked 8 entries for 2 nests: 1 suspect entry, 0 possible swaps.
        Look again at nest 1.
        Laid again at nest 3.

        Suspect entries
          Nest 1, 2026-11-30, line 5
            Noted at least 1 egg, but the history has 1 chick.

        Histories
          Nest 1
            Egg 1: laid by 2026-09-28, hatched by 2026-11-01, due to leave by 2027-01-30
          Nest 3
            Egg 1: laid by 2026-09-28, hatched by 2026-11-01, chick lost by 2026-11-14
            Replacement clutch, after the nest was seen empty on 2026-11-14 (line 8)
            Egg 2: laid by 2026-11-30, due to hatch by 2027-01-06

        """,
    }
  })
}

test "a chick that left isn't replaced, nor is a clutch that nobody saw" with scenarios {
  with_tool(() => {
    write_file("ranges", relaying_ranges + "first-egg 2026-10-20 to 2026-11-10")
    result = check([
      "1,2026-10-25,1,0,clear", "1,2026-12-01,0,1,clear", "1,2027-02-15,0,1,clear",
      "1,2027-02-18,0,0,clear", "1,2027-03-02,1,0,clear", "3,2026-10-25,0,0,clear",
      "3,2026-11-06,0,0,clear", "3,2026-11-12,0,0,clear", "3,2026-11-18,0,0,clear",
      "3,2026-11-24,1,0,clear",
    ])
    expect result == CommandResult {
      exit_code: 1,
      stdout: """
        Checked 10 entries for 2 nests: 2 suspect entries, 0 possible swaps.
        Look again at nests 1 and 3.

        Suspect entries
          Nest 1, 2027-03-02, line 6
            Noted 1 egg, but the history has an empty nest.
            Or this is right, and the notes are wrong on 2027-02-15 (line 4).
          Nest 3, 2026-11-24, line 11
            Noted 1 egg, but the history has an empty nest.
            Or this is right, and the notes are wrong on 2026-11-18 (line 10).

        Histories
          Nest 1
            Egg 1: laid by 2026-10-25, hatched by 2026-12-01, left by 2027-02-18
          Nest 3: no eggs

        """,
    }
  })
}

test "a loss before a replacement is dated as early as relaying requires" with scenarios {
  with_tool(() => {
    write_file("ranges", relaying_ranges)
    result = check([
      "1,2026-11-01,2,0,clear", "1,2026-11-04,2,0,clear", "1,2026-11-13,0,0,clear",
      "1,2026-11-16,1,0,clear", "1,2026-11-19,2,0,clear",
    ])
    expect result == CommandResult {
      stdout: """
        Checked 5 entries for 1 nest: nothing is suspect.
        Laid again at nest 1.

        Histories
          Nest 1
            Egg 1: laid by 2026-10-30, lost by 2026-11-06
            Egg 2: laid by 2026-11-01, lost by 2026-11-06
            Replacement clutch, after the nest was seen empty on 2026-11-13 (line 4)
            Egg 3: laid by 2026-11-16, due to hatch by 2026-12-23
            Egg 4: laid by 2026-11-19, due to hatch by 2026-12-26

        """,
    }
  })
}

test "one clutch beats two that need as many corrections" with scenarios {
  with_tool(() => {
    write_file("ranges", relaying_ranges)
    result = check([
      "1,2026-11-01,1,0,clear", "1,2026-11-13,2,0,clear", "1,2026-11-16,0,0,clear",
      "1,2026-11-21,2,0,clear", "1,2026-11-23,2,0,clear", "1,2026-12-15,2,0,clear",
    ])
    expect result == CommandResult {
      exit_code: 1,
      stdout: """
        Checked 6 entries for 1 nest: 1 suspect entry, 0 possible swaps.
        Look again at nest 1.

        Suspect entries
          Nest 1, 2026-11-16, line 4
            Noted an empty nest, but the history has 2 eggs.
            Or this is right, and the notes are wrong on 2026-11-13 (line 3).

        Histories
          Nest 1
            Egg 1: laid by 2026-11-01, overdue and not expected to hatch
            Egg 2: laid by 2026-11-05, overdue and not expected to hatch

        """,
    }
  })
}

test "of several views of the empty nest, the earliest is named, and then the lowest line"
    with scenarios {
  with_tool(() => {
    write_file("ranges", relaying_ranges)
    result = check([
      "1,2026-11-10,0,0,clear", "1,2026-11-04,0,0,obscured", "1,2026-11-04,0,0,clear",
      "1,2026-11-04,00,0,clear", "1,2026-11-01,0,1,clear", "1,2026-11-20,1,0,clear",
    ])
    expect result.stdout.contains("seen empty on 2026-11-04 (line 4)\n")
  })
}

test "the longest relaying works at the ends of the calendar" with scenarios {
  with_tool(() => {
    write_file("ranges", basic_ranges + "relaying 1 to 65535")
    result = check([
      "1,0000-01-01,0,1,clear", "1,0000-01-02,0,0,clear", "1,0000-01-03,1,0,clear",
      "3,9999-12-29,0,1,clear", "3,9999-12-30,0,0,clear", "3,9999-12-31,1,0,clear",
      "5,0000-01-01,0,1,clear", "5,0000-01-02,0,0,clear", "5,9999-12-31,0,1,clear",
    ])
    expect result.stdout.contains("Look again at nest 5.\nLaid again at nests 1 and 3.\n")
  })
}
