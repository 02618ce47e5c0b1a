// A blank view says nothing about its nest, so neither a history nor a loss may rest on one.
import server/scenarios { CommandResult, write_file }
import ../main { check, first_egg_ranges, with_tool }

test "blank views don't turn a forecast into the past" with scenarios {
  with_tool(() => {
    write_file("ranges", first_egg_ranges)
    entries: List<Text> = [
      "1,2026-11-06,2,0,clear", "1,2026-12-20,,,obscured", "1,2027-03-20,,,obscured",
      "3,2026-11-06,1,0,clear", "3,2026-12-12,0,1,clear", "3,2027-03-20,0,0,obscured",
      "5,2026-11-06,1,0,clear", "5,2026-12-20,0,1,obscured", "5,2027-03-20,,,obscured",
    ]
    expect check(entries) == CommandResult {
      stdout: """
        Checked 9 entries for 3 nests: nothing is suspect.

        Histories
          Nest 1
            Egg 1: laid by 2026-11-04, due to hatch by 2026-12-11
            Egg 2: laid by 2026-11-06, due to hatch by 2026-12-13
          Nest 3
            Egg 1: laid by 2026-11-06, hatched by 2026-12-12, due to leave by 2027-03-12
          Nest 5
            Egg 1: laid by 2026-11-06, hatched by 2026-12-13, due to leave by 2027-03-13

        """,
    }
  })
}

test "a nest whose last visit was a blank view only has no eggs seen" with scenarios {
  with_tool(() => {
    write_file("ranges", first_egg_ranges)
    entries: List<Text> = [
      "1,2026-11-06,,,obscured", "1,2026-12-20,,,obscured", "3,2026-10-28,0,0,clear",
      "3,2026-11-06,0,0,obscured", "5,2026-10-28,,,obscured", "5,2026-11-06,0,0,clear",
      "7,2026-11-06,0,0,clear", "7,2026-11-06,,,obscured",
    ]
    expect check(entries) == CommandResult {
      stdout: """
        Checked 8 entries for 4 nests: nothing is suspect.

        Histories
          Nest 1: no eggs seen
          Nest 3: no eggs seen
          Nest 5: no eggs
          Nest 7: no eggs

        """,
    }
  })
}

test "a lost clutch is listed, even after a blank view or a suspect entry" with scenarios {
  with_tool(() => {
    write_file("ranges", first_egg_ranges)
    entries: List<Text> = [
      "1,2026-11-02,2,0,clear", "1,2026-11-06,2,0,clear", "1,2026-11-08,,,obscured",
      "1,2026-11-12,0,0,clear", "1,2026-11-18,1,0,clear", "1,2026-11-22,2,0,clear",
      "3,2026-11-02,2,0,clear", "3,2026-11-06,2,0,clear", "3,2026-11-08,3,0,clear",
      "3,2026-11-12,0,0,clear", "3,2026-11-18,1,0,clear", "3,2026-11-22,2,0,clear",
    ]
    expect check(entries, "--losses 2026-11-12") == CommandResult {
      exit_code: 1,
      stdout: """
        Checked 12 entries for 2 nests: 1 suspect entry, 0 possible swaps.
        Look again at nest 3.
        Laid again at nests 1 and 3.

        Losses on 2026-11-12
          Nest 1, line 5
            Noted an empty nest, down from 2 eggs on 2026-11-06.
          Nest 3, line 11
            Noted an empty nest, down from 2 eggs on 2026-11-06.

        Suspect entries
          Nest 3, 2026-11-08, line 10
            Noted 3 eggs, but the history has an empty nest.

        Histories
          Nest 1
            Egg 1: laid by 2026-10-31, lost by 2026-11-08
            Egg 2: laid by 2026-11-02, lost by 2026-11-08
            Replacement clutch, after the nest was seen empty on 2026-11-12 (line 5)
            Egg 3: laid by 2026-11-18, due to hatch by 2026-12-25
            Egg 4: laid by 2026-11-22, due to hatch by 2026-12-29
          Nest 3
            Egg 1: laid by 2026-10-31, lost by 2026-11-08
            Egg 2: laid by 2026-11-02, lost by 2026-11-08
            Replacement clutch, after the nest was seen empty on 2026-11-12 (line 11)
            Egg 3: laid by 2026-11-18, due to hatch by 2026-12-25
            Egg 4: laid by 2026-11-22, due to hatch by 2026-12-29

        """,
    }
  })
}

test "a blank view doesn't get the loss of an unseen egg listed" with scenarios {
  with_tool(() => {
    write_file("ranges", first_egg_ranges)
    entries: List<Text> = [
      "1,2026-11-28,0,0,clear", "1,2026-11-30,,,obscured", "1,2026-12-02,0,0,clear",
      "1,2026-12-04,1,0,clear", "1,2026-12-08,1,0,clear",
    ]
    expect check(entries, "--losses 2026-12-02") == CommandResult {
      stdout: """
        Checked 5 entries for 1 nest: nothing is suspect.

        Losses on 2026-12-02
          None.

        Histories
          Nest 1
            Egg 1: laid by 2026-11-30, lost by 2026-12-02
            Egg 2: laid by 2026-12-04, due to hatch by 2027-01-10

        """,
    }
  })
}

test "the visit before may be an obscured view, if it notes something" with scenarios {
  with_tool(() => {
    write_file("ranges", first_egg_ranges)
    entries: List<Text> = [
      "1,2026-11-02,1,0,clear", "1,2026-11-06,2,0,clear", "1,2026-11-10,0,0,obscured",
      "1,2026-11-14,1,0,clear", "3,2026-11-02,0,0,clear", "3,2026-11-10,1,0,obscured",
      "3,2026-11-12,,,obscured", "3,2026-11-14,0,0,clear", "5,2026-11-02,1,0,clear",
      "5,2026-11-06,2,0,clear", "5,2026-11-10,,,obscured", "5,2026-11-10,2,0,clear",
      "5,2026-11-14,0,0,clear", "7,2026-11-10,,,obscured", "7,2026-11-14,0,0,clear",
    ]
    expect check(entries, "--losses 2026-11-14") == CommandResult {
      stdout: """
        Checked 15 entries for 4 nests: nothing is suspect.

        Losses on 2026-11-14
          Nest 1, line 5
            Noted 1 egg, down from 2 eggs on 2026-11-06.
          Nest 3, line 9
            Noted an empty nest, down from 1 egg on 2026-11-10.
          Nest 5, line 14
            Noted an empty nest, down from 2 eggs on 2026-11-10.

        Histories
          Nest 1
            Egg 1: laid by 2026-11-02, lost by 2026-11-14
            Egg 2: laid by 2026-11-06, due to hatch by 2026-12-13
          Nest 3
            Egg 1: laid by 2026-11-10, lost by 2026-11-14
          Nest 5
            Egg 1: laid by 2026-11-02, lost by 2026-11-14
            Egg 2: laid by 2026-11-06, lost by 2026-11-14
          Nest 7: no eggs

        """,
    }
  })
}

test "after a blank view, a chick that left is still taken off" with scenarios {
  with_tool(() => {
    write_file("ranges", first_egg_ranges)
    entries: List<Text> = [
      "1,2026-11-01,0,0,clear", "1,2026-11-02,1,0,clear", "1,2026-12-09,0,1,clear",
      "1,2027-02-10,0,1,clear", "1,2027-02-20,,,obscured", "1,2027-02-25,0,0,clear",
      "3,2026-11-24,0,0,clear", "3,2026-11-25,1,0,clear", "3,2027-01-01,0,1,clear",
      "3,2027-02-10,0,1,clear", "3,2027-02-20,,,obscured", "3,2027-02-25,0,0,clear",
    ]
    expect check(entries, "--losses 2027-02-25") == CommandResult {
      stdout: """
        Checked 12 entries for 2 nests: nothing is suspect.

        Losses on 2027-02-25
          Nest 3, line 13
            Noted an empty nest, down from 1 chick on 2027-02-10.

        Histories
          Nest 1
            Egg 1: laid by 2026-11-02, hatched by 2026-12-09, left by 2027-02-25
          Nest 3
            Egg 1: laid by 2026-11-25, hatched by 2027-01-01, chick lost by 2027-02-25

        """,
    }
  })
}
