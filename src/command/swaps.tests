// Which swaps the command suggests, and between which nests.
import server/scenarios { CommandResult, write_file }
import ../main { basic_ranges, check, relaying_ranges, with_tool }

// One nest has two eggs and the other has one, but on November 20 they were noted the other way.
fn swapped(first: Int, second: Int) -> List<Text> {
  [10, 15, 20, 25, 30].flat_map(day => [
    "{first},2026-11-{day},{if day == 20 { 1 } else { 2 }},0,clear",
    "{second},2026-11-{day},{if day == 20 { 2 } else { 1 }},0,clear",
  ])
}

test "a swap between neighbors is suggested" with scenarios {
  with_tool(() => {
    expect check(swapped(9, 10)).stdout.starts_with("""
      Checked 10 entries for 2 nests: 2 suspect entries, 1 possible swap.
      Look again at nests 9 and 10.

      Possible swaps
        Nests 9 and 10, on 2026-11-20
          Swapping their notes would cut their contradictions from 2 to 0.

      Suspect entries
      """)
  })
}

test "nests that aren't neighbors aren't swapped" with scenarios {
  with_tool(() => {
    expect check(swapped(9, 11)).stdout.contains("2 suspect entries, 0 possible swaps")
  })
}

test "a list of neighbors replaces the numbering" with scenarios {
  with_tool(() => {
    write_file("pairs", "nest,neighbor\n40,9\n9,77\n")
    report = check(swapped(1, 2) + swapped(9, 40), "--neighbors pairs").stdout
    expect report.contains("1 possible swap.") and report.contains("Nests 9 and 40, on 2026-11-20")

    write_file("pairs", "nest\n")
    expect check([], "--neighbors pairs") == CommandResult {
      exit_code: 2,
      stderr: "nestcheck: pairs: the header has no column named neighbor\n",
    }
  })
}

test "both nests of a swap are revisited, and the biggest swap comes first" with scenarios {
  with_tool(() => {
    entries =
      swapped(1, 2).map(line => line.replace("2,2026-11-20,2,0,clear", "2,2026-11-20,,,obscured"))
    report = check(entries + swapped(5, 6)).stdout
    expect report.contains(
      "3 suspect entries, 2 possible swaps.\nLook again at nests 1, 2, 5 and 6."
    )
    expect report.contains("Possible swaps\n  Nests 5 and 6")
  })
}

test "a nest that lays again can be in a swap" with scenarios {
  with_tool(() => {
    write_file("ranges", relaying_ranges)
    result = check([
      "11,2026-11-01,2,0,clear", "11,2026-11-04,2,0,clear", "11,2026-11-07,0,0,clear",
      "11,2026-11-13,0,0,clear", "11,2026-11-19,1,0,clear", "11,2026-11-22,2,0,clear",
      "11,2026-11-25,1,0,clear", "11,2026-11-28,2,0,clear", "12,2026-11-01,1,0,clear",
      "12,2026-11-04,1,0,clear", "12,2026-11-07,1,0,clear", "12,2026-11-13,1,0,clear",
      "12,2026-11-19,1,0,clear", "12,2026-11-22,1,0,clear", "12,2026-11-25,2,0,clear",
      "12,2026-11-28,1,0,clear",
    ])
    expect result == CommandResult {
      exit_code: 1,
      stdout: """
        Checked 16 entries for 2 nests: 2 suspect entries, 1 possible swap.
        Look again at nests 11 and 12.
        Laid again at nest 11.

        Possible swaps
          Nests 11 and 12, on 2026-11-25
            Swapping their notes would cut their contradictions from 2 to 0.

        Suspect entries
          Nest 11, 2026-11-25, line 8
            Noted 1 egg, but the history has 2 eggs.
            Or this is right, and the notes are wrong on 2026-11-28 (line 9).
          Nest 12, 2026-11-25, line 16
            Noted 2 eggs, but the history has 1 egg.

        Histories
          Nest 11
            Egg 1: laid by 2026-10-30, lost by 2026-11-07
            Egg 2: laid by 2026-11-01, lost by 2026-11-07
            Replacement clutch, after the nest was seen empty on 2026-11-07 (line 4)
            Egg 3: laid by 2026-11-19, due to hatch by 2026-12-26
            Egg 4: laid by 2026-11-22, due to hatch by 2026-12-29
          Nest 12
            Egg 1: laid by 2026-11-01, due to hatch by 2026-12-08

        """,
    }
  })
}

test "a swap with a blank view sends workers to a nest that has no suspect" with scenarios {
  with_tool(() => {
    write_file("ranges", basic_ranges)
    entries: List<Text> = [
      "1,2026-11-11,2,0,clear", "1,2026-11-15,2,0,clear", "1,2026-11-19,2,0,clear",
      "1,2026-11-23,1,0,clear", "1,2026-11-27,2,0,clear", "1,2026-12-01,2,0,clear",
      "1,2026-12-05,2,0,clear", "2,2026-11-11,1,0,clear", "2,2026-11-15,1,0,clear",
      "2,2026-11-19,1,0,clear", "2,2026-11-23,0,0,obscured", "2,2026-11-27,1,0,clear",
      "2,2026-12-01,1,0,clear", "2,2026-12-05,1,0,clear", "5,2026-11-11,2,0,clear",
      "5,2026-11-15,2,0,clear", "5,2026-11-19,2,0,clear", "5,2026-11-23,1,0,clear",
      "5,2026-11-27,2,0,clear", "5,2026-12-01,2,0,clear", "5,2026-12-05,2,0,clear",
      "6,2026-11-11,1,0,clear", "6,2026-11-15,1,0,clear", "6,2026-11-19,1,0,clear",
      "6,2026-11-23,2,0,clear", "6,2026-11-27,1,0,clear", "6,2026-12-01,1,0,clear",
      "6,2026-12-05,1,0,clear",
    ]
    expect check(entries) == CommandResult {
      exit_code: 1,
      stdout: """
        Checked 28 entries for 4 nests: 3 suspect entries, 2 possible swaps.
        Look again at nests 1, 2, 5 and 6.

        Possible swaps
          Nests 5 and 6, on 2026-11-23
            Swapping their notes would cut their contradictions from 2 to 0.
          Nests 1 and 2, on 2026-11-23
            Swapping their notes would cut their contradictions from 1 to 0.

        Suspect entries
          Nest 1, 2026-11-23, line 5
            Noted 1 egg, but the history has 2 eggs.
          Nest 5, 2026-11-23, line 19
            Noted 1 egg, but the history has 2 eggs.
          Nest 6, 2026-11-23, line 26
            Noted 2 eggs, but the history has 1 egg.

        Histories
          Nest 1
            Egg 1: laid by 2026-11-09, due to hatch by 2026-12-16
            Egg 2: laid by 2026-11-11, due to hatch by 2026-12-18
          Nest 2
            Egg 1: laid by 2026-11-11, due to hatch by 2026-12-18
          Nest 5
            Egg 1: laid by 2026-11-09, due to hatch by 2026-12-16
            Egg 2: laid by 2026-11-11, due to hatch by 2026-12-18
          Nest 6
            Egg 1: laid by 2026-11-11, due to hatch by 2026-12-18

        """,
    }
  })
}

test "a swap names both of two separate days" with scenarios {
  with_tool(() => {
    write_file("ranges", basic_ranges)
    entries: List<Text> = [
      "7,2026-11-11,2,0,clear", "7,2026-11-14,2,0,clear", "7,2026-11-17,0,0,clear",
      "7,2026-11-20,2,0,clear", "7,2026-11-23,2,0,clear", "7,2026-11-26,2,0,clear",
      "7,2026-11-29,0,0,clear", "7,2026-12-02,2,0,clear", "7,2026-12-05,2,0,clear",
      "8,2026-11-11,0,0,clear", "8,2026-11-14,0,0,clear", "8,2026-11-17,2,0,clear",
      "8,2026-11-20,0,0,clear", "8,2026-11-23,0,0,clear", "8,2026-11-26,0,0,clear",
      "8,2026-11-29,2,0,clear", "8,2026-12-02,0,0,clear", "8,2026-12-05,0,0,clear",
    ]
    expect check(entries) == CommandResult {
      exit_code: 1,
      stdout: """
        Checked 18 entries for 2 nests: 3 suspect entries, 1 possible swap.
        Look again at nests 7 and 8.

        Possible swaps
          Nests 7 and 8, on 2026-11-17 and 2026-11-29
            Swapping their notes would cut their contradictions from 3 to 0.

        Suspect entries
          Nest 7, 2026-11-17, line 4
            Noted an empty nest, but the history has 2 eggs.
          Nest 7, 2026-11-29, line 8
            Noted an empty nest, but the history has 2 eggs.
          Nest 8, 2026-11-17, line 13
            Noted 2 eggs, but the history has an empty nest.
            Or this is right, and the notes are wrong on 2026-11-29 (line 17).

        Histories
          Nest 7
            Egg 1: laid by 2026-11-09, due to hatch by 2026-12-16
            Egg 2: laid by 2026-11-11, due to hatch by 2026-12-18
          Nest 8
            Egg 1: laid by 2026-11-27, lost by 2026-12-02
            Egg 2: laid by 2026-11-29, lost by 2026-12-02

        """,
    }
  })
}

test "a listed pair gets one swap, even if it's listed both ways, and with tabs" with scenarios {
  with_tool(() => {
    write_file("ranges", basic_ranges)
    write_file("pairs", "Nest\tNeighbor\r\n40\t9\r\n9\t40\r\n")
    entries: List<Text> = [
      "9,2026-11-11,2,0,clear", "9,2026-11-15,2,0,clear", "9,2026-11-19,2,0,clear",
      "9,2026-11-23,1,0,clear", "9,2026-11-27,2,0,clear", "9,2026-12-01,2,0,clear",
      "9,2026-12-05,2,0,clear", "10,2026-11-11,1,0,clear", "10,2026-11-15,1,0,clear",
      "10,2026-11-19,1,0,clear", "10,2026-11-23,2,0,clear", "10,2026-11-27,1,0,clear",
      "10,2026-12-01,1,0,clear", "10,2026-12-05,1,0,clear", "40,2026-11-11,1,0,clear",
      "40,2026-11-15,1,0,clear", "40,2026-11-19,1,0,clear", "40,2026-11-23,2,0,clear",
      "40,2026-11-27,1,0,clear", "40,2026-12-01,1,0,clear", "40,2026-12-05,1,0,clear",
    ]
    expect check(entries, "--neighbors pairs") == CommandResult {
      exit_code: 1,
      stdout: """
        Checked 21 entries for 3 nests: 3 suspect entries, 1 possible swap.
        Look again at nests 9, 10 and 40.

        Possible swaps
          Nests 9 and 40, on 2026-11-23
            Swapping their notes would cut their contradictions from 2 to 0.

        Suspect entries
          Nest 9, 2026-11-23, line 5
            Noted 1 egg, but the history has 2 eggs.
          Nest 10, 2026-11-23, line 12
            Noted 2 eggs, but the history has 1 egg.
          Nest 40, 2026-11-23, line 19
            Noted 2 eggs, but the history has 1 egg.

        Histories
          Nest 9
            Egg 1: laid by 2026-11-09, due to hatch by 2026-12-16
            Egg 2: laid by 2026-11-11, due to hatch by 2026-12-18
          Nest 10
            Egg 1: laid by 2026-11-11, due to hatch by 2026-12-18
          Nest 40
            Egg 1: laid by 2026-11-11, due to hatch by 2026-12-18

        """,
    }
  })
}
