// What the command reads, and what it refuses.
import system
import tasks
import server/scenarios { CommandResult, run_command, write_file }
import ../colony
import ../main { basic_ranges, check, header, usual_ranges, with_tool }
import ../neighbors
import ../notes
import ../ranges
import ../report

test "bad input is refused with its place, and no report" with scenarios {
  with_tool(() => {
    expect check(["1,today,0,0,clear", "1,2026-11-01,0,0,\u{1b}"]) == CommandResult {
      exit_code: 2,
      stderr: "nestcheck: notes: line 2: date should be a date such as 2026-11-05, not \"today\"\n"
        + "nestcheck: notes: line 3: view should be clear or obscured, not \"\\x1b\"\n",
    }

    expect run_command("lost --ranges ranges")
      == CommandResult { exit_code: 2, stderr: "nestcheck: lost: no such file or folder\n" }
    expect run_command("notes").exit_code == 2

    write_file("ranges", "")
    expect check([]) == CommandResult {
      exit_code: 2,
      stderr: "nestcheck: ranges: a line such as \"clutch 2\" is missing\n",
    }
  })
}

test "a bad relaying is refused" with scenarios {
  with_tool(() => {
    write_file("ranges", basic_ranges + "relaying 20 to 10")
    result = check(["1,2026-11-01,2,0,clear"])
    expect result.exit_code == 2 and result.stdout.is_empty()
    expect result.stderr.contains("line 5: expected two numbers of days")
  })
}

test "with a season, a mistyped year is refused" with scenarios {
  with_tool(() => {
    write_file("ranges", basic_ranges + "season 2026-10-01 to 2027-04-30")
    expected = "date should be in the season (2026-10-01 to 2027-04-30)"
    expect check(["1,2026-12-20,0,2,clear", "1,2026-01-03,0,2,clear", "1,2026-01-06,0,2,clear"])
      == CommandResult {
        exit_code: 2,
        stderr: "nestcheck: notes: line 3: {expected}, not \"2026-01-03\"\n"
          + "nestcheck: notes: line 4: {expected}, not \"2026-01-06\"\n",
      }

    expect check(["1,2026-11-01,2,0,clear", "1,2027-05-01,,,obscured"]) == CommandResult {
      exit_code: 2,
      stderr: "nestcheck: notes: line 3: {expected}, not \"2027-05-01\"\n",
    }
  })
}

test "a season includes both ends, and a history may reach outside it" with scenarios {
  with_tool(() => {
    write_file("ranges", basic_ranges + "season 2026-12-20 to 2027-01-06")
    expect check(["1,2026-12-20,0,2,clear", "1,2027-01-03,0,2,clear", "1,2027-01-06,0,2,clear"])
      == CommandResult {
        stdout: """
          Checked 3 entries for 1 nest: nothing is suspect.

          Histories
            Nest 1
              Egg 1: laid by 2026-11-14, hatched by 2026-12-20, due to leave by 2027-03-20
              Egg 2: laid by 2026-11-16, hatched by 2026-12-20, due to leave by 2027-03-20

          """,
      }
  })
}

test "ditto marks can't make a suspect entry vanish" with scenarios {
  with_tool(() => {
    write_file(
      "notes",
      """
        nest,date,eggs,chicks,view,remarks
        1,2026-11-01,1,0,clear,"
        1,2026-11-04,9,0,clear,"
        """,
    )
    result = run_command("notes --ranges ranges")
    expect result.exit_code == 2 and result.stdout.is_empty()
    expect result.stderr.contains("line 2: a quote") and result.stderr.contains("line 3: a quote")
  })
}

test "a stray quote can't make a row vanish" with scenarios {
  with_tool(() => {
    last_line = each(`A2,2026-11-04,dry"`, `windy"`)
    write_file("notes", "{header.trim()},remark\n1,2026-11-01,2,0,clear,\"wet\n{last_line}\n")
    result = run_command("notes --ranges ranges")
    expect result.exit_code == 2 and result.stdout.is_empty()
    expect result.stderr.contains("line 2") and result.stderr.contains("line 3")

    write_file("pairs", "nest,neighbor,remark\n1,2,\"near\n3,four\"\n")
    listed = check([], "--neighbors pairs")
    expect listed.exit_code == 2 and listed.stdout.is_empty()
    expect listed.stderr.contains("line 2") and listed.stderr.contains("line 3")
  })
}

test "commas in a column's name don't get a file with semicolons refused" with scenarios {
  with_tool(() => {
    write_file(
      "notes",
      """
        nest;date;eggs;chicks;view;wind, rain, snow, mud, ice, fog, sun
        1;2026-11-01;2;0;clear;y, n, n, y, n, n, n
        """,
    )
    write_file("pairs", "nest;neighbor;rock, path, wall, pond\n1;2;y, n, n, y\n")
    result = run_command("notes --ranges ranges " + each("", "--neighbors pairs"))
    expect result.exit_code == 0
    expect result.stdout == check(["1,2026-11-01,2,0,clear"]).stdout
  })
}

test "remarks needn't be UTF-8" with scenarios {
  with_tool(() => {
    write_file("notes", concat([
      "nest,date,eggs,chicks,view,who\n1,2026-11-01,0,0,clear,Ren",
      [0xe9],
    ]))
    expect run_command("notes --ranges ranges").exit_code == 0
  })
}

// Changes one byte of the input, or truncates it there.
test "damaged notes are refused or checked, without a hang or a panic" (
  position: u16,
  new_byte: u8?,
) {
  var input =
    concat([header, "1,2026-11-01,1,0,clear\n1,2026-12-04,,1,obscured\n2,2026-11-01,0,2,clear\n"])
  index = Int(position) % input.size
  if new_byte is some(byte) { input[index] = byte } else { input.truncate(index) }
  usual = ranges.parse(usual_ranges)
  nests = notes.parse(system.decode_file_name(input)).nests catch _ { return }
  _ = tasks.isolated(
    limits: tasks.Limits { cpu: :total(5s), memory: 1 << 28 },
    () => report.write(colony.review(nests, neighbors.by_number(nests), usual)).size,
  )
}
