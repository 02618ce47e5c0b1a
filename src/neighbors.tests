fn pair(lower: NestNumber, higher: NestNumber) -> Neighbors { Neighbors { lower, higher } }

test "only consecutive numbers are neighbors" {
  numbers: List<NestNumber> = [0, 1, 2, 4, 9, 10]
  expect by_number(numbers.map(number => Nest { number, visits: [] }))
    == [pair(0, 1), pair(1, 2), pair(9, 10)]
}

test "a listed pair counts once, whichever way it's written" {
  expect parse("nest,neighbor\n30,7\n2,9\n7,30\n") == [pair(2, 9), pair(7, 30)]
}

test "every listed pair is read, and no other" (rows: List<(u8, u8)>) {
  listed = rows.filter(row => row.0 != row.1)
  pairs = parse("nest,neighbor\n" + listed.map(row => "{row.0},{row.1}\n").join(""))
  expected = Set.of(listed.map(row => pair(min(row.0, row.1), max(row.0, row.1))))
  expect Set.of(pairs) == expected and pairs.size == expected.size
}

test "a bad list is refused" {
  expect parse("nest,neighbor\n3,3\n4,\n") fails sheet.Unreadable {
    problems: [
      "line 2: a nest can't be its own neighbor",
      `line 3: neighbor should be a whole number, not ""`,
    ],
  }
}
