// Which nests are close enough to be mistaken for each other.
import ./notes { Nest, NestNumber }
import ./sheet

pub data Neighbors { lower: NestNumber, higher: NestNumber } where lower < higher

// Nests with consecutive numbers. A gap in the numbers is a gap on the ground.
pub fn by_number(nests: [Nest]) -> List<Neighbors> {
  claim every pair in result { pair.higher == pair.lower + 1 }

  // No pair is left out, and none is listed twice.
  claim every lower in nests {
    every higher in nests {
      if higher.number == lower.number + 1 {
        result.any(pair => pair.lower == lower.number and pair.higher == higher.number)
      }
    }
  }

  claim if nests.strictly_sorted((one, next) => one.number < next.number) {
    result.strictly_sorted((one, next) => one.lower < next.lower)
  }

  numbers = Set.of(nests.map(nest => nest.number))
  nests
    .filter(nest => nest.number > 0 and numbers.has(nest.number - 1))
    .map(nest => Neighbors { lower: nest.number - 1, higher: nest.number })
}

// Reads the team's own list, which has a row for each pair, in either order.
pub fn parse(text: Str) -> List<Neighbors> {
  pairs = sheet.read_rows(text, ["nest", "neighbor"], row => {
    nest = notes.nest_number(row, "nest")
    neighbor = notes.nest_number(row, "neighbor")
    if nest == neighbor {
      fail sheet.BadCell { message: "a nest can't be its own neighbor" }
    }

    Neighbors { lower: min(nest, neighbor), higher: max(nest, neighbor) }
  })

  Set.of(pairs).keys().sorted_by(pair => (pair.lower, pair.higher))
}

// The nests that are in a pair and have no notes, so that their pairs can't be tried.
pub fn without_notes(pairs: [Neighbors], nests: [Nest]) -> List<NestNumber> {
  claim every number: NestNumber {
    result.has(number)
      == (pairs.any(pair => pair.lower == number or pair.higher == number)
        and not nests.any(nest => nest.number == number))
  }

  claim result.strictly_sorted((one, next) => one < next)

  noted = Set.of(nests.map(nest => nest.number))
  listed = Set.of(pairs.flat_map(pair => [pair.lower, pair.higher]))
  listed.difference(noted).keys().sorted()
}
