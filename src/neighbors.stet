// Which nests are close enough to be mistaken for each other.
import ./notes { Nest, NestNumber }

pub data Neighbors { lower: NestNumber, higher: NestNumber } where lower < higher

// Nests with consecutive numbers. A gap in the numbers is a gap on the ground.
pub fn by_number(nests: [Nest]) -> List<Neighbors> {
  numbers = Set.of(nests.map(nest => nest.number))
  nests
    .filter(nest => nest.number > 0 and numbers.has(nest.number - 1))
    .map(nest => Neighbors { lower: nest.number - 1, higher: nest.number })
}
