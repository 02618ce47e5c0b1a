// How well the best history of a nest, or those of two nests together, can explain the notes.

// Of two swaps that leave as many contradictions, the likelier one needs fewer replacements, and
// then fewer setbacks. That has to be the order that histories are chosen in, or the search for
// swaps has no floor.
pub data Score { contradictions: Size, replacements: Size, setbacks: Size }

Score is Ordered

pub fn Score.plus(self, other: Score) -> Score {
  Score {
    contradictions: @contradictions + other.contradictions,
    replacements: @replacements + other.replacements,
    setbacks: @setbacks + other.setbacks,
  }
}
