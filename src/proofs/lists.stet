// Facts about any lists, which the proofs of several modules use.

// If each item of `xs` that passes `f` stands beside an item of `ys` that passes `g`, then at least
// as many of `ys` pass.
pub proof fn counts_side_by_side<A: Exact, B: Exact>(
  xs: [A],
  ys: [B],
  f: fn(A) -> Bool,
  g: fn(B) -> Bool,
) {
  require xs.size <= ys.size and every i in 0..xs.size {
    if f(xs[i]) { g(ys[i]) }
  }

  claim xs.count(f) <= ys.count(g)

  if xs.size > 0 { counts_side_by_side(xs[1..], ys[1..], f, g) }
}
