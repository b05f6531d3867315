fn with_tolerance(tolerance: Int) -> Frozen<Register> {
  Frozen.of(Map.of_pairs([(1, Details { tolerance })]))
}

test "of two certificates that straddle a correction, the first to be ready decides" {
  (before, after) = (with_tolerance(10), with_tolerance(20))
  (first, second) = each((before, after), (after, before))
  var basis = Basis(before)
  basis.correct(1, Details { tolerance: 20 })
  expect basis.register == after

  basis.finalize(first)
  expect basis.finalize(second) fails Superseded {}
  basis.finalize(first)
  expect basis.register == first
}
