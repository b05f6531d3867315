import ./fixtures { kilogram_set, plan_of, subdivision }

test "a plan's unknowns are the weights that it names, apart from standards" {
  rack = kilogram_set()
  expect plan_of(rack, subdivision).unknowns().map(weight => weight.name[..])
    == ["A", "B", "C", "D", "E"]
  expect plan_of(rack, "K:K").unknowns().is_empty()
}

test "a plan lists each of its weights once, in rack order" {
  plan = plan_of(kilogram_set(), "D:E B:C B:D+E A:B+C+D K:A+B+C+E")
  expect plan.weights.map(weight => weight.name[..]) == ["K", "A", "B", "C", "D", "E"]
  expect plan_of(kilogram_set(), "K:K").weights.map(weight => weight.name[..]) == ["K"]
}

test "loads that differ by a nanogram aren't compared" {
  var rack = kilogram_set()
  rack.place(Weight { name: "F", position: 7, nominal: 100_000_000_001, volume: 1 })
  expect plan_of(rack, "D:E D:F") fails Refusal.nominal_mismatch(
    2,
    100_000_000_000,
    100_000_000_001,
  )
}

test "a weight has to be in the rack, and can be in a load only once" {
  expect plan_of(kilogram_set(), "D:X") fails Refusal.no_such_weight("X")
  expect plan_of(kilogram_set(), "K:A+A") fails Refusal.used_twice("A")
}

test "without a standard, nothing is determined, however many comparisons there are" {
  text = "A:B+C+D A:B+C+E B:C B+D:C+E B:D+E C:D+E D:E"
  expect plan_of(kilogram_set(), text) fails Refusal.undetermined(["A", "B", "C", "D", "E"])
}

test "a refusal leaves out the weights that are determined" {
  expect plan_of(kilogram_set(), "K:A+B+C+D A:B+C+D") fails Refusal.undetermined(["B", "C", "D"])
}

test "a weight that's in both loads cancels out, so that doesn't determine it" {
  expect plan_of(kilogram_set(), "K+D:K+D") fails Refusal.undetermined(["D"])
}

test "a weight counts for load A and against load B" {
  rack = kilogram_set()
  plan = plan_of(rack, "{subdivision} D:D")
  expect column_of(rack.weights[5], plan.comparisons) == [-1, 0, -1, 0, 0, 1, -1, -1, -1, 1, 0]
}
