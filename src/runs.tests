import ./fixtures { kilogram_set, plan_of, subdivision }

type Index = Int where 0 <= it < 10

// Ends the run with differences that say which run and comparison they're from.
fn Run.measure(edit self, number: Int) {
  @end(:measured(@order.indexes.map(index => Difference { mass: number, air_correction: index })))
}

test "after any chain of repeats, each comparison shows its latest difference" (
  repeats: [(Index, List<Index>)],
) {
  var run = Run(Frozen.of(plan_of(kilogram_set(), subdivision)), 1, Map())
  run.measure(0)
  var latest = List.filled(10, 0)
  for at, (first, rest) in repeats.first_items(5) {
    chosen = rest.map(index => Size(index)) + [Size(first)]
    run = run.repeat(chosen)
    expect run.differences() fails Refusal.no_result
    run.measure(at + 1)
    for index in chosen { latest[index] = at + 1 }

    expect run.report(200).findings.map(finding => finding.difference)
      == List.filled_by(10, index => Difference { mass: latest[index], air_correction: index })
  }
}
