import random
import ./cycles { Densities }
import ./fixtures { difference_of, draw_plan, kilogram_set, plan_of, subdivision }

type Index = Int where 0 <= it < 10

// A difference that says which run and comparison it's from.
fn marked(number: Int, index: Int) -> Difference {
  Difference { mass: number, net_lift: index, densities: Densities { a: number, b: index } }
}

fn Run.measure(edit self, number: Int) {
  @end(:measured(@order.indexes.map(index => marked(number, index))))
}

test "after any chain of repeats, each comparison shows its latest difference" (
  repeats: [(Index, List<Index>)],
) {
  var run = Run(Frozen.of(plan_of(kilogram_set(), subdivision)), 1, Map())
  run.measure(0)
  var latest = List.filled(10, 0)
  for at, (first, rest) in repeats.first_items(5) {
    chosen = rest.map(index => Size(index)) + [Size(first)]
    run = run.repeat(chosen)
    expect run.differences() fails Refusal.no_result
    run.measure(at + 1)
    for index in chosen { latest[index] = at + 1 }

    expect run.report(200).findings.map(finding => finding.difference)
      == List.filled_by(10, index => marked(latest[index], index))
  }
}

// Ends the run with differences that are this far from the truth, which is 0.
fn Run.measure_with(edit self, errors: [Int]) { @end(:measured(errors.map(difference_of))) }

// The specks are only there in the first run, and are of any size up to 16 standard deviations.
test "doing as the robot asks gets rid of any disagreement, in two repeats a speck" (seed: Int) {
  var rng = random.new(seed)
  for _ in 0..50 {
    plan = draw_plan(edit rng)
    specks = plan.comparisons.map(_ => rng.below(2) * rng.below(160))
    var run = Run(Frozen.of(plan), 1, Map())
    run.measure_with(specks)

    // The first repeat is on top of those, since it only tries the likeliest culprits.
    for _ in 0..1 + 2 * specks.count(mass => mass > 0) {
      asked = run.report(10).to_repeat()
      if asked.is_empty() { break }
      run = run.repeat(asked)
      run.measure_with(asked.map(_ => 0))
    }

    expect run.report(10).to_repeat() == []
  }
}
