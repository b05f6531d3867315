import random
import ./fixtures { Job, difference_of, draw_job, steel }
import ./report { Report }
import ./units { gram }

fn report_of(job: Job, masses: [Int]) -> Report {
  Report(job.plan(), masses.map(difference_of), 100)
}

// ## A slow model, which makes one standard an unknown and fits the plan again

// Returns the standard's offset, or none if the plan doesn't name it or can't determine it.
fn offset_by_refit(job: Job, at: Int, masses: [Int]) -> Integer? {
  certified = try job.weights[at].certified
  var changed = copy job
  changed.weights[at].certified = none
  plan = changed.plan() catch _ { return none }
  j = try plan.unknowns.find_where(unknown => unknown.name == job.weights[at].name)

  values = List.filled_by(masses.size, i => {
    masses[i] - plan.comparisons[i].net(weight => Int(weight.certified else weight.nominal))
  })

  scale = plan.system.determinant
  scaled = plan.system.scaled_solution(values)[j].add(scale.mul_int(gram - certified))
  scaled.div_rounded(scale, :half_even)
}

test "an offset is what making that standard an unknown would give" (seed: Int) {
  var rng = random.new(seed)
  job = draw_job(edit rng)
  masses = job.plan().comparisons.map(_ => rng.below(2_001) - 1_000)
  expected = List
    .filled_by(job.weights.size, at => at)
    .filter_map(at => offset_by_refit(job, at, masses).map(offset => (at + 1, offset)))
  expect report_of(job, masses).offsets.map(each => (Int(each.weight.position), each.rounded()))
    == expected
}

test "half a nanogram goes to the even offset, whatever the certified masses are" {
  certified = gram + each(0, 1)
  weights = [Weight { ..steel(1, "S", 1), certified }, Weight { ..steel(2, "T", 1), certified }]
  job = Job { weights, text: "S:T S:T" }
  expect report_of(job, [0, 1]).offsets.map(each => "{each.rounded()}") == ["0", "0"]
  expect report_of(job, [1, 2]).offsets.map(each => "{each.rounded()}") == ["2", "-2"]
}
