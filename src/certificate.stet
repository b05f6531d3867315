// What a laboratory can sign for each weight of a result. All amounts are in nanograms.
import big { Integer }
import ./conventional { Budget, Ppm }
import ./plan { Plan }
import ./rack { Weight }
import ./refusal { Refusal }
import ./report { Fitted, Report, root_rounded_up }
import ./units { Mass }

// A weight is unverified if its mass rests on a comparison that isn't ok, and is just measured if
// it has no tolerance.
pub type Verdict = unverified | measured | pass | fail | undecided

// `mass` is the conventional mass, and `error` is that less the nominal mass.
pub data Entry {
  weight: Frozen<Weight>,
  mass: Integer,
  error: Integer,
  budget: Budget,
  expanded: Integer,
  verdict: Verdict,
}

// Returns an entry for each of the report's masses. The report has to be of this plan.
pub fn certify(plan: Plan, report: Report, air_ppm: Ppm) -> List<Entry> {
  if not report.to_repeat().is_empty() { fail Refusal.provisional }

  budgets = conventional.budgets(plan, report, air_ppm)
  doubts =
    List.filled_by(report.findings.size, i => i).filter(i => report.findings[i].verdict is not :ok)
  is_unverified = plan.system.moved_by(doubts)
  List.filled_by(report.masses.size, j => Entry(report.masses[j], budgets[j], is_unverified[j]))
}

fn Entry.new(fitted: Fitted, budget: Budget, is_unverified: Bool) -> Entry {
  weight = fitted.weight
  mass = conventional.mass_of(fitted)
  error = mass.sub_int(weight.nominal)
  expanded = expand(budget)
  verdict = if is_unverified {
    Verdict.unverified
  } else {
    judge(error, expanded, weight.tolerance)
  }

  Entry { weight, mass, error, budget, expanded, verdict }
}

// Returns twice the root of the sum of the squares, rounded up.
fn expand(budget: Budget) -> Integer {
  Budget { balance, standards, volumes, air } = budget
  squares =
    balance.mul(balance).add(standards.mul(standards)).add(volumes.mul(volumes)).add(air.mul(air))
  root_rounded_up(squares.mul_int(4))
}

fn judge(error: Integer, expanded: Integer, tolerance: Mass?) -> Verdict {
  limit = Integer.from_int(tolerance else return :measured)
  is_inside = error.abs().add(expanded).compare(limit) <= 0
  if is_inside and expanded.mul_int(3).compare(limit) <= 0 { return :pass }
  if error.abs().sub(expanded).compare(limit) > 0 { :fail } else { :undecided }
}
