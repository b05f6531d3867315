// What a laboratory can sign for each weight of a result. All amounts are in nanograms.
part proofs/certificate

import big { Integer }
import ./conventional { Budget, Ppm, Sensitivities }
import ./cycles { Difference }
import ./details { Register }
import ./plan { Plan }
import ./rack { Weight }
import ./refusal { Refusal }
import ./report { Fitted, Report }
import ./rounding { root_rounded_up }
import ./uncertainties { has_uncertainties }
import ./units { Mass }

// A weight is unverified if its mass rests on a comparison that isn't ok, and is just measured if
// it has no tolerance.
pub type Verdict = unverified | measured | pass | fail | undecided

// `mass` is the conventional mass, and `error` is that less the nominal mass.
pub data Entry {
  weight: Frozen<Weight>,
  mass: Integer,
  error: Integer,
  budget: Budget,
  expanded: Integer,
  tolerance: Mass?,
  verdict: Verdict,
}

// All of a certificate that needs none of the weights' details, which is nearly all of the work.
pub type Draft {
  pub readonly plan: Frozen<Plan>,
  pub readonly report: Report,
  sensitivities: Sensitivities,
  is_unverified: List<Bool>,
}
  // **Rule 10.** Provisional masses have no draft, and so get no certificate.
  claim every finding in @report.findings { finding.verdict is not :repeat }

  claim every offset in @report.offsets { offset.is_of(@plan.value) }
  claim @sensitivities.are_of(@plan.value) and identical(@sensitivities.masses, @report.masses)
  claim @is_unverified.size == @report.masses.size
  claim every j, is_unverified in @is_unverified {
    is_unverified == rests_on_doubt(@plan.value, @report, j)
  }

// The report has to be of this plan.
pub fn Draft.new(plan: Frozen<Plan>, take report: Report) -> Draft {
  require report.findings.size == plan.comparisons.size, report.masses.size == plan.unknowns().size
  proved require every offset in report.offsets { offset.is_of(plan.value) }
  claim if (any finding in report.findings { finding.verdict is :repeat }) {
    fails Refusal.provisional
  } else {
    succeeds and identical(result.plan, plan) and identical(result.report, report)
  }

  if not report.to_repeat().is_empty() { fail Refusal.provisional }

  sensitivities = Sensitivities(plan.value, report)
  doubts =
    List.filled_by(report.findings.size, i => i).filter(i => report.findings[i].verdict is not :ok)
  Draft { plan, report, sensitivities, is_unverified: plan.anchored_fit.moved_by(doubts) }
}

// Returns an entry for each of the report's masses.
pub fn Draft.certify(self, register: Register, air_ppm: Ppm) -> List<Entry> {
  // **Rule 10.** There's a certificate unless an uncertainty is lacking or a standard disagrees.
  claim succeeds
    == (has_uncertainties(@plan.value, register)
      and every offset in @report.offsets { not offset.disagrees(register) })

  claim if succeeds {
    result.size == @report.masses.size and every j, entry in result {
      entry.is_of(@report.masses[j])
        and entry.tolerance == register.get(entry.weight.serial)?.tolerance
        and entry.has_fair_verdict()
    }
  }

  // **Rule 9.** A weight is unverified exactly if a comparison that isn't ok counts in its mass.
  claim if succeeds {
    every j, entry in result {
      (entry.verdict is :unverified) == rests_on_doubt(@plan.value, @report, j)
    }
  }

  // A lacking uncertainty is refused first, since the offsets are judged by the uncertainties.
  uncertainties.check(@plan.value, register)
  disagreeing = @report.offsets.filter(offset => offset.disagrees(register))
  if not disagreeing.is_empty() {
    fail Refusal.standards_disagree(disagreeing.map(offset => copy offset.weight.name[..]))
  }

  budgets = @sensitivities.budgets(register, air_ppm)
  List.filled_by(@report.masses.size, j => {
    fitted = @report.masses[j]
    Entry(fitted, budgets[j], register[fitted.weight.serial].tolerance, @is_unverified[j])
  })
}

fn Entry.new(fitted: Fitted, budget: Budget, tolerance: Mass?, is_unverified: Bool) -> Entry {
  claim result.is_of(fitted) == (budget.balance == fitted.uncertainty)
  claim result.tolerance == tolerance and result.has_fair_verdict()
  claim (result.verdict is :unverified) == is_unverified

  weight = fitted.weight
  mass = conventional.mass_of(fitted)
  error = mass.sub_int(weight.nominal)
  expanded = expand(budget)
  verdict = if is_unverified { Verdict.unverified } else { judge(error, expanded, tolerance) }

  Entry { weight, mass, error, budget, expanded, tolerance, verdict }
}

// Returns twice the root of the sum of the squares, rounded up.
fn expand(budget: Budget) -> Integer {
  Budget { balance, standards, volumes, air } = budget
  squares =
    balance.mul(balance).add(standards.mul(standards)).add(volumes.mul(volumes)).add(air.mul(air))
  root_rounded_up(squares.mul_int(4))
}

fn judge(error: Integer, expanded: Integer, tolerance: Mass?) -> Verdict {
  limit = Integer.from_int(tolerance else return :measured)
  is_inside = error.abs().add(expanded).compare(limit) <= 0
  if is_inside and expanded.mul_int(3).compare(limit) <= 0 { return :pass }
  if error.abs().sub(expanded).compare(limit) > 0 { :fail } else { :undecided }
}

// ## For claims

spec fn rests_on_doubt(plan: Plan, report: Report, j: Int) -> Bool {
  any i, finding in report.findings { finding.verdict is not :ok and plan.anchored_fit.moves(i, j) }
}

spec fn Entry.is_of(self, fitted: Fitted) -> Bool {
  Budget { balance, standards, volumes, air } = @budget
  squares = square(balance) + square(standards) + square(volumes) + square(air)
  @weight == fitted.weight
    and conventional.is_mass_of(@mass.value(), fitted)
    and @error.value() == @mass.value() - @weight.nominal
    and balance == fitted.uncertainty
    and @expanded.value() >= 0
    and square(@expanded) >= 4 * squares
}

spec fn square(number: Integer) -> Int { number.value() * number.value() }

// This goes by the range of masses that the weight might have, and the range that it's allowed.
spec fn Entry.has_fair_verdict(self) -> Bool {
  tolerance = @tolerance else return @verdict is :unverified | :measured
  (low, high) = (@mass.value() - @expanded.value(), @mass.value() + @expanded.value())
  (least, most) = (@weight.nominal - tolerance, @weight.nominal + tolerance)
  is_good = least <= low and high <= most and 3 * @expanded.value() <= tolerance
  is_bad = high < least or most < low
  match @verdict {
    :unverified => true
    :measured => false
    :pass => is_good
    :fail => is_bad
    :undecided => not is_good and not is_bad
  }
}
