// What a certificate needs to know about a weight, and a result doesn't.
import ./refusal { Refusal }
import ./units { Mass, MassUncertainty, VolumeUncertainty }

pub data Details {
  certified_uncertainty: MassUncertainty? = none,
  volume_uncertainty: VolumeUncertainty? = none,
  tolerance: Mass? = none,  // The most that an unknown's conventional mass may differ from nominal.
}

// Each weight's details, by its serial number.
pub type Register = Map<Int, Details>

// Returns these details, with any that the amendment has in their place.
pub fn Details.amended(self, amendment: Details) -> Details {
  claim is_amended(
    result.certified_uncertainty, @certified_uncertainty, amendment.certified_uncertainty,
  )
  claim is_amended(result.volume_uncertainty, @volume_uncertainty, amendment.volume_uncertainty)
  claim is_amended(result.tolerance, @tolerance, amendment.tolerance)

  Details {
    certified_uncertainty: amendment.certified_uncertainty else @certified_uncertainty,
    volume_uncertainty: amendment.volume_uncertainty else @volume_uncertainty,
    tolerance: amendment.tolerance else @tolerance,
  }
}

// Fails if one of the details is only for the other kind of weight.
pub fn Details.check_kind(self, is_standard: Bool) {
  if not is_standard and @certified_uncertainty is not none {
    fail Refusal.bad_argument("u_certified only on a standard")
  }

  if is_standard and @tolerance is not none {
    fail Refusal.bad_argument("a tolerance only on an unknown")
  }
}

// ## For claims

// A detail that's given is set, whether or not there was one. Any other stays.
spec fn is_amended(now: Int?, was: Int?, given: Int?) -> Bool {
  if given is none { now == was } else { now == given }
}
