// The simulated balance. It alone knows the weights' true masses, so nothing else can learn them
// except by weighing.
import random
import ./air { Air }
import ./rack { Position, Weight }
import ./units { Mass, gram, microgram, milligram }

// How far a load can be from the one that the balance was zeroed on.
const range = 1 * gram

// A load starts the pan swinging by some amount up to this, which then dies away.
const max_swing = 10 * milligram
const swing_decay_seconds = 2.0

// The balance's flaws, in nanograms. `noise` is the standard deviation of one reading.
pub data Flaws { drift_per_minute: Int, noise: Size }

pub type Display = swinging | out_of_range | steady(Int)

// What's on the pan. `mass` includes this reading's noise.
data Burden { mass: Int, volume: Int, swing: F64 }

pub type Balance {
  pub readonly flaws: Flaws,
  rng: random.Rng,
  true_masses: Map<Position, Int> = Map(),
  burden: Burden = Burden { mass: 0, volume: 0, swing: 0.0 },
  pub readonly zero: Int? = none,
  pub readonly second: Int = 0,  // The simulated time since the balance was reset.
}

pub fn Balance.new(flaws: Flaws, seed: Int) -> Balance { Balance { flaws, rng: random.new(seed) } }

// Only claims can ask for a true mass.
pub spec fn Balance.true_mass(self, position: Position) -> Int { @true_masses.get(position) else 0 }

pub spec fn Balance.true_total(self, load: [Frozen<Weight>]) -> Int {
  load.sum(weight => @true_mass(weight.position))
}

// True if the pan has taken up just this load and this much dust, with no noise.
pub spec fn Balance.bears(self, load: [Frozen<Weight>], dust: Int) -> Bool {
  @burden.mass == @true_total(load) + dust and @burden.volume == load.sum(weight => weight.volume)
}

// Settles the true mass of a weight that has just been put in the rack. Unless the client gives
// one, a standard is as certified, and an unknown is off by about as much as a fine weight may be.
pub fn Balance.set_true_mass(edit self, weight: Weight, actual: Mass?) {
  if (actual else weight.certified) is some(mass) {
    @true_masses[weight.position] = mass
    return
  }

  tolerance = min(max(weight.nominal / 2_000_000, 3 * microgram), weight.nominal / 100)
  @true_masses[weight.position] = weight.nominal + @rng.below(2 * tolerance + 1) - tolerance
}

// Prepares for a comparison. The next steady load becomes the balance's zero.
pub fn Balance.reset(edit self) {
  @zero = none
  @second = 0
}

// Lets the pan take up a load, which sets it swinging. `dust` is the mass of any dirt on it.
pub fn Balance.release(edit self, load: [Frozen<Weight>], dust: Mass? = none) {
  claim if @flaws.noise == 0 { @bears(load, dust else 0) }

  noise = (@rng.normal() * F64(@flaws.noise)).round().to_int() else panic("noise is finite")
  @burden = Burden {
    mass: load.sum(weight => @true_masses[weight.position]) + (dust else 0) + noise,
    volume: load.sum(weight => Int(weight.volume)),
    swing: F64(max_swing) * (0.1 + 0.9 * @rng.float()),
  }
}

pub fn Balance.let_time_pass(edit self, seconds: Size) {
  @second += seconds
  @burden.swing *= (-F64(seconds) / swing_decay_seconds).exp()
}

// The display is steady once the swing is too small to change its last digit, which is a nanogram.
pub fn Balance.look(edit self, air: Air) -> Display {
  if @burden.swing >= 0.5 { return :swinging }

  felt = @burden.mass - air.lift(@burden.volume) + @flaws.drift_per_minute * @second / 60
  zero = @zero else felt
  @zero = zero
  if (felt - zero).abs() > range { :out_of_range } else { :steady(felt - zero) }
}
