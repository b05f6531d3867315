// Masses and volumes, which are whole numbers inside the program, and how they're written.
import big { Integer }

pub const microgram = 1_000
pub const milligram = 1_000 * microgram
pub const gram = 1_000 * milligram
pub const kilogram = 1_000 * gram

pub const cubic_centimeter = 1_000_000_000

const max_mass = 1_000 * kilogram
const max_volume = 1_000_000 * cubic_centimeter

// A mass in nanograms.
pub type Mass = Int where 1 <= it <= max_mass

// A volume in billionths of a cubic centimeter.
pub type Volume = Int where 1 <= it <= max_volume

// Standard uncertainties are in the same units, and may be zero.
pub type MassUncertainty = Int where 0 <= it <= max_mass
pub type VolumeUncertainty = Int where 0 <= it <= max_volume

// Each of these has as many places as make its last digit one of the units above.
type Kilograms = Decimal(12)
type Grams = Decimal(9)
type Milligrams = Decimal(6)
pub type Micrograms = Decimal(3)
type CubicCentimeters = Decimal(9)

// Reads a mass such as "1kg" or "0.25mg". Part of a nanogram is refused, and never rounded.
pub fn parse_mass(text: Str) -> Mass? { Mass.of(try read_mass(text)) }

pub fn parse_mass_uncertainty(text: Str) -> MassUncertainty? {
  MassUncertainty.of(try read_mass(text))
}

fn read_mass(text: Str) -> Int? {
  if text.strip_suffix("kg") is some(number) { return Kilograms.read(number)?.units }
  if text.strip_suffix("mg") is some(number) { return Milligrams.read(number)?.units }
  if text.strip_suffix("ug") is some(number) { return Micrograms.read(number)?.units }
  Grams.read(try text.strip_suffix("g"))?.units
}

// Reads a volume such as "125.3cm3".
pub fn parse_volume(text: Str) -> Volume? { Volume.of(try read_volume(text)) }

pub fn parse_volume_uncertainty(text: Str) -> VolumeUncertainty? {
  VolumeUncertainty.of(try read_volume(text))
}

fn read_volume(text: Str) -> Int? { CubicCentimeters.read(try text.strip_suffix("cm3"))?.units }

pub fn mass_text(mass: Int) -> Text { "{Grams.units(mass).text().without_trailing_zeros()}g" }

pub fn volume_text(volume: Int) -> Text {
  "{CubicCentimeters.units(volume).text().without_trailing_zeros()}cm3"
}

// A result shows all its places. It's an Integer because a plan can multiply an error without
// limit.
pub fn result_in_grams(nanograms: Integer) -> Text { "{with_places(nanograms, Grams.places)}g" }

pub fn result_in_micrograms(nanograms: Integer) -> Text {
  "{with_places(nanograms, Micrograms.places)}ug"
}

fn with_places(units: Integer, places: Size) -> Text {
  digits = units.magnitude.decimal().pad_start(places + 1, '0')
  point = digits.size - places
  "{if units.negative { "-" } else { "" }}{digits[..point]}.{digits[point..]}"
}
