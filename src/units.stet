// Weights and lengths are exact decimals, so rounding never decides whether a limit is met. Their
// ranges are far beyond any aircraft's, and are only there to keep the arithmetic from overflowing.

pub type Kilograms = Decimal(3)
pub type Meters = Decimal(3)

// Nothing weighs 0 kg, so a 0 that stands for "not weighed yet" is refused.
pub type Weight = Kilograms where 0 < it <= 1_000_000_000

// A tank may be empty.
pub type FuelWeight = Kilograms where 0 <= it <= 1_000_000_000

// A total of any number of weights, which may be more than Kilograms can hold.
pub type Grams = i128

// A place along one axis, measured from the aircraft's datum.
pub type Coordinate = Meters where -100_000 <= it <= 100_000
pub type Length = Meters where 0 < it <= 200_000
pub type Distance = Meters where 0 <= it <= 200_000
