// The quantities that the program works in. They are exact decimals, so that a peak at the very
// edge of the resolution always gets the same answer. The ranges are far beyond any mill's, and are
// there so that the arithmetic can't overflow.

pub type Hz = Decimal(6)

// A frequency that an instrument reports.
pub type MeasuredHz = Hz where 0 <= it <= 1_000_000

pub type Rpm = Decimal(3) where 0 <= it <= 100_000

// A frequency as a multiple of the drive's recorded speed.
pub type Order = Decimal(9) where 0 < it <= 100_000

// 1 for a fundamental frequency, 2 for twice that, and so on.
pub type Multiple = Int where 1 <= it <= 100
