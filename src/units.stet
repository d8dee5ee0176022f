// The quantities that the program works in. They are exact decimals, so that a peak at the very
// edge of the resolution always gets the same answer. The ranges are far beyond any mill's, and are
// there so that the arithmetic can't overflow.

pub type Hz = Decimal(6)

// A frequency that an instrument reports.
pub type MeasuredHz = Hz where 0 <= it <= 1_000_000

pub type PerMinute = Decimal(3)
pub type Rpm = PerMinute where 0 <= it <= 100_000

// With this many places, rounding an order moves no frequency by a tenth of a Hz's last place, at
// any speed or multiple.
pub type Ratio = Decimal(12)

// A frequency as a multiple of the drive's recorded speed.
pub type Order = Ratio where 0.000000001 <= it <= 100_000

// 1 for a fundamental frequency, 2 for twice that, and so on.
pub type Multiple = Int where 1 <= it <= 100

pub type MmPerSecond = Decimal(4)
pub type Strength = MmPerSecond where 0 <= it <= 10_000

// A strength that others are measured against, and so can't be zero.
pub type Level = Strength where it > 0

pub type Percent = Decimal(2)
pub type Tolerance = Percent where 0 <= it <= 1000

// A share of the drive's rated power. A meter can read a little below zero at rest.
pub type Load = Percent where -1000 <= it <= 1000
