// Every quantity is an exact decimal, so sums never drift. The ranged types are for input.

pub type Liters = Decimal(3)
pub type Kilograms = Decimal(3)
pub type Meters = Decimal(1)
pub type Millimeters = Decimal(2)

// In kilograms per cubic meter.
pub type Density = Decimal(3)

pub const water_density: Density = 1_000

// These are well beyond the largest tank and the deepest well.
pub type TankLiters = Liters where 0 <= it <= 1_000_000
pub type Depth = Meters where 0 <= it <= 20_000

// From light oil to lead ore. A density in kg/L or in pounds per gallon is refused.
pub type MaterialDensity = Density where 500 <= it <= 8_000
