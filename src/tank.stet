// The mud in one tank: its level and its density.
import ./program { Capacity, Product }
import ./units { Density, Liters, water_density }

// Enough to fill the largest tank with the smallest sacks.
pub type SackCount = Int where 1 <= it <= 10_000_000

pub data Sacks { product: Product, count: SackCount }

// What one sack displaces. It's rounded up, so that what's booked as fitting really does fit.
pub fn sack_liters(product: Product) -> Liters {
  claim result.units * product.density.units >= sack_micrograms(product)
  claim (result.units - 1) * product.density.units < sack_micrograms(product)

  Liters.units(sack_micrograms(product).ceil_div(product.density.units))
}

// Masses are in micrograms, since that's the product of a volume's units and a density's.
pub fn sack_micrograms(product: Product) -> Int { product.sack_kg.units * 1_000_000 }

pub type Amount = Liters where it >= 0

// What's poured into a tank at one time.
pub data Charge { fluid_liters: Amount, fluid_density: Density, sacks: List<Sacks> = [] }

// A charge's volume and mass, for claims.
pub spec fn milliliters_of(charge: Charge) -> Int {
  charge.fluid_liters.units
    + charge.sacks.sum(sacks => sacks.count * sack_liters(sacks.product).units)
}

pub spec fn micrograms_of(charge: Charge) -> Int {
  charge.fluid_liters.units * charge.fluid_density.units
    + charge.sacks.sum(sacks => sacks.count * sacks.product.sack_kg.units * 1_000_000)
}

pub fn Charge.liters(self) -> Liters {
  claim result >= @fluid_liters and result.units == milliliters_of(self)

  @fluid_liters + @sacks.sum(sacks => sack_liters(sacks.product) * sacks.count)
}

pub fn Charge.micrograms(self) -> Int {
  claim result == micrograms_of(self)

  solids = @sacks.sum(sacks => sack_micrograms(sacks.product) * sacks.count)
  @fluid_liters.units * @fluid_density.units + solids
}

pub data Overflow { by: Liters }
pub data Shortfall { by: Liters }

// `liters` is the level that a hand would read. The active tank also has the mud `in_hole`, which
// circulates through it, so the two have one density.
pub type Tank {
  pub readonly capacity: Capacity,
  pub readonly liters: Liters = 0,
  pub readonly in_hole: Liters = 0,
  pub readonly density: Density = water_density,
}
  claim 0 <= @liters <= @capacity and @in_hole >= 0

pub fn Tank.empty(capacity: Capacity) -> Tank { Tank { capacity } }

pub fn Tank.holding(capacity: Capacity, liters: Amount, in_hole: Amount, density: Density) -> Tank {
  require liters <= capacity

  Tank { capacity, liters, in_hole, density }
}

pub fn Tank.held(self) -> Liters { @liters + @in_hole }

pub fn Tank.pour(edit self, charge: Charge) {
  claim fails == (old @liters + charge.liters() > @capacity)
  claim if fails { self == old self }
  claim if succeeds { @liters == old @liters + charge.liters() }
  claim @in_hole == old @in_hole and @capacity == old @capacity

  // The new density is the total mass over the total volume, to the nearest gram per cubic meter.
  spec mass = (old self).held().units * (old @density).units + charge.micrograms()
  claim if succeeds {
    2 * (@density.units * @held().units - mass).abs() <= @held().units
  }

  added = charge.liters()
  if @liters + added > @capacity { fail Overflow { by: @liters + added - @capacity } }

  micrograms = @held().units * @density.units + charge.micrograms()
  @liters += added
  milliliters = @held().units
  if milliliters > 0 {
    @density = Density.units((2 * micrograms + milliliters).floor_div(2 * milliliters))
  }
}

pub fn Tank.draw(edit self, liters: Amount) {
  claim fails == (liters > old @liters)
  claim self == if fails { old self } else { Tank { ..old self, liters: old @liters - liters } }

  if liters > @liters { fail Shortfall { by: liters - @liters } }
  @liters -= liters
}

// The hole has grown by `filled`, and `lost` has left on its cuttings.
pub fn Tank.supply_hole(edit self, filled: Amount, lost: Amount) {
  @draw(filled + lost)
  @in_hole += filled
}

// Casing has left the hole with `in_hole`, and the tank's level changes by `balance`.
pub fn Tank.shrink_hole(edit self, in_hole: Amount, balance: Liters) {
  level = @liters + balance
  if level > @capacity { fail Overflow { by: level - @capacity } }
  if level < 0 { fail Shortfall { by: -level } }
  @liters = level
  @in_hole = in_hole
}

// Takes a hand's reading as the truth. The hole has grown by `filled` in the meantime.
pub fn Tank.gauge(edit self, reading: Amount, filled: Amount = 0) {
  if reading > @capacity { fail Overflow { by: reading - @capacity } }
  @liters = reading
  @in_hole += filled
}
