// A reading replaces a tank's booked level, and the difference is unexplained.
part of ledger

// A gauge may be out by one part in this many of its tank's capacity.
const gauge_error_parts = 20

// A small gain is the gauge's error, but a large one is something that came in.
fn is_large_gain(gain: Liters, tank: Tank) -> Bool { gain * gauge_error_parts > tank.capacity }

fn Ledger.read_level(edit self, reading: Reading) {
  claim @depth >= old @depth
  claim if succeeds { spares_new_hole(old self, self) }
  claim if succeeds { takes_large_gains_for_water(old self, self) }
  claim if succeeds { follows(old self, self, :level(reading)) }
  claim if succeeds { accounts_for(old self, self, :level(reading)) }

  tank = @tank_named(reading.tank)
  if tank == active { @read_active(reading) } else { @read_reserve(tank, reading) }
}

// Nobody knows what a large gain was, so it counts as water.
fn Ledger.read_reserve(edit self, tank: Size, reading: Reading) {
  proved require tank != active, @program.find_tank(reading.tank) == tank
  claim @depth >= old @depth
  claim if succeeds { spares_new_hole(old self, self) }
  claim if succeeds { takes_large_gains_for_water(old self, self) }
  claim if succeeds { follows(old self, self, :level(reading)) }
  claim if succeeds { accounts_for(old self, self, :level(reading)) }

  if reading.depth_m is some(depth) { @drill(depth) }

  gain = reading.liters - @tanks[tank].liters
  if is_large_gain(gain, @tanks[tank]) {
    @tanks[tank].pour(Charge { fluid_liters: gain, fluid_density: water_density })
  } else {
    @tanks[tank].gauge(reading.liters)
  }

  @differences.push(Difference { tank, layer: none, liters: -gain })
}

// The reading stands even if the books had too little mud for the drilling. It's then a gain.
fn Ledger.read_active(edit self, reading: Reading) {
  proved require reading.tank == @program.active_tank.name
  claim if succeeds { spares_new_hole(old self, self) }
  claim if succeeds { takes_large_gains_for_water(old self, self) }
  claim if succeeds { follows(old self, self, :level(reading)) }
  claim if succeeds { accounts_for(old self, self, :level(reading)) }

  depth = reading.depth_m else fail Refusal.depth_needed
  drilling = @drilling_to(depth)
  expected = @tanks[active].liters - drilling.filled - drilling.lost
  is_at_casing = @linings.any(lining => lining.bottom_m == depth)
  layer = if is_at_casing { none } else { @program.layer_at(depth) }
  @tanks[active].gauge(reading.liters, drilling.filled)
  @losses.extend(drilling.losses)
  @depth = depth
  @differences.push(Difference { tank: active, layer, liters: expected - reading.liters })
  prove reckoning.tank_read_or_active(@program, :level(reading)) == active
  prove every cause: Cause {
    milliliters_lost(drilling.losses, cause)
      == reckoning.loss_share((old self).wellbore(), :level(reading), cause)
  }

  prove every cause: Cause {
    milliliters_lost(@losses, cause)
      == milliliters_lost(old @losses, cause) + milliliters_lost(drilling.losses, cause)
  }
}
