// A reading replaces a tank's booked level, and the difference is unexplained.
part of ledger

fn Ledger.read_level(edit self, reading: Reading) {
  claim @depth >= old @depth
  claim if succeeds { spares_new_hole(old self, self) }
  claim if succeeds { follows(old self, self, :level(reading)) }
  claim if succeeds { accounts_for(old self, self, :level(reading)) }

  tank = @tank_named(reading.tank)
  if tank == active { return @read_active(reading) }
  if reading.depth_m is some(depth) { @drill(depth) }

  // A small gain is the gauge's error, but a large one is something that came in.
  gain = reading.liters - @tanks[tank].liters
  if gain * 20 > @tanks[tank].capacity {
    @tanks[tank].pour(Charge { fluid_liters: gain, fluid_density: water_density })
  } else {
    @tanks[tank].gauge(reading.liters)
  }

  @differences.push(Difference { tank, layer: none, liters: -gain })
}

// The reading stands even if the books had too little mud for the drilling. It's then a gain.
fn Ledger.read_active(edit self, reading: Reading) {
  proved require reading.tank == @program.active_tank.name
  claim if succeeds { spares_new_hole(old self, self) }
  claim if succeeds { follows(old self, self, :level(reading)) }
  claim if succeeds { accounts_for(old self, self, :level(reading)) }

  depth = reading.depth_m else fail Refusal.depth_needed
  drilling = @drilling_to(depth)
  expected = @tanks[active].liters - drilling.filled - drilling.lost
  is_at_casing = @linings.any(lining => lining.bottom_m == depth)
  layer = if is_at_casing { none } else { @program.layer_at(depth) }
  @tanks[active].gauge(reading.liters, drilling.filled)
  @losses.extend(drilling.losses)
  @depth = depth
  @differences.push(Difference { tank: active, layer, liters: expected - reading.liters })
  prove reckoning.tank_read(@program, :level(reading)) == active
  prove every cause: Cause {
    milliliters_lost(drilling.losses, cause)
      == reckoning.lost_to(@program, old @depth, @linings, :level(reading), cause)
  }

  prove every cause: Cause {
    milliliters_lost(@losses, cause)
      == milliliters_lost(old @losses, cause) + milliliters_lost(drilling.losses, cause)
  }
}
