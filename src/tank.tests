import ./samples { round_well }

fn fluid(liters: Amount, density: Density) -> Charge {
  Charge { fluid_liters: liters, fluid_density: density }
}

test "sacks raise a tank's level and its density" {
  var tank = Tank.empty(20_000)
  barite = Sacks { product: round_well().products[0], count: 160 }
  tank.pour(Charge { ..fluid(9_000, 1_000), sacks: [barite] })

  // 4,000 kg of barite take up 1,000 liters.
  expect tank.liters == 10_000 and tank.density == 1_300
  tank.draw(4_000)
  expect tank.liters == 6_000 and tank.density == 1_300
}

test "what's poured in mixes with the mud in the hole too" {
  var tank = Tank.empty(20_000)
  tank.pour(fluid(10_000, 1_400))
  tank.supply_hole(filled: 9_000, lost: 1_000)
  tank.pour(fluid(3_000, 1_000))
  expect tank.liters == 3_000 and tank.density == 1_300
}

test "a tank fills to its brim and drains to its floor, and no further" {
  var tank = Tank.empty(100)
  tank.pour(fluid(100, 1_000))
  expect tank.pour(fluid(0.001, 1_000)) fails Overflow { by: 0.001 }
  expect tank.gauge(101) fails Overflow { by: 1 }
  expect tank.supply_hole(filled: 60, lost: 41) fails Shortfall { by: 1 }
  tank.draw(100)
  expect tank.draw(2) fails Shortfall { by: 2 }
}

test "an emptied tank forgets its last mud's density" {
  var tank = Tank.empty(100)
  tank.pour(fluid(50, 2_000))
  tank.gauge(0)
  tank.pour(fluid(1, 850))
  expect tank.density == 850
}
