import ./samples { delivery, heron_after, sacks, spill, transfer, water }

test "mud that's mixed in one tank takes its density to the next" {
  ledger = heron_after([
    delivery("barite", 200),
    water("mix", 9_000),
    sacks("mix", "barite", 160),
    water("active", 10_000),
    transfer("mix", "active", 5_000),
    spill("mix", 40),
  ])

  expect ledger.tanks.map(tank => tank.liters) == [15_000, 4_960, 0]
  expect ledger.tanks[active].density == 1_100 and ledger.tanks[1].density == 1_300
  expect ledger.added == 20_000 and ledger.named_losses() == 40
  expect ledger.stock == [40, 0]
}

test "what can't have happened is refused" {
  var ledger = heron_after([delivery("barite", 3), water("mix", 19_990), water("spare", 50)])
  (event, refusal) = each(
    (water("mix", 11), Refusal.overflows(1)),
    (sacks("mix", "barite", 2), Refusal.overflows(2.5)),
    (transfer("spare", "mix", 50), Refusal.overflows(40)),
    (transfer("spare", "active", 51), Refusal.runs_dry(1)),
    (spill("active", 5), Refusal.runs_dry(5)),
    (sacks("spare", "barite", 5), Refusal.out_of_stock(2)),
    (water("pit", 1), Refusal.unknown_tank),
    (delivery("cement", 1), Refusal.unknown_product),
  )
  expect ledger.record(event) fails e and e == refusal
}

test "a product that's listed twice comes out of the same stock" {
  two = NamedSacks { product: "barite", count: 2 }
  addition = Addition { tank: "mix", sacks: [copy two, two] }
  expect heron_after([delivery("barite", 3), :add(addition)]) fails Refusal.out_of_stock(1)
}
