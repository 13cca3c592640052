// What a reading does to a tank's density, and where its difference goes.
import keys { KeyChecks }
import server/scenarios
import /src/events { SurfaceLoss }
import /src/main { fake_keys, with_server }
import /src/samples { at_200_m, cased_heron, casing, depth, heron, level, mud }
import /src/units { Liters }
import ./crew { Worker, liters_at, new_well, sacks_in_first_mix }

with scenarios
with Keys, KeyChecks = fake_keys()

test "water that's only read in an emptied tank isn't taken for its last mud" {
  events = [
    mud("active", 50_000, 1_220),
    depth(200),
    mud("mix", 20_000, 1_220),
    :loss(SurfaceLoss { tank: "mix", cause: :dumped, liters: 20_000 }),
    level("mix", 18_000),
  ]
  with_server(() => {
    (ena, _) = new_well(heron(), events)
    expect ena.density_in("mix") == 1_000
    day = ena.day()
    expect day.added_liters == 70_000 and day.unexplained_liters == -18_000

    recipe = ena.get("recipe")
    expect liters_at(recipe, "mixes.0.starting_liters") == 18_000
    expect sacks_in_first_mix(recipe) == [("bentonite", 40), ("barite", 199)]
    expect recipe.int_at("order.0.needed") == 367
  })
}

test "only a reserve tank's gain of over a twentieth is water, until a late entry explains it" {
  with_server(() => {
    (_, hal) = new_well(heron())
    _ = hal.record(mud("mix", 10_000, 1_220), "2027-03-01T06:00:00Z")
    var reading = hal.record(level("mix", 11_000), "2027-03-01T08:00:00Z")
    expect hal.density_in("mix") == 1_220
    reading = hal.correct(reading, level("mix", 11_001)).int_at("id")
    expect hal.density_in("mix") == 1_199.982
    _ = hal.correct(reading, level("mix", 20_000)).int_at("id")
    expect hal.density_in("mix") == 1_110

    _ = hal.record(mud("mix", 10_000, 1_220), "2027-03-01T07:00:00Z")
    expect hal.density_in("mix") == 1_220 and hal.day().unexplained_liters == 0

    _ = hal.record(mud("active", 10_000, 1_220))
    _ = hal.record(level("active", 20_000, 0))
    expect hal.density_in("active") == 1_220
  })
}

// The day's unexplained liters at the surface, and in each layer that has a row.
fn unexplained(hand: Worker) -> (Liters, List<Liters>) {
  day = hand.day()
  (day.surface.unexplained_liters, day.layers.map(row => row.unexplained_liters))
}

test "no rock is blamed for a difference while the hole stands at a set casing's bottom" {
  with_server(() => {
    (_, hal) = new_well(cased_heron(), at_200_m())
    job = hal.record(casing("upper"))
    _ = hal.record(level("active", 30_000, 200))
    expect unexplained(hal) == (3_997.6, [0, 0])
    expect hal.day().tanks[0].unexplained_liters == 3_997.6

    _ = hal.record(level("active", 29_000, 210))
    expect unexplained(hal) == (3_997.6, [0, 524.07])

    expect hal.withdraw(job).status() == 204
    expect unexplained(hal) == (0, [0, -3_048.33])
  })
}

test "a reading from before the casing still goes to the layer at the bit" {
  events = [level("active", 26_000, 200), casing("upper"), level("active", 30_000, 200)]
  with_server(() => {
    (_, hal) = new_well(cased_heron(), at_200_m() + events)
    expect unexplained(hal) == (3_570, [0, 427.6])
  })
}
