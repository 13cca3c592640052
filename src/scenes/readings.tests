// What a reading does to a tank's density, and where its difference goes.
import keys { KeyChecks }
import server/scenarios
import /src/events { SurfaceLoss }
import /src/main { fake_keys, with_server }
import /src/program { Capacity }
import /src/samples { at_200_m, cased_heron, casing, depth, downhole_loss, heron, level, mud }
import /src/units { Density, Liters }
import ./crew { Worker, liters_at, new_well, sacks_in_first_mix }

with scenarios
with Keys, KeyChecks = fake_keys()

test "water that's only read in an emptied tank isn't taken for its last mud" {
  events = [
    mud("active", 50_000, 1_220),
    depth(200),
    mud("mix", 20_000, 1_220),
    :loss(SurfaceLoss { tank: "mix", cause: :dumped, liters: 20_000 }),
    level("mix", 18_000),
  ]
  with_server(() => {
    (ena, _) = new_well(heron(), events)
    expect ena.density_in("mix") == 1_000
    day = ena.day()
    expect day.added_liters == 70_000 and day.unexplained_liters == -18_000

    recipe = ena.get("recipe")
    expect liters_at(recipe, "mixes.0.starting_liters") == 18_000
    expect sacks_in_first_mix(recipe) == [("bentonite", 40), ("barite", 199)]
    expect recipe.int_at("order.0.needed") == 367
  })
}

test "only a reserve tank's gain of over a twentieth is water, until a late entry explains it" {
  with_server(() => {
    (_, hal) = new_well(heron())
    _ = hal.record(mud("mix", 10_000, 1_220), "2027-03-01T06:00:00Z")
    var reading = hal.record(level("mix", 11_000), "2027-03-01T08:00:00Z")
    expect hal.density_in("mix") == 1_220
    reading = hal.correct(reading, level("mix", 11_001)).int_at("id")
    expect hal.density_in("mix") == 1_199.982
    _ = hal.correct(reading, level("mix", 20_000)).int_at("id")
    expect hal.density_in("mix") == 1_110

    _ = hal.record(mud("mix", 10_000, 1_220), "2027-03-01T07:00:00Z")
    expect hal.density_in("mix") == 1_220 and hal.day().unexplained_liters == 0

    _ = hal.record(mud("active", 10_000, 1_220))
    _ = hal.record(level("active", 20_000, 0))
    expect hal.density_in("active") == 1_220
  })
}

test "a tank's new capacity changes which past gains were water, and needs no rewrite_past" {
  with_server(() => {
    (ena, hal) = new_well(heron(), [mud("mix", 10_000, 1_220), level("mix", 11_001)])
    var program = heron()
    steps: List<(Capacity, Density)> = [(20_019, 1_199.982), (20_020, 1_220)]
    for at, (capacity, density) in steps {
      program.reserve_tanks[0].capacity_liters = capacity
      expect ena.revise(program, revision: at + 1).status() == 200
      expect hal.density_in("mix") == density

      day = hal.day()
      expect day.added_liters == 10_000 and day.closing_liters == 11_001
      expect day.unexplained_liters == -1_001
    }
  })
}

test "a run of small gains keeps a tank's density, until a withdrawal makes one of them large" {
  with_server(() => {
    (_, hal) = new_well(heron(), [mud("mix", 10_000, 1_220)])
    _ = hal.record(level("mix", 11_000))
    second = hal.record(level("mix", 12_000))
    _ = hal.record(level("mix", 13_000))
    expect hal.density_in("mix") == 1_220
    expect hal.liters_in("mix") == 13_000 and hal.day().unexplained_liters == -3_000

    expect hal.withdraw(second).status() == 204
    expect hal.density_in("mix") == 1_186.154
    expect hal.liters_in("mix") == 13_000 and hal.day().unexplained_liters == -3_000
  })
}

test "a loss only explains a reading if its time is earlier, and otherwise counts twice" {
  with_server(() => {
    (_, hal) = new_well(heron())
    for event in at_200_m() { _ = hal.record(event, "2027-03-01T01:00:00Z") }
    _ = hal.record(level("active", 21_427.6, 200), "2027-03-01T06:00:00Z")
    loss = hal.record(downhole_loss("sand", 5_000), "2027-03-01T06:00:00Z")
    expect hal.day().named_loss_liters == 13_364.4 and hal.day().unexplained_liters == 5_000
    expect hal.liters_in("active") == 16_427.6

    expect hal.correct(loss, downhole_loss("sand", 5_000), "2027-03-01T05:59:00Z").status() == 201
    expect hal.day().named_loss_liters == 13_364.4 and hal.day().unexplained_liters == 0
    expect hal.liters_in("active") == 21_427.6
  })
}

// The day's unexplained liters at the surface, and in each layer that has a row.
fn unexplained(hand: Worker) -> (Liters, List<Liters>) {
  day = hand.day()
  (day.surface.unexplained_liters, day.layers.map(row => row.unexplained_liters))
}

test "no rock is blamed for a difference while the hole stands at a set casing's bottom" {
  with_server(() => {
    (_, hal) = new_well(cased_heron(), at_200_m())
    job = hal.record(casing("upper"))
    _ = hal.record(level("active", 30_000, 200))
    expect unexplained(hal) == (3_997.6, [0, 0])
    expect hal.day().tanks[0].unexplained_liters == 3_997.6

    _ = hal.record(level("active", 29_000, 210))
    expect unexplained(hal) == (3_997.6, [0, 524.07])

    expect hal.withdraw(job).status() == 204
    expect unexplained(hal) == (0, [0, -3_048.33])
  })
}

test "a reading from before the casing still goes to the layer at the bit" {
  events = [level("active", 26_000, 200), casing("upper"), level("active", 30_000, 200)]
  with_server(() => {
    (_, hal) = new_well(cased_heron(), at_200_m() + events)
    expect unexplained(hal) == (3_570, [0, 427.6])
  })
}

test "no rock is blamed at a liner's bottom, even with open hole above its top" {
  var program = cased_heron()
  program.sections[0].casing = none
  events = at_200_m() + [mud("active", 20_000, 1_070), depth(900), casing("lower")]
  with_server(() => {
    (_, hal) = new_well(program, events)
    expect hal.liters_in("active") == 28_006.5
    _ = hal.record(level("active", 27_000, 900))
    expect unexplained(hal) == (1_006.5, [0, 0])
  })
}
