import math { pi }
import ./program { Diameter }
import ./samples { cased_round_well, round_well }

test "a hole holds what its sections' cylinders do" {
  sections = round_well().sections
  expect volume(sections, 0, 0) == 0
  expect volume(sections, 0, 0.1) == 10
  expect volume(sections, 0, 200) == 20_000
  expect volume(sections, 190, 210) == 1_000 + 500
  expect volume(sections, 0, 1_000) == 60_000
}

test "a meter of any hole is within 5 ml of a true cylinder" (diameter_mm: Diameter) {
  radius_m = F64(diameter_mm) / 2_000.0
  liters = volume([Section { ..round_well().sections[0], diameter_mm }], 7, 8)
  expect (F64(liters) - pi * radius_m * radius_m * 1_000.0).abs() < 0.0051
}

test "each layer loses mud only on its own rock" {
  well = round_well()
  losses = well.layers.map(layer => cuttings_loss(well.sections, layer, 90, 220))

  // That's 1,000 liters of clay, 5,000 of salt, and 5,000 and 1,000 of sand in the two sections.
  expect losses == [500, 0, 1_200]
  expect cuttings_loss(well.sections, well.layers[0], 100, 220) == 0
}

test "a cased hole holds what its innermost casing does" {
  sections = cased_round_well().sections
  both = sections.filter_map(section => Lining.of(section))
  expect volume_inside(sections, [], 0, 1_000) == 60_000
  expect volume_inside(sections, both[..1], 0, 210) == 200 * 70 + 10 * 50
  expect volume_inside(sections, both, 0, 1_000) == 120 * 70 + 880 * 30
  expect volume_inside(sections, both, 119.9, 120.1) == 7 + 3

  // The upper casing was never set, so the hole is open above the lower.
  expect volume_inside(sections, both[1..], 0, 1_000) == 120 * 100 + 880 * 30
}

test "mud is left behind a casing from its top to the cement's, in open hole or an older casing" {
  well = cased_round_well()
  [upper, lower] = well.sections.filter_map(section => Lining.of(section)) else panic("it has two")
  (is_upper_set, cement_top, wanted) = each(
    (true, 120, [0, 0, 0]),
    (true, 300, [0, 30 * 30, 50 * 30 + 100 * 10]),
    (false, 300, [0, 30 * 60, 50 * 60 + 100 * 10]),
  )
  older: List<Lining> = if is_upper_set { [upper] } else { [] }
  expect well.layers.map(
    layer => left_behind(well.sections, older, lower.casing, Meters(cement_top), layer)
  ) == wanted.map(liters => Liters(liters))
}

// A true cylinder has 64,777.5002 ml, but saved wells have to keep their figures.
expect volume_of_a_tenth(908.17) == 64.777
