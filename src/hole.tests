import math { pi }
import ./samples { heron }

test "a hole holds what its sections' cylinders do" {
  sections = heron().sections
  expect volume(sections, 0, 0) == 0
  expect volume(sections, 0, 0.1) == 10
  expect volume(sections, 0, 200) == 20_000
  expect volume(sections, 190, 210) == 1_000 + 500
  expect volume(sections, 0, 1_000) == 60_000
}

test "a meter of any hole is within 5 ml of a true cylinder" (diameter_mm: Diameter) {
  radius_m = F64(diameter_mm) / 2_000.0
  liters = volume([Section { ..heron().sections[0], diameter_mm }], 7, 8)
  expect (F64(liters) - pi * radius_m * radius_m * 1_000.0).abs() < 0.0051
}

test "each layer loses mud only on its own rock" {
  well = heron()
  losses = well.layers.map(layer => cuttings_loss(well.sections, layer, 90, 220))

  // That's 1,000 liters of clay, 5,000 of salt, and 5,000 and 1,000 of sand in the two sections.
  expect losses == [500, 0, 1_200]
  expect cuttings_loss(well.sections, well.layers[0], 100, 220) == 0
}
