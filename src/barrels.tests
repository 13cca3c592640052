expect nearest(15_898.7) == 100 and nearest(0) == 0
expect nearest(79.493) == 0 and nearest(79.494) == 1
expect nearest(-79.493) == 0 and nearest(-79.494) == -1

test "the parts that are closest to a half give way, and the first of them if they tie" {
  expect round_to_total([70, 60, 0], 0) == [0, 0, 0]
  expect round_to_total([60, 70, 0], 1) == [0, 1, 0]
  expect round_to_total([-60, 0, -70], -1) == [0, 0, -1]
  expect round_to_total([100, 90, 95], 2) == [1, 0, 1]
  expect round_to_total([60, 70, 75], 2) == [0, 1, 1]
  expect round_to_total([0, 70, 70], 1) == [0, 1, 0]
}

// Some 30 barrels, to the milliliter.
type Part = Liters where -5_000 <= it <= 5_000

// How many milliliters the figures are out by, in all.
fn error_of(figures: [Int], parts: [Liters]) -> Int {
  [0, 1, 2].sum(at => (figures[at] * 158_987 - parts[at].units).abs())
}

test "no other figures with that total are nearer" (first: Part, second: Part, third: Part) {
  parts: [Liters; 3] = [first, second, third]
  exact = parts.sum().units
  total = each(exact.floor_div(158_987), exact.ceil_div(158_987))
  figures = round_to_total(parts, total)
  expect figures.sum() == total
  for a in -33..=33 {
    for b in -33..=33 {
      expect error_of(figures, parts) <= error_of([a, b, total - a - b], parts)
    }
  }
}
