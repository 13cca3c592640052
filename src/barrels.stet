// Rounds liters to whole barrels, for the office's morning report.
import ./units { Liters }

const barrel: Liters = 158.987

// Whether a figure is less than a barrel from these milliliters.
pub spec fn is_close(figure: Int, milliliters: Int) -> Bool {
  -158_987 < figure * 158_987 - milliliters < 158_987
}

// A barrel is an odd number of milliliters, so there's never a tie.
pub spec fn is_nearest(figure: Int, milliliters: Int) -> Bool {
  -158_987 < 2 * (figure * 158_987 - milliliters) < 158_987
}

pub spec fn rounded(milliliters: Int) -> Int {
  claim is_nearest(result, milliliters)

  (2 * milliliters + 158_987).floor_div(2 * 158_987)
}

pub fn nearest(liters: Liters) -> Int {
  claim is_nearest(result, liters.units)

  (liters + barrel.div(2, :down)).units.floor_div(barrel.units)
}

// Rounds the parts so that they add up to `total`. If their nearest barrels don't, those that are
// closest to a half are rounded the other way.
pub fn round_to_total(parts: [Liters; 3], total: Int) -> [Int; 3] {
  proved require is_close(total, parts[0].units + parts[1].units + parts[2].units)
  claim result[0] + result[1] + result[2] == total
  claim every at in 0..3 { is_close(result[at], parts[at].units) }
  claim if rounded(parts[0].units) + rounded(parts[1].units) + rounded(parts[2].units) == total {
    every at in 0..3 { result[at] == rounded(parts[at].units) }
  }

  claim terminates

  var figures = [nearest(parts[0]), nearest(parts[1]), nearest(parts[2])]
  while figures.sum() != total {
    invariant every at in 0..3 { is_close(figures[at], parts[at].units) }
    decreases (total - figures.sum()).abs()

    step = (total - figures.sum()).sign()
    at = [0, 1, 2].find_max_by(each => (parts[each] - barrel * figures[each]) * step)
      else panic("there are three parts")
    figures[at] += step
  }

  figures
}
