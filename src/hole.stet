// How much a stretch of hole holds, open or cased, and how much mud its cuttings carry away. A
// function that ends in `_spec` says, in milliliters, what the one without that ending has to
// return. Only claims use it.
import ./program { Casing, Layer, Name, Section }
import ./units { Depth, Liters, Meters, Millimeters }

// What a tenth of a meter of hole holds, to the nearest milliliter. Depths come in tenths, so the
// volumes of a hole's stretches add up exactly, however often its depth is recorded.
fn volume_of_a_tenth(diameter: Millimeters) -> Liters {
  require 0 < diameter <= 2_000
  claim result >= 0 and (result > 0 or diameter < 50)

  // It's within 0.51 ml of the cylinder, whatever pi is between 3.14159265 and 3.14159266.
  spec squared = diameter.units * diameter.units
  claim (100 * result.units - 51) * 400_000_000_000 <= 314_159_265 * squared
  claim (100 * result.units + 51) * 400_000_000_000 >= 314_159_266 * squared

  quarter_pi = 78_539_816  // in hundred-millionths
  scale = 10_000_000_000_000
  Liters.units((diameter.units * diameter.units * quarter_pi + scale / 2) / scale)
}

fn overlap(top: Depth, bottom: Depth, from: Depth, to: Depth) -> Meters {
  max(min(bottom, to) - max(top, from), 0)
}

fn volume_in_section(section: Section, from: Depth, to: Depth) -> Liters {
  claim result >= 0 and result.units == volume_in_section_spec(section, from, to)

  volume_of_a_tenth(section.diameter_mm) * overlap(section.top_m, section.bottom_m, from, to).units
}

// What the hole holds between two depths.
pub spec fn volume_spec(sections: [Section], from: Depth, to: Depth) -> Int {
  sections.sum(section => volume_in_section_spec(section, from, to))
}

spec fn volume_in_section_spec(section: Section, from: Depth, to: Depth) -> Int {
  tenths = min(section.bottom_m, to).units - max(section.top_m, from).units
  if tenths > 0 { tenths * volume_of_a_tenth(section.diameter_mm).units } else { 0 }
}

// The volume of the hole between two depths, which is also that of the rock that came out of it.
pub fn volume(sections: [Section], from: Depth, to: Depth) -> Liters {
  claim result >= 0 and result.units == volume_spec(sections, from, to)

  Liters.units(sections.sum(section => volume_in_section(section, from, to).units))
}

// A section's casing, once it's in the hole. A list of these is in the order that they were set.
pub data Lining { section: Name, bottom_m: Depth, casing: Casing } where casing.top_m < bottom_m

pub fn Lining.of(section: Section) -> Lining? {
  claim result?.casing == section.casing
  claim if result is some(lining) {
    lining.section == section.name and lining.bottom_m == section.bottom_m
  }

  Lining { section: section.name, bottom_m: section.bottom_m, casing: try section.casing }
}

// What the tenth of a meter below a depth holds. A casing goes inside any that was set before it.
spec fn in_tenth(sections: [Section], linings: [Lining], at: Int) -> Int {
  claim result >= 0

  newest = linings.last() else return in_open_tenth(sections, at)
  if newest.casing.top_m.units <= at < newest.bottom_m.units {
    return volume_of_a_tenth(newest.casing.inner_diameter_mm).units
  }

  in_tenth(sections, linings[..linings.size - 1], at)
}

spec fn in_open_tenth(sections: [Section], at: Int) -> Int {
  sections.sum(section => if section.top_m.units <= at < section.bottom_m.units {
    volume_of_a_tenth(section.diameter_mm).units
  } else {
    0
  })
}

// What a cased hole holds between two depths, which are in tenths of a meter.
pub spec fn volume_inside_spec(sections: [Section], linings: [Lining], from: Int, to: Int) -> Int {
  claim result >= 0
  decreases to - from

  if to <= from { return 0 }
  volume_inside_spec(sections, linings, from, to - 1) + in_tenth(sections, linings, to - 1)
}

// What the hole holds between two depths, with these casings in it.
// allow(deep-input): a well has at most 20 sections, and each is cased once
pub fn volume_inside(sections: [Section], linings: [Lining], from: Depth, to: Depth) -> Liters {
  claim result >= 0 and result.units == volume_inside_spec(sections, linings, from.units, to.units)
  decreases linings.size

  if to <= from { return 0 }
  newest = linings.last() else {
    proof is_open_below(sections, linings, from, to)
    return volume(sections, from, to)
  }

  proof newest_lines_it(sections, linings, from.units, to.units)
  (older, top, bottom) = (linings[..linings.size - 1], newest.casing.top_m, newest.bottom_m)
  volume_inside(sections, older, from, min(to, top))
    + volume_of_a_tenth(newest.casing.inner_diameter_mm) * overlap(top, bottom, from, to).units
    + volume_inside(sections, older, max(from, bottom), to)
}

pub proof fn insides_add_up(sections: [Section], linings: [Lining], from: Int, to: Int) {
  require 0 <= from <= to
  claim volume_inside_spec(sections, linings, 0, from)
      + volume_inside_spec(sections, linings, from, to)
    == volume_inside_spec(sections, linings, 0, to)
  decreases to

  if from < to { insides_add_up(sections, linings, from, to - 1) }
}

// Below every casing, the hole holds what was drilled.
pub proof fn is_open_below(sections: [Section], linings: [Lining], from: Depth, to: Depth) {
  require from <= to, every lining in linings { lining.bottom_m <= from }
  claim volume_inside_spec(sections, linings, from.units, to.units)
    == volume_spec(sections, from, to)
  decreases to.units

  if from < to { is_open_below(sections, linings, from, to - 0.1) }
}

proof fn newest_lines_it(sections: [Section], linings: [Lining], from: Int, to: Int) {
  require linings.size > 0

  spec (older, newest) = (linings[..linings.size - 1], linings[linings.size - 1])
  spec (top, bottom) = (newest.casing.top_m.units, newest.bottom_m.units)
  spec tenth = volume_of_a_tenth(newest.casing.inner_diameter_mm).units
  claim volume_inside_spec(sections, linings, from, to)
    == volume_inside_spec(sections, older, from, min(to, top))
      + tenth * max(min(to, bottom) - max(from, top), 0)
      + volume_inside_spec(sections, older, max(from, bottom), to)

  decreases to - from

  if from < to { newest_lines_it(sections, linings, from, to - 1) }
}

pub fn meters_in_layer(layer: Layer, from: Depth, to: Depth) -> Meters {
  overlap(layer.top_m, layer.bottom_m, from, to)
}

// The layer's share of the rock that came out of it, to the nearest milliliter.
pub spec fn cuttings_loss_spec(sections: [Section], layer: Layer, from: Depth, to: Depth) -> Int {
  claim result >= 0
  claim if min(to, layer.bottom_m) <= max(from, layer.top_m) { result == 0 }

  rock = volume_spec(sections, max(from, layer.top_m), min(to, layer.bottom_m))
  hundredths = rock * layer.cuttings_loss_percent
  (whole, rest) = (hundredths / 100, hundredths % 100)
  if rest > 50 or rest == 50 and whole % 2 == 1 { whole + 1 } else { whole }
}

// The mud that leaves on this layer's cuttings while the bit goes from one depth to the other.
pub fn cuttings_loss(sections: [Section], layer: Layer, from: Depth, to: Depth) -> Liters {
  claim result >= 0
  claim if layer.cuttings_loss_percent == 0 { result == 0 }
  claim result.units == cuttings_loss_spec(sections, layer, from, to)

  if meters_in_layer(layer, from, to) == 0 { return 0 }
  rock = volume(sections, max(from, layer.top_m), min(to, layer.bottom_m))
  (rock * layer.cuttings_loss_percent).div(100, :half_even)
}

// The mud between a new casing's outside and what was the hole's wall, in the part of this layer
// that's above the cement.
pub spec fn left_behind_spec(
  sections: [Section],
  older: [Lining],
  casing: Casing,
  cement_top: Depth,
  layer: Layer,
) -> Int {
  (from, to) = (max(casing.top_m, layer.top_m).units, min(cement_top, layer.bottom_m).units)
  if to <= from { return 0 }
  volume_inside_spec(sections, older, from, to)
    - (to - from) * volume_of_a_tenth(casing.outer_diameter_mm).units
}

// The mud that a new casing traps at this layer's depths, since the cement doesn't push it out.
pub fn left_behind(
  sections: [Section],
  older: [Lining],
  casing: Casing,
  cement_top: Depth,
  layer: Layer,
) -> Liters {
  claim result.units == left_behind_spec(sections, older, casing, cement_top, layer)

  (from, to) = (max(casing.top_m, layer.top_m), min(cement_top, layer.bottom_m))
  tenths = meters_in_layer(layer, casing.top_m, cement_top).units
  volume_inside(sections, older, from, to) - volume_of_a_tenth(casing.outer_diameter_mm) * tenths
}
