// How much a stretch of hole holds, and how much mud its cuttings carry away.
import ./program { Diameter, Layer, Section }
import ./units { Depth, Liters, Meters }

// What a tenth of a meter of hole holds, to the nearest milliliter. Depths come in tenths, so the
// volumes of a hole's stretches add up exactly, however often its depth is recorded.
fn volume_of_a_tenth(diameter: Diameter) -> Liters {
  claim result > 0

  // It's within 0.51 ml of the cylinder, whatever pi is between 3.14159265 and 3.14159266.
  spec squared = diameter.units * diameter.units
  claim (100 * result.units - 51) * 400_000_000_000 <= 314_159_265 * squared
  claim (100 * result.units + 51) * 400_000_000_000 >= 314_159_266 * squared

  quarter_pi = 78_539_816  // in hundred-millionths
  scale = 10_000_000_000_000
  Liters.units((diameter.units * diameter.units * quarter_pi + scale / 2) / scale)
}

fn overlap(top: Depth, bottom: Depth, from: Depth, to: Depth) -> Meters {
  max(min(bottom, to) - max(top, from), 0)
}

fn volume_in_section(section: Section, from: Depth, to: Depth) -> Liters {
  claim result >= 0 and result.units == milliliters_in(section, from, to)

  volume_of_a_tenth(section.diameter_mm) * overlap(section.top_m, section.bottom_m, from, to).units
}

// What the hole holds between two depths, for claims.
pub spec fn milliliters(sections: [Section], from: Depth, to: Depth) -> Int {
  sections.sum(section => milliliters_in(section, from, to))
}

spec fn milliliters_in(section: Section, from: Depth, to: Depth) -> Int {
  tenths = min(section.bottom_m, to).units - max(section.top_m, from).units
  if tenths > 0 { tenths * volume_of_a_tenth(section.diameter_mm).units } else { 0 }
}

// The volume of the hole between two depths, which is also that of the rock that came out of it.
pub fn volume(sections: [Section], from: Depth, to: Depth) -> Liters {
  claim result >= 0 and result.units == milliliters(sections, from, to)

  Liters.units(sections.sum(section => volume_in_section(section, from, to).units))
}

pub proof fn volumes_add_up(sections: [Section], from: Depth, to: Depth) {
  require from <= to
  claim milliliters(sections, 0, from) + milliliters(sections, from, to)
    == milliliters(sections, 0, to)

  if sections.last() is some(last) { volumes_add_up(sections[..sections.size - 1], from, to) }
}

pub fn meters_in_layer(layer: Layer, from: Depth, to: Depth) -> Meters {
  overlap(layer.top_m, layer.bottom_m, from, to)
}

// The layer's share of the rock that came out of it, to the nearest milliliter, for claims.
pub spec fn carried(sections: [Section], layer: Layer, from: Depth, to: Depth) -> Int {
  claim result >= 0
  claim if min(to, layer.bottom_m) <= max(from, layer.top_m) { result == 0 }

  rock = milliliters(sections, max(from, layer.top_m), min(to, layer.bottom_m))
  hundredths = rock * layer.cuttings_loss_percent
  (whole, rest) = (hundredths / 100, hundredths % 100)
  if rest > 50 or rest == 50 and whole % 2 == 1 { whole + 1 } else { whole }
}

// The mud that leaves on this layer's cuttings while the bit goes from one depth to the other.
pub fn cuttings_loss(sections: [Section], layer: Layer, from: Depth, to: Depth) -> Liters {
  claim result >= 0
  claim if layer.cuttings_loss_percent == 0 { result == 0 }
  claim result.units == carried(sections, layer, from, to)

  if meters_in_layer(layer, from, to) == 0 { return 0 }
  rock = volume(sections, max(from, layer.top_m), min(to, layer.bottom_m))
  (rock * layer.cuttings_loss_percent).div(100, :half_even)
}
