// A well's program is what its engineer sets up: the tanks, the products in the sack store, the
// layers of rock, and the sections of hole to drill.
import json { Json }
import ./units {
  Density, Depth, Kilograms, Liters, MaterialDensity, Millimeters, TankLiters, water_density,
}

pub type Name = Text where 1 <= it.char_count() <= 40
pub type Capacity = Liters where 100 <= it <= 1_000_000
pub type SackWeight = Kilograms where 1 <= it <= 2_000
pub type Diameter = Millimeters where 50 <= it <= 2_000
pub type Dose = Density where 0 < it <= 500
pub type LossPercent = Int where 0 <= it <= 500
pub type UtcOffset = Int where -12 * 60 <= it <= 14 * 60

// Wells were once saved with casing this thin, and still have to load. In a new or revised program,
// src/wells.stet requires a Diameter.
pub type CasingDiameter = Millimeters where 0 < it <= 2_000

pub data TankSetup { name: Name, capacity_liters: Capacity }

// `density` is that of the solid itself, which says how much mud a sack displaces.
pub data Product { name: Name, sack_kg: SackWeight, density: MaterialDensity }

// Each 100 liters of this rock carry away `cuttings_loss_percent` liters of mud.
pub data Layer { name: Name, top_m: Depth, bottom_m: Depth, cuttings_loss_percent: LossPercent }
  where top_m < bottom_m, "its bottom_m must be deeper than its top_m"

// Each cubic meter of new mud, and of plain fluid that it's made on, gets at least this much of the
// product.
pub data Additive { product: Name, kg_per_m3: Dose }
pub type Additives = List<Additive> where it.size <= 10, "must list at most 10 additives"

// The mud that the engineer wants: a fluid, its additives, and the product that makes it heavier.
pub data Mud {
  min_density: MaterialDensity,
  max_density: MaterialDensity,
  fluid_density: MaterialDensity = water_density,
  weighting: Name,
  additives: Additives = [],
} where min_density < max_density, "its max_density must be above its min_density"

// The steel pipe that's to line the hole, from `top_m` to its section's bottom.
pub data Casing {
  outer_diameter_mm: CasingDiameter,
  inner_diameter_mm: CasingDiameter,
  top_m: Depth = 0,
} where inner_diameter_mm < outer_diameter_mm, "its inner diameter must be less than its outer"

// `spare_liters` should be left in the tanks at the section's bottom, if nothing unexpected is
// lost.
pub data Section {
  name: Name,
  top_m: Depth,
  bottom_m: Depth,
  diameter_mm: Diameter,
  mud: Mud,
  spare_liters: TankLiters,
  casing: Casing? = none,
}
  where top_m < bottom_m, "its bottom_m must be deeper than its top_m",
    (casing?.top_m else 0) <= top_m, "its casing's top_m can't be deeper than its own"

pub type ReserveTanks = List<TankSetup> where 1 <= it.size <= 30, "must list 1 to 30 tanks"

pub type Products = List<Product>
  where it.size <= 50 and are_unique(it.map(product => copy product.name)),
    "must list at most 50 products, each with its own name"

pub type Layers = List<Layer>
  where 1 <= it.size <= 100
      and are_unique(it.map(layer => copy layer.name))
      and are_stacked(it.map(layer => (layer.top_m, layer.bottom_m))),
    "must list 1 to 100 layers, each with its own name, from 0 m down with no gap or overlap"

pub type Sections = List<Section>
  where 1 <= it.size <= 20
      and are_unique(it.map(section => copy section.name))
      and are_stacked(it.map(section => (section.top_m, section.bottom_m))),
    "must list 1 to 20 sections, each with its own name, from 0 m down with no gap or overlap",
    every at, section in it { casing_fits(section, it[..at]) },
    "each casing must be narrower than its section, and than each section and casing above"

// The hole circulates through the active tank, and mud is mixed and stored in the reserve tanks.
pub data Program {
  name: Name,
  utc_offset_minutes: UtcOffset = 0,
  active_tank: TankSetup,
  reserve_tanks: ReserveTanks,
  products: Products,
  layers: Layers,
  sections: Sections,
}
  where are_unique(reserve_tanks.map(tank => copy tank.name) + [copy active_tank.name]),
    "each tank must have its own name",
    layers.any(layer => sections.all(section => section.bottom_m <= layer.bottom_m)),
    "the layers must reach the bottom of the last section",
    sections.all(section => has_products_for(products, section.mud)),
    "each product that a section's mud names must be among the products"

pub Program is Json { is_saved = true }

// The active tank, and then the reserve tanks.
pub fn Program.tanks(self) -> List<TankSetup> { [copy @active_tank] + @reserve_tanks }

// Returns the tank's place in `tanks()`.
pub fn Program.find_tank(self, name: Str) -> Size? {
  claim if result is some(at) {
    @tanks()[at].name == name
  } else {
    @tanks().all(tank => tank.name != name)
  }

  if name == @active_tank.name { return 0 }
  1 + try @reserve_tanks.find_where(tank => tank.name == name)
}

pub fn Program.find_product(self, name: Str) -> Size? {
  claim if result is some(at) {
    @products[at].name == name
  } else {
    @products.all(product => product.name != name)
  }

  @products.find_where(product => product.name == name)
}

pub fn Program.total_depth(self) -> Depth { @sections[@sections.size - 1].bottom_m }

// The section that ends where this one begins. The first has none.
pub fn Program.section_above(self, section: Section) -> read Section? {
  @sections.first_where(each => each.bottom_m == section.top_m)
}

// The layer that was last drilled when the hole is this deep. There's none before drilling begins.
pub fn Program.layer_at(self, depth: Depth) -> Size? {
  claim if result is some(at) {
    @layers[at].top_m < depth <= @layers[at].bottom_m
  } else {
    @layers.all(layer => depth <= layer.top_m or depth > layer.bottom_m)
  }

  @layers.find_where(layer => layer.top_m < depth <= layer.bottom_m)
}

fn has_products_for(products: [Product], mud: Mud) -> Bool {
  products.any(product => product.name == mud.weighting)
    and mud.additives.all(additive => products.any(product => product.name == additive.product))
}

// Whether a section's casing, if it has one, can be lowered past all that's above it.
fn casing_fits(section: Section, above: [Section]) -> Bool {
  outer = section.casing?.outer_diameter_mm else return true
  outer < section.diameter_mm
    and above.all(
      upper => outer < upper.diameter_mm
        and outer < (upper.casing?.inner_diameter_mm else upper.diameter_mm)
    )
}

fn are_unique(names: [Name]) -> Bool { Set.of(names).size == names.size }

// Whether these tops and bottoms follow each other from the surface down.
fn are_stacked(intervals: [(Depth, Depth)]) -> Bool {
  claim if result {
    every at in 1..intervals.size { intervals[at - 1].1 == intervals[at].0 }
  }

  var reached: Depth = 0
  for (top, bottom) in intervals {
    if top != reached { return false }
    reached = bottom
  }

  true
}
