// What a hand can record. Tanks, products, layers and sections go by their names in the well's
// program.
import json { Json }
import ./program { Name }
import ./tank { SackCount }
import ./units { Depth, Liters, MaterialDensity, TankLiters, water_density }

pub type Event =
  | delivery(NamedSacks)
  | add(Addition)
  | transfer(Transfer)
  | loss(SurfaceLoss)
  | downhole_loss(DownholeLoss)
  | depth(Progress)
  | level(Reading)
  | casing(CasingJob)

pub Event is Json {
  tag = :member("type")
  is_saved = true
}

pub fn Event.products_named(self) -> List<Name> {
  match self {
    :delivery(sacks) => [copy sacks.product]
    :add(addition) => addition.sacks.map(sacks => copy sacks.product)
    :transfer(_) | :loss(_) | :downhole_loss(_) | :depth(_) | :level(_) | :casing(_) => []
  }
}

pub type Moved = Liters where 0 < it <= 1_000_000

pub data NamedSacks { product: Name, count: SackCount }
pub type SackList = List<NamedSacks> where it.size <= 12, "must list at most 12 products"

// The fluid is water, unless it has another density, as brine, oil or ready-made mud does.
pub data Addition {
  tank: Name,
  fluid_liters: TankLiters = 0,
  fluid_density: MaterialDensity = water_density,
  sacks: SackList = [],
} where fluid_liters > 0 or not sacks.is_empty(), "it must add some fluid or some sacks"

pub data Transfer { from: Name, to: Name, liters: Moved }
  where from != to, "it must go from one tank to another"

// `equipment` is what centrifuges, desanders and the like discard.
pub type SurfaceCause = spilled | dumped | equipment
pub data SurfaceLoss { tank: Name, cause: SurfaceCause, liters: Moved }

// Mud from the active tank that was seen to go into a layer's cracks or pores.
pub data DownholeLoss { layer: Name, liters: Moved }

// How deep the hole is now, and not how much was drilled.
pub data Progress { depth_m: Depth }

// A reading of the active tank has to have the hole's depth at that time. Without it, mud that has
// filled new hole since the last recorded depth would look lost.
pub data Reading { tank: Name, liters: TankLiters, depth_m: Depth? = none }

// Mud that goes from the hole to a reserve tank.
pub data StoredMud { tank: Name, liters: Moved }

// That's more than the largest hole and its active tank hold.
pub type Dumped = Liters where 0 <= it <= 100_000_000

// A section's casing is set and cemented, up to its own top unless there's a `cement_top_m`. The
// active tank takes all of the displaced mud that isn't dumped or stored.
pub data CasingJob {
  section: Name,
  cement_top_m: Depth? = none,
  dumped_liters: Dumped = 0,
  stored: List<StoredMud> = [],
}
