// The two wells that the tests use, and short ways to write their events.
import json
import time
import ./events {
  Addition, CasingJob, DownholeLoss, Dumped, Event, Moved, NamedSacks, Progress, Reading, StoredMud,
  SurfaceLoss, Transfer,
}
import ./history { Entry, History }
import ./ledger { Ledger }
import ./program { Casing, Name, Program }
import ./tank { SackCount }
import ./units { Depth, MaterialDensity, TankLiters }

pub type Percent = Int where 0 <= it <= 100

// How many sacks of a product have been delivered.
pub type Stock = Int where 0 <= it <= 3_000

// A well whose figures are round. Its upper section holds 100 liters a meter, and its lower 50.
pub const round_well_json: Str = """
  \{
    "name": "Round 1",
    "active_tank": \{"name": "active", "capacity_liters": 60000},
    "reserve_tanks": [
      \{"name": "mix", "capacity_liters": 20000},
      \{"name": "spare", "capacity_liters": 30000}
    ],
    "products": [
      \{"name": "barite", "sack_kg": 25, "density": 4000},
      \{"name": "bentonite", "sack_kg": 25, "density": 2500}
    ],
    "layers": [
      \{"name": "clay", "top_m": 0, "bottom_m": 100, "cuttings_loss_percent": 50},
      \{"name": "salt", "top_m": 100, "bottom_m": 150, "cuttings_loss_percent": 0},
      \{"name": "sand", "top_m": 150, "bottom_m": 1200, "cuttings_loss_percent": 20}
    ],
    "sections": [
      \{
        "name": "upper", "top_m": 0, "bottom_m": 200, "diameter_mm": 356.82, "spare_liters": 24000,
        "mud": \{"min_density": 1050, "max_density": 1100, "weighting": "barite"}
      },
      \{
        "name": "lower", "top_m": 200, "bottom_m": 1000, "diameter_mm": 252.31, "spare_liters": 10000,
        "mud": \{
          "min_density": 1280, "max_density": 1320, "weighting": "barite",
          "additives": [\{"product": "bentonite", "kg_per_m3": 50}]
        }
      }
    ]
  }
  """

// The round well's tanks.
pub const tank_names: List<Text> = ["active", "mix", "spare"]

// Heron 1, just as README.md has it.
pub const heron_json: Str = """
  \{
    "name": "Heron 1",
    "active_tank": \{"name": "active", "capacity_liters": 60000},
    "reserve_tanks": [\{"name": "mix", "capacity_liters": 20000}],
    "products": [
      \{"name": "barite", "sack_kg": 25, "density": 4200},
      \{"name": "bentonite", "sack_kg": 25, "density": 2600}
    ],
    "layers": [
      \{"name": "clay", "top_m": 0, "bottom_m": 100, "cuttings_loss_percent": 80},
      \{"name": "sand", "top_m": 100, "bottom_m": 900, "cuttings_loss_percent": 30}
    ],
    "sections": [
      \{
        "name": "upper", "top_m": 0, "bottom_m": 200, "diameter_mm": 311.15, "spare_liters": 20000,
        "mud": \{"min_density": 1040, "max_density": 1100, "weighting": "barite"}
      },
      \{
        "name": "lower", "top_m": 200, "bottom_m": 900, "diameter_mm": 215.9, "spare_liters": 30000,
        "mud": \{
          "min_density": 1200, "max_density": 1240, "weighting": "barite",
          "additives": [\{"product": "bentonite", "kg_per_m3": 50}]
        }
      }
    ]
  }
  """

pub fn round_well() -> Program {
  json.try_decode<Program>(round_well_json) else panic("the sample is valid")
}

pub fn heron() -> Program {
  json.try_decode<Program>(heron_json) else panic("the sample is valid")
}

// A meter of the upper casing takes up 80 liters and holds 70. For the lower, it's 40 and 30.
pub fn cased_round_well() -> Program {
  var program = round_well()
  program.sections[0].casing = Casing { outer_diameter_mm: 319.15, inner_diameter_mm: 298.54 }
  program.sections[1].casing = Casing {
    outer_diameter_mm: 225.68,
    inner_diameter_mm: 195.44,
    top_m: 120,
  }

  program
}

pub fn cased_heron() -> Program {
  var program = heron()
  program.sections[0].casing = Casing { outer_diameter_mm: 244.48, inner_diameter_mm: 220.5 }
  program.sections[1].casing = Casing {
    outer_diameter_mm: 177.8,
    inner_diameter_mm: 157.1,
    top_m: 150,
  }

  program
}

// A program's JSON with another value at a path such as "layers.1.top_m", which has to be there.
// It's for programs that may not be valid. To vary a valid one, just assign to its fields.
pub fn json_with(program: Program, path: Str, value: Str) -> Text {
  var tree = json.parse(json.encode(program)).tree()
  replacement = json.parse(value).tree()
  _ = tree.edit_at(path.split('.').list(), field => field = replacement)
    else panic("the program has no {path}")
  tree.json()
}

pub fn ledger_after(events: [Event], program: Program = round_well()) -> Ledger {
  var ledger = Ledger(program)
  for event in events { ledger.record(event) }
  ledger
}

// Each event comes after its time.
pub fn timed_history(timed: [(Str, Event)]) -> History {
  var entries = List<Entry>()
  for (when, event) in timed {
    at = time.parse(when) else panic("a test's times are valid")
    entries.push(Entry { id: entries.size + 1, at, event: json.AsText(copy event) })
  }

  History { program: round_well(), entries }
}

pub fn water(tank: Name, liters: Moved) -> Event { :add(Addition { tank, fluid_liters: liters }) }

pub fn mud(tank: Name, fluid_liters: TankLiters, fluid_density: MaterialDensity) -> Event {
  :add(Addition { tank, fluid_liters, fluid_density })
}

pub fn delivery(product: Name, count: SackCount) -> Event {
  :delivery(NamedSacks { product, count })
}

pub fn sacks(tank: Name, product: Name, count: SackCount) -> Event {
  :add(Addition { tank, sacks: [NamedSacks { product, count }] })
}

pub fn transfer(from: Name, to: Name, liters: Moved) -> Event {
  :transfer(Transfer { from, to, liters })
}

pub fn spill(tank: Name, liters: Moved) -> Event {
  :loss(SurfaceLoss { tank, cause: :spilled, liters })
}

pub fn downhole_loss(layer: Name, liters: Moved) -> Event {
  :downhole_loss(DownholeLoss { layer, liters })
}

pub fn depth(depth_m: Depth) -> Event { :depth(Progress { depth_m }) }

pub fn level(tank: Name, liters: TankLiters, depth_m: Depth? = none) -> Event {
  :level(Reading { tank, liters, depth_m })
}

pub fn casing(
  section: Name,
  cement_top_m: Depth? = none,
  dumped_liters: Dumped = 0,
  stored: [(Name, Moved)] = [],
) -> Event {
  :casing(CasingJob {
    section,
    cement_top_m,
    dumped_liters,
    stored: stored.map(((tank, liters)) => StoredMud { tank, liters }),
  })
}

// Takes Heron 1 to the bottom of its upper section, with 26,427.6 liters left in the active tank.
pub fn at_200_m() -> List<Event> { [mud("active", 50_000, 1_070), depth(200)] }

// The same, with mud of this density, and just the 20,000 liters left that a forecast assumes.
pub fn at_the_lower_top(density: MaterialDensity) -> List<Event> {
  [mud("active", 50_000, density), level("active", 20_000, 200)]
}
