// The routes that show what the entries add up to.
import json { Json }
import time { Date }
import server/db { Tx }
import server/http { SignedIn }
import server/verbs { Verbs }
import ./daily
import ./journal
import ./ledger { active }
import ./units { Density, Depth, Liters }

pub fn add_routes(edit router: http.Router<Text>) {
  router.query("GET /wells/:well/state", show_state)
  router.query("GET /wells/:well/days/:date", show_day)
}

data TankState { name: Text, liters: Liters, density: Density }
data Stocked { product: Text, sacks: Int }

data State is Json {
  depth_m: Depth,
  hole_liters: Liters,
  cased: List<Text>,
  tanks: List<TankState>,
  stock: List<Stocked>,
}

fn show_state(caller: SignedIn<Text>, edit tx: Tx, well: Int) -> State {
  now = journal.current_ledger(edit tx, caller, well)
  var state = State {
    depth_m: now.depth,
    hole_liters: now.tanks[active].in_hole,
    cased: now.linings.map(lining => copy lining.section),
    tanks: [],
    stock: [],
  }

  for at, setup in now.program.tanks() {
    tank = now.tanks[at]
    state.tanks.push(TankState { name: setup.name, liters: tank.liters, density: tank.density })
  }

  for at, product in now.program.products {
    state.stock.push(Stocked { product: product.name, sacks: now.stock[at] })
  }

  state
}

fn show_day(caller: SignedIn<Text>, edit tx: Tx, well: Int, date: Date) -> daily.Account {
  journal.day_account(edit tx, caller, well, date)
}
