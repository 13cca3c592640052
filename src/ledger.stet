// The state of a well's mud, and how each event changes it.
import ./events { Addition, Event, NamedSacks, SurfaceCause, SurfaceLoss, Transfer }
import ./program { Program }
import ./tank { Charge, Overflow, Sacks, Shortfall, Tank }
import ./units { Liters }

// Why an event can't have happened.
pub type Refusal =
  | unknown_tank
  | unknown_product
  | overflows(Liters)
  | runs_dry(Liters)
  | out_of_stock(Int)

pub type Cause = surface(SurfaceCause)
pub data Loss { cause: Cause, liters: Liters }

// The active tank's place in a ledger's `tanks`. The reserve tanks follow it.
pub const active = 0

// `stock` has the sacks of each of the program's products. The fields from `opening` on are the
// account of the current period.
pub type Ledger {
  pub readonly program: Program,
  pub readonly tanks: List<Tank>,
  pub readonly stock: List<Size>,
  pub readonly opening: Liters = 0,
  pub readonly added: Liters = 0,
  pub readonly losses: List<Loss> = [],
}
  // Every liter is accounted for.
  claim @opening + @added
    == @tanks.sum(tank => tank.liters + tank.in_hole) + @losses.sum(loss => loss.liters)

pub fn Ledger.new(program: Program) -> Ledger {
  tanks = program.tanks().map(setup => Tank.empty(setup.capacity_liters))
  Ledger { program, tanks, stock: List.filled(program.products.size, 0) }
}

// All of the mud, in the tanks and in the hole.
pub fn Ledger.held(self) -> Liters { @tanks.sum(tank => tank.liters + tank.in_hole) }

pub fn Ledger.named_losses(self) -> Liters { @losses.sum(loss => loss.liters) }

// A refused event may have been partly booked, so discard the ledger if this fails.
pub fn Ledger.record(edit self, event: Event) fails Refusal {
  {
    match event {
      :delivery(sacks) => @deliver(sacks)
      :add(addition) => @add(addition)
      :transfer(transfer) => @transfer(transfer)
      :loss(loss) => @lose_at_surface(loss)
    }
  } catch e {
    match e {
      Overflow(overflow) => fail Refusal.overflows(overflow.by)
      Shortfall(shortfall) => fail Refusal.runs_dry(shortfall.by)
      Refusal(refusal) => fail refusal
    }
  }
}

fn Ledger.tank_named(self, name: Str) -> Size {
  @program.find_tank(name) else fail Refusal.unknown_tank
}

fn Ledger.product_named(self, name: Str) -> Size {
  @program.find_product(name) else fail Refusal.unknown_product
}

fn Ledger.deliver(edit self, sacks: NamedSacks) {
  product = @product_named(sacks.product)
  @stock[product] += sacks.count
}

fn Ledger.add(edit self, addition: Addition) {
  into = @tank_named(addition.tank)
  var charge = Charge { fluid_liters: addition.fluid_liters, fluid_density: addition.fluid_density }
  for sacks in addition.sacks {
    product = @product_named(sacks.product)
    if sacks.count > @stock[product] { fail Refusal.out_of_stock(sacks.count - @stock[product]) }
    @stock[product] -= sacks.count
    charge.sacks.push(Sacks { product: @program.products[product], count: sacks.count })
  }

  @tanks[into].pour(charge)
  @added += charge.liters()
}

fn Ledger.transfer(edit self, transfer: Transfer) {
  // Mud that only moves is neither added nor lost.
  claim @added == old @added and @losses == old @losses

  (from, to) = (@tank_named(transfer.from), @tank_named(transfer.to))
  var source = @tanks[from]
  source.draw(transfer.liters)
  @tanks[to].pour(Charge { fluid_liters: transfer.liters, fluid_density: source.density })
  @tanks[from] = source
}

fn Ledger.lose_at_surface(edit self, loss: SurfaceLoss) {
  from = @tank_named(loss.tank)
  @tanks[from].draw(loss.liters)
  @losses.push(Loss { cause: :surface(loss.cause), liters: loss.liters })
}
