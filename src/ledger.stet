// The state of a well's mud, and how each event changes it. The simple events are here, and the
// others each have a part.
part ledger/casing, ledger/drilling, ledger/readings, ledger/specs

import ./events {
  Addition, CasingJob, DownholeLoss, Event, NamedSacks, Progress, Reading, StoredMud, SurfaceCause,
  SurfaceLoss, Transfer,
}
import ./hole { Lining }
import ./program { Casing, Program }
import ./reckoning { Figure, Wellbore, on_cuttings }
import ./tank { Amount, Charge, Overflow, Sacks, Shortfall, Tank, sack_liters }
import ./units { Depth, Liters, water_density }

// Why an event can't have happened.
pub type Refusal =
  | unknown_tank
  | unknown_product
  | unknown_layer
  | overflows(Liters)
  | runs_dry(Liters)
  | out_of_stock(Int)
  | depth_needed
  | shallower_than(Depth)
  | deeper_than(Depth)
  | layer_not_reached
  | unknown_section
  | no_casing
  | already_cased
  | not_at_bottom(Depth)
  | bad_cement_top
  | not_a_reserve_tank

// A layer is given by its place in the program.
pub type Cause = surface(SurfaceCause) | cuttings(Size) | downhole(Size) | behind_casing(Size)

pub data Loss { cause: Cause, liters: Liters }

// How much less a tank had than was booked, so a gain is negative. For the active tank, `layer` is
// where the bit was, unless that was the bottom of a casing.
pub data Difference { tank: Size, layer: Size?, liters: Liters }

// The active tank's place in a ledger's `tanks`. The reserve tanks follow it.
pub const active = 0

// `stock` has the sacks of each of the program's products, and `linings` has the casings that are
// set, from the top down. The fields from `opening` on are the account of the current period.
pub type Ledger {
  pub readonly program: Program,
  pub readonly tanks: List<Tank>,
  pub readonly stock: List<Size>,
  pub readonly depth: Depth = 0,
  pub readonly linings: List<Lining> = [],
  pub readonly opening: Liters = 0,
  pub readonly added: Liters = 0,
  pub readonly displaced: Liters = 0,
  pub readonly losses: List<Loss> = [],
  pub readonly differences: List<Difference> = [],
}
  // Every liter is accounted for.
  claim @opening + @added
    == @tanks.sum(tank => tank.liters + tank.in_hole)
      + @losses.sum(loss => loss.liters)
      + @differences.sum(difference => difference.liters)

  // The tanks are the program's, so the capacity that none goes past is the engineer's.
  claim @tanks.size == 1 + @program.reserve_tanks.size
    and @tanks[active].capacity == @program.active_tank.capacity_liters
    and every at in 1..@tanks.size {
      @tanks[at].capacity == @program.reserve_tanks[at - 1].capacity_liters
    }

  // Each loss and difference belongs to a layer or a tank that the program has.
  claim every loss in @losses { (loss.cause.layer() else 0) < @program.layers.size }
  claim every difference in @differences {
    difference.tank < @tanks.size and (difference.layer else 0) < @program.layers.size
  }

  // The hole is always full, and no more than full.
  claim @tanks.size > 0
    and @tanks[active].in_hole.units
      == hole.volume_inside_spec(@program.sections, @linings, 0, @depth.units)
  claim every at in 1..@tanks.size { @tanks[at].in_hole == 0 }

  // No casing reaches below the bit, so new hole is always open.
  claim every lining in @linings { lining.bottom_m <= @depth }

pub fn Ledger.new(program: Program) -> Ledger {
  tanks = program.tanks().map(setup => Tank.empty(setup.capacity_liters))
  Ledger { program, tanks, stock: List.filled(program.products.size, 0) }
}

// All of the mud, in the tanks and in the hole.
pub fn Ledger.held(self) -> Liters {
  claim result.units
    == @tanks.sum(tank => tank.liters.units)
      + hole.volume_inside_spec(@program.sections, @linings, 0, @depth.units)

  @tanks.sum(tank => tank.liters + tank.in_hole)
}

pub fn Ledger.is_cased(self, section: Str) -> Bool {
  @linings.any(lining => lining.section == section)
}

pub fn Ledger.named_losses(self) -> Liters { @losses.sum(loss => loss.liters) }

pub fn Ledger.unexplained(self) -> Liters { @differences.sum(difference => difference.liters) }

// Starts a new account, which opens with the mud that there is now.
pub fn Ledger.begin_period(edit self) {
  @opening = @held()
  @added = 0
  @displaced = 0
  @losses = []
  @differences = []
}

// A refused event may have been partly booked, so discard the ledger if this fails.
pub fn Ledger.record(edit self, event: Event) fails Refusal {
  claim @opening == old @opening
  claim @depth >= old @depth
  claim if succeeds { follows(old self, self, event) }
  claim if succeeds { accounts_for(old self, self, event) }

  // Drilling leaves nothing unexplained.
  claim if succeeds and event is :depth(progress) {
    @depth == progress.depth_m
      and spares_new_hole(old self, self)
      and @differences == old @differences
      and @tanks[1..] == (old @tanks)[1..]
  }

  // Nor does a reading take the new hole for a loss, even if it's the first news of the drilling.
  claim if succeeds and event is :level(reading) {
    @depth == (reading.depth_m else old @depth) and spares_new_hole(old self, self)
  }

  // A reading of the active tank always says how deep the hole is, and changes no other tank.
  claim if succeeds and event is :level(reading) and reading.tank == @program.active_tank.name {
    reading.depth_m == some(@depth)
      and @tanks[active].liters == reading.liters
      and @tanks[1..] == (old @tanks)[1..]
  }

  // Nobody knows what came in, so a large gain mustn't pass for the tank's own mud.
  claim if succeeds and event is :level(_) { takes_large_gains_for_water(old self, self) }

  // Whatever the event, no rock is blamed while the hole ends where a casing does.
  claim every layer: Size {
    if succeeds and any lining in @linings { lining.bottom_m == @depth } {
      @total(:unexplained_in(layer)) == (old self).total(:unexplained_in(layer))
    }
  }

  // Setting casing neither makes nor hides mud.
  claim if succeeds and event is :casing(job) { keeps_the_mud(old self, self, job) }

  // Nothing else makes the hole deeper, or leaves anything unexplained.
  claim if event is not (:depth(_) | :level(_)) {
    @depth == old @depth and @differences == old @differences
  }

  {
    match event {
      :delivery(sacks) => @deliver(sacks)
      :add(addition) => @add(addition)
      :transfer(transfer) => @transfer(transfer)
      :loss(loss) => @lose_at_surface(loss)
      :downhole_loss(loss) => @lose_downhole(loss)
      :depth(progress) => @drill(progress.depth_m)
      :level(reading) => @read_level(reading)
      :casing(job) => @set_casing(job)
    }
  } catch e {
    match e {
      Overflow(overflow) => fail Refusal.overflows(overflow.by)
      Shortfall(shortfall) => fail Refusal.runs_dry(shortfall.by)
      Refusal(refusal) => fail refusal
    }
  }
}

fn Ledger.tank_named(self, name: Str) -> Size {
  @program.find_tank(name) else fail Refusal.unknown_tank
}

fn Ledger.product_named(self, name: Str) -> Size {
  @program.find_product(name) else fail Refusal.unknown_product
}

fn Ledger.deliver(edit self, sacks: NamedSacks) {
  claim if succeeds { accounts_for(old self, self, :delivery(sacks)) }

  product = @product_named(sacks.product)
  @stock[product] += sacks.count
}

fn Ledger.add(edit self, addition: Addition) {
  claim if succeeds { follows(old self, self, :add(addition)) }
  claim if succeeds { accounts_for(old self, self, :add(addition)) }

  into = @tank_named(addition.tank)
  var charge = Charge { fluid_liters: addition.fluid_liters, fluid_density: addition.fluid_density }
  for at, sacks in addition.sacks {
    invariant charge.fluid_liters == addition.fluid_liters
    invariant charge.sacks.sum(each => each.count * sack_liters(each.product).units)
      == addition.sacks[..at].sum(each => each.count * reckoning.in_a_sack(@program, each.product))

    product = @product_named(sacks.product)
    if sacks.count > @stock[product] { fail Refusal.out_of_stock(sacks.count - @stock[product]) }
    @stock[product] -= sacks.count
    charge.sacks.push(Sacks { product: @program.products[product], count: sacks.count })
  }

  @tanks[into].pour(charge)
  @added += charge.liters()
}

fn Ledger.transfer(edit self, transfer: Transfer) {
  // Mud that only moves is neither added nor lost.
  claim @added == old @added and @losses == old @losses
  claim if succeeds { follows(old self, self, :transfer(transfer)) }
  claim if succeeds { accounts_for(old self, self, :transfer(transfer)) }

  (from, to) = (@tank_named(transfer.from), @tank_named(transfer.to))
  var source = @tanks[from]
  source.draw(transfer.liters)
  @tanks[to].pour(Charge { fluid_liters: transfer.liters, fluid_density: source.density })
  @tanks[from] = source
}

fn Ledger.lose_at_surface(edit self, loss: SurfaceLoss) {
  claim if succeeds { follows(old self, self, :loss(loss)) }
  claim if succeeds { accounts_for(old self, self, :loss(loss)) }

  from = @tank_named(loss.tank)
  @tanks[from].draw(loss.liters)
  @losses.push(Loss { cause: :surface(loss.cause), liters: loss.liters })
}

fn Ledger.lose_downhole(edit self, loss: DownholeLoss) {
  claim if succeeds { follows(old self, self, :downhole_loss(loss)) }
  claim if succeeds { accounts_for(old self, self, :downhole_loss(loss)) }

  layer =
    @program.layers.find_where(each => each.name == loss.layer) else fail Refusal.unknown_layer
  if @program.layers[layer].top_m >= @depth { fail Refusal.layer_not_reached }
  @tanks[active].draw(loss.liters)
  @losses.push(Loss { cause: :downhole(layer), liters: loss.liters })
}
