// Making the hole deeper, with mud from the active tank.
part of ledger

// What it takes from the active tank to make the hole deeper. `lost` is the total of `losses`.
data Drilling { filled: Amount, lost: Amount, losses: List<Loss> }

fn Ledger.drilling_to(self, depth: Depth) -> Drilling {
  claim if succeeds {
    @tanks[active].in_hole.units + result.filled.units
        == hole.volume_inside_spec(@program.sections, @linings, 0, depth.units)
      and result.filled.units == hole.volume_spec(@program.sections, @depth, depth)
      and result.lost.units == on_cuttings(@program, @depth, depth)
      and result.lost == result.losses.sum(loss => loss.liters)
      and every loss in result.losses { loss.cause is :cuttings(at) and at < @program.layers.size }
  }

  claim every at: Size {
    if succeeds {
      milliliters_lost(result.losses, :cuttings(at))
        == if @program.layers.get(at) is some(layer) {
          hole.cuttings_loss_spec(@program.sections, layer, @depth, depth)
        } else {
          0
        }
    }
  }

  if depth < @depth { fail Refusal.shallower_than(@depth) }
  if depth > @program.total_depth() { fail Refusal.deeper_than(@program.total_depth()) }
  proof hole.insides_add_up(@program.sections, @linings, @depth.units, depth.units)
  proof hole.is_open_below(@program.sections, @linings, @depth, depth)

  var drilling = Drilling {
    filled: hole.volume(@program.sections, @depth, depth),
    lost: 0,
    losses: [],
  }

  for at, layer in @program.layers {
    liters = hole.cuttings_loss(@program.sections, layer, @depth, depth)
    drilling.lost += liters
    if liters > 0 { drilling.losses.push(Loss { cause: :cuttings(at), liters }) }
  }

  drilling
}

fn Ledger.drill(edit self, depth: Depth) {
  claim @depth >= old @depth
  claim if succeeds { @depth == depth and spares_new_hole(old self, self) }
  claim if succeeds { follows(old self, self, :depth(Progress { depth_m: depth })) }
  claim if succeeds {
    accounts_for(old self, self, :depth(Progress { depth_m: depth }))
  }

  drilling = @drilling_to(depth)
  @tanks[active].supply_hole(drilling.filled, drilling.lost)
  @losses.extend(drilling.losses)
  @depth = depth
}
