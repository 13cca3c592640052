// The sacks to order for a section's batches, and for those of the stages before it.
import ./ledger { Ledger }
import ./plan { Stage }
import ./supply { Batch }

// `needed_before` is for the unfinished sections above.
pub data OrderLine { product: Text, needed_before: Int, needed: Int, in_stock: Int, to_order: Int }

pub fn order_for(now: Ledger, earlier: [Stage], batches: [Batch]) -> List<OrderLine> {
  claim covers(result, now, earlier, batches)

  var order = List<OrderLine>()
  for at, product in now.program.products {
    needed_before = earlier.sum(stage => sacks_used(stage.supply.batches, product.name))
    (needed, in_stock) = (sacks_used(batches, product.name), now.stock[at])
    order.push(OrderLine {
      product: product.name,
      needed_before,
      needed,
      in_stock,
      to_order: max(needed_before + needed - in_stock, 0),
    })
  }

  order
}

// Whether the order makes up each product's stock to what the earlier stages and these batches use,
// and to no more.
pub spec fn covers(order: [OrderLine], now: Ledger, earlier: [Stage], batches: [Batch]) -> Bool {
  order.size == now.program.products.size
    and order.size <= now.stock.size
    and every at, line in order {
      line.product == now.program.products[at].name
        and line.in_stock == now.stock[at]
        and line.needed_before
          == earlier.sum(stage => sacks_used_spec(stage.supply.batches, line.product))
        and line.needed == sacks_used_spec(batches, line.product)
        and line.to_order >= 0
        and now.stock[at] + line.to_order >= line.needed_before + line.needed
        and (line.to_order == 0
          or now.stock[at] + line.to_order == line.needed_before + line.needed)
    }
}

fn sacks_used(batches: [Batch], product: Str) -> Int {
  claim result == sacks_used_spec(batches, product)

  batches.sum(batch => {
    batch.times * batch.mix.charge.sacks
      .filter(sacks => sacks.product.name == product)
      .sum(sacks => sacks.count)
  })
}

spec fn sacks_used_spec(batches: [Batch], product: Str) -> Int {
  batches.sum(
    batch => batch.times * batch.mix.charge.sacks.sum(sacks => if sacks.product.name == product {
      sacks.count
    } else {
      0
    })
  )
}
