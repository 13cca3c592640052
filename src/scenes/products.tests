// Revising a product mustn't change mud that's already mixed, unless the engineer asks for that.
import keys { KeyChecks }
import tasks
import server/scenarios
import /src/events { Event }
import /src/main { fake_keys, with_server }
import /src/program { Product, Program, SackWeight }
import /src/samples { delivery, heron, round_well, sacks, tank_names, water }
import /src/units { MaterialDensity }
import ./crew { new_well, stored_rows }

with scenarios
with Keys, KeyChecks = fake_keys()

// Heron 1, with another size of sack for one product.
fn with_sacks_of(sack_kg: SackWeight, product: Str) -> Program {
  var program = heron()
  at = program.find_product(product) else panic("Heron 1 has no {product}")
  program.products[at].sack_kg = sack_kg
  program
}

fn weighted_water() -> List<Event> {
  [delivery("barite", 300), water("active", 45_000), sacks("active", "barite", 160)]
}

test "a product that's been used keeps its sack and its density, and others may change" {
  var lighter_barite = heron(), third_product = heron()
  lighter_barite.products[0].density = 4_100
  third_product.products.push(Product { name: "barite 50", sack_kg: 50, density: 4_200 })
  third_product.sections[1].mud.weighting = "barite 50"
  with_server(() => {
    (ena, _) = new_well(heron(), weighted_water())
    before = stored_rows()
    for refusal in [
      ena.revise(with_sacks_of(50, "barite")),
      ena.revise(lighter_barite),
      ena.revise(with_sacks_of(50, "barite"), rewrite_past: false),

      // These sacks would also overflow the tank.
      ena.revise(with_sacks_of(1_500, "barite")),
    ] {
      expect refusal.status() == 409 and refusal.text_at("code") == "product_in_use"
      expect refusal.text_at("error").starts_with("barite: ")
      expect refusal.text_at("error").contains("Add a new product")
    }

    expect stored_rows() == before and ena.density_in("active") == 1_066.319

    expect ena.revise(with_sacks_of(50, "bentonite")).int_at("revision") == 2
    expect ena.revise(third_product, revision: 2).int_at("revision") == 3
    expect ena.density_in("active") == 1_066.319
  })
}

test "an engineer who asks to rewrite the past may change a product, if the entries still fit" {
  with_server(() => {
    (ena, hal) = new_well(heron(), weighted_water())
    program = with_sacks_of(50, "barite")
    expect hal.revise(program, rewrite_past: true).status() == 403
    expect ena.revise(program, revision: 2, rewrite_past: true).text_at("code") == "stale_revision"
    expect ena.revise(with_sacks_of(1_500, "barite"), rewrite_past: true).text_at("code")
      == "overflows"

    expect ena.revise(program, rewrite_past: true).int_at("revision") == 2
    expect hal.liters_in("active") == 46_904.8 and hal.density_in("active") == 1_129.948
  })
}

test "a delivery puts a product in use until it's withdrawn, and a stale revision comes first" {
  with_server(() => {
    (ena, _) = new_well(heron(), [delivery("barite", 300)])
    program = with_sacks_of(50, "barite")
    expect ena.revise(program).text_at("code") == "product_in_use"
    expect ena.revise(program, revision: 2).text_at("code") == "stale_revision"
    expect ena.withdraw(1).status() == 204
    expect ena.revise(program).int_at("revision") == 2
  })
}

test "of several changed products that are in use, the first in the old program is named" {
  var program = heron()
  program.products.reverse()
  for edit product in program.products { product.sack_kg = 50 }
  with_server(() => {
    (ena, _) = new_well(heron(), [delivery("bentonite", 10), delivery("barite", 10)])
    refusal = ena.revise(program)
    expect refusal.status() == 409 and refusal.text_at("code") == "product_in_use"
    expect refusal.text_at("field") == "barite"
  })
}

// What has been recorded of a product.
type Usage = unused | withdrawn | delivered | mixed

type ProductAt = Int where 0 <= it <= 1

type ProductEdit =
  | sack(ProductAt, SackWeight)
  | solid(ProductAt, MaterialDensity)
  | swap_names
  | reverse_order
  | add_first

type ProductEdits = List<ProductEdit> where it.size <= 4

fn edited(take program: Program, change: ProductEdit) -> Program {
  var products = List<Product>()
  products.extend(program.products)
  match change {
    :sack(at, sack_kg) => products[at].sack_kg = sack_kg
    :solid(at, density) => products[at].density = density
    :swap_names => products.edit_two(0, 1, (one, other) => swap(edit one.name, edit other.name))
    :reverse_order => products.reverse()
    :add_first =>
      products.insert(0, Product { name: "salt {products.size}", sack_kg: 50, density: 2_160 })
  }

  Program { ..program, products }
}

test "however products are revised, mixed mud stays as it is, and only one in use is refused" (
  usages: [Usage; 2],
  changes: ProductEdits,
) {
  set_time_limit(2m)
  with_server(() => {
    var program = round_well(), revision = 1, in_use = List<Product>()
    (ena, hal) = new_well(program, [water("active", 30_000), water("mix", 9_000)])
    for at, product in program.products {
      if usages[at] is :unused { continue }
      id = hal.record(delivery(product.name, 40))
      if usages[at] is :withdrawn {
        expect hal.withdraw(id).status() == 204
        continue
      }

      in_use.push(product)
      if usages[at] is :mixed { _ = hal.record(sacks(tank_names[at], product.name, 40)) }
    }

    (tanks, day) = (hal.get("state").json_at("tanks"), hal.day())
    for change in changes {
      revised = edited(program, change)
      reply = ena.revise(revised, revision)
      expect hal.get("state").json_at("tanks") == tanks and hal.day() == day

      changed = in_use.filter(product => not revised.products.has(product))
      if changed.is_empty() {
        revision = reply.int_at("revision")
        program = revised
      } else {
        expect reply.status() == 409 and reply.text_at("code") == "product_in_use"
        expect changed.any(product => product.name == reply.text_at("field"))
      }
    }
  })
}

test "a product that's revised while it's first being used changes before that or not at all" {
  head_start = each(0..8)
  with_server(() => {
    (ena, hal) = new_well(heron(), [water("active", 45_000)])

    // The engineer is told a status, and the hand a level.
    told = tasks.map_index(2, i => {
      if i == 0 {
        for _ in 0..head_start { _ = ena.get("state") }
        return "{ena.revise(with_sacks_of(50, "barite")).status()}"
      }

      for event in [delivery("barite", 300), sacks("active", "barite", 160)] {
        _ = hal.record(event)
      }

      "{hal.liters_in("active")}"
    })

    expect told == ["409", "45952.480"] or told == ["200", "46904.800"]
    expect "{hal.liters_in("active")}" == told[1]
  })
}
