# Drilling Mud Accounted For

A drilling crew pumps a heavy fluid, called mud, down the hole to carry the rock up. Some of that mud
fills the new hole, some leaves on the rock, and some goes missing. This program tells those apart.

It's an HTTP service that keeps its data in Postgres. The rig's hands record tank levels, transfers,
sacks, depth and casing, and the service works out each tank's volume and density. The mud engineer gets
a daily account of the losses in each rock layer, a recipe for the next section of hole, and the sacks
to order.

## A first well
Run these commands from this folder, in one shell. They build the server, start it on a development
database, and wait until it answers.

    stet build
    export ADMIN_TOKEN=$(openssl rand -hex 16)
    kit/bin/with-database tmp/main 2> server.log &
    curl -s --retry 30 --retry-delay 1 --retry-connrefused 127.0.0.1:8080/healthz; echo

    api() {
      curl -s "127.0.0.1:8080$1" -H "Authorization: Bearer $ADMIN_TOKEN" ${2:+--json} ${2:+"$2"}; echo
    }

The engineer begins with the well's **program**, which lists its tanks, its products, its layers of
rock and its sections of hole. The hole circulates through the one active tank, and new mud is made in
a reserve tank. Quantities are in liters, meters, kilograms and kg/m³. In a new database, this well's
id is 1.

    api /wells '{
      "name": "Heron 1", "utc_offset_minutes": 0,
      "active_tank": {"name": "active", "capacity_liters": 60000},
      "reserve_tanks": [{"name": "mix", "capacity_liters": 20000}],
      "products": [
        {"name": "barite", "sack_kg": 25, "density": 4200},
        {"name": "bentonite", "sack_kg": 25, "density": 2600}],
      "layers": [
        {"name": "clay", "top_m": 0, "bottom_m": 100, "cuttings_loss_percent": 80},
        {"name": "sand", "top_m": 100, "bottom_m": 900, "cuttings_loss_percent": 30}],
      "sections": [
        {"name": "upper", "top_m": 0, "bottom_m": 200, "diameter_mm": 311.15, "spare_liters": 20000,
         "mud": {"min_density": 1040, "max_density": 1100, "weighting": "barite"}},
        {"name": "lower", "top_m": 200, "bottom_m": 900, "diameter_mm": 215.9, "spare_liters": 30000,
         "mud": {"min_density": 1200, "max_density": 1240, "weighting": "barite",
                 "additives": [{"product": "bentonite", "kg_per_m3": 50}]}}]}'

A hand then records each thing that happens as an **entry**. Here, 300 sacks of barite arrive, and 160
of them go into the active tank with 45,000 liters of water. The crew drills to 200 m, and finds
21,500 liters left in that tank.

    api /wells/1/entries '{"event": {"type": "delivery", "product": "barite", "count": 300}}'
    api /wells/1/entries '{"event": {"type": "add", "tank": "active", "fluid_liters": 45000,
                                     "sacks": [{"product": "barite", "count": 160}]}}'
    api /wells/1/entries '{"event": {"type": "level", "tank": "active", "liters": 21500, "depth_m": 200}}'

Now ask for today's account.

    api /wells/1/days/$(date -u +%F)

The tank fell by 24,452 liters. The account shows that 15,208 of those filled the new hole and 8,364
left on cuttings, so only 880 are unexplained. It gives those to the sand, where the bit is.

Then ask for the next section's recipe.

    api /wells/1/recipe

The `lower` section needs 63,315 liters of mud at 1,200 to 1,240 kg/m³, and the mud that's circulating
is only at 1,066. So the recipe tells the crew to weight that up first, and then to make three batches
in `mix`, emptying it before each.

| Tank | Times | Water | Bentonite | Barite | The tank then has |
|-|-|-|-|-|-|
| `active` | 1 | 4 liters | 4 sacks | 275 sacks | 23,180 liters at 1,201 |
| `mix` | 1 | 18,430 liters | 40 sacks | 199 sacks | 19,999 liters at 1,220 |
| `mix` | 2 | 9,288 liters | 21 sacks | 99 sacks | 10,079 liters at 1,219 |

That takes 672 sacks of barite and 86 of bentonite. There are 140 of barite in stock, so it says to
**order 532 sacks of barite and 86 of bentonite.** When you've finished, stop the server with `kill $!`.

## What a hand has to get right
The books are only as good as their entries. The service gives no warning if you miss one of these.

- **A loss that explains a reading needs a time before that reading.** Otherwise it counts twice: once
  as unexplained, and again as a named loss. If you find the cause afterward, give its entry an earlier
  `at`. The same time as the reading won't do.
- **A reading of the active tank needs the hole's true depth.** With an old depth, the mud that filled
  new hole is booked as unexplained.
- **Put a casing's real depth in the program before you record it as set.** That depth is its section's
  `bottom_m`, which only an engineer can revise. Changing it afterward may mean undoing later entries.
- **Record water that goes into a tank, and mud too.** A reading can only guess what a gain was, as
  [Reading a tank](#reading-a-tank) explains.

## What's proved, and what's only tested
The compiler proves some rules for every input, with `stet prove`. The proofs run from a well's program
and its standing entries to the figures of a day or a recipe. They stop short of SQL, routes and JSON,
and don't rule out a crash.

They're also about the books, and not the rig. A mix is in range, and an order is enough, **if the booked
densities and stock are right.** Apart from the steps that are proved of the tanks below, working those
two out from the entries is only tested. The [reference](#reference) explains the terms that are used here.

### Proved of a day's account
- Its opening liters plus additions equal its closing liters plus named losses and the unexplained
  difference. Those unexplained liters come from the readings, and are never a balancing figure.
- It opens with the liters, the barrels, the depth and the tank levels that the day before closed with.
- Its barrels balance too, and each figure is less than a barrel from its liters. Each is the nearest,
  except that `added`, `named_loss` and `unexplained` may give way if the day wouldn't balance. Which of
  them gives way is only tested.
- Its depths, levels, additions, displaced mud and the liters in each row are what the entries give,
  from midnight to midnight at the rig. src/reckoning.stet says how, apart from the code. A named loss
  is one that a hand recorded, the cuttings' share of the rock that was drilled, or mud that was left
  behind a casing.
- Its new hole is the drilled volume between its opening and closing depths, even if casing was set.
  That mud is never a named loss or unexplained, as long as each reading of the active tank gives the
  hole's true depth. The hole is always just full, inside the casings that are set.
- Its rows by layer and for the surface add up to its named losses and its unexplained difference.
  Its rows by tank add up to that difference too.

### Proved of the tanks and the hole
- No tank is booked below empty or above the capacity that the program gives it. Pouring into one
  gives it the total mass over the total volume.
- A reading mixes in a reserve tank's gain as water if it's over a twentieth of the tank, and changes no
  other density.
- No unexplained difference goes to a layer while the hole stands at the bottom of a casing that's set.
- Each tenth of a meter of hole is within 0.51 ml of a true cylinder. The cuttings' share is rounded
  to the nearest milliliter, for each entry and layer.
- When casing is set, what leaves the hole equals what the tanks gain, plus what's dumped and left
  behind. Nothing is added or unexplained, and the active tank keeps its density.

### Proved of the plan behind a recipe
- It's a forecast just when [Forecasts](#forecasts) says so. A forecast starts from the assumptions there,
  and the rules below then speak of the assumed tanks. Any other recipe starts from the well as it is.
  That a forecast keeps the mixing tank's mud, when no section above needs the tank or the mud, is only
  tested.
- Unless it's a forecast, each mix is in the range of the section that's being drilled, or that
  starts at the present depth.
- Its demand has three parts: the new hole and the cuttings' share down to the section's bottom, and
  the spare mud. Adding them up is only tested.
- Its ready mud is just the mud that's in range and goes into no batch, and no tank's mud goes into
  two. If the active tank is out of range, the first batch is for that.
- Ready mud and batches meet that total. If the last batch is for a reserve tank, they'd fall short
  without it.
- No mix that's made more than once leaves its tank under a quarter full.
- Each batch has at least the full dose of each additive: for all that it ends with if it's made on
  plain fluid, and otherwise for what it adds. Looking up the section's additives is only tested.
- Its order is just what the stock lacks for its batches and those of each unfinished section above.
  The recipe at the section's top may need more than its forecast did, if the mud isn't as assumed.
- It never gets `no_mix_for_active_tank` if that tank is in range, or `no_mix_for_mixing_tank` if a
  fresh tankful can plainly be mixed, as `can_be_mixed` in src/mix.stet defines. For a forecast, the
  same has to hold in each unfinished section above.
- Water and 25 kg sacks of 4,200 kg/m³ barite, with no additives, can always be mixed in a tank of 2,000
  liters or more, for any range between 1,000 and 2,500 kg/m³ that's at least 20 wide.

### Checked on every call
- Each proposed mix is tried on a copy of its tank, and is dropped unless it fits and reaches the
  section's density range. It's proved that no mix in a plan skips that check.
- A change to a well's entries or program is rolled back unless the whole well still replays.
- Postgres refuses to delete an entry, to change one except by withdrawing it, to let two versions of
  one stand, or to record a withdrawal by a hand who isn't its author.

### Only tested
`stet test --scripts` runs the tests. Many of them draw their inputs at random.

- A plain model of one rig checks which entries are accepted, each tank's density over time, a layer's
  `drilled_m`, and which layers get a row. It also checks late entries, corrections, withdrawals and time
  zones, through the server and its database.
- Drawn wells of four casings check, a tenth of a meter at a time, that the layers' rows have all of the
  mud that's left behind, and that neither that nor the displaced mud is ever negative.
- Crews with drawn tanks, mud, stock and depths follow recipes to the bottom of a section. That checks
  the recipe as a caller gets it, the count of sacks in stock, and that a mix is found for an active tank
  that one tankful can bring well into range. It also checks that a recipe ends as it promises in a tank
  that got over a twentieth of water with no record.
- Drawn wells of four sections, cased or not, compare a forecast with the recipe of a well that really
  stands as it assumes. They also check which section's refusal it gets, and `changes_fluid`.
- Drawn tanks check that an additive's dose is only rounded up to whole sacks. Mixes that are known to
  fit, in sacks of 25 to 1,500 kg, check that a mix is found, and discards hardly more than the known one.
- Drawn light muds in big sacks check that a plan is refused only if the search has no mix of a quarter
  tank.
- Drawn revisions of the products check that they leave the tanks and the day as they were, and are
  refused just if they change a product that's in use.
- Examples check which casings a program may plan, that a saved one under 50 mm still works, which
  refusal a casing gets, the choice of section and tank, and that a mix uses the section's fluid, products
  and doses.
- Examples and generated requests check storage and replies, `rewrite_past`, roles, retries, a clock
  that's set back and callers who act at once.
- test/run.py races two copies of the built server. It also takes wells with the most entries, open and
  cased, through the routes and the longest forecast.

## Reference
This follows the order of a crew's work. NOTES.md has the finer rules.

### Running the server
`stet build` writes the program to tmp/main. It needs Postgres 14 or later, and makes its own tables.
To use a database of your own, set `ADMIN_TOKEN` as above, and name the database:

    DATABASE_URL=postgres://mud@localhost/mud tmp/main

It listens on 127.0.0.1:8080, unless `HOST` and `PORT` say otherwise. When it's deployed, list its names
in `HOSTS`.

### Accounts and routes
Each route takes a bearer token. The admin's is `ADMIN_TOKEN`, and the admin adds the crew's accounts and
issues their tokens. The roles are `hand`, `engineer` and `admin`, and each may do all that the one
before may. A list takes `limit`, and `after` with the last page's `next`.

| Route | Who | What it does |
|-|-|-|
| `POST /accounts` | admin | Adds an account, from its `name` and `role` |
| `POST`, `DELETE /accounts/:id/token` | admin | Issues a new token, or revokes it. `ADMIN_TOKEN` isn't affected |
| `GET /accounts`, `/wells`, `/wells/:id` | hand | Lists the crew or the wells, or shows a well's program |
| `POST /wells` | engineer | Adds a well, from its program |
| `PUT /wells/:id` | engineer | Takes a new `program`, the `revision` that it replaces, and perhaps `rewrite_past` |
| `POST /wells/:id/entries` | hand | Records an `event`, now or at an earlier time `at` (RFC 3339) |
| `POST /wells/:id/entries/:entry/correction` | its author, or an engineer | Replaces an entry, from the same fields |
| `DELETE /wells/:id/entries/:entry` | its author, or an engineer | Withdraws an entry |
| `GET /wells/:id/entries` | hand | Lists the entries as they were recorded, even withdrawn ones |
| `GET /wells/:id/state` | hand | Shows the depth, what the hole holds, the sections that are `cased`, each tank and the stock |
| `GET /wells/:id/days/:date` | hand | Gives the day's account, by layer and by tank, and its totals in `barrels` |
| `GET /wells/:id/recipe` | hand | Gives the mixes and the order. It may name a `section` and a reserve `tank` |

A write that's repeated with the same `Idempotency-Key` header is done once, however late the repeat
comes. So give each new write a key that you've never used, such as a UUID. The exception is a
request for a token, which always issues a new one.

### Writing a well's program
The first well above shows a whole program. These parts of it are easy to mistake:
- A layer's `cuttings_loss_percent` is the liters of mud that leave with each 100 liters of its rock.
- A product's `density` is that of the solid, and not of the loose powder.
- A section's `spare_liters` is the mud that should be left in the tanks at its bottom. Its `mud` is
  made with water, unless it has a `fluid_density`.

A section may also plan a `casing`, which runs from its `top_m` (0 if left out) to the section's bottom:

    "casing": {"outer_diameter_mm": 177.8, "inner_diameter_mm": 157.1, "top_m": 150}

Its inner diameter has to be at least 50 mm, and less than its outer. That has to be less than the
diameter of its section and each one above, and than the inner diameter of each casing above. Its
`top_m` can't be deeper than its section's. A well that was saved with a casing under 50 mm goes on
working, but its next revision has to put that right.

### Following a recipe
A recipe's demand runs from its `from_depth_m` to its section's bottom. To top up the section that's being
drilled, name it as `section`.

Unless the recipe is a [forecast](#forecasts), make each of its `mixes` in order, `times` times. Each time:
1. Bring the tank to `starting_liters`. If that's 0, move its mud to other tanks.
2. Take `draw_off_liters` out of it.
3. Do what `event` says.

Record each step as you go: a `transfer` for mud that's moved, a `loss` for mud that's dumped, and then
that event as it is.

#### Small mixes
No mix that's made more than once leaves its tank under a quarter full. A smaller one gives way to the
smallest that fills a quarter, so there may be mud to spare. If none is found, the recipe gets 409
`no_mix_for_mixing_tank`. A mix that's made once may be smaller, and its whole sacks may then be many
times an additive's dose.

#### Additives
The books don't know what's in a mud. What a tank holds is **plain fluid** if it's no denser than the
section's `fluid_density`. A mix on plain fluid doses each additive on all that it ends with: what's
kept, the hole's share too for the active tank, and what's added. A mix on anything denser doses only
what's added. Both round up to whole sacks. Fluid that's already in range counts as ready, and gets
nothing unless it's topped up.

So **water with some old mud in it counts as mud**, and only what's added to it is dosed.

#### Changing between water and oil
A section is on oil if its `fluid_density` is under 1,000. A recipe has `changes_fluid` true just when it
starts at its section's top, and exactly one of that section and the one just above is on oil.

That's only a warning. **The recipe still counts on the old mud, and the engineer has to plan and order
the swap.**

#### Forecasts
A recipe for a section whose top is below the present depth has `forecast` true. So does one at the
section's top, while the casing just above is planned but not set. It's for planning and ordering.
**Ask again at the section's top, once that casing is set, before you change the circulating mud.**
It assumes:
- The hole stands at the section's top.
- Each planned casing above is set, except those that drilling has passed without setting. The mud
  that they'll displace isn't counted on.
- The active tank holds the `spare_liters` of the section just above, or is full if that's less. It
  and the hole have the density at the middle of that upper section's range.
- Each reserve tank is as it is now, but is empty if its mud is in the range of any unfinished
  section above, since those will use it. The mixing tank is also empty if the recipe of any such
  section has a mix in it.

Each line of its order has `needed_before`, the sacks that the unfinished sections above need in
their own recipes, with the same mixing tank. `to_order` is that plus `needed`, less `in_stock`, and
never below 0. If one of those sections has no recipe, the forecast gets the first such refusal,
with that section's name in its message and as its `field`.

Any other recipe starts from the present depth and the tanks as they are, and its `needed_before`
is 0.

### Recording what happens
Each entry has one event, and counts from the time that it's recorded unless it gives an earlier `at`.
Mind [what a hand has to get right](#what-a-hand-has-to-get-right).

| An event's `type` | Its other fields |
|-|-|
| `delivery` | `product`, `count` |
| `add` | `tank`, and `fluid_liters`, `sacks` or both. `fluid_density` is 1000 if it's left out |
| `transfer` | `from`, `to`, `liters` |
| `depth` | `depth_m`, the hole's whole depth |
| `level` | `tank`, `liters` and `depth_m`, which only a reserve tank may leave out |
| `loss` | `tank`, `liters`, and a `cause` of `spilled`, `dumped` or `equipment` |
| `downhole_loss` | `layer`, `liters` |
| `casing` | `section`, and any of `cement_top_m`, `dumped_liters` and `stored`, a list of `tank` and `liters` |

To put a mistake right, correct its entry or withdraw it. The original stays on record. A change that
makes any entry impossible gets 409, with a `code` such as `overflows` or `runs_dry`.

### Reading a tank
A reading replaces the tank's booked level, and the difference is unexplained. A difference in a reserve
tank goes to the surface. One in the active tank goes to the layer at the bit, except while the hole stands
at the bottom of a casing that's set, when it goes to the surface too. A reading from before that casing,
or at a greater depth, still goes to the layer.

If a reading finds a reserve tank above its booked level by more than a twentieth of its capacity, that
whole gain counts as water, at 1,000, mixed with what was booked. It's still not an addition. So **a large
gain that was really mud needs its transfer or addition recorded, at a time before the reading.**

Any other gain keeps the tank's density. That includes every gain in the active tank, and a run of small
ones in a reserve tank, however much they add up to. So record water that goes in those ways.

### Setting casing
First have the engineer put the casing's real depth in the program. Then record a `casing` event while the
hole stands at that section's bottom. From then on, the hole has the inner diameter along the casing's
length. The mud that no longer fits goes two ways:
- Above `cement_top_m`, which is the casing's top if it's left out, the mud outside the casing is left
  behind. That's a named loss, in each layer's `behind_casing_liters`.
- The rest is the day's `displaced_liters`, which is neither an addition nor a loss. `stored` goes to
  those reserve tanks, and `dumped_liters` is a dumped loss. The active tank takes the balance, even a
  negative one, and keeps its density. Only the final levels have to fit.

It gets 409 with the first of these that applies: `unknown_section`, `no_casing`, `already_cased`,
`not_at_bottom`, `bad_cement_top`, `unknown_tank` (for anything but a reserve tank), `overflows` or
`runs_dry`. Drilling may go on without a planned casing, and that hole stays open. A day's
`new_hole_liters` is only what was drilled.

### Reading the day's account
A day's account has its losses by layer, for the surface and by tank. It also has its totals in whole
barrels of 158.987 liters, ready for the morning report. For the first well above, they are:

    "barrels": {"opening": 0, "added": 289, "closing": 231, "named_loss": 53, "unexplained": 5,
                "new_hole": 96, "displaced": 0}

Each stands for the total of that name in liters, and is less than a barrel from it. A gain is
negative. The barrels balance as the liters do, and a day opens with what the last one closed with.

Each figure is the nearest barrel, unless the day then wouldn't balance. In that case, one or two of
`added`, `named_loss` and `unexplained` are rounded the other way, starting with the one that's closest
to a half. **So a figure may differ by one from a calculator's.** Here the 880 unexplained liters are
5.54 barrels, but 231 + 53 + 6 would be more than the 289 that were added.

### Revising a program
A revised program applies to every past entry. That includes a reserve tank's capacity, so **revising a
capacity can change which past gains were water,** and with them the tank's density. It doesn't need
`rewrite_past`.

A revision gets 409 `product_in_use` if it changes the `sack_kg` or `density` of a product that any
standing entry names, even a delivery. The product's name begins the message, and is its `field`.
`stale_revision` comes first.

For a new size of sack, add a new product. To put right a mistyped figure, send `"rewrite_past": true`
beside `revision`. **That changes the volume and density of all mud that was mixed with the product.**
