# Reviews

## 2027-01-09, second review, at 9833938
**No bug was found.** This one looked where the first, below, didn't.

### What was tried
All of it went through the built server and Postgres.
- 45,000 drawn changes to 300 wells of four tanks: late entries, corrections that move in time, withdrawals,
  and revisions that change the active tank, layers, casings and time zone. Each was accepted or refused as
  a separate model said. The densities, the stock and the rows of 5,400 days agreed too, with ties at midnight
  and a leap day. Paging gave every entry once.
- 3,000 recipes for the mixing tank, with oil, brine, big bags and leftover mud, against a separate search.
  None was refused where that found a mix, and each of 3,925 mixes ended as promised.
- The link to Postgres was cut about 260 times during 1,000 keyed entries, corrections and withdrawals by four
  hands. Each counted once. Each got its first reply again after a dump and restore, a new `ADMIN_TOKEN`, and
  another time zone, date style and isolation level in Postgres. The books read the same too.
- Mistyped, doubled and misplaced fields are all refused. So are a key that's reused on another well, a
  revoked token's repeat, and a hand who tries to undo an engineer's correction.
- After 49,800 entries of small additions and losses, the density had drifted by 0.03 kg/m³. With 40 callers
  at once on that well and another, none failed or waited over 6 s.

### For the owner to decide
These go on from the eight below, and also do what README.md or NOTES.md says. Unless it says otherwise, each
starts from Heron 1 with 50,000 L at 1,070 in the active tank, and then a depth of 200 m. The worst is first.

9. **A loss that's recorded after the reading that showed it counts twice.** Read 21,427.6 L at 06:00, which
   is 5,000 short, and then record a `downhole_loss` of 5,000 L, with no time or at 06:00. The day has 5,000 L
   named and 5,000 unexplained, and the tank is booked at 16,427.6. Only an earlier time, such as 05:59,
   explains the reading. That's the order in which a hand would find a loss, and README doesn't warn of it.
10. **Water mud counts as oil mud.** Give `lower` a `fluid_density` of 830 and a range of 1,050 to 1,090. The
    26,427.6 L of water mud is called ready, and nothing is ordered to replace it or the hole's. With Heron 1's
    own range, the recipe weights up the water mud and makes oil mud to go with it. Should a change of fluid be
    flagged?
11. **Mud can be dosed twice.** Give `upper` 50 kg/m³ of bentonite, and `lower` a brine of 1,070. The old mud
    counts as plain fluid, and the active tank gets 88 sacks of bentonite. With a brine of 1,069, it gets 4.
12. **Big bags can turn an additive into the weighting.** In a new well, make barite's sacks 1,500 kg, and give
    `upper` 1,030 to 1,050 with 3 kg/m³ of bentonite. One bag is too much for `mix`, so the recipe is 88 batches
    of 500 L, each with a whole sack of bentonite. That's 17 times the dose. Should it be refused?
13. **Sacks can't be written off.** In a new well, deliver 300 sacks of barite. If 200 are ruined by rain, no
    event can say so, and the recipe orders none although it needs 160. The only way is to correct the delivery
    to a count that never came.
14. **An unexplained loss can go to a layer that can't have taken it.** Drill 100 m of clay, and then read
    31,300 L at 100.1 m. All 5,003 unexplained liters go to the sand, of which 0.1 m is open. And once `upper` is
    cased at 200 m, a reading that's short still goes to the sand, which is then behind steel.
15. **A slip in a date or a depth is booked without warning.** Read 18,000 L in `mix` at 2026-01-09, for 2027.
    The gain goes to a day a year before the well began, and today just opens 18,000 L higher. Or, at 0 m, read
    37,000 L at 900 m, for 90. That books a gain of 43,887.5 L, and the recipe says that all has been drilled.
16. **A much lighter section has no recipe or order, even with its mud on site.** Use a 40,000 L active tank
    that starts full at 1,450, give `lower` 1,050 to 1,090, and keep 150,000 L at 1,070 in another reserve tank.
    At 200 m the recipe gets `no_mix_for_active_tank`, though the crew could just swap the mud.
17. **A set casing's depth is hard to put right.** Set `upper`'s casing with 5,000 L stored in `mix`, move that
    back, and then learn that it was set at 205 m. Revising the program and correcting the depth each get
    `not_at_bottom`, and withdrawing the casing gets `runs_dry`. Later entries have to be undone first.

## 2027-01-09, at 4c846a0
**No bug was found.**

### What was tried
All of it went through the built server and Postgres.
- 300 drawn wells of up to four sections, with casings, liners and time zones, whose crews followed the
  recipes. Each of 4,015 mixes ended as promised, and no crew ran dry. The liters of 2,467 days agreed
  with a separate model, and so did their barrels, including 377 days on which a figure gave way.
- About 2,000 recipes for the active tank, against a separate search. None was refused where that found
  a mix, and none drew off more than a step too much.
- 1,000 wells at the limits of every size and density, and odd names, numbers, dates, times and keys.
  Nothing got a 500.
- A stranger, another hand, and an entry named through the wrong well. Races between two copies to set
  a casing, correct an entry and revise a program, and reads during revisions.
- 600 keyed writes with a kill in the middle, all sent again: each counted once. Writes that were
  repeated across the upgrade that added casing got their first replies.
- A well of 49,900 readings: each read took under 0.2 s, and 30 writers at once took 5 s in all.

### For the owner to decide
Each of these does what README.md or NOTES.md says, and some were settled in a ticket. They're here
because they could hurt a crew, and no reply warns of them. Each starts from README's Heron 1, with no
casing planned unless it says so. The worst is first.

1. **Water that's only read in a tank counts as that tank's last mud.** Empty `mix` of mud at 1,220,
   fill it with water without recording that, and read 18,000 L. The recipe for `lower` tops it up with
   20 sacks of barite and promises 1,220. It would really be about 1,022. Should a large gain in an
   empty tank be refused, or flagged?
2. **A revision rewrites the past, and the old program isn't kept.** Add README's 45,000 L and 160
   sacks. Then change barite's `sack_kg` from 25 to 50, as for a new supplier. The same mud goes from
   1,066 to 1,130 kg/m³, and that day's addition from 45,952 to 46,905 L. The safe way is to add a second
   product, but nothing says so. Should a product that's been used be fixed?
3. **A forecast can order too little.** It assumes the middle of the upper range, 1,070, but the recipe
   for `upper` takes 50,000 L of water only to 1,041. With 50,000 L at 1,040, the forecast at 10 m orders
   670 sacks of barite, and the recipe at 200 m needs 718. Should it assume the light end of the range?
4. **A reading with an old depth books new hole as unexplained.** Add 50,000 L and record 100 m. With
   the hole really at 200 m, read 26,427.6 L but give 100 m, and then record 200 m. The day has 9,885.2 L
   unexplained, of which 7,604 filled new hole, and the tank is booked that much too low. It takes a
   correction to put the day right.
5. **Water can go without its additives.** With 1 L of old mud and 18,000 L of water in `mix`, the batch
   for `lower` gets 4 sacks of bentonite, where water alone gets 40. And if `upper` asks for 1,000 to
   1,080 with 50 kg/m³ of bentonite, 50,000 L of water is ready mud, and no bentonite is ordered.
6. **A tenth of a meter ends the wait for casing.** With casing planned but not set, record 200.1 m. The
   recipe stops being a forecast, and weights the open hole to 1,202. The casing gets `not_at_bottom`
   until the depth or the program is changed, or it's recorded at an earlier time.
7. **A small shortfall can discard a tank of heavy mud.** At 200 m, cased, with 59,997.6 L at 1,220 in the
   active tank, `lower` is 3,317.5 L short. If `mix` holds 20,000 L at 1,800, the recipe draws off 14,580 L
   and waters down the rest.
8. **A liter can be a barrel on the morning report.** Open with 15,978.5 L and spill 1 L. The barrels
   read 101 opening, 100 closing and 1 of named loss. This is the open question in NOTES.md.
