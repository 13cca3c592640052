# Reviews

## 2027-01-09, at 4c846a0
**No bug was found.**

### What was tried
All of it went through the built server and Postgres.
- 300 drawn wells of up to four sections, with casings, liners and time zones, whose crews followed the
  recipes. Each of 4,015 mixes ended as promised, and no crew ran dry. The liters of 2,467 days agreed
  with a separate model, and so did their barrels, including 377 days on which a figure gave way.
- About 2,000 recipes for the active tank, against a separate search. None was refused where that found
  a mix, and none drew off more than a step too much.
- 1,000 wells at the limits of every size and density, and odd names, numbers, dates, times and keys.
  Nothing got a 500.
- A stranger, another hand, and an entry named through the wrong well. Races between two copies to set
  a casing, correct an entry and revise a program, and reads during revisions.
- 600 keyed writes with a kill in the middle, all sent again: each counted once. Writes that were
  repeated across the upgrade that added casing got their first replies.
- A well of 49,900 readings: each read took under 0.2 s, and 30 writers at once took 5 s in all.

### For the owner to decide
Each of these does what README.md or NOTES.md says, and some were settled in a ticket. They're here
because they could hurt a crew, and no reply warns of them. Each starts from README's Heron 1, with no
casing planned unless it says so. The worst is first.

1. **Water that's only read in a tank counts as that tank's last mud.** Empty `mix` of mud at 1,220,
   fill it with water without recording that, and read 18,000 L. The recipe for `lower` tops it up with
   20 sacks of barite and promises 1,220. It would really be about 1,022. Should a large gain in an
   empty tank be refused, or flagged?
2. **A revision rewrites the past, and the old program isn't kept.** Add README's 45,000 L and 160
   sacks. Then change barite's `sack_kg` from 25 to 50, as for a new supplier. The same mud goes from
   1,066 to 1,130 kg/m³, and that day's addition from 45,952 to 46,905 L. The safe way is to add a second
   product, but nothing says so. Should a product that's been used be fixed?
3. **A forecast can order too little.** It assumes the middle of the upper range, 1,070, but the recipe
   for `upper` takes 50,000 L of water only to 1,041. With 50,000 L at 1,040, the forecast at 10 m orders
   670 sacks of barite, and the recipe at 200 m needs 718. Should it assume the light end of the range?
4. **A reading with an old depth books new hole as unexplained.** Add 50,000 L and record 100 m. With
   the hole really at 200 m, read 26,427.6 L but give 100 m, and then record 200 m. The day has 9,885.2 L
   unexplained, of which 7,604 filled new hole, and the tank is booked that much too low. It takes a
   correction to put the day right.
5. **Water can go without its additives.** With 1 L of old mud and 18,000 L of water in `mix`, the batch
   for `lower` gets 4 sacks of bentonite, where water alone gets 40. And if `upper` asks for 1,000 to
   1,080 with 50 kg/m³ of bentonite, 50,000 L of water is ready mud, and no bentonite is ordered.
6. **A tenth of a meter ends the wait for casing.** With casing planned but not set, record 200.1 m. The
   recipe stops being a forecast, and weights the open hole to 1,202. The casing gets `not_at_bottom`
   until the depth or the program is changed, or it's recorded at an earlier time.
7. **A small shortfall can discard a tank of heavy mud.** At 200 m, cased, with 59,997.6 L at 1,220 in the
   active tank, `lower` is 3,317.5 L short. If `mix` holds 20,000 L at 1,800, the recipe draws off 14,580 L
   and waters down the rest.
8. **A liter can be a barrel on the morning report.** Open with 15,978.5 L and spill 1 L. The barrels
   read 101 opening, 100 closing and 1 of named loss. This is the open question in NOTES.md.
