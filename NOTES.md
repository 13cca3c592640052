# Notes

## Rules that must always hold
1. Mud that fills newly drilled hole is never reported as lost, even on a day with both drilling and
   casing.
2. Each day's opening liters plus additions equal its closing liters plus named losses and the
   unexplained difference, and the next day opens with what this one closed with. Both hold in whole
   barrels too, and no figure in barrels is a whole barrel or more from its liters.
3. No tank is ever booked below empty or above its capacity, even by a late entry or a correction.
4. If a reading finds a reserve tank over a twentieth of its capacity above its booked level, that whole
   gain is water.
5. Setting casing neither makes nor hides mud. What leaves the hole equals what the tanks gain, plus
   what's dumped and left behind, and none of it is unexplained.
6. No unexplained difference goes to a layer while the hole stands at the bottom of a casing that's set,
   even one that has open hole above its top.
7. A proposed mix reaches its section's density range without overflowing its tank. Unless the recipe
   is a forecast, that's the section that's being drilled, or that starts at the present depth.
8. A mix on plain fluid has at least the full dose of each additive.
9. No mix that's made more than once leaves its tank under a quarter full. A mix that a recipe lists
   twice is made more than once, even if each has `times` of 1.
10. The sacks in stock and the sacks to order together cover a recipe's mixes, and those of every
    unfinished section above it.
11. While the hole stands at a section's top, and the casing just above is planned but not set, that
    section's recipe is a forecast.
12. A forecast never counts on mud in the mixing tank if the recipe of an unfinished section above has
    a mix in it.
13. An entry that was accepted counts exactly once, and a correction never erases what it corrected.
14. Only an engineer changes a well's program or someone else's entry.
15. Mud that's already mixed keeps its density when a product is revised, unless the engineer asks to
    rewrite the past.
16. No new or revised program has a casing diameter under 50 mm.
17. A saved well goes on working, even with a thinner casing, which a revision can put right. These
    rules apply to its past entries too, and it otherwise keeps its figures.

## Other rules
These are the ones that neither SPEC.md nor README.md gives.

### Wells and programs
- Every account sees every well.
- A well has at most 50,000 standing entries, 31 tanks, 50 products, 100 layers and 20 sections.
- A well starts at 0 m, with empty tanks and no sacks. Its first mud is an addition.
- Tanks, products, layers and sections go by name, so one that an entry names can't be renamed or
  removed.
- If a revision changes several products that are in use, `product_in_use` names the first in the old
  program. It comes before any refusal of an entry, such as `overflows`.
- A write that was accepted with a casing under 50 mm still gets its first reply, if it's repeated under
  its key.

### Entries
- Entries count in the order of their times, and then in the order they were first recorded. A
  correction keeps its original's time unless it gives another. A given time can't be in the future.
- An entry with no time gets the server's, or the well's last entry's if the clock is behind that.
  If it's over an hour behind, the entry is refused until the clock or that entry is put right.
- An entry that needs more mud, room or sacks than the books show is refused. Record the missing
  reading, addition or delivery first, or a long run of drilling in parts. A reading of the active
  tank stands even if the books had too little mud for its drilling.
- Densities and the stock are only derived. A hand can't record a measured density or a count of sacks.
- A gain that doesn't count as water still has water's density, if its tank never had mud.

### The hole and its casing
- The hole is a cylinder of each section's diameter, or of the innermost casing that's set there. Drill
  pipe isn't in the books, so mud that it pushes out shows up as an unexplained gain.
- The active tank and the hole are one well-mixed body of mud. Drilled rock adds nothing to its density.
- Cement fills all the space outside a casing, from its top down, and none stays inside. Mud that's
  left behind never comes back, and counts in the layer at its depth even inside an older casing.
- A tank that's in a casing's `stored` twice gets both amounts.
- A layer that's behind casing can still be named in a `downhole_loss`.

### Days
- A day runs from midnight to midnight at the program's fixed `utc_offset_minutes`. Drilling counts
  on the day of the entry that reports it.
- No day is ever closed. A late entry, a correction or a revised program changes past accounts.
- As few figures in `barrels` give way as will balance the day. If they're equally close to a half,
  `added` goes first, then `named_loss`, and then `unexplained`.

### Recipes
- The next section is the first that hasn't been begun, or else the last.
- New mud is made in the first reserve tank, unless the engineer names another.
- A recipe brings the active tank and the hole into range with as little added as will do. If one
  tankful can't, there's no recipe or order until the engineer sets a nearer range, even if there's
  enough ready mud to swap it all.
- What's in the mixing tank goes into the first batch. Mud is drawn off only if no mix fits that tank
  otherwise, and isn't counted on again.
- A recipe doesn't check that its mud can be stored, since batches are made as drilling uses them.
- A mix's sacks are counted before its fluid is rounded down to a liter, so it may have the dose for
  up to a liter more than it ends with.
- Mixes are searched in steps: a thousandth of the tank for what's added, and a hundredth of its mud
  for what's drawn off. So a mix may use a step more than it needs, and a very narrow range may find
  none.
- The first section has none above it, so its `changes_fluid` is false even if it's on oil. The flag
  goes by the program, and stays true at a section's top even once the mud has been swapped.
