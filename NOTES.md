# Notes

## Open questions
- **Should a new capacity for a reserve tank need `rewrite_past` too?** Rule 17's twentieth is of the
  capacity in the present program. If a tank has 10,000 L at 1,220 and is read at 11,001 L, revising it
  from 20,000 to 21,000 L takes that mud from 1,200 back to 1,220. Rule 18 only guards products, so such a
  revision is accepted.

## Rules that must always hold
1. Mud that fills newly drilled hole is never reported as lost, even on a day with both drilling and
   casing.
2. Each day's opening liters plus additions equal its closing liters plus named losses and the
   unexplained difference, and the next day opens with what this one closed with. Both hold in whole
   barrels too.
3. A proposed mix reaches the engineer's density range without overflowing its tank.
4. No tank is ever booked below empty or above its capacity, even by a late entry or a correction.
5. The sacks in stock and the sacks to order together cover every mix that's proposed.
6. An entry that was accepted counts exactly once, and a correction never erases what it corrected.
7. Only an engineer changes a well's program or someone else's entry.
8. A recipe that isn't a forecast proposes only mixes in the range of the section that's being
   drilled, or that starts at the present depth.
9. The stock and a forecast's order together cover its mixes and those of every unfinished section
   above it.
10. A mix on plain fluid has at least the full dose of each additive.
11. Setting casing neither makes nor hides mud. What leaves the hole equals what the tanks gain, plus
    what's dumped and left behind, and none of it is unexplained.
12. While the hole stands at a section's top, and the casing just above is planned but not set, that
    section's recipe is a forecast.
13. A well that was saved before casing was booked keeps its figures, but for rule 14 and the rules
    from 17 on, which apply to every saved well and its past entries.
14. A forecast never counts on mud in the mixing tank if the recipe of an unfinished section above has
    a mix in it.
15. No figure in a day's `barrels` is a whole barrel or more from the liters that it stands for.
16. No new or revised program has a casing diameter under 50 mm. A well that was saved with one goes on
    working, and can be revised to put it right.
17. If a reading finds a reserve tank over a twentieth of its capacity above its booked level, that whole
    gain is water. That changes no tank's level, and none of a day's totals in liters or barrels.
18. Mud that's already mixed keeps its density when a product is revised, unless the engineer asks to
    rewrite the past.
19. No unexplained difference goes to a layer while the hole stands at the bottom of a casing that's set.
    That changes none of a day's totals either.
20. No mix that's made more than once leaves its tank under a quarter full.

## Other rules
- Every account sees every well.
- The hole is a full, empty cylinder of each section's diameter, or of the innermost casing that's set
  there. Drill pipe isn't in the books, so mud that it pushes out shows up as an unexplained gain.
- Cement fills all the space outside a casing, from its top down, and none stays inside. Mud that's
  left behind never comes back, and counts in the layer at its depth even inside an older casing.
- A casing entry that would both overflow a reserve tank and run the active tank dry gets `overflows`.
  A tank that's in `stored` twice gets both amounts.
- A layer that's behind casing can still be named in a `downhole_loss`.
- Any revision of a well with a casing under 50 mm has to put that right. A repeat of a write that was
  accepted with one, under its key, still gets its first reply.
- Densities and the stock are only derived. A hand can't record a measured density or a count of sacks.
- A well starts at 0 m, with empty tanks and no sacks. Its first mud is an addition.
- A day runs from midnight to midnight at the program's fixed `utc_offset_minutes`. Drilling counts
  on the day of the entry that reports it.
- Each figure in `barrels` is the nearest, unless the day wouldn't balance. Then as few as will do of
  `added`, `named_loss` and `unexplained` are rounded the other way, starting with the one that's
  closest to a half, and in that order if they tie.
- No day is ever closed. A late entry, a correction or a revised program changes past accounts.
- Entries count in the order of their times, and then in the order they were first recorded. A
  correction keeps its original's time unless it gives another. A given time can't be in the future.
- An entry with no time gets the server's, or the well's last entry's if the clock is behind that.
  If it's over an hour behind, the entry is refused until the clock or that entry is put right.
- The active tank and the hole are one well-mixed body of mud, and the hole is always full. Drilled
  rock adds nothing to the mud's density.
- A level reading replaces the booked level. A gain is a negative unexplained difference. Unless rule
  17 makes it water, it has the tank's last density, or water's if it never had mud.
- Rule 19 holds even for a casing that has open hole above its top.
- An entry that needs more mud, room or sacks than the books show is refused. Record the missing
  reading, addition or delivery first, or a long run of drilling in parts. A reading of the active
  tank stands even if the books had too little mud for its drilling.
- Tanks, products, layers and sections go by name, so one that an entry names can't be renamed or
  removed.
- If a revision changes several products that are in use, `product_in_use` names the first in the old
  program. It comes before any refusal of an entry, such as `overflows`.
- The next section is the first that hasn't been begun, or else the last.
- A recipe first brings the active tank and the hole into range, with as little added as will do.
  If one tankful can't, there's no recipe or order until the engineer sets a nearer range, even if
  there's enough ready mud to swap it all.
- The first section has none above it, so its `changes_fluid` is false even if it's on oil. The flag
  goes by the program, and stays true at a section's top even once the mud has been swapped.
- A recipe doesn't check that its mud can be stored, since batches are made as drilling uses them.
- New mud is made in the first reserve tank, unless the engineer names another.
- Reserve mud that's in range counts as ready. What's in the mixing tank goes into the first batch.
  Mud is drawn off only if no mix fits that tank otherwise, and isn't counted on again.
- For rule 20, a mix that a recipe lists twice is made more than once, even if each has `times` of 1.
- A mix's sacks are counted before its fluid is rounded down to a liter, so it may have the dose for
  up to a liter more than it ends with.
- Mixes are searched in steps: a thousandth of the tank for what's added, and a hundredth of its mud
  for what's drawn off. So a mix may use a step more than it needs, and a very narrow range may find
  none.
- A well has at most 50,000 standing entries, 31 tanks, 50 products, 100 layers and 20 sections.
