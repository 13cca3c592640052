# Notes

## Open questions
- **Should casing and drill pipe count?** The spec speaks only of the growing hole, so the hole is a
  full, empty cylinder of each section's diameter. Steel and cement that push mud out of it show up
  as an unexplained gain.
- **Which rock layer gets an unexplained difference?** Nobody can know where it went. One in the
  active tank goes to the layer that the bit is in at the reading, and one in a reserve tank goes to
  the surface.
- **Who may see a well?** One company runs the service, so every account sees every well.

## Rules that must always hold
1. Mud that fills newly drilled hole is never reported as lost.
2. Each day's opening liters plus additions equal its closing liters plus named losses and the
   unexplained difference, and the next day opens with what this one closed with.
3. A proposed mix reaches the engineer's density range without overflowing its tank.
4. No tank is ever booked below empty or above its capacity, even by a late entry or a correction.
5. The sacks in stock and the sacks to order together cover every mix that's proposed.
6. An entry that was accepted counts exactly once, and a correction never erases what it corrected.
7. Only an engineer changes a well's program or someone else's entry.
