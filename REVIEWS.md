# Reviews

## 2027-01-07, at df4c4a1
No rule under "Rules that must always hold" in NOTES.md was seen to break. There's one bug, in how
many pieces a limit on the sweep takes.

### What was tried
All of it went through a caller that isn't committed. Angles here are in degrees.
- 8,000 random paths, checked with separate geometry for gaps, corners, ranges, tolerance, straying,
  radius and sweep. They had reversals, repeats, noise, a tolerance of 0 and coordinates in the
  millions, in both modes, open and closed. The 3,757 loops gave the same cuts from another start.
- Over 60,000 arcs, holes, slots and plates with a known answer, exact and rounded, for pieces and
  kinks with and without a limit. Lists of up to five points that are mostly repeats.
- Time, on 25 shapes at two sizes and on 2,400 random dense paths. Nothing grew quadratically.
- Holes of up to 23,001 uneven points at a limit of 180, since README.md says that the search may
  miss their halves. None was missed.

### Bug
**1. In smooth mode, a clean bend whose radius is at a radius limit takes far more pieces than
`max_sweep` calls for.**
- *Input.* The ticket's third case: 360 points, one at every degree from 0, on a circle of radius 5
  about (20.1234, 20.5678), each rounded to three decimal places. The options are `tolerance: 0.01`,
  `min_radius: 0`, `max_radius: 5`, `is_smooth`, `is_closed`, and a `max_sweep` of 90.
- *Right answer.* At most six pieces. The ticket asks for "about as few as the limit allows", and
  README.md allows two more than the fewest unless the points are rough for the tolerance. These are
  off by under a tenth of it. Six will do, with no kink: the circle through points 0, 120 and 240
  has a radius of 4.99993, and each third of it is a biarc.
- *What it did.* Ten pieces. Five are lines of 0.001 to 0.06, and one is an arc of radius 4.68. It's
  two pieces with no `max_sweep`, and six with no `max_radius`.
- *At the other limit.* With `min_radius: 5` and no `max_radius`, it's nine pieces, with three kinks
  of up to 0.13. Six with no kink will do there too, from the circle through points 1, 121 and 241.
- *Open, too.* The ticket's first case, rounded to three places, with `min_radius: 10` in smooth
  mode at 90, is seven pieces with two kinks.
- *How often.* Of 300 such holes with radii of 3 to 25, at 90, 171 took over six pieces at
  `max_radius`, and 81 at `min_radius`. The most was 12. Unrounded points don't show it, and nor do
  radius limits that are a tolerance away.

### For the owner to decide
README.md or NOTES.md allows each of these.
1. **A limit on the sweep puts kinks in a hole whose radius is at `min_radius`.** Of 300 holes as
   above, 178 had one at 90, of up to 1.6. With both radius limits at the hole's radius, all 300
   did, and 295 did at 100. The hole above then has four at 100, though its halves with no limit
   turn by 178 and 182, and each could be a biarc. Should smooth mode have to find that?
2. **A limit can cost 65 times the time.** A hole of radius 50, in a million points with noise of up
   to 0.004 in x and y, at a tolerance of 0.01, takes 0.3 s. At 90, it takes 6 s, or 21 s in smooth
   mode. The ticket says that a limit "should cost little time".
3. **Smooth mode may double the pieces of an exact drawing, with no limits at all.** A loop that's a
   60 by 40 plate, with corners of radius 2 in 45 edges and sides of one edge, is 16 pieces at a
   tolerance of 0.01, where 8 would do. Each corner is three arcs, and one has a radius of 1.33.
4. **Rounding a slanted side to three places can take away its guard against arcs,** since it's then
   too noisy to count as a side at a tolerance of 0.01. A side of 50 in 100 edges, slanted at 30,
   and then a bend of 0.6 at radius 200 in 10 edges, become one arc of radius 30,208. It's within
   the tolerance, and slots weren't affected.
