# Reviews

## 2027-01-07, at df4c4a1
No rule under "Rules that must always hold" in NOTES.md was seen to break. There's one bug, in how
many pieces a limit on the sweep takes.

### What was tried
All of it went through a caller that isn't committed. Angles here are in degrees.
- 8,000 random paths, checked with separate geometry for gaps, corners, ranges, tolerance, straying,
  radius and sweep. They had reversals, repeats, noise, a tolerance of 0 and coordinates in the
  millions, in both modes, open and closed. The 3,757 loops gave the same cuts from another start.
- Over 60,000 arcs, holes, slots and plates with a known answer, exact and rounded, for pieces and
  kinks with and without a limit. Lists of up to five points that are mostly repeats.
- Time, on 25 shapes at two sizes and on 2,400 random dense paths. Nothing grew quadratically.
- Holes of up to 23,001 uneven points at a limit of 180, since README.md says that the search may
  miss their halves. None was missed.

### Bug
**1. In smooth mode, a clean bend whose radius is at a radius limit takes far more pieces than
`max_sweep` calls for.**
- *Input.* The ticket's third case: 360 points, one at every degree from 0, on a circle of radius 5
  about (20.1234, 20.5678), each rounded to three decimal places. The options are `tolerance: 0.01`,
  `min_radius: 0`, `max_radius: 5`, `is_smooth`, `is_closed`, and a `max_sweep` of 90.
- *Right answer.* At most six pieces. The ticket asks for "about as few as the limit allows", and
  README.md allows two more than the fewest unless the points are rough for the tolerance. These are
  off by under a tenth of it. Six will do, with no kink: the circle through points 0, 120 and 240
  has a radius of 4.99993, and each third of it is a biarc.
- *What it did.* Ten pieces. Five are lines of 0.001 to 0.06, and one is an arc of radius 4.68. It's
  two pieces with no `max_sweep`, and six with no `max_radius`.
- *At the other limit.* With `min_radius: 5` and no `max_radius`, it's nine pieces, with three kinks
  of up to 0.13. Six with no kink will do there too, from the circle through points 1, 121 and 241.
- *Open, too.* The ticket's first case, rounded to three places, with `min_radius: 10` in smooth
  mode at 90, is seven pieces with two kinks.
- *How often.* Of 300 such holes with radii of 3 to 25, at 90, 171 took over six pieces at
  `max_radius`, and 81 at `min_radius`. The most was 12. Unrounded points don't show it, and nor do
  radius limits that are a tolerance away.

### For the owner to decide
README.md or NOTES.md allows each of these.
1. **A limit on the sweep puts kinks in a hole whose radius is at `min_radius`.** Of 300 holes as
   above, 178 had one at 90, of up to 1.6. With both radius limits at the hole's radius, all 300
   did, and 295 did at 100. The hole above then has four at 100, though its halves with no limit
   turn by 178 and 182, and each could be a biarc. Should smooth mode have to find that?
2. **A limit can cost 65 times the time.** A hole of radius 50, in a million points with noise of up
   to 0.004 in x and y, at a tolerance of 0.01, takes 0.3 s. At 90, it takes 6 s, or 21 s in smooth
   mode. The ticket says that a limit "should cost little time".
3. **Smooth mode may double the pieces of an exact drawing, with no limits at all.** A loop that's a
   60 by 40 plate, with corners of radius 2 in 45 edges and sides of one edge, is 16 pieces at a
   tolerance of 0.01, where 8 would do. Each corner is three arcs, and one has a radius of 1.33.
4. **Rounding a slanted side to three places can take away its guard against arcs,** since it's then
   too noisy to count as a side at a tolerance of 0.01. A side of 50 in 100 edges, slanted at 30,
   and then a bend of 0.6 at radius 200 in 10 edges, become one arc of radius 30,208. It's within
   the tolerance, and slots weren't affected.

## 2027-01-07, second review, at 4560b13
The code is the same as in the first review, so its findings stand. Again no rule that must always
hold was seen to break. There's one new bug: kinks in smooth mode at a radius limit, with no limit on
the sweep. Below, the tolerance is 0.01 and the radius limits are 0 and infinity, unless it says
otherwise.

### What was tried
All of it went through callers that aren't committed. Angles here are in degrees.
- A search for the worst answer that the checks allow, by changing one point at a time, over three
  million short paths. The path never got two tolerances from the polyline, nor the polyline from
  the path. The most was 1.98. `sweep()` and `length()` agreed with separate geometry.
- Drawings with a known answer, from finely chopped to as coarse as the tolerance allows, exact and
  rounded: chains of lines and arcs, coils, holes with marks, and 18,000 loops such as gears, ovals,
  lenses and D shapes. Outside smooth mode, none of those loops took more pieces than were drawn.
- The same chains reversed, as 32-bit floats, a billion units from the origin, and as latitude and
  longitude. None had a kink in smooth mode, or an extra piece outside it.
- 967 loops with marks, repeats and limits together, each from three other starts. The cuts matched.
- A search for slow input with very uneven spacing, and dwells, spirals and 400,000 marks.
- `stet add` in a new project, README.md's three examples, and the demo. They do as it says.

### Bug
**1. In smooth mode, a plate whose corner radius is `min_radius` often gets kinks, of up to 8
degrees, once its points are rounded.**
- *Input.* A loop that's a 60 by 40 plate, from (0, 0) to (60, 40). Its corners have a radius of 1
  and a point at every degree, and each side is one edge. Those 364 points go counterclockwise from
  (59, 0), each rounded to three decimal places. The options are `min_radius: 1`, `is_smooth` and
  `is_closed`.
- *Right answer.* No kink. The drawing's own four lines and four arcs have none, start and end on
  vertices, and pass every check in tests/oracle.tests on the rounded points. README.md lets a join
  stay sharp where the radius limits leave little room, but says that happens "in up to 5% of rounded
  rectangles whose radius is exactly a limit".
- *What it did.* Twelve pieces, with a kink of 8.0 at every corner, such as at (59.139, 0.01).
  Unrounded, or with `min_radius: 0.99`, it's eight pieces with no kink.
- *How often.* Of 500 plates with radii of 1 to 10, in 45 or 90 edges a corner, this many had a kink:

  | Points | At `min_radius` | At `max_radius` | At both |
  |-|-|-|-|
  | Exact | 0 | 0 | 0 |
  | Three places, sides along the axes | 143 | 0 | 281 |
  | Three places, slanted | 332 | 4 | 500 |
  | Four places, slanted | 289 | 0 | 497 |
  | Six places, slanted | 30 | 0 | 68 |

  Open, 481 of 1,000 slanted plates at three places had one at `min_radius`, not counting where they
  close. With `min_radius` a tolerance lower, one did.

### For the owner to decide
README.md or NOTES.md allows each of these.
1. **Smooth mode can put a kink partway along a clean, straight side.** A loop is the triangle
   (0, 0), (38, 0), (37, 27), with a point about every 0.01, rounded to three places. Its second side
   is two lines, with a kink of 0.013 at 4.4 from the corner, which stays sharp too. Outside smooth
   mode, it's three lines. Of 400 such triangles, with points every 0.01 or 0.02, 111 had an extra
   line and 24 had such a kink. One kink was 0.57. Exact points at those spacings don't show it.
2. **Rounding off unmarked corners can take six times the pieces.** A loop of 20 exact scallops, each
   turning by 42.1257 at radius 3.5 in 16 edges, with a corner of 24.1257 the other way between
   them, is 20 arcs. In smooth mode, it's 120 pieces, with radii down to 0.37.
3. **Rounding off a corner can overshoot it, and then kink back.** A loop is the exact triangle
   (0, 0), (40, 0), (30, 5), with a point about every 0.1. In smooth mode, its corner of 36 becomes
   an arc of 54 and a kink of 18 the other way. It's within the tolerance.
4. **Smooth mode can be slower than README.md's slowest time.** An open arc of 2.4 at radius 250
   leads into a line of 0.35, which has a sixth of the points and noise of up to 0.007 in x and y.
   In two tries, a million points took 97 and 129 s, for four pieces or fewer, and 250,000 took 44
   and 57 s. Outside smooth mode, none took over 8 s. README.md gives about 25 s for a million noisy
   points, though not as a bound. Few real drawings are this dense.
