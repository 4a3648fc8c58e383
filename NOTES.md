# Notes

## Rules that must always hold
1. The path has no gaps: each piece starts exactly where the one before it ended, and the runs'
   ranges take in every edge exactly once. An open path starts on my first point and ends on my
   last. A loop's path ends exactly where it starts, and keeps every rule all the way round, across
   the end of my list too.
2. A run starts and ends on the points that its source range names, and every corner that I mark is
   exactly the end of a piece.
3. Only smooth mode makes biarcs. The two pieces of one share a tangent, and a range, which is the
   whole pair's. No other pieces share a range.
4. Every vertex and every edge's midpoint is within my tolerance of a piece that stands for it.
5. The tool never goes where my polyline didn't, and doesn't skip a stroke that doubles back.
6. A run that a straight line can cover never becomes an arc. Only the line from the run's first
   vertex to its last counts as covering it.
7. A side that I drew straight, and that's over 100 tolerances long, never has an arc standing for
   it. That goes for each arc of a biarc by itself, and for a single arc, in either mode. README.md
   defines the terms.
8. An arc's ends lie on its circle, and its radius is within my limits. It turns by no more than my
   limit on the sweep, in either direction, give or take a billionth of a radian. Each arc of a
   biarc counts by itself.
9. Where my list starts makes no difference to what's cut from a loop.
10. Smooth mode never rounds a corner between two straight sides too far and then kinks back.
    README.md says what counts as such a corner.

## Other rules
These are the ones that neither SPEC.md nor README.md gives.

In either mode:
- Runs that are searched for grow greedily, so the chain is short but not always the shortest. On
  points whose noise is close to the tolerance, a run may stop short of an end that would have
  fitted.
- A point that's exactly at the tolerance from a line is within it.
- A step back of up to two tolerances counts as noise. Its length includes any part that's past the
  run's ends.
- If a stretch between corners has nothing but one repeated point, it becomes a line of no length,
  which has no heading.
- Marked corners may be repeated or in any order.
- An arc whose radius misses a limit only by rounding isn't refused. It gets the limit as its
  radius.
- A circle that isn't fitted as a loop becomes a long arc and a short line, or two arcs in smooth
  mode.
- If only the limit on the sweep keeps one arc from covering everything between two corners, that
  bend is cut in even parts where its vertices allow. So is a round loop that can't keep its halves.
  In smooth mode, the parts may be uneven if the bend's radius is at a limit.

Outside smooth mode:
- An arc has to be a quarter longer than the line from the same point, unless it reaches the next
  corner or the end, or is one of a bend's even parts. In a loop, the arc that closes the search
  counts as reaching the end.

In smooth mode:
- Either piece of a biarc may be a line. A piece has no least length, so that line may be shorter
  than the tolerance.
- A run may end early, so that the next one can follow it without a kink.
- An unmarked corner may be rounded off, if the tolerance and the smallest radius leave room. If one
  stays sharp because rounding it off would leave a kink, a slight corner next to it may stay sharp
  too, so that two lines meet there.
- In a loop, a turn of 60 degrees or more may be left sharp where an open path would round it off.
  That's where the search begins, or where a long edge meets a finely chopped stretch.
- If the search is left with a lone kink of under 17 degrees, it tries dividing the last few runs
  another way. It doesn't where such kinks come close together, as they do on a rough polyline.
