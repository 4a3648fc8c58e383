# Notes

## Open questions about the spec
1. How short, noisy or nearly in line may two sides be, and still make a corner for rule 16? Taking
   every turn for one would give coarse curves a kink at each vertex, so README.md draws a line.
   Past that line, a corner is fitted like any curve, and now and then still kinks back.

## Rules that must always hold
1. The path has no gaps: each piece starts exactly where the one before it ended. An open path
   starts on my first point and ends on my last.
2. Every corner that I mark is exactly the end of a piece.
3. Every vertex and every edge's midpoint is within my tolerance of a piece that stands for it.
4. A run that a straight line can cover never becomes an arc. Only the line from the run's first
   vertex to its last counts as covering it.
5. No arc's radius is outside my limits.
6. The tool never goes where my polyline didn't, and doesn't skip a stroke that doubles back.
7. In smooth mode, the two pieces of a biarc share a tangent.
8. An arc's ends lie on its circle.
9. A run starts and ends on the points that its source range names. Only the two pieces of a biarc
   share a range, which is the whole pair's, and only smooth mode makes biarcs.
10. A side that I drew straight, and that's over 100 tolerances long, never has an arc standing for
    it. That goes for each arc of a biarc by itself, and for a single arc, in either mode. README.md
    defines the terms.
11. A loop's path ends exactly where it starts, and its runs' ranges take in every edge exactly
    once.
12. Where my list starts makes no difference to what's cut from a loop.
13. Every other rule holds all the way round a loop, across the end of my list too.
14. No arc turns by more than my limit, in either direction, give or take a billionth of a radian.
    Each arc of a biarc counts by itself.
15. With no limit on the sweep, or one of a full turn or more, the option changes no answer and
    costs no time.
16. Smooth mode never rounds a corner between two straight sides too far and then kinks back.
    README.md says what counts as such a corner.

## Other rules
- Smoothness gives way to every other rule: the join stays sharp, and the call still succeeds. So
  two sides with a bend so slight that a line covers it, such as 5 degrees at radius 2 with a
  tolerance of 0.02, keep their kink. A side may also meet such a bend in a kink at an open
  polyline's start or end.
- An open polyline's first and last points act as corners, even where they're the same point. So an
  outline that isn't fitted as a loop may have a kink of a few degrees where it closes.
- A loop starts on its marked vertex with the lowest index. With none marked, it avoids cutting a
  straight side or a round bend in two just to start there, and its closing join is like any other.
- In a loop, a turn of 60 degrees or more may be left sharp where an open path would round it off.
  That's where the search begins, or where a long edge meets a finely chopped stretch.
- A round loop with at most one marked vertex is two arcs of one circle, about half a turn each,
  unless no such pair keeps the other rules, such as the limit on the sweep. Then it takes more
  pieces, whose centers and radii may differ.
- A bend that turns farther than the limit is cut in about as few pieces as the limit allows. In
  smooth mode, a limit that leaves little room is one more reason for a kink.
- If only the limit keeps one arc from covering everything between two corners, that bend is cut in
  even parts where its vertices allow. So is a round loop that can't keep its halves. Those parts
  needn't be a quarter longer than a line. In smooth mode, they may be uneven if the bend's radius
  is at a limit.
- A limit that's zero, negative or not a number is a problem, even with no points. It's reported
  after a bad tolerance or bad radius limits, and before a bad point or corner.
- If one line covers everything between two corners, it's the only piece there. A point that's
  exactly at the tolerance from a line is within it.
- An arc whose radius misses a limit only by rounding isn't refused. It gets the limit as its
  radius.
- In smooth mode, a loop or a stretch between corners that has nothing but round bends, with a
  straight side between each two, is cut as it was drawn. README.md says how far that goes.
- If that drawing's points are rounded, a bend and the side next to it may be one biarc. A bend at a
  radius limit may instead be two arcs, each with a line, which takes twice the pieces.
- Otherwise runs grow greedily, so the chain is short but not always the shortest. On points whose
  noise is close to the tolerance, a run may stop short of an end that would have fitted.
- Outside smooth mode, an arc has to be a quarter longer than the line, or else reach the next
  corner or the end. In a loop, the arc that closes the search counts as reaching the end.
- A piece has no least length. A biarc's line may be shorter than the tolerance.
- An arc's ends are more than two tolerances apart, so there's never a full circle. A circle that
  isn't fitted as a loop becomes a long arc and a short line, or two arcs in smooth mode.
- A step back of up to two tolerances counts as noise, and a longer one as a stroke to keep. It's
  measured along the run, and includes any part that's past the run's ends.
- Repeated points are merged. If a stretch between corners has nothing else, it becomes a line of no
  length, which has no heading.
- Corners may be repeated or in any order.
- Either piece of a biarc may be a line. The longer piece is never an arc that's within the
  tolerance of being straight.
- Smooth mode may end a run early so that the next one can follow it without a kink. It may round
  off an unmarked corner, if the tolerance and the smallest radius leave room.
- If rounding off a corner between two straight sides would leave a kink near it, the corner stays
  sharp instead. A slight corner next to it may then stay sharp too, so that two lines meet there.
- If smooth mode is left with a lone kink of under 17 degrees, it tries dividing the last few runs
  another way. It doesn't where such kinks come close together, as they do on a rough polyline.
