# Notes

## Open questions about the spec
- **Which wins in smooth mode, a smooth join or the other rules?** The other rules do. Where the
  search finds no biarc that fits within the tolerance and the radius limits, or where two straight
  runs meet, the join stays sharp, and the call still succeeds. So two unchopped sides with a very
  slight bend between them, such as 5 degrees at radius 2 with a tolerance of 0.02, meet in a kink.
- **What's the "run" of a biarc?** It's the whole stretch that the pair replaces, and both pieces
  report it as their source range. One arc of a pair may be nearly flat, if the run isn't. So a
  straight side between two bends now and then comes out as a very flat arc. Forbidding flat arcs
  would leave kinks in a few percent of smooth drawings that have none now.
- **Which straight lines count as covering a run?** Only the one from its first vertex to its last,
  since every run starts and ends on a source vertex.
- **Should an arc win whenever it gets farther than a line?** No. A very flat arc always gets a
  little farther into the next bend, which would bow every straight side. So outside smooth mode, an
  arc has to be a quarter longer than the line, or else reach the next corner or the end.
- **Should a closed outline be smooth where it closes?** It isn't made so. The first and last points
  are treated as corners, so an ellipse may have a kink of a few degrees there.
- **Should a piece have a least length?** It has none. A biarc's line may be shorter than the
  tolerance, and then it may vanish when its ends are rounded for a machine.

## Rules that must always hold
1. The path has no gaps: it starts on my first point and ends on my last, and each piece starts
   exactly where the one before it ended.
2. Every corner that I mark is exactly the end of a piece.
3. Every vertex and every edge's midpoint is within my tolerance of a piece that stands for it.
4. A run that a straight line can cover never becomes an arc.
5. No arc's radius is outside my limits.
6. The tool never goes where my polyline didn't, and doesn't skip a stroke that doubles back.
7. In smooth mode, the two pieces of a biarc share a tangent.
8. An arc's ends lie on its circle.
9. A run starts and ends on the points that its source range names. Only the two pieces of a biarc
   share a range, and only smooth mode makes biarcs.

## Other rules
- If one line covers everything between two corners, it's the only piece there. A point that's
  exactly at the tolerance from a line is within it.
- An arc whose radius misses a limit only by rounding isn't refused. It gets the limit as its radius.
- Otherwise runs grow greedily, so the chain is short but not always the shortest. On points whose
  noise is close to the tolerance, a run may stop short of an end that would have fitted.
- An arc's ends are more than two tolerances apart, so there's never a full circle. A closed circle
  becomes a long arc and a short line, or two arcs in smooth mode.
- A step back of up to two tolerances counts as noise, and a longer one as a stroke to keep. It's
  measured along the run, and includes any part that's past the run's ends.
- Repeated points are merged. If a stretch between corners has nothing else, it becomes a line of no
  length, which has no heading.
- Corners may be repeated or in any order.
- Either piece of a biarc may be a line. The longer piece is never an arc that's within the tolerance
  of being straight.
- Smooth mode may end a run early so that the next one can follow it without a kink. It may round
  off an unmarked corner, if the tolerance and the smallest radius leave room.
- If smooth mode is left with a lone kink of under 17 degrees, it tries dividing the last few runs
  another way. It doesn't where such kinks come close together, as they do on a rough polyline.
