# Notes

## Open questions about the spec
- **Which wins in smooth mode, a smooth join or the other rules?** The other rules do. Where no
  biarc fits within the tolerance and the radius limits, or where two straight runs meet, the join
  stays sharp, and the call still succeeds.
- **What's the "run" of a biarc?** It's the whole stretch that the pair replaces, and both pieces
  report it as their source range. One arc of a pair may be nearly flat, if the run isn't.
- **Which straight lines count as covering a run?** Only the one from its first vertex to its last,
  since every run starts and ends on a source vertex.

## Rules that must always hold
1. The path has no gaps: it starts on my first point and ends on my last, and each piece starts
   exactly where the one before it ended.
2. Every corner that I mark is exactly the end of a piece.
3. Every vertex and every edge's midpoint is within my tolerance of a piece that stands for it.
4. A run that a straight line can cover never becomes an arc.
5. No arc's radius is outside my limits.
6. The tool never goes where my polyline didn't, and doesn't skip a stroke that doubles back.
7. In smooth mode, the two pieces of a biarc share a tangent.
