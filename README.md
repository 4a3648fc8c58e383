# arcs
This Stet package rewrites a finely chopped polyline as a short chain of straight lines and circular
arcs, within a tolerance that you choose. Plotters and cutting machines run more smoothly on a few
true arcs than on thousands of tiny moves.

This page shows how to use it, and then says [what's proved](#whats-proved) and
[what's only tested](#whats-only-tested). [The fine print](#the-fine-print) and the
[measurements](#measurements) come last.

## Getting started
In your own project, run `stet add PATH/TO/THIS/FOLDER local/arcs`. Then put this in src/main.stet,
and run it with `stet run`.

```stet
import local/arcs

fn main() {
  // A quarter circle of radius 10, in 90 tiny moves.
  points = List.filled_by(91, degrees => {
    angle = F64(degrees).to_radians()
    arcs.point(10.0 * angle.cos(), 10.0 * angle.sin())
  })

  options = arcs.Options { tolerance: 0.01, min_radius: 1.0, max_radius: 1000.0 }
  for piece in arcs.fit(points, options) {
    shape = match piece.shape {
      :line => "a line"
      :arc(arc) => "a {arc.direction} arc of radius {arc.radius.to_fixed(2)}"
    }

    Console.print("Points {piece.first} to {piece.last} became {shape}.")
  }
}
```

This prints `Points 0 to 90 became a counterclockwise arc of radius 10.00.` For a longer example,
which writes G-code, run `stet run demo/main.stet` in this folder.

## What you pass, and what you get
`fit` takes the points and these options. You have to give the tolerance and the two radius limits.

| Option | Meaning |
|-|-|
| `tolerance` | No vertex or edge's midpoint may be farther than this from the path. It may be 0. |
| `min_radius`, `max_radius` | Each arc's radius is within these. `max_radius` may be `F64.infinity()`. |
| `corners` | The points at these indexes are *marked*, so a piece has to end on each. There are none by default. |
| `is_smooth` | This turns on [smooth mode](#smooth-mode). It's off by default. |
| `is_closed` | This fits the polyline as a [closed outline](#closed-outlines). It's off by default. |
| `max_sweep` | This [limits how far one arc may turn](#limiting-the-sweep), in radians. There's no limit by default. |

It returns the pieces in order. A `Piece` has a `start`, an `end`, a `shape` and a source range,
which says that it stands for your points from `first` to `last` inclusive. Its shape is a line or
an arc. An arc has a `center`, a `radius` and a `direction`, which takes y to point up. A piece also
has `length()`, `sweep()`, `start_heading()`, `end_heading()` and `distance_to(point)`. Repeated
points are merged, and fewer than two points give no pieces.

`fit` fails with a `Problem` if its input is bad, even with no points. It reports the first of these
that it finds:
1. The tolerance is negative, or isn't finite.
2. `min_radius` isn't a finite number from 0 to `max_radius`.
3. `max_sweep` is zero, negative or not a number.
4. A point isn't finite.
5. A corner isn't the index of a point.

## Smooth mode
Pieces usually meet at a slight angle, which is called a *kink*. With `is_smooth`, each piece starts
in the direction in which the last one ended, wherever the other rules allow it. For that, `fit`
uses *biarcs*, which are pairs of pieces that share a tangent and a source range. On this page, a
*run* is one piece, or the two pieces of a biarc.

An exact plate with rounded corners is cut as it was drawn, with one line for each side and one arc
for each corner. A corner that you haven't marked may be rounded off, within the tolerance. Smooth
mode never breaks another rule to avoid a kink, so a join may stay sharp, and the call still
succeeds. `piece.flows_into(next)` says whether a join is smooth.

## Closed outlines
With `is_closed`, a hole, a slot or a plate is fitted as a loop, in either mode.

```stet
import local/arcs

fn main() {
  // A round hole of radius 25, in 64 moves. The last point needn't repeat the first.
  points = List.filled_by(64, at => {
    angle = (360.0 * F64(at) / 64.0).to_radians()
    arcs.point(25.0 * angle.cos(), 25.0 * angle.sin())
  })

  options = arcs.Options {
    tolerance: 0.05,
    min_radius: 1.0,
    max_radius: 1000.0,
    corners: [5],
    is_closed: true,
  }

  for piece in arcs.fit(points, options) {
    degrees = piece.sweep().to_degrees().round()
    Console.print("Points {piece.first} to {piece.last} turn by {degrees}.")
  }
}
```

This prints `Points 5 to 37 turn by 180.` and `Points 37 to 5 turn by 180.`

The path goes once round, in the list's direction, and a round hole becomes two halves of one
circle. The path starts on the marked vertex with the lowest index. If none is marked, `fit` chooses
a vertex, and avoids cutting a straight side or a round bend in two just to start there. Your first
point is only a corner if it's marked, so it makes no difference where your list starts.

Ranges hold indexes into your own list. One whose `last` isn't greater than its `first` goes on past
the end of the list, and then from 0. So if the two are equal, it goes all the way round.

## Limiting the sweep
Many controllers refuse an arc of over half a turn, or over a quarter. `max_sweep` keeps every arc
within such a limit, in either mode, on open polylines and on loops.

```stet
import local/arcs

fn main() {
  // A bend of radius 10, with a point at every degree up to 300.
  points = List.filled_by(301, degrees => {
    angle = F64(degrees).to_radians()
    arcs.point(10.0 * angle.cos(), 10.0 * angle.sin())
  })

  options = arcs.Options {
    tolerance: 0.01,
    min_radius: 1.0,
    max_radius: 1000.0,
    max_sweep: 180.0.to_radians(),
  }

  for piece in arcs.fit(points, options) {
    degrees = piece.sweep().to_degrees().round()
    Console.print("Points {piece.first} to {piece.last} turn by {degrees}.")
  }
}
```

This prints `Points 0 to 150 turn by 150.` and `Points 150 to 300 turn by 150.`

The limit holds in either direction, and for each arc of a biarc by itself. A bend that turns
farther is cut in about as few pieces as the limit allows. Infinity, or any limit of a full turn or
more, is the same as none.

## What's proved
`fit` never panics, unless memory runs out, and it always ends. It fails exactly when its input is
bad, as above, though which `Problem` it names is only tested.

An open path keeps these rules:
- The path starts on the first point and ends on the last, and each piece starts exactly where the
  one before it ended.
- Every marked corner is exactly the end of a piece, or the start of the path.
- The runs' ranges go from the first point to the last, and each starts where the one before ended.
  A run starts and ends exactly on the points that its range names.
- At most two pieces share a range, and outside smooth mode none do.
- If the line from one corner to the next is within the tolerance of everything between them, and
  the polyline never steps back along it by over two tolerances, that line is the only piece there.
  The first and last points count as corners.

A loop's path keeps these:
- Each piece starts exactly where the one before it ended, and the first where the last ended.
- Each run's range starts where the one before ended, and every edge is in exactly one run's range.
- If any vertex is marked, the path starts on the one with the lowest index.
- The rules for an open path and the rules of shape hold all the way round, across the end of the
  list too. For those, the path's start counts as both the first point and the last.

Each run keeps these rules of shape:
- Every vertex and edge midpoint is within the tolerance of a piece whose range includes it.
- A run skips no stroke that doubles back by over two tolerances: no vertex or midpoint is that far
  behind an earlier one, measured along the run.
- Between a vertex and the midpoint next to it, an arc bows out by no more than the tolerance. If a
  biarc's joint falls there, it's within the tolerance of the polyline.
- No piece is an arc if the line between the ends of its range would be within the tolerance. A
  biarc's range is the whole pair's.
- Beside the middle of every arc that's over 97 tolerances long, the polyline bends by over a 45th
  of the tolerance. That's what keeps arcs off [straight sides](#straight-sides).
- Every arc's radius is within the limits, and its ends are more than two tolerances apart.
- If `max_sweep` is under a full turn, no arc's `sweep()` is over it by more than a billionth of a
  radian, in either direction.
- An arc's ends lie on its circle. They miss it by no more than the tolerance, and by no more than
  4e-15 times the sum of its radius and its center's larger coordinate.
- A biarc's pieces share a tangent, to a millionth of a radian. The longer one is never an arc
  that's within the tolerance of being straight.

The rules of shape are checked on every call, and what's proved is that no run gets past the checks.
One that fails is dropped for a shorter one, down to the polyline's own edge, which needs no check.
So `fit` never gives up.

The proofs stop at the package's own measurements. They take midpoints, distances, lengths, angles,
tangents and positions along a run as geometry/ computes them, in floats, and a line that's one of
the polyline's own edges counts as covering that edge. The claims are on `fit` in arcs.stet, and
fitting/promises.stet and fitting/loop_promises.stet define their terms.

## What's only tested
These go for any fit:
- The package's own measurements are right. tests/oracle.tests checks the tests' fits again with
  geometry of its own, and tests/ties.tests checks lines that fit with nothing to spare.
- The whole path stays within two tolerances of the polyline. That follows from the rules of shape
  by geometry, but this last step isn't proved.
- No arc stands for a straight side. That follows by geometry from the bend beside each arc's
  middle, but this last step isn't proved. tests/oracle.tests tries every stretch against the rule's
  own words.
- The chain is short, runs go as far as they can, curves become arcs, and repeated points are
  merged.
- Problems are reported in the order that's given above.
- `fit` ends in good time. test/large.stet and test/large_loops.stet fit 200,000 edges.

These go for smooth mode:
- It leaves no kinks between runs on fixed curves, random wavy outlines, rounded rectangles and
  sides between bends, even where a loop closes. The search can't promise that.
- A plate whose radius is exactly a limit has no kink, except at [these rates](#kinks).
- An exact plate is cut as it was drawn, and a corner between two straight sides is either smooth or
  plain.

These go for loops:
- A loop gives the same pieces wherever its list starts.
- A round loop becomes two halves of one circle.
- An unmarked loop's start cuts no side or bend in two. On noisy points, it now and then does.

These go for a limit on the sweep:
- It adds few pieces, and no kinks where it leaves room. The same goes for a smooth bend at a radius
  limit, except at [these rates](#kinks).
- A round loop keeps its halves where a pair is within the limit.
- A limit of a full turn or more changes no answer. Nor does one that's just under a full turn, if
  no arc comes near it.

## The fine print
### Straight sides
A side that's drawn straight never has an arc standing for it, in either mode, whether that's a
single arc or one arc of a biarc.
- A *side* is any stretch of the polyline, one edge or many, that goes forward with every vertex
  within a hundredth of the tolerance of the line between the stretch's ends.
- An arc *stands for* a side in its source range if it runs alongside that side for more than 100
  tolerances, and that's more than four fifths of the arc's own length.

A shorter or a noisier side may still become part of an arc, and so may one that's no more than four
fifths of that arc. Rounding counts as noise, so a slanted side that's rounded to three places loses
this protection at a tolerance of 0.01. One such side of 50, with a slight bend after it, becomes an
arc of radius 30,208, which is still within the tolerance.

`fit` is somewhat stricter than the rule. It refuses any arc over 97 tolerances long unless the
polyline bends, by over a 45th of the tolerance, beside the arc's *middle*. That's a little under
the middle three fifths, and more of an arc that's under 125 tolerances long.

### Where smooth mode leaves a kink
A join may stay sharp at a marked corner, at a sharp turn, where the polyline is coarse or noisy for
the tolerance, or where the radius limits or `max_sweep` leave little room. The search also misses a
smooth path now and then.

A bend that's so slight that a line covers it, such as 5 degrees at radius 2 with a tolerance of
0.02, never becomes an arc. So the sides next to it keep their kink, and one side may meet such a
bend in a kink at an open polyline's start or end.

An open polyline's first and last points act as corners, even where they're the same point. So an
outline that's fitted without `is_closed` may have a kink of a few degrees where it closes.

### Plates in smooth mode
A loop, or a stretch between marked corners, is cut as it was drawn if it has nothing but round
bends with a straight side between each two. A plate, a slot and a polygon with rounded corners are
all like that.
- It takes exact points, with a vertex wherever a side meets a bend, at any slant and chopping.
- Each bend has to be clearly round, so that no line covers it, and within the limits. So does the
  part of a bend that's left beside a mark or an open end.
- It may not hold where the sides are all under about ten tolerances long, or for tiny corners of
  only two edges. A lone bend with very short sides may be one arc.
- Rounded points nearly always take as few pieces, even where the radius is a limit, though a bend
  may then share a run with a side. At a limit, it takes about twice as many if there's no vertex
  where a side meets a bend, or if a bend turns by `max_sweep` or more. Each bend is then two arcs,
  with a line for each.
- Any other drawing is searched, such as a plate with a sharp corner or with two bends that meet.
  Its chain is short, but may have more pieces than were drawn.

### Unmarked corners in smooth mode
An unmarked corner between two straight sides is either rounded off with no kink, or left as a plain
corner between two lines. It's never rounded too far and then kinked back.
- Here a side is straight to within a quarter of the tolerance, and over 100 tolerances long. Sides
  down to 12 tolerances are treated the same way, but an arc may stand for one, and between such
  short sides about 1 corner in 1,000 still kinks back.
- The corner stands over three tolerances from the line between its sides' far ends. Up to nine, it
  counts as part of a coarse curve if both sides are single edges, or if the next corner is as
  slight and turns the same way.
- An arc that rounds off a slight corner may reach the next one, and meet it in place of a line.

Rounding off corners takes extra pieces, so mark the ones that you want left sharp. A loop of 20
scallops that's 20 arcs outside smooth mode can be 120 pieces in it, some with a tenth of the
scallops' radius. A straight side next to a corner may also come out as two lines, if it's finely
chopped and its points are rounded. About a quarter of such triangles get an extra line.

### Loops
- If the last point repeats the first, the two are one vertex, whose index is 0, and marking either
  marks it. Otherwise one more edge, from the last point to the first, closes the loop.
- A list that's begun at another vertex, with the same vertices marked, gives exactly the same ends,
  centers and radii, in the same order round the loop. Two marks on a repeated point only have their
  line of no length if the list doesn't start between them.
- A loop is *round* if it goes once round a circle whose radius is within the limits, with every
  vertex within a fifth of the tolerance of that circle, and every edge's midpoint within three
  quarters. With at most one marked vertex, it becomes two arcs with the very same center and
  radius, each with its own range, and each within 45 degrees of half a turn. Rougher circles are
  often cut so too.
- Those halves give way where no such pair keeps the other rules, as on a tiny hole. Where the
  radius is at a limit, or the hole is tiny, few pairs of vertices may do. The search tries
  thousands, but on a long list not all.
- In smooth mode, the closing join, from the last piece to the first, is like any other.

### Bends that turn farther than `max_sweep`
- An arc may be exactly at the limit, or over it by up to a billionth of a radian, for rounding. A
  bend that's only just over may become a slightly flatter arc.
- Runs end on vertices, so a bend may take one piece more than the fewest, or two more in smooth
  mode, and more than that where the points are rough for the tolerance.
- A bend at a radius limit takes no more pieces than that in smooth mode, and has no kink, if the
  search finds vertices that allow it. On a rounded hole at 60 degrees or more, it nearly always
  does. Where both limits are the bend's radius, a kink may stay.
- A round loop keeps its two halves where there's such a pair within the limit. Otherwise it takes
  more pieces, whose centers and radii needn't be the very same. At exactly half a turn, halves take
  two vertices that are opposite, to about the tolerance. The search tries up to 3,840 starts, so on
  a longer list it may miss the only two.

## Measurements
### Times
These times are for a million points, and were measured by hand. They include the slowest inputs
that have been found, but they aren't a bound.

| Input | Seconds outside smooth mode | Seconds in smooth mode |
|-|-|-|
| A plate that smooth mode cuts as it was drawn | Up to about 3 | About 1 |
| Any other clean drawing | Up to about 3 | 3 to 30 |
| Points that are coarser or noisier than the tolerance | Up to about 3 | Up to about 25 |
| A circle whose noise is near the tolerance | About 9 | Up to about 25 |
| A bend that `max_sweep` slows down, as below | Up to about 7 | A little over 20 |
| One short arc with a step back in it | Up to about 3 | About 60 |
| A short arc and then a noisy line | Up to 8 | 69 to 129 |

The last is the slowest that's known, though few real drawings are so dense. It's an open arc of 2.4
degrees at radius 250, which leads into a line of 0.35, at a tolerance of 0.01. The line has a sixth
of the points, and noise of up to 0.007 in x and y. In smooth mode, it took 97 to 129 seconds in a
review, and 69 when it was timed again later.

A loop mostly takes under one and a half times as long as the same points do open, and a round one
far less. One of only a few pieces may take twice as long, and now and then more. A straight line
there and back takes three or four times as long as the one line.

A limit on the sweep mostly costs no time. The exceptions are smooth plates and slots whose bends it
divides, and circles and single arcs that can't be cut in even parts: a rough one, one whose limit
is so small that lines go farther than arcs, or in smooth mode a whole circle that isn't fitted as a
loop, or a noisy one with no room in its radius limits. Those are unusually quick with no limit, and
then take as long as other drawings do. A noisy hole that took 0.3 seconds took 6 with a limit of 90
degrees, or 21 in smooth mode.

### Kinks
Smooth mode leaves a kink in under 1 in 1,000 paths of lines and clear bends with no limits. The
same goes for loops, counting the closing join. With a `max_sweep` of exactly half a turn, about 1
in 1,000 slightly noisy slots gets one.

This is how many of 1,000 plates had a kink when their radius was exactly a limit. They were at any
slant, with radii of 1 to 10 and a tolerance of 0.01. The points were rounded to three places,
except where it says otherwise.

| Plate | At `min_radius` | At `max_radius` | At both |
|-|-|-|-|
| A loop, exact or rounded to three or four places | 0 | 0 | 0 |
| A loop with no vertex where a side meets a corner | 0 | 0 | 0 |
| Open, from where a side meets a corner | 0 | 0 | 0 |
| A loop with a `max_sweep` of 90 degrees | 21 | 0 | 18 |
| The same at 60 degrees | 131 | 0 | 141 |
| The same at 30 degrees | 993 | 16 | 1,000 |
| A loop rounded to two places, at a tolerance of 0.02 | 81 | 1 | 222 |
| Open and lacking one side, with sides of one edge | 67 | 0 | 140 |
| Open from partway round a corner, with sides of one edge | 236 | 51 | 350 |
| A polygon with one sharp corner, not counting that | 60 | 0 | 100 |

This is how many of 1,000 bends at a radius limit were broken up by a limit on the sweep. They had
radii of 3 to 25 and a point at every degree, rounded to three places, at a tolerance of 0.01.
Angles are in degrees, and too many pieces is over two more than the fewest.

| Bend | `max_sweep` | A kink at `min_radius` | Too many pieces at `max_radius` |
|-|-|-|-|
| A hole | 90 to 180 | 0 | 0 |
| A hole | 60 | 0 | 1 |
| A hole | 45 | 36 | 30 |
| A hole | 30 | 721 | 704 |
| Open, of 150, 300 or 340 | 90 | 0 | 0 |
| Open, of 240 | 90 | 21 | 13 |
| Open, of 200 | 90 | 255 | 111 |
| Open, of 180 | 90 | 485 | 105 |
| Open, of 300 | 45 | 204 | 215 |

Near half a turn, rounding often leaves a bend's ends too close together for `min_radius`. With both
limits at the radius, 36 holes and up to 786 open bends had a kink at 90.
