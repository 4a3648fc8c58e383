# arcs
A Stet package that rewrites a finely chopped polyline as a short chain of straight lines and
circular arcs, within a tolerance. Plotters and cutting machines run more smoothly on the result.

Add it with `stet add PATH/TO/THIS/FOLDER local/arcs`, and then:

```stet
import local/arcs

fn main() {
  // A quarter circle of radius 10, in 90 tiny moves.
  points = List.filled_by(91, degrees => {
    angle = F64(degrees).to_radians()
    arcs.point(10.0 * angle.cos(), 10.0 * angle.sin())
  })

  options = arcs.Options { tolerance: 0.01, min_radius: 1.0, max_radius: 1000.0 }
  for piece in arcs.fit(points, options) {
    shape = match piece.shape {
      :line => "a line"
      :arc(arc) => "a {arc.direction} arc of radius {arc.radius.to_fixed(2)}"
    }

    Console.print("Points {piece.first} to {piece.last} became {shape}.")
  }
}
```

This prints `Points 0 to 90 became a counterclockwise arc of radius 10.00.` For a longer example,
demo/main.stet writes G-code. Build it with `stet build demo/main.stet -o tmp/demo`.

| Option | Meaning |
|-|-|
| `tolerance` | How far a vertex or an edge's midpoint may be from the path. It may be 0. |
| `min_radius`, `max_radius` | The limits on an arc's radius. `max_radius` may be `F64.infinity()`. |
| `corners` | The indexes of points that must be the end of a piece. There are none by default. |
| `is_smooth` | Whether to fit biarcs, which are pairs of pieces that share a tangent. It's off by default. |

`fit` fails with a `Problem` if a point isn't finite, a corner isn't the index of a point, or the
tolerance or the radius limits make no sense. Fewer than two points give no pieces.

A `Piece` has a `start`, an `end`, a `shape` and a source range, from `first` to `last` inclusive.
The two pieces of a biarc have the same range. An arc has a `center`, a `radius` and a `direction`,
which takes y to point up. A piece also has `length()`, `sweep()`, `start_heading()`,
`end_heading()` and `distance_to(point)`.

**Smooth mode never breaks another rule to avoid a kink.** A join may stay sharp at a marked corner,
at a sharp turn, where the polyline is coarser or noisier than the tolerance, or where the radius
limits leave no room. `piece.flows_into(next)` says whether a join is smooth.

A million points take one to three seconds, or four to twelve in smooth mode. Smooth mode is slowest
on pure noise, at about 20 seconds.

## What's proved
`fit` fails exactly when its input is bad, as above. Whenever it returns:
- The path starts on the first point and ends on the last, and each piece starts exactly where the
  one before it ended.
- Every marked corner is exactly the end of a piece, or the start of the path.
- Every vertex and edge midpoint is within the tolerance of a piece whose range includes it.
- No piece is an arc if the line between the ends of its range would be within the tolerance.
- Every arc's radius is within the limits.
- Each piece's range starts where the last one's ended, unless the two are a biarc. Then they share
  a tangent, to a millionth of a radian.

The last four hold because every proposed run is checked as `fit` runs. One that fails is dropped
for a shorter one, down to the polyline's own edge, so `fit` never gives up. The proofs take
midpoints, distances and tangents as the package computes them, in floats.

## What's only tested
- That those midpoints, distances and tangents are right, and that an arc's ends lie on its circle.
  tests/oracle.tests checks the fits again with geometry of its own.
- That the chain is short, and that runs go as far as they can.
- That smooth mode leaves no kinks between runs, on a set of smooth curves.
- That the path stays within two tolerances of the polyline everywhere, and keeps a stroke that
  doubles back. This is also checked on each run.
- That `fit` doesn't panic, and ends in good time.
