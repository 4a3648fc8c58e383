// A step back of up to two tolerances is noise, and a longer one is a stroke to keep.

import arcs { Options, Point, point }
import ./oracle { checked_fit }
import ./shapes { chopped, polar, polyline }

const options = Options { tolerance: 0.1, min_radius: 1.0, max_radius: 1000.0 }

type Track = line | arc | biarc

// Each track is 20 long, and takes a single run if it's drawn without turning back.
fn Track.at(self, length: F64) -> Point {
  match self {
    :line => point(0.6, 0.8) * length
    :arc => polar(10.0, length / 10.0)
    :biarc if length < 10.0 => point(10.0, length - 10.0)
    :biarc => polar(10.0, length / 10.0 - 1.0)
  }
}

// Goes as far as `turn`, comes back by `back` in `steps` edges, and then carries on to the end.
fn with_step_back(track: Track, turn: F64, back: F64, steps: Size) -> List<Point> {
  chopped(400, t => track.at(turn * t))
    + chopped(steps, t => track.at(turn - back * t))[1..]
    + chopped(400, t => track.at(turn - back + (20.0 - turn + back) * t))[1..]
}

fn is_one_run(track: Track, points: [Point]) -> Bool {
  checked_fit(points, Options { ..options, is_smooth: track is :biarc })[0].last == points.size - 1
}

test "a step back is kept just when it's over two tolerances, however finely it's chopped" {
  (track, turn, back) = (each(Track.all), each(3.0, 10.1, 16.0), each(0.199, 0.201))
  expect is_one_run(track, with_step_back(track, turn, back, each(1, 20))) == (back < 0.2)
}

test "a step back counts in full, even if part of it is past an end of the run" {
  (track, turn, back) = (each(Track.all), each(0.12, 20.08), each(0.199, 0.201))
  expect is_one_run(track, with_step_back(track, turn, back, 1)) == (back < 0.2)
}

test "a short line can't stand for a stroke that's twice its length" {
  points = polyline([(0.0, 0.0), (0.29, 0.0), (-0.09, 0.0), (0.2, 0.0)])
  expect checked_fit(points, options).size > 1
}

type Stops = List<u8> where 2 <= it.size <= 12

test "no stroke is lost from a track that's drawn back and forth" (
  track: Track,
  stops: Stops,
  is_smooth: Bool,
) {
  var length = 0.0, points = [track.at(0.0)] + List<Point>()
  for stop in stops {
    // Every other move is a step back, of up to five tolerances.
    move = if points.size % 20 == 1 { 0.013 * F64(stop) } else { -0.021 * F64(stop % 24) }
    points.extend(chopped(10, t => track.at(length + move * t))[1..])
    length += move
  }

  _ = checked_fit(points, Options { ..options, is_smooth })
}
