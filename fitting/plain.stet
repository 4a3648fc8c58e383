// Fits one piece to each run, with no regard for the angles at which they meet.

import ../geometry/piece { Piece }
import ./growth { grow }
import ./rules { Job }

// Covers the points from `first` to `last`.
pub fn fit_stretch(job: Job, first: Size, last: Size) -> List<Piece> {
  var runs = List<Piece>(), at = first
  while at < last {
    run = grow(job.chord(at, at + 1), last, end => line(job, at, end))
    runs.push(run)
    at = run.last
  }

  runs
}

fn line(job: Job, first: Size, last: Size) -> Piece? {
  run = job.chord(first, last)
  if job.accepts(run) { run } else { none }
}
