// Thins out a value that has been sampled on every frame, to keep an animated poster small.
import ../rules/point { Point }

// A value that's a single number uses only x.
pub data Keyframe { frame: Int, value: Point }

// Keeps enough keyframes that straight lines between them pass within `tolerance` of all the rest.
pub fn thinned(samples: [Keyframe], tolerance: F64) -> List<Keyframe> {
  if samples.size <= 2 { return samples }
  (first, last) = (samples[0], samples[samples.size - 1])
  var worst = 0, worst_error = tolerance
  for i in 1..samples.size - 1 {
    share = F64(samples[i].frame - first.frame) / F64(last.frame - first.frame)
    miss = first.value + (last.value - first.value) * share - samples[i].value
    error = max(miss.x.abs(), miss.y.abs())
    if error > worst_error { (worst, worst_error) = (i, error) }
  }

  if worst == 0 { return [first, last] }
  thinned(samples[..worst + 1], tolerance) + thinned(samples[worst..], tolerance)[1..]
}

test "only the corners are kept" {
  xs = [0.0, 1.0, 2.05, 3.0, 3.0, 3.0, 0.0]
  samples = List.filled_by(xs.size, frame => Keyframe { frame, value: Point { x: xs[frame] } })
  expect thinned(samples, 0.1).map(it => it.frame) == [0, 3, 5, 6]
}
