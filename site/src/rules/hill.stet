// Makes a road that a band can climb out of any line that's drawn on the slate.
import ./point { Point, slate_height, slate_width }

// The hill's height is kept at evenly spaced posts, and is measured up from the slate's bottom
// edge.
pub const post_count = 33
pub const post_spacing = slate_width / F64(post_count - 1)

// The summit leaves room for a climb on its left, and for the band to stand on its right.
const first_summit = 13
const last_summit = 27

// These are in height from one post to the next.
const steepest_step = 30
const gentlest_climb = 3

pub const lowest = 180
pub const highest = 800

// The heights as they were drawn, which may have cliffs, or no hill at all.
pub type Sketch = List<u16> where it.size == post_count

pub type Hill { pub readonly heights: List<Int>, pub readonly summit: Int }
  claim @heights.size == post_count and first_summit <= @summit <= last_summit
  // The band finishes at the very top, and that's above where it starts.
  claim every height in @heights { height <= @heights[@summit] }
  claim @heights[0] < @heights[@summit]
  // There's no cliff to tip a letter on its side.
  claim every post in 1..post_count { (@heights[post] - @heights[post - 1]).abs() <= steepest_step }

// The band has to travel the way that its message reads, so it takes a hill whose top is on the
// left from the other side.
pub fn is_turned_round(sketch: Sketch) -> Bool { highest_post(sketch) < first_summit }

fn highest_post(heights: [u16]) -> Int {
  require not heights.is_empty()
  claim 0 <= result < heights.size

  var best = 0
  for post, height in heights {
    if height >= heights[best] { best = post }
  }

  best
}

pub fn Hill.new(sketch: Sketch) -> Hill {
  drawn: List<u16> = if is_turned_round(sketch) { sketch.reversed() } else { sketch }
  summit = first_summit + highest_post(drawn[first_summit..last_summit + 1])
  top = Int(drawn[summit]).clamp(lowest + gentlest_climb * last_summit, highest)
  way_up = descent(top, drawn[..summit + 1].reversed())
  way_down = descent(top, drawn[summit..])
  heights = List.filled_by(post_count, post => {
    if post <= summit { way_up[summit - post] } else { way_down[post - summit] }
  })

  Hill { heights, summit }
}

// Walks away from the summit, keeping as near to the drawn heights as the limits allow.
fn descent(top: Int, drawn: [u16]) -> List<Int> {
  require not drawn.is_empty()
  claim result.size == drawn.size and result[0] == top
  claim every i in 1..result.size {
    result[i] < top and (result[i] - result[i - 1]).abs() <= steepest_step
  }

  var heights: List<Int> = [top]
  for distance in 1..drawn.size {
    wanted = min(max(Int(drawn[distance]), lowest), top - gentlest_climb * distance)
    previous = heights[distance - 1]
    heights.push(wanted.clamp(previous - steepest_step, previous + steepest_step))
  }

  heights
}

pub fn Hill.summit_x(self) -> F64 { F64(@summit) * post_spacing }

// The road's height anywhere. It's a quadratic B-spline, which rounds off the corner at each post.
pub fn Hill.height_at(self, x: F64) -> F64 {
  post = (x / post_spacing).round().to_int_clamped(-2, post_count + 1)
  t = (x / post_spacing - F64(post) + 0.5).clamp(0.0, 1.0)
  (before, here, after) = (@post_height(post - 1), @post_height(post), @post_height(post + 1))
  here + (before - here) * (1.0 - t) * (1.0 - t) / 2.0 + (after - here) * t * t / 2.0
}

// The road runs level beyond the slate's edges.
fn Hill.post_height(self, post: Int) -> F64 { F64(@heights[post.clamp(0, post_count - 1)]) }

// The rise over the run, some percent of the way to the summit. It's negative in a dip.
pub fn Hill.grade_at(self, percent: Int) -> F64 {
  x = @summit_x() * F64(percent) / 100.0
  (@height_at(x + post_spacing) - @height_at(x - post_spacing)) / (2.0 * post_spacing)
}

// Reads a stroke of the chalk, or returns none if it's too short to be meant as a hill. Where a
// stroke doubles back, its later part counts, and the ground runs level from its two ends.
pub fn sketch_of(stroke: [Point]) -> Sketch? {
  left = try stroke.min_by(point => point.x)
  right = try stroke.max_by(point => point.x)
  if right.x - left.x < slate_width / 5.0 { return none }

  Sketch.of(List.filled_by(post_count, post => {
    x = F64(post) * post_spacing
    y = crossing(stroke, x) else if x <= left.x { left.y } else { right.y }
    u16((slate_height - y).round().to_int_clamped(0, 1000))
  }))
}

fn crossing(stroke: [Point], x: F64) -> F64? {
  for i in reverse 1..stroke.size {
    (a, b) = (stroke[i - 1], stroke[i])
    if a.x != b.x and min(a.x, b.x) <= x <= max(a.x, b.x) {
      return a.y + (b.y - a.y) * (x - a.x) / (b.x - a.x)
    }
  }

  none
}

// A sketch can also be shaped without a pointer, by a handle on every fourth post.
pub const posts_per_handle = 4

// Sets one post's height, and runs the ground straight from there to the handle on each side.
pub fn reshaped(sketch: Sketch, handle_post: Size, height: u16) -> Sketch {
  List.filled_by(post_count, post => {
    offset = Int(post) - handle_post
    if offset == 0 { return height }
    if offset.abs() >= posts_per_handle { return sketch[post] }
    neighbor = sketch[handle_post + if offset < 0 { -posts_per_handle } else { posts_per_handle }]
    u16(Int(height) + (Int(neighbor) - height) * offset.abs() / posts_per_handle)
  })
}

// Ready-made hills, named for climbs in Trinidad. Each has nine heights, from edge to edge.
pub table Preset | label: Str   | outline: [F64; 9] {
  laventille     | "Laventille" | [200.0, 225.0, 290.0, 385.0, 425.0, 480.0, 545.0, 575.0, 540.0]
  savannah       | "Savannah"   | [280.0, 300.0, 320.0, 345.0, 360.0, 380.0, 400.0, 415.0, 410.0]
  lady_young     | "Lady Young" | [240.0, 350.0, 460.0, 430.0, 345.0, 420.0, 535.0, 600.0, 540.0]
  paramin        | "Paramin"    | [180.0, 230.0, 350.0, 470.0, 590.0, 700.0, 740.0, 680.0, 580.0]
}

pub fn Preset.sketch(self) -> Sketch {
  stroke =
    List.filled_by(9, i => Point { x: F64(i) * slate_width / 8.0, y: slate_height - @outline[i] })
  sketch_of(stroke) else panic("a preset spans the slate")
}
