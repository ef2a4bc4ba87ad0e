// Reads path data as a browser would, so that tests can tell where the chalk falls.
import ../rules/point { Point }
import ./chalk { Mark, at }

// The corners of a four-sided patch of the slate, clockwise from its top left.
pub type Patch = List<Point>

pub fn overlap(one: Patch, other: Patch) -> Bool {
  not is_outside(one, other) and not is_outside(other, one)
}

// Whether all of `other` lies outside one of the sides of `patch`.
fn is_outside(patch: Patch, other: Patch) -> Bool {
  [0, 1, 2, 3].any(i => {
    side = patch[(i + 1) % 4] - patch[i]
    other.all(point => side.x * (point.y - patch[i].y) < side.y * (point.x - patch[i].x))
  })
}

pub fn patch_round(points: [Point], edge: F64 = 0.0) -> Patch {
  (xs, ys) = (points.map(it => it.x), points.map(it => it.y))
  (left, right) = ((xs.min() else 0.0) - edge, (xs.max() else 0.0) + edge)
  (top, bottom) = ((ys.min() else 0.0) - edge, (ys.max() else 0.0) + edge)
  [at(left, top), at(right, top), at(right, bottom), at(left, bottom)]
}

// A patch round each unbroken line of chalk.
pub fn patches_of(marks: [Mark]) -> List<Patch> {
  marks.flat_map(mark => lines_of(mark.path).map(line => patch_round(line, edge: mark.width / 2.0)))
}

// Some points along each unbroken line of a path. For an arc, they're the corners of its box.
pub fn lines_of(path: Str) -> List<List<Point>> {
  var lines = List<List<Point>>(), pen = Point {}
  for (command, numbers) in commands_of(path) {
    origin = if command == command.lower_ascii() { pen } else { Point {} }
    points: List<Point> = match command.upper_ascii() {
      "M" | "L" | "Q" | "C" | "T" => numbers.chunks(2).map(it => origin + at(it[0], it[1]))
      "H" => [at(origin.x + numbers[0], pen.y)]
      "V" => [at(pen.x, origin.y + numbers[0])]
      "A" => [origin + at(numbers[5], numbers[6])]
      "Z" => [lines[lines.size - 1][0]]
      else => panic("{command} isn't known here")
    }

    if command is "M" | "m" {
      lines.push(points)
    } else if command is "A" | "a" {
      (middle, radii) = ((pen + points[0]) * 0.5, at(numbers[0], numbers[1]))
      lines[lines.size - 1].extend([middle - radii, middle + radii])
    } else {
      for step in 1..=6 {
        lines[lines.size - 1].push(on_curve([pen] + points, F64(step) / 6.0))
      }
    }

    pen = points[points.size - 1]
  }

  lines
}

fn commands_of(path: Str) -> List<(Text, List<F64>)> {
  var commands = List<(Text, List<F64>)>()
  for word in path.words() {
    match word.to_float() {
      some(number) => commands[commands.size - 1].1.push(number)
      none => commands.push((word, []))
    }
  }

  commands
}

fn on_curve(controls: [Point], share: F64) -> Point {
  if controls.size == 1 { return controls[0] }
  start = on_curve(controls[..controls.size - 1], share)
  start + (on_curve(controls[1..], share) - start) * share
}

test "a patch takes in a curve's bulge and the width of the chalk" {
  mark = Mark { path: "M 10 10 q 10 40 20 0 m 50 0 h 5 V 0", chalk: :white, width: 2.0 }
  expect patches_of([mark]).map(patch => (patch[0], patch[2]))
    == [(at(9.0, 9.0), at(31.0, 31.0)), (at(79.0, -1.0), at(86.0, 11.0))]
}
