// Plays an animated poster as a browser would, so that tests can see what it shows at any time.
// Times here are in seconds.
import ../picture/chalk { at }
import ../rules/point { Point }

// `name` is a kind of transform, or else "display" or "opacity". A number alone is kept in x.
data Animation {
  name: Text,
  seconds: F64,
  is_discrete: Bool,
  adds: Bool,
  times: List<F64>,
  values: List<Point>,
}

// `groups` are those that the path is in, from the innermost out.
pub data Stroke { path: Text, color: Text, width: F64, groups: List<Int> }

data Group { tag: Text, animations: List<Animation> = [] }

pub type Projector { pub readonly strokes: List<Stroke>, groups: List<Group> }

pub fn Projector.new(svg: Str) -> Projector {
  var strokes = List<Stroke>(), groups = List<Group>(), open = List<Int>()
  for tag in svg.split('<') {
    if tag.starts_with("g ") {
      open.push(groups.size)
      groups.push(Group { tag })
    } else if tag.starts_with("/g>") {
      _ = open.pop() else panic("no group is open")
    } else if tag.starts_with("path ") and not open.is_empty() {
      strokes.push(Stroke {
        path: attribute(tag, "d"),
        color: attribute(tag, "stroke"),
        width: number(attribute(tag, "stroke-width")),
        groups: open.reversed(),
      })
    } else if tag.starts_with("animate") and attribute(tag, "attributeName") != "d" {
      groups[open[open.size - 1]].animations.push(animation_of(tag))
    }
  }

  expect open.is_empty()
  Projector { strokes, groups }
}

fn attribute(tag: Str, name: Str) -> Text { (tag.cut_text(" {name}='").1 else "").cut('\'').0 }

fn number(text: Str) -> F64 { text.to_float() else panic("{text} isn't a number") }

fn value_of(text: Str) -> Point {
  if text is "inline" | "none" {
    return at(if text == "none" { 0.0 } else { 1.0 }, 0.0)
  }

  (x, y) = text.cut(' ')
  at(number(x), number(y else "0"))
}

fn animation_of(tag: Str) -> Animation {
  times = attribute(tag, "keyTimes").split(';').map(number)
  values = attribute(tag, "values").split(';').map(value_of)
  is_discrete = attribute(tag, "calcMode") == "discrete"

  // A browser ignores an animation that breaks any of these.
  expect times.size == values.size and times[0] == 0.0
  expect is_discrete or times.last() == 1.0
  expect every i in 1..times.size { times[i - 1] <= times[i] }
  Animation {
    name: attribute(
      tag,
      if tag.starts_with("animateTransform") { "type" } else { "attributeName" },
    ),
    seconds: number(attribute(tag, "dur").replace("s", "")),
    is_discrete,
    adds: attribute(tag, "additive") == "sum",
    times,
    values,
  }
}

fn Animation.value_at(self, time: F64) -> Point {
  share = (time / @seconds).floor_mod(1.0)
  next = @times.partition_point(it => it <= share)
  if @is_discrete { return @values[next - 1] }
  way = (share - @times[next - 1]) / (@times[next] - @times[next - 1])
  @values[next - 1] + (@values[next] - @values[next - 1]) * way
}

// This is none while the stroke isn't displayed.
pub fn Projector.opacity(self, stroke: Stroke, time: F64) -> F64? {
  var opacity = 1.0
  for group in stroke.groups {
    for animation in @groups[group].animations {
      if animation.name == "display" and animation.value_at(time).x == 0.0 { return none }
      if animation.name == "opacity" { opacity *= animation.value_at(time).x }
    }
  }

  opacity
}

// Where a point of a stroke falls on the slate.
pub fn Projector.place(self, stroke: Stroke, time: F64, start: Point) -> Point {
  var point = start
  for group in stroke.groups {
    for animation in reverse @groups[group].animations {
      value = animation.value_at(time)
      angle = value.x.to_radians()
      point = match animation.name {
        "translate" => point + value
        "scale" => at(point.x * value.x, point.y * value.y)
        "skewX" => point + at(point.y * angle.tan(), 0.0)
        "skewY" => point + at(0.0, point.x * angle.tan())
        "rotate" => point * angle.cos() + at(-point.y, point.x) * angle.sin()
        else => continue
      }

      // A transform that isn't added replaces those before it.
      if not animation.adds { break }
    }
  }

  point
}

// This is what a program that can't animate shows, such as one that prints the file.
pub fn Projector.still_opacity(self, stroke: Stroke) -> F64? {
  var opacity = 1.0
  for group in stroke.groups {
    tag = @groups[group].tag
    if attribute(tag, "display") == "none" { return none }
    if tag.contains(" opacity=") { opacity *= number(attribute(tag, "opacity")) }
  }

  opacity
}

pub fn Projector.still_place(self, stroke: Stroke, start: Point) -> Point {
  var point = start
  for group in stroke.groups {
    written = attribute(@groups[group].tag, "transform").replace("matrix(", "").replace(")", "")
    [a, b, c, d, e, f] = written.split(' ').map(number) else panic("it isn't a matrix")
    point = at(a, b) * point.x + at(c, d) * point.y + at(e, f)
  }

  point
}

// Every length of loop that's in the file, from the shortest.
pub fn loops_in(svg: Str) -> List<Text> {
  var loops = Set<Text>()
  for rest in svg.split_text(" dur='").list()[1..] { loops.add(rest.cut('\'').0) }
  loops.keys().sorted()
}
