import ../rules/point { Point }

// Where a drawing goes. It's stretched, turned by some degrees, and then sheared to stand on a
// road.
pub data Pose {
  at: Point = Point {},
  rise: F64 = 0.0,
  lean: F64 = 0.0,
  turn: F64 = 0.0,
  stretch: Point = Point { x: 1.0, y: 1.0 },
  opacity: F64 = 1.0,
}

// Where a point of the drawing ends up.
pub fn Pose.place(self, point: Point) -> Point {
  (x, y) = (point.x * @stretch.x, point.y * @stretch.y)
  (sin, cos) = (@turn.to_radians().sin(), @turn.to_radians().cos())
  down = x * sin + y * cos
  across = x * cos - y * sin + @lean * down
  @at + Point { x: across, y: down - @rise * across }
}

// The pose of a part that's fixed to this drawing at `offset`.
pub fn Pose.carrying(self, offset: Point, turn: F64 = 0.0) -> Pose {
  Pose { ..self, at: @place(offset), turn: @turn + turn }
}

pub fn Pose.skew_y(self) -> F64 { -@rise.atan().to_degrees() }
pub fn Pose.skew_x(self) -> F64 { @lean.atan().to_degrees() }

// The six numbers by which SVG and a canvas describe a transform.
pub fn Pose.matrix(self) -> [F64; 6] {
  across = @place(Point { x: 1.0 }) - @at
  down = @place(Point { y: 1.0 }) - @at
  [across.x, across.y, down.x, down.y, @at.x, @at.y]
}

pub fn Pose.transform(self) -> Text {
  "matrix({@matrix().map(number => "{number.round_to(5)}").join(" ")})"
}
