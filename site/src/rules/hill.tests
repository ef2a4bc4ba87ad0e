fn drawn(corners: [(F64, F64)]) -> Hill {
  Hill(sketch_of(corners.map(((x, y)) => Point { x, y })) else panic("the stroke is too short"))
}

test "a hill that can be climbed is kept as it was drawn" {
  hill = drawn([(0.0, 800.0), (1000.0, 400.0), (1600.0, 640.0)])
  expect hill.summit_x() == 1000.0
  expect [0, 10, 20, 32].map(post => hill.heights[post]) == [200, 400, 600, 360]
  expect hill.height_at(525.0) == 410.0
  expect hill.grade_at(50) == 0.4
}

test "a cliff is cut back to a steep road" {
  hill = drawn([(0.0, 800.0), (990.0, 800.0), (1000.0, 500.0), (1010.0, 800.0)])
  expect hill.heights[17..22] == [410, 440, 470, 500, 470]
}

test "a level line still climbs" {
  hill = drawn([(400.0, 500.0), (900.0, 500.0)])
  expect hill.summit == 27 and hill.heights[0] == 419 and hill.heights[27] == 500
}

test "a hill that only goes down is taken from the other side" {
  hill = drawn([(0.0, 400.0), (1600.0, 720.0)])
  expect hill.summit == 27 and hill.heights[0] == 280 and hill.heights[27] == 550
}

expect drawn([(1600.0, 400.0), (0.0, 720.0)]) == drawn([(0.0, 720.0), (1600.0, 400.0)])
expect sketch_of([]) is none
expect sketch_of([Point { x: 500.0, y: 900.0 }, Point { x: 520.0, y: 100.0 }]) is none

test "any scribble makes a hill that stays on the slate" (scribble: List<(i16, i16)>) {
  hill = drawn([(0.0, 0.0), (400.0, 2000.0)] + scribble.map(((x, y)) => (F64(x), F64(y))))
  expect hill.heights.all(height => 180 <= height <= 800)
}
