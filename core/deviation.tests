const square = Square { x: -4, y: -4, cells: 8 }

fn cross(a: Point, b: Point, c: Point) -> Int {
  (b.x - a.x) * (c.y - a.y) - (b.y - a.y) * (c.x - a.x)
}

// Tries every sample in the square, and weighs each corner by the area opposite it.
fn plain_deviation(heights: [i32], triangle: Triangle) -> F64 {
  (a, b, c) = (triangle.apex, triangle.first(), triangle.second())
  var worst = 0
  for index, height in heights {
    point = Point { x: index % 9 - 4, y: index / 9 - 4 }
    weights = [(a, cross(b, c, point)), (b, cross(c, a, point)), (c, cross(a, b, point))]
    if weights.any(((_, weight)) => weight < 0) { continue }
    plane = weights.sum(((corner, weight)) => weight * heights[(corner.y + 4) * 9 + corner.x + 4])
    worst = max(worst, (plane - height * cross(a, b, c)).abs())
  }

  F64(worst) / F64(cross(a, b, c))
}

test "a deviation is that of the farthest sample" (heights: [i32; 81]) {
  for heading in Heading.all {
    for size in [1, 2, 4] {
      triangle = Triangle { apex: Point { x: 0, y: 0 }, heading, size }
      expect deviation(square, heights, triangle) == plain_deviation(heights, triangle)
    }
  }
}

test "a lone spike counts exactly where the triangle covers it" {
  triangle = Triangle { apex: Point { x: 0, y: 0 }, heading: each(Heading.all), size: 4 }
  for spike in 0..81 {
    heights = List.filled_by(81, i => if i == spike { i32.max_value() } else { i32.min_value() })
    expect deviation(square, heights, triangle) == plain_deviation(heights, triangle)
  }
}
