fn corners(triangle: Triangle) -> [Point; 3] {
  [triangle.apex, triangle.first(), triangle.second()]
}

test "a triangle splits at the middle of its hypotenuse" {
  triangle = Triangle { apex: Point { x: 8, y: -4 }, heading: each(Heading.all), size: 4 }
  [apex, first, second] = corners(triangle)
  middle = Point { x: (first.x + second.x) / 2, y: (first.y + second.y) / 2 }
  expect corners(triangle.first_half()) == [middle, apex, first]
  expect corners(triangle.second_half()) == [middle, second, apex]
  expect 2 * triangle.first_half().double_area() == triangle.double_area()
}

test "split_at finds every triangle that splitting a square leads to" {
  square = Square { x: 8 * each(-2..2), y: 8 * each(-2..2), cells: 8 }
  var waiting: List<Triangle> = copy halves_of(square)[..], smallest = 0
  while waiting.pop() is some(triangle) {
    if triangle.can_split() {
      expect split_at(triangle.middle(), triangle.reach()).has(triangle)
      waiting.extend([triangle.first_half(), triangle.second_half()])
    } else {
      smallest += 1
    }
  }

  expect smallest == 2 * 8 * 8
}
